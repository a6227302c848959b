// The routes for a bill as a whole.
import error
import json { Json }
import server/http { Created, Reply, Request, Response, SignedIn, Staff }
import server/members { Members }
import server/verbs { Verbs }
import ./accounts { name_of }
import ./bilingual { Bilingual, Language }
import ./bills { Bill, Team, Title, VisibleTitle }
import ./paging { Paging }
import ./state { State, database }

pub fn add_routes(edit router: http.Router<Text>) {
  // allow(mass-assignment): the clerk gives the title in both languages
  router.write("POST /bills", open)
  router.read("GET /bills", list)
  router.read("GET /bills/:id", show)
  router.write("DELETE /bills/:id", discard)
  router.write("PUT /bills/:id/team", reassign)
  router.write("PUT /bills/:id/title/:language", retitle)
}

// A team as clients know it, by names in place of ids.
data TeamNames is Json { english: Text, french: Text, reviser: Text }

fn find_team(people: Members, names: TeamNames) -> Team {
  team = Team {
    drafters: Bilingual {
      english: find_member(people, names.english),
      french: find_member(people, names.french),
    },
    reviser: find_member(people, names.reviser),
  }

  if not team.is_three_people() {
    fail error.bad_request("a team is three different people", code: "bad_team")
  }

  team
}

fn find_member(people: Members, name: Str) -> Text {
  if people.by_name(name) is some(member) and not member.disabled { return member.id }
  fail error.bad_request("each of the team needs a working account", code: "bad_team")
}

data BillView is Json {
  id: Text,
  title: Bilingual<Title>,
  team: TeamNames,
  revision: Int,
  published: Bool,
}

fn view(state: State, people: Members, id: Str, bill: Bill) -> BillView {
  team = TeamNames {
    english: name_of(people, bill.team.drafters.english),
    french: name_of(people, bill.team.drafters.french),
    reviser: name_of(people, bill.team.reviser),
  }

  BillView {
    id,
    title: bill.title,
    team,
    revision: bill.revision,
    published: state.is_published(id),
  }
}

data NewBill is Json { title: Bilingual<VisibleTitle>, team: TeamNames }

fn open(clerk: Staff<Text>, request: Request, new: NewBill) -> Response {
  database.write(request, clerk, (state, tx) => {
    id = tx.new_id()
    bill = Bill { title: bills.as_stored(new.title), team: find_team(tx.members, new.team) }
    state.open_bill(id, bill)
    Created(view(state, tx.members, id, bill)).respond()
  })
}

data BillList is Json { bills: List<BillView>, next: Text? }

fn list(caller: SignedIn<Text>, request: Request, wanted: Paging) -> BillList {
  page = database.read(request, state => state.list_bills(caller, wanted))
  (state, people) = (database.state(), database.members())
  BillList { bills: page.items.map(((id, bill)) => view(state, people, id, bill)), next: page.next }
}

fn show(caller: SignedIn<Text>, id: Str) -> BillView {
  state = database.state()
  view(state, database.members(), id, state.bill(caller, id))
}

fn discard(clerk: Staff<Text>, request: Request, id: Str) -> Response {
  database.write(request, clerk, (state, tx) => {
    state.discard(tx, id)
    http.empty(204)
  })
}

fn reassign(clerk: Staff<Text>, request: Request, id: Str, names: TeamNames) -> Response {
  database.write(request, clerk, (state, tx) => {
    bill = state.reassign(tx, id, find_team(tx.members, names))
    http.json_of(200, view(state, tx.members, id, bill))
  })
}

data NewTitle is Json { text: VisibleTitle }

fn retitle(
  caller: SignedIn<Text>,
  request: Request,
  id: Str,
  language: Language,
  new: NewTitle,
) -> Response {
  database.write(request, caller, (state, tx) => {
    bill = state.retitle(tx, id, language, new.text)
    http.json_of(200, view(state, tx.members, id, bill))
  })
}
