// The routes for a bill as a whole.
import error
import json { Json }
import server/http { Created, Reply, Request, Response, Staff }
import server/members { Members }
import server/verbs { Verbs }
import ./bilingual { Bilingual }
import ./bills { Bill, Team, Title }
import ./state { database }

pub fn add_routes(edit router: http.Router<Text>) { router.write("POST /bills", open) }

// A team as clients know it, by names in place of ids.
data TeamNames is Json { english: Text, french: Text, reviser: Text }

fn find_team(accounts: Members, names: TeamNames) -> Team {
  team = Team {
    drafters: Bilingual {
      english: find_member(accounts, names.english),
      french: find_member(accounts, names.french),
    },
    reviser: find_member(accounts, names.reviser),
  }

  if not team.is_three_people() {
    fail error.bad_request("a team is three different people", code: "bad_team")
  }

  team
}

fn find_member(accounts: Members, name: Str) -> Text {
  if accounts.by_name(name) is some(member) and not member.disabled { return member.id }
  fail error.bad_request("each of the team needs a working account", code: "bad_team")
}

fn name_of(accounts: Members, id: Str) -> Text {
  accounts.get(id)?.name else panic("accounts are never removed")
}

data BillView is Json { id: Text, title: Bilingual<Title>, team: TeamNames }

fn view(accounts: Members, id: Str, bill: Bill) -> BillView {
  team = TeamNames {
    english: name_of(accounts, bill.team.drafters.english),
    french: name_of(accounts, bill.team.drafters.french),
    reviser: name_of(accounts, bill.team.reviser),
  }

  BillView { id, title: bill.title, team }
}

data NewBill is Json { title: Bilingual<Title>, team: TeamNames }

fn open(clerk: Staff<Text>, request: Request, new: NewBill) -> Response {
  database.write(request, clerk, (state, tx) => {
    id = tx.new_id()
    bill = Bill { title: new.title, team: find_team(tx.members, new.team) }
    state.open_bill(id, bill)
    Created(view(tx.members, id, bill)).respond()
  })
}
