// The routes by which a bill is reviewed and published.
import json { Json }
import server/http { Created, Reply, Request, Response, SignedIn }
import server/members { Members }
import server/verbs { Verbs }
import ./accounts { name_of }
import ./bilingual { Language }
import ./bills { Clause, Draft, Number, Reason, reading_order }
import ./findings { Source, Status }
import ./law_routes
import ./paging { PageSize }
import ./review { Conflict }
import ./state { database, heavy_work }
import ./terms { spelling }

pub fn add_routes(edit router: http.Router<Text>) {
  router.with(heavy_work, group => {
    group.read("GET /bills/:id/findings", list_findings)
    group.write("PUT /bills/:id/settlements/:finding", settle)
    group.write("DELETE /bills/:id/settlements/:finding", reopen)
    group.write("POST /bills/:id/publish", publish)
  })
}

type Kind = rival_counterparts | missing_counterpart

data SettlementView { reason: Text, reviser: Text, at: Moment }

data FindingView {
  id: Text,
  provision: Text,
  kind: Kind,
  language: Language,
  term: Text,
  found: List<Text>,
  expected: List<Text>,
  status: Status,
  settlement: SettlementView?,
}

fn view(people: Members, number: Number, clause: Clause, conflict: Conflict) -> FindingView {
  FindingView {
    id: findings.id_of(number, clause, conflict),
    provision: number,
    kind: if conflict.found.is_empty() { :missing_counterpart } else { :rival_counterparts },
    language: conflict.language,
    term: spelling(conflict.term),
    found: conflict.found.map(spelling),
    expected: conflict.expected.map(spelling),
    status: findings.status_of(clause, conflict),
    settlement: findings.settlement_of(clause, conflict).map(it => SettlementView {
      reason: it.reason,
      reviser: name_of(people, it.reviser),
      at: it.at,
    }),
  }
}

data Wanted is http.Query { status: Status?, from: Number?, limit: PageSize = 50 }
data FindingList is Json { revision: Int, findings: List<FindingView> = [], next: Number? = none }

// A page ends between two provisions, so it may run past its limit.
fn page_of_findings(people: Members, source: Source, draft: Draft, wanted: Wanted) -> FindingList {
  var page = FindingList { revision: draft.bill.revision }
  for (number, clause) in draft.clauses {
    if wanted.from is some(first) and reading_order(number) < reading_order(first) { continue }
    conflicts = source.conflicts_at(number, clause).filter(conflict => {
      wanted.status is none or wanted.status == findings.status_of(clause, conflict)
    })

    if not conflicts.is_empty() and page.findings.size >= wanted.limit {
      page.next = number
      break
    }

    for conflict in conflicts { page.findings.push(view(people, number, clause, conflict)) }
  }

  page
}

fn list_findings(caller: SignedIn<Text>, request: Request, id: Str, wanted: Wanted) -> FindingList {
  // The accounts are read second, so that they include the reviser of every settlement.
  (state, people) = (database.state(), database.members())
  request.compute(() => {
    draft = state.draft(caller, id)
    page_of_findings(people, state.source_of_findings(caller, id), draft, wanted)
  })
}

data Ruling is Json { reason: Reason }

fn settle(
  caller: SignedIn<Text>,
  request: Request,
  id: Str,
  finding: Str,
  ruling: Ruling,
) -> Response {
  database.write(request, caller, (state, tx) => {
    state.settle(tx, id, finding, ruling.reason)
    http.empty(204)
  })
}

fn reopen(caller: SignedIn<Text>, request: Request, id: Str, finding: Str) -> Response {
  database.write(request, caller, (state, tx) => {
    state.reopen(tx, id, finding)
    http.empty(204)
  })
}

data Release is Json { revision: Int }

fn publish(caller: SignedIn<Text>, request: Request, id: Str, release: Release) -> Response {
  database.write(request, caller, (state, tx) => {
    state.publish(tx, id, release.revision)
    Created(law_routes.heading(state.book, id)).respond()
  })
}
