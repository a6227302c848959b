// Who may do what with a bill. The tables of drafts are private to this module, and each method
// that gives out or changes their rows begins with `bill` or `bill_to_change`.
part of state

pub type Action = assign | write(Language) | list_terms | revise

fn may_see(team: Team, member: Str, role: Int) -> Bool {
  role >= clerk_role or member == team.reviser or team.has_drafter(member)
}

fn may(team: Team, member: Str, role: Int, action: Action) -> Bool {
  match action {
    :assign => role >= clerk_role
    :write(language) => member == team.drafters.side(language)
    :list_terms => member == team.reviser or team.has_drafter(member)
    :revise => member == team.reviser
  }
}

// Someone else's bill gets 404, as if it didn't exist.
pub fn State.bill(self, caller: SignedIn<Text>, id: Str) -> Bill {
  claim succeeds
    == (@bills.get(id) is some(stored) and may_see(stored.team, caller.id, caller.role))

  bill = error.found(@bills.get(id))
  if not may_see(bill.team, caller.id, caller.role) { fail error.not_found() }
  bill
}

pub fn State.draft(self, caller: SignedIn<Text>, id: Str) -> Draft {
  @gather(id, @bill(caller, id))
}

pub fn State.source_of_findings(self, caller: SignedIn<Text>, id: Str) -> Source {
  _ = @bill(caller, id)
  @source(id)
}

fn State.source(self, id: Str) -> Source {
  if not @is_published(id) { return :review(@review_of(id)) }
  if @records.get(id) is some(record) { :record(record) } else { :settlements }
}

fn State.review_of(self, id: Str) -> Review { Review(@book, @listed_by(id)) }

fn State.gather(self, id: Str, take bill: Bill) -> Draft {
  var clauses = @clauses.all().under(id).map(row => (row.key().1, row.value()))
  clauses.sort_by(((number, _)) => reading_order(number))
  Draft { bill, clauses, listed: @listed_by(id) }
}

fn State.listed_by(self, id: Str) -> List<Listed> {
  claim every pairing: Pairing {
    is_listed_in(result, pairing) == (@term_lists.row((id, pairing)) is not none)
      and is_defined_in(result, pairing) == (@term_lists.row((id, pairing))?.is_defined == true)
  }

  rows = @term_lists.all().under(id).to_list()
  rows.map(((key, listing)) => Listed { pairing: key.1, is_defined: listing.is_defined })
}

// The bills that the caller may see, newest first.
pub fn State.list_bills(self, caller: SignedIn<Text>, wanted: Paging) -> store.Page<(Text, Bill)> {
  @bills.all().reversed().page(wanted.from, wanted.limit, (id, bill) => {
    if may_see(bill.team, caller.id, caller.role) { some((id, bill)) } else { none }
  })
}

fn State.bill_to_change(self, tx: Tx, id: Str, action: Action) -> Bill {
  bill = error.found(@bills.get(id))
  if not may_see(bill.team, tx.user_id, tx.role) { fail error.not_found() }
  if not may(bill.team, tx.user_id, tx.role, action) {
    fail error.forbidden("that's someone else's part in this bill", code: "not_your_part")
  }

  if @is_published(id) {
    fail error.conflict("a published bill can't change", code: "published")
  }

  bill
}
