// Who may do what with a bill. The tables of drafts are private to this module, and each method
// that gives out or changes their rows begins with `bill` or `bill_to_change`.
part of state

pub type Action = assign | write(Language) | list_terms(Pairing, Listing?) | revise

fn may_see(team: Team, member: Str, role: Int) -> Bool {
  role >= clerk_role or member == team.reviser or team.has_drafter(member)
}

fn may(team: Team, member: Str, role: Int, action: Action) -> Bool {
  match action {
    :assign => role >= clerk_role
    :write(language) => member == team.drafters.side(language)
    :list_terms(_, _) => member == team.reviser or team.has_drafter(member)
    :revise => member == team.reviser
  }
}

// Someone else's bill gets 404, as if it didn't exist.
pub fn State.bill(self, caller: SignedIn<Text>, id: Str) -> Bill {
  claim succeeds
    == (@bills.get(id) is some(stored) and may_see(stored.team, caller.id, caller.role))

  bill = error.found(@bills.get(id))
  if not may_see(bill.team, caller.id, caller.role) { fail error.not_found() }
  bill
}

pub fn State.draft(self, caller: SignedIn<Text>, id: Str) -> Draft {
  @gather(id, @bill(caller, id))
}

pub fn State.source_of_findings(self, caller: SignedIn<Text>, id: Str) -> Source {
  _ = @bill(caller, id)
  @source(id)
}

fn State.source(self, id: Str) -> Source {
  if not @is_published(id) { return :review(@review_of(id)) }
  if @records.get(id) is some(record) { :record(record) } else { :settlements }
}

fn State.review_of(self, id: Str) -> Review { Review(@book, @listed_by(id), @own_forms(id)) }

// The forms that a draft is checked with.
spec fn State.forms_for(self, id: Str) -> [Form] { @book.public_forms() + @own_forms(id) }

fn State.gather(self, id: Str, take bill: Bill) -> Draft {
  claim result.bill == old bill
  claim @has_clauses(id, result.clauses)

  var keys = @clauses.all().under(id).keys()
  prove keys.all_distinct(key => key)
  spec unsorted = keys
  keys.sort_by(key => reading_order(key.1))
  proof permutation_distinct(keys, unsorted, key => key)
  prove every key in keys { key.0 == id }
  prove every j in 0..keys.size {
    every i in 0..j { keys[i].1 != keys[j].1 }
  }

  prove every j in 0..keys.size {
    every i in 0..j { reading_order(keys[i].1) <= reading_order(keys[j].1) }
  }

  prove every j in 0..keys.size {
    every i in 0..j { reading_order(keys[i].1) < reading_order(keys[j].1) }
  }

  clauses = keys.map(key => (key.1, @clauses.get(key) else panic("the key was just listed")))
  Draft { bill, clauses, listed: @listed_by(id), forms: @own_forms(id) }
}

// These are all of the bill's clauses, each once, in reading order.
spec fn State.has_clauses(self, id: Str, clauses: [(Number, Clause)]) -> Bool {
  opaque
  (every (number, clause) in clauses { @clauses.row((id, number)) == some(clause) })
    and (every number: Number {
      if @clauses.row((id, number)) is not none {
        any item in clauses { item.0 == number }
      }
    })
    and every j in 0..clauses.size {
      every i in 0..j { reading_order(clauses[i].0) < reading_order(clauses[j].0) }
    }
}

fn State.listed_by(self, id: Str) -> List<Listed> {
  claim every pairing: Pairing {
    is_listed_in(result, pairing) == (@term_lists.row((id, pairing)) is not none)
      and is_defined_in(result, pairing) == (@term_lists.row((id, pairing))?.is_defined == true)
  }

  rows = @term_lists.all().under(id).to_list()
  rows.map(((key, listing)) => Listed { pairing: key.1, is_defined: listing.is_defined })
}

fn State.own_forms(self, id: Str) -> List<Form> {
  claim every form: Form {
    result.has(form) == (@form_lists.row(own_key(id, form)) is not none)
  }

  @form_lists.all()
    .under(id)
    .keys()
    .map(((_, language, term, wording)) => form_at((language, term, wording)))
}

// The bills that the caller may see, newest first.
pub fn State.list_bills(self, caller: SignedIn<Text>, wanted: Paging) -> store.Page<(Text, Bill)> {
  @bills.all().reversed().page(wanted.from, wanted.limit, (id, bill) => {
    if may_see(bill.team, caller.id, caller.role) { some((id, bill)) } else { none }
  })
}

fn State.bill_to_change(self, tx: Tx, id: Str, action: Action) -> Bill {
  bill = error.found(@bills.get(id))
  if not may_see(bill.team, tx.user_id, tx.role) { fail error.not_found() }
  if not may(bill.team, tx.user_id, tx.role, action) {
    fail error.forbidden("that's someone else's part in this bill", code: "not_your_part")
  }

  if action is :list_terms(pairing, listing)
      and tx.user_id != bill.team.reviser
      and @term_lists.get((id, pairing)) != listing {
    @check_drafter_may_list(id, pairing)
  }

  if @is_published(id) {
    fail error.conflict("a published bill can't change", code: "published")
  }

  bill
}
