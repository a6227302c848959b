// The ways into the statute book.
part of state

// An earlier law isn't reviewed, since it's law already.
pub fn State.import_law(
  edit self,
  tx: Tx,
  id: Str,
  take law: Law,
  provisions: [Provision],
  listed: [Listed],
  forms: [Form],
) {
  require not @bills.has(id), law.citation is not none

  claim if succeeds and (old @book).has_no_stray_text() {
    every position: Int {
      @book.provisions.row((id, position))?.provision == provisions.get(position)
    }
  }

  claim if succeeds { @book.has_added_law(id, old @book) }

  // The concordance gains just the pairings and definitions that the clerk listed.
  claim if succeeds {
    every pairing: Pairing {
      @book.entries.has(pairing)
          == ((old @book).entries.has(pairing) or is_listed_in(listed, pairing))
        and @book.defines(pairing)
          == ((old @book).defines(pairing) or is_defined_in(listed, pairing))
    }
  }

  claim if succeeds {
    every form: Form {
      @book.forms.has(form.key()) == ((old @book).forms.has(form.key()) or forms.has(form))
    }
  }

  if tx.role < clerk_role { fail error.forbidden() }
  if @book.count_cited_like(law) > 0 {
    fail error.conflict("a law with that citation is already here", code: "already_imported")
  }

  @check_terms_are_known(forms, listed)

  // An import can't be corrected later, so a mistyped term mustn't be dropped unnoticed.
  in_use = @book.add_law(id, law, provisions, listed, forms)
  if listed.find_where(item => not in_use.has(item.pairing)) is some(at) {
    fail error.bad_request("no provision has both of terms[{at}]", code: "unused_pairing")
  }
}

// Gives a public form or withdraws it.
pub fn State.set_public_form(edit self, tx: Tx, form: Form, is_given: Bool) {
  claim succeeds
    == (tx.role >= clerk_role
      and (not is_given
        or (old @book).forms.has(form.key())
        or (old @book).knows(form.language, form.term)))
  claim if succeeds { @book.forms.has(form.key()) == is_given }

  // It reaches no other form, and no bill's revision, settlements or record.
  claim @book.forms.differs_only_at(old @book.forms, form.key())
  claim identical(self, State { ..old self, book: @book })

  if tx.role < clerk_role { fail error.forbidden() }
  if @book.forms.has(form.key()) == is_given { return }
  if is_given { @check_terms_are_known([form], listed: []) }
  @book.set_form(form, is_given)
}

fn State.check_terms_are_known(self, forms: [Form], listed: [Listed]) {
  claim succeeds == every form in forms {
    @book.knows(form.language, form.term)
      or any item in listed { item.pairing.side(form.language) == form.term }
  }

  for form in forms {
    if @book.has_term(form.language, form.term) { continue }
    if listed.any(item => item.pairing.side(form.language) == form.term) { continue }
    fail error.bad_request("a form's term has to be in a known pairing", code: "unknown_term")
  }
}

// A published bill is the law that has its id.
pub fn State.is_published(self, id: Str) -> Bool { @book.laws.has(id) }

// `seen_revision` keeps a last-minute edit from being published unread. The bill is reviewed here,
// in the same change, since another law may have changed what's customary.
pub fn State.publish(edit self, tx: Tx, id: Str, seen_revision: Int) {
  claim if succeeds { not (old self).is_blocked(id) }
  claim if succeeds { (old @bills).get(id)?.team.reviser == tx.user_id }
  claim if succeeds { @book.laws.differs_only_at(old @book.laws, id) }

  claim if succeeds { (old @bills).get(id)?.revision == seen_revision }
  claim if succeeds and (old @book).has_no_stray_text() { @has_whole_bill_as_law(id) }
  claim if succeeds and (old @book).has_no_stray_text() { @has_gained_terms_of(id, old @book) }
  claim if succeeds { @book.has_gained_forms(@own_forms(id), old @book) }

  // Nothing else is refused.
  claim if (old self).is_blocked(id) returns false {
    if (old @bills).get(id) is some(bill)
        and (old self).is_written(id)
        and not (old self).is_published(id) {
      succeeds == (bill.team.reviser == tx.user_id and bill.revision == seen_revision)
    }
  }

  // The record has just the conflicts that the bill had before it became law.
  claim if succeeds {
    every number: Number {
      if @clauses.row((id, number)) is some(clause) {
        @records.row(id) is some(kept)
          and kept.holds(number, conflicts_in((old self).review_of(id), clause))
      }
    }
  }

  draft = @gather(id, @bill_to_change(tx, id, :revise))
  if draft.bill.revision != seen_revision {
    fail error.conflict("the bill is now at revision {draft.bill.revision}", code: "stale_revision")
  }

  spec clauses = draft.clauses
  provisions = draft.provisions()
  if not is_whole(provisions) {
    fail error.conflict("a bill needs provisions, each in both languages", code: "incomplete")
  }

  record = @record_if_cleared(id, @review_of(id)) else fail error.conflict(
    "a conflict over a defined term isn't settled",
    code: "unsettled_conflict",
  )

  @records.insert(id, Frozen.of(record))
  law = Law { title: draft.bill.title, citation: none, added_at: tx.now }
  _ = @book.add_law(id, law, provisions, draft.listed, draft.forms)
  prove if (old @book).has_no_stray_text() { @has_whole_bill_as_law(id) } by {
    law_is_whole(self, id, clauses, provisions)
  }
}

proof fn law_is_whole(state: State, id: Str, clauses: [(Number, Clause)], provisions: [Provision]) {
  require state.book.laws.row(id)?.title == state.bills.row(id)?.title
  require state.has_clauses(id, clauses)
  require provisions.size == clauses.size > 0
  require every i, it in provisions {
    it.number == clauses[i].0
      and it.english == clauses[i].1.text.english
      and it.french == clauses[i].1.text.french
  }

  require every it in provisions { has_word(it.english) and has_word(it.french) }
  require every position: Int {
    state.book.provisions.row((id, position))?.provision == provisions.get(position)
  }

  claim state.has_whole_bill_as_law(id)

  // A clause's position in the law is its position in the list.
  prove every position, it in provisions {
    state.book.provisions.row((id, position))?.provision == some(it)
  }
}

spec fn State.is_written(self, id: Str) -> Bool {
  (any number: Number { @clauses.row((id, number)) is not none }) and every number: Number {
    if @clauses.row((id, number)) is some(clause) {
      has_word(clause.text.english) and has_word(clause.text.french)
    }
  }
}

// The law has the bill's titles, and each of its provisions just once, in reading order. It has no
// others, and each has words in both languages.
spec fn State.has_whole_bill_as_law(self, id: Str) -> Bool {
  opaque
  @book.laws.row(id)?.title == @bills.row(id)?.title
    and @book.provisions.row((id, 0)) is not none
    and every number: Number {
      if @clauses.row((id, number)) is not none {
        any position: Int {
          @book.provisions.row((id, position))?.provision.number == number
        }
      }
    }
    and every position: Int {
      if @book.provisions.row((id, position)) is some(row) {
        @clauses.row((id, row.provision.number)) is some(clause)
          and row.provision.english == clause.text.english
          and row.provision.french == clause.text.french
          and has_word(clause.text.english)
          and has_word(clause.text.french)
      }
    }
    and every first: Int {
      every second: Int {
        if first < second
            and @book.provisions.row((id, first)) is some(earlier)
            and @book.provisions.row((id, second)) is some(later) {
          reading_order(earlier.provision.number) < reading_order(later.provision.number)
        }
      }
    }
}

// The concordance has gained just the pairings and definitions that the bill lists and contains.
spec fn State.has_gained_terms_of(self, id: Str, earlier: StatuteBook) -> Bool {
  every pairing: Pairing {
    if @term_lists.row((id, pairing)) is some(listing)
        and @book.uses(id, pairing, earlier.public_forms() + @own_forms(id)) {
      @book.entries.has(pairing)
        and @book.defines(pairing) == (earlier.defines(pairing) or listing.is_defined)
    } else {
      @book.entries.has(pairing) == earlier.entries.has(pairing)
        and @book.defines(pairing) == earlier.defines(pairing)
    }
  }
}

fn State.record_if_cleared(self, id: Str, review: Review) -> Record? {
  claim if @has_blocking_finding(id, review) returns is_blocked { (result is none) == is_blocked }
  claim if result is some(record) {
    every number: Number {
      if @clauses.row((id, number)) is some(clause) {
        record.holds(number, conflicts_in(review, clause))
      }
    }
  }

  var record = Record()
  for row in @clauses.all().under(id) {
    invariant every number: Number {
      if @clauses.row((id, number)) is some(done) and not _rest.rows_left().has((id, number)) {
        is_cleared(done, conflicts_in(review, done))
          and record.holds(number, conflicts_in(review, done))
      }
    }

    clause = row.value()
    prove @clauses.row((id, row.key().1)) is some(stored) and identical(stored, clause)
    conflicts = conflicts_in(review, clause)
    if not is_cleared(clause, conflicts) { return none }
    record.put(row.key().1, conflicts)
  }

  record
}

fn State.is_blocked(self, id: Str) -> Bool { @has_blocking_finding(id, @review_of(id)) }

fn State.has_blocking_finding(self, id: Str, review: Review) -> Bool {
  claim result != every number: Number {
    if @clauses.row((id, number)) is some(clause) {
      is_cleared(clause, conflicts_in(review, clause))
    }
  }

  for row in @clauses.all().under(id) {
    // This and the step below keep the proof from needing a long search.
    invariant every number: Number {
      if @clauses.row((id, number)) is some(done) and not _rest.rows_left().has((id, number)) {
        is_cleared(done, conflicts_in(review, done))
      }
    }

    clause = row.value()
    prove @clauses.row((id, row.key().1)) is some(stored) and identical(stored, clause)
    if not is_cleared(clause, conflicts_in(review, clause)) { return true }
  }

  false
}
