// What must never reach the statute book unless the reviser has allowed it. These claims are worded
// from the stored laws and the draft, and not from how a review works. `State.rules` shows that
// only a bill that isn't blocked is ever published.
part of state

// One of the term's uses isn't inside a use of another term that the laws or the bill pair.
spec fn State.uses_outside_longer(
  self,
  id: Str,
  passage: Passage,
  language: Language,
  term: Term,
) -> Bool {
  has_outer_use(passage.side(language, @forms_for(id)), known_pairings(@book, @listed_by(id)), term)
}

// The provision uses the term outside any longer one, and the reviser has made no ruling on it
// there. The `returns` lines leave out a review that panics or runs out of memory, which publishes
// nothing.
spec fn State.has_unsettled(
  self,
  id: Str,
  number: Number,
  passage: Passage,
  language: Language,
  term: Term,
) -> Bool {
  @clauses.row((id, number)) is some(clause)
    and Passage(clause.text.english, clause.text.french) returns _
    and passage == Passage(clause.text.english, clause.text.french)
    and conflicts_in(@review_of(id), clause) returns _
    and @uses_outside_longer(id, passage, language, term)
    and every it in clause.settlements {
      it.conflict.language != language or it.conflict.term != term
    }
}

// A defined term isn't left without a counterpart, given two, or given one that has a better rival.
pub proof fn defined_term_follows_usage(
  state: State,
  id: Str,
  number: Number,
  passage: Passage,
  language: Language,
  term: Term,
) {
  require state.book.has_true_counts(), not state.is_blocked(id)
  require is_defined_term(state.book, state.listed_by(id), language, term)
  require state.has_unsettled(id, number, passage, language, term)

  claim follows_usage(state.book, state.listed_by(id), state.forms_for(id), passage, language, term)

  checker = state.review_of(id)
  review.defined_term_is_checked(
    checker,
    state.book,
    state.listed_by(id),
    state.forms_for(id),
    passage,
    language,
    term,
  )
  conflicts = checker.conflicts(passage)
  prove if checker.departs(passage, language, term) {
    any it in conflicts { it.language == language and it.term == term }
  }
}

// Nor does it have one counterpart in one provision, and another in the next.
pub proof fn defined_term_has_one_counterpart(
  state: State,
  id: Str,
  here: (Number, Passage),
  there: (Number, Passage),
  language: Language,
  term: Term,
  used: Term,
  rival: Term,
) {
  require state.book.has_true_counts(), not state.is_blocked(id)
  require is_defined_term(state.book, state.listed_by(id), language, term)
  require state.has_unsettled(id, here.0, here.1, language, term)
  require state.has_unsettled(id, there.0, there.1, language, term)
  require gives_counterpart(
    state.book,
    state.listed_by(id),
    state.forms_for(id),
    here.1,
    language,
    term,
    used,
  )
  require gives_counterpart(
    state.book,
    state.listed_by(id),
    state.forms_for(id),
    there.1,
    language,
    term,
    rival,
  )

  claim used == rival

  defined_term_follows_usage(state, id, here.0, here.1, language, term)
  defined_term_follows_usage(state, id, there.0, there.1, language, term)
}

// If a law defines a counterpart for a term, the provision has one that a law defines, however
// often any other has been published.
pub proof fn laws_definition_is_followed(
  state: State,
  id: Str,
  number: Number,
  passage: Passage,
  language: Language,
  term: Term,
  defined: Term,
) {
  require state.book.has_true_counts(), not state.is_blocked(id)
  require state.book.defines(paired(language, term, defined))
  require state.has_unsettled(id, number, passage, language, term)

  claim any used: Term {
    state.book.defines(paired(language, term, used))
      and passage.side(language.other(), state.forms_for(id)).contains(used)
  }

  defined_term_follows_usage(state, id, number, passage, language, term)
}

// And a finding never sends the drafters away from the laws' definitions. It expects one of those,
// and otherwise only what the bill itself defines.
pub proof fn laws_definition_is_expected(
  state: State,
  id: Str,
  passage: Passage,
  conflict: Conflict,
  defined: Term,
) {
  require state.book.has_true_counts(), state.review_of(id).conflicts(passage).has(conflict)
  require state.book.defines(paired(conflict.language, conflict.term, defined))

  claim any it in conflict.expected {
    state.book.defines(paired(conflict.language, conflict.term, it))
  }

  claim every it in conflict.expected {
    pairing = paired(conflict.language, conflict.term, it)
    state.book.defines(pairing) or is_defined_in(state.listed_by(id), pairing)
  }

  review.definitions_lead(
    state.review_of(id),
    state.book,
    state.listed_by(id),
    state.forms_for(id),
    passage,
    conflict,
    defined,
  )
}
