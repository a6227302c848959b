// What must never reach the statute book unless the reviser has allowed it. These claims are worded
// from the stored laws and the draft, and not from how a review works. `State.rules` shows that
// only a bill that isn't blocked is ever published.
part of state

// The provision has the term, and the reviser has made no ruling on it there. The `returns` lines
// leave out a review that panics or runs out of memory, which publishes nothing.
spec fn State.has_unsettled(
  self,
  id: Str,
  number: Number,
  passage: Passage,
  language: Language,
  term: Term,
) -> Bool {
  @clauses.row((id, number)) is some(clause)
    and Passage(clause.text.english, clause.text.french) returns _
    and passage == Passage(clause.text.english, clause.text.french)
    and conflicts_in(@review_of(id), clause) returns _
    and passage.folded.side(language).contains(term)
    and every it in clause.settlements {
      it.conflict.language != language or it.conflict.term != term
    }
}

// A defined term isn't left without a counterpart, given two, or given one that has a better rival.
pub proof fn defined_term_follows_usage(
  state: State,
  id: Str,
  number: Number,
  passage: Passage,
  language: Language,
  term: Term,
) {
  require state.book.has_true_counts(), not state.is_blocked(id)
  require is_defined_term(state.book, state.listed_by(id), language, term)
  require state.has_unsettled(id, number, passage, language, term)

  claim follows_usage(state.book, state.listed_by(id), passage, language, term)

  checker = state.review_of(id)
  review.defined_term_is_checked(checker, state.book, state.listed_by(id), passage, language, term)
  conflicts = checker.conflicts(passage)
  prove if checker.departs(passage, language, term) {
    any it in conflicts { it.language == language and it.term == term }
  }
}

// Nor does it have one counterpart in one provision, and another in the next.
pub proof fn defined_term_has_one_counterpart(
  state: State,
  id: Str,
  here: (Number, Passage),
  there: (Number, Passage),
  language: Language,
  term: Term,
  used: Term,
  rival: Term,
) {
  require state.book.has_true_counts(), not state.is_blocked(id)
  require is_defined_term(state.book, state.listed_by(id), language, term)
  require state.has_unsettled(id, here.0, here.1, language, term)
  require state.has_unsettled(id, there.0, there.1, language, term)
  require is_known(state.book, state.listed_by(id), paired(language, term, used))
  require is_known(state.book, state.listed_by(id), paired(language, term, rival))
  require here.1.contains(paired(language, term, used)),
    there.1.contains(paired(language, term, rival))

  claim used == rival

  defined_term_follows_usage(state, id, here.0, here.1, language, term)
  defined_term_follows_usage(state, id, there.0, there.1, language, term)
}
