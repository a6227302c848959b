// A term isn't checked inside a longer one, so listing a longer one can hide a finding. A drafter
// may not do that to a blocking finding, even by a pairing that has no guarded term.
part of state

// The term of a blocking finding that has gone, if listing this pairing may be why.
fn hidden_term(before: State, after: State, id: Str, pairing: Pairing) -> Term? {
  // A review may read every law, so these two tests spare most listings from one.
  forms = before.book.all_forms() + before.own_forms(id)
  if not may_hide_guarded_term(before.book, before.listed_by(id), forms, pairing) { return none }
  clauses = before.clauses_with(id, Vocabulary([pairing], forms))
  if clauses.is_empty() { return none }

  (review, later_review) = (before.review_of(id), after.review_of(id))
  for clause in clauses {
    blocking = conflicts_in(review, clause).filter(it => status_of(clause, it) == :blocking)
    if blocking.is_empty() { continue }
    left = Set.of(conflicts_in(later_review, clause).map(it => (it.language, it.term)))
    if blocking.first_where(it => not left.has((it.language, it.term))) is some(gone) {
      return gone.term
    }
  }

  none
}

// Those that have one of the terms, on either side.
fn State.clauses_with(self, id: Str, vocabulary: Vocabulary) -> List<Clause> {
  @clauses.all().under(id).values().filter(clause => {
    passage = Passage(clause.text.english, clause.text.french)
    Language.all.any(language => not vocabulary.terms_in(language, passage).is_empty())
  })
}

// The term goes in a sentence, which unlike a message isn't logged.
fn would_hide(term: Term) -> error.Error {
  error.with_sentence(
    error.forbidden("that pairing would hide a blocking finding", code: "not_your_part"),
    `that would clear a blocking finding over "{term}", so ask the reviser to make this change`,
    [("term", spelling(term))],
  )
}
