// A term isn't checked inside a longer one, so listing a longer one can hide a finding. A drafter
// may not do that to a blocking finding, even by a pairing that has no guarded term.
part of state

// The term of a blocking finding that would go if the bill listed this pairing.
fn State.hidden_term(self, id: Str, pairing: Pairing) -> Term? {
  // A review may read every law, so these tests spare most listings from one.
  if @term_lists.has((id, pairing)) { return none }
  (listed, forms) = (@listed_by(id), @book.all_forms() + @own_forms(id))
  if not may_hide_guarded_term(@book, listed, forms, pairing) { return none }
  clauses = @clauses_with(id, Vocabulary([pairing], forms))
  if clauses.is_empty() { return none }

  review = @review_of(id)
  later = Vocabulary(all_pairings(@book, listed) + [pairing], forms)
  for clause in clauses {
    if unchecked_term(review, later, clause) is some(term) { return term }
  }

  none
}

// Those that have one of the terms, on either side.
fn State.clauses_with(self, id: Str, vocabulary: Vocabulary) -> List<Clause> {
  @clauses.all().under(id).values().filter(clause => {
    passage = Passage(clause.text.english, clause.text.french)
    Language.all.any(language => not vocabulary.terms_in(language, passage).is_empty())
  })
}

// The term of one of the clause's blocking findings, if `later` has it only inside longer ones.
fn unchecked_term(review: Review, later: Vocabulary, clause: Clause) -> Term? {
  passage = Passage(clause.text.english, clause.text.french)
  blocking = review.conflicts(passage).filter(it => status_of(clause, it) == :blocking)
  if blocking.is_empty() { return none }
  checked = Bilingual {
    english: later.outer_terms_in(:english, passage),
    french: later.outer_terms_in(:french, passage),
  }

  blocking.first_where(it => not checked.side(it.language).has(it.term))?.term
}

// The term goes in a sentence, which unlike a message isn't logged.
fn would_hide(term: Term) -> error.Error {
  error.with_sentence(
    error.forbidden("that pairing would hide a blocking finding", code: "not_your_part"),
    `that would clear a blocking finding over "{term}", so ask the reviser to make this change`,
    [("term", spelling(term))],
  )
}
