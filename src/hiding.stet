// A term isn't checked inside a longer one, so listing a longer one can hide it. This proves that a
// drafter can't do that to a guarded term.
part of state

// Each term that was guarded in the bill still is, and is checked wherever it would have been,
// whatever the provisions may come to say. The `returns` lines leave out lists that are too long to
// read, which stop any review.
spec fn keeps_checking(before: State, after: State, id: Str) -> Bool {
  opaque

  require id.size <= Size.max_items()  // The prover doesn't infer this for `State.rules`.

  if before.listed_by(id) returns listed
      and after.listed_by(id) returns later
      and before.own_forms(id) returns own
      and after.own_forms(id) returns later_own {
    (forms, later_forms) = (before.book.public_forms() + own, after.book.public_forms() + later_own)
    (known, later_known) = (known_pairings(before.book, listed), known_pairings(after.book, later))
    every language: Language {
      every term: Term {
        if is_guarded_term(before.book, listed, language, term) {
          is_guarded_term(after.book, later, language, term) and every passage: Passage {
            if has_outer_use(passage.side(language, forms), known, term) {
              has_outer_use(passage.side(language, later_forms), later_known, term)
            }
          }
        }
      }
    }
  }
}

proof fn drafters_listing_keeps_checking(before: State, after: State, id: Str, pairing: Pairing) {
  require identical(after.book, before.book), identical(after.form_lists, before.form_lists)
  require after.term_lists.differs_only_at(before.term_lists, (id, pairing))
  require not is_guarded_pairing(before.book, before.listed_by(id), pairing)
  require not covers_guarded_term(before.book, before.listed_by(id), before.forms_for(id), pairing)

  claim keeps_checking(before, after, id)

  guarded.other_pairings_hide_nothing(
    before.book,
    before.listed_by(id),
    after.listed_by(id),
    before.forms_for(id),
    pairing,
  )
}
