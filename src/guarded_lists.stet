// Refuses a drafter the pairings that guarded.stet leaves to the reviser, and proves that what they
// may still do to a list of terms stops no guarded term being checked, and clears no conflict.
part of state

fn State.check_drafter_may_list(self, id: Str, pairing: Pairing) {
  listed = @listed_by(id)
  if find_guarded_half(@book, listed, pairing) is some(term) { fail ask_the_reviser(term) }

  forms = @book.all_forms() + @own_forms(id)
  if find_guarded_inside_pairing(@book, listed, forms, pairing) is some(term) {
    fail ask_the_reviser(term)
  }
}

// The term goes in a sentence, which unlike a message isn't logged.
fn ask_the_reviser(term: Term) -> error.Error {
  error.with_sentence(
    error.forbidden("that pairing has a guarded term", code: "not_your_part"),
    `"{term}" is defined or paired with a defined term, so ask the reviser to make this change`,
    [("term", spelling(term))],
  )
}

// ## The proofs

// Each term that was guarded in the bill still is, and is checked wherever it would have been,
// whatever the provisions may come to say. The `returns` lines leave out lists that are too long to
// read, which stop any review.
spec fn keeps_checking(before: State, after: State, id: Str) -> Bool {
  opaque

  require id.size <= Size.max_items()  // The prover doesn't infer this for `State.rules`.

  if before.listed_by(id) returns listed
      and after.listed_by(id) returns later
      and before.own_forms(id) returns own
      and after.own_forms(id) returns later_own {
    (forms, later_forms) = (before.book.public_forms() + own, after.book.public_forms() + later_own)
    (known, later_known) = (known_pairings(before.book, listed), known_pairings(after.book, later))
    every language: Language {
      every term: Term {
        if is_guarded_term(before.book, listed, language, term) {
          is_guarded_term(after.book, later, language, term) and every passage: Passage {
            if has_outer_use(passage.side(language, forms), known, term) {
              has_outer_use(passage.side(language, later_forms), later_known, term)
            }
          }
        }
      }
    }
  }
}

proof fn drafters_listing_keeps_checking(before: State, after: State, id: Str, pairing: Pairing) {
  require identical(after.book, before.book), identical(after.form_lists, before.form_lists)
  require after.term_lists.differs_only_at(before.term_lists, (id, pairing))
  require not has_guarded_half(before.book, before.listed_by(id), pairing)
  require not has_guarded_inside_pairing(
    before.book,
    before.listed_by(id),
    before.forms_for(id),
    pairing,
  )

  claim keeps_checking(before, after, id)

  guarded.drafters_change_keeps_outer_uses(
    before.book,
    before.listed_by(id),
    after.listed_by(id),
    before.forms_for(id),
    pairing,
  )
}

// A drafter can't get rid of a conflict over a defined term, or change it, by the list of terms.
// `State.rules` lets them change only the rows that have no guarded term, and no forms, and keeps
// each guarded term checked.
pub proof fn listing_clears_nothing(
  before: State,
  after: State,
  id: Str,
  passage: Passage,
  conflict: Conflict,
) {
  require before.book.has_true_counts(), identical(after.book, before.book)
  require identical(after.form_lists, before.form_lists)
  require every pairing: Pairing {
    after.term_lists.row((id, pairing)) == before.term_lists.row((id, pairing))
      or not has_guarded_half(before.book, before.listed_by(id), pairing)
  }

  require keeps_checking(before, after, id)
  require before.review_of(id).conflicts(passage).has(conflict), conflict.is_over_defined_term
  require after.review_of(id).conflicts(passage) returns _

  claim any it in after.review_of(id).conflicts(passage) { review.is_same_conflict(it, conflict) }

  (earlier, listed, forms) = (before.review_of(id), before.listed_by(id), before.forms_for(id))
  review.only_guarded_terms_block(earlier, before.book, listed, forms, passage, conflict)
  review.outer_uses_are_checked(
    earlier, before.book, listed, forms, passage, conflict.language, conflict.term,
  )
  prove after.uses_outside_longer(id, passage, conflict.language, conflict.term)
  later = after.review_of(id)
  review.outer_uses_are_checked(
    later,
    after.book,
    after.listed_by(id),
    after.forms_for(id),
    passage,
    conflict.language,
    conflict.term,
  )
  review.guarded_conflict_stays(
    before.book,
    earlier,
    listed,
    forms,
    later,
    after.listed_by(id),
    passage,
    conflict,
  )
  prove any it in later.conflicts(passage) {
    it.language == conflict.language and it.term == conflict.term
  }

  prove every it in later.conflicts(passage) {
    if it.language == conflict.language and it.term == conflict.term {
      review.is_same_conflict(it, conflict)
    }
  } by {
    review.term_has_one_conflict(later, passage, it, conflict)
  }
}
