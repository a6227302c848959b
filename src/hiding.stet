// A term isn't checked inside a longer one, so listing a longer one can hide a finding. A drafter
// may not do that to a blocking finding, even by a pairing that has no guarded term.
part of state

// The term of a blocking finding that would go if the bill listed this pairing.
fn State.hidden_term(self, id: Str, pairing: Pairing) -> Term? {
  claim if result is none and @book.has_true_counts() {
    @keeps_blocking(id, @pairings_for(id) + [pairing])
  }

  // A review may read every law, so these tests spare most listings from one.
  if @term_lists.has((id, pairing)) {
    proof listed_pairing_hides_nothing(self, id, pairing)
    return none
  }

  (listed, forms) = (@listed_by(id), @book.all_forms() + @own_forms(id))
  clauses: List<Clause> = if may_hide_guarded_term(@book, listed, forms, pairing) {
    @clauses_with(id, pairing, forms)
  } else {
    []
  }

  prove every number: Number {
    if @book.has_true_counts()
        and @clauses.row((id, number)) is some(clause)
        and not clauses.has(clause) {
      @stays_checked(id, clause, @pairings_for(id) + [pairing])
    }
  } by {
    if @clauses.row((id, number)) is some(it) { uncovered_term_stays(self, id, it, pairing) }
  }

  if clauses.is_empty() { return none }

  review = @review_of(id)
  later = Vocabulary(all_pairings(@book, listed) + [pairing], forms)
  proof vocabulary.fewer_pairings_hide_less(later.pairings, @pairings_for(id) + [pairing])
  for done, clause in clauses {
    invariant if @book.has_true_counts() {
      every it in clauses[..done] { @stays_checked(id, it, @pairings_for(id) + [pairing]) }
    }

    if unchecked_term(review, later, clause) is some(term) { return term }
  }

  none
}

// Those that have one of the terms, on either side.
fn State.clauses_with(self, id: Str, pairing: Pairing, forms: [Form]) -> List<Clause> {
  claim every number: Number {
    if @clauses.row((id, number)) is some(clause) {
      result.has(clause) or has_neither_term(clause, pairing, forms)
    }
  }

  vocabulary = Vocabulary([pairing], forms)
  @clauses.all().under(id).values().filter(clause => has_either_term(clause, vocabulary))
}

fn has_either_term(clause: Clause, vocabulary: Vocabulary) -> Bool {
  claim result
    or every pairing in vocabulary.pairings { has_neither_term(clause, pairing, vocabulary.forms) }

  passage = Passage(clause.text.english, clause.text.french)
  not vocabulary.terms_in(:english, passage).is_empty()
    or not vocabulary.terms_in(:french, passage).is_empty()
}

// The term of one of the clause's blocking findings, if `later` has it only inside longer ones.
fn unchecked_term(review: Review, later: Vocabulary, clause: Clause) -> Term? {
  claim if result is none
      and Passage(clause.text.english, clause.text.french) returns passage
      and review.conflicts(passage) returns conflicts {
    every it in conflicts {
      if is_blocking(clause, it) {
        has_outer_use(passage.side(it.language, later.forms), later.pairings, it.term)
      }
    }
  }

  passage = Passage(clause.text.english, clause.text.french)
  blocking = review.conflicts(passage).filter(it => status_of(clause, it) == :blocking)
  if blocking.is_empty() { return none }
  checked = Bilingual {
    english: later.outer_terms_in(:english, passage),
    french: later.outer_terms_in(:french, passage),
  }

  blocking.first_where(it => not checked.side(it.language).has(it.term))?.term
}

// The term goes in a sentence, which unlike a message isn't logged.
fn would_hide(term: Term) -> error.Error {
  error.with_sentence(
    error.forbidden("that pairing would hide a blocking finding", code: "not_your_part"),
    `that would clear a blocking finding over "{term}", so ask the reviser to make this change`,
    [("term", spelling(term))],
  )
}

// ## For the claims
//
// Every real `id` meets the `require` lines. The prover doesn't infer them for `State.rules`.

// Each term that was guarded in the bill still is, and is checked wherever it would have been,
// whatever the provisions may come to say.
spec fn keeps_checking(before: State, after: State, id: Str) -> Bool {
  opaque

  require id.size <= Size.max_items()

  every language: Language {
    every term: Term {
      if is_guarded_term(before.book, before.listed_by(id), language, term) {
        is_guarded_term(after.book, after.listed_by(id), language, term)
          and every passage: Passage {
            if before.uses_outside_longer(id, passage, language, term) {
              after.uses_outside_longer(id, passage, language, term)
            }
          }
      }
    }
  }
}

// The pairings that a draft is checked with.
spec fn State.pairings_for(self, id: Str) -> [Pairing] {
  opaque

  require id.size <= Size.max_items()
  claim every pairing: Pairing {
    result.has(pairing)
      == (@book.entries.row(pairing) is not none or @term_lists.row((id, pairing)) is not none)
  }

  @book.entries.entries().map(row => row.0)
    + @term_lists.entries().filter(row => row.0.0 == id).map(row => row.0.1)
}

spec fn is_blocking(clause: Clause, conflict: Conflict) -> Bool {
  conflict.is_over_defined_term and every it in clause.settlements { it.conflict != conflict }
}

// Each of the bill's blocking findings would still have its term checked, if these pairings were
// the known ones.
spec fn State.keeps_blocking(self, id: Str, later: [Pairing]) -> Bool {
  opaque

  require id.size <= Size.max_items()

  every number: Number {
    if @clauses.row((id, number)) is some(clause) { @stays_checked(id, clause, later) }
  }
}

spec fn State.stays_checked(self, id: Str, clause: Clause, later: [Pairing]) -> Bool {
  require id.size <= Size.max_items()

  if Passage(clause.text.english, clause.text.french) returns passage
      and @review_of(id) returns review
      and review.conflicts(passage) returns conflicts {
    every it in conflicts {
      if is_blocking(clause, it) {
        has_outer_use(review.side(passage, it.language), later, it.term)
      }
    }
  }
}

spec fn has_neither_term(clause: Clause, pairing: Pairing, forms: [Form]) -> Bool {
  if Passage(clause.text.english, clause.text.french) returns passage {
    not passage.side(:english, forms).contains(pairing.english)
      and not passage.side(:french, forms).contains(pairing.french)
  }
}

proof fn uncovered_term_stays(state: State, id: Str, clause: Clause, pairing: Pairing) {
  require state.book.has_true_counts()
  require state.pairings_for(id).has(pairing)
    or has_neither_term(clause, pairing, state.forms_for(id))
    or every language: Language {
      covers_no_guarded_term(
        state.book,
        state.listed_by(id),
        state.forms_for(id),
        language,
        pairing.side(language),
      )
    }

  claim state.stays_checked(id, clause, state.pairings_for(id) + [pairing])

  if Passage(clause.text.english, clause.text.french) returns passage
      and state.review_of(id) returns checker
      and checker.conflicts(passage) returns conflicts {
    (listed, forms, known) = (state.listed_by(id), state.forms_for(id), state.pairings_for(id))
    prove every it in known { known_pairings(state.book, listed).has(it) }
    prove every language: Language {
      every term: Term {
        if is_term_of(known + [pairing], language, term) {
          is_term_of(known_pairings(state.book, listed), language, term)
            or term == pairing.side(language)
        }
      }
    }

    prove every it in conflicts {
      if it.is_over_defined_term {
        has_outer_use(passage.side(it.language, forms), known + [pairing], it.term)
      }
    } by {
      side = passage.side(it.language, forms)
      review.only_guarded_terms_block(checker, state.book, listed, forms, passage, it)
      review.outer_uses_are_checked(
        checker, state.book, listed, forms, passage, it.language, it.term,
      )
      vocabulary.covering_takes_words(side, pairing.side(it.language), it.term)
      vocabulary.outer_use_stays(
        side,
        known_pairings(state.book, listed),
        known + [pairing],
        it.term,
      )
    }
  }
}

proof fn listed_pairing_hides_nothing(state: State, id: Str, pairing: Pairing) {
  require state.term_lists.row((id, pairing)) is not none

  claim if state.book.has_true_counts() {
    state.keeps_blocking(id, state.pairings_for(id) + [pairing])
  }

  if not state.book.has_true_counts() { return }
  prove every clause: Clause {
    state.stays_checked(id, clause, state.pairings_for(id) + [pairing])
  } by {
    uncovered_term_stays(state, id, clause, pairing)
  }
}

// However one row changes, the bill knows no more than it did with that pairing added.
proof fn listing_keeps_blocking(before: State, after: State, id: Str, pairing: Pairing) {
  require identical(after.book, before.book)
  require after.term_lists.differs_only_at(before.term_lists, (id, pairing))

  claim if before.keeps_blocking(id, before.pairings_for(id) + [pairing]) {
    before.keeps_blocking(id, after.pairings_for(id))
  }

  vocabulary.fewer_pairings_hide_less(before.pairings_for(id) + [pairing], after.pairings_for(id))
}
