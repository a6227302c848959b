// Proves that only a guarded term can block a bill, and that its conflict doesn't depend on the
// pairings that a drafter may change.
part of review

pub proof fn only_guarded_terms_block(
  review: Review,
  book: StatuteBook,
  listed: [Listed],
  forms: [Form],
  passage: Passage,
  conflict: Conflict,
) {
  require review.knows_just(book, listed, forms), review.is_true(passage, conflict)

  claim if conflict.is_over_defined_term {
    is_guarded_term(book, listed, conflict.language, conflict.term)
  }

  prove every side: Language {
    every it: Term {
      if has_definition(review.group(side, it)) { is_defined_term(book, listed, side, it) }
    }
  }
}

// If the list keeps its guarded pairings as they are, a conflict over a defined term stays too,
// wherever its term is still checked.
pub proof fn guarded_conflict_stays(
  book: StatuteBook,
  review: Review,
  listed: [Listed],
  forms: [Form],
  later_review: Review,
  later_listed: [Listed],
  passage: Passage,
  conflict: Conflict,
) {
  require review.knows_just(book, listed, forms), later_review.knows_just(book, later_listed, forms)
  require every pairing: Pairing {
    if has_guarded_half(book, listed, pairing) {
      is_listed_in(later_listed, pairing) == is_listed_in(listed, pairing)
        and is_defined_in(later_listed, pairing) == is_defined_in(listed, pairing)
    }
  }

  require review.is_true(passage, conflict), conflict.is_over_defined_term

  claim later_review.is_true(passage, conflict)
    == later_review.checks(passage, conflict.language, conflict.term)

  (language, term) = (conflict.language, conflict.term)
  group = review.group(language, term)
  other_side = passage.side(language.other(), forms)
  later_group = later_review.group(language, term)
  prove every side: Language {
    every it: Term {
      if has_definition(review.group(side, it)) {
        is_defined_term(book, listed, side, it) and has_definition(later_review.group(side, it))
      }
    }
  }

  prove is_guarded_term(book, listed, language, term)
  prove every other: Term {
    has_guarded_half(book, listed, paired(language, term, other))
  }

  prove every it in group { later_group.has(it) }
  prove every it in later_group { group.has(it) }
  only_contained_terms_matter(other_side, terms_of(group), terms_of(later_group))
  only_contained_terms_matter(other_side, terms_of(later_group), terms_of(group))
  order_is_ignored(group, later_group, other_side, other_side)
  prove every it in group { is_expected(group, it) == is_expected(later_group, it) }
}

pub spec fn is_same_conflict(one: Conflict, other: Conflict) -> Bool {
  one.language == other.language
    and one.term == other.term
    and one.is_over_defined_term == other.is_over_defined_term
    and every term: Term {
      one.found.has(term) == other.found.has(term)
        and one.expected.has(term) == other.expected.has(term)
    }
}

pub proof fn term_has_one_conflict(
  review: Review,
  passage: Passage,
  one: Conflict,
  other: Conflict,
) {
  require review.is_true(passage, one), review.is_true(passage, other)

  claim if one.language == other.language and one.term == other.term {
    is_same_conflict(one, other)
  }
}
