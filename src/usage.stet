// What follows from departures.stet about a term's counterparts, worded from the laws and the
// bill's list. harms.stet applies it to a stored bill.
part of review

pub spec fn known_pairings(book: StatuteBook, listed: [Listed]) -> [Pairing] {
  opaque

  claim every pairing: Pairing { result.has(pairing) == is_known(book, listed, pairing) }

  book.entries.entries().map(row => row.0) + listed.map(item => item.pairing)
}

// A term is checked just where it's used outside any longer term that the laws or the bill pair.
pub proof fn outer_uses_are_checked(
  review: Review,
  book: StatuteBook,
  listed: [Listed],
  forms: [Form],
  passage: Passage,
  language: Language,
  term: Term,
) {
  require review.knows_just(book, listed, forms)

  claim review.checks(passage, language, term)
    == has_outer_use(passage.side(language, forms), known_pairings(book, listed), term)

  (side, known) = (passage.side(language, forms), known_pairings(book, listed))
  prove every pairing in known {
    pairing == paired(language, pairing.side(language), pairing.side(language.other()))
  }

  prove every pairing in known { review.group(language, pairing.side(language)).size > 0 }
  prove every it: Term {
    if review.group(language, it).first() is some(other) {
      known.has(paired(language, it, other.term))
    }
  }

  outer_use_stays(side, known, review.vocabulary.pairings, term)
}

pub spec fn is_defined_term(
  book: StatuteBook,
  listed: [Listed],
  language: Language,
  term: Term,
) -> Bool {
  any other: Term {
    book.defines(paired(language, term, other))
      or is_defined_in(listed, paired(language, term, other))
  }
}

// It's a known counterpart, and the bill defines no other. If laws define any, they define this
// one, and have published it more often than the others that they define. Otherwise no other has
// been published as often, if at all, and if there is another, the bill or a law has chosen this
// one.
pub spec fn has_no_rival(
  book: StatuteBook,
  listed: [Listed],
  forms: [Form],
  language: Language,
  term: Term,
  used: Term,
) -> Bool {
  own = paired(language, term, used)
  is_known(book, listed, own) and every other: Term {
    rival = paired(language, term, other)
    if other != used and is_known(book, listed, rival) {
      (count, rival_count) = (book.true_count(own, forms), book.true_count(rival, forms))
      not is_defined_in(listed, rival)
        and if book.defines(rival) {
          book.defines(own) and rival_count < count
        } else {
          book.defines(own)
            or ((rival_count <= 0 or rival_count < count)
              and (count > 0 or is_defined_in(listed, own)))
        }
    }
  }
}

spec fn known_counterparts(
  book: StatuteBook,
  listed: [Listed],
  language: Language,
  term: Term,
) -> [Term] {
  opaque

  claim every other: Term {
    result.has(other) == is_known(book, listed, paired(language, term, other))
  }

  known_pairings(book, listed)
    .filter(it => it.side(language) == term)
    .map(it => it.side(language.other()))
}

// The passage has this known counterpart of the term, and not only inside the term's others.
pub spec fn gives_counterpart(
  book: StatuteBook,
  listed: [Listed],
  forms: [Form],
  passage: Passage,
  language: Language,
  term: Term,
  counterpart: Term,
) -> Bool {
  side = passage.side(language.other(), forms)
  is_known(book, listed, paired(language, term, counterpart))
    and side.contains(counterpart)
    and has_use_outside(side, known_counterparts(book, listed, language, term), counterpart)
}

// The passage gives the term one known counterpart, which has no rival.
pub spec fn follows_usage(
  book: StatuteBook,
  listed: [Listed],
  forms: [Form],
  passage: Passage,
  language: Language,
  term: Term,
) -> Bool {
  any used: Term {
    has_no_rival(book, listed, forms, language, term, used) and every other: Term {
      gives_counterpart(book, listed, forms, passage, language, term, other) == (other == used)
    }
  }
}

pub proof fn defined_term_is_checked(
  review: Review,
  book: StatuteBook,
  listed: [Listed],
  forms: [Form],
  passage: Passage,
  language: Language,
  term: Term,
) {
  require review.knows_just(book, listed, forms), is_defined_term(book, listed, language, term)
  require has_outer_use(passage.side(language, forms), known_pairings(book, listed), term)

  claim review.departs(passage, language, term)
    or follows_usage(book, listed, forms, passage, language, term)
  claim every it: Conflict {
    if it.language == language and it.term == term and review.is_true(passage, it) {
      it.is_over_defined_term
    }
  }

  outer_uses_are_checked(review, book, listed, forms, passage, language, term)
  outer_use_is_contained(passage.side(language, forms), known_pairings(book, listed), term)
  group = review.group(language, term)
  prove has_definition(group)
  other_side = passage.side(language.other(), forms)
  only_contained_terms_matter(
    other_side,
    terms_of(group),
    known_counterparts(book, listed, language, term),
  )
  if group.first_where(it => is_sole_counterpart(group, other_side, it)) is some(used) {
    sole_counterpart_has_no_rival(review, book, listed, forms, other_side, language, term, used)
  }
}

proof fn sole_counterpart_has_no_rival(
  review: Review,
  book: StatuteBook,
  listed: [Listed],
  forms: [Form],
  other_side: Side,
  language: Language,
  term: Term,
  used: Counterpart,
) {
  require review.knows_just(book, listed, forms), review.group(language, term).has(used)
  require is_sole_counterpart(review.group(language, term), other_side, used)

  claim has_no_rival(book, listed, forms, language, term, used.term)
  claim every other: Term {
    if is_known(book, listed, paired(language, term, other)) {
      is_found(review.group(language, term), other_side, other) == (other == used.term)
    }
  }

  group = review.group(language, term)
  prove every it in group {
    if it != used { not is_expected(group, it) }
  }

  // Only the used one can be the most published of those that may be customary, since that one is
  // expected.
  if group.filter(it => it.standing.is_defined_by_law).max_by(it => it.standing.count)
      is some(top) {
    prove is_customary(group, top) and top == used
    return
  }

  top = group.max_by(it => it.standing.count) else return
  prove top.standing.count <= 0 or (is_customary(group, top) and top == used)
  prove every it in group {
    if it != used {
      it.standing.count <= 0 or it.standing.count < used.standing.count
    }
  }
}

pub proof fn definitions_lead(
  review: Review,
  book: StatuteBook,
  listed: [Listed],
  forms: [Form],
  passage: Passage,
  conflict: Conflict,
  defined: Term,
) {
  require review.knows_just(book, listed, forms), review.is_true(passage, conflict)
  require book.defines(paired(conflict.language, conflict.term, defined))

  claim any it in conflict.expected { book.defines(paired(conflict.language, conflict.term, it)) }
  claim every it in conflict.expected {
    pairing = paired(conflict.language, conflict.term, it)
    book.defines(pairing) or is_defined_in(listed, pairing)
  }

  group = review.group(conflict.language, conflict.term)
  prove any it in group { it.term == defined and it.standing.is_defined_by_law }
  top = group.filter(it => it.standing.is_defined_by_law).max_by(it => it.standing.count)
    else return
  prove is_customary(group, top) and conflict.expected.has(top.term)
}

// Wherever a term isn't flagged, its counterpart is the same one, which is the only one that the
// bill defines. It has been published more often than any other that has been published at all,
// except that one which a law defines only has to lead the others that laws define. `here`
// and `there` are the counterparts that were found in two provisions.
//
// Nothing calls this. No other claim compares two provisions for a term that isn't defined.
pub proof fn unflagged_places_agree(
  counterparts: [Counterpart],
  here: [Term],
  there: [Term],
  used: Counterpart,
  rival: Counterpart,
) {
  require counterparts.has(used), counterparts.has(rival), used.term != rival.term
  require every it in counterparts {
    if it.term == used.term { it == used }
  }

  require here.has(used.term)
  require is_consistent(here, expected_of(counterparts))

  claim if there.has(rival.term) { not is_consistent(there, expected_of(counterparts)) }

  claim not rival.standing.is_defined_by_bill
  claim if rival.standing.is_defined_by_law {
    used.standing.is_defined_by_law and rival.standing.count < used.standing.count
  }

  claim used.standing.is_defined_by_law
    or rival.standing.count <= 0
    or rival.standing.count < used.standing.count
}

// The order of a term's counterparts makes no difference to a review.
proof fn order_is_ignored(
  group: [Counterpart],
  reordered: [Counterpart],
  side: Side,
  same_side: Side,
) {
  require every term: Term {
    is_found(group, side, term) == is_found(reordered, same_side, term)
  }

  require every it in group { reordered.has(it) }
  require every it in reordered { group.has(it) }

  claim (group.size > 0) == (reordered.size > 0)
  claim conforms(group, side) == conforms(reordered, same_side)

  prove every it in group { is_expected(group, it) == is_expected(reordered, it) }
}
