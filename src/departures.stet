// What a review has to flag, for the claims. This follows README.md, and calls none of the code
// that it judges. A term's "group" is its known counterparts.
part of review

spec fn Lexicon.group(self, term: Text) -> [Counterpart] {
  if @counterparts.get(term) is some(group) { group } else { [] }
}

spec fn Review.group(self, language: Language, term: Term) -> [Counterpart] {
  @lexicons.side(language).group(term)
}

pub spec fn Review.side(self, passage: Passage, language: Language) -> Side {
  passage.side(language, @vocabulary.forms)
}

spec fn Review.are_terms_in(self, passage: Passage, terms: Bilingual<Set<Term>>) -> Bool {
  every language: Language {
    every term: Term {
      terms.side(language).has(term)
        == (@group(language, term).size > 0 and @side(passage, language).contains(term))
    }
  }
}

// From either language, they have just these pairings, each with its standing.
spec fn are_lexicons_of(lexicons: Bilingual<Lexicon>, standings: Map<Pairing, Standing>) -> Bool {
  every language: Language {
    (every term: Term {
      every it in lexicons.side(language).group(term) {
        standings.get(paired(language, term, it.term)) == some(it.standing)
      }
    })
      and every pairing, standing in standings {
        lexicons.side(language)
          .group(pairing.side(language))
          .has(Counterpart { term: pairing.side(language.other()), standing })
      }
  }
}

spec fn is_distinct(group: [Counterpart]) -> Bool { group.all_distinct(it => it.term) }

pub spec fn paired(language: Language, term: Term, counterpart: Term) -> Pairing {
  match language {
    :english => Bilingual { english: term, french: counterpart }
    :french => Bilingual { english: counterpart, french: term }
  }
}

// From either language, it knows just the concordance's pairings and the bill's, with their true
// counts and definitions. It reads the laws and the bill by these forms.
pub spec fn Review.knows_just(self, book: StatuteBook, listed: [Listed], forms: [Form]) -> Bool {
  identical(@vocabulary.forms, forms) and every language: Language {
    every term: Term {
      (every it in @group(language, term) {
        is_standing_of(book, listed, forms, paired(language, term, it.term), it.standing)
      })
        and every other: Term {
          if is_known(book, listed, paired(language, term, other)) {
            any it in @group(language, term) { it.term == other }
          }
        }
    }
  }
}

pub spec fn is_known(book: StatuteBook, listed: [Listed], pairing: Pairing) -> Bool {
  book.entries.has(pairing) or is_listed_in(listed, pairing)
}

spec fn is_standing_of(
  book: StatuteBook,
  listed: [Listed],
  forms: [Form],
  pairing: Pairing,
  standing: Standing,
) -> Bool {
  is_known(book, listed, pairing)
    and standing.count == book.true_count(pairing, forms)
    and standing.is_defined_by_law == book.defines(pairing)
    and standing.is_defined_by_bill == is_defined_in(listed, pairing)
}

spec fn is_customary(group: [Counterpart], it: Counterpart) -> Bool {
  if group.any(rival => rival.standing.is_defined_by_law) {
    it.standing.is_defined_by_law and every rival in group {
      if rival.standing.is_defined_by_law { rival.standing.count <= it.standing.count }
    }
  } else {
    it.standing.count > 0 and every rival in group { rival.standing.count <= it.standing.count }
  }
}

spec fn is_expected(group: [Counterpart], it: Counterpart) -> Bool {
  is_customary(group, it) or it.standing.is_defined_by_bill or every rival in group {
    rival.standing.count <= 0
      and not rival.standing.is_defined_by_law
      and not rival.standing.is_defined_by_bill
  }
}

spec fn terms_of(group: [Counterpart]) -> [Term] {
  opaque

  claim every term: Term {
    result.has(term) == any it in group { it.term == term }
  }

  group.map(it => it.term)
}

// The other side uses it at least once outside the term's other counterparts.
spec fn is_found(group: [Counterpart], other_side: Side, counterpart: Term) -> Bool {
  has_use_outside(other_side, terms_of(group), counterpart)
}

// Just one of the counterparts is found, and that's the only one expected.
spec fn conforms(group: [Counterpart], other_side: Side) -> Bool {
  any used in group { is_sole_counterpart(group, other_side, used) }
}

spec fn is_sole_counterpart(group: [Counterpart], other_side: Side, used: Counterpart) -> Bool {
  every it in group {
    is_found(group, other_side, it.term) == (it == used) and is_expected(group, it) == (it == used)
  }
}

spec fn Review.disagrees(self, passage: Passage, language: Language, term: Term) -> Bool {
  @group(language, term).size > 0
    and @side(passage, language).contains(term)
    and not conforms(@group(language, term), @side(passage, language.other()))
}

// The term is used at least once outside any longer known term.
pub spec fn Review.checks(self, passage: Passage, language: Language, term: Term) -> Bool {
  has_outer_use(@side(passage, language), @vocabulary.pairings, term)
}

pub spec fn Review.departs(self, passage: Passage, language: Language, term: Term) -> Bool {
  @checks(passage, language, term) and @disagrees(passage, language, term)
}

spec fn has_definition(group: [Counterpart]) -> Bool {
  any it in group {
    it.standing.is_defined_by_law or it.standing.is_defined_by_bill
  }
}

spec fn lists_found(group: [Counterpart], other_side: Side, found: [Term]) -> Bool {
  (every term in found {
    any it in group { it.term == term and is_found(group, other_side, term) }
  })
    and every it in group {
      if is_found(group, other_side, it.term) { found.has(it.term) }
    }
}

spec fn lists_expected(group: [Counterpart], expected: [Term]) -> Bool {
  (every term in expected {
    any it in group { it.term == term and is_expected(group, it) }
  })
    and every it in group {
      if is_expected(group, it) { expected.has(it.term) }
    }
}

pub spec fn Review.is_true(self, passage: Passage, conflict: Conflict) -> Bool {
  @checks(passage, conflict.language, conflict.term) and @describes(passage, conflict)
}

// The sides disagree, it names the right counterparts, and it's marked just if one of its terms is
// defined.
spec fn Review.describes(self, passage: Passage, conflict: Conflict) -> Bool {
  Conflict { language, term, found, expected, is_over_defined_term } = conflict
  group = @group(language, term)
  @disagrees(passage, language, term)
    and lists_found(group, @side(passage, language.other()), found)
    and lists_expected(group, expected)
    and is_over_defined_term
      == (has_definition(group)
        or (any it in found { has_definition(@group(language.other(), it)) })
        or any it in expected { has_definition(@group(language.other(), it)) })
}

// ## The same, in terms of the laws and the bill's list

pub spec fn known_pairings(book: StatuteBook, listed: [Listed]) -> [Pairing] {
  opaque

  claim every pairing: Pairing { result.has(pairing) == is_known(book, listed, pairing) }

  book.entries.entries().map(row => row.0) + listed.map(item => item.pairing)
}

// A term is checked just where it's used outside any longer term that the laws or the bill pair.
pub proof fn outer_uses_are_checked(
  review: Review,
  book: StatuteBook,
  listed: [Listed],
  forms: [Form],
  passage: Passage,
  language: Language,
  term: Term,
) {
  require review.knows_just(book, listed, forms)

  claim review.checks(passage, language, term)
    == has_outer_use(passage.side(language, forms), known_pairings(book, listed), term)

  (side, known) = (passage.side(language, forms), known_pairings(book, listed))
  prove every pairing in known {
    pairing == paired(language, pairing.side(language), pairing.side(language.other()))
  }

  prove every pairing in known { review.group(language, pairing.side(language)).size > 0 }
  prove every it: Term {
    if review.group(language, it).first() is some(other) {
      known.has(paired(language, it, other.term))
    }
  }

  outer_use_stays(side, known, review.vocabulary.pairings, term)
}

pub spec fn is_defined_term(
  book: StatuteBook,
  listed: [Listed],
  language: Language,
  term: Term,
) -> Bool {
  any other: Term {
    book.defines(paired(language, term, other))
      or is_defined_in(listed, paired(language, term, other))
  }
}

// It's a known counterpart, and the bill defines no other. If laws define any, they define this
// one, and have published it more often than the others that they define. Otherwise no other has
// been published as often, if at all, and if there is another, the bill or a law has chosen this
// one.
pub spec fn has_no_rival(
  book: StatuteBook,
  listed: [Listed],
  forms: [Form],
  language: Language,
  term: Term,
  used: Term,
) -> Bool {
  own = paired(language, term, used)
  is_known(book, listed, own) and every other: Term {
    rival = paired(language, term, other)
    if other != used and is_known(book, listed, rival) {
      (count, rival_count) = (book.true_count(own, forms), book.true_count(rival, forms))
      not is_defined_in(listed, rival)
        and if book.defines(rival) {
          book.defines(own) and rival_count < count
        } else {
          book.defines(own)
            or ((rival_count <= 0 or rival_count < count)
              and (count > 0 or is_defined_in(listed, own)))
        }
    }
  }
}

spec fn known_counterparts(
  book: StatuteBook,
  listed: [Listed],
  language: Language,
  term: Term,
) -> [Term] {
  opaque

  claim every other: Term {
    result.has(other) == is_known(book, listed, paired(language, term, other))
  }

  known_pairings(book, listed)
    .filter(it => it.side(language) == term)
    .map(it => it.side(language.other()))
}

// The passage has this known counterpart of the term, and not only inside the term's others.
pub spec fn gives_counterpart(
  book: StatuteBook,
  listed: [Listed],
  forms: [Form],
  passage: Passage,
  language: Language,
  term: Term,
  counterpart: Term,
) -> Bool {
  side = passage.side(language.other(), forms)
  is_known(book, listed, paired(language, term, counterpart))
    and side.contains(counterpart)
    and has_use_outside(side, known_counterparts(book, listed, language, term), counterpart)
}

// The passage gives the term one known counterpart, which has no rival.
pub spec fn follows_usage(
  book: StatuteBook,
  listed: [Listed],
  forms: [Form],
  passage: Passage,
  language: Language,
  term: Term,
) -> Bool {
  any used: Term {
    has_no_rival(book, listed, forms, language, term, used) and every other: Term {
      gives_counterpart(book, listed, forms, passage, language, term, other) == (other == used)
    }
  }
}

pub proof fn defined_term_is_checked(
  review: Review,
  book: StatuteBook,
  listed: [Listed],
  forms: [Form],
  passage: Passage,
  language: Language,
  term: Term,
) {
  require review.knows_just(book, listed, forms), is_defined_term(book, listed, language, term)
  require has_outer_use(passage.side(language, forms), known_pairings(book, listed), term)

  claim review.departs(passage, language, term)
    or follows_usage(book, listed, forms, passage, language, term)
  claim every it: Conflict {
    if it.language == language and it.term == term and review.is_true(passage, it) {
      it.is_over_defined_term
    }
  }

  outer_uses_are_checked(review, book, listed, forms, passage, language, term)
  outer_use_is_contained(passage.side(language, forms), known_pairings(book, listed), term)
  group = review.group(language, term)
  prove has_definition(group)
  other_side = passage.side(language.other(), forms)
  only_contained_terms_hide(
    other_side,
    terms_of(group),
    known_counterparts(book, listed, language, term),
  )
  if group.first_where(it => is_sole_counterpart(group, other_side, it)) is some(used) {
    sole_counterpart_has_no_rival(review, book, listed, forms, other_side, language, term, used)
  }
}

proof fn sole_counterpart_has_no_rival(
  review: Review,
  book: StatuteBook,
  listed: [Listed],
  forms: [Form],
  other_side: Side,
  language: Language,
  term: Term,
  used: Counterpart,
) {
  require review.knows_just(book, listed, forms), review.group(language, term).has(used)
  require is_sole_counterpart(review.group(language, term), other_side, used)

  claim has_no_rival(book, listed, forms, language, term, used.term)
  claim every other: Term {
    if is_known(book, listed, paired(language, term, other)) {
      is_found(review.group(language, term), other_side, other) == (other == used.term)
    }
  }

  group = review.group(language, term)
  prove every it in group {
    if it != used { not is_expected(group, it) }
  }

  // Only the used one can be the most published of those that may be customary, since that one is
  // expected.
  if group.filter(it => it.standing.is_defined_by_law).max_by(it => it.standing.count)
      is some(top) {
    prove is_customary(group, top) and top == used
    return
  }

  top = group.max_by(it => it.standing.count) else return
  prove top.standing.count <= 0 or (is_customary(group, top) and top == used)
  prove every it in group {
    if it != used {
      it.standing.count <= 0 or it.standing.count < used.standing.count
    }
  }
}

pub proof fn definitions_lead(
  review: Review,
  book: StatuteBook,
  listed: [Listed],
  forms: [Form],
  passage: Passage,
  conflict: Conflict,
  defined: Term,
) {
  require review.knows_just(book, listed, forms), review.is_true(passage, conflict)
  require book.defines(paired(conflict.language, conflict.term, defined))

  claim any it in conflict.expected { book.defines(paired(conflict.language, conflict.term, it)) }
  claim every it in conflict.expected {
    pairing = paired(conflict.language, conflict.term, it)
    book.defines(pairing) or is_defined_in(listed, pairing)
  }

  group = review.group(conflict.language, conflict.term)
  prove any it in group { it.term == defined and it.standing.is_defined_by_law }
  top = group.filter(it => it.standing.is_defined_by_law).max_by(it => it.standing.count)
    else return
  prove is_customary(group, top) and conflict.expected.has(top.term)
}

// ## What a drafter can do to a list

pub spec fn is_guarded_term(
  book: StatuteBook,
  listed: [Listed],
  language: Language,
  term: Term,
) -> Bool {
  is_defined_term(book, listed, language, term) or any other: Term {
    is_known(book, listed, paired(language, term, other))
      and is_defined_term(book, listed, language.other(), other)
  }
}

pub spec fn is_guarded_pairing(book: StatuteBook, listed: [Listed], pairing: Pairing) -> Bool {
  is_guarded_term(book, listed, :english, pairing.english)
    or is_guarded_term(book, listed, :french, pairing.french)
}

pub proof fn only_guarded_terms_block(
  review: Review,
  book: StatuteBook,
  listed: [Listed],
  forms: [Form],
  passage: Passage,
  conflict: Conflict,
) {
  require review.knows_just(book, listed, forms), review.is_true(passage, conflict)

  claim if conflict.is_over_defined_term {
    is_guarded_term(book, listed, conflict.language, conflict.term)
  }

  prove every side: Language {
    every it: Term {
      if has_definition(review.group(side, it)) { is_defined_term(book, listed, side, it) }
    }
  }
}

// If the list keeps its guarded pairings as they are, a conflict over a defined term stays too,
// wherever its term is still checked.
pub proof fn guarded_conflict_stays(
  book: StatuteBook,
  review: Review,
  listed: [Listed],
  forms: [Form],
  later_review: Review,
  later_listed: [Listed],
  passage: Passage,
  conflict: Conflict,
) {
  require review.knows_just(book, listed, forms), later_review.knows_just(book, later_listed, forms)
  require every pairing: Pairing {
    if is_guarded_pairing(book, listed, pairing) {
      is_listed_in(later_listed, pairing) == is_listed_in(listed, pairing)
        and is_defined_in(later_listed, pairing) == is_defined_in(listed, pairing)
    }
  }

  require review.is_true(passage, conflict), conflict.is_over_defined_term

  claim later_review.is_true(passage, conflict)
    == later_review.checks(passage, conflict.language, conflict.term)

  (language, term) = (conflict.language, conflict.term)
  group = review.group(language, term)
  other_side = passage.side(language.other(), forms)
  later_group = later_review.group(language, term)
  prove every side: Language {
    every it: Term {
      if has_definition(review.group(side, it)) {
        is_defined_term(book, listed, side, it) and has_definition(later_review.group(side, it))
      }
    }
  }

  prove is_guarded_term(book, listed, language, term)
  prove every other: Term {
    is_guarded_pairing(book, listed, paired(language, term, other))
  }

  prove every it in group { later_group.has(it) }
  prove every it in later_group { group.has(it) }
  only_contained_terms_hide(other_side, terms_of(group), terms_of(later_group))
  only_contained_terms_hide(other_side, terms_of(later_group), terms_of(group))
  order_is_ignored(group, later_group, other_side, other_side)
  prove every it in group { is_expected(group, it) == is_expected(later_group, it) }
}

pub spec fn is_same_conflict(one: Conflict, other: Conflict) -> Bool {
  one.language == other.language
    and one.term == other.term
    and one.is_over_defined_term == other.is_over_defined_term
    and every term: Term {
      one.found.has(term) == other.found.has(term)
        and one.expected.has(term) == other.expected.has(term)
    }
}

pub proof fn term_has_one_conflict(
  review: Review,
  passage: Passage,
  one: Conflict,
  other: Conflict,
) {
  require review.is_true(passage, one), review.is_true(passage, other)

  claim if one.language == other.language and one.term == other.term {
    is_same_conflict(one, other)
  }
}

// ## Neither language is the original

spec fn swapped(pairing: Pairing) -> Pairing {
  Bilingual { english: pairing.french, french: pairing.english }
}

// The `other_` laws, list, forms and passage are the first ones with their languages swapped.
pub proof fn swapping_flags_the_same(
  review: Review,
  book: StatuteBook,
  listed: [Listed],
  forms: [Form],
  passage: Passage,
  other_review: Review,
  other_book: StatuteBook,
  other_listed: [Listed],
  other_forms: [Form],
  other_passage: Passage,
  language: Language,
  term: Term,
) {
  require review.knows_just(book, listed, forms),
    other_review.knows_just(other_book, other_listed, other_forms)
  require other_passage.folded.english == passage.folded.french
  require other_passage.folded.french == passage.folded.english
  require every form: Form {
    forms.has(form) == other_forms.has(Form { ..form, language: form.language.other() })
  }

  require every pairing: Pairing {
    is_known(book, listed, pairing) == is_known(other_book, other_listed, swapped(pairing))
      and book.true_count(pairing, forms) == other_book.true_count(swapped(pairing), other_forms)
      and book.defines(pairing) == other_book.defines(swapped(pairing))
      and is_defined_in(listed, pairing) == is_defined_in(other_listed, swapped(pairing))
  }

  claim review.departs(passage, language, term)
    == other_review.departs(other_passage, language.other(), term)

  group = review.group(language, term)
  other_group = other_review.group(language.other(), term)
  prove every other: Term {
    swapped(paired(language, term, other)) == paired(language.other(), term, other)
  }

  prove every side: Language {
    every it: Term {
      passage.side(side, forms).contains(it)
        == other_passage.side(side.other(), other_forms).contains(it)
    }
  } by {
    swapped_sides_agree(
      passage.side(side, forms),
      other_passage.side(side.other(), other_forms),
      it,
    )
  }

  outer_uses_are_checked(review, book, listed, forms, passage, language, term)
  outer_uses_are_checked(
    other_review,
    other_book,
    other_listed,
    other_forms,
    other_passage,
    language.other(),
    term,
  )
  swapped_uses_agree(
    passage.side(language, forms),
    known_pairings(book, listed),
    other_passage.side(language.other(), other_forms),
    known_pairings(other_book, other_listed),
    term,
  )

  prove every it in group { other_group.has(it) }
  prove every it in other_group { group.has(it) }
  swapped_nesting_agrees(
    passage.side(language.other(), forms),
    terms_of(group),
    other_passage.side(language, other_forms),
    terms_of(other_group),
  )
  order_is_ignored(
    group,
    other_group,
    passage.side(language.other(), forms),
    other_passage.side(language, other_forms),
  )
}

proof fn swapped_sides_agree(side: Side, swapped: Side, term: Term) {
  require swapped.language == side.language.other(), swapped.folded == side.folded
  require every form: Form {
    side.forms.has(form) == swapped.forms.has(Form { ..form, language: form.language.other() })
  }

  claim side.contains(term) == swapped.contains(term)
}

proof fn swapped_uses_agree(
  side: Side,
  pairings: [Pairing],
  other_side: Side,
  others: [Pairing],
  term: Term,
) {
  require other_side.language == side.language.other(), other_side.folded == side.folded
  require every form: Form {
    side.forms.has(form) == other_side.forms.has(Form { ..form, language: form.language.other() })
  }

  require every pairing: Pairing { pairings.has(pairing) == others.has(swapped(pairing)) }

  claim has_outer_use(side, pairings, term) == has_outer_use(other_side, others, term)

  prove every pairing: Pairing { others.has(pairing) == pairings.has(swapped(pairing)) }

  prove every it: Term {
    every use: Use { is_use_of(side, it, use) == is_use_of(other_side, it, use) }
  }
}

proof fn swapped_nesting_agrees(side: Side, terms: [Term], other_side: Side, others: [Term]) {
  require other_side.language == side.language.other(), other_side.folded == side.folded
  require every form: Form {
    side.forms.has(form) == other_side.forms.has(Form { ..form, language: form.language.other() })
  }

  require every term: Term { terms.has(term) == others.has(term) }

  claim every term: Term {
    has_use_outside(side, terms, term) == has_use_outside(other_side, others, term)
  }

  prove every it: Term {
    every use: Use { is_use_of(side, it, use) == is_use_of(other_side, it, use) }
  }
}

proof fn order_is_ignored(
  group: [Counterpart],
  reordered: [Counterpart],
  side: Side,
  same_side: Side,
) {
  require every term: Term {
    is_found(group, side, term) == is_found(reordered, same_side, term)
  }

  require every it in group { reordered.has(it) }
  require every it in reordered { group.has(it) }

  claim (group.size > 0) == (reordered.size > 0)
  claim conforms(group, side) == conforms(reordered, same_side)

  prove every it in group { is_expected(group, it) == is_expected(reordered, it) }
}
