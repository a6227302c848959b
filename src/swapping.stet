// Proves that neither language is the original: swap the two, and the same terms are flagged.
part of review

spec fn swapped(pairing: Pairing) -> Pairing {
  Bilingual { english: pairing.french, french: pairing.english }
}

// The `other_` laws, list, forms and passage are the first ones with their languages swapped.
pub proof fn swapping_flags_the_same(
  review: Review,
  book: StatuteBook,
  listed: [Listed],
  forms: [Form],
  passage: Passage,
  other_review: Review,
  other_book: StatuteBook,
  other_listed: [Listed],
  other_forms: [Form],
  other_passage: Passage,
  language: Language,
  term: Term,
) {
  require review.knows_just(book, listed, forms),
    other_review.knows_just(other_book, other_listed, other_forms)
  require other_passage.folded.english == passage.folded.french
  require other_passage.folded.french == passage.folded.english
  require every form: Form {
    forms.has(form) == other_forms.has(Form { ..form, language: form.language.other() })
  }

  require every pairing: Pairing {
    is_known(book, listed, pairing) == is_known(other_book, other_listed, swapped(pairing))
      and book.true_count(pairing, forms) == other_book.true_count(swapped(pairing), other_forms)
      and book.defines(pairing) == other_book.defines(swapped(pairing))
      and is_defined_in(listed, pairing) == is_defined_in(other_listed, swapped(pairing))
  }

  claim review.departs(passage, language, term)
    == other_review.departs(other_passage, language.other(), term)

  group = review.group(language, term)
  other_group = other_review.group(language.other(), term)
  prove every other: Term {
    swapped(paired(language, term, other)) == paired(language.other(), term, other)
  }

  prove every side: Language {
    every it: Term {
      passage.side(side, forms).contains(it)
        == other_passage.side(side.other(), other_forms).contains(it)
    }
  } by {
    swapped_sides_agree(
      passage.side(side, forms),
      other_passage.side(side.other(), other_forms),
      it,
    )
  }

  outer_uses_are_checked(review, book, listed, forms, passage, language, term)
  outer_uses_are_checked(
    other_review,
    other_book,
    other_listed,
    other_forms,
    other_passage,
    language.other(),
    term,
  )
  swapped_uses_agree(
    passage.side(language, forms),
    known_pairings(book, listed),
    other_passage.side(language.other(), other_forms),
    known_pairings(other_book, other_listed),
    term,
  )

  prove every it in group { other_group.has(it) }
  prove every it in other_group { group.has(it) }
  swapped_uses_outside_agree(
    passage.side(language.other(), forms),
    terms_of(group),
    other_passage.side(language, other_forms),
    terms_of(other_group),
  )
  order_is_ignored(
    group,
    other_group,
    passage.side(language.other(), forms),
    other_passage.side(language, other_forms),
  )
}

proof fn swapped_sides_agree(side: Side, swapped: Side, term: Term) {
  require swapped.language == side.language.other(), swapped.folded == side.folded
  require every form: Form {
    side.forms.has(form) == swapped.forms.has(Form { ..form, language: form.language.other() })
  }

  claim side.contains(term) == swapped.contains(term)
}

proof fn swapped_uses_agree(
  side: Side,
  pairings: [Pairing],
  other_side: Side,
  others: [Pairing],
  term: Term,
) {
  require other_side.language == side.language.other(), other_side.folded == side.folded
  require every form: Form {
    side.forms.has(form) == other_side.forms.has(Form { ..form, language: form.language.other() })
  }

  require every pairing: Pairing { pairings.has(pairing) == others.has(swapped(pairing)) }

  claim has_outer_use(side, pairings, term) == has_outer_use(other_side, others, term)

  prove every pairing: Pairing { others.has(pairing) == pairings.has(swapped(pairing)) }

  prove every it: Term {
    every use: Use { is_use_of(side, it, use) == is_use_of(other_side, it, use) }
  }
}

proof fn swapped_uses_outside_agree(side: Side, terms: [Term], other_side: Side, others: [Term]) {
  require other_side.language == side.language.other(), other_side.folded == side.folded
  require every form: Form {
    side.forms.has(form) == other_side.forms.has(Form { ..form, language: form.language.other() })
  }

  require every term: Term { terms.has(term) == others.has(term) }

  claim every term: Term {
    has_use_outside(side, terms, term) == has_use_outside(other_side, others, term)
  }

  prove every it: Term {
    every use: Use { is_use_of(side, it, use) == is_use_of(other_side, it, use) }
  }
}
