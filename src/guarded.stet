// A term is guarded in a bill if it's defined, or if the concordance or the bill's list pairs it
// with a defined term. Only a guarded term can have a blocking finding, so only the reviser may
// change its pairings.
import ./bilingual { Language }
import ./review { is_guarded_pairing, is_guarded_term, is_known, known_pairings, paired }
import ./statutes { StatuteBook }
import ./terms { Form, Listed, Pairing, Term, is_defined_in }
import ./uses { has_words_of, may_be_inside }
import ./vocabulary { is_term_of, may_cover }

// One of the pairing's terms that's guarded, if either is.
pub fn guarded_term(book: StatuteBook, listed: [Listed], pairing: Pairing) -> Term? {
  claim (result is not none) == is_guarded_pairing(book, listed, pairing)

  if is_guarded(book, listed, :english, pairing.english) { return pairing.english }
  if is_guarded(book, listed, :french, pairing.french) { return pairing.french }
  none
}

// If this is false, listing the pairing can't put a use of a guarded term inside a longer one.
pub fn may_hide_guarded_term(
  book: StatuteBook,
  listed: [Listed],
  forms: [Form],
  pairing: Pairing,
) -> Bool {
  claim result or every language: Language {
    covers_no_guarded_term(book, listed, forms, language, pairing.side(language))
  }

  known = all_pairings(book, listed)
  may_cover_guarded_term(book, listed, known, forms, :english, pairing.english)
    or may_cover_guarded_term(book, listed, known, forms, :french, pairing.french)
}

// It's known already, or it can't be written with a guarded term's words inside it.
pub spec fn covers_no_guarded_term(
  book: StatuteBook,
  listed: [Listed],
  forms: [Form],
  language: Language,
  longer: Term,
) -> Bool {
  is_term_of(known_pairings(book, listed), language, longer) or every term: Term {
    if is_guarded_term(book, listed, language, term) {
      not may_cover(forms, language, longer, term)
    }
  }
}

fn may_cover_guarded_term(
  book: StatuteBook,
  listed: [Listed],
  known: [Pairing],
  forms: [Form],
  language: Language,
  term: Term,
) -> Bool {
  proved require known == known_pairings(book, listed)
  claim result or covers_no_guarded_term(book, listed, forms, language, term)

  prove every it: Term {
    if is_guarded_term(book, listed, language, it) { is_term_of(known, language, it) }
  }

  if known.any(it => it.side(language) == term) { return false }

  // A bill keeps the forms of a term that was unlisted, and they count again once it's back.
  forms.any(form => form.is_of(language, term))
    or terms_inside(known, forms, language, term).any(it => is_guarded(book, listed, language, it))
}

pub fn all_pairings(book: StatuteBook, listed: [Listed]) -> List<Pairing> {
  claim result == known_pairings(book, listed)

  book.entries.all().keys() + listed.map(item => item.pairing)
}

fn terms_inside(known: [Pairing], forms: [Form], language: Language, longer: Term) -> List<Term> {
  claim every it in known {
    if has_words_of(longer, it.side(language)) { result.has(it.side(language)) }
  }

  claim every it in forms {
    if it.language == language and has_words_of(longer, it.wording) { result.has(it.term) }
  }

  known.filter(it => may_be_inside(it.side(language), longer)).map(it => it.side(language))
    + forms
      .filter(it => it.language == language and may_be_inside(it.wording, longer))
      .map(it => it.term)
}

// A definition defines both of its terms, so a defined term also has a defined counterpart.
fn is_guarded(book: StatuteBook, listed: [Listed], language: Language, term: Term) -> Bool {
  claim result == is_guarded_term(book, listed, language, term)

  other = language.other()
  defined_by_bill = defined_terms(listed, other)
  counterparts(book, listed, language, term)
    .any(it => defined_by_bill.has(it) or is_defined_by_law(book, other, it))
}

fn counterparts(book: StatuteBook, listed: [Listed], language: Language, term: Term) -> List<Term> {
  claim every it: Term {
    result.has(it) == is_known(book, listed, paired(language, term, it))
  }

  known = book.pairings_of(language, term) + listed.filter(it => it.pairing.side(language) == term)
  known.map(it => it.pairing.side(language.other()))
}

fn defined_terms(listed: [Listed], language: Language) -> Set<Term> {
  claim every term: Term {
    result.has(term) == any other: Term { is_defined_in(listed, paired(language, term, other)) }
  }

  Set.of(listed.filter(it => it.is_defined).map(it => it.pairing.side(language)))
}

fn is_defined_by_law(book: StatuteBook, language: Language, term: Term) -> Bool {
  claim result == any other: Term { book.defines(paired(language, term, other)) }

  defined_terms(book.pairings_of(language, term), language).has(term)
}
