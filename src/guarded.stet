// A term is guarded in a bill if it's defined, or if the concordance or the bill's list pairs it
// with a defined term. Only a guarded term can have a blocking finding, so only the reviser may
// change its pairings, or those of a longer term that could hide it.
import ./bilingual { Language }
import ./review { is_guarded_pairing, is_guarded_term, is_known, known_pairings, paired }
import ./statutes { StatuteBook }
import ./terms { Form, Listed, Pairing, Term, is_defined_in, is_listed_in, Passage }
import ./uses { is_inside_any }
import ./vocabulary { has_outer_use, is_term_of, is_written, may_cover }

// One of the pairing's terms that's guarded, if either is.
pub fn guarded_term(book: StatuteBook, listed: [Listed], pairing: Pairing) -> Term? {
  claim (result is not none) == is_guarded_pairing(book, listed, pairing)

  if is_guarded(book, listed, :english, pairing.english) { return pairing.english }
  if is_guarded(book, listed, :french, pairing.french) { return pairing.french }
  none
}

// A guarded term that's inside one of the pairing's, by any form of either, if there is one.
pub fn guarded_term_inside(
  book: StatuteBook,
  listed: [Listed],
  forms: [Form],
  pairing: Pairing,
) -> Term? {
  claim (result is not none) == covers_guarded_term(book, listed, forms, pairing)

  known = all_pairings(book, listed)
  guarded_part_of(book, listed, known, forms, :english, pairing.english)
    else guarded_part_of(book, listed, known, forms, :french, pairing.french)
}

fn guarded_part_of(
  book: StatuteBook,
  listed: [Listed],
  known: [Pairing],
  forms: [Form],
  language: Language,
  longer: Term,
) -> Term? {
  proved require known == known_pairings(book, listed)
  claim (result is not none) == has_guarded_term_inside(book, listed, forms, language, longer)

  prove every it: Term {
    if is_guarded_term(book, listed, language, it) { is_term_of(known, language, it) }
  }

  terms_inside(known, forms, language, longer)
    .first_where(it => is_guarded(book, listed, language, it))
}

fn all_pairings(book: StatuteBook, listed: [Listed]) -> List<Pairing> {
  claim result == known_pairings(book, listed)

  book.entries.all().keys() + listed.map(item => item.pairing)
}

fn terms_inside(known: [Pairing], forms: [Form], language: Language, longer: Term) -> List<Term> {
  claim every term: Term {
    if is_term_of(known, language, term) {
      result.has(term) == may_cover(forms, language, longer, term)
    }
  }

  wordings = [longer] + forms.filter(it => it.is_of(language, longer)).map(it => it.wording)
  prove every it: Term { wordings.has(it) == is_written(forms, language, longer, it) }
  as_listed = known.filter(it => is_inside_any(it.side(language), wordings))
  as_forms = forms.filter(it => it.language == language and is_inside_any(it.wording, wordings))
  terms: List<Term> = as_listed.map(it => it.side(language)) + as_forms.map(it => it.term)
  prove every it in as_listed { may_cover(forms, language, longer, it.side(language)) } by {
    prove is_written(forms, language, it.side(language), it.side(language))
  }

  prove every it in terms { may_cover(forms, language, longer, it) }
  Set.of(terms).keys()
}

// A definition defines both of its terms, so a defined term also has a defined counterpart.
fn is_guarded(book: StatuteBook, listed: [Listed], language: Language, term: Term) -> Bool {
  claim result == is_guarded_term(book, listed, language, term)

  other = language.other()
  defined_by_bill = defined_terms(listed, other)
  counterparts(book, listed, language, term)
    .any(it => defined_by_bill.has(it) or is_defined_by_law(book, other, it))
}

fn counterparts(book: StatuteBook, listed: [Listed], language: Language, term: Term) -> List<Term> {
  claim every it: Term {
    result.has(it) == is_known(book, listed, paired(language, term, it))
  }

  known = book.pairings_of(language, term) + listed.filter(it => it.pairing.side(language) == term)
  known.map(it => it.pairing.side(language.other()))
}

fn defined_terms(listed: [Listed], language: Language) -> Set<Term> {
  claim every term: Term {
    result.has(term) == any other: Term { is_defined_in(listed, paired(language, term, other)) }
  }

  Set.of(listed.filter(it => it.is_defined).map(it => it.pairing.side(language)))
}

fn is_defined_by_law(book: StatuteBook, language: Language, term: Term) -> Bool {
  claim result == any other: Term { book.defines(paired(language, term, other)) }

  defined_terms(book.pairings_of(language, term), language).has(term)
}

// ## For the claims

spec fn has_guarded_term_inside(
  book: StatuteBook,
  listed: [Listed],
  forms: [Form],
  language: Language,
  longer: Term,
) -> Bool {
  any term: Term {
    is_guarded_term(book, listed, language, term) and may_cover(forms, language, longer, term)
  }
}

pub spec fn covers_guarded_term(
  book: StatuteBook,
  listed: [Listed],
  forms: [Form],
  pairing: Pairing,
) -> Bool {
  has_guarded_term_inside(book, listed, forms, :english, pairing.english)
    or has_guarded_term_inside(book, listed, forms, :french, pairing.french)
}

// The two lists differ only in one pairing, which a drafter may change.
pub proof fn other_pairings_hide_nothing(
  book: StatuteBook,
  listed: [Listed],
  later: [Listed],
  forms: [Form],
  pairing: Pairing,
) {
  require not is_guarded_pairing(book, listed, pairing)
  require not covers_guarded_term(book, listed, forms, pairing)
  require every other: Pairing {
    if other != pairing {
      is_listed_in(later, other) == is_listed_in(listed, other)
        and is_defined_in(later, other) == is_defined_in(listed, other)
    }
  }

  claim every language: Language {
    every term: Term {
      if is_guarded_term(book, listed, language, term) {
        is_guarded_term(book, later, language, term)
      }
    }
  }

  claim every language: Language {
    every term: Term {
      every passage: Passage {
        side = passage.side(language, forms)
        if is_guarded_term(book, listed, language, term)
            and has_outer_use(side, known_pairings(book, listed), term) {
          has_outer_use(side, known_pairings(book, later), term)
        }
      }
    }
  } by {
    vocabulary.covering_takes_words(passage.side(language, forms), pairing.side(language), term)
    vocabulary.outer_use_stays(
      passage.side(language, forms),
      known_pairings(book, listed),
      known_pairings(book, later),
      term,
    )
  }
}
