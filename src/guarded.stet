// A term is guarded in a bill if it's defined, or if the concordance or the bill's list pairs it
// with a defined term. Only a guarded term can have a blocking finding (guarded_conflicts.stet).
//
// So a drafter is refused two kinds of pairing (guarded_lists.stet), whose English and French terms
// are called its halves:
// - One with a guarded half, since that would change the term's counterparts.
// - One with a guarded term inside a half, since a term isn't checked inside a longer one.
//
// Each `find_` function is proved to agree with the `has_` one of the same name.
import ./bilingual { Language }
import ./review { is_defined_term, is_known, known_pairings, paired }
import ./statutes { StatuteBook }
import ./terms { Form, Listed, Pairing, Passage, Side, Term, is_defined_in, is_listed_in }
import ./uses { Use, is_inside_any, is_wording_inside, use_inside_has_wording_inside }
import ./vocabulary { has_outer_use, has_use_inside, is_term_of, is_written }

pub fn find_guarded_half(book: StatuteBook, listed: [Listed], pairing: Pairing) -> Term? {
  claim (result is not none) == has_guarded_half(book, listed, pairing)
  claim if is_defined_in(listed, pairing) { result is not none }

  if is_guarded(book, listed, :english, pairing.english) { return pairing.english }
  if is_guarded(book, listed, :french, pairing.french) { return pairing.french }
  none
}

// This goes by any form of the half, and any form of the guarded term.
pub fn find_guarded_inside_pairing(
  book: StatuteBook,
  listed: [Listed],
  forms: [Form],
  pairing: Pairing,
) -> Term? {
  claim (result is not none) == has_guarded_inside_pairing(book, listed, forms, pairing)

  known = all_pairings(book, listed)
  find_guarded_inside_term(book, listed, known, forms, :english, pairing.english)
    else find_guarded_inside_term(book, listed, known, forms, :french, pairing.french)
}

fn find_guarded_inside_term(
  book: StatuteBook,
  listed: [Listed],
  known: [Pairing],
  forms: [Form],
  language: Language,
  longer: Term,
) -> Term? {
  proved require known == known_pairings(book, listed)
  claim (result is not none) == has_guarded_inside_term(book, listed, forms, language, longer)

  prove every it: Term {
    if is_guarded_term(book, listed, language, it) { is_term_of(known, language, it) }
  }

  terms_inside(known, forms, language, longer)
    .first_where(it => is_guarded(book, listed, language, it))
}

fn all_pairings(book: StatuteBook, listed: [Listed]) -> List<Pairing> {
  claim result == known_pairings(book, listed)

  book.entries.all().keys() + listed.map(item => item.pairing)
}

fn terms_inside(known: [Pairing], forms: [Form], language: Language, longer: Term) -> List<Term> {
  claim every term: Term {
    if is_term_of(known, language, term) {
      result.has(term) == can_be_inside(forms, language, term, longer)
    }
  }

  wordings = [longer] + forms.filter(it => it.is_of(language, longer)).map(it => it.wording)
  prove every it: Term { wordings.has(it) == is_written(forms, language, longer, it) }
  as_listed = known.filter(it => is_inside_any(it.side(language), wordings))
  as_forms = forms.filter(it => it.language == language and is_inside_any(it.wording, wordings))
  terms: List<Term> = as_listed.map(it => it.side(language)) + as_forms.map(it => it.term)
  prove every it in as_listed { can_be_inside(forms, language, it.side(language), longer) } by {
    prove is_written(forms, language, it.side(language), it.side(language))
  }

  prove every it in terms { can_be_inside(forms, language, it, longer) }
  Set.of(terms).keys()
}

// A definition defines both of its terms, so a defined term also has a defined counterpart.
fn is_guarded(book: StatuteBook, listed: [Listed], language: Language, term: Term) -> Bool {
  claim result == is_guarded_term(book, listed, language, term)

  other = language.other()
  defined_by_bill = defined_terms(listed, other)
  counterparts(book, listed, language, term)
    .any(it => defined_by_bill.has(it) or is_defined_by_law(book, other, it))
}

fn counterparts(book: StatuteBook, listed: [Listed], language: Language, term: Term) -> List<Term> {
  claim every it: Term {
    result.has(it) == is_known(book, listed, paired(language, term, it))
  }

  known = book.pairings_of(language, term) + listed.filter(it => it.pairing.side(language) == term)
  known.map(it => it.pairing.side(language.other()))
}

fn defined_terms(listed: [Listed], language: Language) -> Set<Term> {
  claim every term: Term {
    result.has(term) == any other: Term { is_defined_in(listed, paired(language, term, other)) }
  }

  Set.of(listed.filter(it => it.is_defined).map(it => it.pairing.side(language)))
}

fn is_defined_by_law(book: StatuteBook, language: Language, term: Term) -> Bool {
  claim result == any other: Term { book.defines(paired(language, term, other)) }

  defined_terms(book.pairings_of(language, term), language).has(term)
}

// ## For the claims

pub spec fn is_guarded_term(
  book: StatuteBook,
  listed: [Listed],
  language: Language,
  term: Term,
) -> Bool {
  is_defined_term(book, listed, language, term) or any other: Term {
    is_known(book, listed, paired(language, term, other))
      and is_defined_term(book, listed, language.other(), other)
  }
}

pub spec fn has_guarded_half(book: StatuteBook, listed: [Listed], pairing: Pairing) -> Bool {
  is_guarded_term(book, listed, :english, pairing.english)
    or is_guarded_term(book, listed, :french, pairing.french)
}

// Some way to write the term is inside some way to write `longer`.
spec fn can_be_inside(forms: [Form], language: Language, term: Term, longer: Term) -> Bool {
  any outer: Term {
    is_written(forms, language, longer, outer) and any inner: Term {
      is_written(forms, language, term, inner) and is_wording_inside(inner, outer)
    }
  }
}

spec fn has_guarded_inside_term(
  book: StatuteBook,
  listed: [Listed],
  forms: [Form],
  language: Language,
  longer: Term,
) -> Bool {
  any term: Term {
    is_guarded_term(book, listed, language, term) and can_be_inside(forms, language, term, longer)
  }
}

pub spec fn has_guarded_inside_pairing(
  book: StatuteBook,
  listed: [Listed],
  forms: [Form],
  pairing: Pairing,
) -> Bool {
  has_guarded_inside_term(book, listed, forms, :english, pairing.english)
    or has_guarded_inside_term(book, listed, forms, :french, pairing.french)
}

proof fn use_inside_has_term_inside(side: Side, term: Term, longer: Term) {
  claim if has_use_inside(side, term, longer) {
    can_be_inside(side.forms, side.language, term, longer)
  }

  prove every use: Use {
    every other: Use {
      if use.is_in(side.folded) and other.is_in(side.folded) and use.is_inside(other) {
        is_wording_inside(use.wording, other.wording)
      }
    }
  } by {
    use_inside_has_wording_inside(side.folded, use, other)
  }
}

// The two lists differ only in one pairing, which a drafter may change.
pub proof fn drafters_change_keeps_outer_uses(
  book: StatuteBook,
  listed: [Listed],
  later: [Listed],
  forms: [Form],
  pairing: Pairing,
) {
  require not has_guarded_half(book, listed, pairing)
  require not has_guarded_inside_pairing(book, listed, forms, pairing)
  require every other: Pairing {
    if other != pairing {
      is_listed_in(later, other) == is_listed_in(listed, other)
        and is_defined_in(later, other) == is_defined_in(listed, other)
    }
  }

  claim every language: Language {
    every term: Term {
      if is_guarded_term(book, listed, language, term) {
        is_guarded_term(book, later, language, term)
      }
    }
  }

  claim every language: Language {
    every term: Term {
      every passage: Passage {
        side = passage.side(language, forms)
        if is_guarded_term(book, listed, language, term)
            and has_outer_use(side, known_pairings(book, listed), term) {
          has_outer_use(side, known_pairings(book, later), term)
        }
      }
    }
  } by {
    use_inside_has_term_inside(passage.side(language, forms), term, pairing.side(language))
    vocabulary.outer_use_stays(
      passage.side(language, forms),
      known_pairings(book, listed),
      known_pairings(book, later),
      term,
    )
  }
}
