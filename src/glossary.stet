// A set of pairings that can be looked for all at once.
import ./bilingual { Bilingual }
import ./terms { Form, Pairing, Passage, Term }
import ./vocabulary { Vocabulary }

pub type Glossary { pub readonly vocabulary: Vocabulary, by_english: Map<Term, Set<Term>> }
  claim every pairing: Pairing {
    @vocabulary.pairings.has(pairing) == is_in(@by_english, pairing)
  }

spec fn is_in(by_english: Map<Term, Set<Term>>, pairing: Pairing) -> Bool {
  by_english.get(pairing.english) is some(counterparts) and counterparts.has(pairing.french)
}

pub fn Glossary.new(pairings: [Pairing], forms: [Form]) -> Glossary {
  claim result.vocabulary.pairings == pairings and result.vocabulary.forms == forms

  var by_english = Map<Term, Set<Term>>()
  for pairing in pairings {
    by_english.get_or_insert(pairing.english, Set()).add(pairing.french)
  }

  Glossary { vocabulary: Vocabulary(pairings, forms), by_english }
}

pub fn Glossary.pairings_in(self, passage: Passage) -> Set<Pairing> {
  claim every pairing: Pairing {
    result.has(pairing)
      == (@vocabulary.pairings.has(pairing) and passage.contains(pairing, @vocabulary.forms))
  }

  var found = Set<Pairing>()
  english_terms = @vocabulary.terms_in(:english, passage)
  if english_terms.is_empty() { return found }
  french_terms = @vocabulary.terms_in(:french, passage)
  for english in english_terms {
    counterparts = @by_english.get(english) else panic("each of the terms has a pairing")
    for french in in_both(counterparts, french_terms) { found.add(Bilingual { english, french }) }
  }

  found
}

// It goes through the smaller set, since a term may have thousands of counterparts.
fn in_both(one: Set<Term>, other: Set<Term>) -> Set<Term> {
  claim every term: Term { result.has(term) == (one.has(term) and other.has(term)) }

  if one.size <= other.size {
    one.filter(it => other.has(it))
  } else {
    other.filter(it => one.has(it))
  }
}
