// Counts the provisions that contain each of some pairings, in one pass over each provision.
import ./terms { Form, Pairing, Passage, Term }
import ./vocabulary { Vocabulary }

// By English term, and then by French.
type Counts = Map<Term, Map<Term, Int>>

pub type Tally { pub readonly vocabulary: Vocabulary, counts: Counts }
  claim every pairing: Pairing {
    @vocabulary.pairings.has(pairing) == (count_in(@counts, pairing) is not none)
  }

fn count_in(counts: Counts, pairing: Pairing) -> Int? {
  (try counts.get(pairing.english)).get(pairing.french)
}

pub fn Tally.new(pairings: [Pairing], forms: [Form]) -> Tally {
  claim result.vocabulary.pairings == pairings and result.vocabulary.forms == forms
  claim every pairing: Pairing { result.count(pairing) == 0 }

  var counts: Counts = Map()
  for done, pairing in pairings {
    invariant every it: Pairing {
      count_in(counts, it) == if pairings[..done].has(it) { some(0) } else { none }
    }

    counts.get_or_insert(pairing.english, Map()).put(pairing.french, 0)
  }

  Tally { vocabulary: Vocabulary(pairings, forms), counts }
}

// It's 0 for a pairing that isn't being counted.
pub fn Tally.count(self, pairing: Pairing) -> Int { count_in(@counts, pairing) else 0 }

pub fn Tally.add(edit self, passage: Passage) {
  claim identical(@vocabulary, old @vocabulary)
  claim every pairing: Pairing {
    @count(pairing)
      == (old self).count(pairing)
        + Int(@vocabulary.pairings.has(pairing) and passage.contains(pairing, @vocabulary.forms))
  }

  english_terms = @vocabulary.terms_in(:english, passage)
  if english_terms.is_empty() { return }
  french_terms = @vocabulary.terms_in(:french, passage)
  for english in english_terms {
    invariant every it: Pairing {
      is_raised(
        count_in(old @counts, it),
        count_in(@counts, it),
        english_terms.has(it.english) and not _rest.has(it.english) and french_terms.has(it.french),
      )
    }

    edit by_french = @counts.get(english) else panic("each of the terms has a pairing")
    raise_counts(edit by_french, french_terms)
  }
}

// It goes through whichever is smaller, since a term may have thousands of counterparts.
fn raise_counts(edit counts: Map<Term, Int>, found: Set<Term>) {
  claim every term: Term {
    is_raised((old counts).get(term), counts.get(term), found.has(term))
  }

  if counts.size <= found.size {
    for term, edit count in counts { count += Int(found.has(term)) }
  } else {
    for term in found {
      if edit counts.get(term) is some(count) { count += 1 }
    }
  }
}

// A count that was there is one higher just if it was found, and no other has been added.
spec fn is_raised(was: Int?, now: Int?, is_found: Bool) -> Bool {
  if was is some(before) {
    now is some(after) and after == before + Int(is_found)
  } else {
    now is none
  }
}
