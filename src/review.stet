// Finds where a provision departs from the customary pairings, or from its bill's own definitions.
//
// Each check is made from both languages in the same way. Two English terms that share a French
// one are found as a French term with two counterparts, and the other way round.
import ./bilingual { Bilingual, Language }
import ./finder { Finder }
import ./statutes { StatuteBook }
import ./terms { Listed, Pairing, Passage, Term }

// `found` is the term's known counterparts on the provision's other side. Both lists are sorted,
// so a conflict that hasn't changed is equal to the one that was settled.
pub data Conflict {
  language: Language,
  term: Term,
  found: List<Term>,
  expected: List<Term>,
  is_over_defined_term: Bool,
}

// A pairing's place in the statute book and in the bill.
data Standing { count: Int = 0, is_defined_by_law: Bool = false, is_defined_by_bill: Bool = false }

data Counterpart { term: Term, standing: Standing }

// The terms of one language.
type Lexicon {
  finder: Finder = Finder(),
  counterparts: Map<Text, List<Counterpart>> = Map(),
  defined: Set<Text> = Set(),
}

fn Lexicon.add(edit self, term: Term, counterpart: Term, standing: Standing) {
  @finder.add(term)
  @counterparts.get_or_insert(term, []).push(Counterpart { term: counterpart, standing })
  if standing.is_defined_by_law or standing.is_defined_by_bill { @defined.add(term) }
}

// All the pairings that one bill is checked against.
pub type Review { lexicons: Bilingual<Lexicon> }

pub fn Review.new(book: StatuteBook, listed: [Listed]) -> Review {
  var english = Lexicon {}, french = Lexicon {}
  for pairing, standing in standings_of(book, listed) {
    english.add(pairing.english, pairing.french, standing)
    french.add(pairing.french, pairing.english, standing)
  }

  Review { lexicons: Bilingual { english, french } }
}

fn standings_of(book: StatuteBook, listed: [Listed]) -> Map<Pairing, Standing> {
  claim every pairing: Pairing {
    result.has(pairing) == (book.entries.has(pairing) or listed.any(it => it.pairing == pairing))
  }

  // Whoever listed a pairing, it weighs as many published provisions as contain both its terms.
  claim if book.has_true_counts() {
    every pairing, standing in result { standing.count == book.true_count(pairing) }
  }

  var standings = Map<Pairing, Standing>()
  for row in book.entries.all() {
    entry = row.value()
    standings[row.key()] = Standing { count: entry.count, is_defined_by_law: entry.is_defined }
  }

  unpublished = listed.map(item => item.pairing).filter(pairing => not book.entries.has(pairing))
  counts = book.count_all(unpublished)
  for item in listed {
    count = counts.get(item.pairing) else 0
    edit standing = standings.get_or_insert(item.pairing, Standing { count })
    if item.is_defined { standing.is_defined_by_bill = true }
  }

  standings
}

pub fn Review.conflicts(self, passage: Passage) -> List<Conflict> {
  @conflicts_from(:english, passage) + @conflicts_from(:french, passage)
}

fn Review.conflicts_from(self, language: Language, passage: Passage) -> List<Conflict> {
  own = @lexicons.side(language)
  other = @lexicons.side(language.other())
  own.finder.terms_in(passage.folded.side(language)).filter_map(term => {
    counterparts = own.counterparts.get(term) else panic("each of the finder's terms has a pairing")
    found = found_in(passage.folded.side(language.other()), counterparts)
    expected = expected_of(counterparts)
    if is_consistent(found, expected) { return none }

    some(Conflict {
      language,
      term,
      found: found.sorted(),
      expected: expected.sorted(),
      is_over_defined_term: own.defined.has(term)
        or (found + expected).any(it => other.defined.has(it)),
    })
  })
}

fn found_in(folded: Str, counterparts: [Counterpart]) -> List<Term> {
  counterparts.filter(it => folded.contains(it.term)).map(it => it.term)
}

// The counterparts that have been published most often, and any that the bill defines. If there's
// neither, nothing decides between those that the bill lists.
fn expected_of(counterparts: [Counterpart]) -> List<Term> {
  most = counterparts.map(it => it.standing.count).max() else return []
  leading =
    counterparts.filter(it => it.standing.is_defined_by_bill or 0 < most == it.standing.count)
  if leading.is_empty() { counterparts.map(it => it.term) } else { leading.map(it => it.term) }
}

fn is_consistent(found: [Term], expected: [Term]) -> Bool { found.size == 1 and found == expected }

// Wherever a term isn't flagged, its counterpart is the same one, which is the only one that the
// bill defines, and has been published more often than any other that has been published at all.
pub proof fn unflagged_places_agree(
  counterparts: [Counterpart],
  here: Str,
  there: Str,
  used: Counterpart,
  rival: Counterpart,
) {
  require counterparts.has(used), counterparts.has(rival), used.term != rival.term
  require every it in counterparts {
    if it.term == used.term { it == used }
  }

  require here.contains(used.term)
  require is_consistent(found_in(here, counterparts), expected_of(counterparts))

  claim if there.contains(rival.term) {
    not is_consistent(found_in(there, counterparts), expected_of(counterparts))
  }

  claim not rival.standing.is_defined_by_bill
  claim rival.standing.count <= 0 or rival.standing.count < used.standing.count
}
