// Finds where a provision departs from the customary pairings, or from its bill's own definitions.
//
// Each check is made from both languages in the same way. Two English terms that share a French
// one are found as a French term with two counterparts, and the other way round.
part departures, usage, swapping, guarded_conflicts

import ./bilingual { Bilingual, Language }
import ./guarded { has_guarded_half, is_guarded_term }
import ./statutes { StatuteBook }
import ./tally { Tally }
import ./terms { Form, Listed, Pairing, Passage, Side, Term, is_defined_in, is_listed_in }
import ./uses { Use }
import ./vocabulary {
  Reading, Vocabulary, has_outer_use, is_term_of, is_use_of, outer_use_is_contained,
  outer_use_stays, has_use_outside, only_contained_terms_matter,
}

// `found` is the term's known counterparts on the provision's other side, except any that are only
// inside the others. Both lists are sorted, so a conflict that hasn't changed is equal to the one
// that was settled.
//
// `findings.id_of` hashes this as it's printed. Renaming it, or renaming, adding or reordering its
// fields, would change every finding's id.
pub data Conflict {
  language: Language,
  term: Term,
  found: List<Term>,
  expected: List<Term>,
  is_over_defined_term: Bool,
}

// A pairing's place in the statute book and in the bill.
data Standing { count: Int = 0, is_defined_by_law: Bool = false, is_defined_by_bill: Bool = false }

// A law's definition outranks any count.
fn Standing.rank(self) -> (Bool, Int) { (@is_defined_by_law, @count) }

data Counterpart { term: Term, standing: Standing }

// The terms of one language.
type Lexicon { counterparts: Map<Text, List<Counterpart>> = Map(), defined: Set<Text> = Set() }
  claim every term in @defined { @counterparts.has(term) }
  claim every term, group in @counterparts {
    is_distinct(group) and @defined.has(term) == has_definition(group)
  }

fn Lexicon.add(edit self, term: Term, counterpart: Term, standing: Standing) {
  proved require every it in @group(term) { it.term != counterpart }
  claim @group(term) == (old self).group(term) + [Counterpart { term: counterpart, standing }]
  claim every other: Text { other == term or @group(other) == (old self).group(other) }

  @counterparts.get_or_insert(term, []).push(Counterpart { term: counterpart, standing })
  if standing.is_defined_by_law or standing.is_defined_by_bill { @defined.add(term) }
}

fn Lexicon.defines_any(self, terms: [Term]) -> Bool {
  claim result == any term in terms { has_definition(@group(term)) }

  terms.any(term => @defined.has(term))
}

// All the pairings and forms that one bill is checked against.
pub type Review { lexicons: Bilingual<Lexicon>, vocabulary: Vocabulary }
  claim every language: Language {
    every term: Term {
      is_term_of(@vocabulary.pairings, language, term) == (@group(language, term).size > 0)
    }
  }
  claim every language: Language {
    every term: Term {
      every it in @group(language, term) { @group(language.other(), it.term).size > 0 }
    }
  }

pub fn Review.new(book: StatuteBook, listed: [Listed], own_forms: [Form]) -> Review {
  claim if book.has_true_counts() {
    result.knows_just(book, listed, book.public_forms() + own_forms)
  }

  standings = standings_of(book, listed, own_forms)
  (lexicons, pairings) = (lexicons_of(standings), standings.keys())
  prove every language: Language {
    every term: Term {
      every it in lexicons.side(language).group(term) {
        pairings.has(paired(language, term, it.term))
      }
    }
  }

  prove every language: Language {
    every pairing in pairings {
      lexicons.side(language).group(pairing.side(language)).size > 0
    }
  }

  prove every language: Language {
    every term: Term {
      if lexicons.side(language).group(term).first() is some(it) {
        pairings.has(paired(language, term, it.term))
      }
    }
  }

  Review { lexicons, vocabulary: Vocabulary(pairings, book.all_forms() + own_forms) }
}

fn lexicons_of(standings: Map<Pairing, Standing>) -> Bilingual<Lexicon> {
  claim are_lexicons_of(result, standings)

  var english = Lexicon {}, french = Lexicon {}
  for pairing, standing in standings {
    invariant every term: Term {
      every it in english.group(term) {
        standings.get(paired(:english, term, it.term)) == some(it.standing)
          and not _rest.has(paired(:english, term, it.term))
      }
    }

    invariant every term: Term {
      every it in french.group(term) {
        standings.get(paired(:french, term, it.term)) == some(it.standing)
          and not _rest.has(paired(:french, term, it.term))
      }
    }

    invariant every done, its in standings {
      _rest.has(done)
        or english.group(done.english).has(Counterpart { term: done.french, standing: its })
    }

    invariant every done, its in standings {
      _rest.has(done)
        or french.group(done.french).has(Counterpart { term: done.english, standing: its })
    }

    english.add(pairing.english, pairing.french, standing)
    french.add(pairing.french, pairing.english, standing)
  }

  Bilingual { english, french }
}

fn standings_of(book: StatuteBook, listed: [Listed], own_forms: [Form]) -> Map<Pairing, Standing> {
  claim every pairing: Pairing {
    result.has(pairing) == (book.entries.has(pairing) or listed.any(it => it.pairing == pairing))
  }

  // Whoever listed a pairing, it weighs as many published provisions as contain both its terms.
  claim if book.has_true_counts() {
    every pairing, standing in result {
      standing.count == book.true_count(pairing, book.public_forms() + own_forms)
    }
  }

  claim every pairing, standing in result {
    standing.is_defined_by_law == book.defines(pairing)
      and standing.is_defined_by_bill == is_defined_in(listed, pairing)
  }

  var standings = stored_standings(book, listed)
  unpublished = listed.map(item => item.pairing).filter(pairing => not book.entries.has(pairing))
  uncounted = unpublished + book.pairings_affected_by(own_forms)
  tally = book.count_all(uncounted, book.all_forms() + own_forms)
  spec stored = standings
  prove every pairing: Pairing {
    if stored.has(pairing) and not uncounted.has(pairing) {
      book.entries.has(pairing)
        and book.true_count(pairing, book.public_forms() + own_forms)
          == book.true_count(pairing, book.public_forms())
    }
  } by {
    statutes.counts_alike(book, pairing, book.public_forms() + own_forms, book.public_forms())
  }

  set_counts(edit standings, uncounted, tally)
  standings
}

// The counts are the concordance's, or 0 for a pairing that isn't there.
fn stored_standings(book: StatuteBook, listed: [Listed]) -> Map<Pairing, Standing> {
  claim every pairing: Pairing {
    result.has(pairing) == (book.entries.has(pairing) or listed.any(it => it.pairing == pairing))
  }

  claim every pairing, standing in result {
    standing.count == (book.entries.row(pairing)?.count else 0)
      and standing.is_defined_by_law == book.defines(pairing)
      and standing.is_defined_by_bill == is_defined_in(listed, pairing)
  }

  var standings = Map<Pairing, Standing>()
  for row in book.entries.all() {
    invariant every pairing, standing in standings {
      book.entries.row(pairing) is some(entry)
        and standing == Standing { count: entry.count, is_defined_by_law: entry.is_defined }
    }

    entry = row.value()
    standings[row.key()] = Standing { count: entry.count, is_defined_by_law: entry.is_defined }
  }

  for done, item in listed {
    invariant every pairing: Pairing {
      standings.has(pairing) == is_known(book, listed[..done], pairing)
    }

    invariant every pairing, it in standings {
      it.count == (book.entries.row(pairing)?.count else 0)
        and it.is_defined_by_law == book.defines(pairing)
        and it.is_defined_by_bill == is_defined_in(listed[..done], pairing)
    }

    edit standing = standings.get_or_insert(item.pairing, Standing {})
    if item.is_defined { standing.is_defined_by_bill = true }
  }

  standings
}

fn set_counts(edit standings: Map<Pairing, Standing>, pairings: [Pairing], tally: Tally) {
  claim every pairing: Pairing {
    standings.get(pairing) == (old standings).get(pairing).map(was => {
      if pairings.has(pairing) { Standing { ..was, count: tally.count(pairing) } } else { was }
    })
  }

  for pairing in pairings { standings[pairing].count = tally.count(pairing) }
}

pub fn Review.conflicts(self, passage: Passage) -> List<Conflict> {
  // Every departure is flagged, and nothing else is.
  claim every language: Language {
    every term: Term {
      if @departs(passage, language, term) {
        any it in result { it.language == language and it.term == term }
      }
    }
  }

  claim every conflict in result { @is_true(passage, conflict) }

  var english = Reading(@vocabulary, :english, passage)
  var french = Reading(@vocabulary, :french, passage)
  from_english = @conflicts_from(:english, passage, edit english, edit french)
  from_english + @conflicts_from(:french, passage, edit french, edit english)
}

fn Review.conflicts_from(
  self,
  language: Language,
  passage: Passage,
  edit own_reading: Reading,
  edit other_reading: Reading,
) -> List<Conflict> {
  proved require own_reading.is_of(@vocabulary, language, passage)
  proved require other_reading.is_of(@vocabulary, language.other(), passage)
  claim every term: Term {
    if @departs(passage, language, term) {
      any it in result { it.language == language and it.term == term }
    }
  }

  claim every conflict in result { @is_true(passage, conflict) }

  var conflicts = List<Conflict>()
  for term in own_reading.terms {
    invariant every done in own_reading.terms {
      if not _rest.has(done) and @disagrees(passage, language, done) {
        any it in conflicts { it.language == language and it.term == done }
      }
    }

    invariant every it in conflicts { it.language == language and @describes(passage, it) }

    if @conflict_over(language, term, passage, edit other_reading) is some(conflict) {
      conflicts.push(conflict)
    }
  }

  // A term isn't checked if it's only part of longer ones. That takes a second pass, so ask last.
  if conflicts.is_empty() { return conflicts }
  own_reading.find_places()
  checked = own_reading.outer_terms()
  prove every term: Term {
    if @departs(passage, language, term) { own_reading.terms.has(term) and checked.has(term) }
  }

  conflicts.retain(it => checked.has(it.term))
  conflicts
}

fn Review.conflict_over(
  self,
  language: Language,
  term: Term,
  passage: Passage,
  edit other_reading: Reading,
) -> Conflict? {
  proved require @group(language, term).size > 0 and @side(passage, language).contains(term)
  proved require other_reading.is_of(@vocabulary, language.other(), passage)
  claim (result is not none) == @disagrees(passage, language, term)
  claim if result is some(it) {
    it.language == language and it.term == term and @describes(passage, it)
  }

  own = @lexicons.side(language)
  other = @lexicons.side(language.other())
  counterparts = own.counterparts.get(term) else panic("each of the terms has a pairing")
  contained = contained_in(other_reading.terms, counterparts)
  prove every it in counterparts {
    other_reading.terms.has(it.term) == @side(passage, language.other()).contains(it.term)
  }

  proof only_contained_terms_matter(
    @side(passage, language.other()),
    terms_of(counterparts),
    contained,
  )
  var found = other_reading.outer_among(contained)
  var expected = expected_of(counterparts)
  proof consistent_means_conforming(counterparts, @side(passage, language.other()), found, expected)
  if is_consistent(found, expected) { return none }

  found.sort()
  expected.sort()
  is_over_defined_term =
    own.defined.has(term) or other.defines_any(found) or other.defines_any(expected)
  Conflict { language, term, found, expected, is_over_defined_term }
}

fn contained_in(terms: Set<Term>, counterparts: [Counterpart]) -> List<Term> {
  claim every term: Term {
    result.has(term) == (terms.has(term) and any it in counterparts { it.term == term })
  }

  claim if is_distinct(counterparts) { result.all_distinct(term => term) }

  counterparts.filter(it => terms.has(it.term)).map(it => it.term)
}

// The customary counterparts, and any that the bill defines. If there's neither, nothing decides
// between those that the bill lists.
fn expected_of(counterparts: [Counterpart]) -> List<Term> {
  claim lists_expected(counterparts, result)
  claim if is_distinct(counterparts) { result.all_distinct(term => term) }

  top = counterparts.map(it => it.standing.rank()).max() else return []
  has_custom = top > Standing {}.rank()
  leading = counterparts.filter(it => {
    it.standing.is_defined_by_bill or (has_custom and it.standing.rank() == top)
  })

  if leading.is_empty() { counterparts.map(it => it.term) } else { leading.map(it => it.term) }
}

fn is_consistent(found: [Term], expected: [Term]) -> Bool { found.size == 1 and found == expected }

proof fn consistent_means_conforming(
  group: [Counterpart],
  other_side: Side,
  found: [Term],
  expected: [Term],
) {
  require is_distinct(group)
  require lists_found(group, other_side, found), found.all_distinct(term => term)
  require lists_expected(group, expected), expected.all_distinct(term => term)

  claim (found.size == 1 and found == expected) == conforms(group, other_side)
}
