// What a review has to flag, for the claims. This follows README.md, and calls none of the code
// that it judges. A term's "group" is its known counterparts.
part of review

spec fn Lexicon.group(self, term: Text) -> [Counterpart] {
  if @counterparts.get(term) is some(group) { group } else { [] }
}

spec fn Review.group(self, language: Language, term: Term) -> [Counterpart] {
  @lexicons.side(language).group(term)
}

pub spec fn Review.side(self, passage: Passage, language: Language) -> Side {
  passage.side(language, @vocabulary.forms)
}

// From either language, they have just these pairings, each with its standing.
spec fn are_lexicons_of(lexicons: Bilingual<Lexicon>, standings: Map<Pairing, Standing>) -> Bool {
  every language: Language {
    (every term: Term {
      every it in lexicons.side(language).group(term) {
        standings.get(paired(language, term, it.term)) == some(it.standing)
      }
    })
      and every pairing, standing in standings {
        lexicons.side(language)
          .group(pairing.side(language))
          .has(Counterpart { term: pairing.side(language.other()), standing })
      }
  }
}

spec fn is_distinct(group: [Counterpart]) -> Bool { group.all_distinct(it => it.term) }

pub spec fn paired(language: Language, term: Term, counterpart: Term) -> Pairing {
  match language {
    :english => Bilingual { english: term, french: counterpart }
    :french => Bilingual { english: counterpart, french: term }
  }
}

// From either language, it knows just the concordance's pairings and the bill's, with their true
// counts and definitions. It reads the laws and the bill by these forms.
pub spec fn Review.knows_just(self, book: StatuteBook, listed: [Listed], forms: [Form]) -> Bool {
  identical(@vocabulary.forms, forms) and every language: Language {
    every term: Term {
      (every it in @group(language, term) {
        is_standing_of(book, listed, forms, paired(language, term, it.term), it.standing)
      })
        and every other: Term {
          if is_known(book, listed, paired(language, term, other)) {
            any it in @group(language, term) { it.term == other }
          }
        }
    }
  }
}

pub spec fn is_known(book: StatuteBook, listed: [Listed], pairing: Pairing) -> Bool {
  book.entries.has(pairing) or is_listed_in(listed, pairing)
}

spec fn is_standing_of(
  book: StatuteBook,
  listed: [Listed],
  forms: [Form],
  pairing: Pairing,
  standing: Standing,
) -> Bool {
  is_known(book, listed, pairing)
    and standing.count == book.true_count(pairing, forms)
    and standing.is_defined_by_law == book.defines(pairing)
    and standing.is_defined_by_bill == is_defined_in(listed, pairing)
}

spec fn is_customary(group: [Counterpart], it: Counterpart) -> Bool {
  if group.any(rival => rival.standing.is_defined_by_law) {
    it.standing.is_defined_by_law and every rival in group {
      if rival.standing.is_defined_by_law { rival.standing.count <= it.standing.count }
    }
  } else {
    it.standing.count > 0 and every rival in group { rival.standing.count <= it.standing.count }
  }
}

spec fn is_expected(group: [Counterpart], it: Counterpart) -> Bool {
  is_customary(group, it) or it.standing.is_defined_by_bill or every rival in group {
    rival.standing.count <= 0
      and not rival.standing.is_defined_by_law
      and not rival.standing.is_defined_by_bill
  }
}

spec fn terms_of(group: [Counterpart]) -> [Term] {
  opaque

  claim every term: Term {
    result.has(term) == any it in group { it.term == term }
  }

  group.map(it => it.term)
}

// The other side uses it at least once outside the term's other counterparts.
spec fn is_found(group: [Counterpart], other_side: Side, counterpart: Term) -> Bool {
  has_use_outside(other_side, terms_of(group), counterpart)
}

// Just one of the counterparts is found, and that's the only one expected.
spec fn conforms(group: [Counterpart], other_side: Side) -> Bool {
  any used in group { is_sole_counterpart(group, other_side, used) }
}

spec fn is_sole_counterpart(group: [Counterpart], other_side: Side, used: Counterpart) -> Bool {
  every it in group {
    is_found(group, other_side, it.term) == (it == used) and is_expected(group, it) == (it == used)
  }
}

spec fn Review.disagrees(self, passage: Passage, language: Language, term: Term) -> Bool {
  @group(language, term).size > 0
    and @side(passage, language).contains(term)
    and not conforms(@group(language, term), @side(passage, language.other()))
}

// The term is used at least once outside any longer known term.
pub spec fn Review.checks(self, passage: Passage, language: Language, term: Term) -> Bool {
  has_outer_use(@side(passage, language), @vocabulary.pairings, term)
}

pub spec fn Review.departs(self, passage: Passage, language: Language, term: Term) -> Bool {
  @checks(passage, language, term) and @disagrees(passage, language, term)
}

spec fn has_definition(group: [Counterpart]) -> Bool {
  any it in group {
    it.standing.is_defined_by_law or it.standing.is_defined_by_bill
  }
}

spec fn lists_found(group: [Counterpart], other_side: Side, found: [Term]) -> Bool {
  (every term in found {
    any it in group { it.term == term and is_found(group, other_side, term) }
  })
    and every it in group {
      if is_found(group, other_side, it.term) { found.has(it.term) }
    }
}

spec fn lists_expected(group: [Counterpart], expected: [Term]) -> Bool {
  (every term in expected {
    any it in group { it.term == term and is_expected(group, it) }
  })
    and every it in group {
      if is_expected(group, it) { expected.has(it.term) }
    }
}

pub spec fn Review.is_true(self, passage: Passage, conflict: Conflict) -> Bool {
  @checks(passage, conflict.language, conflict.term) and @describes(passage, conflict)
}

// The sides disagree, it names the right counterparts, and it's marked just if one of its terms is
// defined.
spec fn Review.describes(self, passage: Passage, conflict: Conflict) -> Bool {
  Conflict { language, term, found, expected, is_over_defined_term } = conflict
  group = @group(language, term)
  @disagrees(passage, language, term)
    and lists_found(group, @side(passage, language.other()), found)
    and lists_expected(group, expected)
    and is_over_defined_term
      == (has_definition(group)
        or (any it in found { has_definition(@group(language.other(), it)) })
        or any it in expected { has_definition(@group(language.other(), it)) })
}
