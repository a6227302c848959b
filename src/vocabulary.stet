// Finds which of some pairings' terms a provision contains, in any of their forms.
part reading

import ./bilingual { Bilingual, Language }
import ./finder { Finder }
import ./terms { Form, Pairing, Passage, Side, Term }
import ./uses { Span, Use, outermost, outermost_uses }

// The terms of one language, under each way that they may be written.
type Wordings { finder: Finder = Finder(), terms: Map<Text, Set<Term>> = Map() }
  claim every wording: Text { @finder.terms.has(wording) == @terms.has(wording) }
  claim every _, group in @terms { not group.is_empty() }

spec fn Wordings.stands_for(self, wording: Text, term: Term) -> Bool {
  @terms.get(wording) is some(terms) and terms.has(term)
}

fn Wordings.new(language: Language, pairings: [Pairing], forms: [Form]) -> Wordings {
  claim result.has_just(language, pairings, forms)

  var wordings = Wordings {}
  terms = Set.of(pairings.map(pairing => pairing.side(language)))
  for term in terms {
    invariant every wording: Text {
      every it: Term {
        wordings.stands_for(wording, it) == (wording == it and terms.has(it) and not _rest.has(it))
      }
    }

    wordings.add(term, term)
  }

  for done, form in forms {
    invariant every wording: Text {
      every it: Term {
        wordings.stands_for(wording, it)
          == (terms.has(it) and is_written(forms[..done], language, it, wording))
      }
    }

    if form.language == language and terms.has(form.term) { wordings.add(form.wording, form.term) }
  }

  wordings
}

spec fn Wordings.has_just(self, language: Language, pairings: [Pairing], forms: [Form]) -> Bool {
  every wording: Text {
    every term: Term {
      @stands_for(wording, term)
        == (is_term_of(pairings, language, term) and is_written(forms, language, term, wording))
    }
  }
}

pub spec fn is_written(forms: [Form], language: Language, term: Term, wording: Text) -> Bool {
  wording == term or any form in forms { form.is_of(language, term) and form.wording == wording }
}

pub spec fn is_term_of(pairings: [Pairing], language: Language, term: Term) -> Bool {
  any pairing in pairings { pairing.side(language) == term }
}

fn Wordings.add(edit self, wording: Term, term: Term) {
  claim every text: Text {
    every it: Term {
      @stands_for(text, it) == ((text == wording and it == term) or (old self).stands_for(text, it))
    }
  }

  @finder.add(wording)
  @terms.get_or_insert(wording, Set()).add(term)
}

fn Wordings.terms_in(self, folded: Str) -> Set<Term> {
  claim every term: Term {
    result.has(term)
      == any wording: Text { @stands_for(wording, term) and folded.contains(wording) }
  }

  @terms_of(@finder.terms_in(folded))
}

fn Wordings.terms_of(self, wordings: Set<Text>) -> Set<Term> {
  claim every term: Term {
    result.has(term) == any wording: Text { @stands_for(wording, term) and wordings.has(wording) }
  }

  var found = Set<Term>()
  for wording in wordings {
    invariant every term: Term {
      found.has(term) == any done: Text {
        wordings.has(done) and not _rest.has(done) and @stands_for(done, term)
      }
    }

    found.add_all(@terms.get(wording) else panic("each of the finder's wordings has a term"))
  }

  found
}

pub type Vocabulary {
  wordings: Bilingual<Wordings>,
  pub readonly pairings: ProofOnly<List<Pairing>>,
  pub readonly forms: ProofOnly<List<Form>>,
}
  claim every language: Language {
    @wordings.side(language).has_just(language, @pairings, @forms)
  }

// Forms of other terms are ignored.
pub fn Vocabulary.new(pairings: [Pairing], forms: [Form]) -> Vocabulary {
  claim result.pairings == pairings and result.forms == forms

  Vocabulary {
    wordings: Bilingual {
      english: Wordings(:english, pairings, forms),
      french: Wordings(:french, pairings, forms),
    },
    pairings: proof_only(pairings),
    forms: proof_only(forms),
  }
}

// They're in the order that they first appear.
pub fn Vocabulary.terms_in(self, language: Language, passage: Passage) -> Set<Term> {
  claim every term: Term {
    result.has(term)
      == (is_term_of(@pairings, language, term) and passage.side(language, @forms).contains(term))
  }

  @wordings.side(language).terms_in(passage.folded.side(language))
}

// Whether each side has at least one of the terms.
pub fn Vocabulary.appears_in(self, passage: Passage) -> Bool {
  Language.all.all(language => not @terms_in(language, passage).is_empty())
}

// ## Uses inside longer terms, for the claims

pub spec fn is_use_of(side: Side, term: Term, use: Use) -> Bool {
  is_written(side.forms, side.language, term, use.wording) and use.is_in(side.folded)
}

spec fn is_inside_use_of(side: Side, use: Use, other: Term) -> Bool {
  any longer: Use { is_use_of(side, other, longer) and use.is_inside(longer) }
}

spec fn is_outer(side: Side, pairings: [Pairing], term: Term, use: Use) -> Bool {
  is_use_of(side, term, use) and every other: Term {
    if other != term and is_term_of(pairings, side.language, other) {
      not is_inside_use_of(side, use, other)
    }
  }
}

// One of the term's uses isn't inside a use of another of the pairings' terms.
pub spec fn has_outer_use(side: Side, pairings: [Pairing], term: Term) -> Bool {
  opaque
  any use: Use { is_outer(side, pairings, term, use) }
}

// One of the term's uses isn't inside a use of another of these terms.
pub spec fn has_use_outside(side: Side, terms: [Term], term: Term) -> Bool {
  opaque
  any use: Use {
    is_use_of(side, term, use)
      and every other in terms { other == term or not is_inside_use_of(side, use, other) }
  }
}

// One of the term's uses is inside a use of the other.
pub spec fn has_use_inside(side: Side, term: Term, other: Term) -> Bool {
  any use: Use {
    is_use_of(side, term, use) and is_inside_use_of(side, use, other)
  }
}

// A term loses its outer uses only if one of them is inside a use of a new term.
pub proof fn outer_use_stays(side: Side, pairings: [Pairing], later: [Pairing], term: Term) {
  require every other: Term {
    if is_term_of(later, side.language, other) {
      is_term_of(pairings, side.language, other) or not has_use_inside(side, term, other)
    }
  }

  claim if has_outer_use(side, pairings, term) { has_outer_use(side, later, term) }
}

pub proof fn outer_use_is_contained(side: Side, pairings: [Pairing], term: Term) {
  claim if has_outer_use(side, pairings, term) { side.contains(term) }
}

// Neither the terms' order nor those that the side lacks make any difference.
pub proof fn only_contained_terms_matter(side: Side, terms: [Term], others: [Term]) {
  require every term: Term {
    if side.contains(term) { terms.has(term) == others.has(term) }
  }

  claim every term: Term {
    has_use_outside(side, terms, term)
      == (side.contains(term) and has_use_outside(side, others, term))
  }
}
