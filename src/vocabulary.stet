// Finds which of some pairings' terms a provision contains, in any of their forms.
part nesting

import ./bilingual { Bilingual, Language }
import ./finder { Finder }
import ./terms { Form, Pairing, Passage, Side, Term }
import ./uses { Span, Use, outermost, outermost_uses }

// The terms of one language, under each way that they may be written.
type Wordings { finder: Finder = Finder(), terms: Map<Text, Set<Term>> = Map() }
  claim every wording: Text { @finder.terms.has(wording) == @terms.has(wording) }
  claim every _, group in @terms { not group.is_empty() }

spec fn Wordings.stands_for(self, wording: Text, term: Term) -> Bool {
  @terms.get(wording) is some(terms) and terms.has(term)
}

fn Wordings.new(language: Language, pairings: [Pairing], forms: [Form]) -> Wordings {
  claim result.has_just(language, pairings, forms)

  var wordings = Wordings {}
  terms = Set.of(pairings.map(pairing => pairing.side(language)))
  for term in terms {
    invariant every wording: Text {
      every it: Term {
        wordings.stands_for(wording, it) == (wording == it and terms.has(it) and not _rest.has(it))
      }
    }

    wordings.add(term, term)
  }

  for done, form in forms {
    invariant every wording: Text {
      every it: Term {
        wordings.stands_for(wording, it)
          == (terms.has(it) and is_written(forms[..done], language, it, wording))
      }
    }

    if form.language == language and terms.has(form.term) { wordings.add(form.wording, form.term) }
  }

  wordings
}

spec fn Wordings.has_just(self, language: Language, pairings: [Pairing], forms: [Form]) -> Bool {
  every wording: Text {
    every term: Term {
      @stands_for(wording, term)
        == (is_term_of(pairings, language, term) and is_written(forms, language, term, wording))
    }
  }
}

pub spec fn is_written(forms: [Form], language: Language, term: Term, wording: Text) -> Bool {
  wording == term or any form in forms { form.is_of(language, term) and form.wording == wording }
}

pub spec fn is_term_of(pairings: [Pairing], language: Language, term: Term) -> Bool {
  any pairing in pairings { pairing.side(language) == term }
}

proof fn wording_has_term(wordings: Wordings, wording: Term) {
  require wordings.finder.terms.has(wording)

  claim any term: Term { wordings.stands_for(wording, term) }
}

fn Wordings.add(edit self, wording: Term, term: Term) {
  claim every text: Text {
    every it: Term {
      @stands_for(text, it) == ((text == wording and it == term) or (old self).stands_for(text, it))
    }
  }

  @finder.add(wording)
  @terms.get_or_insert(wording, Set()).add(term)
}

fn Wordings.terms_in(self, folded: Str) -> Set<Term> {
  claim every term: Term {
    result.has(term)
      == any wording: Text { @stands_for(wording, term) and folded.contains(wording) }
  }

  @terms_of(@finder.terms_in(folded))
}

fn Wordings.terms_of(self, wordings: Set<Text>) -> Set<Term> {
  claim every term: Term {
    result.has(term) == any wording: Text { @stands_for(wording, term) and wordings.has(wording) }
  }

  var found = Set<Term>()
  for wording in wordings {
    invariant every term: Term {
      found.has(term) == any done: Text {
        wordings.has(done) and not _rest.has(done) and @stands_for(done, term)
      }
    }

    found.add_all(@terms.get(wording) else panic("each of the finder's wordings has a term"))
  }

  found
}

pub type Vocabulary {
  wordings: Bilingual<Wordings>,
  pub readonly pairings: ProofOnly<List<Pairing>>,
  pub readonly forms: ProofOnly<List<Form>>,
}
  claim every language: Language {
    @wordings.side(language).has_just(language, @pairings, @forms)
  }

// Forms of other terms are ignored.
pub fn Vocabulary.new(pairings: [Pairing], forms: [Form]) -> Vocabulary {
  claim result.pairings == pairings and result.forms == forms

  Vocabulary {
    wordings: Bilingual {
      english: Wordings(:english, pairings, forms),
      french: Wordings(:french, pairings, forms),
    },
    pairings: proof_only(pairings),
    forms: proof_only(forms),
  }
}

// They're in the order that they first appear.
pub fn Vocabulary.terms_in(self, language: Language, passage: Passage) -> Set<Term> {
  claim every term: Term {
    result.has(term)
      == (is_term_of(@pairings, language, term) and passage.side(language, @forms).contains(term))
  }

  @wordings.side(language).terms_in(passage.folded.side(language))
}

// Those that are used at least once outside any longer term.
pub fn Vocabulary.outer_terms_in(self, language: Language, passage: Passage) -> Set<Term> {
  claim every term: Term {
    result.has(term)
      == (is_term_of(@pairings, language, term)
        and has_outer_use(passage.side(language, @forms), @pairings, term))
  }

  all = @wordings.side(language).finder.uses_in(passage.folded.side(language))
  @outer_terms_of(language, all, proof_only(passage))
}

fn Vocabulary.outer_terms_of(
  self,
  language: Language,
  all: [Use],
  passage: ProofOnly<Passage>,
) -> Set<Term> {
  proved require every use: Use {
    all.has(use)
      == (@wordings.side(language).finder.terms.has(use.wording)
        and use.is_in(passage.folded.side(language)))
  }

  claim every term: Term {
    result.has(term)
      == (is_term_of(@pairings, language, term)
        and has_outer_use(passage.side(language, @forms), @pairings, term))
  }

  wordings = @wordings.side(language)
  outer = outermost_uses(all)
  found = wordings.terms_of(wordings_of(outer))

  spec side = passage.side(language, @forms)
  prove every term: Term {
    every use: Use {
      (all.has(use) and wordings.stands_for(use.wording, term))
        == (is_term_of(@pairings, language, term) and is_use_of(side, term, use))
    }
  }

  prove every use in all {
    any term: Term { wordings.stands_for(use.wording, term) }
  } by {
    wording_has_term(wordings, use.wording)
  }

  prove every use in all {
    any it: Term {
      is_term_of(@pairings, side.language, it) and is_use_of(side, it, use)
    }
  }

  prove every term: Term {
    found.has(term)
      == (is_term_of(@pairings, language, term) and has_outer_use(side, @pairings, term))
  } by {
    outermost_suffice(side, @pairings, all, outer, term)
  }

  found
}

fn wordings_of(uses: [Use]) -> Set<Text> {
  claim every wording: Text {
    result.has(wording) == any use in uses { use.wording == wording }
  }

  Set.of(uses.map(use => use.wording))
}

// Whether each side has at least one of the terms.
pub fn Vocabulary.appears_in(self, passage: Passage) -> Bool {
  Language.all.all(language => not @terms_in(language, passage).is_empty())
}

// ## Uses inside longer terms, for the claims

pub spec fn is_use_of(side: Side, term: Term, use: Use) -> Bool {
  is_written(side.forms, side.language, term, use.wording) and use.is_in(side.folded)
}

spec fn is_inside_use_of(side: Side, use: Use, other: Term) -> Bool {
  any longer: Use { is_use_of(side, other, longer) and use.is_inside(longer) }
}

spec fn is_outer(side: Side, pairings: [Pairing], term: Term, use: Use) -> Bool {
  is_use_of(side, term, use) and every other: Term {
    if other != term and is_term_of(pairings, side.language, other) {
      not is_inside_use_of(side, use, other)
    }
  }
}

// One of the term's uses isn't inside a use of another of the pairings' terms.
pub spec fn has_outer_use(side: Side, pairings: [Pairing], term: Term) -> Bool {
  opaque
  any use: Use { is_outer(side, pairings, term, use) }
}

// One of the term's uses is inside a use of the other.
pub spec fn has_use_inside(side: Side, term: Term, other: Term) -> Bool {
  any use: Use {
    is_use_of(side, term, use) and is_inside_use_of(side, use, other)
  }
}

// A term loses its outer uses only if one of them is inside a use of a new term.
pub proof fn outer_use_stays(side: Side, pairings: [Pairing], later: [Pairing], term: Term) {
  require every other: Term {
    if is_term_of(later, side.language, other) {
      is_term_of(pairings, side.language, other) or not has_use_inside(side, term, other)
    }
  }

  claim if has_outer_use(side, pairings, term) { has_outer_use(side, later, term) }
}

pub proof fn outer_use_is_contained(side: Side, pairings: [Pairing], term: Term) {
  claim if has_outer_use(side, pairings, term) { side.contains(term) }
}

// A use that's only inside uses of its own term is inside an outermost one, which will do instead.
proof fn outermost_suffice(side: Side, pairings: [Pairing], all: [Use], outer: [Use], term: Term) {
  require every it: Term {
    every use: Use {
      if is_term_of(pairings, side.language, it) and is_use_of(side, it, use) { all.has(use) }
    }
  }

  require every use in all {
    any it: Term {
      is_term_of(pairings, side.language, it) and is_use_of(side, it, use)
    }
  }

  require every it in outer {
    all.has(it) and every other in all { not it.is_inside(other) }
  }

  require every it in all {
    outer.has(it) or any longer in outer { it.is_inside(longer) }
  }

  claim if is_term_of(pairings, side.language, term) {
    has_outer_use(side, pairings, term) == any use in outer { is_use_of(side, term, use) }
  }

  prove every use in outer {
    if is_use_of(side, term, use) { is_outer(side, pairings, term, use) }
  }
}
