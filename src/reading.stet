// How a review reads one side of a provision.
//
// The first pass finds which terms the side contains, and that's all that most provisions need. The
// second finds where each is used, to tell which are inside others. It reads the text again and is
// slower, so it's made only if something asks, and then just once.
part of vocabulary

pub type Reading {
  vocabulary: read Vocabulary,
  language: Language,
  passage: read Passage,
  pub readonly terms: Set<Term>,  // from the first pass, in the order that they first appear

  // These are worked out when they're first needed.
  places: Places? = none,
  spans: Spans? = none,
  answers: Map<List<Term>, List<Term>> = Map(),  // of `outer_among`, as terms share counterparts
}
  claim every term: Term {
    @terms.has(term)
      == (is_term_of(@vocabulary.pairings, @language, term) and @side().contains(term))
  }
  claim if @places is some(it) { @vocabulary.has_places(@language, @passage, it) }
  claim if @spans is some(it) { are_spans_of(@side(), @vocabulary.pairings, it) }
  claim every terms, answer in @answers { are_outer_among(@side(), terms, answer) }

// What the second pass finds.
data Places { uses: List<Use>, outer_terms: Set<Term> }

// The words of each use, by term.
type Spans = Map<Term, List<Span>>

pub fn Reading.new(vocabulary: Vocabulary, language: Language, passage: Passage) -> Reading {
  claim result.is_of(vocabulary, language, passage)

  Reading { vocabulary, language, passage, terms: vocabulary.terms_in(language, passage) }
}

// Makes the second pass, unless it's been made.
pub fn Reading.find_places(edit self) {
  claim @has_found_places()

  if @places is none { @places = @vocabulary.places_in(@language, @passage) }
}

// The terms that are used at least once outside any longer one.
pub fn Reading.outer_terms(self) -> read Set<Term> {
  proved require @has_found_places()
  claim are_outer_terms(@side(), @vocabulary.pairings, result)

  (@places else panic("the caller has found them")).outer_terms
}

// Of some terms that this side contains, those that it uses at least once outside the others.
pub fn Reading.outer_among(edit self, take terms: List<Term>) -> List<Term> {
  proved require every term in terms { @terms.has(term) }
  claim are_outer_among(@side(), old terms, result)

  if terms.size < 2 { return terms }
  @find_places()
  places = @places else panic("they were just found")
  if terms.all(term => places.outer_terms.has(term)) {
    proof outer_terms_stay(@side(), @vocabulary.pairings, terms)
    return terms
  }

  if @answers.get(terms) is some(answer) { return answer }
  if @spans is none {
    @spans = @vocabulary.wordings.side(@language).spans_of(places.uses)
  }

  spans = @spans else panic("they were just found")
  answer = outer_by_spans(spans, terms)
  proof spans_decide(@side(), @vocabulary.pairings, spans, terms)
  @answers[terms] = answer
  answer
}

fn Vocabulary.places_in(self, language: Language, passage: Passage) -> Places {
  claim @has_places(language, passage, result)

  wordings = @wordings.side(language)
  all = wordings.finder.uses_in(passage.folded.side(language))
  outer = outermost_uses(all)
  found = wordings.terms_of(wordings_of(outer))

  spec side = passage.side(language, @forms)
  prove every term: Term {
    every use: Use {
      (all.has(use) and wordings.stands_for(use.wording, term))
        == (is_term_of(@pairings, language, term) and is_use_of(side, term, use))
    }
  }

  prove every use in all {
    any term: Term { wordings.stands_for(use.wording, term) }
  } by {
    wording_has_term(wordings, use.wording)
  }

  prove every use in all {
    any it: Term {
      is_term_of(@pairings, side.language, it) and is_use_of(side, it, use)
    }
  }

  prove every term: Term {
    found.has(term)
      == (is_term_of(@pairings, language, term) and has_outer_use(side, @pairings, term))
  } by {
    outermost_suffice(side, @pairings, all, outer, term)
  }

  Places { uses: all, outer_terms: found }
}

fn wordings_of(uses: [Use]) -> Set<Text> {
  claim every wording: Text {
    result.has(wording) == any use in uses { use.wording == wording }
  }

  Set.of(uses.map(use => use.wording))
}

fn Wordings.spans_of(self, uses: [Use]) -> Spans {
  claim every term: Term {
    every span: Span {
      has_span(result, term, span)
        == any use in uses { @stands_for(use.wording, term) and use.has_words(span) }
    }
  }

  var spans: Spans = Map()
  for use in uses {
    terms = @terms.get(use.wording) else panic("each of the finder's wordings has a term")
    add_span(edit spans, terms, use.words())
  }

  spans
}

fn add_span(edit spans: Spans, terms: Set<Term>, words: Span) {
  claim every term: Term {
    every span: Span {
      has_span(spans, term, span)
        == (has_span(old spans, term, span) or (terms.has(term) and span == words))
    }
  }

  for term in terms {
    invariant every it: Term {
      every span: Span {
        has_span(spans, it, span)
          == (has_span(old spans, it, span)
            or (terms.has(it) and not _rest.has(it) and span == words))
      }
    }

    spans.get_or_insert(term, []).push(words)
  }
}

fn outer_by_spans(spans: Spans, terms: [Term]) -> List<Term> {
  claim every term: Term {
    result.has(term) == (terms.has(term) and has_outer_span(spans, terms, term))
  }

  claim if terms.all_distinct(term => term) { result.all_distinct(term => term) }

  all = terms.flat_map(term => spans[term])
  prove every term in terms {
    every span: Span {
      if has_span(spans, term, span) { all.has(span) }
    }
  }

  prove every span in all {
    any term in terms { has_span(spans, term, span) }
  }

  outer = Set.of(outermost(all))
  prove every span in outer {
    every other in all { not span.is_inside(other) }
  }

  prove every span in all {
    outer.has(span) or any longer in outer { span.is_inside(longer) }
  }

  prove every term in terms {
    has_outer_span(spans, terms, term) == any span in outer { has_span(spans, term, span) }
  }

  terms.filter(term => spans[term].any(span => outer.has(span)))
}

// ## For the claims

spec fn are_outer_among(side: Side, terms: [Term], outer: [Term]) -> Bool {
  (every term: Term {
    outer.has(term) == (terms.has(term) and has_use_outside(side, terms, term))
  }) and if terms.all_distinct(term => term) { outer.all_distinct(term => term) }
}

spec fn Reading.side(self) -> Side { @passage.side(@language, @vocabulary.forms) }

pub spec fn Reading.has_found_places(self) -> Bool { @places is not none }

pub spec fn Reading.is_of(
  self,
  vocabulary: Vocabulary,
  language: Language,
  passage: Passage,
) -> Bool {
  identical(@vocabulary, vocabulary) and @language == language and identical(@passage, passage)
}

spec fn are_outer_terms(side: Side, pairings: [Pairing], terms: Set<Term>) -> Bool {
  every term: Term {
    terms.has(term)
      == (is_term_of(pairings, side.language, term) and has_outer_use(side, pairings, term))
  }
}

spec fn Vocabulary.has_places(self, language: Language, passage: Passage, places: Places) -> Bool {
  are_outer_terms(passage.side(language, @forms), @pairings, places.outer_terms)
    and every use: Use {
      places.uses.has(use)
        == (@wordings.side(language).finder.terms.has(use.wording)
          and use.is_in(passage.folded.side(language)))
    }
}

spec fn has_span(spans: Spans, term: Term, span: Span) -> Bool {
  spans.get(term) is some(its) and its.has(span)
}

spec fn are_spans_of(side: Side, pairings: [Pairing], spans: Spans) -> Bool {
  opaque
  every term: Term {
    every span: Span {
      if is_term_of(pairings, side.language, term) {
        has_span(spans, term, span)
          == any use: Use { is_use_of(side, term, use) and use.has_words(span) }
      }
    }
  }
}

spec fn has_outer_span(spans: Spans, terms: [Term], term: Term) -> Bool {
  any span: Span {
    has_span(spans, term, span) and every other in terms {
      every longer: Span {
        if other != term and has_span(spans, other, longer) { not span.is_inside(longer) }
      }
    }
  }
}

proof fn spans_decide(side: Side, pairings: [Pairing], spans: Spans, terms: [Term]) {
  require are_spans_of(side, pairings, spans)
  require every term in terms { is_term_of(pairings, side.language, term) }

  claim every term in terms {
    has_outer_span(spans, terms, term) == has_use_outside(side, terms, term)
  }

  prove every term in terms {
    every use: Use {
      if is_use_of(side, term, use) {
        any span: Span { use.has_words(span) and has_span(spans, term, span) }
      }
    }
  } by {
    prove use.has_words(use.words())
  }
}

proof fn outer_terms_stay(side: Side, pairings: [Pairing], terms: [Term]) {
  require every term in terms { is_term_of(pairings, side.language, term) }

  claim every term in terms {
    if has_outer_use(side, pairings, term) { has_use_outside(side, terms, term) }
  }
}

proof fn wording_has_term(wordings: Wordings, wording: Term) {
  require wordings.finder.terms.has(wording)

  claim any term: Term { wordings.stands_for(wording, term) }
}

// A use that's only inside uses of its own term is inside an outermost one, which will do instead.
proof fn outermost_suffice(side: Side, pairings: [Pairing], all: [Use], outer: [Use], term: Term) {
  require every it: Term {
    every use: Use {
      if is_term_of(pairings, side.language, it) and is_use_of(side, it, use) { all.has(use) }
    }
  }

  require every use in all {
    any it: Term {
      is_term_of(pairings, side.language, it) and is_use_of(side, it, use)
    }
  }

  require every it in outer {
    all.has(it) and every other in all { not it.is_inside(other) }
  }

  require every it in all {
    outer.has(it) or any longer in outer { it.is_inside(longer) }
  }

  claim if is_term_of(pairings, side.language, term) {
    has_outer_use(side, pairings, term) == any use in outer { is_use_of(side, term, use) }
  }

  prove every use in outer {
    if is_use_of(side, term, use) { is_outer(side, pairings, term, use) }
  }
}
