// Tells which of a few terms one side of a provision has only inside the others.
part of vocabulary

// The words of each use, by term.
type Spans = Map<Term, List<Span>>

// What's been learned of that side. Each term on the other side may ask about its own counterparts,
// so the text is read just once, when the first one does.
pub type Nesting {
  is_read: Bool = false,
  outer: Set<Term> = Set(),  // the terms that are used outside every known one
  spans: Spans = Map(),
  answers: Map<List<Term>, List<Term>> = Map(),  // since many terms may have the same counterparts
}

pub fn Nesting.new() -> Nesting {
  claim every side: Side {
    every pairings: List<Pairing> { result.is_of(side, pairings) }
  }

  Nesting {}
}

// Of some terms that this side contains, those that it uses at least once outside the others.
pub fn Vocabulary.outer_among(
  self,
  language: Language,
  passage: Passage,
  take terms: List<Term>,
  edit nesting: Nesting,
) -> List<Term> {
  proved require nesting.is_of(passage.side(language, @forms), @pairings)
  proved require every term in terms {
    is_term_of(@pairings, language, term) and passage.side(language, @forms).contains(term)
  }

  claim nesting.is_of(passage.side(language, @forms), @pairings)
  claim are_outer_among(passage.side(language, @forms), old terms, result)

  spec side = passage.side(language, @forms)
  if terms.size < 2 { return terms }
  if not nesting.is_read { nesting = @nesting_in(language, passage) }
  if terms.all(term => nesting.outer.has(term)) {
    proof outer_terms_stay(side, @pairings, terms)
    return terms
  }

  if nesting.answers.get(terms) is some(answer) { return answer }
  answer = outer_by_spans(nesting.spans, terms)
  proof spans_decide(side, @pairings, nesting.spans, terms)
  nesting.answers[terms] = answer
  answer
}

fn Vocabulary.nesting_in(self, language: Language, passage: Passage) -> Nesting {
  claim result.is_read and result.is_of(passage.side(language, @forms), @pairings)

  wordings = @wordings.side(language)
  all = wordings.finder.uses_in(passage.folded.side(language))
  outer = @outer_terms_of(language, all, proof_only(passage))
  Nesting { is_read: true, outer, spans: wordings.spans_of(all) }
}

fn Wordings.spans_of(self, uses: [Use]) -> Spans {
  claim every term: Term {
    every span: Span {
      has_span(result, term, span)
        == any use in uses { @stands_for(use.wording, term) and use.has_words(span) }
    }
  }

  var spans: Spans = Map()
  for use in uses {
    terms = @terms.get(use.wording) else panic("each of the finder's wordings has a term")
    add_span(edit spans, terms, use.words())
  }

  spans
}

fn add_span(edit spans: Spans, terms: Set<Term>, words: Span) {
  claim every term: Term {
    every span: Span {
      has_span(spans, term, span)
        == (has_span(old spans, term, span) or (terms.has(term) and span == words))
    }
  }

  for term in terms {
    invariant every it: Term {
      every span: Span {
        has_span(spans, it, span)
          == (has_span(old spans, it, span)
            or (terms.has(it) and not _rest.has(it) and span == words))
      }
    }

    spans.get_or_insert(term, []).push(words)
  }
}

fn outer_by_spans(spans: Spans, terms: [Term]) -> List<Term> {
  claim every term: Term {
    result.has(term) == (terms.has(term) and has_outer_span(spans, terms, term))
  }

  claim if terms.all_distinct(term => term) { result.all_distinct(term => term) }

  all = terms.flat_map(term => spans[term])
  prove every term in terms {
    every span: Span {
      if has_span(spans, term, span) { all.has(span) }
    }
  }

  prove every span in all {
    any term in terms { has_span(spans, term, span) }
  }

  outer = Set.of(outermost(all))
  prove every span in outer {
    every other in all { not span.is_inside(other) }
  }

  prove every span in all {
    outer.has(span) or any longer in outer { span.is_inside(longer) }
  }

  prove every term in terms {
    has_outer_span(spans, terms, term) == any span in outer { has_span(spans, term, span) }
  }

  terms.filter(term => spans[term].any(span => outer.has(span)))
}

// ## For the claims

// One of the term's uses isn't inside a use of another of these terms.
pub spec fn has_use_outside(side: Side, terms: [Term], term: Term) -> Bool {
  opaque
  any use: Use {
    is_use_of(side, term, use)
      and every other in terms { other == term or not is_inside_use_of(side, use, other) }
  }
}

pub spec fn are_outer_among(side: Side, terms: [Term], outer: [Term]) -> Bool {
  (every term: Term {
    outer.has(term) == (terms.has(term) and has_use_outside(side, terms, term))
  }) and if terms.all_distinct(term => term) { outer.all_distinct(term => term) }
}

pub spec fn Nesting.is_of(self, side: Side, pairings: [Pairing]) -> Bool {
  if @is_read {
    are_spans_of(side, pairings, @spans)
      and (every term in @outer { has_outer_use(side, pairings, term) })
      and every terms, answer in @answers { are_outer_among(side, terms, answer) }
  }
}

spec fn has_span(spans: Spans, term: Term, span: Span) -> Bool {
  spans.get(term) is some(its) and its.has(span)
}

spec fn are_spans_of(side: Side, pairings: [Pairing], spans: Spans) -> Bool {
  opaque
  every term: Term {
    every span: Span {
      if is_term_of(pairings, side.language, term) {
        has_span(spans, term, span)
          == any use: Use { is_use_of(side, term, use) and use.has_words(span) }
      }
    }
  }
}

spec fn has_outer_span(spans: Spans, terms: [Term], term: Term) -> Bool {
  any span: Span {
    has_span(spans, term, span) and every other in terms {
      every longer: Span {
        if other != term and has_span(spans, other, longer) { not span.is_inside(longer) }
      }
    }
  }
}

proof fn spans_decide(side: Side, pairings: [Pairing], spans: Spans, terms: [Term]) {
  require are_spans_of(side, pairings, spans)
  require every term in terms { is_term_of(pairings, side.language, term) }

  claim every term in terms {
    has_outer_span(spans, terms, term) == has_use_outside(side, terms, term)
  }

  prove every term in terms {
    every use: Use {
      if is_use_of(side, term, use) {
        any span: Span { use.has_words(span) and has_span(spans, term, span) }
      }
    }
  } by {
    prove use.has_words(use.words())
  }
}

proof fn outer_terms_stay(side: Side, pairings: [Pairing], terms: [Term]) {
  require every term in terms { is_term_of(pairings, side.language, term) }

  claim every term in terms {
    if has_outer_use(side, pairings, term) { has_use_outside(side, terms, term) }
  }
}

// Neither the terms' order nor those that the side lacks make any difference.
pub proof fn only_contained_terms_matter(side: Side, terms: [Term], others: [Term]) {
  require every term: Term {
    if side.contains(term) { terms.has(term) == others.has(term) }
  }

  claim every term: Term {
    has_use_outside(side, terms, term)
      == (side.contains(term) and has_use_outside(side, others, term))
  }
}
