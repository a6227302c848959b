// What it means for one use of a term to be inside another.
import ./terms { Term, is_word_at }

// A place where a folded text has a term or a form.
pub data Use { wording: Term, at: Size }

pub spec fn Use.is_in(self, folded: [u8]) -> Bool { appears_at(folded, @wording, @at) }

pub data Span { from: Int, to: Int }

// The part of a wording that's left without any marks at its ends, so " ( a ) b . " has " a ) b ".
fn words_in(wording: Term) -> Span {
  claim never panics
  claim terminates
  claim 0 <= result.from <= result.to <= wording.size

  var from = 0, to = wording.size
  while from < to and not is_word_at(wording, from + 1) { from += 1 }
  while from < to and not is_word_at(wording, to - 1) { to -= 1 }
  while to < wording.size and wording.get(to - 1) != ' ' { to += 1 }
  Span { from, to }
}

pub fn Use.words(self) -> Span {
  claim never panics
  claim terminates
  claim @has_words(result)

  words = words_in(@wording)
  Span { from: @at + words.from, to: @at + words.to }
}

fn Span.size(self) -> Int { @to - @from }

pub fn Span.is_inside(self, other: Span) -> Bool {
  other.from <= @from and @to <= other.to and self != other
}

spec fn Use.from(self) -> Int { @at + words_in(@wording).from }

spec fn Use.to(self) -> Int { @at + words_in(@wording).to }

pub spec fn Use.has_words(self, span: Span) -> Bool { span.from == @from() and span.to == @to() }

// The other has all its words, and is longer.
pub spec fn Use.is_inside(self, other: Use) -> Bool {
  other.from() <= @from() and @to() <= other.to() and @to() - @from() < other.to() - other.from()
}

// Those that aren't inside any other.
pub fn outermost(spans: [Span]) -> List<Span> {
  claim every it in result {
    spans.has(it) and every other in spans { not it.is_inside(other) }
  }

  claim every it in spans {
    result.has(it) or any outer in result { it.is_inside(outer) }
  }

  // In this order, a span that's inside any other is inside the last one that was kept.
  ordered = spans.sorted_by(span => (span.from, -span.to))
  var kept = List<Span>()
  for done, span in ordered {
    invariant every it in ordered[..done] {
      kept.has(it) or any outer in kept { it.is_inside(outer) }
    }

    invariant if kept.last() is some(last) {
      ordered[..done].has(last) and every it in ordered[..done] { it.to <= last.to }
    }

    if kept.last() is some(last) and span.is_inside(last) { continue }
    kept.push(span)
  }

  kept
}

pub fn outermost_uses(uses: [Use]) -> List<Use> {
  claim every it in result {
    uses.has(it) and every other in uses { not it.is_inside(other) }
  }

  claim every it in uses {
    result.has(it) or any outer in result { it.is_inside(outer) }
  }

  outer = Set.of(outermost(uses.map(use => use.words())))
  uses.filter(use => outer.has(use.words()))
}

// Whether one of the others has all the wording's words, and more.
pub fn is_inside_any(wording: Term, others: [Term]) -> Bool {
  claim result == any other in others { is_wording_inside(wording, other) }

  words = words_in(wording)
  part = wording.bytes[words.from..words.to]
  others.any(other => other.bytes.contains(part) and words.size() < words_in(other).size())
}

pub spec fn is_wording_inside(wording: Term, longer: Term) -> Bool {
  opaque
  (words, all) = (words_in(wording), words_in(longer))
  longer.bytes.contains(wording.bytes[words.from..words.to])
    and words.to - words.from < all.to - all.from
}

pub proof fn use_inside_has_wording_inside(folded: Text, use: Use, longer: Use) {
  require use.is_in(folded), longer.is_in(folded), use.is_inside(longer)

  claim is_wording_inside(use.wording, longer.wording)

  words = words_in(use.wording)
  prove appears_at(
    longer.wording,
    use.wording.bytes[words.from..words.to],
    use.at + words.from - longer.at,
  )
}
