// Finds many terms in one pass over a text. From the start of each word, it reads on only as long
// as some term begins with the words so far, so its time doesn't grow with the number of terms.
import ./terms { Span, Term, words_at }

// Up to this many, a search for each term is quicker.
const few_terms = 8

pub type Finder {
  pub readonly terms: Set<Text> = Set(),
  openings: Set<Text> = Set(),  // each term's first word, its first two words, and so on
}
  claim every term in @terms { is_padded(term) and has_openings(@openings, term) }

spec fn is_padded(term: Str) -> Bool {
  term.size >= 3 and term[0] == ' ' and term[term.size - 1] == ' '
}

spec fn has_openings(openings: Set<Text>, term: Str) -> Bool {
  every end in 1..term.size {
    if term[end] == ' ' { openings.has(term[..end + 1]) }
  }
}

pub fn Finder.new() -> Finder { Finder {} }

pub fn Finder.add(edit self, term: Term) {
  claim every other: Text {
    @terms.has(other) == (other == term or (old @terms).has(other))
  }

  for end in 1..term.size {
    invariant every at in 1..end {
      if term[at] == ' ' { @openings.has(term[..at + 1]) }
    }

    if term[end] == ' ' { @openings.add(term[..end + 1]) }
  }

  @terms.add(term)
}

// They're in the order that they first appear, with the shorter first in a tie.
pub fn Finder.terms_in(self, folded: Str) -> Set<Text> {
  claim every term: Text {
    result.has(term) == (@terms.has(term) and folded.contains(term))
  }

  if @terms.size > few_terms { return @read_through(folded) }
  var found = @terms.filter_map(term => if folded.contains(term) { some(term) } else { none })
  found.sort_by(term => (folded.find_bytes(term) else 0, term.size))
  Set.of(found)
}

fn Finder.read_through(self, folded: Str) -> Set<Text> {
  claim every term: Text {
    result.has(term) == (@terms.has(term) and folded.contains(term))
  }

  var found = Set<Text>()
  for start in 0..folded.size {
    invariant every term in found { @terms.has(term) and folded.contains(term) }
    invariant every term in @terms {
      every at in 0..start {
        if appears_at(folded, term, at) { found.has(term) }
      }
    }

    if folded[start] == ' ' { @add_terms_at(folded, start, edit found) }
  }

  found
}

fn Finder.add_terms_at(self, folded: Str, start: Size, edit found: Set<Text>) {
  claim every term: Text {
    found.has(term)
      == ((old found).has(term) or (@terms.has(term) and appears_at(folded, term, start)))
  }

  for end in start + 1..folded.size {
    if folded[end] != ' ' { continue }
    words = folded[start..end + 1]
    if not @openings.has(words) { return }
    if @terms.has(words) { found.add(words) }
  }
}

// The terms that appear at least once where they aren't inside a longer one.
pub fn Finder.outer_terms_in(self, folded: Str) -> Set<Text> {
  uses = @places_in(folded).map(place => Use { place, words: words_at(folded, place) })
  Set.of(outermost(uses).map(it => "{folded[it.place.from..it.place.to]}"))
}

fn Finder.places_in(self, folded: Str) -> List<Span> {
  var places = List<Span>()
  for start in 0..folded.size {
    if folded[start] == ' ' { @add_places_at(folded, start, edit places) }
  }

  places
}

fn Finder.add_places_at(self, folded: Str, start: Size, edit places: List<Span>) {
  for end in start + 1..folded.size {
    if folded[end] != ' ' { continue }
    words = folded[start..end + 1]
    if not @openings.has(words) { return }
    if @terms.has(words) { places.push(Span { from: start, to: end + 1 }) }
  }
}

data Use { place: Span, words: Span }

// In this order, a use that's inside any other is inside the last one that was kept.
fn outermost(uses: [Use]) -> List<Use> {
  var kept = List<Use>()
  for use in uses.sorted_by(it => (it.words.from, -it.words.to)) {
    if kept.last() is some(last) and use.words.is_inside(last.words) { continue }
    kept.push(use)
  }

  kept
}
