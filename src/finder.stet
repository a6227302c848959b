// Finds many terms in one pass over a text. From the start of each word, it reads on only as long
// as some term begins with the words so far, so its time doesn't grow with the number of terms.
import ./terms { Term }
import ./uses { Use }

// Up to this many, a search for each term is quicker.
const few_terms = 8

pub type Finder {
  pub readonly terms: Set<Text> = Set(),
  openings: Set<Text> = Set(),  // each term's first word, its first two words, and so on
}
  claim every term in @terms { is_padded(term) and has_openings(@openings, term) }

spec fn is_padded(term: Str) -> Bool {
  term.size >= 3 and term[0] == ' ' and term[term.size - 1] == ' '
}

spec fn has_openings(openings: Set<Text>, term: Str) -> Bool {
  every end in 1..term.size {
    if term[end] == ' ' { openings.has(term[..end + 1]) }
  }
}

pub fn Finder.new() -> Finder { Finder {} }

pub fn Finder.add(edit self, term: Term) {
  claim every other: Text {
    @terms.has(other) == (other == term or (old @terms).has(other))
  }

  for end in 1..term.size {
    invariant every at in 1..end {
      if term[at] == ' ' { @openings.has(term[..at + 1]) }
    }

    if term[end] == ' ' { @openings.add(term[..end + 1]) }
  }

  @terms.add(term)
}

// They're in the order that they first appear, with the shorter first in a tie.
pub fn Finder.terms_in(self, folded: Str) -> Set<Text> {
  claim every term: Text {
    result.has(term) == (@terms.has(term) and folded.contains(term))
  }

  if @terms.size > few_terms { return @read_through(folded) }
  var found = @terms.filter_map(term => if folded.contains(term) { some(term) } else { none })
  found.sort_by(term => (folded.find_bytes(term) else 0, term.size))
  Set.of(found)
}

// `uses_in` would find the same terms, but it makes a copy of one for each use. This is kept apart
// for speed, since a count reads every published provision.
fn Finder.read_through(self, folded: Str) -> Set<Text> {
  claim every term: Text {
    result.has(term) == (@terms.has(term) and folded.contains(term))
  }

  var found = Set<Text>()
  for start in 0..folded.size {
    invariant every term in found { @terms.has(term) and folded.contains(term) }
    invariant every term in @terms {
      every at in 0..start {
        if appears_at(folded, term, at) { found.has(term) }
      }
    }

    if folded[start] == ' ' { @add_terms_at(folded, start, edit found) }
  }

  found
}

fn Finder.add_terms_at(self, folded: Str, start: Size, edit found: Set<Text>) {
  claim every term: Text {
    found.has(term)
      == ((old found).has(term) or (@terms.has(term) and appears_at(folded, term, start)))
  }

  @each_term_at(folded, start, term => found.add(term))
}

// Every place where the text has one of the terms.
pub fn Finder.uses_in(self, folded: Str) -> List<Use> {
  claim every use: Use {
    result.has(use) == (@terms.has(use.wording) and use.is_in(folded))
  }

  var found = List<Use>()
  for start in 0..folded.size {
    invariant every use: Use {
      found.has(use) == (use.at < start and @terms.has(use.wording) and use.is_in(folded))
    }

    if folded[start] == ' ' { @add_uses_at(folded, start, edit found) }
  }

  found
}

fn Finder.add_uses_at(self, folded: Str, start: Size, edit found: List<Use>) {
  claim every use: Use {
    found.has(use)
      == ((old found).has(use)
        or (use.at == start and @terms.has(use.wording) and use.is_in(folded)))
  }

  @each_term_at(folded, start, wording => found.push(Use { wording, at: start }))
}

// Gives `visit` each term that begins at this space, shortest first.
fn Finder.each_term_at(self, folded: Str, start: Size, visit: fn(Str)) {
  for end in start + 1..folded.size {
    if folded[end] != ' ' { continue }
    words = folded[start..end + 1]
    if not @openings.has(words) { return }
    if @terms.has(words) { visit(words) }
  }
}
