import ./terms { pairing_of, spelling, term_of }

fn english_form(term: Str, wording: Str) -> Form {
  Form { language: :english, term: term_of(term), wording: term_of(wording) }
}

fn found(terms: [Str], forms: [Form], language: Language, text: Str) -> Text {
  vocabulary = Vocabulary(terms.map(term => pairing_of(term, term)), forms)
  vocabulary.terms_in(language, Passage(text, text)).map(term => term.trim()).join(",")
}

test "a form stands for its term, once, and only in its own language" {
  forms = [english_form("ship", "ships")]
  expect found(["ship"], forms, :english, "Ships.") == "ship"
  expect found(["ship"], forms, :english, "A ship tows ships.") == "ship"
  expect found(["ship"], forms, :english, "Friendships.") == ""
  expect found(["ship"], forms, :french, "Ships.") == ""
  expect found(["boat"], forms, :english, "Ships.") == ""
}

test "a form may belong to several terms or be one, and its own forms don't carry over" {
  forms = [english_form("a", "b"), english_form("b", "c"), english_form("d", "c")]
  expect found(["a", "b", "d"], forms, :english, "b") == "b,a"
  expect found(["a", "b", "d"], forms, :english, "c") == "b,d"
}

test "a pairing appears where both its terms do, whether it has few forms or many" {
  forms = List.filled_by(each(1..=20), n => { english_form("ship", "ship{n}") })

  vocabulary = Vocabulary([pairing_of("ship", "navire")], forms)
  for english in ["A ship.", "A ship0.", "A ship{forms.size - 1}."] {
    expect vocabulary.appears_in(Passage(english, "Un navire."))
    expect not vocabulary.appears_in(Passage(english, english))
  }

  expect not vocabulary.appears_in(Passage("A ship{forms.size}.", "Un navire."))
}

// ## Terms inside longer ones

fn outer_terms_read(vocabulary: Vocabulary, passage: Passage) -> Set<Term> {
  var reading = Reading(vocabulary, :english, passage)
  reading.find_places()
  reading.outer_terms()
}

fn outer(terms: [Str], forms: [Form], text: Str) -> Text {
  vocabulary = Vocabulary(terms.map(term => pairing_of(term, term)), forms)
  outer_terms_read(vocabulary, Passage(text, "")).map(spelling).sorted().join(",")
}

test "a term is left out only if each of its uses is inside a longer term" {
  terms: [Str] = ["b", "a b", "b c", "d b e"]
  expect outer(terms, [], "a b") == "a b"
  expect outer(terms, [], "b c, d b e") == "b c,d b e"
  expect outer(terms, [], "a b b") == "a b,b"
  expect outer(terms, [], "a, b") == "b"
  expect outer(terms, [], "d b") == "b"
  expect outer(terms, [], "a b c") == "a b,b c"
}

test "a form is a use like any other, but a term that's inside its own form isn't left out" {
  expect outer(["b", "a b"], [english_form("b", "bs")], "a bs") == "b"
  expect outer(["b", "z"], [english_form("z", "a b")], "a b") == "z"
  expect outer(["b"], [english_form("b", "a b")], "a b") == "b"
  expect outer(["b", "a b"], [english_form("b", "a b")], "a b") == "a b,b"
  expect outer(["b"], [english_form("unknown", "a b")], "a b") == "b"
}

test "a mark at either end doesn't make a term longer" {
  expect outer(["inc", "inc."], [], "Acme Inc.") == "inc,inc."
  expect outer(["inc", "inc.", "acme inc"], [], "Acme Inc.") == "acme inc"
  expect outer(["été", "« été »"], [], "« Été »") == "« été »,été"
  expect outer(["eau", "d'eau"], [], "d'eau") == "d'eau"
}

// So few of these make uses that overlap, are inside one another, and begin or end with a mark.
table Token | text: Str | is_word: Bool {
  a         | "a"       | true
  b         | "é"       | true
  comma     | ","       | false
  quote     | "»"       | false
}

type Tokens = List<Token> where 1 <= it.size <= 3

fn typed(tokens: [Token]) -> Text { tokens.map(token => token.text).join(" ") }

// Each use is a term, and the positions of its words.
fn uses_of(term: Str, wording: [Token], text: [Token]) -> List<(Text, Set<Int>)> {
  var uses = List<(Text, Set<Int>)>()
  for start in 0..text.size {
    if text[start..].first_items(wording.size) != wording { continue }
    positions = List.filled_by(wording.size, at => start + at).filter(at => text[at].is_word)
    uses.push((term, Set.of(positions)))
  }

  uses
}

fn outer_terms(uses: [(Text, Set<Int>)]) -> Set<Term> {
  kept = uses.filter(((term, words)) => not uses.any(((other, longer)) => {
    other != term and longer.has_all(words) and longer.size > words.size
  }))

  Set.of(kept.map(use => term_of(use.0)))
}

test "it agrees with comparing every two uses" (
  written: List<(Tokens, Tokens)>,
  text: List<Token>,
) {
  var terms = List<Text>(), forms = List<Form>(), uses = List<(Text, Set<Int>)>()
  for (term, wording) in written {
    // A term or a form that has no word is refused as it's read.
    if not term.any(it => it.is_word) or not wording.any(it => it.is_word) { continue }
    terms.push(typed(term))
    forms.push(english_form(typed(term), typed(wording)))
    uses += uses_of(typed(term), term, text) + uses_of(typed(term), wording, text)
  }

  vocabulary = Vocabulary(terms.map(term => pairing_of(term, term)), forms)
  passage = Passage(typed(text), "")
  expect outer_terms_read(vocabulary, passage) == outer_terms(uses)

  // One Reading is asked about each run of the terms that the text has, and then asked again.
  var reading = Reading(vocabulary, :english, passage)
  contained = reading.terms.keys()
  for _ in 0..2 {
    for from in 0..contained.size {
      asked = contained[from..].first_items(3)
      expect Set.of(reading.outer_among(asked))
        == outer_terms(uses.filter(use => asked.has(term_of(use.0))))
    }
  }
}
