import ./terms { pairing_of, term_of }

fn english_form(term: Str, wording: Str) -> Form {
  Form { language: :english, term: term_of(term), wording: term_of(wording) }
}

fn found(terms: [Str], forms: [Form], language: Language, text: Str) -> Text {
  vocabulary = Vocabulary(terms.map(term => pairing_of(term, term)), forms)
  vocabulary.terms_in(language, Passage(text, text)).map(term => term.trim()).join(",")
}

test "a form stands for its term, once, and only in its own language" {
  forms = [english_form("ship", "ships")]
  expect found(["ship"], forms, :english, "Ships.") == "ship"
  expect found(["ship"], forms, :english, "A ship tows ships.") == "ship"
  expect found(["ship"], forms, :english, "Friendships.") == ""
  expect found(["ship"], forms, :french, "Ships.") == ""
  expect found(["boat"], forms, :english, "Ships.") == ""
}

test "a form may belong to several terms or be one, and its own forms don't carry over" {
  forms = [english_form("a", "b"), english_form("b", "c"), english_form("d", "c")]
  expect found(["a", "b", "d"], forms, :english, "b") == "b,a"
  expect found(["a", "b", "d"], forms, :english, "c") == "b,d"
}

test "a pairing appears where both its terms do, whether it has few forms or many" {
  forms = List.filled_by(each(1..=20), n => { english_form("ship", "ship{n}") })

  vocabulary = Vocabulary([pairing_of("ship", "navire")], forms)
  for english in ["A ship.", "A ship0.", "A ship{forms.size - 1}."] {
    expect vocabulary.appears_in(Passage(english, "Un navire."))
    expect not vocabulary.appears_in(Passage(english, english))
  }

  expect not vocabulary.appears_in(Passage("A ship{forms.size}.", "Un navire."))
}
