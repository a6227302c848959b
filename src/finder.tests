import ./terms { Passage, term_of }

// So few words make terms that overlap, repeat and begin one another.
type Word = a | b | ab
type Words = List<Word> where 1 <= it.size <= 3

fn joined(words: [Word]) -> Text { words.map(word => word.name).join(" ") }

test "it finds what a search for each term would" (phrases: List<Words>, words: List<Word>) {
  wanted = phrases.map(phrase => term_of(joined(phrase)))
  var finder = Finder()
  for term in wanted { finder.add(term) }

  folded = Passage(joined(words), "").folded.english
  expect finder.read_through(folded)
    == Set.of(wanted.filter(term => folded.contains(term)).map(term => "{term}"))

  // The order is that of a provision's findings, so it mustn't depend on how many terms there are.
  expect finder.terms_in(folded).keys() == finder.read_through(folded).keys()
}
