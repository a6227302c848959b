import ./tally { Tally }

fn Passage.has(self, pairing: Pairing) -> Bool {
  var tally = Tally([pairing], [])
  tally.add(self)
  tally.count(pairing) == 1
}

fn has(text: Str, phrase: Phrase) -> Bool { Passage(text, text).has(pairing_of(phrase, phrase)) }

test "a term is found as whole words, in order" {
  expect has("a motor vehicle.", "motor vehicle") and has("“vessel” means", "vessel")
  expect has("de l'employeur", "employeur") and has("the owner's", "owner")
  expect not has("ownership", "owner") and not has("ownership", "ship")
  expect not has("the motor. Vehicle", "motor vehicle")
    and not has("vehicle motor", "motor vehicle")
  expect not has("vessels", "vessel") and not has("", "vessel")
}

test "the way that a term was typed doesn't hide it" {
  expect has("BÂTIMENT", "ba\u{302}timent")
  expect has("cours\u{a0}\n d’eau", "cours d'eau")
  expect has("main\u{2011}d\u{2bc}Œuvre", "main-d'oeuvre")
  expect has("ves\u{ad}sel", "vessel") and has("o\u{fb03}cer", "officer")
}

expect not has("la pêche", "péché")

// These are README.md's lists. To Unicode, U+1FEF and U+1FFD are just U+0060 and U+00B4.
const apostrophes = "'\u{60}\u{b4}\u{2bc}\u{1fef}\u{1ffd}\u{2018}\u{2019}\u{201b}\u{2032}\u{ff07}"
const hyphens = "-\u{2010}\u{2011}\u{2012}\u{2013}\u{2212}\u{ff0d}"

test "of all the characters, just the listed ones match an apostrophe or a hyphen" {
  set_time_limit(120s)
  (elision, compound) = (fold("a'b"), fold("a-b"))
  var like_apostrophe = "", like_hyphen = ""
  for code in 0..=0x10ffff {
    c = Char.of(u32(code)) else continue
    folded = fold("a{c}b")
    if folded == elision { like_apostrophe.push_char(c) }
    if folded == compound { like_hyphen.push_char(c) }
  }

  expect like_apostrophe == apostrophes
  expect like_hyphen == hyphens
}

test "each term has to be on its own language's side" {
  pairing = pairing_of("vessel", "navire")
  expect Passage("vessel", "navire").has(pairing)
  expect not Passage("navire", "vessel").has(pairing)
  expect not Passage("vessel (navire)", "bateau").has(pairing)
}

expect spelling(term_of(" Main-d’œuvre  (Canada), inc.")) == "main-d'oeuvre (canada), inc."

// Words and numbers as a law would have them.
table Written       | text: Str {
  word              | "vessel"
  plural            | "vessels"
  possessive        | "owner's"
  possessive_of_s   | "witness's"
  plural_possessive | "workers'"
  elision           | "d'eau"
  elision_of_s      | "s'il"
  compound          | "by-law"
  bracketed         | "(canada)"
  abbreviation      | "no. 5"
  list              | "ships, boats"
  date              | "july 1, 1990"
  decimal           | "12.1"
  french_decimal    | "2,5"
  thousands         | "1,000,000"
}

type Wording = List<Written> where 1 <= it.size <= 6

test "a term is shown with its words and numbers as they're written" (wording: Wording) {
  written = wording.map(it => it.text).join(" ")
  expect spelling(term_of(written)) == written
}

expect spelling(term_of("workers' s'il")) == "workers' s'il"

fn can_be_sent_back(typed: Str) -> Bool {
  term = term_of(Phrase.of(typed) else return true)
  Phrase.of(spelling(term)) is some(shown) and term_of(shown) == term
}

test "a term that's shown can be sent back" (phrase: Phrase) { expect can_be_sent_back(phrase) }

test "so can one that grows or composes as it's folded" {
  expect can_be_sent_back("a/".repeat(each(1..=200)))
  expect can_be_sent_back("e\u{ad}\u{301}") and can_be_sent_back("=\u{338}")
  expect can_be_sent_back("œ\u{301}")
}

test "refolding a term that's up to date leaves it as it is" (phrase: Phrase) {
  pairing = pairing_of(phrase, phrase)
  expect refolded(pairing) == pairing
}

// How a text was folded before ´ was an apostrophe.
pub fn old_fold(text: Str) -> Text { fold(text.replace("´", "§")).replace("§", "´") }
