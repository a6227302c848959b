// What it means for a provision to contain a term.
//
// Texts and terms are both folded to words and punctuation marks with a space on each side, as in
// " cours d ' eau ". A text then contains a term, as whole words, just if it has the term or one of
// its forms as a substring.
import error
import json { Json }
import unicode
import ./bilingual { Bilingual, Language, LanguageName }

pub type Term = Text where it.size >= 3 and it[0] == ' ' and it[it.size - 1] == ' '

pub type Pairing = Bilingual<Term>

// A pairing in a bill's or a law's list of terms.
pub data Listed { pairing: Pairing, is_defined: Bool }

pub spec fn is_listed_in(listed: [Listed], pairing: Pairing) -> Bool {
  any item in listed { item.pairing == pairing }
}

pub spec fn is_defined_in(listed: [Listed], pairing: Pairing) -> Bool {
  any item in listed { item.pairing == pairing and item.is_defined }
}

// Another way to write a term, such as its plural.
pub data Form { language: Language, term: Term, wording: Term }

pub fn Form.is_of(self, language: Language, term: Term) -> Bool {
  @language == language and @term == term
}

// A table's key can't hold a Language, so this has its name.
pub type FormKey = (LanguageName, Term, Term)

// A form's row, which adds nothing to its key.
pub data Given {}

pub fn Form.key(self) -> FormKey { (@language.name, @term, @wording) }

pub fn form_at(key: FormKey) -> Form {
  Form {
    language: if key.0 == "english" { :english } else { :french },
    term: key.1,
    wording: key.2,
  }
}

// A term as someone typed it. The limit is on the folded form, so that its `spelling` meets it too.
pub type Phrase = Text
  where has_word(it) and fold(it).size <= 256, "must have a word, and at most about 250 bytes"

pub fn has_word(text: Str) -> Bool {
  text.chars.any(c => is_alphanumeric(plain_form(c)) and not unicode.is_default_ignorable(c))
}

pub fn term_of(phrase: Phrase) -> Term { fold(phrase) }

pub fn pairing_of(english: Phrase, french: Phrase) -> Pairing {
  Bilingual { english: term_of(english), french: term_of(french) }
}

// A listed pairing as clients send it. `defined` has no default, since leaving it out by
// mistake would let a conflict be published.
pub data TypedPairing is Json { english: Phrase, french: Phrase, defined: Bool }

pub fn TypedPairing.listed(self) -> Listed {
  Listed { pairing: pairing_of(@english, @french), is_defined: @defined }
}

// A form as clients send it.
pub data TypedForm is Json { language: Language, term: Phrase, form: Phrase }

pub fn TypedForm.checked(self) -> Form {
  (term, wording) = (term_of(@term), term_of(@form))
  if wording == term { fail error.bad_request("a form has to differ from its term") }
  Form { language: @language, term, wording }
}

// A term as it's shown, which folds to the same term again. Folding loses the spacing around marks,
// so this gives them the usual one.
pub fn spelling(term: Term) -> Text {
  parts = term.words().list()
  var text = ""
  for at, part in parts {
    if at > 0 and has_space_before(parts, at) { text.push(' ') }
    text.add(part)
  }

  text
}

// Each of the parts is a word or a mark.
fn has_space_before(parts: [Str], at: Size) -> Bool {
  (earlier, part) = (parts.get(at - 2) else "", parts[at])
  if part is "'" | "-" | ")" | "," | "." { return false }
  is_possessive_s = part == "s" and parts.get(at + 1) != "'"
  is_in_number = is_number(earlier) and is_number(part)
  match parts[at - 1] {
    "-" | "(" => false
    // It's "workers' union", but "s'il" and "boss's".
    "'" => earlier.ends_with("s") and earlier != "s" and not is_possessive_s
    "." => not is_in_number
    // It's "2,5" and "1,000", but "july 1, 1990".
    "," => not is_in_number or part.size > 3
    else => true
  }
}

fn is_number(part: Str) -> Bool { part != "" and part.bytes.all(byte => byte.is_digit()) }

// Both sides of a provision, folded.
pub data Passage { folded: Bilingual<Text> }

pub fn Passage.new(english: Str, french: Str) -> Passage {
  Passage { folded: Bilingual { english: fold(english), french: fold(french) } }
}

// One side of a provision, and the forms that it's read by.
pub spec data Side { language: Language, folded: Text, forms: List<Form> }

pub spec fn Passage.side(self, language: Language, forms: [Form]) -> Side {
  Side { language, folded: @folded.side(language), forms }
}

pub spec fn Side.contains(self, term: Term) -> Bool {
  opaque
  @folded.contains(term) or any form in @forms {
    form.is_of(@language, term) and @folded.contains(form.wording)
  }
}

pub spec fn Passage.contains(self, pairing: Pairing, forms: [Form]) -> Bool {
  @side(:english, forms).contains(pairing.english)
    and @side(:french, forms).contains(pairing.french)
}

// Folded texts are stored, so raise this when `fold` comes to match more texts with one another.
// `State.refold` then folds and counts everything again, except for forms. Version 0 had none, so
// it has to be taught to refold them before this is raised to 2.
pub const fold_version = 1

// What a pairing that an earlier `fold` made is today.
pub fn refolded(pairing: Pairing) -> Pairing {
  Bilingual { english: fold(pairing.english), french: fold(pairing.french) }
}

// Pairings that become the same are one, which is defined if any of them was.
pub fn refold_and_merge(listed: [Listed]) -> Map<Pairing, Bool> {
  claim every item in listed {
    if refolded(item.pairing) returns pairing {
      result.get(pairing) is some(is_defined) and (is_defined or not item.is_defined)
    }
  }

  var merged = Map<Pairing, Bool>()
  for done, item in listed {
    invariant every it in listed[..done] {
      if refolded(it.pairing) returns pairing {
        merged.get(pairing) is some(defines) and (defines or not it.is_defined)
      }
    }

    edit is_defined = merged.get_or_insert(refolded(item.pairing), false)
    if item.is_defined { is_defined = true }
  }

  merged
}

pub fn fold(text: Str) -> Text {
  var folded = " "
  for c in plain_letters(text).chars {
    if is_in_word(c) {
      folded.push_char(c)
    } else {
      end_word(edit folded)
      if not c.is_space() { folded.push_char(c) }
      end_word(edit folded)
    }
  }

  end_word(edit folded)
  folded
}

// Removes differences in how a text was typed. Accents are joined to their letters last, since the
// other steps can change which letter an accent follows.
fn plain_letters(text: Str) -> Text {
  var plain = ""
  for c in unicode.fold_full(unicode.nfd(text)).chars {
    if unicode.is_default_ignorable(c) { continue }  // such as a soft hyphen
    match c {
      'œ' => plain.add("oe")
      'æ' => plain.add("ae")
      else => plain.push_char(plain_form(c))
    }
  }

  unicode.nfc(plain)
}

fn end_word(edit folded: Text) {
  if not folded.ends_with(" ") { folded.push(' ') }
}

fn is_alphanumeric(c: Char) -> Bool { unicode.is_letter(c) or unicode.is_digit(c) }

fn is_in_word(c: Char) -> Bool {
  is_alphanumeric(c) or unicode.category(c) is :nonspacing_mark
}

// Whether a character starts at this byte, and is part of a word.
pub fn is_word_at(term: Term, at: Int) -> Bool {
  term.bytes.decode_char(at) is some((c, _)) and is_in_word(c)
}

// Word processors and keyboards swap apostrophes and hyphens for others that look the same.
fn plain_form(c: Char) -> Char {
  match c {
    '\u{2018}' | '\u{2019}' | '\u{2bc}' => '\''
    '\u{60}' | '\u{b4}' | '\u{201b}' | '\u{2032}' | '\u{ff07}' => '\''
    '\u{2010}'..='\u{2013}' | '\u{2212}' | '\u{ff0d}' => '-'
    else => c
  }
}
