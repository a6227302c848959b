// What a bill is made of.
import error
import json { Json }
import unicode
import ./bilingual { Bilingual }
import ./review { Conflict }
import ./terms { Form, Listed, has_word }

// A bill is reviewed and published in one change to the store, which other writers wait for.
const max_provisions = 5_000
const max_text_bytes = 4_000_000
const max_pairings = 2_000
const max_forms = 4_000

pub fn check_size(provisions: Int, text_bytes: Int) {
  if provisions > max_provisions or text_bytes > max_text_bytes {
    fail error.conflict(
      "the limit is {max_provisions} provisions and {max_text_bytes} bytes of text",
      code: "too_large",
    )
  }
}

pub fn check_term_count(pairings: Int) {
  if pairings > max_pairings {
    fail error.conflict("the limit is {max_pairings} pairings", code: "too_large")
  }
}

pub fn check_form_count(forms: Int) {
  if forms > max_forms {
    fail error.conflict("the limit is {max_forms} forms", code: "too_large")
  }
}

pub type Title = Text
  where it.size <= 1_000 and not unicode.trim(it).is_empty(), "must have 1 to 1,000 bytes"

// A title or a citation as it comes in. `Title` itself can't ask this, or a store that already has
// an invisible one wouldn't open.
pub type VisibleTitle = Title where it.chars.any(is_visible), "can't be blank"

fn is_visible(c: Char) -> Bool {
  not (c.is_space() or unicode.is_default_ignorable(c) or unicode.category(c) is :control)
}

pub fn as_stored(title: Bilingual<VisibleTitle>) -> Bilingual<Title> {
  Bilingual { english: title.english, french: title.french }
}

// The ids of the members who work on a bill.
pub data Team { drafters: Bilingual<Text>, reviser: Text }

// Nobody has two parts at once.
pub fn Team.is_three_people(self) -> Bool {
  @drafters.english != @drafters.french
    and @reviser != @drafters.english
    and @reviser != @drafters.french
}

pub fn Team.has_drafter(self, member: Str) -> Bool {
  member == @drafters.english or member == @drafters.french
}

pub fn Team.may_rewrite(self, member: Str, was: Bilingual<Prose>, now: Bilingual<Prose>) -> Bool {
  (was.english == now.english or member == @drafters.english)
    and (was.french == now.french or member == @drafters.french)
}

// `revision` goes up with each change to what would be published.
pub data Bill { title: Bilingual<Title>, team: Team, revision: Int = 1, text_bytes: Int = 0 }

// A provision's number, such as 12, or 12.1 for one that was inserted after 12.
pub type Number = Text where is_number(it), "must be a number such as 12 or 12.1"

// Each number has one spelling, so there's no 012 or 12.10.
fn is_number(text: Str) -> Bool {
  (whole, decimals) = text.cut('.')
  if decimals is some(digits) and (not is_digits(digits) or digits.ends_with("0")) { return false }
  is_digits(whole) and not whole.starts_with("0")
}

fn is_digits(text: Str) -> Bool {
  1 <= text.size <= 5 and text.bytes.all(byte => byte.is_digit())
}

// Sorts numbers as decimals, as statutes do, so that 12.11 comes between 12.1 and 12.2.
pub fn reading_order(number: Number) -> (Int, Text) { (number.find_or_end('.'), number) }

// One side of a provision.
pub type Prose = Text where it.size <= 20_000, "must have at most 20,000 bytes"

pub data Provision is Json { number: Number, english: Prose, french: Prose }

// Whether there's something to publish, and all of it is in both languages.
pub fn is_whole(provisions: [Provision]) -> Bool {
  not provisions.is_empty() and provisions.all(it => has_word(it.english) and has_word(it.french))
}

pub type Reason = Text
  where it.size <= 2_000 and has_word(it), "must have a word, and at most 2,000 bytes"

// A reviser's ruling that a conflict may stand.
pub data Settlement { conflict: Conflict, reason: Reason, reviser: Text, at: Moment }

// A provision while it's being drafted. A side that hasn't been written is empty.
pub data Clause {
  text: Bilingual<Prose> = Bilingual { english: "", french: "" },
  edited_after: Int = 0,  // the bill's revision just before the text last changed
  settlements: List<Settlement> = [],
}

// Also drops the settlement of an earlier conflict over the same term.
pub fn Clause.unsettle(edit self, conflict: Conflict) {
  @settlements.retain(
    it => it.conflict.language != conflict.language or it.conflict.term != conflict.term
  )
}

pub fn Clause.is_empty(self) -> Bool { @text.english.is_empty() and @text.french.is_empty() }

// What a bill's list of terms says about a pairing.
pub data Listing { is_defined: Bool }

// A bill with all its rows. The clauses are in reading order.
pub data Draft {
  bill: Bill,
  clauses: List<(Number, Clause)>,
  listed: List<Listed>,
  forms: List<Form>,
}

pub fn Draft.provisions(self) -> List<Provision> {
  @clauses.map(((number, clause)) => Provision {
    number,
    english: clause.text.english,
    french: clause.text.french,
  })
}
