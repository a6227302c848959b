import server/store
import ./statutes { Entries, Entry }
import ./terms { pairing_of, spelling }

// Only a law's pairing has a count.
data Known { english: Text, french: Text, count: Int? = none, is_defined: Bool = false }

fn law(english: Str, french: Str, count: Int, is_defined: Bool = false) -> Known {
  Known { english, french, count, is_defined }
}

fn bill(english: Str, french: Str, is_defined: Bool = false) -> Known {
  Known { english, french, is_defined }
}

fn conflicts(known: [Known], english: Str, french: Str) -> List<Conflict> {
  var published: Entries = store.Table(), listed = List<Listed>()
  for it in known {
    pairing = pairing_of(it.english, it.french)
    if it.count is some(count) {
      published.put(pairing, Entry { count, is_defined: it.is_defined })
    } else {
      listed.push(Listed { pairing, is_defined: it.is_defined })
    }
  }

  Review(statutes.book_with(published), listed, []).conflicts(Passage(english, french))
}

fn names(list: [Term]) -> Text { list.map(spelling).join(",") }

// Each conflict as "term: found / expected", with a ! if it's over a defined term. It also expects
// the same conflicts with the languages swapped.
fn flagged(known: [Known], english: Str, french: Str) -> Text {
  found = conflicts(known, english, french)
  swapped = conflicts(
    known.map(it => Known { ..it, english: it.french, french: it.english }),
    french,
    english,
  )
  expect swapped.size == found.size
  expect swapped.all(it => found.has(Conflict { ..it, language: it.language.other() }))

  found
    .map(it => {
      mark = if it.is_over_defined_term { "!" } else { "" }
      "{spelling(it.term)}: {names(it.found)} / {names(it.expected)}{mark}"
    })
    .join("; ")
}

test "a term that acquires a second counterpart is flagged where it does" {
  known = [law("ship", "navire", 3), bill("ship", "bateau")]
  expect flagged(known, "a ship", "un navire") == ""
  expect flagged(known, "a ship", "un bateau") == "ship: bateau / navire"
  expect flagged(known, "a ship", "navire ou bateau") == "ship: bateau,navire / navire"
}

test "two terms that share a counterpart are flagged" {
  known = [law("ship", "navire", 3), bill("boat", "navire")]
  expect flagged(known, "a boat", "un navire") == "navire: boat / ship"
}

test "a counterpart that nobody listed is flagged as a missing one" {
  known = [law("ship", "navire", 1, is_defined: true)]
  expect flagged(known, "a ship", "un bateau") == "ship:  / navire!"
  expect flagged(known, "a boat", "un navire") == "navire:  / ship!"
  expect flagged(known, "a boat", "un bateau") == ""
}

test "the counts decide what's customary, and a tie decides nothing" {
  expect flagged([law("ship", "navire", 2), law("ship", "bateau", 1)], "ship", "navire") == ""
  expect flagged([law("ship", "navire", 2), law("ship", "bateau", 3)], "ship", "navire")
    == "ship: navire / bateau"
  expect flagged([law("ship", "navire", 2), law("ship", "bateau", 2)], "ship", "navire")
    == "ship: navire / bateau,navire"
}

test "among the pairings that laws define the counts decide, even at 0, and no other has a say" {
  count = each(0, 1)
  known = [law("ship", "navire", 9), law("ship", "nef", count, is_defined: true)]
  expect flagged(known, "ship", "nef") == ""
  expect flagged(known, "ship", "navire") == "ship: navire / nef!"
  expect flagged(known + [law("ship", "bateau", count, is_defined: true)], "ship", "nef")
    == "ship: nef / bateau,nef!"
  expect flagged(known + [law("ship", "bateau", 2, is_defined: true)], "ship", "nef")
    == "ship: nef / bateau!"
}

test "a new term's definition decides between the bill's own pairings" {
  expect flagged([bill("ship", "navire"), bill("ship", "bateau")], "ship", "navire")
    == "ship: navire / bateau,navire"

  known = [bill("ship", "navire", is_defined: true), bill("ship", "bateau")]
  expect flagged(known, "ship", "navire") == ""
  expect flagged(known, "ship", "bateau") == "ship: bateau / navire!"
}

test "a definition that goes against custom is flagged whichever is followed" {
  known = [law("ship", "navire", 9), bill("ship", "bateau", is_defined: true)]
  expect flagged(known, "ship", "bateau") == "ship: bateau / bateau,navire!"
  expect flagged(known, "ship", "navire") == "ship: navire / bateau,navire!"
}

test "a conflict is over a defined term if one of its counterparts is defined" {
  known = [law("ship", "navire", 1, is_defined: true), bill("boat", "navire")]
  expect flagged(known, "boat", "canot") == "boat:  / navire!"
}

// ## One counterpart is never read as two

test "a counterpart is left out only if each of its uses is inside another of the same term" {
  known = [
    law("x", "b", 3),
    law("x", "a b", 1),
    law("x", "b c", 1),
    law("y", "b", 1),
    law("y", "d b", 2),
  ]
  expect flagged(known, "x", "a b, b c") == "x: a b,b c / b"
  expect flagged(known, "x y", "d b") == ""
  expect flagged(known, "x y", "a b, d b") == "x: a b,b / b; y: b,d b / d b"
}

// So few of these make counterparts that overlap, or are inside one another.
type Word = a | b
type Words = List<Word> where 1 <= it.size <= 3

fn prose(words: [Word]) -> Text { words.map(word => word.name).join(" ") }

test "a side that's just one counterpart is read as that one, and passes if a law defines only it" (
  written: Words,
  rivals: List<(Words, u8)>,
) {
  counterpart = prose(written)
  others = rivals.map(((words, count)) => law("x", prose(words), Int(count)))
  expect flagged(others + [law("x", counterpart, 1, is_defined: true)], "x", counterpart) == ""

  known = others + [law("x", counterpart, 1), law("x", "z", 1, is_defined: true)]
  expect flagged(known, "x", counterpart) == "x: {counterpart} / z!"
}
