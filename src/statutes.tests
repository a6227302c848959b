import ./terms { pairing_of }

fn enact(edit book: StatuteBook, texts: [(Text, Text)], listed: [Listed]) {
  law = Law {
    title: Bilingual { english: "Act", french: "Loi" },
    citation: none,
    added_at: Moment.epoch(),
  }

  provisions = texts.map(((english, french)) => Provision { number: "1", english, french })
  _ = book.add_law("{book.laws.size()}", law, provisions, listed, [])
}

fn vessel(is_defined: Bool = false) -> Listed {
  Listed { pairing: pairing_of("vessel", "navire"), is_defined }
}

test "a provision counts once, however often it has the terms" {
  var book = StatuteBook()
  enact(
    edit book,
    [("vessel to vessel", "navire à navire"), ("vessel", "bateau"), ("ship", "navire")],
    [vessel(), vessel()],
  )
  expect book.entries.get(vessel().pairing)?.count == 1
}

test "a pairing is counted in earlier and later laws that don't list it" {
  var book = StatuteBook()
  enact(edit book, [("vessel", "navire")], [])
  enact(edit book, [("vessel", "navire")], [vessel()])
  enact(edit book, [("vessel", "navire")], [])
  expect book.entries.get(vessel().pairing)?.count == 3
}

test "a pairing that a law lists and never uses isn't published" {
  var book = StatuteBook()
  enact(edit book, [("vessel", "bateau")], [vessel(is_defined: true)])
  expect book.entries.size() == 0
}

test "a definition stays, whichever law made it" {
  var book = StatuteBook()
  is_first = each(true, false)
  enact(edit book, [("vessel", "navire")], [vessel(is_first)])
  enact(edit book, [("vessel", "navire")], [vessel(not is_first)])
  expect book.entries.get(vessel().pairing) == Entry { count: 2, is_defined: true }
}

test "a count follows its terms' forms, in earlier and later laws" {
  var book = StatuteBook()
  plural = Form { language: :english, term: " vessel ", wording: " vessels " }
  enact(edit book, [("vessel, vessels", "navire"), ("vessels", "navire")], [vessel(true)])
  book.set_form(plural, is_given: true)
  expect book.entries.get(vessel().pairing) == Entry { count: 2, is_defined: true }
  enact(edit book, [("vessels", "navire"), ("vessel", "navires")], [])
  expect book.entries.get(vessel().pairing) == Entry { count: 3, is_defined: true }
  book.set_form(plural, is_given: false)
  expect book.entries.get(vessel().pairing) == Entry { count: 1, is_defined: true }
}

// ## For other modules' tests, which can't edit these tables

pub fn book_with(take entries: Entries) -> StatuteBook { StatuteBook { entries } }

pub fn set_entry(edit book: StatuteBook, pairing: Pairing, entry: Entry?) {
  match entry {
    some(row) => book.entries.put(pairing, row)
    none => book.entries.remove(pairing)
  }
}

pub fn drop_provision(edit book: StatuteBook, law: Str) { book.provisions.remove((law, 0)) }

pub fn repeat_provision(edit book: StatuteBook, law: Str) {
  book.provisions.insert((law, 1), book.provisions.get((law, 0)) else panic("there's no such law"))
}

// Stores a law as `terms.old_fold` had it.
pub fn add_old_law(
  edit book: StatuteBook,
  id: Str,
  law: Law,
  provision: Provision,
  listed: [Listed],
) {
  folded = Bilingual {
    english: terms.old_fold(provision.english),
    french: terms.old_fold(provision.french),
  }

  row = Published { provision, passage: Passage { folded } }
  book.add_provisions(id, [row])
  book.laws.insert(id, law)
  for item in listed.filter(
    it => folded.english.contains(it.pairing.english) and folded.french.contains(it.pairing.french)
  ) {
    if not book.entries.has(item.pairing) { book.recount([item.pairing]) }
    if item.is_defined { book.define(item.pairing) }
  }
}
