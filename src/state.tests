// These tests break each rule in `State.rules` on purpose. The routes never do, so nothing else
// would notice if a rule were weakened or removed.

const first: (Text, Number) = ("bill", "1")

fn as_member(member: Str) -> Tx {
  saved_state.fake_tx(member, Moment.epoch(), role: if member == "clerk" { clerk_role } else { 0 })
}

// A bill with one provision, whose team is "en", "fr" and "rev".
fn drafted() -> State {
  var state = State {}
  team = Team { drafters: Bilingual { english: "en", french: "fr" }, reviser: "rev" }
  state.open_bill("bill", Bill { title: Bilingual { english: "Act", french: "Loi" }, team })
  _ = state.write_side(as_member("en"), "bill", "1", :english, "A vessel.")
  _ = state.write_side(as_member("fr"), "bill", "1", :french, "Un navire.")
  state
}

// The name of the rule that the edit breaks, or "" if it's allowed.
fn broken_rule<E>(before: State, member: Str, make_edit: fn(edit State) fails E) -> Text {
  var after = copy before, tx = as_member(member)
  make_edit(edit after)
  saved_state.run_rules(before, after, edit tx)
  if tx.broken_rule is some(rule) { "{rule}" } else { "" }
}

fn raise_revision(edit state: State) {
  _ = state.bills.update("bill", bill => { bill.revision += 1 })
}

test "a drafter can't become the reviser" {
  expect broken_rule(drafted(), "en", state => {
    _ = state.bills.update("bill", bill => { bill.team.reviser = "en" })
  }) == "only the clerk opens, assigns or discards a bill"
}

test "only a language's drafter changes its text" {
  for member in ["en", "fr", "rev", ""] {
    broken = broken_rule(drafted(), member, state => {
      _ = state.clauses.update(first, clause => { clause.text.french = "Un bateau." })
      raise_revision(edit state)
    })

    rule = "only a language's drafter writes that version"
    expect broken == if member == "fr" { "" } else { rule }
    expect broken_rule(drafted(), member, state => state.clauses.remove(first)) == rule
  }
}

test "only a language's drafter changes its title" {
  (drafter, language) = each(("en", Language.english), ("fr", Language.french))
  for member in ["en", "fr", "rev", ""] {
    broken = broken_rule(drafted(), member, state => {
      _ = state.bills.update("bill", bill => bill.title.set(language, "New"))
      raise_revision(edit state)
    })

    expect broken
      == if member == drafter { "" } else { "only a language's drafter changes that title" }
  }
}

test "a title, a provision or a list of terms can't change under the same revision" {
  rule = "an edit raises the bill's revision"
  expect broken_rule(drafted(), "fr", state => {
    _ = state.bills.update("bill", bill => { bill.title.french = "Code" })
  }) == rule

  expect broken_rule(drafted(), "fr", state => {
    _ = state.clauses.update(first, clause => { clause.text.french = "Un bateau." })
  }) == rule

  expect broken_rule(drafted(), "fr", state => {
    state.term_lists.put(("bill", terms.pairing_of("ship", "nef")), Listing { is_defined: false })
  }) == rule

  expect broken_rule(
    drafted(),
    "rev",
    state => state.form_lists.put(own_key("bill", vessels), Given {}),
  ) == rule

  expect broken_rule(drafted(), "fr", state => {
    _ = state.bills.update("bill", bill => { bill.revision -= 1 })
  }) == rule
}

test "a bill that's full refuses more text, and can still be cut" {
  var state = drafted()
  longest = Prose("a".repeat(20_000))
  for number in 2..=200 {
    _ = state.write_side(as_member("en"), "bill", "{number}", :english, longest)
  }

  expect state.write_side(as_member("fr"), "bill", "2", :french, longest) fails e
    and e.status == 409
  _ = state.write_side(as_member("en"), "bill", "3", :english, "")
  _ = state.write_side(as_member("fr"), "bill", "2", :french, longest)
}

test "a drafter can't withdraw a definition" {
  var state = drafted()
  pairing = terms.pairing_of("vessel", "navire")
  _ = state.set_listing(as_member("en"), "bill", pairing, Listing { is_defined: true })
  for member in ["rev", "en"] {
    broken = broken_rule(state, member, after => {
      after.term_lists.remove(("bill", pairing))
      raise_revision(edit after)
    })

    expect broken
      == if member == "rev" { "" } else { "only the reviser changes a guarded term's pairings" }
  }
}

test "a drafter can't list, change or unlist a guarded term's pairing" {
  var state = drafted()
  (vessel, boat) = (terms.pairing_of("vessel", "navire"), terms.pairing_of("boat", "navire"))
  _ = state.set_listing(as_member("en"), "bill", boat, Listing { is_defined: false })
  _ = state.set_listing(as_member("en"), "bill", vessel, Listing { is_defined: true })
  (member, step) = (each("rev", "en", ""), each(0..3))
  broken = broken_rule(state, member, after => {
    match step {
      0 => after.term_lists.put(("bill", terms.pairing_of("boat", "le")), Listing {
        is_defined: false,
      })
      1 => after.term_lists.put(("bill", boat), Listing { is_defined: true })
      else => after.term_lists.remove(("bill", boat))
    }

    raise_revision(edit after)
  })

  expect broken
    == if member == "rev" { "" } else { "only the reviser changes a guarded term's pairings" }
}

fn add_settlement(edit state: State) {
  conflict = Conflict {
    language: :english,
    term: " vessel ",
    found: [],
    expected: [" bateau "],
    is_over_defined_term: true,
  }

  settlement = Settlement { conflict, reason: "Fine.", reviser: "rev", at: Moment.epoch() }
  _ = state.clauses.update(first, clause => clause.settlements.push(settlement))
}

test "a drafter can't settle a finding" {
  expect broken_rule(drafted(), "rev", add_settlement) == ""
  expect broken_rule(drafted(), "en", add_settlement) == "only the reviser settles a finding"
}

test "a settlement can't outlast an edit" {
  var state = drafted()
  add_settlement(edit state)
  (member, language) = each(("en", Language.english), ("fr", Language.french))
  broken = broken_rule(state, member, after => {
    _ = after.clauses.update(first, clause => clause.text.set(language, "New."))
    raise_revision(edit after)
  })

  expect broken == "an edit reopens the provision's findings"
}

fn force_publication(edit state: State) {
  law = Law {
    title: Bilingual { english: "Act", french: "Loi" },
    citation: none,
    added_at: Moment.epoch(),
  }

  _ = state.book.add_law("bill", law, [], [], [])
  state.records.insert("bill", Frozen.of(Record()))
}

test "no route can publish a blocked bill, or do so without its reviser" {
  var state = drafted()
  rule = "only its reviser publishes a bill, once nothing blocks it"
  expect broken_rule(state, "rev", force_publication) == ""
  expect broken_rule(state, "en", force_publication) == rule

  pairing = terms.pairing_of("vessel", "bâtiment")
  _ = state.set_listing(as_member("en"), "bill", pairing, Listing { is_defined: true })
  expect broken_rule(state, "rev", force_publication) == rule
}

test "a published law can't lose or gain a provision" {
  var state = drafted()
  state.publish(as_member("rev"), "bill", 3)
  rule = "a published law never changes"
  expect broken_rule(state, "rev", after => statutes.drop_provision(edit after.book, "bill"))
    == rule
  expect broken_rule(state, "rev", after => statutes.repeat_provision(edit after.book, "bill"))
    == rule
}

test "the concordance can't lose a pairing or a definition, or change without a law" {
  var state = drafted()
  pairing = terms.pairing_of("vessel", "navire")
  _ = state.set_listing(as_member("en"), "bill", pairing, Listing { is_defined: true })
  var earlier = copy state
  statutes.set_entry(edit earlier.book, pairing, statutes.Entry { count: 0, is_defined: true })

  rule = "the concordance only grows, and only with a new law"
  expect broken_rule(earlier, "rev", after => after.publish(as_member("rev"), "bill", 4)) == ""
  for entry in [none, some(statutes.Entry { count: 1, is_defined: false })] {
    expect broken_rule(earlier, "rev", after => {
      after.publish(as_member("rev"), "bill", 4)
      statutes.set_entry(edit after.book, pairing, entry)
    }) == rule
  }

  expect broken_rule(state, "rev", after => {
    statutes.set_entry(edit after.book, pairing, statutes.Entry { count: 0 })
  }) == rule
}

test "a published bill's record and settlements can't be left out, changed or removed" {
  var state = drafted()
  rule = "a published bill keeps its findings"
  expect broken_rule(state, "rev", after => {
    force_publication(edit after)
    after.records.remove("bill")
  }) == rule

  pairing = terms.pairing_of("vessel", "bâtiment")
  _ = state.set_listing(as_member("en"), "bill", pairing, Listing { is_defined: false })
  state.publish(as_member("rev"), "bill", 4)
  expect broken_rule(state, "rev", after => after.records.remove("bill")) == rule
  expect broken_rule(state, "rev", after => after.records.put("bill", Frozen.of(Record()))) == rule
  expect broken_rule(state, "rev", add_settlement) == rule
}

test "a bill that was published before records were kept lists just its settlements" {
  var state = drafted()
  pairing = terms.pairing_of("ship", "navire")
  _ = state.set_listing(as_member("en"), "bill", pairing, Listing { is_defined: false })
  add_settlement(edit state)
  state.publish(as_member("rev"), "bill", 4)
  expect all_findings(state, "bill").keys() == ["1 french navire"]

  // The id is spelled out, since a change to `id_of` would change published bills' findings.
  state.records.remove("bill")
  expect all_findings(state, "bill")
    == Map.of_pairs([("1 english vessel", ("1-473a195320aff0f5", "settled  / bateau"))])
}

// ## Forms

const vessels = Form { language: :english, term: " vessel ", wording: " vessels " }

// A law has made vessel/navire public.
fn with_public_pairing() -> State {
  var state = drafted()
  listed = Listed { pairing: terms.pairing_of("vessel", "navire"), is_defined: false }
  provisions = [Provision { number: "1", english: "A vessel.", french: "Un navire." }]
  state.import_law(as_member("clerk"), "law", cited_law("c. 1"), provisions, [listed], [])
  state
}

test "only the clerk gives or withdraws a public form" {
  (member, is_given) = (each("clerk", "rev", ""), each(true, false))
  var state = with_public_pairing()
  state.book.set_form(vessels, not is_given)
  expect broken_rule(state, member, after => after.book.set_form(vessels, is_given))
    == if member == "clerk" { "" } else { "only the clerk or a new law changes the public forms" }
}

test "publishing a bill may add a public form, but can't withdraw one" {
  is_given = each(true, false)
  var state = with_public_pairing()
  state.book.set_form(vessels, not is_given)
  expect broken_rule(state, "rev", after => {
    after.publish(as_member("rev"), "bill", 3)
    after.book.set_form(vessels, is_given)
  }) == if is_given { "" } else { "only the clerk or a new law changes the public forms" }
}

test "only the reviser gives or withdraws a bill's form" {
  (member, is_given) = (each("rev", "en", "clerk"), each(true, false))
  var state = with_public_pairing()
  _ = state.set_own_form(as_member("rev"), "bill", vessels, not is_given)
  expect broken_rule(state, member, after => {
    _ = after.set_own_form(as_member("rev"), "bill", vessels, is_given)
  }) == if member == "rev" { "" } else { "only the reviser changes a bill's forms" }
}

test "a bill has at most 4,000 forms, which go when it's discarded" {
  var state = with_public_pairing()
  for n in 1..=4_000 {
    _ = state.set_own_form(
      as_member("rev"),
      "bill",
      Form { ..vessels, wording: " v{n} " },
      is_given: true,
    )
  }

  _ = state.set_own_form(
    as_member("rev"),
    "bill",
    Form { ..vessels, wording: " v1 " },
    is_given: true,
  )
  expect state.set_own_form(as_member("rev"), "bill", vessels, is_given: true) fails e
    and e.code == "too_large"
  state.discard(as_member("clerk"), "bill")
  expect state.form_lists.size() == 0
}

test "a private term can't have a public form" {
  expect broken_rule(drafted(), "clerk", after => after.book.set_form(vessels, is_given: true))
    == "a public form's term is in the concordance"
}

test "a count changes only with a law or a form, and a form adds no pairing or definition" {
  (has_new_form, french, is_defined) =
    each((false, "navire", false), (true, "navire", true), (true, "nef", false))
  expect broken_rule(with_public_pairing(), "clerk", after => {
    after.book.set_form(vessels, is_given: has_new_form)
    entry = statutes.Entry { count: 2, is_defined }
    statutes.set_entry(edit after.book, terms.pairing_of("vessel", terms.Phrase(french)), entry)
  }) == "the concordance only grows, and only with a new law"
}

// ## Citations

// These are different laws, though some differ only in an accent or in where a mark falls.
table Chapter | text: Str {
  plain       | "e-1.12"
  accented    | "é-1.12"
  moved_dot   | "e-11.2"
  no_dot      | "e-112"
}

table Gap  | text: Str {
  space    | " "
  no_gap   | ""
  double   | "  "
  no_break | "\u{a0}"
  narrow   | "\u{202f}"
  newline  | "\n"
  hidden   | " \u{200b}"
}

table Hyphen | text: Str {
  ascii      | "-"
  no_break   | "\u{2011}"
  dash       | "\u{2013}"
  minus      | "\u{2212}"
  full_width | "\u{ff0d}"
}

data Typing { gap: Gap, hyphen: Hyphen, is_upper_case: Bool }

fn Typing.cite(self, chapter: Chapter) -> Title {
  citation = "1990, c. {chapter.text} ".replace(" ", @gap.text).replace("-", @hyphen.text)
  if @is_upper_case { citation.upper_ascii() } else { citation }
}

fn cited_law(citation: Title) -> Law {
  Law { title: Bilingual { english: "Act", french: "Loi" }, citation, added_at: Moment.epoch() }
}

test "each law is imported just once, however it's cited" (imports: List<(Chapter, Typing)>) {
  clerk = saved_state.fake_tx("clerk", Moment.epoch(), role: clerk_role)
  provisions = [Provision { number: "1", english: "A vessel.", french: "Un navire." }]
  var state = State {}, imported = Set<Chapter>()
  for at, (chapter, typing) in imports {
    law = cited_law(typing.cite(chapter))
    if imported.has(chapter) {
      expect state.import_law(clerk, "{at}", law, provisions, [], []) fails e
        and e.code == "already_imported"
    } else {
      state.import_law(clerk, "{at}", law, provisions, [], [])
      imported.add(chapter)
    }

    expect state.book.provisions.size() == imported.size
  }
}

test "no route can repeat a citation, and an old repeat stops no other law" {
  var state = drafted()
  _ = state.book.add_law("first", cited_law("c. 1"), [], [], [])
  expect broken_rule(state, "rev", after => {
    _ = after.book.add_law("again", cited_law("C.1"), [], [], [])
  }) == "a citation is imported once"

  _ = state.book.add_law("again", cited_law("C.1"), [], [], [])
  expect broken_rule(state, "rev", after => after.publish(as_member("rev"), "bill", 3)) == ""
}

// ## Refolding

table Spelling | text: Str {
  straight     | "a'b"
  look_alike   | "a´b"
  other_word   | "c"
}

type Sides = (Spelling, Spelling)
type OldList = List<(Sides, Bool)> where it.size <= 4
data OldBill { text: Sides, list: OldList, is_published: Bool }
type OldBills = List<OldBill> where it.size <= 5

fn OldBill.provision(self) -> Provision {
  Provision { number: "1", english: @text.0.text, french: @text.1.text }
}

// Each pairing once, which is defined if any of the list's items defines it.
fn OldBill.listed(self, fold: fn(Str) -> Text) -> List<Listed> {
  var defined = Map<Pairing, Bool>()
  for ((english, french), is_defined) in @list {
    pairing: Pairing = Bilingual { english: fold(english.text), french: fold(french.text) }
    defined[pairing] = is_defined or defined.get(pairing) == true
  }

  defined.map((pairing, is_defined) => Listed { pairing, is_defined }).sorted_by(it => it.pairing)
}

fn old_state(old_bills: [OldBill]) -> State {
  var state = State {}
  for at, bill in old_bills {
    (id, listed) = ("{at}", bill.listed(terms.old_fold))
    state.open_bill(id, error.found(drafted().bills.get("bill")))
    for it in listed {
      state.term_lists.put((id, it.pairing), Listing { is_defined: it.is_defined })
    }

    if bill.is_published {
      statutes.add_old_law(edit state.book, id, cited_law(id), bill.provision(), listed)
    }
  }

  state
}

test "refolded data is what today's version would have saved" (old_bills: OldBills) {
  before = old_state(old_bills)
  expect broken_rule(before, "", state => state.refold()) == ""
  var after = copy before, fresh = StatuteBook()
  after.refold()
  for at, bill in old_bills {
    (id, was, now) = ("{at}", bill.listed(terms.old_fold), bill.listed(terms.fold))
    if bill.is_published {
      _ = fresh.add_law(id, cited_law(id), [bill.provision()], now, [])
    }

    is_changed = now != was and not bill.is_published
    expect after.listed_by(id) == if is_changed { now } else { was }
    expect revision_of(after, id) == revision_of(before, id) + Int(is_changed)
  }

  expect after.book.entries.all().to_list() == fresh.entries.all().to_list()
  expect after.book.provisions.all().to_list() == fresh.provisions.all().to_list()
}

test "a definition that a look-alike hid in its own law becomes public" {
  list: OldList = [((:other_word, :straight), true), ((:straight, :straight), true)]
  var state = old_state([OldBill { text: (:other_word, :look_alike), list, is_published: true }])
  expect state.book.entries.size() == 0
  state.refold()
  expect state.book.entries.all().to_list()
    == [(terms.pairing_of("c", "a'b"), statutes.Entry { count: 1, is_defined: true })]
}

test "a request can't pass itself off as refolding" {
  var state = drafted()
  state.refold()
  step = each(-1, 1)
  expect broken_rule(state, "en", after => { after.fold_version += step })
    == "only older data is refolded"
}

// ## For model.tests, which has no signed-in caller

pub fn empty_state() -> State { State {} }

pub fn revision_of(state: State, id: Str) -> Int { error.found(state.bills.get(id)).revision }

// Each finding's id and its "status found / expected", under a label such as "1 english vessel".
pub fn all_findings(state: State, id: Str) -> Map<Text, (Text, Text)> {
  draft = state.gather(id, error.found(state.bills.get(id)))
  var all = Map<Text, (Text, Text)>()
  for (number, clause) in draft.clauses {
    for conflict in state.source(id).conflicts_at(number, clause) {
      label = "{number} {conflict.language.name} {terms.spelling(conflict.term)}"
      status = findings.status_of(clause, conflict).name
      found = conflict.found.map(terms.spelling).join(",")
      expected = conflict.expected.map(terms.spelling).join(",")
      all[label] = (findings.id_of(number, clause, conflict), "{status} {found} / {expected}")
    }
  }

  all
}
