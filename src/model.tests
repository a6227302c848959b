// Takes generated steps on the real State and on a plain model, and compares them after each one.
// The model shares no code with the service. It keeps no counts, and a text is a list of words.
import server/saved_state { Tx }
import ./bilingual { Bilingual, Language }
import ./bills { Bill, Listing, Provision, Team }
import ./state { State, clerk_role }
import ./statutes { Entry, Law }
import ./terms { Listed, pairing_of }

type Word = a | b | ab
type Words = List<Word> where it.size <= 3

// "a" and "b" are inside the term "a b", but not inside the word "ab". These are in sorted order.
type Term = a | a_b | ab | b

fn Term.words(self) -> List<Word> {
  match self {
    :a => [:a]
    :a_b => [:a, :b]
    :ab => [:ab]
    :b => [:b]
  }
}

// For each place where the text has it, the positions of those words.
fn Term.places_in(self, text: [Word]) -> List<Set<Int>> {
  var places = List<Set<Int>>()
  words = @words()
  for start in 0..text.size {
    if text[start..].first_items(words.size) != words { continue }
    places.push(Set.of(List.filled_by(words.size, at => start + at)))
  }

  places
}

fn Term.is_in(self, text: [Word]) -> Bool { not @places_in(text).is_empty() }

fn prose(words: [Word]) -> Text { words.map(word => word.name).join(" ") }

fn Term.text(self) -> Text { prose(@words()) }

// Both of these are (English, French).
type Pair = (Term, Term)
type Sides = (List<Word>, List<Word>)

fn paired(language: Language, term: Term, other: Term) -> Pair {
  if language == :english { (term, other) } else { (other, term) }
}

data Form { language: Language, term: Term, wording: Term }

fn Term.is_in_any_form(self, language: Language, text: [Word], forms: [Form]) -> Bool {
  @is_in(text)
    or forms.any(it => it.language == language and it.term == self and it.wording.is_in(text))
}

fn Term.uses(self, language: Language, text: [Word], forms: [Form]) -> List<Set<Int>> {
  own = forms.filter(it => it.language == language and it.term == self)
  @places_in(text) + own.flat_map(it => it.wording.places_in(text))
}

// Whether one of its uses isn't inside a use of another of the terms.
fn Term.is_used_outside(
  self,
  terms: [Term],
  language: Language,
  text: [Word],
  forms: [Form],
) -> Bool {
  others = terms.filter(it => it != self).flat_map(it => it.uses(language, text, forms))
  @uses(language, text, forms)
    .any(words => not others.any(longer => longer.has_all(words) and longer.size > words.size))
}

fn has_term_of(pairs: [Pair], form: Form) -> Bool {
  Term.all.any(other => pairs.has(paired(form.language, form.term, other)))
}

fn set_form(edit forms: List<Form>, form: Form, is_given: Bool) {
  forms.retain(other => other != form)
  if is_given { forms.push(form) }
}

data Flag {
  place: Int,
  language: Language,
  term: Term,
  found: List<Term>,
  expected: List<Term>,
  is_defined: Bool,
}

fn Flag.label(self) -> Text { "{@place} {@language.name} {@term.text()}" }

// A draft or a law. An erased provision has no words on either side.
data ModelBill {
  texts: List<Sides> = [([:a], [:a]), ([:a, :b], [:b])],
  listed: List<Pair> = [],
  defined: List<Pair> = [],
  forms: List<Form> = [],
  settled: List<Flag> = [],
  edits: Int = 0,
}

fn ModelBill.count(self, pair: Pair, forms: [Form]) -> Int {
  @texts.count(text => {
    pair.0.is_in_any_form(:english, text.0, forms) and pair.1.is_in_any_form(:french, text.1, forms)
  })
}

fn ModelBill.provisions(self) -> List<Provision> {
  var provisions = List<Provision>()
  for at, (english, french) in @texts {
    if english.is_empty() and french.is_empty() { continue }
    provisions.push(Provision {
      number: "{at + 1}",
      english: prose(english),
      french: prose(french),
    })
  }

  provisions
}

fn ModelBill.is_whole(self) -> Bool {
  @texts.any(text => not text.0.is_empty())
    and @texts.all(text => text.0.is_empty() == text.1.is_empty())
}

fn ModelBill.status(self, flag: Flag) -> Text {
  if @settled.has(flag) { "settled" } else if flag.is_defined { "blocking" } else { "advisory" }
}

fn ModelBill.write(edit self, place: Int, language: Language, words: List<Word>) {
  was = @texts[place - 1]
  now = if language == :english { (words, was.1) } else { (was.0, words) }
  if now == was { return }
  @settled.retain(flag => flag.place != place)
  @texts[place - 1] = now
  @edits += 1
}

fn ModelBill.list(edit self, pair: Pair, is_listed: Bool, is_defined: Bool) {
  if @listed.has(pair) != is_listed or @defined.has(pair) != is_defined { @edits += 1 }
  @listed.retain(other => other != pair)
  @defined.retain(other => other != pair)
  if is_listed { @listed.push(pair) }
  if is_defined { @defined.push(pair) }
}

data Model {
  laws: Map<Text, ModelBill> = Map(),
  public: List<Pair> = [],
  defined: List<Pair> = [],
  forms: List<Form> = [],
}

fn Model.add_law(edit self, id: Str, law: ModelBill) {
  forms = @forms + law.forms
  @public += law.listed.filter(pair => law.count(pair, forms) > 0)
  @defined += law.defined.filter(pair => law.count(pair, forms) > 0)
  for form in law.forms {
    if has_term_of(@public, form) { set_form(edit @forms, form, is_given: true) }
  }

  @laws[id] = law
}

fn Model.count(self, pair: Pair, own_forms: [Form]) -> Int {
  @laws.map((_, law) => law.count(pair, @forms + own_forms)).sum()
}

fn Model.is_public(self, pair: Pair) -> Bool { @public.has(pair) }

fn Model.is_defined(self, pair: Pair) -> Bool { @defined.has(pair) }

fn Model.defines(self, draft: ModelBill, language: Language, term: Term) -> Bool {
  Term.all.any(other => {
    pair = paired(language, term, other)
    draft.defined.has(pair) or @is_defined(pair)
  })
}

fn Model.guards(self, draft: ModelBill, language: Language, term: Term) -> Bool {
  other_language: Language = if language == :english { :french } else { :english }
  @defines(draft, language, term) or Term.all.any(other => {
    pair = paired(language, term, other)
    (@is_public(pair) or draft.listed.has(pair)) and @defines(draft, other_language, other)
  })
}

// Whether the term is guarded, or some way to write it has a guarded term inside it.
fn Model.reserves(self, draft: ModelBill, language: Language, term: Term) -> Bool {
  forms = @forms + draft.forms
  wordings = Term.all.filter(it => it == term or forms.has(Form { language, term, wording: it }))
  Term.all.filter(it => @guards(draft, language, it)).any(guarded => {
    guarded == term or wordings.any(longer => {
      guarded.uses(language, longer.words(), forms).any(words => words.size < longer.words().size)
    })
  })
}

fn Model.checks(self, draft: ModelBill, language: Language, term: Term, text: [Word]) -> Bool {
  (pairs, forms) = (@public + draft.listed, @forms + draft.forms)
  known = Term.all.filter(it => Term.all.any(other => pairs.has(paired(language, it, other))))
  term.is_used_outside(known, language, text, forms)
}

fn Model.flag(self, draft: ModelBill, place: Int, language: Language, term: Term) -> Flag? {
  (english, french) = draft.texts[place - 1]
  (own, other) = if language == :english { (english, french) } else { (french, english) }
  other_language: Language = if language == :english { :french } else { :english }
  forms = @forms + draft.forms
  if not @checks(draft, language, term, own) { return none }

  known = Term.all.filter(
    it => @is_public(paired(language, term, it)) or draft.listed.has(paired(language, term, it))
  )
  if known.is_empty() { return none }

  found = known.filter(it => it.is_used_outside(known, other_language, other, forms))
  by_law = known.filter(it => @is_defined(paired(language, term, it)))
  candidates = if by_law.is_empty() { known } else { by_law }
  var expected = known.filter(it => {
    count = @count(paired(language, term, it), draft.forms)
    is_customary = candidates.has(it)
      and (count > 0 or by_law.has(it))
      and candidates.all(rival => @count(paired(language, term, rival), draft.forms) <= count)
    is_customary or draft.defined.has(paired(language, term, it))
  })

  if expected.is_empty() { expected = known }
  if not found.is_empty() and Set.of(found + expected).size == 1 { return none }

  is_defined = @defines(draft, language, term)
    or (found + expected).any(it => @defines(draft, other_language, it))
  Flag { place, language, term, found, expected, is_defined }
}

fn Model.flags(self, draft: ModelBill) -> List<Flag> {
  [1, 2].flat_map(
    place => Language.all.flat_map(
      language => Term.all.filter_map(term => @flag(draft, place, language, term))
    )
  )
}

fn names(list: [Term]) -> Text { list.map(term => term.text()).join(",") }

fn Model.findings(self, draft: ModelBill) -> Set<Text> {
  Set.of(@flags(draft).map(it => {
    "{it.label()} {draft.status(it)} {names(it.found)} / {names(it.expected)}"
  }))
}

// Why publication is refused, or "" if it isn't.
fn Model.refusal(self, draft: ModelBill, edits_read: Int) -> Text {
  if edits_read != draft.edits { return "stale_revision" }
  if not draft.is_whole() { return "incomplete" }
  if @flags(draft).any(flag => draft.status(flag) == "blocking") {
    "unsettled_conflict"
  } else {
    ""
  }
}

// ## Both together

// Two drafts are open at all times, each at its own desk.
type Desk = Int where 0 <= it <= 1
type Place = Int where 1 <= it <= 2
type Use = unlisted | listed | defined

// A u8 picks one of the draft's listed pairings, forms, findings or settlements, or a public form.
// An imported law may have one of its terms in another wording, which it gives as a form.
type Step =
  | write(Desk, Place, Language, Words)
  | erase(Desk, Place)
  | pair(Desk, Pair, Bool)
  | unlist(Desk, u8)
  | give_own(Desk, Form)
  | withdraw_own(Desk, u8)
  | give_public(Form)
  | withdraw_public(u8)
  | settle(Desk, u8)
  | settle_all(Desk)
  | reopen(Desk, u8)
  | publish(Desk)
  | publish_as_last_read(Desk)
  | discard(Desk)
  | import_law(Pair, Use, (Language, Term)?)

fn pick<T: Copy>(items: [T], choice: u8) -> T? {
  if items.is_empty() { none } else { items[Int(choice) % items.size] }
}

// `edits_read` and `revision_read` are from the last time that the reviser tried to publish it.
data OpenBill { id: Text, draft: ModelBill, edits_read: Int = -1, revision_read: Int = 0 }

data Both {
  real: State = state.empty_state(),
  model: Model = Model {},
  desks: List<OpenBill> = [],
  ids_given: Int = 0,
  last_findings: Map<Text, Map<Text, (Text, Text)>> = Map(),  // by bill, just before publication
}

fn by(member: Str) -> Tx {
  saved_state.fake_tx(member, Moment.epoch(), role: if member == "clerk" { clerk_role } else { 0 })
}

fn Both.new() -> Both {
  var both = Both { desks: List.filled(2, OpenBill { id: "", draft: ModelBill {} }) }
  both.open_bill(0)
  both.open_bill(1)
  both
}

fn Both.new_id(edit self) -> Text {
  @ids_given += 1
  "{@ids_given}"
}

// A desk's next bill starts as a copy of its last one's text, with no terms or forms.
fn Both.open_bill(edit self, desk: Desk) {
  (id, texts) = (@new_id(), @desks[desk].draft.texts)
  team = Team { drafters: Bilingual { english: "english", french: "french" }, reviser: "reviser" }
  @real.open_bill(id, Bill { title: Bilingual { english: "Act", french: "Loi" }, team })
  @desks[desk] = OpenBill { id, draft: ModelBill { texts } }
  for at, text in texts {
    @write(desk, at + 1, :english, text.0)
    @write(desk, at + 1, :french, text.1)
  }
}

fn Both.write(edit self, desk: Desk, place: Int, language: Language, words: List<Word>) {
  _ = @real.write_side(by(language.name), @desks[desk].id, "{place}", language, prose(words))
  @desks[desk].draft.write(place, language, words)
}

fn real_pairing(pair: Pair) -> terms.Pairing { pairing_of(pair.0.text(), pair.1.text()) }

fn Use.listing(self) -> Listing? {
  if self == :unlisted { none } else { some(Listing { is_defined: self == :defined }) }
}

// A drafter tries first, and asks the reviser if they're refused.
fn Both.list(edit self, desk: Desk, pair: Pair, use: Use) {
  (id, was) = (@desks[desk].id, @desks[desk].draft)
  @desks[desk].draft.list(pair, is_listed: use != :unlisted, is_defined: use == :defined)
  is_revisers = @model.reserves(was, :english, pair.0) or @model.reserves(was, :french, pair.1)
  is_refused = is_revisers and @desks[desk].draft.edits != was.edits
  if is_refused {
    expect @real.set_listing(by("french"), id, real_pairing(pair), use.listing()) fails e
      and e.code == "not_your_part"
  }

  member = if is_refused { "reviser" } else { "french" }
  _ = @real.set_listing(by(member), id, real_pairing(pair), use.listing())
}

fn real_form(form: Form) -> terms.Form {
  typed = terms.TypedForm {
    language: form.language,
    term: form.term.text(),
    form: form.wording.text(),
  }

  typed.checked()
}

// Whether the form differs from its term. One that doesn't is refused as it's read.
fn is_readable(form: Form) -> Bool {
  if form.wording == form.term { expect real_form(form) fails e and e.status == 400 }
  form.wording != form.term
}

fn Both.set_own_form(edit self, desk: Desk, form: Form, is_given: Bool) {
  if not is_readable(form) { return }
  (id, was) = (@desks[desk].id, @desks[desk].draft)
  if is_given and not was.forms.has(form) and not has_term_of(@model.public + was.listed, form) {
    expect @real.set_own_form(by("reviser"), id, real_form(form), is_given) fails e
      and e.code == "unknown_term"
    return
  }

  _ = @real.set_own_form(by("reviser"), id, real_form(form), is_given)
  if was.forms.has(form) != is_given { @desks[desk].draft.edits += 1 }
  set_form(edit @desks[desk].draft.forms, form, is_given)
}

fn Both.set_public_form(edit self, form: Form, is_given: Bool) {
  if not is_readable(form) { return }
  if is_given and not has_term_of(@model.public, form) {
    expect @real.set_public_form(by("clerk"), real_form(form), is_given) fails e
      and e.code == "unknown_term"
    return
  }

  @real.set_public_form(by("clerk"), real_form(form), is_given)
  set_form(edit @model.forms, form, is_given)
}

fn Both.flags(self, desk: Desk) -> List<Flag> { @model.flags(@desks[desk].draft) }

fn Both.rule_on(edit self, desk: Desk, flag: Flag, is_settled: Bool) {
  id = @desks[desk].id
  finding_id = state.all_findings(@real, id)[flag.label()].0
  @desks[desk].draft.settled.retain(earlier => earlier.label() != flag.label())
  if is_settled {
    @real.settle(by("reviser"), id, finding_id, "Meant.")
    @desks[desk].draft.settled.push(flag)
  } else {
    @real.reopen(by("reviser"), id, finding_id)
  }
}

fn Both.import_law(edit self, pair: Pair, use: Use, reworded: (Language, Term)?) {
  var law = ModelBill { texts: [(pair.0.words(), pair.1.words())] }
  law.list(pair, is_listed: use != :unlisted, is_defined: use == :defined)
  if reworded is some((language, wording)) {
    form = Form { language, term: if language == :english { pair.0 } else { pair.1 }, wording }
    law.write(1, language, wording.words())
    if is_readable(form) { law.forms.push(form) }
  }

  id = @new_id()
  if law.forms.any(form => not has_term_of(@model.public + law.listed, form)) {
    expect import_real(edit @real, id, law) fails e and e.code == "unknown_term"
    return
  }

  import_real(edit @real, id, law)
  @model.add_law(id, law)
}

fn import_real(edit real: State, id: Str, law: ModelBill) {
  title = Bilingual<bills.Title> { english: "Act", french: "Loi" }
  real.import_law(
    by("clerk"),
    id,
    Law { title, citation: "c. {id}", added_at: Moment.epoch() },
    law.provisions(),
    law.listed.map(it => Listed { pairing: real_pairing(it), is_defined: law.defined.has(it) }),
    law.forms.map(real_form),
  )
}

fn Both.read(edit self, desk: Desk) {
  edit open = @desks[desk]
  open.edits_read = open.draft.edits
  open.revision_read = state.revision_of(@real, open.id)
}

fn Both.publish(edit self, desk: Desk) {
  OpenBill { id, draft, edits_read, revision_read } = @desks[desk]
  refusal = @model.refusal(draft, edits_read)
  if refusal != "" {
    expect @real.publish(by("reviser"), id, revision_read) fails e and e.code == refusal
    return @read(desk)
  }

  @last_findings[id] = state.all_findings(@real, id)
  @real.publish(by("reviser"), id, revision_read)
  @model.add_law(id, draft)
  @open_bill(desk)
}

fn Both.take_step(edit self, step: Step) {
  match step {
    :write(desk, place, language, words) => @write(desk, place, language, words)
    :erase(desk, place) => for language in Language.all { @write(desk, place, language, []) }
    :pair(desk, pair, is_defined) => @list(desk, pair, if is_defined { :defined } else { :listed })
    :unlist(desk, choice) =>
      @list(desk, pick(@desks[desk].draft.listed, choice) else return, :unlisted)
    :give_own(desk, form) => @set_own_form(desk, form, is_given: true)
    :withdraw_own(desk, choice) =>
      @set_own_form(desk, pick(@desks[desk].draft.forms, choice) else return, is_given: false)
    :give_public(form) => @set_public_form(form, is_given: true)
    :withdraw_public(choice) =>
      @set_public_form(pick(@model.forms, choice) else return, is_given: false)
    :settle(desk, choice) =>
      @rule_on(desk, pick(@flags(desk), choice) else return, is_settled: true)
    :settle_all(desk) => for flag in @flags(desk) { @rule_on(desk, flag, is_settled: true) }
    :reopen(desk, choice) =>
      @rule_on(desk, pick(@flags(desk), choice) else return, is_settled: false)
    :publish(desk) => {
      @read(desk)
      @publish(desk)
    }
    :publish_as_last_read(desk) => @publish(desk)
    :discard(desk) => {
      @real.discard(by("clerk"), @desks[desk].id)
      @open_bill(desk)
    }
    :import_law(pair, use, reworded) => @import_law(pair, use, reworded)
  }
}

fn Both.expect_agreement(self) {
  for open in @desks {
    findings = state.all_findings(@real, open.id).map((label, finding) => "{label} {finding.1}")
    expect Set.of(findings) == @model.findings(open.draft)
  }

  for id, before in @last_findings {
    now = state.all_findings(@real, id)
    expect now.entry_list() == before.entry_list()
    expect not now.any((_, finding) => finding.1.starts_with("blocking"))
  }

  expect Set.of(@real.book.all_forms()) == Set.of(@model.forms.map(real_form))
  expect @real.book.laws.size() == @model.laws.size
  for id, law in @model.laws {
    expect @real.book.provisions.all().under(id).map(row => row.value().provision)
      == law.provisions()
  }

  for english in Term.all {
    for french in Term.all {
      pair = (english, french)
      entry = Entry { count: @model.count(pair, []), is_defined: @model.is_defined(pair) }
      expect @real.book.entries.get(real_pairing(pair))
        == if @model.is_public(pair) { some(entry) } else { none }
    }
  }
}

fn play(steps: [Step]) {
  var both = Both()
  for step in steps {
    both.take_step(step)
    both.expect_agreement()
  }
}

type Steps = List<Step> where it.size <= 40

test "findings, refusals, laws, forms and counts agree with a plain model" (steps: Steps) {
  play(steps)
}

// ## A harm that the model would share if its rule were wrong

test "nothing that a drafter does to a list removes or changes a blocking finding" (steps: Steps) {
  var both = Both()
  for step in steps { both.take_step(step) }
  for open in both.desks {
    for english in Term.all {
      for french in Term.all {
        for use in Use.all {
          expect_still_blocked(both.real, open.id, (english, french), use)
        }
      }
    }
  }
}

fn expect_still_blocked(before: State, id: Str, pair: Pair, use: Use) {
  for drafter in ["english", "french"] {
    var after = copy before
    _ = after.set_listing(by(drafter), id, real_pairing(pair), use.listing()) catch refusal {
      expect refusal.code == "not_your_part"
    }

    now = state.all_findings(after, id)
    for label, finding in state.all_findings(before, id) {
      if finding.1.starts_with("blocking") { expect now.get(label) == finding }
    }
  }
}
