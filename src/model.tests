// Takes generated steps on the real State and on a plain model, and compares them after each one.
// The model shares no code with the service. It keeps no counts, and a text is a list of words.
import server/saved_state { Tx }
import ./bilingual { Bilingual, Language }
import ./bills { Bill, Listing, Provision, Team }
import ./state { State }
import ./terms { Listed, pairing_of }

type Word = a | b | c
type Words = List<Word> where 1 <= it.size <= 2
type Place = Int where 1 <= it <= 2

type Step =
  | write(Place, Language, Words)
  | pair(Word, Word, Bool)
  | settle(Place, Language, Word)
  | settle_all
  | publish
  | import_law(Word, Word, Bool)

type Steps = List<Step> where it.size <= 40

// Pairs of words or of texts are (English, French).
data ModelBill {
  texts: List<(List<Word>, List<Word>)> = [([:a], [:a]), ([:b], [:b])],
  listed: List<(Word, Word)> = [],
  defined: List<(Word, Word)> = [],
}

data Flag {
  place: Int,
  language: Language,
  word: Word,
  found: List<Word>,
  expected: List<Word>,
  is_defined: Bool,
}

data Model { laws: List<ModelBill> = [], draft: ModelBill = ModelBill {}, settled: List<Flag> = [] }

fn ModelBill.count(self, pair: (Word, Word)) -> Int {
  @texts.count(text => text.0.has(pair.0) and text.1.has(pair.1))
}

fn Model.count(self, pair: (Word, Word)) -> Int { @laws.sum(law => law.count(pair)) }

fn Model.is_public(self, pair: (Word, Word)) -> Bool {
  @laws.any(law => law.listed.has(pair) and law.count(pair) > 0)
}

fn paired(is_english: Bool, word: Word, other: Word) -> (Word, Word) {
  if is_english { (word, other) } else { (other, word) }
}

fn Model.defines(self, is_english: Bool, word: Word) -> Bool {
  Word.all.any(other => {
    pair = paired(is_english, word, other)
    @draft.defined.has(pair) or @laws.any(law => law.defined.has(pair) and law.count(pair) > 0)
  })
}

fn Model.flag(self, place: Int, language: Language, word: Word) -> Flag? {
  is_english = language == :english
  (english, french) = @draft.texts[place - 1]
  known = Word.all.filter(
    it => @is_public(paired(is_english, word, it))
      or @draft.listed.has(paired(is_english, word, it))
  )
  if known.is_empty() or not (if is_english { english } else { french }).has(word) { return none }

  found = known.filter(it => if is_english { french.has(it) } else { english.has(it) })
  var expected = known.filter(it => {
    count = @count(paired(is_english, word, it))
    is_customary =
      count > 0 and known.all(rival => @count(paired(is_english, word, rival)) <= count)
    is_customary or @draft.defined.has(paired(is_english, word, it))
  })

  if expected.is_empty() { expected = known }
  if not found.is_empty() and Set.of(found + expected).size == 1 { return none }

  is_defined =
    @defines(is_english, word) or (found + expected).any(it => @defines(not is_english, it))
  Flag { place, language, word, found, expected, is_defined }
}

fn Model.flags(self) -> List<Flag> {
  [1, 2].flat_map(
    place => Language.all.flat_map(
      language => Word.all.filter_map(word => @flag(place, language, word))
    )
  )
}

fn Model.status(self, flag: Flag) -> Text {
  if @settled.has(flag) { "settled" } else if flag.is_defined { "blocking" } else { "advisory" }
}

fn Flag.label(self) -> Text { "{@place} {@language.name} {@word.name}" }

fn names(words: [Word]) -> Text { words.map(word => word.name).join(",") }

fn Model.findings(self) -> Set<Text> {
  Set.of(@flags().map(it => "{it.label()} {@status(it)} {names(it.found)} / {names(it.expected)}"))
}

// ## Both together

data Both {
  real: State = state.empty_state(),
  model: Model = Model {},
  bills_opened: Int = 0,
  last_findings: Map<Text, Map<Text, (Text, Text)>> = Map(),  // by bill, just before publication
}

fn by(member: Str) -> Tx { saved_state.fake_tx(member, Moment.epoch()) }

fn Both.bill_id(self) -> Text { "bill {@bills_opened}" }

// The next bill starts as a copy of the last one's text, with no terms listed.
fn Both.open_bill(edit self) {
  @bills_opened += 1
  team = Team { drafters: Bilingual { english: "english", french: "french" }, reviser: "reviser" }
  @real.open_bill(@bill_id(), Bill { title: Bilingual { english: "Act", french: "Loi" }, team })
  @model.draft = ModelBill { texts: @model.draft.texts }
  @model.settled = []
  for at, text in copy @model.draft.texts {
    @write(at + 1, :english, text.0)
    @write(at + 1, :french, text.1)
  }
}

fn Both.write(edit self, place: Int, language: Language, words: List<Word>) {
  prose = words.map(word => word.name).join(" ")
  _ = @real.write_side(by(language.name), @bill_id(), "{place}", language, prose)

  was = @model.draft.texts[place - 1]
  now = if language == :english { (words, was.1) } else { (was.0, words) }
  if now != was { @model.settled.retain(flag => flag.place != place) }
  @model.draft.texts[place - 1] = now
}

fn Both.settle(edit self, flag: Flag) {
  finding_id = state.all_findings(@real, @bill_id())[flag.label()].0
  @real.settle(by("reviser"), @bill_id(), finding_id, "Meant.")
  @model.settled.retain(earlier => earlier.label() != flag.label())
  @model.settled.push(flag)
}

fn Both.import_law(edit self, pair: (Word, Word), is_listed: Bool) {
  listed: List<(Word, Word)> = if is_listed { [pair] } else { [] }
  state.add_earlier_law(
    edit @real,
    Provision { number: "1", english: pair.0.name, french: pair.1.name },
    listed.map(it => Listed { pairing: pairing_of(it.0.name, it.1.name), is_defined: false }),
  )

  @model.laws.push(ModelBill { texts: [([pair.0], [pair.1])], listed })
}

fn Both.take_step(edit self, step: Step) {
  id = @bill_id()
  match step {
    :write(place, language, words) => @write(place, language, words)
    :pair(english, french, is_defined) => {
      _ = @real.set_listing(by("reviser"), id, pairing_of(english.name, french.name), Listing {
        is_defined,
      })

      @model.draft.listed.push((english, french))
      @model.draft.defined.retain(pair => pair != (english, french))
      if is_defined { @model.draft.defined.push((english, french)) }
    }
    :settle(place, language, word) => if @model.flag(place, language, word) is some(flag) {
      @settle(flag)
    }
    :settle_all => for flag in @model.flags() { @settle(flag) }
    :import_law(english, french, is_listed) => @import_law((english, french), is_listed)
    :publish => {
      revision = state.revision_of(@real, id)
      if @model.flags().any(flag => @model.status(flag) == "blocking") {
        expect @real.publish(by("reviser"), id, revision) fails e and e.code == "unsettled_conflict"
        return
      }

      @last_findings[id] = state.all_findings(@real, id)
      @real.publish(by("reviser"), id, revision)
      @model.laws.push(@model.draft)
      @open_bill()
    }
  }
}

test "findings, refusals and counts agree with a plain model" (steps: Steps) {
  var both = Both {}
  both.open_bill()
  for step in steps {
    both.take_step(step)
    Both { real, model, bills_opened: _, last_findings } = both
    expect Set.of(
      state.all_findings(real, both.bill_id()).map((label, finding) => "{label} {finding.1}")
    ) == model.findings()

    for id, before in last_findings {
      now = state.all_findings(real, id)
      expect now.entry_list() == before.entry_list()
      expect not now.any((_, finding) => finding.1.starts_with("blocking"))
    }

    for english in Word.all {
      for french in Word.all {
        entry = real.book.entries.get(pairing_of(english.name, french.name))
        pair = (english, french)
        expect entry?.count == if model.is_public(pair) { some(model.count(pair)) } else { none }
      }
    }
  }
}
