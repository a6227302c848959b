// The published laws and their concordance. Anyone may read these tables, and only `add_law`,
// `set_form` and `refold` change them. This module can't see a draft.
import server/store
import ./bilingual { Bilingual, Language }
import ./bills { Provision, Title }
import ./tally { Tally }
import ./terms {
  Form, FormKey, Given, Listed, Pairing, Passage, Term, fold, form_at, is_defined_in, is_listed_in,
  refold_and_merge, refolded,
}

// A law has a citation if it was published elsewhere and imported.
pub data Law { title: Bilingual<Title>, citation: Title?, added_at: Moment }

pub data LawIndexes { citation: store.Index<Text> }

// The index isn't unique, or a store that already has a law twice wouldn't open. `State.rules`
// keeps out any new repeat.
pub LawIndexes is store.Indexes<Text, Law> {
  fn add_keys(edit self, _id: Text, law: Law) {
    if law.citation is some(citation) { @citation.add(fold(citation)) }
  }
}

pub data Published { provision: Provision, passage: Passage }

fn Published.new(provision: Provision) -> Published {
  claim result.provision == provision and result.is_folded()

  Published { provision, passage: Passage(provision.english, provision.french) }
}

// What's counted is the folded form of the provision that the public reads.
pub spec fn Published.is_folded(self) -> Bool {
  if Passage(@provision.english, @provision.french) returns passage { @passage == passage }
}

// What the concordance knows of a pairing.
pub data Entry { count: Int, is_defined: Bool = false }

pub data EntryIndexes { english: store.Index<Text>, french: store.Index<Text> }

pub EntryIndexes is store.Indexes<Pairing, Entry> {
  fn add_keys(edit self, pairing: Pairing, _entry: Entry) {
    @english.add(pairing.english)
    @french.add(pairing.french)
  }
}

pub type Entries = store.Table<Pairing, Entry, store.InMemory, EntryIndexes>

pub type StatuteBook {
  pub readonly laws: store.Table<Text, Law, store.InMemory, LawIndexes> = store.Table(),
  // by law and position
  pub readonly provisions: store.Table<(Text, Int), Published> = store.Table(),
  pub readonly entries: Entries = store.Table(),
  pub readonly forms: store.Table<FormKey, Given> = store.Table(),
}

pub StatuteBook is store.Tables

pub fn StatuteBook.new() -> StatuteBook {
  claim result.has_true_counts() and result.has_true_passages() and result.has_no_stray_text()

  StatuteBook {}
}

// How many laws have this one's citation, however it was typed.
pub fn StatuteBook.count_cited_like(self, law: Law) -> Int {
  citation = law.citation else return 0
  @laws.count_by(it => it.citation, fold(citation))
}

// The concordance's pairings that have this term.
pub fn StatuteBook.pairings_of(self, language: Language, term: Term) -> List<Listed> {
  claim every pairing: Pairing {
    is_listed_in(result, pairing) == (pairing.side(language) == term and @entries.has(pairing))
      and is_defined_in(result, pairing) == (pairing.side(language) == term and @defines(pairing))
  }

  match language {
    :english => as_listed(@entries.all_with_key(it => it.english, term).to_list())
    :french => as_listed(@entries.all_with_key(it => it.french, term).to_list())
  }
}

fn as_listed(rows: [(Pairing, Entry)]) -> List<Listed> {
  rows.map(((pairing, entry)) => Listed { pairing, is_defined: entry.is_defined })
}

pub spec fn StatuteBook.knows(self, language: Language, term: Term) -> Bool {
  any pairing: Pairing { @entries.has(pairing) and pairing.side(language) == term }
}

pub fn StatuteBook.has_term(self, language: Language, term: Term) -> Bool {
  claim result == @knows(language, term)

  match language {
    :english => @entries.count_by(it => it.english, term) > 0
    :french => @entries.count_by(it => it.french, term) > 0
  }
}

pub spec fn StatuteBook.public_forms(self) -> [Form] {
  claim every form: Form { result.has(form) == (@forms.row(form.key()) is not none) }

  @forms.entries().map(row => form_at(row.0))
}

pub fn StatuteBook.all_forms(self) -> List<Form> {
  claim result == @public_forms()

  @forms.all().to_list().map(row => form_at(row.0))
}

pub fn StatuteBook.forms_of(self, language: Language, term: Term) -> List<Form> {
  @forms.all().under((language.name, term)).keys().map(form_at)
}

// The concordance's pairings whose counts could change if these forms were public too.
pub fn StatuteBook.pairings_affected_by(self, forms: [Form]) -> List<Pairing> {
  claim every pairing in result { @entries.has(pairing) }
  claim every pairing: Pairing {
    if @entries.has(pairing) and not result.has(pairing) {
      every form in forms {
        @forms.has(form.key()) or pairing.side(form.language) != form.term
      }
    }
  }

  terms = Set.of(forms.filter(it => not @forms.has(it.key())).map(it => (it.language, it.term)))
  prove every form in forms {
    @forms.has(form.key()) or terms.has((form.language, form.term))
  }

  var affected = List<Pairing>()
  for (language, term) in terms {
    invariant every pairing: Pairing {
      every done in terms {
        if not _rest.has(done) and @entries.has(pairing) and pairing.side(done.0) == done.1 {
          affected.has(pairing)
        }
      }
    }

    affected += @pairings_of(language, term).map(it => it.pairing)
  }

  affected
}

pub spec fn StatuteBook.has_true_counts(self) -> Bool {
  every pairing: Pairing {
    if @entries.row(pairing) is some(entry) { entry.count == @true_count(pairing, @public_forms()) }
  }
}

pub spec fn StatuteBook.true_count(self, pairing: Pairing, forms: [Form]) -> Int {
  @provisions.sum(row => Int(row.passage.contains(pairing, forms)))
}

// Only the forms of a pairing's own terms bear on its count.
pub proof fn counts_alike(book: StatuteBook, pairing: Pairing, forms: [Form], others: [Form]) {
  require every form: Form {
    if pairing.side(form.language) == form.term { forms.has(form) == others.has(form) }
  }

  claim book.true_count(pairing, forms) == book.true_count(pairing, others)

  prove every passage: Passage {
    passage.contains(pairing, forms) == passage.contains(pairing, others)
  }

  sum_same(
    book.provisions.contents().entry_list(),
    item => Int(item.value.passage.contains(pairing, forms)),
    item => Int(item.value.passage.contains(pairing, others)),
  )
}

pub spec fn StatuteBook.has_true_passages(self) -> Bool {
  every key: (Text, Int) {
    if @provisions.row(key) is some(row) { row.is_folded() }
  }
}

pub spec fn StatuteBook.has_no_stray_text(self) -> Bool {
  every key: (Text, Int) {
    if @provisions.row(key) is not none { @laws.row(key.0) is not none }
  }
}

pub spec fn StatuteBook.defines(self, pairing: Pairing) -> Bool {
  @entries.row(pairing)?.is_defined == true
}

// Whether one of that law's provisions contains both terms.
pub spec fn StatuteBook.uses(self, law: Str, pairing: Pairing, forms: [Form]) -> Bool {
  any position: Int {
    @provisions.row((law, position)) is some(row) and row.passage.contains(pairing, forms)
  }
}

// That law is new, and every provision that was here is as it was.
pub spec fn StatuteBook.has_added_law(self, id: Str, earlier: StatuteBook) -> Bool {
  not earlier.laws.has(id)
    and @laws.has(id)
    and @laws.size() > earlier.laws.size()
    and every key: (Text, Int) {
      @provisions.row(key) == earlier.provisions.row(key)
        or (key.0 == id and earlier.provisions.row(key) is none)
    }
}

// Just those of the forms whose terms are now in the concordance have become public.
pub spec fn StatuteBook.has_gained_forms(self, forms: [Form], earlier: StatuteBook) -> Bool {
  every key: FormKey {
    form = form_at(key)
    @forms.has(key)
      == (earlier.forms.has(key) or (forms.has(form) and @knows(form.language, form.term)))
  }
}

proof fn knows_alike(book: StatuteBook, other: StatuteBook) {
  require every pairing: Pairing { book.entries.has(pairing) == other.entries.has(pairing) }

  claim every language: Language {
    every term: Term { book.knows(language, term) == other.knows(language, term) }
  }
}

// Returns the listed pairings that one of the law's provisions contains. The others are left out.
// Its own forms count toward that, and those of the concordance's terms then become public.
pub fn StatuteBook.add_law(
  edit self,
  id: Str,
  take law: Law,
  provisions: [Provision],
  listed: [Listed],
  own_forms: [Form],
) -> Set<Pairing> {
  claim if (old self).has_true_counts() { @has_true_counts() }
  claim if (old self).has_true_passages() { @has_true_passages() }
  claim if (old self).has_no_stray_text() { @has_no_stray_text() }

  claim @has_added_law(id, old self)
  claim @laws.row(id) == some(old law) and @laws.differs_only_at(old @laws, id)
  claim if (old self).has_no_stray_text() {
    every position: Int {
      @provisions.row((id, position))?.provision == provisions.get(position)
    }
  }

  // The concordance gains just the pairings and definitions that the law both lists and contains.
  claim every pairing: Pairing {
    @entries.has(pairing) == ((old @entries).has(pairing) or result.has(pairing))
  }

  claim every pairing: Pairing {
    @defines(pairing)
      == ((old self).defines(pairing) or (result.has(pairing) and is_defined_in(listed, pairing)))
  }

  claim if (old self).has_no_stray_text() {
    every pairing: Pairing {
      result.has(pairing)
        == (is_listed_in(listed, pairing)
          and @uses(id, pairing, (old self).public_forms() + own_forms))
    }
  }

  claim @has_gained_forms(own_forms, old self)

  rows = provisions.map(provision => Published(provision))

  in_use = pairings_used(listed.map(item => item.pairing), @all_forms() + own_forms, rows)
  @recount(in_use.keys().filter(pairing => not @entries.has(pairing)))
  for item in listed {
    if item.is_defined and in_use.has(item.pairing) { @define(item.pairing) }
  }

  @add_forms(own_forms)
  spec with_forms = self
  @add_provisions(id, rows)
  @laws.insert(id, law)
  proof knows_alike(self, with_forms)
  prove every position, row in rows { @provisions.row((id, position)) == some(row) }
  in_use
}

fn pairings_used(pairings: [Pairing], forms: [Form], rows: [Published]) -> Set<Pairing> {
  claim every pairing: Pairing {
    result.has(pairing)
      == (pairings.has(pairing) and any row in rows { row.passage.contains(pairing, forms) })
  }

  var tally = Tally(pairings, forms)
  for done, row in rows {
    invariant every pairing in pairings {
      tally.count(pairing) >= 0
        and (tally.count(pairing) > 0)
          == any it in rows[..done] { it.passage.contains(pairing, forms) }
    }

    tally.add(row.passage)
  }

  Set.of(pairings.filter(pairing => tally.count(pairing) > 0))
}

fn StatuteBook.add_forms(edit self, own_forms: [Form]) {
  claim if (old self).has_true_counts() { @has_true_counts() }
  claim @has_gained_forms(own_forms, old self)
  claim every pairing: Pairing {
    @entries.row(pairing)?.is_defined == (old @entries).row(pairing)?.is_defined
  }

  forms = own_forms.filter(form => @has_term(form.language, form.term))
  prove every form: Form {
    forms.has(form) == (own_forms.has(form) and @knows(form.language, form.term))
  }

  affected = @pairings_affected_by(forms)
  for form in forms { @forms.put(form.key(), Given {}) }
  prove every key: FormKey {
    @forms.has(key) == ((old @forms).has(key) or forms.has(form_at(key)))
  }

  @recount(affected)
  proof knows_alike(self, old self)
  prove every pairing: Pairing {
    if @entries.has(pairing) and not affected.has(pairing) {
      @true_count(pairing, @public_forms()) == @true_count(pairing, (old self).public_forms())
    }
  } by {
    counts_alike(self, pairing, @public_forms(), (old self).public_forms())
  }
}

// Gives a form or withdraws it.
pub fn StatuteBook.set_form(edit self, form: Form, is_given: Bool) {
  claim if (old self).has_true_counts() { @has_true_counts() }
  claim @forms.has(form.key()) == is_given and @forms.differs_only_at(old @forms, form.key())
  claim every pairing: Pairing {
    @entries.row(pairing)?.is_defined == (old @entries).row(pairing)?.is_defined
  }

  if is_given { @forms.put(form.key(), Given {}) } else { @forms.remove(form.key()) }
  @recount(@pairings_of(form.language, form.term).map(it => it.pairing))
  prove every pairing: Pairing {
    if pairing.side(form.language) != form.term {
      @true_count(pairing, @public_forms()) == @true_count(pairing, (old self).public_forms())
    }
  } by {
    counts_alike(self, pairing, @public_forms(), (old self).public_forms())
  }
}

// A pairing that's new is added with its count in the earlier laws, though none of them listed it.
fn StatuteBook.recount(edit self, pairings: [Pairing]) {
  claim every pairing: Pairing {
    @entries.row(pairing)
      == if pairings.has(pairing) {
        some(Entry {
          count: @true_count(pairing, @public_forms()),
          is_defined: (old self).defines(pairing),
        })
      } else {
        (old @entries).row(pairing)
      }
  }

  tally = @count_all(pairings, @all_forms())
  for pairing in pairings {
    is_defined = @entries.get(pairing)?.is_defined == true
    @entries.put(pairing, Entry { count: tally.count(pairing), is_defined })
  }
}

// Reads every published provision.
pub fn StatuteBook.count_all(self, pairings: [Pairing], forms: [Form]) -> Tally {
  claim every pairing: Pairing {
    if pairings.has(pairing) { result.count(pairing) == @true_count(pairing, forms) }
  }

  var tally = Tally(pairings, forms)
  if pairings.is_empty() { return tally }
  spec var left = @provisions.contents()
  for row in @provisions.all() {
    invariant every key: (Text, Int) { identical(left.get(key), _rest.rows_left().get(key)) }
    invariant every pairing: Pairing {
      if pairings.has(pairing) {
        tally.count(pairing)
            + left.entry_list().sum(item => Int(item.value.passage.contains(pairing, forms)))
          == @true_count(pairing, forms)
      }
    }

    tally.add(row.value().passage)
    spec left = left.without(row.key())
  }

  prove left.is_empty()
  tally
}

fn StatuteBook.define(edit self, pairing: Pairing) {
  claim if (old self).has_true_counts() { @has_true_counts() }
  claim every other: Pairing {
    @entries.has(other) == (old @entries).has(other)
      and @defines(other)
        == ((old self).defines(other) or (other == pairing and @entries.has(pairing)))
  }

  _ = @entries.update(pairing, entry => { entry.is_defined = true })
}

fn StatuteBook.add_provisions(edit self, law: Str, rows: [Published]) {
  claim if (old self).has_true_counts() { @has_true_counts() }
  claim every key: (Text, Int) {
    @provisions.row(key)
      == if key.0 == law and 0 <= key.1 < rows.size {
        some(rows[key.1])
      } else {
        (old @provisions).row(key)
      }
  }

  claim every position in 0..rows.size { (old @provisions).row((law, position)) is none }
  claim every pairing: Pairing {
    @entries.row(pairing)?.is_defined == (old @entries).row(pairing)?.is_defined
  }

  var added = Tally(@entries.all().keys(), @all_forms())
  for position, row in rows {
    invariant every pairing: Pairing {
      if @entries.has(pairing) {
        @true_count(pairing, @public_forms())
          == (old self).true_count(pairing, @public_forms()) + added.count(pairing)
      }
    }

    @provisions.insert((law, position), row)
    added.add(row.passage)
  }

  add_counts(edit @entries, added)
}

fn add_counts(edit entries: Entries, added: Tally) {
  claim every pairing: Pairing {
    if (old entries).row(pairing) is some(was) {
      entries.row(pairing) is some(now) and now.count == was.count + added.count(pairing)
    }
  }

  claim every pairing: Pairing {
    entries.row(pairing)?.is_defined == (old entries).row(pairing)?.is_defined
  }

  pairings = entries.all().keys()
  for done, pairing in pairings {
    invariant every it: Pairing {
      if (old entries).row(it) is some(was) {
        entries.row(it) is some(now)
          and now.count == was.count + if pairings[..done].has(it) { added.count(it) } else { 0 }
      }
    }

    if added.count(pairing) == 0 { continue }
    _ = entries.update(pairing, entry => { entry.count += added.count(pairing) })
  }
}

// ## After `fold` has changed

// `lists` has each published bill's list of terms, since its law may now contain more of them.
pub fn StatuteBook.refold(edit self, lists: [(Text, List<Listed>)]) {
  claim @has_true_counts() and @has_true_passages()
  claim every key: (Text, Int) {
    @provisions.row(key)?.provision == (old @provisions).row(key)?.provision
  }

  // No pairing or definition is lost.
  claim every pairing: Pairing {
    if refolded(pairing) returns today {
      if (old @entries).row(pairing) is some(was) {
        @entries.row(today) is some(now) and (now.is_defined or not was.is_defined)
      }
    }
  }

  @refold_passages()

  public =
    as_listed(@entries.all().to_list()) + lists.flat_map(((law, listed)) => @used_by(law, listed))
  prove every pairing: Pairing {
    if @entries.row(pairing) is some(was) {
      public.has(Listed { pairing, is_defined: was.is_defined })
    }
  }

  @replace_entries(refold_and_merge(public))
}

// Those of the listed pairings that the law contains, once they're refolded. It had no forms.
fn StatuteBook.used_by(self, law: Str, listed: [Listed]) -> List<Listed> {
  rows = @provisions.all().under(law).values()
  in_use = pairings_used(listed.map(item => refolded(item.pairing)), [], rows)
  listed.filter(item => in_use.has(refolded(item.pairing)))
}

fn StatuteBook.refold_passages(edit self) {
  claim @has_true_passages()
  claim every key: (Text, Int) {
    @provisions.row(key)?.provision == (old @provisions).row(key)?.provision
  }

  keys = @provisions.all().keys()
  for done, key in keys {
    invariant every i in 0..done { @provisions.row(keys[i]) is some(it) and it.is_folded() }

    stored = @provisions.get(key) else panic("the key was just listed")
    row = Published(stored.provision)
    if row != stored { @provisions.put(key, row) }
  }
}

// `public` says whether each pairing is defined. Only the rows that change are written.
fn StatuteBook.replace_entries(edit self, public: Map<Pairing, Bool>) {
  claim @has_true_counts()
  claim every pairing: Pairing { @entries.row(pairing)?.is_defined == public.get(pairing) }

  for pairing in @entries.all().keys() {
    if not public.has(pairing) { @entries.remove(pairing) }
  }

  tally = @count_all(public.keys(), @all_forms())
  for pairing, is_defined in public {
    entry = Entry { count: tally.count(pairing), is_defined }
    if @entries.get(pairing) != entry { @entries.put(pairing, entry) }
  }
}
