// The routes for published laws and their concordance. Anyone may read them.
import error
import json { Json }
import server/http { Anyone, Created, Reply, Request, Response, Staff }
import server/store
import server/verbs { Verbs }
import ./bilingual { Bilingual, Language }
import ./bills { Provision, Title, VisibleTitle }
import ./paging { PageSize, Paging }
import ./state { database, heavy_work }
import ./statutes { Entry, Law, StatuteBook }
import ./terms { Pairing, Phrase, Term, TypedForm, TypedPairing, pairing_of, spelling, term_of }
import ./vocabulary { Vocabulary }

pub fn add_routes(edit router: http.Router<Text>) {
  router.read("GET /laws", list_laws)
  router.read("GET /laws/:id", show_law)
  router.read("GET /concordance", list_pairings)
  router.read("GET /concordance/contexts", list_contexts)
  router.with(
    http.Options { ..heavy_work, max_body: 32 << 20 },
    // allow(mass-assignment): the clerk gives the whole text of the law
    group => group.write("POST /laws", import_law),
  )
}

pub data LawHeading { id: Text, title: Bilingual<Title>, citation: Title?, added_at: Moment }
pub LawHeading is Json

pub fn heading(book: StatuteBook, id: Str) -> LawHeading {
  law = error.found(book.laws.get(id))
  LawHeading { id, title: law.title, citation: law.citation, added_at: law.added_at }
}

data EarlierLaw is Json {
  citation: VisibleTitle,
  title: Bilingual<VisibleTitle>,
  provisions: List<Provision>,
  terms: List<TypedPairing> = [],
  forms: List<TypedForm> = [],
}

fn import_law(clerk: Staff<Text>, request: Request, earlier: EarlierLaw) -> Response {
  provisions = earlier.provisions
  bills.check_size(provisions.size, provisions.sum(it => it.english.size + it.french.size))
  bills.check_term_count(earlier.terms.size)
  if not bills.is_whole(provisions) {
    fail error.bad_request("a law needs provisions, each in both languages", code: "incomplete")
  }

  if Set.of(provisions.map(it => it.number)).size < provisions.size {
    fail error.bad_request("two provisions have the same number", code: "repeated_number")
  }

  listed = earlier.terms.map(typed => typed.listed())
  forms = Set.of(earlier.forms.map(typed => typed.checked())).into_list()
  bills.check_form_count(forms.size)
  database.write(request, clerk, (state, tx) => {
    id = tx.new_id()
    law = Law {
      title: bills.as_stored(earlier.title),
      citation: earlier.citation,
      added_at: tx.now,
    }

    // allow(slow-guard): no proof can know that a new id isn't a bill's, and it's one lookup by key
    state.import_law(tx, id, law, provisions, listed, forms)
    Created(heading(state.book, id)).respond()
  })
}

data LawList is Json { laws: List<LawHeading>, next: Text? }

fn list_laws(_: Anyone, request: Request, wanted: Paging) -> LawList {
  database.read(request, state => {
    page = state.book.laws.all().page(wanted.from, wanted.limit, (id, _) => heading(state.book, id))
    LawList { laws: page.items, next: page.next }
  })
}

data LawView is Json { law: LawHeading, provisions: List<Provision> }

fn show_law(_: Anyone, request: Request, id: Str) -> LawView {
  database.read(request, state => LawView {
    law: heading(state.book, id),
    provisions: state.book.provisions.all().under(id).map(row => row.value().provision),
  })
}

data Search is http.Query {
  english: Phrase?,
  french: Phrase?,
  from: Text = "",
  limit: PageSize = 50,
}

// `contexts` is the path of the provisions that were counted.
data EntryView is Json {
  english: Text,
  french: Text,
  count: Int,
  defined: Bool,
  forms: Bilingual<List<Text>>,
  contexts: Text,
}

data Concordance is Json { pairings: List<EntryView>, next: Text? }

fn forms_view(book: StatuteBook, language: Language, term: Term) -> List<Text> {
  book.forms_of(language, term).map(form => spelling(form.wording)).sorted()
}

fn entry_view(book: StatuteBook, pairing: Pairing, entry: Entry) -> EntryView {
  (english, french) = (spelling(pairing.english), spelling(pairing.french))
  contexts =
    "/concordance/contexts?english={english.percent_encode()}&french={french.percent_encode()}"
  forms = Bilingual {
    english: forms_view(book, :english, pairing.english),
    french: forms_view(book, :french, pairing.french),
  }

  EntryView { english, french, count: entry.count, defined: entry.is_defined, forms, contexts }
}

// The rows may be in the table's order or an index's, and each order is a type of its own.
fn concordance_page<O: store.Order<Pairing, Entry, store.InMemory>>(
  book: StatuteBook,
  take rows: store.Iter<Pairing, Entry, store.InMemory, O>,
  search: Search,
) -> Concordance {
  page = rows.page(search.from, search.limit, (pairing, entry) => entry_view(book, pairing, entry))
  Concordance { pairings: page.items, next: page.next }
}

fn list_pairings(_: Anyone, request: Request, search: Search) -> Concordance {
  database.read(request, state => {
    book = state.book
    entries = book.entries
    match (search.english, search.french) {
      (none, none) => concordance_page(book, entries.all(), search)
      (some(english), none) =>
        concordance_page(book, entries.all_with_key(it => it.english, term_of(english)), search)
      (none, some(french)) =>
        concordance_page(book, entries.all_with_key(it => it.french, term_of(french)), search)
      (some(english), some(french)) => {
        pairing = pairing_of(english, french)
        concordance_page(book, entries.all().from(pairing).through(pairing), search)
      }
    }
  })
}

data ContextSearch is http.Query {
  english: Phrase,
  french: Phrase,
  from: Text = "",
  limit: PageSize = 50,
}

data Context is Json { law: LawHeading, provision: Provision }
data Contexts is Json { pairing: EntryView, contexts: List<Context>, next: Text? }

fn list_contexts(_: Anyone, request: Request, search: ContextSearch) -> Contexts {
  pairing = pairing_of(search.english, search.french)
  database.read(request, state => {
    book = state.book
    entry = error.found(book.entries.get(pairing))
    forms = book.forms_of(:english, pairing.english) + book.forms_of(:french, pairing.french)
    wanted = Vocabulary([pairing], forms)
    page = book.provisions.all().page(search.from, search.limit, ((id, _), published) => {
      if not wanted.appears_in(published.passage) { return none }
      some(Context { law: heading(book, id), provision: published.provision })
    })

    Contexts { pairing: entry_view(book, pairing, entry), contexts: page.items, next: page.next }
  })
}
