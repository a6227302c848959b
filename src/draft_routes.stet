// The routes by which drafters write a bill.
import json { Json }
import server/http { Request, Response, SignedIn }
import server/verbs { Verbs }
import ./bilingual { Language }
import ./bills { Listing, Number, Prose, Provision }
import ./state { database, heavy_work }
import ./terms { Form, Listed, Phrase, TypedPairing, pairing_of, spelling }

pub fn add_routes(edit router: http.Router<Text>) {
  router.read("GET /bills/:id/draft", show_draft)
  router.write("PUT /bills/:id/provisions/:number/:language", write_side)
  router.write("DELETE /bills/:id/provisions/:number/:language", erase_side)
  router.with(heavy_work, group => {
    group.write("PUT /bills/:id/terms", list_pairing)
    group.write("DELETE /bills/:id/terms", unlist_pairing)
  })
}

data ListedView is Json { english: Text, french: Text, defined: Bool }
data FormView is Json { language: Language, term: Text, form: Text }

data DraftView is Json {
  revision: Int,
  provisions: List<Provision>,
  terms: List<ListedView>,
  forms: List<FormView>,
}

fn listed_view(listed: Listed) -> ListedView {
  ListedView {
    english: spelling(listed.pairing.english),
    french: spelling(listed.pairing.french),
    defined: listed.is_defined,
  }
}

fn form_view(form: Form) -> FormView {
  FormView { language: form.language, term: spelling(form.term), form: spelling(form.wording) }
}

fn show_draft(caller: SignedIn<Text>, request: Request, id: Str) -> DraftView {
  database.read(request, state => {
    draft = state.draft(caller, id)
    DraftView {
      revision: draft.bill.revision,
      provisions: draft.provisions(),
      terms: draft.listed.map(listed_view),
      forms: draft.forms.map(form_view)
        .sorted_by(it => (it.language.name, it.term[..], it.form[..])),
    }
  })
}

data Revised is Json { revision: Int }

pub fn revised(revision: Int) -> Response { http.json_of(200, Revised { revision }) }

data NewSide is Json { text: Prose }

fn write_side(
  caller: SignedIn<Text>,
  request: Request,
  id: Str,
  number: Number,
  language: Language,
  new: NewSide,
) -> Response {
  database.write(request, caller, (state, tx) => {
    revised(state.write_side(tx, id, number, language, new.text).revision)
  })
}

fn erase_side(
  caller: SignedIn<Text>,
  request: Request,
  id: Str,
  number: Number,
  language: Language,
) -> Response {
  write_side(caller, request, id, number, language, NewSide { text: "" })
}

fn list_pairing(
  caller: SignedIn<Text>,
  request: Request,
  id: Str,
  typed: TypedPairing,
) -> Response {
  Listed { pairing, is_defined } = typed.listed()
  database.write(request, caller, (state, tx) => {
    revised(state.set_listing(tx, id, pairing, Listing { is_defined }).revision)
  })
}

data WhichPairing is http.Query { english: Phrase, french: Phrase }

fn unlist_pairing(
  caller: SignedIn<Text>,
  request: Request,
  id: Str,
  which: WhichPairing,
) -> Response {
  pairing = pairing_of(which.english, which.french)
  database.write(request, caller, (state, tx) => {
    revised(state.set_listing(tx, id, pairing, none).revision)
  })
}
