// The routes by which drafters write a bill.
import json { Json }
import server/http { Request, Response, SignedIn }
import server/verbs { Verbs }
import ./bilingual { Language }
import ./bills { Number, Prose, Provision }
import ./state { database }

pub fn add_routes(edit router: http.Router<Text>) {
  router.read("GET /bills/:id/draft", show_draft)
  router.write("PUT /bills/:id/provisions/:number/:language", write_side)
  router.write("DELETE /bills/:id/provisions/:number/:language", erase_side)
}

data DraftView is Json { revision: Int, provisions: List<Provision> }

fn show_draft(caller: SignedIn<Text>, request: Request, id: Str) -> DraftView {
  database.read(request, state => {
    draft = state.draft(caller, id)
    DraftView { revision: draft.bill.revision, provisions: draft.provisions() }
  })
}

data Revised is Json { revision: Int }

fn revised(revision: Int) -> Response { http.json_of(200, Revised { revision }) }

data NewSide is Json { text: Prose }

fn write_side(
  caller: SignedIn<Text>,
  request: Request,
  id: Str,
  number: Number,
  language: Language,
  new: NewSide,
) -> Response {
  database.write(request, caller, (state, tx) => {
    revised(state.write_side(tx, id, number, language, new.text).revision)
  })
}

fn erase_side(
  caller: SignedIn<Text>,
  request: Request,
  id: Str,
  number: Number,
  language: Language,
) -> Response {
  write_side(caller, request, id, number, language, NewSide { text: "" })
}
