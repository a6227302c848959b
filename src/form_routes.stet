// The routes by which forms are given and withdrawn.
import server/http { Request, Response, SignedIn, Staff }
import server/verbs { Verbs }
import ./bilingual { Language }
import ./draft_routes { revised }
import ./state { database, heavy_work }
import ./terms { Form, Phrase, TypedForm }

pub fn add_routes(edit router: http.Router<Text>) {
  router.write("PUT /bills/:id/forms", give_own)
  router.write("DELETE /bills/:id/forms", withdraw_own)
  router.with(heavy_work, group => {
    group.write("PUT /forms", give_public)
    group.write("DELETE /forms", withdraw_public)
  })
}

data WhichForm is http.Query { language: Language, term: Phrase, form: Phrase }

fn WhichForm.typed(self) -> TypedForm {
  TypedForm { language: @language, term: @term, form: @form }
}

fn give_public(clerk: Staff<Text>, request: Request, typed: TypedForm) -> Response {
  set_public(clerk, request, typed.checked(), is_given: true)
}

fn withdraw_public(clerk: Staff<Text>, request: Request, which: WhichForm) -> Response {
  set_public(clerk, request, which.typed().checked(), is_given: false)
}

fn set_public(clerk: Staff<Text>, request: Request, form: Form, is_given: Bool) -> Response {
  database.write(request, clerk, (state, tx) => {
    state.set_public_form(tx, form, is_given)
    http.empty(204)
  })
}

fn give_own(caller: SignedIn<Text>, request: Request, id: Str, typed: TypedForm) -> Response {
  set_own(caller, request, id, typed.checked(), is_given: true)
}

fn withdraw_own(caller: SignedIn<Text>, request: Request, id: Str, which: WhichForm) -> Response {
  set_own(caller, request, id, which.typed().checked(), is_given: false)
}

fn set_own(
  caller: SignedIn<Text>,
  request: Request,
  id: Str,
  form: Form,
  is_given: Bool,
) -> Response {
  database.write(request, caller, (state, tx) => {
    revised(state.set_own_form(tx, id, form, is_given).revision)
  })
}
