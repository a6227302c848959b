// The routes by which forms are given and withdrawn.
import server/http { Request, Response, Staff }
import server/verbs { Verbs }
import ./bilingual { Language }
import ./state { database, whole_bill }
import ./terms { Form, Phrase, TypedForm }

pub fn add_routes(edit router: http.Router<Text>) {
  router.with(whole_bill, group => {
    group.write("PUT /forms", give_public)
    group.write("DELETE /forms", withdraw_public)
  })
}

data WhichForm is http.Query { language: Language, term: Phrase, form: Phrase }

fn WhichForm.typed(self) -> TypedForm {
  TypedForm { language: @language, term: @term, form: @form }
}

fn give_public(clerk: Staff<Text>, request: Request, typed: TypedForm) -> Response {
  set_public(clerk, request, typed.checked(), is_given: true)
}

fn withdraw_public(clerk: Staff<Text>, request: Request, which: WhichForm) -> Response {
  set_public(clerk, request, which.typed().checked(), is_given: false)
}

fn set_public(clerk: Staff<Text>, request: Request, form: Form, is_given: Bool) -> Response {
  database.write(request, clerk, (state, tx) => {
    state.set_public_form(tx, form, is_given)
    http.empty(204)
  })
}
