// A service that checks a bill's English and French drafts against the term pairings in published
// laws. NOTES.md lists the rules that must always hold, and `State.rules` in state.stet tests each
// change against them.

import cores
import error
import json
import settings
import system
import server/auth
import server/config
import server/http
import server/members
import server/rules
import server/saved_state
import ./accounts
import ./bill_routes
import ./draft_routes
import ./form_routes
import ./law_routes
import ./review_routes
import ./state { State, clerk_role, database }

fn add_routes(edit router: http.Router<Text>) {
  accounts.add_routes(edit router)
  bill_routes.add_routes(edit router)
  draft_routes.add_routes(edit router)
  form_routes.add_routes(edit router)
  law_routes.add_routes(edit router)
  review_routes.add_routes(edit router)
  router.health("/healthz", () => true)
}

fn sign_in(request: http.SignInRequest) -> auth.SignIn<Text> {
  members.identify_caller(request, database.members())
}

// Like `http.coded_errors`, which can't name a guarded term, since its messages are also logged.
fn errors(request: http.Request, failure: error.Error) -> http.Response {
  if failure.code != "not_your_part" { return http.coded_errors(request, failure) }
  (sentence, values) = failure.sentence() else return http.coded_errors(request, failure)
  var message = sentence
  for (name, value) in values { message = message.replace("\{{name}\}", value) }
  body = json.object().put("error", failure.client_code()).put("message", message)
  http.json(failure.status, body.finish())
}

fn open_data() -> saved_state.OpenStore<State> {
  var opened = database.open(), is_old = false
  with saved_state.Store = edit opened {
    is_old = database.state().needs_refolding()
    if is_old { database.close() }
  }

  if not is_old { return opened }

  // This one change may rewrite every law, which is more than a request may write.
  unlimited = saved_state.Options { max_change_bytes: system.no_limit }
  with saved_state.Store = database.open(unlimited) {
    database.change(rules.no_caller(), (state, _) => state.refold())
    database.close()
  }

  database.open()
}

fn main() {
  system.private_file_modes()  // so that this machine's other users can't read the drafts
  host = settings.host("HOST") else "127.0.0.1"
  port = settings.port("PORT") else 8080
  http_config = http.Config { max_body: 256 << 10, staff_role: clerk_role, logged_params: ["id"] }

  // Check the settings first, since opening the data may upgrade it, and that can't be undone.
  http_config.validate(host)
  with saved_state.Store = open_data() {
    accounts.add_clerk_from_env()
    cores.each(config.core_count(port), _ => {
      http.serve(host, port, http_config, sign_in, errors, add_routes, store: database.upkeep())
    })
  }
}
