// What the scenes share: a running server, its people, and their usual requests.
import json { Json }
import server/scenarios { Reply, TestClient, anonymous, as_user }
import ./bilingual { Language }
import ./bills { Provision }
import ./main
import ./terms { Phrase, TypedForm, TypedPairing }

pub fn with_server(scene: fn()) {
  scenarios.run(main.main, settings: ["CLERK_NAME=clerk", "CLERK_PASSWORD=clerk password"], scene)
}

// A refusal's status and code, as in "409 published".
pub fn refusal(reply: Reply) -> Text { "{reply.status()} {reply.text_at("error")}" }

// ## People

pub fn login(name: Str) -> Text {
  json.object().put("name", name).put("password", "{name} password").finish()
}

pub fn signed_in(name: Str) -> TestClient {
  as_user(name).with_login(anonymous().post("/login", login(name)))
}

pub fn hire(clerk: TestClient, name: Str) -> TestClient {
  expect clerk.post("/members", login(name)).status() == 201
  signed_in(name)
}

pub data Office {
  name: Text,
  clerk: TestClient,
  english: TestClient,
  french: TestClient,
  reviser: TestClient,
}

// Makes the accounts NAME_en, NAME_fr and NAME_rev.
pub fn Office.new(name: Str = "a") -> Office {
  clerk = signed_in("clerk")
  Office {
    name,
    english: hire(clerk, "{name}_en"),
    french: hire(clerk, "{name}_fr"),
    reviser: hire(clerk, "{name}_rev"),
    clerk,
  }
}

// ## Earlier laws

// An earlier law, in which "vessel" is a defined term and "waterway" isn't.
pub const shipping_act: Str = embed "../examples/shipping-act.json"

// Each text is the English and the French of one provision.
pub fn Office.import_law(
  self,
  citation: Str,
  texts: [(Text, Text)],
  listed: List<TypedPairing>,
  forms: List<TypedForm> = [],
) -> Reply {
  var provisions = List<Provision>()
  for at, (english, french) in texts {
    provisions.push(Provision { number: "{at + 1}", english, french })
  }

  law = json.object()
    .put("citation", citation)
    .object("title", json.object().put("english", "Act").put("french", "Loi"))
    .put("provisions", provisions)
    .put("terms", listed)
  @clerk.post(
    "/laws",
    if forms.is_empty() { law.finish() } else { law.put("forms", forms).finish() },
  )
}

// Imports a law under a new citation, and expects it to be accepted.
pub fn Office.enact(self, texts: [(Text, Text)], listed: List<TypedPairing>) {
  citation = "c. {anonymous().get("/laws").int_at("laws.size")}"
  expect @import_law(citation, texts, listed).status() == 201
}

pub fn definition(english: Phrase, french: Phrase) -> TypedPairing {
  TypedPairing { english, french, defined: true }
}

pub fn plain_pairing(english: Phrase, french: Phrase) -> TypedPairing {
  TypedPairing { english, french, defined: false }
}

// It defines officer/dirigeant, and nothing else.
pub fn Office.enact_officer(self) {
  @enact([("An officer signs.", "Un dirigeant signe.")], [definition("officer", "dirigeant")])
}

// It defines "officer" and "Conseil", and a longer term that each is inside.
pub fn Office.enact_longer_terms(self) {
  @enact(
    [
      ("An officer signs.", "Un dirigeant signe."),
      ("A peace officer enters.", "Un agent de la paix entre."),
      ("The Council meets.", "Le Conseil siège."),
      ("The Treasury Board approves.", "Le Conseil du Trésor approuve."),
    ],
    [
      definition("officer", "dirigeant"),
      definition("peace officer", "agent de la paix"),
      definition("Council", "Conseil"),
      definition("Treasury Board", "Conseil du Trésor"),
    ],
  )
}

// ## Drafting

pub fn team(english: Str, french: Str, reviser: Str) -> Text {
  json.object().put("english", english).put("french", french).put("reviser", reviser).finish()
}

pub fn Office.open_for(self, names: Str) -> Reply {
  title = json.object().put("english", "Act {@name}").put("french", "Loi {@name}").finish()
  @clerk.post("/bills", `{"title":` + title + `,"team":` + names + "}")
}

// Opens a bill for this office's people, and returns its path.
pub fn Office.open_bill(self) -> Text {
  "/bills/{@open_for(team("{@name}_en", "{@name}_fr", "{@name}_rev")).text_at("id")}"
}

pub fn side(text: Str) -> Text { json.object().put("text", text).finish() }

pub fn Office.write(self, bill: Str, number: Str, english: Str, french: Str) {
  expect @english.put("{bill}/provisions/{number}/english", side(english)).status() == 200
  expect @french.put("{bill}/provisions/{number}/french", side(french)).status() == 200
}

// Opens a bill of one provision.
pub fn Office.open_bill_with(self, english: Str, french: Str) -> Text {
  bill = @open_bill()
  @write(bill, "1", english, french)
  bill
}

pub fn pairing(english: Str, french: Str, defined: Bool) -> Text {
  json.object().put("english", english).put("french", french).put("defined", defined).finish()
}

pub fn list(
  member: TestClient,
  bill: Str,
  english: Str,
  french: Str,
  defined: Bool = false,
) -> Reply {
  member.put("{bill}/terms", pairing(english, french, defined))
}

pub fn unlist(member: TestClient, bill: Str, english: Str, french: Str) -> Reply {
  member.delete("{bill}/terms?english={english.percent_encode()}&french={french.percent_encode()}")
}

// The reviser lists it, and is expected to succeed.
pub fn Office.pair(self, bill: Str, english: Str, french: Str, defined: Bool = false) {
  expect list(@reviser, bill, english, french, defined).status() == 200
}

pub fn form(language: Language, term: Str, wording: Str) -> Text {
  json.object().put("language", language.name).put("term", term).put("form", wording).finish()
}

// `owner` is a bill's path, or "" for the public forms.
pub fn give(client: TestClient, owner: Str, language: Language, term: Str, wording: Str) -> Reply {
  client.put("{owner}/forms", form(language, term, wording))
}

pub fn withdraw(
  client: TestClient,
  owner: Str,
  language: Language,
  term: Str,
  wording: Str,
) -> Reply {
  query = "language={language.name}&term={term.percent_encode()}&form={wording.percent_encode()}"
  client.delete("{owner}/forms?{query}")
}

// Both of its provisions call a vessel "navire", where the Shipping Act defined it as "bâtiment".
pub fn Office.open_conflicting_bill(self) -> Text {
  expect @clerk.post("/laws", shipping_act.replace("c. 1", "c. {@name}")).status() == 201
  bill = @open_bill()
  @write(bill, "1", "A vessel may dock.", "Le navire peut accoster.")
  @write(bill, "2", "A vessel pays {@name}.", "Le navire paie {@name}.")
  @pair(bill, "vessel", "navire")
  bill
}

// ## Reviewing and publishing

pub data Finding is Json {
  id: Text,
  provision: Text,
  status: Text,
  kind: Text,
  language: Text,
  term: Text,
  found: List<Text>,
  expected: List<Text>,
}

data Findings is Json { findings: List<Finding> }

pub fn Office.findings(self, bill: Str, query: Str = "") -> List<Finding> {
  json.decode<Findings>(@english.get("{bill}/findings?{query}").body).findings
}

// Each finding as "provision status kind language term: found / expected".
pub fn Office.described(self, bill: Str) -> List<Text> {
  @findings(bill).map(it => {
    counterparts = "{it.found.join(",")} / {it.expected.join(",")}"
    "{it.provision} {it.status} {it.kind} {it.language} {it.term}: {counterparts}"
  })
}

// How `described` shows an English term whose counterpart is missing.
pub fn missing(term: Str, expected: Str, status: Str = "blocking", number: Int = 1) -> Text {
  "{number} {status} missing_counterpart english {term}:  / {expected}"
}

pub const ruling = `{"reason":"The treaty uses this word."}`

// The path at which to settle the first finding that blocks the bill.
pub fn Office.first_blocking(self, bill: Str) -> Text {
  id = @reviser.get("{bill}/findings?status=blocking").text_at("findings.0.id")
  "{bill}/settlements/{id}"
}

pub fn Office.settle_all(self, bill: Str) {
  for _ in 0..@reviser.get("{bill}/findings?status=blocking").int_at("findings.size") {
    expect @reviser.put(@first_blocking(bill), ruling).status() == 204
  }
}

pub fn release(revision: Int) -> Text { json.object().put("revision", revision).finish() }

pub fn Office.revision(self, bill: Str) -> Int { @reviser.get(bill).int_at("revision") }

pub fn Office.publish(self, bill: Str) -> Reply {
  @reviser.post("{bill}/publish", release(@revision(bill)))
}
