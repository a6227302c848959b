// A term isn't checked where it's only part of a longer one.
import tasks
import server/scenarios { Reply, TestClient }
import ./office { Office, form, refusal, with_server }
import ./review_routes { described }
import ./terms { TypedPairing }

with scenarios

// It lists each of the pairs.
fn import_law(staff: Office, texts: [(Text, Text)], pairs: [(Text, Text)], defined: Bool = false) {
  listed = pairs.map(((english, french)) => TypedPairing { english, french, defined })
  expect staff.import_law("c. P", texts, listed).status() == 201
}

fn import_officers(staff: Office) {
  texts: List<(Text, Text)> = [
    ("An officer signs.", "Un dirigeant signe."),
    ("A peace officer enters.", "Un agent de la paix entre."),
    ("The Council meets.", "Le Conseil siège."),
    ("The Treasury Board approves.", "Le Conseil du Trésor approuve."),
  ]
  pairs: List<(Text, Text)> = [
    ("officer", "dirigeant"),
    ("peace officer", "agent de la paix"),
    ("Council", "Conseil"),
    ("Treasury Board", "Conseil du Trésor"),
  ]
  import_law(staff, texts, pairs, defined: true)
}

fn bill_with(staff: Office, english: Str, french: Str) -> Text {
  bill = staff.open_bill()
  staff.write(bill, "1", english, french)
  bill
}

fn missing(term: Str, expected: Str, status: Str = "blocking", number: Int = 1) -> Text {
  "{number} {status} missing_counterpart english {term}:  / {expected}"
}

fn list(member: TestClient, bill: Str, english: Str, french: Str, defined: Bool = false) -> Reply {
  member.put("{bill}/terms", office.pairing(english, french, defined))
}

test "good drafting with longer terms is published with nothing settled" {
  with_server(() => {
    staff = Office()
    import_officers(staff)
    bill = bill_with(staff, "A peace officer may enter.", "L'agent de la paix peut entrer.")
    staff.write(bill, "2", "The Treasury Board decides.", "Le Conseil du Trésor décide.")
    expect described(staff, bill) == []
    expect staff.publish(bill).status() == 201
  })
}

// ## What a drafter may list

test "a drafter can't clear a blocking finding by listing a longer term" {
  with_server(() => {
    staff = Office()
    import_officers(staff)
    bill = bill_with(staff, "An officer signs.", "Un cadre signe.")
    staff.write(bill, "2", "The committee meets.", "Le conseil local siège.")
    before = staff.reviser.get("{bill}/findings").body
    since = scenarios.checkpoint()
    for drafter in [staff.english, staff.french] {
      for defined in [false, true] {
        reply = list(drafter, bill, "an officer", "un cadre", defined)
        expect refusal(reply) == "403 not_your_part"
        expect reply.text_at("message")
          == `that would clear a blocking finding over "officer", so ask the reviser to make this change`
        expect refusal(list(drafter, bill, "panel", "conseil local", defined))
          == "403 not_your_part"
      }
    }

    scenarios.wait(2m)
    expect since.was_logged("/bills/:id/terms") and since.places_reached("officer") == []
    expect staff.reviser.get("{bill}/draft").int_at("terms.size") == 0
    expect staff.reviser.get("{bill}/findings").body == before
    expect refusal(staff.publish(bill)) == "409 unsettled_conflict"
  })
}

test "a drafter may list a longer term so long as every blocking finding stays" {
  with_server(() => {
    staff = Office()
    import_officers(staff)
    bill = bill_with(staff, "A chief officer or a port officer.", "Un chef ou un capitaine.")
    expect list(staff.english, bill, "naval officer", "marin").status() == 200
    expect list(staff.english, bill, "chief officer", "chef").status() == 200
    expect refusal(list(staff.english, bill, "port officer", "capitaine")) == "403 not_your_part"
    expect described(staff, bill) == [missing("officer", "dirigeant")]

    staff.settle_all(bill)
    expect list(staff.english, bill, "port officer", "capitaine").status() == 200
    expect described(staff, bill) == []
  })
}

test "a drafter can't clear one through a form, of either the longer term or the shorter" {
  with_server(() => {
    staff = Office()
    import_officers(staff)
    expect staff.clerk.put("/forms", form(:english, "officer", "officers")).status() == 204
    bill = bill_with(staff, "Port officers sign.", "Les capitaines signent.")
    expect refusal(list(staff.french, bill, "port officers", "capitaines")) == "403 not_your_part"

    staff.pair(bill, "master", "capitaines")
    expect staff.reviser.put("{bill}/forms", form(:english, "master", "port officers")).status()
      == 200
    expect staff.french.delete("{bill}/terms?english=master&french=capitaines").status() == 200
    expect refusal(list(staff.french, bill, "master", "capitaines")) == "403 not_your_part"
    expect described(staff, bill) == [missing("officer", "dirigeant")]
  })
}

test "nor one over a term that's only paired with a defined term, or that ends in a mark" {
  with_server(() => {
    staff = Office()
    import_officers(staff)
    bill = bill_with(staff, "A chief exec. signs.", "Un patron signe.")
    staff.pair(bill, "exec.", "dirigeant")
    expect refusal(list(staff.english, bill, "chief exec", "patron")) == "403 not_your_part"
    expect described(staff, bill) == [missing("exec.", "dirigeant")]
  })
}

test "of two listings that would clear a blocking finding together, only one is saved" {
  with_server(() => {
    staff = Office()
    import_officers(staff)
    bill = bill_with(staff, "A chief officer or a port officer.", "Un chef ou un capitaine.")
    (chief, port) = simulate(
      only: [],
      () => tasks.all(
        () => list(staff.english, bill, "chief officer", "chef"),
        () => list(staff.french, bill, "port officer", "capitaine"),
      ),
    )

    expect [chief.status(), port.status()].sorted() == [200, 403]
    expect described(staff, bill) == [missing("officer", "dirigeant")]
  })
}
