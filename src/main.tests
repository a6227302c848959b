// Tests that find every route by themselves.
import json
import server/access_test { Customer }
import server/request_search
import server/scenarios { TestClient, anonymous }
import server/two_worlds
import ./office { Office, with_server }
import ./terms
import ./findings
import ./bills
import ./review

with scenarios

// A customer is one bill's team.
fn set_up_team(name: Str) -> Customer {
  staff = Office(name)
  password =
    json.object().put("password", "{name}_spare password").put("new_password", "a new password")
  _ = office.hire(staff.clerk, "{name}_spare").post("/password", password.finish())

  bill = staff.open_conflicting_bill()
  staff.pair(bill, name, name, defined: true)
  staff.pair(bill, "of", "de")
  _ = staff.english.delete("{bill}/terms?english=of&french=de")

  _ = staff.reviser.put("{bill}/forms", office.form(:english, name, "{name}s"))
  _ = staff.reviser.put("{bill}/forms", office.form(:french, "navire", "navires"))
  _ = staff.reviser.delete("{bill}/forms?language=french&term=navire&form=navires")
  _ = staff.clerk.put("/forms", office.form(:french, "bâtiment", "bâtiments"))
  _ = staff.clerk.put("/forms", office.form(:english, "waterway", "canal"))
  _ = staff.clerk.delete("/forms?language=english&term=waterway&form=canal")

  settlement = staff.first_blocking(bill)
  staff.settle_all(bill)
  _ = staff.reviser.delete(settlement)

  // This one becomes public, so it mustn't have the team's name in it.
  published = staff.open_bill()
  _ = staff.english.put("{published}/title/english", office.side("Ports Act"))
  _ = staff.french.put("{published}/title/french", office.side("Loi sur les ports"))
  staff.write(published, "1", "Ports are open.", "Les ports sont ouverts.")
  _ = staff.publish(published)

  _ = staff.reviser.get(staff.reviser.get("/concordance").text_at("pairings.0.contexts"))
  Customer {
    people: [staff.reviser, staff.english, staff.french],
    staff: [staff.clerk],
    staff_only: ["/members/*", "POST /bills", "DELETE /bills/:id", "/bills/:id/team", "/forms"],
  }
}

test "no sequence of requests breaks a rule" (seed: request_search.Seed) {
  set_time_limit(5m)
  request_search.run(with_server, seed, set_up_team)
}

test "each route keeps one team's bill from another team" {
  set_time_limit(5m)
  public: [access_test.Exception] = [:shared("GET /laws/*"), :shared_reply("GET /concordance/*")]
  access_test.run(with_server, set_up_team, public)
}

// The id of the secret draft's finding, which an outsider could work out by guessing its text.
fn secret_finding() -> Text {
  counterparts: List<terms.Term> = [" navire ", " nef "]
  findings.id_of(
    "1",
    bills.Clause { edited_after: 2 },
    review.Conflict {
      language: :english,
      term: " ship ",
      found: counterparts,
      expected: counterparts,
      is_over_defined_term: true,
    },
  )
}

// Sends the writes that two_worlds can't make up, each with a right guess at the secret.
fn try_writes(client: TestClient, bill: Str) {
  finding = secret_finding()
  _ = client.put("{bill}/settlements/{finding}", `{"reason":"ship"}`)
  _ = client.delete("{bill}/settlements/{finding}")
  _ = client.put("{bill}/terms", office.pairing("ship", "nef", false))
  _ = client.delete("{bill}/terms?english=ship&french=nef")
  _ = client.put("{bill}/provisions/1/french", office.side("navire nef"))
  _ = client.delete("{bill}/provisions/1/french")
  for revision in [1, 4] { _ = client.post("{bill}/publish", office.release(revision)) }
  _ = client.delete(bill)
  _ = client.delete("/members/a_rev")
  _ = client.post("/password", `{"password":"ship","new_password":"bo password"}`)
}

// One more word would make the next scene too large for two_worlds, so these have their own.
const own_form_routes: [Str] = ["PUT /bills/:id/forms", "DELETE /bills/:id/forms"]

// Every word of this scene is tried in every route's inputs, so it has as few as it can.
test "neither the public nor another member can tell what a draft says" {
  set_time_limit(5m)
  two_worlds.run(with_server, except: own_form_routes, worlds => {
    staff = Office()
    outsider = office.hire(staff.clerk, "bo")
    (law, bill) = (staff.open_bill(), staff.open_bill())
    staff.write(law, "1", "ship", "navire")
    staff.pair(law, "ship", "navire")
    expect staff.publish(law).status() == 201

    _ = worlds.secretly(owner: staff.reviser, outsiders: [outsider, anonymous()], () => {
      staff.write(bill, "1", "ship", "navire nef")
      staff.pair(bill, "ship", "nef", defined: true)
      settled = staff.reviser.put("{bill}/settlements/{secret_finding()}", `{"reason":"ship"}`)
      expect settled.status() == 204
      settled
    })

    for client in [outsider, anonymous()] { try_writes(client, bill) }
    worlds.also_get(
      ["navire", "nef"].map(term => "/concordance/contexts?english=ship&french={term}")
    )
  })
}

// The scene above tries these.
const other_writes: [Str] = [
  "POST /login",
  "POST /logout",
  "POST /password",
  "POST /members",
  "DELETE /members/:name",
  "POST /laws",
  "POST /bills",
  "DELETE /bills/:id",
  "PUT /bills/:id/team",
  "PUT /bills/:id/title/:language",
  "PUT /bills/:id/terms",
  "DELETE /bills/:id/terms",
  "PUT /bills/:id/provisions/:number/:language",
  "DELETE /bills/:id/provisions/:number/:language",
  "PUT /bills/:id/settlements/:finding",
  "DELETE /bills/:id/settlements/:finding",
  "POST /bills/:id/publish",
]

test "nor can they tell what a draft's forms are" {
  set_time_limit(5m)
  two_worlds.run(with_server, except: other_writes, worlds => {
    staff = Office()
    outsider = office.hire(staff.clerk, "bo")
    (law, bill) = (staff.open_bill(), staff.open_bill())
    staff.write(law, "1", "ship", "navire")
    staff.write(law, "2", "navire", "navire")
    staff.pair(law, "ship", "navire")
    expect staff.publish(law).status() == 201

    form = office.form(:english, "ship", "navire")
    _ = worlds.secretly(owner: staff.reviser, outsiders: [outsider, anonymous()], () => {
      staff.reviser.put("{bill}/forms", form)
    })

    for client in [outsider, anonymous()] {
      _ = client.put("{bill}/forms", form)
      _ = client.delete("{bill}/forms?language=english&term=ship&form=navire")
    }

    worlds.also_get(["/concordance/contexts?english=ship&french=navire"])
  })
}
