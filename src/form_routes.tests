import tasks
import server/scenarios { anonymous, kill, start }
import ./office { Office, definition, give, missing, plain_pairing, refusal, with_server, withdraw }
import ./terms { TypedPairing }

with scenarios

fn enact_vessel_with_plurals(staff: Office) {
  texts: List<(Text, Text)> = [
    ("A vessel pays.", "Le bâtiment paie."),
    ("Vessels stop.", "Les bâtiments arrêtent."),
    ("Every vessel is marked.", "Les bâtiments sont marqués."),
    ("A vessel tows vessels.", "Le bâtiment remorque des bâtiments."),
  ]
  expect staff.import_law("c. V", texts, [definition("vessel", "bâtiment")]).status() == 201
}

fn enact_ship_with_plurals(staff: Office) {
  texts: List<(Text, Text)> = [
    ("A ship.", "Un navire."),
    ("Ships.", "Des navires."),
    ("Ships.", "Des navires."),
    ("A ship.", "Un vaisseau."),
    ("A ship.", "Un vaisseau."),
  ]
  staff.enact(texts, [plain_pairing("ship", "navire"), plain_pairing("ship", "vaisseau")])
}

// Its first provision is good drafting, and its second is a slip.
fn open_plural_bill(staff: Office) -> Text {
  bill = staff.open_bill()
  staff.write(bill, "1", "Every vessel must stop.", "Les bâtiments doivent arrêter.")
  staff.write(bill, "2", "All vessels must stop.", "Les navires doivent arrêter.")
  bill
}

fn missing_vessel(number: Int, status: Str = "blocking") -> Text {
  missing("vessel", "bâtiment", status, number)
}

const no_forms = `{"english":[],"french":[]}`
const vessel_forms = `{"english":["vessels"],"french":["bâtiments"]}`

// The count and forms of a term's only pairing. It also expects as many contexts as the count.
fn entry(english: Str) -> (Int, Text) {
  found = anonymous().get("/concordance?english={english.percent_encode()}")
  expect found.int_at("pairings.size") == 1
  contexts = anonymous().get(found.text_at("pairings.0.contexts"))
  expect contexts.json_at("pairing") == found.json_at("pairings.0")
  expect contexts.int_at("contexts.size") == found.int_at("pairings.0.count")
  (found.int_at("pairings.0.count"), found.json_at("pairings.0.forms"))
}

// ## Public forms

test "counts and contexts follow the clerk's forms, and searches go by the term" {
  with_server(() => {
    staff = Office()
    enact_vessel_with_plurals(staff)
    expect entry("vessel") == (2, no_forms)
    expect give(staff.clerk, "", :english, "vessel", "VESSELS").status() == 204
    expect entry("vessel") == (2, `{"english":["vessels"],"french":[]}`)
    expect give(staff.clerk, "", :french, "bâtiment", "bâtiments").status() == 204
    expect entry("vessel") == (4, vessel_forms)
    expect give(staff.clerk, "", :english, "vessel", "vessels").status() == 204
    expect entry("vessel") == (4, vessel_forms)

    kill()
    start([])
    expect entry("vessel") == (4, vessel_forms)
    expect anonymous().get("/concordance?english=vessels").int_at("pairings.size") == 0
    expect anonymous().get("/concordance/contexts?english=vessels&french=b%C3%A2timent").status()
      == 404
    for _ in 0..2 {
      expect withdraw(staff.clerk, "", :english, "vessel", "vessels").status() == 204
      expect entry("vessel") == (3, `{"english":[],"french":["bâtiments"]}`)
    }
  })
}

test "a draft's findings follow the clerk's forms, and a settlement holds while its finding does" {
  with_server(() => {
    staff = Office()
    enact_vessel_with_plurals(staff)
    bill = open_plural_bill(staff)
    expect staff.described(bill) == [missing_vessel(1)]
    _ = give(staff.clerk, "", :english, "vessel", "vessels")
    _ = give(staff.clerk, "", :french, "bâtiment", "bâtiments")
    expect staff.revision(bill) == 5 and staff.described(bill) == [missing_vessel(2)]
    expect refusal(staff.publish(bill)) == "409 unsettled_conflict"

    staff.settle_all(bill)
    settled = staff.reviser.get("{bill}/findings").json_at("findings.0")
    _ = withdraw(staff.clerk, "", :french, "bâtiment", "bâtiments")
    expect staff.described(bill) == [missing_vessel(1), missing_vessel(2, "settled")]
    expect staff.reviser.get("{bill}/findings").json_at("findings.1") == settled
  })
}

test "a form that's also a term is checked as both, and its own forms don't carry over" {
  with_server(() => {
    staff = Office()
    texts: List<(Text, Text)> = [("The court.", "La cour."), ("The course.", "Le cours.")]
    staff.enact(texts, [definition("court", "cour"), plain_pairing("course", "cours")])
    _ = give(staff.clerk, "", :english, "court", "courts")
    _ = give(staff.clerk, "", :french, "cour", "cours")
    _ = give(staff.clerk, "", :french, "cours", "leçon")

    bill = staff.open_bill()
    staff.write(bill, "1", "The courts.", "Les cours.")
    staff.write(bill, "2", "The court.", "La leçon.")
    expect staff.described(bill) == [
      "1 advisory missing_counterpart french cours:  / course",
      "2 blocking missing_counterpart english court:  / cour",
      "2 advisory missing_counterpart french cours:  / course",
    ]
  })
}

test "forms are matched as terms are, and sorted as they're shown" {
  with_server(() => {
    staff = Office()
    enact_vessel_with_plurals(staff)
    for wording in ["Vessel’s", "vessel\u{2212}like", "vessel  of war", "VESSEL'S"] {
      expect give(staff.clerk, "", :english, "Vessel", wording).status() == 204
    }

    expect entry("vessel").1 == `{"english":["vessel of war","vessel's","vessel-like"],"french":[]}`
  })
}

test "only the clerk changes a public form, and only a real form of a public term" {
  with_server(() => {
    staff = Office()
    enact_vessel_with_plurals(staff)
    for (client, status) in [(staff.reviser, 403), (anonymous(), 401)] {
      expect give(client, "", :english, "vessel", "vessels").status() == status
      expect withdraw(client, "", :english, "vessel", "vessels").status() == status
    }

    staff.pair(staff.open_bill(), "boat", "bateau")
    expect refusal(give(staff.clerk, "", :english, "boat", "boats")) == "400 unknown_term"
    expect refusal(give(staff.clerk, "", :french, "vessel", "vessels")) == "400 unknown_term"
    expect withdraw(staff.clerk, "", :english, "boat", "boats").status() == 204
    for wording in ["Vessel", "...", "", "s".repeat(255)] {
      expect give(staff.clerk, "", :english, "vessel", wording).status() == 400
      expect withdraw(staff.clerk, "", :english, "vessel", wording).status() == 400
    }

    expect entry("vessel") == (2, no_forms)
  })
}

// ## A bill's own forms

test "a bill's own forms change its findings, and nothing else until it's published" {
  with_server(() => {
    staff = Office()
    enact_vessel_with_plurals(staff)
    (bill, other) = (open_plural_bill(staff), open_plural_bill(staff))
    expect give(staff.reviser, bill, :english, "vessel", "vessels").int_at("revision") == 6
    for _ in 0..2 {
      expect give(staff.reviser, bill, :french, "bâtiment", "bâtiments").int_at("revision") == 7
    }

    own = `[{"language":"english","term":"vessel","form":"vessels"},`
      + `{"language":"french","term":"bâtiment","form":"bâtiments"}]`
    expect staff.french.get("{bill}/draft").json_at("forms") == own
    expect staff.described(bill) == [missing_vessel(2)]
    expect staff.french.get("{other}/draft").json_at("forms") == "[]"
    expect staff.described(other) == [missing_vessel(1)]
    expect entry("vessel") == (2, no_forms)

    staff.settle_all(bill)
    findings = staff.reviser.get("{bill}/findings").body
    expect refusal(staff.reviser.post("{bill}/publish", office.release(5))) == "409 stale_revision"
    expect staff.reviser.post("{bill}/publish", office.release(7)).status() == 201
    expect entry("vessel") == (5, vessel_forms)
    expect staff.described(other) == [missing_vessel(2)]

    _ = withdraw(staff.clerk, "", :english, "vessel", "vessels")
    _ = withdraw(staff.clerk, "", :french, "bâtiment", "bâtiments")
    expect entry("vessel") == (2, no_forms)
    expect staff.reviser.get("{bill}/findings").body == findings
    expect staff.french.get("{bill}/draft").json_at("forms") == own
    expect refusal(give(staff.reviser, bill, :english, "vessel", "boats")) == "409 published"
    expect refusal(withdraw(staff.reviser, bill, :english, "vessel", "vessels")) == "409 published"
  })
}

fn ship_counts() -> (Int, Int) {
  found = anonymous().get("/concordance?english=ship")
  (found.int_at("pairings.0.count"), found.int_at("pairings.1.count"))
}

test "a bill's own forms weigh its pairings in the published provisions" {
  with_server(() => {
    staff = Office()
    enact_ship_with_plurals(staff)
    bill = staff.open_bill()
    staff.write(bill, "1", "A ship may dock.", "Le navire peut accoster.")
    expect staff.described(bill)
      == ["1 advisory rival_counterparts english ship: navire / vaisseau"]
    _ = give(staff.reviser, bill, :english, "ship", "ships")
    _ = give(staff.reviser, bill, :french, "navire", "navires")
    expect staff.described(bill) == [] and ship_counts() == (1, 2)
    expect staff.publish(bill).status() == 201 and ship_counts() == (4, 2)
  })
}

test "a bill keeps its form when the term is unlisted, or the same public form is withdrawn" {
  with_server(() => {
    staff = Office()
    enact_vessel_with_plurals(staff)
    bill = open_plural_bill(staff)
    _ = give(staff.clerk, "", :english, "vessel", "vessels")
    expect give(staff.reviser, bill, :english, "vessel", "vessels").int_at("revision") == 6
    _ = withdraw(staff.clerk, "", :english, "vessel", "vessels")
    expect staff.described(bill) == [missing_vessel(1), missing_vessel(2)]

    staff.pair(bill, "drone", "drone")
    expect give(staff.reviser, bill, :english, "drone", "drones").int_at("revision") == 8
    expect staff.french.delete("{bill}/terms?english=drone&french=drone").int_at("revision") == 9
    expect staff.french.get("{bill}/draft").text_at("forms.0.form") == "drones"
    expect give(staff.reviser, bill, :english, "drone", "drones").int_at("revision") == 9
    expect withdraw(staff.reviser, bill, :english, "drone", "drones").int_at("revision") == 10
    expect refusal(give(staff.reviser, bill, :english, "drone", "drones")) == "400 unknown_term"
  })
}

test "only the reviser changes a bill's form, and only a real form of a known term" {
  with_server(() => {
    staff = Office()
    enact_vessel_with_plurals(staff)
    (bill, outsider) = (open_plural_bill(staff), office.hire(staff.clerk, "bo"))
    for other in [staff.english, staff.french, staff.clerk] {
      expect refusal(give(other, bill, :english, "vessel", "vessels")) == "403 not_your_part"
      expect refusal(withdraw(other, bill, :english, "vessel", "vessels")) == "403 not_your_part"
    }

    expect give(outsider, bill, :english, "vessel", "vessels").status() == 404
    staff.pair(staff.open_bill(), "boat", "bateau")
    expect refusal(give(staff.reviser, bill, :english, "boat", "boats")) == "400 unknown_term"
    expect refusal(give(staff.reviser, bill, :french, "vessel", "vessels")) == "400 unknown_term"
    for wording in ["Vessel", "..."] {
      expect give(staff.reviser, bill, :english, "vessel", wording).status() == 400
    }

    expect withdraw(staff.reviser, bill, :english, "vessel", "vessels").status() == 200
    expect staff.revision(bill) == 5
  })
}

// ## A new law's forms

test "an imported law's forms decide what it contains, and its pairing outlasts them" {
  with_server(() => {
    staff = Office()
    texts: List<(Text, Text)> = [
      ("Peace officers may enter.", "Les agents de la paix peuvent entrer."),
    ]
    listed: List<TypedPairing> = [definition("peace officer", "agent de la paix")]
    english = TypedForm { language: :english, term: "peace officer", form: "peace officers" }
    french = TypedForm { language: :french, term: "agent de la paix", form: "agents de la paix" }
    expect refusal(staff.import_law("c. P", texts, listed, [english])) == "400 unused_pairing"
    expect staff.import_law("c. P", texts, listed, [english, french]).status() == 201
    expect entry("peace officer")
      == (1, `{"english":["peace officers"],"french":["agents de la paix"]}`)

    _ = withdraw(staff.clerk, "", :english, "peace officer", "peace officers")
    expect entry("peace officer") == (0, `{"english":[],"french":["agents de la paix"]}`)
    expect anonymous().get("/concordance").json_at("pairings.0.defined") == "true"

    bill = staff.open_bill()
    staff.write(bill, "1", "A peace officer.", "Un agent de la paix.")
    staff.write(bill, "2", "A peace officer.", "Un policier.")
    expect staff.described(bill)
      == ["2 blocking missing_counterpart english peace officer:  / agent de la paix"]
  })
}

test "an import gives at most 4,000 forms, of known terms, which apply to the earlier laws" {
  with_server(() => {
    staff = Office()
    enact_vessel_with_plurals(staff)
    texts: List<(Text, Text)> = [("Yes.", "Oui.")]
    plural = TypedForm { language: :french, term: "bâtiment", form: "bâtiments" }
    unknown = TypedForm { ..plural, language: :english }
    expect refusal(staff.import_law("c. 2", texts, [], [plural, unknown])) == "400 unknown_term"
    expect staff.import_law("c. 2", texts, [], [TypedForm { ..plural, form: "Bâtiment" }]).status()
      == 400

    most = List.filled_by(3_999, n => TypedForm { ..plural, form: "b{n}" }) + [plural]
    one_more = TypedForm { ..plural, form: "navires" }
    expect refusal(staff.import_law("c. 2", texts, [], most + [one_more])) == "409 too_large"
    expect entry("vessel") == (2, no_forms)
    expect staff.import_law("c. 2", texts, [], most + [plural]).status() == 201
    expect entry("vessel").0 == 3
  })
}

test "what was private at publication stays so, whatever forms or laws come later" {
  with_server(() => {
    staff = Office()
    enact_vessel_with_plurals(staff)
    enact_ship_with_plurals(staff)
    bill = staff.open_bill()
    staff.write(bill, "1", "Vessels may dock.", "Les navires peuvent accoster.")
    staff.pair(bill, "vessel", "navire")
    staff.pair(bill, "drone", "drone")
    expect give(staff.reviser, bill, :english, "drone", "drones").status() == 200
    expect staff.described(bill) == [] and staff.publish(bill).status() == 201

    expect give(staff.clerk, "", :english, "vessel", "vessels").status() == 204
    expect give(staff.clerk, "", :french, "navire", "navires").status() == 204
    expect entry("vessel") == (2, `{"english":["vessels"],"french":[]}`)
    expect refusal(give(staff.clerk, "", :english, "drone", "drones")) == "400 unknown_term"

    staff.enact([("A drone.", "Un drone.")], [plain_pairing("drone", "drone")])
    expect entry("drone") == (1, no_forms)
  })
}

// ## Races and failures

test "a bill that races with the clerk's form is published only if it came first" {
  with_server(() => {
    staff = Office()
    enact_vessel_with_plurals(staff)
    bill = staff.open_bill()
    staff.write(bill, "1", "Vessels may dock.", "Les navires peuvent accoster.")
    (published, given, own) = simulate(
      only: [],
      () => tasks.all(
        () => staff.reviser.post("{bill}/publish", office.release(3)),
        () => give(staff.clerk, "", :english, "vessel", "vessels"),
        () => give(staff.reviser, bill, :french, "bâtiment", "bâtiments"),
      ),
    )

    expect given.status() == 204
    expect entry("vessel") == (2, `{"english":["vessels"],"french":[]}`)
    if published.status() == 201 {
      expect refusal(own) == "409 published" and staff.described(bill) == []
    } else {
      expect refusal(published) is "409 unsettled_conflict" | "409 stale_revision"
      expect own.int_at("revision") == 4 and staff.described(bill) == [missing_vessel(1)]
    }
  })
}

test "whatever fails, a form and its counts are saved together" {
  with_server(() => {
    staff = Office()
    enact_vessel_with_plurals(staff)
    reply = simulate(() => give(staff.clerk, "", :french, "bâtiment", "bâtiments"))
    now = entry("vessel")
    expect now == (3, `{"english":[],"french":["bâtiments"]}`)
      or (now == (2, no_forms) and reply.end is not :status(204))
  })
}
