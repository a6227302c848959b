import tasks
import server/scenarios { anonymous, kill, start }
import ./office { Office, definition, plain_pairing, refusal, side, with_server }

with scenarios

// Each finding's provision and status.
fn statuses(staff: Office, bill: Str, query: Str = "") -> Text {
  staff.findings(bill, query).map(it => "{it.provision} {it.status}").join(", ")
}

test "only the reviser settles a finding, and they can reopen it" {
  with_server(() => {
    staff = Office()
    bill = staff.open_conflicting_bill()
    settlement = staff.first_blocking(bill)
    for other in [staff.english, staff.french, staff.clerk] {
      expect refusal(other.put(settlement, office.ruling)) == "403 not_your_part"
    }

    expect staff.reviser.put(settlement, office.ruling).status() == 204
    for other in [staff.english, staff.french, staff.clerk] {
      expect refusal(other.delete(settlement)) == "403 not_your_part"
    }

    expect statuses(staff, bill) == "1 settled, 2 blocking"
    expect staff.french.get("{bill}/findings").text_at("findings.0.settlement.reviser") == "a_rev"

    expect staff.reviser.delete(settlement).status() == 204
    expect statuses(staff, bill) == "1 blocking, 2 blocking"
  })
}

test "editing either side reopens that provision's findings, even if the edit is undone" {
  with_server(() => {
    staff = Office()
    bill = staff.open_conflicting_bill()
    for (drafter, language) in [(staff.english, "english"), (staff.french, "french")] {
      staff.settle_all(bill)
      path = "{bill}/provisions/1/{language}"
      text = drafter.get("{bill}/draft").text_at("provisions.0.{language}")
      _ = drafter.put(path, side(text))
      expect statuses(staff, bill) == "1 settled, 2 settled"

      _ = drafter.put(path, side("{text} "))
      expect statuses(staff, bill) == "1 blocking, 2 settled"
      _ = drafter.put(path, side(text))
      expect statuses(staff, bill) == "1 blocking, 2 settled"
    }
  })
}

test "a settlement that races with an edit never covers the new text" {
  with_server(() => {
    staff = Office()
    bill = staff.open_conflicting_bill()
    settlement = staff.first_blocking(bill)
    _ = simulate(
      only: [],
      () => tasks.all(
        () => staff.reviser.put(settlement, office.ruling),
        () => staff.english.put("{bill}/provisions/1/english", side("No vessel may dock.")),
      ),
    )

    expect statuses(staff, bill) == "1 blocking, 2 blocking"
    expect refusal(staff.reviser.put(settlement, office.ruling)) == "409 stale_finding"
  })
}

test "a finding that was settled as advice reopens when its term is defined" {
  with_server(() => {
    staff = Office()
    bill = staff.open_bill()
    staff.write(bill, "1", "A dock.", "Un bassin.")
    staff.pair(bill, "dock", "quai")
    finding = staff.reviser.get("{bill}/findings?status=advisory").text_at("findings.0.id")
    expect staff.reviser.put("{bill}/settlements/{finding}", office.ruling).status() == 204
    staff.pair(bill, "dock", "quai", defined: true)
    expect statuses(staff, bill) == "1 blocking"
  })
}

test "findings come in pages" {
  with_server(() => {
    staff = Office()
    bill = staff.open_conflicting_bill()
    expect statuses(staff, bill, "limit=1") == "1 blocking"
    next = staff.reviser.get("{bill}/findings?limit=1").text_at("next")
    expect statuses(staff, bill, "from={next}") == "2 blocking"
  })
}

test "a page has all of a provision's findings, English first, in the order of the text" {
  with_server(() => {
    staff = Office()
    texts: List<(Text, Text)> = [("dock", "quai"), ("ship", "navire"), ("toll", "péage")]
    staff.enact(texts, texts.map(((english, french)) => plain_pairing(english, french)))
    bill = staff.open_bill_with("A ship leaves a dock.", "Un péage est dû.")
    staff.write(bill, "2", "A toll.", "Un droit.")

    first = json.decode<FindingList>(staff.reviser.get("{bill}/findings?limit=1").body)
    expect first.findings.map(it => "{it.provision} {it.term}") == ["1 ship", "1 dock", "1 péage"]
    expect first.next == "2"
    last = json.decode<FindingList>(staff.reviser.get("{bill}/findings?limit=1&from=2").body)
    expect last.findings.map(it => "{it.provision} {it.term}") == ["2 toll"] and last.next is none
  })
}

test "a finding keeps its id and its latest settlement when the bill is retitled" {
  with_server(() => {
    staff = Office()
    staff.enact_officer()
    bill = staff.open_bill_with("An officer signs.", "Un cadre signe.")
    id = "1-bbd3e3004fab348b"
    expect staff.findings(bill).map(it => it.id) == [id]
    for ruling in [`{"reason":"First."}`, `{"reason":"Second."}`] {
      expect staff.reviser.put("{bill}/settlements/{id}", ruling).status() == 204
    }

    expect staff.english.put("{bill}/title/english", side("Officer Act")).int_at("revision") == 4
    for _ in 0..2 {
      retitled = staff.french.put("{bill}/title/french", side("Loi sur le cadre"))
      expect retitled.int_at("revision") == 5
    }

    expect staff.findings(bill).map(it => "{it.id} {it.status}") == ["{id} settled"]
    expect staff.reviser.get("{bill}/findings").text_at("findings.0.settlement.reason") == "Second."
    expect staff.reviser.post("{bill}/publish", office.release(5)).status() == 201
  })
}

// ## What's customary

// These laws list no terms.
fn enact_navire(staff: Office, times: Int) {
  for _ in 0..times { staff.enact([("The ship pays.", "Le navire paie.")], []) }
}

fn enact_vaisseau(staff: Office, defined: Bool = true) {
  listed = terms.TypedPairing { english: "ship", french: "vaisseau", defined }
  staff.enact([("The ship is seized.", "Le vaisseau est saisi.")], [listed])
}

// It calls a ship "navire" and then "vaisseau", and lists these counterparts.
fn open_ship_bill(staff: Office, counterparts: [Str]) -> Text {
  bill = staff.open_bill()
  staff.write(bill, "1", "A ship docks.", "Le navire accoste.")
  staff.write(bill, "2", "A ship leaves.", "Le vaisseau part.")
  for french in counterparts { staff.pair(bill, "ship", french) }
  bill
}

test "a bill's pairing is weighed in laws that didn't list it, and for that bill alone" {
  with_server(() => {
    staff = Office()
    enact_navire(staff, times: 5)
    enact_vaisseau(staff, defined: false)
    bill = open_ship_bill(staff, ["navire"])
    expect staff.described(bill)
      == ["2 advisory rival_counterparts english ship: vaisseau / navire"]
    staff.pair(bill, "ship", "navire", defined: true)
    expect staff.described(bill)
      == ["2 blocking rival_counterparts english ship: vaisseau / navire"]
    expect refusal(staff.publish(bill)) == "409 unsettled_conflict"

    concordance = anonymous().get("/concordance")
    expect concordance.int_at("pairings.size") == 1
    expect concordance.text_at("pairings.0.french") == "vaisseau"
    expect concordance.int_at("pairings.0.count") == 1
    expect anonymous().get("/concordance/contexts?english=ship&french=navire").status() == 404
    expect staff.described(open_ship_bill(staff, []))
      == ["1 advisory missing_counterpart english ship:  / vaisseau"]

    staff.settle_all(bill)
    expect staff.publish(bill).status() == 201
  })
}

test "a bill's pairing can tie with a law's, unless the law defines it" {
  with_server(() => {
    staff = Office()
    enact_navire(staff, times: 1)
    enact_vaisseau(staff, defined: false)
    bill = open_ship_bill(staff, ["navire"])
    expect staff.described(bill) == [
      "1 advisory rival_counterparts english ship: navire / navire,vaisseau",
      "2 advisory rival_counterparts english ship: vaisseau / navire,vaisseau",
    ]

    enact_navire(staff, times: 1)
    enact_vaisseau(staff)
    expect staff.described(bill)
      == ["1 blocking rival_counterparts english ship: navire / vaisseau"]
  })
}

test "the laws decide between two pairings that only the bill lists" {
  with_server(() => {
    staff = Office()
    enact_navire(staff, times: 5)
    expect staff.described(open_ship_bill(staff, ["navire", "vaisseau"]))
      == ["2 advisory rival_counterparts english ship: vaisseau / navire"]
  })
}

// two_worlds can't take a scene with this many words, so both worlds get the same exact answers.
test "a team can't tell from its own bill what another team's draft says or lists" {
  has_secret = each(false, true)
  with_server(() => {
    (staff, others) = (Office("a"), Office("b"))
    if has_secret {
      secret = open_ship_bill(others, ["vaisseau"])
      others.pair(secret, "ship", "navire", defined: true)
      expect others.reviser.put("{secret}/forms", office.form(:french, "navire", "vaisseau"))
          .status()
        == 200
      others.settle_all(secret)
    }

    bill = open_ship_bill(staff, [])
    expect staff.described(bill) == []
    expect staff.french.delete("{bill}/terms?english=ship&french=navire").int_at("revision") == 5
    for french in ["navire", "vaisseau"] { staff.pair(bill, "ship", french) }
    expect staff.described(bill) == [
      "1 advisory rival_counterparts english ship: navire / navire,vaisseau",
      "2 advisory rival_counterparts english ship: vaisseau / navire,vaisseau",
    ]

    expect staff.reviser.post("{bill}/publish", office.release(7)).status() == 201
    for french in ["navire", "vaisseau"] {
      entry = anonymous().get("/concordance?english=ship&french={french}")
      expect entry.int_at("pairings.0.count") == 1
        and entry.json_at("pairings.0.defined") == "false"
    }
  })
}

// ## A law's definition

fn count_of(english: Str, french: Str) -> Int {
  anonymous()
    .get("/concordance?english={english}&french={french.percent_encode()}")
    .int_at("pairings.0.count")
}

test "a law's definition outranks a commoner pairing, until a law defines that too" {
  with_server(() => {
    staff = Office()
    texts: List<(Text, Text)> = [
      ("A vessel pays.", "Un navire paie."),
      ("A vessel stops.", "Un navire arrête."),
    ]
    staff.enact(texts, [plain_pairing("vessel", "navire")])
    staff.enact([("A vessel sails.", "Un bâtiment navigue.")], [definition("vessel", "bâtiment")])

    bill = staff.open_bill()
    staff.write(bill, "1", "A vessel docks.", "Un navire accoste.")
    staff.write(bill, "2", "A vessel docks.", "Un bâtiment accoste.")
    expect staff.described(bill)
      == ["1 blocking rival_counterparts english vessel: navire / bâtiment"]
    expect refusal(staff.publish(bill)) == "409 unsettled_conflict"
    expect count_of("vessel", "navire") == 2 and count_of("vessel", "bâtiment") == 1

    staff.enact([("A vessel turns.", "Un navire vire.")], [definition("vessel", "navire")])
    expect staff.described(bill)
      == ["2 blocking rival_counterparts english vessel: bâtiment / navire"]
  })
}

test "one bill's settled exceptions don't overturn a law's definition" {
  with_server(() => {
    staff = Office()
    staff.enact_officer()
    exceptions = staff.open_bill()
    staff.write(exceptions, "1", "An officer signs.", "Un cadre signe.")
    staff.write(exceptions, "2", "An officer votes.", "Un cadre vote.")
    staff.pair(exceptions, "officer", "cadre")
    staff.settle_all(exceptions)
    expect staff.publish(exceptions).status() == 201
    expect count_of("officer", "cadre") == 2 and count_of("officer", "dirigeant") == 1

    bill = staff.open_bill()
    staff.write(bill, "1", "An officer leaves.", "Un dirigeant part.")
    staff.write(bill, "2", "An officer leaves.", "Un cadre part.")
    expect staff.described(bill)
      == ["2 blocking rival_counterparts english officer: cadre / dirigeant"]

    staff.pair(bill, "officer", "cadre", defined: true)
    expect staff.described(bill) == [
      "1 blocking rival_counterparts english officer: dirigeant / cadre,dirigeant",
      "2 blocking rival_counterparts english officer: cadre / cadre,dirigeant",
    ]
  })
}

// ## Publishing

const new_pairing = "/concordance?english=vessel&french=navire"

test "a bill is published, and counted, only once its conflicts over defined terms are settled" {
  with_server(() => {
    staff = Office()
    bill = staff.open_conflicting_bill()
    staff.write(bill, "3", "The waterway is free.", "Le canal est gratuit.")
    _ = staff.reviser.put(staff.first_blocking(bill), office.ruling)
    expect refusal(staff.publish(bill)) == "409 unsettled_conflict"

    staff.settle_all(bill)
    _ = staff.french.put("{bill}/provisions/1/french", side("Tout navire peut accoster."))
    expect refusal(staff.publish(bill)) == "409 unsettled_conflict"

    staff.settle_all(bill)
    expect statuses(staff, bill) == "1 settled, 2 settled, 3 advisory"
    expect anonymous().get(new_pairing).int_at("pairings.size") == 0
    law = staff.publish(bill).text_at("id")
    expect anonymous().get(new_pairing).int_at("pairings.0.count") == 2
    expect anonymous().get("/laws/{law}").json_at("provisions")
      == staff.reviser.get("{bill}/draft").json_at("provisions")
  })
}

test "neither version is published without the other" {
  with_server(() => {
    staff = Office()
    bill = staff.open_bill()
    expect refusal(staff.publish(bill)) == "409 incomplete"
    staff.write(bill, "1", "Yes.", "Oui.")
    for (english, french) in [("No.", ""), ("", "Non."), ("No.", "\u{a0}\u{200b}")] {
      staff.write(bill, "2", english, french)
      expect refusal(staff.publish(bill)) == "409 incomplete"
    }
  })
}

test "a published bill can't change, or be published again" {
  with_server(() => {
    staff = Office()
    bill = staff.open_bill()
    staff.write(bill, "1", "Yes.", "Oui.")
    expect refusal(staff.english.post("{bill}/publish", office.release(3))) == "403 not_your_part"
    expect staff.publish(bill).status() == 201
    expect staff.english.get(bill).json_at("published") == "true"

    expect refusal(staff.publish(bill)) == "409 published"
    expect refusal(staff.english.put("{bill}/provisions/1/english", side("No."))) == "409 published"
    expect refusal(staff.clerk.delete(bill)) == "409 published"
  })
}

test "an edit that races with publication is never published unread" {
  with_server(() => {
    staff = Office()
    bill = staff.open_bill()
    staff.write(bill, "1", "Yes.", "Oui.")
    (published, edited) = simulate(
      only: [],
      () => tasks.all(
        () => staff.reviser.post("{bill}/publish", office.release(3)),
        () => staff.french.put("{bill}/provisions/1/french", side("Non.")),
      ),
    )

    if published.status() == 201 {
      expect refusal(edited) == "409 published"
    } else {
      expect refusal(published) == "409 stale_revision" and edited.status() == 200
    }
  })
}

test "of two bills that define a term differently, only one is published" {
  with_server(() => {
    staff = Office()
    rivals = ["quai", "bassin"].map(french => {
      bill = staff.open_bill()
      staff.write(bill, "1", "A dock.", "Un {french}.")
      staff.pair(bill, "dock", french, defined: true)
      bill
    })

    replies = simulate(only: [], () => tasks.map_index(2, i => staff.publish(rivals[i])))
    refused = replies.filter(reply => reply.status() != 201)
    expect refused.map(refusal) == ["409 unsettled_conflict"]
  })
}

test "whatever fails, a law and its counts are saved together, and once" {
  with_server(() => {
    staff = Office()
    bill = staff.open_conflicting_bill()
    staff.settle_all(bill)
    release = office.release(staff.revision(bill))
    reply = simulate(() => staff.reviser.post("{bill}/publish", release))

    is_law = anonymous().get("/laws").int_at("laws.size") == 2
    expect is_law or reply.end is not :status(201)
    expect anonymous().get(new_pairing).int_at("pairings.size") == Int(is_law)
    expect staff.publish(bill).status() == if is_law { 409 } else { 201 }
    expect anonymous().get(new_pairing).int_at("pairings.0.count") == 2
  })
}

// ## A published bill's findings

test "advice that was left open stays advice, though a later law defines its term" {
  with_server(() => {
    staff = Office()
    enact_navire(staff, times: 5)
    bill = open_ship_bill(staff, ["navire", "vaisseau"])
    draft = open_ship_bill(staff, ["navire", "vaisseau"])
    before = staff.reviser.get("{bill}/findings").body
    expect staff.publish(bill).status() == 201
    enact_vaisseau(staff)

    expect statuses(staff, bill) == "2 advisory"
    expect staff.reviser.get("{bill}/findings").body == before
    expect statuses(staff, bill, "status=blocking") == ""
    expect statuses(staff, draft) == "1 blocking"
  })
}

test "a ruling outlasts publication, later laws and a restart, and stays private" {
  with_server(() => {
    staff = Office()
    enact_vaisseau(staff)
    bill = staff.open_bill()
    staff.write(bill, "1", "A ship docks.", "Le navire accoste.")
    staff.pair(bill, "ship", "navire")
    expect staff.reviser.put(staff.first_blocking(bill), `{"reason":"Treaty."}`).status() == 204
    before = staff.reviser.get("{bill}/findings")
    expect before.text_at("findings.0.settlement.reason") == "Treaty."

    law = staff.publish(bill).text_at("id")
    expect staff.described(bill) == ["1 settled rival_counterparts english ship: navire / vaisseau"]
    expect staff.reviser.get("{bill}/findings").body == before.body

    enact_navire(staff, times: 5)
    kill()
    start([])
    settlement = "{bill}/settlements/{before.text_at("findings.0.id")}"
    expect refusal(staff.reviser.delete(settlement)) == "409 published"
    expect staff.clerk.delete("/members/a_rev").status() == 204
    expect staff.clerk.get("{bill}/findings").body == before.body
    expect office.hire(staff.clerk, "bo").get("{bill}/findings").status() == 404

    for (french, count) in [("navire", 6), ("vaisseau", 1)] {
      contexts = anonymous().get("/concordance/contexts?english=ship&french={french}")
      expect contexts.int_at("pairing.count") == count and not contexts.contains("Treaty.")
    }

    for path in ["/laws", "/laws/{law}", "/concordance"] {
      expect not anonymous().get(path).contains("Treaty.")
    }
  })
}

test "a published bill's findings are filtered and paged as its draft's were" {
  with_server(() => {
    staff = Office()
    bill = staff.open_conflicting_bill()
    staff.write(bill, "10", "A vessel on the waterway.", "Un navire sur le canal.")
    staff.settle_all(bill)
    queries = [
      "", "status=settled", "status=advisory", "status=blocking", "limit=1", "from=2&limit=2",
    ]
    before = queries.map(query => staff.french.get("{bill}/findings?{query}").body)
    expect staff.publish(bill).status() == 201
    expect statuses(staff, bill) == "1 settled, 2 settled, 10 settled, 10 advisory"
    expect queries.map(query => staff.french.get("{bill}/findings?{query}").body) == before
  })
}

test "publication doesn't bring back a settled finding that had gone" {
  with_server(() => {
    staff = Office()
    bill = open_ship_bill(staff, ["navire"])
    finding = staff.reviser.get("{bill}/findings").text_at("findings.0.id")
    expect staff.reviser.put("{bill}/settlements/{finding}", office.ruling).status() == 204
    expect staff.french.delete("{bill}/terms?english=ship&french=navire").status() == 200
    expect staff.publish(bill).status() == 201
    enact_vaisseau(staff)
    expect statuses(staff, bill) == ""
  })
}
