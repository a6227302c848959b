// A term isn't checked where it's only part of a longer one.
import server/scenarios { anonymous }
import ./office { Office, definition, give, list, missing, plain_pairing, unlist, with_server }

with scenarios

test "good drafting with longer terms is published with nothing settled" {
  with_server(() => {
    staff = Office()
    staff.enact_longer_terms()
    bill = staff.open_bill_with("A peace officer may enter.", "L'agent de la paix peut entrer.")
    staff.write(bill, "2", "The Treasury Board decides.", "Le Conseil du Trésor décide.")
    expect staff.described(bill) == []
    expect staff.publish(bill).status() == 201
  })
}

test "one use outside a longer term is enough, and the longer term is checked too" {
  with_server(() => {
    staff = Office()
    staff.enact_longer_terms()
    bill = staff.open_bill_with(
      "A peace officer may arrest an officer.",
      "L'agent de la paix peut arrêter un cadre.",
    )
    staff.write(bill, "2", "A peace officer may enter.", "Le policier peut entrer.")
    staff.write(
      bill,
      "3",
      "In time of peace, officer training stops.",
      "En temps de paix, la formation cesse.",
    )
    expect staff.described(bill) == [
      missing("officer", "dirigeant"),
      missing("peace officer", "agent de la paix", number: 2),
      missing("officer", "dirigeant", number: 3),
    ]
  })
}

test "a term is inside a bill's form of a longer term in that bill alone" {
  with_server(() => {
    staff = Office()
    staff.enact_longer_terms()
    (english, french) = ("Peace officers may enter.", "Les agents de la paix peuvent entrer.")
    (bill, other) = (staff.open_bill_with(english, french), staff.open_bill_with(english, french))
    expect give(staff.clerk, "", :english, "officer", "officers").status() == 204
    for it in [bill, other] {
      expect staff.described(it) == [missing("officer", "dirigeant")]
    }

    _ = give(staff.reviser, bill, :english, "peace officer", "peace officers")
    expect staff.described(bill) == [missing("peace officer", "agent de la paix")]
    _ = give(staff.reviser, bill, :french, "agent de la paix", "agents de la paix")
    expect staff.described(bill) == []
    expect staff.described(other) == [missing("officer", "dirigeant")]
  })
}

test "uses that overlap, or have the same words, are each checked" {
  with_server(() => {
    staff = Office()
    pairs: List<(Text, Text)> = [
      ("service", "prestation"),
      ("public service", "fonction publique"),
      ("service provider", "fournisseur"),
    ]
    staff.enact(pairs, pairs.map(((english, french)) => plain_pairing(english, french)))
    bill = staff.open_bill_with("A public service provider pays.", "Un organisme paie.")
    public = missing("public service", "fonction publique", "advisory")
    provider = missing("service provider", "fournisseur", "advisory")
    expect staff.described(bill) == [public, provider]

    expect give(staff.clerk, "", :english, "service", "service provider").status() == 204
    expect staff.described(bill) == [public, missing("service", "prestation", "advisory"), provider]
  })
}

test "a term inside a longer one is still counted, and still found as a counterpart" {
  with_server(() => {
    staff = Office()
    staff.enact(
      [("A vehicle.", "Un véhicule."), ("A motor vehicle.", "Un véhicule automobile.")],
      [plain_pairing("vehicle", "véhicule"), plain_pairing("motor vehicle", "véhicule automobile")],
    )
    vehicle = anonymous().get("/concordance?english=vehicle")
    expect vehicle.int_at("pairings.0.count") == 2
    expect anonymous().get(vehicle.text_at("pairings.0.contexts")).int_at("contexts.size") == 2
    expect anonymous().get("/concordance?english=motor+vehicle").int_at("pairings.0.count") == 1
    expect staff.described(
      staff.open_bill_with("A vehicle stops.", "Un véhicule automobile arrête.")
    ) == ["1 advisory missing_counterpart french véhicule automobile:  / motor vehicle"]
  })
}

test "a bill's longer term reaches other drafts once it's published, and no published bill" {
  with_server(() => {
    staff = Office()
    staff.enact([("The board.", "La commission.")], [plain_pairing("board", "commission")])
    (english, french) = ("The school board meets.", "Le conseil scolaire siège.")
    (bill, other) = (staff.open_bill_with(english, french), staff.open_bill_with(english, french))
    advice = missing("board", "commission", "advisory")
    for it in [bill, other] { expect staff.described(it) == [advice] }

    expect list(staff.english, bill, "school board", "conseil scolaire").status() == 200
    expect staff.described(bill) == [] and staff.described(other) == [advice]

    // This one is published first, and keeps its advice.
    earlier = staff.open_bill_with(english, french)
    expect staff.publish(earlier).status() == 201
    expect staff.publish(bill).status() == 201
    expect staff.described(other) == [] and staff.described(earlier) == [advice]
  })
}

test "a finding comes back with its id and settlement when the longer term is unlisted" {
  with_server(() => {
    staff = Office()
    staff.enact_longer_terms()
    bill = staff.open_bill_with("The returning officer counts.", "Le directeur du scrutin compte.")
    expect staff.described(bill) == [missing("officer", "dirigeant")]
    staff.settle_all(bill)
    settled = staff.reviser.get("{bill}/findings").json_at("findings")

    staff.pair(bill, "returning officer", "directeur du scrutin")
    expect staff.described(bill) == []
    _ = unlist(staff.reviser, bill, "returning officer", "directeur du scrutin")
    expect staff.described(bill) == [missing("officer", "dirigeant", "settled")]
    expect staff.reviser.get("{bill}/findings").json_at("findings") == settled
  })
}

test "a counterpart isn't found where it's only part of another counterpart of the same term" {
  with_server(() => {
    staff = Office()
    staff.enact([("The board meets.", "Le conseil siège.")], [plain_pairing("board", "conseil")])
    staff.enact(
      [("The board acts.", "Le conseil d'administration agit.")],
      [definition("board", "conseil d'administration")],
    )

    board = anonymous().get("/concordance?english=board")
    expect board.int_at("pairings.0.count") == 2 and board.int_at("pairings.1.count") == 1

    bill = staff.open_bill_with("The board signs.", "Le conseil d'administration signe.")
    staff.write(bill, "2", "The board signs.", "Le conseil signe.")
    staff.write(bill, "3", "The board signs.", "Le conseil d'administration ou le conseil signe.")
    over_board = "blocking rival_counterparts english board"
    expect staff.described(bill) == [
      "2 {over_board}: conseil / conseil d'administration",
      "3 {over_board}: conseil,conseil d'administration / conseil d'administration",
    ]
  })
}

test "the shorter of two counterparts stays customary if neither is defined" {
  with_server(() => {
    staff = Office()
    staff.enact(
      [
        ("The board meets.", "Le conseil siège."),
        ("The board acts.", "Le conseil d'administration agit."),
      ],
      [plain_pairing("board", "conseil"), plain_pairing("board", "conseil d'administration")],
    )
    bill = staff.open_bill_with("The board signs.", "Le conseil d'administration signe.")
    staff.write(bill, "2", "The board signs.", "Le conseil signe.")
    expect staff.described(bill)
      == ["1 advisory rival_counterparts english board: conseil d'administration / conseil"]
    expect staff.publish(bill).status() == 201
  })
}
