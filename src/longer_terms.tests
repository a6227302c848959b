// A term isn't checked where it's only part of a longer one.
import tasks
import server/scenarios { anonymous }
import ./office {
  Office, definition, give, list, missing, plain_pairing, refusal, unlist, with_server,
}

with scenarios

test "good drafting with longer terms is published with nothing settled" {
  with_server(() => {
    staff = Office()
    staff.enact_longer_terms()
    bill = staff.open_bill_with("A peace officer may enter.", "L'agent de la paix peut entrer.")
    staff.write(bill, "2", "The Treasury Board decides.", "Le Conseil du Trésor décide.")
    expect staff.described(bill) == []
    expect staff.publish(bill).status() == 201
  })
}

test "one use outside a longer term is enough, and the longer term is checked too" {
  with_server(() => {
    staff = Office()
    staff.enact_longer_terms()
    bill = staff.open_bill_with(
      "A peace officer may arrest an officer.",
      "L'agent de la paix peut arrêter un cadre.",
    )
    staff.write(bill, "2", "A peace officer may enter.", "Le policier peut entrer.")
    staff.write(
      bill,
      "3",
      "In time of peace, officer training stops.",
      "En temps de paix, la formation cesse.",
    )
    expect staff.described(bill) == [
      missing("officer", "dirigeant"),
      missing("peace officer", "agent de la paix", number: 2),
      missing("officer", "dirigeant", number: 3),
    ]
  })
}

test "a bill's form of a longer term hides a term in that bill alone" {
  with_server(() => {
    staff = Office()
    staff.enact_longer_terms()
    (english, french) = ("Peace officers may enter.", "Les agents de la paix peuvent entrer.")
    (bill, other) = (staff.open_bill_with(english, french), staff.open_bill_with(english, french))
    expect give(staff.clerk, "", :english, "officer", "officers").status() == 204
    for it in [bill, other] {
      expect staff.described(it) == [missing("officer", "dirigeant")]
    }

    _ = give(staff.reviser, bill, :english, "peace officer", "peace officers")
    expect staff.described(bill) == [missing("peace officer", "agent de la paix")]
    _ = give(staff.reviser, bill, :french, "agent de la paix", "agents de la paix")
    expect staff.described(bill) == []
    expect staff.described(other) == [missing("officer", "dirigeant")]
  })
}

test "uses that overlap, or cover the same words, are each checked" {
  with_server(() => {
    staff = Office()
    pairs: List<(Text, Text)> = [
      ("service", "prestation"),
      ("public service", "fonction publique"),
      ("service provider", "fournisseur"),
    ]
    staff.enact(pairs, pairs.map(((english, french)) => plain_pairing(english, french)))
    bill = staff.open_bill_with("A public service provider pays.", "Un organisme paie.")
    public = missing("public service", "fonction publique", "advisory")
    provider = missing("service provider", "fournisseur", "advisory")
    expect staff.described(bill) == [public, provider]

    expect give(staff.clerk, "", :english, "service", "service provider").status() == 204
    expect staff.described(bill) == [public, missing("service", "prestation", "advisory"), provider]
  })
}

test "a term inside a longer one is still counted, and still found as a counterpart" {
  with_server(() => {
    staff = Office()
    staff.enact(
      [("A vehicle.", "Un véhicule."), ("A motor vehicle.", "Un véhicule automobile.")],
      [plain_pairing("vehicle", "véhicule"), plain_pairing("motor vehicle", "véhicule automobile")],
    )
    vehicle = anonymous().get("/concordance?english=vehicle")
    expect vehicle.int_at("pairings.0.count") == 2
    expect anonymous().get(vehicle.text_at("pairings.0.contexts")).int_at("contexts.size") == 2
    expect anonymous().get("/concordance?english=motor+vehicle").int_at("pairings.0.count") == 1
    expect staff.described(
      staff.open_bill_with("A vehicle stops.", "Un véhicule automobile arrête.")
    ) == ["1 advisory missing_counterpart french véhicule automobile:  / motor vehicle"]
  })
}

test "a bill's longer term reaches other drafts once it's published, and no published bill" {
  with_server(() => {
    staff = Office()
    staff.enact([("The board.", "La commission.")], [plain_pairing("board", "commission")])
    (english, french) = ("The school board meets.", "Le conseil scolaire siège.")
    (bill, other) = (staff.open_bill_with(english, french), staff.open_bill_with(english, french))
    advice = missing("board", "commission", "advisory")
    for it in [bill, other] { expect staff.described(it) == [advice] }

    expect list(staff.english, bill, "school board", "conseil scolaire").status() == 200
    expect staff.described(bill) == [] and staff.described(other) == [advice]

    // This one is published first, and keeps its advice.
    earlier = staff.open_bill_with(english, french)
    expect staff.publish(earlier).status() == 201
    expect staff.publish(bill).status() == 201
    expect staff.described(other) == [] and staff.described(earlier) == [advice]
  })
}

test "a finding comes back with its id and settlement when the longer term is unlisted" {
  with_server(() => {
    staff = Office()
    staff.enact_longer_terms()
    bill = staff.open_bill_with("The returning officer counts.", "Le directeur du scrutin compte.")
    expect staff.described(bill) == [missing("officer", "dirigeant")]
    staff.settle_all(bill)
    settled = staff.reviser.get("{bill}/findings").json_at("findings")

    staff.pair(bill, "returning officer", "directeur du scrutin")
    expect staff.described(bill) == []
    _ = unlist(staff.reviser, bill, "returning officer", "directeur du scrutin")
    expect staff.described(bill) == [missing("officer", "dirigeant", "settled")]
    expect staff.reviser.get("{bill}/findings").json_at("findings") == settled
  })
}

test "a counterpart isn't found where it's only part of another counterpart of the same term" {
  with_server(() => {
    staff = Office()
    staff.enact([("The board meets.", "Le conseil siège.")], [plain_pairing("board", "conseil")])
    staff.enact(
      [("The board acts.", "Le conseil d'administration agit.")],
      [definition("board", "conseil d'administration")],
    )

    board = anonymous().get("/concordance?english=board")
    expect board.int_at("pairings.0.count") == 2 and board.int_at("pairings.1.count") == 1

    bill = staff.open_bill_with("The board signs.", "Le conseil d'administration signe.")
    staff.write(bill, "2", "The board signs.", "Le conseil signe.")
    staff.write(bill, "3", "The board signs.", "Le conseil d'administration ou le conseil signe.")
    over_board = "blocking rival_counterparts english board"
    expect staff.described(bill) == [
      "2 {over_board}: conseil / conseil d'administration",
      "3 {over_board}: conseil,conseil d'administration / conseil d'administration",
    ]
  })
}

// ## What a drafter may list

test "a drafter can't clear a blocking finding by listing a longer term" {
  with_server(() => {
    staff = Office()
    staff.enact_longer_terms()
    bill = staff.open_bill_with("An officer signs.", "Un cadre signe.")
    staff.write(bill, "2", "The committee meets.", "Le conseil local siège.")
    before = staff.reviser.get("{bill}/findings").body
    since = scenarios.checkpoint()
    for drafter in [staff.english, staff.french] {
      for defined in [false, true] {
        reply = list(drafter, bill, "an officer", "un cadre", defined)
        expect refusal(reply) == "403 not_your_part"
        expect reply.text_at("message")
          == `"officer" is defined or paired with a defined term, so ask the reviser to make this change`
        expect refusal(list(drafter, bill, "panel", "conseil local", defined))
          == "403 not_your_part"
      }
    }

    scenarios.wait(2m)
    expect since.was_logged("/bills/:id/terms") and since.places_reached("officer") == []
    expect staff.reviser.get("{bill}/draft").int_at("terms.size") == 0
    expect staff.reviser.get("{bill}/findings").body == before
    expect refusal(staff.publish(bill)) == "409 unsettled_conflict"

    staff.pair(bill, "an officer", "un cadre")
    expect staff.described(bill) == ["2 blocking missing_counterpart french conseil:  / council"]
  })
}

test "nor by erasing the provision, listing the term, and writing it back" {
  with_server(() => {
    staff = Office()
    staff.enact_officer()
    bill = staff.open_bill_with("x", "Un cadre signe.")
    reply = list(staff.english, bill, "an officer", "un cadre")
    staff.write(bill, "1", "An officer signs.", "Un cadre signe.")
    expect staff.described(bill) == [missing("officer", "dirigeant")]
    expect refusal(reply) == "403 not_your_part"
  })
}

test "only the reviser lists, changes or unlists a term that has a guarded one inside it" {
  with_server(() => {
    staff = Office()
    staff.enact_officer()
    (bill, drafter) = (staff.open_bill(), staff.english)
    (english, french) = ("returning officer", "directeur du scrutin")
    expect refusal(list(drafter, bill, "an officer", "un cadre")) == "403 not_your_part"
    expect refusal(list(drafter, bill, "a manager", "un dirigeant")) == "403 not_your_part"
    expect refusal(list(drafter, bill, english, french)) == "403 not_your_part"
    expect unlist(drafter, bill, english, french).int_at("revision") == 1

    expect list(staff.reviser, bill, english, french).int_at("revision") == 2
    expect list(drafter, bill, english, french).int_at("revision") == 2
    expect refusal(list(drafter, bill, english, french, defined: true)) == "403 not_your_part"
    expect refusal(unlist(drafter, bill, english, french)) == "403 not_your_part"

    expect list(drafter, bill, "scrutineer", french).status() == 200
    expect list(drafter, bill, "officeholder", "titulaire").status() == 200
    expect list(drafter, bill, "manager", "officer supérieur").status() == 200
  })
}

test "that goes by the bill's own guarded terms, and by its forms of either term" {
  with_server(() => {
    staff = Office()
    staff.enact_officer()
    (bill, other) = (staff.open_bill(), staff.open_bill())
    staff.pair(bill, "officer", "cadre")
    expect give(staff.reviser, bill, :english, "officer", "officers").status() == 200
    for (english, french) in [("the manager", "le cadre"), ("all officers", "tous")] {
      expect refusal(list(staff.french, bill, english, french)) == "403 not_your_part"
      expect list(staff.french, other, english, french).status() == 200
    }

    staff.pair(bill, "staff", "personnel")
    expect give(staff.reviser, bill, :english, "staff", "an officer").status() == 200
    expect unlist(staff.reviser, bill, "staff", "personnel").status() == 200
    expect refusal(list(staff.french, bill, "staff", "personnel")) == "403 not_your_part"
  })
}

test "a settlement doesn't let a drafter list it" {
  with_server(() => {
    staff = Office()
    staff.enact_longer_terms()
    bill = staff.open_bill_with("A chief officer or a port officer.", "Un chef ou un capitaine.")
    staff.pair(bill, "chief officer", "chef")
    staff.settle_all(bill)
    expect refusal(list(staff.english, bill, "port officer", "capitaine")) == "403 not_your_part"
    expect staff.described(bill) == [missing("officer", "dirigeant", "settled")]
  })
}

test "a term that was listed before the one inside it was guarded stays listed" {
  with_server(() => {
    staff = Office()
    bill = staff.open_bill_with("A port officer signs.", "Un capitaine signe.")
    expect list(staff.english, bill, "port officer", "capitaine").status() == 200
    staff.enact_officer()
    expect staff.described(bill) == []
    expect refusal(unlist(staff.english, bill, "port officer", "capitaine")) == "403 not_your_part"
  })
}

test "a term isn't inside one that has just the same words" {
  with_server(() => {
    staff = Office()
    staff.enact_officer()
    bill = staff.open_bill_with("It's signed by an officer.", "Un cadre signe.")
    expect list(staff.english, bill, "officer.", "cadre").status() == 200
    expect give(staff.reviser, bill, :french, "cadre", "dirigeant").status() == 200
    expect list(staff.english, bill, "executive", "cadre").status() == 200
    expect staff.described(bill).has(missing("officer", "dirigeant"))
  })
}

test "a drafter can't clear one through a form, of either the longer term or the shorter" {
  with_server(() => {
    staff = Office()
    staff.enact_longer_terms()
    expect give(staff.clerk, "", :english, "officer", "officers").status() == 204
    bill = staff.open_bill_with("Port officers sign.", "Les capitaines signent.")
    expect refusal(list(staff.french, bill, "port officers", "capitaines")) == "403 not_your_part"

    staff.pair(bill, "master", "capitaines")
    expect give(staff.reviser, bill, :english, "master", "port officers").status() == 200
    expect unlist(staff.reviser, bill, "master", "capitaines").status() == 200
    expect refusal(list(staff.french, bill, "master", "capitaines")) == "403 not_your_part"
    expect staff.described(bill) == [missing("officer", "dirigeant")]
  })
}

test "nor one over a term that's only paired with a defined term, or that ends in a mark" {
  with_server(() => {
    staff = Office()
    staff.enact_longer_terms()
    bill = staff.open_bill_with("A chief exec. signs.", "Un patron signe.")
    staff.pair(bill, "exec.", "dirigeant")
    expect refusal(list(staff.english, bill, "chief exec", "patron")) == "403 not_your_part"
    expect staff.described(bill) == [missing("exec.", "dirigeant")]
  })
}

test "a longer term that races with a definition is saved only if it came first" {
  with_server(() => {
    staff = Office()
    bill = staff.open_bill()
    (defined, listed) = simulate(
      only: [],
      () => tasks.all(
        () => list(staff.english, bill, "officer", "dirigeant", defined: true),
        () => list(staff.french, bill, "port officer", "capitaine"),
      ),
    )

    if defined.int_at("revision") == 2 {
      expect refusal(listed) == "403 not_your_part"
    } else {
      expect listed.int_at("revision") == 2
    }
  })
}
