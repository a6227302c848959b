// What a drafter may list, and what's left to the reviser.
import tasks
import server/scenarios
import ./office {
  Office, definition, give, list, missing, plain_pairing, refusal, unlist, with_server,
}

with scenarios

// ## Pairings with a guarded half

// It defines vessel/bâtiment, but has "vessel" with "le" more often.
fn enact_vessel_and_ferry(staff: Office) {
  texts: List<(Text, Text)> = [
    ("A vessel pays.", "Le bâtiment paie."),
    ("A vessel stops.", "Le traversier arrête."),
  ]
  staff.enact(texts, [definition("vessel", "bâtiment")])
}

test "only the reviser withdraws a definition" {
  with_server(() => {
    staff = Office()
    bill = staff.open_bill()
    expect list(staff.french, bill, "ship", "navire", defined: true).status() == 200
    listing = "{bill}/terms?english=ship&french=navire"
    for drafter in [staff.english, staff.french] {
      expect drafter.put("{bill}/terms", office.pairing("ship", "navire", false)).status() == 403
      expect drafter.delete(listing).status() == 403
    }

    expect staff.reviser.delete(listing).status() == 200
    expect staff.reviser.get("{bill}/draft").int_at("terms.size") == 0
  })
}

test "a drafter can't clear a blocking finding by listing a common word" {
  with_server(() => {
    staff = Office()
    enact_vessel_and_ferry(staff)
    (bill, empty) = (staff.open_bill(), staff.open_bill())
    staff.write(bill, "1", "A vessel may dock.", "Le navire peut accoster.")
    before = staff.reviser.get("{bill}/findings").body
    for drafter in [staff.english, staff.french] {
      for defined in [false, true] {
        reply = list(drafter, bill, "vessel", "le", defined)
        expect staff.described(bill)
          == ["1 blocking missing_counterpart english vessel:  / bâtiment"]
        expect refusal(reply) == "403 not_your_part"
        expect refusal(list(drafter, empty, "vessel", "le", defined)) == "403 not_your_part"
      }
    }

    expect staff.revision(bill) == 3
    expect staff.reviser.get("{bill}/findings").body == before
    expect refusal(staff.publish(bill)) == "409 unsettled_conflict"
  })
}

test "the reviser lists a guarded term, and a drafter can only leave it as it is" {
  with_server(() => {
    staff = Office()
    enact_vessel_and_ferry(staff)
    bill = staff.open_bill()
    staff.write(bill, "1", "A vessel may dock.", "Le navire peut accoster.")
    expect list(staff.reviser, bill, "vessel", "navire").int_at("revision") == 4
    for drafter in [staff.english, staff.french] {
      expect list(drafter, bill, "vessel", "navire").int_at("revision") == 4
      expect unlist(drafter, bill, "vessel", "le").int_at("revision") == 4
      expect refusal(unlist(drafter, bill, "vessel", "navire")) == "403 not_your_part"
      expect refusal(list(drafter, bill, "vessel", "navire", defined: true)) == "403 not_your_part"
    }

    expect staff.described(bill)
      == ["1 blocking rival_counterparts english vessel: navire / bâtiment"]
  })
}

test "a drafter can't clear a blocking finding by unlisting a pairing" {
  with_server(() => {
    staff = Office()
    enact_vessel_and_ferry(staff)
    bill = staff.open_bill()
    staff.write(bill, "1", "A vessel or a boat", "Le bâtiment")
    expect refusal(list(staff.english, bill, "boat", "bâtiment")) == "403 not_your_part"
    expect list(staff.reviser, bill, "boat", "bâtiment").status() == 200

    expect refusal(unlist(staff.english, bill, "boat", "bâtiment")) == "403 not_your_part"
    expect refusal(list(staff.english, bill, "boat", "le")) == "403 not_your_part"
    expect staff.described(bill)
      == ["1 blocking rival_counterparts french bâtiment: boat,vessel / vessel"]

    expect unlist(staff.reviser, bill, "boat", "bâtiment").status() == 200
    expect staff.described(bill) == []
  })
}

test "a term that the concordance pairs with a defined term is guarded" {
  with_server(() => {
    staff = Office()
    enact_vessel_and_ferry(staff)
    texts: List<(Text, Text)> = [
      ("A boat pays.", "Le bâtiment paie."),
      ("A boat stops.", "Le canot arrête."),
    ]
    staff.enact(texts, [plain_pairing("boat", "bâtiment")])

    bill = staff.open_bill()
    staff.write(bill, "1", "A boat may dock.", "Le canot peut accoster.")
    expect refusal(list(staff.french, bill, "boat", "le")) == "403 not_your_part"
    expect staff.described(bill) == ["1 blocking missing_counterpart english boat:  / bâtiment"]
  })
}

test "a drafter lists, unlists and defines other pairings, which guards them in that bill alone" {
  with_server(() => {
    staff = Office()
    enact_vessel_and_ferry(staff)
    (bill, drafter) = (staff.open_bill(), staff.french)
    expect list(drafter, bill, "port", "havre").int_at("revision") == 2
    expect unlist(drafter, bill, "port", "havre").int_at("revision") == 3
    for _ in 0..2 {
      expect list(drafter, bill, "drone", "drone", defined: true).int_at("revision") == 4
    }

    expect refusal(list(drafter, bill, "drone", "aéronef")) == "403 not_your_part"
    expect list(drafter, staff.open_bill(), "drone", "aéronef").status() == 200
  })
}

test "the refusal names the guarded term to the drafter, and not to the log" {
  with_server(() => {
    staff = Office()
    bill = staff.open_bill()
    staff.pair(bill, "drone", "aéronef sans pilote", defined: true)
    since = scenarios.checkpoint()
    expect list(staff.english, bill, "glider", "Aéronef sans pilote").text_at("message")
      == `"aéronef sans pilote" is defined or paired with a defined term, so ask the reviser to make this change`
    expect list(staff.english, bill, "drone", "planeur").text_at("message").starts_with(`"drone"`)
    scenarios.wait(2m)
    expect since.was_logged("/bills/:id/terms")
    expect since.places_reached("drone") == [] and since.places_reached("pilote") == []
  })
}

test "a listing that races with a definition is saved only if it came first" {
  with_server(() => {
    staff = Office()
    bill = staff.open_bill()
    (defined, listed) = simulate(
      only: [],
      () => tasks.all(
        () => list(staff.english, bill, "vessel", "bâtiment", defined: true),
        () => list(staff.french, bill, "vessel", "le"),
      ),
    )

    if defined.int_at("revision") == 2 {
      expect refusal(listed) == "403 not_your_part"
    } else {
      expect listed.int_at("revision") == 2
    }
  })
}

// ## Pairings with a guarded term inside a half

test "a drafter can't clear a blocking finding by listing a longer term" {
  with_server(() => {
    staff = Office()
    staff.enact_longer_terms()
    bill = staff.open_bill_with("An officer signs.", "Un cadre signe.")
    staff.write(bill, "2", "The committee meets.", "Le conseil local siège.")
    before = staff.reviser.get("{bill}/findings").body
    since = scenarios.checkpoint()
    for drafter in [staff.english, staff.french] {
      for defined in [false, true] {
        reply = list(drafter, bill, "an officer", "un cadre", defined)
        expect refusal(reply) == "403 not_your_part"
        expect reply.text_at("message")
          == `"officer" is defined or paired with a defined term, so ask the reviser to make this change`
        expect refusal(list(drafter, bill, "panel", "conseil local", defined))
          == "403 not_your_part"
      }
    }

    scenarios.wait(2m)
    expect since.was_logged("/bills/:id/terms") and since.places_reached("officer") == []
    expect staff.reviser.get("{bill}/draft").int_at("terms.size") == 0
    expect staff.reviser.get("{bill}/findings").body == before
    expect refusal(staff.publish(bill)) == "409 unsettled_conflict"

    staff.pair(bill, "an officer", "un cadre")
    expect staff.described(bill) == ["2 blocking missing_counterpart french conseil:  / council"]
  })
}

test "nor by erasing the provision, listing the term, and writing it back" {
  with_server(() => {
    staff = Office()
    staff.enact_officer()
    bill = staff.open_bill_with("x", "Un cadre signe.")
    reply = list(staff.english, bill, "an officer", "un cadre")
    staff.write(bill, "1", "An officer signs.", "Un cadre signe.")
    expect staff.described(bill) == [missing("officer", "dirigeant")]
    expect refusal(reply) == "403 not_your_part"
  })
}

test "only the reviser lists, changes or unlists a term that has a guarded one inside it" {
  with_server(() => {
    staff = Office()
    staff.enact_officer()
    (bill, drafter) = (staff.open_bill(), staff.english)
    (english, french) = ("returning officer", "directeur du scrutin")
    expect refusal(list(drafter, bill, "an officer", "un cadre")) == "403 not_your_part"
    expect refusal(list(drafter, bill, "a manager", "un dirigeant")) == "403 not_your_part"
    expect refusal(list(drafter, bill, english, french)) == "403 not_your_part"
    expect unlist(drafter, bill, english, french).int_at("revision") == 1

    expect list(staff.reviser, bill, english, french).int_at("revision") == 2
    expect list(drafter, bill, english, french).int_at("revision") == 2
    expect refusal(list(drafter, bill, english, french, defined: true)) == "403 not_your_part"
    expect refusal(unlist(drafter, bill, english, french)) == "403 not_your_part"

    expect list(drafter, bill, "scrutineer", french).status() == 200
    expect list(drafter, bill, "officeholder", "titulaire").status() == 200
    expect list(drafter, bill, "manager", "officer supérieur").status() == 200
  })
}

test "that goes by the bill's own guarded terms, and by its forms of either term" {
  with_server(() => {
    staff = Office()
    staff.enact_officer()
    (bill, other) = (staff.open_bill(), staff.open_bill())
    staff.pair(bill, "officer", "cadre")
    expect give(staff.reviser, bill, :english, "officer", "officers").status() == 200
    for (english, french) in [("the manager", "le cadre"), ("all officers", "tous")] {
      expect refusal(list(staff.french, bill, english, french)) == "403 not_your_part"
      expect list(staff.french, other, english, french).status() == 200
    }

    staff.pair(bill, "staff", "personnel")
    expect give(staff.reviser, bill, :english, "staff", "an officer").status() == 200
    expect unlist(staff.reviser, bill, "staff", "personnel").status() == 200
    expect refusal(list(staff.french, bill, "staff", "personnel")) == "403 not_your_part"
  })
}

test "a settlement doesn't let a drafter list it" {
  with_server(() => {
    staff = Office()
    staff.enact_longer_terms()
    bill = staff.open_bill_with("A chief officer or a port officer.", "Un chef ou un capitaine.")
    staff.pair(bill, "chief officer", "chef")
    staff.settle_all(bill)
    expect refusal(list(staff.english, bill, "port officer", "capitaine")) == "403 not_your_part"
    expect staff.described(bill) == [missing("officer", "dirigeant", "settled")]
  })
}

test "a term that was listed before the one inside it was guarded stays listed" {
  with_server(() => {
    staff = Office()
    bill = staff.open_bill_with("A port officer signs.", "Un capitaine signe.")
    expect list(staff.english, bill, "port officer", "capitaine").status() == 200
    staff.enact_officer()
    expect staff.described(bill) == []
    expect refusal(unlist(staff.english, bill, "port officer", "capitaine")) == "403 not_your_part"
  })
}

test "so does one that a later form puts a guarded term inside" {
  with_server(() => {
    staff = Office()
    staff.enact_officer()
    bill = staff.open_bill_with("All officers sign.", "Tous signent.")
    expect list(staff.english, bill, "all officers", "tous").status() == 200
    expect give(staff.clerk, "", :english, "officer", "officers").status() == 204
    expect staff.described(bill) == []

    expect refusal(unlist(staff.english, bill, "all officers", "tous")) == "403 not_your_part"
    expect unlist(staff.reviser, bill, "all officers", "tous").status() == 200
    expect staff.described(bill) == [missing("officer", "dirigeant")]
  })
}

test "a term isn't inside one that has just the same words" {
  with_server(() => {
    staff = Office()
    staff.enact_officer()
    bill = staff.open_bill_with("It's signed by an officer.", "Un cadre signe.")
    expect list(staff.english, bill, "officer.", "cadre").status() == 200
    expect give(staff.reviser, bill, :french, "cadre", "dirigeant").status() == 200
    expect list(staff.english, bill, "executive", "cadre").status() == 200
    expect staff.described(bill).has(missing("officer", "dirigeant"))
  })
}

test "a drafter can't clear one through a form, of either the longer term or the shorter" {
  with_server(() => {
    staff = Office()
    staff.enact_longer_terms()
    expect give(staff.clerk, "", :english, "officer", "officers").status() == 204
    bill = staff.open_bill_with("Port officers sign.", "Les capitaines signent.")
    expect refusal(list(staff.french, bill, "port officers", "capitaines")) == "403 not_your_part"

    staff.pair(bill, "master", "capitaines")
    expect give(staff.reviser, bill, :english, "master", "port officers").status() == 200
    expect unlist(staff.reviser, bill, "master", "capitaines").status() == 200
    expect refusal(list(staff.french, bill, "master", "capitaines")) == "403 not_your_part"
    expect staff.described(bill) == [missing("officer", "dirigeant")]
  })
}

test "nor one over a term that's only paired with a defined term, or that ends in a mark" {
  with_server(() => {
    staff = Office()
    staff.enact_longer_terms()
    bill = staff.open_bill_with("A chief exec. signs.", "Un patron signe.")
    staff.pair(bill, "exec.", "dirigeant")
    expect refusal(list(staff.english, bill, "chief exec", "patron")) == "403 not_your_part"
    expect staff.described(bill) == [missing("exec.", "dirigeant")]
  })
}

test "a longer term that races with a definition is saved only if it came first" {
  with_server(() => {
    staff = Office()
    bill = staff.open_bill()
    (defined, listed) = simulate(
      only: [],
      () => tasks.all(
        () => list(staff.english, bill, "officer", "dirigeant", defined: true),
        () => list(staff.french, bill, "port officer", "capitaine"),
      ),
    )

    if defined.int_at("revision") == 2 {
      expect refusal(listed) == "403 not_your_part"
    } else {
      expect listed.int_at("revision") == 2
    }
  })
}

// ## Which refusal a drafter gets

test "on a published bill, a listing that would be the reviser's still gets 403" {
  with_server(() => {
    staff = Office()
    staff.enact_officer()
    (bill, outsider) = (staff.open_bill_with("Yes.", "Oui."), office.hire(staff.clerk, "bo"))
    expect staff.publish(bill).status() == 201
    for drafter in [staff.english, staff.french] {
      expect refusal(list(drafter, bill, "officer", "cadre")) == "403 not_your_part"
      expect refusal(list(drafter, bill, "an officer", "un cadre")) == "403 not_your_part"
      expect refusal(list(drafter, bill, "port", "havre")) == "409 published"
      expect refusal(unlist(drafter, bill, "officer", "cadre")) == "409 published"
    }

    expect refusal(list(staff.reviser, bill, "an officer", "un cadre")) == "409 published"
    expect list(outsider, bill, "officer", "cadre").status() == 404
  })
}

test "a refusal names a guarded half before a term inside one, and English before French" {
  with_server(() => {
    staff = Office()
    staff.enact_officer()
    bill = staff.open_bill()
    staff.pair(bill, "inc.", "ltée", defined: true)
    expect list(staff.english, bill, "inc", "société").status() == 200
    for (english, french, named) in [
      ("inc tax", "impôt", "inc."),
      ("an officer", "dirigeant", "dirigeant"),
      ("an officer", "un dirigeant", "officer"),
    ] {
      reply = list(staff.english, bill, english, french)
      expect refusal(reply) == "403 not_your_part"
      expect reply.text_at("message").starts_with("\"{named}\" is defined")
    }
  })
}
