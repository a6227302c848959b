import tasks
import server/scenarios
import ./office { Office, definition, list, plain_pairing, refusal, side, unlist, with_server }

with scenarios

test "each drafter writes only their own side" {
  with_server(() => {
    staff = Office()
    bill = staff.open_bill()
    french = "{bill}/provisions/1/french"
    expect staff.french.put(french, side("Le port.")).int_at("revision") == 2
    for other in [staff.english, staff.reviser, staff.clerk] {
      expect refusal(other.put(french, side("Le havre."))) == "403 not_your_part"
      expect refusal(other.delete(french)) == "403 not_your_part"
    }

    expect staff.english.get("{bill}/draft").json_at("provisions")
      == `[{"number":"1","english":"","french":"Le port."}]`
  })
}

test "both sides are kept when they're written at the same time" {
  with_server(() => {
    staff = Office()
    bill = staff.open_bill()
    _ = simulate(
      only: [],
      () => tasks.all(
        () => staff.english.put("{bill}/provisions/1/english", side("The port.")),
        () => staff.french.put("{bill}/provisions/1/french", side("Le port.")),
      ),
    )

    expect staff.reviser.get("{bill}/draft").json_at("provisions")
      == `[{"number":"1","english":"The port.","french":"Le port."}]`
  })
}

test "a provision is gone once both drafters have erased it" {
  with_server(() => {
    staff = Office()
    bill = staff.open_bill()
    staff.write(bill, "1", "The port.", "Le port.")
    _ = staff.english.delete("{bill}/provisions/1/english")
    expect staff.reviser.get("{bill}/draft").text_at("provisions.0.french") == "Le port."
    _ = staff.french.delete("{bill}/provisions/1/french")
    expect staff.reviser.get("{bill}/draft").int_at("provisions.size") == 0
  })
}

test "an inserted provision's number is read as a decimal" {
  with_server(() => {
    staff = Office()
    bill = staff.open_bill()
    for number in ["10", "2.2", "2", "2.11", "2.01", "2.1"] { staff.write(bill, number, "a", "b") }
    draft = json.decode<DraftView>(staff.reviser.get("{bill}/draft").body)
    expect draft.provisions.map(it => "{it.number}").join(" ") == "2 2.01 2.1 2.11 2.2 10"

    for number in ["0", "02", "2.", "2.10", ".1", "2.1.1", "x", "+2", "123456"] {
      expect staff.english.put("{bill}/provisions/{number}/english", side("a")).status() == 404
    }
  })
}

test "either drafter lists a pairing, and a different spelling is the same one" {
  with_server(() => {
    staff = Office()
    bill = staff.open_bill()
    expect list(staff.french, bill, "Waterway", "cours d’eau").status() == 200
    _ = staff.english.put("{bill}/terms", office.pairing("waterway", "COURS  D'EAU", false))
    expect staff.reviser.get("{bill}/draft").json_at("terms")
      == `[{"english":"waterway","french":"cours d'eau","defined":false}]`

    _ = staff.english.delete("{bill}/terms?english=waterway&french=cours+d%27eau")
    expect staff.reviser.get("{bill}/draft").int_at("terms.size") == 0
  })
}

test "only the reviser withdraws a definition" {
  with_server(() => {
    staff = Office()
    bill = staff.open_bill()
    expect list(staff.french, bill, "ship", "navire", defined: true).status() == 200
    listing = "{bill}/terms?english=ship&french=navire"
    for drafter in [staff.english, staff.french] {
      expect drafter.put("{bill}/terms", office.pairing("ship", "navire", false)).status() == 403
      expect drafter.delete(listing).status() == 403
    }

    expect staff.reviser.delete(listing).status() == 200
    expect staff.reviser.get("{bill}/draft").int_at("terms.size") == 0
  })
}

// ## Guarded terms

// It defines vessel/bâtiment, but has "vessel" with "le" more often.
fn enact_vessel_and_ferry(staff: Office) {
  texts: List<(Text, Text)> = [
    ("A vessel pays.", "Le bâtiment paie."),
    ("A vessel stops.", "Le traversier arrête."),
  ]
  staff.enact(texts, [definition("vessel", "bâtiment")])
}

test "a drafter can't clear a blocking finding by listing a common word" {
  with_server(() => {
    staff = Office()
    enact_vessel_and_ferry(staff)
    (bill, empty) = (staff.open_bill(), staff.open_bill())
    staff.write(bill, "1", "A vessel may dock.", "Le navire peut accoster.")
    before = staff.reviser.get("{bill}/findings").body
    for drafter in [staff.english, staff.french] {
      for defined in [false, true] {
        reply = list(drafter, bill, "vessel", "le", defined)
        expect staff.described(bill)
          == ["1 blocking missing_counterpart english vessel:  / bâtiment"]
        expect refusal(reply) == "403 not_your_part"
        expect refusal(list(drafter, empty, "vessel", "le", defined)) == "403 not_your_part"
      }
    }

    expect staff.revision(bill) == 3
    expect staff.reviser.get("{bill}/findings").body == before
    expect refusal(staff.publish(bill)) == "409 unsettled_conflict"
  })
}

test "the reviser lists a guarded term, and a drafter can only leave it as it is" {
  with_server(() => {
    staff = Office()
    enact_vessel_and_ferry(staff)
    bill = staff.open_bill()
    staff.write(bill, "1", "A vessel may dock.", "Le navire peut accoster.")
    expect list(staff.reviser, bill, "vessel", "navire").int_at("revision") == 4
    for drafter in [staff.english, staff.french] {
      expect list(drafter, bill, "vessel", "navire").int_at("revision") == 4
      expect unlist(drafter, bill, "vessel", "le").int_at("revision") == 4
      expect refusal(unlist(drafter, bill, "vessel", "navire")) == "403 not_your_part"
      expect refusal(list(drafter, bill, "vessel", "navire", defined: true)) == "403 not_your_part"
    }

    expect staff.described(bill)
      == ["1 blocking rival_counterparts english vessel: navire / bâtiment"]
  })
}

test "a drafter can't clear a blocking finding by unlisting a pairing" {
  with_server(() => {
    staff = Office()
    enact_vessel_and_ferry(staff)
    bill = staff.open_bill()
    staff.write(bill, "1", "A vessel or a boat", "Le bâtiment")
    expect refusal(list(staff.english, bill, "boat", "bâtiment")) == "403 not_your_part"
    expect list(staff.reviser, bill, "boat", "bâtiment").status() == 200

    expect refusal(unlist(staff.english, bill, "boat", "bâtiment")) == "403 not_your_part"
    expect refusal(list(staff.english, bill, "boat", "le")) == "403 not_your_part"
    expect staff.described(bill)
      == ["1 blocking rival_counterparts french bâtiment: boat,vessel / vessel"]

    expect unlist(staff.reviser, bill, "boat", "bâtiment").status() == 200
    expect staff.described(bill) == []
  })
}

test "a term that the concordance pairs with a defined term is guarded" {
  with_server(() => {
    staff = Office()
    enact_vessel_and_ferry(staff)
    texts: List<(Text, Text)> = [
      ("A boat pays.", "Le bâtiment paie."),
      ("A boat stops.", "Le canot arrête."),
    ]
    staff.enact(texts, [plain_pairing("boat", "bâtiment")])

    bill = staff.open_bill()
    staff.write(bill, "1", "A boat may dock.", "Le canot peut accoster.")
    expect refusal(list(staff.french, bill, "boat", "le")) == "403 not_your_part"
    expect staff.described(bill) == ["1 blocking missing_counterpart english boat:  / bâtiment"]
  })
}

test "a drafter lists, unlists and defines other pairings, which guards them in that bill alone" {
  with_server(() => {
    staff = Office()
    enact_vessel_and_ferry(staff)
    (bill, drafter) = (staff.open_bill(), staff.french)
    expect list(drafter, bill, "port", "havre").int_at("revision") == 2
    expect unlist(drafter, bill, "port", "havre").int_at("revision") == 3
    for _ in 0..2 {
      expect list(drafter, bill, "drone", "drone", defined: true).int_at("revision") == 4
    }

    expect refusal(list(drafter, bill, "drone", "aéronef")) == "403 not_your_part"
    expect list(drafter, staff.open_bill(), "drone", "aéronef").status() == 200
  })
}

test "the refusal names the guarded term to the drafter, and not to the log" {
  with_server(() => {
    staff = Office()
    bill = staff.open_bill()
    staff.pair(bill, "drone", "aéronef sans pilote", defined: true)
    since = scenarios.checkpoint()
    expect list(staff.english, bill, "glider", "Aéronef sans pilote").text_at("message")
      == `"aéronef sans pilote" is defined or paired with a defined term, so ask the reviser to make this change`
    expect list(staff.english, bill, "drone", "planeur").text_at("message").starts_with(`"drone"`)
    scenarios.wait(2m)
    expect since.was_logged("/bills/:id/terms")
    expect since.places_reached("drone") == [] and since.places_reached("pilote") == []
  })
}

test "a listing that races with a definition is saved only if it came first" {
  with_server(() => {
    staff = Office()
    bill = staff.open_bill()
    (defined, listed) = simulate(
      only: [],
      () => tasks.all(
        () => list(staff.english, bill, "vessel", "bâtiment", defined: true),
        () => list(staff.french, bill, "vessel", "le"),
      ),
    )

    if defined.int_at("revision") == 2 {
      expect refusal(listed) == "403 not_your_part"
    } else {
      expect listed.int_at("revision") == 2
    }
  })
}
