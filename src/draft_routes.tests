import tasks
import server/scenarios
import ./office { Office, list, refusal, side, with_server }

with scenarios

test "each drafter writes only their own side" {
  with_server(() => {
    staff = Office()
    bill = staff.open_bill()
    french = "{bill}/provisions/1/french"
    expect staff.french.put(french, side("Le port.")).int_at("revision") == 2
    for other in [staff.english, staff.reviser, staff.clerk] {
      expect refusal(other.put(french, side("Le havre."))) == "403 not_your_part"
      expect refusal(other.delete(french)) == "403 not_your_part"
    }

    expect staff.english.get("{bill}/draft").json_at("provisions")
      == `[{"number":"1","english":"","french":"Le port."}]`
  })
}

test "both sides are kept when they're written at the same time" {
  with_server(() => {
    staff = Office()
    bill = staff.open_bill()
    _ = simulate(
      only: [],
      () => tasks.all(
        () => staff.english.put("{bill}/provisions/1/english", side("The port.")),
        () => staff.french.put("{bill}/provisions/1/french", side("Le port.")),
      ),
    )

    expect staff.reviser.get("{bill}/draft").json_at("provisions")
      == `[{"number":"1","english":"The port.","french":"Le port."}]`
  })
}

test "a provision is gone once both drafters have erased it" {
  with_server(() => {
    staff = Office()
    bill = staff.open_bill()
    staff.write(bill, "1", "The port.", "Le port.")
    _ = staff.english.delete("{bill}/provisions/1/english")
    expect staff.reviser.get("{bill}/draft").text_at("provisions.0.french") == "Le port."
    _ = staff.french.delete("{bill}/provisions/1/french")
    expect staff.reviser.get("{bill}/draft").int_at("provisions.size") == 0
  })
}

test "an inserted provision's number is read as a decimal" {
  with_server(() => {
    staff = Office()
    bill = staff.open_bill()
    for number in ["10", "2.2", "2", "2.11", "2.01", "2.1"] { staff.write(bill, number, "a", "b") }
    draft = json.decode<DraftView>(staff.reviser.get("{bill}/draft").body)
    expect draft.provisions.map(it => "{it.number}").join(" ") == "2 2.01 2.1 2.11 2.2 10"

    for number in ["0", "02", "2.", "2.10", ".1", "2.1.1", "x", "+2", "123456"] {
      expect staff.english.put("{bill}/provisions/{number}/english", side("a")).status() == 404
    }
  })
}

test "either drafter lists a pairing, and a different spelling is the same one" {
  with_server(() => {
    staff = Office()
    bill = staff.open_bill()
    expect list(staff.french, bill, "Waterway", "cours d’eau").status() == 200
    _ = staff.english.put("{bill}/terms", office.pairing("waterway", "COURS  D'EAU", false))
    expect staff.reviser.get("{bill}/draft").json_at("terms")
      == `[{"english":"waterway","french":"cours d'eau","defined":false}]`

    _ = staff.english.delete("{bill}/terms?english=waterway&french=cours+d%27eau")
    expect staff.reviser.get("{bill}/draft").int_at("terms.size") == 0
  })
}
