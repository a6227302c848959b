import server/scenarios
import ./office { Office, refusal, shipping_act, with_server }

with scenarios

test "the clerk opens a bill for three different people who have accounts" {
  with_server(() => {
    staff = Office()
    opened = staff.open_for(office.team("a_en", "a_fr", "a_rev"))
    expect opened.status() == 201 and opened.text_at("team.reviser") == "a_rev"
    expect refusal(staff.open_for(office.team("a_en", "a_fr", "A_EN"))) == "400 bad_team"
    expect refusal(staff.open_for(office.team("a_en", "a_fr", "a_fr"))) == "400 bad_team"
    expect refusal(staff.open_for(office.team("a_en", "a_en", "a_rev"))) == "400 bad_team"
    expect refusal(staff.open_for(office.team("a_en", "a_fr", "nobody"))) == "400 bad_team"
    expect staff.clerk.delete("/members/a_rev").status() == 204
    expect refusal(staff.open_for(office.team("a_en", "a_fr", "a_rev"))) == "400 bad_team"
  })
}

test "each drafter changes only their own title" {
  with_server(() => {
    staff = Office()
    bill = staff.open_bill()
    title = `{"text":"Loi sur les ports"}`
    for other in [staff.english, staff.reviser, staff.clerk] {
      expect refusal(other.put("{bill}/title/french", title)) == "403 not_your_part"
    }

    expect staff.french.put("{bill}/title/french", title).int_at("revision") == 2
    expect staff.english.get(bill).json_at("title")
      == `{"english":"Act a","french":"Loi sur les ports"}`
  })
}

test "a title can't be just a byte order mark" {
  with_server(() => {
    staff = Office()
    bill = staff.open_bill()
    expect staff.french.put("{bill}/title/french", office.side("\u{feff}")).status() == 400
    expect staff.french.get(bill).text_at("title.french") == "Loi a"
  })
}

// Only the last two can be seen.
table Character    | text: Str  | is_visible: Bool {
  space            | " "        | false
  no_break_space   | "\u{a0}"   | false
  zero_width_space | "\u{200b}" | false
  soft_hyphen      | "\u{ad}"   | false
  byte_order_mark  | "\u{feff}" | false
  control          | "\u{1}"    | false
  letter           | "é"        | true
  placeholder      | "?"        | true
}

type Characters = List<Character> where it.size <= 3

test "each route takes a title or a citation just if it can be seen" (characters: Characters) {
  text = characters.map(it => it.text).join("")
  quoted = json.quote(text)
  with_server(() => {
    staff = Office()
    bill = staff.open_bill()
    names = office.team("a_en", "a_fr", "a_rev")
    new_bill = `{"title":{"english":"Act","french":"Loi"},"team":` + names + "}"
    replies = [
      staff.english.put("{bill}/title/english", office.side(text)),
      staff.french.put("{bill}/title/french", office.side(text)),
      staff.clerk.post("/bills", new_bill.replace(`"Act"`, quoted)),
      staff.clerk.post("/bills", new_bill.replace(`"Loi"`, quoted)),
      staff.clerk.post("/laws", shipping_act.replace(`"1990, c. 1"`, quoted)),
      staff.clerk.post("/laws", shipping_act.replace(`"Shipping Act"`, quoted)),
      staff.clerk.post(
        "/laws",
        shipping_act.replace(`"Loi sur la marine marchande"`, quoted).replace("c. 1", "c. 2"),
      ),
    ]

    is_visible = characters.any(it => it.is_visible)
    expect replies.map(reply => reply.status())
      == if is_visible { [200, 200, 201, 201, 201, 201, 201] } else { List.filled(7, 400) }
  })
}

test "someone who is replaced loses the bill" {
  with_server(() => {
    staff = Office()
    (bill, ann) = (staff.open_bill(), office.hire(staff.clerk, "ann"))
    expect ann.get(bill).status() == 404 and ann.get("/bills").int_at("bills.size") == 0

    names = office.team("ann", "a_fr", "a_rev")
    expect staff.reviser.put("{bill}/team", names).status() == 403
    expect staff.clerk.put("{bill}/team", names).status() == 200
    expect ann.get(bill).status() == 200 and ann.get("/bills").int_at("bills.size") == 1
    expect staff.english.get(bill).status() == 404
    expect staff.english.put("{bill}/title/english", `{"text":"Mine"}`).status() == 404
  })
}

test "only the clerk discards a draft" {
  with_server(() => {
    staff = Office()
    bill = staff.open_bill()
    expect staff.reviser.delete(bill).status() == 403
    expect staff.clerk.delete(bill).status() == 204
    expect staff.reviser.get(bill).status() == 404
  })
}
