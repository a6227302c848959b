import server/scenarios
import ./office { Office, refusal, with_server }

with scenarios

test "the clerk opens a bill for three different people who have accounts" {
  with_server(() => {
    staff = Office()
    opened = staff.open_for(office.team("a_en", "a_fr", "a_rev"))
    expect opened.status() == 201 and opened.text_at("team.reviser") == "a_rev"
    expect refusal(staff.open_for(office.team("a_en", "a_fr", "A_EN"))) == "400 bad_team"
    expect refusal(staff.open_for(office.team("a_en", "a_fr", "a_fr"))) == "400 bad_team"
    expect refusal(staff.open_for(office.team("a_en", "a_en", "a_rev"))) == "400 bad_team"
    expect refusal(staff.open_for(office.team("a_en", "a_fr", "nobody"))) == "400 bad_team"
    expect staff.clerk.delete("/members/a_rev").status() == 204
    expect refusal(staff.open_for(office.team("a_en", "a_fr", "a_rev"))) == "400 bad_team"
  })
}

test "each drafter changes only their own title" {
  with_server(() => {
    staff = Office()
    bill = staff.open_bill()
    title = `{"text":"Loi sur les ports"}`
    for other in [staff.english, staff.reviser, staff.clerk] {
      expect refusal(other.put("{bill}/title/french", title)) == "403 not_your_part"
    }

    expect staff.french.put("{bill}/title/french", title).int_at("revision") == 2
    expect staff.english.get(bill).json_at("title")
      == `{"english":"Act a","french":"Loi sur les ports"}`
  })
}

test "a title can't be just a byte order mark" {
  with_server(() => {
    staff = Office()
    bill = staff.open_bill()
    expect staff.french.put("{bill}/title/french", office.side("\u{feff}")).status() == 400
    expect staff.french.get(bill).text_at("title.french") == "Loi a"
  })
}

test "someone who is replaced loses the bill" {
  with_server(() => {
    staff = Office()
    (bill, ann) = (staff.open_bill(), office.hire(staff.clerk, "ann"))
    expect ann.get(bill).status() == 404 and ann.get("/bills").int_at("bills.size") == 0

    names = office.team("ann", "a_fr", "a_rev")
    expect staff.reviser.put("{bill}/team", names).status() == 403
    expect staff.clerk.put("{bill}/team", names).status() == 200
    expect ann.get(bill).status() == 200 and ann.get("/bills").int_at("bills.size") == 1
    expect staff.english.get(bill).status() == 404
    expect staff.english.put("{bill}/title/english", `{"text":"Mine"}`).status() == 404
  })
}

test "only the clerk discards a draft" {
  with_server(() => {
    staff = Office()
    bill = staff.open_bill()
    expect staff.reviser.delete(bill).status() == 403
    expect staff.clerk.delete(bill).status() == 204
    expect staff.reviser.get(bill).status() == 404
  })
}
