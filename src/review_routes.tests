import tasks
import server/scenarios
import ./office { Office, refusal, side, with_server }

with scenarios

// Each finding's provision and status.
fn statuses(staff: Office, bill: Str, query: Str = "") -> Text {
  page = json.decode<FindingList>(staff.english.get("{bill}/findings?{query}").body)
  page.findings.map(it => "{it.provision} {it.status.name}").join(", ")
}

test "only the reviser settles a finding, and they can reopen it" {
  with_server(() => {
    staff = Office()
    bill = staff.open_conflicting_bill()
    settlement = staff.first_blocking(bill)
    for other in [staff.english, staff.french, staff.clerk] {
      expect refusal(other.put(settlement, office.ruling)) == "403 not_your_part"
    }

    expect staff.reviser.put(settlement, office.ruling).status() == 204
    expect statuses(staff, bill) == "1 settled, 2 blocking"
    expect staff.french.get("{bill}/findings").text_at("findings.0.settlement.reviser") == "a_rev"

    expect staff.reviser.delete(settlement).status() == 204
    expect statuses(staff, bill) == "1 blocking, 2 blocking"
  })
}

test "editing either side reopens that provision's findings, even if the edit is undone" {
  with_server(() => {
    staff = Office()
    bill = staff.open_conflicting_bill()
    for (drafter, language) in [(staff.english, "english"), (staff.french, "french")] {
      staff.settle_all(bill)
      path = "{bill}/provisions/1/{language}"
      text = drafter.get("{bill}/draft").text_at("provisions.0.{language}")
      _ = drafter.put(path, side(text))
      expect statuses(staff, bill) == "1 settled, 2 settled"

      _ = drafter.put(path, side("{text} "))
      expect statuses(staff, bill) == "1 blocking, 2 settled"
      _ = drafter.put(path, side(text))
      expect statuses(staff, bill) == "1 blocking, 2 settled"
    }
  })
}

test "a settlement that races with an edit never covers the new text" {
  with_server(() => {
    staff = Office()
    bill = staff.open_conflicting_bill()
    settlement = staff.first_blocking(bill)
    _ = simulate(
      only: [],
      () => tasks.all(
        () => staff.reviser.put(settlement, office.ruling),
        () => staff.english.put("{bill}/provisions/1/english", side("No vessel may dock.")),
      ),
    )

    expect statuses(staff, bill) == "1 blocking, 2 blocking"
    expect refusal(staff.reviser.put(settlement, office.ruling)) == "409 stale_finding"
  })
}

test "a finding that was settled as advice reopens when its term is defined" {
  with_server(() => {
    staff = Office()
    bill = staff.open_bill()
    staff.write(bill, "1", "A dock.", "Un bassin.")
    staff.pair(bill, "dock", "quai")
    finding = staff.reviser.get("{bill}/findings?status=advisory").text_at("findings.0.id")
    expect staff.reviser.put("{bill}/settlements/{finding}", office.ruling).status() == 204
    staff.pair(bill, "dock", "quai", defined: true)
    expect statuses(staff, bill) == "1 blocking"
  })
}

test "findings come in pages" {
  with_server(() => {
    staff = Office()
    bill = staff.open_conflicting_bill()
    expect statuses(staff, bill, "limit=1") == "1 blocking"
    next = staff.reviser.get("{bill}/findings?limit=1").text_at("next")
    expect statuses(staff, bill, "from={next}") == "2 blocking"
  })
}
