import server/scenarios
import ./office { Office, refusal, with_server }

with scenarios

test "the clerk opens a bill for three different people who have accounts" {
  with_server(() => {
    staff = Office()
    opened = staff.open_for(office.team("a_en", "a_fr", "a_rev"))
    expect opened.status() == 201 and opened.text_at("team.reviser") == "a_rev"
    expect refusal(staff.open_for(office.team("a_en", "a_fr", "A_EN"))) == "400 bad_team"
    expect refusal(staff.open_for(office.team("a_en", "a_fr", "a_fr"))) == "400 bad_team"
    expect refusal(staff.open_for(office.team("a_en", "a_en", "a_rev"))) == "400 bad_team"
    expect refusal(staff.open_for(office.team("a_en", "a_fr", "nobody"))) == "400 bad_team"
    expect staff.clerk.delete("/members/a_rev").status() == 204
    expect refusal(staff.open_for(office.team("a_en", "a_fr", "a_rev"))) == "400 bad_team"
  })
}
