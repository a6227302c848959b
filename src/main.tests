// Tests that find every route by themselves.
import server/access_test { Customer }
import server/request_search
import server/scenarios
import ./office { Office, with_server }

with scenarios

// A customer is one bill's team.
fn set_up_team(name: Str) -> Customer {
  staff = Office(name)
  _ = staff.open_bill()
  Customer {
    people: [staff.reviser, staff.english, staff.french],
    staff: [staff.clerk],
    staff_only: ["/members/*", "POST /bills"],
  }
}

test "no sequence of requests breaks a rule" (seed: request_search.Seed) {
  request_search.run(with_server, seed, set_up_team)
}
