import server/scenarios { anonymous }
import ./office { hire, signed_in, login, with_server }

with scenarios

test "only the clerk makes and disables accounts" {
  with_server(() => {
    clerk = signed_in("clerk")
    ann = hire(clerk, "ann")
    expect anonymous().post("/members", login("bo")).status() == 401
    expect ann.post("/members", login("bo")).status() == 403
    expect ann.delete("/members/clerk").status() == 403

    expect clerk.delete("/members/ann").status() == 204
    expect ann.post("/logout", "").status() == 401
    expect anonymous().post("/login", login("ann")).status() == 403
  })
}

test "a member replaces the password that the clerk gave them" {
  with_server(() => {
    ann = hire(signed_in("clerk"), "ann")
    change = `{"password":"ann password","new_password":"only ann knows"}`
    expect ann.post("/password", change).status() == 200
    expect anonymous().post("/login", login("ann")).status() == 401
    expect anonymous().post("/login", `{"name":"ann","password":"only ann knows"}`).status() == 200
  })
}

test "the clerk can find an account that's named by an email address" {
  with_server(() => {
    clerk = signed_in("clerk")
    _ = hire(clerk, "ann@example.com")
    expect clerk.delete("/members/ann@example.com").status() == 204
  })
}
