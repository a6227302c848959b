import tasks
import server/scenarios { anonymous, start }
import ./office { Office, hire, refusal, signed_in, login, with_server }

with scenarios

test "only the clerk makes and disables accounts" {
  with_server(() => {
    clerk = signed_in("clerk")
    ann = hire(clerk, "ann")
    expect anonymous().post("/members", login("bo")).status() == 401
    expect ann.post("/members", login("bo")).status() == 403
    expect ann.delete("/members/clerk").status() == 403

    expect clerk.delete("/members/ann").status() == 204
    expect ann.post("/logout", "").status() == 401
    expect anonymous().post("/login", login("ann")).status() == 403
  })
}

test "a member replaces the password that the clerk gave them" {
  with_server(() => {
    ann = hire(signed_in("clerk"), "ann")
    change = `{"password":"ann password","new_password":"only ann knows"}`
    expect ann.post("/password", change).status() == 200
    expect anonymous().post("/login", login("ann")).status() == 401
    expect anonymous().post("/login", `{"name":"ann","password":"only ann knows"}`).status() == 200
  })
}

test "the clerk can find an account that's named by an email address" {
  with_server(() => {
    clerk = signed_in("clerk")
    _ = hire(clerk, "ann@example.com")
    expect clerk.delete("/members/ann@example.com").status() == 204
  })
}

// ## Replacing the clerk

fn restart_with(name: Str, password: Str) {
  start(["CLERK_NAME={name}", "CLERK_PASSWORD={password}"])
}

test "a new clerk shuts out an earlier one, and restarting doesn't undo that" {
  with_server(() => {
    staff = Office()
    bill = staff.open_bill()
    restart_with("kim", "kim password")
    kim = signed_in("kim")
    expect kim.get("{bill}/draft").status() == 200
    for clerk in [staff.clerk, kim] {
      expect refusal(clerk.delete("/members/kim")) == "403 outranked"
    }

    expect kim.delete("/members/clerk").status() == 204
    expect staff.clerk.get("{bill}/draft").status() == 401
    expect anonymous().post("/login", login("clerk")).status() == 403

    restart_with("clerk", "a new password")
    expect anonymous().post("/login", login("clerk")).status() == 403
    expect anonymous().post("/login", `{"name":"clerk","password":"a new password"}`).status()
      == 401
    _ = hire(kim, "ann")

    restart_with("max", "max password")
    restart_with("kim", "kim password")
    expect refusal(kim.delete("/members/max")) == "403 outranked"
    expect signed_in("max").delete("/members/kim").status() == 204
  })
}

// The scene starts with the first as its clerk, and the last as an ordinary member.
table Person | login: Str {
  clerk      | "clerk"
  kim        | "kim"
  max        | "max@example.com"
  ann        | "ann"
}

test "after any three restarts, a clerk may delete just those who came before them" {
  restarts = [each(Person.all), each(Person.all), each(Person.all)]
  with_server(() => {
    _ = hire(signed_in("clerk"), "ann")
    var in_order: List<Person> = [:ann, :clerk]
    for person in restarts {
      is_new = not in_order.has(person)
      if is_new { in_order.push(person) }
      restart_with(
        person.login,
        if is_new { "{person.login} password" } else { "another password" },
      )
    }

    clients = in_order.map(person => signed_in(person.login))
    for rank, caller in clients {
      for at, person in in_order {
        expect caller.delete("/members/{person.login}").status()
          == if at < rank { 204 } else { 403 }
        expect clients[at].get("/bills").status() == if at < rank { 401 } else { 200 }
      }
    }
  })
}

test "an earlier clerk's import that races with their deletion is saved whole or refused" {
  with_server(() => {
    clerk = signed_in("clerk")
    restart_with("kim", "kim password")
    kim = signed_in("kim")
    (imported, deleted) = simulate(
      only: [],
      () => tasks.all(
        () => clerk.post("/laws", office.shipping_act),
        () => kim.delete("/members/clerk"),
      ),
    )

    expect deleted.status() == 204 and imported.status() is 201 | 401 | 403
    expect anonymous().get("/laws").int_at("laws.size") == Int(imported.status() == 201)
    expect clerk.get("/bills").status() == 401
  })
}
