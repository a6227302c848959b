// Accounts. Whoever has one may be asked to write law, so nobody signs up by themselves.
import error
import json { Json }
import server/account
import server/http { Anyone, NoLimit, Request, Response, SignedIn, Staff }
import server/members
import server/verbs { Verbs }
import ./state { clerk_role, database }

pub fn add_routes(edit router: http.Router<Text>) {
  router.write("POST /logout", log_out)
  router.write("DELETE /members/:name", disable_member)

  // These hash a password, so they get a longer time limit.
  router.with(members.slow, group => {
    group.write("POST /members", add_member)
    group.write("POST /login", log_in)
    group.write("POST /password", change_password)
  })
}

// Adds the clerk whom the settings name, unless that name has been used. A clerk may delete only
// members with a lower role, so each new one gets a role above everyone's.
pub fn add_clerk_from_env() {
  highest = database.members().list().items.map(member => member.role).max() else 0
  role = max(highest + 1, clerk_role)
  members.add_admin_from_env("CLERK_NAME", "CLERK_PASSWORD", database, role)
}

pub fn name_of(people: members.Members, id: Str) -> Text {
  people.get(id)?.name else panic("accounts are never removed")
}

data NewAccount is Json { name: Text, password: Text }

fn add_member(clerk: Staff<Text>, request: Request, new: NewAccount) -> Response {
  hash = members.hash_password(new.password, database)
  database.write(request, clerk, (_, tx) => {
    member = members.add_account(edit tx, new.name, hash, database)

    // `by_name` finds an email address only once it's confirmed, and the clerk vouches for it.
    if member.unconfirmed {
      members.confirm_address(edit tx, member.id, member.name, members.as_staff(clerk), database)
    }

    error.found(tx.members.get(member.id)).to_response(201)
  })
}

// The account is kept, since bills and settlements name it.
fn disable_member(clerk: Staff<Text>, request: Request, name: Str) -> Response {
  database.write(request, clerk, (_, tx) => {
    member = error.found(tx.members.by_name(name))
    members.disable(edit tx, member.id, members.as_staff(clerk), database)
    http.empty(204)
  })
}

// server/members limits the rate of logins itself.
fn log_in(_: Anyone<NoLimit>, request: Request) -> Response {
  members.log_in_by_name(request, database)
}

fn log_out(caller: SignedIn<Text>, request: Request) -> Response {
  members.log_out(request, caller, database)
}

data PasswordChange is Json { password: account.Password, new_password: account.Password }

fn change_password(caller: SignedIn<Text>, request: Request, change: PasswordChange) -> Response {
  members.new_password(
    request,
    caller,
    change.password,
    change.new_password,
    database,
    (_, member) => member.to_response(),
  )
}
