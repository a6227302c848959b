// Proves that a request about someone else's bill gets the same refusal, whatever the bill holds.
// Nothing calls this code. It trusts each route to pass the real caller.
part of state

// Every method that gives out a bill's rows, or changes them. Add a case for each new one.
pub type Read = heading | draft | findings

pub type Change =
  | reassign(Team)
  | discard
  | retitle(Language, Title)
  | write_side(Number, Language, Prose)
  | set_listing(Pairing, Listing?)
  | set_own_form(Form, Bool)
  | settle(Text, Reason)
  | reopen(Text)
  | publish(Int)

fn State.read(self, caller: SignedIn<Text>, id: Str, read: Read) {
  match read {
    :heading => _ = @bill(caller, id)
    :draft => _ = @draft(caller, id)
    :findings => _ = @source_of_findings(caller, id)
  }
}

fn State.change(edit self, tx: Tx, id: Str, change: Change) {
  match change {
    :reassign(team) => _ = @reassign(tx, id, team)
    :discard => @discard(tx, id)
    :retitle(language, title) => _ = @retitle(tx, id, language, title)
    :write_side(number, language, text) => _ = @write_side(tx, id, number, language, text)
    :set_listing(pairing, listing) => _ = @set_listing(tx, id, pairing, listing)
    :set_own_form(form, is_given) => _ = @set_own_form(tx, id, form, is_given)
    :settle(finding, reason) => @settle(tx, id, finding, reason)
    :reopen(finding) => @reopen(tx, id, finding)
    :publish(revision) => @publish(tx, id, revision)
  }
}

// This doesn't call `may_see`, or a mistake there would change the rule along with the code.
fn State.is_insider(self, id: Str, member: Str, role: Int) -> Bool {
  team = (@bills.get(id) else return false).team
  role >= clerk_role
    or member == team.drafters.english
    or member == team.drafters.french
    or member == team.reviser
}

pub fn outsider_reads_nothing(
  state: State,
  caller: SignedIn<Text>,
  id: Str,
  read: Read,
) -> ProofOnly<Bool> fails nothing {
  claim result

  if state.is_insider(id, caller.id, caller.role) { return proof_only(true) }
  not_found = error.not_found()
  state.read(caller, id, read) catch refusal { return proof_only(identical(refusal, not_found)) }
  proof_only(false)
}

pub fn outsider_changes_nothing(
  edit state: State,
  tx: Tx,
  id: Str,
  change: Change,
) -> ProofOnly<Bool> fails nothing {
  claim result

  if state.is_insider(id, tx.user_id, tx.role) { return proof_only(true) }
  not_found = error.not_found()
  state.change(tx, id, change) catch refusal { return proof_only(identical(refusal, not_found)) }
  proof_only(false)
}
