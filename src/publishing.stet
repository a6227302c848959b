// The ways into the statute book.
part of state

// An earlier law isn't reviewed, since it's law already.
pub fn State.import_law(
  edit self,
  tx: Tx,
  id: Str,
  take law: Law,
  provisions: [Provision],
  listed: [Listed],
) {
  if tx.role < clerk_role { fail error.forbidden() }
  if @book.laws.has_conflict(id, law) {
    fail error.conflict("a law with that citation is already here", code: "already_imported")
  }

  @book.add_law(id, law, provisions, listed)
}
