// Brings the data that an earlier version saved up to date with today's `terms.fold`.
part of state

pub fn State.needs_refolding(self) -> Bool { @fold_version < terms.fold_version }

// Records and settlements are left alone. So a published bill's findings read as they did, and a
// draft's settlement covers just the conflict that the reviser saw.
pub fn State.refold(edit self) {
  if not @needs_refolding() { return }
  @fold_version = terms.fold_version

  ids = @bills.all().keys()
  @book.refold(ids.filter(id => @is_published(id)).map(id => (id, @listed_by(id))))
  for id in ids {
    if not @is_published(id) { @refold_list(id) }
  }
}

fn State.refold_list(edit self, id: Str) {
  listed = @listed_by(id)
  if listed.all(item => terms.refolded(item.pairing) == item.pairing) { return }

  _ = @term_lists.remove_range(:under(id))
  for pairing, is_defined in terms.refold_and_merge(listed) {
    @term_lists.put((id, pairing), Listing { is_defined })
  }

  _ = @bills.update(id, bill => { bill.revision += 1 })
}
