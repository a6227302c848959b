// Brings the data that an earlier version saved up to date with today's `terms.fold`.
part of state

pub fn State.needs_refolding(self) -> Bool { @fold_version < terms.fold_version }

// Records and settlements are left alone. So a published bill's findings read as they did, and a
// draft's settlement covers just the conflict that the reviser saw.
pub fn State.refold(edit self) {
  claim if (old self).needs_refolding() { @book.has_true_counts() and @book.has_true_passages() }
  claim not @needs_refolding()

  if not @needs_refolding() { return }
  @fold_version = terms.fold_version

  ids = @bills.all().keys()
  @book.refold(ids.filter(id => @is_published(id)).map(id => (id, @listed_by(id))))
  for id in ids {
    invariant @has_revised_lists(old self)

    if not @is_published(id) { @refold_list(id) }
  }
}

fn State.refold_list(edit self, id: Str) {
  claim @has_revised_lists(old self)
  claim @bills.differs_only_at(old @bills, id)

  listed = @listed_by(id)
  if listed.all(item => terms.refolded(item.pairing) == item.pairing) { return }

  _ = @term_lists.remove_range(:under(id))
  for pairing, is_defined in terms.refold_and_merge(listed) {
    invariant every key: (Text, Pairing) {
      key.0 == id or @term_lists.row(key) == (old @term_lists).row(key)
    }

    @term_lists.put((id, pairing), Listing { is_defined })
  }

  _ = @bills.update(id, bill => { bill.revision += 1 })
}

// A bill is as it was, unless it has a higher revision and perhaps another list.
spec fn State.has_revised_lists(self, earlier: State) -> Bool {
  every id: Text {
    if @bills.row(id) is some(now) and earlier.bills.row(id) is some(was) {
      was.revision < now.revision
        or (was == now and every pairing: Pairing {
          @term_lists.row((id, pairing)) == earlier.term_lists.row((id, pairing))
        })
    } else {
      @bills.row(id) == earlier.bills.row(id)
    }
  }
}
