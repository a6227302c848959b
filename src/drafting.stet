// Changes to a draft.
part of state

pub fn State.open_bill(edit self, id: Str, take bill: Bill) { @bills.insert(id, bill) }

pub fn State.reassign(edit self, tx: Tx, id: Str, take team: Team) -> Bill {
  bill = Bill { ..@bill_to_change(tx, id, :assign), team }
  @bills.put(id, bill)
  bill
}

pub fn State.discard(edit self, tx: Tx, id: Str) {
  _ = @bill_to_change(tx, id, :assign)
  @bills.remove(id)
  _ = @clauses.remove_range(:under(id))
  _ = @term_lists.remove_range(:under(id))
  _ = @form_lists.remove_range(:under(id))
}

pub fn State.retitle(edit self, tx: Tx, id: Str, language: Language, title: Title) -> Bill {
  var bill = @bill_to_change(tx, id, :write(language))
  if bill.title.side(language) == title { return bill }
  bill.title.set(language, title)
  @save_revision(id, bill)
}

// A provision exists for as long as either side has text.
pub fn State.write_side(
  edit self,
  tx: Tx,
  id: Str,
  number: Number,
  language: Language,
  take text: Prose,
) -> Bill {
  var bill = @bill_to_change(tx, id, :write(language))
  var clause = @clauses.get((id, number)) else Clause {}
  if clause.text.side(language) == text { return bill }

  bill.text_bytes += text.size - clause.text.side(language).size
  clause.text.set(language, text)
  clause.edited_after = bill.revision
  clause.settlements = []
  if clause.is_empty() { @clauses.remove((id, number)) } else { @clauses.put((id, number), clause) }

  check_size(@clauses.count_under(id), bill.text_bytes)
  @save_revision(id, bill)
}

// Puts a pairing on the bill's list of terms, or takes it off if `listing` is none.
pub fn State.set_listing(edit self, tx: Tx, id: Str, pairing: Pairing, listing: Listing?) -> Bill {
  claim if succeeds and @term_lists.row((id, pairing)) != (old @term_lists).row((id, pairing)) {
    @bills.row(id)?.team.reviser == tx.user_id or keeps_checking(old self, self, id)
  }

  bill = @bill_to_change(tx, id, :list_terms(pairing, listing))
  if @term_lists.get((id, pairing)) == listing { return bill }

  match listing {
    some(row) => @term_lists.put((id, pairing), row)
    none => @term_lists.remove((id, pairing))
  }

  check_term_count(@term_lists.count_under(id))
  revised = @save_revision(id, bill)
  prove if tx.user_id != revised.team.reviser { keeps_checking(old self, self, id) } by {
    drafters_listing_keeps_checking(old self, self, id, pairing)
  }

  revised
}

fn State.save_revision(edit self, id: Str, take bill: Bill) -> Bill {
  bill.revision += 1
  @bills.put(id, bill)
  bill
}
