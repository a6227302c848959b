// The reviser's changes to a draft.
part of state

pub fn State.settle(edit self, tx: Tx, id: Str, finding_id: Str, take reason: Reason) {
  var found = @finding_to_revise(tx, id, finding_id)
  found.clause.unsettle(found.conflict)
  found.clause.settlements.push(Settlement {
    conflict: found.conflict,
    reason,
    reviser: tx.user_id,
    at: tx.now,
  })

  @clauses.put((id, found.number), found.clause)
}

pub fn State.reopen(edit self, tx: Tx, id: Str, finding_id: Str) {
  var found = @finding_to_revise(tx, id, finding_id)
  found.clause.unsettle(found.conflict)
  @clauses.put((id, found.number), found.clause)
}

data Located { number: Number, clause: Clause, conflict: Conflict }

fn State.finding_to_revise(self, tx: Tx, id: Str, finding_id: Str) -> Located {
  _ = @bill_to_change(tx, id, :revise)
  @locate(id, finding_id) else fail error.conflict(
    "that finding has changed or gone, so read the findings again",
    code: "stale_finding",
  )
}

fn State.locate(self, id: Str, finding_id: Str) -> Located? {
  number = try findings.number_in(finding_id)
  clause = try @clauses.get((id, number))
  conflicts = conflicts_in(@review_of(id), clause)
  conflict = try conflicts.first_where(it => findings.id_of(number, clause, it) == finding_id)
  Located { number, clause, conflict }
}
