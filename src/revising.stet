// The reviser's changes to a draft.
part of state

pub fn State.settle(edit self, tx: Tx, id: Str, finding_id: Str, take reason: Reason) {
  var found = @finding_to_revise(tx, id, finding_id)
  found.clause.unsettle(found.conflict)
  found.clause.settlements.push(Settlement {
    conflict: found.conflict,
    reason,
    reviser: tx.user_id,
    at: tx.now,
  })

  @clauses.put((id, found.number), found.clause)
}

pub fn State.reopen(edit self, tx: Tx, id: Str, finding_id: Str) {
  var found = @finding_to_revise(tx, id, finding_id)
  found.clause.unsettle(found.conflict)
  @clauses.put((id, found.number), found.clause)
}

// Gives one of the bill's own forms, or withdraws it.
pub fn State.set_own_form(edit self, tx: Tx, id: Str, form: Form, is_given: Bool) -> Bill {
  claim if succeeds { @form_lists.has(own_key(id, form)) == is_given }
  claim if not (old self).is_insider(id, tx.user_id, tx.role) {
    fails e and identical(e, error.not_found())
  }

  // It reaches nothing public, no other bill and no settlement.
  claim @form_lists.differs_only_at(old @form_lists, own_key(id, form))
  claim @bills.differs_only_at(old @bills, id)
  claim identical(self, State { ..old self, bills: @bills, form_lists: @form_lists })

  bill = @bill_to_change(tx, id, :revise)
  if @form_lists.has(own_key(id, form)) == is_given { return bill }

  if is_given {
    @check_terms_are_known([form], @listed_by(id))
    @form_lists.put(own_key(id, form), Given {})
  } else {
    @form_lists.remove(own_key(id, form))
  }

  check_form_count(@form_lists.count_under(id))
  @save_revision(id, bill)
}

data Located { number: Number, clause: Clause, conflict: Conflict }

fn State.finding_to_revise(self, tx: Tx, id: Str, finding_id: Str) -> Located {
  _ = @bill_to_change(tx, id, :revise)
  @locate(id, finding_id) else fail error.conflict(
    "that finding has changed or gone, so read the findings again",
    code: "stale_finding",
  )
}

fn State.locate(self, id: Str, finding_id: Str) -> Located? {
  number = try findings.number_in(finding_id)
  clause = try @clauses.get((id, number))
  conflicts = conflicts_in(@review_of(id), clause)
  conflict = try conflicts.first_where(it => findings.id_of(number, clause, it) == finding_id)
  Located { number, clause, conflict }
}
