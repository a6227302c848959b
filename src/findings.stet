// A finding is a conflict at one provision of a bill, with its settlement if it has one.
import codec
import json { Json }
import sha256
import ./bills { Clause, Number, Settlement }
import ./record { Record }
import ./review { Conflict, Review }
import ./terms { Passage }

// An unsettled finding is blocking if it's over a defined term, and otherwise advisory.
pub type Status = blocking | advisory | settled
pub Status is Json

// Where a bill's conflicts come from: the laws of the day until it's published, and then its
// record. One that was published before records were kept has only its settlements.
pub type Source = review(Review) | record(Frozen<Record>) | settlements

pub fn Source.conflicts_at(self, number: Number, clause: Clause) -> List<Conflict> {
  match self {
    :review(review) => conflicts_in(review, clause)
    :record(record) => record.conflicts_at(number)
    :settlements => clause.settlements.map(settlement => settlement.conflict)
  }
}

pub fn conflicts_in(review: Review, clause: Clause) -> List<Conflict> {
  review.conflicts(Passage(clause.text.english, clause.text.french))
}

pub fn status_of(clause: Clause, conflict: Conflict) -> Status {
  if settlement_of(clause, conflict) is not none { return :settled }
  if conflict.is_over_defined_term { :blocking } else { :advisory }
}

pub fn is_cleared(clause: Clause, conflicts: [Conflict]) -> Bool {
  claim result == every conflict in conflicts {
    if conflict.is_over_defined_term {
      any settlement in clause.settlements { settlement.conflict == conflict }
    }
  }

  conflicts.all(conflict => status_of(clause, conflict) != :blocking)
}

// A settlement covers only the conflict that the reviser saw. If a new law or a new definition has
// changed that conflict, it's open again.
pub fn settlement_of(clause: Clause, conflict: Conflict) -> read Settlement? {
  clause.settlements.first_where(settlement => settlement.conflict == conflict)
}

// The id changes with the text and with the conflict, so nobody settles what they haven't seen.
// It hashes the conflict as it's printed, so any change to how a `Conflict` prints changes every
// id, even a published bill's.
pub fn id_of(number: Number, clause: Clause, conflict: Conflict) -> Text {
  "{number}-{codec.hex(sha256.sha256("{clause.edited_after} {conflict}")[..8])}"
}

pub fn number_in(finding_id: Str) -> Number? { Number.of(finding_id.cut('-').0) }
