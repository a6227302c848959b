// The conflicts that a bill had when it was published.
//
// A bill within the limits can have millions, which written out would be too large to save. But
// they repeat, so each term, list of terms and conflict is stored once, and named by its position.
import server/store
import ./bilingual { Language }
import ./bills { Number }
import ./review { Conflict }
import ./terms { Term }

type Position = u32

data Packed {
  language: Language,
  term: Position,      // in `terms`
  found: Position,     // in `lists`
  expected: Position,  // in `lists`
  is_over_defined_term: Bool,
}

pub type Record {
  terms: Set<Term> = Set(),
  lists: Set<List<Position>> = Set(),  // of `terms`
  conflicts: Set<Packed> = Set(),
  by_provision: Map<Number, List<Position>> = Map(),  // of `conflicts`
}

pub Record is store.Row
pub Record is Equal

pub fn Record.new() -> Record { Record {} }

pub fn Record.conflicts_at(self, number: Number) -> List<Conflict> {
  claim every conflicts: List<Conflict> {
    if @holds(number, conflicts) { result == conflicts }
  }

  row = @by_provision.get(number) else return []
  row.map(at => @conflict(at))
}

fn Record.conflict(self, at: Position) -> Conflict {
  claim every conflict: Conflict {
    if @has_conflict(at, conflict) { result == conflict }
  }

  Packed { language, term, found, expected, is_over_defined_term } = @conflicts.key_at(at)
  Conflict {
    language,
    term: @terms.key_at(term),
    found: @list(found),
    expected: @list(expected),
    is_over_defined_term,
  }
}

fn Record.list(self, at: Position) -> List<Term> {
  claim every list: List<Term> {
    if @has_list(at, list) { result == list }
  }

  @lists.key_at(at).map(term => @terms.key_at(term))
}

pub fn Record.put(edit self, number: Number, conflicts: [Conflict]) {
  claim @holds(number, conflicts)
  claim every other: Number {
    every earlier: List<Conflict> {
      if other != number and (old self).holds(other, earlier) { @holds(other, earlier) }
    }
  }

  var row = List<Position>()
  for done, conflict in conflicts {
    invariant @extends(old self) and row.size == done
    invariant every i, at in row { @has_conflict(at, conflicts[i]) }

    row.push(@add_conflict(conflict))
  }

  @by_provision[number] = row
}

fn Record.add_conflict(edit self, conflict: Conflict) -> Position {
  claim @has_conflict(result, conflict)
  claim @extends(old self)

  Conflict { language, term, found, expected, is_over_defined_term } = conflict
  packed = Packed {
    language,
    term: add_once(edit @terms, term),
    found: @add_list(found),
    expected: @add_list(expected),
    is_over_defined_term,
  }

  add_once(edit @conflicts, packed)
}

fn Record.add_list(edit self, list: [Term]) -> Position {
  claim @has_list(result, list)
  claim @extends(old self)

  var positions = List<Position>()
  for done, term in list {
    invariant begins_with(@terms, old @terms) and positions.size == done
    invariant every i, at in positions { @has_term(at, list[i]) }

    positions.push(add_once(edit @terms, term))
  }

  add_once(edit @lists, positions)
}

fn add_once<T: Key + Copy + Owned>(edit items: Set<T>, item: T) -> Position {
  claim result < items.size and items.key_at(result) == item
  claim begins_with(items, old items)

  if items.position(item) is some(at) { return Position(at) }
  items.add(item)
  Position(items.size - 1)
}

// ## What a record holds, for the claims

pub spec fn Record.holds(self, number: Number, conflicts: [Conflict]) -> Bool {
  @by_provision.get(number) is some(row)
    and row.size == conflicts.size
    and every i, at in row { @has_conflict(at, conflicts[i]) }
}

spec fn Record.has_conflict(self, at: Position, conflict: Conflict) -> Bool {
  if at >= @conflicts.size { return false }
  packed = @conflicts.key_at(at)
  packed.language == conflict.language
    and @has_term(packed.term, conflict.term)
    and @has_list(packed.found, conflict.found)
    and @has_list(packed.expected, conflict.expected)
    and packed.is_over_defined_term == conflict.is_over_defined_term
}

spec fn Record.has_list(self, at: Position, list: [Term]) -> Bool {
  at < @lists.size
    and @lists.key_at(at).size == list.size
    and every i, term in list { @has_term(@lists.key_at(at)[i], term) }
}

spec fn Record.has_term(self, at: Position, term: Term) -> Bool {
  at < @terms.size and @terms.key_at(at) == term
}

spec fn begins_with<T: Key + Copy>(items: Set<T>, earlier: Set<T>) -> Bool {
  earlier.size <= items.size
    and every at in 0..earlier.size { items.key_at(at) == earlier.key_at(at) }
}

spec fn Record.extends(self, earlier: Record) -> Bool {
  begins_with(@terms, earlier.terms)
    and begins_with(@lists, earlier.lists)
    and begins_with(@conflicts, earlier.conflicts)
}
