// Tests whether a computed value needs integer arithmetic which can't be done exactly. SQLite would
// turn to floating point when it overflows, and take text for 0.

import ./formula
import ./row { Row }
import ./scope { Formula, Scope }

// Conditions, of which one is true exactly if the formula has a fault. Every step is tested, since
// a later NULL or a comparison would hide an earlier overflow.
// allow(may-not-terminate): a condition only names earlier values, within the limit on size.
pub fn faults(scope: Scope, tested: Formula, row: Row) -> List<Text> {
  match tested {
    :column(_) | :constant(_) => []
    :arithmetic(kind, left, _, right) => {
      var found = faults(scope, left, row) + faults(scope, right, row)
      if kind == :integer {
        found += is_inexact(scope, left, row) + is_inexact(scope, right, row)
        found += is_inexact(scope, tested, row)
      }

      Set.of(found).keys()
    }
    :period(_, time, _) => faults(scope, time, row)
    :choice(_, _, _) => {
      branches = fault_branches(scope, tested, row)
      if branches.is_empty() { [] } else { ["CASE {branches.join(" ")} END"] }
    }
  }
}

// The same, as the branches of a CASE. A choice needs only its condition and the value that it
// takes.
fn fault_branches(scope: Scope, tested: Formula, row: Row) -> List<Text> {
  :choice(pieces, first, second) =
    tested else return faults(scope, tested, row).map(fault => "WHEN {fault} THEN 1")

  named = pieces.filter_map(piece => piece.read_column())
  of_condition = named.flat_map(column => faults(scope, scope.entry_of(column).term.formula, row))
  branches = Set.of(of_condition).keys().map(fault => "WHEN {fault} THEN 1")
  of_first = fault_branches(scope, first, row)
  of_second = if second is some(other) { fault_branches(scope, other, row) } else { [] }
  if of_first.is_empty() and of_second.is_empty() { return branches }

  taken = if of_first.is_empty() { "0" } else { "CASE {of_first.join(" ")} END" }
  branches + ["WHEN {formula.condition(scope, pieces, row)} THEN {taken}"] + of_second
}

fn is_inexact(scope: Scope, number: Formula, row: Row) -> List<Text> {
  if number is :constant(_) { return [] }
  ["typeof({formula.sql(scope, number, row)}) NOT IN ('integer', 'null')"]
}
