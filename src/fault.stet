// Refuses a row that needs integer arithmetic which can't be done exactly. SQLite would turn to
// floating point when it overflows, and take text for 0. It also refuses a row whose group is text
// that the summary's INTEGER column would turn into a number.

import ./affinity { reads_as_number }
import ./each_row
import ./formula
import ./plan { Plan }
import ./quote
import ./row { Row }
import ./schema { column_names }
import ./scope { Formula, Scope }
import ./values { from_source, passes_filter, plain_value }

// Each of these returns nothing if no row can have a fault.

// A trigger's step that undoes the write, if the row that was written has a fault.
pub fn refuse_write(plan: Plan) -> List<Text> {
  refusal = first_fault(plan, :after, raise) else return []
  ["SELECT {refusal}"]
}

// A condition for a trigger, which is true if that step would undo the write.
pub fn is_refused(plan: Plan) -> List<Text> {
  found = first_fault(plan, :after, _ => "1") else return []
  [found]
}

// Statements that fail if any row of the source has a fault.
pub fn refuse_fill(plan: Plan) -> List<Text> {
  refusal = first_fault(plan, :source, raise) else return []
  each_row.run(plan, "SELECT NULL", ["unused"], ["SELECT {refusal} {from_source(plan, :source)}"])
}

// More rows for the check, which say in their last column what can't be worked out.
pub fn report(plan: Plan) -> List<Text> {
  message = first_fault(plan, :source, quote.text) else return []
  blanks = "NULL, ".repeat(column_names(plan).size - 1)
  [
    "SELECT DISTINCT 'expected', {blanks}{message}\n{from_source(plan, :source)}\nWHERE {message} IS NOT NULL",
  ]
}

fn raise(message: Str) -> Text { "RAISE(ABORT, {quote.text(message)})" }

// A CASE that gives the outcome for the first value that the row needs and can't have, or else
// NULL.
fn first_fault(plan: Plan, row: Row, outcome: fn(Str) -> Text) -> Text? {
  filtered = plan.filter.filter_map(piece => piece.read_column())
  var always = List<Text>(), if_passing = List<Text>()
  for column in plan.read_columns() {
    edit branches = if filtered.has(column) or plan.filter.is_empty() { always } else { if_passing }
    message =
      "{plan.name} can't work out {column.name}: integer overflow, or a value that isn't an integer"
    for fault in faults(plan.scope, plan.scope.entry_of(column).term.formula, row) {
      branches.push("WHEN {fault}\n      THEN {outcome(message)}")
    }
  }

  if not if_passing.is_empty() {
    always.push("WHEN {passes_filter(plan, row)[0]} THEN {case_of(if_passing)}")
  }

  for key in plan.keys {
    if key.kind != :integer or plan.scope.keeps_to_kind(key) { continue }
    value = plain_value(plan, key, row)
    is_converted = ["typeof({value}) = 'text'", reads_as_number(value)] + passes_filter(plan, row)
    message = "{plan.name} can't group by {key.name}: it's described as an integer, but holds a number as text"
    always.push("WHEN {is_converted.join(" AND ")}\n      THEN {outcome(message)}")
  }

  if always.is_empty() { none } else { case_of(always) }
}

fn case_of(branches: [Text]) -> Text { "CASE\n    {branches.join("\n    ")}\n  END" }

// Conditions, of which one is true exactly if the formula has a fault. Every step is tested, since
// a later NULL or a comparison would hide an earlier overflow.
// allow(may-not-terminate): a condition only names earlier values, within the limit on size.
fn faults(scope: Scope, tested: Formula, row: Row) -> List<Text> {
  match tested {
    :column(_) | :constant(_) => []
    :arithmetic(kind, left, _, right) => {
      var found = faults(scope, left, row) + faults(scope, right, row)
      if kind == :integer {
        found += is_inexact(scope, left, row) + is_inexact(scope, right, row)
        found += is_inexact(scope, tested, row)
      }

      Set.of(found).keys()
    }
    :period(_, time, _) => faults(scope, time, row)
    :choice(_, _, _) => {
      branches = fault_branches(scope, tested, row)
      if branches.is_empty() { [] } else { ["CASE {branches.join(" ")} END"] }
    }
  }
}

// The same, as the branches of a CASE. A choice needs only its condition and the value that it
// takes.
fn fault_branches(scope: Scope, tested: Formula, row: Row) -> List<Text> {
  :choice(pieces, first, second) =
    tested else return faults(scope, tested, row).map(fault => "WHEN {fault} THEN 1")

  named = pieces.filter_map(piece => piece.read_column())
  of_condition = named.flat_map(column => faults(scope, scope.entry_of(column).term.formula, row))
  branches = Set.of(of_condition).keys().map(fault => "WHEN {fault} THEN 1")
  of_first = fault_branches(scope, first, row)
  of_second = if second is some(other) { fault_branches(scope, other, row) } else { [] }
  if of_first.is_empty() and of_second.is_empty() { return branches }

  taken = if of_first.is_empty() { "0" } else { "CASE {of_first.join(" ")} END" }
  branches + ["WHEN {formula.condition(scope, pieces, row)} THEN {taken}"] + of_second
}

fn is_inexact(scope: Scope, number: Formula, row: Row) -> List<Text> {
  if number is :constant(_) { return [] }
  ["typeof({formula.sql(scope, number, row)}) NOT IN ('integer', 'null')"]
}
