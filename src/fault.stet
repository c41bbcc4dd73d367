// Refuses a row that the summary can't keep exactly. There are two such faults: integer arithmetic
// that's inexact, and a group that an INTEGER column would turn from text into a number.

import ./affinity { reads_as_number }
import ./each_row
import ./inexact
import ./plan { Plan }
import ./quote
import ./row { Row }
import ./schema { column_names }
import ./values { from_source, passes_filter, plain_value }

// Each of these returns nothing if no row can have a fault.

// A trigger's step that undoes the write, if the row that was written has a fault.
pub fn refuse_write(plan: Plan) -> List<Text> {
  refusal = first_fault(plan, :after, raise) else return []
  ["SELECT {refusal}"]
}

// A condition for a trigger, which is true if that step would undo the write.
pub fn is_refused(plan: Plan) -> List<Text> {
  found = first_fault(plan, :after, _ => "1") else return []
  [found]
}

// Statements that fail if any row of the source has a fault.
pub fn refuse_fill(plan: Plan) -> List<Text> {
  refusal = first_fault(plan, :source, raise) else return []
  each_row.run_once(plan, ["SELECT {refusal} {from_source(plan, :source)}"])
}

// More rows for the check, which say in their last column what can't be worked out.
pub fn report(plan: Plan) -> List<Text> {
  message = first_fault(plan, :source, quote.text) else return []
  blanks = "NULL, ".repeat(column_names(plan).size - 1)
  [
    "SELECT DISTINCT 'expected', {blanks}{message}\n{from_source(plan, :source)}\nWHERE {message} IS NOT NULL",
  ]
}

fn raise(message: Str) -> Text { "RAISE(ABORT, {quote.text(message)})" }

// A CASE that gives the outcome for the row's first fault, or else NULL.
//
// This has a known bug, which is at the top of NOTES.md. `when_inexact` may end with a branch that
// takes every row that passes the filter, and the group is then never tested.
fn first_fault(plan: Plan, row: Row, outcome: fn(Str) -> Text) -> Text? {
  branches = when_inexact(plan, row, outcome) + when_group_is_converted(plan, row, outcome)
  if branches.is_empty() { none } else { case_of(branches) }
}

// Every row needs what the filter names, and only one that passes it needs the rest.
fn when_inexact(plan: Plan, row: Row, outcome: fn(Str) -> Text) -> List<Text> {
  filtered = plan.filter.filter_map(piece => piece.read_column())
  var always = List<Text>(), if_passing = List<Text>()
  for column in plan.read_columns() {
    edit branches = if filtered.has(column) or plan.filter.is_empty() { always } else { if_passing }
    message =
      "{plan.name} can't work out {column.name}: integer overflow, or a value that isn't an integer"
    for fault in inexact.faults(plan.scope, plan.scope.entry_of(column).term.formula, row) {
      branches.push(branch(fault, outcome(message)))
    }
  }

  if not if_passing.is_empty() {
    always.push("WHEN {passes_filter(plan, row)[0]} THEN {case_of(if_passing)}")
  }

  always
}

// schema.stet gives an integer group its type, whatever the source may hold.
fn when_group_is_converted(plan: Plan, row: Row, outcome: fn(Str) -> Text) -> List<Text> {
  plan.keys.filter(key => key.kind == :integer and not plan.scope.keeps_to_kind(key)).map(key => {
    value = plain_value(plan, key, row)
    is_converted = ["typeof({value}) = 'text'", reads_as_number(value)] + passes_filter(plan, row)
    message = "{plan.name} can't group by {key.name}: it's described as an integer, but holds a number as text"
    branch(is_converted.join(" AND "), outcome(message))
  })
}

fn branch(condition: Str, outcome: Str) -> Text { "WHEN {condition}\n      THEN {outcome}" }

fn case_of(branches: [Text]) -> Text { "CASE\n    {branches.join("\n    ")}\n  END" }
