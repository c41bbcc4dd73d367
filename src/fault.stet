// Refuses a row that needs integer arithmetic which can't be done exactly. SQLite would turn to
// floating point when it overflows, and take text for 0.

import ./each_row
import ./formula
import ./plan { Plan }
import ./quote
import ./scope { Formula, Scope }
import ./terms { Row, column_names, from_source, passes_filter }

// Each of these returns nothing if the summary does no integer arithmetic.

// A trigger's step that undoes the write, if the row that was written has a fault.
pub fn refuse_write(plan: Plan) -> List<Text> {
  refusal = first_fault(plan, :after, raise) else return []
  ["SELECT {refusal}"]
}

// A condition for a trigger, which is true if that step would undo the write.
pub fn is_refused(plan: Plan) -> List<Text> {
  found = first_fault(plan, :after, _ => "1") else return []
  [found]
}

// Statements that fail if any row of the source has a fault.
pub fn refuse_fill(plan: Plan) -> List<Text> {
  refusal = first_fault(plan, :source, raise) else return []
  each_row.run(plan, "SELECT NULL", ["unused"], ["SELECT {refusal} {from_source(plan, :source)}"])
}

// More rows for the check, which say in their last column what can't be worked out.
pub fn report(plan: Plan) -> List<Text> {
  message = first_fault(plan, :source, quote.text) else return []
  blanks = "NULL, ".repeat(column_names(plan).size - 1)
  [
    "SELECT DISTINCT 'expected', {blanks}{message}\n{from_source(plan, :source)}\nWHERE {message} IS NOT NULL",
  ]
}

fn raise(message: Str) -> Text { "RAISE(ABORT, {quote.text(message)})" }

// A CASE that gives the outcome for the first value that the row needs and can't have, or else
// NULL.
fn first_fault(plan: Plan, row: Row, outcome: fn(Str) -> Text) -> Text? {
  filtered = plan.filter.filter_map(piece => piece.read_column())
  var always = List<Text>(), if_passing = List<Text>()
  for column in plan.read_columns() {
    edit branches = if filtered.has(column) or plan.filter.is_empty() { always } else { if_passing }
    message =
      "{plan.name} can't work out {column.name}: integer overflow, or a value that isn't an integer"
    for fault in faults(plan.scope, plan.scope.entry_of(column).term.formula, "{row.alias}.") {
      branches.push("WHEN {fault}\n      THEN {outcome(message)}")
    }
  }

  if not if_passing.is_empty() {
    always.push("WHEN {passes_filter(plan, row)[0]} THEN {case_of(if_passing)}")
  }

  if always.is_empty() { none } else { case_of(always) }
}

fn case_of(branches: [Text]) -> Text { "CASE\n    {branches.join("\n    ")}\n  END" }

// Conditions, of which one is true exactly if the formula has a fault. Every step is tested, since
// a later NULL or a comparison would hide an earlier overflow.
fn faults(scope: Scope, tested: Formula, row: Str) -> List<Text> {
  match tested {
    :column(_) | :constant(_) => []
    :arithmetic(kind, left, _, right) => {
      var found = faults(scope, left, row) + faults(scope, right, row)
      if kind == :integer {
        found += is_inexact(scope, left, row) + is_inexact(scope, right, row)
        found += is_inexact(scope, tested, row)
      }

      Set.of(found).keys()
    }
  }
}

fn is_inexact(scope: Scope, number: Formula, row: Str) -> List<Text> {
  if number is :constant(_) { return [] }
  ["typeof({formula.sql(scope, number, row)}) NOT IN ('integer', 'null')"]
}
