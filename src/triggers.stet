// The triggers. An insert adds a row to its group, a delete removes one, and an update removes the
// old row and adds the new.
//
// They don't rely on firing in order. If another trigger or a cascade changes a row that was just
// written, its removal can arrive before its addition. So a removal may open a group and take its
// counts below zero, and a group is closed only when everything in it has canceled out.

import ./description { Column, Problem }
import ./direction { Direction }
import ./extreme { Extreme }
import ./fault
import ./fresh_look { extreme_value, ordered_sum }
import ./group
import ./helper
import ./layout { refusal, trigger_body }
import ./plan { Cell, Plan }
import ./quote
import ./row { Row }
import ./schema { unsummable_message }
import ./tallies
import ./tally
import ./values { collated_value, is_summable, passes_filter, plain_value }
import ./watch

pub fn create_triggers(plan: Plan) -> List<Text> fails Problem {
  var triggers: List<Text> = [
    trigger(plan, "insert", "INSERT", [:adding]),
    trigger(plan, "delete", "DELETE", [:removing]),
  ]

  // If the summary is only a count of all the rows, no update can change it.
  watched = watch.names_that_set(plan.source, plan.inputs())
  if not watched.is_empty() {
    event = "UPDATE OF {watched.map(name => quote.name(name)).join(", ")}"
    triggers.push(trigger(plan, "update", event, [:removing, :adding], has_changed(plan)))
  }

  triggers
}

pub fn names(plan: Plan) -> List<Text> {
  ["insert", "delete", "update"].map(role => helper.name(plan.name, role))
}

// Groups are closed last, so that a group's only row can be updated without the group vanishing.
fn trigger(plan: Plan, role: Str, event: Str, directions: [Direction], when: Str? = none) -> Text {
  var steps = if directions.has(:adding) { fault.refuse_write(plan) } else { [] }
  for direction in directions {
    steps += tallies.adjust(plan, direction)
    steps += group.adjust_or_open(
      plan,
      direction.row,
      passes_filter(plan, direction.row),
      adjusted: cell => adjusted(plan, cell, direction),
      first: cell => first_value(plan, cell, direction),
    )
  }

  for direction in directions {
    steps.push(group.close(plan, direction.row, passes_filter(plan, direction.row)))
  }

  var sql = "CREATE TRIGGER {helper.name(plan.name, role)}\nAFTER {event} ON {quote.name(plan.source.name)}\n"
  if when is some(condition) { sql.add("WHEN {condition}\n") }
  sql + trigger_body(steps)
}

// UPDATE OF also fires when a column is set to the value that it had. A fault may leave a computed
// value as it was, and still has to be refused.
fn has_changed(plan: Plan) -> Text {
  before = compared_terms(plan, :before).join(", ")
  after = compared_terms(plan, :after).join(", ")
  (["({before})\n  IS NOT ({after})"] + fault.is_refused(plan)).join("\n  OR ")
}

// All that the steps can tell about a row. A change of case counts even in a text_no_case column,
// since the filter may compare that with a column that minds case.
fn compared_terms(plan: Plan, row: Row) -> List<Text> {
  var compared =
    plan.read_columns().map(column => "{plain_value(plan, column, row)} COLLATE BINARY")
  for cell in plan.cells {
    // SQLite finds 5.0 equal to 5, but only one of them can be summed, or is the stored extreme.
    if cell.upkeep is :integer_sum(column) | :extreme(_, column) {
      compared.push_unique("typeof({plain_value(plan, column, row)})")
    }
  }

  compared
}

fn adjusted(plan: Plan, cell: Cell, direction: Direction) -> Text {
  match cell.upkeep {
    :row_count => "{quote.name(cell.name)} {direction.sign} 1"
    :value_count(column) => new_count(plan, cell, column, direction)
    :integer_sum(column) => {
      sum = exact_sum(plan, cell, column, direction.row, new_sum(plan, cell, column, direction))
      group.sum_or_null(plan, column, sum, count => new_count(plan, count, column, direction))
    }
    :distinct_count(column) =>
      "{quote.name(cell.name)} {direction.sign} {tally.has_turned(plan, column, direction)}"
    :extreme(extreme, column) => new_extreme(plan, cell, extreme, column, direction)
    :real_sum(column) => {
      has_value = "{plain_value(plan, column, direction.row)} IS NOT NULL"
      fresh_look(cell, has_value, ordered_sum(plan, column, direction.row))
    }
  }
}

fn first_value(plan: Plan, cell: Cell, direction: Direction) -> Text {
  (row, sign) = (direction.row, direction.sign)
  match cell.upkeep {
    :row_count => "0 {sign} 1"
    :value_count(column) => "0 {sign} ({plain_value(plan, column, row)} IS NOT NULL)"
    :integer_sum(column) =>
      exact_sum(plan, cell, column, row, "0 {sign} {plain_value(plan, column, row)}")
    :distinct_count(column) => "0 {sign} {tally.has_turned(plan, column, direction)}"
    :extreme(extreme, column) => "({extreme_value(plan, extreme, column, row)})"
    :real_sum(column) => "({ordered_sum(plan, column, row)})"
  }
}

// SQLite's + turns to floating point when it overflows, and takes text for 0. The table's CHECK
// can't be left to catch that, since under INSERT OR IGNORE it would skip the adjustment and keep
// the row.
fn exact_sum(plan: Plan, cell: Cell, column: Column, row: Row, sum: Str) -> Text {
  unsummable = refusal("NOT {is_summable(plan, column, row)}", unsummable_message(plan, column))
  overflow = refusal("typeof({sum}) = 'real'", "integer overflow in {plan.name}.{cell.name}")
  "CASE\n{unsummable}{overflow}    ELSE {sum} END"
}

fn new_extreme(
  plan: Plan,
  cell: Cell,
  extreme: Extreme,
  column: Column,
  direction: Direction,
) -> Text {
  comparison = match direction {
    :adding => extreme.stale_on_adding()
    :removing => extreme.stale_on_removing()
  }

  is_stale =
    "{collated_value(plan, column, direction.row)} {comparison.operator} {quote.name(cell.name)}"
  fresh_look(cell, is_stale, extreme_value(plan, extreme, column, direction.row))
}

// A group that had no values holds NULL, and so always gets a look.
fn fresh_look(cell: Cell, is_stale: Str, query: Str) -> Text {
  stored = quote.name(cell.name)
  "CASE WHEN {stored} IS NULL OR {is_stale} THEN (\n      {query}\n    ) ELSE {stored} END"
}

fn new_count(plan: Plan, cell: Cell, column: Column, direction: Direction) -> Text {
  "{quote.name(cell.name)} {direction.sign} ({plain_value(plan, column, direction.row)} IS NOT NULL)"
}

fn new_sum(plan: Plan, cell: Cell, column: Column, direction: Direction) -> Text {
  "ifnull({quote.name(cell.name)}, 0) {direction.sign} ifnull({plain_value(plan, column, direction.row)}, 0)"
}
