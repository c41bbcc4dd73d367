// A fresh look reads a group's values in order, to find an extreme or to add up real numbers. This
// writes both its query and the index of the source that the query reads.
//
// The query names its index, since old statistics can make another look cheaper. SQLite then
// refuses it unless it has all of the index's conditions, and sorts the whole group unless it asks
// for the index's order. So both are written from one `Index`, once for the row that's `indexed`
// and once for a `member` of the group. Those differ only in that a member is named. A list's form
// depends on the size of what it tests, which is taken without that name, so it's the same in both.
//
// The awkward case is an undeclared rowid, which no index can name:
// - As the value that's looked at, it's left out, since every index ends with the rowid anyway.
// - In a group or inside a computed value, SQLite takes its name for a string, so the index is in
//   no useful order. An extreme then comes from a tally, and a sum of reals reads past the group.

import ./description { Column, Problem }
import ./extreme { Extreme }
import ./helper
import ./layout { where_all }
import ./plan { Plan }
import ./quote
import ./row { Row }
import ./tally
import ./values {
  collated_value, from_source, may_be_generated, missing_collation, passes_filter, plain_value,
  stored_value,
}
import ./watch

// Selects the smallest or largest value in the group that `row` belongs to.
pub fn extreme_value(plan: Plan, extreme: Extreme, column: Column, row: Row) -> Text {
  if not can_index(plan, column) { return tally.extreme_value(plan, extreme, column, row) }
  "{group_values(plan, column, row, extreme.order)} LIMIT 1"
}

// Adds the values from the smallest up, so that the same values always round to the same sum.
pub fn ordered_sum(plan: Plan, column: Column, row: Row) -> Text {
  "SELECT sum(value) FROM ({group_values(plan, column, row, "ASC")})"
}

// Whether an index of the source can put each group in order of the column or computed value.
pub fn can_index(plan: Plan, column: Column) -> Bool {
  not plan.keys.any(key => reads_undeclared(plan, key))
    and (may_be_undeclared(column) or not reads_undeclared(plan, column))
}

fn reads_undeclared(plan: Plan, column: Column) -> Bool {
  plan.scope.entry_of(column).term.inputs.any(input => may_be_undeclared(input))
}

// Whether it's the rowid under one of SQLite's own names. The description doesn't say whether the
// table declares that name.
fn may_be_undeclared(column: Column) -> Bool {
  column.origin == :row_id and watch.row_id_aliases.has(column.name.lower_ascii())
}

// What a column's index holds, as SQL for one row.
data Index {
  // It's sorted by these first. A query gives each of them its group's value.
  keys: List<Text>,
  // Each group is then sorted by these, of which the last is the value.
  order: List<Text>,
  // It only holds the rows that meet these.
  conditions: List<Text>,
  value: Text,
}

fn index_of(plan: Plan, column: Column, row: Row) -> Index {
  // The + tells a computed value from a key that's worked out the same way, or SQLite would sort
  // the whole group to find its extreme.
  plus = if plan.scope.entry_of(column).is_computed { "+" } else { "" }
  value = "{plus}{plain_value(plan, column, row)}"
  keys = varying_keys(plan).map(key => collated_value(plan, key, row))

  // An index has to list something, even if all that it needs is the rowid at its end.
  var order: List<Text> = if keys.is_empty() and may_be_undeclared(column) { ["NULL"] } else { [] }
  order.push("{value}{missing_collation(plan, column)}")
  Index { keys, order, conditions: ["{value} IS NOT NULL"] + passes_filter(plan, row), value }
}

// The keys that tell one row's group from another's. An index can't be searched by a constant.
fn varying_keys(plan: Plan) -> List<Column> {
  plan.keys.filter(key => not plan.scope.entry_of(key).term.inputs.is_empty())
}

// It's made even if a tally takes its place, since VACUUM renumbers the rows of a table that has no
// id and no index.
fn create_value_index(plan: Plan, column: Column) -> Text {
  index = index_of(plan, column, :indexed)
  var sorted_by = index.keys + index.order
  if may_be_undeclared(column) { _ = sorted_by.pop() }
  """
    CREATE INDEX {value_index_name(plan, column)}
    ON {quote.name(plan.source.name)} ({sorted_by.join(", ")}){where_all(index.conditions, "\n")}
    """
}

// Selects a column's values in the group that `row` belongs to, in ASC or DESC order.
fn group_values(plan: Plan, column: Column, row: Row, direction: Str) -> Text {
  member = Row.member(:index)
  index = index_of(plan, column, member)
  var conditions = index.in_group_of(plan, row)

  // The fill and the check also have to match the index of a summary that an earlier version
  // installed, whose lists are written as a query's are. With no list, this adds nothing.
  if row is :source | :difference {
    for condition in index_of(plan, column, :member(:query)).in_group_of(plan, row) {
      conditions.push_unique(condition)
    }
  }

  value = if may_be_generated(plan, column) {
    stored_value(plan, column, member)
  } else {
    index.value
  }

  """
    SELECT {value} AS value {from_source(plan, member)}
          INDEXED BY {value_index_name(plan, column)}{where_all(conditions, "\n      ")}
          ORDER BY {index.order.map(term => "{term} {direction}").join(", ")}
    """
}

// The conditions that find the index's entries for the group that `row` belongs to.
fn Index.in_group_of(self, plan: Plan, row: Row) -> List<Text> {
  keys = varying_keys(plan)
  List.filled_by(keys.size, at => "{@keys[at]} IS {plain_value(plan, keys[at], row)}") + @conditions
}

pub fn create_indexes(plan: Plan) -> List<Text> fails Problem {
  looked_at_columns(plan).map(column => create_value_index(plan, column))
    + create_inputs_index(plan)
}

pub fn index_names(plan: Plan) -> List<Text> {
  looked_at_columns(plan).map(column => value_index_name(plan, column)) + [inputs_index_name(plan)]
}

fn value_index_name(plan: Plan, column: Column) -> Text {
  helper.name(plan.name, "by_{column.name}")
}

fn inputs_index_name(plan: Plan) -> Text { helper.name(plan.name, "inputs") }

fn looked_at_columns(plan: Plan) -> List<Column> {
  var columns = List<Column>()
  for cell in plan.cells {
    if cell.upkeep.takes_fresh_looks() and cell.upkeep.column() is some(column) {
      columns.push_unique(column)
    }
  }

  columns
}

// Overwriting a value in place updates no index. SQLite refuses it for a column that an index
// holds, but not for one that an index's filter or generated column only reads. This lists those
// columns in an index that's always empty, so that the indexes above can't go wrong.
fn create_inputs_index(plan: Plan) -> List<Text> fails Problem {
  looked_at = looked_at_columns(plan)
  if looked_at.is_empty() { return [] }

  held = plan.keys + looked_at
  named = held + plan.filter.filter_map(piece => piece.read_column())
  direct = plan.inputs()
    .filter(input => named.any(column => plan.scope.entry_of(column).term.inputs.has(input)))
  inputs = watch.with_inputs(plan.source, direct)
  unheld = inputs.filter(column => column.origin != :row_id and not held.has(column))
  if unheld.is_empty() { return [] }

  columns = Set.of(unheld.map(column => quote.name(column.name))).keys().join(", ")
  ["CREATE INDEX {inputs_index_name(plan)} ON {quote.name(plan.source.name)} ({columns}) WHERE 0"]
}
