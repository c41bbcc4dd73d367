// A tally is a table of how many rows have each value of a column, in each group. It tells a
// trigger whether a row is its value's first or last, so a count of different values can be
// adjusted by a difference. It also finds an extreme that no index of the source can.
//
// Looking in the source for another row with the value wouldn't do, since the source may already
// hold changes that the summary hasn't heard of. A tally hears of them in the same order as the
// summary, and its numbers can go below zero for a while in the same way.

import ./description { Column }
import ./direction { Direction }
import ./extreme { Extreme }
import ./helper
import ./layout { listed, where_all }
import ./plan { Plan }
import ./quote
import ./row { Row }
import ./schema { Table }
import ./values { collated_value, from_source, is_key_of, passes_filter, plain_value }

pub fn create(plan: Plan, column: Column) -> List<Text> {
  [create_table(plan, column), create_index(plan, column)]
}

pub fn table_of(plan: Plan, column: Column) -> Table {
  Table {
    name: helper.tally_table(plan.name, column.name),
    columns: numbered_names(plan) + ["value", "row_count"],
  }
}

// The keys and the value have no type, or SQLite would convert some that differ into the same one.
fn create_table(plan: Plan, column: Column) -> Text {
  keys = numbered_keys(plan).map(((name, key)) => "{name}{key.kind.collation}")
  columns = keys + ["value{column.kind.collation}", "row_count INTEGER"]
  "CREATE TABLE {table_name(plan, column)} (\n{listed(columns)}\n)"
}

fn create_index(plan: Plan, column: Column) -> Text {
  columns = (numbered_names(plan) + ["value"]).join(", ")
  "CREATE UNIQUE INDEX {index_name(plan, column)} ON {table_name(plan, column)} ({columns})"
}

pub fn fill(plan: Plan, column: Column) -> List<Text> {
  [
    "DELETE FROM {table_name(plan, column)}",
    "INSERT INTO {table_name(plan, column)}\n{select_entries(plan, column, [])}",
  ]
}

// A row for the check, for each group whose tally is wrong. Its totals may still be right, but a
// later write would spoil them.
pub fn select_wrong_groups(plan: Plan, column: Column) -> Text {
  message = quote.text("{plan.name} has a wrong tally of {column.name}")
  shown = numbered_names(plan) + List.filled(plan.cells.size - 1, "NULL") + [message]
  compared = numbered_keys(plan).map(((name, key)) => "{name}{key.kind.collation}")
    + ["value{column.kind.collation}", "row_count"]
  """
    SELECT DISTINCT 'expected', {shown.join(", ")}
    FROM (
    SELECT 1 AS balance, * FROM {table_name(plan, column)}
    UNION ALL
    {select_entries(plan, column, ["-1"])}
    )
    GROUP BY {compared.join(", ")}
    HAVING sum(balance) <> 0
    """
}

fn select_entries(plan: Plan, column: Column, leading: [Text]) -> Text {
  value = tallied_value(plan, column, :source)
  selected = plan.keys.map(key => plain_value(plan, key, :source)) + [value, "count(*)"]
  conditions = passes_filter(plan, :source) + ["{value} IS NOT NULL"]
  groups = plan.keys.map(key => collated_value(plan, key, :source)) + [value]
  """
    SELECT
    {listed(leading + selected)}
    {from_source(plan, :source)}{where_all(conditions, "\n")}
    GROUP BY {groups.join(", ")}
    """
}

// A trigger's steps that add the row to the tally, or remove it.
pub fn adjust(plan: Plan, column: Column, direction: Direction) -> List<Text> {
  (row, sign, tally) = (direction.row, direction.sign, table_name(plan, column))
  value = tallied_value(plan, column, row)
  entry = look_up(plan, column, row, "rowid")
  first = plan.keys.map(key => plain_value(plan, key, row)) + [value, "0 {sign} 1"]
  is_missing = ["changes() = 0"] + passes_filter(plan, row) + ["{value} IS NOT NULL"]
  [
    "UPDATE {tally} SET row_count = row_count {sign} 1\n  WHERE rowid = {entry}",
    "INSERT INTO {tally} SELECT\n{listed(first, "    ")}{where_all(is_missing)}",
    "DELETE FROM {tally}\n  WHERE row_count = 0 AND rowid = {entry}",
  ]
}

// After those steps, this is 1 if the row was its value's first or last, and otherwise 0.
pub fn has_turned(plan: Plan, column: Column, direction: Direction) -> Text {
  has_value = "{plain_value(plan, column, direction.row)} IS NOT NULL"
  rows = look_up(plan, column, direction.row, "row_count")
  "(ifnull({rows}, 0) = {direction.turning_point} AND {has_value})"
}

// Selects the smallest or largest value that has rows, in the group that `row` belongs to.
pub fn extreme_value(plan: Plan, extreme: Extreme, column: Column, row: Row) -> Text {
  conditions = where_all(is_in_group(plan, row) + ["row_count > 0"], "\n      ")
  "SELECT value FROM {by_index(plan, column)}{conditions}\n      ORDER BY value {extreme.order} LIMIT 1"
}

// Selects a field of the entry for the row's group and value, if the row passes the filter. The
// filter is deeper here than in the check, so one that's too deep for SQLite's parser fails the
// install first.
fn look_up(plan: Plan, column: Column, row: Row, field: Str) -> Text {
  matches = is_in_group(plan, row) + ["value = {tallied_value(plan, column, row)}"]
  conditions = where_all(passes_filter(plan, row) + matches, "\n      ")
  "(SELECT {field} FROM {by_index(plan, column)}{conditions})"
}

// The aggregate that counts a group's different values, told apart just as the tally's are.
pub fn count_from_scratch(plan: Plan, column: Column) -> Text {
  "count(DISTINCT {tallied_value(plan, column, :source)})"
}

// The value as any tally tells it from others and sorts it, whether that's for a count or an
// extreme. Only its described kind gives it a collation. The + keeps a rowid from converting what
// it's compared with, which would rule out the tally's index.
fn tallied_value(plan: Plan, column: Column, row: Row) -> Text {
  "+{plain_value(plan, column, row)} {column.kind.value_collation()}"
}

fn is_in_group(plan: Plan, row: Row) -> List<Text> {
  numbered_keys(plan).map(((name, key)) => is_key_of(plan, name, key, row))
}

// The index is named, since old statistics can make a scan look cheaper.
fn by_index(plan: Plan, column: Column) -> Text {
  "{table_name(plan, column)} INDEXED BY {index_name(plan, column)}"
}

fn table_name(plan: Plan, column: Column) -> Text {
  quote.name(helper.tally_table(plan.name, column.name))
}

fn index_name(plan: Plan, column: Column) -> Text { helper.name(plan.name, "values_{column.name}") }

// The keys are numbered, so that no name of the caller's can clash with a tally's own.
fn numbered_keys(plan: Plan) -> List<(Text, Column)> {
  List.filled_by(plan.keys.size, at => ("key_{at}", plan.keys[at]))
}

fn numbered_names(plan: Plan) -> List<Text> { numbered_keys(plan).map(((name, _)) => name) }
