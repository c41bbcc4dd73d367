// The summary table and the index on its groups.

import ./description { Column, Kind }
import ./helper
import ./layout { listed }
import ./plan { Cell, Plan }
import ./quote
import ./row { Row }
import ./values { from_source }

// A table that the install makes. These names aren't quoted.
pub data Table { name: Text, columns: List<Text> }

pub fn summary_table(plan: Plan) -> Table {
  Table {
    name: plan.name,
    columns: plan.keys.map(key => key.name) + plan.cells.map(cell => cell.name),
  }
}

// These are quoted.
pub fn key_names(plan: Plan) -> List<Text> { plan.keys.map(key => quote.name(key.name)) }

pub fn column_names(plan: Plan) -> List<Text> {
  key_names(plan) + plan.cells.map(cell => quote.name(cell.name))
}

pub fn group_index_name(plan: Plan) -> Text { helper.name(plan.name, "groups") }

// Returns the statement that creates the table, and any that add the rest of its columns.
//
// No one type suits a group that's described as a real: REAL would round a large integer, NUMERIC
// would turn 2.0 into 2, and with none, a join from a number can't use the index. So such a group
// takes the type of the source's column, which only a table that's made from a query can do.
pub fn create_table(plan: Plan) -> (Text, List<Text>) {
  summary = quote.name(plan.name)
  columns = plan.keys.map(key => definition(key.name, key_type(plan, key), key.kind))
    + plan.cells.map(cell => cell_definition(plan, cell))
  last = plan.keys[..selectable_keys(plan)].find_last_where(
    key => real_column(plan, key) is not none
  ) else return ("CREATE TABLE {summary} (\n{listed(columns)}\n)", [])

  selected = plan.keys[..=last].map(key => "{of_key_type(plan, key)} AS {quote.name(key.name)}")
  (
    "CREATE TABLE {summary} AS SELECT\n{listed(selected)}\n{from_source(plan, :source)} LIMIT 0",
    columns[last + 1..].map(column => "ALTER TABLE {summary} ADD COLUMN {column}"),
  )
}

// How many of the first keys a query can make. It gives a column no collation, and renames one
// that's called true or false.
fn selectable_keys(plan: Plan) -> Size {
  plan.keys.find_where(
    key => key.kind == :text_no_case or key.name.lower_ascii() is "true" | "false"
  ) else plan.keys.size
}

// The source's column that the key stands for, if it's described as a real.
fn real_column(plan: Plan, key: Column) -> Column? {
  :column(column) = plan.scope.entry_of(key).term.formula else return none
  if column.kind == :real { column } else { none }
}

// An expression that gives its column of a new table the key's type.
fn of_key_type(plan: Plan, key: Column) -> Text {
  if real_column(plan, key) is some(column) { return Row.source.field(column.name) }
  declared = key_type(plan, key)
  if declared.is_empty() { "NULL" } else { "CAST(NULL AS{declared})" }
}

// A type would convert values of another kind, so a column that may get some has none.
fn value_type(plan: Plan, column: Column) -> Text {
  if plan.scope.keeps_to_kind(column) { " {column.kind.declared_type}" } else { "" }
}

// A join from an integer only uses the index of a column with a numeric type. So an integer key
// always has one, and fault.stet refuses the text that it would convert.
fn key_type(plan: Plan, key: Column) -> Text {
  if key.kind == :integer { " INTEGER" } else { value_type(plan, key) }
}

fn cell_definition(plan: Plan, cell: Cell) -> Text {
  kind = cell.upkeep.kind()
  if cell.upkeep is :extreme(_, column) {
    return definition(cell.name, value_type(plan, column), kind)
  }

  definition(cell.name, " {kind.declared_type}", kind) + constraint(plan, cell)
}

pub fn unsummable_message(plan: Plan, column: Column) -> Text {
  "{plan.name} can't sum a value of {column.name} that isn't an integer"
}

// This is what stops the fill when the source already holds something that can't be summed.
fn constraint(plan: Plan, cell: Cell) -> Text {
  :integer_sum(column) = cell.upkeep else return ""
  name = quote.name(unsummable_message(plan, column))
  " CONSTRAINT {name}\n    CHECK (typeof({quote.name(cell.name)}) IN ('integer', 'null'))"
}

fn definition(name: Str, declared: Str, kind: Kind) -> Text {
  "{quote.name(name)}{declared}{kind.collation}"
}

// With no keys there's only one group, and no index.
pub fn create_group_index(plan: Plan) -> List<Text> {
  if plan.keys.is_empty() { return [] }
  columns = key_names(plan).join(", ")
  ["CREATE UNIQUE INDEX {group_index_name(plan)} ON {quote.name(plan.name)} ({columns})"]
}
