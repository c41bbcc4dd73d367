// The summary table and its indexes.

import ./description { Column, Kind }
import ./plan { Cell, Plan }
import ./quote
import ./terms {
  group_index_name, indexed_value, key_names, listed, passes_filter, unqualified,
  unsummable_message, value_index_name, varying_keys, where_all,
}

pub fn create_table(plan: Plan) -> Text {
  keys = plan.keys.map(key => definition(key.name, key.kind))
  cells = plan.cells.map(cell => definition(cell.name, cell.upkeep.kind()))
  constraints = plan.cells.filter_map(cell => constraint(plan, cell))
  "CREATE TABLE {quote.name(plan.name)} (\n{listed(keys + cells + constraints)}\n)"
}

// This is what stops the fill when the source already holds something that can't be summed.
fn constraint(plan: Plan, cell: Cell) -> Text? {
  :integer_sum(column) = cell.upkeep else return none
  name = quote.name(unsummable_message(plan, column))
  "CONSTRAINT {name}\n    CHECK (typeof({quote.name(cell.name)}) IN ('integer', 'null'))"
}

fn definition(name: Str, kind: Kind) -> Text {
  "{quote.name(name)} {kind.declared_type}{kind.collation}"
}

pub fn create_indexes(plan: Plan) -> List<Text> {
  by_value = looked_at_columns(plan).map(column => value_index(plan, column))
  if plan.keys.is_empty() { by_value } else { [group_index(plan)] + by_value }
}

pub fn drop(plan: Plan) -> List<Text> {
  looked_at_columns(plan).map(column => "DROP INDEX IF EXISTS {value_index_name(plan, column)}")
    + ["DROP TABLE IF EXISTS {quote.name(plan.name)}"]
}

fn group_index(plan: Plan) -> Text {
  columns = key_names(plan).join(", ")
  "CREATE UNIQUE INDEX {group_index_name(plan)} ON {quote.name(plan.name)} ({columns})"
}

fn looked_at_columns(plan: Plan) -> List<Column> {
  var columns = List<Column>()
  for cell in plan.cells {
    if cell.upkeep.takes_fresh_looks() and cell.upkeep.column() is some(column) {
      columns.push_unique(column)
    }
  }

  columns
}

// Without this, each fresh look would read the whole source table.
fn value_index(plan: Plan, column: Column) -> Text {
  (value, sorted) = indexed_value(plan, column, "")
  sorted_by = varying_keys(plan).map(key => unqualified(plan, key)) + [sorted]
  conditions = ["{value} IS NOT NULL"] + passes_filter(plan, none)
  """
    CREATE INDEX {value_index_name(plan, column)}
    ON {quote.name(plan.source.name)} ({sorted_by.join(", ")}){where_all(conditions, "\n")}
    """
}
