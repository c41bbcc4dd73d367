// The summary table and its indexes.

import ./description { Kind }
import ./plan { Cell, Plan }
import ./quote
import ./terms { helper_name, key_names, listed, unsummable_message }

pub fn create_table(plan: Plan) -> Text {
  keys = plan.keys.map(key => definition(key.name, key.kind))
  cells = plan.cells.map(cell => definition(cell.name, cell.upkeep.kind()))
  constraints = plan.cells.filter_map(cell => constraint(plan, cell))
  "CREATE TABLE {quote.name(plan.name)} (\n{listed(keys + cells + constraints)}\n)"
}

// This is what stops the fill when the source already holds something that can't be summed.
fn constraint(plan: Plan, cell: Cell) -> Text? {
  :integer_sum(column) = cell.upkeep else return none
  name = quote.name(unsummable_message(plan, column))
  "CONSTRAINT {name}\n    CHECK (typeof({quote.name(cell.name)}) IN ('integer', 'null'))"
}

fn definition(name: Str, kind: Kind) -> Text {
  "{quote.name(name)} {kind.declared_type}{kind.collation}"
}

pub fn create_indexes(plan: Plan) -> List<Text> {
  if plan.keys.is_empty() { return [] }
  columns = key_names(plan).join(", ")
  ["CREATE UNIQUE INDEX {helper_name(plan, "groups")} ON {quote.name(plan.name)} ({columns})"]
}
