// The summary table and its indexes.

import ./description { Kind }
import ./plan { Plan }
import ./quote
import ./terms { helper_name, key_names, listed }

pub fn create_table(plan: Plan) -> Text {
  keys = plan.keys.map(key => definition(key.name, key.kind))
  cells = plan.cells.map(cell => definition(cell.name, cell.upkeep.kind()))
  "CREATE TABLE {quote.name(plan.name)} (\n{listed(keys + cells)}\n)"
}

fn definition(name: Str, kind: Kind) -> Text {
  "{quote.name(name)} {kind.declared_type}{kind.collation}"
}

pub fn create_indexes(plan: Plan) -> List<Text> {
  if plan.keys.is_empty() { return [] }
  columns = key_names(plan).join(", ")
  ["CREATE UNIQUE INDEX {helper_name(plan, "groups")} ON {quote.name(plan.name)} ({columns})"]
}
