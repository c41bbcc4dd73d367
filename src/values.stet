// What a statement reads from a row. A column or a computed value is written in one of three ways:
// - `collated_value` to compare, sort or group it
// - `stored_value` when a query of the source copies it into the summary, as a group or an extreme
// - `plain_value` for anything else

import ./description { Column }
import ./formula
import ./plan { Plan }
import ./quote
import ./row { Row }

// A difference holds its group's keys already worked out.
pub fn plain_value(plan: Plan, column: Column, row: Row) -> Text {
  entry = plan.scope.entry_of(column)
  if not entry.is_computed or row is :difference { return row.field(column.name) }
  formula.standalone(plan.scope, entry.term, row)
}

pub fn collated_value(plan: Plan, column: Column, row: Row) -> Text {
  plain_value(plan, column, row) + missing_collation(plan, column)
}

// What `collated_value` adds to the plain one. A computed value already has its collation.
pub fn missing_collation(plan: Plan, column: Column) -> Text {
  if plan.scope.entry_of(column).is_computed { "" } else { " {column.kind.value_collation()}" }
}

// SQLite 3.40 stores a generated column's 2.0 as 2, both in a column with no type and in an index
// on a computed value. If the value may be one of those, this works it out afresh as a true real.
pub fn stored_value(plan: Plan, column: Column, row: Row) -> Text {
  if not may_be_generated(plan, column) { return plain_value(plan, column, row) }
  value = formula.sql(plan.scope, plan.scope.entry_of(column).term.formula, row)
  "iif(typeof({value}) = 'real', {value} * 1.0, {value})"
}

// Whether it's a generated column, or a computed value that may give one unchanged.
pub fn may_be_generated(plan: Plan, column: Column) -> Bool {
  plan.scope.entry_of(column).term.formula
    .outcomes()
    .any(given => given is :column(stored) and stored.origin is :generated(_))
}

// A condition that the stored key is the row's. Unlike =, IS matches NULL with NULL. The + keeps a
// rowid from converting what it's compared with, which would rule out the stored key's index.
pub fn is_key_of(plan: Plan, stored: Str, key: Column, row: Row) -> Text {
  "{stored} IS +{plain_value(plan, key, row)}"
}

// Outside a STRICT table, SQLite lets an INTEGER column hold anything.
pub fn is_summable(plan: Plan, column: Column, row: Row) -> Text {
  allowed = if column.is_nullable { "IN ('integer', 'null')" } else { "= 'integer'" }
  "typeof({plain_value(plan, column, row)}) {allowed}"
}

// The filter as a list of conditions, which is empty if there's no filter.
pub fn passes_filter(plan: Plan, row: Row) -> List<Text> {
  if plan.filter.is_empty() { return [] }
  [formula.condition(plan.scope, plan.filter, row)]
}

pub fn from_source(plan: Plan, row: Row) -> Text {
  "FROM {quote.name(plan.source.name)} AS {row.alias()}"
}
