// The pieces of SQL that several statements share.

import ./description { Column }
import ./formula
import ./list { Place }
import ./plan { Plan }
import ./quote

// A row that a statement can read: one of the source table's, another in the same group, one that's
// being indexed, the one that a trigger fired for, or what the fill is adding to a group. The last
// comes from a view, where SQLite would rename a column called true or false, so its names have a
// prefix.
//
// `earlier_member` is `member` as earlier versions of the package wrote it in their indexes.
pub table Row    | alias: Str | prefix: Str | place: Place {
  source         | "source"   | ""          | :query
  member         | "member"   | ""          | :index
  earlier_member | "member"   | ""          | :query
  indexed        | ""         | ""          | :index
  before         | "OLD"      | ""          | :trigger
  after          | "NEW"      | ""          | :trigger
  difference     | "NEW"      | "_"         | :trigger
}

// Only an index leaves the row unnamed, since SQLite reads a bare "name" as a string if no column
// has it.
pub fn Row.field(self, name: Str) -> Text {
  column = quote.name("{@prefix}{name}")
  if self == :indexed { column } else { "{@alias}.{column}" }
}

// A difference holds its group's keys already worked out.
pub fn Row.value(self, plan: Plan, column: Column) -> Text {
  entry = plan.scope.entry_of(column)
  if not entry.is_computed or self == :difference { return @field(column.name) }
  formula.standalone(plan.scope, entry.term, self)
}

// SQLite 3.40 stores a generated column's 2.0 as 2, both in a column with no type and in an index
// on a computed value. If the value may be one of those, this works it out afresh as a true real.
pub fn Row.true_value(self, plan: Plan, column: Column) -> Text? {
  term = plan.scope.entry_of(column).term
  if not term.formula.outcomes()
      .any(given => given is :column(stored) and stored.origin is :generated(_)) {
    return none
  }

  value = formula.sql(plan.scope, term.formula, self)
  "iif(typeof({value}) = 'real', {value} * 1.0, {value})"
}

// The value, for comparing, sorting or grouping.
pub fn Row.collated(self, plan: Plan, column: Column) -> Text {
  value = @value(plan, column)
  if plan.scope.entry_of(column).is_computed {
    value
  } else {
    "{value} {column.kind.value_collation()}"
  }
}

// The value, for telling it from others in a count of different values. Only its described kind
// gives it a collation. The + keeps a rowid from converting what it's compared with, which would
// rule out the tally's index.
pub fn counted_value(plan: Plan, column: Column, row: Row) -> Text {
  "+{row.value(plan, column)} {column.kind.value_collation()}"
}

// A condition that the stored key is the row's. Unlike =, IS matches NULL with NULL. The + is for
// a rowid, as above.
pub fn is_key_of(plan: Plan, stored: Str, key: Column, row: Row) -> Text {
  "{stored} IS +{row.value(plan, key)}"
}

// Outside a STRICT table, SQLite lets an INTEGER column hold anything.
pub fn Row.is_summable(self, plan: Plan, column: Column) -> Text {
  "typeof({@value(plan, column)}) {if column.is_nullable { "IN ('integer', 'null')" } else { "= 'integer'" }}"
}

// The filter as a list of conditions, which is empty if there's no filter.
pub fn passes_filter(plan: Plan, row: Row) -> List<Text> {
  if plan.filter.is_empty() { return [] }
  [formula.condition(plan.scope, plan.filter, row)]
}

pub fn from_source(plan: Plan, row: Row) -> Text {
  "FROM {quote.name(plan.source.name)} AS {row.alias}"
}
