// The pieces of SQL that several statements share.

import ./description { Column }
import ./extreme { Extreme }
import ./formula
import ./helper
import ./layout { where_all }
import ./list { Place }
import ./plan { Plan }
import ./quote
import ./tally
import ./watch

// A row that a statement can read: one of the source table's, another in the same group, one that's
// being indexed, the one that a trigger fired for, or what the fill is adding to a group. The last
// comes from a view, where SQLite would rename a column called true or false, so its names have a
// prefix.
//
// `earlier_member` is `member` as earlier versions of the package wrote it in their indexes.
pub table Row    | alias: Str | prefix: Str | place: Place {
  source         | "source"   | ""          | :query
  member         | "member"   | ""          | :index
  earlier_member | "member"   | ""          | :query
  indexed        | ""         | ""          | :index
  before         | "OLD"      | ""          | :trigger
  after          | "NEW"      | ""          | :trigger
  difference     | "NEW"      | "_"         | :trigger
}

// Only an index leaves the row unnamed, since SQLite reads a bare "name" as a string if no column
// has it.
pub fn Row.field(self, name: Str) -> Text {
  column = quote.name("{@prefix}{name}")
  if self == :indexed { column } else { "{@alias}.{column}" }
}

// A difference holds its group's keys already worked out.
pub fn Row.value(self, plan: Plan, column: Column) -> Text {
  entry = plan.scope.entry_of(column)
  if not entry.is_computed or self == :difference { return @field(column.name) }
  formula.standalone(plan.scope, entry.term, self)
}

// SQLite 3.40 stores a generated column's 2.0 as 2, both in a column with no type and in an index
// on a computed value. If the value may be one of those, this works it out afresh as a true real.
pub fn Row.true_value(self, plan: Plan, column: Column) -> Text? {
  term = plan.scope.entry_of(column).term
  if not term.formula.outcomes()
      .any(given => given is :column(stored) and stored.origin is :generated(_)) {
    return none
  }

  value = formula.sql(plan.scope, term.formula, self)
  "iif(typeof({value}) = 'real', {value} * 1.0, {value})"
}

// The value, for comparing, sorting or grouping.
pub fn Row.collated(self, plan: Plan, column: Column) -> Text {
  value = @value(plan, column)
  if plan.scope.entry_of(column).is_computed {
    value
  } else {
    "{value} {column.kind.value_collation()}"
  }
}

// What a fresh look reads from its index, and the same for sorting. The + tells a computed value
// from a key that's worked out the same way, or SQLite would sort the whole group to find its
// extreme.
pub fn indexed_value(plan: Plan, column: Column, row: Row) -> (Text, Text) {
  sorted = row.collated(plan, column)
  if plan.scope.entry_of(column).is_computed { return ("+{sorted}", "+{sorted}") }
  (row.field(column.name), sorted)
}

// The value, for telling it from others in a count of different values. Only its described kind
// gives it a collation. The + keeps a rowid from converting what it's compared with, which would
// rule out the tally's index.
pub fn counted_value(plan: Plan, column: Column, row: Row) -> Text {
  "+{row.value(plan, column)} {column.kind.value_collation()}"
}

// A condition that the stored key is the row's. Unlike =, IS matches NULL with NULL. The + is for
// a rowid, as above.
pub fn is_key_of(plan: Plan, stored: Str, key: Column, row: Row) -> Text {
  "{stored} IS +{row.value(plan, key)}"
}

// Outside a STRICT table, SQLite lets an INTEGER column hold anything.
pub fn Row.is_summable(self, plan: Plan, column: Column) -> Text {
  "typeof({@value(plan, column)}) {if column.is_nullable { "IN ('integer', 'null')" } else { "= 'integer'" }}"
}

// The filter as a list of conditions, which is empty if there's no filter.
pub fn passes_filter(plan: Plan, row: Row) -> List<Text> {
  if plan.filter.is_empty() { return [] }
  [formula.condition(plan.scope, plan.filter, row)]
}

// The keys that tell one row's group from another's. An index can't be searched by a constant.
pub fn varying_keys(plan: Plan) -> List<Column> {
  plan.keys.filter(key => not plan.scope.entry_of(key).term.inputs.is_empty())
}

pub fn from_source(plan: Plan, row: Row) -> Text {
  "FROM {quote.name(plan.source.name)} AS {row.alias}"
}

// Selects a column's values in the group that `row` belongs to, in order. It names the column's
// index, since old statistics can make another look cheaper. So the conditions have to match that
// index's in schema.stet, or SQLite refuses the statement.
fn group_values(plan: Plan, column: Column, row: Row, order: Str) -> Text {
  (value, sorted) = indexed_value(plan, column, :member)

  // With no keys, the rowid's index holds a NULL before it.
  before = if watch.may_be_undeclared(column) and varying_keys(plan).is_empty() {
    "NULL {order}, "
  } else {
    ""
  }

  var conditions = in_group(plan, column, row, :member)

  // The fill and the check also have to match the index of a summary that an earlier version
  // installed. The two differ only if they have a list.
  if row is :source | :difference {
    for condition in in_group(plan, column, row, :earlier_member) {
      conditions.push_unique(condition)
    }
  }

  """
    SELECT {Row.member.true_value(plan, column) else value} AS value {from_source(plan, :member)}
          INDEXED BY {value_index_name(plan, column)}{where_all(conditions, "\n      ")}
          ORDER BY {before}{sorted} {order}
    """
}

fn in_group(plan: Plan, column: Column, row: Row, member: Row) -> List<Text> {
  varying_keys(plan).map(key => "{member.collated(plan, key)} IS {row.value(plan, key)}")
    + ["{indexed_value(plan, column, member).0} IS NOT NULL"]
    + passes_filter(plan, member)
}

pub fn extreme_value(plan: Plan, extreme: Extreme, column: Column, row: Row) -> Text {
  if not plan.can_index(column) { return tally.extreme_value(plan, extreme, column, row) }
  "{group_values(plan, column, row, extreme.order)} LIMIT 1"
}

// Adds the values from the smallest up, so that the same values always round to the same sum.
pub fn ordered_sum(plan: Plan, column: Column, row: Row) -> Text {
  "SELECT sum(value) FROM ({group_values(plan, column, row, "ASC")})"
}

pub fn value_index_name(plan: Plan, column: Column) -> Text {
  helper.name(plan.name, "by_{column.name}")
}
