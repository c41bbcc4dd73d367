// The steps by which a trigger changes one group of the summary. In each, `row` has the group's
// keys, and the step does nothing unless all the `conditions` hold.

import ./description { Column }
import ./layout { listed, where_all }
import ./plan { Cell, Plan }
import ./quote
import ./row { Row }
import ./schema { column_names, group_index_name }
import ./values { is_key_of, plain_value }
import ./watch

// Sets the group's cells to `adjusted`, or if there's no such group, opens it with `first`. A
// trigger on the summary may write to the source after any step, so one statement has to do it all.
pub fn adjust_or_open(
  plan: Plan,
  row: Row,
  conditions: [Text],
  adjusted: fn(Cell) -> Text,
  first: fn(Cell) -> Text,
) -> List<Text> {
  summary = quote.name(plan.name)
  changes = plan.cells.map(cell => "{quote.name(cell.name)} = {adjusted(cell)}")
  values = plan.keys.map(key => plain_value(plan, key, row)) + plan.cells.map(cell => first(cell))
  [
    "UPDATE {summary} SET\n{listed(changes, "    ")}{where_all(conditions + is_group_of(plan, row))}",
    // Looking for the group again wouldn't do, since a trigger on the summary may have closed it.
    // An upsert wouldn't either, since a unique index never sees a conflict between NULLs.
    """
      INSERT INTO {summary} ({column_names(plan).join(", ")}) SELECT
      {listed(values, "    ")}{where_all(conditions + ["changes() = 0"])}
      """,
  ]
}

// A sum of no values is NULL, but only once it has canceled out to 0.
pub fn sum_or_null(plan: Plan, column: Column, sum: Str, new_count: fn(Cell) -> Text) -> Text {
  if not column.is_nullable { return sum }
  "nullif({sum},\n      CASE WHEN {new_count(plan.count_of(column))} = 0 THEN 0 END)"
}

// Deletes the group if everything in it has canceled out. The search for the group comes last,
// since each AND after it would count toward SQLite's limit on its depth.
pub fn close(plan: Plan, row: Row, conditions: [Text]) -> Text {
  is_empty = plan.cells.filter_map(cell => has_canceled_out(cell))
  "DELETE FROM {quote.name(plan.name)}{where_all(conditions + is_empty + is_group_of(plan, row))}"
}

// The + keeps SQLite from looking for the group by an index of the caller's on a count.
fn has_canceled_out(cell: Cell) -> Text? {
  match cell.upkeep {
    :row_count | :value_count(_) | :distinct_count(_) => "+{quote.name(cell.name)} = 0"
    :integer_sum(_) => "ifnull({quote.name(cell.name)}, 0) = 0"
    :extreme(_, _) | :real_sum(_) => none
  }
}

// If ANALYZE saw only a group or two, SQLite would rather scan the summary than use its index. A
// trigger's UPDATE or DELETE can't name an index, so a subquery does, and passes on the rowid.
fn is_group_of(plan: Plan, row: Row) -> List<Text> {
  if plan.keys.is_empty() { return [] }

  matches = plan.keys.map(key => is_key_of(plan, quote.name(key.name), key, row))

  // With no way to name the rowid, a hint is all that can be given.
  row_id = row_id_name(plan) else return matches.map(term => "unlikely({term})")
  summary = "{quote.name(plan.name)} INDEXED BY {group_index_name(plan)}"
  ["{row_id} = (SELECT {row_id} FROM {summary}{where_all(matches, "\n    ")})"]
}

// A name for the summary's rowid, unless its columns have taken them all.
fn row_id_name(plan: Plan) -> Text? {
  taken = column_names(plan).map(name => name.lower_ascii())
  watch.row_id_aliases.first_where(alias => not taken.has(quote.name(alias)))
}
