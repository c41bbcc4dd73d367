// Statements that work out every total from scratch.

import ./description { Column }
import ./each_row
import ./fault
import ./fresh_look { extreme_value, ordered_sum }
import ./group
import ./layout { listed, where_all }
import ./plan { Cell, Plan, Upkeep }
import ./quote
import ./row { Row }
import ./schema { column_names, key_names }
import ./tallies
import ./tally
import ./values {
  collated_value, from_source, is_summable, passes_filter, plain_value, stored_value,
}

// A summary with no triggers on it is filled by a plain INSERT, which is up to three times as fast
// as adding differences. A LIMIT of 0 turns off whichever way isn't wanted, and -1 is no limit.
pub fn fill(plan: Plan) -> List<Text> {
  summary = quote.name(plan.name)
  has_triggers = """
    EXISTS (
      SELECT 1 FROM (SELECT * FROM sqlite_schema UNION ALL SELECT * FROM sqlite_temp_schema)
      WHERE type = 'trigger' AND tbl_name = {quote.text(plan.name)} COLLATE NOCASE
    )
    """

  insert = """
    INSERT INTO {summary} ({column_names(plan).join(", ")})
    {select_totals(plan, [], plan.cells)}
    LIMIT iif({has_triggers}, 0, -1)
    """

  // The tallies have to be right before a trigger on the summary can write to the source.
  fault.refuse_fill(plan)
    + tallies.fill(plan)
    + ["DELETE FROM {summary}", insert]
    + add_differences(plan, limit: "iif({has_triggers}, -1, 0)")
}

// A trigger on the summary may write to the source, and so open or change any group before the fill
// has reached it. Such a write changes what's stored and what's right by the same amount. So this
// works out how far each group is from right, and adds that to what it holds when its turn comes.
fn add_differences(plan: Plan, limit: Str) -> List<Text> {
  counted = plan.cells.filter(cell => not cell.upkeep.takes_fresh_looks())
  taken_back = key_names(plan) + counted.map(cell => "-{quote.name(cell.name)}")
  differences = """
    SELECT {taken_back.join(", ")} FROM {quote.name(plan.name)}
    UNION ALL
    {select_totals(plan, [], counted)}
    LIMIT {limit}
    """

  names = plan.keys.map(key => key.name) + counted.map(cell => cell.name)
  columns = names.map(name => Row.difference.name_of(name))
  steps = group.adjust_or_open(
    plan,
    :difference,
    conditions: [],
    adjusted: cell => adjusted(plan, cell),
    first: cell => first_value(plan, cell),
  )

  each_row.run(plan, differences, columns, steps + [group.close(plan, :difference, [])])
}

fn first_value(plan: Plan, cell: Cell) -> Text {
  match cell.upkeep {
    :row_count | :value_count(_) | :integer_sum(_) | :distinct_count(_) =>
      Row.difference.field(cell.name)
    :extreme(extreme, column) => "({extreme_value(plan, extreme, column, :difference)})"
    :real_sum(column) => "({ordered_sum(plan, column, :difference)})"
  }
}

fn adjusted(plan: Plan, cell: Cell) -> Text {
  match cell.upkeep {
    :row_count | :value_count(_) | :distinct_count(_) => added(cell)
    :integer_sum(column) => {
      // The text that stands for a bad sum is kept, so that the table's CHECK refuses it.
      difference = Row.difference.field(cell.name)
      sum = group.sum_or_null(plan, column, added(cell), added)
      "CASE WHEN typeof({difference}) = 'text' THEN {difference} ELSE {sum} END"
    }
    :extreme(_, _) | :real_sum(_) => first_value(plan, cell)
  }
}

fn added(cell: Cell) -> Text {
  "ifnull({quote.name(cell.name)}, 0) + ifnull({Row.difference.field(cell.name)}, 0)"
}

// Sets the recounted rows against the stored ones, and returns those that don't cancel. Unlike
// EXCEPT, this notices a group that's stored twice.
pub fn check(plan: Plan) -> Text {
  balance = quote.name("{plan.hidden_prefix}balance")
  kinds = plan.keys.map(key => key.kind) + plan.cells.map(cell => cell.upkeep.kind())
  var stored = List<Text>(), compared = List<Text>(), shown = List<Text>()
  for at, name in column_names(plan) {
    // The subquery's columns are numbered, since SQLite would rename one called true or false.
    numbered = quote.name("{plan.hidden_prefix}{at}")
    stored.push("{name} AS {numbered}")
    compared.push("{numbered}{kinds[at].collation}")
    shown.push("{numbered} AS {name}")
  }

  differing = """
    SELECT CASE WHEN sum({balance}) > 0 THEN 'stored' ELSE 'expected' END AS {quote.name("{plan.hidden_prefix}side")},
      {shown.join(", ")}
    FROM (
    SELECT 1 AS {balance}, {stored.join(", ")} FROM {quote.name(plan.name)}
    UNION ALL
    {select_totals(plan, ["-1"], plan.cells)}
    )
    GROUP BY {compared.join(", ")}
    HAVING sum({balance}) <> 0
    """

  ([differing] + tallies.report(plan) + fault.report(plan)).join("\nUNION ALL\n")
}

fn select_totals(plan: Plan, leading: [Text], cells: [Cell]) -> Text {
  keys = plan.keys.map(key => stored_value(plan, key, :source))
  totals = cells.map(cell => aggregate(plan, cell.upkeep))

  // With no GROUP BY at all, an empty source would still give a row.
  groups = if plan.keys.is_empty() {
    "NULL"
  } else {
    plan.keys.map(key => collated_value(plan, key, :source)).join(", ")
  }

  rows = from_source(plan, :source) + where_all(passes_filter(plan, :source), "\n")
  "SELECT\n{listed(leading + keys + totals)}\n{rows}\nGROUP BY {groups}"
}

fn aggregate(plan: Plan, upkeep: Upkeep) -> Text {
  match upkeep {
    :row_count => "count(*)"
    :value_count(column) => "count({plain_value(plan, column, :source)})"
    :distinct_count(column) => tally.count_from_scratch(plan, column)
    :integer_sum(column) => {
      sum = "sum({plain_value(plan, column, :source)})"
      "CASE WHEN min({is_summable(plan, column, :source)}) THEN {sum} ELSE 'not all integers' END"
    }
    :extreme(extreme, column) =>
      "{extreme.function}({stored_value(plan, column, :source)} {column.kind.value_collation()})"
    :real_sum(column) => "({ordered_sum(plan, column, :source)})"
  }
}
