// Statements that work out every total from scratch.

import ./plan { Plan, Upkeep }
import ./quote
import ./terms {
  Row, column_names, from_source, listed, ordered_sum, passes_filter, unqualified, where_all,
}

pub fn fill(plan: Plan) -> List<Text> {
  summary = quote.name(plan.name)
  [
    "DELETE FROM {summary}",
    "INSERT INTO {summary} ({column_names(plan).join(", ")})\n{select_totals(plan, [])}",
  ]
}

// Sets the recounted rows against the stored ones, and returns those that don't cancel. Unlike
// EXCEPT, this notices a group that's stored twice.
pub fn check(plan: Plan) -> Text {
  columns = column_names(plan).join(", ")
  balance = quote.name("{plan.hidden_prefix}balance")
  compared = plan.keys.map(unqualified)
    + plan.cells.map(cell => "{quote.name(cell.name)}{cell.upkeep.kind().collation}")

  """
    SELECT CASE WHEN sum({balance}) > 0 THEN 'stored' ELSE 'expected' END AS {quote.name("{plan.hidden_prefix}side")},
      {columns}
    FROM (
    SELECT 1 AS {balance}, {columns} FROM {quote.name(plan.name)}
    UNION ALL
    {select_totals(plan, ["-1"])}
    )
    GROUP BY {compared.join(", ")}
    HAVING sum({balance}) <> 0
    """
}

fn select_totals(plan: Plan, leading: [Text]) -> Text {
  keys = plan.keys.map(key => Row.source.value(key))
  totals = plan.cells.map(cell => aggregate(plan, cell.upkeep))

  // With no GROUP BY at all, an empty source would still give a row.
  groups = if plan.keys.is_empty() {
    "NULL"
  } else {
    plan.keys.map(key => Row.source.collated(key)).join(", ")
  }

  rows = from_source(plan, :source) + where_all(passes_filter(plan, :source), "\n")
  "SELECT\n{listed(leading + keys + totals)}\n{rows}\nGROUP BY {groups}"
}

fn aggregate(plan: Plan, upkeep: Upkeep) -> Text {
  match upkeep {
    :row_count => "count(*)"
    :value_count(column) => "count({Row.source.value(column)})"
    :integer_sum(column) => {
      sum = "sum({Row.source.value(column)})"
      "CASE WHEN min({Row.source.is_summable(column)}) THEN {sum} ELSE 'not all integers' END"
    }
    :extreme(extreme, column) => "{extreme.function}({Row.source.collated(column)})"
    :real_sum(column) => "({ordered_sum(plan, column, :source)})"
  }
}
