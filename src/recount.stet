// Statements that work out every total from scratch.

import ./plan { Plan, Upkeep }
import ./quote
import ./terms { Row, column_names, from_source, listed, ordered_sum, passes_filter, where_all }

pub fn fill(plan: Plan) -> List<Text> {
  summary = quote.name(plan.name)
  [
    "DELETE FROM {summary}",
    "INSERT INTO {summary} ({column_names(plan).join(", ")})\n{select_totals(plan, [])}",
  ]
}

// Sets the recounted rows against the stored ones, and returns those that don't cancel. Unlike
// EXCEPT, this notices a group that's stored twice.
pub fn check(plan: Plan) -> Text {
  balance = quote.name("{plan.hidden_prefix}balance")
  kinds = plan.keys.map(key => key.kind) + plan.cells.map(cell => cell.upkeep.kind())
  var stored = List<Text>(), compared = List<Text>(), shown = List<Text>()
  for at, name in column_names(plan) {
    // The subquery's columns are numbered, since SQLite would rename one called true or false.
    numbered = quote.name("{plan.hidden_prefix}{at}")
    stored.push("{name} AS {numbered}")
    compared.push("{numbered}{kinds[at].collation}")
    shown.push("{numbered} AS {name}")
  }

  """
    SELECT CASE WHEN sum({balance}) > 0 THEN 'stored' ELSE 'expected' END AS {quote.name("{plan.hidden_prefix}side")},
      {shown.join(", ")}
    FROM (
    SELECT 1 AS {balance}, {stored.join(", ")} FROM {quote.name(plan.name)}
    UNION ALL
    {select_totals(plan, ["-1"])}
    )
    GROUP BY {compared.join(", ")}
    HAVING sum({balance}) <> 0
    """
}

fn select_totals(plan: Plan, leading: [Text]) -> Text {
  keys = plan.keys.map(key => Row.source.value(key))
  totals = plan.cells.map(cell => aggregate(plan, cell.upkeep))

  // With no GROUP BY at all, an empty source would still give a row.
  groups = if plan.keys.is_empty() {
    "NULL"
  } else {
    plan.keys.map(key => Row.source.collated(key)).join(", ")
  }

  rows = from_source(plan, :source) + where_all(passes_filter(plan, :source), "\n")
  "SELECT\n{listed(leading + keys + totals)}\n{rows}\nGROUP BY {groups}"
}

fn aggregate(plan: Plan, upkeep: Upkeep) -> Text {
  match upkeep {
    :row_count => "count(*)"
    :value_count(column) => "count({Row.source.value(column)})"
    :integer_sum(column) => {
      sum = "sum({Row.source.value(column)})"
      "CASE WHEN min({Row.source.is_summable(column)}) THEN {sum} ELSE 'not all integers' END"
    }
    :extreme(extreme, column) => "{extreme.function}({Row.source.collated(column)})"
    :real_sum(column) => "({ordered_sum(plan, column, :source)})"
  }
}
