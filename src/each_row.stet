// SQLite can only raise an error, or run several statements for each row of a query, in a trigger.
// This sets one up for the length of one query.

import ./helper
import ./layout { trigger_body }
import ./plan { Plan }
import ./quote

// Returns statements that run the whole query, and then the steps for each of its rows. The steps
// read the row as NEW, under the names in `columns`.
pub fn run(plan: Plan, query: Str, columns: [Text], steps: [Text]) -> List<Text> {
  // With the source's name in it, this can't hide the source. It's a view because a table can't be
  // dropped while the connection has another query open.
  view = helper.name(plan.name, "each_row_of_{plan.source.name}")
  [
    // One is left over if a step failed, and the caller didn't roll back.
    "DROP VIEW IF EXISTS temp.{view}",
    "CREATE TEMP VIEW {view}\nAS SELECT {columns.map(name => "NULL AS {quote.name(name)}").join(", ")}",
    "CREATE TEMP TRIGGER {view}\nINSTEAD OF INSERT ON {view}\n{trigger_body(steps)}",
    "INSERT INTO {view}\n{query}",
    "DROP VIEW temp.{view}",
  ]
}

// The same, for steps that read no row and are only here so that they can raise an error.
pub fn run_once(plan: Plan, steps: [Text]) -> List<Text> {
  run(plan, "SELECT NULL", ["unused"], steps)
}
