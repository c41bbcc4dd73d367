// Drops all that the install made, or nothing if one of its tables turns out to be the caller's.
// Each name is given its database, or SQLite would go on to look for it in the attached ones.

import ./each_row
import ./fresh_look
import ./layout { refusal }
import ./plan { Plan }
import ./quote
import ./replace_guard
import ./schema { Table }
import ./tallies
import ./triggers

pub fn statements(plan: Plan) -> List<Text> {
  tables = [replace_guard.probed_table(plan)] + tallies.tables(plan) + [schema.summary_table(plan)]
  trigger_names = triggers.names(plan) + replace_guard.trigger_names(plan)
  each_row.run_once(plan, tables.map(made => refuse_if_other(plan, made)))
    + trigger_names.flat_map(name => drop_from_source("TRIGGER", name))
    + fresh_look.index_names(plan).flat_map(name => drop_from_source("INDEX", name))
    + tables.map(made => "DROP TABLE IF EXISTS main.{quote.name(made.name)}")
}

// A table is the package's if it has just these columns, in order, and all of them are plain. That
// needs no mark, so it holds for what earlier versions made, and once the source has gone.
fn refuse_if_other(plan: Plan, made: Table) -> Text {
  name = quote.text(made.name)
  is_other = """
    EXISTS (
          SELECT 1 FROM main.sqlite_schema WHERE type IN ('table', 'view') AND name = {name} COLLATE NOCASE
        ) AND {quote.text(made.columns.map(column => quote.text(column)).join(","))} IS NOT (
          SELECT group_concat(iif(pk OR "notnull" OR hidden OR dflt_value IS NOT NULL, '', quote(name)))
          FROM pragma_table_xinfo({name}, 'main')
        )
    """

  message = "{made.name} isn't a table that {plan.name} made, so nothing was dropped"
  "SELECT CASE\n{refusal(is_other, message)}  END"
}

// A trigger or an index is in its table's database, and the source may be a TEMP table.
fn drop_from_source(sort: Str, name: Str) -> List<Text> {
  ["main", "temp"].map(database => "DROP {sort} IF EXISTS {database}.{name}")
}
