// REPLACE deletes the rows that are in its way, but fires their delete triggers only on a
// connection that has turned on recursive_triggers. On any other it would leave them in the
// summary. A trigger can't tell that its statement is a REPLACE, so these refuse every write that
// could be one.

import ./description { Problem }
import ./helper
import ./plan { Plan }
import ./quote
import ./schema { Table }
import ./watch

pub fn create(plan: Plan) -> List<Text> fails Problem {
  var statements: List<Text> = [
    "CREATE TABLE {table_name(plan)} (depth INTEGER)",
    probe(plan),
    trigger(plan, "guard_insert", "AFTER INSERT"),
  ]

  watched = watch.names_that_collide(plan.source)
  if not watched.is_empty() {
    // AFTER would never fire if the replaced row's deletion cascades to the row being updated.
    event = "BEFORE UPDATE OF {watched.map(name => quote.name(name)).join(", ")}"
    statements.push(trigger(plan, "guard_update", event))
  }

  statements
}

pub fn trigger_names(plan: Plan) -> List<Text> {
  ["guard_insert", "guard_update"].map(role => helper.name(plan.name, role))
}

pub fn probed_table(plan: Plan) -> Table {
  Table { name: helper.guard_table(plan.name), columns: ["depth"] }
}

fn table_name(plan: Plan) -> Text { quote.name(helper.guard_table(plan.name)) }

// This finds out the setting by trying to fire itself. If it can, both inserts are ignored and the
// table stays empty. Reading pragma_recursive_triggers would be plainer, but a trigger may not do
// that when trusted_schema is off.
fn probe(plan: Plan) -> Text {
  guard = table_name(plan)
  message = "{plan.name} needs PRAGMA recursive_triggers = ON, to see the rows that REPLACE deletes"
  """
    CREATE TRIGGER {helper.name(plan.name, "guard_probe")}
    BEFORE INSERT ON {guard}
    BEGIN
      INSERT INTO {guard} SELECT 1 WHERE NEW.depth = 0;
      SELECT RAISE(ABORT, {quote.text(message)})
      FROM {guard};
      SELECT RAISE(IGNORE);
    END
    """
}

fn trigger(plan: Plan, role: Str, event: Str) -> Text {
  """
    CREATE TRIGGER {helper.name(plan.name, role)}
    {event} ON {quote.name(plan.source.name)}
    BEGIN
      INSERT INTO {table_name(plan)} VALUES (0);
    END
    """
}
