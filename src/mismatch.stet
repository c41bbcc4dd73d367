// Stops the install if the source's schema contradicts the description of a column that the summary
// depends on.

import ./description { Column, Problem }
import ./each_row
import ./plan { Plan }
import ./quote
import ./terms { refusal }
import ./watch

// SQLite's rules for affinity, of which the first that matches wins. The rest is NUMERIC, which
// may hold anything, as a DATE holds text.
const declared_as = """
  CASE
      WHEN instr(type, 'INT') THEN 'a number'
      WHEN instr(type, 'CHAR') OR instr(type, 'CLOB') OR instr(type, 'TEXT') THEN 'text'
      WHEN instr(type, 'BLOB') THEN NULL
      WHEN instr(type, 'REAL') OR instr(type, 'FLOA') OR instr(type, 'DOUB') THEN 'a number'
    END
  """

pub fn refuse(plan: Plan) -> List<Text> fails Problem {
  depended_on = watch.with_inputs(plan.source, plan.inputs())
  if depended_on.is_empty() { return [] }

  // `hidden` is 2 for a VIRTUAL column, and 3 for a STORED one.
  table_columns = """
    SELECT name, hidden IN (2, 3),
      {declared_as}
    FROM (SELECT name, hidden, upper(type) AS type FROM pragma_table_xinfo({quote.text(plan.source.name)}))
    """

  steps = depended_on.map(column => refuse_column(plan, column))
  each_row.run(plan, table_columns, ["name", "is_generated", "declared_as"], steps)
}

fn refuse_column(plan: Plan, column: Column) -> Text {
  var cases = ""
  for (condition, complaint) in contradictions(column) {
    cases.add(refusal(condition, "{plan.source.name}.{column.name} {complaint}"))
  }

  "SELECT CASE\n{cases}  END WHERE NEW.name = {quote.text(column.name)} COLLATE NOCASE"
}

// Each thing that the table mustn't say of the column, and the complaint if it does.
fn contradictions(column: Column) -> List<(Text, Text)> {
  of_origin: (Text, Text) = match column.origin {
    :plain | :row_id => ("NEW.is_generated", "is generated, but isn't described as generated")
    :generated(_) => ("NOT NEW.is_generated", "isn't generated, but is described as generated")
  }

  (declared, described) = match column.kind {
    :integer | :real => ("text", "a number")
    :text | :text_no_case => ("a number", "text")
    :blob => return [of_origin]
  }

  [
    of_origin,
    (
      "NEW.declared_as = '{declared}'",
      "is declared as {declared}, but is described as {described}",
    ),
  ]
}
