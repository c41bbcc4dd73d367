// Stops the install if the source's schema contradicts the description of a column that the summary
// depends on, or would keep a condition on that column from meaning what it says.

import ./affinity { declared_as, reads_as_number }
import ./compared
import ./description { Column, Problem }
import ./each_row
import ./layout { refusal }
import ./plan { Plan }
import ./quote
import ./watch

pub fn refuse(plan: Plan) -> List<Text> fails Problem {
  depended_on = watch.with_inputs(plan.source, plan.inputs())
  if depended_on.is_empty() { return [] }

  // `hidden` is 2 for a VIRTUAL column, and 3 for a STORED one.
  table_columns = """
    SELECT name, hidden IN (2, 3),
      {declared_as}
    FROM (SELECT name, hidden, upper(type) AS type FROM pragma_table_xinfo({quote.text(plan.source.name)}))
    """

  texts = compared.texts(plan)
  steps =
    depended_on.map(column => refuse_column(plan, column, texts.get(column.name)?.keys() else []))
  each_row.run(plan, table_columns, ["name", "is_generated", "declared_as"], steps)
}

fn refuse_column(plan: Plan, column: Column, texts: [Text]) -> Text {
  var cases = ""
  for (condition, complaint) in contradictions(column) + conversions(plan, texts) {
    cases.add(refusal(condition, "{plan.source.name}.{column.name} {complaint}"))
  }

  "SELECT CASE\n{cases}  END WHERE NEW.name = {quote.text(column.name)} COLLATE NOCASE"
}

// Each thing that the table mustn't say of the column, and the complaint if it does.
fn contradictions(column: Column) -> List<(Text, Text)> {
  of_origin: (Text, Text) = match column.origin {
    :plain | :row_id => ("NEW.is_generated", "is generated, but isn't described as generated")
    :generated(_) => ("NOT NEW.is_generated", "isn't generated, but is described as generated")
  }

  (declared, described) = match column.kind {
    :integer | :real => ("text", "a number")
    :text | :text_no_case => ("a number", "text")
    :blob => return [of_origin]
  }

  [
    of_origin,
    (
      "NEW.declared_as = '{declared}'",
      "is declared as {declared}, but is described as {described}",
    ),
  ]
}

// The same, for a column that's compared with these texts. A condition converts nothing, so it
// would never find one that was stored as a number.
fn conversions(plan: Plan, texts: [Text]) -> List<(Text, Text)> {
  rows = texts
    .filter(text => text.bytes.any(byte => byte.is_digit()))
    .map(text => "({quote.text(text)})")
  if rows.is_empty() { return [] }

  tables = "pragma_table_list({quote.text(plan.source.name)})"
  is_strict = "EXISTS (SELECT 1 FROM {tables} WHERE strict AND schema IN ('main', 'temp'))"
  condition = """
    (NEW.declared_as = 'NUMERIC' OR NEW.declared_as = 'ANY' AND NOT {is_strict})
          AND EXISTS (SELECT 1 FROM (VALUES {rows.join(", ")}) WHERE {reads_as_number("column1")})
    """

  [(condition, "is compared with text that it would store as a number")]
}
