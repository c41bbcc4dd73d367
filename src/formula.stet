// Writes a computed value out in full as SQL, wherever it's used. It raises no errors, and has no
// subqueries outside a trigger, so an index can hold it.

import ./description { Column, Value }
import ./filter { Piece }
import ./list
import ./row { Row, size_in_index }
import ./scope { Formula, Scope, Term }

// The value in a form that SQLite groups, sorts and indexes just as it does a column.
//
// The coalesce changes no value. Without it, SQLite would take a constant for a column's number or
// name, and wouldn't search an index by a value that it had simplified to one. The collation is
// always given, or the value would take on one from inside it, and not match its index.
pub fn standalone(scope: Scope, term: Term, row: Row) -> Text {
  null = if term.inputs.first() is some(input) { "{row.field(input.name)} + NULL" } else { "NULL" }

  "coalesce({sql(scope, term.formula, row)}, {null}) {term.kind.value_collation()}"
}

// allow(may-not-terminate): a condition only names earlier values, within the limit on size.
pub fn condition(scope: Scope, pieces: [Piece], row: Row) -> Text {
  var written = ""
  for piece in pieces {
    written.add(match piece {
      :sql(text) => text
      :list_test(column, values) => is_listed(scope, column, values, row)
      :column(column, _) => operand(scope, column, row)
    })
  }

  written
}

fn is_listed(scope: Scope, column: Column, values: [Value], row: Row) -> Text {
  tested = operand(scope, column, row)
  match row.place() {
    :query => list.in_query(tested, values)
    :trigger => list.in_trigger(tested, values)
    :index => {
      term = scope.entry_of(column).term
      varying = if term.inputs.first() is some(input) { row.field(input.name) } else { "NULL" }
      list.in_index(tested, size_in_index(tested), values, varying)
    }
  }
}

// The + stops SQLite from converting what a table's column is compared with. It never does that for
// NEW and OLD, so the triggers and the fill could disagree about a row.
fn operand(scope: Scope, column: Column, row: Row) -> Text {
  "+{sql(scope, scope.entry_of(column).term.formula, row)}{column.kind.collation}"
}

pub fn sql(scope: Scope, formula: Formula, row: Row) -> Text {
  match formula {
    :column(column) => row.field(column.name)
    :constant(value) => filter.constant(value)
    :arithmetic(kind, left, operator, right) => {
      // A DECIMAL column stores 5.0 as an integer, which SQLite would divide as one.
      as_real = if kind == :real { " * 1.0" } else { "" }
      "({sql(scope, left, row)}{as_real} {operator.symbol} {sql(scope, right, row)})"
    }
    :choice(_, _, _) => "CASE {branches(scope, formula, row)} END"
    :period(period, time, offset) => period.of(sql(scope, time, row), offset)
  }
}

// A choice whose second value is another choice stays one CASE, since SQLite can't nest very many.
fn branches(scope: Scope, formula: Formula, row: Row) -> Text {
  :choice(pieces, first, second) = formula else return "ELSE {sql(scope, formula, row)}"
  branch = "WHEN {condition(scope, pieces, row)} THEN {sql(scope, first, row)}"
  if second is some(other) { "{branch} {branches(scope, other, row)}" } else { branch }
}
