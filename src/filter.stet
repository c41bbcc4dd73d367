// Checks a caller's condition, and turns it into SQL that can be applied to any row.

import codec

import ./description { Column, Condition, Kind, Problem, Value }
import ./quote
import ./scope { Scope }
import ./soundness { Known, can_test, operations_named, operations_of, suits }

// Each AND or OR in a row takes SQLite's expression one level deeper. A fresh look's levels count
// twice toward the limit, and only when a write compiles the trigger. With chains this short,
// SQLite 3.40's parser refuses a deep filter first, during the install.
const max_chained_terms = 7

// SQLite allows no deeper an expression.
const max_levels = 1000

// A filter is SQL with a gap wherever it reads a column or a computed value.
pub type Piece =
  | sql(Text)
  // A gap for the value.
  | column(Column, Against)
  // A gap for the whole test against a list, since the best SQL depends on where it's used.
  | list_test(Column, List<Value>)

// What the value is compared with, in the SQL around its gap.
pub type Against = nothing | constant(Value) | column(Column)

pub fn Piece.read_column(self) -> Column? {
  if self is :column(column, _) | :list_test(column, _) { column } else { none }
}

pub fn compile(scope: Scope, condition: Condition) -> List<Piece> fails Problem {
  claim succeeds == can_test(scope.known(), condition, max_levels)
  claim if succeeds {
    every name: Text { reads(result, name) == mentions(condition, name) }
  }

  claim if succeeds { reads_described_columns(result, scope) }
  claim if succeeds {
    operations_read(scope.known(), result) == operations_named(scope.known(), condition)
  }

  var pieces = List<Piece>()
  add_condition(edit pieces, scope, condition, max_levels)
  pieces
}

fn add_condition(edit pieces: List<Piece>, scope: Scope, condition: Condition, levels: Size) {
  decreases levels
  claim succeeds == can_test(scope.known(), condition, levels)
  claim if succeeds {
    every name: Text {
      reads(pieces, name) == (reads(old pieces, name) or mentions(condition, name))
    }
  }

  claim if succeeds and reads_described_columns(old pieces, scope) {
    reads_described_columns(pieces, scope)
  }

  claim if succeeds {
    operations_read(scope.known(), pieces)
      == operations_read(scope.known(), old pieces) + operations_named(scope.known(), condition)
  }

  if levels == 0 { fail Problem.filter_too_deep }
  match condition {
    :compare(name, comparison, value) => {
      column = scope.column(name)
      check_comparable(column, value)
      pieces += [
        :column(column, :constant(value)),
        :sql(" {comparison.operator} {constant(value)}"),
      ]
    }
    :compare_columns(left_name, comparison, right_name) => {
      left = scope.column(left_name)
      right = scope.column(right_name)
      if not are_comparable(left.kind, right.kind) { fail Problem.cannot_compare(left_name) }
      pieces += [
        :column(left, :column(right)),
        :sql(" {comparison.operator} "),
        :column(right, :column(left)),
      ]
    }
    :is_one_of(name, values) => {
      column = scope.column(name)
      for value in values { check_comparable(column, value) }
      pieces.push(:list_test(column, values))
    }
    // SQLite would simplify IS NULL on a NOT NULL column in a fresh look but not in its index, and
    // would then read the whole table.
    :is_null(name) =>
      pieces += [:sql("typeof("), :column(scope.column(name), :nothing), :sql(") = 'null'")]
    :negated(inner) => {
      pieces.push(:sql("NOT ("))
      add_condition(edit pieces, scope, inner, levels - 1)
      pieces.push(:sql(")"))
    }
    :all_of(parts) | :any_of(parts) => {
      (open, separator) = joining_syntax(condition is :all_of(_), parts.size)
      pieces.push(:sql(open))
      for at, part in parts {
        invariant every name: Text {
          reads(pieces, name)
            == (reads(old pieces, name) or any done in parts[..at] { mentions(done, name) })
        }

        invariant operations_read(scope.known(), pieces)
          == operations_read(scope.known(), old pieces)
            + parts[..at].sum(done => operations_named(scope.known(), done))

        if at > 0 { pieces.push(:sql(separator)) }
        add_condition(edit pieces, scope, part, levels - 1)
      }

      pieces.push(:sql(")"))
    }
  }
}

// What opens an :all_of or an :any_of, and what goes between its terms. IN is one level however
// many there are, and since each term is 1, 0 or NULL, it gives just what OR or AND would.
fn joining_syntax(needs_all: Bool, size: Size) -> (Str, Str) {
  if size > max_chained_terms {
    return (if needs_all { "0 NOT IN (" } else { "1 IN (" }, ", ")
  }

  (operator, if_empty) = if needs_all { (" AND ", "(1") } else { (" OR ", "(0") }
  (if size == 0 { if_empty } else { "(" }, operator)
}

// SQLite would put every number before every text, so such a test would ignore the values.
table are_comparable(left: Kind, right: Kind) -> Bool {
  :integer or :real      | :integer or :real      => true
  :text or :text_no_case | :text or :text_no_case => true
  :blob                  | :blob                  => true
  _                      | _                      => false
}

fn check_comparable(column: Column, value: Value) fails Problem {
  claim succeeds == suits(value, column.kind)

  if not is_usable(value) { fail :unusable_value(column.name) }
  if not are_comparable(column.kind, value_kind(value)) { fail :cannot_compare(column.name) }
}

pub fn is_usable(value: Value) -> Bool {
  match value {
    :integer(_) | :blob(_) => true
    :real(number) => not number.is_nan()
    :text(text) => not text.has('\0')
  }
}

pub table value_kind(value: Value) -> Kind {
  :integer(_) => :integer
  :real(_)    => :real
  :text(_)    => :text
  :blob(_)    => :blob
}

pub fn constant(value: Value) -> Text {
  require is_usable(value)

  match value {
    :integer(number) => "{number}"
    :real(number) => quote.real(number)
    :text(text) => quote.text(text)
    :blob(bytes) => "x'{codec.hex(bytes)}'"
  }
}

// The claims above are written in these terms.

pub spec fn reads(pieces: [Piece], name: Str) -> Bool {
  any piece in pieces {
    piece is :column(column, _) | :list_test(column, _) and column.name == name
  }
}

pub spec fn reads_described_columns(pieces: [Piece], scope: Scope) -> Bool {
  every piece in pieces {
    if piece is :column(column, _) | :list_test(column, _) { scope.has(column) }
  }
}

pub spec fn operations_read(known: [Known], pieces: [Piece]) -> Int {
  pieces.sum(piece => if piece is :column(column, _) | :list_test(column, _) {
    operations_of(known, column.name)
  } else {
    0
  })
}

pub spec fn mentions(condition: Condition, name: Str) -> Bool {
  match condition {
    :compare(tested, _, _) | :is_one_of(tested, _) | :is_null(tested) => tested == name
    :compare_columns(left, _, right) => left == name or right == name
    :negated(inner) => mentions(inner, name)
    :all_of(parts) | :any_of(parts) => any part in parts { mentions(part, name) }
  }
}
