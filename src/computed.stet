// Checks a caller's computed values, and finds out what each one gives and what it reads.

import ./description { Column, Computed, Expression, Flaw, Kind, Operator, Problem, Source }
import ./filter
import ./scope { Entry, Formula, Scope, Term }

// A value that uses the one before it twice is twice as long in SQL, so a few dozen of them would
// fill any memory.
const max_operations = 1000

pub fn resolve(source: Source, values: [Computed]) -> Scope fails Problem {
  var scope = Scope.new(source)
  for value in values {
    term = term_of(scope, value.expression, max_operations) catch flaw {
      fail Problem.cannot_compute(value.name, flaw)
    }

    column = Column { name: value.name, kind: term.kind, is_nullable: can_be_null(term.formula) }
    scope.entries.push(Entry { column, term, is_computed: true })
  }

  scope
}

fn term_of(scope: Scope, expression: Expression, allowed: Int) -> Term fails Flaw {
  decreases max(allowed + 1, 0)

  if allowed < 0 { fail :too_large }
  term = match expression {
    :column(name) => {
      entry = scope.find(name) else fail :unknown_name(name)
      entry.term
    }
    :constant(value) => {
      if not filter.is_usable(value) { fail :unusable_constant }
      Term { formula: :constant(value), kind: filter.value_kind(value), inputs: [] }
    }
    :arithmetic(left, operator, right) =>
      arithmetic(term_of(scope, left, allowed - 1), operator, term_of(scope, right, allowed - 1))
  }

  if term.operations > allowed { fail :too_large }
  term
}

fn arithmetic(take left: Term, operator: Operator, take right: Term) -> Term fails Flaw {
  kind = arithmetic_kind(left.kind, right.kind) else fail :not_a_number
  Term {
    formula: :arithmetic(kind, left.formula, operator, right.formula),
    kind,
    inputs: merged(left.inputs, right.inputs),
    operations: 1 + left.operations + right.operations,
  }
}

table arithmetic_kind(left: Kind, right: Kind) -> Kind? {
  :integer          | :integer          => :integer
  :integer or :real | :integer or :real => :real
  _                 | _                 => none
}

fn merged(first: [Column], second: [Column]) -> List<Column> {
  first + second.filter(column => not first.has(column))
}

fn can_be_null(formula: Formula) -> Bool {
  match formula {
    :column(column) => column.is_nullable
    :constant(_) => false
    // Infinity less infinity is NULL to SQLite.
    :arithmetic(kind, left, operator, right) => kind == :real
      or can_be_null(left)
      or can_be_null(right)
      or (operator == :divided_by and can_be_zero(right))
  }
}

// For a formula that gives an integer.
fn can_be_zero(formula: Formula) -> Bool {
  match formula {
    :arithmetic(_, left, :times, right) => can_be_zero(left) or can_be_zero(right)
    else => fixed_integer(formula) is none | some(0)
  }
}

// The integer that it gives for every row, if it's made of constants alone.
fn fixed_integer(formula: Formula) -> Int? {
  if formula is :constant(:integer(number)) { return number }
  :arithmetic(_, left, operator, right) = formula else return none
  (a, b) = (try fixed_integer(left), try fixed_integer(right))
  match operator {
    :plus => a.checked_add(b)
    :minus => a.checked_sub(b)
    :times => a.checked_mul(b)
    :divided_by => a.checked_div(b)
  }
}
