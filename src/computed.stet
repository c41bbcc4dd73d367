// Checks a caller's computed values, and finds out what each one gives and what it reads.

import ./description {
  Column, Computed, Condition, Expression, Flaw, Kind, Operator, Problem, Source,
}
import ./filter { Piece }
import ./period { Period }
import ./scope { Entry, Formula, Scope, Term }

// A value that uses the one before it twice is twice as long in SQL, so a few dozen of them would
// fill any memory.
const max_operations = 1000

// A period's SQL has its time in it about this many times.
const copies_of_time = 10

const max_offset_minutes = 840

pub fn resolve(source: Source, values: [Computed]) -> Scope fails Problem {
  var scope = Scope.new(source)
  for value in values {
    term = term_of(scope, value.expression, max_operations) catch flaw {
      fail Problem.cannot_compute(value.name, flaw)
    }

    column = Column { name: value.name, kind: term.kind, is_nullable: can_be_null(term.formula) }
    scope.entries.push(Entry { column, term, is_computed: true })
  }

  scope
}

fn term_of(scope: Scope, expression: Expression, allowed: Int) -> Term fails Flaw {
  decreases max(allowed + 1, 0)

  if allowed < 0 { fail :too_large }
  term = match expression {
    :column(name) => {
      entry = scope.find(name) else fail :unknown_name(name)
      entry.term
    }
    :constant(value) => {
      if not filter.is_usable(value) { fail :unusable_constant }
      Term {
        formula: :constant(value),
        kind: filter.value_kind(value),
        fits_any_text: value is :text(_),
        inputs: [],
      }
    }
    :arithmetic(left, operator, right) =>
      arithmetic(term_of(scope, left, allowed - 1), operator, term_of(scope, right, allowed - 1))
    :choice(condition, first, second) => choice(
      scope,
      pieces_of(scope, condition),
      term_of(scope, first, allowed - 1),
      if second is some(other) { term_of(scope, other, allowed - 1) } else { none },
    )
    :period(period, time, offset) => period_of(period, term_of(scope, time, allowed - 1), offset)
  }

  if term.operations > allowed { fail :too_large }
  term
}

fn arithmetic(take left: Term, operator: Operator, take right: Term) -> Term fails Flaw {
  kind = arithmetic_kind(left.kind, right.kind) else fail :not_a_number
  Term {
    formula: :arithmetic(kind, left.formula, operator, right.formula),
    kind,
    inputs: merged(left.inputs, right.inputs),
    operations: 1 + left.operations + right.operations,
  }
}

table arithmetic_kind(left: Kind, right: Kind) -> Kind? {
  :integer          | :integer          => :integer
  :integer or :real | :integer or :real => :real
  _                 | _                 => none
}

fn pieces_of(scope: Scope, condition: Condition) -> List<Piece> fails Flaw {
  filter.compile(scope, condition) catch problem {
    fail if problem is :unknown_column(name) {
      Flaw.unknown_name(name)
    } else {
      Flaw.bad_condition(problem)
    }
  }
}

fn choice(scope: Scope, take condition: List<Piece>, take first: Term, take second: Term?) -> Term
    fails Flaw {
  var inputs = List<Column>(), operations = 1
  for piece in condition {
    :column(column) = piece else continue
    tested = scope.entry_of(column).term
    inputs = merged(inputs, tested.inputs)
    operations += tested.operations
  }

  var kind = first.kind, fits_any_text = first.fits_any_text, otherwise: Formula? = none
  inputs = merged(inputs, first.inputs)
  operations += first.operations
  if take second is some(other) {
    kind = shared_kind(first, other) else fail :mixed_kinds
    fits_any_text = fits_any_text and other.fits_any_text
    inputs = merged(inputs, other.inputs)
    operations += other.operations
    otherwise = take other.formula
  }

  Term {
    formula: :choice(condition, take first.formula, otherwise),
    kind,
    fits_any_text,
    inputs,
    operations,
  }
}

fn shared_kind(a: Term, b: Term) -> Kind? {
  if a.kind == b.kind or (a.kind == :text_no_case and b.fits_any_text) { return a.kind }
  if b.kind == :text_no_case and a.fits_any_text { b.kind } else { none }
}

fn period_of(period: Period, take time: Term, offset: Int) -> Term fails Flaw {
  if time.kind is :real | :blob { fail :not_a_time }
  if not (-max_offset_minutes <= offset <= max_offset_minutes) { fail :offset_out_of_range }
  Term {
    formula: :period(period, time.formula, offset),
    kind: :text,
    inputs: time.inputs,
    operations: 1 + copies_of_time * time.operations,
  }
}

fn merged(first: [Column], second: [Column]) -> List<Column> {
  first + second.filter(column => not first.has(column))
}

fn can_be_null(formula: Formula) -> Bool {
  match formula {
    :column(column) => column.is_nullable
    :constant(_) => false
    // Infinity less infinity is NULL to SQLite.
    :arithmetic(kind, left, operator, right) => kind == :real
      or can_be_null(left)
      or can_be_null(right)
      or (operator == :divided_by and can_be_zero(right))
    :choice(_, first, some(second)) => can_be_null(first) or can_be_null(second)
    :choice(_, _, none) | :period(_, _, _) => true
  }
}

// For a formula that gives an integer.
fn can_be_zero(formula: Formula) -> Bool {
  match formula {
    :arithmetic(_, left, :times, right) => can_be_zero(left) or can_be_zero(right)
    :choice(_, first, some(second)) => can_be_zero(first) or can_be_zero(second)
    else => fixed_integer(formula) is none | some(0)
  }
}

// The integer that it gives for every row, if it's made of constants alone.
fn fixed_integer(formula: Formula) -> Int? {
  if formula is :constant(:integer(number)) { return number }
  :arithmetic(_, left, operator, right) = formula else return none
  (a, b) = (try fixed_integer(left), try fixed_integer(right))
  match operator {
    :plus => a.checked_add(b)
    :minus => a.checked_sub(b)
    :times => a.checked_mul(b)
    :divided_by => a.checked_div(b)
  }
}
