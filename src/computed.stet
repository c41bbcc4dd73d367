// Checks a caller's computed values, and finds out what each one gives and what it reads.

import ./description {
  Column, Computed, Condition, Expression, Flaw, Kind, Operator, Problem, Source,
}
import ./filter { Piece }
import ./period { Period }
import ./scope { Entry, Formula, Scope, Term, leads_to }
import ./soundness {
  can_compute, can_compute_all, gives_constant_text, kind_given, known_from, operations_in,
}

// A value that uses the one before it twice is twice as long in SQL, so a few dozen of them would
// fill any memory.
const max_operations = 1000

// A period's SQL has its time in it about this many times.
const copies_of_time = 10

const max_offset_minutes = 840

pub fn resolve(source: Source, values: [Computed]) -> Scope fails Problem {
  claim succeeds == can_compute_all(source, values)
  claim if succeeds { result.known() == known_from(source, values) }
  claim if succeeds { is_scope_of(result.entries, source, values) }
  claim if succeeds { has_only_source_inputs(result.entries, source) }
  claim if succeeds { has_no_hidden_nulls(result.entries) }

  var scope = Scope.new(source)
  for at, value in values {
    invariant can_compute_all(source, values[..at])
      and scope.known() == known_from(source, values[..at])

    term = term_of(scope, value.expression, max_operations) catch flaw {
      fail Problem.cannot_compute(value.name, flaw)
    }

    column = Column { name: value.name, kind: term.kind, is_nullable: can_be_null(term.formula) }
    scope.entries.push(Entry { column, term, is_computed: true })
  }

  scope
}

fn term_of(scope: Scope, expression: Expression, allowed: Int) -> Term fails Flaw {
  decreases max(allowed + 1, 0)

  spec known = scope.known()
  claim succeeds == (can_compute(known, expression) and operations_in(known, expression) <= allowed)
  claim if succeeds {
    result.kind == kind_given(known, expression)
      and result.fits_any_text == gives_constant_text(known, expression)
      and result.operations == operations_in(known, expression)
  }

  claim if succeeds {
    every column: Column {
      result.inputs.has(column) == reads(scope.entries, expression, column)
    }
  }

  if allowed < 0 { fail :too_large }
  term = match expression {
    :column(name) => {
      entry = scope.find(name) else fail :unknown_name(name)
      entry.term
    }
    :constant(value) => {
      if not filter.is_usable(value) { fail :unusable_constant }
      Term {
        formula: :constant(value),
        kind: filter.value_kind(value),
        fits_any_text: value is :text(_),
        inputs: [],
      }
    }
    :arithmetic(left, operator, right) =>
      arithmetic(term_of(scope, left, allowed - 1), operator, term_of(scope, right, allowed - 1))
    :choice(condition, first, second) => choice(
      scope,
      pieces_of(scope, condition),
      term_of(scope, first, allowed - 1),
      if second is some(other) { term_of(scope, other, allowed - 1) } else { none },
    )
    :period(period, time, offset) => period_of(period, term_of(scope, time, allowed - 1), offset)
  }

  if term.operations > allowed { fail :too_large }
  term
}

fn arithmetic(take left: Term, operator: Operator, take right: Term) -> Term fails Flaw {
  kind = arithmetic_kind(left.kind, right.kind) else fail :not_a_number
  Term {
    formula: :arithmetic(kind, left.formula, operator, right.formula),
    kind,
    inputs: merged(left.inputs, right.inputs),
    operations: 1 + left.operations + right.operations,
  }
}

table arithmetic_kind(left: Kind, right: Kind) -> Kind? {
  :integer          | :integer          => :integer
  :integer or :real | :integer or :real => :real
  _                 | _                 => none
}

fn pieces_of(scope: Scope, condition: Condition) -> List<Piece> fails Flaw {
  filter.compile(scope, condition) catch problem {
    fail if problem is :unknown_column(name) {
      Flaw.unknown_name(name)
    } else {
      Flaw.bad_condition(problem)
    }
  }
}

fn choice(scope: Scope, take condition: List<Piece>, take first: Term, take second: Term?) -> Term
    fails Flaw {
  var inputs = merged(inputs_of(scope, condition), first.inputs)
  var operations = 1 + operations_of(scope, condition) + first.operations
  var kind = first.kind, fits_any_text = first.fits_any_text, otherwise: Formula? = none
  if take second is some(other) {
    kind = shared_kind(first, other) else fail :mixed_kinds
    fits_any_text = fits_any_text and other.fits_any_text
    inputs = merged(inputs, other.inputs)
    operations += other.operations
    otherwise = take other.formula
  }

  Term {
    formula: :choice(condition, take first.formula, otherwise),
    kind,
    fits_any_text,
    inputs,
    operations,
  }
}

fn inputs_of(scope: Scope, condition: [Piece]) -> List<Column> {
  claim every column: Column {
    result.has(column) == any name: Text {
      filter.reads(condition, name) and leads_to(scope.entries, name, column)
    }
  }

  var inputs = List<Column>()
  for at, piece in condition {
    invariant every column: Column {
      inputs.has(column) == any done in 0..at {
        condition[done] is :column(tested, _) | :list_test(tested, _)
          and leads_to(scope.entries, tested.name, column)
      }
    }

    if piece is :column(tested, _) | :list_test(tested, _) {
      inputs = merged(inputs, scope.entry_of(tested).term.inputs)
    }
  }

  inputs
}

fn operations_of(scope: Scope, condition: [Piece]) -> Int {
  claim result == filter.operations_read(scope.known(), condition)

  var operations = 0
  for at, piece in condition {
    invariant operations == filter.operations_read(scope.known(), condition[..at])

    if piece is :column(tested, _) | :list_test(tested, _) {
      operations += scope.entry_of(tested).term.operations
    }
  }

  operations
}

fn shared_kind(a: Term, b: Term) -> Kind? {
  if a.kind == b.kind or (a.kind == :text_no_case and b.fits_any_text) { return a.kind }
  if b.kind == :text_no_case and a.fits_any_text { b.kind } else { none }
}

fn period_of(period: Period, take time: Term, offset: Int) -> Term fails Flaw {
  if time.kind is :real | :blob { fail :not_a_time }
  if not (-max_offset_minutes <= offset <= max_offset_minutes) { fail :offset_out_of_range }
  Term {
    formula: :period(period, time.formula, offset),
    kind: :text,
    inputs: time.inputs,
    operations: 1 + copies_of_time * time.operations,
  }
}

pub fn merged(first: [Column], second: [Column]) -> List<Column> {
  claim every column: Column {
    result.has(column) == (first.has(column) or second.has(column))
  }

  first + second.filter(column => not first.has(column))
}

fn can_be_null(formula: Formula) -> Bool {
  // No row's NULL can reach a sum that has no count.
  claim if not result {
    every row: Sample { worked_out(formula, row) is not none }
  }

  match formula {
    :column(column) => column.is_nullable
    :constant(_) => false
    // Infinity less infinity is NULL to SQLite.
    :arithmetic(kind, left, operator, right) => kind == :real
      or can_be_null(left)
      or can_be_null(right)
      or (operator == :divided_by and can_be_zero(right))
    :choice(_, first, some(second)) => can_be_null(first) or can_be_null(second)
    :choice(_, _, none) | :period(_, _, _) => true
  }
}

// For a formula that gives an integer.
fn can_be_zero(formula: Formula) -> Bool {
  claim if not result {
    every row: Sample { worked_out(formula, row) is not some(0) }
  }

  match formula {
    :arithmetic(_, left, :times, right) => can_be_zero(left) or can_be_zero(right)
    :choice(_, first, some(second)) => can_be_zero(first) or can_be_zero(second)
    else => fixed_integer(formula) is none | some(0)
  }
}

// The integer that it gives for every row, if it's made of constants alone.
fn fixed_integer(formula: Formula) -> Int? {
  claim if result is some(fixed) {
    every row: Sample { worked_out(formula, row) == fixed }
  }

  if formula is :constant(:integer(number)) { return number }
  :arithmetic(_, left, operator, right) = formula else return none
  (a, b) = (try fixed_integer(left), try fixed_integer(right))
  match operator {
    :plus => a.checked_add(b)
    :minus => a.checked_sub(b)
    :times => a.checked_mul(b)
    :divided_by => a.checked_div(b)
  }
}

// The claims above are written in these terms.

// Whether the entries are the source's columns as they were described, and then the values, each of
// which reads just what its parts do.
pub spec fn is_scope_of(entries: [Entry], source: Source, values: [Computed]) -> Bool {
  entries.size == source.columns.size + values.size and every at, entry in entries {
    if at < source.columns.size {
      not entry.is_computed
        and entry.column == source.columns[at]
        and entry.term.inputs == [entry.column]
    } else {
      value = values[at - source.columns.size]
      entry.is_computed and entry.column.name == value.name and every column: Column {
        entry.term.inputs.has(column) == reads(entries[..at], value.expression, column)
      }
    }
  }
}

// Whether any condition or branch of the expression leads to that column of the source.
spec fn reads(earlier: [Entry], expression: Expression, column: Column) -> Bool {
  claim if result {
    any entry in earlier { entry.term.inputs.has(column) }
  }

  match expression {
    :column(name) => leads_to(earlier, name, column)
    :constant(_) => false
    :arithmetic(left, _, right) => reads(earlier, left, column) or reads(earlier, right, column)
    :choice(condition, first, second) => (any name: Text {
      filter.mentions(condition, name) and leads_to(earlier, name, column)
    })
      or reads(earlier, first, column)
      or (second is some(other) and reads(earlier, other, column))
    :period(_, time, _) => reads(earlier, time, column)
  }
}

pub spec fn has_only_source_inputs(entries: [Entry], source: Source) -> Bool {
  every entry in entries {
    every input in entry.term.inputs { source.columns.has(input) }
  }
}

pub spec fn has_no_hidden_nulls(entries: [Entry]) -> Bool {
  every entry in entries {
    if not entry.column.is_nullable {
      every row: Sample { worked_out(entry.term.formula, row) is not none }
    }
  }
}

// A row, as its integers by name and the conditions that are true of it.
spec data Sample { integers: Map<Text, Int>, true_conditions: List<List<Piece>> }

// What a formula gives, where none is NULL. Zero stands for a value that isn't an integer.
spec fn worked_out(formula: Formula, row: Sample) -> Int? {
  match formula {
    :column(column) => row.integers.get(column.name)
      else if column.is_nullable { none } else { some(0) }
    :constant(value) => if value is :integer(number) { number } else { 0 }
    :arithmetic(_, left, operator, right) => {
      a = worked_out(left, row) else return none
      b = worked_out(right, row) else return none
      match operator {
        :plus => a + b
        :minus => a - b
        :times => a * b
        :divided_by => if b == 0 { none } else { a / b }
      }
    }
    :choice(condition, first, second) => {
      // == won't do. A condition with a NaN wouldn't equal itself, so no sample could make it true.
      // And on a Piece it's ordinary code, which can't be proved safe for a list of any length.
      if any known in row.true_conditions { identical(known, condition) } {
        return worked_out(first, row)
      }

      if second is some(other) { worked_out(other, row) } else { none }
    }
    :period(_, _, _) => none
  }
}
