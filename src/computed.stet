// Checks a caller's computed values, and finds out what each one gives and what it reads.

import ./description { Column, Computed, Expression, Flaw, Problem, Source }
import ./filter
import ./scope { Entry, Formula, Scope, Term }

pub fn resolve(source: Source, values: [Computed]) -> Scope fails Problem {
  var scope = Scope.new(source)
  for value in values {
    term = term_of(scope, value.expression) catch flaw {
      fail Problem.cannot_compute(value.name, flaw)
    }

    column = Column { name: value.name, kind: term.kind, is_nullable: can_be_null(term.formula) }
    scope.entries.push(Entry { column, term, is_computed: true })
  }

  scope
}

fn term_of(scope: Scope, expression: Expression) -> Term fails Flaw {
  match expression {
    :column(name) => {
      entry = scope.find(name) else fail :unknown_name(name)
      entry.term
    }
    :constant(value) => {
      if not filter.is_usable(value) { fail :unusable_constant }
      Term { formula: :constant(value), kind: filter.value_kind(value), inputs: [] }
    }
  }
}

fn can_be_null(formula: Formula) -> Bool {
  match formula {
    :column(column) => column.is_nullable
    :constant(_) => false
  }
}
