// Finds the text that the summary's conditions compare each of the source's columns with.

import ./filter { Piece }
import ./plan { Plan }
import ./scope { Formula, Scope }

// The texts, by the name of the column.
pub type Texts = Map<Text, Set<Text>>

pub fn texts(plan: Plan) -> Texts {
  var found = Texts()
  add_condition(edit found, plan.scope, plan.filter)
  for column in plan.read_columns() {
    add_formula(edit found, plan.scope, plan.scope.entry_of(column).term.formula)
  }

  found
}

// allow(may-not-terminate): a condition only names earlier values, within the limit on size.
fn add_formula(edit found: Texts, scope: Scope, formula: Formula) {
  match formula {
    :column(_) | :constant(_) => {}
    :arithmetic(_, left, _, right) => {
      add_formula(edit found, scope, left)
      add_formula(edit found, scope, right)
    }
    :period(_, time, _) => add_formula(edit found, scope, time)
    :choice(pieces, first, second) => {
      add_condition(edit found, scope, pieces)
      for named in pieces.filter_map(piece => piece.read_column()) {
        add_formula(edit found, scope, scope.entry_of(named).term.formula)
      }

      add_formula(edit found, scope, first)
      if second is some(other) { add_formula(edit found, scope, other) }
    }
  }
}

// A computed value on either side stands for all that it may give.
fn add_condition(edit found: Texts, scope: Scope, pieces: [Piece]) {
  for piece in pieces {
    tested = piece.read_column() else continue
    others = compared_with(scope, piece)
    for outcome in scope.entry_of(tested).term.formula.outcomes() {
      :column(column) = outcome else continue
      found.get_or_insert(column.name, Set()).extend(others.filter_map(other => text_of(other)))
    }
  }
}

fn compared_with(scope: Scope, piece: Piece) -> List<Formula> {
  match piece {
    :sql(_) | :column(_, :nothing) => []
    :column(_, :constant(value)) => [:constant(value)]
    :column(_, :column(other)) => scope.entry_of(other).term.formula.outcomes()
    :list_test(_, values) => values.map(value => Formula.constant(value))
  }
}

// One year stands for them all. No other period looks like a number.
fn text_of(formula: Formula) -> Text? {
  match formula {
    :constant(:text(text)) => text
    :period(:year, _, _) => "2026"
    else => none
  }
}
