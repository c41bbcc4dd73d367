// How deeply a computed value can be nested, before SQLite 3.40's parser refuses it.

import summarytriggers { Aggregate, Condition, Expression, Summary, Value }

import ./database {
  Sqlite, generate_unless_too_large, install_unless_too_deep, query, run, run_all,
}
import ./sales { cents, create_sales, integer, real, status_is, summary_with }

with Sqlite = process("sqlite.py")

// `levels` is what README.md promises.
table Shape                 | levels: Size {
  first_number              | 60
  second_number             | 20
  first_value               | 10
  long_conditions           | 5
  period                    | 3
  first_value_by_short_list | 9
  first_value_by_long_list  | 7
  long_list_conditions      | 3
}

fn is_below(name: Str, limit: Size) -> Condition {
  :is_one_of(name, List.filled_by(limit, n => Value.integer(n)))
}

// The values v0 to v{depth}, each of which is inside the next.
fn nested(shape: Shape, depth: Size) -> List<(Text, Expression)> {
  var values: List<(Text, Expression)> = [("v0", :column("price"))]
  for at in 0..depth {
    inner = Expression.column("v{at}")
    outer: Expression = match shape {
      :first_number => :arithmetic(inner, :plus, integer(1))
      :second_number => :arithmetic(integer(1), :plus, inner)
      :first_value => :choice(status_is("paid"), inner, cents)
      :long_conditions => {
        terms = [Condition.is_null("v{at}")] + List.filled(6, status_is("open"))
        :choice(:any_of(terms), integer(0), cents)
      }
      :period => :period(:month, inner, 60)
      :first_value_by_short_list => :choice(is_below("price", 16), inner, cents)
      :first_value_by_long_list => :choice(is_below("price", 17), inner, cents)
      :long_list_conditions => :choice(is_below("v{at}", 17), integer(0), cents)
    }

    values.push(("v{at + 1}", outer))
  }

  values
}

type Use =
  | group
  | count
  | extreme
  | filter
  | group_of_reals
  | filter_of_reals
  | tally
  | group_of_tally
  | filter_of_tally

fn summary_using(use: Use, shape: Shape, depth: Size) -> Summary {
  values = nested(shape, depth) + [("half", Expression.arithmetic(cents, :times, real(0.5)))]
  name = "v{depth}"
  filter = Condition.compare_columns(name, :equal, name)

  // A later tally is deeper in the check than the first.
  tallies: List<Aggregate> = [:count_distinct("status"), :count_distinct("quantity")]
  match use {
    :group => summary_with(values, [name], [])
    :count => summary_with(values, [], [:count(name)])
    :extreme => summary_with(values, [], [:max(name)])
    :filter => Summary { ..summary_with(values, [], []), filter }
    :group_of_reals => summary_with(values, [name], [:sum("half")])
    :filter_of_reals => Summary { ..summary_with(values, ["status"], [:sum("half")]), filter }
    :tally => summary_with(values, ["status"], tallies + [:count_distinct(name)])
    :group_of_tally => summary_with(values, [name], tallies)
    :filter_of_tally => Summary { ..summary_with(values, [], tallies), filter }
  }
}

// Returns whether it could be installed. SQLite compiles a trigger only when a write needs it,
// which is too late to refuse the summary, so the writes and the check then have to work.
fn works(summary: Summary) -> Bool {
  statements = generate_unless_too_large(summary) else return false
  run("BEGIN")
  if not install_unless_too_deep(statements) {
    run("ROLLBACK")
    return false
  }

  run("INSERT INTO orders (status, price, quantity) VALUES ('paid', 5, 1), ('open', 6, 1)")
  run_all(["UPDATE orders SET price = 7", "DELETE FROM orders WHERE id = 1"])
  expect query(statements.check) == []
  run("ROLLBACK")
  true
}

test "a value nests as deeply as README.md says, and past that either works or isn't installed" {
  (shape, use) = (each(Shape.all), each(Use.all))
  create_sales()
  var depth = shape.levels
  while works(summary_using(use, shape, depth)) { depth += 1 }
  expect depth > shape.levels
}
