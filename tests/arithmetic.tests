import summarytriggers { Column, Expression, Operator, Source, Summary, generate }

import ./database { Sqlite, install, query, run, totals }
import ./sales { after, cents, create_sales, integer, real, status_is, summary_with, text }

with Sqlite = process("sqlite.py")

const price = Expression.column("price")

test "an integer quotient rounds toward zero, and a divisor of zero gives NULL" {
  summary = summary_with(
    [
      ("cents", cents),
      ("band", :arithmetic(price, :divided_by, integer(1000))),
      ("share", :arithmetic(price, :divided_by, :column("quantity"))),
      ("half", :arithmetic(price, :divided_by, real(2.0))),
    ],
    ["band"],
    [:count_rows, :sum("share"), :max("half")],
  )

  create_sales()
  insert = "INSERT INTO orders (quantity, price) VALUES (2, 1999), (0, 1000), (2, -999)"
  if each(true, false) {
    expect after(insert, install(summary).check) == ["0 1 -499 -499.5", "1 2 999 999.5"]
  } else {
    filtered = Summary { ..summary, filter: :compare("cents", :greater, :integer(0)) }
    expect after(insert, install(filtered).check) == ["1 1 999 999.5"]
  }
}

test "each operator gives an integer for two integers, and otherwise a real" {
  (operator, of_integers, of_reals) = each<(Operator, Text, Text)>(
    (:plus, "5", "5.0"),
    (:minus, "9", "9.0"),
    (:times, "-14", "-14.0"),
    (:divided_by, "-3", "-3.5"),
  )

  values: List<(Text, Expression)> = [
    ("a", :arithmetic(price, operator, integer(-2))),
    ("b", :arithmetic(price, operator, real(-2.0))),
    ("c", :arithmetic(real(7.0), operator, :column("quantity"))),
    ("d", :arithmetic(price, operator, :column("seconds"))),
  ]

  create_sales()
  check = install(summary_with(values, ["a", "b", "c", "d"], [])).check
  expect after("INSERT INTO orders (price, quantity) VALUES (7, -2)", check)
    == ["{of_integers} {of_reals} {of_reals} NULL"]
}

test "a real column gives a real, even where SQLite stores it as an integer" {
  run("CREATE TABLE orders (weight DECIMAL(10, 2))")
  weight = Expression.column("weight")
  values: List<(Text, Expression)> = [
    ("half", :arithmetic(weight, :divided_by, integer(2))),
    ("part", :arithmetic(integer(2), :divided_by, weight)),
    ("nothing", :arithmetic(weight, :divided_by, real(0.0))),
  ]

  check = install(Summary {
    ..summary_with(values, [], [:sum("half"), :max("part"), :count("nothing")]),
    source: Source { name: "orders", columns: [Column { name: "weight", kind: :real }] },
  }).check

  expect after("INSERT INTO orders VALUES (5.0)", check) == ["2.5 0.4 0"]
}

test "arithmetic on reals takes text for 0" {
  create_sales()
  summary = summary_with([("more", :arithmetic(price, :plus, real(0.5)))], [], [:max("more")])
  insert = "INSERT INTO orders (quantity, price) VALUES (1, 'abc')"
  expect after(insert, install(summary).check) == ["0.5"]
}

test "a sum gets a hidden count only if some part of it can give NULL" {
  (expression, can_be_null) = each<(Expression, Bool)>(
    (cents, false),
    (integer(0), false),
    (:arithmetic(price, :divided_by, integer(100)), false),
    (:arithmetic(price, :divided_by, :column("hundred")), false),
    (:arithmetic(price, :divided_by, :arithmetic(:column("hundred"), :plus, integer(20))), false),
    (:arithmetic(price, :divided_by, :arithmetic(integer(60), :times, integer(60))), false),
    (:arithmetic(price, :divided_by, integer(0)), true),
    (:arithmetic(price, :divided_by, :arithmetic(:column("hundred"), :minus, integer(100))), true),
    (:arithmetic(price, :divided_by, :arithmetic(integer(1), :divided_by, integer(2))), true),
    (:arithmetic(price, :divided_by, :arithmetic(integer(2), :times, :column("quantity"))), true),
    (:arithmetic(price, :divided_by, :column("quantity")), true),
    (:arithmetic(price, :plus, :column("seconds")), true),
    (:arithmetic(:column("seconds"), :times, price), true),
    (:choice(status_is("paid"), cents, integer(0)), false),
    (:choice(status_is("paid"), cents, none), true),
    (:choice(status_is("paid"), cents, :column("seconds")), true),
    (:choice(:is_null("status"), :column("seconds"), cents), true),
    (:arithmetic(price, :divided_by, :choice(status_is("paid"), integer(2), integer(3))), false),
    (:arithmetic(price, :divided_by, :choice(status_is("paid"), integer(2), integer(0))), true),
  )

  create_sales()
  values: List<(Text, Expression)> = [("hundred", integer(100)), ("it", expression)]
  statements = install(summary_with(values, [], [:sum("it"), :count_rows]))
  expect statements.decisions.count(decision => decision.is_hidden)
    == if can_be_null { 1 } else { 0 }
  expect not statements.decisions.any(decision => decision.takes_fresh_looks)

  run("INSERT INTO orders (price, quantity) VALUES (5, 0)")
  expect totals()[0].starts_with("NULL") == can_be_null and query(statements.check) == []
}

test "arithmetic takes numbers alone" {
  other = each<Expression>(:column("status"), :column("note"), text("2"), :constant(:blob([2])))
  (left, right) = each((other, integer(2)), (real(2.0), other))
  summary = summary_with([("twice", :arithmetic(left, :times, right))], [], [])
  expect generate(summary) fails :cannot_compute("twice", :not_a_number)
}

fn plus_ones(count: Size) -> Expression {
  var sum = price
  for _ in 0..count { sum = :arithmetic(sum, :plus, integer(1)) }
  sum
}

test "a value can take 1000 operations, and no more" {
  expect generate(summary_with([("it", plus_ones(1000))], [], [:sum("it")])) succeeds
  expect generate(
    summary_with([("it", plus_ones(each(1001, 20_000)))], [], [])
  ) fails :cannot_compute("it", :too_large)
}

test "an earlier value's operations count each time that it's used" {
  doubling = List.filled_by(100, n => {
    earlier = if n == 0 { price } else { Expression.column("v{n - 1}") }
    ("v{n}", Expression.arithmetic(earlier, :plus, earlier))
  })

  expect generate(summary_with(doubling, [], [])) fails :cannot_compute("v9", :too_large)

  create_sales()
  check = install(summary_with(doubling[..9], ["v8"], [:sum("v8"), :max("v8")])).check
  expect after("INSERT INTO orders (price, quantity) VALUES (1, 1)", check) == ["512 512 512"]
}
