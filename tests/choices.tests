import summarytriggers { Condition, Expression, generate }

import ./database { Sqlite, install }
import ./sales { after, cents, create_sales, integer, real, status_is, summary_with, text }

with Sqlite = process("sqlite.py")

test "the second value is taken if the condition is false or unknown" {
  values: List<(Text, Expression)> = [
    ("unpaid", :choice(:negated(status_is("paid")), text("yes"), text("no"))),
    ("paid", :choice(status_is("paid"), cents, none)),
  ]

  create_sales()
  check = install(summary_with(values, ["unpaid"], [:count_rows, :sum("paid")])).check
  expect after(
    "INSERT INTO orders (status, price, quantity) VALUES ('paid', 2, 3), ('open', 1, 1), (NULL, 1, 1)",
    check,
  ) == ["'no' 2 6", "'yes' 1 NULL"]
  expect after("UPDATE orders SET status = 'open' WHERE status = 'paid'", check)
    == ["'no' 1 NULL", "'yes' 2 NULL"]
}

test "the columns of every condition and branch are watched" {
  values: List<(Text, Expression)> = [
    ("memo", :column("note")),
    (
      "it",
      :choice(
        :any_of([:is_null("memo")]),
        :column("price"),
        :choice(:all_of([]), integer(1), :column("seconds")),
      ),
    ),
  ]

  expect generate(summary_with(values, [], [:sum("it")])).create_triggers[2]
    .contains(`UPDATE OF "note", "price", "seconds" ON`)
}

// `status` is :text, and `note` is :text_no_case.
test "a text constant takes the kind of the other value, and a condition's kind changes nothing" {
  (is_first, note, status) = (
    Condition.compare("id", :equal, :integer(1)),
    Expression.column("note"),
    Expression.column("status"),
  )
  (expression, groups) = each<(Expression, Int)>(
    (:choice(is_first, note, text("a")), 1),
    (:choice(is_first, text("a"), note), 1),
    (:choice(is_first, :column("small"), note), 1),
    (:choice(is_first, note, :choice(is_first, text("b"), text("a"))), 1),
    (:choice(is_first, status, text("a")), 2),
    (:choice(is_first, text("A"), text("a")), 2),
    (:choice(:all_of([:negated(:is_null("note")), is_first]), text("a"), status), 2),
  )

  create_sales()
  values: List<(Text, Expression)> = [("small", text("a")), ("it", expression)]
  check = install(summary_with(values, ["it"], [:max("price")])).check
  insert =
    "INSERT INTO orders (status, note, price, quantity) VALUES ('A', 'A', 1, 1), ('A', 'A', 2, 1)"
  expect after(insert, check).size == groups
}

test "a choice can have hundreds of alternatives" {
  var tax = integer(0)
  for band in reverse 1..=300 {
    share = Expression.arithmetic(:column("price"), :times, integer(band))
    tax = :choice(:compare("price", :at_most, :integer(band * 10)), share, tax)
  }

  create_sales()
  check = install(summary_with([("tax", tax)], ["tax"], [:max("tax")])).check
  expect after("INSERT INTO orders (price, quantity) VALUES (10, 1), (3000, 1), (3001, 1)", check)
    == ["0 0", "10 10", "900000 900000"]
}

test "a choice's values are of one kind" {
  (a, b) = each<(Expression, Expression)>(
    (:column("status"), :column("price")),
    (:column("status"), :column("note")),
    (:choice(:is_null("id"), :column("status"), text("a")), :column("note")),
    (:column("price"), real(0.0)),
    (:column("price"), text("0")),
    (:constant(:blob([])), text("")),
  )

  (first, second) = each((a, b), (b, a))
  summary = summary_with([("either", :choice(status_is("paid"), first, second))], [], [])
  expect generate(summary) fails :cannot_compute("either", :mixed_kinds)
}

fn one_if(condition: Condition) -> List<(Text, Expression)> {
  [("it", :choice(condition, integer(1), none))]
}

test "a condition is refused for what a filter would be" {
  expect generate(summary_with(one_if(:is_null("it")), [], [])) fails :cannot_compute(
    "it",
    :unknown_name("it"),
  )
  expect generate(
    summary_with(one_if(:compare("price", :less, :text("5"))), [], [])
  ) fails :cannot_compute("it", :bad_condition(:cannot_compare("price")))
}

test "the values that a condition names count toward the limit, and its own terms don't" {
  (name, count, is_accepted) =
    each(("price", 3000, true), ("cents", 999, true), ("cents", 1000, false))
  condition = Condition.any_of(List.filled_by(count, n => :compare(name, :equal, :integer(n))))
  named: List<(Text, Expression)> = [("cents", cents)]
  summary = summary_with(named + one_if(condition), [], [:sum("it")])
  if not is_accepted {
    expect generate(summary) fails :cannot_compute("it", :too_large)
    return
  }

  create_sales()
  check = install(summary).check
  expect after("INSERT INTO orders (price, quantity) VALUES (998, 1), (3000, 1)", check) == ["1"]
}
