// Integer arithmetic that a row needs is exact, or the row is refused.

import summarytriggers { Aggregate, Column, Expression, Operator, Source, Summary }

import ./database { Refused, Sqlite, install, query, run, run_all, totals }
import ./sales { after, cents, create_sales, integer, real, status_is, summary_with }

with Sqlite = process("sqlite.py")

const huge = 4611686018427387904

fn refusal_for(name: Str) -> Text {
  "totals can't work out {name}: integer overflow, or a value that isn't an integer"
}

fn order(status: Str, price: Str, policy: Str = "") -> Text {
  "INSERT {policy} INTO orders (status, quantity, price) VALUES ('{status}', 2, {price})"
}

fn largest_paid() -> Summary {
  Summary {
    ..summary_with([("cents", cents)], [], [:max("cents")]),
    filter: :compare("status", :equal, :text("paid")),
  }
}

test "an inexact row that passes the filter is refused, whatever the write says to do on a conflict" {
  (policy, price) = (each("", "OR IGNORE", "OR FAIL", "OR REPLACE"), each("{huge}", "'abc'", "0.5"))
  create_sales()
  check = install(largest_paid()).check
  expect Sqlite.execute(order("paid", price, policy)) == :refused(refusal_for("cents"))
  expect query("SELECT * FROM orders") == []
  expect after(order("open", price, policy), check) == []
  expect Sqlite.execute("UPDATE {policy} orders SET status = 'paid'")
    == :refused(refusal_for("cents"))
  expect query("SELECT status FROM orders") == ["'open'"]
  expect after("DELETE FROM orders", check) == []
}

test "the install fails over an inexact row, unless the filter leaves it out" {
  create_sales()
  run_all([order("paid", each("{huge}", "'abc'")), "BEGIN"])
  expect install(largest_paid()) fails Refused { message: refusal_for("cents") }

  run_all(["ROLLBACK", "UPDATE orders SET status = 'open'"])
  expect install(largest_paid()) succeeds
}

test "the check finds an inexact row, and the fill fails before it has changed anything" {
  create_sales()
  statements = install(largest_paid())
  run_all([order("paid", "5"), "DROP TRIGGER totals__update", "UPDATE orders SET price = '5 each'"])
  expect query(statements.check) == ["'expected' NULL '{refusal_for("cents")}'"]
  expect run_all(statements.fill) fails Refused { message: refusal_for("cents") }
  expect totals() == ["10 1"]

  run("UPDATE orders SET price = 6")
  run_all(statements.fill)
  expect totals() == ["12 1"] and query(statements.check) == []
}

test "every row needs what the filter names, even if another term settles it" {
  summary = Summary {
    ..summary_with([("cents", cents)], [], []),
    filter: :all_of([:is_null("status"), :is_null("cents")]),
  }

  create_sales()
  _ = install(summary)
  expect Sqlite.execute(order("open", "{huge}")) == :refused(refusal_for("cents"))
}

test "a row is refused if its group or any total's value overflows" {
  aggregate = each<Aggregate>(:count("cents"), :sum("cents"), :min("cents"))
  create_sales()
  _ = install(
    each(
      summary_with([("cents", cents)], ["cents"], []),
      summary_with([("cents", cents)], [], [aggregate]),
    )
  )
  expect Sqlite.execute(order("open", "{huge}")) == :refused(refusal_for("cents"))
}

test "an overflow is refused even if a later step would hide it" {
  hiding = each<Expression>(
    :arithmetic(cents, :plus, :column("seconds")),
    :arithmetic(:column("seconds"), :times, cents),
    :arithmetic(cents, :divided_by, integer(0)),
    :arithmetic(cents, :times, real(0.0)),
  )

  create_sales()
  _ = install(summary_with([("it", hiding)], [], [:count("it")]))
  run(order("open", "1"))

  // This leaves the value as it was, too.
  expect Sqlite.execute("UPDATE orders SET price = {huge}") == :refused(refusal_for("it"))
}

test "arithmetic is refused exactly if it doesn't fit in 64 bits" {
  edges = [Int.min_value(), Int.min_value() + 1, -huge, -2, -1, 1, 2, huge, Int.max_value()]
  operator = each(Operator.all)
  create_sales()
  expression = Expression.arithmetic(:column("price"), operator, :column("quantity"))
  check = install(summary_with([("it", expression)], ["it"], [])).check
  for a in edges {
    for b in edges {
      exact = match operator {
        :plus => a.checked_add(b)
        :minus => a.checked_sub(b)
        :times => a.checked_mul(b)
        :divided_by => a.checked_div(b)
      }

      write = "REPLACE INTO orders (id, price, quantity) VALUES (1, {a}, {b})"
      if exact is some(number) {
        expect after(write, check) == ["{number}"]
      } else {
        expect Sqlite.execute(write) == :refused(refusal_for("it"))
      }
    }
  }
}

// A column with no declared type keeps each of these as it's given, and SQLite would multiply it.
test "only an integer or NULL is taken, though SQLite would make a number of more" {
  run("CREATE TABLE orders (price, quantity)")
  columns = ["price", "quantity"].map(name => Column { name, kind: :integer })
  summary = summary_with([("cents", cents)], [], [:max("cents")])
  check = install(Summary { ..summary, source: Source { name: "orders", columns } }).check
  run("INSERT INTO orders VALUES (5, {each("5", "NULL")})")
  change = "{each("price", "quantity")} = {each("5.0", "'5'", "x'35'")}"
  expect Sqlite.execute("UPDATE orders SET {change}") == :refused(refusal_for("cents"))
  expect after("UPDATE orders SET price = NULL", check) == ["NULL"]
}

test "arithmetic on reals refuses nothing" {
  create_sales()
  scaled = Expression.arithmetic(:column("price"), :times, real(4.0))
  check = install(summary_with([("it", scaled)], ["it"], [])).check
  run(order("open", "'abc'"))
  expect after(order("open", "{huge}"), check) == ["0.0", "1.8446744073709552e+19"]
}

test "a choice needs its condition and the value that it takes, and no other" {
  (paid, one) = (status_is("paid"), integer(1))
  of_paid = each<Expression>(
    :choice(paid, :column("cents"), none),
    :choice(paid, cents, one),
    :choice(:negated(paid), one, cents),
    :choice(status_is("open"), one, :choice(status_is("sent"), one, cents)),
    :choice(:all_of([]), :choice(paid, cents, one), cents),
    :choice(status_is("open"), one, :choice(:is_null("cents"), one, none)),
    :arithmetic(:choice(paid, cents, none), :times, real(1.0)),
  )

  create_sales()
  check = install(summary_with([("cents", cents), ("paid", of_paid)], [], [:sum("paid")])).check
  price = each("{huge}", "'abc'")
  expect after(order("open", price), check).size == 1
  expect Sqlite.execute(order("paid", price)) == :refused(refusal_for("paid"))
}

test "a condition needs all that it names, and arithmetic tests what a choice gives it" {
  expression = each<Expression>(
    :choice(:any_of([status_is("open"), :is_null("cents")]), integer(1), none),
    :arithmetic(:choice(status_is("open"), :column("price"), none), :plus, integer(1)),
  )

  create_sales()
  _ = install(summary_with([("cents", cents), ("it", expression)], ["it"], []))
  expect Sqlite.execute(order("open", "'abc'")) == :refused(refusal_for("it"))
}
