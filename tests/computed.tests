// What holds for a computed value, whatever its parts are.

import summarytriggers { Column, Expression, Source, Summary, Value, generate }

import ./database { Refused, Sqlite, install, query, run, run_all }
import ./sales { after, create_sales, integer, sales, summary_with, text }

with Sqlite = process("sqlite.py")

test "a computed value can be a group, a total, a filter's and a later value's input" {
  create_sales()
  summary = summary_with(
    [("state", :column("status")), ("cost", :column("price")), ("amount", :column("cost"))],
    ["state"],
    [:sum("amount"), :max("amount"), :count("state")],
  )

  run("INSERT INTO orders (id, status, price, quantity) VALUES (1, 'paid', 5, 1), (2, NULL, 0, 1)")
  check = install(Summary { ..summary, filter: :compare("cost", :greater, :integer(0)) }).check
  expect after("INSERT INTO orders (id, status, price, quantity) VALUES (3, 'paid', 7, 1)", check)
    == ["'paid' 12 7 2"]
  expect after("UPDATE orders SET price = 1 WHERE id > 1", check) == ["'paid' 6 5 2", "NULL 1 1 0"]
  expect after("DELETE FROM orders WHERE id < 3", check) == ["'paid' 1 1 1"]
}

// SQLite takes a bare 2 in GROUP BY for a column's number, and 'price' in an index for its name.
test "a constant is only ever a value" {
  (value, shown) = each<(Value, Text)>(
    (:integer(2), "2"),
    (:integer(-7), "-7"),
    (:integer(Int.min_value()), "{Int.min_value()}"),
    (:real(2.0), "2.0"),
    (:text("price"), "'price'"),
    (:text("x'); DROP TABLE orders; --"), "'x'); DROP TABLE orders; --'"),
    (:blob([0]), "x'00'"),
  )

  create_sales()
  summary = summary_with([("fixed", :constant(value))], ["fixed"], [:max("fixed"), :max("price")])
  run("INSERT INTO orders (price, quantity) VALUES (1, 1), (2, 1), (3, 1)")
  check = install(Summary { ..summary, filter: :compare("fixed", :equal, value) }).check
  expect after("DELETE FROM orders WHERE price = 3", check) == ["{shown} {shown} 2"]
}

test "any name can be a computed value's" {
  name = each("true", "rowid", "value", "source", "t0_", `x"; DROP TABLE orders; --`)
  create_sales()
  schema = query("SELECT * FROM sqlite_schema")
  statements = install(summary_with([(name, :column("id"))], [name], [:sum(name), :max(name)]))
  run("INSERT INTO orders (id, price, quantity) VALUES (1, 1, 1)")
  run("UPDATE orders SET rowid = 7")
  expect query("SELECT * FROM totals") == ["7 7 7 1"] and query(statements.check) == []

  run_all(statements.uninstall)
  expect query("SELECT * FROM sqlite_schema") == schema
}

test "a value that nothing uses changes none of the SQL" {
  plain = summary_with([], ["status"], [:sum("price"), :max("seconds")])
  unused = summary_with([("memo", :column("note")), ("one", integer(1))], [], []).computed
  expect generate(Summary { ..plain, computed: unused }) == generate(plain)
}

test "a value that reads a generated column is watched and checked through it" {
  run("CREATE TABLE orders (price TEXT, cents INTEGER AS (price * 100))")
  columns = [
    Column { name: "price", kind: :integer },
    Column { name: "cents", kind: :integer, origin: :generated(["price"]) },
  ]

  summary = Summary {
    ..summary_with([("cost", :column("cents"))], [], [:sum("cost")]),
    source: Source { name: "orders", columns },
  }

  expect generate(summary).create_triggers[2].contains(`UPDATE OF "price" ON`)
  expect install(summary) fails Refused {
    message: "orders.price is declared as text, but is described as a number",
  }
}

test "a generated column can't be described as made from a computed value" {
  cents = Column { name: "cents", kind: :integer, origin: :generated(["one"]) }
  summary = summary_with([("one", integer(1))], [], [:sum("cents")])
  source = Source { ..sales, columns: [cents] }
  expect generate(Summary { ..summary, source }) fails :unknown_column("one")
}

test "a computed value's name has to be usable, and its own" {
  one = integer(1)
  expect generate(summary_with([("Price", one)], [], [])) fails :duplicate_name("Price")
  expect generate(summary_with([("a", one), ("A", one)], [], [])) fails :duplicate_name("A")

  name = each("", "a\0b")
  expect generate(summary_with([(name, one)], [], [])) fails :unusable_name(name)
}

test "a value can't use itself, a later value or a column that wasn't described" {
  name = each("first", "second", "cost", "PRICE")
  summary = summary_with([("first", :column(name)), ("second", integer(1))], [], [])
  expect generate(summary) fails :cannot_compute("first", :unknown_name(name))
}

test "a constant can't be a NaN or hold a NUL" {
  constant = each<Expression>(:constant(:real(0.0 / 0.0)), text("a\0"))
  expect generate(summary_with([("odd", constant)], [], [])) fails :cannot_compute(
    "odd",
    :unusable_constant,
  )
}
