// Daily sales, with paid and refunded amounts that are computed from each order.

import summarytriggers { Expression }

import ./database { Refused, Sqlite, install, query, run, run_all }
import ./sales { after, create_sales, daily_sales, daily_values }

with Sqlite = process("sqlite.py")

test "orders are added up by day, with paid and refunded side by side" {
  create_sales()
  check = install(daily_sales(daily_values())).check
  insert = """
    INSERT INTO orders (id, status, placed, quantity, price) VALUES
      (1, 'paid', '2026-03-08 23:30:00', 2, 250),
      (2, 'refunded', '2026-03-08T09:00:00Z', 1, 900),
      (3, 'open', '2026-03-09', 3, 100)
    """

  expect after(insert, check) == ["'2026-03-08' 2 500 900 900", "'2026-03-09' 1 NULL 0 300"]

  second_day = "'2026-03-09' 2 NULL 900 900"
  expect after("UPDATE orders SET placed = '2026-03-09 10:00' WHERE id = 2", check)
    == ["'2026-03-08' 1 500 0 500", second_day]
  expect after("UPDATE orders SET quantity = 5 WHERE id = 1", check)
    == ["'2026-03-08' 1 1250 0 1250", second_day]
  expect after("DELETE FROM orders WHERE id = 1", check) == [second_day]
}

test "daily sales watch what their used values read, and leave the table as it was" {
  create_sales()
  schema = query("SELECT * FROM sqlite_schema")
  statements = install(daily_sales(daily_values() + [("memo", Expression.column("note"))]))
  expect statements.create_triggers[2].contains(
    `UPDATE OF "placed", "status", "price", "quantity" ON`
  )
  expect statements.decisions
      .filter(decision => decision.is_hidden)
      .map(decision => decision.column)
    == ["_count_paid"]

  run("INSERT INTO orders (price, quantity) VALUES (2, 3)")
  expect query("SELECT * FROM orders") == ["1 NULL NULL NULL 2 3 NULL"]

  run_all(statements.uninstall)
  expect query("SELECT * FROM sqlite_schema UNION ALL SELECT * FROM sqlite_temp_schema") == schema
}

test "the install checks the columns that computed values read" {
  run("CREATE TABLE orders (status TEXT, placed TEXT, price TEXT, quantity INTEGER)")
  expect install(daily_sales(daily_values())) fails Refused {
    message: "orders.price is declared as text, but is described as a number",
  }
}

test "orders with no usable time are a group of their own" {
  create_sales()
  check = install(daily_sales(daily_values())).check
  for at, placed in ["NULL", "''", "'now'", "'12:30'", "'2026-02-30'", "'2461000.5'"] {
    insert =
      "INSERT INTO orders (status, placed, quantity, price) VALUES ('open', {placed}, 1, {at + 1})"
    expect after(insert, check) == ["NULL {at + 1} NULL 0 {at + 1}"]
  }

  for left in reverse 0..6 {
    expect after("DELETE FROM orders WHERE price > {left}", check)
      == if left == 0 { [] } else { ["NULL {left} NULL 0 {left}"] }
  }
}

test "an update that leaves the day and the amounts as they were doesn't write to the summary" {
  create_sales()
  _ = install(daily_sales(daily_values()))
  run("INSERT INTO orders (status, placed, quantity, price) VALUES ('open', '2026-03-09', 2, 3)")
  run("CREATE TRIGGER spy BEFORE UPDATE ON totals BEGIN SELECT RAISE(ABORT, 'written'); END")
  run("UPDATE orders SET status = 'sent', placed = '2026-03-09 10:00', quantity = 3, price = 2")
  expect Sqlite.execute("UPDATE orders SET status = 'paid'") == :refused("written")
}
