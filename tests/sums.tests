import summarytriggers { Summary }

import ./database {
  Refused, Sqlite, create_orders, install, query, run, run_all, summary_of, totals,
}

with Sqlite = process("sqlite.py")

test "a sum that cancels out is 0, and a sum of no values is NULL" {
  create_orders()
  _ = install(summary_of(["customer"], [:sum("cents")]))
  run("INSERT INTO orders (customer, cents) VALUES ('ann', 5), ('ann', -5), ('ann', NULL)")
  expect totals() == ["'ann' 0 3 2"]

  run("DELETE FROM orders WHERE cents IS NOT NULL")
  expect totals() == ["'ann' NULL 1 0"]
}

test "a write that would overflow a sum is undone, whatever it says to do on a conflict" {
  policy = each("", "OR IGNORE", "OR FAIL")
  (limit, step) = each((Int.max_value(), 1), (Int.min_value(), -1))
  create_orders()
  _ = install(summary_of([], [:count_rows, :sum("items")]))
  run("INSERT INTO orders (items) VALUES ({limit - step}), ({step})")
  expect Sqlite.execute("INSERT {policy} INTO orders (items) VALUES (0), ({step})")
    == :refused("integer overflow in totals.t1")

  expect totals() == ["2 {limit}"]
  expect query("SELECT count(*) FROM orders") == ["2"]
}

test "taking away a value of the other sign can overflow a sum too, and is undone" {
  statement = each(
    "DELETE FROM orders WHERE id = 1",
    "UPDATE OR IGNORE orders SET customer = 'bo' WHERE id = 1",
    "UPDATE OR FAIL orders SET cents = NULL WHERE id = 1",
    "REPLACE INTO orders (id) VALUES (1)",
  )

  (limit, step) = each((Int.max_value(), 1), (Int.min_value(), -1))
  create_orders()
  _ = install(summary_of(["customer"], [:sum("cents")]))
  run("INSERT INTO orders (id, cents) VALUES (1, {-step}), (2, {limit}), (3, {step})")
  rows = query("SELECT * FROM orders")
  expect Sqlite.execute(statement) == :refused("integer overflow in totals.t0")
  expect totals() == ["NULL {limit} 3 3"]
  expect query("SELECT * FROM orders") == rows
}

test "a write is refused only if the sum of its own group would overflow" {
  limit = Int.max_value()
  create_orders()
  _ = install(Summary { ..summary_of(["customer"], [:sum("cents")]), filter: :is_null("status") })
  run("INSERT INTO orders (id, customer, cents) VALUES (1, 'ann', {limit}), (2, 'bo', 1)")
  run(
    "INSERT INTO orders (customer, status, cents) VALUES ('ann', 'void', 1), ('ann', 'void', 0.5)"
  )
  run("UPDATE orders SET cents = cents - 1 WHERE id = 1")
  expect totals() == ["'ann' {limit - 1} 1 1", "'bo' 1 1 1"]
}

const not_an_integer = "totals can't sum a value of cents that isn't an integer"

test "a value that isn't an integer can't be written to a column that's summed" {
  value = each("1.5", "'12 apples'", "x'31'")
  create_orders()
  _ = install(summary_of([], [:sum("cents")]))
  run("INSERT INTO orders (cents) VALUES ('7')")
  expect run("INSERT OR IGNORE INTO orders (cents) VALUES ({value})") fails Refused {
    message: not_an_integer,
  }

  expect run("UPDATE orders SET cents = {value}") fails Refused { message: not_an_integer }
  expect totals() == ["7 1 1"]
}

test "a summed value that isn't an integer can't open a group" {
  create_orders()
  _ = install(summary_of(["customer"], [:sum("cents")]))
  expect Sqlite.execute("INSERT OR IGNORE INTO orders (cents) VALUES ({each("1.5", "'none'")})")
    == :refused(not_an_integer)
}

// A column with no declared type keeps 5.0 as a real number, which SQLite finds equal to 5.
test "an integer can't be updated to a real number that equals it" {
  run("CREATE TABLE orders (cents)")
  _ = install(summary_of([], [:sum("cents")]))
  run("INSERT INTO orders VALUES (5)")
  expect Sqlite.execute("UPDATE orders SET cents = 5.0") == :refused(not_an_integer)

  run("DELETE FROM orders")
  expect totals() == []
}

// `plain` has no summary, and so shows what the write would have stored.
test "a write is refused exactly if it would store what can't be summed, whatever the column's type" {
  (definition, options) = each(("INTEGER", ""), ("NUMERIC", ""), ("", ""), ("ANY", "STRICT"))

  lowest = Int.min_value()
  first = each("NULL", "0", "5", "{lowest}")
  value = each("NULL", "0", "-0.0", "5", "5.0", "5.5", "'5'", "x'35'", "{lowest}.0")
  for name in ["orders", "plain"] {
    run("CREATE TABLE {name} (id INTEGER PRIMARY KEY, cents {definition}) {options}")
    run("INSERT INTO {name} VALUES (1, {first})")
  }

  check = install(summary_of([], [:sum("cents")])).check
  write = each(
    "UPDATE orders SET cents = {value}",
    "INSERT INTO orders VALUES (1, {value}) ON CONFLICT DO UPDATE SET cents = excluded.cents",
    "REPLACE INTO orders VALUES (1, {value})",
  )

  run(write.replace("orders", "plain"))
  can_sum = query("SELECT typeof(cents) IN ('integer', 'null') FROM plain") == ["1"]
  expect Sqlite.execute(write) == if can_sum { :rows([]) } else { :refused(not_an_integer) }
  expect query(check) == []
}

test "the fill refuses to sum a value that isn't an integer" {
  create_orders()
  run("INSERT INTO orders (cents) VALUES {each("(0.5), (0.5)", "(1), ('none')")}")
  expect install(summary_of([], [:sum("cents")])) fails Refused {
    message: "CHECK constraint failed: {not_an_integer}",
  }
}

test "each sum is guarded, and not just the first" {
  summary = summary_of([], [:sum("items"), :count_rows, :sum("cents")])
  create_orders()
  run("INSERT INTO orders (cents) VALUES ({Int.max_value()})")
  uninstall = install(summary).uninstall
  expect Sqlite.execute("INSERT OR IGNORE INTO orders (cents) VALUES (1)")
    == :refused("integer overflow in totals.t2")

  expect Sqlite.execute("UPDATE OR IGNORE orders SET cents = 0.5") == :refused(not_an_integer)

  run_all(uninstall)
  run("UPDATE orders SET cents = 0.5")
  expect install(summary) fails Refused { message: "CHECK constraint failed: {not_an_integer}" }
}

test "a refused write leaves the rest of its transaction alone" {
  create_orders()
  _ = install(summary_of([], [:sum("cents")]))
  run_all(["BEGIN", "INSERT INTO orders (cents) VALUES (7)"])
  expect Sqlite.execute("INSERT INTO orders (cents) VALUES (0.5)") == :refused(not_an_integer)

  run("COMMIT")
  expect totals() == ["7 1 1"]
}

test "a NULL is refused in a summed column that was described as having none" {
  run("CREATE TABLE orders (id INTEGER PRIMARY KEY, items INTEGER)")
  _ = install(summary_of([], [:sum("items")]))
  expect Sqlite.execute("INSERT INTO orders (items) VALUES (NULL)")
    == :refused("totals can't sum a value of items that isn't an integer")
}

test "a huge real number leaves no rounding error behind" {
  create_orders()
  _ = install(summary_of([], [:sum("weight")]))
  run("INSERT INTO orders (weight) VALUES (0.1), ({each("1e20", "9e999")})")
  run("DELETE FROM orders WHERE weight > 1")
  expect totals() == ["0.1 1"]
}

test "a sum of real numbers doesn't depend on the order of the writes, or on who added it up" {
  insert = "INSERT INTO orders (weight) VALUES {each("(0.1), (0.2), (0.3)", "(0.3), (0.2), (0.1)")}"
  is_filled = each(false, true)
  create_orders()
  if is_filled { run(insert) }
  _ = install(summary_of([], [:sum("weight")]))
  if not is_filled { run(insert) }
  expect query("SELECT t0 FROM totals")
    == query("SELECT sum(column1) FROM (VALUES (0.1), (0.2), (0.3))")
}
