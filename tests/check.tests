import summarytriggers { Summary, Total }

import ./database { Sqlite, create_orders, install, query, run, summary_of }

with Sqlite = process("sqlite.py")

// Returns what the check says after the statement has been run.
fn check_after(statement: Str) -> List<Text> {
  create_orders()
  check = install(summary_of(["customer"], [:count_rows, :sum("cents")])).check
  run("INSERT INTO orders (customer, cents) VALUES ('ann', 5), (NULL, NULL)")
  run(statement)
  query(check).sorted()
}

test "a summary that's right passes" { expect check_after("SELECT 1") == [] }

test "a wrong total is shown beside the right one" {
  expect check_after("UPDATE totals SET t1 = 0 WHERE customer IS NULL")
    == ["'expected' NULL 1 NULL 0", "'stored' NULL 1 0 0"]
}

test "a wrong hidden count is found" {
  expect check_after("UPDATE totals SET _count_cents = 2 WHERE customer = 'ann'")
    == ["'expected' 'ann' 1 5 1", "'stored' 'ann' 1 5 2"]
}

test "a missing group is found" {
  expect check_after("DELETE FROM totals WHERE customer = 'ann'") == ["'expected' 'ann' 1 5 1"]
}

test "an empty group is found" {
  expect check_after("INSERT INTO totals VALUES ('bo', 0, NULL, 0)") == ["'stored' 'bo' 0 NULL 0"]
}

test "a group that's stored twice is found" {
  expect check_after("INSERT INTO totals SELECT * FROM totals WHERE customer IS NULL")
    == ["'stored' NULL 1 NULL 0"]
}

test "a group or a total in the wrong case is found, unless its column is text_no_case" {
  create_orders()
  check = install(summary_of(["status", "email"], [:max("customer"), :max("email")])).check
  run("INSERT INTO orders (status, email, customer) VALUES ('paid', 'a@x', 'ann')")
  run("UPDATE totals SET email = 'A@X', t1 = 'A@X'")
  expect query(check) == []

  (change, stored) = each(
    ("t0 = 'ANN'", "'paid' 'A@X' 'ANN' 'A@X' 1"),
    ("status = 'PAID'", "'PAID' 'A@X' 'ann' 'A@X' 1"),
  )

  run("UPDATE totals SET {change}")
  expect query(check).sorted() == ["'expected' 'paid' 'a@x' 'ann' 'a@x' 1", "'stored' {stored}"]
}

test "a sum of real numbers that's off by the last digit is found" {
  create_orders()
  check = install(summary_of([], [:sum("weight")])).check
  run("INSERT INTO orders (weight) VALUES (0.1), (0.2)")
  run("UPDATE totals SET t0 = 0.3")
  expect query(check).sorted() == ["'expected' 0.30000000000000004 2", "'stored' 0.3 2"]
}

test "the check's own column doesn't hide a total of the same name" {
  create_orders()
  totals = [Total { name: "_side", aggregate: :count_rows }]
  check = install(Summary { ..summary_of([], []), totals }).check
  run("INSERT INTO totals VALUES (7)")
  expect query("SELECT __side, _side FROM ({check})") == ["'stored' 7"]
}

test "a wrong total is found even if it's named true" {
  create_orders()
  totals = [Total { name: "true", aggregate: :count_rows }]
  check = install(Summary { ..summary_of([], []), totals }).check
  run("INSERT INTO orders (cents) VALUES (5)")
  run("UPDATE totals SET [true] = 7")
  expect query(check).sorted() == ["'expected' 1", "'stored' 7"]
}
