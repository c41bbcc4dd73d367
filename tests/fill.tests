import ./database { Sqlite, create_orders, install, run, run_all, summary_of, totals }

with Sqlite = process("sqlite.py")

test "the fill counts the rows that are already there, and can be run again" {
  create_orders()
  run("INSERT INTO orders (customer, cents) VALUES ('ann', 5), ('ann', NULL), (NULL, 1), (NULL, 2)")
  statements = install(summary_of(["customer"], [:count_rows, :count("cents")]))
  expect totals() == ["'ann' 2 1", "NULL 2 2"]

  run("UPDATE totals SET t0 = 9")
  run_all(statements.fill)
  expect totals() == ["'ann' 2 1", "NULL 2 2"]
}

test "an empty source has no group, even with no grouping columns" {
  create_orders()
  _ = install(summary_of([], [:count_rows]))
  expect totals() == []
}
