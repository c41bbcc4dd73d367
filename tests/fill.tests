import ./database { Sqlite, create_orders, install, query, run, run_all, summary_of, totals }
import ./spending { create_plain_orders, spending, spent }

with Sqlite = process("sqlite.py")

test "the fill counts the rows that are already there, and can be run again" {
  create_orders()
  run("INSERT INTO orders (customer, cents) VALUES ('ann', 5), ('ann', NULL), (NULL, 1), (NULL, 2)")
  statements = install(summary_of(["customer"], [:count_rows, :count("cents")]))
  expect totals() == ["'ann' 2 1", "NULL 2 2"]

  run("UPDATE totals SET t0 = 9")
  run_all(statements.fill)
  expect totals() == ["'ann' 2 1", "NULL 2 2"]
}

test "an empty source has no group, even with no grouping columns" {
  create_orders()
  _ = install(summary_of([], [:count_rows]))
  expect totals() == []
}

test "the fill cascades to my rows that refer to a group, and an update doesn't" {
  run("PRAGMA foreign_keys = ON")
  create_plain_orders()
  statements = install(spending)
  run_all([
    "INSERT INTO orders VALUES (1, 'ann', 900)",
    "CREATE TABLE notes (customer TEXT REFERENCES s (customer) ON DELETE CASCADE)",
    "INSERT INTO notes VALUES ('ann')",
    "UPDATE orders SET cents = 5",
  ])

  expect query("SELECT * FROM notes") == ["'ann'"]

  run_all(statements.fill)
  expect query("SELECT * FROM notes") == [] and spent(statements.check) == ["'ann' 5"]
}
