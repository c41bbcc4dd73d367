import ./database { Sqlite, create_orders, install, query, run, summary_of, totals }

with Sqlite = process("sqlite.py")

test "when the extreme goes, the next value takes its place" {
  create_orders()
  _ = install(summary_of(["customer"], [:count_rows, :min("cents"), :max("cents")]))
  run("""
    INSERT INTO orders (id, customer, cents)
    VALUES (1, 'ann', 1), (2, 'ann', 5), (3, 'ann', 9), (4, 'ann', 9), (5, 'ann', NULL)
    """)

  run("DELETE FROM orders WHERE id = 4")
  expect totals() == ["'ann' 4 1 9"]

  run("UPDATE orders SET customer = 'bo' WHERE id = 3")
  expect totals() == ["'ann' 3 1 5", "'bo' 1 9 9"]

  run("UPDATE orders SET cents = 7 WHERE id = 1")
  expect totals() == ["'ann' 3 5 7", "'bo' 1 9 9"]

  run("DELETE FROM orders WHERE cents IS NOT NULL")
  expect totals() == ["'ann' 1 NULL NULL"]
}

test "only a value that reaches the extreme causes a fresh look" {
  create_orders()
  _ = install(summary_of([], [:max("cents")]))
  run("INSERT INTO orders (cents) VALUES (1), (5), (9)")

  // A fresh look would mend this.
  run("UPDATE totals SET t0 = 6")
  run("DELETE FROM orders WHERE cents = 5")
  run("INSERT INTO orders (cents) VALUES (6), (NULL)")
  expect query("SELECT t0 FROM totals") == ["6"]

  run("DELETE FROM orders WHERE cents = 6")
  expect query("SELECT t0 FROM totals") == ["9"]
}

test "a value that another trigger has already corrected doesn't become the extreme" {
  create_orders()
  _ = install(summary_of([], [:count_rows, :max("cents")]))
  run("""
    CREATE TRIGGER cap AFTER INSERT ON orders
    BEGIN UPDATE orders SET cents = min(cents, 100) WHERE id = NEW.id; END
    """)

  run("INSERT INTO orders (cents) VALUES (3), (999)")
  expect totals() == ["2 100"]
}
