// A trigger on the summary may write back to the source.

import ./database { Sqlite, create_orders, install, query, run, summary_of, totals }

with Sqlite = process("sqlite.py")

test "a new group's trigger can give its orders a discount" {
  create_orders()
  check = install(summary_of(["customer"], [:count_rows, :max("cents")])).check
  run("""
    CREATE TRIGGER discount AFTER INSERT ON totals
    BEGIN UPDATE orders SET cents = cents - 50 WHERE customer = NEW.customer; END
    """)

  run("INSERT INTO orders (id, customer, cents) VALUES (1, 'Ann', 900)")
  expect totals() == ["'Ann' 1 850"] and query(check) == []

  run("INSERT INTO orders (id, customer, cents) VALUES (2, 'Ann', 200)")
  expect totals() == ["'Ann' 2 850"] and query(check) == []

  run("UPDATE orders SET customer = 'Bo' WHERE id = 2")
  expect totals() == ["'Ann' 1 850", "'Bo' 1 150"] and query(check) == []
}
