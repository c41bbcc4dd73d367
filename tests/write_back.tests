// A trigger on the summary may write back to the source.

import ./database {
  Refused, Sqlite, create_orders, install, query, run, run_all, summary_of, totals,
}

with Sqlite = process("sqlite.py")

test "a new group's trigger can give its orders a discount" {
  create_orders()
  check = install(summary_of(["customer"], [:count_rows, :max("cents")])).check
  run("""
    CREATE TRIGGER discount AFTER INSERT ON totals
    BEGIN UPDATE orders SET cents = cents - 50 WHERE customer = NEW.customer; END
    """)

  run("INSERT INTO orders (id, customer, cents) VALUES (1, 'Ann', 900)")
  expect totals() == ["'Ann' 1 850"] and query(check) == []

  run("INSERT INTO orders (id, customer, cents) VALUES (2, 'Ann', 200)")
  expect totals() == ["'Ann' 2 850"] and query(check) == []

  run("UPDATE orders SET customer = 'Bo' WHERE id = 2")
  expect totals() == ["'Ann' 1 850", "'Bo' 1 150"] and query(check) == []
}

test "a group isn't opened again if its own trigger has just emptied it" {
  create_orders()
  _ = install(summary_of(["customer"], [:count_rows]))
  run("""
    CREATE TRIGGER cancel AFTER UPDATE ON totals WHEN NEW.t0 > 1
    BEGIN DELETE FROM orders WHERE customer = NEW.customer; {each("", "SELECT RAISE(IGNORE);")} END
    """)

  run("INSERT INTO orders (customer) VALUES ('Ann'), ('Bo'), ('Ann')")
  expect totals() == ["'Bo' 1"]
}

test "a trigger on the summary sees a new group once, with its first row counted" {
  create_orders()
  _ = install(summary_of(["customer"], [:count_rows, :sum("items"), :max("cents"), :sum("weight")]))
  run("CREATE TABLE seen AS SELECT * FROM totals")
  for event in ["INSERT", "UPDATE"] {
    run("""
      CREATE TRIGGER spy_{event} AFTER {event} ON totals
      BEGIN INSERT INTO seen VALUES (NEW.customer, NEW.t0, NEW.t1, NEW.t2, NEW.t3); END
      """)
  }

  run("INSERT INTO orders (customer, items, cents, weight) VALUES ('Ann', 2, 900, 0.5)")
  expect query("SELECT * FROM seen") == ["'Ann' 1 2 900 0.5"]
}

test "the fill leaves the summary right when a trigger on it writes to another group" {
  (event, action) = each(
    ("DELETE", "INSERT INTO orders (customer, cents) VALUES (NULL, 1)"),
    ("INSERT", "UPDATE orders SET cents = 350 WHERE customer = 'Bo'"),
    ("INSERT", "DELETE FROM orders WHERE customer = 'Bo'"),
  )

  create_orders()
  run("INSERT INTO orders (customer, cents) VALUES (NULL, 5), ('Ann', 900), ('Bo', 400)")
  fill = install(summary_of(["customer"], [:count_rows, :max("cents")])).fill
  run("""
    CREATE {each("", "TEMP")} TRIGGER write_back AFTER {event} ON TOTALS
    WHEN {if event == "INSERT" { "NEW" } else { "OLD" }}.customer = 'Ann' BEGIN {action}; END
    """)

  run_all(fill)
  expect totals()
    == query("SELECT customer, count(*), max(cents) FROM orders GROUP BY customer").sorted()
}

// If the trigger writes to Bo, the fill adjusts his group, and otherwise it opens it.
test "the fill of a summary with a trigger refuses a value that isn't an integer" {
  create_orders()
  run("INSERT INTO orders (customer, cents) VALUES ('Ann', 1), ('Bo', 2)")
  fill = install(summary_of(["customer"], [:sum("cents")])).fill
  run_all(["DROP TRIGGER totals__update", "UPDATE orders SET cents = 0.5 WHERE customer = 'Bo'"])
  run("""
    CREATE TRIGGER write_back AFTER INSERT ON totals WHEN NEW.customer = 'Ann'
    BEGIN INSERT INTO orders (customer, cents) VALUES ('{each("Bo", "Cy")}', 3); END
    """)

  expect run_all(fill) fails Refused {
    message: "CHECK constraint failed: totals can't sum a value of cents that isn't an integer",
  }
}
