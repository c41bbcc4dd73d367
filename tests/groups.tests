import summarytriggers { generate }

import ./database { Sqlite, create_orders, install, query, run, summary_of, totals }

with Sqlite = process("sqlite.py")

test "a row moves between groups, and an emptied group disappears" {
  create_orders()
  _ = install(summary_of(["customer"], [:count_rows]))
  run("INSERT INTO orders (id, customer) VALUES (1, 'ann'), (2, 'ann'), (3, 'bo')")
  expect totals() == ["'ann' 2", "'bo' 1"]

  run("UPDATE orders SET customer = NULL WHERE id IN (2, 3)")
  expect totals() == ["'ann' 1", "NULL 2"]

  run("DELETE FROM orders")
  expect totals() == []
}

test "a group whose values are all NULL stays until its last row goes" {
  create_orders()
  _ = install(summary_of(["customer"], [:count("cents")]))
  run("INSERT INTO orders (id, customer, cents) VALUES (1, 'ann', 5), (2, 'ann', NULL)")
  run("DELETE FROM orders WHERE id = 1")
  expect totals() == ["'ann' 0 1"]
}

test "case is ignored only in a text_no_case column" {
  create_orders()
  _ = install(summary_of(["customer", "email"], [:count_rows]))
  run("INSERT INTO orders (customer, email) VALUES ('ann', 'a@x'), ('ann', 'A@X'), ('ANN', 'a@x')")
  expect totals() == ["'ANN' 'a@x' 1", "'ann' 'a@x' 2"]
}

test "the update trigger watches the columns that are read, once each" {
  triggers =
    generate(summary_of(["customer"], [:count("cents"), :count("customer")])).create_triggers
  expect triggers[2].contains(`AFTER UPDATE OF "customer", "cents" ON "orders"`)
  expect generate(summary_of([], [:count_rows])).create_triggers.size == 2
}

test "an update that changes nothing of interest doesn't write to the summary" {
  create_orders()
  _ = install(summary_of(["customer"], [:count("cents")]))
  run("INSERT INTO orders (customer, cents) VALUES ('ann', 5)")
  run("CREATE TRIGGER spy BEFORE UPDATE ON totals BEGIN SELECT RAISE(ABORT, 'written'); END")
  run("UPDATE orders SET customer = 'ann', cents = 5, status = 'paid'")
  expect Sqlite.execute("UPDATE orders SET cents = 6") == :refused("written")
}

test "a group's row isn't replaced when its only source row is updated" {
  create_orders()
  _ = install(summary_of(["customer"], [:count("cents")]))
  run("INSERT INTO orders (customer) VALUES ('ann'), ('bo')")
  run("UPDATE orders SET cents = 5 WHERE customer = 'ann'")
  expect query("SELECT rowid FROM totals WHERE customer = 'ann'") == ["1"]
}
