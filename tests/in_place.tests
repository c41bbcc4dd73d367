// Overwriting a value in place fires no triggers, and updates no indexes.

import summarytriggers { Summary }

import ./database { Sqlite, create_orders, install, query, run, run_all, summary_of }

with Sqlite = process("sqlite.py")

const is_indexed = "cannot open indexed column for writing"

test "an order can't be paid in place behind a sum of reals" {
  create_orders()
  summary = summary_of([], [:sum("weight"), :max("weight")])
  statements = install(Summary { ..summary, filter: :compare("status", :equal, :text("paid")) })
  run("INSERT INTO orders (id, status, weight) VALUES (1, 'paid', 1.0), (2, 'open', 20.0)")
  answer = Sqlite.overwrite("status", 2, "paid")
  run_all(statements.fill)
  expect query("PRAGMA integrity_check") == ["'ok'"]
  expect answer == :refused(is_indexed) and query("SELECT t0, t1 FROM totals") == ["1.0 1.0"]

  run("DELETE FROM orders WHERE id = 2")
  expect query("SELECT t0, t1 FROM totals") == ["1.0 1.0"] and query(statements.check) == []
}
