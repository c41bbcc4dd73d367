// A table that declares no id still has a rowid, which an index can't name.

import summarytriggers { Column, Source, Summary }

import ./database { Sqlite, install, query, run, run_all, summary_of, totals }

with Sqlite = process("sqlite.py")

fn source_with(row_id: Str) -> Source {
  Source {
    name: "orders",
    columns: [
      Column { name: "c", kind: :text },
      Column { name: row_id, kind: :integer, origin: :row_id },
    ],
  }
}

fn add_orders(count: Int) {
  run("""
    WITH RECURSIVE numbers (n) AS (SELECT 1 UNION ALL SELECT n + 1 FROM numbers WHERE n < {count})
    INSERT INTO orders (c) SELECT 'ann' FROM numbers
    """)
}

// Returns the steps to delete the first order and the last, and then to add one.
fn steps_among(count: Int, name: Str) -> List<Int> {
  run("CREATE TABLE orders (c TEXT)")
  statements =
    install(Summary { ..summary_of(["c"], [:min(name), :max(name)]), source: source_with(name) })
  add_orders(count)
  expect totals() == ["'ann' 1 {count} {count}"]

  var steps = [1, count].map(id => Sqlite.count_steps("DELETE FROM orders WHERE rowid = {id}"))
  expect totals() == ["'ann' 2 {count - 1} {count - 2}"] and query(statements.check) == []

  steps.push(Sqlite.count_steps("INSERT INTO orders VALUES ('ann')"))
  run_all(statements.uninstall + ["DROP TABLE orders"])
  steps
}

test "the smallest and largest rowid cost no more among 10,000 orders than among 100" {
  name = each("rowid", "oid", "_rowid_")
  expect steps_among(10_000, name) == steps_among(100, name)
}
