// The largest summaries that are known to work.

import summarytriggers { Aggregate, Column, Condition, Source, Summary }

import ./database { Sqlite, add_orders, create_orders, install, query, run, summary_of }

with Sqlite = process("sqlite.py")

test "a summary can have hundreds of totals, and a filter thousands of terms" {
  aggregates =
    List.filled_by(600, n => if n % 2 == 0 { Aggregate.sum("cents") } else { :max("cents") })
  filter = Condition.any_of(List.filled_by(3000, n => :compare("items", :equal, :integer(n))))
  summary = if each(true, false) {
    summary_of(["email"], aggregates)
  } else {
    Summary { ..summary_of(["email"], aggregates[..2]), filter }
  }

  create_orders()
  check = install(summary).check
  add_orders(1, 6)
  run("UPDATE orders SET cents = 1 WHERE id > 3")
  expect query("SELECT t0, t1 FROM totals ORDER BY email") == ["1000004 1000002", "1000005 1000001"]
  expect query(check) == []
}

test "a summary can have hundreds of grouping columns, and hundreds of counts beside them" {
  names = List.filled_by(300, n => "c{n}")
  source = Source { name: "orders", columns: names.map(name => Column { name, kind: :integer }) }
  last = each(Aggregate.count_rows, Aggregate.count_distinct("c0"))
  summary = summary_of(names.map(name => name[..]), List.filled(599, Aggregate.count_rows) + [last])
  run("CREATE TABLE orders ({names.join(", ")})")
  check = install(Summary { ..summary, source }).check
  run("INSERT INTO orders (c0) VALUES (1), (2)")
  run("DELETE FROM orders WHERE c0 = 1")
  expect query("SELECT c0, t599 FROM totals") == ["2 1"] and query(check) == []
}
