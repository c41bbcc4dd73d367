// Overwriting a value in place fires no triggers, and updates no indexes.

import summarytriggers { Aggregate, Column, Computed, Condition, Source, Statements, Summary }

import ./database {
  Answer, Sqlite, create_orders, install, query, run, run_all, summary_of, totals,
}
import ./sales { integer }

with Sqlite = process("sqlite.py")

const is_indexed = "cannot open indexed column for writing"

test "an order can't be paid in place behind a sum of reals" {
  create_orders()
  summary = summary_of([], [:sum("weight"), :max("weight")])
  statements = install(Summary { ..summary, filter: :compare("status", :equal, :text("paid")) })
  run("INSERT INTO orders (id, status, weight) VALUES (1, 'paid', 1.0), (2, 'open', 20.0)")
  answer = Sqlite.overwrite("status", 2, "paid")
  run_all(statements.fill)
  expect query("PRAGMA integrity_check") == ["'ok'"]
  expect answer == :refused(is_indexed) and query("SELECT t0, t1 FROM totals") == ["1.0 1.0"]

  run("DELETE FROM orders WHERE id = 2")
  expect query("SELECT t0, t1 FROM totals") == ["1.0 1.0"] and query(statements.check) == []
}

const source = Source {
  name: "orders",
  columns: [
    Column { name: "id", kind: :integer, origin: :row_id },
    Column { name: "status", kind: :text },
    Column { name: "code", kind: :text },
    Column { name: "note", kind: :text },
    Column { name: "weight", kind: :real },
    Column { name: "lower", kind: :text, origin: :generated(["code"]) },
    Column { name: "label", kind: :text, origin: :generated(["lower"]) },
  ],
}

// Each order has 'a' or 'b' in all of its text.
fn install_over_two_orders(summary: Summary) -> Statements {
  run("""
    CREATE TABLE orders (
      id INTEGER PRIMARY KEY, status TEXT, code TEXT, note TEXT, weight REAL,
      lower TEXT AS (lower(code)), label TEXT AS (lower || '')
    )
    """)

  run("INSERT INTO orders VALUES (1, 'a', 'a', 'a', 1.0), (2, 'b', 'b', 'b', 20.0)")
  install(Summary {
    ..summary,
    source,
    computed: [Computed { name: "alias", expression: :column("status") }],
  })
}

fn is_a(name: Str) -> Condition { :compare(name, :equal, :text("a")) }

test "whatever is overwritten, the check finds a wrong summary and the fill leaves all sound" {
  name = each("status", "label", "alias")
  (total, sql) = each<(Aggregate, Text)>(
    (:sum("weight"), "sum(weight)"),
    (:max("weight"), "max(weight)"),
    (:max(name), "max({name})"),
    (:count_distinct(name), "count(DISTINCT {name})"),
  )

  (summary, expected) = each<(Summary, Text)>(
    (summary_of([], [total]), "{sql}, count(*) FROM rows"),
    (summary_of([name], [total]), "{name}, {sql}, count(*) FROM rows GROUP BY 1"),
    (
      Summary { ..summary_of([], [total]), filter: is_a(name) },
      "{sql}, count(*) FROM rows WHERE {name} = 'a'",
    ),
  )

  statements = install_over_two_orders(summary)

  // The orders swap their values, so no count gives the change away.
  column = each("status", "code", "note")
  _ = [(1, "b"), (2, "a")].map(((id, text)) => Sqlite.overwrite(column, id, text))
  rows = "SELECT status, status AS alias, code AS label, weight FROM orders NOT INDEXED"
  right = query("WITH rows AS ({rows}) SELECT {expected}").sorted()
  expect query(statements.check).is_empty() == (totals() == right)

  run_all(statements.fill)
  expect totals() == right and query("PRAGMA integrity_check") == ["'ok'"]

  run("DELETE FROM orders")
  expect totals() == []
}

test "a column that no fresh look depends on can still be overwritten" {
  summary = each<Summary>(
    Summary {
      ..summary_of(["label"], [:max("weight"), :count_distinct("note")]),
      filter: is_a("status"),
    },
    Summary { ..summary_of(["note"], [:count_rows]), filter: is_a("note") },
  )

  _ = install_over_two_orders(summary)
  expect Sqlite.overwrite("note", 1, "c") == :rows([])
}

test "the largest of a computed value stops the overwriting of a column that isn't described" {
  (name, answer, largest) =
    each<(Text, Answer, Text)>(("twice", :refused(is_indexed), "10"), ("cents", :rows([]), "5"))
  run("CREATE TABLE orders (id INTEGER PRIMARY KEY, cents INTEGER, note TEXT)")
  run("INSERT INTO orders VALUES (1, 5, 'a')")
  columns = [
    Column { name: "id", kind: :integer, origin: :row_id },
    Column { name: "cents", kind: :integer },
  ]

  twice = Computed { name: "twice", expression: :arithmetic(:column("cents"), :times, integer(2)) }
  check = install(Summary {
    ..summary_of([], [:max(name)]),
    source: Source { name: "orders", columns },
    computed: [twice],
  }).check

  expect Sqlite.overwrite("note", 1, "b") == answer
  expect query("SELECT t0 FROM totals") == [largest] and query(check) == []
}
