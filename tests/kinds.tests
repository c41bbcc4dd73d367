// Groups and extremes are the source's values as it stores them, whatever their described kind.

import summarytriggers { Aggregate, Column, Kind, Source, Statements, Summary }

import ./database { Sqlite, install, query, run, run_all, summary_of, totals }

with Sqlite = process("sqlite.py")

// Creates orders with one column, `it`, beside their id.
fn summary_over(declared: Str, kind: Kind, group_by: [Str], aggregates: [Aggregate]) -> Summary {
  run("CREATE TABLE orders (id INTEGER PRIMARY KEY, it {declared})")
  columns = [Column { name: "id", kind: :integer, origin: :row_id }, Column { name: "it", kind }]
  Summary { ..summary_of(group_by, aggregates), source: Source { name: "orders", columns } }
}

// Expects these rows, both before and after a fill.
fn expect_totals(statements: Statements, rows: [Text]) {
  expect totals() == rows and query(statements.check) == []
  run_all(statements.fill)
  expect totals() == rows and query(statements.check) == []
}

test "numbers in a DATETIME column that's described as text stay numbers" {
  statements = install(summary_over("DATETIME", :text, [], [:min("it"), :max("it")]))
  run("INSERT INTO orders (it) VALUES (999999999), (1773014400)")
  expect_totals(statements, ["999999999 1773014400 2"])

  run("INSERT INTO orders (it) VALUES ('2026-03-09 10:00')")
  expect_totals(statements, ["999999999 '2026-03-09 10:00' 3"])
}

test "an integer in a DECIMAL column that's described as a real isn't rounded" {
  check = install(summary_over("DECIMAL", :real, [], [:max("it")])).check
  run("INSERT INTO orders VALUES (1, 0.5), (2, 9007199254740995)")
  expect totals() == ["9007199254740995 2"] and query(check) == []

  run("DELETE FROM orders WHERE id = 2")
  expect totals() == ["0.5 1"] and query(check) == []
}

test "a group is its value as it's stored" {
  (declared, kind, values, groups) = each<(Text, Kind, Text, List<Text>)>(
    ("DATE", :text, "('20260311')", ["20260311 1"]),
    ("", :text, "(2), ('2')", ["'2' 1", "2 1"]),
    ("INTEGER", :real, "(9007199254740993), (9007199254740993)", ["9007199254740993 2"]),
  )

  statements = install(summary_over(declared, kind, ["it"], [:count_rows]))
  run("INSERT INTO orders (it) VALUES {values}")
  expect_totals(statements, groups)
}
