import summarytriggers { Column, Source, Summary }

import ./database { Sqlite, install, query, run, run_all, summary_of, totals }

with Sqlite = process("sqlite.py")

fn install_on_stock(guards_replace: Bool) {
  run("""
    CREATE TABLE stock (
      id INTEGER PRIMARY KEY, code TEXT UNIQUE ON CONFLICT REPLACE, units INTEGER NOT NULL
    )
    """)

  run("INSERT INTO stock VALUES (1, 'a', 5), (2, 'b', 7)")
  source = Source {
    name: "stock",
    columns: [
      Column { name: "id", kind: :integer, origin: :row_id },
      Column { name: "code", kind: :text, is_unique: true },
      Column { name: "units", kind: :integer, is_nullable: false },
    ],
  }

  _ = install(Summary { ..summary_of([], [:count_rows, :sum("units")]), source, guards_replace })
  run("PRAGMA trusted_schema = OFF")
}

const needs_pragma =
  "totals needs PRAGMA recursive_triggers = ON, to see the rows that REPLACE deletes"

// Each of these deletes a row that's in its way.
const replacements: List<Text> = [
  "REPLACE INTO stock VALUES (1, 'b', 5)",
  "INSERT INTO stock VALUES (3, 'a', 1), (4, 'b', 1)",
  "UPDATE stock SET code = 'b' WHERE id = 1",
  "UPDATE OR REPLACE stock SET id = 2 WHERE id = 1",
  "UPDATE OR REPLACE stock SET rowid = 2 WHERE id = 1",
]

test "replaced rows leave the summary" {
  install_on_stock(guards_replace: true)
  run(replacements[each(0..5)])
  expect totals() == query("SELECT count(*), sum(units) FROM stock")
  expect totals() != ["2 12"]
  expect query("SELECT * FROM totals__guard") == []
}

test "a connection without the pragma can't replace rows" {
  install_on_stock(guards_replace: true)
  run("PRAGMA recursive_triggers = OFF")
  expect Sqlite.execute(replacements[each(0..5)]) == :refused(needs_pragma)
  expect query("SELECT * FROM stock") == ["1 'a' 5", "2 'b' 7"]
  expect query("SELECT * FROM totals__guard") == []
  expect totals() == ["2 12"]
}

test "a connection without the pragma can still delete, and update columns that aren't unique" {
  install_on_stock(guards_replace: true)
  run("PRAGMA recursive_triggers = OFF")
  run("DELETE FROM stock WHERE id = 1")
  run("UPDATE stock SET units = 8")
  expect totals() == ["1 8"]
}

test "the guard leaves the rest of a transaction alone" {
  install_on_stock(guards_replace: true)
  run("PRAGMA recursive_triggers = OFF")
  run("BEGIN")
  run("DELETE FROM stock WHERE id = 1")
  expect Sqlite.execute("INSERT INTO stock VALUES (3, 'c', 1)") == :refused(needs_pragma)

  run("COMMIT")
  expect totals() == ["1 7"]
}

test "without the guard, any connection can insert" {
  install_on_stock(guards_replace: false)
  run("INSERT INTO stock VALUES (3, 'c', 1)")
  expect totals() == ["3 13"]
}

test "a unique column that's generated is guarded through all that it's made from" {
  storage = each("VIRTUAL", "STORED")
  run("""
    CREATE TABLE stock (
      shelf TEXT, slot INTEGER, units INTEGER,
      aisle TEXT AS (upper(shelf)) {storage},
      place TEXT AS (aisle || slot) {storage} UNIQUE
    )
    """)

  run("INSERT INTO stock VALUES ('a', 1, 5), ('a', 2, 7), ('b', 1, 9)")
  columns = [
    Column { name: "shelf", kind: :text },
    Column { name: "slot", kind: :integer },
    Column { name: "units", kind: :integer },
    Column { name: "aisle", kind: :text, origin: :generated(["shelf"]) },
    Column { name: "place", kind: :text, is_unique: true, origin: :generated(["aisle", "slot"]) },
  ]

  _ = install(Summary {
    ..summary_of([], [:sum("units")]),
    source: Source { name: "stock", columns },
  })

  (change, left) = each(("slot = 2", 14), ("shelf = 'B'", 12), ("rowid = 3", 12))
  replacement = "UPDATE OR REPLACE stock SET {change} WHERE units = 5"
  run("PRAGMA recursive_triggers = OFF")
  expect Sqlite.execute(replacement) == :refused(needs_pragma)
  expect totals() == ["21 3 3"]

  run("PRAGMA recursive_triggers = ON")
  run(replacement)
  expect totals() == ["{left} 2 2"]
}

test "a table with no rowid is guarded on each column of its key" {
  run("CREATE TABLE stock (shelf TEXT, slot INTEGER, PRIMARY KEY (shelf, slot)) WITHOUT ROWID")
  run("INSERT INTO stock VALUES ('a', 1), ('a', 2), ('b', 1)")
  columns = [
    Column { name: "shelf", kind: :text, is_unique: true },
    Column { name: "slot", kind: :integer, is_unique: true },
  ]

  _ = install(Summary {
    ..summary_of([], [:count_rows]),
    source: Source { name: "stock", columns },
  })

  replacement = "UPDATE OR REPLACE stock SET {each("slot = 1", "shelf = 'a'")}"
  run("PRAGMA recursive_triggers = OFF")
  expect Sqlite.execute(replacement) == :refused(needs_pragma)

  run("PRAGMA recursive_triggers = ON")
  run(replacement)
  expect totals() == ["2"]
}

test "an update is guarded even if the row that it replaces takes the updated row with it" {
  run("PRAGMA foreign_keys = ON")
  run("CREATE TABLE orders (id INTEGER PRIMARY KEY, parent REFERENCES orders ON DELETE CASCADE)")
  run("INSERT INTO orders VALUES (1, NULL), (2, 1)")
  _ = install(summary_of([], [:count_rows]))
  replacement = "UPDATE OR REPLACE orders SET id = 1 WHERE id = 2"
  run("PRAGMA recursive_triggers = OFF")
  expect Sqlite.execute(replacement) == :refused(needs_pragma)
  expect totals() == ["2"]

  run("PRAGMA recursive_triggers = ON")
  run(replacement)
  expect query("SELECT * FROM orders") == [] and totals() == []
}

// SQLite refuses this on any table that has a delete trigger.
test "an update can't replace a row by a unique index, if that deletion changes another row" {
  run("PRAGMA foreign_keys = ON")
  run("""
    CREATE TABLE orders (
      id INTEGER PRIMARY KEY, items INTEGER REFERENCES orders ON DELETE SET NULL,
      cents INTEGER, status TEXT UNIQUE
    )
    """)

  run("INSERT INTO orders VALUES (1, NULL, 7, 'a'), (2, 1, 5, 'b')")
  _ = install(summary_of(["items"], [:sum("cents")]))
  expect Sqlite.execute("UPDATE OR REPLACE orders SET status = 'a' WHERE id = 2")
    == :refused("constraint failed")

  expect totals() == ["1 5 1 1", "NULL 7 1 1"]
}

// SQLite refuses this on any table that has a delete trigger, too.
test "an update can't replace a row by one unique index, while it sets another's column unchanged" {
  run("CREATE TABLE orders (id INTEGER PRIMARY KEY, status TEXT UNIQUE, tag BLOB UNIQUE)")
  run("INSERT INTO orders VALUES (1, 'a', x'01'), (2, 'b', x'02')")
  uninstall = install(summary_of([], [:count_rows])).uninstall
  replacement = "UPDATE OR REPLACE orders SET status = 'a', tag = x'02' WHERE id = 2"
  expect Sqlite.execute(replacement) == :refused("UNIQUE constraint failed: orders.tag")
  expect totals() == ["2"]

  run_all(uninstall)
  run(replacement)
  expect query("SELECT * FROM orders") == ["2 'a' x'02'"]
}
