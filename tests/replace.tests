import summarytriggers { Column, Source, Summary }

import ./database { Sqlite, install, query, run, summary_of, totals }

with Sqlite = process("sqlite.py")

fn install_on_stock(guards_replace: Bool) {
  run("""
    CREATE TABLE stock (
      id INTEGER PRIMARY KEY, code TEXT UNIQUE ON CONFLICT REPLACE, units INTEGER NOT NULL
    )
    """)

  run("INSERT INTO stock VALUES (1, 'a', 5), (2, 'b', 7)")
  source = Source {
    name: "stock",
    columns: [
      Column { name: "id", kind: :integer, origin: :row_id },
      Column { name: "code", kind: :text, is_unique: true },
      Column { name: "units", kind: :integer, is_nullable: false },
    ],
  }

  _ = install(Summary { ..summary_of([], [:count_rows, :sum("units")]), source, guards_replace })
  run("PRAGMA trusted_schema = OFF")
}

// Each of these deletes a row that's in its way.
const replacements: List<Text> = [
  "REPLACE INTO stock VALUES (1, 'b', 5)",
  "INSERT INTO stock VALUES (3, 'a', 1), (4, 'b', 1)",
  "UPDATE stock SET code = 'b' WHERE id = 1",
  "UPDATE OR REPLACE stock SET id = 2 WHERE id = 1",
  "UPDATE OR REPLACE stock SET rowid = 2 WHERE id = 1",
]

test "replaced rows leave the summary" {
  install_on_stock(guards_replace: true)
  run(replacements[each(0..5)])
  expect totals() == query("SELECT count(*), sum(units) FROM stock")
  expect totals() != ["2 12"]
  expect query("SELECT * FROM totals__guard") == []
}

test "a connection that wouldn't report them can't replace rows" {
  install_on_stock(guards_replace: true)
  run("PRAGMA recursive_triggers = OFF")
  expect Sqlite.execute(replacements[each(0..5)])
    == :refused("totals needs PRAGMA recursive_triggers = ON, to see the rows that REPLACE deletes")

  expect query("SELECT * FROM stock") == ["1 'a' 5", "2 'b' 7"]
  expect query("SELECT * FROM totals__guard") == []
  expect totals() == ["2 12"]
}

test "such a connection can still delete, and update the other columns" {
  install_on_stock(guards_replace: true)
  run("PRAGMA recursive_triggers = OFF")
  run("DELETE FROM stock WHERE id = 1")
  run("UPDATE stock SET units = 8")
  expect totals() == ["1 8"]
}

test "without the guard, any connection can insert" {
  install_on_stock(guards_replace: false)
  run("INSERT INTO stock VALUES (3, 'c', 1)")
  expect totals() == ["3 13"]
}
