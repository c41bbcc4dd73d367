import summarytriggers { Column, Source, Summary, Total }

import ./database {
  Refused, Sqlite, create_orders, install, query, run, run_all, summary_of, totals,
}

with Sqlite = process("sqlite.py")

test "uninstalling leaves the schema as it was" {
  create_orders()
  schema = query("SELECT sql FROM sqlite_schema")
  summary = summary_of(["customer"], [:min("cents"), :max("cents"), :sum("weight")])
  run_all(install(Summary { ..summary, guards_replace: each(true, false) }).uninstall)
  expect query("SELECT sql FROM sqlite_schema") == schema
}

test "a summary can be the source of another" {
  create_orders()
  _ = install(summary_of(["customer"], [:sum("cents")]))
  source = Source { name: "totals", columns: [Column { name: "t0", kind: :integer }] }
  best = install(Summary { ..summary_of([], [:count_rows, :max("t0")]), name: "best", source })
  run("INSERT INTO orders (customer, cents) VALUES ('ann', 5), ('ann', 4), ('bo', 7), ('cy', 1)")
  expect query("SELECT * FROM best") == ["3 9"]

  run("DELETE FROM orders WHERE customer = 'ann'")
  expect query("SELECT * FROM best") == ["2 7"] and query(best.check) == []
}

test "a cascade from the source to itself is followed" {
  run("PRAGMA foreign_keys = ON")
  run("""
    CREATE TABLE orders (
      id INTEGER PRIMARY KEY, cents INTEGER,
      items INTEGER NOT NULL REFERENCES orders ON UPDATE CASCADE ON DELETE CASCADE
    )
    """)

  _ = install(summary_of(["items"], [:sum("cents"), :max("cents")]))
  run("INSERT INTO orders VALUES (1, 9, 1), (2, 3, 1), (3, 4, 2)")
  run("UPDATE orders SET id = 7, cents = 1 WHERE id = 1")
  expect totals() == ["2 4 4 1 1", "7 4 3 2 2"]

  run("DELETE FROM orders WHERE id = 7")
  expect totals() == []
}

test "a described column that the table lacks stops the install" {
  run("CREATE TABLE orders (id INTEGER PRIMARY KEY)")
  expect install(summary_of(["customer"], [])) fails Refused {
    message: "no such column: source.customer",
  }
}

// These are SQL's words, the package's own aliases, and attempts to break out of a quote.
const awkward: List<Text> = [
  "select",
  "source",
  "member",
  "value",
  "rowid",
  "_side",
  "_balance",
  "NEW",
  "a.b",
  "größe",
  `x"; DROP TABLE y; --`,
  "it's",
  "two\nlines",
]

test "any name can be a table's or a column's" {
  at = each(0..13)
  [table_name, key, amount, weight, summary_name] =
    List.filled_by(5, n => awkward[(at + n) % 13]) else panic("there are five")

  // NEW is refused as a summary's name.
  name = if summary_name == "NEW" { "totals" } else { summary_name }
  run("""
    CREATE TABLE [{table_name}] (
      [{key}] TEXT, [{amount}] INTEGER, [{weight}] REAL, UNIQUE ([{key}], [{amount}])
    )
    """)

  schema = query("SELECT * FROM sqlite_schema")
  statements = install(Summary {
    name,
    source: Source {
      name: table_name,
      columns: [
        Column { name: key, kind: :text, is_unique: true },
        Column { name: amount, kind: :integer, is_unique: true },
        Column { name: weight, kind: :real },
      ],
    },
    filter: :compare(amount, :greater, :integer(0)),
    group_by: [key],
    totals: [
      Total { name: amount, aggregate: :sum(amount) },
      Total { name: weight, aggregate: :sum(weight) },
      Total { name: table_name, aggregate: :max(amount) },
    ],
  })

  run("INSERT INTO [{table_name}] VALUES ('a', 1, 0.5), ('a', 2, 1), ('a', 9, 1), ('b', 0, 1)")
  run("UPDATE [{table_name}] SET [{key}] = 'b' WHERE [{amount}] = 9")
  expect query("SELECT * FROM [{name}]").sorted() == ["'a' 3 1.5 2 2 2", "'b' 9 1.0 9 1 1"]
  expect query(statements.check) == []

  run_all(statements.uninstall)
  expect query("SELECT * FROM sqlite_schema") == schema
}
