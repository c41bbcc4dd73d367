// The uninstall drops the summary's own tables in the main database, and no others.

import summarytriggers { Summary, generate }

import ./database { Refused, Sqlite, create_orders, install, query, run, run_all, summary_of }

with Sqlite = process("sqlite.py")

fn spending() -> Summary {
  Summary { ..summary_of(["customer"], [:sum("cents")]), name: "s" }
}

fn not_its_own(name: Str) -> Text { "{name} isn't a table that s made, so nothing was dropped" }

// A database's schema, and the rows of all its tables.
fn contents(schema: Str) -> List<Text> {
  tables = query("SELECT name FROM {schema}.sqlite_schema WHERE type = 'table'")
  query("SELECT * FROM {schema}.sqlite_schema")
    + tables.flat_map(name => query("SELECT * FROM {schema}.{name}"))
}

test "a table of mine that stopped the install isn't dropped" {
  create_orders()
  run_all(["CREATE TABLE s (note TEXT)", "INSERT INTO s VALUES ('mine')", "BEGIN"])
  expect install(spending()) fails _
  run("ROLLBACK")

  uninstall = generate(spending()).uninstall
  expect run_all(uninstall) fails Refused { message: not_its_own("s") }
  expect query("SELECT * FROM s") == ["'mine'"]

  run("DROP TABLE s")
  before = contents("main")
  run_all(uninstall)
  expect contents("main") == before and contents("temp") == []
}

test "what's left of a summary is removed after its source is rebuilt or dropped" {
  create_orders()
  uninstall = install(spending()).uninstall
  run_all(["CREATE TABLE rebuilt AS SELECT * FROM orders", "DROP TABLE orders"])
  is_rebuilt = each(true, false)
  if is_rebuilt { run("ALTER TABLE rebuilt RENAME TO orders") }
  run_all(uninstall)
  expect query("SELECT name FROM sqlite_schema")
    == [if is_rebuilt { "'orders'" } else { "'rebuilt'" }]
  if is_rebuilt { expect install(spending()) succeeds }
}

// Attaches an archive that has the summary and an order. The main database has only empty orders.
fn attach_archive(summary: Summary) {
  create_orders()
  _ = install(summary)
  run("INSERT INTO orders (customer, cents) VALUES ('ann', 5)")
  Sqlite.archive()
  create_orders()
}

test "an attached archive keeps its summary" {
  attach_archive(spending())
  (main, archive) = (contents("main"), contents("archive"))
  summary = Summary { ..spending(), guards_replace: false }
  if each(false, true) { _ = install(summary) }
  run_all(generate(summary).uninstall)
  expect contents("archive") == archive and contents("main") == main
}
