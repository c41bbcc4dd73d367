// The uninstall drops the summary's own tables in the main database, and no others.

import summarytriggers { Summary, generate }

import ./database { Refused, Sqlite, create_orders, install, query, run, run_all, summary_of }
import ./spending { create_plain_orders, spending, spent }

with Sqlite = process("sqlite.py")

fn not_its_own(name: Str) -> Text { "{name} isn't a table that s made, so nothing was dropped" }

// A database's schema, and the rows of all its tables.
fn contents(schema: Str) -> List<Text> {
  tables = query("SELECT name FROM {schema}.sqlite_schema WHERE type = 'table'")
  query("SELECT * FROM {schema}.sqlite_schema")
    + tables.flat_map(name => query("SELECT * FROM {schema}.{name}"))
}

test "a table of mine that stopped the install isn't dropped" {
  create_orders()
  run_all(["CREATE TABLE s (note TEXT)", "INSERT INTO s VALUES ('mine')", "BEGIN"])
  expect install(spending) fails _
  run("ROLLBACK")

  uninstall = generate(spending).uninstall
  expect run_all(uninstall) fails Refused { message: not_its_own("s") }
  expect query("SELECT * FROM s") == ["'mine'"]

  run("DROP TABLE s")
  before = contents("main")
  run_all(uninstall)
  expect contents("main") == before and contents("temp") == []
}

test "a column that I added stops the uninstall, and a table with just its columns doesn't" {
  create_plain_orders()
  statements = install(spending)
  run("ALTER TABLE s ADD COLUMN note")
  expect run_all(statements.uninstall) fails Refused { message: not_its_own("s") }

  run("INSERT INTO orders VALUES (1, 'ann', 900)")
  expect spent(statements.check) == ["'ann' 900"]

  run_all(["ALTER TABLE s DROP COLUMN note"] + statements.uninstall)
  expect query("SELECT name FROM sqlite_schema") == ["'orders'"]

  run("CREATE TABLE s (customer, spent, _rows, _count_cents)")
  run_all(["INSERT INTO s VALUES ('mine', 1, 1, 1)"] + statements.uninstall)
  expect query("SELECT name FROM sqlite_schema") == ["'orders'"]
}

test "what's left of a summary is removed after its source is rebuilt or dropped" {
  create_orders()
  uninstall = install(spending).uninstall
  run_all(["CREATE TABLE rebuilt AS SELECT * FROM orders", "DROP TABLE orders"])
  is_rebuilt = each(true, false)
  if is_rebuilt { run("ALTER TABLE rebuilt RENAME TO orders") }
  run_all(uninstall)
  expect query("SELECT name FROM sqlite_schema")
    == [if is_rebuilt { "'orders'" } else { "'rebuilt'" }]
  if is_rebuilt { expect install(spending) succeeds }
}

// Attaches an archive that has the summary and an order. The main database has only empty orders.
fn attach_archive(summary: Summary) {
  create_orders()
  _ = install(summary)
  run("INSERT INTO orders (customer, cents) VALUES ('ann', 5)")
  Sqlite.archive()
  create_orders()
}

test "an attached archive keeps its summary" {
  attach_archive(spending)
  (main, archive) = (contents("main"), contents("archive"))
  summary = Summary { ..spending, guards_replace: false }
  if each(false, true) { _ = install(summary) }
  run_all(generate(summary).uninstall)
  expect contents("archive") == archive and contents("main") == main
}

// It has a table, an index or a trigger of every sort that the package makes.
fn with_every_helper() -> Summary {
  Summary {
    ..summary_of(["customer"], [:max("cents"), :count_distinct("tag")]),
    name: "s",
    filter: :is_null("status"),
  }
}

test "a table with any of the summary's names is kept, if its columns differ in any way" {
  create_orders()
  uninstall = install(with_every_helper()).uninstall
  names = query("SELECT name FROM sqlite_schema WHERE type = 'table' AND name <> 'orders'")
  name = names[each(0..names.size)].trim_chars("'")
  columns = query("SELECT name FROM pragma_table_info('{name}')")
  definition = each<List<Text>>(
    ["note"],
    columns + ["note"],
    columns + ["note AS (1)"],
    columns[1..] + ["note"],
    if columns.size > 1 { columns.reversed() } else { ["note"] },
    if columns.size > 1 { columns[..1] } else { ["note"] },
    ["{columns[0]} {each("PRIMARY KEY", "NOT NULL", "DEFAULT 0")}"] + columns[1..],
  )

  run("DROP TABLE {name}")
  run("CREATE TABLE {each<Text>(name, name.upper_ascii())} ({definition.join(", ")})")
  before = contents("main")
  expect run_all(uninstall) fails Refused { message: not_its_own(name) }
  expect contents("main") == before
}

test "nothing in an attached database is dropped, whatever the main one has or lacks" {
  attach_archive(with_every_helper())
  run_all(["CREATE TABLE archive.mine (note)", "CREATE TEMP TABLE s__guard (note)"])
  before = [contents("main"), contents("archive"), contents("temp")]
  uninstall = generate(with_every_helper()).uninstall
  if each(false, true) {
    _ = install(Summary { ..with_every_helper(), guards_replace: false })
  }

  // The second time finds nothing left in the main database.
  run_all(uninstall + uninstall)
  expect [contents("main"), contents("archive"), contents("temp")] == before
}

test "an attached table with the summary's name doesn't stop the uninstall" {
  run("CREATE TABLE s (note TEXT)")
  Sqlite.archive()
  expect run_all(generate(spending).uninstall) succeeds
  expect query("SELECT name FROM archive.sqlite_schema") == ["'s'"]
}

test "a summary of a TEMP table is removed" {
  run("CREATE TEMP TABLE orders (id INTEGER PRIMARY KEY, customer, status, cents, tag)")
  before = contents("temp")
  run_all(install(with_every_helper()).uninstall)
  expect contents("temp") == before and contents("main") == []
}
