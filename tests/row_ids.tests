// A table that declares no id still has a rowid, which an index can't name.

import summarytriggers { Column, Computed, Condition, Source, Summary }

import ./database {
  Sqlite, install, make_fill_add_differences, query, run, run_all, summary_of, totals, with_numbers,
}
import ./sales { after, integer }

with Sqlite = process("sqlite.py")

fn source_with(row_id: Str) -> Source {
  Source {
    name: "orders",
    columns: [
      Column { name: "c", kind: :text },
      Column { name: row_id, kind: :integer, origin: :row_id },
    ],
  }
}

fn add_orders_by_ann(count: Int) {
  run("{with_numbers(1, count)} INSERT INTO orders (c) SELECT 'ann' FROM numbers")
}

// Returns the steps to delete the first order and the last, and then to add one.
fn steps_among(count: Int, name: Str) -> List<Int> {
  run("CREATE TABLE orders (c TEXT)")
  statements =
    install(Summary { ..summary_of(["c"], [:min(name), :max(name)]), source: source_with(name) })
  add_orders_by_ann(count)
  expect totals() == ["'ann' 1 {count} {count}"]

  var steps = [1, count].map(id => Sqlite.count_steps("DELETE FROM orders WHERE rowid = {id}"))
  expect totals() == ["'ann' 2 {count - 1} {count - 2}"] and query(statements.check) == []

  steps.push(Sqlite.count_steps("INSERT INTO orders VALUES ('ann')"))
  run_all(statements.uninstall + ["DROP TABLE orders"])
  steps
}

test "the smallest and largest rowid cost no more among 10,000 orders than among 100" {
  name = each("rowid", "oid", "_rowid_")
  expect steps_among(10_000, name) == steps_among(100, name)
}

fn values_of(row_id: Str) -> List<Computed> {
  is_ann = Condition.compare("c", :equal, :text("ann"))
  [
    Computed { name: "anns", expression: :choice(is_ann, :column(row_id), none) },
    Computed {
      name: "page",
      expression: :arithmetic(:column(row_id), :divided_by, :constant(:integer(1000))),
    },
    Computed { name: "buyer", expression: :choice(is_ann, :column("c"), none) },
  ]
}

// The steps to add, move and delete the orders at each end.
fn steps_at_the_ends(check: Str) -> Int {
  [
    "INSERT INTO orders (rowid, c) VALUES (999, 'ann'), (-999, 'ann')",
    "UPDATE orders SET oid = 998 WHERE oid = 999",
    "UPDATE orders SET c = 'bo' WHERE oid = 998",
    "DELETE FROM orders WHERE oid = 998",
    "DELETE FROM orders WHERE oid = -999",
  ].sum(write => {
    steps = Sqlite.count_steps(write)
    expect query(check) == []
    steps
  })
}

test "a write's cost is steady wherever the summary uses the rowid, declared or not" {
  (id, declared) = each(("ROWID", ""), ("oid", ", oid INTEGER PRIMARY KEY"))
  group_by = each<List<Str>>([], ["c"], ["buyer"], [id], ["c", "page"])
  name = each(id, "anns", "c")
  filter = each<Condition?>(none, :negated(:is_null("c")), :compare(id, :not_equal, :integer(7)))
  run("CREATE TABLE orders (c TEXT {declared})")
  statements = install(Summary {
    ..summary_of(group_by, [:min(name), :max(name)]),
    source: source_with(id),
    computed: values_of(id),
    filter,
  })

  add_orders_by_ann(2)
  if each(false, true) { run("ANALYZE") }
  [when_small, when_large] = [20, 200].map(count => {
    add_orders_by_ann(count)
    steps_at_the_ends(statements.check)
  }) else panic("there are two")

  expect when_large <= when_small

  // VACUUM would renumber the rows of a table with no index.
  run_all(["DELETE FROM orders WHERE oid = 1", "VACUUM"])
  expect query(statements.check) == []

  // The fill then takes fresh looks too.
  make_fill_add_differences()
  run_all(statements.fill)
  expect query(statements.check) == []

  run_all(statements.uninstall)
  expect query("SELECT name FROM sqlite_schema WHERE name GLOB 'totals*'") == []
}

test "an extreme that a tally finds is right when another trigger changes its row first" {
  run("CREATE TABLE orders (c TEXT)")
  summary = summary_of([], [:min("anns"), :max("anns")])
  check =
    install(Summary { ..summary, source: source_with("rowid"), computed: values_of("rowid") }).check
  run("""
    CREATE TRIGGER meddle AFTER INSERT ON orders WHEN NEW.rowid % 2
    BEGIN UPDATE orders SET c = 'bo' WHERE rowid = NEW.rowid; END
    """)

  add_orders_by_ann(7)
  expect totals() == ["2 6 7"] and query(check) == []

  run("DELETE FROM orders WHERE rowid IN (2, 6)")
  expect totals() == ["4 4 5"] and query(check) == []
}

test "a sum of reals and an extreme can be grouped by a value of an undeclared rowid" {
  run("CREATE TABLE orders (kg REAL)")
  columns = [
    Column { name: "kg", kind: :real },
    Column { name: "rowid", kind: :integer, origin: :row_id },
  ]

  pair = Computed {
    name: "pair",
    expression: :arithmetic(:column("rowid"), :divided_by, integer(2)),
  }

  statements = install(Summary {
    ..summary_of(["pair"], [:sum("kg"), :max("kg")]),
    source: Source { name: "orders", columns },
    computed: [pair],
  })

  expect after("INSERT INTO orders VALUES (0.5), (1.5), (2.25)", statements.check)
    == ["0 0.5 0.5", "1 3.75 2.25"]
  expect after("DELETE FROM orders WHERE rowid = 3", statements.check) == ["0 0.5 0.5", "1 1.5 1.5"]

  before = totals()
  run_all(statements.fill)
  expect totals() == before and query(statements.check) == []
}
