// What a write costs, in the steps of SQLite's virtual machine.

import summarytriggers { Aggregate, Condition, Expression, Summary, Total, Value }

import ./database {
  Sqlite, add_orders, create_orders, install, make_fill_add_differences, query, run, run_all,
  summary_of, with_numbers,
}
import ./sales { create_sales, daily_sales, daily_values, integer, status_is, summary_with }

with Sqlite = process("sqlite.py")

const filters: List<Condition?> = [
  none,
  :compare("status", :equal, :text("paid")),
  :all_of([:is_one_of("status", [:text("paid"), :text("sent")]), :negated(:is_null("cents"))]),
  :any_of([:compare("status", :equal, :text("paid")), :compare_columns("cents", :less, "items")]),
]

// The steps that it takes to add the largest paid order, move it to another group and delete it.
fn steps_for_an_extreme() -> Int {
  [
    "INSERT INTO orders (id, email, status, cents) VALUES (0, 'ANN', 'paid', 9000000)",
    "UPDATE orders SET email = NULL WHERE id = 0",
    "DELETE FROM orders WHERE id = 0",
  ]
    .map(statement => Sqlite.count_steps(statement))
    .sum()
}

test "a write costs no more in a large table than in a small one" {
  aggregates: List<Aggregate> = [
    :sum("cents"),
    :min("cents"),
    :max("cents"),
    :max("id"),
    :max("tag"),
  ]
  summary = if each(true, false) {
    summary_of(["email"], aggregates)
  } else {
    summary_of([], aggregates)
  }

  create_orders()
  check = install(Summary { ..summary, filter: filters[each(0..4)] }).check
  add_orders(1, 30)
  when_small = steps_for_an_extreme()
  add_orders(31, 10_000)
  expect steps_for_an_extreme() <= when_small
  expect query(check) == []
}

// Each of these orders has a customer and an email of its own.
fn add_groups(from: Int, to: Int) {
  run("""
    {with_numbers(from, to)}
    INSERT INTO orders (id, customer, email, status, cents, weight)
    SELECT n, 'c' || n, 'e' || n, 'paid', n, n FROM numbers
    """)
}

test "a write costs no more among many groups than among a few" {
  aggregates: List<Aggregate> = [:sum("cents"), :max("cents"), :sum("weight")]

  // With "status" first, an index on just the first grouping column would be no help.
  summary = if each(true, false) {
    summary_of(["email"], aggregates)
  } else {
    summary_of(["status", "customer", "email"], aggregates)
  }

  create_orders()
  check = install(summary).check
  add_groups(1, 30)
  when_few = steps_for_an_extreme()
  add_groups(31, 2000)
  expect query("SELECT count(*) FROM totals") == ["2000"]
  expect steps_for_an_extreme() <= when_few
  expect query(check) == []
}

// Returns the steps of an insert, a move between groups and a delete, among 20,000 customers.
fn steps_after_a_load(first_orders: Str, is_analyzed: Bool) -> List<Int> {
  create_orders()
  uninstall = install(summary_of(["customer"], [:count_rows, :max("cents")])).uninstall
  run("INSERT INTO orders (id, customer, cents) VALUES {first_orders}")
  if is_analyzed { run("ANALYZE") }
  add_groups(3, 20_002)
  steps = [
    "INSERT INTO orders (id, customer, cents) VALUES (0, 'Cy', 5)",
    "UPDATE orders SET customer = 'c9999' WHERE id = 0",
    "DELETE FROM orders WHERE id = 0",
  ].map(statement => Sqlite.count_steps(statement))

  run_all(uninstall + ["DROP TABLE orders"])
  steps
}

test "a write costs no more for an ANALYZE that saw one or two customers" {
  first_orders = each("(1, 'Ann', 900), (2, 'Bo', 400)", "(1, 'Ann', 900)")
  plain = steps_after_a_load(first_orders, is_analyzed: false)
  expect steps_after_a_load(first_orders, is_analyzed: true) == plain
}

// SQLite may take any of these for as good as the package's own.
const rival_indexes: List<Text> = [
  "CREATE INDEX by_cents ON orders (cents)",
  "CREATE INDEX by_email ON orders (email, cents)",
  "CREATE INDEX by_status ON orders (status)",
  "CREATE INDEX by_count ON totals (t0)",
]

fn statistics() -> List<Text> { query("SELECT * FROM sqlite_stat1") }

// Runs ANALYZE while the table is tiny, and then adds both groups and rows to it.
fn expect_steady_cost(summary: Summary) {
  create_orders()
  statements = install(summary)
  if each(false, true) { run_all(rival_indexes) }
  early_rows = each(0, 1, 2, 3, 30)
  if early_rows > 0 {
    if each(false, true) { add_groups(1, early_rows) } else { add_orders(1, early_rows) }
  }

  run("ANALYZE")
  analyzed = statistics()
  [when_small, when_large] = [(31, 50), (71, 200)].map(((from, to)) => {
    add_orders(from, to)
    add_groups(to + 1, to + 1 + to - from)
    steps_for_an_extreme()
  }) else panic("there are two")

  expect when_large <= when_small
  expect query(statements.check) == [] and statistics() == analyzed
}

test "a write's cost doesn't grow, whatever ANALYZE saw and whatever other indexes there are" {
  group_by = each<List<Str>>([], ["email"], ["status", "email"])
  summary = summary_of(group_by, [:sum("cents"), :max("cents"), :min("id"), :max("tag")])
  expect_steady_cost(Summary { ..summary, filter: filters[each(0, 1)] })
}

test "a sum of reals costs no more as other groups grow, whatever ANALYZE saw" {
  expect_steady_cost(summary_of(["email"], [:sum("cents"), :sum("weight")]))
}

// Each order has an id of its own, so that tally grows with the rows.
test "counts of different values cost no more as rows are added, whatever ANALYZE saw" {
  group_by = each<List<Str>>([], ["email"], ["status", "email"])
  counts = ["cents", "id", "email", "tag"].map(name => Aggregate.count_distinct(name))
  expect_steady_cost(Summary { ..summary_of(group_by, counts), filter: filters[each(0, 1)] })
}

test "a write's cost doesn't grow when the summary's columns have taken the rowid's names" {
  names = ["ROWID", "oid", "_rowid_"].first_items(each(1, 2, 3))
  totals = names.map(name => Total { name, aggregate: :max("cents") })
    + [Total { name: "t0", aggregate: :count("tag") }]
  expect_steady_cost(Summary { ..summary_of(["status", "email"], []), totals })
}

test "the fill and the check take no longer for an early ANALYZE" {
  create_orders()
  run_all(["CREATE INDEX by_cents ON orders (cents)", "CREATE INDEX by_weight ON orders (weight)"])
  add_groups(1, each(1, 2))
  run("ANALYZE")
  add_groups(3, 300)
  statements = install(summary_of(["email"], [:max("cents"), :sum("weight")]))
  if each(false, true) { make_fill_add_differences() }
  recount = statements.fill + [statements.check]

  // A statement takes a few more steps the first time that it's run.
  run_all(recount)
  when_stale = recount.sum(statement => Sqlite.count_steps(statement))
  run("ANALYZE")
  expect when_stale <= recount.sum(statement => Sqlite.count_steps(statement))
}

// An index is no help to a query that compares by another collation.
test "a fresh look is one seek, whichever collation the table gives its text" {
  collation = each("BINARY", "NOCASE")
  (key, looked_at) = each(("customer", "email"), ("email", "customer"))
  run("""
    CREATE TABLE orders (
      id INTEGER PRIMARY KEY, customer TEXT COLLATE {collation}, email TEXT COLLATE {collation},
      status TEXT, cents INTEGER, weight REAL
    )
    """)

  check = install(summary_of([key], [:max(looked_at)])).check
  steps = [(1, 30), (31, 1000)].map(ids => {
    // Half of the orders are in one group, and the rest have a group each.
    add_groups(ids.0, ids.1)
    run("UPDATE orders SET {key} = 'a' WHERE id % 2")
    run("INSERT INTO orders (id, {key}, {looked_at}) VALUES (0, 'a', 'z')")
    Sqlite.count_steps("DELETE FROM orders WHERE id = 0")
  })

  expect steps[1] <= steps[0]
  expect query(check) == []
}

// Adds some orders, and returns the steps that it takes to delete the largest.
fn steps_to_delete_largest(count: Int) -> Int {
  run("{with_numbers(1, count)} INSERT INTO orders (cents) SELECT n FROM numbers")
  run("INSERT INTO orders (id, cents) VALUES (0, 9000000)")
  Sqlite.count_steps("DELETE FROM orders WHERE id = 0")
}

fn expect_one_seek(filter: Condition) {
  check = install(Summary { ..summary_of([], [:max("cents")]), filter }).check
  when_small = steps_to_delete_largest(10)
  expect steps_to_delete_largest(200) <= when_small
  expect query(check) == []
}

test "a fresh look is one seek when the filter allows a NULL that the table doesn't" {
  run(
    "CREATE TABLE orders (id INTEGER PRIMARY KEY, cents INTEGER, status TEXT NOT NULL DEFAULT 'a')"
  )
  expect_one_seek(:any_of([:is_null("status"), :compare("status", :equal, :text("a"))]))
}

// SQLite only uses the index if it still recognizes the filter after simplifying it.
test "a fresh look is one seek, whatever the filter tests and wherever it does" {
  (name, definition, value) = each(
    ("items", "INTEGER DEFAULT 1", Value.integer(1)),
    ("weight", "REAL DEFAULT 0.5", Value.real(0.5)),
    ("status", "TEXT DEFAULT 'a'", Value.text("a")),
    ("email", "TEXT DEFAULT 'a'", Value.text("A")),
    ("tag", "BLOB DEFAULT x'00'", Value.blob([0])),
  )

  terms: List<Condition> = [
    :is_null(name),
    :compare(name, :equal, value),
    :compare(name, :less, value),
    :compare_columns(name, :equal, name),
    :is_one_of(name, []),
    :is_one_of(name, [value]),
    :is_one_of(name, [value, value, value]),
    :all_of([]),
    :any_of([]),
  ]

  term = terms[each(0..terms.size)]
  passes = Condition.compare("cents", :greater, :integer(0))
  placed: List<Condition> = [
    term,
    :negated(term),
    :any_of([term, passes]),
    :any_of([:negated(term), passes]),
    :any_of([passes, :all_of([term, passes])]),
    :any_of(List.filled(9, term) + [passes]),
    :all_of(List.filled(9, term) + [passes]),
  ]

  constraint = each("", "NOT NULL")
  run(
    "CREATE TABLE orders (id INTEGER PRIMARY KEY, cents INTEGER, {name} {definition} {constraint})"
  )
  expect_one_seek(placed[each(0..placed.size)])
}

test "a sum of real numbers reads only its own group" {
  create_orders()
  _ = install(summary_of(["email"], [:sum("weight")]))
  run("INSERT INTO orders (id, email, weight) VALUES (0, 'bo', 1.0)")
  add_orders(1, 30)
  run("UPDATE orders SET weight = 0.5 WHERE id > 0")
  when_small = Sqlite.count_steps("UPDATE orders SET weight = 2.0 WHERE id = 0")
  add_orders(31, 1000)
  run("UPDATE orders SET weight = 0.5 WHERE id > 0")
  expect Sqlite.count_steps("UPDATE orders SET weight = 3.0 WHERE id = 0") <= when_small
}

// Returns the steps to delete the busy day's largest order, and to move another to a new day.
fn steps_with_busy_day(count: Int, summary: Summary) -> List<Int> {
  create_sales()
  statements = install(summary)
  run_all(["INSERT INTO orders VALUES (0, 'paid', '2026-03-08', 0, 1, 1, 'a')", "ANALYZE"])
  for placed in ["'2026-03-08 12:00'", "date('2026-03-08', n || ' days')"] {
    run("""
      {with_numbers(1, count)}
      INSERT INTO orders (status, placed, price, quantity, note) SELECT 'paid', {placed}, n, 2, 'a' FROM numbers
      """)
  }

  steps = [
    "DELETE FROM orders WHERE id = {count}",
    "UPDATE orders SET placed = '2020-01-01' WHERE id = {count - 1}",
  ].map(statement => Sqlite.count_steps(statement))

  expect query(statements.check) == []
  run_all(statements.uninstall + ["DROP TABLE orders"])
  steps
}

test "daily sales cost no more for a busy day, or for many days" {
  summary = daily_sales(daily_values())
  expect steps_with_busy_day(20_000, summary) == steps_with_busy_day(20, summary)
}

test "a count of different values costs the same, whether each has one order or thousands" {
  counts = ["cents", "day", "note"].map(name => Aggregate.count_distinct(name))
  summary = summary_with(daily_values(), ["day"], counts)
  expect steps_with_busy_day(5000, summary) == steps_with_busy_day(20, summary)
}

// SQLite would simplify the first three to constants, and give the last its condition's collation.
test "a fresh look is one seek, whatever a computed group or extreme is made of" {
  odd = each<Expression>(
    integer(2),
    :choice(:is_one_of("status", []), integer(1), integer(2)),
    :choice(:all_of([:any_of([]), status_is("paid")]), integer(1), integer(2)),
    :column("quantity"),
    :choice(:compare("note", :equal, :text("A")), :column("quantity"), none),
  )

  values = daily_values() + [("odd", odd)]
  summary = summary_with(values, ["odd", "day"], [:max("cents"), :max("odd")])
  expect steps_with_busy_day(200, summary) == steps_with_busy_day(20, summary)
}
