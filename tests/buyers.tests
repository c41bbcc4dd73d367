// Counts of different values, such as the buyers on each day.

import summarytriggers { Aggregate, Column, Computed, Decision, Kind, Source, Summary, generate }

import ./database { Refused, Sqlite, install, query, run, run_all, summary_of, totals }
import ./sales { after, status_is }

with Sqlite = process("sqlite.py")

fn create_buyer_orders(collation: Str = "BINARY") {
  run("""
    CREATE TABLE orders (
      id INTEGER PRIMARY KEY, status TEXT, placed TEXT, buyer TEXT COLLATE {collation}, kg REAL
    )
    """)
}

fn daily_buyers(buyer_kind: Kind = :text) -> Summary {
  columns = [
    Column { name: "id", kind: :integer, origin: :row_id },
    Column { name: "status", kind: :text },
    Column { name: "placed", kind: :text },
    Column { name: "buyer", kind: buyer_kind },
    Column { name: "kg", kind: :real },
  ]

  Summary {
    ..summary_of(["day"], [:count_rows, :count_distinct("buyer")]),
    source: Source { name: "orders", columns },
    computed: [Computed { name: "day", expression: :period(:day, :column("placed"), 0) }],
  }
}

fn order(buyer: Str, day: Str = "2026-03-08") -> Text {
  "INSERT INTO orders (placed, buyer) VALUES ('{day}', {buyer})"
}

fn four_orders() -> List<Text> {
  [order("'ann'"), order("'ann'"), order("'bo'"), order("'ann'", "2026-03-09")]
}

const second_day = "'2026-03-09' 1 1"

// Returns the check.
fn start_with_four_orders() -> Text {
  create_buyer_orders()
  check = install(daily_buyers()).check
  for write in four_orders() { _ = after(write, check) }
  expect totals() == ["'2026-03-08' 3 2", second_day]
  check
}

test "a buyer counts until their last order of the day goes" {
  check = start_with_four_orders()
  expect after("DELETE FROM orders WHERE id = 1", check) == ["'2026-03-08' 2 2", second_day]
  expect after("DELETE FROM orders WHERE id = 2", check) == ["'2026-03-08' 1 1", second_day]
  expect after("DELETE FROM orders WHERE id = 3", check) == [second_day]
  expect query("SELECT * FROM totals__tally_buyer") == ["'2026-03-09' 'ann' 1"]
}

test "an order can change its buyer or its day" {
  check = start_with_four_orders()
  expect after("UPDATE orders SET buyer = 'ann' WHERE id = 3", check)
    == ["'2026-03-08' 3 1", second_day]
  expect after("UPDATE orders SET buyer = 'cy' WHERE id = 1", check)
    == ["'2026-03-08' 3 2", second_day]
  expect after("UPDATE orders SET placed = '2026-03-09' WHERE id = 1", check)
    == ["'2026-03-08' 2 1", "'2026-03-09' 2 2"]
}

test "NULL isn't a value, and empty text is" {
  create_buyer_orders()
  check = install(daily_buyers()).check
  expect after(order("NULL"), check) == ["'2026-03-08' 1 0"]
  expect after(order("''"), check) == ["'2026-03-08' 2 1"]
  expect after("UPDATE orders SET buyer = NULL WHERE id = 2", check) == ["'2026-03-08' 2 0"]
}

test "the described kind decides whether case matters, and not the table's collation" {
  (kind, buyers) = each((Kind.text, 4), (Kind.text_no_case, 3))
  create_buyer_orders(each("BINARY", "NOCASE"))
  statements = install(daily_buyers(kind))
  for buyer in ["'ann'", "'Ann'", "'é'", "'É'"] { _ = after(order(buyer), statements.check) }
  expect totals() == ["'2026-03-08' 4 {buyers}"]

  run_all(statements.fill)
  expect totals() == ["'2026-03-08' 4 {buyers}"]
  expect after("DELETE FROM orders WHERE id = 1", statements.check) == ["'2026-03-08' 3 3"]
}

test "several columns and computed values can be counted, in the rows that pass the filter" {
  create_buyer_orders()
  counts = summary_of([], [:count_distinct("buyer"), :count_distinct("day"), :count_distinct("kg")])
  summary = Summary {
    ..daily_buyers(),
    filter: status_is("paid"),
    group_by: [],
    totals: counts.totals,
  }

  check = install(summary).check
  for values in [
    "'paid', '2026-03-08 09:00', 'ann', 2",
    "'paid', '2026-03-08 17:00', 'bo', 2.0",
    "'open', '2026-03-09', 'cy', 0.5",
  ] {
    _ = after("INSERT INTO orders VALUES (NULL, {values})", check)
  }

  expect query("SELECT t0, t1, t2 FROM totals") == ["2 1 1"]
  expect after("UPDATE orders SET status = 'paid' WHERE id = 3", check) == ["3 2 2"]
}

test "the fill, the check and the uninstall cover the buyers" {
  create_buyer_orders()
  run_all(four_orders())
  schema = query("SELECT * FROM sqlite_schema")
  statements = install(daily_buyers())
  expect totals() == ["'2026-03-08' 3 2", second_day]
  expect statements.create_triggers[2].contains(`UPDATE OF "placed", "buyer" ON`)

  run("UPDATE totals SET t1 = 7 WHERE day = '2026-03-08'")
  expect query(statements.check).sorted()
    == ["'expected' '2026-03-08' 3 2", "'stored' '2026-03-08' 3 7"]

  run_all(statements.fill)
  expect totals() == ["'2026-03-08' 3 2", second_day]
  expect after("DELETE FROM orders WHERE id = 3", statements.check)
    == ["'2026-03-08' 2 1", second_day]

  run_all(statements.uninstall)
  expect query("SELECT * FROM sqlite_schema UNION ALL SELECT * FROM sqlite_temp_schema") == schema
}

test "a count of an unknown column's different values is refused" {
  misspelled = summary_of([], [:count_distinct("byer")]).totals
  expect generate(Summary { ..daily_buyers(), totals: misspelled }) fails :unknown_column("byer")
}

test "the install checks the counted column" {
  create_buyer_orders()
  expect install(daily_buyers(:integer)) fails Refused {
    message: "orders.buyer is declared as text, but is described as a number",
  }
}

test "the buyers are adjusted by differences, and add no hidden count" {
  expect generate(daily_buyers()).decisions == [
    Decision { column: "t0", is_hidden: false, takes_fresh_looks: false },
    Decision { column: "t1", is_hidden: false, takes_fresh_looks: false },
  ]
}

test "the check finds a wrong tally while the totals are still right, and the fill mends it" {
  check = start_with_four_orders()
  run(
    each(
      "UPDATE totals__tally_buyer SET row_count = 3 - row_count WHERE key_0 = '2026-03-08'",
      "UPDATE totals__tally_buyer SET value = 'BO' WHERE value = 'bo'",
      "DELETE FROM totals__tally_buyer WHERE value = 'bo'",
      "INSERT INTO totals__tally_buyer VALUES ('2026-03-08', 'cy', -1)",
    )
  )

  expect query(check) == ["'expected' '2026-03-08' NULL 'totals has a wrong tally of buyer'"]

  run_all(generate(daily_buyers()).fill)
  expect after("DELETE FROM orders WHERE id = 3", check) == ["'2026-03-08' 2 1", second_day]
}

test "the check can cover more tallies than one UNION ALL holds" {
  names = List.filled_by(520, n => "c{n}")
  source = Source { name: "orders", columns: names.map(name => Column { name, kind: :integer }) }
  run("CREATE TABLE orders ({names.join(", ")})")
  summary = summary_of([], names.map(name => Aggregate.count_distinct(name)))
  check = install(Summary { ..summary, source }).check
  run("INSERT INTO orders (c0, c519) VALUES (1, 1), (1, 2)")
  expect query("SELECT t0, t1, t519 FROM totals") == ["1 0 2"] and query(check) == []

  run("DELETE FROM totals__tally_c519")
  expect query(check).size == 1
}

// SQLite fires the newest trigger first, so the summary hears of the first order last.
test "a buyer counts once when another trigger writes their orders before the summary hears" {
  (action, expected) = each(
    ("INSERT INTO orders (placed, buyer) VALUES (NEW.placed, NEW.buyer)", "'2026-03-08' 2 1"),
    ("UPDATE orders SET buyer = 'bo'", "'2026-03-08' 1 1"),
    ("UPDATE orders SET buyer = NULL", "'2026-03-08' 1 0"),
    ("UPDATE orders SET placed = '2026-03-09'", second_day),
  )

  create_buyer_orders()
  check = install(daily_buyers()).check
  run("CREATE TRIGGER meddle AFTER INSERT ON orders WHEN NEW.id = 1 BEGIN {action}; END")
  expect after(order("'ann'"), check) == [expected]
  expect after("DELETE FROM orders", check) == []
}

test "the fill mends a lost tally while a trigger on the summary writes to the source" {
  check = start_with_four_orders()
  run("DELETE FROM totals__tally_buyer")
  (event, row) = each(("INSERT", "NEW"), ("DELETE", "OLD"))
  run("""
    CREATE TRIGGER write_back AFTER {event} ON totals WHEN {row}.day = '2026-03-08'
    BEGIN {order("'ann'", "2026-03-09")}; {order("'bo'", "2026-03-09")}; END
    """)

  run_all(generate(daily_buyers()).fill)
  expect totals() == ["'2026-03-08' 3 2", "'2026-03-09' 3 2"] and query(check) == []
}

// The two large numbers are the same once they're made reals, and the two small ones as text.
test "values are told apart as they're stored, whichever kind they're described as" {
  kind = each(Kind.all)
  values = """
    2 2.0 '2' x'32' 9007199254740992 9007199254740993 0.3 0.30000000000000004 0 -0.0 '' x'' 'a' 'A'
    """

  run("CREATE TABLE orders (id INTEGER PRIMARY KEY, placed, buyer COLLATE NOCASE)")
  statements = install(daily_buyers(kind))
  for value in values.words() { _ = after(order(value), statements.check) }
  expected = ["'2026-03-08' 14 {if kind == :text_no_case { 11 } else { 12 }}"]
  expect totals() == expected

  run_all(statements.fill)
  expect totals() == expected
  for id in 1..=14 {
    _ = after("DELETE FROM orders WHERE id = {id}", statements.check)
  }

  expect totals() == []
}

test "a refused write leaves no buyer behind, whatever it says to do on a conflict" {
  create_buyer_orders()
  summary = summary_of([], [:count_distinct("buyer"), :sum("id")])
  check = install(Summary { ..daily_buyers(), totals: summary.totals }).check
  run_all(["BEGIN", order("'ann'")])
  insert = """
    INSERT {each("", "OR IGNORE", "OR FAIL", "OR REPLACE")} INTO orders (id, placed, buyer)
    VALUES ({Int.max_value()}, '2026-03-08', 'bo')
    """

  expect Sqlite.execute(insert) == :refused("integer overflow in totals.t1")
  expect after(order("'bo'"), check) == ["'2026-03-08' 2 3"]
}
