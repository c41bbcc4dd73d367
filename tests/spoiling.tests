// The writes that README.md lists under "What can spoil a summary", and the harmless ones that look
// like them.

import summarytriggers { Column, Source, Statements, Summary }

import ./database {
  Refused, Sqlite, create_orders, install, query, run, run_all, summary_of, totals,
}
import ./spending { create_plain_orders, spending, spent }

with Sqlite = process("sqlite.py")

// Sums `cents` by `items`, which here names another order. The other trigger is created either
// before or after the summary's, since that decides which of them SQLite fires first.
fn install_with(trigger: Str?, is_older: Bool = false) -> Statements {
  run("PRAGMA foreign_keys = ON")
  run("""
    CREATE TABLE orders (
      id INTEGER PRIMARY KEY, items INTEGER REFERENCES orders ON DELETE SET NULL,
      cents INTEGER, status TEXT UNIQUE
    )
    """)

  run("INSERT INTO orders VALUES (1, NULL, 7, 'a'), (2, 1, 5, 'b')")
  others = if trigger is some(sql) { ["CREATE TRIGGER other {sql}"] } else { List<Text>() }
  if is_older { run_all(others) }
  statements = install(summary_of(["items"], [:sum("cents")]))
  if not is_older { run_all(others) }
  statements
}

fn from_scratch() -> List<Text> {
  query("SELECT items, sum(cents), count(*), count(cents) FROM orders GROUP BY items").sorted()
}

// Expects the check to report these rows, and the fill to mend them.
fn expect_found(statements: Statements, differences: [Text]) {
  expect query(statements.check).sorted() == differences
  run_all(statements.fill)
  expect totals() == from_scratch()
  expect query(statements.check) == []
}

const clear_cents = "UPDATE orders SET cents = 0 WHERE id = OLD.id AND cents <> 0"
const clear_second_order = "UPDATE orders SET cents = 0 WHERE id = 2 AND cents <> 0"

test "the check finds a row that a BEFORE DELETE trigger changed" {
  statements = install_with("BEFORE DELETE ON orders BEGIN {clear_cents}; END", each(false, true))
  run("DELETE FROM orders WHERE id = 2")
  expect_found(statements, ["'stored' 1 -5 0 0"])
}

test "the check finds a row that a BEFORE UPDATE trigger changed" {
  trigger = "BEFORE UPDATE OF items ON orders BEGIN {clear_cents}; END"
  statements = install_with(trigger, each(false, true))
  run("UPDATE orders SET items = 2 WHERE id = 2")
  expect_found(statements, ["'stored' 1 -5 0 0"])
}

test "the check finds a row that was changed by the deletion of the row whose id it took" {
  statements = install_with(none)
  run("UPDATE OR REPLACE orders SET id = 1, cents = 6 WHERE id = 2")
  expect_found(statements, ["'expected' 1 6 1 1", "'stored' 1 1 0 0", "'stored' NULL 5 1 1"])
}

test "the check finds a row whose triggers were cut short" {
  (policy, action) = each(
    ("", "SELECT RAISE(IGNORE)"),
    ("", "SELECT RAISE(FAIL, 'no')"),
    ("OR FAIL", "UPDATE orders SET status = 'a' WHERE id = NEW.id"),
  )

  statements = install_with("AFTER INSERT ON orders BEGIN {action}; END")
  _ = Sqlite.execute("INSERT {policy} INTO orders VALUES (3, 2, 9, 'c')")
  expect_found(statements, ["'expected' 2 9 1 1"])
}

test "the check finds a row whose triggers were cut short by a BEFORE trigger on the summary" {
  statements = install_with("BEFORE INSERT ON totals BEGIN SELECT RAISE(FAIL, 'no'); END")
  expect Sqlite.execute("INSERT INTO orders VALUES (3, 2, 9, 'c')") == :refused("no")

  run("DROP TRIGGER other")
  expect_found(statements, ["'expected' 2 9 1 1"])
}

test "a row that got in unheard and can't be summed is only corrected after an uninstall" {
  create_plain_orders()
  statements = install(spending)
  run_all([
    "INSERT INTO orders VALUES (1, 'ann', 900)",
    "CREATE TRIGGER skip AFTER INSERT ON orders BEGIN SELECT RAISE(IGNORE); END",
    "INSERT INTO orders VALUES (2, 'bo', 12.5)",
    "DROP TRIGGER skip",
  ])

  correction = "UPDATE orders SET cents = 1250 WHERE id = 2"
  message = "s can't sum a value of cents that isn't an integer"
  expect Sqlite.execute(correction) == :refused(message)
  expect Sqlite.execute("DELETE FROM orders WHERE id = 2") == :refused(message)
  expect run_all(statements.fill) fails Refused { message: "CHECK constraint failed: {message}" }

  run_all(statements.uninstall + [correction] + statements.install())
  expect spent(statements.check) == ["'ann' 900", "'bo' 1250"]
}

// The order is taken from Ann twice, and stays with Bo. Both of them still have others.
test "the check finds a misreported row that has only spoiled a tally so far" {
  create_orders()
  statements = install(summary_of([], [:count_distinct("customer")]))
  run("INSERT INTO orders (id, customer) VALUES (1, 'ann'), (2, 'ann'), (3, 'ann'), (4, 'bo')")
  run("""
    CREATE TRIGGER other BEFORE DELETE ON orders WHEN OLD.id = 1
    BEGIN UPDATE orders SET customer = 'bo' WHERE id = 1; END
    """)

  run("DELETE FROM orders WHERE id = 1")
  expect totals() == ["2 3"]
  expect query(statements.check) == ["'expected' NULL 'totals has a wrong tally of customer'"]

  run_all(statements.fill + ["DELETE FROM orders WHERE id = 4"])
  expect totals() == ["1 2"] and query(statements.check) == []
}

// The group's new sum has already been worked out, and overwrites the nested update's.
test "the check finds a row that a BEFORE trigger on the summary changed" {
  statements = install_with("BEFORE UPDATE ON totals BEGIN {clear_second_order}; END")
  run("INSERT INTO orders VALUES (3, 1, 9, 'c')")
  expect_found(statements, ["'expected' 1 9 2 2", "'stored' 1 14 2 2"])
}

// These are the first two misreports again, with a trigger on the summary as the last link.
test "the check finds a row that was changed by way of the summary, just before its own write" {
  (trigger, write) = each<(Text?, Text)>(
    (none, "UPDATE OR REPLACE orders SET id = 3 WHERE id = 2"),
    (
      "BEFORE DELETE ON orders WHEN OLD.id = 2 BEGIN DELETE FROM orders WHERE id = 3; END",
      "DELETE FROM orders WHERE id = 2",
    ),
  )

  statements = install_with(trigger)
  run("INSERT INTO orders VALUES (3, 3, 9, 'c')")
  run("CREATE TRIGGER write_back AFTER DELETE ON totals BEGIN {clear_second_order}; END")
  run(write)
  expect query(statements.check) != []

  run_all(statements.fill)
  expect totals() == from_scratch()
}

// Without the pragma, SQLite doesn't start the update trigger while it's already running.
test "the check finds a row that a trigger on the summary changed, without the pragma" {
  create_orders()
  statements = install(Summary { ..summary_of(["items"], [:sum("cents")]), guards_replace: false })
  run("INSERT INTO orders (id, items, cents) VALUES (1, 1, 5), (2, 2, 5)")
  run("""
    CREATE TRIGGER roll_up AFTER UPDATE ON totals WHEN NEW.items = 1
    BEGIN UPDATE orders SET cents = NEW.t0 WHERE id = 2; END
    """)

  run("UPDATE orders SET cents = 6 WHERE id = 1")
  expect_found(statements, ["'expected' 2 6 1 1", "'stored' 2 5 1 1"])
}

test "the check finds a generated column that was described without one of its inputs" {
  run("CREATE TABLE orders (items INTEGER, cents INTEGER AS (items * 100))")
  cents = Column { name: "cents", kind: :integer, origin: :generated([]) }
  source = Source { name: "orders", columns: [cents] }
  check = install(Summary { ..summary_of([], [:sum("cents")]), source }).check
  run("INSERT INTO orders VALUES (1)")
  run("UPDATE orders SET items = 2")
  expect query(check).sorted() == ["'expected' 200 1 1", "'stored' 100 1 1"]
}

test "a BEFORE trigger may skip its row, change another, or change a column that isn't read" {
  action = each(
    "SELECT RAISE(IGNORE)",
    "UPDATE orders SET status = 'touched' WHERE id = OLD.id",
    "UPDATE orders SET cents = 0 WHERE id = 1",
  )

  (event, write) =
    each(("DELETE", "DELETE FROM orders"), ("UPDATE OF items", "UPDATE orders SET items = 2"))
  _ = install_with(
    "BEFORE {event} ON orders WHEN OLD.id = 2 BEGIN {action}; END",
    each(false, true),
  )
  run("{write} WHERE id = 2")
  expect totals() == from_scratch()
}

test "an AFTER trigger can make the change that a BEFORE trigger can't" {
  _ = install_with("AFTER UPDATE OF items ON orders BEGIN {clear_cents}; END", each(false, true))
  run("UPDATE orders SET items = 2 WHERE id = 2")
  expect totals() == ["2 0 1 1", "NULL 7 1 1"]
}
