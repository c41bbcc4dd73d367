// Makes up the table that a random history writes to.

import random
import summarytriggers { Column, Computed, Expression, Source }

import ./database { Sqlite, orders, query, run, run_all }

pub fn pick<T: Owned + Copy>(edit rng: random.Rng, choices: [T]) -> T {
  choices[rng.below(choices.size)]
}

const added_columns: List<Column> = [
  Column { name: "parent", kind: :integer },
  Column { name: "amount", kind: :integer, origin: :generated(["cents", "items"]) },
  Column { name: "load", kind: :real, origin: :generated(["weight", "amount"]) },
  Column { name: "label", kind: :text, origin: :generated(["status", "email"]) },
]

const net = Expression.arithmetic(
  :arithmetic(:column("amount"), :minus, :column("id")),
  :divided_by,
  :column("items"),
)

const midnight = Expression.arithmetic(:column("cents"), :times, :constant(:integer(86_400)))

pub const computed_values: List<Computed> = [
  Computed { name: "net", expression: net },
  Computed { name: "ratio", expression: :arithmetic(:column("net"), :times, :column("weight")) },
  Computed {
    name: "paid",
    expression: :choice(
      :compare("status", :equal, :text("paid")),
      :column("items"),
      :constant(:integer(0)),
    ),
  },
  Computed {
    name: "contact",
    expression: :choice(
      :compare("net", :less, :integer(1)),
      :column("email"),
      :constant(:text("b")),
    ),
  },
  Computed {
    name: "buyer",
    expression: :choice(:compare("email", :equal, :text("a")), :column("customer"), none),
  },
  Computed { name: "week", expression: :period(:week, midnight, -60) },
]

// The same values in plain SQL. 1970-01-01 is a Thursday. Adding 0.0 turns -0.0 into the 0.0 that
// it equals, as storing it in any table does.
const computed_sql = """
  (amount - id) / items AS net,
  (amount - id) / items * weight + 0.0 AS ratio,
  iif(status COLLATE BINARY = 'paid', items, 0) AS paid,
  iif((amount - id) / items < 1, email, 'b') COLLATE NOCASE AS contact,
  iif(lower(email) = 'a', customer, NULL) COLLATE BINARY AS buyer,
  CASE cents WHEN -3 THEN '1969-12-22' WHEN 0 THEN '1969-12-29' WHEN 3 THEN '1969-12-29'
    WHEN 7 THEN '1970-01-05' END AS week
  """

// What follows CREATE UNIQUE INDEX … ON orders, and the columns that it reads.
const unique_indexes: List<(Text, List<Text>)> = [
  ("(cents, tag)", ["cents", "tag"]),
  ("(label)", ["label"]),
  ("(load)", ["load"]),
  ("(lower(customer), items)", ["customer", "items"]),
  ("(email) WHERE status = 'open'", ["email", "status"]),
]

// Creates the orders with a parent, three generated columns, and any collation for their text. The
// view `described` has the same rows, with the collations that the description gives them, and
// the computed values.
pub fn create_any_orders(edit rng: random.Rng, has_constraints: Bool) -> Source {
  collations = List.filled_by(3, _ => pick(edit rng, ["BINARY", "NOCASE"]))
  storages = List.filled_by(3, _ => pick(edit rng, ["VIRTUAL", "STORED"]))
  foreign_keys = if has_constraints {
    any_foreign_key(edit rng, "customer", "customers")
      + any_foreign_key(edit rng, "parent", "orders")
  } else {
    ""
  }

  run("CREATE TABLE customers (name TEXT PRIMARY KEY)")
  run("""
    CREATE TABLE orders (
      id INTEGER PRIMARY KEY, customer TEXT COLLATE {collations[0]},
      email TEXT COLLATE {collations[1]}, status TEXT COLLATE {collations[2]},
      cents INTEGER, items INTEGER NOT NULL, weight REAL, tag BLOB, parent INTEGER,
      amount INTEGER AS (cents * items) {storages[0]},
      load REAL AS (weight * amount) {storages[1]},
      label TEXT AS (status || email) {storages[2]}
      {foreign_keys}
    )
    """)

  run("""
    CREATE VIEW described AS
    SELECT id, customer COLLATE BINARY AS customer, email COLLATE NOCASE AS email,
      status COLLATE BINARY AS status, cents, items, weight, tag, parent, amount, load, label,
      {computed_sql}
    FROM orders
    """)

  unique = if has_constraints { create_any_unique_indexes(edit rng) } else { [] }
  columns = (orders.columns + added_columns).map(column => Column {
    ..column,
    is_unique: unique.has(column.name),
  })

  spy_on_misreports()

  // This is never committed, so the foreign keys take their actions but refuse nothing.
  run_all(["PRAGMA foreign_keys = ON", "BEGIN"])
  Source { name: "orders", columns }
}

fn any_foreign_key(edit rng: random.Rng, column: Str, parent: Str) -> Text {
  if rng.below(4) == 0 { return "" }
  actions = List.filled_by(2, _ => pick(edit rng, ["CASCADE", "SET NULL"]))
  """
    , FOREIGN KEY ({column}) REFERENCES {parent}
    ON UPDATE {actions[0]} ON DELETE {actions[1]} DEFERRABLE INITIALLY DEFERRED
    """
}

// Returns the columns that they read.
fn create_any_unique_indexes(edit rng: random.Rng) -> List<Text> {
  var names = List<Text>()
  for at, (definition, reads) in unique_indexes {
    if rng.below(3) > 0 { continue }
    run("CREATE UNIQUE INDEX unique_{at} ON orders {definition}")
    names.extend(reads)
  }

  names
}

// Returns the ON DELETE action of the orders' foreign key to themselves, if they have one.
pub fn action_on_parent() -> Text? {
  query("SELECT on_delete FROM pragma_foreign_key_list('orders') WHERE [table] = 'orders'").first()
}

// SQLite misreports a row that takes its parent's id, if deleting the parent has just changed that
// row (see spoiling.tests). This notes each such row in the table `misreported`.
fn spy_on_misreports() {
  run("CREATE TABLE misreported (id INTEGER)")
  if action_on_parent() != "'SET NULL'" { return }
  run("""
    CREATE TRIGGER spy AFTER UPDATE ON orders WHEN NEW.id = OLD.parent AND NEW.id <> OLD.id
    BEGIN INSERT INTO misreported VALUES (NEW.id); END
    """)
}
