// Makes up the table that a random history writes to.

import random
import summarytriggers { Column, Source }

import ./database { Sqlite, orders, run }

pub fn pick<T: Owned + Copy>(edit rng: random.Rng, choices: [T]) -> T {
  choices[rng.below(choices.size)]
}

const generated: List<Column> = [
  Column { name: "amount", kind: :integer, origin: :generated(["cents", "items"]) },
  Column { name: "load", kind: :real, origin: :generated(["weight", "amount"]) },
  Column { name: "label", kind: :text, origin: :generated(["status", "email"]) },
]

// What follows CREATE UNIQUE INDEX … ON orders, and the columns that it reads.
const unique_indexes: List<(Text, List<Text>)> = [
  ("(cents, tag)", ["cents", "tag"]),
  ("(label)", ["label"]),
  ("(load)", ["load"]),
  ("(lower(customer), items)", ["customer", "items"]),
  ("(email) WHERE status = 'open'", ["email", "status"]),
]

// Creates the orders with three generated columns, and with any collation for their text. The view
// `described` has the same rows, with the collations that the description gives them.
pub fn create_any_orders(edit rng: random.Rng, has_constraints: Bool) -> Source {
  collations = List.filled_by(3, _ => pick(edit rng, ["BINARY", "NOCASE"]))
  storages = List.filled_by(3, _ => pick(edit rng, ["VIRTUAL", "STORED"]))
  run("""
    CREATE TABLE orders (
      id INTEGER PRIMARY KEY, customer TEXT COLLATE {collations[0]},
      email TEXT COLLATE {collations[1]}, status TEXT COLLATE {collations[2]},
      cents INTEGER, items INTEGER NOT NULL, weight REAL, tag BLOB,
      amount INTEGER AS (cents * items) {storages[0]},
      load REAL AS (weight * amount) {storages[1]},
      label TEXT AS (status || email) {storages[2]}
    )
    """)

  run("""
    CREATE VIEW described AS
    SELECT id, customer COLLATE BINARY AS customer, email COLLATE NOCASE AS email,
      status COLLATE BINARY AS status, cents, items, weight, tag, amount, load, label
    FROM orders
    """)

  unique = if has_constraints { create_any_unique_indexes(edit rng) } else { [] }
  columns = (orders.columns + generated).map(column => Column {
    ..column,
    is_unique: unique.has(column.name),
  })

  Source { name: "orders", columns }
}

// Returns the columns that they read.
fn create_any_unique_indexes(edit rng: random.Rng) -> List<Text> {
  var names = List<Text>()
  for at, (definition, reads) in unique_indexes {
    if rng.below(3) > 0 { continue }
    run("CREATE UNIQUE INDEX unique_{at} ON orders {definition}")
    names.extend(reads)
  }

  names
}
