import summarytriggers { Aggregate, Column, Source, Summary, generate }

import ./database { Sqlite, create_orders, install, run, summary_of, totals }

with Sqlite = process("sqlite.py")

const lines = Source {
  name: "lines",
  columns: [
    Column { name: "sold_at", kind: :text },
    Column { name: "price", kind: :integer },
    Column { name: "quantity", kind: :integer },
    Column { name: "tax", kind: :integer },
    Column { name: "day", kind: :text, origin: :generated(["sold_at"]) },
    Column { name: "net", kind: :integer, origin: :generated(["price", "quantity"]) },
    Column { name: "gross", kind: :integer, origin: :generated(["net", "tax"]) },
  ],
}

fn update_trigger(source: Source, aggregate: Aggregate) -> Text {
  generate(Summary { ..summary_of([], [aggregate]), source }).create_triggers[2]
}

test "a generated column is watched through all that it's made from" {
  expect update_trigger(lines, :sum("net")).contains(`UPDATE OF "price", "quantity" ON`)
  expect update_trigger(lines, :sum("gross")).contains(`UPDATE OF "tax", "price", "quantity" ON`)
}

test "generated columns can be grouped by and totaled" {
  storage = each("VIRTUAL", "STORED")
  run("""
    CREATE TABLE lines (
      sold_at TEXT, price INTEGER, quantity INTEGER, tax INTEGER,
      day TEXT AS (date(sold_at)) {storage},
      net INTEGER AS (price * quantity) {storage},
      gross INTEGER AS (net + tax) {storage}
    )
    """)

  _ = install(Summary { ..summary_of(["day"], [:sum("gross"), :max("net")]), source: lines })
  run("INSERT INTO lines VALUES ('2027-01-08 09:00', 10, 2, 1), ('2027-01-08 17:00', 5, 1, 0)")
  run("UPDATE lines SET quantity = 3 WHERE price = 10")
  expect totals() == ["'2027-01-08' 36 30 2 2"]

  run("UPDATE lines SET sold_at = '2027-01-09 08:00' WHERE price = 10")
  expect totals() == ["'2027-01-08' 5 5 1 1", "'2027-01-09' 31 30 1 1"]
}

test "a generated column's inputs have to be described" {
  source = Source { ..lines, columns: lines.columns.filter(column => column.name != "price") }
  expect update_trigger(source, :sum("gross")) fails :unknown_column("price")
}

test "the INTEGER PRIMARY KEY is watched under each of its names" {
  create_orders()
  _ = install(summary_of([], [:max("id")]))
  run("INSERT INTO orders (id) VALUES (1)")
  run("UPDATE orders SET {each("id", "ROWID", "oid", "_rowid_")} = 7")
  expect totals() == ["7 1"]
}

test "a column that has taken one of the rowid's names isn't watched for it" {
  columns = [
    Column { name: "id", kind: :integer, origin: :row_id },
    Column { name: "OID", kind: :text },
  ]
  expect update_trigger(Source { name: "things", columns }, :max("id"))
    .contains(`UPDATE OF "id", "rowid", "_rowid_" ON`)
}
