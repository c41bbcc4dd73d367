// The install compares the description with the table, as far as the table's schema can tell.

import summarytriggers { Aggregate, Column, Source, Summary, generate }

import ./database { Refused, Sqlite, install, query, run, run_all, summary_of, totals }

with Sqlite = process("sqlite.py")

fn summary_with(columns: [Column], group_by: [Str], aggregates: [Aggregate]) -> Summary {
  id = Column { name: "id", kind: :integer, origin: :row_id }
  Summary {
    ..summary_of(group_by, aggregates),
    source: Source { name: "orders", columns: [id] + columns },
  }
}

fn schema() -> List<Text> {
  query("SELECT * FROM sqlite_schema UNION ALL SELECT * FROM sqlite_temp_schema")
}

// Returns why the install failed, if it did. Either way it's rolled back, and has to leave no
// trace.
fn refusal_of(summary: Summary) -> Text? {
  before = schema()
  statements = generate(summary).install()
  var message: Text? = none
  run("BEGIN")
  run_all(statements) catch Refused(refusal) { message = refusal.message }
  run("ROLLBACK")
  expect schema() == before
  message
}

test "a generated column has to be described as generated" {
  run("""
    CREATE TABLE orders (
      id INTEGER PRIMARY KEY, customer TEXT, price INTEGER, quantity INTEGER,
      cents INTEGER AS (price * quantity) {each("VIRTUAL", "STORED")}
    )
    """)

  others = [
    Column { name: "customer", kind: :text },
    Column { name: "price", kind: :integer },
    Column { name: "quantity", kind: :integer },
  ]

  plain = Column { name: "cents", kind: :integer }
  expect refusal_of(summary_with(others + [plain], ["customer"], [:sum("cents")]))
    == "orders.cents is generated, but isn't described as generated"

  generated = Column { ..plain, origin: :generated(["price", "quantity"]) }
  _ = install(summary_with(others + [generated], ["customer"], [:sum("cents")]))
  run("INSERT INTO orders (customer, price, quantity) VALUES ('Ann', 100, 2)")
  run("UPDATE orders SET quantity = 5")
  expect totals() == ["'Ann' 500 1 1"]
}

test "a plain column can't be described as generated" {
  run("CREATE TABLE orders (id INTEGER PRIMARY KEY, cents INTEGER)")
  cents = Column { name: "cents", kind: :integer, origin: :generated(["id"]) }
  expect refusal_of(summary_with([cents], [], [:sum("cents")]))
    == "orders.cents isn't generated, but is described as generated"
}

test "text can't be described as a number, nor a number as text" {
  run("CREATE TABLE orders (id INTEGER PRIMARY KEY, zip VARCHAR(10), cents BIGINT)")
  name = each("zip", "ZIP")
  zip = Column { name, kind: :text }
  cents = Column { name: "cents", kind: :integer }
  expect refusal_of(summary_with([Column { ..zip, kind: :integer }, cents], [name], []))
    == "orders.{name} is declared as text, but is described as a number"
  expect refusal_of(summary_with([zip, Column { ..cents, kind: :text }], [], [:max("cents")]))
    == "orders.cents is declared as a number, but is described as text"

  _ = install(summary_with([zip, cents], [name], [:max("cents")]))
  run("INSERT INTO orders (zip, cents) VALUES ('02134', 1), ('2134', 2)")
  expect totals() == ["'02134' 1 1", "'2134' 2 1"]
}

test "a kind is trusted where the type doesn't settle it, and no other trigger is needed" {
  run(
    "CREATE TABLE orders (id INTEGER PRIMARY KEY, day DATE, paid BOOLEAN, total DECIMAL(10,2), tag)"
  )
  run("CREATE TRIGGER audit AFTER UPDATE ON orders BEGIN SELECT missing_function(); END")
  columns = [
    Column { name: "day", kind: :text },
    Column { name: "paid", kind: :integer },
    Column { name: "total", kind: :real },
    Column { name: "tag", kind: :text },
  ]

  _ = install(summary_with(columns, ["day", "tag"], [:sum("paid"), :sum("total")]))
  run("INSERT INTO orders VALUES (1, '2027-01-09', 1, 2.5, 'gift')")
  expect totals() == ["'2027-01-09' 'gift' 1 2.5 1 1"]
}
