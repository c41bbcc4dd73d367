// The install compares the description with the table, as far as the table's schema can tell.

import summarytriggers {
  Aggregate, Column, Computed, Condition, Kind, Origin, Source, Summary, Value, generate,
}

import ./database { Refused, Sqlite, count_where, install, query, run, run_all, summary_of, totals }

with Sqlite = process("sqlite.py")

const row_id = Column { name: "id", kind: :integer, origin: :row_id }

fn summary_of_columns(columns: [Column], group_by: [Str], aggregates: [Aggregate]) -> Summary {
  Summary {
    ..summary_of(group_by, aggregates),
    source: Source { name: "orders", columns: [row_id] + columns },
  }
}

fn schema() -> List<Text> {
  query("SELECT * FROM sqlite_schema UNION ALL SELECT * FROM sqlite_temp_schema")
}

// Returns why the install failed, if it did. Either way it's rolled back, and has to leave no
// trace.
fn refusal_of(summary: Summary) -> Text? {
  before = schema()
  statements = generate(summary).install()
  var message: Text? = none
  run("BEGIN")
  run_all(statements) catch Refused(refusal) { message = refusal.message }
  run("ROLLBACK")
  expect schema() == before
  message
}

test "a generated column has to be described as generated" {
  run("""
    CREATE TABLE orders (
      id INTEGER PRIMARY KEY, customer TEXT, price INTEGER, quantity INTEGER,
      cents INTEGER AS (price * quantity) {each("VIRTUAL", "STORED")}
    )
    """)

  others = [
    Column { name: "customer", kind: :text },
    Column { name: "price", kind: :integer },
    Column { name: "quantity", kind: :integer },
  ]

  plain = Column { name: "cents", kind: :integer }
  expect refusal_of(summary_of_columns(others + [plain], ["customer"], [:sum("cents")]))
    == "orders.cents is generated, but isn't described as generated"

  generated = Column { ..plain, origin: :generated(["price", "quantity"]) }
  _ = install(summary_of_columns(others + [generated], ["customer"], [:sum("cents")]))
  run("INSERT INTO orders (customer, price, quantity) VALUES ('Ann', 100, 2)")
  run("UPDATE orders SET quantity = 5")
  expect totals() == ["'Ann' 500 1 1"]
}

test "a plain column can't be described as generated" {
  run("CREATE TABLE orders (id INTEGER PRIMARY KEY, cents INTEGER)")
  cents = Column { name: "cents", kind: :integer, origin: :generated(["id"]) }
  expect refusal_of(summary_of_columns([cents], [], [:sum("cents")]))
    == "orders.cents isn't generated, but is described as generated"
}

test "text can't be described as a number, nor a number as text" {
  run("CREATE TABLE orders (id INTEGER PRIMARY KEY, zip VARCHAR(10), cents BIGINT)")
  name = each("zip", "ZIP")
  zip = Column { name, kind: :text }
  cents = Column { name: "cents", kind: :integer }
  expect refusal_of(summary_of_columns([Column { ..zip, kind: :integer }, cents], [name], []))
    == "orders.{name} is declared as text, but is described as a number"
  expect refusal_of(summary_of_columns([zip, Column { ..cents, kind: :text }], [], [:max("cents")]))
    == "orders.cents is declared as a number, but is described as text"

  _ = install(summary_of_columns([zip, cents], [name], [:max("cents")]))
  run("INSERT INTO orders (zip, cents) VALUES ('02134', 1), ('2134', 2)")
  expect totals() == ["'02134' 1 1", "'2134' 2 1"]
}

test "a kind is trusted where the type doesn't settle it, and no other trigger is needed" {
  run(
    "CREATE TABLE orders (id INTEGER PRIMARY KEY, day DATE, paid BOOLEAN, total DECIMAL(10,2), tag)"
  )
  run("CREATE TRIGGER audit AFTER UPDATE ON orders BEGIN SELECT missing_function(); END")
  columns = [
    Column { name: "day", kind: :text },
    Column { name: "paid", kind: :integer },
    Column { name: "total", kind: :real },
    Column { name: "tag", kind: :text },
  ]

  _ = install(summary_of_columns(columns, ["day", "tag"], [:sum("paid"), :sum("total")]))
  run("INSERT INTO orders VALUES (1, '2027-01-09', 1, 2.5, 'gift')")
  expect totals() == ["'2027-01-09' 'gift' 1 2.5 1 1"]
}

// In twos, these try each of SQLite's rules for affinity against each other one.
const type_words: List<Text> = [
  "", "BIGINT", "point", "VarChar", "CLOB", "text", "BLOB", "REAL", "float", "DOUBLE", "DATE",
  "DECIMAL", "BOOLEAN", "ANY", "STRING",
]

test "a kind is refused exactly if SQLite's affinity for the column rules it out" {
  declared = "{type_words[each(0..type_words.size)]} {type_words[each(0..type_words.size)]}"
  run("PRAGMA case_sensitive_like = ON")
  run("CREATE TABLE orders (id INTEGER PRIMARY KEY, tag {declared})")

  // A table that's made from a query names each column's affinity as its type.
  run("CREATE TABLE copied AS SELECT tag FROM orders")
  ruled_out: List<Kind> = match query("SELECT type FROM pragma_table_info('copied')")[0] {
    "'TEXT'" => [:integer, :real]
    "'INT'" | "'REAL'" => [:text, :text_no_case]
    else => []
  }

  for kind in Kind.all {
    refusal = refusal_of(summary_of_columns([Column { name: "tag", kind }], ["tag"], []))
    expect (refusal is not none) == ruled_out.has(kind)
  }
}

const shipping: List<Column> = [
  Column { name: "region", kind: :text },
  Column { name: "status", kind: :text },
  Column { name: "grams", kind: :integer },
  Column { name: "kilos", kind: :real, origin: :generated(["grams"]) },
  Column { name: "fee", kind: :real, origin: :generated(["kilos"]) },
  Column { name: "code", kind: :text, is_unique: true },
]

// Each summary, and the columns that it depends on.
fn summaries_of(columns: [Column]) -> List<(Summary, List<Text>)> {
  count = summary_of_columns(columns, [], [:count_rows])
  [
    (count, []),
    (summary_of_columns(columns, ["region"], [:count("code")]), ["region", "code"]),
    (
      summary_of_columns(columns, [], [:min("status"), :max("kilos")]),
      ["status", "kilos", "grams"],
    ),
    (summary_of_columns(columns, ["fee"], []), ["fee", "kilos", "grams"]),
    (Summary { ..count, filter: :negated(:is_null("status")) }, ["status"]),
  ]
}

test "a mistake is refused exactly if the summary depends on its column, however indirectly" {
  storage = each("VIRTUAL", "STORED")
  run("""
    CREATE TABLE orders (
      id INTEGER PRIMARY KEY, region TEXT, status TEXT, grams INTEGER,
      kilos REAL AS (grams / 1000.0) {storage}, fee REAL GENERATED ALWAYS AS (kilos * 2) {storage},
      code TEXT UNIQUE
    )
    """)

  at = each(0..shipping.size)
  right = shipping[at]
  var columns = copy shipping
  columns[at] = each(
    Column { ..right, kind: if right.kind == :text { :real } else { :text } },
    Column { ..right, origin: if right.origin == :plain { Origin.generated([]) } else { :plain } },
  )

  for (summary, _) in summaries_of(shipping) { expect refusal_of(summary) is none }
  for (summary, depended_on) in summaries_of(columns) {
    blamed = refusal_of(summary).map(message => "{message.cut(' ').0}")
    expect blamed == if depended_on.has(right.name) { some("orders.{right.name}") } else { none }
  }
}

test "a mistake is refused whatever the names are, and whatever the connection's settings" {
  name = each("true", "name", "type", "hidden", "100%s", `x'); DROP TABLE y; --`, `a"b`)
  run(each("PRAGMA trusted_schema = OFF", "PRAGMA ignore_check_constraints = ON"))
  run("CREATE TABLE [{name}] ([{name}] TEXT)")
  (kind, refusal) = each<(Kind, Text?)>(
    (:integer, "{name}.{name} is declared as text, but is described as a number"),
    (:text, none),
  )

  source = Source { name, columns: [Column { name, kind }] }
  expect refusal_of(Summary { ..summary_of([name], []), source }) == refusal
}

test "a refused install can be corrected and run again, even with no rollback" {
  run("CREATE TABLE orders (id INTEGER PRIMARY KEY, zip TEXT)")
  expect install(summary_of_columns([Column { name: "zip", kind: :integer }], ["zip"], [])) fails _
  expect install(summary_of_columns([Column { name: "zip", kind: :text }], ["zip"], [])) succeeds
}

const zips = Source { name: "orders", columns: [row_id, Column { name: "zip", kind: :text }] }
const dates = Source { name: "orders", columns: [row_id, Column { name: "placed", kind: :text }] }

fn stored_as_number(name: Str) -> Text {
  "orders.{name} is compared with text that it would store as a number"
}

test "a zip code can't be looked for in a column that would store it as a number" {
  filter = each<Condition>(
    :compare("zip", :equal, :text("90210")),
    :is_one_of("zip", [:text("N1"), :text("90210")]),
  )

  declared = each("STRING", "TEXT", "")
  run("CREATE TABLE orders (id INTEGER PRIMARY KEY, zip {declared})")
  if declared == "STRING" {
    expect refusal_of(count_where(filter, zips)) == stored_as_number("zip")
    return
  }

  check = install(count_where(filter, zips)).check
  run("INSERT INTO orders (zip) VALUES ('90210')")
  expect totals() == ["1"] and query(check) == []
}

test "a DATE column can be compared with a date, but not with a year" {
  run("CREATE TABLE orders (id INTEGER PRIMARY KEY, placed DATE)")
  expect refusal_of(count_where(:compare("placed", :at_least, :text("2026")), dates))
    == stored_as_number("placed")

  check = install(count_where(:compare("placed", :at_least, :text("2026-01-01")), dates)).check
  run("INSERT INTO orders (placed) VALUES ('2025-12-31'), ('2026-03-11')")
  expect totals() == ["1"] and query(check) == []
}

test "text is refused in a condition exactly if the column would store it as a number" {
  (declared, options) = each<(Text, Text)>(
    (type_words[each(0..type_words.size)], ""),
    ("DATE BLOB", ""),
    (each("any", "TEXT"), "STRICT"),
  )

  run("CREATE TABLE orders (id INTEGER PRIMARY KEY, zip {declared}) {options}")
  run("PRAGMA trusted_schema = OFF")

  // It may be refused for being described as text at all.
  if refusal_of(count_where(:is_null("zip"), zips)) is not none { return }
  texts =
    "7|-7|+7|007| 7 |7.|.5|1e3|1e999|99999999999999999999|0x10|7a|7 7|1e|-|.||2026-03|Inf|it's"
  for text in texts.split('|') {
    stored =
      query("REPLACE INTO orders VALUES (1, '{text.replace("'", "''")}') RETURNING typeof(zip)")
    expect refusal_of(count_where(:compare("zip", :less, :text(text)), zips))
      == if stored == ["'text'"] { none } else { some(stored_as_number("zip")) }
  }
}

const is_7 = Condition.compare("zip", :equal, :text("7"))

const zip_values: List<Computed> = [
  Computed { name: "alias", expression: :column("zip") },
  Computed { name: "either", expression: :choice(:all_of([]), :column("note"), :column("alias")) },
  Computed { name: "seven", expression: :choice(:all_of([]), :constant(:text("7")), none) },
  Computed { name: "year", expression: :period(:year, :column("zip"), 0) },
  Computed { name: "month", expression: :period(:month, :column("zip"), 0) },
  Computed { name: "flag", expression: :choice(is_7, :column("id"), none) },
  Computed { name: "late", expression: :choice(:all_of([]), :column("id"), :column("flag")) },
  Computed { name: "sum", expression: :arithmetic(:column("id"), :plus, :column("late")) },
  Computed { name: "day", expression: :period(:day, :column("sum"), 0) },
  Computed { name: "dated", expression: :choice(:is_null("day"), :column("id"), none) },
]

test "text that would be stored as a number is refused in any used condition, under any name" {
  (filter, is_refused) = each<(Condition, Bool)>(
    (:negated(:any_of([:is_null("note"), :all_of([is_7])])), true),
    (:is_one_of("zip", List.filled_by(3000, n => Value.text("a{n}")) + [Value.text("7")]), true),
    (:compare("alias", :equal, :text("7")), true),
    (:is_one_of("either", [:text("7")]), true),
    (:compare_columns("zip", :equal, "seven"), true),
    (:compare_columns("seven", :equal, "either"), true),
    (:compare_columns("zip", :equal, "year"), true),
    (:is_null(each("flag", "late", "sum", "day", "dated")), true),
    (:all_of([:compare("note", :equal, :text("7")), :is_null("zip")]), false),
    (:compare("year", :equal, :text("2026")), false),
    (:compare_columns("zip", :equal, each("note", "month")), false),
  )

  run("CREATE TABLE orders (id INTEGER PRIMARY KEY, zip STRING, note TEXT)")
  columns = [Column { name: "zip", kind: :text }, Column { name: "note", kind: :text }]
  used = Computed { name: "used", expression: :choice(filter, :column("id"), none) }
  summary_using = each<Summary>(
    Summary { ..summary_of_columns(columns, [], []), filter },
    summary_of_columns(columns, ["used"], []),
    summary_of_columns(columns, [], [:count("used")]),
  )

  expect refusal_of(Summary { ..summary_using, computed: zip_values + [used] })
    == if is_refused { some(stored_as_number("zip")) } else { none }
}
