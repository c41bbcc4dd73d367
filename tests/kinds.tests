// Groups and extremes are the source's values as it stores them, whatever their described kind.

import random
import summarytriggers { Aggregate, Column, Computed, Kind, Source, Statements, Summary }

import ./database {
  Refused, Sqlite, create_orders, install, make_fill_add_differences, query, run, run_all,
  summary_of, totals, with_numbers,
}
import ./tables { pick }

with Sqlite = process("sqlite.py")

// Creates orders with one column, `it`, beside their id.
fn summary_over(declared: Str, kind: Kind, group_by: [Str], aggregates: [Aggregate]) -> Summary {
  run("CREATE TABLE orders (id INTEGER PRIMARY KEY, it {declared})")
  columns = [Column { name: "id", kind: :integer, origin: :row_id }, Column { name: "it", kind }]
  Summary { ..summary_of(group_by, aggregates), source: Source { name: "orders", columns } }
}

// Expects these rows, both before and after a fill.
fn expect_totals(statements: Statements, rows: [Text]) {
  expect totals() == rows and query(statements.check) == []
  run_all(statements.fill)
  expect totals() == rows and query(statements.check) == []
}

test "numbers in a DATETIME column that's described as text stay numbers" {
  statements = install(summary_over("DATETIME", :text, [], [:min("it"), :max("it")]))
  run("INSERT INTO orders (it) VALUES (999999999), (1773014400)")
  expect_totals(statements, ["999999999 1773014400 2"])

  run("INSERT INTO orders (it) VALUES ('2026-03-09 10:00')")
  expect_totals(statements, ["999999999 '2026-03-09 10:00' 3"])
}

test "an integer in a DECIMAL column that's described as a real isn't rounded" {
  check = install(summary_over("DECIMAL", :real, [], [:max("it")])).check
  run("INSERT INTO orders VALUES (1, 0.5), (2, 9007199254740995)")
  expect totals() == ["9007199254740995 2"] and query(check) == []

  run("DELETE FROM orders WHERE id = 2")
  expect totals() == ["0.5 1"] and query(check) == []
}

test "a group is its value as it's stored" {
  (declared, kind, values, groups) = each<(Text, Kind, Text, List<Text>)>(
    ("DATE", :text, "('20260311')", ["20260311 1"]),
    ("", :text, "(2), ('2')", ["'2' 1", "2 1"]),
    ("INTEGER", :real, "(9007199254740993), (9007199254740993)", ["9007199254740993 2"]),
  )

  statements = install(summary_over(declared, kind, ["it"], [:count_rows]))
  run("INSERT INTO orders (it) VALUES {values}")
  expect_totals(statements, groups)
}

// Some type would convert each of these. No two that stay different in a column are equal, unless
// they differ in case, so a group has only one way to be shown.
const odd_values: List<Text> = [
  "NULL", "2", "'2'", "' 2 '", "10", "'10'", "3.0", "0.5", "'0.50'", "'1e3'", "9007199254740993",
  "9007199254740995", "1e19", "'2026-03-11'", "'a'", "'A'", "''", "x'32'",
]

// Each type, and the kinds that the install lets it be described as.
const described_types: List<(Text, List<Kind>)> = [
  ("", [:integer, :real, :text, :text_no_case, :blob]),
  ("DATE", [:integer, :real, :text, :text_no_case, :blob]),
  ("INTEGER", [:integer, :real, :blob]),
  ("REAL", [:integer, :real, :blob]),
  ("TEXT", [:text, :text_no_case, :blob]),
]

// Each of these gives the column's value unchanged.
const stand_ins: List<Computed> = [
  Computed { name: "alias", expression: :column("it") },
  Computed { name: "chosen", expression: :choice(:all_of([]), :column("it"), none) },
]

// Any spelling may stand for text that differs only in case.
fn shown(term: Str, kind: Kind) -> Text {
  if kind == :text_no_case { "iif(typeof({term}) = 'text', lower({term}), {term})" } else { term }
}

// Whether the source would hold text that an INTEGER column turns into a number.
fn is_number_in_text(value: Str) -> Bool {
  run_all(["DELETE FROM probe", "INSERT INTO probe VALUES ({value}, {value})"])
  query("SELECT typeof(it) = 'text' AND typeof(number) <> 'text' FROM probe") == ["1"]
}

test "groups and extremes are what GROUP BY gives, for any type, kind and values" (seed: u64) {
  var rng = random.new(seed)
  (declared, kinds) = pick(edit rng, described_types)
  (kind, name) = (pick(edit rng, kinds), pick(edit rng, ["it", "alias", "chosen"]))
  is_grouped = rng.below(2) == 0
  summary = summary_over(
    "{declared} COLLATE {pick(edit rng, ["BINARY", "NOCASE"])}",
    kind,
    if is_grouped { [name[..]] } else { List<Str>() },
    [:min(name), :max(name), :count_distinct(name), :count_distinct("id")],
  )

  statements = install(Summary { ..summary, computed: stand_ins })
  run("CREATE TABLE probe (it {declared}, number INTEGER)")
  if rng.below(2) == 0 { make_fill_add_differences() }

  it = "it COLLATE {if kind == :text_no_case { "NOCASE" } else { "BINARY" }}"

  // README.md says that a group that's described as an integer shows a whole real as an integer.
  as_integer = "iif(typeof(it) = 'real' AND it = CAST(it AS INTEGER), CAST(it AS INTEGER), it)"
  group = if kind == :integer { as_integer } else { shown("it", kind) }
  (stored_group, expected_group, grouping) = if is_grouped {
    (shown(name, kind), group, it)
  } else {
    ("0", "0", "NULL")
  }

  stored = "SELECT {stored_group}, {shown("t0", kind)}, {shown("t1", kind)}, t2, t3 FROM totals"
  expected = """
    SELECT {expected_group}, {shown("min({it})", kind)}, {shown("max({it})", kind)},
      count(DISTINCT {it}), count(*)
    FROM orders GROUP BY {grouping}
    """

  for _ in 0..20 {
    (id, value) = (rng.below(6), pick(edit rng, odd_values))
    write = "INSERT INTO orders VALUES ({id}, {value}) ON CONFLICT DO UPDATE SET it = excluded.it"
    match rng.below(6) {
      0 => run("DELETE FROM orders WHERE id = {id}")
      1 => run_all(statements.fill)
      else => expect (Sqlite.execute(write) is :refused(_))
        == (is_grouped and kind == :integer and is_number_in_text(value))
    }

    expect query(stored).sorted() == query(expected).sorted()
    expect query(statements.check) == []
  }
}

test "an extreme follows an update that only changes how its value is stored" {
  _ = install(summary_over("", :real, [], [:max("it")]))
  run_all(["INSERT INTO orders VALUES (1, 2)", "UPDATE orders SET it = 2.0"])
  expect totals() == ["2.0 1"]
}

// Adds some groups, and returns the steps to look one up, to join on it, and to add a row to it.
fn steps_among(count: Int, value: Str) -> List<Int> {
  run("{with_numbers(1, count)} INSERT OR IGNORE INTO orders SELECT n, {value} FROM numbers")
  [
    "SELECT t0 FROM totals WHERE it = (SELECT +it FROM wanted)",
    "SELECT t0 FROM wanted LEFT JOIN totals ON totals.it = wanted.it",
    "INSERT INTO orders SELECT -{count}, it FROM wanted",
  ].map(statement => Sqlite.count_steps(statement))
}

test "a group is found by one seek, from a column of the type that its kind suggests" {
  (declared, kind, joined, value) = each<(Text, Kind, Text, Text)>(
    (each("INTEGER", "DECIMAL", ""), :integer, "INTEGER", "n"),
    (each("REAL", "DECIMAL", "INTEGER"), :real, each("REAL", "INTEGER"), "n * 1.0"),
    (each("TEXT", "DATE", ""), :text, "TEXT", "'c' || n"),
    ("TEXT", :text_no_case, "TEXT", "'c' || n"),
    ("BLOB", :blob, "BLOB", "CAST(n AS BLOB)"),
  )

  _ = install(summary_over(declared, kind, ["it"], [:count_rows, :count_distinct("id")]))
  run("CREATE TABLE wanted (it {joined})")
  run("INSERT INTO wanted SELECT {value} FROM (SELECT 7 AS n)")
  _ = steps_among(10, value)
  expect steps_among(20, value) == steps_among(500, value)
}

// Adds orders until there are `count` groups, and has `wanted` hold only the last of them. Returns
// the steps to join on it, with a + and without.
fn steps_to_join_last(count: Int, value: Str, key: Str) -> (Int, Int) {
  run("{with_numbers(1, count)} INSERT OR IGNORE INTO orders SELECT n, {value} FROM numbers")
  run_all(["DELETE FROM wanted", "INSERT INTO wanted SELECT it FROM orders WHERE id = {count}"])
  [with_plus, without] = ["+", ""].map(sign => {
    join = "SELECT t0 FROM wanted LEFT JOIN totals ON totals.{key} = {sign}wanted.it"
    expect query(join) == ["1"]
    Sqlite.count_steps(join)
  }) else panic("there are two")

  (with_plus, without)
}

test "a join from a DATE to a day, or from a REAL to a group with no type, is one seek only by +" {
  (declared, kind, key, joined, value) = each<(Text, Kind, Text, Text, Text)>(
    ("TEXT", :text, "day", "DATE", "date('2026-01-01', n || ' days')"),
    ("", :real, "it", "REAL", "n + 0.5"),
  )

  summary = summary_over(declared, kind, [key], [:count_rows])
  day = Computed { name: "day", expression: :period(:day, :column("it"), 0) }
  check = install(Summary { ..summary, computed: if key == "day" { [day] } else { [] } }).check
  run("CREATE TABLE wanted (it {joined})")
  (among_few, among_many) =
    (steps_to_join_last(20, value, key), steps_to_join_last(2000, value, key))
  expect among_many.0 == among_few.0 and among_many.1 > 2000
  expect query(check) == []
}

test "a year is still text, which a number can look up" {
  computed = [Computed { name: "year", expression: :period(:year, :column("it"), 0) }]
  _ = install(Summary { ..summary_over("DATE", :text, ["year"], [:count_rows]), computed })
  run("INSERT INTO orders (it) VALUES ('2026-03-11')")
  expect query("SELECT * FROM totals WHERE year = 2026") == ["'2026' 1"]
}

const number_as_text =
  "totals can't group by it: it's described as an integer, but holds a number as text"

test "text that an integer group can't keep is refused, if its row passes the filter" {
  summary = summary_over("", :integer, ["it"], [:count_rows])
  statements = install(Summary { ..summary, filter: :compare("id", :greater, :integer(0)) })
  run("INSERT INTO orders VALUES (0, '2'), (1, 2)")
  write = each("INSERT OR IGNORE INTO orders VALUES (2, '2')", "UPDATE orders SET id = id + 5")
  expect Sqlite.execute(write) == :refused(number_as_text)
  expect_totals(statements, ["2 1"])

  run_all(["DROP TRIGGER totals__insert", "INSERT INTO orders VALUES (2, '2')"])
  expect query(statements.check).has("'expected' NULL '{number_as_text}'")
  expect run_all(statements.fill) fails Refused { message: number_as_text }
}

test "a real group can stand anywhere among the others, under any name" {
  group_by = each<List<Str>>(
    ["weight", "email", "customer"],
    ["customer", "items", "id", "weight", "email"],
    ["email", "weight"],
    ["true", "email", "weight"],
  )

  create_orders()
  computed = [Computed { name: "true", expression: :column("weight") }]
  statements = install(Summary { ..summary_of(group_by, [:sum("cents")]), computed })
  expect query("SELECT name FROM pragma_table_info('totals')")
    == (group_by + ["t0", "_rows", "_count_cents"]).map(name => "'{name}'")

  run("INSERT INTO orders (email, weight, cents) VALUES ('a', 2.0, 5)")
  expect query("SELECT weight, t0 FROM totals WHERE email = 'A'") == ["2.0 5"]

  run_all(["DROP TRIGGER totals__insert", "INSERT INTO orders (cents) VALUES (0.5)"])
  expect run_all(statements.fill) fails Refused {
    message: "CHECK constraint failed: totals can't sum a value of cents that isn't an integer",
  }
}

test "a generated column's whole reals stay reals" {
  name = each("it", "alias", "chosen")
  run(
    "CREATE TABLE orders (id INTEGER PRIMARY KEY, it REAL AS (id % 2) {each("VIRTUAL", "STORED")})"
  )
  if each(false, true) { run("CREATE INDEX by_it ON orders (it)") }
  id = Column { name: "id", kind: :integer, origin: :row_id }
  it = Column { name: "it", kind: each<Kind>(:real, :blob), origin: :generated(["id"]) }
  source = Source { name: "orders", columns: [id, it] }
  statements = install(Summary { ..summary_of([name], [:max(name)]), source, computed: stand_ins })
  if each(false, true) { make_fill_add_differences() }
  run("INSERT INTO orders VALUES (1), (3)")
  expect_totals(statements, ["1.0 1.0 2"])
}
