import random
import summarytriggers { Column, Expression, Period, Source, Summary, generate }

import ./database { Sqlite, install, query, run }
import ./model { period_of }
import ./sales { after, create_sales, integer, real, summary_with, text }

with Sqlite = process("sqlite.py")

// Groups by all four periods. Its fresh looks put them in an index, which refuses to read the
// clock.
fn by_periods(of: Expression, offset: Int) -> Summary {
  values = Period.all.map(period => ("{period.name}", Expression.period(period, of, offset)))
  summary_with(values, ["day", "week", "month", "year"], [:max("id")])
}

// Returns the periods of a value that's written to a column of `orders`.
fn periods_of(column: Str, value: Str, check: Str) -> Text {
  write = "REPLACE INTO orders (id, price, quantity, {column}) VALUES (1, 1, 1, {value})"
  [group] = after(write, check) else panic("one row is one group")
  group.trim_suffix(" 1")
}

fn install_and_read(column: Str, value: Str, offset: Int) -> Text {
  create_sales()
  run("PRAGMA trusted_schema = OFF")
  periods_of(column, value, install(by_periods(:column(column), offset)).check)
}

const no_periods = "NULL NULL NULL NULL"

test "text and seconds give the same periods, at any offset" {
  (column, value) = each(("placed", "'2027-01-01 03:00:00'"), ("seconds", "1798772400"))
  (offset, periods) = each(
    (0, "'2027-01-01' '2026-12-28' '2027-01' '2027'"),
    (-300, "'2026-12-31' '2026-12-28' '2026-12' '2026'"),
  )

  expect install_and_read(column, value, offset) == periods
}

test "a date alone isn't shifted, a zone is heeded, and a fraction of a second is dropped" {
  (value, offset, day, week) = each(
    ("'2027-01-01'", -300, "2027-01-01", "2026-12-28"),
    ("'2027-01-01 '", -300, "2027-01-01", "2026-12-28"),
    ("'2027-01-01T00:00'", -1, "2026-12-31", "2026-12-28"),
    ("'2027-01-03'", 0, "2027-01-03", "2026-12-28"),
    ("'2027-01-03T23:30:00-02:00'", 0, "2027-01-04", "2027-01-04"),
    ("'2027-01-03T23:30:00-02:00'", -120, "2027-01-03", "2026-12-28"),
    ("'2027-01-03 23:59:59.999999'", 0, "2027-01-03", "2026-12-28"),
    ("'2027-01-03 23:59:59.9999+01:00'", 60, "2027-01-03", "2026-12-28"),
    ("'2027-01-03 24:00'", 0, "2027-01-04", "2027-01-04"),
    ("'2024-02-29'", 0, "2024-02-29", "2024-02-26"),
    ("-1", 0, "1969-12-31", "1969-12-29"),
  )

  column = if value.starts_with("'") { "placed" } else { "seconds" }
  expect install_and_read(column, value, offset) == "'{day}' '{week}' '{day[..7]}' '{day[..4]}'"
}

test "what isn't a time gives NULL, and the write succeeds" {
  value = each(
    "NULL",
    "''",
    "'now'",
    "'NOW'",
    "'12:30'",
    "'2461000.5'",
    "1798772400.5",
    "'2026-02-30'",
    "'2026-02-29 10:00'",
    "'0300-02-29'",
    "'2026-13-01'",
    "'2026-03-00'",
    "'2026-3-11'",
    "'2026-03'",
    "' 2026-03-11'",
    "'2026-03-11 25:00'",
    "'2026-03-11 noon'",
    "'2026-03-11 10:00 localtime'",
    "'-2026-03-11'",
    "'10000-01-01'",
    "CAST('2026-03-11' AS BLOB)",
    "x''",
    "'now' || char(0)",
    "9223372036854775807",
    "-9223372036854775808",
  )

  expect install_and_read(each("placed", "seconds"), value, each(0, 840)) == no_periods
}

test "the period of the constant 'now' doesn't read the clock" {
  create_sales()
  check = install(by_periods(text("now"), 0)).check
  expect periods_of("placed", "NULL", check) == no_periods
}

test "a time is read by what's stored, whichever kind its column is described as" {
  run("CREATE TABLE orders (id INTEGER PRIMARY KEY, price, quantity, placed DATETIME)")
  columns = [
    Column { name: "id", kind: :integer, origin: :row_id },
    Column { name: "placed", kind: each(:integer, :text) },
  ]

  summary = Summary {
    ..by_periods(:column("placed"), 0),
    source: Source { name: "orders", columns },
  }

  expect periods_of("placed", each("1798772400", "'2027-01-01'"), install(summary).check)
    == "'2027-01-01' '2026-12-28' '2027-01' '2027'"
}

test "a DATE column stores '20260311' as a number, which is a day in 1970" {
  run("CREATE TABLE orders (id INTEGER PRIMARY KEY, placed DATE, price, quantity)")
  check = install(by_periods(:column("placed"), 0)).check
  expect periods_of("placed", "'20260311'", check) == "'1970-08-23' '1970-08-17' '1970-08' '1970'"
}

test "a period can be of any value that gives a time, even another period" {
  (time, day) = each<(Expression, Text)>(
    (:arithmetic(:column("seconds"), :divided_by, integer(1000)), "2027-01-01"),
    (:period(:week, :choice(:is_null("placed"), integer(1798772400), none), 0), "2026-12-28"),
    (:period(:week, :period(:day, integer(1798772400), 840), -840), "2026-12-28"),
  )

  create_sales()
  check = install(by_periods(time, 0)).check
  expect periods_of("seconds", "1798772400000", check)
    == "'{day}' '2026-12-28' '{day[..7]}' '{day[..4]}'"
}

fn expected_periods(seconds: Int, offset: Int) -> Text {
  periods = Period.all.map(period => period_of(period, :integer(seconds), offset))
  periods.map(period => period.map(start => "'{start}'") else "NULL").join(" ")
}

fn clock(minutes: Int) -> Text { "{(minutes / 60).zero_pad(2)}:{(minutes % 60).zero_pad(2)}" }

// 0000-01-01, 0000-01-03, 0300-03-01, 1900-03-01, 1970-01-01, 2000-03-01 and 10000-01-01.
const turning_points: List<Int> = [
  -62_167_219_200, -62_167_046_400, -52_695_014_400, -2_203_891_200, 0, 951_868_800,
  253_402_300_800,
]

test "each period agrees with a calendar, at the ends of the range and between them" (seed: u64) {
  var rng = random.new(seed)
  offset = [0, -840, 840, rng.below(1681) - 840][rng.below(4)]
  var times = List<(Text, Text)>()
  for point in turning_points + [rng.below(315_569_520_000) + turning_points[0]] {
    seconds = point + [0, -offset * 60, rng.below(400_000) - 200_000][rng.below(3)] - rng.below(2)
    expected = expected_periods(seconds, offset)
    times.push(("{seconds}", expected))

    zone = rng.below(2) * (rng.below(1681) - 840)
    local = seconds + zone * 60
    date = period_of(:day, :integer(local), 0) else continue
    of_day = local.floor_mod(86_400)
    suffix = "{if zone < 0 { "-" } else { "+" }}{clock(zone.abs())}"
    times.push(("'{date}T{clock(of_day / 60)}:{(of_day % 60).zero_pad(2)}.9996{suffix}'", expected))
    times.push(("'{date}'", expected_periods(local, 0)))
  }

  create_sales()
  summary = by_periods(:column("seconds"), offset)
  check = install(Summary { ..summary, group_by: ["id"] + summary.group_by, totals: [] }).check
  run(
    "INSERT INTO orders (price, quantity, seconds) VALUES {times.map(time => "(1, 1, {time.0})").join(", ")}"
  )
  expect query("SELECT day, week, month, year FROM totals ORDER BY id") == times.map(time => time.1)
  expect query(check) == []
}

test "a period is of an integer or text, at an offset of 840 minutes at most" {
  time = each<Expression>(:arithmetic(:column("price"), :times, real(0.5)), :constant(:blob([])))
  expect generate(by_periods(time, 0)) fails :cannot_compute("day", :not_a_time)

  offset = each(900, 841, -841, Int.min_value())
  expect generate(by_periods(:column("placed"), offset)) fails :cannot_compute(
    "day",
    :offset_out_of_range,
  )
}
