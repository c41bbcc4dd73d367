// A column is compared as its kind says, whichever collation the source table gives it.

import summarytriggers { Summary }

import ./database { Sqlite, install, query, run, summary_of, totals }

with Sqlite = process("sqlite.py")

// Installs the summary and adds the rows, in both orders, so that they're added up once by the fill
// and once by the triggers. `customer` is described as :text, and `email` as :text_no_case.
fn summarize(summary: Summary, rows: Str) {
  collation = each("BINARY", "NOCASE", "RTRIM")
  is_filled = each(false, true)
  run("CREATE TABLE orders (customer TEXT COLLATE {collation}, email TEXT COLLATE {collation})")
  if is_filled { run("INSERT INTO orders VALUES {rows}") }
  check = install(summary).check
  if not is_filled { run("INSERT INTO orders VALUES {rows}") }
  expect query(check) == []
}

test "a text column is grouped byte by byte" {
  summarize(summary_of(["customer"], [:max("email")]), "('ann', 'a'), ('ANN', 'b'), ('ann ', 'c')")
  expect totals() == ["'ANN' 'b' 1", "'ann ' 'c' 1", "'ann' 'a' 1"]

  run("UPDATE orders SET customer = 'ann' WHERE email = 'b'")
  expect totals() == ["'ann ' 'c' 1", "'ann' 'b' 2"]
}

test "a text_no_case column is grouped without regard to case" {
  summarize(summary_of(["email"], [:max("customer")]), "('c', 'ann'), ('b', 'ANN'), ('a', 'ann ')")
  expect query("SELECT lower(email), t0, _rows FROM totals ORDER BY 1")
    == ["'ann' 'c' 2", "'ann ' 'a' 1"]
}

test "each kind of text has its own smallest and largest value" {
  summarize(
    summary_of([], [:min("customer"), :max("customer"), :min("email"), :max("email")]),
    "('b', 'b'), ('C', 'C'), ('a', 'a'), ('D', 'D')",
  )

  expect totals() == ["'C' 'b' 'a' 'D' 4"]

  run("DELETE FROM orders WHERE customer IN ('b', 'D')")
  expect totals() == ["'C' 'a' 'a' 'C' 2"]
}

test "a filter compares each kind of text in its own way" {
  summarize(
    Summary {
      ..summary_of([], [:count_rows]),
      filter: :all_of([
        :compare("customer", :equal, :text("a")),
        :is_one_of("email", [:text("a")]),
      ]),
    },
    "('a', 'a'), ('a', 'A'), ('A', 'a'), ('a ', 'a'), ('a', 'a ')",
  )

  expect totals() == ["2"]
}

test "text that looks like a number stays text" {
  (key, other) = each(("customer", "email"), ("email", "customer"))
  summarize(summary_of([key], [:max(other)]), "('7', '7'), ('007', '007'), ('7.0', '7.0')")
  expect totals() == ["'007' '007' 1", "'7' '7' 1", "'7.0' '7.0' 1"]
}
