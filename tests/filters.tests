import summarytriggers { Aggregate, Condition, Summary, Value, generate }

import ./database {
  Sqlite, count_where, create_orders, install, install_unless_too_deep, query, run, summary_of,
  totals, with_numbers,
}

with Sqlite = process("sqlite.py")

test "a row enters and leaves the summary as it passes the filter" {
  create_orders()
  _ = install(count_where(:compare("status", :not_equal, :text("void"))))
  run("INSERT INTO orders (id, status) VALUES (1, 'paid'), (2, 'void'), (3, NULL)")
  expect totals() == ["1"]

  run("UPDATE orders SET status = 'paid'")
  expect totals() == ["3"]

  run("UPDATE orders SET status = NULL")
  expect totals() == []
}

test "the filter's columns are watched, however deep they are" {
  filter = Condition.all_of([
    :is_null("tag"),
    :negated(:any_of([:compare_columns("cents", :less, "items"), :is_one_of("status", [])])),
  ])

  expect generate(count_where(filter)).create_triggers[2]
    .contains(`UPDATE OF "tag", "cents", "items", "status" ON`)
}

test "all of nothing is true, and any of nothing is false" {
  create_orders()
  _ = install(count_where(:all_of([
    :all_of([]),
    :negated(:any_of([])),
    :negated(:is_one_of("cents", [])),
  ])))
  run("INSERT INTO orders (cents) VALUES (1)")
  expect totals() == ["1"]
}

// A list of more than seven terms is written in another way.
test "every term of a long list counts" {
  size = each(3, 7, 8, 100, 101, 250)
  values = List.filled_by(size, n => Value.integer(n))
  (filter, passing) = each(
    (Condition.is_one_of("cents", values), size),
    (Condition.any_of(values.map(value => :compare("cents", :equal, value))), size),
    (Condition.all_of(values.map(value => :compare("cents", :not_equal, value))), 300 - size),
  )

  create_orders()
  _ = install(count_where(:all_of([filter, :is_null("status")])))
  run("""
    {with_numbers(0, 299)}
    INSERT INTO orders (cents, status) SELECT n, column1 FROM numbers, (VALUES (NULL), ('void'))
    """)

  expect totals() == ["{passing}"]
}

test "a list follows SQL's rules for NULL, however long it is" {
  (needs_all, operator) = each((true, "AND"), (false, "OR"))
  terms = [Condition.compare("cents", :equal, :integer(1))]
    + List.filled(each(1, 6, 7, 200), Condition.compare("weight", :equal, :integer(1)))
  list = if needs_all { Condition.all_of(terms) } else { Condition.any_of(terms) }
  (filter, negation) = each((list, ""), (Condition.negated(list), "NOT"))
  create_orders()
  check = install(Summary { ..summary_of(["cents", "weight"], []), filter }).check
  run("""
    WITH truths (n) AS (VALUES (NULL), (0), (1))
    INSERT INTO orders (cents, weight) SELECT * FROM truths AS a, truths AS b
    """)

  passing = "{negation} (cents = 1 {operator} weight = 1)"
  expect totals() == query("SELECT cents, weight, 1 FROM orders WHERE {passing}").sorted()
  expect query(check) == []
}

test "a value in a filter is matched exactly, and isn't run" {
  create_orders()
  _ = install(count_where(:any_of([
    :is_one_of("status", [:text("x' OR 1 --"), :text("größe")]),
    :is_one_of("cents", [:integer(Int.min_value()), :real(4611686018427387904.0)]),
    :compare("weight", :equal, :real(F64.infinity())),
  ])))

  run("INSERT INTO orders (status) VALUES ('x'' OR 1 --'), ('größe'), ('x')")
  run("INSERT INTO orders (cents) VALUES (1 << 63), ((1 << 63) + 1), (1 << 62)")
  run("INSERT INTO orders (weight) VALUES (9e999), (1e308)")
  expect totals() == ["5"]
}

test "a change of case in a text_no_case column can take a row past the filter" {
  create_orders()
  _ = install(count_where(:compare_columns("customer", :equal, "email")))
  run("INSERT INTO orders (customer, email) VALUES ('ann', 'ANN')")
  expect totals() == []

  run("UPDATE orders SET email = 'ann'")
  expect totals() == ["1"]
}

// SQLite takes DATE for a numeric type, and would turn '2027' into a number to compare it.
test "the fill and the triggers agree about a DATE column that holds text" {
  run("CREATE TABLE orders (status DATE, customer TEXT)")
  run("INSERT INTO orders VALUES ('2026-12-31', '2027'), ('2027-01-01', '2027')")
  _ = install(count_where(:compare_columns("status", :at_least, "customer")))
  expect totals() == ["1"]

  run("DELETE FROM orders")
  expect totals() == []
}

test "a filter that can't mean anything is refused" {
  expect generate(count_where(:negated(:is_null("cost")))) fails :unknown_column("cost")
  expect generate(count_where(:compare("cents", :less, :text("5")))) fails :cannot_compare("cents")
  expect generate(count_where(:compare_columns("tag", :equal, "status"))) fails :cannot_compare(
    "tag"
  )
  expect generate(count_where(:is_one_of("status", [:text("a\0")]))) fails :unusable_value("status")
  expect generate(count_where(:compare("weight", :less, :real(0.0 / 0.0)))) fails :unusable_value(
    "weight"
  )
}

test "a filter that's too deep for SQLite is refused" {
  var filter = Condition.is_null("tag")
  for _ in 0..999 { filter = :negated(filter) }
  expect generate(count_where(filter)) succeeds

  filter = :negated(filter)
  expect generate(count_where(filter)) fails :filter_too_deep
}

const is_five = Condition.compare("cents", :equal, :integer(5))

// Lists of `width` terms, one inside another. Only an order of 5 cents passes.
fn nested_lists(
  depth: Size,
  width: Size,
  is_inner_first: Bool,
  inner: Condition = is_five,
) -> Condition {
  others = List.filled(width - 1, Condition.compare("cents", :less, :integer(0)))
  var filter = copy inner
  for _ in 0..depth {
    filter = :any_of(if is_inner_first { [filter] + others } else { others + [filter] })
  }

  filter
}

fn expect_writes_work(check: Str) {
  run("INSERT INTO orders (cents) VALUES (5), (6), (7)")
  run("UPDATE orders SET cents = 5 WHERE cents = 6")
  run("DELETE FROM orders WHERE cents = 7")
  expect query("SELECT _rows FROM totals") == ["2"] and query(check) == []
}

test "the source still takes writes under a filter of long lists inside each other" {
  create_orders()
  filter = nested_lists(depth: 6, width: 100, is_inner_first: true)
  expect_writes_work(install(Summary { ..summary_of([], [:max("cents")]), filter }).check)
}

// SQLite compiles a trigger only when a write needs it, which is too late to refuse the summary.
fn expect_room(more_than: Size, filter_at: fn(Size) -> Condition) {
  summary = summary_of(
    ["customer"],
    [each<Aggregate>(:max("cents"), :sum("weight"), :count_distinct("cents"))],
  )
  create_orders()
  for depth in 1..100 {
    statements = generate(Summary { ..summary, filter: filter_at(depth) })

    run("BEGIN")
    if not install_unless_too_deep(statements) {
      expect depth > more_than
      return
    }

    expect_writes_work(statements.check)
    run("ROLLBACK")
  }
}

test "a filter of any shape is either refused by the install, or leaves writes working" {
  (width, is_inner_first) = (each(2, 7, 8, 20, 100), each(true, false))
  expect_room(10, depth => nested_lists(depth, width, is_inner_first))
}

test "a filter with a list of values has less room, and past it is refused or leaves writes working" {
  inner = Condition.is_one_of("cents", List.filled_by(each(16, 17), n => Value.integer(5 - n)))
  (width, room) = each((2, 15), (8, 9))
  expect_room(room, depth => nested_lists(depth, width, false, inner))
}
