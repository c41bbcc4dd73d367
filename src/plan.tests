import ./description { Total }

const orders = Source {
  name: "orders",
  columns: [
    Column { name: "customer", kind: :text },
    Column { name: "cents", kind: :integer },
    Column { name: "items", kind: :integer, is_nullable: false },
    Column { name: "weight", kind: :real },
  ],
}

fn summary_of(totals: [(Str, Aggregate)]) -> Summary {
  Summary {
    name: "totals",
    source: orders,
    group_by: ["customer"],
    totals: totals.map(((name, aggregate)) => Total { name, aggregate }),
  }
}

fn hidden_names(totals: [(Str, Aggregate)]) -> List<Text> {
  Plan.new(summary_of(totals)).cells.filter(cell => cell.is_hidden).map(cell => cell.name)
}

test "rows are counted in a hidden column unless the caller counts them" {
  expect hidden_names([("n", :count_rows)]) == []
  expect hidden_names([("n", :count("cents"))]) == ["_rows"]
  expect hidden_names([]) == ["_rows"]
}

test "a sum gets a hidden count only if its column is nullable and isn't counted already" {
  expect hidden_names([("a", :sum("cents")), ("b", :sum("cents"))]) == ["_rows", "_count_cents"]
  expect hidden_names([("a", :sum("cents")), ("n", :count("cents"))]) == ["_rows"]
  expect hidden_names([("a", :sum("items"))]) == ["_rows"]
}

test "a sum of real numbers takes fresh looks, and so needs no count" {
  cells = Plan.new(summary_of([("a", :sum("weight")), ("b", :sum("items"))])).cells
  expect cells.map(cell => cell.upkeep.takes_fresh_looks()) == [true, false, false]
  expect hidden_names([("a", :sum("weight"))]) == ["_rows"]
}

test "text can't be summed" {
  expect Plan.new(summary_of([("a", :sum("customer"))])) fails :cannot_sum("customer")
}

test "a hidden name keeps clear of the caller's" {
  expect hidden_names([("_ROWS", :count("cents")), ("__", :count("cents"))]) == ["___rows"]
}

test "a column that wasn't described is refused" {
  expect Plan.new(summary_of([("n", :count("cost"))])) fails :unknown_column("cost")
  expect Plan.new(Summary { ..summary_of([]), group_by: ["day"] }) fails :unknown_column("day")
}

test "names that SQLite would confuse are refused" {
  expect Plan.new(summary_of([("Customer", :count_rows)])) fails :duplicate_name("Customer")
  expect Plan.new(Summary { ..summary_of([]), name: "ORDERS" }) fails :duplicate_name("ORDERS")

  source = Source { ..orders, columns: orders.columns + [Column { name: "Cents", kind: :real }] }
  expect Plan.new(Summary { ..summary_of([]), source }) fails :duplicate_name("Cents")
}

test "a name that SQLite can't use is refused" {
  name = each("", "a\0b", "New", "old", "SQLite_totals", "SQLite")
  expect Plan.new(Summary { ..summary_of([]), name }) fails :unusable_name(name)
}

test "a source that has the guard table's name is refused, since uninstalling would drop it" {
  source = Source { ..orders, name: "TOTALS__guard" }
  expect Plan.new(Summary {
    ..summary_of([]),
    source,
    guards_replace: false,
  }) fails :duplicate_name("totals__guard")
}

test "a source that has a tally's name is refused, but only if the summary has that tally" {
  source = Source { ..orders, name: "TOTALS__tally_Cents" }
  counting_cents = summary_of([("n", :count_distinct("cents"))])
  expect Plan.new(Summary { ..counting_cents, source }) fails :duplicate_name("totals__tally_cents")

  others = summary_of([("n", :count("cents")), ("m", :count_distinct("items"))])
  expect Plan.new(Summary { ..others, source }) succeeds
}
