// A list of values means what IN would, and a write's cost hardly depends on its length.

import codec
import random
import summarytriggers { Aggregate, Column, Computed, Condition, Kind, Source, Summary, Value }

import ./database { Sqlite, install, query, run, run_all, summary_of, with_numbers }
import ./sales { integer, real, text }
import ./tables { pick }

with Sqlite = process("sqlite.py")

const source = Source {
  name: "orders",
  columns: [
    Column { name: "id", kind: :integer, origin: :row_id },
    Column { name: "customer", kind: :text },
    Column { name: "sku", kind: :text },
    Column { name: "cents", kind: :integer },
  ],
}

fn create_sku_orders() {
  run("CREATE TABLE orders (id INTEGER PRIMARY KEY, customer TEXT, sku TEXT, cents INTEGER)")
}

fn skus(count: Size) -> List<Value> { List.filled_by(count, n => Value.text("SKU-{n}")) }

const one_comparison = Condition.compare("sku", :less, :text("SKU-2"))

fn insert_orders(count: Int) -> Text {
  """
    {with_numbers(0, count - 1)}
    INSERT INTO orders (customer, sku, cents)
    SELECT 'c' || (n % 100), 'SKU-' || (n * {max(1, 2000 / count)} % 2000), 1 FROM numbers
    """
}

const add_a_cent = "UPDATE orders SET cents = cents + 1"

// Returns the steps that it takes to insert 100 orders with SKUs of every sort, and to update them.
fn steps_of(summary: Summary) -> List<Int> {
  create_sku_orders()
  statements = install(Summary { ..summary, source })
  steps = [insert_orders(100), add_a_cent].map(write => Sqlite.count_steps(write))
  expect query(statements.check) == []
  run_all(statements.uninstall + ["DROP TABLE orders"])
  steps
}

fn expect_within_five_times(with_list: Summary, without: Summary) {
  (steps, fewest) = (steps_of(with_list), steps_of(without))
  expect steps[0] <= 5 * fewest[0] and steps[1] <= 5 * fewest[1]
}

test "a filter of 1,000 SKUs costs at most five times as much as one comparison" {
  summary = summary_of(["customer"], [:count_rows, :sum("cents")])
  listed = Summary { ..summary, source, filter: :is_one_of("sku", skus(1000)) }
  expect_within_five_times(listed, Summary { ..summary, filter: one_comparison })

  create_sku_orders()
  check = install(listed).check
  run(insert_orders(20_000))
  expect query("SELECT t0, t1, count(*) FROM totals GROUP BY 1, 2") == ["100 100 100"]

  run(add_a_cent)
  expect query("SELECT t0, t1, count(*) FROM totals GROUP BY 1, 2") == ["100 200 100"]
  expect query(check) == []
}

// The ways that a summary can use a condition. Those that take fresh looks put it in an index.
fn summaries_testing(condition: Condition) -> List<Summary> {
  computed = [
    Computed { name: "code", expression: :choice(:all_of([]), :column("sku"), none) },
    Computed { name: "day", expression: :period(:day, :column("cents"), 0) },
    Computed { name: "it", expression: :choice(condition, :column("cents"), integer(0)) },
    Computed { name: "half", expression: :arithmetic(:column("it"), :times, real(0.5)) },
  ]

  all: List<Aggregate> = [:sum("cents"), :max("cents"), :count_distinct("cents")]
  [
    Summary { ..summary_of(["customer"], all), filter: condition },
    summary_of(["it"], [:count_rows]),
    summary_of(["it"], all),
    summary_of(["customer"], [:sum("it")]),
    summary_of(["customer"], [:max("it"), :count_distinct("it")]),
    summary_of(["customer"], [:sum("half")]),
  ].map(summary => Summary { ..summary, computed })
}

test "a long list in a choice or a fresh look costs at most five times as much as one comparison" {
  // An index tries a period against each value in turn. Those steps are far quicker than the
  // period's own, so counting them says little, and a period is only tested in the triggers.
  (at, name) = each((each(0..6), each("sku", "code")), (each(1, 3), "day"))
  expect_within_five_times(
    summaries_testing(:is_one_of(name, skus(1000)))[at],
    summaries_testing(:compare(name, :less, :text("SKU-2")))[at],
  )
}

// A choice of 100 alternatives, none of which an order takes.
fn summary_by_band(condition: Condition, total: Aggregate) -> Summary {
  var band = integer(0)
  for n in 1..=100 { band = :choice(condition, integer(n), band) }
  Summary {
    ..summary_of(["band"], [total]),
    computed: [Computed { name: "band", expression: band }],
  }
}

test "many short lists cost at most five times as much as one comparison in each of their places" {
  total = each<Aggregate>(:count_rows, :max("cents"))
  expect_within_five_times(
    summary_by_band(:is_one_of("cents", List.filled_by(5, n => Value.integer(10 + n))), total),
    summary_by_band(:compare("cents", :equal, :integer(10)), total),
  )
}

// Some of these sort differently in UTF-8 and in UTF-16, or when case is ignored.
const letters: List<Text> = ["a", "A", "b", "B", "_", "'", " ", "é", "É", "Ā", "ｚ", "😀"]

// Integers and reals that are equal, or as close as they can be, and the largest of each.
const centers: List<Int> = [0, 9007199254740992, -4611686018427387904, 9223372036854775767]

fn any_value(edit rng: random.Rng, kind: Kind) -> (Value, Text) {
  word = List.filled_by(rng.below(5), _ => pick(edit rng, letters)).join("")
  whole = pick(edit rng, centers) + (rng.below(81) - 40)
  number = F64(whole) + pick(edit rng, [0.0, 0.5])
  match kind {
    :text | :text_no_case => (:text(word), "'{word.replace("'", "''")}'")
    :blob => (:blob(copy word.bytes), "x'{codec.hex(word.bytes)}'")
    :integer | :real if rng.below(2) == 0 => (:integer(whole), "{whole}")
    :integer | :real => (:real(number), number.to_fixed(1))
  }
}

test "a list of any length, kind and order holds just what IN says, in any encoding" (seed: u64) {
  var rng = random.new(seed)
  kind = pick(edit rng, Kind.all)
  listed = List.filled_by(rng.below(pick(edit rng, [6, 30, 300])), _ => any_value(edit rng, kind))
  (name, negation) = (pick(edit rng, ["it", "chosen", "long"]), pick(edit rng, ["", "NOT"]))
  is_listed = Condition.is_one_of(name, listed.map(value => value.0))

  // The value's SQL is about as long as an index will repeat, and may be on either side of that.
  always = Condition.all_of(List.filled(5 + rng.below(6), Condition.negated(:is_null("n"))))
  run("PRAGMA encoding = '{pick(edit rng, ["UTF-8", "UTF-16le", "UTF-16be"])}'")
  run("CREATE TABLE orders (n INTEGER, it)")
  check = install(Summary {
    ..summary_of(["n"], [:max("n")]),
    source: Source {
      name: "orders",
      columns: [Column { name: "n", kind: :integer }, Column { name: "it", kind }],
    },
    computed: [
      Computed { name: "chosen", expression: :choice(:all_of([]), :column("it"), none) },
      Computed { name: "long", expression: :choice(always, :column("it"), none) },
    ],
    filter: if negation.is_empty() { is_listed } else { :negated(is_listed) },
  }).check

  literals = listed.map(value => value.1)
  others = List.filled_by(30, _ => any_value(edit rng, kind).1) + ["NULL", "7", "'7'", "x'37'"]
  values = literals + others
  run(
    "INSERT INTO orders VALUES {List.filled_by(values.size, n => "({n}, {values[n]})").join(", ")}"
  )

  collation = if kind == :text_no_case { "NOCASE" } else { "BINARY" }
  passing = "{negation} it COLLATE {collation} IN ({literals.join(", ")})"
  expect query("SELECT n, t0 FROM totals ORDER BY n")
    == query("SELECT n, n FROM orders NOT INDEXED WHERE {passing}")
  expect query(check) == []
}

// The fill and the check have to match an installed index, so this point can never move.
test "an index narrows a list down if the tested value has up to 256 bytes of SQL" {
  (start, (padding, is_narrowed)) = (each("", "member."), each((169, true), (170, false)))
  long = Computed {
    name: "long",
    expression: :choice(:is_null("sku"), text(start + "x".repeat(padding)), :column("sku")),
  }

  create_sku_orders()
  statements = install(Summary {
    ..summary_of([], [:max("cents")]),
    source,
    computed: [long],
    filter: :is_one_of("long", skus(17)),
  })

  expect statements.create_indexes[0].contains("COLLATE NOCASE <") == is_narrowed
  run("INSERT INTO orders (sku, cents) VALUES ('SKU-16', 5), ('SKU-17', 6)")
  expect query("SELECT t0 FROM totals") == ["5"] and query(statements.check) == []
}
