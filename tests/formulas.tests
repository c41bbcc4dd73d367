// Makes up computed values, and compares what SQLite makes of them with the model.

import random
import summarytriggers {
  Comparison, Computed, Condition, Expression, Kind, Operator, Period, Summary, Value,
}

import ./database {
  Sqlite, generate_unless_too_large, install_unless_too_deep, query, run, summary_of,
}
import ./model { Inexact, Row }
import ./sales { create_sales, sales }
import ./tables { pick }

with Sqlite = process("sqlite.py")

const integers: List<Int> = [0, 1, -1, 2, 7, -999, 1798772400, 4611686018427387904, Int.min_value()]

const texts: List<Text> = [
  "paid",
  "now",
  "2026-02-30",
  "2027-01-01",
  "2027-01-01 03:00:00",
  "2027-01-03T23:30:00-02:00",
]

fn any_constant(edit rng: random.Rng, kind: Kind) -> Value {
  match kind {
    :integer => :integer(pick(edit rng, integers))
    :real => :real(pick(edit rng, [0.0, 0.5, -2.0]))
    else => :text(pick(edit rng, texts))
  }
}

data Named { name: Text, kind: Kind }

fn any_condition(edit rng: random.Rng, names: [Named], depth: Int) -> Condition {
  Named { name, kind } = pick(edit rng, names)
  comparison = pick(edit rng, Comparison.all)
  alike = names.filter(other => other.kind == kind)
  match rng.below(if depth > 0 { 8 } else { 5 }) {
    0 => :is_null(name)
    1 => :is_one_of(name, List.filled_by(rng.below(3), _ => any_constant(edit rng, kind)))
    2 => :compare_columns(name, comparison, pick(edit rng, alike).name)
    3..=4 => :compare(name, comparison, any_constant(edit rng, kind))
    5 => :negated(any_condition(edit rng, names, depth - 1))
    6 => :all_of(List.filled_by(rng.below(3), _ => any_condition(edit rng, names, depth - 1)))
    else => :any_of(List.filled_by(rng.below(3), _ => any_condition(edit rng, names, depth - 1)))
  }
}

fn any_expression(edit rng: random.Rng, names: [Named], kind: Kind, depth: Int) -> Expression {
  if depth == 0 {
    alike = names.filter(named => named.kind == kind)
    if alike.is_empty() or rng.below(4) == 0 { return :constant(any_constant(edit rng, kind)) }
    return :column(pick(edit rng, alike).name)
  }

  if rng.below(3) == 0 {
    condition = any_condition(edit rng, names, 1)
    (first, second) = (
      any_expression(edit rng, names, kind, depth - 1),
      any_expression(edit rng, names, kind, depth - 1),
    )
    return :choice(condition, first, if rng.below(3) == 0 { none } else { second })
  }

  other_kind = pick(edit rng, [kind, :integer])
  other = any_expression(edit rng, names, other_kind, rng.below(depth))
  if kind == :text {
    return :period(pick(edit rng, Period.all), other, pick(edit rng, [0, -300, 840]))
  }

  (same, operator) =
    (any_expression(edit rng, names, kind, depth - 1), pick(edit rng, Operator.all))
  if rng.below(2) == 0 {
    :arithmetic(same, operator, other)
  } else {
    :arithmetic(other, operator, same)
  }
}

// It has the values v0, v1 and v2, and no groups or totals yet.
fn any_summary(edit rng: random.Rng) -> (Summary, List<Named>) {
  var names = sales.columns[1..6].map(column => Named { name: column.name, kind: column.kind })
  var computed = List<Computed>()
  for at in 0..3 {
    kind = pick<Kind>(edit rng, [:integer, :integer, :real, :text])
    expression = any_expression(
      edit rng,
      names,
      kind,
      depth: if at == 2 { 1 + rng.below(2) } else { rng.below(3) },
    )
    computed.push(Computed { name: "v{at}", expression })
    names += List.filled(2, Named { name: "v{at}", kind })
  }

  filter = if rng.below(2) == 0 { none } else { some(any_condition(edit rng, names, 1)) }
  (Summary { ..summary_of([], []), source: sales, computed, filter }, names)
}

// Returns the check, or none if the values are past README.md's limits, as a few in a thousand are.
fn try_install(summary: Summary) -> Text? {
  statements = try generate_unless_too_large(summary)
  create_sales()
  if install_unless_too_deep(statements) { statements.check } else { none }
}

fn any_columns(edit rng: random.Rng) -> Map<Text, Value?> {
  Map.of(sales.columns[1..6], column => {
    value = match rng.below(12) {
      0..=1 if column.is_nullable => none
      2 if column.kind == :integer => some(pick<Value>(edit rng, [:text("abc"), :real(0.5)]))
      else => some(any_constant(edit rng, column.kind))
    }

    (column.name, value)
  })
}

fn literal(value: Value?) -> Text {
  match value {
    some(:integer(number)) => "{number}"
    some(:real(number)) => "{number}"
    some(:text(text)) => "'{text}'"
    else => "NULL"
  }
}

// The groups of a summary by v2, if this is the only row.
fn expected(summary: Summary, row: Row) -> List<Value?> fails Inexact {
  if summary.filter is some(filter) and row.truth(filter) != true { return [] }
  [row.value("v2")]
}

fn is_shown_as(value: Value?, shown: Str) -> Bool {
  if value is some(:real(number)) { shown.to_float() == number } else { shown == literal(value) }
}

test "a row gives what the model says, and is refused exactly when the model is" (seed: u64) {
  var rng = random.new(seed)
  summary = Summary { ..any_summary(edit rng).0, group_by: ["v2"] }
  check = try_install(summary) else return
  for _ in 0..20 {
    row = Row { columns: any_columns(edit rng), computed: summary.computed }
    values = row.columns.values().map(literal).join(", ")
    answer = Sqlite.execute("""
      INSERT INTO orders VALUES (1, {values}, NULL)
      ON CONFLICT DO UPDATE SET (status, placed, seconds, price, quantity) = ({values})
      """)

    expect query(check) == []
    groups = expected(summary, row) catch _ {
      expect answer is :refused(message) and message.starts_with("totals can't work out v")
      continue
    }

    stored = query("SELECT v2 FROM totals")
    expect answer == :rows([]) and stored.size == groups.size
    if groups.first() is some(value) { expect is_shown_as(value, stored[0]) }
  }
}

test "a write's cost doesn't grow with the rows, whatever the values are" (seed: u64) {
  var rng = random.new(seed)
  group_by = pick<List<Text>>(edit rng, [[], ["v1"], ["v0", "v1"], ["v2", "status"]])
  totals = summary_of([], [:max("v2"), :min("v0")]).totals
  check = try_install(Summary { ..any_summary(edit rng).0, group_by, totals }) else return
  for id in 1..=12 {
    values = any_columns(edit rng).values().map(literal).join(", ")
    _ = Sqlite.execute("INSERT INTO orders VALUES ({id}, {values}, NULL)")
    if id == 1 { run("ANALYZE") }
  }

  // With copies of every row, each group is left with the same extremes. It takes several, since
  // under some statistics a fresh look reads a second row before it stops.
  [when_small, when_large] = [2, 3].map(doublings => {
    for _ in 0..doublings {
      run(
        "INSERT INTO orders SELECT id + (SELECT max(id) + 12 FROM orders), status, placed, seconds, price, quantity, note FROM orders"
      )
    }

    run("BEGIN")
    var steps = 0
    for id in 1..=12 {
      steps += Sqlite.count_steps("DELETE FROM orders WHERE id = {id}")
    }

    run("ROLLBACK")
    steps
  }) else panic("there are two")

  expect when_large <= when_small and query(check) == []
}
