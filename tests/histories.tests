// Makes up some summaries and a history of writes, and after each write compares each summary with
// a plain query that adds the source up from scratch. That query uses none of the package's code.

import random
import summarytriggers {
  Aggregate, Comparison, Computed, Condition, Source, Summary, Value, generate,
}

import ./database { Sqlite, install, query, run, run_all, summary_of }
import ./tables { action_on_parent, computed_values, create_any_orders, pick }

with Sqlite = process("sqlite.py")

// There are few values, so that rows often share a group or tie. Some weights are rounded as
// they're added, so that their sum depends on the order.
table Field | values: Str {
  customer  | "NULL 'ann' 'ANN' 'bo'"
  email     | "NULL 'a' 'A' 'B' 'c'"
  status    | "NULL 'paid' 'Paid' 'open'"
  cents     | "NULL -3 0 3 7"
  items     | "-1 0 1 2"
  weight    | "NULL -0.5 0.25 2.0 0.1 0.7 1e16 -1e16"
  tag       | "NULL x'' x'00' x'ff'"
  parent    | "NULL 0 1 2 3 4"
}

fn any_value(edit rng: random.Rng, field: Field) -> Text {
  pick(edit rng, field.values.words().map(word => "{word}"))
}

fn any_aggregate(edit rng: random.Rng, names: [Text]) -> Aggregate {
  name = pick(edit rng, names)
  number = pick(
    edit rng,
    names.filter(other => other is "cents" | "items" | "amount" | "net" | "paid" or is_real(other)),
  )
  pick<Aggregate>(edit rng, [
    :count_rows,
    :count(name),
    :count_distinct(name),
    :sum(number),
    :min(name),
    :max(name),
  ])
}

fn is_real(name: Str) -> Bool { name is "weight" | "load" | "ratio" }

// A condition, and the same one written out as SQL.
data Filter { condition: Condition, sql: Text }

fn any_test(edit rng: random.Rng, names: [Text]) -> Filter {
  (comparison, operator) = pick<(Comparison, Text)>(edit rng, [
    (:equal, "="),
    (:not_equal, "!="),
    (:less, "<"),
    (:at_most, "<="),
    (:greater, ">"),
    (:at_least, ">="),
  ])

  tests: List<(Text, Value, Text)> = [
    ("cents", :integer(3), "3"),
    ("items", :real(0.5), "0.5"),
    ("weight", :integer(2), "2"),
    ("status", :text("paid"), "'paid'"),
    ("email", :text("b"), "'b'"),
    ("tag", :blob([0]), "x'00'"),
    ("amount", :integer(3), "3"),
    ("label", :text("paida"), "'paida'"),
    ("net", :integer(0), "0"),
    ("contact", :text("B"), "'B'"),
    ("week", :text("1969-12-29"), "'1969-12-29'"),
  ]

  pairs: List<(Text, Text)> = [
    ("cents", "weight"),
    ("load", "items"),
    ("email", "customer"),
    ("customer", "email"),
    ("ratio", "paid"),
    ("contact", "buyer"),
  ]

  (name, value, literal) = pick(edit rng, tests.filter(tested => names.has(tested.0)))
  (left, right) = pick(edit rng, pairs.filter(pair => names.has(pair.0)))
  match rng.below(5) {
    0 => Filter { condition: :is_null(name), sql: "{name} IS NULL" }
    1 => Filter { condition: :is_one_of(name, [value]), sql: "{name} = {literal}" }
    2 => Filter {
      condition: :compare_columns(left, comparison, right),
      sql: "{left} {operator} {right}",
    }
    else => Filter {
      condition: :compare(name, comparison, value),
      sql: "{name} {operator} {literal}",
    }
  }
}

fn any_filter(edit rng: random.Rng, names: [Text], depth: Int) -> Filter {
  if depth == 0 { return any_test(edit rng, names) }
  a = any_filter(edit rng, names, rng.below(depth))
  b = any_filter(edit rng, names, depth - 1)
  match rng.below(3) {
    0 => Filter { condition: :negated(b.condition), sql: "NOT ({b.sql})" }
    1 => Filter { condition: :all_of([a.condition, b.condition]), sql: "({a.sql}) AND ({b.sql})" }
    else => Filter { condition: :any_of([a.condition, b.condition]), sql: "({a.sql}) OR ({b.sql})" }
  }
}

// A summary that's been installed, with its filter as plain SQL and the package's check.
data Installed { summary: Summary, filter: Text, check: Text }

fn install_any_summary(
  edit rng: random.Rng,
  source: Source,
  name: Str,
  guards_replace: Bool,
  computed: [Computed],
) -> Installed {
  var names = source.columns.map(column => column.name) + computed.map(value => value.name)
  filter = if rng.below(3) == 0 { none } else { some(any_filter(edit rng, names, rng.below(3))) }
  rng.shuffle(edit names)
  group_by = names[..rng.below(3)].map(key => key[..])
  aggregates = List.filled_by(rng.below(7), _ => any_aggregate(edit rng, names))
  summary = Summary {
    ..summary_of(group_by, aggregates),
    name,
    source,
    computed,
    filter: filter?.condition,
    guards_replace,
  }

  Installed { summary, filter: filter?.sql else "1", check: install(summary).check }
}

fn any_assignment(edit rng: random.Rng) -> Text {
  field = pick(edit rng, Field.all)
  "{field.name} = {any_value(edit rng, field)}"
}

fn any_match(edit rng: random.Rng) -> Text {
  if rng.below(3) > 0 { return "id = {rng.below(12)}" }
  field = pick(edit rng, Field.all)
  "{field.name} IS {any_value(edit rng, field)}"
}

fn any_fields(edit rng: random.Rng) -> Text {
  Field.all.map(field => any_value(edit rng, field)).join(", ")
}

fn any_row(edit rng: random.Rng) -> Text { "({rng.below(12)}, {any_fields(edit rng)})" }

fn any_write(edit rng: random.Rng, may_replace: Bool) -> Text {
  policy = if may_replace and rng.below(2) == 0 { "OR REPLACE" } else { "OR IGNORE" }
  match rng.below(9) {
    0..=1 => "INSERT {policy} INTO orders VALUES {any_row(edit rng)}, {any_row(edit rng)}"
    2 => "INSERT INTO orders VALUES {any_row(edit rng)} ON CONFLICT DO UPDATE SET {any_assignment(edit rng)}"
    3 => "DELETE FROM orders WHERE {any_match(edit rng)}"
    4 => "UPDATE {policy} orders SET {pick(edit rng, ["id", "rowid"])} = {rng.below(12)} WHERE {any_match(edit rng)}"
    5 => any_write_to_customers(edit rng)
    else => {
      changes = List.filled_by(1 + rng.below(3), _ => any_assignment(edit rng))
      "UPDATE {if rng.below(2) == 0 { policy } else { "" }} orders SET {changes.join(", ")} WHERE {any_match(edit rng)}"
    }
  }
}

// This reaches the orders only by way of a foreign key.
fn any_write_to_customers(edit rng: random.Rng) -> Text {
  (name, other) = (any_value(edit rng, :customer), any_value(edit rng, :customer))
  match rng.below(4) {
    0 => "DELETE FROM customers WHERE name = {name}"
    1 => "UPDATE OR REPLACE customers SET name = {other} WHERE name = {name}"
    else => "REPLACE INTO customers VALUES ({name}), ({other})"
  }
}

// Makes a write, which only one of the table's own unique indexes may refuse. If the table is
// guarded, some writes are made with the pragma off, and the guard may refuse those too.
fn try_any_write(edit rng: random.Rng, source: Source, may_replace: Bool, is_guarded: Bool) {
  is_recursive = is_guarded and rng.below(6) > 0
  run("PRAGMA recursive_triggers = {is_recursive}")
  write = any_write(edit rng, may_replace)

  // README.md's exceptions are a connection without the pragma, and an update that takes another
  // row's id.
  takes_an_id =
    write.starts_with("UPDATE OR REPLACE orders") and write.cut_text("WHERE").0.contains("id = ")
  allow_write_backs(if is_recursive and not takes_an_id { rng.below(6) } else { 0 })
  :refused(message) = Sqlite.execute(write) else return
  if is_guarded and not is_recursive and message.contains("needs PRAGMA") { return }

  expect source.columns.any(column => column.is_unique)

  // This is all that SQLite says when an update replaces a row, and that starts a cascade.
  if message == "constraint failed" {
    expect write.contains("OR REPLACE") and action_on_parent() is not none
    return
  }

  expect message.starts_with("UNIQUE constraint failed: orders.")
    or message.starts_with("UNIQUE constraint failed: index 'unique_")
}

// SQLite fires the newest trigger first, so these change a row before the summary has heard of it.
fn add_meddling_triggers(edit rng: random.Rng) {
  for name, event in ["INSERT", "INSERT", "UPDATE"] {
    change = any_assignment(edit rng)
    action = if rng.below(4) == 0 {
      "DELETE FROM orders WHERE id = NEW.id"
    } else {
      "UPDATE orders SET {change} WHERE id = NEW.id AND {change.replace("=", "IS NOT")}"
    }

    run("""
      CREATE TRIGGER meddle_{name} AFTER {event} ON orders WHEN NEW.id % 3 <> {name}
      BEGIN {action}; END
      """)
  }
}

// These change any row but the one that's being updated or deleted, as README.md allows.
fn add_before_triggers(edit rng: random.Rng) {
  for at, (event, action) in [
    ("INSERT", "UPDATE orders SET {any_assignment(edit rng)} WHERE id = NEW.id"),
    ("UPDATE", "UPDATE orders SET {any_assignment(edit rng)} WHERE id = OLD.id + 1"),
    ("DELETE", "DELETE FROM orders WHERE id = OLD.id + 2"),
  ] {
    run("CREATE TRIGGER before_{at} BEFORE {event} ON orders BEGIN {action}; END")
  }
}

// These write to the source whenever a group is opened, changed or closed, and so fire each other
// until the allowance is spent.
fn add_write_backs(edit rng: random.Rng, summary: Str) {
  // This is no id that a REPLACE is making room for, which SQLite would refuse.
  unused_id = "(SELECT min(ifnull(min(id), 0), 0) - 1 FROM orders)"
  for at, event in ["INSERT", "INSERT", "UPDATE", "UPDATE", "DELETE"] {
    rows = if rng.below(2) == 0 { "1" } else { any_match(edit rng) }
    action = match rng.below(5) {
      0 => "DELETE FROM orders WHERE {rows}"
      1..=2 => "INSERT INTO orders VALUES ({unused_id}, {any_fields(edit rng)})"
      else => "UPDATE orders SET {any_assignment(edit rng)} WHERE {rows}"
    }

    run("""
      CREATE TRIGGER {summary}_write_back_{at} AFTER {event} ON {summary}
      WHEN (SELECT writes > 0 AND writes % 3 <> {rng.below(6)} FROM allowance)
      BEGIN UPDATE allowance SET writes = writes - 1; {action}; END
      """)
  }
}

fn allow_write_backs(count: Int) { run("UPDATE allowance SET writes = {count}") }

// Any spelling may stand for emails that differ only in case.
fn shown(term: Str, column: Str) -> Text {
  if column is "email" | "contact" { "lower({term})" } else { term }
}

fn from_scratch(summary: Summary, filter: Str) -> List<Text> {
  var terms = summary.group_by.map(name => shown(name, name))
  for total in summary.totals {
    terms.push(match total.aggregate {
      :count_rows => "count(*)"
      :count(name) => "count({name})"
      :count_distinct(name) => "count(DISTINCT {name})"
      :sum(name) if is_real(name) => "sorted_sum({name})"
      :sum(name) => "sum({name})"
      :min(name) => shown("min({name})", name)
      :max(name) => shown("max({name})", name)
    })
  }

  groups = (summary.group_by + ["'all'"]).join(", ")
  rows = "described WHERE {filter}"
  query("SELECT {(terms + ["'end'"]).join(", ")} FROM {rows} GROUP BY {groups}").sorted()
}

fn as_stored(summary: Summary) -> List<Text> {
  var terms = summary.group_by.map(name => shown(name, name))
  for total in summary.totals {
    terms.push(match total.aggregate {
      :min(name) | :max(name) => shown(total.name, name)
      else => total.name
    })
  }

  query("SELECT {(terms + ["'end'"]).join(", ")} FROM {summary.name}").sorted()
}

fn expect_right(all: [Installed]) {
  for installed in all {
    expect as_stored(installed.summary) == from_scratch(installed.summary, installed.filter)
    expect query(installed.check) == []
  }
}

// After a write that SQLite misreported, the check has to find each summary that's wrong.
fn mend_if_misreported(all: [Installed]) {
  if query("DELETE FROM misreported RETURNING id").is_empty() { return }
  allow_write_backs(0)
  for installed in all {
    if query(installed.check).is_empty() { continue }
    run_all(generate(installed.summary).fill)
  }
}

// The check notices if any one value is spoiled, and the fill mends it.
fn spoil_and_mend(edit rng: random.Rng, installed: Installed) {
  name = installed.summary.name
  allow_write_backs(0)
  if query("SELECT 1 FROM {name}").is_empty() { return }
  column = pick(edit rng, query("SELECT name FROM pragma_table_info('{name}')"))
  run("UPDATE {name} SET {column} = 1234 WHERE rowid = (SELECT min(rowid) FROM {name})")
  expect query(installed.check).size == 2

  allow_write_backs(rng.below(12))
  run_all(generate(installed.summary).fill)
}

type Meddlers = nobody | after | before_and_after | on_summaries

fn try_history(seed: u64, has_constraints: Bool, meddlers: Meddlers, computed: [Computed] = []) {
  var rng = random.new(seed)
  source = create_any_orders(edit rng, has_constraints)
  run("CREATE TABLE allowance AS SELECT 0 AS writes")
  for _ in 0..rng.below(10) {
    try_any_write(edit rng, source, may_replace: true, is_guarded: false)
  }

  may_replace = meddlers == :on_summaries or rng.below(2) == 0
  var all = List.filled_by(
    1 + rng.below(3),
    n => install_any_summary(
      edit rng,
      source,
      "totals_{n}",
      guards_replace: may_replace,
      computed: computed,
    ),
  )

  run("DELETE FROM misreported")
  if meddlers != :nobody { add_meddling_triggers(edit rng) }
  if meddlers == :before_and_after { add_before_triggers(edit rng) }
  if meddlers == :on_summaries {
    for installed in all { add_write_backs(edit rng, installed.summary.name) }
  }

  expect_right(all)

  for step in 0..70 {
    // Removing one summary leaves the others at work.
    if step == 40 and all.size > 1 { run_all(generate(all.remove(0).summary).uninstall) }
    try_any_write(edit rng, source, may_replace, is_guarded: may_replace)
    mend_if_misreported(all)
    expect_right(all)
  }

  run("PRAGMA recursive_triggers = {may_replace}")
  for installed in all {
    spoil_and_mend(edit rng, installed)
    expect_right(all)
  }
}

test "the summary is right after every write" (seed: u64) {
  try_history(seed, has_constraints: false, meddlers: :nobody)
}

test "the summary is right when other triggers change the rows first" (seed: u64) {
  try_history(seed, has_constraints: false, meddlers: :after)
}

test "the summary is right when BEFORE triggers change other rows too" (seed: u64) {
  try_history(seed, has_constraints: false, meddlers: :before_and_after)
}

test "the summary is right when the table's constraints refuse, skip or replace rows" (seed: u64) {
  try_history(seed, has_constraints: true, meddlers: :nobody)
}

test "the summary is right with both constraints and other triggers" (seed: u64) {
  try_history(seed, has_constraints: true, meddlers: :after)
}

test "summaries are right when triggers on them write back to the source" (seed: u64) {
  try_history(seed, has_constraints: false, meddlers: :on_summaries)
}

test "the summary is right with computed values, constraints and other triggers" (seed: u64) {
  try_history(seed, has_constraints: true, meddlers: :after, computed: computed_values)
}

test "summaries of computed values are right when triggers on them write back" (seed: u64) {
  try_history(seed, has_constraints: false, meddlers: :on_summaries, computed: computed_values)
}
