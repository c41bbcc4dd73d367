// Writes the test of whether a value is in a list.
//
// For IN, SQLite first puts the constants in a table. A query does that once, but a trigger or an
// index does it for every row. So there, a short list is compared one value at a time, and a long
// one is first narrowed down to a short one by its order.

import ./description { Value }
import ./filter

// What a list's test is written for.
pub type Place = query | trigger | index

// SQLite makes no table for a list as short as this.
const max_without_table = 2

// Narrowing a list down only pays if it's longer than this.
const max_short = 16

// An index can't have a subquery, so narrowing repeats the tested value's SQL, about 200 times for
// 1,000 values. A value with more bytes than this costs more to repeat than it saves.
const max_repeated_size = 256

// Each of these is given the SQL for the column or the computed value that's tested.

pub fn in_query(tested: Str, values: [Value]) -> Text { by_table(tested, values) }

pub fn in_trigger(tested: Str, values: [Value]) -> Text {
  if values.size <= max_short { return one_by_one(tested, values, "changes()") }

  // The subquery works the value out once.
  search = narrowed("tested", values, part => one_by_one("tested", part, "tested"))
  "(SELECT {search} FROM (SELECT {tested} AS tested))"
}

// This is also for a fresh look, which has to match its index. `size` is the tested value's, and is
// the same for both.
pub fn in_index(tested: Str, size: Int, values: [Value], varying: Str) -> Text {
  if values.size <= max_short or size > max_repeated_size {
    return one_by_one(tested, values, varying)
  }

  // Each statement loads every constant that an index compares with, unless it's in a table.
  narrowed(tested, values, part => by_table(tested, part))
}

fn by_table(tested: Str, values: [Value]) -> Text {
  "{tested} IN ({values.map(value => filter.constant(value)).join(", ")})"
}

// SQLite makes no table unless all the items are constants. `varying` is anything that isn't one,
// and is never reached.
fn one_by_one(tested: Str, values: [Value], varying: Str) -> Text {
  if values.size <= max_without_table { return by_table(tested, values) }
  items = values.map(value => filter.constant(value))
  "{tested} IN (ifnull({items[0]}, {varying}), {items[1..].join(", ")})"
}

// Two CASEs pick the part of the list that could have the value, and `search` looks in it. Each of
// the three has about as many choices as the others. A NULL reaches the last part, and gives NULL.
fn narrowed(tested: Str, values: [Value], search: fn([Value]) -> Text) -> Text {
  sorted = values.sorted_by(value => rank(value))
  ties = sorted.chunks_by(value => rank(value))
  var width = 1
  while width * width * width < ties.size { width += 1 }

  parts = ties.chunks(width).map(tied => {
    part = tied.flat_map(run => copy run)
    Part { first: part[0], sql: search(part) }
  })

  joined(tested, parts.chunks(width).map(some_parts => joined(tested, some_parts))).sql
}

// The search of a stretch of the sorted list.
data Part { first: Value, sql: Text }

// Text is put in order by NOCASE whatever its kind, since BINARY's order depends on the database's
// encoding.
fn joined(tested: Str, parts: [Part]) -> Part {
  if parts.size == 1 { return parts[0] }
  var sql = "CASE"
  for at in 1..parts.size {
    sql.add(
      " WHEN {tested} COLLATE NOCASE < {filter.constant(parts[at].first)} THEN {parts[at - 1].sql}"
    )
  }

  Part { first: parts[0].first, sql: "{sql} ELSE {parts[parts.size - 1].sql} END" }
}

// Sorts values of comparable kinds as SQLite's NOCASE does. That compares an integer with a real
// exactly, so the Int and the Bool settle those that round to the same F64.
fn rank(value: Value) -> (F64, Int, Bool, List<u8>) {
  match value {
    :integer(number) => (F64(number), number, false, [])
    :real(number) => (number, number.to_int_clamped(), true, [])
    :text(text) => (0.0, 0, false, text.lower_ascii().into_bytes())
    :blob(bytes) => (0.0, 0, false, bytes)
  }
}
