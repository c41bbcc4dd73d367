// A column's name makes no difference to what the summary holds, or to what the check finds.

import summarytriggers { Column, Source, Summary, Total }

import ./database { Sqlite, install, make_fill_add_differences, query, run, run_all, totals }

with Sqlite = process("sqlite.py")

const keywords = """
  abort action add after all alter always analyze and as asc attach autoincrement before begin
  between by cascade case cast check collate column commit conflict constraint create cross
  current current_date current_time current_timestamp database default deferrable deferred delete
  desc detach distinct do drop each else end escape except exclude exclusive exists explain fail
  filter first following for foreign from full generated glob group groups having if ignore
  immediate in index indexed initially inner insert instead intersect into is isnull join key last
  left like limit match materialized natural no not nothing notnull null nulls of offset on or
  order others outer over partition plan pragma preceding primary query raise range recursive
  references regexp reindex release rename replace restrict returning right rollback row rows
  savepoint select set table temp temporary then ties to transaction trigger unbounded union
  unique update using vacuum values view virtual when where window with without
  """

// These aren't keywords, but SQLite or the package gives each a meaning.
const other_words = """
  true FALSE rowid oid _rowid_ new old excluded main binary count sum column2 column3 a:1 1 * ?
  source member value depth _rows _side _balance _0 _1
  """

fn expect_name_is_harmless(key: Str, total: Str) {
  run("CREATE TABLE orders ([{key}] TEXT)")
  statements = install(Summary {
    name: "totals",
    source: Source { name: "orders", columns: [Column { name: key, kind: :text }] },
    group_by: [key],
    totals: [Total { name: total, aggregate: :count_rows }],
  })

  check = statements.check
  run("INSERT INTO orders VALUES ('a'), ('a'), ('b')")
  expect totals() == ["'a' 2", "'b' 1"] and query(check) == []

  run("UPDATE totals SET [{total}] = 7 WHERE [{key}] = 'a'")
  run("UPDATE totals SET [{key}] = 'c' WHERE [{key}] = 'b'")
  expect query(check).sorted()
    == ["'expected' 'a' 2", "'expected' 'b' 1", "'stored' 'a' 7", "'stored' 'c' 1"]

  make_fill_add_differences()
  run_all(statements.fill)
  expect totals() == ["'a' 2", "'b' 1"]
}

test "any word can name a grouping column or a total" {
  words = "{keywords} {other_words}".words().map(word => "{word}")
  word = words[each(0..words.size)]
  if each(true, false) {
    expect_name_is_harmless(key: word, total: "orders")
  } else {
    expect_name_is_harmless(key: "customer", total: word)
  }
}

test "any word can name a column whose different values are counted, or a group of them" {
  words = "{other_words} key_0 row_count balance select it's a\"b".words().map(word => "{word}")
  word = words[each(0..words.size)]
  (key, counted) = each<(Text, Text)>((word, "buyer"), ("day", word))
  run("CREATE TABLE orders ([{key}] TEXT, [{counted}] TEXT)")
  columns = [Column { name: key, kind: :text }, Column { name: counted, kind: :text }]
  check = install(Summary {
    name: "totals",
    source: Source { name: "orders", columns },
    group_by: [key],
    totals: [Total { name: counted, aggregate: :count_distinct(counted) }],
  }).check

  run("INSERT INTO orders VALUES ('a', 'x'), ('a', 'x'), ('a', 'y'), ('a', 'z'), ('b', 'x')")
  run("UPDATE orders SET [{counted}] = 'y' WHERE [{counted}] = 'z'")
  expect totals() == ["'a' 2 4", "'b' 1 1"] and query(check) == []
}
