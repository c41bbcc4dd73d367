import system { FakeLog, FakeStdout }

import /tests/database { Sqlite, query_script }

with Sqlite = process("../tests/sqlite.py")

test "the demo's script shows the decisions, and the totals after each change" {
  var stdout = FakeStdout.new()
  code = with Console = edit stdout, Log = FakeLog.new() { main() }
  expect code == 0

  output = stdout.out.utf8_lossy()
  expect output.lines()[..4] == [
    "-- orders is adjusted by differences",
    "-- spent is adjusted by differences",
    "-- largest takes fresh looks",
    "-- _count_cents (hidden) is adjusted by differences",
  ]

  expect query_script(output) == [
    "'Bo pays:'",
    "'Ann' 2 1150 900",
    "'Bo' 1 400 400",
    "'Order 1 goes to Bo:'",
    "'Ann' 1 250 250",
    "'Bo' 2 1300 900",
    "'Ann is refunded:'",
    "'Bo' 2 1300 900",
    "'Rows that are wrong: 0'",
  ]
}
