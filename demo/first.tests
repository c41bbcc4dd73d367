import system { FakeLog, FakeStdout }

import /tests/database { Sqlite, query_script }

with Sqlite = process("../tests/sqlite.py")

const readme: [u8] = embed "../README.md"
const example: [u8] = embed "first.stet"

test "README.md's example runs as shown, and gives the output that's shown" {
  code = example.utf8_lossy().cut_text("import ").1 else panic("it imports the package")
  expect readme.contains("```stet\nimport you/{code}```")

  var stdout = FakeStdout.new()
  exit_code = with Console = edit stdout, Log = FakeLog.new() { main() }
  expect exit_code == 0

  rows = query_script(stdout.out.utf8_lossy())
  expect rows == ["'Ann' 2 1150 900", "'Bo' 1 400 400"]

  // This is how the sqlite3 shell prints them.
  expect readme.contains("```\n{rows.join("\n").replace("'", "").replace(" ", "|")}\n```")
}
