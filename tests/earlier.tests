// A summary that an earlier version of the package installed keeps that version's tables, indexes
// and triggers. earlier.sql is what commit 88519a4 wrote for the one below, so don't regenerate it.

import summarytriggers { Computed, Summary, generate }

import ./database { Sqlite, create_orders, query, run, run_all, summary_of, totals }

with Sqlite = process("sqlite.py")

const earlier_install: [u8] = embed "earlier.sql"

fn summary() -> Summary {
  few = Computed {
    name: "few",
    expression: :choice(
      :is_one_of("items", [:integer(1), :integer(2), :integer(3)]),
      :column("weight"),
      none,
    ),
  }

  Summary {
    ..summary_of(["customer"], [:sum("few"), :count_distinct("tag")]),
    computed: [few],
    filter: :is_one_of("status", [:text("paid"), :text("sent"), :text("held")]),
  }
}

test "a summary that an earlier version installed can be checked, filled and uninstalled" {
  create_orders()
  schema = query("SELECT sql FROM sqlite_schema")
  run("PRAGMA recursive_triggers = ON")
  for statement in earlier_install.utf8_lossy().split_text("-- next\n") { run(statement) }
  run("INSERT INTO orders (customer, status, weight, tag) VALUES ('ann', 'paid', 0.5, x'00')")

  statements = generate(summary())
  expect query(statements.check) == []

  run_all(["DELETE FROM totals"] + statements.fill)
  expect totals() == ["'ann' 0.5 1 1"]

  run_all(statements.uninstall)
  expect query("SELECT sql FROM sqlite_schema") == schema
}
