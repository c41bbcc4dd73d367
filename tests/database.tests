// Helpers for the tests that run the package's SQL on a real SQLite, by way of sqlite.py.

import summarytriggers {
  Aggregate, Column, Condition, Source, Statements, Summary, Total, generate,
}

// A row is its values as SQL would write them, with spaces between.
pub type Answer = rows(List<Text>) | refused(Text)

pub port Sqlite {
  execute(statement: Str) -> Answer

  // Runs a statement, and returns how many steps SQLite's virtual machine took.
  count_steps(statement: Str) -> Int

  // Overwrites the start of one order's value in place, by sqlite3_blob_write.
  overwrite(column: Str, id: Int, text: Str) -> Answer

  // Starts a new main database, with the old one attached to it as `archive`.
  archive()
}

pub data Refused { message: Text }

pub fn query(statement: Str) -> List<Text> {
  match Sqlite.execute(statement) {
    :rows(rows) => rows
    :refused(message) => fail Refused { message }
  }
}

pub fn run(statement: Str) { _ = query(statement) }

pub fn run_all(statements: [Text]) {
  for statement in statements { run(statement) }
}

// Runs what the package's `script` wrote, and returns the rows of all its statements.
pub fn query_script(script: Str) -> List<Text> {
  // A blank line also follows each step of a trigger, but the next step is indented.
  statements = script.replace(";\n\n  ", ";\n  ").split_text(";\n\n").list()
  statements.flat_map(statement => query(statement))
}

// Goes before a statement, and gives it a table `numbers` whose `n` counts from one to the other.
pub fn with_numbers(from: Int, to: Int) -> Text {
  "WITH RECURSIVE numbers (n) AS (SELECT {from} UNION ALL SELECT n + 1 FROM numbers WHERE n < {to})"
}

pub const orders = Source {
  name: "orders",
  columns: [
    Column { name: "id", kind: :integer, is_nullable: false, origin: :row_id },
    Column { name: "customer", kind: :text },
    Column { name: "email", kind: :text_no_case },
    Column { name: "status", kind: :text },
    Column { name: "cents", kind: :integer },
    Column { name: "items", kind: :integer, is_nullable: false },
    Column { name: "weight", kind: :real },
    Column { name: "tag", kind: :blob },
  ],
}

pub fn create_orders() {
  run("""
    CREATE TABLE orders (
      id INTEGER PRIMARY KEY, customer TEXT, email TEXT COLLATE NOCASE, status TEXT,
      cents INTEGER, items INTEGER NOT NULL DEFAULT 1, weight REAL, tag BLOB
    )
    """)
}

// A third of these orders are paid, and those cost the least. None has a tag.
pub fn add_orders(from: Int, to: Int) {
  run("""
    {with_numbers(from, to)}
    INSERT INTO orders (id, email, status, cents)
    SELECT n, iif(n % 2, 'ann', NULL), iif(n % 3, 'open', 'paid'), iif(n % 3, 1000000, 0) + n
    FROM numbers
    """)
}

// A summary of the orders, named "totals", whose columns are t0, t1 and so on.
pub fn summary_of(group_by: [Str], aggregates: [Aggregate]) -> Summary {
  Summary {
    name: "totals",
    source: orders,
    group_by: group_by.map(name => "{name}"),
    totals: List.filled_by(aggregates.size, at => Total {
      name: "t{at}",
      aggregate: aggregates[at],
    }),
  }
}

pub fn count_where(filter: Condition, source: Source = orders) -> Summary {
  Summary { ..summary_of([], [:count_rows]), source, filter }
}

pub fn install(summary: Summary) -> Statements {
  statements = generate(summary)
  if summary.guards_replace { run("PRAGMA recursive_triggers = ON") }
  run_all(statements.install())
  statements
}

// Returns none if a computed value is past README.md's limit on operations.
pub fn generate_unless_too_large(summary: Summary) -> Statements? {
  generate(summary) catch problem {
    expect problem is :cannot_compute(_, :too_large)
    return none
  }
}

// Returns false if the summary is nested too deeply for SQLite, and leaves the caller to roll back.
pub fn install_unless_too_deep(statements: Statements) -> Bool {
  run("PRAGMA recursive_triggers = ON")
  run_all(statements.install()) catch Refused(refusal) {
    expect refusal.message == "parser stack overflow"
    return false
  }

  true
}

// The fill goes that way if the summary has any trigger, and is otherwise one INSERT.
pub fn make_fill_add_differences() {
  run("CREATE TRIGGER spy AFTER INSERT ON totals BEGIN SELECT 1; END")
}

pub fn totals() -> List<Text> { query("SELECT * FROM totals").sorted() }
