// The table that the tests of computed values share.

import summarytriggers { Aggregate, Column, Computed, Condition, Expression, Source, Summary }

import ./database { Sqlite, query, run, summary_of }

pub const sales = Source {
  name: "orders",
  columns: [
    Column { name: "id", kind: :integer, is_nullable: false, origin: :row_id },
    Column { name: "status", kind: :text },
    Column { name: "placed", kind: :text },
    Column { name: "seconds", kind: :integer },
    Column { name: "price", kind: :integer, is_nullable: false },
    Column { name: "quantity", kind: :integer, is_nullable: false },
    Column { name: "note", kind: :text_no_case },
  ],
}

pub fn create_sales() {
  run("""
    CREATE TABLE orders (
      id INTEGER PRIMARY KEY, status TEXT, placed TEXT, seconds INTEGER,
      price INTEGER NOT NULL, quantity INTEGER NOT NULL, note TEXT
    )
    """)
}

pub fn summary_with(
  values: [(Text, Expression)],
  group_by: [Str],
  aggregates: [Aggregate],
) -> Summary {
  Summary {
    ..summary_of(group_by, aggregates),
    source: sales,
    computed: values.map(((name, expression)) => Computed { name, expression }),
  }
}

pub const cents = Expression.arithmetic(:column("price"), :times, :column("quantity"))

pub fn status_is(status: Str) -> Condition { :compare("status", :equal, :text(status)) }

pub fn real(number: F64) -> Expression { :constant(:real(number)) }

pub fn integer(number: Int) -> Expression { :constant(:integer(number)) }

pub fn text(value: Str) -> Expression { :constant(:text(value)) }

pub fn daily_values() -> List<(Text, Expression)> {
  [
    ("day", :period(:day, :column("placed"), 0)),
    ("cents", cents),
    ("paid", :choice(status_is("paid"), :column("cents"), none)),
    ("refunded", :choice(status_is("refunded"), :column("cents"), integer(0))),
  ]
}

pub fn daily_sales(values: [(Text, Expression)]) -> Summary {
  summary_with(values, ["day"], [:count_rows, :sum("paid"), :sum("refunded"), :max("cents")])
}

// Makes a write, and returns the summary's rows without their hidden counts.
pub fn after(write: Str, check: Str) -> List<Text> {
  run(write)
  expect query(check) == []
  shown = query("SELECT name FROM pragma_table_info('totals') WHERE name NOT GLOB '_*'")
  query("SELECT {shown.map(name => "totals.{name}").join(", ")} FROM totals").sorted()
}
