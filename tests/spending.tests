// The plainest summary that the tests share: what each customer has spent.

import summarytriggers { Column, Source, Summary, Total }

import ./database { Sqlite, query, run }

pub const spending = Summary {
  name: "s",
  source: Source {
    name: "orders",
    columns: [
      Column { name: "id", kind: :integer, origin: :row_id },
      Column { name: "customer", kind: :text },
      Column { name: "cents", kind: :integer },
    ],
  },
  group_by: ["customer"],
  totals: [Total { name: "spent", aggregate: :sum("cents") }],
}

pub fn create_plain_orders() {
  run("CREATE TABLE orders (id INTEGER PRIMARY KEY, customer TEXT, cents INTEGER)")
}

// Returns the summary's rows without their hidden counts, and expects the check to pass.
pub fn spent(check: Str) -> List<Text> {
  expect query(check) == []
  query("SELECT customer, spent FROM s").sorted()
}
