// Prints a script for the sqlite3 shell, which sets up a shop's totals and then tries them out.

import summarytriggers { Column, Decision, Source, Summary, Total, generate, script }

const orders = Source {
  name: "orders",
  columns: [
    Column { name: "id", kind: :integer, origin: :row_id },
    Column { name: "customer", kind: :text },
    Column { name: "status", kind: :text },
    Column { name: "cents", kind: :integer },
  ],
}

const customer_totals = Summary {
  name: "customer_totals",
  source: orders,
  filter: :compare("status", :equal, :text("paid")),
  group_by: ["customer"],
  totals: [
    Total { name: "orders", aggregate: :count_rows },
    Total { name: "spent", aggregate: :sum("cents") },
    Total { name: "largest", aggregate: :max("cents") },
  ],
}

const create_orders: List<Text> = [
  "PRAGMA recursive_triggers = ON",
  "CREATE TABLE orders (id INTEGER PRIMARY KEY, customer TEXT, status TEXT, cents INTEGER)",
  "INSERT INTO orders VALUES (1, 'Ann', 'paid', 900), (2, 'Ann', 'paid', 250)",
]

const changes: List<(Text, Text)> = [
  ("Bo pays", "INSERT INTO orders VALUES (3, 'Bo', 'paid', 400)"),
  ("Order 1 goes to Bo", "UPDATE orders SET customer = 'Bo' WHERE id = 1"),
  ("Ann is refunded", "UPDATE orders SET status = 'refunded' WHERE id = 2"),
]

fn describe(decision: Decision) -> Text {
  upkeep = if decision.takes_fresh_looks {
    "takes fresh looks"
  } else {
    "is adjusted by differences"
  }

  "-- {decision.column}{if decision.is_hidden { " (hidden)" } else { "" }} {upkeep}"
}

fn main() {
  statements = generate(customer_totals)
  for decision in statements.decisions { Console.print(describe(decision)) }
  Console.print(script(create_orders + ["BEGIN IMMEDIATE"] + statements.install() + ["COMMIT"]))

  show = "SELECT customer, orders, spent, largest FROM customer_totals ORDER BY customer"
  for (title, change) in changes { Console.print(script(["SELECT '{title}:'", change, show])) }
  Console.print(script([
    "SELECT 'Rows that are wrong: ' || count(*) FROM (\n{statements.check}\n)",
  ]))
}
