// README.md's example, which first.tests keeps the same as this.

import summarytriggers { Column, Source, Summary, Total, generate, script }

const customer_totals = Summary {
  name: "customer_totals",
  source: Source {
    name: "orders",
    columns: [
      Column { name: "id", kind: :integer, origin: :row_id },
      Column { name: "customer", kind: :text },
      Column { name: "status", kind: :text },
      Column { name: "cents", kind: :integer },
    ],
  },
  filter: :compare("status", :equal, :text("paid")),
  group_by: ["customer"],
  totals: [
    Total { name: "orders", aggregate: :count_rows },
    Total { name: "spent", aggregate: :sum("cents") },
    Total { name: "largest", aggregate: :max("cents") },
  ],
}

fn main() {
  Console.print(script([
    "PRAGMA recursive_triggers = ON",
    "CREATE TABLE orders (id INTEGER PRIMARY KEY, customer TEXT, status TEXT, cents INTEGER)",
  ]))

  Console.print(script(["BEGIN IMMEDIATE"] + generate(customer_totals).install() + ["COMMIT"]))
  Console.print(script([
    "INSERT INTO orders VALUES (1, 'Ann', 'paid', 900), (2, 'Ann', 'paid', 250)",
    "INSERT INTO orders VALUES (3, 'Bo', 'paid', 400), (4, 'Bo', 'paid', 700)",
    "UPDATE orders SET status = 'refunded' WHERE id = 4",
    "SELECT customer, orders, spent, largest FROM customer_totals ORDER BY customer",
  ]))
}
