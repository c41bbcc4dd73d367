// A list of values means what IN would, and a write's cost hardly depends on its length.

import summarytriggers { Column, Condition, Source, Summary, Value }

import ./database { Sqlite, install, query, run, run_all, summary_of }

with Sqlite = process("sqlite.py")

const source = Source {
  name: "orders",
  columns: [
    Column { name: "id", kind: :integer, origin: :row_id },
    Column { name: "customer", kind: :text },
    Column { name: "sku", kind: :text },
    Column { name: "cents", kind: :integer },
  ],
}

fn create_orders() {
  run("CREATE TABLE orders (id INTEGER PRIMARY KEY, customer TEXT, sku TEXT, cents INTEGER)")
}

fn skus(count: Size) -> List<Value> { List.filled_by(count, n => Value.text("SKU-{n}")) }

const one_comparison = Condition.compare("sku", :less, :text("SKU-2"))

fn insert_orders(count: Int) -> Text {
  """
    WITH RECURSIVE numbers (i) AS (SELECT 0 UNION ALL SELECT i + 1 FROM numbers WHERE i < {count - 1})
    INSERT INTO orders (customer, sku, cents)
    SELECT 'c' || (i % 100), 'SKU-' || (i * {max(1, 2000 / count)} % 2000), 1 FROM numbers
    """
}

const add_a_cent = "UPDATE orders SET cents = cents + 1"

// Returns the steps that it takes to insert 100 orders with SKUs of every sort, and to update them.
fn steps_of(summary: Summary) -> List<Int> {
  create_orders()
  statements = install(Summary { ..summary, source })
  steps = [insert_orders(100), add_a_cent].map(write => Sqlite.count_steps(write))
  expect query(statements.check) == []
  run_all(statements.uninstall + ["DROP TABLE orders"])
  steps
}

fn expect_within_five_times(with_list: Summary, without: Summary) {
  (steps, fewest) = (steps_of(with_list), steps_of(without))
  expect steps[0] <= 5 * fewest[0] and steps[1] <= 5 * fewest[1]
}

test "a filter of 1,000 SKUs costs at most five times as much as one comparison" {
  summary = summary_of(["customer"], [:count_rows, :sum("cents")])
  listed = Summary { ..summary, source, filter: :is_one_of("sku", skus(1000)) }
  expect_within_five_times(listed, Summary { ..summary, filter: one_comparison })

  create_orders()
  check = install(listed).check
  run(insert_orders(20_000))
  expect query("SELECT t0, t1, count(*) FROM totals GROUP BY 1, 2") == ["100 100 100"]

  run(add_a_cent)
  expect query("SELECT t0, t1, count(*) FROM totals GROUP BY 1, 2") == ["100 200 100"]
  expect query(check) == []
}
