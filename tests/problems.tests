// How a refused description's problem reads.

import summarytriggers { Summary, Total, generate }

import ./sales { daily_sales }
import ./spending { spending }

fn message_for(summary: Summary) -> Text? {
  _ = generate(summary) catch problem { return "{problem}" }
  none
}

test "a problem's message names the column, the total or the summary at fault" {
  (summary, message) = each<(Summary, Text)>(
    (Summary { ..spending, group_by: ["cost"] }, `the source has no column "cost"`),
    (
      Summary { ..spending, totals: [Total { name: "spent", aggregate: :sum("customer") }] },
      `the column "customer" doesn't hold numbers, so it can't be summed`,
    ),
    (
      Summary { ..spending, totals: [Total { name: "Customer", aggregate: :sum("cents") }] },
      `the name "Customer" is used twice, and SQLite ignores case in names`,
    ),
    (Summary { ..spending, name: "new" }, `"new" is empty, holds a NUL or is reserved by SQLite`),
    (
      Summary { ..spending, filter: :compare("cents", :less, :text("5")) },
      `the filter compares "cents" with something of another kind`,
    ),
  )

  expect message_for(summary) == message
}

test "a problem's message names the value at fault" {
  expect message_for(daily_sales([("day", :period(:day, :column("placed"), 900))]))
    == `the computed value "day" has an offset that isn't from -840 to 840 minutes`
}
