const orders = Source {
  name: "orders",
  columns: [Column { name: "cents", kind: :integer }, Column { name: "weight", kind: :real }],
}

test "a total is hidden only if it wasn't asked for, whatever it's called" {
  totals = [
    Total { name: "_rows", aggregate: :sum("cents") },
    Total { name: "_count_cents", aggregate: :sum("weight") },
    Total { name: "least", aggregate: :min("cents") },
  ]

  expect generate(Summary { name: "totals", source: orders, totals }).decisions == [
    Decision { column: "_rows", is_hidden: false, takes_fresh_looks: false },
    Decision { column: "_count_cents", is_hidden: false, takes_fresh_looks: true },
    Decision { column: "least", is_hidden: false, takes_fresh_looks: true },
    Decision { column: "__rows", is_hidden: true, takes_fresh_looks: false },
    Decision { column: "__count_cents", is_hidden: true, takes_fresh_looks: false },
  ]
}
