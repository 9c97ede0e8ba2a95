import ./pricing { Nudge }

test "each stage that moved the price is listed with its cause" {
  line = Line {
    sku: "small",
    target: :percent(-10),
    old_cost: 900,
    cost: 900,
    old_price: 999,
    asked: 899,
    rounded: 899,
    lifted: 949,
    price: 999,
    nudge: Nudge { rule: :unit_price, related: [1] },
  }

  expect adjustments_of(line) == [
    Adjustment { cause: :request, from: 999, to: 899 },
    Adjustment { cause: :rule(:margin_floor), from: 899, to: 949 },
    Adjustment { cause: :rule(:unit_price), from: 949, to: 999, related: [1] },
  ]
}
