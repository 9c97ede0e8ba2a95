import ./policy { MaxNudge }
import ./samples { costing, pack }
import ./target { Percent }

fn policy_with(max_nudge: MaxNudge) -> Policy { Policy { endings: [49, 99], max_nudge } }

fn change_all(items: Items, percent: Percent, max_nudge: MaxNudge) -> List<Line> {
  family = Family(items) catch _ { panic("the old prices are in order") }
  propose(family, items.map(_ => Target.percent(percent)), policy_with(max_nudge))
}

const boxes: Items = [pack("small", 250, 399), pack("large", 500, 749)]

test "six percent would make the large box a worse deal than two small ones" {
  [small, large] = change_all(boxes, 6, max_nudge: 6.26) else panic("two lines")
  expect small is Line { asked: 423, rounded: 399, price: 399, nudge: none, .. }
  expect large is Line { asked: 794, rounded: 799, price: 749, .. }
  expect large.nudge == Nudge { rule: :unit_price, related: ["small"] }

  // 50 cents is a little over 6.25% of 7.99.
  fault = Fault { rule: :unit_price, sku: "large", related: ["small"] }
  expect change_all(boxes, 6, max_nudge: 6.25) fails Obstacle { fault, needed: 798, limit: 750 }
}

test "a lift to the margin floor counts as a nudge, and lifts the smaller pack too" {
  items: Items = [pack("small", 1, 999), costing(pack("large", 2, 1949), 1440, 20)]
  [small, large] = change_all(items, -12, max_nudge: 10) else panic("two lines")
  expect large is Line { rounded: 1699, lifted: 1849, price: 1849, nudge: none, .. }
  expect small is Line { rounded: 899, lifted: 899, price: 949, .. }
  expect small.nudge == Nudge { rule: :unit_price, related: ["large"] }

  fault = Fault { rule: :margin_floor, sku: "large" }
  expect change_all(items, -12, max_nudge: 5) fails Obstacle { fault, needed: 1849, limit: 1783 }
}

test "a price that would be too large blocks its family" {
  items: Items = [pack("yacht", 1, 999_999_999)]
  expect change_all(items, 0, max_nudge: 100)[0].price == 999_999_999
  expect change_all(items, each(0.01, 10_000), max_nudge: 100) fails Obstacle {
    fault: Fault { rule: :price_limit, .. },
    ..,
  }
}

test "lines are refused under a policy that has become stricter" {
  (family, lines) = (Family(boxes), change_all(boxes, 6, max_nudge: 10))
  expect apply(family, lines, policy_with(10)).items[1].price == 749
  expect apply(family, lines, policy_with(5)) fails Fault { rule: :nudge_limit, .. }
  expect apply(family, lines, Policy { endings: [99], max_nudge: 10 }) fails Fault {
    rule: :ending,
    ..,
  }
}
