// Worked examples. The tests in trials/ compare `propose` with a slow model on random families.
import ./policy { Endings, MaxNudge }
import ./samples { bundle, costing, pack }
import ./target { Percent }

const usual: Endings = [49, 99]

fn policy_with(max_nudge: MaxNudge) -> Policy { Policy { endings: usual, max_nudge } }

fn change_all(items: Items, percent: Percent, max_nudge: MaxNudge) -> List<Line> {
  family = Family(items) catch _ { panic("the old prices are in order") }
  propose(
    family,
    items.map(item => Wish { target: :percent(percent), cost: item.cost }),
    policy_with(max_nudge),
    usual,
  )
}

const boxes: Items = [pack("small", 250, 399), pack("large", 500, 749)]

test "six percent would make the large box a worse deal than two small ones" {
  [small, large] = change_all(boxes, 6, max_nudge: 6.26) else panic("two lines")
  expect small is Line { asked: 423, rounded: 399, price: 399, nudge: none, .. }
  expect large is Line { asked: 794, rounded: 799, price: 749, .. }
  expect large.nudge == Nudge { rule: :unit_price, related: [0] }

  // 50 cents is a little over 6.25% of 7.99.
  fault = Fault { rule: :unit_price, sku: "large", related: ["small"] }
  expect change_all(boxes, 6, max_nudge: 6.25) fails Obstacle { fault, needed: 749, limit: 750 }
}

test "a blocked item's `needed` has an ending that it may have, or is 0 if there's no such price" {
  policy = Policy { endings: [0, 29, 49, 99], max_nudge: 0 }
  (cut, same) = (Wish { target: :percent(-50), cost: 0 }, Wish { target: :same, cost: 0 })

  // The large pack may cost 1.48 beside a small one at 0.99, and may have its own ending.
  sizes = Family([pack("small", 2, 199), pack("large", 3, 229)])
  expect propose(sizes, [cut, same], policy, [99]) fails Obstacle { needed: 129, .. }
  raised = Wish { target: :percent(30), cost: 0 }
  expect propose(sizes, [cut, raised], policy, [99]) fails Obstacle { needed: 99, .. }

  grades = Family([pack("fine", 1, 199, grade: 1), pack("plain", 1, 149)])
  expect propose(grades, [cut, cut], policy, [each(0, 99)]) fails Obstacle { needed: 0, .. }
}

test "a family that was saved with a worse deal in it is repaired by its next repricing" {
  saved = family.saved_earlier([pack("fine", 250, 399, grade: 1), pack("plain", 500, 799)])
  wishes = saved.items.map(_ => Wish { target: :percent(0), cost: 0 })
  expect propose(saved, wishes, policy_with(7), usual).map(line => Int(line.price)) == [399, 749]
  expect propose(saved, wishes, policy_with(5), usual) fails Obstacle { needed: 749, .. }
}

test "so is one whose multipacks are out of order, and an earlier proposal for that is refused" {
  items: Items = [
    pack("can", 1, 149),
    bundle("six", [("can", 6)], 599),
    bundle("twelve", [("can", 12)], 1199),
  ]
  saved = family.saved_earlier(items)
  wishes = items.map(_ => Wish { target: :percent(0), cost: 0 })
  var lines = propose(saved, wishes, policy_with(5), usual)
  expect lines.map(line => Int(line.price)) == [149, 599, 1149]

  lines[2] = Line { ..lines[2], price: 1199, nudge: none }
  expect apply(saved, lines, policy_with(5)) fails Fault { rule: :unit_price, sku: "twelve", .. }
}

test "a lift to the margin floor counts as a nudge, and lifts the smaller pack too" {
  items: Items = [pack("small", 1, 999), costing(pack("large", 2, 1949), 1440, 20)]
  [small, large] = change_all(items, -12, max_nudge: 10) else panic("two lines")
  expect large is Line { rounded: 1699, lifted: 1849, price: 1849, nudge: none, .. }
  expect small is Line { rounded: 899, lifted: 899, price: 949, .. }
  expect small.nudge == Nudge { rule: :unit_price, related: [1] }

  fault = Fault { rule: :margin_floor, sku: "large" }
  expect change_all(items, -12, max_nudge: 5) fails Obstacle { fault, needed: 1849, limit: 1783 }
}

test "a cut with no price to go to blocks its family, before any floor does" {
  family = Family([costing(pack("tea", 1, 999), 999), pack("gum", 1, 49, product: "gum")])
  wishes = family.items.map(item => Wish { target: :percent(-50), cost: item.cost })
  policy = Policy { endings: [0, 49, 99], max_nudge: 5 }
  fault = Fault { rule: :ending, sku: "gum" }
  expect propose(family, wishes, policy, [0, 99]) fails Obstacle { fault, needed: 99, limit: 49 }
  expect propose(family, wishes, policy, [0]) fails Obstacle { fault, needed: 100, limit: 49 }
}

test "a price that would be too large blocks its family" {
  items: Items = [pack("yacht", 1, 999_999_999)]
  expect change_all(items, 0, max_nudge: 100)[0].price == 999_999_999
  (percent, needed) = each((Percent(0.01), 1_000_099_999), (Percent(10_000), 100_999_999_899))
  fault = Fault { rule: :price_limit, sku: "yacht" }
  expect change_all(items, percent, max_nudge: 100) fails Obstacle {
    fault,
    needed,
    limit: max_price,
  }
}

test "so does a floor that's over the largest price, though the nudge would reach it" {
  items: Items = [costing(pack("yacht", 1, 999_999_999), 999_999_999)]
  wish = Wish { target: :same, cost: 1_000_000_000 }
  expect propose(Family(items), [wish], policy_with(100), usual) fails Obstacle {
    fault: Fault { rule: :margin_floor, sku: "yacht", related: [] },
    needed: 1_000_000_049,
    limit: 1_000_000_000,
  }
}

fn exactly(price: Price, cost: money.Cost = 0) -> Wish { Wish { target: :price(price), cost } }

test "an exact price isn't rounded or nudged, and the rest of its family gives way" {
  wishes = [Wish { target: :same, cost: 0 }, exactly(849)]
  [small, large] = propose(Family(boxes), wishes, policy_with(100), [99]) else panic("two lines")
  expect large is Line { asked: 849, rounded: 849, lifted: 849, price: 849, nudge: none, .. }
  expect small is Line { rounded: 399, price: 499, .. }
}

test "an exact price that's the obstacle is its own limit, and may have any of the shop's endings" {
  (family, policy) = (Family(boxes), policy_with(100))
  expect propose(family, [exactly(399), exactly(799)], policy, [99]) fails Obstacle {
    fault: Fault { rule: :unit_price, sku: "large", related: ["small"] },
    needed: 749,
    limit: 799,
  }

  expect propose(family, [exactly(399, cost: 400), exactly(749)], policy, [99]) fails Obstacle {
    fault: Fault { rule: :margin_floor, sku: "small", related: [] },
    needed: 449,
    limit: 399,
  }
}

test "lines are refused under a policy that has become stricter" {
  (family, lines) = (Family(boxes), change_all(boxes, 6, max_nudge: 10))
  expect apply(family, lines, policy_with(10)).items[1].price == 749
  expect apply(family, lines, policy_with(5)) fails Fault { rule: :nudge_limit, .. }
  expect apply(family, lines, Policy { endings: [99], max_nudge: 10 }) fails Fault {
    rule: :ending,
    ..,
  }
}
