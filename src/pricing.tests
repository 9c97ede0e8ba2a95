import random
import ./family { Count }
import ./policy { Endings, MaxNudge }
import ./samples { bundle, costing, pack }
import ./suggestion { smallest_nudge }
import ./target { Percent }

const usual: Endings = [49, 99]

fn policy_with(max_nudge: MaxNudge) -> Policy { Policy { endings: usual, max_nudge } }

fn change_all(items: Items, percent: Percent, max_nudge: MaxNudge) -> List<Line> {
  family = Family(items) catch _ { panic("the old prices are in order") }
  propose(
    family,
    items.map(item => Wish { target: :percent(percent), cost: item.cost }),
    policy_with(max_nudge),
    usual,
  )
}

const boxes: Items = [pack("small", 250, 399), pack("large", 500, 749)]

test "six percent would make the large box a worse deal than two small ones" {
  [small, large] = change_all(boxes, 6, max_nudge: 6.26) else panic("two lines")
  expect small is Line { asked: 423, rounded: 399, price: 399, nudge: none, .. }
  expect large is Line { asked: 794, rounded: 799, price: 749, .. }
  expect large.nudge == Nudge { rule: :unit_price, related: [0] }

  // 50 cents is a little over 6.25% of 7.99.
  fault = Fault { rule: :unit_price, sku: "large", related: ["small"] }
  expect change_all(boxes, 6, max_nudge: 6.25) fails Obstacle { fault, needed: 749, limit: 750 }
}

test "a blocked item's `needed` has an ending that it may have, or is 0 if there's no such price" {
  policy = Policy { endings: [0, 29, 49, 99], max_nudge: 0 }
  (cut, same) = (Wish { target: :percent(-50), cost: 0 }, Wish { target: :same, cost: 0 })

  // The large pack may cost 1.48 beside a small one at 0.99, and may have its own ending.
  sizes = Family([pack("small", 2, 199), pack("large", 3, 229)])
  expect propose(sizes, [cut, same], policy, [99]) fails Obstacle { needed: 129, .. }
  raised = Wish { target: :percent(30), cost: 0 }
  expect propose(sizes, [cut, raised], policy, [99]) fails Obstacle { needed: 99, .. }

  grades = Family([pack("fine", 1, 199, grade: 1), pack("plain", 1, 149)])
  expect propose(grades, [cut, cut], policy, [each(0, 99)]) fails Obstacle { needed: 0, .. }
}

test "a family that was saved with a worse deal in it is repaired by its next repricing" {
  saved = family.saved_earlier([pack("fine", 250, 399, grade: 1), pack("plain", 500, 799)])
  wishes = saved.items.map(_ => Wish { target: :percent(0), cost: 0 })
  expect propose(saved, wishes, policy_with(7), usual).map(line => Int(line.price)) == [399, 749]
  expect propose(saved, wishes, policy_with(5), usual) fails Obstacle { needed: 749, .. }
}

test "so is one whose multipacks are out of order, and an earlier proposal for that is refused" {
  items: Items = [
    pack("can", 1, 149),
    bundle("six", [("can", 6)], 599),
    bundle("twelve", [("can", 12)], 1199),
  ]
  saved = family.saved_earlier(items)
  wishes = items.map(_ => Wish { target: :percent(0), cost: 0 })
  var lines = propose(saved, wishes, policy_with(5), usual)
  expect lines.map(line => Int(line.price)) == [149, 599, 1149]

  lines[2] = Line { ..lines[2], price: 1199, nudge: none }
  expect apply(saved, lines, policy_with(5)) fails Fault { rule: :unit_price, sku: "twelve", .. }
}

test "a lift to the margin floor counts as a nudge, and lifts the smaller pack too" {
  items: Items = [pack("small", 1, 999), costing(pack("large", 2, 1949), 1440, 20)]
  [small, large] = change_all(items, -12, max_nudge: 10) else panic("two lines")
  expect large is Line { rounded: 1699, lifted: 1849, price: 1849, nudge: none, .. }
  expect small is Line { rounded: 899, lifted: 899, price: 949, .. }
  expect small.nudge == Nudge { rule: :unit_price, related: [1] }

  fault = Fault { rule: :margin_floor, sku: "large" }
  expect change_all(items, -12, max_nudge: 5) fails Obstacle { fault, needed: 1849, limit: 1783 }
}

test "a cut with no price to go to blocks its family, before any floor does" {
  family = Family([costing(pack("tea", 1, 999), 999), pack("gum", 1, 49, product: "gum")])
  wishes = family.items.map(item => Wish { target: :percent(-50), cost: item.cost })
  policy = Policy { endings: [0, 49, 99], max_nudge: 5 }
  fault = Fault { rule: :ending, sku: "gum" }
  expect propose(family, wishes, policy, [0, 99]) fails Obstacle { fault, needed: 99, limit: 49 }
  expect propose(family, wishes, policy, [0]) fails Obstacle { fault, needed: 100, limit: 49 }
}

test "a price that would be too large blocks its family" {
  items: Items = [pack("yacht", 1, 999_999_999)]
  expect change_all(items, 0, max_nudge: 100)[0].price == 999_999_999
  (percent, needed) = each((Percent(0.01), 1_000_099_999), (Percent(10_000), 100_999_999_899))
  fault = Fault { rule: :price_limit, sku: "yacht" }
  expect change_all(items, percent, max_nudge: 100) fails Obstacle {
    fault,
    needed,
    limit: max_price,
  }
}

test "so does a floor that's over the largest price, though the nudge would reach it" {
  items: Items = [costing(pack("yacht", 1, 999_999_999), 999_999_999)]
  wish = Wish { target: :same, cost: 1_000_000_000 }
  expect propose(Family(items), [wish], policy_with(100), usual) fails Obstacle {
    fault: Fault { rule: :margin_floor, sku: "yacht", related: [] },
    needed: 1_000_000_049,
    limit: 1_000_000_000,
  }
}

fn exactly(price: Price, cost: money.Cost = 0) -> Wish { Wish { target: :price(price), cost } }

test "an exact price isn't rounded or nudged, and the rest of its family gives way" {
  wishes = [Wish { target: :same, cost: 0 }, exactly(849)]
  [small, large] = propose(Family(boxes), wishes, policy_with(100), [99]) else panic("two lines")
  expect large is Line { asked: 849, rounded: 849, lifted: 849, price: 849, nudge: none, .. }
  expect small is Line { rounded: 399, price: 499, .. }
}

test "an exact price that's the obstacle is its own limit, and may have any of the shop's endings" {
  (family, policy) = (Family(boxes), policy_with(100))
  expect propose(family, [exactly(399), exactly(799)], policy, [99]) fails Obstacle {
    fault: Fault { rule: :unit_price, sku: "large", related: ["small"] },
    needed: 749,
    limit: 799,
  }

  expect propose(family, [exactly(399, cost: 400), exactly(749)], policy, [99]) fails Obstacle {
    fault: Fault { rule: :margin_floor, sku: "small", related: [] },
    needed: 449,
    limit: 399,
  }
}

test "lines are refused under a policy that has become stricter" {
  (family, lines) = (Family(boxes), change_all(boxes, 6, max_nudge: 10))
  expect apply(family, lines, policy_with(10)).items[1].price == 749
  expect apply(family, lines, policy_with(5)) fails Fault { rule: :nudge_limit, .. }
  expect apply(family, lines, Policy { endings: [99], max_nudge: 10 }) fails Fault {
    rule: :ending,
    ..,
  }
}

// The rest of this file compares `propose` with a search of every combination of prices. The search
// uses none of the rounding, the links or the repair, and leaves it to Family to say what's in
// order.

data Trial {
  family: Family,
  targets: List<Target>,
  costs: List<money.Cost>,
  policy: Policy,
  endings: Endings,
}

fn is_in_order(items: [Item], prices: [Price]) -> Bool {
  _ = Family(List.filled_by(items.size, at => Item { ..items[at], price: prices[at] })) catch _ {
    return false
  }

  true
}

// An item that no change covers may also keep its own ending, and an exact price may have any of
// the shop's.
fn Trial.permitted_prices(self, item: Item, target: Target) -> List<Price> {
  cents = List.filled_by(100, at => at).filter(ending => {
    if target is :price(_) { return @policy.endings.has(ending) }
    @endings.has(ending) or (target is :same and ending == item.price % 100)
  })

  List
    .filled_by(41, at => 100 * at)
    .flat_map(start => cents.filter_map(end => Price.of(start + end)))
}

fn has_margin(price: Int, cost: Int, margin: money.Margin) -> Bool {
  (price - cost) * 10_000 >= price * margin.units
}

fn slowly_rounded(item: Item, target: Target, permitted: [Price]) -> Price {
  percent = match target {
    :percent(given) => given
    :margin(margin) => return permitted.first_where(price => has_margin(price, item.cost, margin))
      else panic("small")
    :same => return item.price
    :price(exact) => return exact
  }

  asked = item.price.mul_div(10_000 + percent.units, 10_000, :half_up) else panic("small")
  permitted
      .filter(
        price => not (percent < 0 and price > item.price)
          and not (percent > 0 and price < item.price)
      )
      .min_by(price => ((price - asked).abs(), -price))
    else panic("no trial's price is under 1.00")
}

fn combinations(choices: [List<Price>]) -> List<List<Price>> {
  var all: List<List<Price>> = [[]]
  for prices in choices {
    all = all.flat_map(start => prices.map(price => start + [price]))
  }

  all
}

// What a trial came to, so that a test can tell that it tried every kind of case.
type Verdict = blocked(Rule) | only_rounded | lowered(Rule) | raised(Rule)

// What the slow version makes of a trial. `items` have their new costs, and `choices` has the
// permitted prices that are within each one's nudge, which is in cents.
data Setting {
  items: List<Item>,
  permitted: List<List<Price>>,
  rounded: List<Price>,
  nudges: List<Int>,
  choices: List<List<Price>>,
}

fn Trial.setting(self) -> Setting {
  items = List.filled_by(@costs.size, at => Item { ..@family.items[at], cost: @costs[at] })
  permitted = List.filled_by(items.size, at => @permitted_prices(items[at], @targets[at]))
  rounded = List.filled_by(items.size, at => slowly_rounded(items[at], @targets[at], permitted[at]))
  nudges = List.filled_by(items.size, at => {
    if @targets[at] is :price(_) { 0 } else { rounded[at] * @policy.max_nudge.units / 10_000 }
  })

  choices = List.filled_by(items.size, at => permitted[at].filter(price => {
    (price - rounded[at]).abs() <= nudges[at]
  }))

  Setting { items, permitted, rounded, nudges, choices }
}

fn Trial.wishes(self) -> List<Wish> {
  List.filled_by(@costs.size, at => Wish { target: @targets[at], cost: @costs[at] })
}

fn Trial.propose(self) -> List<Line> { propose(@family, @wishes(), @policy, @endings) }

fn compare_with_search(trial: Trial) -> List<Verdict> {
  setting = trial.setting()
  Setting { items, rounded, choices, .. } = setting
  repairs = combinations(choices).filter(prices => is_in_order(items, prices))
  lines = trial.propose() catch obstacle {
    expect repairs.is_empty()
    expect_true_obstacle(obstacle, setting)
    return [:blocked(obstacle.fault.rule)]
  }

  prices: List<Price> = lines.map(line => line.price)
  expect lines.map(line => line.rounded) == rounded
  expect repairs.has(prices)

  // No other repair is as near to the rounded prices for every item.
  for other in repairs {
    is_as_near = every at in 0..items.size {
      min(rounded[at], prices[at]) <= other[at] <= max(rounded[at], prices[at])
    }

    expect other == prices or not is_as_near
  }

  expect_fewest_rises(prices, lines.map(line => line.lifted), repairs)
  _ = expect_good_causes(setting, lines)

  // Raising a whole family never makes any of it cheaper, if it may keep its endings.
  if trial.endings == trial.policy.endings
      and trial.targets.all(target => target is :percent(percent) and percent >= 0) {
    expect lines.all(line => line.price >= line.old_price)
  }

  if lines.all(line => line.nudge is none) { return [:only_rounded] }
  lines.filter_map(line => line.nudge.map(nudge => {
    if line.price > line.lifted { Verdict.raised(nudge.rule) } else { Verdict.lowered(nudge.rule) }
  }))
}

// Of all the `repairs`, `prices` is the one that NOTES.md asks for.
fn expect_fewest_rises(prices: [Price], lifted: [Price], repairs: [List<Price>]) {
  rises = rises_of(prices, lifted)
  for other in repairs {
    other_rises = rises_of(other, lifted)

    // No rise could be any smaller, however far the others were lowered, unless another one grew.
    expect other_rises == rises or any at in 0..rises.size { other_rises[at] > rises[at] }

    // If there's a choice of what to raise, the items listed first are spared.
    expect rises <= other_rises

    // Nothing is lowered further than those rises leave it to be.
    expect other_rises != rises or every at in 0..prices.size { other[at] <= prices[at] }
  }
}

fn rises_of(prices: [Price], lifted: [Price]) -> List<Int> {
  List.filled_by(prices.size, at => max(prices[at] - lifted[at], 0))
}

// The obstacle shows by itself that there's no repair.
fn expect_true_obstacle(obstacle: Obstacle, setting: Setting) {
  Setting { items, permitted, rounded, nudges, choices } = setting
  Obstacle { fault, needed, limit } = obstacle
  at = position_of(fault.sku, items)
  floor = permitted[at].first_where(
    price => has_margin(price, items[at].cost, items[at].min_margin)
  ) else panic("small")
  nudge = nudges[at]
  if fault.rule is :margin_floor {
    expect fault.related.is_empty()
    expect needed == floor and limit == rounded[at] + nudge and needed > limit
    return
  }

  // The item has to come down to `needed`, which is past its limit.
  expect limit == max(rounded[at] - nudge, floor)
  expect needed < limit

  // That's what the rule allows it, at some prices that the related items may have.
  related = fault.related.map(sku => position_of(sku, items))
  expect combinations(related.map(each => choices[each])).any(prices => {
    others =
      List.filled_by(related.size, each => Item { ..items[related[each]], price: prices[each] })
    most_allowed(fault.rule, items[at], others) is some(most)
      and highest_up_to(most, permitted[at]) == needed
  })

  // And they can't go high enough for it to allow more.
  highest = highest_in_order(items, choices, permitted) else return
  expect most_allowed(fault.rule, items[at], related.map(each => highest[each])) is some(most)
    and highest_up_to(most, permitted[at]) <= needed
}

fn highest_up_to(most: Int, permitted: [Price]) -> Int {
  permitted.last_where(price => price <= most) else return 0
}

fn position_of(sku: Name, items: [Item]) -> Size {
  items.find_where(item => item.sku == sku) else panic("it's in the family")
}

// The highest prices that would be in order, if they had no floors and could be nudged down by any
// amount. It's none if there are no such prices.
fn highest_in_order(
  items: [Item],
  choices: [List<Price>],
  permitted: [List<Price>],
) -> List<Item>? {
  var highest = List.filled_by(items.size, at => {
    Item {
      ..costing(items[at], 0),
      price: choices[at].last() else panic("it has its rounded price"),
    }
  })

  loop {
    _ = Family(highest) catch fault {
      at = position_of(fault.sku, items)
      edit too_dear = highest[at]
      too_dear.price = try permitted[at].last_where(price => price < too_dear.price)
      continue
    }

    return highest
  }
}

// How far a nudge can be followed. A `shared` one needed more than one part of a bundle to explain.
type Trail = direct | indirect | shared | lost

// Each nudge names a true cause, and following `related` from it leads to one whose rule was broken
// before anything was nudged. It may fail to only if the nudged items have different endings, and
// no true causes would do better.
fn expect_good_causes(setting: Setting, lines: [Line]) -> List<Trail> {
  Setting { items, permitted, .. } = setting
  prices: List<Price> = lines.map(line => line.price)
  shown = lines.map(line => if line.nudge is some(nudge) { [copy nudge] } else { List<Nudge>() })
  is_traced = traced(setting, lines, shown)
  nudged = List.filled_by(lines.size, at => at).filter(at => lines[at].nudge is not none)
  possible = List.filled_by(lines.size, at => true_causes(setting, lines, at))
  could_be_traced = traced(setting, lines, possible)

  var trails = List<Trail>()
  for at, line in lines {
    item = items[at]
    expect permitted[at].first_where(
      price => price >= line.rounded and has_margin(price, item.cost, item.min_margin)
    ) == line.lifted
    expect (line.nudge is none) == (line.price == line.lifted)
    nudge = line.nudge else continue

    if not possible[at].has(nudge) and not could_be_traced[at] {
      expect_shared_cause(setting, lines, at, nudge, possible)
      expect is_traced[at]
      trails.push(:shared)
      continue
    }

    expect_true_cause(items, prices, at, line, nudge, permitted[at])
    if is_traced[at] {
      trails.push(if was_broken(setting, lines, at, nudge) { :direct } else { :indirect })
    } else {
      expect not could_be_traced[at] and nudged.any(other => permitted[other] != permitted[at])
      trails.push(:lost)
    }
  }

  trails
}

// For each item, whether its `causes` can be followed to one that was broken to begin with.
fn traced(setting: Setting, lines: [Line], causes: [List<Nudge>]) -> List<Bool> {
  is_start =
    List.filled_by(lines.size, at => causes[at].any(it => was_broken(setting, lines, at, it)))
  List.filled_by(lines.size, at => reached(at, causes).any(other => is_start[other]))
}

// The item, and all that `related` leads to from it.
fn reached(start: Size, causes: [List<Nudge>]) -> List<Size> {
  var found: List<Size> = [start], done = 0
  while found.get(done) is some(at) {
    for other in causes[at].flat_map(cause => cause.related) { found.push_unique(other) }
    done += 1
  }

  found
}

fn was_broken(setting: Setting, lines: [Line], at: Size, nudge: Nudge) -> Bool {
  is_broken(setting.items, lines.map(line => line.lifted), at, lines[at], nudge)
}

// Whether these prices break the rule that holds the item down, or for which it holds another up.
fn is_broken(items: [Item], prices: [Price], at: Size, line: Line, nudge: Nudge) -> Bool {
  var dear = at, others = copy nudge.related
  if line.price > line.lifted {
    dear = nudge.related[0]
    others = if nudge.rule is :bundle_saving { parts_of(items, dear) } else { [at] }
    if not others.has(at) { return false }
  }

  priced = others.map(other => Item { ..items[other], price: prices[other] })
  most_allowed(nudge.rule, items[dear], priced) is some(most) and prices[dear] > most
}

fn parts_of(items: [Item], at: Size) -> List<Size> {
  :bundle(parts) = items[at].kind else return []
  parts.keys().map(sku => position_of(sku, items)).sorted()
}

fn step_back(line: Line, permitted: [Price]) -> Price {
  step = permitted.find(line.price) else panic("it's permitted")
  permitted[if line.price < line.lifted { step + 1 } else { step - 1 }]
}

// Every rule, with any other items, that one step back would break.
fn true_causes(setting: Setting, lines: [Line], at: Size) -> List<Nudge> {
  line = lines[at]
  if line.price == line.lifted { return [] }
  var prices: List<Price> = lines.map(each => each.price)
  prices[at] = step_back(line, setting.permitted[at])
  groups: List<List<Size>> =
    List.filled_by(lines.size, other => List.filled(1, Size(other))) + [parts_of(setting.items, at)]
  order_rules
    .flat_map(rule => groups.map(related => Nudge { rule, related }))
    .filter(nudge => nudge.related.size == 1 or line.price < line.lifted)
    .filter(nudge => is_broken(setting.items, prices, at, line, nudge))
}

// The item was raised for a bundle, and may name the parts that fell too. The bundle would cost
// more than its parts if it stepped back, along with the raised items that would have to follow it.
fn expect_shared_cause(
  setting: Setting,
  lines: [Line],
  at: Size,
  nudge: Nudge,
  possible: [List<Nudge>],
) {
  expect nudge.rule is :bundle_saving and lines[at].price > lines[at].lifted
  fallen =
    parts_of(setting.items, nudge.related[0]).filter(it => lines[it].price < lines[it].lifted)
  expect nudge.related.size == 1 or nudge.related[1..] == fallen

  is_raised = lines.map(line => line.price > line.lifted)
  pulls: List<List<Nudge>> =
    List.filled_by(lines.size, it => if is_raised[it] { possible[it] } else { [] })
  var prices: List<Price> = lines.map(line => line.price)
  for other in reached(at, pulls) {
    if is_raised[other] and other != nudge.related[0] {
      prices[other] = step_back(lines[other], setting.permitted[other])
    }
  }

  expect is_broken(setting.items, prices, at, lines[at], nudge)
}

// One step back would break the rule that the line names, with just the items that it names.
fn expect_true_cause(
  items: [Item],
  prices: [Price],
  at: Size,
  line: Line,
  nudge: Nudge,
  permitted: [Price],
) {
  (item, is_lowered) = (items[at], line.price < line.lifted)
  var moved = List.filled_by(items.size, each => Item { ..items[each], price: prices[each] })
  moved[at].price = step_back(line, permitted)
  expect Family(moved) fails Fault { .. }

  // A lowered price names all that hold it down, and a raised one names the item that it holds up.
  related = nudge.related.map(each => moved[each])
  if is_lowered {
    expect most_allowed(nudge.rule, moved[at], related) is some(most) and moved[at].price > most
  } else {
    expect related.size == 1
    held_up = related[0]
    holders: List<Item> = match held_up.kind {
      :bundle(parts) if nudge.rule is :bundle_saving => moved.filter(each => parts.has(each.sku))
      else => [moved[at]]
    }

    expect holders.has(moved[at])
    expect most_allowed(nudge.rule, held_up, holders) is some(most) and held_up.price > most
  }

  // A bundle can't be checked without all of its parts.
  if (related + [item]).all(each => each.kind is :pack(_)) {
    expect Family(related + [moved[at]]) fails Fault { rule, .. } and rule == nudge.rule
  }
}

// The most that `rule` lets `item` cost beside `others`, from the table in README.md. It's none if
// the rule doesn't compare the item with exactly those.
fn most_allowed(rule: Rule, item: Item, others: [Item]) -> Int? {
  if item.kind is :bundle(parts) and rule is :bundle_saving {
    if others.map(other => other.sku).sorted() != parts.keys().sorted() { return none }
    return others.sum(part => parts[part.sku] * part.price)
  }

  [other] = others else return none
  match (item.kind, other.kind) {
    (:pack(own), :pack(its)) if own.product == its.product => match rule {
      :unit_price if own.grade <= its.grade and own.size > its.size =>
        other.price * own.size / its.size
      :pack_price if own.grade == its.grade and own.size < its.size => other.price
      :grade if own.grade < its.grade and own.size <= its.size => other.price - 1
      else => none
    }
    (:bundle(own), :bundle(its)) if own.size == 1 and own.keys() == its.keys() => {
      (count, other_count) = (own.values()[0], its.values()[0])
      match rule {
        :unit_price if count > other_count => other.price * count / other_count
        :pack_price if count < other_count => other.price
        else => none
      }
    }
    (_, :bundle(parts)) if rule is :bundle_part and parts.has(item.sku) => other.price
    else => none
  }
}

// Generated families are seldom in order, and seldom near enough to their limits to need a nudge.
// So this one starts from prices that are almost proportional to size.
fn random_trial(edit rng: random.Rng) -> Trial {
  endings: Endings = match rng.below(3) {
    0 => [49, 99]
    1 => [99]
    else => [0, 25, 95]
  }

  policy = Policy { endings, max_nudge: MaxNudge(rng.below(20)) }
  loop {
    var items = List<Item>()
    for at in 0..2 + rng.below(3) {
      (size, grade) = (2 + rng.below(3), rng.below(3) / 2)
      price = rounding.up(size * (100 + rng.below(20)) + grade * rng.below(80), endings)
      items.push(pack("{at}", size, price, grade, if rng.below(6) == 0 { "pot" } else { none }))
    }

    if rng.below(2) == 0 {
      price =
        rounding.down(items[0].price + items[1].price - rng.below(2) * rng.below(200), endings)
      items.insert(rng.below(3), bundle("set", [("0", 1), ("1", 1)], price))
    }

    return repricing_of(items, policy, edit rng) else continue
  }
}

// Gives the items costs and targets. It's none if they're out of order to begin with.
fn repricing_of(take items: List<Item>, policy: Policy, edit rng: random.Rng) -> Trial? {
  for edit item in items {
    item = costing(item, item.price * (50 + rng.below(41)) / 100, 10)
  }

  family = Family(items) catch _ { return none }
  shared = random_target(edit rng)
  targets = items.map(_ => if rng.below(4) == 0 { random_target(edit rng) } else { shared })
  costs: List<money.Cost> =
    items.map(item => item.cost + if rng.below(8) == 0 { rng.below(100) } else { 0 })
  Trial { family, targets, costs, policy, endings: policy.endings }
}

fn random_target(edit rng: random.Rng) -> Target {
  match rng.below(6) {
    0 => :same
    1 => :margin(money.Margin(10 + rng.below(25)))
    else => :percent(Percent.units(rng.below(4_000) - 2_000))
  }
}

// Two or three packs and one to three bundles, which share their parts. A bundle has any of the
// packs, in any order and up to three of each, and costs about its least or about its most.
fn trial_with_bundles(edit rng: random.Rng) -> Trial {
  endings: Endings = if rng.below(2) == 0 { [49, 99] } else { [99] }
  policy = Policy { endings, max_nudge: MaxNudge(5 + rng.below(20)) }
  loop {
    packs = List.filled_by(2 + rng.below(2), at => {
      size = 3 + rng.below(3)
      price = rounding.up(size * (100 + rng.below(20)), endings)
      pack("{at}", size, price, product: "{rng.below(3)}")
    })

    var items = copy packs
    for at in 0..1 + rng.below(3) {
      var chosen = copy packs
      rng.shuffle(edit chosen)
      chosen.truncate(1 + rng.below(packs.size))
      counts: List<Count> =
        chosen.map(_ => Count(if rng.below(3) == 0 { 2 + rng.below(2) } else { 1 }))
      parts = List.filled_by(chosen.size, each => (chosen[each].sku, counts[each]))
      most = List.filled_by(chosen.size, each => counts[each] * chosen[each].price).sum()
      least = chosen.map(part => part.price).max() else panic("it has a part")
      price = if rng.below(3) == 0 { least } else { rounding.down(most, endings) }
      if price <= 2_000 { items.push(bundle("set {at}", parts, price)) }
    }

    rng.shuffle(edit items)
    return repricing_of(items, policy, edit rng) else continue
  }
}

// Two flavors, and two to four multipacks of them, whose prices are almost proportional to their
// counts, or almost the same.
fn trial_with_multipacks(edit rng: random.Rng) -> Trial {
  endings: Endings = if rng.below(2) == 0 { [49, 99] } else { [99] }
  policy = Policy { endings, max_nudge: MaxNudge(5 + rng.below(15)) }
  loop {
    var items: List<Item> = [pack("cola", 1, 199), pack("lime", 1, 199)]
    is_flat = rng.below(3) == 0
    for at in 0..2 + rng.below(3) {
      count = Count(3 + rng.below(4))
      price = rounding.up(if is_flat { 500 } else { count * (130 + rng.below(20)) }, endings)
      items.push(bundle("set {at}", [(items[rng.below(5) / 4].sku, count)], price))
    }

    rng.shuffle(edit items)
    return repricing_of(items, policy, edit rng) else continue
  }
}

const order_rules: List<Rule> = [:unit_price, :pack_price, :grade, :bundle_saving, :bundle_part]

test "a family is blocked only if nothing repairs it, no nudge is needless, and each reason is true" {
  set_time_limit(120s)
  var rng = random.new(1)
  verdicts = List.filled_by(20_000, _ => compare_with_search(random_trial(edit rng)))
  expect verdicts.count(each => each.has(:blocked(:margin_floor))) >= 200
  expect verdicts.count(each => each.has(:only_rounded)) >= 200
  expect verdicts.count(each => each.any(verdict => verdict is :raised(_))) >= 200
  expect verdicts.count(each => each.all(verdict => verdict is :lowered(_))) >= 200
  for rule in order_rules {
    expect verdicts.count(each => each.has(:blocked(rule))) >= 5
    expect verdicts.count(each => each.has(:lowered(rule))) >= 5
    expect verdicts.count(each => each.has(:raised(rule))) >= 5
  }
}

test "the same holds with several bundles, which have any number of parts and several of each" {
  set_time_limit(180s)
  var rng = random.new(2)
  verdicts = List.filled_by(20_000, _ => compare_with_search(trial_with_bundles(edit rng)))
  for rule in [Rule.bundle_saving, :bundle_part] {
    expect verdicts.count(each => each.has(:blocked(rule))) >= 200
    expect verdicts.count(each => each.has(:lowered(rule))) >= 200
    expect verdicts.count(each => each.has(:raised(rule))) >= 200
  }
}

test "and on ladders of multipacks" {
  set_time_limit(120s)
  var rng = random.new(5)
  verdicts = List.filled_by(10_000, _ => compare_with_search(trial_with_multipacks(edit rng)))
  for rule in [Rule.unit_price, :pack_price] {
    expect verdicts.count(each => each.has(:blocked(rule))) >= 20
    expect verdicts.count(each => each.has(:lowered(rule))) >= 20
    expect verdicts.count(each => each.has(:raised(rule))) >= 20
  }
}

test "and when a repricing rounds to one of the shop's endings, and covers just some of the items" {
  set_time_limit(120s)
  var rng = random.new(4), verdicts = List<List<Verdict>>()
  for _ in 0..15_000 {
    var trial = random_trial(edit rng)
    trial.endings = [trial.policy.endings[rng.below(trial.policy.endings.size)]]
    for edit target in trial.targets {
      if rng.below(2) == 0 { target = :same }
    }

    verdicts.push(compare_with_search(trial))
  }

  expect verdicts.count(each => each.has(:only_rounded)) >= 200
  expect verdicts.count(each => each.any(verdict => verdict is :blocked(_))) >= 200
  expect verdicts.count(each => each.any(verdict => verdict is :lowered(_))) >= 200
  expect verdicts.count(each => each.any(verdict => verdict is :raised(_))) >= 50
}

// Some items have exact prices near their old ones, and the rest may round to just one ending.
fn trial_with_exact_prices(edit rng: random.Rng) -> Trial {
  var trial = match rng.below(6) {
    0 => trial_with_bundles(edit rng)
    1 => trial_with_multipacks(edit rng)
    else => random_trial(edit rng)
  }

  endings = copy trial.policy.endings
  if rng.below(2) == 0 { trial.endings = [endings[rng.below(endings.size)]] }
  for at, item in trial.family.items {
    near = rounding.up(item.price + rng.below(150) - 75, endings)
    if rng.below(3) == 0 { trial.targets[at] = :price(near) }
  }

  trial
}

test "and when some of the items have exact prices" {
  set_time_limit(120s)
  var rng = random.new(6)
  verdicts = List.filled_by(20_000, _ => compare_with_search(trial_with_exact_prices(edit rng)))
  expect verdicts.count(each => each.has(:blocked(:margin_floor))) >= 200
  expect verdicts.count(each => each.has(:only_rounded)) >= 200
  for rule in order_rules {
    expect verdicts.count(each => each.has(:blocked(rule))) >= 5
    expect verdicts.count(each => each.has(:lowered(rule))) >= 5
    expect verdicts.count(each => each.has(:raised(rule))) >= 5
  }
}

fn Trial.with_nudge(self, max_nudge: MaxNudge) -> Trial {
  Trial { ..self, policy: Policy { ..@policy, max_nudge } }
}

fn Trial.has_repair(self) -> Bool {
  Setting { items, choices, .. } = @setting()
  combinations(choices).any(prices => is_in_order(items, prices))
}

test "a suggestion has the smallest nudge that leaves a repair, and prices that work as exact ones" {
  set_time_limit(120s)
  var rng = random.new(7), larger = 0, hopeless = 0
  for _ in 0..4_000 {
    trial = if rng.below(2) == 0 {
      random_trial(edit rng)
    } else {
      trial_with_exact_prices(edit rng)
    }

    some(found) = smallest_nudge(trial.family, trial.wishes(), trial.policy, trial.endings) else {
      expect trial.with_nudge(100).propose() fails Obstacle { .. }
      hopeless += 1
      continue
    }

    expect found.lines == trial.with_nudge(found.max_nudge).propose()
    if found.max_nudge != trial.policy.max_nudge {
      expect found.max_nudge > trial.policy.max_nudge
      expect not trial.with_nudge(found.max_nudge - 0.01).has_repair()
      larger += 1
    }

    exact = Trial { ..trial, targets: found.lines.map(line => Target.price(line.price)) }
    expect exact.propose().map(line => line.price) == found.lines.map(line => line.price)
  }

  expect larger >= 200 and hopeless >= 200
}

// Up to 30 packs, on long ladders with flavors and grades, and a few bundles of them.
fn large_trial(edit rng: random.Rng) -> Trial {
  endings: Endings = if rng.below(2) == 0 {
    [49, 99]
  } else {
    List.filled_by(10, at => 10 * at + 9)
  }

  // The old prices have other endings, which the shop has to permit too.
  policy = Policy { endings: List.filled_by(100, at => at), max_nudge: MaxNudge(5 + rng.below(40)) }
  loop {
    var items = List.filled_by(6 + rng.below(25), at => {
      (size, grade) = (3 + rng.below(8), rng.below(3))
      pack("{at}", size, 100 * size + 30 * grade + 40, grade, "{rng.below(5) / 4}")
    })

    for at in 0..rng.below(4) {
      (first, second) = (copy items[rng.below(3)], copy items[3 + rng.below(3)])
      price = max(first.price, second.price) + rng.below(2) * 340
      items.push(bundle("set {at}", [(first.sku, 1), (second.sku, 1)], price))
    }

    rng.shuffle(edit items)
    trial = repricing_of(items, policy, edit rng) else continue
    return Trial { ..trial, endings }
  }
}

// `propose` panics if its own answer breaks a rule, so this also tests that it never does.
test "a family that's too large to search gives true reasons too" {
  set_time_limit(120s)
  var rng = random.new(3), blocked = 0, nudged = 0
  for _ in 0..1_000 {
    trial = large_trial(edit rng)
    setting = trial.setting()
    lines = trial.propose() catch obstacle {
      expect_true_obstacle(obstacle, setting)
      if obstacle.fault.rule is not :margin_floor { blocked += 1 }
      continue
    }

    _ = expect_good_causes(setting, lines)
    if lines.count(line => line.nudge is not none) >= 5 { nudged += 1 }
  }

  expect blocked >= 100 and nudged >= 100
}

// Packs of almost one size, and bundles that cost as much as their dearest part or as all of them.
// So many of the items can't move without each other.
fn trial_with_ties(edit rng: random.Rng) -> Trial {
  endings: Endings = match rng.below(3) {
    0 => [49, 99]
    1 => [99]
    else => [0, 25, 95]
  }

  policy = Policy { endings, max_nudge: MaxNudge(10 + rng.below(30)) }
  loop {
    base = 100 + rng.below(700)
    packs = List.filled_by(2 + rng.below(4), at => {
      (grade, times) = (rng.below(4) / 3, 1 + rng.below(6) / 5)
      price = rounding.up(rounding.up(base, endings) + grade, endings) * times
      size = times * (450 + 2 * rng.below(4))
      pack("{at}", size, rounding.down(price, endings), grade, "{rng.below(5) / 4}")
    })

    var items = copy packs
    for at in 0..rng.below(4) {
      var parts = copy packs
      rng.shuffle(edit parts)
      parts.truncate(1 + rng.below(3))
      least = parts.map(part => part.price).max() else panic("it has a part")
      most = rounding.down(parts.sum(part => part.price), endings)
      price = if rng.below(4) == 0 { least } else { most }
      if price <= 2_000 {
        items.push(bundle("set {at}", parts.map(part => (part.sku, 1)), price))
      }
    }

    rng.shuffle(edit items)
    var trial = repricing_of(items, policy, edit rng) else continue
    is_narrow = rng.below(3) == 0
    if is_narrow { trial.endings = [endings[rng.below(endings.size)]] }
    for at, item in items {
      match rng.below(10) {
        0..=1 => trial.targets[at] = :price(item.price)
        2..=5 if is_narrow => trial.targets[at] = :same
        else => {}
      }
    }

    return trial
  }
}

test "every nudge leads back to a rule that was broken, even among items that move together" {
  set_time_limit(180s)
  var rng = random.new(8), counts = Map.of(Trail.all, trail => (trail, 0))
  for _ in 0..30_000 {
    trial = trial_with_ties(edit rng)
    lines = trial.propose() catch Obstacle(_) { continue }
    for trail in expect_good_causes(trial.setting(), lines) { counts.increment(trail) }
  }

  expect counts[:direct] >= 1_000 and counts[:indirect] >= 1_000 and counts[:shared] >= 20
}

// The first item gets an exact price. The others may keep their own endings, or have 99.
fn with_own_endings(items: Items, exact: Price) -> Trial {
  Trial {
    family: Family(items) catch _ { panic("they're in order") },
    targets: List.filled_by(items.size, at => if at == 0 { Target.price(exact) } else { :same }),
    costs: items.map(item => item.cost),
    policy: Policy { endings: List.filled_by(100, at => at), max_nudge: 10 },
    endings: [99],
  }
}

test "a nudge names a size that isn't the next one, if nothing else leads back" {
  trial = with_own_endings([pack("s", 450, 2077), pack("m", 460, 2119), pack("l", 470, 2165)], 1977)
  lines = trial.propose()
  expect lines.map(line => Int(line.price)) == [1977, 1999, 1999]
  expect lines[2].nudge == Nudge { rule: :unit_price, related: [0] }
  expect expect_good_causes(trial.setting(), lines) == [:indirect, :direct]
}

// The grade would let the jar cost 19.29, but the pound has no price that fits beside that.
test "items with different endings may push each other past their cause, and name each other" {
  items: Items = [
    pack("fine", 450, 2099, grade: 1),
    pack("jar", 450, 2029),
    pack("pound", 452, 2038),
  ]
  trial = with_own_endings(items, 1999)
  lines = trial.propose()
  expect lines.map(line => Int(line.price)) == [1999, 1899, 1899]
  expect expect_good_causes(trial.setting(), lines) == [:lost, :lost]
}
