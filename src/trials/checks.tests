// Checks what `pricing.propose` made of a trial against slow_model.tests: first its prices, then
// its obstacle, and then the causes of its nudges.
import ../family { Family, Fault, Item, Rule }
import ../money { Price }
import ../pricing { Line, Nudge, Obstacle }
import ./generators { Trial }
import ./slow_model {
  combinations, has_margin, highest_in_order, is_in_order, most_allowed, order_rules, parts_of,
  position_of, Setting,
}

// What a trial came to, so that a test can tell that it tried every kind of case.
pub type Verdict = blocked(Rule) | only_rounded | lowered(Rule) | raised(Rule)

// Expects `propose` to agree with a search of every combination of prices.
pub fn compare_with_search(trial: Trial) -> List<Verdict> {
  setting = Setting.of(trial)
  Setting { items, rounded, choices, .. } = setting
  repairs = combinations(choices).filter(prices => is_in_order(items, prices))
  lines = trial.propose() catch obstacle {
    expect repairs.is_empty()
    expect_true_obstacle(obstacle, setting)
    return [:blocked(obstacle.fault.rule)]
  }

  prices: List<Price> = lines.map(line => line.price)
  expect lines.map(line => line.rounded) == rounded
  expect repairs.has(prices)

  // No other repair is as near to the rounded prices for every item.
  for other in repairs {
    is_as_near = every at in 0..items.size {
      min(rounded[at], prices[at]) <= other[at] <= max(rounded[at], prices[at])
    }

    expect other == prices or not is_as_near
  }

  expect_fewest_rises(prices, lines.map(line => line.lifted), repairs)
  _ = expect_good_causes(setting, lines)

  // Raising a whole family never makes any of it cheaper, if it may keep its endings.
  if trial.endings == trial.policy.endings
      and trial.targets.all(target => target is :percent(percent) and percent >= 0) {
    expect lines.all(line => line.price >= line.old_price)
  }

  if lines.all(line => line.nudge is none) { return [:only_rounded] }
  lines.filter_map(line => line.nudge.map(nudge => {
    if line.price > line.lifted { Verdict.raised(nudge.rule) } else { Verdict.lowered(nudge.rule) }
  }))
}

// Of all the `repairs`, `prices` is the one that NOTES.md asks for.
fn expect_fewest_rises(prices: [Price], lifted: [Price], repairs: [List<Price>]) {
  rises = rises_of(prices, lifted)
  for other in repairs {
    other_rises = rises_of(other, lifted)

    // No rise could be any smaller, however far the others were lowered, unless another one grew.
    expect other_rises == rises or any at in 0..rises.size { other_rises[at] > rises[at] }

    // If there's a choice of what to raise, the items listed first are spared.
    expect rises <= other_rises

    // Nothing is lowered further than those rises leave it to be.
    expect other_rises != rises or every at in 0..prices.size { other[at] <= prices[at] }
  }
}

fn rises_of(prices: [Price], lifted: [Price]) -> List<Int> {
  List.filled_by(prices.size, at => max(prices[at] - lifted[at], 0))
}

// The obstacle shows by itself that there's no repair.
pub fn expect_true_obstacle(obstacle: Obstacle, setting: Setting) {
  Setting { items, permitted, rounded, nudges, choices } = setting
  Obstacle { fault, needed, limit } = obstacle
  at = position_of(fault.sku, items)
  floor = permitted[at].first_where(
    price => has_margin(price, items[at].cost, items[at].min_margin)
  ) else panic("small")
  nudge = nudges[at]
  if fault.rule is :margin_floor {
    expect fault.related.is_empty()
    expect needed == floor and limit == rounded[at] + nudge and needed > limit
    return
  }

  // The item has to come down to `needed`, which is past its limit.
  expect limit == max(rounded[at] - nudge, floor)
  expect needed < limit

  // That's what the rule allows it, at some prices that the related items may have.
  related = fault.related.map(sku => position_of(sku, items))
  expect combinations(related.map(each => choices[each])).any(prices => {
    others =
      List.filled_by(related.size, each => Item { ..items[related[each]], price: prices[each] })
    most_allowed(fault.rule, items[at], others) is some(most)
      and highest_up_to(most, permitted[at]) == needed
  })

  // And they can't go high enough for it to allow more.
  highest = highest_in_order(items, choices, permitted) else return
  expect most_allowed(fault.rule, items[at], related.map(each => highest[each])) is some(most)
    and highest_up_to(most, permitted[at]) <= needed
}

fn highest_up_to(most: Int, permitted: [Price]) -> Int {
  permitted.last_where(price => price <= most) else return 0
}

// How far a nudge can be followed. A `shared` one needed more than one part of a bundle to explain.
pub type Trail = direct | indirect | shared | lost

// Each nudge names a true cause, and following `related` from it leads to one whose rule was broken
// before anything was nudged. It may fail to only if the nudged items have different endings, and
// no true causes would do better.
pub fn expect_good_causes(setting: Setting, lines: [Line]) -> List<Trail> {
  Setting { items, permitted, .. } = setting
  prices: List<Price> = lines.map(line => line.price)
  shown = lines.map(line => if line.nudge is some(nudge) { [copy nudge] } else { List<Nudge>() })
  is_traced = traced(setting, lines, shown)
  nudged = List.filled_by(lines.size, at => at).filter(at => lines[at].nudge is not none)
  possible = List.filled_by(lines.size, at => true_causes(setting, lines, at))
  could_be_traced = traced(setting, lines, possible)

  var trails = List<Trail>()
  for at, line in lines {
    item = items[at]
    expect permitted[at].first_where(
      price => price >= line.rounded and has_margin(price, item.cost, item.min_margin)
    ) == line.lifted
    expect (line.nudge is none) == (line.price == line.lifted)
    nudge = line.nudge else continue

    if not possible[at].has(nudge) and not could_be_traced[at] {
      expect_shared_cause(setting, lines, at, nudge, possible)
      expect is_traced[at]
      trails.push(:shared)
      continue
    }

    expect_true_cause(items, prices, at, line, nudge, permitted[at])
    if is_traced[at] {
      trails.push(if was_broken(setting, lines, at, nudge) { :direct } else { :indirect })
    } else {
      expect not could_be_traced[at] and nudged.any(other => permitted[other] != permitted[at])
      trails.push(:lost)
    }
  }

  trails
}

// One step back would break the rule that the line names, with just the items that it names.
fn expect_true_cause(
  items: [Item],
  prices: [Price],
  at: Size,
  line: Line,
  nudge: Nudge,
  permitted: [Price],
) {
  (item, is_lowered) = (items[at], line.price < line.lifted)
  var moved = List.filled_by(items.size, each => Item { ..items[each], price: prices[each] })
  moved[at].price = step_back(line, permitted)
  expect Family(moved) fails Fault { .. }

  // A lowered price names all that hold it down, and a raised one names the item that it holds up.
  related = nudge.related.map(each => moved[each])
  if is_lowered {
    expect most_allowed(nudge.rule, moved[at], related) is some(most) and moved[at].price > most
  } else {
    expect related.size == 1
    held_up = related[0]
    holders: List<Item> = match held_up.kind {
      :bundle(parts) if nudge.rule is :bundle_saving => moved.filter(each => parts.has(each.sku))
      else => [moved[at]]
    }

    expect holders.has(moved[at])
    expect most_allowed(nudge.rule, held_up, holders) is some(most) and held_up.price > most
  }

  // A bundle can't be checked without all of its parts.
  if (related + [item]).all(each => each.kind is :pack(_)) {
    expect Family(related + [moved[at]]) fails Fault { rule, .. } and rule == nudge.rule
  }
}

// The item was raised for a bundle, and may name the parts that fell too. The bundle would cost
// more than its parts if it stepped back, along with the raised items that would have to follow it.
fn expect_shared_cause(
  setting: Setting,
  lines: [Line],
  at: Size,
  nudge: Nudge,
  possible: [List<Nudge>],
) {
  expect nudge.rule is :bundle_saving and lines[at].price > lines[at].lifted
  fallen =
    parts_of(setting.items, nudge.related[0]).filter(it => lines[it].price < lines[it].lifted)
  expect nudge.related.size == 1 or nudge.related[1..] == fallen

  is_raised = lines.map(line => line.price > line.lifted)
  pulls: List<List<Nudge>> =
    List.filled_by(lines.size, it => if is_raised[it] { possible[it] } else { [] })
  var prices: List<Price> = lines.map(line => line.price)
  for other in reached(at, pulls) {
    if is_raised[other] and other != nudge.related[0] {
      prices[other] = step_back(lines[other], setting.permitted[other])
    }
  }

  expect is_broken(setting.items, prices, at, lines[at], nudge)
}

// Every rule, with any other items, that one step back would break.
fn true_causes(setting: Setting, lines: [Line], at: Size) -> List<Nudge> {
  line = lines[at]
  if line.price == line.lifted { return [] }
  var prices: List<Price> = lines.map(each => each.price)
  prices[at] = step_back(line, setting.permitted[at])
  groups: List<List<Size>> =
    List.filled_by(lines.size, other => List.filled(1, Size(other))) + [parts_of(setting.items, at)]
  order_rules
    .flat_map(rule => groups.map(related => Nudge { rule, related }))
    .filter(nudge => nudge.related.size == 1 or line.price < line.lifted)
    .filter(nudge => is_broken(setting.items, prices, at, line, nudge))
}

fn step_back(line: Line, permitted: [Price]) -> Price {
  step = permitted.find(line.price) else panic("it's permitted")
  permitted[if line.price < line.lifted { step + 1 } else { step - 1 }]
}

// For each item, whether its `causes` can be followed to one that was broken to begin with.
fn traced(setting: Setting, lines: [Line], causes: [List<Nudge>]) -> List<Bool> {
  is_start =
    List.filled_by(lines.size, at => causes[at].any(it => was_broken(setting, lines, at, it)))
  List.filled_by(lines.size, at => reached(at, causes).any(other => is_start[other]))
}

// The item, and all that `related` leads to from it.
fn reached(start: Size, causes: [List<Nudge>]) -> List<Size> {
  var found: List<Size> = [start], done = 0
  while found.get(done) is some(at) {
    for other in causes[at].flat_map(cause => cause.related) { found.push_unique(other) }
    done += 1
  }

  found
}

fn was_broken(setting: Setting, lines: [Line], at: Size, nudge: Nudge) -> Bool {
  is_broken(setting.items, lines.map(line => line.lifted), at, lines[at], nudge)
}

// Whether these prices break the rule that holds the item down, or for which it holds another up.
fn is_broken(items: [Item], prices: [Price], at: Size, line: Line, nudge: Nudge) -> Bool {
  var dear = at, others = copy nudge.related
  if line.price > line.lifted {
    dear = nudge.related[0]
    others = if nudge.rule is :bundle_saving { parts_of(items, dear) } else { [at] }
    if not others.has(at) { return false }
  }

  priced = others.map(other => Item { ..items[other], price: prices[other] })
  most_allowed(nudge.rule, items[dear], priced) is some(most) and prices[dear] > most
}
