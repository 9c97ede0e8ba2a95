// Random families and repricings to try `pricing.propose` on.
import random
import ../family { Count, Family, Item }
import ../money
import ../policy { Endings, MaxNudge, Policy }
import ../pricing { Line, propose, Wish }
import ../rounding
import ../samples { bundle, costing, pack }
import ../target { Percent, Target }

// A family, and all that's asked of it. `targets` and `costs` have an entry for each item.
pub data Trial {
  family: Family,
  targets: List<Target>,
  costs: List<money.Cost>,
  policy: Policy,
  endings: Endings,
}

pub fn Trial.wishes(self) -> List<Wish> {
  List.filled_by(@costs.size, at => Wish { target: @targets[at], cost: @costs[at] })
}

pub fn Trial.propose(self) -> List<Line> { propose(@family, @wishes(), @policy, @endings) }

pub fn Trial.with_nudge(self, max_nudge: MaxNudge) -> Trial {
  Trial { ..self, policy: Policy { ..@policy, max_nudge } }
}

// Generated families are seldom in order, and seldom near enough to their limits to need a nudge.
// So this one starts from prices that are almost proportional to size.
pub fn random_trial(edit rng: random.Rng) -> Trial {
  endings: Endings = match rng.below(3) {
    0 => [49, 99]
    1 => [99]
    else => [0, 25, 95]
  }

  policy = Policy { endings, max_nudge: MaxNudge(rng.below(20)) }
  loop {
    var items = List<Item>()
    for at in 0..2 + rng.below(3) {
      (size, grade) = (2 + rng.below(3), rng.below(3) / 2)
      price = rounding.up(size * (100 + rng.below(20)) + grade * rng.below(80), endings)
      items.push(pack("{at}", size, price, grade, if rng.below(6) == 0 { "pot" } else { none }))
    }

    if rng.below(2) == 0 {
      price =
        rounding.down(items[0].price + items[1].price - rng.below(2) * rng.below(200), endings)
      items.insert(rng.below(3), bundle("set", [("0", 1), ("1", 1)], price))
    }

    return repricing_of(items, policy, edit rng) else continue
  }
}

// Two or three packs and one to three bundles, which share their parts. A bundle has any of the
// packs, in any order and up to three of each, and costs about its least or about its most.
pub fn trial_with_bundles(edit rng: random.Rng) -> Trial {
  endings: Endings = if rng.below(2) == 0 { [49, 99] } else { [99] }
  policy = Policy { endings, max_nudge: MaxNudge(5 + rng.below(20)) }
  loop {
    packs = List.filled_by(2 + rng.below(2), at => {
      size = 3 + rng.below(3)
      price = rounding.up(size * (100 + rng.below(20)), endings)
      pack("{at}", size, price, product: "{rng.below(3)}")
    })

    var items = copy packs
    for at in 0..1 + rng.below(3) {
      var chosen = copy packs
      rng.shuffle(edit chosen)
      chosen.truncate(1 + rng.below(packs.size))
      counts: List<Count> =
        chosen.map(_ => Count(if rng.below(3) == 0 { 2 + rng.below(2) } else { 1 }))
      parts = List.filled_by(chosen.size, each => (chosen[each].sku, counts[each]))
      most = List.filled_by(chosen.size, each => counts[each] * chosen[each].price).sum()
      least = chosen.map(part => part.price).max() else panic("it has a part")
      price = if rng.below(3) == 0 { least } else { rounding.down(most, endings) }
      if price <= 2_000 { items.push(bundle("set {at}", parts, price)) }
    }

    rng.shuffle(edit items)
    return repricing_of(items, policy, edit rng) else continue
  }
}

// Two flavors, and two to four multipacks of them, whose prices are almost proportional to their
// counts, or almost the same.
pub fn trial_with_multipacks(edit rng: random.Rng) -> Trial {
  endings: Endings = if rng.below(2) == 0 { [49, 99] } else { [99] }
  policy = Policy { endings, max_nudge: MaxNudge(5 + rng.below(15)) }
  loop {
    var items: List<Item> = [pack("cola", 1, 199), pack("lime", 1, 199)]
    is_flat = rng.below(3) == 0
    for at in 0..2 + rng.below(3) {
      count = Count(3 + rng.below(4))
      price = rounding.up(if is_flat { 500 } else { count * (130 + rng.below(20)) }, endings)
      items.push(bundle("set {at}", [(items[rng.below(5) / 4].sku, count)], price))
    }

    rng.shuffle(edit items)
    return repricing_of(items, policy, edit rng) else continue
  }
}

// Some items have exact prices near their old ones, and the rest may round to just one ending.
pub fn trial_with_exact_prices(edit rng: random.Rng) -> Trial {
  var trial = match rng.below(6) {
    0 => trial_with_bundles(edit rng)
    1 => trial_with_multipacks(edit rng)
    else => random_trial(edit rng)
  }

  endings = copy trial.policy.endings
  if rng.below(2) == 0 { trial.endings = [endings[rng.below(endings.size)]] }
  for at, item in trial.family.items {
    near = rounding.up(item.price + rng.below(150) - 75, endings)
    if rng.below(3) == 0 { trial.targets[at] = :price(near) }
  }

  trial
}

// Up to 30 packs, on long ladders with flavors and grades, and a few bundles of them.
pub fn large_trial(edit rng: random.Rng) -> Trial {
  endings: Endings = if rng.below(2) == 0 {
    [49, 99]
  } else {
    List.filled_by(10, at => 10 * at + 9)
  }

  // The old prices have other endings, which the shop has to permit too.
  policy = Policy { endings: List.filled_by(100, at => at), max_nudge: MaxNudge(5 + rng.below(40)) }
  loop {
    var items = List.filled_by(6 + rng.below(25), at => {
      (size, grade) = (3 + rng.below(8), rng.below(3))
      pack("{at}", size, 100 * size + 30 * grade + 40, grade, "{rng.below(5) / 4}")
    })

    for at in 0..rng.below(4) {
      (first, second) = (copy items[rng.below(3)], copy items[3 + rng.below(3)])
      price = max(first.price, second.price) + rng.below(2) * 340
      items.push(bundle("set {at}", [(first.sku, 1), (second.sku, 1)], price))
    }

    rng.shuffle(edit items)
    trial = repricing_of(items, policy, edit rng) else continue
    return Trial { ..trial, endings }
  }
}

// Packs of almost one size, and bundles that cost as much as their dearest part or as all of them.
// So many of the items can't move without each other.
pub fn trial_with_ties(edit rng: random.Rng) -> Trial {
  endings: Endings = match rng.below(3) {
    0 => [49, 99]
    1 => [99]
    else => [0, 25, 95]
  }

  policy = Policy { endings, max_nudge: MaxNudge(10 + rng.below(30)) }
  loop {
    base = 100 + rng.below(700)
    packs = List.filled_by(2 + rng.below(4), at => {
      (grade, times) = (rng.below(4) / 3, 1 + rng.below(6) / 5)
      price = rounding.up(rounding.up(base, endings) + grade, endings) * times
      size = times * (450 + 2 * rng.below(4))
      pack("{at}", size, rounding.down(price, endings), grade, "{rng.below(5) / 4}")
    })

    var items = copy packs
    for at in 0..rng.below(4) {
      var parts = copy packs
      rng.shuffle(edit parts)
      parts.truncate(1 + rng.below(3))
      least = parts.map(part => part.price).max() else panic("it has a part")
      most = rounding.down(parts.sum(part => part.price), endings)
      price = if rng.below(4) == 0 { least } else { most }
      if price <= 2_000 {
        items.push(bundle("set {at}", parts.map(part => (part.sku, 1)), price))
      }
    }

    rng.shuffle(edit items)
    var trial = repricing_of(items, policy, edit rng) else continue
    is_narrow = rng.below(3) == 0
    if is_narrow { trial.endings = [endings[rng.below(endings.size)]] }
    for at, item in items {
      match rng.below(10) {
        0..=1 => trial.targets[at] = :price(item.price)
        2..=5 if is_narrow => trial.targets[at] = :same
        else => {}
      }
    }

    return trial
  }
}

// Gives the items costs and targets. It's none if they're out of order to begin with.
fn repricing_of(take items: List<Item>, policy: Policy, edit rng: random.Rng) -> Trial? {
  for edit item in items {
    item = costing(item, item.price * (50 + rng.below(41)) / 100, 10)
  }

  family = Family(items) catch _ { return none }
  shared = random_target(edit rng)
  targets = items.map(_ => if rng.below(4) == 0 { random_target(edit rng) } else { shared })
  costs: List<money.Cost> =
    items.map(item => item.cost + if rng.below(8) == 0 { rng.below(100) } else { 0 })
  Trial { family, targets, costs, policy, endings: policy.endings }
}

fn random_target(edit rng: random.Rng) -> Target {
  match rng.below(6) {
    0 => :same
    1 => :margin(money.Margin(10 + rng.below(25)))
    else => :percent(Percent.units(rng.below(4_000) - 2_000))
  }
}
