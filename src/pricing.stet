// Works out new prices for one family: each is rounded, lifted to its floor, and then nudged.
import ./causes
import ./family {
  Family, Fault, have_same_shape, Item, Items, keeps_later_ladders, Name, prices_of, Rule,
}
import ./links { links_of }
import ./money { Cents, Cost, Margin, max_price, Price }
import ./policy { Endings, Policy }
import ./repair { Conflict, Window }
import ./rounding { Permitted }
import ./target { Aim, goes_its_way, Target }

// What's asked for one item. Its cost may be a new one, which is committed along with its price.
pub data Wish { target: Target, cost: Cost }

// One item's way from its old price to its proposed one.
pub data Line {
  sku: Name,
  target: Target,
  old_cost: Cost,
  cost: Cost,
  old_price: Price,
  asked: Cents,
  rounded: Price,
  lifted: Price,  // It's `rounded`, unless that's below the margin floor.
  price: Price,
  nudge: Nudge?,  // Why `price` isn't `lifted`.
}
  where (nudge is none) == (price == lifted)
    and (target is not :price(exact) or exact == asked == rounded == lifted == price)

pub fn moves_a_price(lines: [Line]) -> Bool { lines.any(line => line.price != line.old_price) }

// `related` has positions in the family. With SKUs, a repricing of many large bundles would be more
// than the store can save in one change.
pub data Nudge { rule: Rule, related: List<Size> }

// Why a family can't be repriced. The rule needs the item to reach `needed`, and it can't go past
// `limit`, which may have any ending.
pub data Obstacle { fault: Fault, needed: Int, limit: Int }

// Takes a wish for each item, and returns a line for each. `endings` are the ones to round to,
// and the policy has to permit those, the family's own and each exact price's. Fails with an
// Obstacle.
pub fn propose(family: Family, wishes: [Wish], policy: Policy, endings: Endings) -> List<Line> {
  require wishes.size == family.items.size
  require every wish in wishes { wish.target.forbidden_ending(policy) is none }
  claim if succeeds {
    result.size == family.items.size and every at, item in family.items {
      result[at].sku == item.sku
        and result[at].old_price == item.price
        and result[at].old_cost == item.cost
        and result[at].cost == wishes[at].cost
        and result[at].target == wishes[at].target
        and wishes[at].target.aim(Item { ..item, cost: wishes[at].cost }, endings)
          == Aim { asked: result[at].asked, rounded: result[at].rounded }
    }
  }

  claim if succeeds {
    every at, item in family.items {
      permitted = wishes[at].target.endings_for(item.price, endings, policy)
      is_lift(result[at].rounded, result[at].lifted, result[at].cost, item.min_margin, permitted)
        and rounding.ends_well(result[at].price, permitted)
    }
  }

  // A price that no change covers moves only by a nudge, which is measured from its old price.
  claim if succeeds {
    every line in result {
      if line.target is :same {
        line.rounded == line.old_price and is_within_nudge(line, policy)
      }
    }
  }

  // An exact price is proposed to the cent.
  claim if succeeds {
    every at, wish in wishes {
      if wish.target is :price(exact) { result[at].price == exact }
    }
  }

  claim if succeeds {
    every line in result {
      if line.target is :percent(percent) { goes_its_way(percent, line.old_price, line.rounded) }
    }
  }

  // A family is blocked only if nothing repairs it, or it's asked for a price over the largest, or
  // for a cut that has no price to go to.
  claim every repriced: Family {
    if grants(repriced, family, wishes, policy, endings) { succeeds }
  }

  items = List.filled_by(wishes.size, at => Item { ..family.items[at], cost: wishes[at].cost })
  aims = List.filled_by(items.size, at => aim_of(items[at], wishes[at].target, endings))
  prove every at, item in family.items {
    wishes[at].target.aim(Item { ..item, cost: wishes[at].cost }, endings) == aims[at]
  }

  choices = List.filled_by(
    items.size,
    at => wishes[at].target.endings_for(items[at].price, endings, policy),
  )
  prove every at, item in family.items {
    identical(choices[at], wishes[at].target.endings_for(item.price, endings, policy))
  }

  windows = List.filled_by(
    items.size,
    at => window(items[at], wishes[at].target, aims[at].rounded, policy, choices[at]),
  )

  prove every at in 0..items.size { identical(windows[at].endings, choices[at]) }
  prove every at in 0..items.size {
    every price: Price {
      if is_reachable(price, wishes[at].target, aims[at].rounded, policy)
          and is_sellable(price, items[at].cost, items[at].min_margin, choices[at]) {
        windows[at].lowest <= price <= windows[at].highest
      }
    }
  }

  ceilings = links_of(items)

  // Any family that would do is also a repair, so `repair` can't miss it.
  prove every repriced: Family {
    if grants(repriced, family, wishes, policy, endings) {
      repair.is_repair(prices_of(repriced), ceilings, windows)
    }
  } by {
    prove every at, item in repriced.items {
      is_reachable(item.price, wishes[at].target, aims[at].rounded, policy)
        and is_sellable(item.price, items[at].cost, items[at].min_margin, choices[at])
    }

    prove every at, item in repriced.items {
      windows[at].lowest <= item.price <= windows[at].highest
        and rounding.ends_well(item.price, windows[at].endings)
    }
  }

  prices = repair.repair(ceilings, windows) catch Conflict(conflict) {
    Conflict { link, needed } = conflict
    related = link.others(link.capped).map(at => items[at].sku)
    fault = Fault { rule: link.rule, sku: items[link.capped].sku, related }
    fail Obstacle { fault, needed, limit: windows[link.capped].lowest }
  }

  nudges = causes.nudges_of(items, ceilings, windows, prices)
  lines = List.filled_by(items.size, at => Line {
    sku: items[at].sku,
    target: wishes[at].target,
    old_cost: family.items[at].cost,
    cost: items[at].cost,
    old_price: items[at].price,
    asked: aims[at].asked,
    rounded: aims[at].rounded,
    lifted: windows[at].preferred,
    price: prices[at],
    nudge: nudges[at],
  })

  has_its_endings = every at, line in lines { choices[at].has(line.price % 100) }
  if not has_its_endings { panic("the repair used another ending") }

  _ = apply(family, lines, policy) catch _ { panic("the repair broke a rule") }
  lines
}

// It's the family at the wished costs, with permitted prices that are each within the nudge. Being
// a Family gives it its margins and the first ladders, but not the later ones, so it asks for
// those.
pub spec fn grants(
  repriced: Family,
  family: Family,
  wishes: [Wish],
  policy: Policy,
  endings: Endings,
) -> Bool {
  keeps_later_ladders(repriced.items)
    and repriced.items.size == family.items.size == wishes.size
    and every at, item in family.items {
      wished = Item { ..item, cost: wishes[at].cost }
      price = repriced.items[at].price
      identical(repriced.items[at], Item { ..wished, price })
        and wishes[at].target.aim(wished, endings) is some(aim)
        and is_reachable(price, wishes[at].target, aim.rounded, policy)
        and rounding.ends_well(price, wishes[at].target.endings_for(item.price, endings, policy))
    }
}

spec fn is_reachable(price: Int, target: Target, rounded: Int, policy: Policy) -> Bool {
  if target is :price(_) and price != rounded { return false }
  rounded <= max_price and (price - rounded).abs() * 10_000 <= rounded * policy.max_nudge.units
}

// `lifted` is the first permitted price from `rounded` up that has the margin.
spec fn is_lift(rounded: Int, lifted: Int, cost: Cost, margin: Margin, endings: Permitted) -> Bool {
  lifted >= rounded
    and is_sellable(lifted, cost, margin, endings)
    and every price in rounded..lifted { not is_sellable(price, cost, margin, endings) }
}

spec fn is_sellable(price: Int, cost: Cost, margin: Margin, endings: Permitted) -> Bool {
  rounding.ends_well(price, endings) and (price - cost) * 10_000 >= margin.units * price
}

fn aim_of(item: Item, target: Target, endings: Endings) -> Aim {
  claim if succeeds {
    target.aim(item, endings) == result
  } else {
    target.aim(item, endings) is none
  }

  claim if succeeds {
    result.rounded >= 1
      and (target is :same | :price(_) or rounding.ends_well(result.rounded, endings))
  }

  target.aim(item, endings) else fail Obstacle {
    fault: Fault { rule: :ending, sku: item.sku },
    needed: rounding.up(1, endings),
    limit: item.price,
  }
}

fn window(
  item: Item,
  target: Target,
  rounded: Cents,
  policy: Policy,
  endings: Permitted,
) -> Window {
  proved require rounded >= 1 and rounding.ends_well(rounded, endings)
  claim if succeeds {
    identical(result.endings, endings)
      and is_lift(rounded, result.preferred, item.cost, item.min_margin, endings)
  }

  claim if succeeds and target is :price(_) { result.lowest == result.highest == rounded }
  claim every price: Price {
    if is_reachable(price, target, rounded, policy)
        and is_sellable(price, item.cost, item.min_margin, endings) {
      succeeds and result.lowest <= price <= result.highest
    }
  }

  if rounded > max_price {
    fail Obstacle {
      fault: Fault { rule: :price_limit, sku: item.sku },
      needed: rounded,
      limit: max_price,
    }
  }

  allowance = if target is :price(_) { 0 } else { policy.allowance(rounded) }
  floor = rounding.up(max(money.lowest_price_with_margin(item.cost, item.min_margin), 1), endings)
  limit = min(rounded + allowance, max_price)
  if floor > limit {
    fail Obstacle { fault: Fault { rule: :margin_floor, sku: item.sku }, needed: floor, limit }
  }

  Window {
    lowest: max(rounded - allowance, floor),
    preferred: max(rounded, floor),
    highest: rounding.down(limit, endings),
    endings,
  }
}

// Returns the family with the lines' prices and costs, or fails with a Fault if the policy or the
// family's own rules forbid them. This doesn't trust the repair, and the policy may have changed
// since.
pub fn apply(family: Family, lines: [Line], policy: Policy) -> Family {
  require lines.size == family.items.size
  claim if succeeds {
    has_prices_of(result, family, lines) and keeps_later_ladders(result.items)
  }

  claim if succeeds {
    every item in result.items { policy.endings.has(item.price % 100) }
  }

  claim if succeeds {
    every line in lines { is_within_nudge(line, policy) }
  }

  claim if can_apply(family, lines, policy) { succeeds }

  for line in lines {
    if (line.price - line.rounded).abs() > policy.allowance(line.rounded) {
      fail Fault { rule: :nudge_limit, sku: line.sku }
    }
  }

  repriced = Family(List.filled_by(lines.size, at => Item {
    ..family.items[at],
    price: lines[at].price,
    cost: lines[at].cost,
  }))

  if policy.fault_in(repriced) is some(fault) { fail fault }
  repriced
}

// The lines are within the policy, and there's a family that has their prices. It has to keep the
// later ladders too, since `Family.new` checks those, though the type doesn't promise them.
pub spec fn can_apply(family: Family, lines: [Line], policy: Policy) -> Bool {
  (every line in lines {
    is_within_nudge(line, policy) and policy.endings.has(line.price % 100)
  })
    and any repriced: Family {
      has_prices_of(repriced, family, lines) and keeps_later_ladders(repriced.items)
    }
}

// Every item has its line's price and cost, and nothing else about the family has changed.
pub spec fn has_prices_of(repriced: Family, family: Family, lines: [Line]) -> Bool {
  repriced.items.size == family.items.size == lines.size and every at in 0..lines.size {
    identical(repriced.items[at], Item {
      ..family.items[at],
      price: lines[at].price,
      cost: lines[at].cost,
    })
  }
}

pub spec fn is_within_nudge(line: Line, policy: Policy) -> Bool {
  (line.price - line.rounded).abs() * 10_000 <= line.rounded * policy.max_nudge.units
}
