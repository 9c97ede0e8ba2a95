// Pricing, worked out slowly from the rules. It uses none of the rounding, the links or the repair,
// and leaves it to Family to say what's in order.
import ../family { Family, Item, Name, Rule }
import ../money { Price }
import ../samples { costing }
import ../target { Target }
import ./generators { Trial }

pub const order_rules: List<Rule> = [:unit_price, :pack_price, :grade, :bundle_saving, :bundle_part]

// What the slow version makes of a trial. `items` have their new costs, and `choices` has the
// permitted prices that are within each one's nudge, which is in cents.
pub data Setting {
  items: List<Item>,
  permitted: List<List<Price>>,
  rounded: List<Price>,
  nudges: List<Int>,
  choices: List<List<Price>>,
}

pub fn Setting.of(trial: Trial) -> Setting {
  items =
    List.filled_by(trial.costs.size, at => Item { ..trial.family.items[at], cost: trial.costs[at] })
  permitted =
    List.filled_by(items.size, at => permitted_prices(trial, items[at], trial.targets[at]))
  rounded =
    List.filled_by(items.size, at => slowly_rounded(items[at], trial.targets[at], permitted[at]))
  nudges = List.filled_by(items.size, at => {
    if trial.targets[at] is :price(_) {
      0
    } else {
      rounded[at] * trial.policy.max_nudge.units / 10_000
    }
  })

  choices = List.filled_by(items.size, at => permitted[at].filter(price => {
    (price - rounded[at]).abs() <= nudges[at]
  }))

  Setting { items, permitted, rounded, nudges, choices }
}

// An item that no change covers may also keep its own ending, and an exact price may have any of
// the shop's.
fn permitted_prices(trial: Trial, item: Item, target: Target) -> List<Price> {
  cents = List.filled_by(100, at => at).filter(ending => {
    if target is :price(_) { return trial.policy.endings.has(ending) }
    trial.endings.has(ending) or (target is :same and ending == item.price % 100)
  })

  List
    .filled_by(41, at => 100 * at)
    .flat_map(start => cents.filter_map(end => Price.of(start + end)))
}

fn slowly_rounded(item: Item, target: Target, permitted: [Price]) -> Price {
  percent = match target {
    :percent(given) => given
    :margin(margin) => return permitted.first_where(price => has_margin(price, item.cost, margin))
      else panic("small")
    :same => return item.price
    :price(exact) => return exact
  }

  asked = item.price.mul_div(10_000 + percent.units, 10_000, :half_up) else panic("small")
  permitted
      .filter(
        price => not (percent < 0 and price > item.price)
          and not (percent > 0 and price < item.price)
      )
      .min_by(price => ((price - asked).abs(), -price))
    else panic("no trial's price is under 1.00")
}

pub fn has_margin(price: Int, cost: Int, margin: money.Margin) -> Bool {
  (price - cost) * 10_000 >= price * margin.units
}

pub fn has_repair(trial: Trial) -> Bool {
  Setting { items, choices, .. } = Setting.of(trial)
  combinations(choices).any(prices => is_in_order(items, prices))
}

pub fn combinations(choices: [List<Price>]) -> List<List<Price>> {
  var all: List<List<Price>> = [[]]
  for prices in choices {
    all = all.flat_map(start => prices.map(price => start + [price]))
  }

  all
}

pub fn is_in_order(items: [Item], prices: [Price]) -> Bool {
  _ = Family(List.filled_by(items.size, at => Item { ..items[at], price: prices[at] })) catch _ {
    return false
  }

  true
}

// The highest prices that would be in order, if they had no floors and could be nudged down by any
// amount. It's none if there are no such prices.
pub fn highest_in_order(
  items: [Item],
  choices: [List<Price>],
  permitted: [List<Price>],
) -> List<Item>? {
  var highest = List.filled_by(items.size, at => {
    Item {
      ..costing(items[at], 0),
      price: choices[at].last() else panic("it has its rounded price"),
    }
  })

  loop {
    _ = Family(highest) catch fault {
      at = position_of(fault.sku, items)
      edit too_dear = highest[at]
      too_dear.price = try permitted[at].last_where(price => price < too_dear.price)
      continue
    }

    return highest
  }
}

// The most that `rule` lets `item` cost beside `others`, from the table in README.md. It's none if
// the rule doesn't compare the item with exactly those.
pub fn most_allowed(rule: Rule, item: Item, others: [Item]) -> Int? {
  if item.kind is :bundle(parts) and rule is :bundle_saving {
    if others.map(other => other.sku).sorted() != parts.keys().sorted() { return none }
    return others.sum(part => parts[part.sku] * part.price)
  }

  [other] = others else return none
  match (item.kind, other.kind) {
    (:pack(own), :pack(its)) if own.product == its.product => match rule {
      :unit_price if own.grade <= its.grade and own.size > its.size =>
        other.price * own.size / its.size
      :pack_price if own.grade == its.grade and own.size < its.size => other.price
      :grade if own.grade < its.grade and own.size <= its.size => other.price - 1
      else => none
    }
    (:bundle(own), :bundle(its)) if own.size == 1 and own.keys() == its.keys() => {
      (count, other_count) = (own.values()[0], its.values()[0])
      match rule {
        :unit_price if count > other_count => other.price * count / other_count
        :pack_price if count < other_count => other.price
        else => none
      }
    }
    (_, :bundle(parts)) if rule is :bundle_part and parts.has(item.sku) => other.price
    else => none
  }
}

pub fn position_of(sku: Name, items: [Item]) -> Size {
  items.find_where(item => item.sku == sku) else panic("it's in the family")
}

pub fn parts_of(items: [Item], at: Size) -> List<Size> {
  :bundle(parts) = items[at].kind else return []
  parts.keys().map(sku => position_of(sku, items)).sorted()
}
