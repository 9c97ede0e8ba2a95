// Nudges a family's prices until its links hold.
//
// Every link is a ceiling that rises with other prices. So if any repair exists, there's a highest
// one, and it's reached by starting each price at the top of its window and lowering whatever is
// over a ceiling. That decides whether the family can be repaired. Each price is then brought back
// down toward its preferred value, as far as the others can follow. The result raises a price only
// where lowering the others wouldn't do, and lowers none further than it has to.
// causes.stet then says why each price moved.
import ./links { are_under, ceiling_rises, Link }
import ./money { Price }
import ./rounding { Permitted }

// The prices that an item may be given. `preferred` and `highest` have one of the `endings`.
pub data Window { lowest: Price, preferred: Price, highest: Price, endings: Permitted }
  where lowest <= preferred <= highest

// There's no repair, since `link` needs its item to cost `needed` or less, which is below its
// window. That has one of the item's endings, or is 0 if no such price is low enough.
pub data Conflict { link: Link, needed: Int }

// Each price is permitted and in its window, and every link holds.
pub spec fn is_repair(prices: [Price], links: [Link], windows: [Window]) -> Bool {
  prices.size == windows.size
    and (every at, price in prices {
      windows[at].lowest <= price <= windows[at].highest
        and rounding.ends_well(price, windows[at].endings)
    })
    and every link in links { link.allows(prices) }
}

// Returns a price for each window, or fails with a Conflict.
pub fn repair(links: [Link], windows: [Window]) -> List<Price> {
  claim every other: List<Price> {
    if is_repair(other, links, windows) { succeeds }
  }

  var resting_on = List.filled(windows.size, List<Size>())
  for at, link in links {
    for support in link.supports { resting_on[support.item].push(at) }
  }

  var prices: List<Price> = windows.map(window => window.highest)
  problem = Problem { links, windows, resting_on }
  problem.settle(edit prices, List.filled_by(prices.size, item => item))
  for item, bound in problem.lower_bounds() {
    problem.bring_down(edit prices, item, max(bound, problem.windows[item].preferred))
  }

  prices
}

type Problem {
  links: [Link],
  windows: [Window],
  resting_on: List<List<Size>>,  // For each item, the positions of the links that it supports.
}

// Lowers whatever is over a ceiling that rests on the `changed` items, and so on from there.
fn Problem.settle(self, edit prices: List<Price>, changed: [Size]) {
  // It never lowers a price past a repair, so it fails only if there's none under these prices.
  claim every other: List<Price> {
    if is_repair(other, @links, @windows) and are_under(other, old prices) { succeeds }
  }

  var queue = Deque<Size>(), is_queued = List.filled(prices.size, false)
  for item in changed {
    queue.push_back(item)
    is_queued[item] = true
  }

  while queue.pop_front() is some(item) {
    invariant @keeps_repairs(old prices, prices)

    is_queued[item] = false
    for at in @resting_on[item] {
      link = @links[at]
      if link.holds(prices) { continue }
      ceiling = link.ceiling(prices)
      lowered = rounding.down(ceiling, @windows[link.capped].endings)

      // A repair under these prices has a ceiling no higher than this one, and a permitted price.
      prove every other: List<Price> {
        if is_repair(other, @links, @windows) and are_under(other, prices) {
          other[link.capped] <= lowered
        }
      } by {
        ceiling_rises(link, other, prices)
      }

      if lowered < @windows[link.capped].lowest { fail Conflict { link, needed: max(lowered, 0) } }
      prices[link.capped] = lowered
      if not replace(edit is_queued[link.capped], true) { queue.push_back(link.capped) }
    }
  }
}

// Every repair that was under the prices still is.
spec fn Problem.keeps_repairs(self, was: [Price], now: [Price]) -> Bool {
  every other: List<Price> {
    if is_repair(other, @links, @windows) and are_under(other, was) { are_under(other, now) }
  }
}

// For each item, a permitted price that no repair goes below. A repair has to exist. This leaves
// out the links that several parts support, since any of those could be the one to rise.
fn Problem.lower_bounds(self) -> List<Price> {
  var bounds: List<Price> = @windows.map(window => rounding.up(window.lowest, window.endings))
  var has_risen = true
  while replace(edit has_risen, false) {
    for link in @links {
      [support] = link.supports else continue
      if link.holds(bounds) { continue }
      needed = ((bounds[link.capped] + link.gap) * link.divisor).ceil_div(support.times)
      bounds[support.item] = rounding.up(needed, @windows[support.item].endings)
      has_risen = true
    }
  }

  bounds
}

// If the item is above `goal`, gives it the lowest price from there up that still leaves a repair.
fn Problem.bring_down(self, edit prices: List<Price>, item: Size, goal: Price) {
  endings = @windows[item].endings

  // This is a binary search, whose first try works unless a bundle needs its parts raised.
  var untried: Int = goal
  var attempt = untried
  while untried < prices[item] {
    var trial = copy prices
    trial[item] = attempt
    if @can_settle(edit trial, item) {
      prices = trial
    } else {
      untried = rounding.up(attempt + 1, endings)
    }

    attempt = rounding.down((untried + prices[item]) / 2, endings)
  }
}

fn Problem.can_settle(self, edit prices: List<Price>, changed: Size) -> Bool {
  @settle(edit prices, [changed]) catch Conflict(_) { return false }
  true
}
