import ./causes { nudges_of }
import ./family { Item, Rule }
import ./links { links_of }
import ./samples { bundle, pack }

// Each item prefers its own price, and may move by `steps` of 50 cents.
fn window(item: Item, steps: Int) -> Window {
  Window {
    lowest: max(item.price - 50 * steps, 1),
    preferred: item.price,
    highest: item.price + 50 * steps,
    endings: [49, 99],
  }
}

fn pinned(item: Item, steps: Int) -> Window { Window { ..window(item, steps), lowest: item.price } }

fn outcome(items: [Item], windows: List<Window>) -> List<(Int, Rule?)> {
  links = links_of(items)
  prices = repair(links, windows)
  nudges = nudges_of(items, links, windows, prices)
  List.filled_by(items.size, at => (Int(prices[at]), nudges[at]?.rule))
}

test "the large box comes down, and if it can't, the small one goes up" {
  (small, large) = (pack("small", 1, 399), pack("large", 2, 849))
  expect outcome([small, large], [window(small, 9), window(large, 9)])
    == [(399, none), (749, :unit_price)]
  expect outcome([small, large], [window(small, 9), pinned(large, 9)])
    == [(449, :unit_price), (849, none)]
  expect outcome([small, large], [window(small, 0), window(large, 1)]) fails Conflict {
    needed: 749,
    ..,
  }
}

test "one nudge leads to the next" {
  items = [
    bundle("pair", [("plain", 2)], 1449),
    pack("plain", 2, 749),
    pack("fine", 2, 849, grade: 1),
    pack("fine small", 1, 399, grade: 1),
  ]
  expect outcome(items, items.map(item => window(item, 2)))
    == [(1349, :bundle_saving), (699, :grade), (749, :unit_price), (399, none)]
}

test "of a bundle's parts, the last one listed is raised first" {
  (tea, pot) = (pack("tea", 1, 399), pack("pot", 1, 399, product: "pot"))
  set = bundle("set", [("tea", 1), ("pot", 1)], 849)
  expect outcome([tea, pot, set], [window(tea, 3), window(pot, 3), pinned(set, 3)])
    == [(399, none), (499, :bundle_saving), (849, none)]
}

test "but not if that would also raise an item that's listed before the other parts" {
  (cup, pot) = (pack("cup", 1, 199, product: "pot"), pack("pot", 2, 349, product: "pot"))
  (tea, set) = (pack("tea", 1, 399), bundle("set", [("tea", 1), ("pot", 1)], 799))
  expect outcome(
    [cup, tea, pot, set],
    [window(cup, 3), window(tea, 3), window(pot, 3), pinned(set, 3)],
  ) == [(199, none), (499, :bundle_saving), (349, none), (799, none)]
  expect outcome(
    [tea, cup, pot, set],
    [window(tea, 3), window(cup, 3), window(pot, 3), pinned(set, 3)],
  ) == [(399, none), (249, :unit_price), (449, :bundle_saving), (799, none)]
}
