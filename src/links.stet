// A family's ladders and bundles, in the one form that the repair needs: each link is a ceiling on
// one price, which rises and falls with some other prices.
import ./family { Item, Pack, Quantity, Rule }
import ./money { Price }

// Items are named by their positions in the family.
pub data Support { item: Size, times: Quantity }

// The price of `capped` may be at most the sum of the supports, over `divisor`, less `gap`.
pub data Link {
  rule: Rule,
  capped: Size,
  supports: List<Support>,
  divisor: Quantity = 1,
  gap: Int = 0,
}

pub fn Link.ceiling(self, prices: [Price]) -> Int {
  @supports.sum(support => support.times * prices[support.item]) / @divisor - @gap
}

pub fn Link.holds(self, prices: [Price]) -> Bool { prices[@capped] <= @ceiling(prices) }

pub fn links_of(items: [Item]) -> List<Link> {
  var links = List<Link>()
  next_sizes = items.map(item => next_size(item, items))
  for at, item in items {
    for other_at, other in items {
      match (item.kind, other.kind) {
        (:pack(pack), :pack(other_pack)) => {
          are_neighbors = next_sizes[at] == other_pack.size or next_sizes[other_at] == pack.size
          if between_packs(at, pack, other_at, other_pack, are_neighbors) is some(link) {
            links.push(link)
          }
        }
        (:pack(_), :bundle(parts)) => {
          if parts.has(item.sku) { links.push(at_most(:bundle_part, at, other_at)) }
        }
        (:bundle(_), _) => {}
      }
    }

    if item.kind is :bundle(parts) {
      var supports = List<Support>()
      for part_at, part in items {
        if parts.get(part.sku) is some(times) { supports.push(Support { item: part_at, times }) }
      }

      links.push(Link { rule: :bundle_saving, capped: at, supports })
    }
  }

  links
}

// The size one rung up the item's ladder.
fn next_size(item: Item, items: [Item]) -> Quantity? {
  :pack(pack) = item.kind else return none
  larger = items.filter_map(other => {
    :pack(rung) = other.kind else return none
    is_above = rung.size > pack.size and rung.grade == pack.grade and rung.product == pack.product
    if is_above { rung.size } else { none }
  })

  larger.min()
}

// The ceiling that `other` puts on `pack`, if any. Only neighboring sizes are linked, since a
// ladder is in order if each of its steps is.
fn between_packs(at: Size, pack: Pack, other_at: Size, other: Pack, are_neighbors: Bool) -> Link? {
  if pack.product != other.product { return none }
  if pack.grade < other.grade and pack.size <= other.size {
    return Link { ..at_most(:grade, at, other_at), gap: 1 }
  }

  if pack.grade != other.grade or not are_neighbors { return none }
  if pack.size < other.size { return at_most(:pack_price, at, other_at) }
  supports: List<Support> = [Support { item: other_at, times: pack.size }]
  Link { rule: :unit_price, capped: at, supports, divisor: other.size }
}

fn at_most(rule: Rule, capped: Size, other: Size) -> Link {
  Link { rule, capped, supports: [Support { item: other, times: 1 }] }
}
