// A family's ladders and bundles, in the one form that the repair needs: each link is a ceiling on
// one price, which rises and falls with some other prices.
import ./family { Item, Pack, Quantity, Rule }
import ./money { Price }

// Items are named by their positions in the family.
pub data Support { item: Size, times: Quantity }

// The price of `capped` may be at most the sum of the supports, over `divisor`, less `gap`.
pub data Link {
  rule: Rule,
  capped: Size,
  supports: List<Support>,
  divisor: Quantity = 1,
  gap: Int = 0,
}

pub fn Link.ceiling(self, prices: [Price]) -> Int {
  @supports.sum(support => support.times * prices[support.item]) / @divisor - @gap
}

pub fn Link.holds(self, prices: [Price]) -> Bool { prices[@capped] <= @ceiling(prices) }

pub fn links_of(items: [Item]) -> List<Link> {
  var links = List<Link>()
  for at, item in items {
    for other_at, other in items {
      match (item.kind, other.kind) {
        (:pack(pack), :pack(other_pack)) => {
          if between_packs(at, pack, other_at, other_pack) is some(link) { links.push(link) }
        }
        (:pack(_), :bundle(parts)) => {
          if parts.has(item.sku) { links.push(at_most(:bundle_part, at, other_at)) }
        }
        (:bundle(_), _) => {}
      }
    }

    if item.kind is :bundle(parts) {
      var supports = List<Support>()
      for part_at, part in items {
        if parts.get(part.sku) is some(times) { supports.push(Support { item: part_at, times }) }
      }

      links.push(Link { rule: :bundle_saving, capped: at, supports })
    }
  }

  links
}

// The ceiling that `other` puts on `pack`, if any.
fn between_packs(at: Size, pack: Pack, other_at: Size, other: Pack) -> Link? {
  if pack.product != other.product { return none }
  if pack.grade < other.grade and pack.size <= other.size {
    return Link { ..at_most(:grade, at, other_at), gap: 1 }
  }

  if pack.grade != other.grade or pack.size == other.size { return none }
  if pack.size < other.size { return at_most(:pack_price, at, other_at) }
  supports: List<Support> = [Support { item: other_at, times: pack.size }]
  Link { rule: :unit_price, capped: at, supports, divisor: other.size }
}

fn at_most(rule: Rule, capped: Size, other: Size) -> Link {
  Link { rule, capped, supports: [Support { item: other, times: 1 }] }
}
