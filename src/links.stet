// A family's ladders and bundles, in the one form that the repair needs: each link is a ceiling on
// one price, which rises and falls with some other prices.
import ./family {
  Family, have_same_shape, Item, keeps_later_ladders, multipack_counts, Pack, Parts, prices_of,
  Quantity, Rule,
}
import ./money { Price }

// Items are named by their positions in the family.
pub data Support { item: Size, times: Quantity }

// The price of `capped` may be at most the sum of the supports, over `divisor`, less `gap`.
pub data Link {
  rule: Rule,
  capped: Size,
  supports: List<Support>,
  divisor: Quantity = 1,
  gap: Int = 0,
}

pub fn Link.ceiling(self, prices: [Price]) -> Int {
  claim result == @exact_ceiling(prices)

  @supports.sum(support => support.times * prices[support.item]) / @divisor - @gap
}

pub fn Link.holds(self, prices: [Price]) -> Bool { prices[@capped] <= @ceiling(prices) }

// The items at the other end from `item`.
pub fn Link.others(self, item: Size) -> List<Size> {
  if item != @capped { return [@capped] }
  @supports.map(support => support.item)
}

pub spec fn Link.exact_ceiling(self, prices: [Price]) -> Int {
  total(@supports, prices) / @divisor - @gap
}

spec fn total(supports: [Support], prices: [Price]) -> Int {
  supports.sum(support => support.times * (prices.get(support.item) else 0))
}

pub spec fn Link.allows(self, prices: [Price]) -> Bool {
  prices.get(@capped) is some(price) and price <= @exact_ceiling(prices)
}

pub spec fn are_under(low: [Price], high: [Price]) -> Bool {
  low.size == high.size and every at in 0..low.size { low[at] <= high[at] }
}

// A ceiling never falls when prices rise. The whole repair rests on this.
pub proof fn ceiling_rises(link: Link, low: [Price], high: [Price]) {
  require are_under(low, high)
  claim link.exact_ceiling(low) <= link.exact_ceiling(high)
}

// The link asks no more than a family's own rules do. Those include the later ladders, which a
// Family that an earlier release saved may break, and which the repair has to restore.
pub spec fn Link.is_needed(self, items: [Item]) -> Bool {
  every family: Family {
    if have_same_shape(family.items, items) and keeps_later_ladders(family.items) {
      @allows(prices_of(family))
    }
  }
}

// Within a grade, only neighboring sizes are linked, since a ladder is in order if each of its
// steps is. `all_pairs` links the rest too.
pub fn links_of(items: [Item], all_pairs: Bool = false) -> List<Link> {
  claim every link in result { link.is_needed(items) }

  var links = List<Link>()
  next_sizes = if all_pairs { none } else { some(items.map(item => next_size(item, items))) }
  for at, item in items {
    for other_at in 0..items.size {
      if between(items, at, other_at, next_sizes) is some(link) { links.push(link) }
    }

    if item.kind is :bundle(parts) {
      links.push(Link { rule: :bundle_saving, capped: at, supports: supports_of(parts, items) })
    }
  }

  links
}

// The ceiling that one other item puts on the item `at`, if any.
fn between(items: [Item], at: Size, other_at: Size, next_sizes: List<Quantity?>?) -> Link? {
  claim if result is some(link) { link.is_needed(items) }

  (item, other) = (items[at], items[other_at])

  // What a new family's rules say of these two, if they're multipacks.
  prove every family: Family {
    if have_same_shape(family.items, items) and keeps_later_ladders(family.items) {
      (price, other_price) = (prices_of(family)[at], prices_of(family)[other_at])
      if multipack_counts(item.kind, other.kind) is some((count, other_count)) {
        (count <= other_count or price * other_count <= other_price * count)
          and (count >= other_count or price <= other_price)
      }
    }
  }

  match (item.kind, other.kind) {
    (:pack(pack), :pack(other_pack)) => between_packs(at, pack, other_at, other_pack, next_sizes)
    (:pack(_), :bundle(parts)) => if parts.has(item.sku) {
      at_most(:bundle_part, at, other_at)
    } else {
      none
    }
    (:bundle(_), _) => {
      // Multipacks of one SKU are linked as packs of their counts would be.
      (count, other_count) = try multipack_counts(item.kind, other.kind)
      between_packs(at, Pack { size: count }, other_at, Pack { size: other_count }, next_sizes)
    }
  }
}

fn supports_of(parts: Parts, items: [Item]) -> List<Support> {
  claim every family: Family {
    if have_same_shape(family.items, items) {
      total(result, prices_of(family))
        == family.items.sum(item => (parts.get(item.sku) else 0) * item.price)
    }
  }

  var supports = List<Support>()
  for at, part in items {
    invariant every family: Family {
      if have_same_shape(family.items, items) {
        total(supports, prices_of(family))
          == family.items[..at].sum(item => (parts.get(item.sku) else 0) * item.price)
      }
    }

    if parts.get(part.sku) is some(times) { supports.push(Support { item: at, times }) }
  }

  supports
}

// The size one rung up the item's ladder. A multipack's size is its count.
fn next_size(item: Item, items: [Item]) -> Quantity? {
  larger: List<Quantity> = items.filter_map(other => {
    if multipack_counts(item.kind, other.kind) is some((count, rung)) and rung > count {
      return rung
    }

    (:pack(pack), :pack(rung)) = (item.kind, other.kind) else return none
    is_above = rung.size > pack.size and rung.grade == pack.grade and rung.product == pack.product
    if is_above { rung.size } else { none }
  })

  larger.min()
}

// The ceiling that `other` puts on `pack`, if any. Given `next_sizes`, it leaves out sizes of one
// grade that aren't neighbors.
fn between_packs(
  at: Size,
  pack: Pack,
  other_at: Size,
  other: Pack,
  next_sizes: List<Quantity?>?,
) -> Link? {
  if pack.product != other.product { return none }
  are_rungs = pack.size != other.size
    and (next_sizes is not some(next) or next[at] == other.size or next[other_at] == pack.size)
  if pack.grade > other.grade or (pack.grade == other.grade and not are_rungs) { return none }
  if pack.size > other.size {
    supports: List<Support> = [Support { item: other_at, times: pack.size }]
    return Link { rule: :unit_price, capped: at, supports, divisor: other.size }
  }

  if pack.grade == other.grade { return at_most(:pack_price, at, other_at) }
  Link { ..at_most(:grade, at, other_at), gap: 1 }
}

fn at_most(rule: Rule, capped: Size, other: Size) -> Link {
  Link { rule, capped, supports: [Support { item: other, times: 1 }] }
}
