// A product family: the items whose prices have to stay in order with each other. Only this module
// can make a Family, so its claims hold for every one that's saved.
//
// Its ladders come in two generations.
//
// - The *first* ladders are sizes within a grade, grades, and a bundle beside its parts. They're
//   claims of the type, so every Family keeps them.
// - The *later* ladders are unit prices across grades, and multipacks. Families had been saved
//   before those were added, and the store wouldn't open one that broke a claim of its type. So
//   `Family.new` checks them, but the type can't promise them.
//
// That's why a claim that means a family that could be made today also says `keeps_later_ladders`.
import json { Json }
import server/store
import ./money { Cost, Margin, Price }

// What the shop calls an item, a product, a family or a category.
pub type Name = Text where 1 <= it.size <= 64

// A pack's size in its product's own unit, such as grams, or how many of a pack are in a bundle.
pub type Quantity = Int where 1 <= it <= 1_000_000_000
pub type Count = Int where 1 <= it <= 10_000

pub const max_items = 100

// A higher grade is a better one. A family that has just one product needn't name it.
pub data Pack is Json { size: Quantity, grade: Int = 0, product: Name? = none }

// How many of each pack a bundle has, by SKU.
pub type Parts = Map<Name, Count> where 1 <= it.size <= max_items, "must have 1 to 100 parts"

pub type Kind = pack(Pack) | bundle(Parts)

pub data Item { sku: Name, price: Price, cost: Cost, min_margin: Margin, kind: Kind }

pub type Items = List<Item> where 1 <= it.size <= max_items, "must have 1 to 100 items"

// One that an earlier release saved may break the later ladders.
pub type Family { pub readonly items: Items }
  claim is_well_formed(@items)
  claim every item in @items { has_its_margin(item) }
  claim every a in @items {
    every b in @items { sizes_in_order(a, b) }
  }
  claim every a in @items {
    every b in @items { grades_in_order(a, b) }
  }
  claim every item in @items { bundle_in_order(item, @items) }

pub Family is store.Row

// No SKU comes twice, and each part of a bundle is one of the family's packs.
pub spec fn is_well_formed(items: [Item]) -> Bool {
  (every i in 0..items.size {
    every j in 0..i { items[i].sku != items[j].sku }
  })
    and every item in items {
      if item.kind is :bundle(parts) {
        every sku, _ in parts {
          any part in items { part.sku == sku and part.kind is :pack(_) }
        }
      }
    }
}

pub spec fn has_its_margin(item: Item) -> Bool {
  (item.price - item.cost) * 10_000 >= item.min_margin.units * item.price
}

// The first ladders.

// Of two packs of one product and grade, the larger costs no more per unit, and no less in all.
// The unit prices are cross-multiplied, so nothing is rounded.
pub spec fn sizes_in_order(a: Item, b: Item) -> Bool {
  if a.kind is :pack(small) and b.kind is :pack(large) {
    if small.product == large.product and small.grade == large.grade and small.size < large.size {
      b.price * small.size <= a.price * large.size and a.price <= b.price
    }
  }
}

// A better grade of a product costs more, unless its pack is smaller.
pub spec fn grades_in_order(a: Item, b: Item) -> Bool {
  if a.kind is :pack(plain) and b.kind is :pack(better) {
    if plain.product == better.product
        and plain.grade < better.grade
        and plain.size <= better.size {
      a.price < b.price
    }
  }
}

// A bundle costs no more than its parts would, and no less than any one of them.
pub spec fn bundle_in_order(bundle: Item, items: [Item]) -> Bool {
  if bundle.kind is :bundle(parts) {
    bundle.price <= items.sum(item => (parts.get(item.sku) else 0) * item.price)
      and every item in items {
        if parts.has(item.sku) { item.price <= bundle.price }
      }
  }
}

// The later ladders.

pub fn keeps_later_ladders(items: [Item]) -> Bool {
  claim if result { multipacks_in_order(items) }

  items.all(
    a => items.all(b => not is_dearer_per_unit(b, a) and broken_multipack_rule(b, a) is none)
  )
}

// Whether `item` is a larger pack of the same product, is no better a grade, and costs more per
// unit. Within a grade, `sizes_in_order` already rules that out. This covers that case too, so that
// it's the whole of what a shopper is promised, and the store checks all of it on every write.
fn is_dearer_per_unit(item: Item, other: Item) -> Bool {
  claim if result { item.kind is :pack(_) and other.kind is :pack(_) }

  (:pack(large), :pack(small)) = (item.kind, other.kind) else return false
  large.product == small.product
    and large.size > small.size
    and large.grade <= small.grade
    and item.price * small.size > other.price * large.size
}

// Bundles that hold just one SKU, the same one, are a ladder too, and their sizes are their counts.
pub spec fn multipacks_in_order(items: [Item]) -> Bool {
  every a in items {
    every b in items { counts_in_order(a, b) }
  }
}

spec fn counts_in_order(a: Item, b: Item) -> Bool {
  if a.kind is :bundle(small) and b.kind is :bundle(large) and small.size == 1 and large.size == 1 {
    every sku, few in small {
      if large.get(sku) is some(many) and few < many {
        b.price * few <= a.price * many and a.price <= b.price
      }
    }
  }
}

// If both are multipacks of one SKU, the rule that `item` breaks by costing too much beside
// `other`.
fn broken_multipack_rule(item: Item, other: Item) -> Rule? {
  // It finds no fault except between multipacks that are out of order.
  claim if result is not none {
    not (counts_in_order(item, other) and counts_in_order(other, item))
  }

  (count, other_count) = try multipack_counts(item.kind, other.kind)
  if count > other_count and item.price * other_count > other.price * count { return :unit_price }
  if count < other_count and item.price > other.price { return :pack_price }
  none
}

// If both are bundles of just one SKU, the same one, returns how many of it each has.
pub fn multipack_counts(a: Kind, b: Kind) -> (Count, Count)? {
  (:bundle(first), :bundle(second)) = (a, b) else return none
  if first.size > 1 or second.size > 1 { return none }
  for sku, count in first { return (count, try second.get(sku)) }
  none
}

// Other questions about a family.

// The two have the same packs and bundles, whatever their prices and costs.
pub spec fn have_same_shape(a: [Item], b: [Item]) -> Bool {
  a.size == b.size
    and every at in 0..a.size { a[at].sku == b[at].sku and identical(a[at].kind, b[at].kind) }
}

pub fn Family.has_at_same_cost(self, item: Item) -> Bool {
  claim result == any own in @items { own.sku == item.sku and own.cost == item.cost }

  @items.any(own => own.cost == item.cost and own.sku == item.sku)
}

// The bundles that `costs` leave out, though they raise the cost of one of their parts.
pub fn Family.bundles_without_cost(self, costs: [(Name, Cost)]) -> List<Name> {
  claim every sku: Name {
    result.has(sku) == any item in @items { item.sku == sku and lacks_a_cost(item, @items, costs) }
  }

  claim result.is_empty() == every item in @items { not lacks_a_cost(item, @items, costs) }

  dearer = costs.filter(sent => @items.any(item => item.cost < sent.1 and item.sku == sent.0))
  @items.filter_map(item => {
    :bundle(parts) = item.kind else return none
    if costs.any(sent => sent.0 == item.sku) { return none }
    if dearer.any(sent => parts.has(sent.0)) { item.sku } else { none }
  })
}

pub spec fn lacks_a_cost(bundle: Item, items: [Item], costs: [(Name, Cost)]) -> Bool {
  bundle.kind is :bundle(parts)
    and (every (sku, _) in costs { sku != bundle.sku })
    and any part in items {
      parts.has(part.sku) and any (sku, cost) in costs { sku == part.sku and cost > part.cost }
    }
}

pub spec fn prices_of(family: Family) -> [Price] { family.items.map(item => item.price) }

pub table Rule  | sentence: Str {
  duplicate_sku | "Two items have the same SKU."
  unknown_part  | "Each part of a bundle has to be a pack in the same family."
  margin_floor  | "A price can't be below its margin floor."
  ending        | "A price needs a permitted ending. A repricing may permit fewer than the shop."
  unit_price    | "A larger pack can't cost more per unit than a smaller one."
  pack_price    | "A smaller pack can't cost more than a larger one."
  grade         | "A lower grade has to cost less than a better one."
  bundle_saving | "A bundle can't cost more than its parts."
  bundle_part   | "A part can't cost more than its bundle."
  nudge_limit   | "A price can't be nudged further than the shop allows."
  price_limit   | "A price can't be over 1,000,000,000 cents."
}

pub Rule is Json

// The item `sku` breaks a rule. If it's compared with other items, they're in `related`.
pub data Fault { rule: Rule, sku: Name, related: List<Name> = [] }

// The items keep every rule of both generations.
spec fn is_sound(items: [Item]) -> Bool {
  is_well_formed(items) and keeps_later_ladders(items) and every a in items {
    has_its_margin(a)
      and bundle_in_order(a, items)
      and every b in items { sizes_in_order(a, b) and grades_in_order(a, b) }
  }
}

// Fails with the first Fault that it finds.
pub fn Family.new(take items: Items) -> Family {
  claim succeeds == is_sound(items)
  claim if succeeds { identical(result.items, items) }
  claim if succeeds {
    keeps_later_ladders(result.items) and multipacks_in_order(result.items)
  }

  check_shape(items)
  for item in items {
    check_margin(item)
    check_bundle(item, items)
    for other in items {
      check_packs(item, other)
      check_multipacks(item, other)
    }
  }

  Family { items }
}

fn check_shape(items: Items) {
  claim succeeds == is_well_formed(items)

  for at, item in items {
    if items[..at].any(earlier => earlier.sku == item.sku) {
      fail Fault { rule: :duplicate_sku, sku: item.sku }
    }

    :bundle(parts) = item.kind else continue
    for sku, _ in parts {
      if not items.any(part => part.sku == sku and part.kind is :pack(_)) {
        fail Fault { rule: :unknown_part, sku: item.sku, related: [sku] }
      }
    }
  }
}

fn check_margin(item: Item) {
  claim succeeds == has_its_margin(item)

  if item.price < money.lowest_price_with_margin(item.cost, item.min_margin) {
    fail Fault { rule: :margin_floor, sku: item.sku }
  }
}

fn check_packs(a: Item, b: Item) {
  claim succeeds
    == (sizes_in_order(a, b) and grades_in_order(a, b) and not is_dearer_per_unit(b, a))

  (:pack(first), :pack(second)) = (a.kind, b.kind) else return
  if first.product != second.product or first.size > second.size { return }
  if first.grade < second.grade and a.price >= b.price { fail between(:grade, a, b) }
  if first.grade < second.grade or first.size == second.size { return }
  if b.price * first.size > a.price * second.size { fail between(:unit_price, b, a) }
  if first.grade == second.grade and a.price > b.price { fail between(:pack_price, a, b) }
}

fn check_multipacks(a: Item, b: Item) {
  claim succeeds == (broken_multipack_rule(b, a) is none)

  if broken_multipack_rule(b, a) is some(rule) { fail between(rule, b, a) }
}

fn check_bundle(bundle: Item, items: Items) {
  claim succeeds == bundle_in_order(bundle, items)

  :bundle(parts) = bundle.kind else return
  if bundle.price > items.sum(item => (parts.get(item.sku) else 0) * item.price) {
    fail Fault { rule: :bundle_saving, sku: bundle.sku, related: parts.keys() }
  }

  for item in items {
    if parts.has(item.sku) and item.price > bundle.price {
      fail between(:bundle_part, item, bundle)
    }
  }
}

fn between(rule: Rule, too_dear: Item, other: Item) -> Fault {
  Fault { rule, sku: too_dear.sku, related: [other.sku] }
}
