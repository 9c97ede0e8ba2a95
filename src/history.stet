// A family in the catalog, with as much of its history as two questions need: which costs still
// wait, and whether it has newer prices than a proposal's. Three things change a family.
//
// - An entry by hand ends the wait of each item that it adds or gives another cost. It makes the
//   prices newer if it moves one, or adds or removes an item.
// - Accepting a proposal ends the wait of its costs, and of older ones for those items. It makes
//   the prices newer if it moves one.
// - Undoing a proposal ends no wait, and leaves the prices as new as they were before it.
//
// Deleting a family loses its history, so all of its items are added when it's next entered.
import server/store
import ./family { Family, Name }
import ./money { Cost }
import ./pricing { Line, moves_a_price }
import ./proposal { Review }

// Names a step in a family's history: a repricing by its id, or an entry by hand by the revision
// that it gave. Both come from `Tx.new_id`, so a later step's sorts after an earlier one's.
pub type Stamp = distinct Text

// A step that an earlier release took, and didn't record. It sorts before every other.
pub const unrecorded: Stamp = ""

// Each change gives a family a new `revision`, so that whoever worked from the old one can be told.
pub data Listing {
  category: Name,
  revision: Text,
  family: Family,
  entered: Stamp = unrecorded,            // Its last entry by hand.
  cost_stamps: Map<Name, Stamp> = Map(),  // By SKU, what set a cost that that entry didn't.
  priced_by: Stamp = unrecorded,          // What last moved a price, and hasn't been undone.
}

pub Listing is store.Row { cost_stamps as "cost_senders" }

// What set this item's committed cost.
pub fn Listing.cost_set_by(self, sku: Name) -> read Stamp { @cost_stamps.get(sku) else @entered }

// Whether a cost that `repricing` sent for this item would still be waiting.
pub fn Listing.awaits_cost(self, sku: Name, repricing: Str) -> Bool {
  repricing > Str(@cost_set_by(sku))
}

// Whether a price has moved since the proposal with these lines was accepted. Amounts alone can't
// tell, since later changes may have come back to the same ones.
pub fn Listing.has_newer_prices(self, repricing: Str, lines: [Line], accepted: Review) -> Bool {
  if not moves_a_price(lines) { return @priced_by != accepted.priced_before }
  @priced_by != Stamp(repricing) and @priced_by != unrecorded
}

// `earlier` is the one that the entry replaces.
pub fn Listing.after_entry(
  earlier: Listing?,
  category: Name,
  take family: Family,
  revision: Str,
) -> Listing {
  entry = Stamp(revision)
  var listing = Listing { category, revision, family, entered: entry, priced_by: entry }
  if earlier is some(was) {
    listing.keep_waits(was)
    if have_same_prices(was.family, listing.family) { listing.priced_by = was.priced_by }
  }

  listing
}

// `family` has the prices and costs of the proposal's `lines`, and `costs` are those that it came
// with.
pub fn Listing.after_accepting(
  self,
  repricing: Str,
  lines: [Line],
  costs: [(Name, Cost)],
  take family: Family,
  revision: Str,
) -> Listing {
  var listing = Listing { ..self, revision, family }
  listing.commit_costs(costs, repricing)
  if moves_a_price(lines) { listing.priced_by = Stamp(repricing) }
  listing
}

// `family` has the proposal's old prices.
pub fn Listing.after_undoing(
  self,
  accepted: Review,
  take family: Family,
  revision: Str,
) -> Listing {
  Listing { ..self, revision, family, priced_by: accepted.priced_before }
}

pub fn Listing.commit_costs(edit self, costs: [(Name, Cost)], repricing: Str) {
  claim identical(self, Listing { ..old self, cost_stamps: @cost_stamps })
  claim every sku: Name {
    @cost_set_by(sku)
      == if costs.any(sent => sent.0 == sku) {
        Stamp(repricing)
      } else {
        (old self).cost_set_by(sku)
      }
  }

  for (sku, _) in costs { @cost_stamps[sku] = Stamp(repricing) }
}

// What waited for an item that has the same cost as in `earlier` still does.
fn Listing.keep_waits(edit self, earlier: Listing) {
  claim identical(self, Listing { ..old self, cost_stamps: @cost_stamps })
  claim every sku: Name {
    @cost_set_by(sku)
      == if any item in @family.items {
        item.sku == sku and earlier.family.has_at_same_cost(item)
      } {
        earlier.cost_set_by(sku)
      } else {
        (old self).cost_set_by(sku)
      }
  }

  for item in @family.items {
    if earlier.family.has_at_same_cost(item) {
      @cost_stamps[item.sku] = earlier.cost_set_by(item.sku)
    }
  }
}

// The two have the same SKUs at the same prices, in any order.
fn have_same_prices(a: Family, b: Family) -> Bool {
  a.items.size == b.items.size
    and a.items.all(item => b.items.any(twin => twin.price == item.price and twin.sku == item.sku))
}
