// The costs that repricings have sent, and that are still waiting to be committed.
//
// A proposal keeps the costs that were sent for its family, so they go when its repricing is
// deleted. The family's Listing says how far back they've been overtaken. Later ids sort after
// earlier ones, so nothing has to be removed to end a wait.
import ./family { Family, has_its_margin, Item, Name }
import ./history { Listing }
import ./money { Cost, lowest_price_with_margin }
import ./state { Proposals }

// `repricing` is the id of the one that sent it.
pub data WaitingCost { sku: Name, cost: Cost, repricing: Text }

// The cost that `repricing` sent for an item of the family `id`, if that's still waiting.
pub spec fn cost_from(
  repricing: Text,
  sku: Name,
  proposals: Proposals,
  id: Name,
  listing: Listing,
) -> Cost? {
  if repricing <= Str(listing.cost_set_by(sku)) { return none }
  proposal = try proposals.row((repricing, id))
  cost_in(proposal.costs, sku)
}

spec fn cost_in(costs: [(Name, Cost)], sku: Name) -> Cost? {
  costs.first_where(sent => sent.0 == sku)?.1
}

spec fn was_rejected(repricing: Text, proposals: Proposals, id: Name) -> Bool {
  proposals.row((repricing, id))?.review?.is_accepted == false
}

// It waits, and nothing overrides it, since any newer ones for its item were rejected.
spec fn WaitingCost.stands(self, proposals: Proposals, id: Name, listing: Listing) -> Bool {
  cost_from(@repricing, @sku, proposals, id, listing) == @cost and every other: Text {
    if other > @repricing and cost_from(other, @sku, proposals, id, listing) is not none {
      was_rejected(other, proposals, id)
    }
  }
}

// It's the highest of the costs that stand for its item, and the newest of equal ones.
spec fn WaitingCost.counts(self, proposals: Proposals, id: Name, listing: Listing) -> Bool {
  @stands(proposals, id, listing) and every other: WaitingCost {
    if other.sku == @sku and other.stands(proposals, id, listing) {
      other.cost < @cost or (other.cost == @cost and other.repricing <= @repricing)
    }
  }
}

// The cost that counts for each item that has one, by SKU.
fn waiting_costs(proposals: Proposals, id: Name, listing: Listing) -> Map<Name, WaitingCost> {
  claim every sku, waiting in result {
    waiting.sku == sku and waiting.counts(proposals, id, listing)
  }

  claim every waiting: WaitingCost {
    if waiting.stands(proposals, id, listing) { result.has(waiting.sku) }
  }

  newest = newest_unrejected(proposals, id, listing)
  var highest = copy newest
  for row in proposals.all_with_key(it => it.with_costs, id).reversed() {
    invariant every sku, waiting in highest {
      waiting.sku == sku and waiting.stands(proposals, id, listing)
    }

    // All that could still outrank one are the rejected costs that the walk hasn't reached.
    invariant every other: WaitingCost {
      if other.stands(proposals, id, listing)
          and (not was_rejected(other.repricing, proposals, id)
            or _rest.rows_left().get((other.repricing, id)) is none) {
        highest.get(other.sku) is some(waiting) and not other.outranks(waiting)
      }
    }

    (repricing, _) = row.key()
    prove row.key().1 == id
    prove identical(proposals.row((repricing, id)), some(row.value()))
    if not row.read(proposal => proposal.is_rejected()) { continue }
    var rejected = Map<Name, WaitingCost>()
    row.read(proposal => keep_newer(edit rejected, proposal.costs, repricing, listing))
    keep_higher(edit highest, rejected, newest)
  }

  highest
}

fn WaitingCost.outranks(self, other: WaitingCost) -> Bool {
  @cost > other.cost or (@cost == other.cost and @repricing > other.repricing)
}

// Adds the `rejected` costs that outrank those in `highest`, unless one in `newest` overrides them.
fn keep_higher(
  edit highest: Map<Name, WaitingCost>,
  rejected: Map<Name, WaitingCost>,
  newest: Map<Name, WaitingCost>,
) {
  claim every sku: Name {
    was = (old highest).get(sku)
    if rejected.get(sku) is some(sent)
        and (newest.get(sku) is not some(later) or later.repricing < sent.repricing)
        and (was is not some(rival) or sent.outranks(rival)) {
      highest.get(sku) == sent
    } else {
      highest.get(sku) == was
    }
  }

  for sku, sent in rejected {
    if newest.get(sku) is some(later) and later.repricing >= sent.repricing { continue }
    if highest.get(sku) is not some(rival) or sent.outranks(rival) { highest[sku] = sent }
  }
}

// By SKU, the newest waiting cost whose proposal hasn't been rejected.
fn newest_unrejected(proposals: Proposals, id: Name, listing: Listing) -> Map<Name, WaitingCost> {
  claim every sku, waiting in result {
    waiting.sku == sku
      and cost_from(waiting.repricing, sku, proposals, id, listing) == waiting.cost
      and not was_rejected(waiting.repricing, proposals, id)
  }

  claim every sku: Name {
    every other: Text {
      if cost_from(other, sku, proposals, id, listing) is not none
          and not was_rejected(other, proposals, id) {
        result.get(sku) is some(waiting) and other <= waiting.repricing
      }
    }
  }

  var newest = Map<Name, WaitingCost>()
  for row in proposals.all_with_key(it => it.with_costs, id).reversed() {
    invariant every sku, waiting in newest {
      waiting.sku == sku
        and cost_from(waiting.repricing, sku, proposals, id, listing) == waiting.cost
        and not was_rejected(waiting.repricing, proposals, id)
    }

    // No repricing that the walk has passed has a newer one.
    invariant every sku: Name {
      every other: Text {
        if cost_from(other, sku, proposals, id, listing) is not none
            and not was_rejected(other, proposals, id)
            and _rest.rows_left().get((other, id)) is none {
          newest.get(sku) is some(waiting) and other <= waiting.repricing
        }
      }
    }

    (repricing, _) = row.key()
    prove row.key().1 == id
    prove identical(proposals.row((repricing, id)), some(row.value()))
    row.read(proposal => {
      if not proposal.is_rejected() { keep_newer(edit newest, proposal.costs, repricing, listing) }
    })
  }

  newest
}

// Adds those of a repricing's costs that wait, unless `newest` has later ones.
fn keep_newer(
  edit newest: Map<Name, WaitingCost>,
  costs: [(Name, Cost)],
  repricing: Text,
  listing: Listing,
) {
  claim every sku: Name {
    was = (old newest).get(sku)
    if cost_in(costs, sku) is some(cost)
        and repricing > (was?.repricing else Str(listing.cost_set_by(sku))) {
      newest.get(sku) == WaitingCost { sku, cost, repricing }
    } else {
      newest.get(sku) == was
    }
  }

  for (sku, cost) in costs {
    if repricing > (newest.get(sku)?.repricing else Str(listing.cost_set_by(sku))) {
      newest[sku] = WaitingCost { sku, cost, repricing }
    }
  }
}

// The item's price is lower than it `was`, and below its floor at this cost.
spec fn WaitingCost.forbids(self, item: Item, was: Listing) -> Bool {
  item.sku == @sku
    and (any earlier in was.family.items { earlier.sku == item.sku and earlier.price > item.price })
    and not has_its_margin(Item { ..item, cost: @cost })
}

// No price in `repriced` is cut to below its floor at any cost that stands, whichever one counts.
pub spec fn covers_waiting_costs(
  repriced: Family,
  proposals: Proposals,
  id: Name,
  was: Listing,
) -> Bool {
  every waiting: WaitingCost {
    if waiting.stands(proposals, id, was) {
      every item in repriced.items { not waiting.forbids(item, was) }
    }
  }
}

// The waiting cost of the first item that `repriced` would cut to below its floor at that cost.
pub fn first_uncovered(
  repriced: Family,
  proposals: Proposals,
  id: Name,
  was: Listing,
) -> WaitingCost? {
  claim (result is none) == covers_waiting_costs(repriced, proposals, id, was)
  claim if result is some(waiting) {
    waiting.counts(proposals, id, was) and any item in repriced.items { waiting.forbids(item, was) }
  }

  costs = waiting_costs(proposals, id, was)
  for item in repriced.items {
    waiting = costs.get(item.sku) else continue
    is_cut = was.family.items.any(earlier => earlier.sku == item.sku and earlier.price > item.price)
    if is_cut and item.price < lowest_price_with_margin(waiting.cost, item.min_margin) {
      return waiting
    }
  }

  none
}
