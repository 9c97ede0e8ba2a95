// The costs that repricings have sent for a family, and that haven't been committed. They hold up a
// cut that would leave a price below its floor. Of an item's costs:
//
// - One *waits* if its repricing is newer than whatever set the item's committed cost. It goes on
//   waiting if its proposal is blocked, stale or rejected.
// - One that waits also *stands*, unless a newer one overrides it. A rejected cost overrides none,
//   so those that stand are the newest that wasn't rejected, and the rejected ones after it.
// - The highest that stands, and the newest of equal ones, is the one that *counts*.
//
// A proposal keeps the costs that were sent for its family, so they go when its repricing is
// deleted. Every other wait ends by a stamp in history.stet, with nothing to remove.
import ./family { Family, has_its_margin, Item, Name }
import ./history { Listing }
import ./money { Cost, lowest_price_with_margin }
import ./proposal { Proposal }
import ./state { Proposals }

// `repricing` is the id of the one that sent it.
pub data WaitingCost { sku: Name, cost: Cost, repricing: Text }

// The cost that `repricing` sent for an item of the family `id`, if that's still waiting.
pub spec fn cost_from(
  repricing: Text,
  sku: Name,
  proposals: Proposals,
  id: Name,
  listing: Listing,
) -> Cost? {
  if repricing <= Str(listing.cost_set_by(sku)) { return none }
  proposal = try proposals.row((repricing, id))
  cost_in(proposal.costs, sku)
}

spec fn cost_in(costs: [(Name, Cost)], sku: Name) -> Cost? {
  costs.first_where(sent => sent.0 == sku)?.1
}

spec fn was_rejected(repricing: Text, proposals: Proposals, id: Name) -> Bool {
  proposals.row((repricing, id))?.review?.is_accepted == false
}

// It waits, and nothing overrides it, since any newer ones for its item were rejected.
spec fn WaitingCost.stands(self, proposals: Proposals, id: Name, listing: Listing) -> Bool {
  cost_from(@repricing, @sku, proposals, id, listing) == @cost and every other: Text {
    if other > @repricing and cost_from(other, @sku, proposals, id, listing) is not none {
      was_rejected(other, proposals, id)
    }
  }
}

// It's the highest of the costs that stand for its item, and the newest of equal ones.
spec fn WaitingCost.counts(self, proposals: Proposals, id: Name, listing: Listing) -> Bool {
  @stands(proposals, id, listing) and every other: WaitingCost {
    if other.sku == @sku and other.stands(proposals, id, listing) { @is_at_least(other) }
  }
}

spec fn WaitingCost.is_at_least(self, other: WaitingCost) -> Bool {
  other.cost < @cost or (other.cost == @cost and other.repricing <= @repricing)
}

// The cost that counts for each item that has one, by SKU.
fn costs_that_count(proposals: Proposals, id: Name, listing: Listing) -> Map<Name, WaitingCost> {
  claim every sku, waiting in result {
    waiting.sku == sku and waiting.counts(proposals, id, listing)
  }

  claim every waiting: WaitingCost {
    if waiting.stands(proposals, id, listing) { result.has(waiting.sku) }
  }

  senders = senders_from_newest(proposals, id)
  var tally = Tally {}
  for done, repricing in senders {
    invariant every sku, waiting in tally.highest {
      waiting.sku == sku
        and waiting.stands(proposals, id, listing)
        and senders[..done].has(waiting.repricing)
    }

    invariant every other: WaitingCost {
      if other.stands(proposals, id, listing) and senders[..done].has(other.repricing) {
        tally.highest.get(other.sku) is some(waiting) and waiting.is_at_least(other)
      }
    }

    invariant every sku: Name {
      tally.overridden.has(sku) == any newer in senders[..done] {
        cost_from(newer, sku, proposals, id, listing) is not none
          and not was_rejected(newer, proposals, id)
      }
    }

    _ = proposals.read((repricing, id), proposal => tally.add(repricing, proposal, listing))
  }

  tally.highest
}

// The repricings that sent costs for the family `id`.
fn senders_from_newest(proposals: Proposals, id: Name) -> List<Text> {
  claim every i in 0..result.size {
    every j in 0..i { result[j] > result[i] }
  }

  claim every repricing: Text {
    if proposals.row((repricing, id)) is some(proposal) and not proposal.costs.is_empty() {
      result.has(repricing)
    }
  }

  proposals.all_with_key(it => it.with_costs, id).reversed().keys().map(key => key.0)
}

// What a walk from the newest proposal has found so far. `highest` is of the costs that stand, and
// `overridden` has the items whose older costs don't.
type Tally { highest: Map<Name, WaitingCost> = Map(), overridden: Set<Name> = Set() }

// Takes in the costs of a proposal that's older than all the others so far.
fn Tally.add(edit self, repricing: Text, proposal: Proposal, listing: Listing) {
  claim @has_added(old self, proposal.costs, repricing, proposal.is_rejected(), listing)

  // No route lists a SKU twice in `costs`, but its type would allow that, and `cost_in` takes the
  // first.
  var seen = Set<Name>()
  for done, (sku, cost) in proposal.costs {
    invariant @has_added(
      old self,
      proposal.costs[..done],
      repricing,
      proposal.is_rejected(),
      listing,
    )
    invariant every each: Name {
      if listing.awaits_cost(each, repricing) and not (old @overridden).has(each) {
        seen.has(each) == (cost_in(proposal.costs[..done], each) is not none)
      }
    }

    if @overridden.has(sku) or not listing.awaits_cost(sku, repricing) { continue }
    if not seen.add(sku) { continue }
    if @highest.get(sku) is not some(rival) or cost > rival.cost {
      @highest[sku] = WaitingCost { sku, cost, repricing }
    }

    if not proposal.is_rejected() { @overridden.add(sku) }
  }
}

// It's as it `was`, but for those of `costs` that stand.
spec fn Tally.has_added(
  self,
  was: Tally,
  costs: [(Name, Cost)],
  repricing: Text,
  is_rejected: Bool,
  listing: Listing,
) -> Bool {
  every sku: Name {
    rival = was.highest.get(sku)
    if cost_in(costs, sku) is some(cost)
        and listing.awaits_cost(sku, repricing)
        and not was.overridden.has(sku) {
      is_higher = rival is not some(newer) or cost > newer.cost
      @overridden.has(sku) != is_rejected
        and @highest.get(sku)
          == if is_higher { some(WaitingCost { sku, cost, repricing }) } else { rival }
    } else {
      @overridden.has(sku) == was.overridden.has(sku) and @highest.get(sku) == rival
    }
  }
}

// The item's price is lower than it `was`, and below its floor at this cost.
spec fn WaitingCost.forbids(self, item: Item, was: Listing) -> Bool {
  item.sku == @sku
    and (any earlier in was.family.items { earlier.sku == item.sku and earlier.price > item.price })
    and not has_its_margin(Item { ..item, cost: @cost })
}

// No price in `repriced` is cut to below its floor at any cost that stands, whichever one counts.
pub spec fn covers_waiting_costs(
  repriced: Family,
  proposals: Proposals,
  id: Name,
  was: Listing,
) -> Bool {
  every waiting: WaitingCost {
    if waiting.stands(proposals, id, was) {
      every item in repriced.items { not waiting.forbids(item, was) }
    }
  }
}

// The waiting cost of the first item that `repriced` would cut to below its floor at that cost.
pub fn first_uncovered(
  repriced: Family,
  proposals: Proposals,
  id: Name,
  was: Listing,
) -> WaitingCost? {
  claim (result is none) == covers_waiting_costs(repriced, proposals, id, was)
  claim if result is some(waiting) {
    waiting.counts(proposals, id, was) and any item in repriced.items { waiting.forbids(item, was) }
  }

  costs = costs_that_count(proposals, id, was)
  for item in repriced.items {
    waiting = costs.get(item.sku) else continue
    is_cut = was.family.items.any(earlier => earlier.sku == item.sku and earlier.price > item.price)
    if is_cut and item.price < lowest_price_with_margin(waiting.cost, item.min_margin) {
      return waiting
    }
  }

  none
}
