// The costs that repricings have sent, and that are still waiting to be committed.
//
// A proposal keeps the costs that were sent for its family, so they go when its repricing is
// deleted. The family's Listing says how far back they've been overtaken. Later ids sort after
// earlier ones, so nothing has to be removed to end a wait.
import ./family { Name }
import ./money { Cost }
import ./state { Listing, Proposals }

// `repricing` is the id of the one that sent it.
pub data WaitingCost { sku: Name, cost: Cost, repricing: Text }

// The cost that `repricing` sent for an item of the family `id`, if that's still waiting.
spec fn cost_from(
  repricing: Text,
  sku: Name,
  proposals: Proposals,
  id: Name,
  listing: Listing,
) -> Cost? {
  if repricing <= listing.costs_settled(sku) { return none }
  proposal = try proposals.row((repricing, id))
  proposal.costs.get(sku)
}

// It's the newest of the costs that wait for its item.
pub spec fn WaitingCost.counts(self, proposals: Proposals, id: Name, listing: Listing) -> Bool {
  cost_from(@repricing, @sku, proposals, id, listing) == @cost and every other: Text {
    if cost_from(other, @sku, proposals, id, listing) is not none { other <= @repricing }
  }
}

// The cost that counts for each item that has one, by SKU.
fn waiting_costs(proposals: Proposals, id: Name, listing: Listing) -> Map<Name, WaitingCost> {
  var newest = Map<Name, WaitingCost>()
  for row in proposals.all_with_key(it => it.with_costs, id).reversed() {
    (repricing, _) = row.key()
    row.read(proposal => {
      for sku, cost in proposal.costs {
        if repricing > (newest.get(sku)?.repricing else listing.costs_settled(sku)) {
          newest[sku] = WaitingCost { sku, cost, repricing }
        }
      }
    })
  }

  newest
}
