// Puts back the prices that an accepted proposal replaced.
import ./family { Family, Item, Name }
import ./pricing { Line, moves_a_price }
import ./proposal { Proposal, Review, Signature, Status }
import ./review { named_version }
import ./state { Listing, State }
import ./waiting { first_uncovered }

pub type NotUndoable = not_accepted(Status) | newer_prices

// It also fails with a Fault if the old prices would break a rule, at today's costs and endings,
// and with a WaitingCost that one of them is too low for.
pub fn undo(
  edit state: State,
  repricing: Str,
  id: Name,
  version: Int,
  signed: Signature,
  revision: Str,
) {
  proposal = named_version(state, repricing, id, version)
  status = state.status(id, proposal)
  (:accepted, :priced(lines), some(accepted)) =
    (status, proposal.plan, proposal.review) else fail NotUndoable.not_accepted(status)

  current = state.catalog.get(id) else fail NotUndoable.newer_prices
  has_moved = moves_a_price(lines)
  if has_moved and current.is_priced_since(repricing) { fail NotUndoable.newer_prices }
  family = with_old_prices(current.family, lines)
  if state.policy.fault_in(family) is some(fault) { fail fault }
  if first_uncovered(family, state.proposals, id, current) is some(waiting) { fail waiting }

  priced_by = if has_moved { accepted.priced_before } else { current.priced_by }
  state.catalog.put(id, Listing { ..current, revision, family, priced_by })
  review = Review { ..accepted, undone: signed }
  state.proposals.put((repricing, id), Proposal { ..proposal, review })
}

// Lines are found by SKU, since the family may have been entered again in another order.
fn with_old_prices(family: Family, lines: [Line]) -> Family {
  if lines.size != family.items.size { fail NotUndoable.newer_prices }
  Family(family.items.map(item => {
    line = lines.first_where(line => line.sku == item.sku and line.price == item.price)
      else fail NotUndoable.newer_prices
    Item { ..item, price: line.old_price }
  }))
}
