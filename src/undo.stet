// Puts back the prices that an accepted proposal replaced.
import ./family { Family, Item, keeps_later_ladders, Name }
import ./history { Listing, Stamp, unrecorded }
import ./pricing { Line }
import ./proposal { Proposal, Review, Signature, Status }
import ./review { has_other_version, is_decided, named_version, WrongVersion }
import ./state { State }
import ./waiting { covers_waiting_costs, first_uncovered }

pub type NotUndoable = not_accepted(Status) | newer_prices

// It also fails with a Fault if the old prices would break a rule, at today's costs and endings,
// and with a WaitingCost that one of them is too low for.
pub fn undo(
  edit state: State,
  repricing: Str,
  id: Name,
  version: Int,
  signed: Signature,
  revision: Str,
) {
  claim if fails { identical(state, old state) }
  claim if has_other_version(old state, repricing, id, version) { fails WrongVersion }
  claim state.catalog.differs_only_at(old state.catalog, id)

  // That version was accepted and hadn't been undone. It now says who undid it, and the family has
  // all of its old prices in place of its new ones.
  claim if succeeds {
    (old state).proposals.row((repricing, id)) is some(proposal)
      and proposal.version == version
      and proposal.review is some(accepted)
      and accepted.is_accepted
      and accepted.undone is none
      and is_decided(state, old state, repricing, id, Review { ..accepted, undone: signed })
      and proposal.plan is :priced(lines)
      and (old state).catalog.row(id) is some(was)
      and state.catalog.row(id) is some(now)
      and has_old_prices(now.family, was.family, lines)
      and now.revision == revision
      and now.category == was.category
      and is_priced_as_left(was, repricing, lines, accepted)
      and now.priced_by == accepted.priced_before
  }

  // No cost changes, and none starts or stops waiting.
  claim if (old state).catalog.row(id) is some(was) {
    state.catalog.row(id) is some(now)
      and now.family.items.size == was.family.items.size
      and (every at, item in was.family.items { now.family.items[at].cost == item.cost })
      and every sku: Name { now.cost_set_by(sku) == was.cost_set_by(sku) }
  }

  // An accepted proposal's undo is refused only if there are newer prices, the old ones would break
  // a rule, or a waiting cost forbids one.
  claim if (old state).proposals.row((repricing, id)) is some(proposal)
      and proposal.version == version
      and proposal.review is some(accepted)
      and accepted.is_accepted
      and accepted.undone is none
      and proposal.plan is :priced(lines)
      and (old state).catalog.row(id) is some(was)
      and is_priced_as_left(was, repricing, lines, accepted)
      and can_restore(was.family, lines)
      and every restored: Family {
        if has_old_prices(restored, was.family, lines) {
          covers_waiting_costs(restored, (old state).proposals, id, was)
            and every item in restored.items { (old state).policy.endings.has(item.price % 100) }
        }
      } {
    succeeds
  }

  proposal = named_version(state, repricing, id, version)
  status = state.status(id, proposal)
  (:accepted, :priced(lines), some(accepted)) =
    (status, proposal.plan, proposal.review) else fail NotUndoable.not_accepted(status)

  current = state.catalog.get(id) else fail NotUndoable.newer_prices
  if current.has_newer_prices(repricing, lines, accepted) { fail NotUndoable.newer_prices }
  family = with_old_prices(current.family, lines)
  if state.policy.fault_in(family) is some(fault) { fail fault }
  if first_uncovered(family, state.proposals, id, current) is some(waiting) { fail waiting }

  state.catalog.put(id, current.after_undoing(accepted, family, revision))
  review = Review { ..accepted, undone: signed }
  state.proposals.put((repricing, id), Proposal { ..proposal, review })
}

// What last moved a price is what `review.accept` left there, unless its release didn't keep track.
spec fn is_priced_as_left(now: Listing, repricing: Str, lines: [Line], accepted: Review) -> Bool {
  if any line in lines { line.price != line.old_price } {
    now.priced_by == Stamp(repricing) or now.priced_by == unrecorded
  } else {
    now.priced_by == accepted.priced_before
  }
}

// Lines are found by SKU, since the family may have been entered again in another order.
fn with_old_prices(family: Family, lines: [Line]) -> Family {
  claim if succeeds {
    has_old_prices(result, family, lines) and keeps_later_ladders(result.items)
  }

  claim if can_restore(family, lines) { succeeds }

  if lines.size != family.items.size { fail NotUndoable.newer_prices }
  Family(family.items.map(item => {
    line = lines.first_where(line => line.sku == item.sku) else fail NotUndoable.newer_prices
    if line.price != item.price { fail NotUndoable.newer_prices }
    Item { ..item, price: line.old_price }
  }))
}

// Every item had its line's new price, and has its old one. Nothing else about them has changed.
spec fn has_old_prices(restored: Family, family: Family, lines: [Line]) -> Bool {
  restored.items.size == family.items.size == lines.size and every at, item in family.items {
    lines.first_where(line => line.sku == item.sku) is some(line)
      and line.price == item.price
      and identical(restored.items[at], Item { ..item, price: line.old_price })
  }
}

// There's a family that has the old prices, so they have their margins and keep the first ladders.
// An earlier release may have saved them, so they don't always keep the later ones.
spec fn can_restore(family: Family, lines: [Line]) -> Bool {
  any restored: Family {
    has_old_prices(restored, family, lines) and keeps_later_ladders(restored.items)
  }
}
