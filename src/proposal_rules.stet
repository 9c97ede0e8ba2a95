// What `State.rules` asks of a change to a proposal, and of what that does to its family. Each
// function of `before` and `after` is one rule.
import ./family { Item }
import ./history { Listing }
import ./pricing { Line }
import ./proposal { Proposal, Review }
import ./state { State }
import ./waiting

pub fn is_acceptance(was: Proposal?, now: Proposal?) -> Bool {
  now?.review?.is_accepted == true and was?.review?.is_accepted != true
}

pub fn is_undo(was: Proposal?, now: Proposal?) -> Bool {
  now?.review?.undone is not none and was?.review?.undone is none
}

fn is_rework(earlier: Proposal, later: Proposal) -> Bool {
  later.review is none and later.version > earlier.version and later.version - 1 == earlier.version
}

pub fn only_proposes(before: State, after: State) -> Bool {
  after.proposals.all_changes(
    before.proposals,
    (_, _, now) => now is some(open) and open.review is none,
  )
}

pub fn plans_are_fixed(before: State, after: State) -> Bool {
  after.proposals.all_changes(before.proposals, (_, was, now) => match (was, now) {
    (some(earlier), some(later)) => if earlier.review is none {
      later == Proposal { ..earlier, review: later.review } or is_rework(earlier, later)
    } else {
      is_marked_undone(earlier, later)
    }
    else => true
  })
}

// It was accepted, and all that's new is who undid it.
fn is_marked_undone(earlier: Proposal, later: Proposal) -> Bool {
  (some(accepted), some(undone)) = (earlier.review, later.review?.undone) else return false
  accepted.is_accepted
    and accepted.undone is none
    and later == Proposal { ..earlier, review: Review { ..accepted, undone } }
}

pub fn bundles_have_costs(before: State, after: State) -> Bool {
  after.proposals.all_changes(before.proposals, ((_, id), was, now) => {
    (none, some(new)) = (was, now) else return true
    after.catalog.read(id, listing => listing.family.bundles_without_cost(new.costs).is_empty())
      != false
  })
}

pub fn reworked_costs_wait(before: State, after: State) -> Bool {
  after.proposals.all_changes(before.proposals, ((repricing, id), was, now) => {
    (some(earlier), some(later)) = (was, now) else return true
    not is_rework(earlier, later)
      or (after.catalog.get(id) is some(listing)
        and revives_no_cost(earlier, later, repricing, listing))
  })
}

// Each of the later version's costs is the committed one, or came with the earlier and still waits.
// Whatever ends a wait gives the family a new revision, so that holds for as long as it's pending.
fn revives_no_cost(earlier: Proposal, later: Proposal, repricing: Str, listing: Listing) -> Bool {
  items = listing.family.items
  later.revision == listing.revision
    and (later.costs.all(sent => {
      earlier.costs.has(sent) and repricing > Str(listing.cost_set_by(sent.0))
    }))
    and (later.plan is not :priced(lines)
      or (lines.size == items.size and every at, line in lines {
        line.cost == items[at].cost or later.costs.has((items[at].sku, line.cost))
      }))
}

pub fn acceptances_are_exact(before: State, after: State) -> Bool {
  after.proposals.all_changes(before.proposals, ((_, id), was, now) => {
    not is_acceptance(was, now)
      or is_carried_out(was, before.catalog.get(id), after.catalog.get(id))
  })
}

// The proposal was made from the family as it `was`, which `now` has its prices and costs, and is
// otherwise the same.
fn is_carried_out(proposal: Proposal?, was: Listing?, now: Listing?) -> Bool {
  (some(open), some(earlier), some(later)) = (proposal, was, now) else return false
  :priced(lines) = open.plan else return false
  (old_items, new_items) = (earlier.family.items, later.family.items)
  open.revision == earlier.revision
    and later.category == earlier.category
    and new_items.size == old_items.size == lines.size
    and every at, line in lines { is_repriced(old_items[at], new_items[at], line) }
}

fn is_repriced(was: Item, now: Item, line: Line) -> Bool {
  Item { sku, price, cost, min_margin, kind } = now
  price == line.price
    and cost == line.cost
    and sku == was.sku
    and min_margin == was.min_margin
    and kind == was.kind
}

pub fn undos_are_exact(before: State, after: State) -> Bool {
  after.proposals.all_changes(before.proposals, ((repricing, id), was, now) => {
    not is_undo(was, now)
      or (was?.review?.is_accepted == true
        and is_taken_back(was, repricing, before.catalog.get(id), after.catalog.get(id)))
  })
}

// The family `was` at the proposal's new prices, and is `now` at its old ones. The rest is the
// same, including its costs and which ones wait.
fn is_taken_back(proposal: Proposal?, repricing: Str, was: Listing?, now: Listing?) -> Bool {
  (some(accepted), some(earlier), some(later)) = (proposal, was, now) else return false
  (:priced(lines), some(review)) = (accepted.plan, accepted.review) else return false
  (old_items, new_items) = (earlier.family.items, later.family.items)
  Listing { revision, family, priced_by, .. } = later
  later == Listing { ..earlier, revision, family, priced_by }
    and not earlier.has_newer_prices(repricing, lines, review)
    and new_items.size == old_items.size == lines.size
    and every at, item in old_items { lines.any(line => is_put_back(item, new_items[at], line)) }
}

fn is_put_back(was: Item, now: Item, line: Line) -> Bool {
  line.sku == was.sku and line.price == was.price and now == Item { ..was, price: line.old_price }
}

pub fn cuts_are_covered(before: State, after: State) -> Bool {
  after.proposals.all_changes(before.proposals, ((_, id), was, now) => {
    if not (is_acceptance(was, now) or is_undo(was, now)) { return true }
    (some(earlier), some(later)) = (before.catalog.get(id), after.catalog.get(id)) else return false
    waiting.first_uncovered(later.family, before.proposals, id, earlier) is none
  })
}
