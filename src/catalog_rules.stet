// What `State.rules` asks of a change to the catalog. Each public function is one rule.
import ./family { keeps_later_ladders }
import ./history { Listing }
import ./proposal_rules { is_acceptance, is_undo }
import ./state { State }

pub fn is_untouched(before: State, after: State) -> Bool {
  after.catalog.all_changes(before.catalog, (_, _, _) => false)
}

pub fn changes_are_revised(before: State, after: State) -> Bool {
  after.catalog.all_changes(before.catalog, (_, was, now) => was?.revision != now?.revision)
}

pub fn new_prices_fit(before: State, after: State) -> Bool {
  after.catalog.all_changes(before.catalog, (_, _, now) => {
    now is not some(listing) or after.policy.fault_in(listing.family) is none
  })
}

pub fn old_prices_fit(before: State, after: State) -> Bool {
  after.policy == before.policy or after.first_fault_under(after.policy) is none
}

// Family's claims cover the first ladders. A family that isn't written may go on breaking the
// later.
pub fn deals_are_fair(before: State, after: State) -> Bool {
  after.catalog.all_changes(before.catalog, (_, _, now) => {
    now is not some(listing) or keeps_later_ladders(listing.family.items)
  })
}

pub fn changes_have_reasons(before: State, after: State) -> Bool {
  after.catalog.all_changes(before.catalog, (id, _, _) => {
    after.has_hand_edit(before, id)
      or not after.proposals.all_changes(before.proposals, ((_, family), was, now) => {
        family != id or not (is_acceptance(was, now) or is_undo(was, now))
      })
  })
}

pub fn entries_keep_waits(before: State, after: State) -> Bool {
  after.catalog.all_changes(before.catalog, (id, was, now) => {
    (some(earlier), some(later)) = (was, now) else return true
    not after.has_hand_edit(before, id) or keeps_waits(earlier, later)
  })
}

// For each item that's still at the same cost, no other cost has started or stopped waiting.
fn keeps_waits(earlier: Listing, later: Listing) -> Bool {
  later.family.items.all(item => {
    not earlier.family.has_at_same_cost(item)
      or later.cost_set_by(item.sku) == earlier.cost_set_by(item.sku)
  })
}
