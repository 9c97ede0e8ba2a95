// Works one family's proposal out again, from the family and the policy as they are now.
import ./changes { check_endings, is_made_from, proposal_for, Unusable }
import ./family { Name }
import ./history { Listing }
import ./money { Cost }
import ./policy { Endings }
import ./pricing { Wish }
import ./proposal { Proposal, Signature, Status }
import ./quotas { max_repriced_items }
import ./review { NoSuchProposal }
import ./state { State }
import ./suggestion { smallest_nudge, Suggestion }
import ./target { Target }
import ./waiting { cost_from }

// The changes that come with a rework. One for a SKU wins over the one for the whole family.
pub data NewTargets { by_sku: Map<Name, Target> = Map(), for_all: Target? = none }

pub type NotReworkable = decided(Status) | too_old | no_room

// What a proposal's next version is worked out from. There's a wish for each of the family's items.
data Basis {
  version: Int,
  listing: Listing,
  wishes: List<Wish>,
  endings: Endings,
  costs: List<(Name, Cost)>,
  growth: Int,  // How many more items the family has than it had in the earlier version.
}

// Fails with NoSuchProposal, NotReworkable or Unusable.
fn Basis.of(state: State, repricing: Str, id: Name, new: NewTargets) -> Basis {
  earlier = state.proposals.get((repricing, id)) else fail NoSuchProposal {}
  if earlier.review is not none { fail NotReworkable.decided(state.status(id, earlier)) }
  kept = earlier.targets() else fail NotReworkable.too_old
  listing = state.catalog.get(id) else fail Unusable.empty_scope(:family(id))
  items = listing.family.items
  for sku, _ in new.by_sku {
    if not items.any(item => item.sku == sku) { fail Unusable.not_in_family(sku) }
  }

  costs = earlier.costs.filter(sent => listing.awaits_cost(sent.0, repricing))
  wishes = items.map(item => Wish {
    target: new.by_sku.get(item.sku)
      else new.for_all
      else kept.first_where(each => each.0 == item.sku)?.1
      else :same,
    cost: costs.first_where(sent => sent.0 == item.sku)?.1 else item.cost,
  })

  submitted = state.repricings.get(repricing) else panic("a proposal goes with its repricing")
  endings = submitted.policy.endings
  check_endings(endings, wishes.map(wish => wish.target), state.policy)
  growth = items.size - kept.size
  if growth > 0 and state.repriced_item_count() + growth > max_repriced_items {
    fail NotReworkable.no_room
  }

  Basis { version: earlier.version + 1, listing, wishes, endings, costs, growth }
}

// Replaces the proposal with its next version, even if that's blocked.
pub fn rework(edit state: State, repricing: Str, id: Name, new: NewTargets, signed: Signature) {
  claim if fails { identical(state, old state) }
  claim identical(state.catalog, old state.catalog) and state.policy == old state.policy
  claim state.proposals.differs_only_at(old state.proposals, (repricing, id))

  // The proposal was undecided, and its next version is made from the family as it's committed.
  claim if succeeds {
    (old state).proposals.row((repricing, id)) is some(earlier)
      and earlier.review is none
      and state.proposals.row((repricing, id)) is some(later)
      and later.review is none
      and later.version == earlier.version + 1
      and later.reworked == signed
      and is_made_from(later, state.catalog.row(id))
  }

  // No cost starts or stops waiting, or becomes any newer.
  claim if state.catalog.row(id) is some(listing) {
    every sender: Text {
      every sku: Name {
        cost_from(sender, sku, state.proposals, id, listing)
          == cost_from(sender, sku, (old state).proposals, id, listing)
      }
    }
  }

  // Each item has its latest target, and the cost that this repricing sent if that still waits.
  claim if succeeds {
    (old state).proposals.row((repricing, id)) is some(earlier)
      and earlier.targets() is some(kept)
      and state.proposals.row((repricing, id)) is some(later)
      and later.targets() is some(targets)
      and state.catalog.row(id) is some(listing)
      and targets.size == listing.family.items.size
      and every at, item in listing.family.items {
        waiting = cost_from(repricing, item.sku, (old state).proposals, id, listing)
        targets[at] == (item.sku, latest_target(item.sku, new, kept))
          and if later.plan is :priced(lines) { lines.get(at)?.cost == (waiting else item.cost) }
      }
  }

  Basis { version, listing, wishes, endings, costs, growth } = Basis.of(state, repricing, id, new)
  proposal = proposal_for(listing, wishes, state.policy, endings)
  state.proposals.put((repricing, id), Proposal { ..proposal, costs, version, reworked: signed })
  if growth != 0 {
    _ = state.repricings.update(repricing, kept => kept.item_count += growth)
  }
}

spec fn latest_target(sku: Name, new: NewTargets, kept: [(Name, Target)]) -> Target {
  if new.by_sku.get(sku) is some(own) { return own }
  if new.for_all is some(shared) { return shared }
  if kept.first_where(each => each.0 == sku) is some((_, earlier)) { return earlier }
  :same
}

// What an empty rework would propose, under the smallest nudge that wouldn't block it. It fails
// wherever that rework would.
pub fn suggest(state: State, repricing: Str, id: Name) -> Suggestion? {
  Basis { listing, wishes, endings, .. } = Basis.of(state, repricing, id, NewTargets {})
  smallest_nudge(listing.family, wishes, state.policy, endings)
}
