// The changes that a merchandiser submits, and the proposals that they lead to across the catalog.
import ./family { Item, lacks_a_cost, Name }
import ./history { Listing }
import ./money { Cost }
import ./policy { Ending, Endings, Policy }
import ./pricing { Obstacle, Wish }
import ./proposal { Proposal }
import ./state { Proposals, State }
import ./target { Target }

pub type Scope = catalog | category(Name) | family(Name) | sku(Name)

// `endings` are the ones to round to, if not all of the shop's. That's how a shop moves its prices
// off an ending before it forbids it.
pub data Changes {
  targets: Map<Scope, Target>,
  costs: Map<Name, Cost> = Map(),  // New costs, by SKU.
  endings: Endings? = none,
}

// The narrowest scope that covers an item decides its target. Returns none if nothing is asked of
// it.
fn Changes.wish_for(self, category: Name, family: Name, item: Item) -> Wish? {
  target = @targets.get(:sku(item.sku))
    else @targets.get(:family(family))
    else @targets.get(:category(category))
    else @targets.get(:catalog)
  cost = @costs.get(item.sku)
  if target is none and cost is none { return none }
  Wish { target: target else :same, cost: cost else item.cost }
}

// A scope that covers nothing is probably misspelled.
pub type Unusable = empty_scope(Scope) | not_in_family(Name) | forbidden_ending(Ending)

// The proposals for a repricing, by family, and how many items those families have.
pub type Draft {
  pub policy: Policy,
  pub readonly proposals: List<(Name, Proposal)> = [],
  pub item_count: Int = 0,
}
  claim every (_, proposal) in @proposals { proposal.review is none }

// The bundles that need a cost and weren't sent one, in order, with the catalog as it is in
// `state`.
pub fn Draft.bundles_without_cost(self, state: State) -> List<Name> {
  claim result.is_empty() == every (id, proposal) in @proposals {
    if state.catalog.row(id) is some(listing) {
      every item in listing.family.items {
        not lacks_a_cost(item, listing.family.items, proposal.costs)
      }
    }
  }

  var skus = List<Name>()
  for (id, proposal) in @proposals {
    if proposal.costs.is_empty() { continue }
    lacking = state.catalog.read(id, listing => listing.family.bundles_without_cost(proposal.costs))
    skus.append(lacking else continue)
  }

  skus.sorted()
}

pub fn Draft.add_to(self, edit saved: Proposals, repricing: Str) {
  // No proposal is replaced. The new ones are the draft's, and none has been decided.
  claim every key: (Text, Name) {
    if (old saved).row(key) is none {
      if saved.row(key) is some(new) {
        new.review is none
          and any (id, proposal) in @proposals { id == key.1 and identical(proposal, new) }
      }
    } else {
      identical(saved.row(key), (old saved).row(key))
    }
  }

  for (family, proposal) in @proposals { saved.insert((repricing, family), proposal) }
}

// Proposes prices for each family that has an item with a target or a new cost. Its other items aim
// to stay the same, but may be nudged. Fails with Unusable.
pub fn Changes.draft(self, state: State) -> Draft {
  claim if succeeds {
    every (id, proposal) in result.proposals { is_made_from(proposal, state.catalog.row(id)) }
  }

  for scope in @targets.keys() + @costs.map((sku, _) => Scope.sku(sku)) {
    if not covers_anything(scope, state) { fail Unusable.empty_scope(scope) }
  }

  endings = @endings else state.policy.endings
  check_endings(endings, @targets.values(), state.policy)

  var draft = Draft { policy: Policy { ..state.policy, endings } }
  for row in state.catalog.all() {
    (id, listing) = (row.key(), row.value())
    items = listing.family.items
    asked = items.map(item => @wish_for(listing.category, id, item))
    if asked.all(wish => wish is none) { continue }

    wishes =
      List.filled_by(items.size, at => asked[at] else Wish { target: :same, cost: items[at].cost })
    proposal = proposal_for(listing, wishes, state.policy, endings)
    costs = items.filter_map(item => (item.sku, try @costs.get(item.sku)))
    draft.proposals.push((id, Proposal { ..proposal, costs }))
    draft.item_count += items.size
  }

  draft
}

// Prices the family as it stands, given a wish for each item, or says what blocks it.
pub fn proposal_for(
  listing: Listing,
  wishes: [Wish],
  policy: Policy,
  endings: Endings,
) -> Proposal {
  Listing { revision, family, .. } = listing
  lines = pricing.propose(family, wishes, policy, endings) catch Obstacle(obstacle) {
    targets = List.filled_by(wishes.size, at => (family.items[at].sku, wishes[at].target))
    return Proposal { revision, plan: :blocked(obstacle), blocked_targets: targets }
  }

  Proposal { revision, plan: :priced(lines) }
}

// Fails with Unusable unless the shop permits these endings, and those of the exact prices.
pub fn check_endings(endings: Endings, targets: [Target], shop: Policy) {
  claim succeeds
    == ((every ending in endings { shop.endings.has(ending) })
      and every target in targets { target.forbidden_ending(shop) is none })

  for ending in endings {
    if not shop.endings.has(ending) { fail Unusable.forbidden_ending(ending) }
  }

  for target in targets {
    if target.forbidden_ending(shop) is some(ending) { fail Unusable.forbidden_ending(ending) }
  }
}

// Accepting matches lines to items by position, and trusts the revision to say that they still fit.
pub spec fn is_made_from(proposal: Proposal, listing: Listing?) -> Bool {
  some(Listing { revision, family, .. }) = listing else return false
  proposal.revision == revision
    and if proposal.plan is :priced(lines) {
      lines.size == family.items.size and every at, item in family.items {
        lines[at].sku == item.sku
          and lines[at].old_price == item.price
          and lines[at].old_cost == item.cost
      }
    }
}

fn covers_anything(scope: Scope, state: State) -> Bool {
  match scope {
    :catalog => state.catalog.size() > 0
    :category(name) => state.catalog.count_by(it => it.category, name) > 0
    :family(id) => state.catalog.has(id)
    :sku(sku) => state.catalog.count_by(it => it.sku, sku) > 0
  }
}
