// The stored data, and the rules that every change to it follows.
import server/saved_state { Tx }
import server/store
import ./access { Role }
import ./family { Family, Fault, Name }
import ./policy { Ending, first_policy, Policy }
import ./proposal { Proposal, Repricing, Status }

// A family in the catalog, with its committed prices. Each change gives it a new `revision`, so
// that whoever worked from the old one can be told.
pub data Listing { category: Name, revision: Text, family: Family }

pub data ListingIndexes { sku: store.Index<Text>, category: store.Index<Text> }

pub ListingIndexes is store.Indexes<Name, Listing> {
  fn add_keys(edit self, _id: Name, listing: Listing) {
    @category.add(listing.category)
    for item in listing.family.items { @sku.add_unique(item.sku) }
  }
}

pub type State {
  pub policy: Policy = first_policy,
  pub catalog: store.Table<Name, Listing, store.InMemory, ListingIndexes> = store.Table(),
  pub repricings: store.Table<Text, Repricing> = store.Table(),
  pub proposals: store.Table<(Text, Name), Proposal> = store.Table(),  // by repricing and family
}

pub State is store.Tables

pub const database = saved_state.Database<State>.new()

pub fn State.status(self, family: Name, proposal: Proposal) -> Status {
  proposal.status(@catalog.read(family, listing => listing.revision))
}

fn State.repriced_item_count(self) -> Int {
  @repricings.all().map(row => row.value().item_count).sum()
}

// Names a committed price whose ending `policy` would forbid.
pub fn State.first_fault_under(self, policy: Policy) -> Fault? {
  claim (result is none) == @has_only_endings(policy.endings)

  for row in @catalog.all() {
    if policy.fault_in(row.value().family) is some(fault) { return fault }
  }

  none
}

spec fn State.has_only_endings(self, endings: [Ending]) -> Bool {
  every id: Name {
    if @catalog.row(id) is some(listing) {
      every item in listing.family.items { endings.has(item.price % 100) }
    }
  }
}

// `State.rules` proves that every change then keeps this true.
pub proof fn new_shop_has_no_forbidden_ending() {
  claim State {}.has_only_endings(State {}.policy.endings)
}

pub State is saved_state.Stored {
  keeps_members = true

  // This runs after every change, whichever route made it. If a rule is broken, nothing is saved.
  fn rules(before: State, after: State, edit tx: Tx) {
    // A new table won't compile until it's listed here.
    State { policy, catalog, repricings, proposals } = after

    is_manager = tx.role >= Role.manager.rank
    tx.guard_rule("only a manager changes the policy", is_manager or policy == before.policy)

    by_manager = catalog.all_changes(before.catalog, (_, _, _) => is_manager)
    tx.guard_rule("only a manager changes the catalog", by_manager)

    is_revised =
      catalog.all_changes(before.catalog, (_, was, now) => was?.revision != now?.revision)
    tx.guard_rule("a changed family has a new revision", is_revised)

    new_prices_fit = catalog.all_changes(before.catalog, (_, _, now) => {
      now is not some(listing) or policy.fault_in(listing.family) is none
    })

    tx.guard_rule("a new price has a permitted ending", new_prices_fit)

    old_prices_fit = policy == before.policy or after.first_fault_under(policy) is none
    tx.guard_rule("an ending that's in use stays permitted", old_prices_fit)

    // No route even tries to leave a forbidden ending in the catalog.
    if not tx.skips_proof {
      proved require if before.has_only_endings(before.policy.endings) {
        after.has_only_endings(policy.endings)
      }
    }

    plans_are_fixed = proposals.all_changes(before.proposals, (_, was, now) => match (was, now) {
      (some(earlier), some(later)) => earlier.review is none
        and later == Proposal { ..earlier, review: later.review }
      else => true
    })

    tx.guard_rule("a proposal is never edited, and is decided once", plans_are_fixed)

    only_submits =
      proposals.all_changes(before.proposals, (_, was, now) => was is none and now?.review is none)
    tx.guard_rule("only a manager decides or deletes a proposal", is_manager or only_submits)

    // One repricing may cover the whole catalog, and has to be saved in one change.
    tx.guard_rule(
      "the catalog is within its quota",
      catalog.size() <= 10_000 and catalog.all_by(it => it.sku).count() <= 100_000,
      message: "The catalog can have at most 10,000 families and 100,000 items.",
    )

    tx.guard_rule(
      "the repricings are within their quota",
      repricings.size() <= before.repricings.size()
        or (repricings.size() <= 10_000 and after.repriced_item_count() <= 2_000_000),
      message: "Too many repricings are kept. Have a manager delete some old ones.",
    )
  }
}
