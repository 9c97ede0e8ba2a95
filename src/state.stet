// The stored data. `State.rules`, at the end, lists the rules that every change to it follows.
import server/saved_state { Tx }
import server/store
import ./access { Role }
import ./catalog_rules {
  changes_are_revised, changes_have_reasons, deals_are_fair, entries_keep_waits, is_untouched,
  new_prices_fit, old_prices_fit,
}
import ./family { Fault, Name }
import ./history { Listing }
import ./policy { Ending, first_policy, Policy }
import ./proposal { Proposal, Repricing, Status }
import ./proposal_rules {
  acceptances_are_exact, bundles_have_costs, cuts_are_covered, only_proposes, plans_are_fixed,
  reworked_costs_wait, undos_are_exact,
}
import ./quotas

pub data ListingIndexes { sku: store.Index<Text>, category: store.Index<Text> }

pub ListingIndexes is store.Indexes<Name, Listing> {
  fn add_keys(edit self, _id: Name, listing: Listing) {
    @category.add(listing.category)
    for item in listing.family.items { @sku.add_unique(item.sku) }
  }
}

// By repricing and family.
pub type Proposals = store.Table<(Text, Name), Proposal, store.InMemory, ProposalIndexes>

// `with_costs` finds those of a family's proposals that came with costs.
pub data ProposalIndexes { with_costs: store.Index<Text> }

pub ProposalIndexes is store.Indexes<(Text, Name), Proposal> {
  fn add_keys(edit self, key: (Text, Name), proposal: Proposal) {
    if not proposal.costs.is_empty() { @with_costs.add(key.1) }
  }
}

pub type State {
  pub policy: Policy = first_policy,
  pub catalog: store.Table<Name, Listing, store.InMemory, ListingIndexes> = store.Table(),
  pub repricings: store.Table<Text, Repricing> = store.Table(),
  pub proposals: Proposals = store.Table(),
  last_hand_edit: HandEdit? = none,
}

// The rules can't see which route made a change, so an edit by hand leaves this mark. `number`
// tells it from an earlier edit of the same family.
data HandEdit { number: Int, family: Name }

pub State is store.Tables

pub const database = saved_state.Database<State>.new()

pub fn State.new() -> State { State {} }

// Enters a family, or removes it if `listing` is none. It's the only way to change the catalog
// without accepting or undoing a proposal, so src/main.stet limits who may call it.
pub fn State.edit_by_hand(edit self, id: Name, take listing: Listing?) {
  @last_hand_edit = HandEdit { number: (@last_hand_edit?.number else 0) + 1, family: id }
  if listing is some(entered) { @catalog.put(id, entered) } else { @catalog.remove(id) }
}

// Whether the change that led here from `before` entered or removed this family by hand.
pub fn State.has_hand_edit(self, before: State, id: Name) -> Bool {
  @last_hand_edit != before.last_hand_edit and @last_hand_edit?.family == id
}

pub fn State.status(self, family: Name, proposal: Proposal) -> Status {
  proposal.status(@catalog.read(family, listing => listing.revision))
}

pub fn State.repriced_item_count(self) -> Int {
  @repricings.all().map(row => row.value().item_count).sum()
}

// Names a committed price whose ending `policy` would forbid.
pub fn State.first_fault_under(self, policy: Policy) -> Fault? {
  claim (result is none) == @has_only_endings(policy.endings)

  for row in @catalog.all() {
    if policy.fault_in(row.value().family) is some(fault) { return fault }
  }

  none
}

spec fn State.has_only_endings(self, endings: [Ending]) -> Bool {
  every id: Name {
    if @catalog.row(id) is some(listing) {
      every item in listing.family.items { endings.has(item.price % 100) }
    }
  }
}

// `State.rules` proves that every change then keeps this true.
pub proof fn new_shop_has_no_forbidden_ending() {
  claim State {}.has_only_endings(State {}.policy.endings)
}

pub State is saved_state.Stored {
  keeps_members = true

  // This runs after every change, whichever route made it. If a rule is broken, nothing is saved.
  // It just names the rules. They're listed in one function because a `proved require` is proved of
  // the routes only if it's written here.
  fn rules(before: State, after: State, edit tx: Tx) {
    // A new table won't compile until it's listed here, so that it isn't left without rules.
    State { policy: _, catalog: _, repricings: _, proposals: _, last_hand_edit: _ } = after

    // Who may do what.
    is_manager = tx.role >= Role.manager.rank
    tx.guard_rule("only a manager changes the policy", is_manager or after.policy == before.policy)
    tx.guard_rule("only a manager changes the catalog", is_manager or is_untouched(before, after))
    tx.guard_rule(
      "only a manager decides, undoes or deletes a proposal",
      is_manager or only_proposes(before, after),
    )

    // The catalog, from catalog_rules.stet.
    tx.guard_rule("a changed family has a new revision", changes_are_revised(before, after))
    tx.guard_rule("a new price has a permitted ending", new_prices_fit(before, after))
    tx.guard_rule("an ending that's in use stays permitted", old_prices_fit(before, after))

    // No route even tries to leave a forbidden ending in the catalog.
    if not tx.skips_proof {
      proved require if before.has_only_endings(before.policy.endings) {
        after.has_only_endings(after.policy.endings)
      }
    }

    kept_deals =
      tx.keeps_rule("a larger pack is never made a worse deal", deals_are_fair(before, after))
    proved require kept_deals

    kept_reason = tx.keeps_rule(
      "a family changes only by hand, or as its proposal is accepted or undone",
      changes_have_reasons(before, after),
    )
    proved require kept_reason

    kept_waits = tx.keeps_rule(
      "an entry that keeps an item's cost keeps its waits",
      entries_keep_waits(before, after),
    )
    proved require kept_waits

    // The proposals, from proposal_rules.stet.
    kept_plans = tx.keeps_rule(
      "a version is never edited, and is decided once and undone once",
      plans_are_fixed(before, after),
    )
    proved require kept_plans

    kept_bundles = tx.keeps_rule(
      "a pack's higher cost comes with those of its bundles",
      bundles_have_costs(before, after),
    )
    proved require kept_bundles

    kept_costs = tx.keeps_rule(
      "a rework has no cost that has stopped waiting",
      reworked_costs_wait(before, after),
    )
    proved require kept_costs

    kept_as_proposed = tx.keeps_rule(
      "accepting commits exactly what was proposed",
      acceptances_are_exact(before, after),
    )
    proved require kept_as_proposed

    kept_as_before = tx.keeps_rule(
      "undoing puts back every old price, and no cost",
      undos_are_exact(before, after),
    )
    proved require kept_as_before

    kept_cuts = tx.keeps_rule(
      "no proposal cuts a price below a waiting cost's floor",
      cuts_are_covered(before, after),
    )
    proved require kept_cuts

    quotas.guard(before, after, edit tx)
  }
}
