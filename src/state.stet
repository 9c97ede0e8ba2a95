// The stored data, and the rules that every change to it follows.
import server/saved_state { Tx }
import server/store
import ./access { Role }
import ./family { Family, Fault, has_no_worse_deal, Item, Name }
import ./history { Listing }
import ./policy { Ending, first_policy, Policy }
import ./pricing { Line }
import ./proposal { Proposal, Repricing, Review, Status }
import ./waiting

pub data ListingIndexes { sku: store.Index<Text>, category: store.Index<Text> }

pub ListingIndexes is store.Indexes<Name, Listing> {
  fn add_keys(edit self, _id: Name, listing: Listing) {
    @category.add(listing.category)
    for item in listing.family.items { @sku.add_unique(item.sku) }
  }
}

// By repricing and family.
pub type Proposals = store.Table<(Text, Name), Proposal, store.InMemory, ProposalIndexes>

// `with_costs` finds those of a family's proposals that came with costs.
pub data ProposalIndexes { with_costs: store.Index<Text> }

pub ProposalIndexes is store.Indexes<(Text, Name), Proposal> {
  fn add_keys(edit self, key: (Text, Name), proposal: Proposal) {
    if not proposal.costs.is_empty() { @with_costs.add(key.1) }
  }
}

pub type State {
  pub policy: Policy = first_policy,
  pub catalog: store.Table<Name, Listing, store.InMemory, ListingIndexes> = store.Table(),
  pub repricings: store.Table<Text, Repricing> = store.Table(),
  pub proposals: Proposals = store.Table(),
  last_hand_edit: HandEdit? = none,
}

// The rules can't see which route made a change, so an edit by hand leaves this mark. `number`
// tells it from an earlier edit of the same family.
data HandEdit { number: Int, family: Name }

pub State is store.Tables

pub const database = saved_state.Database<State>.new()

pub fn State.new() -> State { State {} }

// Enters a family, or removes it if `listing` is none. It's the only way to change the catalog
// without accepting or undoing a proposal, so src/main.stet limits who may call it.
pub fn State.edit_by_hand(edit self, id: Name, take listing: Listing?) {
  @last_hand_edit = HandEdit { number: (@last_hand_edit?.number else 0) + 1, family: id }
  if listing is some(entered) { @catalog.put(id, entered) } else { @catalog.remove(id) }
}

pub fn State.status(self, family: Name, proposal: Proposal) -> Status {
  proposal.status(@catalog.read(family, listing => listing.revision))
}

pub const max_repriced_items = 2_000_000

pub fn State.repriced_item_count(self) -> Int {
  @repricings.all().map(row => row.value().item_count).sum()
}

// Names a committed price whose ending `policy` would forbid.
pub fn State.first_fault_under(self, policy: Policy) -> Fault? {
  claim (result is none) == @has_only_endings(policy.endings)

  for row in @catalog.all() {
    if policy.fault_in(row.value().family) is some(fault) { return fault }
  }

  none
}

spec fn State.has_only_endings(self, endings: [Ending]) -> Bool {
  every id: Name {
    if @catalog.row(id) is some(listing) {
      every item in listing.family.items { endings.has(item.price % 100) }
    }
  }
}

// `State.rules` proves that every change then keeps this true.
pub proof fn new_shop_has_no_forbidden_ending() {
  claim State {}.has_only_endings(State {}.policy.endings)
}

fn is_acceptance(was: Proposal?, now: Proposal?) -> Bool {
  now?.review?.is_accepted == true and was?.review?.is_accepted != true
}

fn is_undo(was: Proposal?, now: Proposal?) -> Bool {
  now?.review?.undone is not none and was?.review?.undone is none
}

// It was accepted, and all that's new is who undid it.
fn is_marked_undone(earlier: Proposal, later: Proposal) -> Bool {
  (some(accepted), some(undone)) = (earlier.review, later.review?.undone) else return false
  accepted.is_accepted
    and accepted.undone is none
    and later == Proposal { ..earlier, review: Review { ..accepted, undone } }
}

fn is_rework(earlier: Proposal, later: Proposal) -> Bool {
  later.review is none and later.version > earlier.version and later.version - 1 == earlier.version
}

// Each of the later version's costs is the committed one, or came with the earlier and still waits.
// Whatever ends a wait gives the family a new revision, so that holds for as long as it's pending.
pub fn revives_no_cost(
  earlier: Proposal,
  later: Proposal,
  repricing: Str,
  listing: Listing,
) -> Bool {
  items = listing.family.items
  later.revision == listing.revision
    and (later.costs.all(sent => {
      earlier.costs.has(sent) and repricing > Str(listing.cost_set_by(sent.0))
    }))
    and (later.plan is not :priced(lines)
      or (lines.size == items.size and every at, line in lines {
        line.cost == items[at].cost or later.costs.has((items[at].sku, line.cost))
      }))
}

// For each item that's still at the same cost, no other cost has started or stopped waiting.
fn keeps_waits(earlier: Listing, later: Listing) -> Bool {
  later.family.items.all(item => {
    not earlier.family.has_at_same_cost(item)
      or later.cost_set_by(item.sku) == earlier.cost_set_by(item.sku)
  })
}

// The proposal was made from the family as it `was`, which `now` has its prices and costs, and is
// otherwise the same.
fn is_carried_out(proposal: Proposal?, was: Listing?, now: Listing?) -> Bool {
  (some(open), some(earlier), some(later)) = (proposal, was, now) else return false
  :priced(lines) = open.plan else return false
  (old_items, new_items) = (earlier.family.items, later.family.items)
  open.revision == earlier.revision
    and later.category == earlier.category
    and new_items.size == old_items.size == lines.size
    and every at, line in lines { is_repriced(old_items[at], new_items[at], line) }
}

fn is_repriced(was: Item, now: Item, line: Line) -> Bool {
  Item { sku, price, cost, min_margin, kind } = now
  price == line.price
    and cost == line.cost
    and sku == was.sku
    and min_margin == was.min_margin
    and kind == was.kind
}

// The family `was` at the proposal's new prices, and is `now` at its old ones. The rest is the
// same, including its costs and which ones wait.
fn is_taken_back(proposal: Proposal?, repricing: Str, was: Listing?, now: Listing?) -> Bool {
  (some(accepted), some(earlier), some(later)) = (proposal, was, now) else return false
  (:priced(lines), some(review)) = (accepted.plan, accepted.review) else return false
  (old_items, new_items) = (earlier.family.items, later.family.items)
  Listing { revision, family, priced_by, .. } = later
  later == Listing { ..earlier, revision, family, priced_by }
    and not earlier.has_newer_prices(repricing, lines, review)
    and new_items.size == old_items.size == lines.size
    and every at, item in old_items { lines.any(line => is_put_back(item, new_items[at], line)) }
}

fn is_put_back(was: Item, now: Item, line: Line) -> Bool {
  line.sku == was.sku and line.price == was.price and now == Item { ..was, price: line.old_price }
}

pub State is saved_state.Stored {
  keeps_members = true

  // This runs after every change, whichever route made it. If a rule is broken, nothing is saved.
  fn rules(before: State, after: State, edit tx: Tx) {
    // A new table won't compile until it's listed here.
    State { policy, catalog, repricings, proposals, last_hand_edit } = after

    is_manager = tx.role >= Role.manager.rank
    tx.guard_rule("only a manager changes the policy", is_manager or policy == before.policy)

    by_manager = catalog.all_changes(before.catalog, (_, _, _) => is_manager)
    tx.guard_rule("only a manager changes the catalog", by_manager)

    is_revised =
      catalog.all_changes(before.catalog, (_, was, now) => was?.revision != now?.revision)
    tx.guard_rule("a changed family has a new revision", is_revised)

    new_prices_fit = catalog.all_changes(before.catalog, (_, _, now) => {
      now is not some(listing) or policy.fault_in(listing.family) is none
    })

    tx.guard_rule("a new price has a permitted ending", new_prices_fit)

    old_prices_fit = policy == before.policy or after.first_fault_under(policy) is none
    tx.guard_rule("an ending that's in use stays permitted", old_prices_fit)

    // No route even tries to leave a forbidden ending in the catalog.
    if not tx.skips_proof {
      proved require if before.has_only_endings(before.policy.endings) {
        after.has_only_endings(policy.endings)
      }
    }

    deals_are_fair = catalog.all_changes(before.catalog, (_, _, now) => {
      now is not some(listing) or has_no_worse_deal(listing.family.items)
    })

    kept_deals = tx.keeps_rule("a larger pack is never made a worse deal", deals_are_fair)
    proved require kept_deals

    plans_are_fixed = proposals.all_changes(before.proposals, (_, was, now) => match (was, now) {
      (some(earlier), some(later)) => if earlier.review is none {
        later == Proposal { ..earlier, review: later.review } or is_rework(earlier, later)
      } else {
        is_marked_undone(earlier, later)
      }
      else => true
    })

    kept_plans = tx.keeps_rule(
      "a version is never edited, and is decided once and undone once",
      plans_are_fixed,
    )
    proved require kept_plans

    costs_wait = proposals.all_changes(before.proposals, ((repricing, id), was, now) => {
      (some(earlier), some(later)) = (was, now) else return true
      not is_rework(earlier, later)
        or (catalog.get(id) is some(listing)
          and revives_no_cost(earlier, later, repricing, listing))
    })

    kept_costs = tx.keeps_rule("a rework has no cost that has stopped waiting", costs_wait)
    proved require kept_costs

    bundles_have_costs = proposals.all_changes(before.proposals, ((_, id), was, now) => {
      (none, some(new)) = (was, now) else return true
      catalog.read(id, listing => listing.family.bundles_without_cost(new.costs).is_empty())
        != false
    })

    kept_bundles =
      tx.keeps_rule("a pack's higher cost comes with those of its bundles", bundles_have_costs)
    proved require kept_bundles

    only_proposes = proposals.all_changes(
      before.proposals,
      (_, _, now) => now is some(open) and open.review is none,
    )
    tx.guard_rule(
      "only a manager decides, undoes or deletes a proposal",
      is_manager or only_proposes,
    )

    has_a_reason = catalog.all_changes(before.catalog, (id, _, _) => {
      is_by_hand = last_hand_edit != before.last_hand_edit and last_hand_edit?.family == id
      is_by_hand or not proposals.all_changes(before.proposals, ((_, family), was, now) => {
        family != id or not (is_acceptance(was, now) or is_undo(was, now))
      })
    })

    kept_reason = tx.keeps_rule(
      "a family changes only by hand, or as its proposal is accepted or undone",
      has_a_reason,
    )
    proved require kept_reason

    holds_stay = catalog.all_changes(before.catalog, (id, was, now) => {
      is_by_hand = last_hand_edit != before.last_hand_edit and last_hand_edit?.family == id
      (true, some(earlier), some(later)) = (is_by_hand, was, now) else return true
      keeps_waits(earlier, later)
    })

    kept_holds = tx.keeps_rule("an entry that keeps an item's cost keeps its waits", holds_stay)
    proved require kept_holds

    is_as_proposed = proposals.all_changes(before.proposals, ((_, id), was, now) => {
      not is_acceptance(was, now) or is_carried_out(was, before.catalog.get(id), catalog.get(id))
    })

    kept_as_proposed = tx.keeps_rule("accepting commits exactly what was proposed", is_as_proposed)
    proved require kept_as_proposed

    is_as_before = proposals.all_changes(before.proposals, ((repricing, id), was, now) => {
      not is_undo(was, now)
        or (was?.review?.is_accepted == true
          and is_taken_back(was, repricing, before.catalog.get(id), catalog.get(id)))
    })

    kept_as_before = tx.keeps_rule("undoing puts back every old price, and no cost", is_as_before)
    proved require kept_as_before

    cuts_are_covered = proposals.all_changes(before.proposals, ((_, id), was, now) => {
      if not (is_acceptance(was, now) or is_undo(was, now)) { return true }
      (some(earlier), some(later)) = (before.catalog.get(id), catalog.get(id)) else return false
      waiting.first_uncovered(later.family, before.proposals, id, earlier) is none
    })

    kept_cuts =
      tx.keeps_rule("no proposal cuts a price below a waiting cost's floor", cuts_are_covered)
    proved require kept_cuts

    // One repricing may cover the whole catalog, and has to be saved in one change.
    tx.guard_rule(
      "the catalog is within its quota",
      catalog.size() <= 10_000 and catalog.all_by(it => it.sku).count() <= 100_000,
      message: "The catalog can have at most 10,000 families and 100,000 items.",
    )

    none_grew = repricings.all_changes(before.repricings, (_, was, now) => {
      now is not some(later) or (was is some(earlier) and later.item_count <= earlier.item_count)
    })

    tx.guard_rule(
      "the repricings are within their quota",
      none_grew
        or (repricings.size() <= 10_000 and after.repriced_item_count() <= max_repriced_items),
      message: "Too many repricings are kept. Have a manager delete some old ones.",
    )
  }
}
