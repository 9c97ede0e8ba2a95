// These tests break each rule in `State.rules` on purpose. The routes never do, so nothing else
// would notice if a rule were weakened or removed.
import ./money { Price }
import ./proposal { Review, Signature }
import ./samples { pack }

fn is_allowed(role: Role, before: State, make_edit: fn(edit State)) -> Bool {
  var after = copy before, tx = saved_state.fake_tx("ann", Moment.epoch(), role.rank)
  make_edit(edit after)
  saved_state.run_rules(before, after, edit tx)
  tx.broken_rule is none
}

// A family of one item, whose SKU is the family's id.
fn stock(edit state: State, id: Name, price: Price, revision: Str = "first") {
  family = Family([pack(id, 1, price)]) catch _ { panic("one item is in order") }
  state.catalog.put(id, Listing { category: "drinks", revision, family })
}

fn shop_with_tea() -> State {
  var state = State {}
  stock(edit state, "tea", 199)
  state
}

test "only a manager changes the policy" {
  expect is_allowed(:manager, State {}, state => state.policy.max_nudge = 9)
  expect not is_allowed(:merchandiser, State {}, state => state.policy.max_nudge = 9)
}

test "only a manager changes the catalog" {
  role = each(Role.all)
  may = role is not :merchandiser
  expect is_allowed(role, shop_with_tea(), state => stock(edit state, "jam", 99)) == may
  expect is_allowed(role, shop_with_tea(), state => stock(edit state, "tea", 99, "next")) == may
  expect is_allowed(role, shop_with_tea(), state => state.catalog.remove("tea")) == may
}

test "a changed family has a new revision" {
  expect not is_allowed(:manager, shop_with_tea(), state => stock(edit state, "tea", 99))
}

test "the catalog has at most 10,000 families" {
  var full = State {}
  for i in 0..9_999 { stock(edit full, "{i}", 99) }
  expect is_allowed(:manager, full, state => stock(edit state, "tea", 99))
  stock(edit full, "tea", 99)
  expect not is_allowed(:manager, full, state => stock(edit state, "jam", 99))
}

test "no price has a forbidden ending, whether the price changes or the policy does" {
  expect not is_allowed(:manager, State {}, state => stock(edit state, "tea", 195))
  expect not is_allowed(:manager, shop_with_tea(), state => state.policy.endings = [49])
  expect is_allowed(:manager, shop_with_tea(), state => state.policy.endings = [99])
}

const signature = Signature { by: "ann", at: Moment.epoch() }

fn add_repricing(edit state: State, id: Str, item_count: Int) {
  state.repricings.insert(id, Repricing {
    title: "Spring",
    submitted: signature,
    policy: first_policy,
    item_count,
  })
}

test "at most 10,000 repricings are kept, with 2,000,000 items in all" {
  (count, items) = each((10_000, 1), (20, 100_000))
  var full = State {}
  for i in 1..count { add_repricing(edit full, "{i}", items) }
  expect is_allowed(:merchandiser, full, state => add_repricing(edit state, "last", items))
  add_repricing(edit full, "last", items)
  expect not is_allowed(:merchandiser, full, state => add_repricing(edit state, "extra", 1))
}

fn propose(edit state: State, revision: Str, is_accepted: Bool? = none) {
  review = is_accepted.map(it => Review { is_accepted: it, signed: signature })
  state.proposals.put(("spring", "tea"), Proposal { revision, plan: :priced([]), review })
}

test "a proposal is never edited, and is decided once, by a manager" {
  var shop = State {}
  expect is_allowed(:merchandiser, shop, state => propose(edit state, "first"))
  expect not is_allowed(:merchandiser, shop, state => propose(edit state, "first", true))

  propose(edit shop, "first")
  expect is_allowed(:manager, shop, state => propose(edit state, "first", true))
  expect not is_allowed(:manager, shop, state => propose(edit state, "other"))
  expect not is_allowed(:merchandiser, shop, state => propose(edit state, "first", false))
  expect not is_allowed(:merchandiser, shop, state => state.proposals.clear())

  propose(edit shop, "first", false)
  expect not is_allowed(:manager, shop, state => propose(edit state, "first", true))
}
