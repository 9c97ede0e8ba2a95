// These tests break each rule in `State.rules` on purpose. The routes never do, so nothing else
// would notice if a rule were weakened or removed.
import ./family { Family, Item, Items }
import ./history { Stamp }
import ./money { Cost, Price }
import ./pricing { Line }
import ./proposal { Review, Signature }
import ./samples { bundle, costing, pack }

fn is_allowed(role: Role, before: State, make_edit: fn(edit State)) -> Bool {
  var after = copy before, tx = saved_state.fake_tx("ann", Moment.epoch(), role.rank)
  make_edit(edit after)
  saved_state.run_rules(before, after, edit tx)
  tx.broken_rule is none
}

// A family of one item, whose SKU is the family's id.
fn listing(id: Name, price: Price, revision: Str) -> Listing {
  family = Family([pack(id, 1, price)]) catch _ { panic("one item is in order") }
  Listing { category: "drinks", revision, family }
}

fn stock(edit state: State, id: Name, price: Price, revision: Str = "first") {
  state.edit_by_hand(id, listing(id, price, revision))
}

fn shop_with_tea() -> State {
  var state = State {}
  stock(edit state, "tea", 199)
  state
}

test "only a manager changes the policy" {
  expect is_allowed(:manager, State {}, state => state.policy.max_nudge = 9)
  expect not is_allowed(:merchandiser, State {}, state => state.policy.max_nudge = 9)
}

test "only a manager changes the catalog" {
  role = each(Role.all)
  may = role is not :merchandiser
  expect is_allowed(role, shop_with_tea(), state => stock(edit state, "jam", 99)) == may
  expect is_allowed(role, shop_with_tea(), state => stock(edit state, "tea", 99, "next")) == may
  expect is_allowed(role, shop_with_tea(), state => state.edit_by_hand("tea", none)) == may
}

test "a changed family has a new revision" {
  expect not is_allowed(:manager, shop_with_tea(), state => stock(edit state, "tea", 99))
}

test "the catalog has at most 10,000 families" {
  var full = State {}
  for i in 0..9_999 { stock(edit full, "{i}", 99) }
  expect is_allowed(:manager, full, state => stock(edit state, "tea", 99))
  stock(edit full, "tea", 99)
  expect not is_allowed(:manager, full, state => stock(edit state, "jam", 99))
}

test "no price has a forbidden ending, whether the price changes or the policy does" {
  expect not is_allowed(:manager, State {}, state => stock(edit state, "tea", 195))
  expect not is_allowed(:manager, shop_with_tea(), state => state.policy.endings = [49])
  expect is_allowed(:manager, shop_with_tea(), state => state.policy.endings = [99])
}

test "a worse deal is never written, but one that's already saved holds up nothing else" {
  across_grades: Items = [pack("fine", 1, 399, grade: 1), pack("plain", 2, 799)]
  multipacks: Items = [
    pack("can", 1, 149),
    bundle("six", [("can", 6)], 599),
    bundle("twelve", [("can", 12)], 1399),
  ]
  items = each(across_grades, multipacks)
  cocoa = Listing { category: "drinks", revision: "first", family: family.saved_earlier(items) }
  expect not is_allowed(:manager, State {}, state => state.edit_by_hand("cocoa", cocoa))

  var shop = State {}
  shop.edit_by_hand("cocoa", cocoa)
  expect is_allowed(:manager, shop, state => stock(edit state, "tea", 99))
  expect is_allowed(:manager, shop, state => stock(edit state, "cocoa", 99, "next"))
}

const signature = Signature { by: "ann", at: Moment.epoch() }

fn add_repricing(edit state: State, id: Str, item_count: Int) {
  state.repricings.insert(id, Repricing {
    title: "Spring",
    submitted: signature,
    policy: first_policy,
    item_count,
  })
}

test "at most 10,000 repricings are kept, with 2,000,000 items in all" {
  (count, items) = each((10_000, 1), (20, 100_000))
  var full = State {}
  for i in 1..count { add_repricing(edit full, "{i}", items) }
  expect is_allowed(:merchandiser, full, state => add_repricing(edit state, "last", items))
  add_repricing(edit full, "last", items)
  expect not is_allowed(:merchandiser, full, state => add_repricing(edit state, "extra", 1))
}

test "a repricing that's kept can't grow past that either" {
  var full = State {}
  add_repricing(edit full, "spring", 1_999_999)
  (count, may) = each((1, true), (2_000_000, true), (2_000_001, false))
  expect is_allowed(:merchandiser, full, state => {
    expect state.repricings.update("spring", repricing => repricing.item_count = count)
  }) == may
}

// It proposes 2.49 for tea, at a cost of 1.00.
fn propose(edit state: State, revision: Str, is_accepted: Bool? = none) {
  line = Line {
    sku: "tea",
    target: :percent(25),
    old_cost: 0,
    cost: 100,
    old_price: 199,
    asked: 249,
    rounded: 249,
    lifted: 249,
    price: 249,
    nudge: none,
  }

  review = is_accepted.map(it => Review { is_accepted: it, signed: signature })
  state.proposals.put(("spring", "tea"), Proposal { revision, plan: :priced([line]), review })
}

const proposed_tea = costing(pack("tea", 1, 249), 100)

// Marks the proposal as accepted, and gives the family these items, whatever was proposed.
fn accept_as(edit state: State, items: Items, category: Name = "drinks", made_from: Str = "first") {
  family = Family(items) catch _ { panic("they're in order") }
  state.catalog.put("tea", Listing { category, revision: "next", family })
  propose(edit state, made_from, true)
}

fn shop_with_proposal(made_from: Str = "first") -> State {
  var state = shop_with_tea()
  stock(edit state, "jam", 99)
  propose(edit state, made_from)
  state
}

test "a version is never edited, and a proposal is decided once, by a manager" {
  var shop = shop_with_tea()
  expect is_allowed(:merchandiser, shop, state => propose(edit state, "first"))
  expect not is_allowed(:merchandiser, shop, state => propose(edit state, "first", true))
  expect not is_allowed(:merchandiser, shop, state => propose(edit state, "first", false))

  propose(edit shop, "first")
  expect is_allowed(:manager, shop, state => accept_as(edit state, [proposed_tea]))
  expect is_allowed(:manager, shop, state => propose(edit state, "first", false))
  expect not is_allowed(:manager, shop, state => propose(edit state, "other"))
  expect not is_allowed(:merchandiser, shop, state => propose(edit state, "first", false))
  expect not is_allowed(:merchandiser, shop, state => state.proposals.clear())

  propose(edit shop, "first", false)
  expect not is_allowed(:manager, shop, state => accept_as(edit state, [proposed_tea]))
}

// Tea's proposal, which came with the cost of 1.00 that it proposes.
fn shop_with_cost(is_accepted: Bool? = none) -> State {
  var state = shop_with_tea()
  propose(edit state, "first", is_accepted)
  expect state.proposals.update(("spring", "tea"), proposal => proposal.costs = [("tea", 100)])
  state
}

// Whether tea's proposal may become version 2, with these edits.
fn may_rework(role: Role, shop: State, make_edit: fn(edit Proposal)) -> Bool {
  is_allowed(role, shop, state => {
    expect state.proposals.update(("spring", "tea"), proposal => {
      proposal.version = 2
      make_edit(edit proposal)
    })
  })
}

test "anyone may give an undecided proposal its next version, but can't decide that at once" {
  (role, shop) = (each(Role.all), shop_with_cost())
  expect may_rework(role, shop, _ => {})
  expect not may_rework(role, shop, proposal => proposal.version = each(0, 3))
  expect not may_rework(role, shop, proposal => {
    proposal.review = Review { is_accepted: false, signed: signature }
  })

  expect not may_rework(role, shop_with_cost(each(true, false)), proposal => proposal.review = none)
}

test "a rework is made from the family as it is, with no cost but its own that still wait" {
  var shop = shop_with_cost()
  expect not may_rework(:manager, shop, proposal => proposal.revision = "older")
  expect not may_rework(:manager, shop, proposal => proposal.costs.push(("jam", 100)))
  expect not may_rework(:manager, shop, proposal => proposal.costs = [])

  // The family was entered since, or a newer cost was committed.
  expect shop.catalog.update("tea", tea => {
    if each(true, false) {
      tea.entered = "summer"
    } else {
      tea.commit_costs([("tea", 0)], "summer")
    }
  })

  expect not may_rework(:manager, shop, _ => {})
  expect may_rework(:manager, shop, proposal => {
    proposal.costs = []
    if edit proposal.plan is :priced(lines) { lines[0].cost = 0 }
  })
}

test "a new proposal can't raise a pack's cost, and leave out that of a bundle that holds it" {
  items: Items = [
    costing(pack("can", 1, 149), 60),
    pack("cup", 1, 149),
    bundle("six", [("can", 6)], 599),
  ]
  var shop = State {}
  shop.edit_by_hand("cola", Listing {
    category: "drinks",
    revision: "first",
    family: Family(items),
  })

  cases: List<(List<(Name, Cost)>, Bool)> = [
    ([("can", 61)], false),
    ([("can", 61), ("cup", 1)], false),
    ([("can", 61), ("six", 0)], true),
    ([("can", 60), ("cup", 61)], true),
    ([("can", 59)], true),
  ]
  for (costs, may) in cases {
    proposal = Proposal { revision: "first", plan: :priced([]), costs }
    expect is_allowed(:manager, shop, state => state.proposals.put(("spring", "cola"), proposal))
      == may
  }

  // One that's already saved isn't checked.
  saved = Proposal { revision: "first", plan: :priced([]), costs: [("can", 61)] }
  shop.proposals.put(("spring", "cola"), saved)
  expect is_allowed(:manager, shop, state => {
    expect state.proposals.update(("spring", "cola"), proposal => {
      proposal.review = Review { is_accepted: false, signed: signature }
    })
  })
}

test "an entry that keeps an item at its cost neither ends a wait nor brings one back" {
  var shop = State {}
  shop.edit_by_hand("tea", Listing { ..listing("tea", 199, "2"), entered: "2" })
  (cost, entered, may) = each((0, "2", true), (0, "4", false), (0, "1", false), (1, "4", true))
  family = Family([costing(pack("tea", 1, 249), Cost(cost))])
  again = Listing { category: "food", revision: "4", family, entered: Stamp(entered) }
  expect is_allowed(:manager, shop, state => state.edit_by_hand("tea", again)) == may
}

test "nothing else that a manager does can change a family" {
  shop = shop_with_proposal()
  (id, also) = (each("tea", "jam", "oil"), each(0..5))
  expect not is_allowed(:manager, shop, state => {
    state.catalog.put(id, listing(id, 249, "next"))
    match also {
      0 => add_repricing(edit state, "summer", 1)
      1 => state.proposals.remove(("spring", "tea"))
      2 => propose(edit state, "first", false)
      3 => stock(edit state, "cocoa", 99)
      else => {}
    }
  })

  expect not is_allowed(:manager, shop, state => state.catalog.remove(each("tea", "jam")))
}

test "accepting a proposal doesn't let another family change" {
  expect not is_allowed(:manager, shop_with_proposal(), state => {
    accept_as(edit state, [proposed_tea])
    state.catalog.put("jam", listing("jam", 249, "next"))
  })
}

test "accepting commits the proposed prices and costs, and nothing else" {
  shop = shop_with_proposal()
  expect is_allowed(:manager, shop, state => accept_as(edit state, [proposed_tea]))
  expect not is_allowed(:manager, shop, state => propose(edit state, "first", true))
  expect not is_allowed(:manager, shop, state => accept_as(edit state, [proposed_tea], "food"))

  wrong: List<Items> = [
    [Item { ..proposed_tea, price: 299 }],
    [Item { ..proposed_tea, cost: 0 }],
    [Item { ..proposed_tea, min_margin: 1 }],
    [Item { ..proposed_tea, sku: "chai" }],
    [costing(pack("tea", 2, 249), 100)],
    [proposed_tea, pack("chai", 1, 249)],
  ]
  for items in wrong {
    expect not is_allowed(:manager, shop, state => accept_as(edit state, items))
  }
}

test "accepting can't cut a price to below its floor at a waiting cost" {
  (old_price, cost, may) =
    each((299, 250, false), (299, 249, true), (249, 250, true), (199, 250, true))
  var shop = State {}
  stock(edit shop, "tea", Price(old_price))
  propose(edit shop, "first")
  costs: List<(Name, Cost)> = [("tea", Cost(cost))]
  shop.proposals.put(("summer", "tea"), Proposal { revision: "first", plan: :priced([]), costs })
  expect is_allowed(:manager, shop, state => accept_as(edit state, [proposed_tea])) == may
}

test "a proposal can't be accepted if it's stale, or in the change that submits it" {
  stale = shop_with_proposal(made_from: "older")
  expect not is_allowed(
    :manager,
    stale,
    state => accept_as(edit state, [proposed_tea], made_from: "older"),
  )
  expect not is_allowed(:manager, shop_with_tea(), state => accept_as(edit state, [proposed_tea]))
}

fn shop_after_accepting() -> State {
  var state = shop_with_proposal()
  accept_as(edit state, [proposed_tea])
  state
}

fn mark_undone(edit state: State, by: Str = "bob") {
  expect state.proposals.update(("spring", "tea"), proposal => {
    if edit proposal.review is some(review) { review.undone = Signature { ..signature, by } }
  })
}

const undone_tea = costing(pack("tea", 1, 199), 100)

// Marks the proposal as undone, and gives the family these items, whatever it had before.
fn undo_as(edit state: State, items: Items) {
  family = Family(items) catch _ { panic("they're in order") }
  state.catalog.put("tea", Listing { category: "drinks", revision: "last", family })
  mark_undone(edit state)
}

test "only a manager undoes a proposal, only once, and only if it was accepted" {
  role = each(Role.all)
  var shop = shop_after_accepting()
  expect is_allowed(role, shop, state => undo_as(edit state, [undone_tea]))
    == (role is not :merchandiser)
  expect not is_allowed(role, shop_with_proposal(), state => {
    accept_as(edit state, [proposed_tea])
    mark_undone(edit state)
  })

  propose(edit shop, "first", false)
  expect not is_allowed(role, shop, state => undo_as(edit state, [undone_tea]))

  shop = shop_after_accepting()
  undo_as(edit shop, [undone_tea])
  expect not is_allowed(role, shop, state => mark_undone(edit state, by: "cy"))
  expect not is_allowed(role, shop, state => propose(edit state, "first", each(true, false)))
}

test "undoing puts back the old prices, and changes no cost or anything else" {
  shop = shop_after_accepting()
  expect not is_allowed(:manager, shop, state => mark_undone(edit state))
  wrong: List<Items> = [
    [Item { ..undone_tea, price: 149 }],
    [Item { ..undone_tea, cost: 0 }],
    [Item { ..undone_tea, min_margin: 1 }],
    [undone_tea, pack("chai", 1, 199)],
  ]
  for items in wrong {
    expect not is_allowed(:manager, shop, state => undo_as(edit state, items))
  }

  for also in 0..4 {
    expect not is_allowed(:manager, shop, state => {
      undo_as(edit state, [undone_tea])
      match also {
        0 => state.catalog.put("jam", listing("jam", 249, "next"))
        1 => expect state.catalog.update("tea", tea => tea.entered = "last")
        2 => expect state.catalog.update("tea", tea => tea.commit_costs([("tea", 100)], "summer"))
        else => expect state.proposals.update(("spring", "tea"), proposal => proposal.version = 2)
      }
    })
  }
}

test "undoing never replaces a price that its proposal didn't set" {
  var shop = shop_after_accepting()
  stock(edit shop, "tea", 299, "newer")
  expect not is_allowed(:manager, shop, state => undo_as(edit state, [pack("tea", 1, 199)]))

  (priced_by, may) = each(("spring", true), ("summer", false))
  shop = shop_after_accepting()
  expect shop.catalog.update("tea", tea => tea.priced_by = Stamp(priced_by))
  expect is_allowed(:manager, shop, state => undo_as(edit state, [undone_tea])) == may
}

test "nor is a proposal that moved no price undone once another has moved one" {
  var shop = State {}
  stock(edit shop, "tea", 249)
  propose(edit shop, "first", true)
  (priced_by, may) = each(("winter", true), ("summer", false), ("", false))
  expect shop.catalog.update("tea", tea => tea.priced_by = Stamp(priced_by))
  expect shop.proposals.update(("spring", "tea"), proposal => {
    if edit proposal.plan is :priced(lines) { lines[0].old_price = 249 }
    if edit proposal.review is some(review) { review.priced_before = "winter" }
  })

  expect is_allowed(:manager, shop, state => undo_as(edit state, [pack("tea", 1, 249)])) == may
}

test "undoing can't cut a price to below its floor at a waiting cost" {
  (cost, may) = each((200, false), (199, true))
  var shop = shop_after_accepting()
  costs: List<(Name, Cost)> = [("tea", Cost(cost))]
  shop.proposals.put(("summer", "tea"), Proposal { revision: "next", plan: :priced([]), costs })
  expect is_allowed(:manager, shop, state => undo_as(edit state, [undone_tea])) == may
}
