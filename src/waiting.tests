import ./family { Family, Fault }
import ./pricing { Obstacle }
import ./samples { pack }
import ./state { State }

// The family "tea" was entered by hand at "2", which is between the repricings "1" and "3".
fn tea() -> Listing {
  family = Family([pack("small", 1, 999), pack("large", 2, 1499)]) catch _ { panic("in order") }
  Listing { category: "drinks", revision: "2", family, entered: "2" }
}

// Each entry is a repricing's id, and a cost that it sent for an item of a family.
fn sent(costs: [(Text, Name, Name, Cost)]) -> Proposals {
  var state = State()
  for (repricing, id, sku, cost) in costs {
    obstacle = Obstacle { fault: Fault { rule: :margin_floor, sku }, needed: 2, limit: 1 }
    proposal = Proposal { revision: "2", plan: :blocked(obstacle), costs: [(sku, cost)] }

    state.proposals.insert((repricing, id), proposal)
  }

  state.proposals
}

test "each item's newest cost counts, if it was sent since the item's cost was entered" {
  proposals = sent([
    ("1", "tea", "large", 100),
    ("4", "tea", "small", 400),
    ("3", "tea", "small", 300),
    ("5", "jam", "small", 500),
  ])
  expect costs_that_count(proposals, "tea", tea()).values()
    == [WaitingCost { sku: "small", cost: 400, repricing: "4" }]
}

test "a committed cost ends the wait of its item's older costs, and of no others" {
  proposals =
    sent([("3", "tea", "small", 300), ("4", "tea", "large", 400), ("6", "tea", "small", 600)])
  var listing = tea()
  listing.commit_costs([("small", 500)], "5")
  expect costs_that_count(proposals, "tea", listing).values().map(it => Int(it.cost)) == [600, 400]
  listing.commit_costs([("small", 600)], "6")
  expect costs_that_count(proposals, "tea", listing).values().map(it => Int(it.cost)) == [400]
}
