import ./family { Family }
import ./history { Listing }
import ./samples { pack }

// Each family has a small pack at 9.99 and a large one at 14.99.
fn shop() -> State {
  var state = State()
  listed: List<(Name, Name)> = [("coffee", "drinks"), ("jam", "food"), ("tea", "drinks")]
  for (id, category) in listed {
    family = Family([pack("{id}-s", 1, 999), pack("{id}-l", 2, 1499)])
    state.catalog.put(id, Listing { category, revision: "first", family })
  }

  state
}

// Each family's proposed prices, or none of them if it's blocked.
fn proposed(changes: Changes) -> List<(Name, List<Int>)> {
  changes.draft(shop()).proposals.map(((id, proposal)) => {
    (id, if proposal.plan is :priced(lines) { lines.map(line => Int(line.price)) } else { [] })
  })
}

fn by_percent(pairs: [(Scope, target.Percent)]) -> Changes {
  Changes { targets: Map.of(pairs, ((scope, percent)) => (scope, Target.percent(percent))) }
}

test "the narrowest scope wins" {
  changes = by_percent([
    (:sku("tea-l"), 40),
    (:catalog, 10),
    (:family("tea"), 30),
    (:category("drinks"), 20),
  ])
  expect proposed(changes)
    == [("coffee", [1199, 1799]), ("jam", [1099, 1649]), ("tea", [1299, 2099])]
}

test "other families are left out, and the rest of an item's family stays the same" {
  expect proposed(by_percent([(:sku("jam-s"), 10)])) == [("jam", [1099, 1499])]
}

test "a blocked family doesn't hold up the others" {
  changes = by_percent([(:category("drinks"), 10), (:sku("coffee-l"), 100)])
  expect proposed(changes) == [("coffee", []), ("tea", [1099, 1649])]
}

test "each proposal keeps the costs that were sent for its family, even if it's blocked" {
  costs: Map<Name, Cost> = Map.of_pairs([("jam-l", 9_000), ("tea-s", 0)])
  draft = Changes { ..by_percent([(:catalog, 10)]), costs }.draft(shop())
  expect draft.proposals[1].1.plan is :blocked(_)
  expect draft.proposals.map(((_, proposal)) => proposal.costs)
    == [[], [("jam-l", 9_000)], [("tea-s", 0)]]
}

test "each proposal keeps its items' targets, even if it's blocked" {
  draft = by_percent([(:sku("coffee-l"), 100), (:sku("tea-s"), 10)]).draft(shop())
  [(_, coffee), (_, tea)] = draft.proposals else panic("two proposals")
  expect coffee.plan is :blocked(_) and tea.plan is :priced(_)
  expect coffee.targets() == [("coffee-s", :same), ("coffee-l", :percent(100))]
  expect tea.targets() == [("tea-s", :percent(10)), ("tea-l", :same)]
}

test "a scope has to cover something" {
  scope = each(Scope.category("tea"), Scope.family("drinks"), Scope.sku("tea"))
  expect proposed(by_percent([(scope, 10)])) fails Unusable.empty_scope(scope)
}
