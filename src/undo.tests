import ./changes { Changes, Scope }
import ./family { Fault, Items }
import ./samples { pack }
import ./target { Target }

const signature = Signature { by: "ann", at: Moment.epoch() }

// An earlier release saved these items as "tea". The repricing "2" gives "large" an exact price,
// and has been accepted.
fn shop(items: Items) -> State {
  var state = State()
  saved = family.saved_earlier(items)
  state.edit_by_hand("tea", Listing { category: "drinks", revision: "1", family: saved })
  targets = Map.of_pairs([(Scope.sku("large"), Target.price(749))])
  Changes { targets }.draft(state).add_to(edit state.proposals, "2")
  review.accept(edit state, "2", "tea", 1, signature, revision: "3")
  state
}

test "a worse deal that an earlier release saved isn't put back" {
  var state = shop([pack("small", 1, 399, grade: 1), pack("large", 2, 799)])
  expect undo(edit state, "2", "tea", 1, signature, "4") fails Fault { rule: :unit_price, .. }
}

test "a proposal that an earlier release accepted is undone, unless its prices have changed" {
  var state = shop([pack("small", 1, 399), pack("large", 2, 699)])
  expect state.catalog.update("tea", tea => tea.priced_by = unrecorded)
  var changed = copy state
  undo(edit state, "2", "tea", 1, signature, "4")
  undone = state.catalog.get("tea") else panic("it was entered")
  expect undone.family.items.map(item => Int(item.price)) == [399, 699]

  newer = Family([pack("small", 1, 449), pack("large", 2, 749)])
  expect changed.catalog.update("tea", tea => tea.family = newer)
  expect undo(edit changed, "2", "tea", 1, signature, "4") fails NotUndoable.newer_prices
}
