import ./changes { Changes, Scope }
import ./family { Family, Items }
import ./history { Stamp }
import ./proposal { Repricing }
import ./samples { pack }

const signature = Signature { by: "ann", at: Moment.epoch() }

fn enter(edit state: State, items: Items, revision: Str) {
  family = Family(items) catch _ { panic("they're in order") }
  state.edit_by_hand("tea", Listing {
    category: "drinks",
    revision,
    family,
    entered: Stamp(revision),
  })
}

const boxes: Items = [pack("small", 250, 399), pack("large", 500, 749)]

// The family "tea" was entered at "1", and the repricing "2" has these changes.
fn shop(changes: [(Scope, Target)]) -> State {
  var state = State()
  enter(edit state, boxes, "1")
  draft = Changes { targets: Map.of_pairs(changes) }.draft(state)
  state.repricings.insert("2", Repricing {
    title: "Spring",
    submitted: signature,
    policy: draft.policy,
    item_count: draft.item_count,
  })

  draft.add_to(edit state.proposals, "2")
  state
}

fn targets_after_rework(edit state: State) -> List<(Name, Target)>? {
  rework(edit state, "2", "tea", NewTargets {}, signature)
  state.proposals.get(("2", "tea"))?.targets()
}

test "targets follow their SKUs, and an item that was away for a rework comes back with none" {
  var state = shop([(:sku("small"), :percent(-20)), (:sku("large"), :price(each(549, 849)))])
  some([small, large]) = targets_after_rework(edit state) else panic("two targets")
  enter(edit state, boxes.reversed(), "3")
  expect targets_after_rework(edit state) == [large, small]
  enter(edit state, [boxes[0]], "4")
  expect targets_after_rework(edit state) == [small]
  enter(edit state, boxes, "5")
  expect targets_after_rework(edit state) == [small, ("large", :same)]
}

test "a proposal that an earlier release saved is too old only if it's blocked" {
  (percent, is_blocked) = each((6, true), (25, false))
  var state = shop([(:catalog, :percent(target.Percent(percent)))])
  expect state.proposals.update(("2", "tea"), proposal => proposal.blocked_targets = none)
  if is_blocked {
    expect targets_after_rework(edit state) fails NotReworkable.too_old
  } else {
    expect targets_after_rework(edit state) == [("small", :percent(25)), ("large", :percent(25))]
  }
}

test "a rework counts toward the quota the items that its family has gained or lost" {
  var state = shop([(:catalog, :percent(target.Percent(each(6, 25))))])
  submitted = state.repricings.get("2") else panic("it was submitted")
  state.repricings.insert("0", Repricing { ..submitted, item_count: max_repriced_items - 3 })

  enter(edit state, boxes + [pack("tin", 250, 399), pack("bag", 250, 399)], "3")
  expect targets_after_rework(edit state) fails NotReworkable.no_room
  for items in [boxes + [pack("tin", 250, 399)], copy boxes[..1]] {
    enter(edit state, items, "4")
    _ = targets_after_rework(edit state)
    expect state.repricings.get("2")?.item_count == items.size
  }
}
