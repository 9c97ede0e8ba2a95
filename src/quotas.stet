// The store's rules on how much a shop may keep. A change that breaks one gets 409 and its message.
import server/saved_state { Tx }
import ./state { State }

pub const max_repriced_items = 2_000_000

pub const too_many_repricings = "Too many repricings are kept. Have a manager delete some old ones."

pub fn guard(before: State, after: State, edit tx: Tx) {
  tx.guard_rule(
    "the catalog is within its quota",
    catalog_fits(after),
    message: "The catalog can have at most 10,000 families and 100,000 items.",
  )

  tx.guard_rule(
    "the repricings are within their quota",
    no_repricing_grew(before, after) or repricings_fit(after),
    message: too_many_repricings,
  )
}

// One repricing may cover the whole catalog, and has to be saved in one change.
fn catalog_fits(state: State) -> Bool {
  state.catalog.size() <= 10_000 and state.catalog.all_by(it => it.sku).count() <= 100_000
}

fn repricings_fit(state: State) -> Bool {
  state.repricings.size() <= 10_000 and state.repriced_item_count() <= max_repriced_items
}

fn no_repricing_grew(before: State, after: State) -> Bool {
  after.repricings.all_changes(before.repricings, (_, was, now) => {
    now is not some(later) or (was is some(earlier) and later.item_count <= earlier.item_count)
  })
}
