// The routes for the catalog, where a manager enters families and their prices by hand.
import error
import json { Json }
import server/http { Request, Response }
import server/verbs { Verbs }
import ./access { Manager, Merchandiser }
import ./family { Family, Fault, Item, Items, Kind, Name, Pack, Parts, Rule }
import ./history { Listing }
import ./money { Cost, Margin, Price }
import ./paging { Paging }
import ./refusals { broken_rule }
import ./state { database, State }

pub fn add_routes(edit router: http.Router<Text>) {
  router.read("GET /families", list)
  router.read("GET /families/:id", show)
  router.write("PUT /families/:id", save)
  router.write("DELETE /families/:id", delete)
}

// An item as it's sent, in either direction.
data ItemBody is Json {
  sku: Name,
  price: Price,
  cost: Cost,
  min_margin: Margin,
  pack: Pack? = none,
  bundle: Parts? = none,
}

spec fn ItemBody.describes(self, item: Item) -> Bool {
  @sku == item.sku
    and @price == item.price
    and @cost == item.cost
    and @min_margin == item.min_margin
    and match item.kind {
      :pack(pack) => @pack == pack and @bundle is none
      :bundle(parts) => @bundle == parts and @pack is none
    }
}

fn ItemBody.of(item: Item) -> ItemBody {
  claim result.describes(item)

  Item { sku, price, cost, min_margin, kind } = item
  match kind {
    :pack(pack) => ItemBody { sku, price, cost, min_margin, pack }
    :bundle(bundle) => ItemBody { sku, price, cost, min_margin, bundle }
  }
}

fn ItemBody.to_item(self) -> Item {
  claim if succeeds { @describes(result) }

  kind: Kind = match (@pack, @bundle) {
    (some(pack), none) => :pack(pack)
    (none, some(parts)) => :bundle(parts)
    else => fail error.bad_request("Give each item either a pack or a bundle.")
  }

  Item { sku: @sku, price: @price, cost: @cost, min_margin: @min_margin, kind }
}

data FamilyView is Json { id: Text, category: Name, revision: Text, items: List<ItemBody> }
data FamilyPage is Json { families: List<FamilyView>, next: Text? }

fn view(id: Str, listing: Listing) -> FamilyView {
  claim result.category == listing.category and result.revision == listing.revision
  claim result.items.size == listing.family.items.size
    and every at, item in listing.family.items { result.items[at].describes(item) }

  items = listing.family.items.map(ItemBody.of)
  FamilyView { id, category: listing.category, revision: listing.revision, items }
}

fn list(_: Merchandiser, request: Request, paging: Paging) -> FamilyPage {
  database.read(request, state => {
    page = state.catalog.all().page(paging.from, paging.limit, (id, listing) => view(id, listing))
    FamilyPage { families: page.items, next: page.next }
  })
}

fn show(_: Merchandiser, request: Request, id: Name) -> FamilyView {
  database.read(request, state => view(id, error.found(state.catalog.get(id))))
}

// `revision` is the one that this replaces, and is left out for a new family.
data FamilyBody is Json { category: Name, revision: Text? = none, items: List<ItemBody> }

fn save(manager: Manager, request: Request, id: Name, sent: FamilyBody) -> Response {
  sent_items = Items.of(sent.items.map(item => item.to_item()))
  items = error.check_field("items", sent_items, "must have 1 to 100 items")
  database.write(request, manager.caller, (state, tx) => {
    family = Family(items) catch Fault(fault) { return broken_rule(fault) }
    earlier = state.catalog.get(id)
    if earlier?.revision != sent.revision {
      fail error.conflict(
        "Send the family's current revision, or none for a new one.",
        code: "stale",
      )
    }

    if state.policy.fault_in(family) is some(fault) { return broken_rule(fault) }
    if sku_of_another_family(state, id, family) is some(sku) {
      return broken_rule(Fault { rule: :duplicate_sku, sku })
    }

    listing = Listing.after_entry(earlier, sent.category, family, revision: tx.new_id())
    state.edit_by_hand(id, listing)
    http.json_of(if sent.revision is none { 201 } else { 200 }, view(id, listing))
  })
}

fn sku_of_another_family(state: State, id: Str, family: Family) -> Name? {
  family.items.first_where(
    item => state.catalog.find(it => it.sku, item.sku) is some((other, _)) and other != id
  )?.sku
}

fn delete(manager: Manager, request: Request, id: Name) -> Response {
  database.write(request, manager.caller, (state, _) => {
    if not state.catalog.has(id) { fail error.not_found() }
    state.edit_by_hand(id, none)
    http.empty(204)
  })
}
