// A manager's own copy of the shop, which is kept from just what they send and are shown. Each step
// makes a request, and expects the reply that the copy calls for. It uses none of the server's
// code.
import server/scenarios { TestClient }
import ./families { amounts_in, boxes, revision_of }
import ./proposals {
  accept, decide, expect_held_up, ProposalRef, RepricingRef, rework, show, submit, submitted, undo,
}
import ./server { expect_refused }

pub const shelf_ids: List<Text> = ["coffee", "jam", "tea"]

fn sku_at(id: Str, at: Size) -> Text {
  if at == 0 { "{id}-s" } else { "{id}-l" }
}

fn cost_of(id: Str, at: Size, cost: Int) -> Text { "\"{sku_at(id, at)}\":{cost}" }

fn change_of(id: Str, at: Size, target: Str) -> Text { "\{\"sku\":\"{sku_at(id, at)}\",{target}}" }

fn just_prices(amounts: [(Int, Int)]) -> List<Int> { amounts.map(it => it.0) }

// `amounts` has each item's price and cost. `version` is the step that last changed the family.
// `movers` has the entry that last moved its prices, and each repricing since that did and stands.
pub data Shelf {
  category: Text,
  amounts: List<(Int, Int)>,
  version: Int = 0,
  movers: List<Text> = [],
}

// A proposal as it was shown when it was last worked out, and its family's version at the time.
// `targets` has a member of a change's JSON for each item.
pub data Offer {
  repricing: RepricingRef,
  id: Text,
  amounts: List<(Int, Int)>,
  version: Int,
  status: Text,
  targets: List<Text>,
  reworks: Int = 0,
  accepted_at: Int = 0,
  old_prices: List<Int> = [],  // The ones that accepting it replaced.
  movers: List<Text> = [],     // Its shelf's, just after that.
}

fn Offer.proposal(self) -> ProposalRef { @repricing.proposal(@id) }

fn Offer.status_on(self, shelf: Shelf?) -> Text {
  if @status == "pending" and shelf?.version != @version { "stale" } else { @status }
}

fn Offer.moves_a_price(self) -> Bool { just_prices(@amounts) != @old_prices }

// A cost that a repricing sent for item `at` of the family `id`.
pub data SentCost {
  repricing: RepricingRef,
  id: Text,
  at: Size,
  cost: Int,
  is_rejected: Bool = false,
  is_past_an_entry: Bool = false,
}

fn SentCost.proposal(self) -> ProposalRef { @repricing.proposal(@id) }

// Of one item's waiting costs, the highest from the newest that isn't rejected on, and the newest
// of equal ones.
fn cost_that_counts(waiting: [SentCost]) -> SentCost? {
  from = waiting.find_last_where(sent => not sent.is_rejected) else 0
  waiting[from..].sorted_by(sent => sent.cost).last()
}

// The waiting cost of the first item that `amounts` would cut to below its floor at that cost.
fn obstacle(waiting: [SentCost], id: Str, shelf: Shelf, amounts: [(Int, Int)]) -> SentCost? {
  for item, (price, _) in amounts {
    sent = cost_that_counts(waiting.filter(sent => sent.id == id and sent.at == item)) else continue
    is_at_a_loss = (price - sent.cost) * 100 < 20 * price
    if price < shelf.amounts[item].0 and is_at_a_loss { return sent }
  }

  none
}

pub data ShopModel {
  shelves: Map<Text, Shelf> = Map(),
  offers: List<Offer> = [],
  waiting: List<SentCost> = [],  // The newest is last.
  step: Int = 0,
  holds: Map<Text, Int> = Map(),  // How often each of the rarer kinds of cost has held up a sale.
}

pub fn ShopModel.enter(
  edit self,
  client: TestClient,
  id: Str,
  category: Str,
  small: Int,
  small_cost: Int = 200,
) {
  revision = @shelves.get(id).map(_ => revision_of(client, id))
  body = boxes(id, small, 1499, category, revision.map(it => it[..]))
  reply = client.put("/families/{id}", body.replace(`"cost":200`, "\"cost\":{small_cost}"))
  expect reply.status() == if revision is none { 201 } else { 200 }
  movers = if @shelves.get(id) is some(was) and just_prices(was.amounts) == [small, 1499] {
    was.movers
  } else {
    ["entry {@step}"]
  }

  amounts: List<(Int, Int)> = [(small, small_cost), (1499, 400)]
  @waiting.retain(sent => sent.id != id or @shelves[id].amounts[sent.at].1 == amounts[sent.at].1)
  for edit sent in @waiting {
    if sent.id == id { sent.is_past_an_entry = true }
  }

  @shelves[id] = Shelf { category, amounts, version: @step, movers }
}

pub fn ShopModel.delete_family(edit self, client: TestClient, id: Str) {
  was_there = @shelves.swap_remove(id) is not none
  expect client.delete("/families/{id}").status() == if was_there { 204 } else { 404 }
  @waiting.retain(sent => sent.id != id)
}

pub fn ShopModel.delete_repricing(edit self, client: TestClient, at: Size) {
  Offer { repricing, id, .. } = copy @offers[at]
  expect client.delete(repricing.path()).status() == 204
  expect accept(client, repricing.proposal(id)).status() == 404
  @offers.retain(offer => offer.repricing != repricing)
  @waiting.retain(sent => sent.repricing != repricing)
}

// Reprices the whole catalog, and sends `costs` for the items of the family `id`, by position.
pub fn ShopModel.submit(
  edit self,
  client: TestClient,
  id: Str,
  percent: Int,
  costs: Map<Size, Int>,
) {
  by_sku = costs.map((at, cost) => cost_of(id, at, cost)).join(",")
  reply = submit(client, "\{\"percent\":{percent}}", costs: by_sku)
  expect reply.status() == if @shelves.has(id) { 201 } else { 422 }
  if not @shelves.has(id) { return }

  repricing = RepricingRef { id: reply.text_at("id") }
  for at, cost in costs { @waiting.push(SentCost { repricing, id, at, cost }) }
  for family, shelf in @shelves {
    shown = show(client, repricing.proposal(family))
    status = shown.text_at("status")
    amounts = if status == "blocked" { [] } else { amounts_in(shown, "new_") }
    if status != "blocked" {
      expect amounts_in(shown, "old_") == shelf.amounts
      for at, (_, old_cost) in shelf.amounts {
        expect amounts[at].1 == if family == id { costs.get(at) else old_cost } else { old_cost }
      }

      expect status == if amounts == shelf.amounts { "unchanged" } else { "pending" }
    }

    targets = List.filled(2, "\"percent\":{percent}")
    @offers.push(Offer { repricing, id: family, amounts, version: shelf.version, status, targets })
  }
}

// Sends new targets for some items, by position. Returns what came of it.
pub fn ShopModel.rework(edit self, client: TestClient, at: Size, targets: Map<Size, Text>) -> Text {
  edit offer = @offers[at]
  changes = targets.map((item, target) => change_of(offer.id, item, target))
  shown = rework(client, offer.proposal(), changes.join(","))
  if offer.status == "accepted" or offer.status == "rejected" or offer.status == "undone" {
    expect_refused(shown, 409, offer.status)
    return "decided"
  }

  shelf = @shelves.get(offer.id) else {
    expect_refused(shown, 422, "no_match")
    return "deleted"
  }

  // It has to match a new repricing that has its latest targets, and its costs that still wait.
  for item, target in targets { offer.targets[item] = target }
  costs = @waiting.filter(sent => sent.repricing == offer.repricing and sent.id == offer.id)
  by_sku = costs.map(sent => cost_of(sent.id, sent.at, sent.cost)).join(",")
  all = List.filled_by(2, item => change_of(offer.id, item, offer.targets[item])).join(",")
  twin = submitted(client, all, costs: by_sku)
  expected = show(client, twin.proposal(offer.id))
  expect client.delete(twin.path()).status() == 204

  status = expected.text_at("status")
  plan = if status == "blocked" { "blocked_by" } else { "items" }
  expect shown.text_at("status") == status and shown.json_at(plan) == expected.json_at(plan)
  amounts = if status == "blocked" { [] } else { amounts_in(shown, "new_") }
  was_stale = offer.version != shelf.version
  offer = Offer { ..offer, amounts, version: shelf.version, status, reworks: offer.reworks + 1 }
  expect shown.int_at("version") == offer.reworks + 1
  if was_stale and not costs.is_empty() { "kept a cost past a change" } else { "reworked" }
}

// Returns the status that the proposal had, or "held up".
pub fn ShopModel.decide(edit self, client: TestClient, at: Size, verb: Str) -> Text {
  edit offer = @offers[at]
  status = offer.status_on(@shelves.get(offer.id))
  if offer.reworks > 0 {
    expect_refused(decide(client, offer.proposal(), verb, offer.reworks), 409, "wrong_version")
  }

  reply = decide(client, offer.proposal(), verb, offer.reworks + 1)
  if status != "pending" {
    expect reply.status() == 409 and reply.text_at("error") == status
    return status
  }

  if verb == "accept"
      and obstacle(@waiting, offer.id, @shelves[offer.id], offer.amounts) is some(sent) {
    expect_held_up(reply, sku_at(offer.id, sent.at), sent.cost, sent.proposal())
    if sent.is_past_an_entry { @holds.increment("past an entry") }
    if sent.is_rejected { @holds.increment("rejected") }
    if @waiting.last_where(later => later.id == sent.id and later.at == sent.at) != sent {
      @holds.increment("past a rejected one")
    }

    return "held up"
  }

  offer.status = "{verb}ed"
  expect reply.text_at("status") == offer.status
  if verb == "reject" {
    for edit sent in @waiting {
      if sent.repricing == offer.repricing and sent.id == offer.id { sent.is_rejected = true }
    }
  } else {
    offer.accepted_at = @step
    offer.old_prices = just_prices(@shelves[offer.id].amounts)
    if offer.moves_a_price() { @shelves[offer.id].movers.push(offer.repricing.id) }
    offer.movers = @shelves[offer.id].movers
    @shelves[offer.id] = Shelf { ..@shelves[offer.id], amounts: offer.amounts, version: @step }

    // Going from the newest, drop each cost that's now committed, and the ones before it.
    var committed = Set<Size>()
    for place, sent in reverse copy @waiting {
      if sent.id != offer.id { continue }
      if sent.repricing == offer.repricing { committed.add(sent.at) }
      if committed.has(sent.at) { _ = @waiting.remove(place) }
    }
  }

  status
}

// Returns what came of it.
pub fn ShopModel.undo(edit self, client: TestClient, at: Size) -> Text {
  edit offer = @offers[at]
  reply = undo(client, offer.proposal(), version: offer.reworks + 1)
  status = offer.status_on(@shelves.get(offer.id))
  if status != "accepted" {
    expect_refused(reply, 409, status)
    return "not accepted"
  }

  if @shelves.get(offer.id).map(it => just_prices(it.amounts)) != just_prices(offer.amounts) {
    expect_refused(reply, 409, "stale")
    return "newer prices"
  }

  edit shelf = @shelves[offer.id]
  if shelf.movers != offer.movers {
    expect_refused(reply, 409, "stale")
    return if offer.moves_a_price() {
      "the same amounts, but newer"
    } else {
      "moved none, but newer"
    }
  }

  amounts = List.filled_by(2, item => (offer.old_prices[item], shelf.amounts[item].1))
  if amounts.any(((price, cost)) => (price - cost) * 100 < 20 * price) {
    expect_refused(reply, 422, "margin_floor")
    return "below a floor"
  }

  if obstacle(@waiting, offer.id, shelf, amounts) is some(sent) {
    expect_held_up(reply, sku_at(offer.id, sent.at), sent.cost, sent.proposal())
    return "held up"
  }

  expect reply.text_at("status") == "undone"
  offer.status = "undone"
  was_overtaken = shelf.version != offer.accepted_at
  shelf = Shelf { ..shelf, amounts, version: @step }
  if offer.moves_a_price() { _ = shelf.movers.pop() }
  if was_overtaken { "undone past a change" } else { "undone" }
}

pub fn ShopModel.expect_same_as(self, client: TestClient) {
  for id in shelf_ids {
    reply = client.get("/families/{id}")
    expect reply.status() == if @shelves.has(id) { 200 } else { 404 }
    shelf = @shelves.get(id) else continue
    expect reply.text_at("category") == shelf.category and amounts_in(reply) == shelf.amounts
  }
}
