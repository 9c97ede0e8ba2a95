// Submits repricings, and reads, reworks and decides their proposals.
import server/scenarios { Reply, TestClient }
import ./families { amounts_in, enter, pack }
import ./server { expect_refused }

// These name a repricing, and its proposal for one family.
pub data RepricingRef { id: Text }

pub data ProposalRef { repricing: RepricingRef, family: Text }

pub fn RepricingRef.path(self) -> Text { "/repricings/{@id}" }

pub fn RepricingRef.proposal(self, family: Str) -> ProposalRef {
  ProposalRef { repricing: self, family }
}

pub fn ProposalRef.path(self) -> Text { "{@repricing.path()}/families/{@family}" }

// The body of a new repricing. Each argument is what goes inside that field's brackets.
pub fn repricing_body(changes: Str? = none, costs: Str? = none, endings: Str? = none) -> Text {
  var fields: Text = `"title":"Spring"`
  if changes is some(list) { fields.add(",\"changes\":[{list}]") }
  if costs is some(by_sku) { fields.add(",\"costs\":\{{by_sku}}") }
  if endings is some(list) { fields.add(",\"endings\":[{list}]") }
  "\{{fields}}"
}

pub fn submit(
  client: TestClient,
  changes: Str? = none,
  costs: Str? = none,
  endings: Str? = none,
) -> Reply {
  client.post("/repricings", repricing_body(changes, costs, endings))
}

pub fn submitted(
  client: TestClient,
  changes: Str? = none,
  costs: Str? = none,
  endings: Str? = none,
) -> RepricingRef {
  reply = submit(client, changes, costs, endings)
  expect reply.status() == 201
  RepricingRef { id: reply.text_at("id") }
}

// Enters a family that 6% more blocks, and returns that proposal.
pub fn blocked_tea(client: TestClient) -> ProposalRef {
  enter(client, "tea", [pack("small", 399, 100, size: 250), pack("large", 749, 200, size: 500)])
  submitted(client, `{"percent":6}`).proposal("tea")
}

pub fn show(client: TestClient, proposal: ProposalRef) -> Reply { client.get(proposal.path()) }

pub fn status_of(client: TestClient, proposal: ProposalRef) -> Text {
  show(client, proposal).text_at("status")
}

// A proposal's status, its version and its new prices, as in "pending v2 449 799".
pub fn outline(shown: Reply) -> Text {
  expect shown.status() == 200
  var text = "{shown.text_at("status")} v{shown.int_at("version")}"
  if shown.text_at("status") == "blocked" { return text }
  for (price, _) in amounts_in(shown, "new_") { text.add(" {price}") }
  text
}

// Each of an item's adjustments, as its cause and the price that it led to.
pub fn steps(shown: Reply, item: Int = 0) -> List<Text> {
  list = "items.{item}.adjustments"
  List.filled_by(shown.int_at("{list}.size"), at => {
    "{shown.text_at("{list}.{at}.cause")} {shown.int_at("{list}.{at}.to")}"
  })
}

pub fn rework(client: TestClient, proposal: ProposalRef, changes: Str = "") -> Reply {
  client.post("{proposal.path()}/rework", "\{\"changes\":[{changes}]}")
}

pub fn suggest(client: TestClient, proposal: ProposalRef) -> Reply {
  client.get("{proposal.path()}/suggestion")
}

// Accepts, rejects or undoes a proposal. Without a `version`, the request names none.
pub fn decide(client: TestClient, proposal: ProposalRef, verb: Str, version: Int? = none) -> Reply {
  query = if version is some(number) { "?version={number}" } else { "" }
  client.post("{proposal.path()}/{verb}{query}", "")
}

pub fn accept(client: TestClient, proposal: ProposalRef, version: Int? = none) -> Reply {
  decide(client, proposal, "accept", version)
}

pub fn reject(client: TestClient, proposal: ProposalRef, version: Int? = none) -> Reply {
  decide(client, proposal, "reject", version)
}

pub fn undo(client: TestClient, proposal: ProposalRef, version: Int? = none) -> Reply {
  decide(client, proposal, "undo", version)
}

// Submits a repricing and accepts its proposal for one family. Returns that proposal.
pub fn accepted(client: TestClient, family: Str, changes: Str) -> ProposalRef {
  proposal = submitted(client, changes).proposal(family)
  expect accept(client, proposal, version: 1).status() == 200
  proposal
}

// Accepts a proposal, and returns the price that its family's first item then has.
pub fn accepted_price(client: TestClient, proposal: ProposalRef) -> Int {
  expect accept(client, proposal).status() == 200
  client.get("/families/{proposal.family}").int_at("items.0.price")
}

pub fn expect_blocked(shown: Reply, cause: Str, sku: Str, needed: Int, limit: Int) {
  expect shown.text_at("status") == "blocked"
  expect shown.text_at("blocked_by.cause") == cause and shown.text_at("blocked_by.sku") == sku
  expect shown.int_at("blocked_by.needed") == needed
  expect shown.int_at("blocked_by.limit") == limit
}

pub fn expect_costs_needed(reply: Reply, skus: Str) {
  expect_refused(reply, 422, "bundle_cost")
  expect reply.json_at("skus") == skus and not reply.text_at("message").is_empty()
}

// `sender` is the proposal that came with the cost.
pub fn expect_held_up(reply: Reply, sku: Str, cost: Int, sender: ProposalRef) {
  expect reply.status() == 409 and reply.text_at("error") == "waiting_cost"
  expect reply.text_at("sku") == sku and reply.int_at("cost") == cost
  expect reply.text_at("repricing") == sender.repricing.id
  expect not reply.text_at("message").is_empty()
}

// An empty rework is refused, and so is a suggestion.
pub fn expect_no_rework(client: TestClient, proposal: ProposalRef, status: Int, code: Str) {
  expect_refused(rework(client, proposal), status, code)
  expect_refused(suggest(client, proposal), status, code)
}

// Expects the undo to be refused, and to leave the catalog and the proposal as they were.
pub fn refused_undo(client: TestClient, proposal: ProposalRef, status: Int, code: Str) -> Reply {
  (catalog, shown) = (client.get("/families").body, show(client, proposal).body)
  reply = undo(client, proposal)
  expect_refused(reply, status, code)
  expect client.get("/families").body == catalog and show(client, proposal).body == shown
  reply
}
