// The routes by which a merchandiser submits and reworks a repricing, and anyone reads its
// proposals.
import error
import json { Json }
import server/http { Request, Response }
import server/verbs { Verbs }
import ./access { Merchandiser }
import ./changes { Changes, Scope, Unusable }
import ./family { Name }
import ./money { Cost, Margin, Price }
import ./paging { Paging }
import ./policy { Endings }
import ./proposal { Repricing, Signature, Status, Title }
import ./refusals { costs_needed, no_repair, or_refusal, unusable }
import ./rework { NewTargets }
import ./state { database, State }
import ./target { Percent, Target }
import ./views { ProposalView, RepricingView }

pub fn add_routes(edit router: http.Router<Text>) {
  router.read("GET /repricings", list)
  router.read("GET /repricings/:id", show)
  router.read("GET /repricings/:id/families", list_proposals)
  router.read("GET /repricings/:id/families/:family", show_proposal)

  // The slowest families take about 0.2 s to price, and a suggestion prices one up to 15 times.
  router.with(http.Options { cpu: 5s }, group => {
    group.read("GET /repricings/:id/families/:family/suggestion", suggest)
    group.write("POST /repricings/:id/families/:family/rework", rework_proposal)
  })

  // This has room to name every item in a full catalog.
  large = http.Options { max_body: 24 << 20, memory: 1 << 30, cpu: 5s, time_limit: 120s }
  router.with(large, group => group.write("POST /repricings", submit))
}

data NewRepricing is Json {
  title: Title,
  changes: List<Change> = [],
  costs: Map<Name, Cost> = Map(),
  endings: Endings? = none,
}

// A change that names no scope is for the whole catalog, so a null is refused as a likely slip.
data Change {
  category: Name? = none,
  family: Name? = none,
  sku: Name? = none,
  percent: Percent? = none,
  margin: Margin? = none,
  price: Price? = none,
}

Change is Json { null_is_none = false }

fn Change.scope(self) -> Scope {
  match (@category, @family, @sku) {
    (none, none, none) => :catalog
    (some(name), none, none) => :category(name)
    (none, some(id), none) => :family(id)
    (none, none, some(sku)) => :sku(sku)
    else => fail error.bad_request("Give each change at most one of category, family and sku.")
  }
}

fn Change.target(self) -> Target {
  error.check(@price is none or @sku is not none, "A change that has a price needs a sku.")
  match (@percent, @margin, @price) {
    (some(percent), none, none) => :percent(percent)
    (none, some(margin), none) => :margin(margin)
    (none, none, some(price)) => :price(price)
    else => fail error.bad_request("Give each change just one of percent, margin and price.")
  }
}

fn targets_of(sent: [Change]) -> Map<Scope, Target> {
  targets = Map.of_pairs(sent.map(change => (change.scope(), change.target())))
  error.check(targets.size == sent.size, "Two changes have the same scope.")
  targets
}

fn NewRepricing.to_changes(self) -> Changes {
  targets = targets_of(@changes)
  error.check(targets.size + @costs.size > 0, "Give at least one change or cost.")
  Changes { targets, costs: @costs, endings: @endings }
}

// The prices are worked out before the change begins, so that other writers don't wait. If a family
// is edited meanwhile, its proposal is just stale from the start. Its costs still wait, so they're
// checked in the change.
fn submit(caller: Merchandiser, request: Request, new: NewRepricing) -> Response {
  changes = new.to_changes()
  draft = database.read(request, state => changes.draft(state)) catch Unusable(why) {
    // This may be a retry of one that was saved, and only a write knows its first reply.
    return database.write(request, caller, (_, _) => unusable(why))
  }

  database.write(request, caller, (state, tx) => {
    lacking = draft.bundles_without_cost(state)
    if not lacking.is_empty() { return costs_needed(lacking) }

    id = tx.new_id()
    repricing = Repricing {
      title: new.title,
      submitted: Signature.of(tx),
      policy: draft.policy,
      item_count: draft.item_count,
    }

    state.repricings.insert(id, repricing)
    draft.add_to(edit state.proposals, id)
    http.json_of(201, views.summary(state, id, repricing))
  })
}

data NewVersion is Json { changes: List<Change> = [] }

fn NewVersion.to_targets(self) -> NewTargets {
  var new = NewTargets {}
  for scope, target in targets_of(@changes) {
    match scope {
      :sku(sku) => new.by_sku[sku] = target
      :catalog => new.for_all = target
      :family(_) | :category(_) => fail error.bad_request("Give each change a sku, or no scope.")
    }
  }

  new
}

// One family is quick to work out, so that's done in the change, where nothing can overtake it.
fn rework_proposal(
  caller: Merchandiser,
  request: Request,
  id: Str,
  family: Name,
  sent: NewVersion,
) -> Response {
  new = sent.to_targets()
  database.write(request, caller, (state, tx) => or_refusal(() => {
    rework.rework(edit state, id, family, new, Signature.of(tx))
    saved_proposal(state, id, family)
  }))
}

// The reply to a write that has just changed this proposal.
pub fn saved_proposal(state: State, id: Str, family: Name) -> Response {
  stored = state.proposals.get((id, family)) else panic("it has just been saved")
  http.json_of(200, views.proposal(state, family, stored))
}

fn suggest(_: Merchandiser, request: Request, id: Str, family: Name) -> Response {
  database.read(request, state => or_refusal(() => {
    found = rework.suggest(state, id, family) else return no_repair()
    http.json_of(200, views.suggested(found))
  }))
}

data RepricingPage is Json { repricings: List<RepricingView>, next: Text? }

fn list(_: Merchandiser, request: Request, paging: Paging) -> RepricingPage {
  database.read(request, state => {
    page = state.repricings.all()
      .reversed()
      .page(paging.from, paging.limit, (id, row) => views.brief(id, row))
    RepricingPage { repricings: page.items, next: page.next }
  })
}

fn show(_: Merchandiser, request: Request, id: Str) -> RepricingView {
  database.read(request, state => views.summary(state, id, error.found(state.repricings.get(id))))
}

data Filter is http.Query { status: Status? }
data ProposalPage is Json { families: List<ProposalView>, next: Text? }

fn list_proposals(
  _: Merchandiser,
  request: Request,
  id: Str,
  filter: Filter,
  paging: Paging,
) -> ProposalPage {
  database.read(request, state => {
    if not state.repricings.has(id) { fail error.not_found() }
    page = state.proposals.all()
      .under(id)
      .page(paging.from, paging.limit, ((_, family), stored) => {
        if filter.status is some(wanted) and state.status(family, stored) != wanted { return none }
        views.proposal(state, family, stored)
      })

    ProposalPage { families: page.items, next: page.next }
  })
}

fn show_proposal(_: Merchandiser, request: Request, id: Str, family: Name) -> ProposalView {
  database.read(request, state => {
    views.proposal(state, family, error.found(state.proposals.get((id, family))))
  })
}
