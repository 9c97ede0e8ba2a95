// Repricings and their proposals, as clients see them.
import json { Json }
import ./adjustments { Adjustment, adjustments_of, is_stage_of, move_count }
import ./family { Name, Rule }
import ./money { Margin, Price }
import ./policy { MaxNudge, Policy }
import ./pricing { Line, Obstacle }
import ./proposal { Proposal, Repricing, Signature, Status }
import ./state { State }
import ./suggestion { Suggestion }
import ./target { Percent, Target }

// `families` counts the proposals that have each status. A list of repricings leaves it out.
pub data RepricingView is Json {
  id: Text,
  title: Text,
  submitted: Signature,
  policy: Policy,
  families: Map<Text, Int>? = none,
}

pub fn brief(id: Str, repricing: Repricing) -> RepricingView {
  RepricingView {
    id,
    title: repricing.title,
    submitted: repricing.submitted,
    policy: repricing.policy,
  }
}

pub fn summary(state: State, id: Str, repricing: Repricing) -> RepricingView {
  var families = Map.of(Status.all, status => (Text(status.name), 0))
  for row in state.proposals.all().under(id) {
    families.increment(state.status(row.key().1, row.value()).name)
  }

  RepricingView { ..brief(id, repricing), families }
}

pub data ProposalView is Json {
  family: Name,
  status: Status,
  version: Int,
  reworked: Signature?,
  reviewed: Signature?,
  undone: Signature?,
  items: List<LineView>? = none,
  blocked_by: ObstacleView? = none,
}

pub fn proposal(state: State, family: Name, stored: Proposal) -> ProposalView {
  claim result.family == family and result.reviewed == stored.review?.signed
  claim result.undone == stored.review?.undone
  claim result.version == stored.version and result.reworked == stored.reworked
  claim result.status == stored.status(state.catalog.row(family)?.revision)
  claim match stored.plan {
    :priced(lines) => result.blocked_by is none
      and result.items is some(items)
      and items.size == lines.size
      and every at, item in items { shows_line(item, lines[at], lines) }
    :blocked(obstacle) =>
      result.items is none and result.blocked_by is some(shown) and shows_obstacle(shown, obstacle)
  }

  view = ProposalView {
    family,
    status: state.status(family, stored),
    version: stored.version,
    reworked: stored.reworked,
    reviewed: stored.review?.signed,
    undone: stored.review?.undone,
  }

  match stored.plan {
    :priced(lines) => ProposalView { ..view, items: lines.map(line => line_view(line, lines)) }
    :blocked(obstacle) => ProposalView { ..view, blocked_by: obstacle_view(obstacle) }
  }
}

pub data LineView {
  sku: Name,
  percent: Percent?,
  margin: Margin?,
  price: Price?,
  old_cost: Int,
  new_cost: Int,
  old_price: Int,
  new_price: Int,
  adjustments: List<AdjustmentView>,
}

pub data AdjustmentView { cause: Text, from: Int, to: Int, related: List<Name>, message: Text }

// The view has all that accepting would commit, and accounts for every cent of the change.
spec fn shows_line(view: LineView, line: Line, family: [Line]) -> Bool {
  view.sku == line.sku
    and view.old_price == line.old_price
    and view.new_price == line.price
    and view.old_cost == line.old_cost
    and view.new_cost == line.cost
    and shows_target(view, line.target)
    and has_no_gaps(view)
    and view.adjustments.size == move_count(line)
    and every shown in view.adjustments {
      any step: Adjustment { is_stage_of(step, line) and shows_step(shown, step, family) }
    }
}

spec fn shows_target(view: LineView, target: Target) -> Bool {
  match (view.percent, view.margin, view.price) {
    (some(percent), none, none) => target == :percent(percent)
    (none, some(margin), none) => target == :margin(margin)
    (none, none, some(price)) => target == :price(price)
    (none, none, none) => target is :same
    else => false
  }
}

spec fn has_no_gaps(view: LineView) -> Bool {
  steps = view.adjustments
  if steps.is_empty() { return view.new_price == view.old_price }
  steps[0].from == view.old_price
    and steps[steps.size - 1].to == view.new_price
    and every at in 1..steps.size { steps[at].from == steps[at - 1].to }
}

spec fn shows_step(view: AdjustmentView, step: Adjustment, family: [Line]) -> Bool {
  view.from == step.from
    and view.to == step.to
    and view.from != view.to
    and view.cause == step.cause.name()
    and view.message == step.cause.sentence()
    and view.related.size == step.related.size
    and every at, item in step.related { family.get(item)?.sku == view.related[at] }
}

fn line_view(line: Line, family: [Line]) -> LineView {
  claim shows_line(result, line, family)

  LineView {
    sku: line.sku,
    percent: if line.target is :percent(percent) { percent } else { none },
    margin: if line.target is :margin(margin) { margin } else { none },
    price: if line.target is :price(price) { price } else { none },
    old_cost: line.old_cost,
    new_cost: line.cost,
    old_price: line.old_price,
    new_price: line.price,
    adjustments: adjustments_of(line).map(step => AdjustmentView {
      cause: step.cause.name(),
      from: step.from,
      to: step.to,
      related: step.related.map(at => family[at].sku),
      message: step.cause.sentence(),
    }),
  }
}

pub data ObstacleView {
  cause: Rule,
  sku: Name,
  related: List<Name>,
  needed: Int,
  limit: Int,
  message: Text,
}

spec fn shows_obstacle(view: ObstacleView, obstacle: Obstacle) -> Bool {
  view.cause == obstacle.fault.rule
    and view.sku == obstacle.fault.sku
    and view.related == obstacle.fault.related
    and view.needed == obstacle.needed
    and view.limit == obstacle.limit
}

fn obstacle_view(obstacle: Obstacle) -> ObstacleView {
  Obstacle { fault, needed, limit } = obstacle
  ObstacleView {
    cause: fault.rule,
    sku: fault.sku,
    related: fault.related,
    needed,
    limit,
    message: fault.rule.sentence,
  }
}

// A client can send `changes` back as a rework's.
pub data SuggestionView is Json { max_nudge: MaxNudge, changes: List<ExactPrice> }
pub data ExactPrice { sku: Name, price: Price }

pub fn suggested(found: Suggestion) -> SuggestionView {
  claim result.max_nudge == found.max_nudge and result.changes.size == found.lines.size
  claim every at, line in found.lines {
    result.changes[at].sku == line.sku and result.changes[at].price == line.price
  }

  changes = found.lines.map(line => ExactPrice { sku: line.sku, price: line.price })
  SuggestionView { max_nudge: found.max_nudge, changes }
}
