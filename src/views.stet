// Repricings and their proposals, as clients see them.
import json { Json }
import ./adjustments { adjustments_of }
import ./family { Name, Rule }
import ./money { Margin }
import ./policy { Policy }
import ./pricing { Line, Obstacle }
import ./proposal { Proposal, Repricing, Signature, Status }
import ./state { State }
import ./target { Percent }

// `families` counts the proposals that have each status. A list of repricings leaves it out.
pub data RepricingView is Json {
  id: Text,
  title: Text,
  submitted: Signature,
  policy: Policy,
  families: Map<Text, Int>? = none,
}

pub fn brief(id: Str, repricing: Repricing) -> RepricingView {
  RepricingView {
    id,
    title: repricing.title,
    submitted: repricing.submitted,
    policy: repricing.policy,
  }
}

pub fn summary(state: State, id: Str, repricing: Repricing) -> RepricingView {
  var families = Map.of(Status.all, status => (Text(status.name), 0))
  for row in state.proposals.all().under(id) {
    families.increment(state.status(row.key().1, row.value()).name)
  }

  RepricingView { ..brief(id, repricing), families }
}

pub data ProposalView is Json {
  family: Name,
  status: Status,
  reviewed: Signature?,
  items: List<LineView>? = none,
  blocked_by: ObstacleView? = none,
}

pub fn proposal(state: State, family: Name, stored: Proposal) -> ProposalView {
  view = ProposalView {
    family,
    status: state.status(family, stored),
    reviewed: stored.review?.signed,
  }

  match stored.plan {
    :priced(lines) => ProposalView { ..view, items: lines.map(line => line_view(line, lines)) }
    :blocked(obstacle) => ProposalView { ..view, blocked_by: obstacle_view(obstacle) }
  }
}

pub data LineView {
  sku: Name,
  percent: Percent?,
  margin: Margin?,
  old_cost: Int,
  new_cost: Int,
  old_price: Int,
  new_price: Int,
  adjustments: List<AdjustmentView>,
}

pub data AdjustmentView { cause: Text, from: Int, to: Int, related: List<Name>, message: Text }

fn line_view(line: Line, family: [Line]) -> LineView {
  claim result.sku == line.sku
    and result.old_price == line.old_price
    and result.new_price == line.price

  LineView {
    sku: line.sku,
    percent: if line.target is :percent(percent) { percent } else { none },
    margin: if line.target is :margin(margin) { margin } else { none },
    old_cost: line.old_cost,
    new_cost: line.cost,
    old_price: line.old_price,
    new_price: line.price,
    adjustments: adjustments_of(line).map(step => AdjustmentView {
      cause: step.cause.name(),
      from: step.from,
      to: step.to,
      related: step.related.map(at => family[at].sku),
      message: step.cause.sentence(),
    }),
  }
}

pub data ObstacleView {
  cause: Rule,
  sku: Name,
  related: List<Name>,
  needed: Int,
  limit: Int,
  message: Text,
}

fn obstacle_view(obstacle: Obstacle) -> ObstacleView {
  Obstacle { fault, needed, limit } = obstacle
  ObstacleView {
    cause: fault.rule,
    sku: fault.sku,
    related: fault.related,
    needed,
    limit,
    message: fault.rule.sentence,
  }
}
