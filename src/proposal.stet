// A repricing, and what it proposes for each family.
import json { Json }
import server/saved_state { Tx }
import ./family { Name }
import ./history { Stamp, unrecorded }
import ./money { Cost }
import ./policy { Policy }
import ./pricing { Line, Obstacle }
import ./target { Target }

// Who did something, and when. It has their name, which outlasts their account.
pub data Signature is Json { by: Text, at: Moment }

pub fn Signature.of(tx: Tx) -> Signature {
  member = tx.members.get(tx.user_id) else panic("the store refuses a removed member's write")
  Signature { by: member.name, at: tx.now }
}

pub type Title = Text where 1 <= it.size <= 500

// `policy` is the one that its prices were first worked out under.
pub data Repricing { title: Title, submitted: Signature, policy: Policy, item_count: Int }

// A priced plan has a line for each of the family's items, in their order.
pub type Plan = priced(List<Line>) | blocked(Obstacle)

// `revision` is the family's revision that the plan was made from. `costs` has those that the
// repricing sent for the family, by SKU, even if the plan is blocked. A rework drops the ones that
// have stopped waiting.
pub data Proposal {
  revision: Text,
  plan: Plan,
  review: Review? = none,
  // With a Map, the store would take twice the memory for each row.
  costs: List<(Name, Cost)> = [],
  version: Int = 1,
  reworked: Signature? = none,
  blocked_targets: List<(Name, Target)>? = none,  // A priced plan has these in its lines.
}

// Each item's SKU and target. It's none if a release that didn't keep them blocked the proposal.
pub fn Proposal.targets(self) -> List<(Name, Target)>? {
  match @plan {
    :priced(lines) => lines.map(line => (line.sku, line.target))
    :blocked(_) => @blocked_targets
  }
}

pub fn Proposal.is_rejected(self) -> Bool { @review?.is_accepted == false }

pub data Review {
  is_accepted: Bool,
  signed: Signature,
  // The family's `priced_by` before it was accepted, for an undo.
  priced_before: Stamp = unrecorded,
  undone: Signature? = none,
}

pub type Status = pending | accepted | rejected | blocked | unchanged | stale | undone
pub Status is Json

// `current` is the family's revision now, or none if it has been deleted.
pub fn Proposal.status(self, current: Text?) -> Status {
  claim (result is :accepted) == (@review?.is_accepted == true and @review?.undone is none)
  claim (result is :undone) == (@review?.is_accepted == true and @review?.undone is not none)
  claim (result is :rejected) == (@review?.is_accepted == false)
  claim (result is :pending) == @is_open(current)

  if @review is some(review) {
    if not review.is_accepted { return :rejected }
    return if review.undone is none { :accepted } else { :undone }
  }

  match @plan {
    :blocked(_) => :blocked
    :priced(lines)
      if lines.all(line => line.price == line.old_price and line.cost == line.old_cost) =>
        :unchanged
    :priced(_) => if current == @revision { :pending } else { :stale }
  }
}

// It's undecided and unblocked, would change a price or a cost, and was made from the family's
// `current` revision.
pub spec fn Proposal.is_open(self, current: Text?) -> Bool {
  @review is none
    and current == @revision
    and @plan is :priced(lines)
    and any line in lines { line.price != line.old_price or line.cost != line.old_cost }
}
