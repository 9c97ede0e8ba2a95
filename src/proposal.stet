// What a repricing proposes for one family, and what a manager made of it.
import json { Json }
import ./pricing { Line, Obstacle }

// A priced plan has a line for each of the family's items, in their order.
pub type Plan = priced(List<Line>) | blocked(Obstacle)

// `revision` is the family's revision that the plan was made from.
pub data Proposal { revision: Text, plan: Plan }

pub type Status = pending | blocked | unchanged | stale
pub Status is Json

// `current` is the family's revision now, or none if it has been deleted.
pub fn Proposal.status(self, current: Text?) -> Status {
  match @plan {
    :blocked(_) => :blocked
    :priced(lines) if lines.all(line => line.price == line.old_price) => :unchanged
    :priced(_) => if current == @revision { :pending } else { :stale }
  }
}
