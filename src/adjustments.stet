// Tells a manager how a price got from its old value to its proposed one.
import ./family { Rule }
import ./pricing { Line }

// A price moves because the merchandiser asked it to, or to keep a rule.
pub type Cause = request | rule(Rule)

// `related` has the positions of the items that the price was compared with.
pub data Adjustment { cause: Cause, from: Int, to: Int, related: List<Size> = [] }

pub fn Cause.name(self) -> Str {
  claim if self is :rule(rule) { result == rule.name } else { result == "request" }

  match self {
    :request => "request"
    :rule(rule) => rule.name
  }
}

pub fn Cause.sentence(self) -> Str {
  match self {
    :request => "The merchandiser asked for this."
    :rule(rule) => rule.sentence
  }
}

pub fn adjustments_of(line: Line) -> List<Adjustment> {
  // Each one moves the price, and starts where the one before ended.
  claim every step in result { step.from != step.to }
  claim every at in 1..result.size { result[at].from == result[at - 1].to }
  claim if result.is_empty() {
    line.price == line.old_price
  } else {
    result[0].from == line.old_price and result[result.size - 1].to == line.price
  }

  claim every step in result { is_stage_of(step, line) }
  claim result.size == move_count(line)

  var steps = List<Adjustment>()
  add(edit steps, Adjustment { cause: :request, from: line.old_price, to: line.asked })
  add(edit steps, Adjustment { cause: :rule(:ending), from: line.asked, to: line.rounded })
  add(edit steps, Adjustment { cause: :rule(:margin_floor), from: line.rounded, to: line.lifted })
  if line.nudge is some(nudge) {
    add(edit steps, Adjustment {
      cause: :rule(nudge.rule),
      from: line.lifted,
      to: line.price,
      related: nudge.related,
    })
  }

  steps
}

// The step is one whole stage of the line's way, under that stage's cause.
pub spec fn is_stage_of(step: Adjustment, line: Line) -> Bool {
  is_unrelated = step.related.is_empty()
  match step.cause {
    :request => step.from == line.old_price and step.to == line.asked and is_unrelated
    :rule(rule) => (rule is :ending
        and step.from == line.asked
        and step.to == line.rounded
        and is_unrelated)
      or (rule is :margin_floor
        and step.from == line.rounded
        and step.to == line.lifted
        and is_unrelated)
      or (line.nudge is some(nudge)
        and rule == nudge.rule
        and step.from == line.lifted
        and step.to == line.price
        and step.related == nudge.related)
  }
}

// How many stages moved the price. Those that cancel each other out count too.
pub spec fn move_count(line: Line) -> Int {
  moved(line.old_price, line.asked)
    + moved(line.asked, line.rounded)
    + moved(line.rounded, line.lifted)
    + moved(line.lifted, line.price)
}

spec fn moved(from: Int, to: Int) -> Int {
  if from == to { 0 } else { 1 }
}

fn add(edit steps: List<Adjustment>, take step: Adjustment) {
  if step.from != step.to { steps.push(step) }
}
