// The reasons that are given for families that aren't searched: large ones, those whose items move
// together, and those with different endings.
import random
import ../family { Family, Items }
import ../money { Price }
import ../policy { Policy }
import ../pricing { Nudge, Obstacle }
import ../samples { pack }
import ../target { Target }
import ./checks { expect_good_causes, expect_true_obstacle, Trail }
import ./generators { large_trial, Trial, trial_with_ties }
import ./slow_model { Setting }

// The first item gets an exact price. The others may keep their own endings, or have 99.
fn with_own_endings(items: Items, exact: Price) -> Trial {
  Trial {
    family: Family(items) catch _ { panic("they're in order") },
    targets: List.filled_by(items.size, at => if at == 0 { Target.price(exact) } else { :same }),
    costs: items.map(item => item.cost),
    policy: Policy { endings: List.filled_by(100, at => at), max_nudge: 10 },
    endings: [99],
  }
}

// `propose` panics if its own answer breaks a rule, so this also tests that it never does.
test "a family that's too large to search gives true reasons too" {
  set_time_limit(120s)
  var rng = random.new(3), blocked = 0, nudged = 0
  for _ in 0..1_000 {
    trial = large_trial(edit rng)
    setting = Setting.of(trial)
    lines = trial.propose() catch obstacle {
      expect_true_obstacle(obstacle, setting)
      if obstacle.fault.rule is not :margin_floor { blocked += 1 }
      continue
    }

    _ = expect_good_causes(setting, lines)
    if lines.count(line => line.nudge is not none) >= 5 { nudged += 1 }
  }

  expect blocked >= 100 and nudged >= 100
}

test "every nudge leads back to a rule that was broken, even among items that move together" {
  set_time_limit(180s)
  var rng = random.new(8), counts = Map.of(Trail.all, trail => (trail, 0))
  for _ in 0..30_000 {
    trial = trial_with_ties(edit rng)
    lines = trial.propose() catch Obstacle(_) { continue }
    for trail in expect_good_causes(Setting.of(trial), lines) { counts.increment(trail) }
  }

  expect counts[:direct] >= 1_000 and counts[:indirect] >= 1_000 and counts[:shared] >= 20
}

test "a nudge names a size that isn't the next one, if nothing else leads back" {
  trial = with_own_endings([pack("s", 450, 2077), pack("m", 460, 2119), pack("l", 470, 2165)], 1977)
  lines = trial.propose()
  expect lines.map(line => Int(line.price)) == [1977, 1999, 1999]
  expect lines[2].nudge == Nudge { rule: :unit_price, related: [0] }
  expect expect_good_causes(Setting.of(trial), lines) == [:indirect, :direct]
}

// The grade would let the jar cost 19.29, but the pound has no price that fits beside that.
test "items with different endings may push each other past their cause, and name each other" {
  items: Items = [
    pack("fine", 450, 2099, grade: 1),
    pack("jar", 450, 2029),
    pack("pound", 452, 2038),
  ]
  trial = with_own_endings(items, 1999)
  lines = trial.propose()
  expect lines.map(line => Int(line.price)) == [1999, 1899, 1899]
  expect expect_good_causes(Setting.of(trial), lines) == [:lost, :lost]
}
