// Small families, each compared with a search of every combination of prices.
import random
import ../family { Rule }
import ../pricing { Obstacle }
import ../suggestion { smallest_nudge }
import ../target { Target }
import ./checks { compare_with_search, Verdict }
import ./generators {
  random_trial, Trial, trial_with_bundles, trial_with_exact_prices, trial_with_multipacks,
}
import ./slow_model { has_repair, order_rules }

test "a family is blocked only if nothing repairs it, no nudge is needless, and each reason is true" {
  set_time_limit(120s)
  var rng = random.new(1)
  verdicts = List.filled_by(20_000, _ => compare_with_search(random_trial(edit rng)))
  expect verdicts.count(each => each.has(:blocked(:margin_floor))) >= 200
  expect verdicts.count(each => each.has(:only_rounded)) >= 200
  expect verdicts.count(each => each.any(verdict => verdict is :raised(_))) >= 200
  expect verdicts.count(each => each.all(verdict => verdict is :lowered(_))) >= 200
  for rule in order_rules {
    expect verdicts.count(each => each.has(:blocked(rule))) >= 5
    expect verdicts.count(each => each.has(:lowered(rule))) >= 5
    expect verdicts.count(each => each.has(:raised(rule))) >= 5
  }
}

test "the same holds with several bundles, which have any number of parts and several of each" {
  set_time_limit(180s)
  var rng = random.new(2)
  verdicts = List.filled_by(20_000, _ => compare_with_search(trial_with_bundles(edit rng)))
  for rule in [Rule.bundle_saving, :bundle_part] {
    expect verdicts.count(each => each.has(:blocked(rule))) >= 200
    expect verdicts.count(each => each.has(:lowered(rule))) >= 200
    expect verdicts.count(each => each.has(:raised(rule))) >= 200
  }
}

test "and on ladders of multipacks" {
  set_time_limit(120s)
  var rng = random.new(5)
  verdicts = List.filled_by(10_000, _ => compare_with_search(trial_with_multipacks(edit rng)))
  for rule in [Rule.unit_price, :pack_price] {
    expect verdicts.count(each => each.has(:blocked(rule))) >= 20
    expect verdicts.count(each => each.has(:lowered(rule))) >= 20
    expect verdicts.count(each => each.has(:raised(rule))) >= 20
  }
}

test "and when a repricing rounds to one of the shop's endings, and covers just some of the items" {
  set_time_limit(120s)
  var rng = random.new(4), verdicts = List<List<Verdict>>()
  for _ in 0..15_000 {
    var trial = random_trial(edit rng)
    trial.endings = [trial.policy.endings[rng.below(trial.policy.endings.size)]]
    for edit target in trial.targets {
      if rng.below(2) == 0 { target = :same }
    }

    verdicts.push(compare_with_search(trial))
  }

  expect verdicts.count(each => each.has(:only_rounded)) >= 200
  expect verdicts.count(each => each.any(verdict => verdict is :blocked(_))) >= 200
  expect verdicts.count(each => each.any(verdict => verdict is :lowered(_))) >= 200
  expect verdicts.count(each => each.any(verdict => verdict is :raised(_))) >= 50
}

test "and when some of the items have exact prices" {
  set_time_limit(120s)
  var rng = random.new(6)
  verdicts = List.filled_by(20_000, _ => compare_with_search(trial_with_exact_prices(edit rng)))
  expect verdicts.count(each => each.has(:blocked(:margin_floor))) >= 200
  expect verdicts.count(each => each.has(:only_rounded)) >= 200
  for rule in order_rules {
    expect verdicts.count(each => each.has(:blocked(rule))) >= 5
    expect verdicts.count(each => each.has(:lowered(rule))) >= 5
    expect verdicts.count(each => each.has(:raised(rule))) >= 5
  }
}

test "a suggestion has the smallest nudge that leaves a repair, and prices that work as exact ones" {
  set_time_limit(120s)
  var rng = random.new(7), larger = 0, hopeless = 0
  for _ in 0..4_000 {
    trial = if rng.below(2) == 0 {
      random_trial(edit rng)
    } else {
      trial_with_exact_prices(edit rng)
    }

    some(found) = smallest_nudge(trial.family, trial.wishes(), trial.policy, trial.endings) else {
      expect trial.with_nudge(100).propose() fails Obstacle { .. }
      hopeless += 1
      continue
    }

    expect found.lines == trial.with_nudge(found.max_nudge).propose()
    if found.max_nudge != trial.policy.max_nudge {
      expect found.max_nudge > trial.policy.max_nudge
      expect not has_repair(trial.with_nudge(found.max_nudge - 0.01))
      larger += 1
    }

    exact = Trial { ..trial, targets: found.lines.map(line => Target.price(line.price)) }
    expect exact.propose().map(line => line.price) == found.lines.map(line => line.price)
  }

  expect larger >= 200 and hopeless >= 200
}
