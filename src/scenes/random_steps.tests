// Long runs of random requests, each compared with helpers/shop_model.tests.
import random
import server/scenarios { kill, start }
import ../proposal { Status }
import ./helpers/server { hire, with_server }
import ./helpers/shop_model { shelf_ids, ShopModel }

with scenarios

test "whatever a manager does, the catalog has just what was entered, accepted or put back" {
  set_time_limit(120s)
  with_server(() => {
    mia = hire("mia", "manager")
    var model = ShopModel {}, rng = random.new(1), statuses = Set<Text>()
    for step in 0..600 {
      model.step = step
      id = shelf_ids[rng.below(3)]
      recent = Size.of(model.offers.size - 1 - rng.below(6))
      match (rng.below(20), recent) {
        (0..=2, _) => model.enter(mia, id, "aisle {rng.below(3)}", 799 + 50 * rng.below(5))
        (3, _) => model.delete_family(mia, id)
        (4, _) => {
          kill()
          start([])
        }
        (5, some(at)) => model.delete_repricing(mia, at)
        (6..=7, some(at)) => statuses.add(model.decide(mia, at, "reject"))
        (8..=14, some(at)) => statuses.add(model.decide(mia, at, "accept"))
        (15..=16, some(at)) => _ = model.undo(mia, at)
        else =>
          model.submit(mia, id, 10 * rng.below(4) - 10, Map.of_pairs([(0, 100 * rng.below(10))]))
      }

      model.expect_same_as(mia)
    }

    for status in Status.all { expect statuses.has(status.name) }
  })
}

test "however costs and sales are mixed, a sale is held up just if a waiting cost forbids it" {
  set_time_limit(120s)
  with_server(() => {
    mia = hire("mia", "manager")
    var model = ShopModel {}, rng = random.new(2), outcomes = Map<Text, Int>()
    for step in 0..1_500 {
      model.step = step
      id = shelf_ids[rng.below(2)]
      recent = Size.of(model.offers.size - 1 - rng.below(4))
      match (rng.below(40), recent, model.shelves.get(id)) {
        (0, _, _) | (_, _, none) => model.enter(mia, id, "aisle", 999)
        (1, _, _) => model.delete_family(mia, id)
        (2..=5, some(_), _) => model.delete_repricing(mia, rng.below(model.offers.size))
        (6..=7, some(at), _) => _ = model.decide(mia, at, "reject")
        (8..=24, some(at), _) => outcomes.increment(model.decide(mia, at, "accept"))
        (_, _, some(shelf)) => {
          // A cost is the committed one again, or is near the most that its price could bear.
          var costs = Map<Size, Int>()
          for at, (price, cost) in shelf.amounts {
            match rng.below(8) {
              0 => costs[at] = cost
              1..=2 => costs[at] = price * (50 + rng.below(50)) / 100
              else => {}
            }
          }

          model.submit(mia, id, 5 * rng.below(7) - 20, costs)
        }
      }

      model.expect_same_as(mia)
    }

    expect outcomes["held up"] >= 30 and outcomes["pending"] >= 30
  })
}

test "however entries and rejections are mixed in, neither lifts a hold unless it should" {
  set_time_limit(120s)
  with_server(() => {
    mia = hire("mia", "manager")
    var model = ShopModel {}, rng = random.new(5)
    for step in 0..1_500 {
      model.step = step
      recent = Size.of(model.offers.size - 1 - rng.below(3))
      match (rng.below(40), recent, model.shelves.get("tea")) {
        (0..=5, _, _) | (_, _, none) =>
          model.enter(mia, "tea", "aisle {rng.below(2)}", 999, 200 + rng.below(4) / 3)
        (6, _, _) => model.delete_family(mia, "tea")
        (7, some(at), _) => model.delete_repricing(mia, at)
        (8..=9, some(at), _) => _ = model.rework(mia, at, Map())
        (10..=11, some(at), _) => _ = model.undo(mia, at)
        (12..=26, _, some(shelf)) => {
          at = rng.below(2)
          cost = shelf.amounts[at].0 * (60 + 5 * rng.below(6)) / 100
          model.submit(mia, "tea", 0, Map.of_pairs([(at, cost)]))
          if rng.below(3) > 0 { _ = model.decide(mia, model.offers.size - 1, "reject") }
        }
        (27, some(at), _) => _ = model.decide(mia, at, "accept")
        else => {
          model.submit(mia, "tea", -5 - 5 * rng.below(3), Map())
          _ = model.decide(mia, model.offers.size - 1, "accept")
        }
      }

      model.expect_same_as(mia)
    }

    for kind in ["past an entry", "rejected", "past a rejected one"] {
      expect model.holds[kind] >= 30
    }
  })
}

test "however reworks are mixed in, each is as a new repricing would be, and no cost comes back" {
  set_time_limit(120s)
  with_server(() => {
    mia = hire("mia", "manager")
    var model = ShopModel {}, rng = random.new(3), outcomes = Map<Text, Int>()
    for step in 0..1_500 {
      model.step = step
      id = shelf_ids[rng.below(2)]
      recent = Size.of(model.offers.size - 1 - rng.below(8))
      match (rng.below(40), recent, model.shelves.get(id)) {
        (0, _, _) | (_, _, none) => model.enter(mia, id, "aisle", 999)
        (1, _, _) => model.delete_family(mia, id)
        (2, some(at), _) => model.delete_repricing(mia, at)
        (3, some(at), _) => _ = model.decide(mia, at, "reject")
        (4..=16, some(at), _) => {
          prefix = if model.offers[at].reworks > 0 { "reworked and " } else { "" }
          outcomes.increment(prefix + model.decide(mia, at, "accept"))
        }
        (17..=31, some(at), _) => {
          var targets = Map<Size, Text>()
          for item in 0..2 {
            match rng.below(4) {
              0 => targets[item] = "\"percent\":{5 * rng.below(7) - 20}"
              1 => targets[item] = "\"price\":{799 + 500 * item + 50 * rng.below(8)}"
              else => {}
            }
          }

          outcomes.increment(model.rework(mia, at, targets))
        }
        (_, _, some(shelf)) => {
          at = rng.below(2)
          cost = shelf.amounts[at].0 * (40 + rng.below(50)) / 100
          model.submit(mia, id, 5 * rng.below(5) - 10, Map.of_pairs([(at, cost)]))
        }
      }

      model.expect_same_as(mia)
    }

    for outcome in ["decided", "deleted", "kept a cost past a change", "reworked and held up"] {
      expect outcomes[outcome] >= 3
    }

    expect outcomes["reworked and pending"] >= 30
  })
}

test "however undos are mixed in, each puts back its own prices, unless a rule forbids that" {
  set_time_limit(240s)
  with_server(() => {
    mia = hire("mia", "manager")
    var model = ShopModel {}, rng = random.new(4), outcomes = Map<Text, Int>()
    for step in 0..2_500 {
      model.step = step
      recent = Size.of(model.offers.size - 1 - rng.below(5))
      match (rng.below(40), recent, model.shelves.get("tea")) {
        (0..=1, _, _) | (_, _, none) => model.enter(mia, "tea", "aisle", 999)
        (2, _, _) => model.delete_family(mia, "tea")
        (3, some(at), _) => model.delete_repricing(mia, at)
        (4..=5, some(at), _) => _ = model.rework(mia, at, Map())
        (6..=25, some(at), _) => outcomes.increment(model.undo(mia, at))
        (26, _, some(shelf)) => for percent in [0, 5, -5] {
          // Just a cost changes, and then the prices go up and, usually, back.
          model.submit(mia, "tea", percent, Map.of_pairs([(1, shelf.amounts[1].1 + 1)]))
          _ = model.decide(mia, model.offers.size - 1, "accept")
        }
        (_, _, some(shelf)) => {
          var costs = Map<Size, Int>()
          if rng.below(3) == 0 { costs[0] = shelf.amounts[0].0 * (60 + rng.below(30)) / 100 }
          model.submit(mia, "tea", 5 * rng.below(4) - 5, costs)
          if rng.below(4) > 0 { _ = model.decide(mia, model.offers.size - 1, "accept") }
        }
      }

      model.expect_same_as(mia)
    }

    for refusal in ["newer prices", "the same amounts, but newer", "below a floor", "held up"] {
      expect outcomes[refusal] >= 3
    }

    expect outcomes["moved none, but newer"] >= 3
    expect outcomes["undone"] >= 30 and outcomes["undone past a change"] >= 10
  })
}
