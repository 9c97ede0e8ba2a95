// A way out for a blocked family: the smallest nudge that would repair it, and the prices that
// follow.
import ./family { Family }
import ./policy { Endings, MaxNudge, Policy }
import ./pricing { grants, Line, Obstacle, Wish }

pub data Suggestion { max_nudge: MaxNudge, lines: List<Line> }

// Takes what `pricing.propose` does, and tries the nudges from the shop's up. A repair that one of
// them allows is allowed by every larger one, so this can be a binary search. Returns none if no
// nudge would do.
pub fn smallest_nudge(
  family: Family,
  wishes: [Wish],
  shop: Policy,
  endings: Endings,
) -> Suggestion? {
  claim if result is some(found) { found.max_nudge >= shop.max_nudge }

  // No nudge from the shop's up leaves a repair, until the one that's found.
  claim every max_nudge: MaxNudge {
    every repriced: Family {
      if max_nudge >= shop.max_nudge
          and grants(repriced, family, wishes, Policy { ..shop, max_nudge }, endings) {
        result is some(found) and found.max_nudge <= max_nudge
      }
    }
  }

  var best = try with_nudge(100, family, wishes, shop, endings)
  var untried: Int = shop.max_nudge.units
  while untried < best.max_nudge.units {
    invariant shop.max_nudge.units <= untried <= best.max_nudge.units
    invariant every max_nudge: MaxNudge {
      every repriced: Family {
        if max_nudge >= shop.max_nudge
            and grants(repriced, family, wishes, Policy { ..shop, max_nudge }, endings) {
          untried <= max_nudge.units
        }
      }
    }

    middle = (untried + best.max_nudge.units) / 2
    match with_nudge(MaxNudge.units(middle), family, wishes, shop, endings) {
      some(found) => best = found
      none => untried = middle + 1
    }
  }

  best
}

fn with_nudge(
  max_nudge: MaxNudge,
  family: Family,
  wishes: [Wish],
  shop: Policy,
  endings: Endings,
) -> Suggestion? {
  claim if result is some(found) { found.max_nudge == max_nudge }
  claim every smaller: MaxNudge {
    every repriced: Family {
      if smaller <= max_nudge
          and grants(repriced, family, wishes, Policy { ..shop, max_nudge: smaller }, endings) {
        result is not none
      }
    }
  }

  lines = pricing.propose(family, wishes, Policy { ..shop, max_nudge }, endings) catch Obstacle(_) {
    return none
  }

  Suggestion { max_nudge, lines }
}
