// What a merchandiser asks of a price, and how that's rounded.
import ./family { Item }
import ./money { Cents, Margin, Price, whole }
import ./policy { Ending, Endings, Policy }
import ./rounding { Permitted }

pub type Percent = Decimal(2) where -100 < it <= 10_000

// An item that no change covers has the target `same`. A `price` is exact, and nothing moves it.
pub type Target = percent(Percent) | margin(Margin) | same | price(Price)

// `asked` is the target to the cent, and `rounded` has a permitted ending.
pub data Aim { asked: Cents, rounded: Cents }

// The endings that an item may be given: the repricing's, and its own if no change covers it. An
// exact price may have any of the shop's.
pub fn Target.endings_for(self, old_price: Price, endings: Endings, shop: Policy) -> Permitted {
  claim every ending: Ending {
    result.has(ending)
      == if self is :price(_) {
        shop.endings.has(ending)
      } else {
        endings.has(ending) or (self is :same and ending == old_price % 100)
      }
  }

  if self is :price(_) { return shop.endings }
  var permitted: Permitted = copy endings
  if self is :same { permitted.push(old_price % 100) }
  permitted
}

// The ending of an exact price, if the shop doesn't permit it.
pub fn Target.forbidden_ending(self, shop: Policy) -> Ending? {
  claim (result is not none) == (self is :price(price) and not shop.endings.has(price % 100))

  :price(price) = self else return none
  if shop.endings.has(price % 100) { none } else { price % 100 }
}

// Returns none for a cut that has no permitted price to go to.
pub fn Target.aim(self, item: Item, endings: Endings) -> Aim? {
  claim (result is none)
    == (self is :percent(percent)
      and percent < 0
      and every price in 1..item.price + 1 { not rounding.ends_well(price, endings) })
  claim if result is some(aim) {
    aim.rounded >= 1 and (self is :same | :price(_) or rounding.ends_well(aim.rounded, endings))
  }

  claim if self is :price(price) { result == Aim { asked: price, rounded: price } }
  claim if self is :same { result == Aim { asked: item.price, rounded: item.price } }
  claim if self is :percent(percent) and result is some(Aim { asked, rounded }) {
    -5_000 < asked * 10_000 - item.price * (10_000 + percent.units) <= 5_000 and every other: Int {
      if other >= 1
          and rounding.ends_well(other, endings)
          and goes_its_way(percent, item.price, other) {
        rounding.is_as_near(rounded, other, asked)
      }
    }
  }

  // Rounding never takes a target margin away.
  claim if self is :margin(margin) and result is some(aim) {
    (aim.rounded - item.cost) * 10_000 >= margin.units * aim.rounded
  }

  // Nor does it turn a rise into a cut, or a cut into a rise.
  claim if self is :percent(percent) and result is some(aim) {
    goes_its_way(percent, item.price, aim.rounded)
  }

  claim if self == :percent(0) and rounding.ends_well(item.price, endings) {
    result?.rounded == item.price
  }

  match self {
    :percent(percent) => {
      asked = (item.price * (whole + percent.units) + whole / 2) / whole
      var rounded = rounding.nearest(asked, endings)
      if percent > 0 { rounded = max(rounded, rounding.up(item.price, endings)) }
      if percent < 0 { rounded = min(rounded, rounding.down(item.price, endings)) }
      if rounded < 1 { return none }
      Aim { asked, rounded }
    }
    :margin(margin) => {
      asked = money.lowest_price_with_margin(item.cost, margin)
      Aim { asked, rounded: rounding.up(max(asked, 1), endings) }
    }
    :same => Aim { asked: item.price, rounded: item.price }
    :price(price) => Aim { asked: price, rounded: price }
  }
}

// A rise doesn't end up lower than it began, and a cut doesn't end up higher.
pub spec fn goes_its_way(percent: Percent, from: Int, to: Int) -> Bool {
  (percent <= 0 or to >= from) and (percent >= 0 or to <= from)
}
