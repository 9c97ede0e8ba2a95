// What a merchandiser asks of a price, and how that's rounded.
import ./family { Item }
import ./money { Cents, Margin, Price, whole }
import ./policy { Ending, Endings }
import ./rounding { Permitted }

pub type Percent = Decimal(2) where -100 < it <= 10_000

// An item that no change covers has the target `same`.
pub type Target = percent(Percent) | margin(Margin) | same

// `asked` is the target to the cent, and `rounded` has a permitted ending.
pub data Aim { asked: Cents, rounded: Cents }

// The endings that an item may be given: the repricing's, and its own if no change covers it.
pub fn Target.endings_for(self, old_price: Price, endings: Endings) -> Permitted {
  claim every ending: Ending {
    result.has(ending) == (endings.has(ending) or (self is :same and ending == old_price % 100))
  }

  var permitted: Permitted = copy endings
  if self is :same { permitted.push(old_price % 100) }
  permitted
}

pub fn Target.aim(self, item: Item, endings: Endings) -> Aim {
  claim result.rounded >= 1
    and rounding.ends_well(result.rounded, @endings_for(item.price, endings))
  claim if self is :same { result.asked == item.price and result.rounded == item.price }
  claim if self is :percent(percent) {
    -5_000 < result.asked * 10_000 - item.price * (10_000 + percent.units) <= 5_000
      and result.rounded == rounding.nearest(result.asked, endings)
  }

  // Rounding never takes a target margin away.
  claim if self is :margin(margin) {
    (result.rounded - item.cost) * 10_000 >= margin.units * result.rounded
  }

  // Nor does it turn a rise into a cut, or a cut into a rise.
  claim if self is :percent(percent) {
    (percent <= 0 or result.rounded >= item.price)
      and (percent >= 0 or result.rounded <= item.price)
  }

  claim if self == :percent(0) and rounding.ends_well(item.price, endings) {
    result.rounded == item.price
  }

  match self {
    :percent(percent) => {
      asked = (item.price * (whole + percent.units) + whole / 2) / whole
      Aim { asked, rounded: rounding.nearest(asked, endings) }
    }
    :margin(margin) => {
      asked = money.lowest_price_with_margin(item.cost, margin)
      Aim { asked, rounded: rounding.up(max(asked, 1), endings) }
    }
    :same => Aim { asked: item.price, rounded: item.price }
  }
}
