// Rounding an amount to a price that has a permitted ending.
import ./money { Cents }
import ./policy { Ending }

// The endings that one price may be given.
pub type Permitted = List<Ending> where it.size >= 1

pub spec fn ends_well(amount: Int, endings: [Ending]) -> Bool { endings.has(amount.floor_mod(100)) }

// The result is negative if `amount` is less than every ending.
pub fn down(amount: Cents, endings: Permitted) -> Int {
  claim amount - 100 < result <= amount and ends_well(result, endings)
  claim every skipped in result + 1..amount + 1 { not ends_well(skipped, endings) }

  amount - (endings.map(ending => (amount - ending).floor_mod(100)).min() else panic("no endings"))
}

pub fn up(amount: Cents, endings: Permitted) -> Int {
  claim amount <= result < amount + 100 and ends_well(result, endings)
  claim every skipped in amount..result { not ends_well(skipped, endings) }

  amount + (endings.map(ending => (ending - amount).floor_mod(100)).min() else panic("no endings"))
}

// `price` is nearer to `amount` than `other` is, or wins a tie by being no lower.
pub spec fn is_as_near(price: Int, other: Int, amount: Int) -> Bool {
  (price - amount).abs() < (other - amount).abs()
    or ((price - amount).abs() == (other - amount).abs() and price >= other)
}

// A tie goes up, and nothing is rounded to zero.
pub fn nearest(amount: Cents, endings: Permitted) -> Int {
  claim 1 <= result <= amount + 100 and ends_well(result, endings)
  claim every other: Int {
    if other >= 1 and ends_well(other, endings) { is_as_near(result, other, amount) }
  }

  (below, above) = (down(amount, endings), up(max(amount, 1), endings))
  if below >= 1 and amount - below < above - amount { below } else { above }
}

expect nearest(423, [49, 99]) == 399
expect nearest(424, [99, 49]) == 449
expect nearest(0, [49, 99]) == 49
expect nearest(10, [0]) == 100
expect down(48, [49, 99]) == -1
expect up(449, [49, 99]) == 449
