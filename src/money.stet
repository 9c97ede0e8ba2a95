// Amounts, which are all in whole cents, and margins.

// Ten million in the shop's currency. A price times a pack's size then fits in an Int.
pub const max_price = 1_000_000_000

pub type Price = Int where 1 <= it <= max_price
pub type Cost = Int where 0 <= it <= max_price

// An amount that's being worked out, and that may turn out too small or too large for a price.
pub type Cents = Int where 0 <= it <= 1_000_000 * max_price

// What's left of a price after the cost, as a percentage of the price.
pub type Margin = Decimal(2) where 0 <= it < 100

// 100%, in the `units` of a percentage that has two decimal places.
pub const whole = 10_000

pub fn lowest_price_with_margin(cost: Cost, margin: Margin) -> Cents {
  claim (result - cost) * 10_000 >= margin.units * result
  claim (result - 1 - cost) * 10_000 < margin.units * (result - 1)
  claim result <= 10_000 * max_price

  (cost * whole).ceil_div(whole - margin.units)
}

expect lowest_price_with_margin(600, 40) == 1000
expect lowest_price_with_margin(601, 40) == 1002
expect lowest_price_with_margin(0, 99.99) == 0
