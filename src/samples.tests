// Items for the other tests. They cost the shop nothing, unless a test says otherwise.
import ./family { Count, Item, Items, Name, Pack, Quantity }
import ./money { Cost, Margin, Price }

pub fn pack(
  sku: Name,
  size: Quantity,
  price: Price,
  grade: Int = 0,
  product: Name? = none,
) -> Item {
  Item { sku, price, cost: 0, min_margin: 0, kind: :pack(Pack { size, grade, product }) }
}

pub fn bundle(sku: Name, parts: [(Name, Count)], price: Price) -> Item {
  Item { sku, price, cost: 0, min_margin: 0, kind: :bundle(Map.of_pairs(parts)) }
}

pub fn costing(item: Item, cost: Cost, min_margin: Margin = 0) -> Item {
  Item { ..item, cost, min_margin }
}

// A generated family, with so few sizes, grades and prices that they often meet. It's well formed,
// but its prices may be out of order.
pub data SmallFamily { first: SmallPack, others: Few<SmallPack>, bundle: SmallBundle? }

pub type Few<T> = List<T> where it.size <= 3
pub type OneToFour = Int where 1 <= it <= 4
pub type SmallPrice = Int where 1 <= it <= 600

pub data SmallPack { size: OneToFour, is_fine: Bool, is_pot: Bool, price: SmallPrice }
pub data SmallBundle { of_first: OneToFour, of_last: OneToFour, price: SmallPrice }

pub fn SmallFamily.items(self) -> Items {
  var items = List<Item>()
  for at, small in [@first] + @others {
    product: Name? = if small.is_pot { "pot" } else { none }
    items.push(pack("{at}", small.size, small.price, if small.is_fine { 1 } else { 0 }, product))
  }

  if @bundle is some(small) {
    items.push(
      bundle("set", [("0", small.of_first), ("{@others.size}", small.of_last)], small.price)
    )
  }

  items
}
