// Items for the other tests. They cost the shop nothing, unless a test says otherwise.
import ./family { Count, Item, Name, Pack, Quantity }
import ./money { Cost, Margin, Price }

pub fn pack(
  sku: Name,
  size: Quantity,
  price: Price,
  grade: Int = 0,
  product: Name? = none,
) -> Item {
  Item { sku, price, cost: 0, min_margin: 0, kind: :pack(Pack { size, grade, product }) }
}

pub fn bundle(sku: Name, parts: [(Name, Count)], price: Price) -> Item {
  Item { sku, price, cost: 0, min_margin: 0, kind: :bundle(Map.of_pairs(parts)) }
}

pub fn costing(item: Item, cost: Cost, min_margin: Margin = 0) -> Item {
  Item { ..item, cost, min_margin }
}
