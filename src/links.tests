import ./family { Family, Items }
import ./samples { SmallFamily }

test "the links hold exactly when a family is in order" (small: SmallFamily) {
  items = small.items()
  is_in_order = {
    _ = Family(items)
    true
  } catch _ {
    false
  }

  prices: List<Price> = items.map(item => item.price)
  expect links_of(items, each(false, true)).all(link => link.holds(prices)) == is_in_order
}
