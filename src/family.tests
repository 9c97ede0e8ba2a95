import ./samples { bundle, costing, pack }

fn broken_rule(items: Items) -> Rule? {
  _ = Family(items) catch fault { return fault.rule }
  none
}

// A family as an earlier release could have saved it, with no check across grades or multipacks.
pub fn saved_earlier(take items: Items) -> Family { Family { items } }

test "a margin may be exactly at its floor" {
  expect broken_rule([costing(pack("a", 1, 1000), 600, 40)]) is none
  expect broken_rule([costing(pack("a", 1, 999), 600, 40)]) == :margin_floor
}

test "unit prices are compared exactly, in whichever order the packs are listed" {
  expect broken_rule([pack("small", 3, 100), pack("large", 6, 200)]) is none

  // Both come to 0.33 of a cent a unit, and differ only in the tenth decimal place.
  (small, large) = (pack("small", 3, 1), pack("large", 899_999_999, 300_000_000))
  fault = Fault { rule: :unit_price, sku: "large", related: ["small"] }
  expect Family([small, large]) fails fault
  expect Family([large, small]) fails fault
}

test "a larger pack doesn't cost less in all" {
  expect broken_rule([pack("small", 1, 100), pack("large", 2, 100)]) is none
  expect broken_rule([pack("small", 1, 100), pack("large", 2, 99)]) == :pack_price
}

test "a better grade costs more, unless its pack is smaller" {
  expect broken_rule([pack("plain", 2, 100), pack("fine", 2, 101, grade: 1)]) is none
  expect broken_rule([pack("plain", 2, 100), pack("fine", 2, 100, grade: 1)]) == :grade
  expect broken_rule([pack("plain", 2, 100), pack("fine", 3, 100, grade: 1)]) == :grade
  expect broken_rule([pack("plain", 2, 100), pack("fine", 1, 60, grade: 1)]) is none
}

test "a lower grade's larger pack costs no more per unit, but may cost less in all" {
  fine = pack("fine", 1, 100, grade: 1)
  expect broken_rule([fine, pack("plain", 2, each(1, 200))]) is none
  expect broken_rule([fine, pack("plain", 2, 201)]) == :unit_price
  expect broken_rule([pack("plain", 2, 201), fine]) == :unit_price
}

test "other products, better grades and flavors aren't on the same size ladder" {
  expect broken_rule([pack("tea", 1, 100), pack("pot", 2, 900, product: "pot")]) is none
  expect broken_rule([pack("plain", 1, 100), pack("fine", 2, 900, grade: 1)]) is none
  expect broken_rule([pack("mint", 1, 100), pack("lemon", 1, 900)]) is none
}

test "a bundle costs between its dearest part and all of its parts" {
  (tea, pot) = (pack("tea", 1, 100), pack("pot", 1, 900, product: "pot"))
  parts: List<(Name, Count)> = [("tea", 2), ("pot", 1)]
  expect broken_rule([tea, pot, bundle("set", parts, each(900, 1100))]) is none
  expect broken_rule([tea, pot, bundle("set", parts, 1101)]) == :bundle_saving
  expect broken_rule([tea, pot, bundle("set", parts, 899)]) == :bundle_part
}

test "bundles of one SKU are a size ladder, which is compared exactly" {
  (can, three) = (pack("can", 1, 50), bundle("three", [("can", 3)], 100))
  expect broken_rule([can, three, bundle("seven", [("can", 7)], each(100, 233))]) is none
  (price, fault) = each(
    (234, Fault { rule: :unit_price, sku: "seven", related: ["three"] }),
    (99, Fault { rule: :pack_price, sku: "three", related: ["seven"] }),
  )
  seven = bundle("seven", [("can", 7)], price)
  expect Family([can, three, seven]) fails fault
  expect Family([seven, three, can]) fails fault
}

test "a multipack isn't compared with an equal count, a mixed bundle, or another pack or its bundles" {
  other = each(
    bundle("same", [("can", 3)], 150),
    bundle("mixed", [("can", 6), ("bottle", 1)], 340),
    bundle("bottles", [("bottle", 6)], 300),
    pack("keg", 6, 300),
  )
  (can, bottle) = (pack("can", 1, 50), pack("bottle", 1, 50))
  expect broken_rule([can, bottle, bundle("three", [("can", 3)], 100), other]) is none
}

test "SKUs are distinct, and a bundle is made of the family's packs" {
  tea = pack("tea", 1, 100)
  expect broken_rule([tea, tea]) == :duplicate_sku
  expect broken_rule([tea, bundle("set", [(each("pot", "set"), 1)], 100)]) == :unknown_part
}
