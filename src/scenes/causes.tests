// The cause that a nudge is shown with, where several rules hold its price.
import server/scenarios { Reply }
import ./helpers/families { enter, item, pack }
import ./helpers/proposals { outline, show, steps, submitted }
import ./helpers/server { log_in, set_policy, with_server }

with scenarios

// An item's last adjustment, as in `grade 1899 ["fine"]`.
fn last_step(shown: Reply, item: Int) -> Text {
  all = steps(shown, item)
  related = shown.json_at("items.{item}.adjustments.{all.size - 1}.related")
  "{all[all.size - 1]} {related}"
}

// Their sizes are so close that neither can move a step without the other.
fn jar_and_pound() -> List<Text> {
  [pack("jar", 1949, 0, size: 450), pack("pound", 1949, 0, size: 454)]
}

fn fine_jar() -> Text { item("fine", 1999, 0, `"pack":{"size":450,"grade":1}`) }

test "of two packs that move together, one names the grade that forced them down" {
  with_server(() => {
    root = log_in("root")
    enter(root, "jam", jar_and_pound() + [fine_jar()])
    shown = show(root, submitted(root, `{"sku":"fine","percent":-3}`).proposal("jam"))
    expect outline(shown) == "pending v1 1899 1899 1949"
    expect last_step(shown, 0) == `grade 1899 ["fine"]`
    expect last_step(shown, 1) == `unit_price 1899 ["jar"]`
  })
}

test "a bundle of one doesn't hide the unit price that forced its part down" {
  with_server(() => {
    root = log_in("root")
    enter(root, "tea", [
      pack("small", 1099, 0, size: 250),
      pack("large", 2149, 0, size: 500),
      item("giftbox", 2149, 0, `"bundle":{"large":1}`),
    ])
    shown = show(root, submitted(root, `{"percent":6}`).proposal("tea"))
    expect outline(shown) == "pending v1 1149 2249 2249"
    expect steps(shown, 1) == ["request 2278", "ending 2299", "unit_price 2249"]
    expect last_step(shown, 1) == `unit_price 2249 ["small"]`
    expect last_step(shown, 2) == `bundle_saving 2249 ["large"]`
  })
}

// At 37.99 the bundle needs just one of them to rise, but neither can do that alone.
test "of two packs that move together, one names the bundle that forced them up" {
  with_server(() => {
    root = log_in("root")
    (price, cost) = each((3849, 2880), (3799, 2840))
    enter(root, "jam", jar_and_pound() + [item("duo", price, cost, `"bundle":{"jar":1,"pound":1}`)])
    shown = show(root, submitted(root, `{"family":"jam","percent":-3}`).proposal("jam"))
    expect outline(shown) == "unchanged v1 1949 1949 {price}"
    expect steps(shown, 0) == ["request 1891", "ending 1899", "bundle_saving 1949"]
    expect last_step(shown, 0) == `bundle_saving 1949 ["duo"]`
    expect last_step(shown, 1) == `pack_price 1949 ["jar"]`
  })
}

test "a part that rises to make up for another names that one too, if its bundle stayed put" {
  with_server(() => {
    root = log_in("root")
    enter(root, "jam", [
      fine_jar(),
      pack("jar", 1949, 0, size: 450),
      item("spoon", 1949, 0, `"pack":{"size":1,"product":"spoon"}`),
      item("set", 3849, 2880, `"bundle":{"jar":1,"spoon":1}`),
    ])
    set_policy(root, "49,99", "6")
    shown = show(root, submitted(root, `{"sku":"fine","price":1899}`).proposal("jam"))
    expect outline(shown) == "pending v1 1899 1849 2049 3849"
    expect last_step(shown, 1) == `grade 1849 ["fine"]`
    expect last_step(shown, 2) == `bundle_saving 2049 ["set","jar"]`
  })
}
