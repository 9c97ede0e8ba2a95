// Builds families as JSON, enters them, and reads them back.
import json
import server/scenarios { Reply, TestClient }
import ./server { hire }

// An item with a floor of 25%. `kind` is its JSON's last member.
pub fn item(sku: Str, price: Int, cost: Int, kind: Str) -> Text {
  "\{\"sku\":\"{sku}\",\"price\":{price},\"cost\":{cost},\"min_margin\":25,{kind}}"
}

pub fn pack(sku: Str, price: Int, cost: Int, size: Int = 1) -> Text {
  item(sku, price, cost, "\"pack\":\{\"size\":{size}}")
}

pub fn cans(sku: Str, count: Int, price: Int, cost: Int) -> Text {
  item(sku, price, cost, "\"bundle\":\{\"can\":{count}}")
}

// A family of a small box and one twice its size, whose SKUs are ID-s and ID-l.
pub fn boxes(
  id: Str,
  small: Int,
  large: Int,
  category: Str = "drinks",
  revision: Str? = none,
) -> Text {
  """
    \{"category":"{category}","revision":{json.encode(revision.map(text => Text(text)))},"items":[
      \{"sku":"{id}-s","price":{small},"cost":200,"min_margin":20,"pack":\{"size":250}},
      \{"sku":"{id}-l","price":{large},"cost":400,"min_margin":20,"pack":\{"size":500}}]}
    """
}

pub fn put_family(client: TestClient, id: Str, items: [Text]) -> Reply {
  client.put("/families/{id}", "\{\"category\":\"all\",\"items\":[{items.join(",")}]}")
}

pub fn enter(client: TestClient, id: Str, items: [Text]) {
  expect put_family(client, id, items).status() == 201
}

// The body that would enter a family again as it stands. That's what's shown, without its id.
pub fn entry_of(client: TestClient, id: Str) -> Text {
  client.get("/families/{id}").body.replace("\"id\":\"{id}\",", "")
}

// Enters a family by hand as it stands, but with `from` replaced in its JSON.
pub fn edit_family(client: TestClient, id: Str, from: Str, to: Str) {
  body = entry_of(client, id)
  expect body.contains(from)
  expect client.put("/families/{id}", body.replace(from, to)).status() == 200
}

pub fn enter_tea(client: TestClient) {
  enter(client, "tea", [pack("small", 1099, 600, size: 250), pack("large", 2149, 1200, size: 500)])
}

// At 6% more, tea needs a nudge, and jam doesn't. Coffee needs more of one than is allowed.
pub fn open_shop() -> (TestClient, TestClient) {
  (mia, ned) = (hire("mia", "manager"), hire("ned", "merchandiser"))
  expect mia.put("/policy", `{"endings":[49,99],"max_nudge":7}`).status() == 200
  expect mia.put("/families/coffee", boxes("coffee", 349, 649)).status() == 201
  expect mia.put("/families/jam", boxes("jam", 999, 1499, "food")).status() == 201
  expect mia.put("/families/tea", boxes("tea", 399, 749)).status() == 201
  (mia, ned)
}

pub fn prices(client: TestClient, id: Str) -> (Int, Int) {
  family = client.get("/families/{id}")
  (family.int_at("items.0.price"), family.int_at("items.1.price"))
}

// Reads each item's `price` and `cost`, whose names may have a prefix, such as "new_".
pub fn amounts_in(reply: Reply, prefix: Str = "") -> List<(Int, Int)> {
  List.filled_by(reply.int_at("items.size"), at => {
    (reply.int_at("items.{at}.{prefix}price"), reply.int_at("items.{at}.{prefix}cost"))
  })
}

pub fn amounts_of(client: TestClient, id: Str) -> List<(Int, Int)> {
  amounts_in(client.get("/families/{id}"))
}

pub fn revision_of(client: TestClient, id: Str) -> Text {
  client.get("/families/{id}").text_at("revision")
}
