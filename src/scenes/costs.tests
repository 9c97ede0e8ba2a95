// The costs that come with a repricing, and those that a pack's bundles then need.
import server/scenarios { TestClient }
import ./helpers/families { cans, edit_family, enter, item, open_shop, pack, prices }
import ./helpers/proposals { accept, expect_costs_needed, outline, show, submit, submitted }
import ./helpers/server { expect_refused, log_in, with_server }

with scenarios

fn enter_cola(client: TestClient) {
  enter(client, "cola", [
    pack("can", 149, 60),
    item("glass", 199, 50, `"pack":{"size":1,"product":"glass"}`),
    item("gift", 299, 110, `"bundle":{"can":1,"glass":1}`),
    cans("dozen", 12, 1299, 720),
  ])
}

test "a new cost is committed together with a price that covers it" {
  with_server(() => {
    (mia, ned) = open_shop()

    // At this cost, the floor of tea-s is 4.38, which is too far from 3.99 for a nudge.
    alone = submit(ned, costs: `"tea-s":350`)
    expect alone.int_at("families.blocked") == 1
    repricing = submitted(ned, `{"sku":"tea-s","margin":25}`, costs: `"tea-s":350,"jam-s":210`)
    expect ned.get("/families/tea").int_at("items.0.cost") == 200

    expect accept(mia, repricing.proposal("tea")).int_at("items.0.new_cost") == 350
    expect prices(ned, "tea") == (499, 749)
      and ned.get("/families/tea").int_at("items.0.cost") == 350
    expect accept(mia, repricing.proposal("jam")).status() == 200
    expect prices(ned, "jam") == (999, 1499)
      and ned.get("/families/jam").int_at("items.0.cost") == 210
    expect submit(ned, costs: `"tea":1`).text_at("error") == "no_match"
  })
}

test "a repricing that raises a pack's cost has to send one for each bundle that holds it" {
  with_server(() => {
    root = log_in("root")
    enter_cola(root)
    margin = `{"sku":"dozen","margin":30}`
    expect_costs_needed(submit(root, margin, costs: `"can":100`), `["dozen","gift"]`)
    expect_costs_needed(submit(root, margin, costs: `"can":100,"dozen":1200`), `["gift"]`)
    expect root.get("/repricings").int_at("repricings.size") == 0

    proposal = submitted(root, margin, costs: `"can":100,"dozen":1200,"gift":110`).proposal("cola")
    expect outline(show(root, proposal)) == "pending v1 149 199 299 1749"
    for costs in [`"can":60`, `"can":50`] { expect submit(root, costs: costs).status() == 201 }
  })
}

test "every family's bundles are named, after any other refusal, and an entry isn't checked" {
  with_server(() => {
    root = log_in("root")
    enter_cola(root)
    enter(root, "tea", [pack("bag", 149, 60), item("eight", 999, 480, `"bundle":{"bag":8}`)])
    both = `"can":9000,"bag":61`
    expect_costs_needed(submit(root, costs: both), `["dozen","eight","gift"]`)
    expect_costs_needed(submit(root, costs: `"glass":51,"dozen":800`), `["gift"]`)
    expect submit(root, `{"percent":-100}`, costs: both).status() == 400
    expect_refused(submit(root, costs: both + `,"cna":1`), 422, "no_match")
    expect_refused(submit(root, `{"sku":"can","price":150}`, costs: both), 422, "ending")

    expect submit(root, costs: `"bag":61,"eight":0`).status() == 201
    edit_family(root, "cola", `"cost":60`, `"cost":100`)
  })
}
