// Limits that README.md gives. The owner has chosen to keep each of them.
import server/scenarios
import ./helpers/families { amounts_of, cans, edit_family, enter, item, pack, prices }
import ./helpers/proposals {
  accept, accepted, accepted_price, expect_held_up, outline, reject, rework, show, status_of,
  submitted, undo,
}
import ./helpers/server { expect_refused, log_in, with_server }

with scenarios

test "a product that's spelled another way is on a ladder of its own" {
  with_server(() => {
    root = log_in("root")
    enter(root, "tea", [
      item("small", 1099, 0, `"pack":{"size":250,"product":"tea"}`),
      item("large", 2149, 0, `"pack":{"size":500,"product":"Tea"}`),
    ])
    _ = accepted(root, "tea", `{"percent":6}`)
    expect prices(root, "tea") == (1149, 2299)
  })
}

test "mixed bundles aren't compared, even if one is twice the other" {
  with_server(() => {
    root = log_in("root")
    enter(root, "gifts", [
      item("leaf", 249, 0, `"pack":{"size":1,"product":"leaf"}`),
      item("mug", 249, 0, `"pack":{"size":1,"product":"mug"}`),
      item("duo", 399, 0, `"bundle":{"leaf":1,"mug":1}`),
      item("quad", 749, 0, `"bundle":{"leaf":2,"mug":2}`),
    ])
    _ = accepted(root, "gifts", `{"percent":6}`)
    expect amounts_of(root, "gifts") == [(249, 0), (249, 0), (399, 0), (799, 0)]
  })
}

test "an undo puts an old price on a pack whose size has changed" {
  with_server(() => {
    root = log_in("root")
    enter(root, "bag", [pack("bag", 999, 600, size: 250)])
    rise = accepted(root, "bag", `{"sku":"bag","price":1999}`)
    edit_family(root, "bag", `"size":250`, `"size":500`)

    expect undo(root, rise).status() == 200
    expect amounts_of(root, "bag") == [(999, 600)]
    expect root.get("/families/bag").int_at("items.0.pack.size") == 500
  })
}

test "a cost that has been corrected can still be committed, and the correction then waits" {
  with_server(() => {
    root = log_in("root")
    enter(root, "pot", [pack("pot", 999, 600)])
    slip = submitted(root, costs: `"pot":60`).proposal("pot")
    correction = submitted(root, costs: `"pot":600`).proposal("pot")
    expect status_of(root, correction) == "unchanged" and status_of(root, slip) == "pending"
    expect accept(root, slip).status() == 200 and amounts_of(root, "pot") == [(999, 60)]

    sale = submitted(root, `{"percent":-25}`).proposal("pot")
    expect outline(show(root, sale)) == "pending v1 749"
    expect_held_up(accept(root, sale), "pot", 600, correction)
  })
}

test "a stale slip overrides an older cost, until it's reworked and then rejected" {
  with_server(() => {
    root = log_in("root")
    enter(root, "tin", [pack("tin", 999, 600)])
    cost = submitted(root, costs: `"tin":950`).proposal("tin")
    slip = submitted(root, costs: `"tin":95`).proposal("tin")
    edit_family(root, "tin", `"category":"all"`, `"category":"storage"`)
    expect_refused(reject(root, slip), 409, "stale")
    expect accepted_price(root, submitted(root, `{"percent":-5}`).proposal("tin")) == 949

    expect rework(root, slip).status() == 200
    expect reject(root, slip, version: 2).text_at("status") == "rejected"
    sale = submitted(root, `{"percent":-5}`).proposal("tin")
    expect_held_up(accept(root, sale), "tin", 950, cost)
  })
}

test "a rework commits a pack's higher cost without that of a bundle that was added since" {
  with_server(() => {
    root = log_in("root")
    enter(root, "cola", [pack("can", 149, 60)])
    cost = submitted(root, costs: `"can":100`).proposal("cola")
    edit_family(root, "cola", "}]", "},{cans("dozen", 12, 1299, 720)}]")

    expect outline(rework(root, cost)) == "pending v2 149 1299"
    expect accept(root, cost, version: 2).status() == 200
    expect amounts_of(root, "cola") == [(149, 100), (1299, 720)]
  })
}
