// How a cost that hasn't been committed holds up a cut, and what ends its wait.
import server/scenarios { kill, start, TestClient }
import ./helpers/families { amounts_of, edit_family, enter, entry_of, item, pack }
import ./helpers/proposals {
  accept, accepted, accepted_price, expect_blocked, expect_held_up, outline, ProposalRef,
  refused_undo, reject, rework, show, status_of, submitted, undo,
}
import ./helpers/server { log_in, with_server }

with scenarios

// Sends a cost, rejects its proposal, and returns that. The family is named `sku`.
fn rejected_cost(client: TestClient, sku: Str, cost: Int) -> ProposalRef {
  proposal = submitted(client, costs: "\"{sku}\":{cost}").proposal(sku)
  expect reject(client, proposal).status() == 200
  proposal
}

test "a cost that was blocked holds up a later sale, but not a rise" {
  with_server(() => {
    root = log_in("root")
    enter(root, "box", [pack("box", 999, 600)])
    cost = submitted(root, costs: `"box":950`).proposal("box")
    sale = submitted(root, `{"sku":"box","percent":-15}`).proposal("box")
    expect status_of(root, cost) == "blocked"
    expect show(root, sale).int_at("items.0.new_price") == 849
    for _ in 0..2 {
      expect_held_up(accept(root, sale), "box", 950, cost)
      expect status_of(root, sale) == "pending"
      expect root.get("/families/box").int_at("items.0.price") == 999
      kill()
      start([])
    }

    rise = submitted(root, `{"sku":"box","percent":5}`).proposal("box")
    expect accepted_price(root, rise) == 1049
    cut = submitted(root, `{"sku":"box","percent":-15}`).proposal("box")
    expect_held_up(accept(root, cut), "box", 950, cost)
    covered = submitted(root, `{"sku":"box","margin":35}`, costs: `"box":950`).proposal("box")
    expect accepted_price(root, covered) == 1499
    last_sale = submitted(root, `{"sku":"box","percent":-10}`).proposal("box")
    expect accepted_price(root, last_sale) == 1349
  })
}

test "a waiting cost holds up the undo of a rise, but not that of a sale" {
  with_server(() => {
    root = log_in("root")
    enter(root, "box", [pack("box", 999, 600)])
    rise = accepted(root, "box", `{"percent":10}`)
    cost = submitted(root, costs: `"box":950`).proposal("box")
    expect_held_up(refused_undo(root, rise, 409, "waiting_cost"), "box", 950, cost)
    expect root.delete(cost.repricing.path()).status() == 204
    expect undo(root, rise).status() == 200

    sale = accepted(root, "box", `{"percent":-15}`)
    later = submitted(root, costs: `"box":950`).proposal("box")
    expect undo(root, sale).status() == 200 and amounts_of(root, "box") == [(999, 600)]
    cut = submitted(root, `{"sku":"box","percent":-15}`).proposal("box")
    expect_held_up(accept(root, cut), "box", 950, later)
  })
}

test "a cost holds up an earlier sale too, even once it's rejected, until its repricing is deleted" {
  with_server(() => {
    root = log_in("root")
    enter(root, "tin", [pack("tin", 999, 600)])
    sale = submitted(root, `{"sku":"tin","percent":-15}`).proposal("tin")
    cost = submitted(root, costs: `"tin":700`).proposal("tin")
    expect status_of(root, cost) == "pending"
    expect_held_up(accept(root, sale), "tin", 700, cost)
    expect reject(root, cost).status() == 200
    expect_held_up(accept(root, sale), "tin", 700, cost)

    slight = submitted(root, `{"sku":"tin","percent":-5}`).proposal("tin")
    expect accepted_price(root, slight) == 949
    deeper = submitted(root, `{"sku":"tin","percent":-10}`).proposal("tin")
    expect_held_up(accept(root, deeper), "tin", 700, cost)
    expect root.delete(cost.repricing.path()).status() == 204
    expect accepted_price(root, deeper) == 849
  })
}

test "a rejected slip doesn't override an older cost, but the committed one sent again does" {
  with_server(() => {
    root = log_in("root")
    enter(root, "tin", [pack("tin", 999, 600)])
    cost = submitted(root, costs: `"tin":950`).proposal("tin")
    sale = submitted(root, `{"sku":"tin","percent":-15}`).proposal("tin")
    expect status_of(root, cost) == "blocked"
    _ = rejected_cost(root, "tin", 95)
    expect_held_up(accept(root, sale), "tin", 950, cost)

    expect status_of(root, submitted(root, costs: `"tin":600`).proposal("tin")) == "unchanged"
    expect accepted_price(root, sale) == 849
  })
}

test "a rejected cost counts if it's the highest, or the newest of the highest" {
  with_server(() => {
    root = log_in("root")
    enter(root, "urn", [pack("urn", 999, 600)])
    expect status_of(root, submitted(root, costs: `"urn":620`).proposal("urn")) == "pending"
    cost = rejected_cost(root, "urn", 700)
    sale = submitted(root, `{"sku":"urn","percent":-15}`).proposal("urn")
    expect_held_up(accept(root, sale), "urn", 700, cost)

    (again, _) = (rejected_cost(root, "urn", 700), rejected_cost(root, "urn", 690))
    expect_held_up(accept(root, sale), "urn", 700, again)
  })
}

test "a rejected slip doesn't let a rise be undone at a loss either" {
  with_server(() => {
    root = log_in("root")
    enter(root, "tin", [pack("tin", 999, 600)])
    rise = accepted(root, "tin", `{"percent":10}`)
    cost = submitted(root, costs: `"tin":950`).proposal("tin")
    _ = rejected_cost(root, "tin", 95)
    expect_held_up(undo(root, rise), "tin", 950, cost)
  })
}

test "the newest cost counts, and entering another by hand ends the wait for good" {
  with_server(() => {
    root = log_in("root")
    enter(root, "jar", [pack("jar", 999, 600)])
    slip = submitted(root, costs: `"jar":9500`).proposal("jar")
    cost = submitted(root, costs: `"jar":950`).proposal("jar")
    sale = submitted(root, `{"sku":"jar","percent":-15}`).proposal("jar")
    expect_held_up(accept(root, sale), "jar", 950, cost)
    expect root.delete(cost.repricing.path()).status() == 204
    expect_held_up(accept(root, sale), "jar", 9500, slip)

    edit_family(root, "jar", `"cost":600`, `"cost":610`)
    edit_family(root, "jar", `"cost":610`, `"cost":600`)
    edit_family(root, "jar", `"category":"all"`, `"category":"food"`)
    last_sale = submitted(root, `{"sku":"jar","percent":-15}`).proposal("jar")
    expect accepted_price(root, last_sale) == 849
  })
}

test "entering a family ends the wait only for items whose cost it changes, adds or removes" {
  with_server(() => {
    root = log_in("root")
    lid = item("lid", 999, 600, `"pack":{"size":1,"product":"lid"}`)
    enter(root, "set", [pack("box", 999, 600), lid])
    cost = submitted(root, costs: `"box":950,"lid":950`).proposal("set")
    expect status_of(root, cost) == "blocked"

    shown = root.get("/families/set")
    (box, old_lid) = (shown.json_at("items.0"), shown.json_at("items.1"))
    again = entry_of(root, "set")
      .replace(`"category":"all"`, `"category":"storage"`)
      .replace(old_lid, lid.replace("600", "610"))
    expect root.put("/families/set", again).status() == 200
    sale = submitted(root, `{"sku":"box","percent":-15}`).proposal("set")
    for _ in 0..2 {
      expect_held_up(accept(root, sale), "box", 950, cost)
      kill()
      start([])
    }

    expect_blocked(rework(root, cost), "margin_floor", "box", 1299, 1048)
    lid_sale = submitted(root, `{"sku":"lid","percent":-15}`).proposal("set")
    expect accept(root, lid_sale).status() == 200
    expect amounts_of(root, "set") == [(999, 600), (849, 610)]

    edit_family(root, "set", "{box},", "")
    edit_family(root, "set", `"items":[`, "\"items\":[{box},")
    last_sale = submitted(root, `{"sku":"box","percent":-15}`).proposal("set")
    expect accepted_price(root, last_sale) == 849
  })
}

test "a waiting cost doesn't hold up an entry, and deleting the family ends its wait" {
  with_server(() => {
    root = log_in("root")
    enter(root, "cup", [pack("cup", 999, 500)])
    cost = submitted(root, costs: `"cup":950`).proposal("cup")
    edit_family(root, "cup", `"price":999`, `"price":849`)
    sale = submitted(root, `{"sku":"cup","percent":-5}`).proposal("cup")
    expect outline(show(root, sale)) == "pending v1 799"
    expect_held_up(accept(root, sale), "cup", 950, cost)

    expect root.delete("/families/cup").status() == 204
    enter(root, "cup", [pack("cup", 849, 500)])
    last_sale = submitted(root, `{"sku":"cup","percent":-5}`).proposal("cup")
    expect accepted_price(root, last_sale) == 799
  })
}

test "committing a cost ends the wait of older ones for good" {
  with_server(() => {
    root = log_in("root")
    enter(root, "pot", [pack("pot", 999, 600)])
    _ = submitted(root, costs: `"pot":9500`).proposal("pot")
    cost = submitted(root, costs: `"pot":620`).proposal("pot")
    expect accepted_price(root, cost) == 999
    expect root.delete(cost.repricing.path()).status() == 204
    last_sale = submitted(root, `{"sku":"pot","percent":-15}`).proposal("pot")
    expect accepted_price(root, last_sale) == 849
  })
}

test "an undo doesn't bring back a cost that its proposal overtook" {
  with_server(() => {
    root = log_in("root")
    enter(root, "pot", [pack("pot", 999, 600)])
    _ = submitted(root, costs: `"pot":9500`).proposal("pot")
    proposal = submitted(root, `{"percent":10}`, costs: `"pot":620`).proposal("pot")
    expect accepted_price(root, proposal) == 1099
    expect undo(root, proposal).status() == 200
    expect root.delete(proposal.repricing.path()).status() == 204
    last_sale = submitted(root, `{"sku":"pot","percent":-15}`).proposal("pot")
    expect accepted_price(root, last_sale) == 849
  })
}
