// Undoing an accepted proposal. waiting_costs.tests has the undos that a waiting cost holds up.
import server/scenarios { kill, start, TestClient }
import ./helpers/families { amounts_of, edit_family, enter, enter_tea, pack, prices, revision_of }
import ./helpers/proposals {
  accept, accepted, accepted_price, decide, expect_no_rework, outline, ProposalRef, refused_undo,
  reject, RepricingRef, rework, show, status_of, submitted, undo,
}
import ./helpers/server { expect_refused, hire, log_in, set_policy, with_server }

with scenarios

// Enters a family of one item, and accepts just a new cost for it. Returns that proposal.
fn accepted_cost(client: TestClient, id: Str) -> ProposalRef {
  enter(client, id, [pack(id, 999, 600)])
  proposal = submitted(client, costs: "\"{id}\":620").proposal(id)
  expect accepted_price(client, proposal) == 999
  proposal
}

test "a manager's undo puts a family's prices back, and is final" {
  with_server(() => {
    (mia, max, ned) = (hire("mia", "manager"), hire("max", "manager"), hire("ned", "merchandiser"))
    enter_tea(mia)
    (first, repricing) = (revision_of(mia, "tea"), submitted(ned, `{"percent":6}`))
    proposal = repricing.proposal("tea")
    before = accept(mia, proposal)
    second = revision_of(mia, "tea")
    expect prices(ned, "tea") == (1149, 2249) and not before.body.contains("undone")
    expect undo(ned, proposal).status() == 403

    shown = undo(max, proposal)
    expect outline(shown) == "undone v1 1149 2249"
    expect shown.text_at("undone.by") == "max" and shown.text_at("reviewed.by") == "mia"
    expect shown.text_at("undone.at").starts_with("2027-03-01T")
    for field in ["reviewed", "items"] { expect shown.json_at(field) == before.json_at(field) }
    third = revision_of(mia, "tea")
    expect third != first and third != second
    for _ in 0..2 {
      expect show(ned, proposal).body == shown.body
      expect prices(ned, "tea") == (1099, 2149) and revision_of(ned, "tea") == third
      kill()
      start([])
    }

    summary = ned.get(repricing.path())
    expect summary.int_at("families.undone") == 1 and summary.int_at("families.accepted") == 0
    expect ned.get("{repricing.path()}/families?status=undone").text_at("families.0.family")
      == "tea"
    expect ned.get("{repricing.path()}/families?status=accepted").int_at("families.size") == 0
    for verb in ["undo", "accept", "reject"] {
      expect_refused(decide(mia, proposal, verb, 1), 409, "undone")
    }

    expect_no_rework(ned, proposal, 409, "undone")
    expect mia.delete(repricing.path()).status() == 204
    expect prices(ned, "tea") == (1099, 2149)
  })
}

test "an undo leaves its family's pending proposals stale" {
  with_server(() => {
    root = log_in("root")
    enter(root, "jar", [pack("jar", 999, 600)])
    sale = accepted(root, "jar", `{"percent":-15}`)
    rise = submitted(root, `{"percent":10}`).proposal("jar")
    expect amounts_of(root, "jar") == [(849, 600)] and outline(show(root, rise)) == "pending v1 949"

    expect undo(root, sale).status() == 200 and amounts_of(root, "jar") == [(999, 600)]
    expect_refused(undo(root, rise), 409, "stale")
    expect outline(show(root, rise)) == "stale v1 949"
    shown = rework(root, rise)
    expect outline(shown) == "pending v2 1099" and shown.int_at("items.0.old_price") == 999
  })
}

test "an undo keeps the new costs, and gives just its own family a new revision" {
  with_server(() => {
    root = log_in("root")
    for id in ["tin", "pot"] { enter(root, id, [pack(id, 999, 600)]) }
    repricing = submitted(root, `{"sku":"tin","percent":10}`, costs: `"tin":620,"pot":620`)
    expect accepted_price(root, repricing.proposal("tin")) == 1099
      and accepted_price(root, repricing.proposal("pot")) == 999

    (tin, pot) = (revision_of(root, "tin"), revision_of(root, "pot"))
    expect undo(root, repricing.proposal("pot")).status() == 200
    expect amounts_of(root, "pot") == [(999, 620)] and revision_of(root, "pot") != pot
    expect amounts_of(root, "tin") == [(1099, 620)] and revision_of(root, "tin") == tin
    expect status_of(root, repricing.proposal("tin")) == "accepted"

    expect undo(root, repricing.proposal("tin")).status() == 200
    expect amounts_of(root, "tin") == [(999, 620)]
  })
}

test "an undo names the version that was accepted" {
  with_server(() => {
    root = log_in("root")
    enter(root, "box", [pack("box", 999, 600)])
    proposal = submitted(root, `{"percent":10}`).proposal("box")
    expect outline(rework(root, proposal, `{"sku":"box","price":1199}`)) == "pending v2 1199"
    expect_refused(undo(root, proposal), 409, "wrong_version")
    expect accept(root, proposal, version: 2).status() == 200
    expect_refused(undo(root, proposal), 409, "wrong_version")
    expect_refused(undo(root, proposal, version: 3), 409, "wrong_version")
    expect amounts_of(root, "box") == [(1199, 600)]

    expect outline(undo(root, proposal, version: 2)) == "undone v2 1199"
    expect amounts_of(root, "box") == [(999, 600)]
  })
}

test "only an accepted proposal is undone" {
  with_server(() => {
    root = log_in("root")
    enter(root, "mug", [pack("mug", 999, 600)])
    before = root.get("/families/mug").body
    proposal = submitted(root, `{"percent":10}`).proposal("mug")
    expect_refused(undo(root, proposal), 409, "pending")
    expect_refused(undo(root, submitted(root, `{"percent":0}`).proposal("mug")), 409, "unchanged")
    expect_refused(undo(root, submitted(root, `{"percent":-50}`).proposal("mug")), 409, "blocked")
    expect reject(root, proposal, version: 1).status() == 200
    expect_refused(undo(root, proposal), 409, "rejected")
    expect undo(root, RepricingRef { id: "other" }.proposal("mug")).status() == 404
    expect undo(root, proposal.repricing.proposal("mugs")).status() == 404
    expect root.get("/families/mug").body == before
  })
}

test "no price is put back if one would be below its floor at the cost that it has now" {
  with_server(() => {
    root = log_in("root")
    enter_tea(root)
    proposal = submitted(root, `{"percent":6}`, costs: `"large":1612`).proposal("tea")
    expect accepted_price(root, proposal) == 1149
    expect refused_undo(root, proposal, 422, "margin_floor").text_at("sku") == "large"

    expect accepted_price(root, submitted(root, costs: `"large":1611`).proposal("tea")) == 1149
    expect undo(root, proposal).status() == 200
    expect amounts_of(root, "tea") == [(1099, 600), (2149, 1611)]
  })
}

test "no price is put back while one's ending is forbidden, but the nudge doesn't matter" {
  with_server(() => {
    root = log_in("root")
    enter_tea(root)
    proposal = accepted(root, "tea", `{"percent":6}`)
    set_policy(root, "49", "5")
    expect refused_undo(root, proposal, 422, "ending").text_at("sku") == "small"
    set_policy(root, "49,99", "0")
    expect undo(root, proposal).status() == 200 and prices(root, "tea") == (1099, 2149)
  })
}

test "an undo keeps what was entered since at the same prices, if the old ones fit that" {
  with_server(() => {
    root = log_in("root")
    enter_tea(root)
    proposal = accepted(root, "tea", `{"percent":6}`)
    edit_family(root, "tea", `"cost":600`, `"cost":650`)
    edit_family(root, "tea", `"category":"all"`, `"category":"drinks"`)
    entered = root.get("/families/tea")
    (small, large) = (entered.json_at("items.0"), entered.json_at("items.1"))
    edit_family(root, "tea", "{small},{large}", "{large},{small}")

    expect undo(root, proposal).status() == 200
    expect amounts_of(root, "tea") == [(2149, 1200), (1099, 650)]
    expect root.get("/families/tea").text_at("category") == "drinks"

    rise = accepted(root, "tea", `{"sku":"small","price":1199}`)
    edit_family(root, "tea", `"size":500`, `"size":450`)
    expect refused_undo(root, rise, 422, "unit_price").text_at("sku") == "large"
  })
}

test "an undo never overwrites newer prices, or brings back a family that's gone" {
  with_server(() => {
    root = log_in("root")
    enter_tea(root)
    proposal = accepted(root, "tea", `{"percent":6}`)
    match each(0..6) {
      0 => _ = accepted(root, "tea", `{"sku":"large","price":2199}`)
      1 => edit_family(root, "tea", `"price":2249`, `"price":2199`)
      2 => edit_family(root, "tea", `"sku":"large"`, `"sku":"big"`)
      3 => edit_family(root, "tea", "}]", "},{pack("tin", 1149, 600, size: 250)}]")
      4 => edit_family(root, "tea", ",{root.get("/families/tea").json_at("items.1")}", "")
      else => expect root.delete("/families/tea").status() == 204
    }

    _ = refused_undo(root, proposal, 409, "stale")
  })
}

test "newer prices that have come back to the same amounts aren't overwritten either" {
  with_server(() => {
    root = log_in("root")
    enter(root, "jar", [pack("jar", 1099, 600)])
    sale = accepted(root, "jar", `{"sku":"jar","price":849}`)
    match each(0..3) {
      0 => for price in [999, 849] {
        _ = accepted(root, "jar", "\{\"sku\":\"jar\",\"price\":{price}}")
      }
      1 => {
        edit_family(root, "jar", `"price":849`, `"price":999`)
        edit_family(root, "jar", `"price":999`, `"price":849`)
      }
      else => {
        expect root.delete("/families/jar").status() == 204
        enter(root, "jar", [pack("jar", 849, 600)])
      }
    }

    _ = refused_undo(root, sale, 409, "stale")
    expect undo(root, accepted(root, "jar", `{"percent":10}`)).status() == 200
    _ = refused_undo(root, sale, 409, "stale")
  })
}

test "a proposal that moved no price isn't undone until later repricings have been" {
  with_server(() => {
    root = log_in("root")
    cost = accepted_cost(root, "pot")
    (rise, cut) = (accepted(root, "pot", `{"percent":10}`), accepted(root, "pot", `{"percent":-9}`))
    expect outline(show(root, rise)) == "accepted v1 1099"
    expect outline(show(root, cut)) == "accepted v1 999"
    pending = submitted(root, `{"percent":10}`).proposal("pot")
    _ = refused_undo(root, cost, 409, "stale")
    expect status_of(root, pending) == "pending"

    for proposal in [cut, rise, cost] { expect undo(root, proposal).status() == 200 }
    expect amounts_of(root, "pot") == [(999, 620)]
  })
}

test "nor is it undone once its price has been entered away and back, or its family entered anew" {
  with_server(() => {
    root = log_in("root")
    (pan, wok) = (accepted_cost(root, "pan"), accepted_cost(root, "wok"))
    edit_family(root, "pan", `"price":999`, `"price":1099`)
    edit_family(root, "pan", `"price":1099`, `"price":999`)
    expect root.delete("/families/wok").status() == 204
    enter(root, "wok", [pack("wok", 999, 620)])
    for proposal in [pan, wok] { _ = refused_undo(root, proposal, 409, "stale") }
  })
}

test "repricings are undone from the newest back" {
  with_server(() => {
    root = log_in("root")
    enter(root, "jar", [pack("jar", 1099, 600)])
    proposals =
      [849, 999, 849].map(price => accepted(root, "jar", "\{\"sku\":\"jar\",\"price\":{price}}"))
    for at, price in reverse [1099, 849, 999] {
      for earlier in proposals[..at] { _ = refused_undo(root, earlier, 409, "stale") }
      expect undo(root, proposals[at]).status() == 200 and amounts_of(root, "jar") == [(price, 600)]
    }
  })
}
