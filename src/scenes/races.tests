// Requests that arrive at the same time. With `only: []` there are no faults, and just the order of
// the server's tasks changes.
import tasks
import server/scenarios
import ./helpers/families { boxes, cans, enter, entry_of, open_shop, pack, prices, revision_of }
import ./helpers/proposals {
  accept, accepted, expect_costs_needed, expect_held_up, outline, RepricingRef, rework, show,
  status_of, submit, submitted, undo,
}
import ./helpers/server { hire, log_in, with_server }

with scenarios

test "when managers race to change one family, exactly one of them does" {
  with_server(() => {
    (mia, ned) = open_shop()
    first = submitted(ned, `{"percent":25}`).proposal("jam")
    second = submitted(ned, `{"percent":30}`).proposal("jam")
    edited = boxes("jam", 899, 1399, revision: revision_of(mia, "jam"))
    statuses = simulate(only: [], () => tasks.map_index(3, i => match i {
      0 => accept(mia, first).status()
      1 => accept(mia, second).status()
      else => mia.put("/families/jam", edited).status()
    }))

    expect statuses.sorted() == [200, 409, 409]
    outcomes: List<(Int, Int)> = [(1249, 1899), (1299, 1949), (899, 1399)]
    expect prices(ned, "jam") == outcomes[statuses.find(200) else panic("one won")]
  })
}

test "a sale that races with a cost is accepted before it, or held up by it" {
  with_server(() => {
    (mia, ned) = open_shop()
    sale = submitted(ned, `{"sku":"jam-s","percent":-15}`).proposal("jam")
    replies = simulate(only: [], () => tasks.map_index(2, i => match i {
      0 => accept(mia, sale)
      else => submit(ned, costs: `"jam-s":950`)
    }))

    // Whichever came first, the cost now waits.
    cost = RepricingRef { id: replies[1].text_at("id") }.proposal("jam")
    if replies[0].status() != 200 { expect_held_up(replies[0], "jam-s", 950, cost) }
    expect prices(ned, "jam").0 == if replies[0].status() == 200 { 849 } else { 999 }
    cut = submitted(ned, `{"sku":"jam-s","percent":-6}`).proposal("jam")
    expect_held_up(accept(mia, cut), "jam-s", 950, cost)
  })
}

test "a pack's higher cost that races with a new bundle of it is saved before that, or refused" {
  with_server(() => {
    root = log_in("root")
    enter(root, "cola", [pack("can", 149, 60)])
    with_six = entry_of(root, "cola").replace("}]", "},{cans("six", 6, 599, 360)}]")
    replies = simulate(only: [], () => tasks.map_index(2, i => match i {
      0 => submit(root, costs: `"can":100`)
      else => root.put("/families/cola", with_six)
    }))

    if replies[0].status() == 201 {
      expect replies[0].text_at("id") < replies[1].text_at("revision")
    } else {
      expect_costs_needed(replies[0], `["six"]`)
    }
  })
}

test "when reworks race with accepting, only the version that the manager read is committed" {
  with_server(() => {
    (mia, ned) = open_shop()
    proposal = submitted(ned, `{"percent":25}`).proposal("jam")
    statuses = simulate(only: [], () => tasks.map_index(3, i => match i {
      0 => accept(mia, proposal, version: 1).status()
      1 => rework(ned, proposal, `{"sku":"jam-s","price":1099}`).status()
      else => rework(mia, proposal, `{"sku":"jam-l","price":1599}`).status()
    }))

    if statuses[0] == 200 {
      expect statuses == [200, 409, 409] and prices(ned, "jam") == (1249, 1899)
    } else {
      expect statuses == [409, 200, 200] and prices(ned, "jam") == (999, 1499)
      expect outline(show(ned, proposal)) == "pending v3 1099 1599"
    }
  })
}

test "a rework that races with a newer cost never commits its own over that" {
  with_server(() => {
    (mia, ned) = open_shop()
    proposal = submitted(ned, costs: `"jam-s":300`).proposal("jam")
    newer = submitted(ned, costs: `"jam-s":250`).proposal("jam")
    simulate(only: [], () => _ = tasks.map_index(2, i => {
      reply = if i == 0 { accept(mia, newer) } else { rework(ned, proposal, `{"percent":10}`) }
      expect reply.status() == 200
    }))

    // If the rework came first, it's stale.
    is_stale = status_of(ned, proposal) == "stale"
    expect accept(mia, proposal, version: 2).status() == if is_stale { 409 } else { 200 }
    expect ned.get("/families/jam").int_at("items.0.cost") == 250
  })
}

test "when undos race with each other and with a newer proposal, exactly one changes the family" {
  with_server(() => {
    ((mia, ned), max) = (open_shop(), hire("max", "manager"))
    proposal = accepted(mia, "jam", `{"percent":25}`)
    newer = submitted(ned, `{"percent":10}`).proposal("jam")
    statuses = simulate(only: [], () => tasks.map_index(3, i => match i {
      0 => accept(mia, newer).status()
      1 => undo(mia, proposal).status()
      else => undo(max, proposal).status()
    }))

    expect statuses.sorted() == [200, 409, 409]
    if statuses[0] == 200 {
      expect prices(ned, "jam") == (1399, 2099) and status_of(ned, proposal) == "accepted"
    } else {
      expect prices(ned, "jam") == (999, 1499)
      expect show(ned, proposal).text_at("undone.by")
        == if statuses[1] == 200 { "mia" } else { "max" }
    }
  })
}

test "an ending isn't forbidden just as a price that has it is accepted" {
  with_server(() => {
    (mia, ned) = open_shop()
    expect mia.put("/policy", `{"endings":[49,95,99],"max_nudge":7}`).status() == 200
    proposal = submitted(ned, `{"family":"jam","percent":0}`, endings: "95").proposal("jam")
    statuses = simulate(only: [], () => tasks.map_index(2, i => match i {
      0 => accept(mia, proposal).status()
      else => mia.put("/policy", `{"endings":[49,99],"max_nudge":7}`).status()
    }))

    expect statuses.sorted() == [200, 422]
    expect prices(ned, "jam") == if statuses[0] == 200 { (995, 1495) } else { (999, 1499) }
  })
}
