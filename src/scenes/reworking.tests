// Reworking a proposal, and the suggestion for one that's blocked.
import server/scenarios { kill, start }
import ./helpers/families { amounts_in, amounts_of, enter, entry_of, item, pack, prices }
import ./helpers/proposals {
  accept, accepted_price, blocked_tea, expect_blocked, expect_held_up, expect_no_rework, outline,
  reject, rework, show, status_of, submitted, suggest,
}
import ./helpers/server { expect_refused, hire, log_in, set_policy, with_server }

with scenarios

test "each rework keeps the targets that it doesn't replace, and starts from the committed prices" {
  with_server(() => {
    (root, ned) = (log_in("root"), hire("ned", "merchandiser"))
    proposal = blocked_tea(root)
    expect outline(show(ned, proposal)) == "blocked v1"
      and not show(ned, proposal).body.contains("reworked")

    second = rework(ned, proposal, `{"sku":"small","price":449}`)
    expect outline(second) == "pending v2 449 799" and show(ned, proposal).body == second.body
    expect second.text_at("reworked.by") == "ned"
    expect second.text_at("reworked.at").starts_with("2027-03-01T")
    summary = ned.get(proposal.repricing.path())
    expect summary.int_at("families.pending") == 1 and summary.int_at("families.blocked") == 0

    expect outline(rework(ned, proposal, `{"sku":"large","percent":12}`)) == "pending v3 449 849"
    expect outline(rework(ned, proposal)) == "pending v4 449 849"
    expect outline(rework(root, proposal, `{"percent":20}`)) == "pending v5 499 899"
    expect show(ned, proposal).text_at("reworked.by") == "root"
    expect outline(rework(ned, proposal, `{"sku":"small","price":399},{"percent":20}`))
      == "blocked v6"
    expect outline(rework(ned, proposal, `{"sku":"large","margin":70}`)) == "pending v7 399 699"
    expect prices(ned, "tea") == (399, 749)
  })
}

test "a manager can't decide a version that has been replaced, and nobody reworks a decided one" {
  with_server(() => {
    (mia, ned) = (hire("mia", "manager"), hire("ned", "merchandiser"))
    enter(mia, "jar", [pack("jar", 999, 600)])
    proposal = submitted(ned, `{"percent":10}`).proposal("jar")
    expect outline(show(mia, proposal)) == "pending v1 1099"
    expect outline(rework(ned, proposal, `{"sku":"jar","price":849}`)) == "pending v2 849"
    for _ in 0..2 {
      expect_refused(accept(mia, proposal), 409, "wrong_version")
      for version in [1, 3] {
        expect_refused(accept(mia, proposal, version: version), 409, "wrong_version")
      }

      expect_refused(reject(mia, proposal, version: 1), 409, "wrong_version")
      expect amounts_of(ned, "jar") == [(999, 600)]
      kill()
      start([])
    }

    expect accept(ned, proposal, version: 2).status() == 403
    expect outline(accept(mia, proposal, version: 2)) == "accepted v2 849"
    expect amounts_of(ned, "jar") == [(849, 600)]
    expect_no_rework(ned, proposal, 409, "accepted")

    other = submitted(ned, `{"percent":10}`).proposal("jar")
    expect reject(mia, other, version: 1).status() == 200
    expect_no_rework(ned, other, 409, "rejected")
  })
}

test "a rework starts from a family that was entered again, and is refused for one that's gone" {
  with_server(() => {
    root = log_in("root")
    enter(root, "jar", [pack("jar", 999, 600)])
    enter(root, "tin", [pack("tin", 999, 600)])
    proposal = submitted(root, `{"family":"jar","percent":10}`, costs: `"jar":700`).proposal("jar")
    lid = item("lid", 199, 50, `"pack":{"size":1,"product":"lid"}`)
    again = entry_of(root, "jar").replace(`"price":999`, `"price":1499`)
    expect root.put("/families/jar", again.replace("}]", "},{lid}]")).status() == 200

    shown = rework(root, proposal)
    expect amounts_in(shown, "new_") == [(1649, 700), (199, 50)]
    expect shown.json_at("items.1").starts_with(`{"sku":"lid","old_cost":50,`)

    expect_refused(rework(root, proposal, `{"sku":"tin","percent":5}`), 422, "no_match")
    expect_refused(rework(root, proposal, `{"sku":"jar","price":1650}`), 422, "ending")
    for changes in [
      `{"category":"all","percent":5}`,
      `{"family":"jar","percent":5}`,
      `{"percent":5},{"margin":40}`,
      `{"sku":"jar","percent":5},{"sku":"jar","price":1649}`,
      `{"price":1649}`,
    ] {
      expect rework(root, proposal, changes).status() == 400
    }

    expect rework(root, proposal.repricing.proposal("tin")).status() == 404
    expect show(root, proposal).body == shown.body and shown.int_at("version") == 2
    expect root.delete("/families/jar").status() == 204
    expect_no_rework(root, proposal, 422, "no_match")
  })
}

test "a rework doesn't bring back a cost that a newer one has replaced" {
  with_server(() => {
    root = log_in("root")
    enter(root, "pair", [pack("a", 999, 600), pack("b", 999, 600)])
    proposal =
      submitted(root, `{"family":"pair","percent":10}`, costs: `"a":700,"b":700`).proposal("pair")
    newer = submitted(root, `{"sku":"a","percent":5}`, costs: `"a":650`).proposal("pair")
    expect accepted_price(root, newer) == 1049
    expect status_of(root, proposal) == "stale"

    shown = rework(root, proposal)
    expect outline(shown) == "pending v2 1149 1099"
    expect amounts_in(shown, "old_") == [(1049, 650), (999, 600)]
    expect amounts_in(shown, "new_") == [(1149, 650), (1099, 700)]
    expect accept(root, proposal, version: 2).status() == 200
    expect amounts_of(root, "pair") == [(1149, 650), (1099, 700)]
    expect accepted_price(root, submitted(root, `{"sku":"a","price":899}`).proposal("pair")) == 899
  })
}

test "a rework keeps a cost that waits, and doesn't make it newer than a later one" {
  with_server(() => {
    root = log_in("root")
    enter(root, "tin", [pack("tin", 999, 600)])
    proposal = submitted(root, costs: `"tin":620`).proposal("tin")
    later = submitted(root, costs: `"tin":950`).proposal("tin")
    shown = rework(root, proposal, `{"percent":-15}`)
    expect outline(shown) == "pending v2 849" and shown.int_at("items.0.new_cost") == 620
    expect_refused(accept(root, proposal, version: 1), 409, "wrong_version")
    expect_held_up(accept(root, proposal, version: 2), "tin", 950, later)
  })
}

test "a rework uses the shop's nudge as it is now, and keeps no exact price that's been forbidden" {
  with_server(() => {
    root = log_in("root")
    proposal = blocked_tea(root)
    set_policy(root, "49,99", "6.26")
    expect outline(rework(root, proposal)) == "unchanged v2 399 749"
    set_policy(root, "49,79,99", "6.26")
    expect outline(rework(root, proposal, `{"sku":"large","price":779}`)) == "pending v3 399 779"

    set_policy(root, "49,99", "6.26")
    expect_refused(accept(root, proposal, version: 2), 409, "wrong_version")
    expect_refused(accept(root, proposal, version: 3), 422, "ending")
    expect_no_rework(root, proposal, 422, "ending")
    expect outline(rework(root, proposal, `{"percent":20}`)) == "pending v4 499 899"
  })
}

test "a rework rounds to its repricing's endings, and is refused while one of those is forbidden" {
  with_server(() => {
    root = log_in("root")
    enter(root, "jar", [pack("jar", 999, 600)])
    proposal = submitted(root, `{"percent":8}`).proposal("jar")
    set_policy(root, "49,79,99", "5")
    expect outline(rework(root, proposal)) == "pending v2 1099"
    set_policy(root, "99", "5")
    expect_refused(rework(root, proposal, `{"sku":"jar","price":1099}`), 422, "ending")
    expect_no_rework(root, proposal, 422, "ending")
  })
}

test "a suggestion has the smallest nudge that would do, from the shop's up, and changes nothing" {
  with_server(() => {
    (root, ned) = (log_in("root"), hire("ned", "merchandiser"))
    proposal = blocked_tea(root)
    changes = `"changes":[{"sku":"small","price":399},{"sku":"large","price":749}]}`
    expect suggest(ned, proposal).body == `{"max_nudge":6.26,` + changes
    expect outline(show(ned, proposal)) == "blocked v1"
    expect suggest(ned, proposal.repricing.proposal("teas")).status() == 404

    set_policy(root, "49,99", "7")
    expect suggest(ned, proposal).body == `{"max_nudge":7.00,` + changes
  })
}

test "a blocked cost is settled by reworking its proposal with the suggested prices" {
  with_server(() => {
    root = log_in("root")
    enter(root, "box", [pack("box", 999, 600)])
    cost = submitted(root, costs: `"box":950`).proposal("box")
    sale = submitted(root, `{"sku":"box","price":749}`).proposal("box")
    expect status_of(root, cost) == "blocked"
    expect_blocked(show(root, sale), "margin_floor", "box", needed: 849, limit: 749)
    expect outline(rework(root, sale, `{"sku":"box","price":849}`)) == "pending v2 849"
    expect_held_up(accept(root, sale, version: 2), "box", 950, cost)

    suggested = suggest(root, cost)
    expect suggested.body == `{"max_nudge":30.04,"changes":[{"sku":"box","price":1299}]}`
    expect outline(rework(root, cost, suggested.json_at("changes.0"))) == "pending v2 1299"
    expect accept(root, cost, version: 2).status() == 200
    expect amounts_of(root, "box") == [(1299, 950)]
  })
}

test "a cost that no nudge would cover has no suggestion, and its rework is blocked again" {
  with_server(() => {
    root = log_in("root")
    enter(root, "pot", [pack("pot", 999, 600)])
    proposal = submitted(root, costs: `"pot":9500`).proposal("pot")
    expect_refused(suggest(root, proposal), 422, "no_repair")
    expect outline(rework(root, proposal)) == "blocked v2"
  })
}
