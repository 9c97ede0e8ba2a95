// Writes that are sent again with the same idempotency key. A test that calls `simulate` runs many
// times, with a crash, a power loss or a disk fault at each write in turn.
import tasks
import server/scenarios { Reply, TestClient }
import ./helpers/families { amounts_of, boxes, enter, enter_tea, open_shop, pack, prices }
import ./helpers/proposals {
  accept, accepted, blocked_tea, expect_held_up, outline, repricing_body, rework, show, status_of,
  submit, submitted, undo,
}
import ./helpers/server { expect_refused, hire, log_in, with_server }

with scenarios

// A write that succeeded, with its idempotency key in the client's headers.
data Saved { client: TestClient, method: Text, path: Text, body: Text, reply: Reply }

type Retrier { client: TestClient, saved: List<Saved> = [] }

// Makes a write, and then repeats every one so far.
fn Retrier.write(edit self, method: Str, path: Str, body: Str = "") -> Reply {
  client = @client.with_header("idempotency-key", "write-{@saved.size}")
  reply = client.call(method, path, body)
  expect reply.status() < 300
  @saved.push(Saved { client, method, path, body, reply })

  catalog = @client.get("/families").body
  for earlier in @saved {
    again = earlier.client.call(earlier.method, earlier.path, earlier.body)
    expect again.status() == earlier.reply.status() and again.body == earlier.reply.body
  }

  expect @client.get("/families").body == catalog
  reply
}

test "each kind of write to the shop gets its first reply again, whatever has changed since" {
  with_server(() => {
    var mia = Retrier { client: hire("mia", "manager") }
    _ = mia.write("PUT", "/policy", `{"endings":[49,95,99],"max_nudge":7}`)
    for id in ["jam", "tea"] {
      _ = mia.write("PUT", "/families/{id}", boxes(id, 999, 1499, id))
    }

    ids = [
      repricing_body(`{"percent":10}`),
      repricing_body(`{"percent":10}`, endings: "95"),
      repricing_body(`{"category":"jam","percent":10}`),
      repricing_body(`{"family":"jam","percent":10}`),
      repricing_body(`{"sku":"jam-s","percent":10}`),
      repricing_body(costs: `"jam-s":210`),
    ].map(body => mia.write("POST", "/repricings", body).text_at("id"))

    _ = mia.write("POST", "/repricings/{ids[0]}/families/tea/accept")
    _ = mia.write("POST", "/repricings/{ids[0]}/families/tea/undo")
    _ = mia.write("POST", "/repricings/{ids[1]}/families/tea/rework", `{}`)
    _ = mia.write("POST", "/repricings/{ids[1]}/families/tea/reject?version=2")
    _ = mia.write("POST", "/repricings/{ids[0]}/families/jam/reject")
    _ = mia.write("PUT", "/policy", `{"endings":[49,99],"max_nudge":0}`)
    _ = mia.write("DELETE", "/repricings/{ids[0]}")
    for id in ["jam", "tea"] { _ = mia.write("DELETE", "/families/{id}") }
    expect mia.client.get("/repricings").int_at("repricings.size") == 5
  })
}

test "a retry of a repricing that was saved isn't told that it was refused" {
  with_server(() => {
    (mia, ned) = open_shop()
    keyed = ned.with_header("idempotency-key", "once")
    first = submit(keyed, `{"category":"food","percent":10},{"family":"tea","percent":25}`)
    expect mia.delete("/families/jam").status() == 204

    again = submit(keyed, `{"category":"food","percent":10},{"family":"tea","percent":25}`)
    expect again.status() == 201 and again.body == first.body
  })
}

test "a write that was refused is tried afresh under the same key" {
  with_server(() => {
    root = log_in("root")
    enter(root, "box", [pack("box", 999, 600)])
    cost = submitted(root, costs: `"box":950`).proposal("box")
    sale = submitted(root, `{"percent":-15}`).proposal("box")
    keyed = root.with_header("idempotency-key", "once")
    expect_held_up(accept(keyed, sale), "box", 950, cost)
    expect root.delete(cost.repricing.path()).status() == 204

    second = accept(keyed, sale)
    expect second.status() == 200 and amounts_of(root, "box") == [(849, 600)]
    third = accept(keyed, sale)
    expect third.status() == 200 and third.body == second.body
    expect_refused(accept(root, sale), 409, "accepted")
  })
}

test "whatever fails, a family changes whole or not at all, and a retry does nothing twice" {
  with_server(() => {
    (mia, ned) = open_shop()
    repricing = submitted(ned, `{"percent":25}`)
    keyed = ned.with_header("idempotency-key", "once")
    replies = simulate(() => tasks.map_index(2, i => {
      if i == 0 { accept(mia, repricing.proposal("jam")) } else { submit(keyed, `{"percent":10}`) }
    }))

    status = status_of(ned, repricing.proposal("jam"))
    if replies[0].end is :status(200) { expect status == "accepted" }
    expect prices(ned, "jam") == if status == "accepted" { (1249, 1899) } else { (999, 1499) }
    expect accept(mia, repricing.proposal("jam")).status()
      == if status == "accepted" { 409 } else { 200 }
    expect prices(ned, "jam") == (1249, 1899)

    retried = submitted(keyed, `{"percent":10}`)
    expect ned.get("{retried.path()}/families").int_at("families.size") == 3
    expect ned.get("/repricings").int_at("repricings.size") == 2
  })
}

test "whatever fails, a rework that's retried makes one new version" {
  with_server(() => {
    root = log_in("root")
    (proposal, keyed) = (blocked_tea(root), root.with_header("idempotency-key", "once"))
    first = simulate(() => rework(keyed, proposal, `{"percent":20}`))
    if first.end is :status(200) { expect show(root, proposal).body == first.body }
    expect outline(rework(keyed, proposal, `{"percent":20}`)) == "pending v2 499 899"
    expect outline(show(root, proposal)) == "pending v2 499 899"
  })
}

test "whatever fails, an undo puts back both prices or neither, and a retry gets its first reply" {
  with_server(() => {
    root = log_in("root")
    enter_tea(root)
    (proposal, keyed) =
      (accepted(root, "tea", `{"percent":6}`), root.with_header("idempotency-key", "once"))
    first = simulate(() => undo(keyed, proposal))
    if first.end is :status(200) { expect show(root, proposal).body == first.body }
    is_undone = status_of(root, proposal) == "undone"
    expect prices(root, "tea") == if is_undone { (1099, 2149) } else { (1149, 2249) }

    expect outline(undo(keyed, proposal)) == "undone v1 1149 2249"
    expect amounts_of(root, "tea") == [(1099, 600), (2149, 1200)]
  })
}
