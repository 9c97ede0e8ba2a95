// The shop's policy, and the families that a manager enters by hand.
import server/scenarios { anonymous, kill, start }
import ./helpers/families { boxes, enter, pack, prices }
import ./helpers/server { hire, log_in, with_server }

with scenarios

test "the policy is checked, and survives a crash" {
  with_server(() => {
    root = log_in("root")
    expect anonymous().get("/policy").status() == 401
    expect root.get("/policy").body == `{"endings":[49,99],"max_nudge":5.00}`
    expect root.put("/policy", `{"endings":[],"max_nudge":5}`).status() == 400
    expect root.put("/policy", `{"endings":[100],"max_nudge":5}`).status() == 400
    expect root.put("/policy", `{"endings":[95],"max_nudge":-1}`).status() == 400
    expect root.put("/policy", `{"endings":[95],"max_nudge":2.5}`).status() == 200

    kill()
    start([])
    expect root.get("/policy").body == `{"endings":[95],"max_nudge":2.50}`
  })
}

test "a manager adds, replaces and deletes a family" {
  with_server(() => {
    (mia, ned) = (hire("mia", "manager"), hire("ned", "merchandiser"))
    expect ned.put("/families/tea", boxes("tea", 399, 749)).status() == 403
    first = mia.put("/families/tea", boxes("tea", 399, 749))
    expect first.status() == 201

    revised = boxes("tea", 449, 849, revision: first.text_at("revision"))
    expect mia.put("/families/tea", boxes("tea", 449, 849)).text_at("error") == "stale"
    expect mia.put("/families/tea", revised).status() == 200
    expect mia.put("/families/tea", revised).text_at("error") == "stale"

    kill()
    start([])
    expect prices(ned, "tea") == (449, 849)
    expect ned.delete("/families/tea").status() == 403
    expect mia.delete("/families/tea").status() == 204
    expect ned.get("/families/tea").status() == 404
  })
}

test "families are listed by their ids, in pages of 1 to 200" {
  with_server(() => {
    root = log_in("root")
    for id in ["c", "a", "b"] { enter(root, id, [pack(id, 999, 0)]) }
    first = root.get("/families?limit=2")
    expect first.int_at("families.size") == 2
    expect first.text_at("families.0.id") == "a" and first.text_at("families.1.id") == "b"

    last = root.get("/families?limit=2&from={first.text_at("next")}")
    expect last.int_at("families.size") == 1 and last.text_at("families.0.id") == "c"
    expect not last.body.contains(`"next"`)
    for limit in [0, 201] { expect root.get("/families?limit={limit}").status() == 400 }
  })
}

test "a family that breaks a rule is refused, with the items at fault" {
  with_server(() => {
    root = log_in("root")
    refused = root.put("/families/tea", boxes("tea", 399, 799))
    expect refused.status() == 422 and refused.text_at("error") == "unit_price"
    expect refused.text_at("sku") == "tea-l" and refused.text_at("related.0") == "tea-s"
    expect root.put("/families/tea", boxes("tea", 249, 449)).text_at("error") == "margin_floor"
    expect root.put("/families/tea", `{"category":"a","items":[]}`).status() == 400
    shapeless = `{"category":"a","items":[{"sku":"a","price":99,"cost":0,"min_margin":0}]}`
    expect root.put("/families/tea", shapeless).status() == 400

    expect root.put("/families/tea", boxes("tea", 399, 749)).status() == 201
    expect root.put("/families/jam", boxes("tea", 399, 749)).text_at("error") == "duplicate_sku"
    expect root.get("/families").int_at("families.size") == 1
  })
}

test "an ending can't be used until it's permitted, or forbidden while it's used" {
  with_server(() => {
    root = log_in("root")
    expect root.put("/families/tea", boxes("tea", 399, 795)).text_at("error") == "ending"
    expect root.put("/policy", `{"endings":[95,99],"max_nudge":5}`).status() == 200
    expect root.put("/families/tea", boxes("tea", 399, 795)).status() == 201

    refused = root.put("/policy", `{"endings":[99],"max_nudge":5}`)
    expect refused.status() == 422 and refused.text_at("sku") == "tea-l"
  })
}
