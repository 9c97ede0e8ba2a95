// Accepting and rejecting a proposal, and deleting its repricing.
import server/scenarios
import ./helpers/families { boxes, open_shop, prices, revision_of }
import ./helpers/proposals { accept, decide, reject, show, submitted }
import ./helpers/server { expect_refused, with_server }

with scenarios

test "a manager accepts one family at a time, and a blocked one keeps its prices" {
  with_server(() => {
    (mia, ned) = open_shop()
    repricing = submitted(ned, `{"percent":6},{"family":"tea","percent":25}`)
    expect accept(ned, repricing.proposal("jam")).status() == 403
    expect accept(mia, repricing.proposal("jam")).text_at("reviewed.by") == "mia"
    expect prices(ned, "jam") == (1049, 1599) and prices(ned, "tea") == (399, 749)
    expect accept(mia, repricing.proposal("jam")).text_at("error") == "accepted"
    expect accept(mia, repricing.proposal("coffee")).text_at("error") == "blocked"
    expect accept(mia, repricing.proposal("cocoa")).status() == 404

    expect reject(ned, repricing.proposal("tea")).status() == 403
    expect reject(mia, repricing.proposal("tea")).text_at("status") == "rejected"
    expect reject(mia, repricing.proposal("jam")).text_at("error") == "accepted"
    expect accept(mia, repricing.proposal("tea")).text_at("error") == "rejected"
    expect prices(ned, "coffee") == (349, 649) and prices(ned, "tea") == (399, 749)
  })
}

test "a proposal starts at version 1, and any other is refused before anything else about it" {
  with_server(() => {
    (mia, ned) = open_shop()
    (repricing, verb) = (submitted(ned, `{"percent":6}`), each("accept", "reject"))
    (jam, coffee) = (repricing.proposal("jam"), repricing.proposal("coffee"))
    expect show(ned, jam).int_at("version") == 1 and show(ned, coffee).int_at("version") == 1
    for version in [-1, 0, 2] {
      expect_refused(decide(mia, jam, verb, version), 409, "wrong_version")
    }

    for text in ["", "one"] {
      expect mia.post("{jam.path()}/{verb}?version={text}", "").status() == 400
    }

    expect_refused(decide(mia, coffee, verb, 2), 409, "wrong_version")
    expect decide(mia, repricing.proposal("cocoa"), verb, 2).status() == 404

    expect decide(mia, jam, verb, 1).text_at("status") == "{verb}ed"
    expect_refused(decide(mia, jam, verb, 2), 409, "wrong_version")
  })
}

test "a proposal is stale once its family is repriced, edited or deleted" {
  with_server(() => {
    (mia, ned) = open_shop()
    (first, second) = (submitted(ned, `{"percent":25}`), submitted(ned, `{"percent":30}`))
    expect accept(mia, second.proposal("jam")).status() == 200
    revision = revision_of(mia, "tea")
    expect mia.put("/families/tea", boxes("tea", 449, 749, revision: revision)).status() == 200
    expect mia.delete("/families/coffee").status() == 204
    expect mia.get(first.path()).int_at("families.stale") == 3

    expect mia.put("/families/coffee", boxes("coffee", 349, 649)).status() == 201
    for id in ["coffee", "jam", "tea"] {
      expect accept(mia, first.proposal(id)).text_at("error") == "stale"
    }
  })
}

test "a proposal is refused while the policy has become too strict for it" {
  with_server(() => {
    (mia, ned) = open_shop()
    proposal = submitted(ned, `{"sku":"jam-l","percent":36}`).proposal("jam")
    expect mia.put("/policy", `{"endings":[49,99],"max_nudge":1}`).status() == 200
    expect accept(mia, proposal).text_at("error") == "nudge_limit"
    expect mia.put("/policy", `{"endings":[49,99],"max_nudge":5}`).status() == 200
    expect accept(mia, proposal).status() == 200
    expect prices(ned, "jam") == (999, 1949)
  })
}

test "deleting a repricing withdraws what's pending, and keeps what was accepted" {
  with_server(() => {
    (mia, ned) = open_shop()
    repricing = submitted(ned, `{"percent":25}`)
    expect accept(mia, repricing.proposal("jam")).status() == 200
    expect ned.delete(repricing.path()).status() == 403
    expect mia.delete(repricing.path()).status() == 204
    expect accept(mia, repricing.proposal("tea")).status() == 404
    expect prices(ned, "jam") == (1249, 1899)
  })
}
