// Submitting a repricing, and the prices that it proposes.
import server/scenarios { Reply, TestClient }
import ./helpers/families { boxes, enter, enter_tea, open_shop, pack, prices }
import ./helpers/proposals {
  accept, expect_blocked, outline, show, status_of, steps, submit, submitted, suggest,
}
import ./helpers/server { expect_refused, log_in, with_server }

with scenarios

// Enters a family of one item, and returns what's proposed for it with just the ending 99.
fn rounded_to_99(client: TestClient, id: Str, price: Int, percent: Str) -> Reply {
  enter(client, id, [pack(id, price, 10)])
  change = "\{\"sku\":\"{id}\",\"percent\":{percent}}"
  show(client, submitted(client, change, endings: "99").proposal(id))
}

test "a repricing shows each adjustment with its cause, and changes no price by itself" {
  with_server(() => {
    (mia, ned) = open_shop()
    repricing = submitted(ned, `{"percent":6}`)
    expect mia.get(repricing.path()).text_at("submitted.by") == "ned"
    expect mia.get(repricing.path()).int_at("families.pending") == 1

    large = show(mia, repricing.proposal("tea")).json_at("items.1")
    expect large.starts_with(
      `{"sku":"tea-l","percent":6.00,"old_cost":400,"new_cost":400,"old_price":749,"new_price":749,`
    )
    expect large.contains(`{"cause":"request","from":749,"to":794,`)
    expect large.contains(`{"cause":"ending","from":794,"to":799,`)
    expect large.contains(`{"cause":"unit_price","from":799,"to":749,"related":["tea-s"],`)

    blocked = mia.get("{repricing.path()}/families?status=blocked")
    expect blocked.int_at("families.size") == 1 and blocked.text_at("families.0.family") == "coffee"
    expect blocked.json_at("families.0.blocked_by").starts_with(
      `{"cause":"unit_price","sku":"coffee-l","related":["coffee-s"],"needed":649,"limit":651,`
    )
    expect prices(ned, "jam") == (999, 1499)
  })
}

test "a target margin is rounded up, and a nudge may then take a price below it" {
  with_server(() => {
    root = log_in("root")
    enter(root, "tea", [pack("small", 1099, 600, size: 250), pack("large", 2149, 1260, size: 500)])
    shown = show(root, submitted(root, `{"margin":40}`).proposal("tea"))
    expect outline(shown) == "pending v1 1049 2049"
    expect steps(shown, 1) == ["request 2100", "ending 2149", "unit_price 2049"]
    expect shown.json_at("items.1.adjustments.2.related") == `["small"]`
  })
}

test "repricings are listed from the newest, and lists come in pages" {
  with_server(() => {
    (_, ned) = open_shop()
    _ = submit(ned, `{"family":"jam","margin":80}`)
    repricing = submitted(ned, `{"percent":20}`)
    expect ned.get("/repricings").text_at("repricings.0.id") == repricing.id
    next = ned.get("{repricing.path()}/families?limit=2").text_at("next")
    expect ned.get("{repricing.path()}/families?from={next}").text_at("families.0.family") == "tea"
    expect ned.get("/repricings/other/families").status() == 404
  })
}

test "a change that's unclear or covers nothing is refused" {
  with_server(() => {
    (_, ned) = open_shop()
    for changes in [
      "",
      `{"family":"tea"}`,
      `{"percent":6,"margin":40}`,
      `{"sku":"tea-s","price":449,"percent":6}`,
      `{"sku":"tea-s","price":449,"margin":40}`,
      `{"sku":"tea-s","price":0}`,
      `{"sku":"tea-s","price":1000000049}`,
      `{"family":"tea","price":449}`,
      `{"category":"drinks","price":449}`,
      `{"price":449}`,
      `{"percent":-100}`,
      `{"percent":6.001}`,
      `{"margin":100}`,
      `{"family":"tea","sku":"tea-s","percent":6}`,
      `{"category":null,"percent":6}`,
      `{"categroy":"food","percent":6}`,
      `{"sku":"tea-s","percent":6},{"sku":"tea-s","percent":7}`,
    ] {
      expect submit(ned, changes).status() == 400
    }

    expect submit(ned, `{"category":"fod","percent":6}`).text_at("error") == "no_match"
    expect ned.get("/repricings").int_at("repricings.size") == 0
  })
}

test "a blocked family is told of a price that it could have" {
  with_server(() => {
    root = log_in("root")
    enter(root, "tea", [pack("small", 399, 100, size: 250), pack("large", 749, 200, size: 500)])
    expect show(root, submitted(root, `{"percent":6}`).proposal("tea"))
      .contains(`{"cause":"unit_price","sku":"large","related":["small"],"needed":749,"limit":760,`)
  })
}

test "a limit that comes from the margin floor is rounded up to an ending" {
  with_server(() => {
    root = log_in("root")
    enter(root, "jam", [pack("jar", 399, 100, size: 250), pack("tub", 749, 200, size: 500)])
    shown = show(root, submitted(root, `{"percent":6}`, costs: `"tub":590`).proposal("jam"))
    expect_blocked(shown, "unit_price", "tub", needed: 749, limit: 799)
  })
}

test "a shop moves its prices to a new ending, and then forbids the old ones" {
  with_server(() => {
    (mia, ned) = open_shop()
    expect submit(ned, `{"percent":0}`, endings: "95").text_at("error") == "ending"
    expect mia.put("/policy", `{"endings":[49,95,99],"max_nudge":30}`).status() == 200
    earlier = submitted(ned, `{"family":"jam","percent":10}`)

    repricing = submitted(ned, `{"percent":0}`, endings: "95")
    for id in ["coffee", "jam", "tea"] {
      expect mia.put("/policy", `{"endings":[95],"max_nudge":5}`).status() == 422
      expect accept(mia, repricing.proposal(id)).status() == 200
    }

    expect mia.put("/policy", `{"endings":[95],"max_nudge":5}`).status() == 200
    expect accept(mia, earlier.proposal("jam")).status() == 409
    expect prices(ned, "tea") == (395, 695)
  })
}

test "a repricing's endings don't move an item that none of its changes covers" {
  with_server(() => {
    (mia, ned) = open_shop()
    expect mia.put("/families/salt", boxes("salt", 349, 549)).status() == 201
    proposal = submitted(ned, `{"sku":"salt-l","percent":10}`, endings: "99").proposal("salt")
    shown = accept(mia, proposal)
    expect prices(ned, "salt") == (349, 599)
    expect shown.int_at("items.0.adjustments.size") == 0
  })
}

test "a repricing's endings don't round a cut to a rise, or a rise to a cut" {
  with_server(() => {
    root = log_in("root")
    expect root.put("/policy", `{"endings":[29,49,79,99],"max_nudge":5}`).status() == 200
    expect steps(rounded_to_99(root, "tea", 1079, "-2")) == ["request 1057", "ending 999"]
    expect steps(rounded_to_99(root, "jam", 1029, "1")) == ["request 1039", "ending 1099"]
    expect steps(rounded_to_99(root, "oil", 1049, "-0.01")) == ["ending 999"]
    expect steps(rounded_to_99(root, "salt", 1049, "0")) == ["ending 1099"]
    expect rounded_to_99(root, "gum", 49, "-10")
      .contains(`"blocked_by":{"cause":"ending","sku":"gum","related":[],"needed":99,"limit":49,`)
  })
}

test "an exact price stays as it's sent, and its family is nudged around it" {
  with_server(() => {
    root = log_in("root")
    enter_tea(root)
    proposal =
      submitted(root, `{"family":"tea","percent":6},{"sku":"large","price":2299}`).proposal("tea")
    shown = show(root, proposal)
    expect steps(shown, 0) == ["request 1165", "ending 1149", "unit_price 1199"]
    expect steps(shown, 1) == ["request 2299"]
    expect shown.json_at("items.0").starts_with(`{"sku":"small","percent":6.00,"old_cost":600,`)
    expect shown.json_at("items.1").starts_with(`{"sku":"large","price":2299,"old_cost":1200,`)

    expect accept(root, proposal).status() == 200
    expect prices(root, "tea") == (1199, 2299)
  })
}

test "an old price that's sent again is held, even if that blocks its family" {
  with_server(() => {
    root = log_in("root")
    enter_tea(root)
    held = `{"sku":"small","price":1099}`
    expect status_of(root, submitted(root, held).proposal("tea")) == "unchanged"

    raised = submitted(root, held + `,{"family":"tea","percent":6}`).proposal("tea")
    expect_blocked(show(root, raised), "unit_price", "large", needed: 2149, limit: 2185)
    both = submitted(root, held + `,{"sku":"large","price":2249}`).proposal("tea")
    expect_blocked(show(root, both), "unit_price", "large", needed: 2149, limit: 2249)
    expect_refused(suggest(root, both), 422, "no_repair")
  })
}

test "an exact price needs one of the shop's endings, whatever the repricing's are" {
  with_server(() => {
    root = log_in("root")
    enter_tea(root)
    expect_refused(submit(root, `{"sku":"small","price":1150}`), 422, "ending")
    shown =
      show(root, submitted(root, `{"sku":"small","price":1149}`, endings: "99").proposal("tea"))
    expect shown.text_at("status") == "pending" and shown.int_at("items.0.new_price") == 1149
  })
}
