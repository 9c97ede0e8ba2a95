// Which sizes, grades and bundles are compared with each other.
import server/scenarios
import ./helpers/families { boxes, cans, enter, item, open_shop, pack, prices, put_family }
import ./helpers/proposals { accept, show, steps, submitted }
import ./helpers/server { log_in, with_server }

with scenarios

fn can_and_six() -> List<Text> { [pack("can", 149, 50), cans("six", 6, 599, 300)] }

test "six percent doesn't leave a large plain box a worse deal than two small fine ones" {
  with_server(() => {
    (mia, ned) = open_shop()
    graded = boxes("cocoa", 399, 749).replace(`"size":250`, `"size":250,"grade":1`)
    expect mia.put("/families/cocoa", graded).status() == 201
    _ = accept(mia, submitted(ned, `{"family":"cocoa","percent":6}`).proposal("cocoa"))
    expect prices(ned, "cocoa") == (399, 749)

    steeper = submitted(ned, `{"family":"cocoa","percent":25}`).proposal("cocoa")
    expect accept(mia, steeper).status() == 200
    expect prices(ned, "cocoa") == (499, 949)
    by_hand = graded.replace("cocoa", "chai").replace("749", "799")
    expect mia.put("/families/chai", by_hand).text_at("error") == "unit_price"
  })
}

test "twelve cans are never made a worse deal than two sixes" {
  with_server(() => {
    root = log_in("root")
    refused = put_family(root, "cola", can_and_six() + [cans("twelve", 12, 1399, 600)])
    expect refused.status() == 422 and refused.text_at("error") == "unit_price"
    expect refused.text_at("sku") == "twelve" and refused.json_at("related") == `["six"]`
    enter(root, "cola", can_and_six() + [cans("twelve", 12, 1149, 600)])

    nudged = show(root, submitted(root, `{"family":"cola","percent":3}`).proposal("cola"))
    expect nudged.text_at("status") == "unchanged"
    expect steps(nudged, 2) == ["request 1183", "ending 1199", "unit_price 1149"]
    expect nudged.json_at("items.2.adjustments.2.related") == `["six"]`

    expect show(root, submitted(root, `{"sku":"twelve","percent":22}`).proposal("cola")).contains(
      `{"cause":"unit_price","sku":"twelve","related":["six"],"needed":1149,"limit":1330,`
    )
  })
}

test "twelve cans cost no less than six, but equal counts and mixed bundles aren't compared" {
  with_server(() => {
    root = log_in("root")
    refused = put_family(root, "cola", can_and_six() + [cans("twelve", 12, 549, 300)])
    expect refused.status() == 422 and refused.text_at("error") == "pack_price"
    enter(
      root,
      "cola",
      can_and_six() + [
        cans("other six", 6, 649, 300),
        item("glass", 99, 20, `"pack":{"size":1,"product":"glass"}`),
        item("party", 1399, 600, `"bundle":{"can":12,"glass":1}`),
      ],
    )
  })
}
