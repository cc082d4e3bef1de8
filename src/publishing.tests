// Publishing, browsing and withdrawing patterns, through the real server.
import json
import server/scenarios { anonymous }
import ./clients { as_ann, blamed, publish, sign_up }
import ./design { Follows, Length, Measurement, Weight }
import ./samples { blouse_json }

test "a member publishes a pattern, and is told where a bad one is wrong" with scenarios {
  as_ann(ann => {
    published = ann.post("/patterns", blouse_json())
    expect published.status() == 201 and published.text_at("publisher") == "ann"
    expect anonymous().post("/patterns", blouse_json()).status() == 401

    refused = ann.post("/patterns", blouse_json().replace("[830, 870, ", "["))
    expect blamed(refused) == "measurements.bust.body_mm"
    expect refused.contains("must have one value for each size")

    // A name that's entered twice mustn't silently replace the first.
    expect ann.post("/patterns", blouse_json().replace(`"hip":`, `"waist":`)).status() == 400
  })
}

test "a pattern isn't published if a measurement that picks the size falls" with scenarios {
  backward_sash =
    samples.sash_json().replace(`["S", "L"]`, `["L", "S"]`).replace("[700, 900]", "[900, 700]")
  (entered, field) = each(
    (blouse_json().replace("870, 920,", "870, 92,"), "measurements.bust.body_mm[2]"),
    (backward_sash, "measurements.waist.body_mm[1]"),
  )

  as_ann(ann => {
    refused = ann.post("/patterns", entered)
    expect blamed(refused) == field
    expect refused.text_at("message").contains("sizes go from smallest to largest")
    expect ann.get("/patterns").int_at("patterns.size") == 0
  })
}

test "a measurement may be equal in two sizes, and may fall if it has no weight" with scenarios {
  as_ann(ann => {
    for (row, weight) in [("[640,670,670,760]", 1), ("[640,670,660,760]", 0)] {
      entered = blouse_json().replace("[640, 670, 710, 760]", "{row}, \"weight\": {weight}")
      published = ann.post("/patterns", entered)
      expect published.status() == 201
      shown = ann.get("/patterns/{published.text_at("id")}")
      expect shown.json_at("pattern.measurements.waist.body_mm") == row
    }
  })
}

test "the lists for pieces, edges, ease and grading may fall" with scenarios {
  var design = samples.blouse().design
  for _, edit piece in design.pieces {
    piece.width_mm.reverse()
    piece.length_mm.reverse()
  }

  for _, edit edge in design.edges { edge.length_mm.reverse() }
  for edit seam in design.seams { seam.ease_mm.reverse() }
  for _, edit alteration in design.alterations { alteration.graded_mm.reverse() }
  as_ann(ann => {
    expect ann.post("/patterns", json.encode(design)).status() == 201
  })
}

// There are few girths, so that a row often stays level.
type Girth = Int where 800 <= it <= 802

data ChartRow { girths: [Girth; 4], weight: Weight, is_followed: Bool }

test "a chart is refused just if a weighted or followed row falls, and the reply says where" (
  waist: ChartRow,
  hip: ChartRow,
) with scenarios {
  var design = samples.blouse().design, faults = List<Text>()
  for (name, row, follower) in [("waist", waist, "back width"), ("hip", hip, "body length")] {
    body_mm = List<Length>.filled_by(4, size => row.girths[size])
    design.measurements[name] = Measurement { body_mm, weight: row.weight }
    if row.is_followed {
      design.alterations[follower].follows = Follows { measurement: name, percent: 0 }
    }

    picks_size = row.weight > 0 or row.is_followed
    falls = [1, 2, 3].filter(size => picks_size and row.girths[size - 1] > row.girths[size])
    if falls.first() is some(size) { faults.push("measurements.{name}.body_mm[{size}]") }
  }

  as_ann(ann => {
    reply = ann.post("/patterns", json.encode(design))
    if faults.is_empty() {
      expect reply.status() == 201
    } else {
      expect reply.status() == 400 and faults.has(reply.text_at("field"))
    }
  })
}

test "every member can browse the catalog, but only a publisher withdraws a pattern"
    with scenarios {
  as_ann(ann => {
    pat = sign_up("pat")
    (first, second) = (publish(pat, blouse_json()), publish(pat, blouse_json()))
    page = ann.get("/patterns?limit=1")
    expect page.text_at("patterns.0.id") == first
    expect ann.get("/patterns?from={page.text_at("next")}").text_at("patterns.0.id") == second
    expect ann.get("/patterns/{first}").int_at("pattern.measurements.bust.body_mm.1") == 870

    expect ann.delete("/patterns/{first}").status() == 403
    expect pat.delete("/patterns/{first}").status() == 204
    expect ann.get("/patterns/{first}").status() == 404
  })
}
