// The sample patterns that the tests share.
import json
import ./design { Alteration, Design, Edge, Follows, Length, Symptom, Zone }
import ./pattern { Pattern }
import ./sizing { Body }

const blouse_file: [u8] = embed "../examples/blouse.json"
const sash_file: [u8] = embed "../examples/sash.json"

pub fn sash_json() -> Text { sash_file.utf8_lossy() }

pub fn blouse_json() -> Text { blouse_file.utf8_lossy() }

pub fn blouse() -> Pattern { Pattern(json.decode_strict<Design>(blouse_json())) }

// The blouse, with one piece of its JSON replaced.
pub fn blouse_with(from: Str, to: Str) -> Pattern {
  expect blouse_json().count(from) == 1
  Pattern(json.decode_strict<Design>(blouse_json().replace(from, to)))
}

// The blouse, with a bust and hips that follow the sewist's measurements.
pub fn tunic() -> Design {
  var design = blouse().design
  design.alterations["bust fullness"].follows = Follows { measurement: "bust", percent: 25 }
  design.alterations["hip width"] = Alteration {
    instructions: "Move the side seam out at the hip by the amount.",
    min_mm: -20,
    max_mm: 40,
    graded_mm: [0, 10, 23, 35],
    edge_percent: Map.of_pairs([("front side", 10)]),
    width_percent: Map.of_pairs([("front", 100), ("back", 100)]),
    follows: Follows { measurement: "hip", percent: 25 },
  }

  design.symptoms.push(Symptom {
    name: "tight hips",
    zone: :hips,
    question: "Does the hem ride up, or pull across your hips?",
    remedy: "hip width",
    usual_mm: 10,
  })

  design
}

// A sash with the options that the access test doesn't find in the blouse.
pub fn sampler_json() -> Text {
  var design = json.decode_strict<Design>(sash_json())
  design.pieces["sash"].on_fold = true
  design.alterations["length"].follows = Follows { measurement: "waist", percent: 100 }
  design.edges["side"] = Edge { piece: "sash", runs: :down, length_mm: [1_500, 1_700] }
  design.symptoms = Zone.all.map(zone => Symptom { ..design.symptoms[0], name: zone.name, zone })
  json.encode(design)
}

pub fn body(bust: Length, waist: Length, hip: Length) -> Body {
  Map.of_pairs([("bust", bust), ("waist", waist), ("hip", hip)])
}
