// The sample patterns that the tests share.
import json
import ./design { Design, Edge, Follows, Length, Symptom, Zone }
import ./fitting { Fitting }
import ./pattern { Pattern }
import ./sizing { Body }

const blouse_file: [u8] = embed "../examples/blouse.json"
const sash_file: [u8] = embed "../examples/sash.json"
const tunic_file: [u8] = embed "../examples/tunic.json"

pub fn sash_json() -> Text { sash_file.utf8_lossy() }

pub fn blouse_json() -> Text { blouse_file.utf8_lossy() }

pub fn blouse() -> Pattern { Pattern(json.decode_strict<Design>(blouse_json())) }

// The blouse, with one piece of its JSON replaced.
pub fn blouse_with(from: Str, to: Str) -> Pattern {
  expect blouse_json().count(from) == 1
  Pattern(json.decode_strict<Design>(blouse_json().replace(from, to)))
}

// The blouse, with a bust and hips that follow the sewist's measurements.
pub fn tunic() -> Design { json.decode_strict<Design>(tunic_file) }

// A sash with the options that the access test doesn't find in the blouse.
pub fn sampler_json() -> Text {
  var design = json.decode_strict<Design>(sash_json())
  design.pieces["sash"].on_fold = true
  design.alterations["length"].follows = Follows { measurement: "waist", percent: 100 }
  design.edges["side"] = Edge { piece: "sash", runs: :down, length_mm: [1_500, 1_700] }
  design.symptoms = Zone.all.map(zone => Symptom { ..design.symptoms[0], name: zone.name, zone })
  json.encode(design)
}

pub fn body(bust: Length, waist: Length, hip: Length) -> Body {
  Map.of_pairs([("bust", bust), ("waist", waist), ("hip", hip)])
}

// A new fitting for a body that's exactly size 12, in the blouse or the tunic.
pub fn size_12(take pattern: Pattern = blouse()) -> Fitting {
  Fitting(Frozen.of(pattern), body(870, 670, 920))
}
