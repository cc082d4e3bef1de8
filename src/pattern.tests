import error
import ./design { Zone }
import ./samples { blouse_with }

// The field that's blamed when the blouse is entered with this slip.
fn blamed(from: Str, to: Str) -> Text? {
  _ = blouse_with(from, to) catch error.Error(e) { return error.field_of(e) }
  none
}

test "a size chart has distinct sizes, and a value for each" {
  expect blamed(`"14", "16"`, `"14", "14"`) == "sizes"
  expect blamed("[640, 670, 710, 760]", "[640, 670, 710]") == "measurements.waist.body_mm"
  expect blamed(`"weight": 3`, `"weight": 0`) is none
}

test "a size chart needs a measurement to pick a size by" {
  expect Pattern(Design { ..samples.blouse().design, measurements: Map() }) fails error.Error {
    status: 400,
    ..,
  }
}

test "pieces and edges have every size, and an edge is on a piece" {
  expect blamed("[270, 280, 292, 305]", "[270]") == "pieces.front.width_mm"
  expect blamed("[620, 626, 632, 638]", "[]") == "pieces.front.length_mm"
  expect blamed("[120, 123, 126, 129]", "[1, 2, 3, 4, 5]") == "edges.front shoulder.length_mm"
  expect blamed(`"piece": "cuff",`, `"piece": "collar",`) == "edges.cuff edge.piece"
}

test "a seam joins edges that differ by its ease in every size" {
  expect blamed(`"edge": "back cap"`, `"edge": "cap"`) == "seams[3].edge"
  expect blamed(`"joins": "back side"`, `"joins": "side"`) == "seams[1].joins"
  expect blamed(`"joins": "back side"`, `"joins": "front side"`) == "seams[1].joins"
  expect blamed("[15, 15, 16, 17]", "[15, 15, 16]") == "seams[3].ease_mm"
  expect blamed("[225, 231, 239, 247]", "[225, 231, 240, 247]") == "seams[3].ease_mm[2]"
}

test "a chain of seams makes one group" {
  blouse = samples.blouse()
  expect blouse.group("sleeve hem") == blouse.group("facing edge")
  expect blouse.group("front cap") != blouse.group("back cap")
}

test "an alteration names real edges, and its limits allow the pattern as printed" {
  expect blamed(`"min_mm": -80`, `"min_mm": 1`) == "alterations.body length.min_mm"
  expect blamed(`"max_mm": 100`, `"max_mm": -1`) == "alterations.body length.max_mm"
  expect blamed("[0, 2, 4, 6]", "[0]") == "alterations.body length.graded_mm"
  expect blamed(`"front side": 100`, `"side": 100`) == "alterations.body length.edge_percent.side"
}

test "an alteration can't change joined edges by different amounts" {
  expect blamed(`"sleeve hem": 100`, `"sleeve hem": 100, "facing edge": 100`) is none
  expect blamed(`"sleeve hem": 100`, `"sleeve hem": 100, "facing edge": ` + each("0", "99"))
    == "alterations.sleeve width.edge_percent.sleeve hem"
}

test "the limits can't let an edge shrink to nothing" {
  expect blamed(`"min_mm": -80`, `"min_mm": -379`) is none
  expect blamed(`"min_mm": -80`, `"min_mm": -380`) == "edges.front side.length_mm"
}

// The edges of a size 12 blouse that these alterations change, and by how much.
fn changed_edges(take amounts: List<(Name, Change)>) -> List<(Text, Int)> {
  blouse = samples.blouse()
  lengths = blouse.edge_lengths(1, Map.of_pairs(amounts))
  blouse.design.edges
    .map((name, edge) => ("{name}", lengths[name] - edge.length_mm[1]))
    .filter(((_, change)) => change != 0)
}

test "an alteration is carried along a chain of seams, and no further" {
  expect changed_edges([("sleeve width", 20)]) == [
    ("front armhole", 5),
    ("back armhole", 5),
    ("front cap", 5),
    ("back cap", 5),
    ("sleeve hem", 20),
    ("cuff edge", 20),
    ("facing edge", 20),
  ]
}

test "alterations from both sides of a seam add up" {
  changes = changed_edges([("back width", 10), ("sleeve width", 20)])
  expect changes.has(("back armhole", 9)) and changes.has(("back cap", 9))
}

test "half a millimeter is rounded away from zero, on both sides of the seam" {
  expect changed_edges([("back width", 10)]) == [("back armhole", 4), ("back cap", 4)]
  expect changed_edges([("back width", -10)]) == [("back armhole", -4), ("back cap", -4)]
  expect changed_edges([("back width", 1)]) == []
  expect share(10, 25) == 3 and share(-10, 25) == -3
}

test "a symptom has its own name, and a remedy that can be made" {
  expect blamed(`"name": "tight bust"`, `"name": "tight back"`) == "symptoms[2].name"
  expect blamed(`"remedy": "body length"`, `"remedy": "hem"`) == "symptoms[5].remedy"
  expect blamed(`"usual_mm": 25`, `"usual_mm": ` + each("0", "101", "-81"))
    == "symptoms[5].usual_mm"
  expect blamed(`"bust fullness": "adding"`, `"dart": "adding"`) == "symptoms[5].also_cured_by.dart"
}

test "symptoms go from the shoulders down, and in the publisher's order within a zone" {
  design = samples.blouse().design
  pattern = Pattern(Design { ..design, symptoms: design.symptoms.reversed() })
  expect pattern.design.symptoms.map(symptom => symptom.name) == [
    "narrow shoulders", "wide shoulders", "tight back", "tight bust", "tight sleeve", "short hem",
  ]
}

// The claims and the slow model both take their order from this type.
test "the zones run down the body" {
  expect Zone.all.map(zone => zone.name).join(" ")
    == "shoulders neck back bust arms waist hips crotch legs hem"
}

test "an alteration names real pieces, and can't shrink one to nothing" {
  expect blamed(`{"back": 100}`, `{"yoke": 100}`) == "alterations.back width.width_percent.yoke"
  expect blamed(`{"front": 60}`, `{"yoke": 60}`) == "alterations.bust fullness.length_percent.yoke"
  expect blamed(`{"front": 60}`, `{"cuff": 400}`) == "pieces.cuff.length_mm"
  expect blamed(`{"front": 100, "back": 100}`, `{}, "width_percent": {"back": -240}`)
    == "pieces.back.width_mm"
}

test "an alteration has to be made to something" {
  var design = samples.blouse().design
  design.alterations["back width"].edge_percent = Map()
  design.alterations["back width"].width_percent = Map()
  expect Pattern(design) fails error.Error { status: 400, .. }
}

test "a piece changes as the publisher says, or else grows with its edges and never shrinks" {
  wider = samples.blouse().outlines(1, Map.of_pairs([("sleeve width", 20)]))
  expect wider["sleeve"] == Outline { width_mm: 352 + 20, length_mm: 245 }
  expect wider["cuff facing"] == Outline { width_mm: 310 + 20, length_mm: 60 }
  expect wider["front"] == Outline { width_mm: 280, length_mm: 626 + 5 }

  narrower = samples.blouse().outlines(1, Map.of_pairs([("sleeve width", -20)]))
  expect narrower["sleeve"].width_mm == 352 - 20 and narrower["cuff facing"].width_mm == 310
}

// The proofs of the seams and the fabric would hold of lengths that were 0 or less.
test "a pattern is accepted just if its alterations together leave something of every length" {
  var design = samples.blouse().design
  (spare, sign) = (each(0, 1), each(1, -1))

  // Each of these may take 15 mm away. The first may add 20, and the second 30.
  loss = if sign > 0 { 15 + 15 } else { 20 + 30 }
  shrunk = each("edge", "width", "length")
  lengths = List<Length>.filled_by(4, size => if size == 2 { loss + spare } else { 100 })
  design.edges["slit"] = Edge { piece: "cuff", runs: :down, length_mm: lengths }
  design.pieces["cuff"].width_mm = lengths
  design.pieces["cuff"].length_mm = lengths
  for name in ["back width", "bust fullness"] {
    edit alteration = design.alterations[name]
    match shrunk {
      "edge" => alteration.edge_percent["slit"] = 100 * sign
      "width" => alteration.width_percent["cuff"] = 100 * sign
      else => alteration.length_percent["cuff"] = 100 * sign
    }
  }

  if spare == 0 {
    expect Pattern(design) fails error.Error { status: 400, .. }
  } else {
    expect Pattern(design) succeeds
  }
}
