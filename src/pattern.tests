import error
import ./samples { blouse_with }

// The field that's blamed when the blouse is entered with this slip.
fn blamed(from: Str, to: Str) -> Text? {
  _ = blouse_with(from, to) catch error.Error(e) { return error.field_of(e) }
  none
}

test "a size chart has distinct sizes, and a value for each" {
  expect blamed(`"14", "16"`, `"14", "14"`) == "sizes"
  expect blamed("[640, 670, 710, 760]", "[640, 670, 710]") == "measurements.waist.body_mm"
  expect blamed(`"weight": 3`, `"weight": 0`) is none
}

test "a size chart needs a measurement to pick a size by" {
  expect Pattern(Design { ..samples.blouse().design, measurements: Map() }) fails error.Error {
    status: 400,
    ..,
  }
}

test "pieces and edges have every size, and an edge is on a piece" {
  expect blamed("[270, 280, 292, 305]", "[270]") == "pieces.front.width_mm"
  expect blamed("[620, 626, 632, 638]", "[]") == "pieces.front.length_mm"
  expect blamed("[120, 123, 126, 129]", "[1, 2, 3, 4, 5]") == "edges.front shoulder.length_mm"
  expect blamed(`"piece": "cuff",`, `"piece": "collar",`) == "edges.cuff edge.piece"
}

test "a seam joins edges that differ by its ease in every size" {
  expect blamed(`"edge": "back cap"`, `"edge": "cap"`) == "seams[3].edge"
  expect blamed(`"joins": "back side"`, `"joins": "side"`) == "seams[1].joins"
  expect blamed("[15, 15, 16, 17]", "[15, 15, 16]") == "seams[3].ease_mm"
  expect blamed("[225, 231, 239, 247]", "[225, 231, 240, 247]") == "seams[3].ease_mm[2]"
}

test "a chain of seams makes one group" {
  blouse = samples.blouse()
  expect blouse.group("sleeve hem") == blouse.group("facing edge")
  expect blouse.group("front cap") != blouse.group("back cap")
}
