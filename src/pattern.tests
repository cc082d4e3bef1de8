import error
import ./samples { blouse_with }

// The field that's blamed when the blouse is entered with this slip.
fn blamed(from: Str, to: Str) -> Text? {
  _ = blouse_with(from, to) catch error.Error(e) { return error.field_of(e) }
  none
}

test "a size chart has distinct sizes, and a value for each" {
  expect blamed(`"14", "16"`, `"14", "14"`) == "sizes"
  expect blamed("[640, 670, 710, 760]", "[640, 670, 710]") == "measurements.waist.body_mm"
  expect blamed(`"weight": 3`, `"weight": 0`) is none
}

test "a size chart needs a measurement to pick a size by" {
  expect Pattern(Design { ..samples.blouse().design, measurements: Map() }) fails error.Error {
    status: 400,
    ..,
  }
}
