import error
import ./samples { body }

fn size_for(bust: Length, waist: Length, hip: Length) -> Text {
  design = samples.blouse().design
  design.sizes[starting_size(design, body(bust, waist, hip))]
}

test "the nearest size is picked, by the publisher's weights" {
  expect size_for(870, 670, 920) == "12"
  expect size_for(870, 760, 1020) == "12"  // The bust outweighs a size 16 waist and hip.
  expect size_for(900, 670, 920) == "12" and size_for(900, 710, 970) == "14"
}

test "halfway between two sizes is the larger" {
  expect size_for(895, 690, 945) == "14" and size_for(894, 690, 945) == "12"
}

test "a body beyond the chart gets the size at that end" {
  expect size_for(1, 1, 1) == "10" and size_for(10_000, 10_000, 10_000) == "16"
}

test "a body has just the chart's measurements" {
  design = samples.blouse().design
  var measured = body(870, 670, 920)
  check_body(design, measured)
  if each(true, false) { measured.swap_remove("hip") } else { measured["neck"] = 350 }
  expect check_body(design, measured) fails error.Error { status: 400, .. }
}

fn instead_of(size: Size, take needs: List<(Name, Int)>) -> BetterSize? {
  known = Known { body: body(870, 670, 920), size, learned: Map.of_pairs(needs) }
  better_size(samples.blouse().design, known)
}

test "the nearest size that brings a change within its limit is suggested" {
  expect instead_of(1, [("back width", 26)]) == BetterSize { size: 2, excess_mm: 0 }
  expect instead_of(1, [("back width", 27)]) == BetterSize { size: 3, excess_mm: 0 }
  expect instead_of(1, [("back width", -16)]) == BetterSize { size: 0, excess_mm: 0 }
}

test "a size that only gets closer says how far off it still is" {
  expect instead_of(1, [("back width", 40)]) == BetterSize { size: 3, excess_mm: 8 }
}

test "a size isn't suggested if it would put another alteration further beyond its limit" {
  expect instead_of(1, [("back width", 27), ("shoulder width", -12)])
    == BetterSize { size: 2, excess_mm: 1 }
  expect instead_of(1, [("back width", 21), ("shoulder width", -15)]) is none
}

test "there's no size beyond either end of the range" {
  expect instead_of(3, [("back width", 21)]) is none
  expect instead_of(0, [("back width", -16)]) is none
}

test "the nearest size is passed over if another leaves less beyond the limits" {
  expect size_for(870, 720, 1_110) == "12"
  expect starting_size(samples.tunic(), body(870, 720, 1_110)) == 2

  // A quarter of 161 mm is still within the hips' limit of 40, but a quarter of 162 rounds to 41.
  expect starting_size(samples.tunic(), body(870, 670, 1_081)) == 1
  expect starting_size(samples.tunic(), body(870, 670, 1_082)) == 2
}

test "a suggestion goes by the measurements only for what isn't learned" {
  var known = Known { body: body(870, 800, 1_150), size: 1 }
  expect better_size(samples.tunic(), known) == BetterSize { size: 2, excess_mm: 5 }
  known.learned["hip width"] = 40
  expect better_size(samples.tunic(), known) is none
}
