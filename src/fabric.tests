import ./samples

fn size_12() -> Fitting {
  Fitting(Frozen.of(samples.blouse()), samples.body(870, 670, 920))
}

test "each piece is cut as often as the publisher says, and opened out if it's on the fold" {
  expect cuts(size_12(), Map.of_pairs([("back width", 10)]))
      .map(cut => "{cut.piece} {cut.width_mm}")
    == [
      "front 280", "front 280", "back 520", "sleeve 356", "sleeve 356",
      "cuff 312", "cuff 312", "cuff facing 310", "cuff facing 310",
    ]
}

test "an unaltered pattern's estimate is its rows, rounded up" {
  found = estimate(size_12(), 1_150)
  expect found.rows.map(row => row.length_mm) == [626, 245, 60]
  expect found.length_mm == 1_000 and found.unaltered_length_mm == 1_000
}

test "fabric has to be as wide as the widest piece" {
  expect estimate(size_12(), 500).rows.size == 9
  expect estimate(size_12(), 499) fails error.Error { status: 422, .. }
}

test "a piece may fit across only once it's narrowed" {
  pattern = samples.blouse_with(`{"front": 0, "back": 0}`, `{"back": 100}`)
  var fitting = Fitting(Frozen.of(pattern), samples.body(870, 670, 920))
  fitting.answer("wide shoulders", :present(10))
  expect estimate(fitting, 480).unaltered_length_mm is none
}
