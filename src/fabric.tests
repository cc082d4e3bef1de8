import ./design { Length }
import ./pattern { Pattern }
import ./samples { size_12 }

test "each piece is cut as often as the publisher says, and opened out if it's on the fold" {
  expect cuts(size_12(), Map.of_pairs([("back width", 10)]))
      .map(cut => "{cut.piece} {cut.width_mm}")
    == [
      "front 280", "front 280", "back 520", "sleeve 356", "sleeve 356",
      "cuff 312", "cuff 312", "cuff facing 310", "cuff facing 310",
    ]
}

test "an unaltered pattern's estimate is its rows, rounded up" {
  found = estimate(size_12(), 1_150)
  expect found.rows.map(row => row.length_mm) == [626, 245, 60]
  expect found.length_mm == 1_000 and found.unaltered_length_mm == 1_000
}

test "fabric has to be as wide as the widest piece" {
  expect estimate(size_12(), 500).rows.size == 9
  expect estimate(size_12(), 499) fails error.Error { status: 422, .. }
}

test "a piece may fit across only once it's narrowed" {
  pattern = samples.blouse_with(`{"front": 0, "back": 0}`, `{"back": 100}`)
  var fitting = size_12(pattern)
  fitting.answer("wide shoulders", :present(10))
  expect estimate(fitting, 480).unaltered_length_mm is none
}

// A fitting in size 12 that has this symptom, and no other.
fn treated(take blouse: Pattern, symptom: Str, amount_mm: Length) -> Fitting {
  var fitting = Fitting(Frozen.of(blouse), samples.body(880, 700, 930))
  while fitting.next() is :question(asked) {
    fitting.answer(asked.name, if asked.name == symptom { :present(amount_mm) } else { :absent })
  }

  fitting
}

// The width and the length at which a piece is cut.
fn Estimate.cut_of(self, piece: Str) -> (Int, Int)? {
  all = @rows.flat_map(row => row.cuts)
  cut = try all.first_where(other => other.piece == piece)
  (cut.width_mm, cut.length_mm)
}

test "a piece whose edges grow across gains all that they do, if its percentage would narrow it" {
  slipped = samples.blouse_with(`{"sleeve": 100}`, `{"sleeve": -100}`)
  fitting = treated(slipped, "tight sleeve", 40)
  found = estimate(fitting, 1_150)
  expect found.cut_of("sleeve") == (412, 245) and found.length_mm == 1_100
  expect slipped.edge_lengths(fitting.size, fitting.amounts)["sleeve hem"] == 352
}

test "a percentage doesn't shorten a piece whose side seam grows" {
  slipped = samples.blouse_with(`{"front": 100, "back": 100}`, `{"front": -100, "back": -100}`)
  found = estimate(treated(slipped, "short hem", 100), 1_150)
  expect found.cut_of("front") == (280, 726) and found.cut_of("back") == (500, 716)
  expect found.length_mm == 1_100
}

test "a percentage doesn't narrow a piece whose edge only follows by a seam" {
  slipped = samples.blouse_with(`{"sleeve": 100}`, `{"sleeve": 100, "cuff": -100}`)
  found = estimate(treated(slipped, "tight sleeve", 40), 1_150)
  expect found.cut_of("sleeve") == (392, 245) and found.cut_of("cuff") == (352, 60)
  expect found.length_mm == 1_000
}

test "a percentage doesn't narrow a piece whose edge grows by a negative total" {
  var design = samples.blouse().design
  edit shoulders = design.alterations["shoulder width"]
  shoulders.edge_percent["back shoulder"] = -100
  shoulders.width_percent = Map.of_pairs([("front", 100), ("back", 100)])
  found = estimate(treated(Pattern(design), "wide shoulders", 10), 1_150)
  expect found.cut_of("front") == (290, 626) and found.cut_of("back") == (520, 616)
  expect found.length_mm == 1_000
}

test "a percentage is trusted if it's 0, or narrows a piece along with its edge" {
  widened = treated(samples.blouse(), "narrow shoulders", 10)
  expect estimate(widened, 1_150).cut_of("front") == (280, 626)

  following = samples.blouse_with(`{"front": 0, "back": 0}`, `{"front": 100, "back": 100}`)
  expect estimate(treated(following, "wide shoulders", 10), 1_150).cut_of("front") == (270, 626)
}

test "it's the rounded shares that say whether a piece would shrink, and whether its edge grows" {
  slight_loss = samples.blouse_with(`{"sleeve": 100}`, `{"sleeve": -2}`)
  expect estimate(treated(slight_loss, "tight sleeve", 24), 1_150).cut_of("sleeve") == (352, 245)
  expect estimate(treated(slight_loss, "tight sleeve", 25), 1_150).cut_of("sleeve") == (389, 245)

  // The front armhole gains 15%, which is 0 of 3 mm and 1 of 4.
  slight_gain = samples.blouse_with(`{"front": 60}`, `{"front": -100}`)
  expect estimate(treated(slight_gain, "tight bust", 3), 1_150).cut_of("front") == (283, 623)
  expect estimate(treated(slight_gain, "tight bust", 4), 1_150).cut_of("front") == (284, 627)
}

test "one edge that grows sets a percentage aside, though the piece's others shrink by more" {
  var design = samples.blouse_with(`{"sleeve": 100}`, `{"sleeve": -100}`).design
  design.alterations["sleeve width"].edge_percent["sleeve hem"] = -100
  found = estimate(treated(Pattern(design), "tight sleeve", 40), 1_150)
  expect found.cut_of("sleeve") == (352 + 10 + 10, 245)
}
