import ./samples { size_12 }

// Denies each symptom until this one, reports it, and returns what came of that.
fn Fitting.report(edit self, name: Str, measured_mm: Length? = none) -> Outcome {
  while @next() is :question(symptom) and symptom.name != name { @answer(symptom.name, :absent) }
  @answer(name, :present(measured_mm))
  @outcomes[@outcomes.size - 1]
}

fn Fitting.refusal(edit self, name: Str) -> Text? {
  @answer(name, :present(none)) catch e { return e.client_code() }
  none
}

test "a garment that fits is done after one try-on" {
  var fitting = size_12()
  while fitting.next() is :question(symptom) { fitting.answer(symptom.name, :absent) }
  expect fitting.next() is :done and fitting.amounts.is_empty() and fitting.outcomes.size == 6
  expect fitting.refusal("short hem") == "done"
}

test "a question can't be skipped or answered twice" {
  var fitting = size_12()
  expect fitting.refusal("tight back") == "out_of_order"
  expect fitting.refusal("wide shoulders") is none
  expect fitting.refusal("wide shoulders") == "out_of_order"
}

test "a tight back waits until the widened shoulders have been tried" {
  var fitting = size_12()
  expect fitting.report("narrow shoulders") == :treated
  expect fitting.report("tight back") == :waiting
  expect fitting.next() is :try_on(symptom) and fitting.untried_cures(symptom) == ["shoulder width"]
  expect fitting.amount("back width") == 0 and fitting.refusal("tight bust") == "try_on_needed"

  fitting.try_on_again()
  expect fitting.next() is :question(first) and first.name == "wide shoulders"
  expect fitting.report("tight back") == :treated and fitting.amount("back width") == 10
}

test "an alteration that can't cure a symptom doesn't hold it up" {
  var fitting = size_12()
  expect fitting.report("wide shoulders") == :treated
  expect fitting.report("tight back") == :treated  // Narrower shoulders won't loosen a back.
  expect fitting.report("short hem") == :treated and fitting.next() is :done
}

test "opposite symptoms don't cancel out within a try-on" {
  var fitting = size_12()
  expect fitting.report("wide shoulders", 4) == :treated
  expect fitting.report("narrow shoulders") == :waiting and fitting.amount("shoulder width") == -4
}

test "putting an alteration back to zero has to be tried too" {
  var fitting = size_12()
  expect fitting.report("wide shoulders") == :treated
  fitting.try_on_again()
  expect fitting.report("narrow shoulders") == :treated and fitting.amount("shoulder width") == 0
  expect fitting.report("tight back") == :waiting
}

test "a limit is on the running total, and can be reached but not passed" {
  var fitting = size_12()
  for _ in 0..2 {
    expect fitting.report("tight back") == :treated
    fitting.try_on_again()
  }

  expect fitting.report("tight back", 1) == :beyond_limit(21)
  expect fitting.next() is :change_size(_, 21) and fitting.amount("back width") == 20
  expect fitting.refusal("tight bust") == "beyond_limit"

  fitting.try_on_again()
  expect fitting.report("wide shoulders", 16) == :beyond_limit(-16)
}

test "an untried cure is tried before the size is given up" {
  var fitting = size_12()
  expect fitting.report("narrow shoulders") == :treated
  expect fitting.report("tight back", 10_000) == :waiting
}

test "a suggested size allows for the parts that already fit" {
  var design = samples.blouse().design
  design.alterations["shoulder width"].graded_mm = [0, 15, 30, 45]
  var fitting = size_12(Pattern(design))
  expect fitting.report("tight back", 27) == :beyond_limit(27)

  // Size 16 would suit the back, but its shoulders would be 15 mm too wide to correct.
  expect fitting.next() is :change_size(_, _)
    and fitting.better_size() == BetterSize { size: 2, excess_mm: 1 }
}

test "a symptom that only passed its limit at an earlier try-on doesn't count toward a size" {
  var fitting = size_12()
  expect fitting.report("tight bust", 31) == :beyond_limit(31)
  fitting.try_on_again()
  expect fitting.report("narrow shoulders", 20) == :beyond_limit(20)
  expect fitting.learned() == Map.of_pairs([("shoulder width", 20), ("back width", 0)])
}

test "another size starts as printed, if no alteration follows a measurement" {
  var fitting = size_12()
  expect fitting.report("tight back") == :treated
  fitting.try_on_again()
  fitting.change_size("14", keep: false)
  expect fitting.size_name() == "14" and fitting.untried_mm("back width") == 0
  fitting.change_size("12", keep: false)
  expect fitting == size_12()
}

test "undoing an answer puts everything back" {
  var fitting = size_12()
  if each(true, false) {
    expect fitting.report("wide shoulders", 3) == :treated
    fitting.try_on_again()
  }

  before = fitting
  fitting.answer("wide shoulders", each(:absent, :present(none), :present(99)))
  expect fitting.undo("narrow shoulders") fails error.Error { status: 409, .. }
  fitting.undo("wide shoulders")
  expect fitting == before
  expect fitting.undo("wide shoulders") fails error.Error { status: 409, .. }
}

test "a row from before paper alterations has learned what it treated, as well as what fitted" {
  treated: Amounts = Map.of_pairs([("back width", 10), ("body length", 0)])
  row = SavedFitting {
    own_pattern: size_12().pattern,
    body: size_12().body,
    size: 1,
    try_on: 3,
    amounts: treated,
    tried: treated,
    fitted_earlier: Set.of(["shoulder width"]),
  }

  expect row.resume(none).learned()
    == Map.of_pairs([("shoulder width", 0), ("back width", 10), ("body length", 0)])
}

// A tunic in size 12, which was cut with a hip width of 21.
fn saved_tunic() -> SavedFitting {
  Fitting(Frozen.of(Pattern(samples.tunic())), samples.body(870, 700, 1_002)).to_saved(none)
}

test "a row that learned an untried correction keeps it" {
  row = SavedFitting {
    ..saved_tunic(),
    body: samples.body(870, 700, 842),
    amounts: Map.of_pairs([("hip width", -20)]),
    outcomes: List.filled(7, :absent),
  }

  var fitting = row.resume(none)
  fitting.correct(samples.body(870, 700, 1_002))
  expect fitting.learned().get("hip width") == -20 and fitting.next() is :done
}

test "a row that was waiting for nothing opens, and any correction asks its question again" {
  row = SavedFitting {
    ..saved_tunic(),
    outcomes: [:absent, :absent, :absent, :absent, :absent, :waiting],
  }

  var fitting = row.resume(none)
  expect fitting.next() is :try_on(_)
  fitting.correct(row.body)
  expect fitting.next() is :question(symptom) and symptom.name == "tight hips"
}

test "a correction that moves only a leftover doesn't keep a denial from counting" {
  var fitting = Fitting(Frozen.of(Pattern(samples.tunic())), samples.body(870, 700, 1_080))
  fitting.correct(samples.body(870, 700, 1_110))
  expect fitting.leftovers().get("hip width") == 8 and fitting.untried_mm("hip width") == 0
  expect fitting.report("short hem") == :treated
  expect fitting.leftovers().is_empty() and fitting.learned().get("hip width") == 40
}

test "an alteration that needs 0 stays learned, in place of what the measurements call for" {
  var fitting = size_12(Pattern(samples.tunic()))
  expect fitting.report("tight bust", 12) == :treated
  fitting.change_size("14", keep: true)
  expect fitting.amount("bust fullness") == 0 and fitting.amount("hip width") == -13
  fitting.change_size("16", keep: true)
  expect fitting.amount("bust fullness") == -13 and fitting.amount("hip width") == -20
}

test "a need far past its limit is kept whole, and a waiting symptom doesn't end its leftover" {
  var fitting = size_12()
  expect fitting.report("tight back", 10_000) == :beyond_limit(10_000)
  fitting.change_size("10", keep: true)
  expect fitting.leftovers() == Map.of_pairs([("back width", 10_005 - 20)])

  expect fitting.report("narrow shoulders") == :treated and fitting.report("tight back") == :waiting
  fitting.try_on_again()
  expect fitting.learned().get("back width") == 10_005
}
