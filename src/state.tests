// These tests break each rule in `State.rules` on purpose, which the routes never do.
import ./samples { size_12 }

// Returns whether the rules let `user_id` make this edit to a State that has Ann's rows.
fn is_allowed<E>(user_id: Str, make_edit: fn(edit State) fails E) -> Bool {
  var before = State {}
  add_patterns(edit before, "ann", 1)
  add_fittings(edit before, "ann", 1)
  var after = copy before, tx = saved_state.fake_tx(user_id, Moment.epoch())
  make_edit(edit after)
  saved_state.run_rules(before, after, edit tx)
  tx.broken_rule is none
}

fn add_patterns(edit state: State, publisher: Str, count: Int) {
  pattern = Frozen.of(samples.blouse())
  listing = Listing { publisher_id: publisher, publisher_name: publisher, pattern }
  for number in 0..count { state.catalog.put("{publisher}-{number}", listing) }
}

fn add_fittings(edit state: State, sewist: Str, count: Int) {
  state.fitted_patterns.put("blouse", size_12().pattern)
  row = Private(sewist, size_12().to_saved("blouse"))
  for number in 0..count { state.fittings.put((sewist, "{number}"), row) }
}

fn remove_anns_fitting(edit state: State) {
  state.fittings.remove(("ann", "0"))
  state.fitted_patterns.remove("blouse")
}

test "a member can publish and withdraw only their own patterns" {
  expect is_allowed("ann", state => state.catalog.remove("ann-0"))
  expect not is_allowed("bo", state => state.catalog.remove("ann-0"))
  expect not is_allowed("bo", state => add_patterns(edit state, "ann", 2))
}

test "a member has at most 500 patterns" {
  expect is_allowed("ann", state => add_patterns(edit state, "ann", 500))
  expect not is_allowed("ann", state => add_patterns(edit state, "ann", 501))
}

test "a pattern can't enter the catalog with its sizes out of order" {
  pattern = Frozen.of(samples.blouse_with("870, 920,", "870, 869,"))
  listing = Listing { publisher_id: "ann", publisher_name: "ann", pattern }
  expect not is_allowed("ann", state => state.catalog.put("ann-1", listing))
  expect not is_allowed("ann", state => state.catalog.put("ann-0", listing))
}

test "a sewist changes only their own fittings" {
  expect is_allowed("ann", state => remove_anns_fitting(edit state))
  expect not is_allowed("bo", state => remove_anns_fitting(edit state))
  expect not is_allowed("bo", state => add_fittings(edit state, "ann", 2))
  anns = Private("ann", size_12().to_saved("blouse"))
  expect not is_allowed("bo", state => state.fittings.insert(("bo", "0"), anns))
}

test "a member has at most 200 fittings" {
  expect is_allowed("ann", state => add_fittings(edit state, "ann", 200))
  expect not is_allowed("ann", state => add_fittings(edit state, "ann", 201))
}

test "a pattern's copy is kept unchanged, just while it has fittings" {
  longer = Frozen.of(samples.blouse_with(`"max_mm": 100`, `"max_mm": 101`))
  expect not is_allowed("ann", state => state.fitted_patterns.put("blouse", longer))
  expect not is_allowed("ann", state => state.fitted_patterns.remove("blouse"))
  expect not is_allowed("ann", state => state.fitted_patterns.put("unfitted", longer))
  expect not is_allowed("ann", state => state.fittings.remove(("ann", "0")))
  stray = Private("ann", size_12().to_saved("missing"))
  expect not is_allowed("ann", state => state.fittings.insert(("ann", "1"), stray))
}

test "a fitting that was saved with its own pattern still opens, and can be deleted" {
  var state = State {}, tx = saved_state.fake_tx("ann", Moment.epoch())
  state.fittings.put(("ann", "0"), Private("ann", size_12().to_saved(none)))
  expect access.fitting(state, access.writer_for(tx), "0") == size_12()
  state.remove_fitting(tx, "0")
  expect state.fittings.size() == 0
}

test "a removed member's rows are deleted, and nobody else's are" {
  var state = State {}, tx = saved_state.fake_tx("ann", Moment.epoch())
  for member in ["ann", "bo"] {
    add_patterns(edit state, member, 1)
    add_fittings(edit state, member, 1)
  }

  state.remove_member(edit tx, "ann")
  expect state.catalog.all().keys() == ["bo-0"] and state.fittings.all().keys() == [("bo", "0")]
}
