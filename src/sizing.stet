// What a sewist needs in each size, and which size to start from.
import ./design { Alteration, Change, Design, Length, Name }
import ./mistakes { mistake }
import ./pattern

// A sewist's measurements, by their names in the size chart.
pub type Body = Map<Name, Length>

// Fails with a 400 unless the body has exactly the size chart's measurements.
pub fn check_body(design: Design, body: Body) {
  for name, _ in design.measurements {
    if not body.has(name) { fail mistake("body_mm.{name}", "is needed") }
  }

  check_in_chart(design, body)
}

// Fails with a 400 unless there's a figure to correct, and each is one of the size chart's.
pub fn check_correction(design: Design, figures: Body) {
  claim succeeds == is_correction(design, figures)

  if figures.is_empty() {
    fail mistake("body_mm", "must have a measurement to correct")
  }

  check_in_chart(design, figures)
}

pub spec fn is_correction(design: Design, figures: Body) -> Bool {
  not figures.is_empty() and every name, _ in figures { design.measurements.has(name) }
}

fn check_in_chart(design: Design, body: Body) {
  claim succeeds == every name, _ in body { design.measurements.has(name) }

  for name, _ in body {
    if not design.measurements.has(name) {
      fail mistake("body_mm.{name}", "isn't in the size chart")
    }
  }
}

// The body's measurement less the chart's in this size, or 0 if that's within the tolerance.
pub fn difference(design: Design, body: Body, measurement: Str, size: Int) -> Change {
  claim result == difference_from_chart(design, body, measurement, size)

  row = design.measurements[measurement]
  gap = body[measurement] - row.body_mm[size]
  if gap.abs() <= row.tolerance_mm { 0 } else { gap }
}

pub spec fn difference_from_chart(design: Design, body: Body, measurement: Str, size: Int) -> Int {
  row = design.measurements.get(measurement) else return 0
  (mine, chart) = (body.get(measurement) else 0, row.body_mm.get(size) else 0)
  if chart - row.tolerance_mm <= mine <= chart + row.tolerance_mm { 0 } else { mine - chart }
}

// An amount for each of some alterations, which may be beyond their limits.
pub type Needs = Map<Name, Int>

// What's known of a sewist: their measurements, and the needs that they've learned in one size.
pub data Known { body: Body, size: Size = 0, learned: Needs = Map() }

// What an alteration needs in any size. One that doesn't count needs 0, which is within its limits.
pub fn Known.need(self, design: Design, name: Str, alteration: Alteration, size: Int) -> Int {
  claim result == @need_in(design, name, alteration, size)

  if @learned.get(name) is some(need) {
    return need - (alteration.graded_mm[size] - alteration.graded_mm[@size])
  }

  follows = alteration.follows else return 0
  pattern.share(difference(design, @body, follows.measurement, size), follows.percent)
}

pub spec fn Known.need_in(
  self,
  design: Design,
  name: Str,
  alteration: Alteration,
  size: Int,
) -> Int {
  need = @learned.get(name) else return measured_need(design, @body, alteration, size)
  shifted(need, alteration, @size, size)
}

// What a need in one size comes to in another.
pub spec fn shifted(need: Int, alteration: Alteration, from: Int, to: Int) -> Int {
  need + (alteration.graded_mm.get(from) else 0) - (alteration.graded_mm.get(to) else 0)
}

pub spec fn measured_need(design: Design, body: Body, alteration: Alteration, size: Int) -> Int {
  follows = alteration.follows else return 0
  pattern.rounded_share(
    difference_from_chart(design, body, follows.measurement, size),
    follows.percent,
  )
}

pub fn starting_size(design: Design, body: Body) -> Size {
  proved require design.allows_as_printed()
  claim result < design.sizes.size and is_best_start(design, body, result)

  known = Known { body }
  last_smallest(List.filled_by(design.sizes.size, size => {
    (excess(design, known, size), distance(design, body, size))
  }))
}

// Whether no size leaves less beyond the limits, and this is the nearest of those that leave as
// much.
pub spec fn is_best_start(design: Design, body: Body, size: Int) -> Bool {
  every other in 0..design.sizes.size {
    (here, there) = (measured_beyond(design, body, size), measured_beyond(design, body, other))
    here < there or (here == there and is_nearer(design, body, size, other))
  }
}

spec fn measured_beyond(design: Design, body: Body, size: Int) -> Int {
  design.alterations.entry_list().sum(each => {
    beyond_limits(each.value, measured_need(design, body, each.value, size))
  })
}

spec fn is_nearer(design: Design, body: Body, size: Int, other: Int) -> Bool {
  (here, there) = (misfit(design, body, size), misfit(design, body, other))
  here < there or (here == there and size >= other)
}

spec fn misfit(design: Design, body: Body, size: Int) -> Int {
  design.measurements.entry_list().sum(row => {
    row.value.weight * ((body.get(row.key) else 0) - (row.value.body_mm.get(size) else 0)).abs()
  })
}

// How far the body is from a size's column of the chart.
fn distance(design: Design, body: Body, size: Int) -> Int {
  claim result == misfit(design, body, size)

  design.measurements.map((name, row) => row.weight * (body[name] - row.body_mm[size]).abs()).sum()
}

// A tie goes to the larger size, since cloth can be pinned out but not added.
fn last_smallest(scores: [(Int, Int)]) -> Size {
  require not scores.is_empty()
  claim result < scores.size
  claim every score in scores { scores[result] <= score }
  claim every later in result + 1..scores.size { scores[result] < scores[later] }

  var best: Size = 0
  for at, score in scores {
    if score <= scores[best] { best = at }
  }

  best
}

// `excess_mm` is how far beyond the limits the needs would still be in that size, added together.
pub data BetterSize { size: Size, excess_mm: Int }

// Returns none if no other size would bring the needs any closer to the limits.
pub fn better_size(design: Design, known: Known) -> BetterSize? {
  require known.size < design.sizes.size
  proved require design.allows_as_printed()
  claim if result is some(better) {
    better.size != known.size and better.size < design.sizes.size
  }

  claim is_best(
    result?.size else known.size,
    known.size,
    design.sizes.size,
    size => total_beyond(design, known, size),
  )
  claim if result is some(better) { better.excess_mm == total_beyond(design, known, better.size) }

  excesses = List.filled_by(design.sizes.size, size => excess(design, known, size))
  size = try nearest_improvement(excesses, known.size)
  BetterSize { size, excess_mm: excesses[size] }
}

// Whether this size leaves the least beyond the limits. A tie goes to the nearest, which may be the
// present size, and then to the larger.
pub spec fn is_best(best: Int, present: Int, size_count: Int, beyond: fn(Int) -> Int) -> Bool {
  0 <= best < size_count and every other in 0..size_count {
    beyond(best) <= beyond(other)
      and if beyond(best) == beyond(other) { wins_tie(best, other, present) }
  }
}

spec fn wins_tie(size: Int, other: Int, present: Int) -> Bool {
  (near, far) = ((size - present).abs(), (other - present).abs())
  near < far or (near == far and size >= other)
}

// How far a need is beyond an alteration's limits.
pub spec fn beyond_limits(alteration: Alteration, need: Int) -> Int {
  if need > alteration.max_mm { need - alteration.max_mm } else { max(alteration.min_mm - need, 0) }
}

pub spec fn total_beyond(design: Design, known: Known, size: Int) -> Int {
  design.alterations.entry_list().sum(each => {
    beyond_limits(each.value, known.need_in(design, each.key, each.value, size))
  })
}

fn excess(design: Design, known: Known, size: Int) -> Int {
  proved require design.allows_as_printed()
  claim result == total_beyond(design, known, size)

  var total = 0
  for name, alteration in design.alterations {
    need = known.need(design, name, alteration, size)
    total += max(need - alteration.max_mm, 0) + max(alteration.min_mm - need, 0)
  }

  total
}

fn nearest_improvement(excesses: [Int], present: Size) -> Size? {
  require present < excesses.size
  claim if result is some(size) { size < excesses.size and excesses[size] < excesses[present] }
  claim every excess in excesses { excesses[result else present] <= excess }
  claim every size, excess in excesses {
    if excess == excesses[result else present] { wins_tie(result else present, size, present) }
  }

  var best = present
  for size, excess in excesses {
    is_as_near = (size - present).abs() <= (best - present).abs()
    if excess < excesses[best] or (excess == excesses[best] and is_as_near) { best = size }
  }

  if excesses[best] < excesses[present] { best } else { none }
}
