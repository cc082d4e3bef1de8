// Choosing the size to start from.
import ./design { Alteration, Change, Design, Length, Name, mistake }

// A sewist's measurements, by their names in the size chart.
pub type Body = Map<Name, Length>

// Fails with a 400 unless the body has exactly the size chart's measurements.
pub fn check_body(design: Design, body: Body) {
  for name, _ in design.measurements {
    if not body.has(name) { fail mistake("body_mm.{name}", "is needed") }
  }

  for name, _ in body {
    if not design.measurements.has(name) {
      fail mistake("body_mm.{name}", "isn't in the size chart")
    }
  }
}

// The body's measurement less the chart's in this size, or 0 if that's within the tolerance.
pub fn difference(design: Design, body: Body, measurement: Str, size: Int) -> Change {
  claim result == difference_from_chart(design, body, measurement, size)

  row = design.measurements[measurement]
  gap = body[measurement] - row.body_mm[size]
  if gap.abs() <= row.tolerance_mm { 0 } else { gap }
}

pub spec fn difference_from_chart(design: Design, body: Body, measurement: Str, size: Int) -> Int {
  row = design.measurements.get(measurement) else return 0
  (mine, chart) = (body.get(measurement) else 0, row.body_mm.get(size) else 0)
  if chart - row.tolerance_mm <= mine <= chart + row.tolerance_mm { 0 } else { mine - chart }
}

pub fn starting_size(design: Design, body: Body) -> Size {
  claim result < design.sizes.size and is_nearest(design, body, result)

  last_smallest(List.filled_by(design.sizes.size, size => distance(design, body, size)))
}

// Whether no size is nearer to the body, and no larger one is as near.
pub spec fn is_nearest(design: Design, body: Body, size: Int) -> Bool {
  every other in 0..design.sizes.size {
    (here, there) = (misfit(design, body, size), misfit(design, body, other))
    here < there or (here == there and size >= other)
  }
}

spec fn misfit(design: Design, body: Body, size: Int) -> Int {
  design.measurements.entry_list().sum(row => {
    row.value.weight * ((body.get(row.key) else 0) - (row.value.body_mm.get(size) else 0)).abs()
  })
}

// How far the body is from a size's column of the chart.
fn distance(design: Design, body: Body, size: Int) -> Int {
  claim result == misfit(design, body, size)

  design.measurements.map((name, row) => row.weight * (body[name] - row.body_mm[size]).abs()).sum()
}

// A tie goes to the larger size, since cloth can be pinned out but not added.
fn last_smallest(distances: [Int]) -> Size {
  require not distances.is_empty()
  claim result < distances.size
  claim every distance in distances { distances[result] <= distance }
  claim every later in result + 1..distances.size { distances[result] < distances[later] }

  var best: Size = 0
  for at, distance in distances {
    if distance <= distances[best] { best = at }
  }

  best
}

// The amounts that a sewist is known to need in their present size, which may be beyond the limits.
pub type Needs = Map<Name, Int>

// `excess_mm` is how far beyond the limits the needs would still be in that size, added together.
pub data BetterSize { size: Size, excess_mm: Int }

// Returns none if no other size would bring the needs any closer to the limits.
pub fn better_size(design: Design, present: Size, needs: Needs) -> BetterSize? {
  require present < design.sizes.size
  proved require design.allows_as_printed()
  claim if result is some(better) { better.size != present and better.size < design.sizes.size }
  claim is_best(
    result?.size else present,
    present,
    design.sizes.size,
    size => total_beyond(design, present, size, needs),
  )
  claim if result is some(better) {
    better.excess_mm == total_beyond(design, present, better.size, needs)
  }

  excesses = List.filled_by(design.sizes.size, size => excess(design, present, size, needs))
  size = try nearest_improvement(excesses, present)
  BetterSize { size, excess_mm: excesses[size] }
}

// Whether this size leaves the least beyond the limits. A tie goes to the nearest, which may be the
// present size, and then to the larger.
pub spec fn is_best(best: Int, present: Int, size_count: Int, beyond: fn(Int) -> Int) -> Bool {
  0 <= best < size_count and every other in 0..size_count {
    beyond(best) <= beyond(other)
      and if beyond(best) == beyond(other) { wins_tie(best, other, present) }
  }
}

spec fn wins_tie(size: Int, other: Int, present: Int) -> Bool {
  (near, far) = ((size - present).abs(), (other - present).abs())
  near < far or (near == far and size >= other)
}

// How far beyond its limits an alteration would be in a size, if it needs this in the present one.
pub spec fn beyond_limits(alteration: Alteration, present: Int, size: Int, need: Int) -> Int {
  there =
    need + (alteration.graded_mm.get(present) else 0) - (alteration.graded_mm.get(size) else 0)
  if there > alteration.max_mm {
    there - alteration.max_mm
  } else {
    max(alteration.min_mm - there, 0)
  }
}

pub spec fn total_beyond(design: Design, present: Int, size: Int, needs: Needs) -> Int {
  design.alterations.entry_list().sum(each => {
    if needs.get(each.key) is some(need) {
      beyond_limits(each.value, present, size, need)
    } else {
      0
    }
  })
}

fn excess(design: Design, present: Int, size: Int, needs: Needs) -> Int {
  proved require design.allows_as_printed()
  claim result == total_beyond(design, present, size, needs)

  var total = 0
  for name, alteration in design.alterations {
    need = needs.get(name) else continue
    left = need - (alteration.graded_mm[size] - alteration.graded_mm[present])
    total += max(left - alteration.max_mm, 0) + max(alteration.min_mm - left, 0)
  }

  total
}

fn nearest_improvement(excesses: [Int], present: Size) -> Size? {
  require present < excesses.size
  claim if result is some(size) { size < excesses.size and excesses[size] < excesses[present] }
  claim every excess in excesses { excesses[result else present] <= excess }
  claim every size, excess in excesses {
    if excess == excesses[result else present] { wins_tie(result else present, size, present) }
  }

  var best = present
  for size, excess in excesses {
    is_as_near = (size - present).abs() <= (best - present).abs()
    if excess < excesses[best] or (excess == excesses[best] and is_as_near) { best = size }
  }

  if excesses[best] < excesses[present] { best } else { none }
}
