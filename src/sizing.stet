// Choosing the size to start from.
import ./design { Design, Length, Name, mistake }

// A sewist's measurements, by their names in the size chart.
pub type Body = Map<Name, Length>

// Fails with a 400 unless the body has exactly the size chart's measurements.
pub fn check_body(design: Design, body: Body) {
  for name, _ in design.measurements {
    if not body.has(name) { fail mistake("body_mm.{name}", "is needed") }
  }

  for name, _ in body {
    if not design.measurements.has(name) {
      fail mistake("body_mm.{name}", "isn't in the size chart")
    }
  }
}

pub fn starting_size(design: Design, body: Body) -> Size {
  claim result < design.sizes.size

  last_smallest(List.filled_by(design.sizes.size, size => distance(design, body, size)))
}

// How far the body is from a size's column of the chart.
fn distance(design: Design, body: Body, size: Int) -> Int {
  design.measurements.map((name, row) => row.weight * (body[name] - row.body_mm[size]).abs()).sum()
}

// A tie goes to the larger size, since cloth can be pinned out but not added.
fn last_smallest(distances: [Int]) -> Size {
  require not distances.is_empty()
  claim result < distances.size
  claim every distance in distances { distances[result] <= distance }
  claim every later in result + 1..distances.size { distances[result] < distances[later] }

  var best: Size = 0
  for at, distance in distances {
    if distance <= distances[best] { best = at }
  }

  best
}

// The amounts that a sewist is known to need in their present size, which may be beyond the limits.
pub type Needs = Map<Name, Int>

// `excess_mm` is how far beyond the limits the needs would still be in that size, added together.
pub data BetterSize { size: Size, excess_mm: Int }

// Returns none if no other size would bring the needs any closer to the limits.
pub fn better_size(design: Design, present: Size, needs: Needs) -> BetterSize? {
  require present < design.sizes.size
  claim if result is some(better) { better.size != present and better.size < design.sizes.size }

  excesses = List.filled_by(design.sizes.size, size => excess(design, present, size, needs))
  size = try nearest_improvement(excesses, present)
  BetterSize { size, excess_mm: excesses[size] }
}

fn excess(design: Design, present: Int, size: Int, needs: Needs) -> Int {
  var total = 0
  for name, need in needs {
    alteration = design.alterations[name]
    left = need - (alteration.graded_mm[size] - alteration.graded_mm[present])
    total += max(left - alteration.max_mm, 0) + max(alteration.min_mm - left, 0)
  }

  total
}

fn nearest_improvement(excesses: [Int], present: Size) -> Size? {
  require present < excesses.size
  claim if result is some(size) { size < excesses.size and excesses[size] < excesses[present] }
  claim every excess in excesses { excesses[result else present] <= excess }

  var best = present
  for size, excess in excesses {
    is_as_near = (size - present).abs() <= (best - present).abs()
    if excess < excesses[best] or (excess == excesses[best] and is_as_near) { best = size }
  }

  if excesses[best] < excesses[present] { best } else { none }
}
