// Choosing the size to start from.
import ./design { Design, Length, Name, mistake }

// A sewist's measurements, by their names in the size chart.
pub type Body = Map<Name, Length>

// Fails with a 400 unless the body has exactly the size chart's measurements.
pub fn check_body(design: Design, body: Body) {
  for name, _ in design.measurements {
    if not body.has(name) { fail mistake("body_mm.{name}", "is needed") }
  }

  for name, _ in body {
    if not design.measurements.has(name) {
      fail mistake("body_mm.{name}", "isn't in the size chart")
    }
  }
}

pub fn starting_size(design: Design, body: Body) -> Size {
  claim result < design.sizes.size

  last_smallest(List.filled_by(design.sizes.size, size => distance(design, body, size)))
}

// How far the body is from a size's column of the chart.
fn distance(design: Design, body: Body, size: Int) -> Int {
  design.measurements.map((name, row) => row.weight * (body[name] - row.body_mm[size]).abs()).sum()
}

// A tie goes to the larger size, since cloth can be pinned out but not added.
fn last_smallest(distances: [Int]) -> Size {
  require not distances.is_empty()
  claim result < distances.size
  claim every distance in distances { distances[result] <= distance }
  claim every later in result + 1..distances.size { distances[result] < distances[later] }

  var best: Size = 0
  for at, distance in distances {
    if distance <= distances[best] { best = at }
  }

  best
}
