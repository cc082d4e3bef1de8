// Lays rectangles out in rows across a length of fabric.
//
// They stay in the order that they're given, and only the breaks between rows are chosen. A packer
// that reorders them would save a little cloth, but could then need less of it for larger pieces.

pub data Cut { piece: Text, width_mm: Int, length_mm: Int }
pub data Row { length_mm: Int, cuts: List<Cut> }

spec fn fit_across(cuts: [Cut], fabric_width: Int) -> Bool {
  cuts.sum(cut => cut.width_mm) <= fabric_width
}

pub spec fn Row.has_room(self, fabric_width: Int) -> Bool {
  fit_across(@cuts, fabric_width) and every cut in @cuts { cut.length_mm <= @length_mm }
}

pub fn lay_out(cuts: [Cut], fabric_width: Int) -> List<Row> {
  require cuts.all(cut => cut.width_mm <= fabric_width)
  claim result.flat_map(row => row.cuts) == cuts
  claim every row in result { row.has_room(fabric_width) }

  // `needed[start]` is the least fabric for the cuts from `start` on.
  var needed = List.filled(cuts.size + 1, 0)
  for start in reverse 0..cuts.size {
    end = best_row_end(cuts, start, needed, fabric_width)
    needed[start] = longest(cuts[start..end]) + needed[end]
  }

  var rows = List<Row>(), start = 0
  while start < cuts.size {
    invariant 0 <= start <= cuts.size and rows.flat_map(row => row.cuts) == cuts[..start]

    end = best_row_end(cuts, start, needed, fabric_width)
    rows.push(Row { length_mm: longest(cuts[start..end]), cuts: copy cuts[start..end] })
    start = end
  }

  rows
}

// Where to end the row that begins at `start`, so that it and those after it take the least fabric.
fn best_row_end(cuts: [Cut], start: Int, needed: [Int], fabric_width: Int) -> Int {
  require 0 <= start < cuts.size, cuts[start].width_mm <= fabric_width
  claim start < result <= cuts.size and fit_across(cuts[start..result], fabric_width)

  var width = cuts[start].width_mm, length = cuts[start].length_mm
  var best_end = start + 1, least = length + needed[start + 1]
  for at in start + 1..cuts.size {
    invariant width == cuts[start..at].sum(cut => cut.width_mm)

    width += cuts[at].width_mm
    if width > fabric_width { break }
    length = max(length, cuts[at].length_mm)
    if length + needed[at + 1] <= least {
      best_end = at + 1
      least = length + needed[at + 1]
    }
  }

  best_end
}

fn longest(cuts: [Cut]) -> Int {
  claim every cut in cuts { cut.length_mm <= result }

  cuts.map(cut => cut.length_mm).max() else panic("a row has at least one cut")
}
