type Side = Int where 1 <= it <= 10
type Shapes = List<(Side, Side)> where it.size <= 8

fn cuts_of(shapes: [(Side, Side)]) -> List<Cut> {
  shapes.map(((width_mm, length_mm)) => Cut { piece: "piece", width_mm, length_mm })
}

fn fabric_for(cuts: [Cut], width: Int) -> Int { lay_out(cuts, width).sum(row => row.length_mm) }

// Tries every way of breaking the cuts into rows.
fn least_by_search(cuts: [Cut], width: Int) -> Int {
  var totals = List<Int>()
  for end in 1..=cuts.size {
    if cuts[..end].sum(cut => cut.width_mm) > width { break }
    tallest = cuts[..end].map(cut => cut.length_mm).sorted()[end - 1]
    totals.push(tallest + least_by_search(cuts[end..], width))
  }

  totals.min() else 0
}

test "a row may end early, so that two long pieces lie side by side" {
  rows = lay_out(cuts_of([(5, 1), (5, 9), (5, 9)]), 10)
  expect rows.map(row => (row.length_mm, row.cuts.size)) == [(1, 1), (9, 2)]
}

test "no other breaks between rows would take less fabric" (shapes: Shapes) {
  expect fabric_for(cuts_of(shapes), 12) == least_by_search(cuts_of(shapes), 12)
}

test "a larger piece never takes less fabric" (shapes: Shapes) {
  cuts = cuts_of(shapes)
  for at, cut in cuts {
    for (wider, longer) in [(2, 0), (0, 2)] {
      grown = Cut { ..cut, width_mm: cut.width_mm + wider, length_mm: cut.length_mm + longer }
      expect fabric_for(cuts[..at] + [grown] + cuts[at + 1..], 12) >= fabric_for(cuts, 12)
    }
  }
}
