// How much fabric the altered pattern needs, cut in one layer with every piece on the grain.
import error
import json { Json }
import ./fitting { Fitting }
import ./layout { Cut, Row }
import ./pattern { Amounts }

const sold_by_mm = 100

pub data Estimate {
  width_mm: Int,
  length_mm: Int,
  unaltered_length_mm: Int?,  // Left out if a piece only fits across once it has been altered.
  rows: List<Row>,
}

pub Estimate is Json

// Fails with 422 if a piece is wider than the fabric.
pub fn estimate(fitting: Fitting, width_mm: Int) -> Estimate {
  altered = cuts(fitting, fitting.amounts)
  if widest(altered) > width_mm {
    fail error.new(422, "the widest piece needs {widest(altered)} mm", code: "fabric_too_narrow")
  }

  rows = layout.lay_out(altered, width_mm)
  printed = cuts(fitting, Map())
  unaltered_length_mm: Int? = if widest(printed) <= width_mm {
    length_to_buy(layout.lay_out(printed, width_mm))
  } else {
    none
  }

  Estimate { width_mm, length_mm: length_to_buy(rows), unaltered_length_mm, rows }
}

// Every rectangle to cut, longest first. The order goes by the printed lengths, so that altering a
// piece doesn't change it.
fn cuts(fitting: Fitting, amounts: Amounts) -> List<Cut> {
  pieces = fitting.pattern.design.pieces
  outlines = fitting.pattern.outlines(fitting.size, amounts)
  pieces.keys().sorted_by(name => -pieces[name].length_mm[fitting.size]).flat_map(name => {
    (piece, outline) = (pieces[name], outlines[name])
    width_mm = if piece.on_fold { 2 * outline.width_mm } else { outline.width_mm }
    List.filled(piece.cut, Cut { piece: name, width_mm, length_mm: outline.length_mm })
  })
}

fn widest(all: [Cut]) -> Int {
  all.map(cut => cut.width_mm).max() else panic("a pattern has a piece")
}

fn length_to_buy(rows: [Row]) -> Int {
  claim 0 <= result - rows.sum(row => row.length_mm) < 100

  rows.sum(row => row.length_mm).round_up(sold_by_mm)
}
