// How much fabric the altered pattern needs, cut in one layer with every piece on the grain.
import error
import json { Json }
import ./fitting { Fitting }
import ./layout { Cut, Row }
import ./pattern { Amounts }

const sold_by_mm = 100

pub data Estimate {
  width_mm: Int,
  length_mm: Int,
  unaltered_length_mm: Int?,  // Left out if a piece only fits across once it has been altered.
  rows: List<Row>,
}

pub Estimate is Json

// Fails with 422 if a piece is wider than the fabric.
pub fn estimate(fitting: Fitting, width_mm: Int) -> Estimate {
  claim fails == any name, _ in fitting.pattern.design.pieces {
    cut_width(fitting, name, fitting.amounts) > width_mm
  }

  // The rows hold every altered piece, and the fabric holds the rows.
  claim if succeeds {
    are_all_pieces(result.rows.flat_map(row => row.cuts), fitting, fitting.amounts)
  }

  claim if succeeds {
    result.width_mm == width_mm and every row in result.rows { row.has_room(width_mm) }
  }

  claim if succeeds {
    0 <= result.length_mm - result.rows.sum(row => row.length_mm) < 100
      and result.length_mm % 100 == 0
  }

  altered = cuts(fitting, fitting.amounts)
  if widest(altered) > width_mm {
    fail error.new(422, "the widest piece needs {widest(altered)} mm", code: "fabric_too_narrow")
  }

  rows = layout.lay_out(altered, width_mm)
  printed = cuts(fitting, Map())
  unaltered_length_mm: Int? = if widest(printed) <= width_mm {
    length_to_buy(layout.lay_out(printed, width_mm))
  } else {
    none
  }

  Estimate { width_mm, length_mm: length_to_buy(rows), unaltered_length_mm, rows }
}

// Whether each piece is there as often as it's cut, at its altered size, and nothing else is.
spec fn are_all_pieces(all: [Cut], fitting: Fitting, amounts: Amounts) -> Bool {
  (every name, piece in fitting.pattern.design.pieces {
    all.count(cut => cut.piece == name) == piece.cut
  }) and every cut in all { is_altered_piece(cut, fitting, amounts) }
}

spec fn is_altered_piece(cut: Cut, fitting: Fitting, amounts: Amounts) -> Bool {
  fitting.pattern.design.pieces.has(cut.piece)
    and cut.width_mm == cut_width(fitting, cut.piece, amounts)
    and cut.length_mm == cut_length(fitting, cut.piece, amounts)
}

spec fn cut_width(fitting: Fitting, name: Str, amounts: Amounts) -> Int {
  piece = fitting.pattern.design.pieces.get(name) else return 0
  printed = piece.width_mm.get(fitting.size) else 0
  paper = printed + fitting.pattern.piece_change(name, :across, amounts.entry_list())
  if piece.on_fold { 2 * paper } else { paper }
}

spec fn cut_length(fitting: Fitting, name: Str, amounts: Amounts) -> Int {
  piece = fitting.pattern.design.pieces.get(name) else return 0
  printed = piece.length_mm.get(fitting.size) else 0
  printed + fitting.pattern.piece_change(name, :down, amounts.entry_list())
}

// Every rectangle to cut, longest first. The order goes by the printed lengths, so that altering a
// piece doesn't change it.
fn cuts(fitting: Fitting, amounts: Amounts) -> List<Cut> {
  claim are_all_pieces(result, fitting, amounts)

  pieces = fitting.pattern.design.pieces
  outlines = fitting.pattern.outlines(fitting.size, amounts)
  order = pieces.keys().sorted_by(name => -pieces[name].length_mm[fitting.size])
  prove every name, _ in pieces { pieces.keys().count_of(name) == 1 }
  prove every name, _ in pieces { order.count_of(name) == 1 }
  var all = List<Cut>()
  for at, name in order {
    invariant every other, piece in pieces {
      all.count(cut => cut.piece == other) == order[..at].count_of(other) * piece.cut
    }

    invariant every cut in all { is_altered_piece(cut, fitting, amounts) }

    (piece, outline) = (pieces[name], outlines[name])
    width_mm = if piece.on_fold { 2 * outline.width_mm } else { outline.width_mm }
    cut = Cut { piece: name, width_mm, length_mm: outline.length_mm }
    prove is_altered_piece(cut, fitting, amounts)
    all.grow_by(piece.cut, cut)
  }

  all
}

fn widest(all: [Cut]) -> Int {
  all.map(cut => cut.width_mm).max() else panic("a pattern has a piece")
}

fn length_to_buy(rows: [Row]) -> Int {
  claim 0 <= result - rows.sum(row => row.length_mm) < 100

  rows.sum(row => row.length_mm).round_up(sold_by_mm)
}
