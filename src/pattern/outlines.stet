// What alterations do to each piece's width and length, which the fabric estimate goes by.
part of pattern

// The rectangle around a piece's paper.
pub data Outline { width_mm: Int, length_mm: Int }

// The outline of every piece in this size, after these alterations.
pub fn Pattern.outlines(self, size: Size, amounts: Amounts) -> Map<Name, Outline> {
  spec made = amounts.entry_list()
  claim @are_outlines(result, size, made)

  var outlines = Map<Name, Outline>()
  for name, piece in @design.pieces {
    outlines[name] = Outline { width_mm: piece.width_mm[size], length_mm: piece.length_mm[size] }
  }

  for name, amount in amounts {
    invariant @are_outlines(outlines, size, made[..made.size - _rest.size()])

    @grow_outlines(edit outlines, @design.alterations[name], amount)
  }

  outlines
}

fn Pattern.grow_outlines(
  self,
  edit outlines: Map<Name, Outline>,
  alteration: Alteration,
  amount: Change,
) {
  claim have_grown(
    old outlines,
    outlines,
    (piece, axis) => @piece_gain(piece, axis, alteration, amount),
  )

  across = @edge_gains_by_piece(:across, alteration, amount)
  down = @edge_gains_by_piece(:down, alteration, amount)
  for name, edit outline in outlines {
    outline.width_mm += growth(amount, alteration.width_percent.get(name), across.get(name) else 0)
    outline.length_mm += growth(amount, alteration.length_percent.get(name), down.get(name) else 0)
  }
}

// All that each piece's edges gain in one direction. It leaves out a piece if none of them grows.
fn Pattern.edge_gains_by_piece(
  self,
  axis: Axis,
  alteration: Alteration,
  amount: Change,
) -> Map<Name, Int> {
  spec edges = @design.edges.entry_list()
  claim every piece: Name {
    (result.get(piece) else 0) == @edge_gains(edges, piece, axis, alteration, amount)
  }

  percents = @group_percents(alteration)
  var gains = Map<Name, Int>()
  for name, edge in @design.edges {
    invariant every piece: Name {
      (gains.get(piece) else 0)
        == @edge_gains(edges[..edges.size - _rest.size()], piece, axis, alteration, amount)
    }

    if edge.runs != axis { continue }
    gain = share(amount, percents[@group(name)])
    if gain > 0 { gains.get_or_insert(edge.piece, 0) += gain }
  }

  gains
}

// What an alteration adds to a piece's width or length. Going by the edges errs toward too much
// fabric, so the publisher's percentage comes first, unless it shrinks a piece whose edges grow.
fn growth(amount: Change, percent: Percent?, edges_gain: Int) -> Int {
  stated = share(amount, percent else return edges_gain)
  if stated < 0 and edges_gain > 0 { edges_gain } else { stated }
}

spec fn Pattern.are_outlines(
  self,
  outlines: Map<Name, Outline>,
  size: Int,
  made: [MapEntry<Name, Change>],
) -> Bool {
  every name, outline in outlines {
    @design.pieces.get(name) is some(piece)
      and piece.width_mm.get(size) is some(width)
      and piece.length_mm.get(size) is some(length)
      and outline.width_mm == width + @piece_change(name, :across, made)
      and outline.length_mm == length + @piece_change(name, :down, made)
  }
}

// What these alterations add to a piece's width or length, all together.
pub spec fn Pattern.piece_change(
  self,
  piece: Str,
  axis: Axis,
  made: [MapEntry<Name, Change>],
) -> Int {
  made.sum(each => if @design.alterations.get(each.key) is some(alteration) {
    @piece_gain(piece, axis, alteration, each.value)
  } else {
    0
  })
}

// What the publisher says that one alteration adds to a piece. If they don't say, or would have it
// shrink while one of its edges grows, it's all that its edges gain.
spec fn Pattern.piece_gain(
  self,
  piece: Str,
  axis: Axis,
  alteration: Alteration,
  amount: Int,
) -> Int {
  stated = if axis is :across { alteration.width_percent } else { alteration.length_percent }
  gained = @edge_gains(@design.edges.entry_list(), piece, axis, alteration, amount)
  if stated.get(piece) is some(percent) and (rounded_share(amount, percent) >= 0 or gained == 0) {
    return rounded_share(amount, percent)
  }

  gained
}

// An edge that shrinks counts as 0, so this is 0 only if none of them grows.
spec fn Pattern.edge_gains(
  self,
  edges: [MapEntry<Name, Edge>],
  piece: Str,
  axis: Axis,
  alteration: Alteration,
  amount: Int,
) -> Int {
  edges.sum(edge => if edge.value.piece == piece and edge.value.runs == axis {
    max(
      rounded_share(
        amount,
        @percent_for(@group_of(edge.key), alteration.edge_percent.entry_list()),
      ),
      0,
    )
  } else {
    0
  })
}

spec fn have_grown(
  before: Map<Name, Outline>,
  after: Map<Name, Outline>,
  gain: fn(Name, Axis) -> Int,
) -> Bool {
  every piece, now in after {
    before.get(piece) is some(was)
      and now.width_mm == was.width_mm + gain(piece, :across)
      and now.length_mm == was.length_mm + gain(piece, :down)
  }
}

// Unless the publisher says how a piece changes, no edge outgrows it, and it never shrinks.
pub proof fn no_edge_outgrows_its_piece(pattern: Pattern, amounts: Amounts) {
  claim every name, edge in pattern.design.edges {
    if every _, alteration in pattern.design.alterations {
      not alteration.piece_percents(edge.runs).has(edge.piece)
    } {
      pattern.piece_change(edge.piece, edge.runs, amounts.entry_list())
        >= max(pattern.edge_change(name, amounts), 0)
    }
  }
}

// Whatever the publisher says, and whatever else is altered, an alteration that lengthens an edge
// leaves its piece at least as large in that direction as it would be without it.
pub proof fn no_piece_shrinks_as_its_edge_grows(
  pattern: Pattern,
  earlier: [MapEntry<Name, Change>],
  one: Amounts,
  later: [MapEntry<Name, Change>],
) {
  require one.size == 1
  claim every name, edge in pattern.design.edges {
    if pattern.edge_change(name, one) > 0 {
      pattern.piece_change(edge.piece, edge.runs, earlier + one.entry_list() + later)
        >= pattern.piece_change(edge.piece, edge.runs, earlier + later)
    }
  }

  prove every name, edge in pattern.design.edges {
    if pattern.edge_change(name, one) > 0 {
      pattern.piece_change(edge.piece, edge.runs, one.entry_list()) >= 0
    }
  }
}
