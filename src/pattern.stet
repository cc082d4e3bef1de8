// A design that has been checked, and what its alterations do to each edge and piece.
import graph
import server/store
import ./design {
  Alteration, Axis, Change, Design, Edge, Length, Name, Percent, Percents, Seam, Symptom,
}
import ./mistakes { mistake }

// Edges that are joined by a seam, or by a chain of seams, form a group. A length only ever changes
// for a whole group at once, which is why seams keep their ease. `groups` is in the edges' order.
pub type Pattern { pub readonly design: Design, groups: List<Size> }
  claim @groups.size == @design.edges.size
  claim every seam in @design.seams { @design.is_drawn_true(seam) }
  claim every seam in @design.seams { is_in_one_group(@design, @groups, seam) }
  claim runs_downward(@design.symptoms)
  claim @design.has_edges_on_pieces() and @design.allows_as_printed() and @design.remedies_alter()

pub Pattern is store.Row
pub Pattern is Equal

// Fails with a 400 that says where the design is wrong.
pub fn Pattern.new(take design: Design) -> Pattern {
  // It keeps all that the publisher entered, and only reorders the symptoms.
  claim if succeeds {
    is_permutation(result.design.symptoms, (old design).symptoms)
      and identical(result.design, Design { ..old design, symptoms: result.design.symptoms })
  }

  design.check()
  design.symptoms.sort_by(symptom => Int(symptom.zone))
  groups = group_edges(design)
  pattern = Pattern { design, groups }
  pattern.check_joined_edges_agree()
  pattern.check_nothing_vanishes()
  pattern
}

spec fn runs_downward(symptoms: [Symptom]) -> Bool {
  every at in 1..symptoms.size { Int(symptoms[at - 1].zone) <= Int(symptoms[at].zone) }
}

spec fn is_in_one_group(design: Design, groups: [Size], seam: Seam) -> Bool {
  design.edges.position(seam.edge) is some(edge)
    and design.edges.position(seam.joins) is some(other)
    and groups.get(edge) == groups.get(other)
}

fn group_edges(design: Design) -> List<Size> {
  claim result.size == design.edges.size
  claim every seam in design.seams { is_in_one_group(design, result, seam) }

  var joined = graph.UnionFind()
  for at, seam in design.seams {
    invariant every done in design.seams[..at] {
      design.edges.position(done.edge) is some(edge)
        and design.edges.position(done.joins) is some(other)
        and joined.smallest_in_set(edge) == joined.smallest_in_set(other)
    }

    _ = joined.union(edge_number(design, seam.edge), edge_number(design, seam.joins))
  }

  joined.labels(design.edges.size)
}

fn edge_number(design: Design, edge: Str) -> Size {
  design.edges.position(edge) else panic("a checked design names only its own edges")
}

fn Pattern.group(self, edge: Str) -> Size { @groups[edge_number(@design, edge)] }

// How much of an alteration's amount each group gains. This is what carries it across seams, since
// naming one edge changes its whole group.
fn Pattern.group_percents(self, alteration: Alteration) -> List<Percent> {
  spec named = alteration.edge_percent.entry_list()
  claim result.size == @groups.size
  claim every group, percent in result { percent == @percent_for(group, named) }

  var percents = List<Percent>.filled(@groups.size, 0)
  for edge, percent in alteration.edge_percent {
    invariant every group, found in percents {
      found == @percent_for(group, named[..named.size - _rest.size()])
    }

    percents[@group(edge)] = percent
  }

  percents
}

spec fn Pattern.group_of(self, edge: Str) -> Int? { @groups.get(try @design.edges.position(edge)) }

// The percentage of the named edge that's in this group, or 0 if none is.
spec fn Pattern.percent_for(self, group: Int?, named: [MapEntry<Name, Percent>]) -> Int {
  named.filter(entry => @group_of(entry.key) == group).last()?.value else 0
}

// Halves round away from 0.
pub spec fn rounded_share(amount_mm: Int, percent: Int) -> Int {
  hundredths = amount_mm * percent
  if hundredths >= 0 { (hundredths + 50) / 100 } else { -((50 - hundredths) / 100) }
}

// A percentage of an amount, to the nearest millimeter.
pub fn share(amount_mm: Change, percent: Percent) -> Int {
  claim result == rounded_share(amount_mm, percent)

  amount_mm.mul_div(percent, 100, :half_up) else panic("a share of a Change fits in an Int")
}

// The running total of each alteration that has been made.
pub type Amounts = Map<Name, Change>

spec fn Pattern.group_gain(self, group: Int?, name: Str, amount: Int) -> Int {
  alteration = @design.alterations.get(name) else return 0
  rounded_share(amount, @percent_for(group, alteration.edge_percent.entry_list()))
}

// What these alterations add to an edge, all together.
pub spec fn Pattern.edge_change(self, edge: Str, amounts: Amounts) -> Int {
  amounts.entry_list().sum(made => @group_gain(@group_of(edge), made.key, made.value))
}

fn Pattern.group_changes(self, amounts: Amounts) -> List<Int> {
  claim result.size == @groups.size
  claim every group, change in result {
    change == amounts.entry_list().sum(made => @group_gain(group, made.key, made.value))
  }

  var changes = List.filled(@groups.size, 0)
  for name, amount in amounts {
    for group, percent in @group_percents(@design.alterations[name]) {
      changes[group] += share(amount, percent)
    }
  }

  changes
}

// The length of every edge in this size, after these alterations.
pub fn Pattern.edge_lengths(self, size: Size, amounts: Amounts) -> Map<Name, Int> {
  require size < @design.sizes.size
  claim every seam in @design.seams {
    result.get(seam.edge) is some(edge)
      and result.get(seam.joins) is some(joined)
      and edge - joined == seam.ease_mm[size]
  }

  claim every name, length in result {
    @design.edges.get(name) is some(edge)
      and edge.length_mm.get(size) is some(printed)
      and length == printed + @edge_change(name, amounts)
  }

  changes = @group_changes(amounts)
  var lengths = Map<Name, Int>()
  for name, edge in @design.edges { lengths[name] = edge.length_mm[size] + changes[@group(name)] }

  lengths
}

// The rectangle around a piece's paper.
pub data Outline { width_mm: Int, length_mm: Int }

// What the publisher says that one alteration adds to a piece. If they don't say, or would have it
// shrink while one of its edges grows, it's all that its edges gain.
spec fn Pattern.piece_gain(
  self,
  piece: Str,
  axis: Axis,
  alteration: Alteration,
  amount: Int,
) -> Int {
  stated = if axis is :across { alteration.width_percent } else { alteration.length_percent }
  gained = @edge_gains(@design.edges.entry_list(), piece, axis, alteration, amount)
  if stated.get(piece) is some(percent) and (rounded_share(amount, percent) >= 0 or gained == 0) {
    return rounded_share(amount, percent)
  }

  gained
}

// An edge that shrinks counts as 0, so this is 0 only if none of them grows.
spec fn Pattern.edge_gains(
  self,
  edges: [MapEntry<Name, Edge>],
  piece: Str,
  axis: Axis,
  alteration: Alteration,
  amount: Int,
) -> Int {
  edges.sum(edge => if edge.value.piece == piece and edge.value.runs == axis {
    max(
      rounded_share(
        amount,
        @percent_for(@group_of(edge.key), alteration.edge_percent.entry_list()),
      ),
      0,
    )
  } else {
    0
  })
}

// What these alterations add to a piece's width or length, all together.
pub spec fn Pattern.piece_change(
  self,
  piece: Str,
  axis: Axis,
  made: [MapEntry<Name, Change>],
) -> Int {
  made.sum(each => if @design.alterations.get(each.key) is some(alteration) {
    @piece_gain(piece, axis, alteration, each.value)
  } else {
    0
  })
}

spec fn Pattern.are_outlines(
  self,
  outlines: Map<Name, Outline>,
  size: Int,
  made: [MapEntry<Name, Change>],
) -> Bool {
  every name, outline in outlines {
    @design.pieces.get(name) is some(piece)
      and piece.width_mm.get(size) is some(width)
      and piece.length_mm.get(size) is some(length)
      and outline.width_mm == width + @piece_change(name, :across, made)
      and outline.length_mm == length + @piece_change(name, :down, made)
  }
}

// The outline of every piece in this size, after these alterations.
pub fn Pattern.outlines(self, size: Size, amounts: Amounts) -> Map<Name, Outline> {
  spec made = amounts.entry_list()
  claim @are_outlines(result, size, made)

  var outlines = Map<Name, Outline>()
  for name, piece in @design.pieces {
    outlines[name] = Outline { width_mm: piece.width_mm[size], length_mm: piece.length_mm[size] }
  }

  for name, amount in amounts {
    invariant @are_outlines(outlines, size, made[..made.size - _rest.size()])

    @grow_outlines(edit outlines, @design.alterations[name], amount)
  }

  outlines
}

fn Pattern.grow_outlines(
  self,
  edit outlines: Map<Name, Outline>,
  alteration: Alteration,
  amount: Change,
) {
  claim have_grown(
    old outlines,
    outlines,
    (piece, axis) => @piece_gain(piece, axis, alteration, amount),
  )

  across = @edge_gains_by_piece(:across, alteration, amount)
  down = @edge_gains_by_piece(:down, alteration, amount)
  for name, edit outline in outlines {
    outline.width_mm += growth(amount, alteration.width_percent.get(name), across.get(name) else 0)
    outline.length_mm += growth(amount, alteration.length_percent.get(name), down.get(name) else 0)
  }
}

// All that each piece's edges gain in one direction. It leaves out a piece if none of them grows.
fn Pattern.edge_gains_by_piece(
  self,
  axis: Axis,
  alteration: Alteration,
  amount: Change,
) -> Map<Name, Int> {
  spec edges = @design.edges.entry_list()
  claim every piece: Name {
    (result.get(piece) else 0) == @edge_gains(edges, piece, axis, alteration, amount)
  }

  percents = @group_percents(alteration)
  var gains = Map<Name, Int>()
  for name, edge in @design.edges {
    invariant every piece: Name {
      (gains.get(piece) else 0)
        == @edge_gains(edges[..edges.size - _rest.size()], piece, axis, alteration, amount)
    }

    if edge.runs != axis { continue }
    gain = share(amount, percents[@group(name)])
    if gain > 0 { gains.get_or_insert(edge.piece, 0) += gain }
  }

  gains
}

// What an alteration adds to a piece's width or length. Going by the edges errs toward too much
// fabric, so the publisher's percentage comes first, unless it shrinks a piece whose edges grow.
fn growth(amount: Change, percent: Percent?, edges_gain: Int) -> Int {
  stated = share(amount, percent else return edges_gain)
  if stated < 0 and edges_gain > 0 { edges_gain } else { stated }
}

spec fn have_grown(
  before: Map<Name, Outline>,
  after: Map<Name, Outline>,
  gain: fn(Name, Axis) -> Int,
) -> Bool {
  every piece, now in after {
    before.get(piece) is some(was)
      and now.width_mm == was.width_mm + gain(piece, :across)
      and now.length_mm == was.length_mm + gain(piece, :down)
  }
}

// Unless the publisher says how a piece changes, no edge outgrows it, and it never shrinks.
pub proof fn no_edge_outgrows_its_piece(pattern: Pattern, amounts: Amounts) {
  claim every name, edge in pattern.design.edges {
    if every _, alteration in pattern.design.alterations {
      not alteration.piece_percents(edge.runs).has(edge.piece)
    } {
      pattern.piece_change(edge.piece, edge.runs, amounts.entry_list())
        >= max(pattern.edge_change(name, amounts), 0)
    }
  }
}

// Whatever the publisher says, and whatever else is altered, an alteration that lengthens an edge
// leaves its piece at least as large in that direction as it would be without it.
pub proof fn no_piece_shrinks_as_its_edge_grows(
  pattern: Pattern,
  earlier: [MapEntry<Name, Change>],
  one: Amounts,
  later: [MapEntry<Name, Change>],
) {
  require one.size == 1
  claim every name, edge in pattern.design.edges {
    if pattern.edge_change(name, one) > 0 {
      pattern.piece_change(edge.piece, edge.runs, earlier + one.entry_list() + later)
        >= pattern.piece_change(edge.piece, edge.runs, earlier + later)
    }
  }

  prove every name, edge in pattern.design.edges {
    if pattern.edge_change(name, one) > 0 {
      pattern.piece_change(edge.piece, edge.runs, one.entry_list()) >= 0
    }
  }
}

fn Pattern.check_joined_edges_agree(self) {
  for name, alteration in @design.alterations {
    percents = @group_percents(alteration)
    for edge, percent in alteration.edge_percent {
      if percent != percents[@group(edge)] {
        path = "alterations.{name}.edge_percent.{edge}"
        fail mistake(path, "must be the same for edges that join")
      }
    }
  }
}

// Whatever a sewist does within the limits, there has to be something left to sew.
fn Pattern.check_nothing_vanishes(self) {
  var losses = List.filled(@groups.size, 0)
  for _, alteration in @design.alterations {
    for group, percent in @group_percents(alteration) {
      losses[group] += greatest_loss(alteration, percent)
    }
  }

  for name, edge in @design.edges {
    check_outlasts("edges.{name}.length_mm", edge.length_mm, losses[@group(name)])
  }

  for name, piece in @design.pieces {
    check_outlasts("pieces.{name}.width_mm", piece.width_mm, @greatest_piece_loss(name, :across))
    check_outlasts("pieces.{name}.length_mm", piece.length_mm, @greatest_piece_loss(name, :down))
  }
}

fn Pattern.greatest_piece_loss(self, piece: Str, axis: Axis) -> Int {
  losses = @design.alterations.filter_map((_, alteration) => {
    greatest_loss(alteration, try alteration.piece_percents(axis).get(piece))
  })

  losses.sum()
}

fn greatest_loss(alteration: Alteration, percent: Percent) -> Int {
  -min(share(alteration.min_mm, percent), share(alteration.max_mm, percent))
}

fn check_outlasts(path: Str, lengths: [Length], loss: Int) {
  if lengths.any(length => length <= loss) {
    fail mistake(path, "must be more than the {loss} mm that alterations can take away")
  }
}
