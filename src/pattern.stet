// A design that has been checked. This file has the seam rule: what alterations do to the length of
// each edge. The parts have what they do to each piece, and the checks at publishing.
part pattern/outlines, pattern/publishing

import graph
import server/store
import ./design {
  Alteration, Axis, Change, Design, Edge, Length, Name, Percent, Percents, Seam, Symptom,
}
import ./mistakes { mistake }

// Edges that are joined by a seam, or by a chain of seams, form a group. A length only ever changes
// for a whole group at once, which is why seams keep their ease. `groups` is in the edges' order.
pub type Pattern { pub readonly design: Design, groups: List<Size> }
  claim @groups.size == @design.edges.size
  claim every seam in @design.seams { @design.is_drawn_true(seam) }
  claim every seam in @design.seams { is_in_one_group(@design, @groups, seam) }
  claim runs_downward(@design.symptoms)
  claim @design.has_edges_on_pieces() and @design.allows_as_printed() and @design.remedies_alter()

pub Pattern is store.Row
pub Pattern is Equal

spec fn runs_downward(symptoms: [Symptom]) -> Bool {
  every at in 1..symptoms.size { Int(symptoms[at - 1].zone) <= Int(symptoms[at].zone) }
}

spec fn is_in_one_group(design: Design, groups: [Size], seam: Seam) -> Bool {
  design.edges.position(seam.edge) is some(edge)
    and design.edges.position(seam.joins) is some(other)
    and groups.get(edge) == groups.get(other)
}

fn group_edges(design: Design) -> List<Size> {
  claim result.size == design.edges.size
  claim every seam in design.seams { is_in_one_group(design, result, seam) }

  var joined = graph.UnionFind()
  for at, seam in design.seams {
    invariant every done in design.seams[..at] {
      design.edges.position(done.edge) is some(edge)
        and design.edges.position(done.joins) is some(other)
        and joined.smallest_in_set(edge) == joined.smallest_in_set(other)
    }

    _ = joined.union(edge_number(design, seam.edge), edge_number(design, seam.joins))
  }

  joined.labels(design.edges.size)
}

fn edge_number(design: Design, edge: Str) -> Size {
  design.edges.position(edge) else panic("a checked design names only its own edges")
}

fn Pattern.group(self, edge: Str) -> Size { @groups[edge_number(@design, edge)] }

// How much of an alteration's amount each group gains. This is what carries it across seams, since
// naming one edge changes its whole group.
fn Pattern.group_percents(self, alteration: Alteration) -> List<Percent> {
  spec named = alteration.edge_percent.entry_list()
  claim result.size == @groups.size
  claim every group, percent in result { percent == @percent_for(group, named) }

  var percents = List<Percent>.filled(@groups.size, 0)
  for edge, percent in alteration.edge_percent {
    invariant every group, found in percents {
      found == @percent_for(group, named[..named.size - _rest.size()])
    }

    percents[@group(edge)] = percent
  }

  percents
}

spec fn Pattern.group_of(self, edge: Str) -> Int? { @groups.get(try @design.edges.position(edge)) }

// The percentage of the named edge that's in this group, or 0 if none is.
spec fn Pattern.percent_for(self, group: Int?, named: [MapEntry<Name, Percent>]) -> Int {
  named.filter(entry => @group_of(entry.key) == group).last()?.value else 0
}

// Halves round away from 0.
pub spec fn rounded_share(amount_mm: Int, percent: Int) -> Int {
  hundredths = amount_mm * percent
  if hundredths >= 0 { (hundredths + 50) / 100 } else { -((50 - hundredths) / 100) }
}

// A percentage of an amount, to the nearest millimeter.
pub fn share(amount_mm: Change, percent: Percent) -> Int {
  claim result == rounded_share(amount_mm, percent)

  amount_mm.mul_div(percent, 100, :half_up) else panic("a share of a Change fits in an Int")
}

// The running total of each alteration that has been made.
pub type Amounts = Map<Name, Change>

spec fn Pattern.group_gain(self, group: Int?, name: Str, amount: Int) -> Int {
  alteration = @design.alterations.get(name) else return 0
  rounded_share(amount, @percent_for(group, alteration.edge_percent.entry_list()))
}

// What these alterations add to an edge, all together.
pub spec fn Pattern.edge_change(self, edge: Str, amounts: Amounts) -> Int {
  amounts.entry_list().sum(made => @group_gain(@group_of(edge), made.key, made.value))
}

fn Pattern.group_changes(self, amounts: Amounts) -> List<Int> {
  claim result.size == @groups.size
  claim every group, change in result {
    change == amounts.entry_list().sum(made => @group_gain(group, made.key, made.value))
  }

  var changes = List.filled(@groups.size, 0)
  for name, amount in amounts {
    for group, percent in @group_percents(@design.alterations[name]) {
      changes[group] += share(amount, percent)
    }
  }

  changes
}

// The length of every edge in this size, after these alterations.
pub fn Pattern.edge_lengths(self, size: Size, amounts: Amounts) -> Map<Name, Int> {
  require size < @design.sizes.size
  claim every seam in @design.seams {
    result.get(seam.edge) is some(edge)
      and result.get(seam.joins) is some(joined)
      and edge - joined == seam.ease_mm[size]
  }

  claim every name, length in result {
    @design.edges.get(name) is some(edge)
      and edge.length_mm.get(size) is some(printed)
      and length == printed + @edge_change(name, amounts)
  }

  changes = @group_changes(amounts)
  var lengths = Map<Name, Int>()
  for name, edge in @design.edges { lengths[name] = edge.length_mm[size] + changes[@group(name)] }

  lengths
}
