// A design that has been checked, and so can be published and fitted.
import graph
import server/store
import ./design { Design, Seam }

// Edges that are joined by a seam, or by a chain of seams, form a group. A length only ever changes
// for a whole group at once, which is why seams keep their ease. `groups` is in the edges' order.
pub type Pattern { pub readonly design: Design, groups: List<Size> }
  claim @groups.size == @design.edges.size
  claim every seam in @design.seams { @design.is_drawn_true(seam) }
  claim every seam in @design.seams { is_in_one_group(@design, @groups, seam) }

pub Pattern is store.Row
pub Pattern is Equal

// Fails with a 400 that says where the design is wrong.
pub fn Pattern.new(take design: Design) -> Pattern {
  design.check()
  groups = group_edges(design)
  Pattern { design, groups }
}

spec fn is_in_one_group(design: Design, groups: [Size], seam: Seam) -> Bool {
  design.edges.position(seam.edge) is some(edge)
    and design.edges.position(seam.joins) is some(other)
    and groups.get(edge) == groups.get(other)
}

fn group_edges(design: Design) -> List<Size> {
  claim result.size == design.edges.size
  claim every seam in design.seams { is_in_one_group(design, result, seam) }

  var joined = graph.UnionFind()
  for at, seam in design.seams {
    invariant every done in design.seams[..at] {
      design.edges.position(done.edge) is some(edge)
        and design.edges.position(done.joins) is some(other)
        and joined.smallest_in_set(edge) == joined.smallest_in_set(other)
    }

    _ = joined.union(edge_number(design, seam.edge), edge_number(design, seam.joins))
  }

  joined.labels(design.edges.size)
}

fn edge_number(design: Design, edge: Str) -> Size {
  design.edges.position(edge) else panic("a checked design names only its own edges")
}

fn Pattern.group(self, edge: Str) -> Size { @groups[edge_number(@design, edge)] }
