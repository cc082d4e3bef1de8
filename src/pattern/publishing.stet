// Making a design into a pattern. The checks that don't have to follow seams are in design.stet.
part of pattern

// Fails with a 400 that says where the design is wrong.
pub fn Pattern.new(take design: Design) -> Pattern {
  // It keeps all that the publisher entered, and only reorders the symptoms.
  claim if succeeds {
    is_permutation(result.design.symptoms, (old design).symptoms)
      and identical(result.design, Design { ..old design, symptoms: result.design.symptoms })
  }

  design.check()
  design.symptoms.sort_by(symptom => Int(symptom.zone))
  groups = group_edges(design)
  pattern = Pattern { design, groups }
  pattern.check_joined_edges_agree()
  pattern.check_nothing_vanishes()
  pattern
}

fn Pattern.check_joined_edges_agree(self) {
  for name, alteration in @design.alterations {
    percents = @group_percents(alteration)
    for edge, percent in alteration.edge_percent {
      if percent != percents[@group(edge)] {
        path = "alterations.{name}.edge_percent.{edge}"
        fail mistake(path, "must be the same for edges that join")
      }
    }
  }
}

// Whatever a sewist does within the limits, there has to be something left to sew.
fn Pattern.check_nothing_vanishes(self) {
  var losses = List.filled(@groups.size, 0)
  for _, alteration in @design.alterations {
    for group, percent in @group_percents(alteration) {
      losses[group] += greatest_loss(alteration, percent)
    }
  }

  for name, edge in @design.edges {
    check_outlasts("edges.{name}.length_mm", edge.length_mm, losses[@group(name)])
  }

  for name, piece in @design.pieces {
    check_outlasts("pieces.{name}.width_mm", piece.width_mm, @greatest_piece_loss(name, :across))
    check_outlasts("pieces.{name}.length_mm", piece.length_mm, @greatest_piece_loss(name, :down))
  }
}

fn Pattern.greatest_piece_loss(self, piece: Str, axis: Axis) -> Int {
  losses = @design.alterations.filter_map((_, alteration) => {
    greatest_loss(alteration, try alteration.piece_percents(axis).get(piece))
  })

  losses.sum()
}

fn greatest_loss(alteration: Alteration, percent: Percent) -> Int {
  -min(share(alteration.min_mm, percent), share(alteration.max_mm, percent))
}

fn check_outlasts(path: Str, lengths: [Length], loss: Int) {
  if lengths.any(length => length <= loss) {
    fail mistake(path, "must be more than the {loss} mm that alterations can take away")
  }
}
