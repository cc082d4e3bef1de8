// The combined alterations to each piece, which the sewist takes to the paper pattern.
import json { Json }
import ./design { Change, Name }
import ./fitting { Fitting }

pub data AlterationList {
  size: Text,
  instructions: Map<Name, Text>,  // By alteration, since several pieces may share one.
  pieces: List<PieceList>,
}

pub AlterationList is Json

pub data PieceList { piece: Name, alterations: List<Entry>, edges: List<EdgeTotal> }

// One alteration's part in a piece. It's `carried` if it only reaches the piece through seams.
pub data Entry { alteration: Name, amount_mm: Int, carried: Bool, edges_mm: Map<Name, Int> }

pub data EdgeTotal { edge: Name, printed_mm: Int, change_mm: Int, altered_mm: Int }

// Has every piece and every edge, whether or not it has changed.
pub fn AlterationList.new(fitting: Fitting) -> AlterationList {
  // The lengths that the sewist is given for a seam's two edges differ by exactly its ease.
  claim every seam in fitting.pattern.design.seams {
    differ_by(result.pieces, seam.edge, seam.joins, seam.ease_mm[fitting.size])
  }

  // No seam passes that by being left out.
  claim every seam in fitting.pattern.design.seams {
    lists_edge(result.pieces, seam.edge) and lists_edge(result.pieces, seam.joins)
  }

  claim result.pieces.map(listed => listed.piece) == fitting.pattern.design.pieces.keys()
  claim every listed in result.pieces { are_edges_of(fitting, listed.piece, listed.edges) }
  claim every listed in result.pieces {
    every total in listed.edges {
      total.change_mm == fitting.pattern.edge_change(total.edge, fitting.amounts)
    }
  }

  // It says which size to trace, and how to make just the alterations that come to something.
  claim result.size == fitting.pattern.design.sizes[fitting.size]
  claim every name: Name { result.instructions.has(name) == (fitting.amount(name) != 0) }
  claim every name, text in result.instructions {
    fitting.pattern.design.alterations.get(name)?.instructions == text
  }

  design = fitting.pattern.design
  made = fitting.amounts.filter((_, amount) => amount != 0)
  effects = made.map((name, amount) => Effect(fitting, name, amount))
  lengths = fitting.pattern.edge_lengths(fitting.size, fitting.amounts)
  var pieces = List<PieceList>()
  for piece, _ in design.pieces {
    alterations = effects.filter_map(effect => effect.entry_for(piece))
    pieces.push(PieceList { piece, alterations, edges: edge_totals(fitting, piece, lengths) })
  }

  prove every name, edge in design.edges { lists_edge(pieces, name) } by {
    if design.pieces.position(edge.piece) is some(at) {
      prove pieces[at].piece == edge.piece
      prove pieces[at].edges.count(total => total.edge == name) == 1
    }
  }

  var instructions = Map<Name, Text>()
  for name, _ in made { instructions[name] = design.alterations[name].instructions }
  AlterationList { size: fitting.size_name(), instructions, pieces }
}

spec fn differ_by(pieces: [PieceList], edge: Str, joined: Str, ease: Int) -> Bool {
  every one in pieces {
    every other in pieces {
      every a in one.edges {
        every b in other.edges {
          if a.edge == edge and b.edge == joined { a.altered_mm - b.altered_mm == ease }
        }
      }
    }
  }
}

spec fn lists_edge(pieces: [PieceList], edge: Str) -> Bool {
  any listed in pieces {
    any total in listed.edges { total.edge == edge }
  }
}

// Whether these are all of the piece's edges, each once, with the right figures.
spec fn are_edges_of(fitting: Fitting, piece: Str, totals: [EdgeTotal]) -> Bool {
  (every name, edge in fitting.pattern.design.edges {
    totals.count(total => total.edge == name) == if edge.piece == piece { 1 } else { 0 }
  }) and every total in totals { total.is_right(fitting) }
}

spec fn EdgeTotal.is_right(self, fitting: Fitting) -> Bool {
  fitting.pattern.design.edges.get(@edge) is some(edge)
    and edge.length_mm.get(fitting.size) is some(printed)
    and @printed_mm == printed
    and @altered_mm == printed + @change_mm
}

spec fn are_from(totals: [EdgeTotal], lengths: Map<Name, Int>) -> Bool {
  every total in totals { lengths.get(total.edge) == total.altered_mm }
}

fn edge_totals(fitting: Fitting, piece: Str, lengths: Map<Name, Int>) -> List<EdgeTotal> {
  claim are_from(result, lengths) and are_edges_of(fitting, piece, result)

  var totals = List<EdgeTotal>()
  for name, edge in fitting.pattern.design.edges {
    invariant every other, drawn in fitting.pattern.design.edges {
      totals.count(total => total.edge == other)
        == if drawn.piece == piece and not _rest.has(other) { 1 } else { 0 }
    }

    if edge.piece != piece { continue }
    (printed_mm, altered_mm) = (edge.length_mm[fitting.size], lengths[name])
    totals.push(EdgeTotal {
      edge: name,
      printed_mm,
      change_mm: altered_mm - printed_mm,
      altered_mm,
    })
  }

  totals
}

// What one alteration does by itself.
type Effect {
  alteration: Name,
  amount_mm: Change,
  named_pieces: Set<Name>,
  changes_by_piece: Map<Name, Map<Name, Int>>,
}

fn Effect.new(fitting: Fitting, alteration: Name, amount_mm: Change) -> Effect {
  design = fitting.pattern.design
  lengths = fitting.pattern.edge_lengths(fitting.size, Map.of_pairs([(alteration, amount_mm)]))
  var changes_by_piece = Map<Name, Map<Name, Int>>()
  for name, edge in design.edges {
    change = lengths[name] - edge.length_mm[fitting.size]
    if change != 0 {
      changes_by_piece.get_or_insert(edge.piece, Map()).put(name, change)
    }
  }

  named_pieces = design.pieces_named_by(design.alterations[alteration])
  Effect { alteration, amount_mm, named_pieces, changes_by_piece }
}

fn Effect.entry_for(self, piece: Str) -> Entry? {
  carried = not @named_pieces.has(piece)
  edges_mm = @changes_by_piece.get(piece) else Map()
  if carried and edges_mm.is_empty() { return none }
  Entry { alteration: @alteration, amount_mm: @amount_mm, carried, edges_mm }
}
