// Small patterns for the tests to generate, each with a body to fit. Seams may form chains and
// loops, and join a piece to itself.
import ./design {
  Alteration, Axis, Design, Direction, Edge, Follows, Length, Measurement, Name, Percent, Piece,
  Seam, Symptom, Weight, Zone,
}
import ./fitting { Fitting }
import ./pattern { Pattern }

type EdgeNumber = Int where 0 <= it < 6
type RemedyNumber = Int where 0 <= it < 3
type Grade = Int where -40 <= it <= 40
pub type PieceNumber = Int where 0 <= it < 3
type Copies = Int where 1 <= it <= 3

// The limits let alterations take up to 480 mm from a side.
type Side = Int where 481 <= it <= 700

// There are few girths, so that sizes often tie.
pub type Girth = Int where 800 <= it <= 812
type Slack = Int where 0 <= it <= 4
pub type RowNumber = Int where 0 <= it < 2

pub data ChartRow { girths: [Girth; size_count], weight: Weight, tolerance: Slack, body: Girth }
pub data Shape { width: Side, length: Side, cut: Copies, on_fold: Bool }

pub data Remedy {
  edge: EdgeNumber,
  percent: Percent,
  widens: (PieceNumber, Percent)?,
  lengthens: (PieceNumber, Percent)?,
  grades: [Grade; size_count],
  follows: (RowNumber, Percent)?,
}

pub data Wrinkle {
  zone: Zone,
  remedy: RemedyNumber,
  adds: Bool,
  cure: RemedyNumber,
  direction: Direction,
}

type Joins = List<(EdgeNumber, EdgeNumber)> where it.size <= 8

// Each piece has two edges.
pub data Sketch {
  chart: [ChartRow; 2],
  shapes: [Shape; 3],
  runs: [Axis; 6],
  joins: Joins,
  remedies: [Remedy; 3],
  wrinkles: [Wrinkle; 4],
}

pub const min_mm = -14
pub const max_mm = 16
pub const usual_mm = 7
pub const size_count = 4

pub fn printed(edge: Int, size: Int) -> Int { 500 + 7 * edge + size * edge }

// A chart needs some weight, so the first row always has one.
pub fn Sketch.weight(self, row: Int) -> Weight {
  max(@chart[row].weight, if row == 0 { 1 } else { 0 })
}

fn percents(given: (PieceNumber, Percent)?) -> Map<Name, Percent> {
  (piece, percent) = given else return Map()
  Map.of_pairs([("{piece}", percent)])
}

fn Sketch.design(self) -> Design {
  Design {
    name: "sketch",
    sizes: ["0", "1", "2", "3"],
    measurements: numbered(2, n => Measurement {
      body_mm: List.filled_by(size_count, size => @chart[n].girths[size]),
      weight: @weight(n),
      tolerance_mm: @chart[n].tolerance,
    }),
    pieces: numbered(3, n => Piece {
      width_mm: List.filled_by(size_count, size => @shapes[n].width + 11 * size),
      length_mm: List.filled_by(size_count, size => @shapes[n].length + 5 * size),
      cut: @shapes[n].cut,
      on_fold: @shapes[n].on_fold,
    }),
    edges: numbered(6, n => Edge {
      piece: "{n / 2}",
      runs: @runs[n],
      length_mm: List.filled_by(size_count, size => printed(n, size)),
    }),
    seams: @joins.filter(((a, b)) => a != b).map(((a, b)) => Seam {
      edge: "{a}",
      joins: "{b}",
      ease_mm: List.filled_by(size_count, size => (7 + size) * (a - b)),
    }),
    alterations: numbered(3, n => Alteration {
      instructions: "alter",
      min_mm,
      max_mm,
      graded_mm: List.filled_by(size_count, size => @remedies[n].grades[size]),
      edge_percent: Map.of_pairs([("{@remedies[n].edge}", @remedies[n].percent)]),
      width_percent: percents(@remedies[n].widens),
      length_percent: percents(@remedies[n].lengthens),
      follows: @remedies[n].follows.map(((row, percent)) => Follows {
        measurement: "{row}",
        percent,
      }),
    }),
    symptoms: List.filled_by(4, n => Symptom {
      name: "{n}",
      zone: @wrinkles[n].zone,
      question: "?",
      remedy: "{@wrinkles[n].remedy}",
      usual_mm: if @wrinkles[n].adds { usual_mm } else { -usual_mm },
      also_cured_by: Map.of_pairs([("{@wrinkles[n].cure}", @wrinkles[n].direction)]),
    }),
  }
}

pub fn Sketch.fitting(self) -> Fitting {
  Fitting(Frozen.of(Pattern(@design())), numbered<Length>(2, n => @chart[n].body))
}

pub fn numbered<T>(count: Int, make: fn(Int) -> T) -> Map<Name, T> {
  var items = Map<Name, T>()
  for n in 0..count { items["{n}"] = make(n) }
  items
}
