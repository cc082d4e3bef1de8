// A pattern as its publisher enters it. Every length is in whole millimeters.
import json { Json }
import server/store
import ./mistakes { mistake }

pub type Name = Text where 1 <= it.size <= 100
pub type Prose = Text where 1 <= it.size <= 2_000
pub type Length = Int where 1 <= it <= 10_000
pub type Change = Int where -10_000 <= it <= 10_000
pub type Percent = Int where -1_000 <= it <= 1_000
pub type Copies = Int where 1 <= it <= 20
pub type Weight = Int where 0 <= it <= 100
pub type Tolerance = Int where 0 <= it <= 10_000

pub type Sizes = List<Name> where 1 <= it.size <= 40
pub type Measurements = Map<Name, Measurement> where it.size <= 40
pub type Pieces = Map<Name, Piece> where 1 <= it.size <= 100
pub type Edges = Map<Name, Edge> where it.size <= 500
pub type Seams = List<Seam> where it.size <= 500
pub type Alterations = Map<Name, Alteration> where it.size <= 100
pub type Percents = Map<Name, Percent> where it.size <= 50
pub type Symptoms = List<Symptom> where it.size <= 200

// `sizes` goes from smallest to largest, and every list of millimeters has a value for each.
pub data Design {
  name: Name,
  sizes: Sizes,
  measurements: Measurements,
  pieces: Pieces,
  edges: Edges,
  seams: Seams,
  alterations: Alterations,
  symptoms: Symptoms,
}

pub Design is Json

// The store knows a field by a short hash of its name, and those of `name` and `pieces` collide.
pub Design is store.Row { name as "title" }

// A row of the size chart. Its weight is how much it counts in picking a starting size. A body
// that's within the tolerance of a size's value, either way, counts as matching it.
pub data Measurement { body_mm: List<Length>, weight: Weight = 1, tolerance_mm: Tolerance = 25 }

// Its width and length are those of the rectangle around the paper, with seam allowances. The
// length lies along the grain.
pub data Piece {
  width_mm: List<Length>,
  length_mm: List<Length>,
  cut: Copies = 1,
  on_fold: Bool = false,
}

// A stretch of a piece's stitching line, between two corners or notches.
pub data Edge { piece: Name, runs: Axis, length_mm: List<Length> }

pub type Axis = across | down

// `edge` is meant to be longer than the one that it joins by `ease_mm`.
pub data Seam { edge: Name, joins: Name, ease_mm: List<Change> }

// One way to change the pattern, by an amount that's positive to add and negative to take away.
pub data Alteration {
  instructions: Prose,
  min_mm: Change,
  max_mm: Change,
  graded_mm: List<Change>,  // How much of it each size already has. Only the differences matter.
  edge_percent: Percents = Map(),  // How much of the amount each of these edges gains.
  width_percent: Percents = Map(),  // The same, for pieces' widths and lengths.
  length_percent: Percents = Map(),
  follows: Follows? = none,
}

// Until a try-on shows better, an alteration needs this much of the body's difference from the
// chart.
pub data Follows { measurement: Name, percent: Percent }

pub fn Alteration.piece_percents(self, axis: Axis) -> read Percents {
  match axis {
    :across => @width_percent
    :down => @length_percent
  }
}

// A problem that a trial garment can show.
pub data Symptom {
  name: Name,
  zone: Zone,
  question: Prose,
  remedy: Name,  // The alteration that treats it.
  usual_mm: Change,  // Its sign says whether the remedy adds or takes away.
  also_cured_by: Map<Name, Direction> = Map(),  // Other alterations that could explain it.
}

// Questions are asked in this order.
pub type Zone = shoulders | neck | back | bust | arms | waist | hips | crotch | legs | hem

pub type Direction = adding | removing | either

// Fails with the first place where the design's parts don't agree with each other.
pub fn Design.check(self) {
  claim if succeeds {
    every seam in @seams { @is_drawn_true(seam) }
  }

  claim if succeeds {
    @has_edges_on_pieces() and @allows_as_printed() and @remedies_alter()
  }

  if Set.of(@sizes).size != @sizes.size { fail mistake("sizes", "must not repeat a name") }
  @check_size_chart()
  @check_pieces()
  for at, seam in @seams { @check_seam("seams[{at}]", seam) }
  for name, alteration in @alterations { @check_alteration("alterations.{name}", alteration) }
  for at, symptom in @symptoms { @check_symptom("symptoms[{at}]", symptom) }
}

pub spec fn Design.has_edges_on_pieces(self) -> Bool {
  every _, edge in @edges { @pieces.has(edge.piece) }
}

pub spec fn Design.allows_as_printed(self) -> Bool {
  every _, alteration in @alterations { alteration.min_mm <= 0 <= alteration.max_mm }
}

pub spec fn Design.remedies_alter(self) -> Bool {
  every symptom in @symptoms { symptom.usual_mm != 0 }
}

fn Design.check_size_chart(self) {
  for name, measurement in @measurements {
    @check_one_per_size("measurements.{name}.body_mm", measurement.body_mm.size)
  }

  if @measurements.all((_, measurement) => measurement.weight == 0) {
    fail mistake("measurements", "must have one with a weight, to pick a size by")
  }
}

pub fn Design.is_followed(self, measurement: Str) -> Bool {
  claim result
    == any _, alteration in @alterations { alteration.follows?.measurement == measurement }

  @alterations.any((_, alteration) => alteration.follows?.measurement == measurement)
}

// Whether no measurement that picks the size falls as the sizes go up.
pub fn Design.has_sizes_in_order(self) -> Bool {
  @measurements.all((name, row) => {
    (row.weight == 0 and not @is_followed(name)) or row.body_mm.is_sorted()
  })
}

// This is asked at publishing, and not of every Pattern, since an older one may fail it.
pub fn Design.check_size_order(self) {
  claim succeeds == @has_sizes_in_order()

  for name, row in @measurements {
    invariant every other, done in @measurements {
      _rest.has(other) or (done.weight == 0 and not @is_followed(other)) or done.body_mm.is_sorted()
    }

    if row.weight == 0 and not @is_followed(name) { continue }
    for size in 1..row.body_mm.size {
      if row.body_mm[size] < row.body_mm[size - 1] {
        path = "measurements.{name}.body_mm[{size}]"
        fail mistake(path, "must be at least the one before, as sizes go from smallest to largest")
      }
    }
  }
}

fn Design.check_pieces(self) {
  claim if succeeds { @has_edges_on_pieces() }

  for name, piece in @pieces {
    @check_one_per_size("pieces.{name}.width_mm", piece.width_mm.size)
    @check_one_per_size("pieces.{name}.length_mm", piece.length_mm.size)
  }

  for name, edge in @edges {
    if not @pieces.has(edge.piece) { fail mistake("edges.{name}.piece", "must name a piece") }
    @check_one_per_size("edges.{name}.length_mm", edge.length_mm.size)
  }
}

fn Design.check_seam(self, path: Str, seam: Seam) {
  claim if succeeds { @is_drawn_true(seam) }

  edge = @edges.get(seam.edge) else fail mistake("{path}.edge", "must name an edge")
  joined = @edges.get(seam.joins) else fail mistake("{path}.joins", "must name an edge")
  if seam.joins == seam.edge { fail mistake("{path}.joins", "must name another edge") }
  @check_one_per_size("{path}.ease_mm", seam.ease_mm.size)
  for size, ease in seam.ease_mm {
    drawn = edge.length_mm[size] - joined.length_mm[size]
    if drawn != ease {
      fail mistake("{path}.ease_mm[{size}]", "must match the edges, which differ by {drawn} mm")
    }
  }
}

// As printed, the seam's edges differ by its ease in every size.
pub spec fn Design.is_drawn_true(self, seam: Seam) -> Bool {
  @edges.get(seam.edge) is some(edge)
    and @edges.get(seam.joins) is some(joined)
    and seam.ease_mm.size == @sizes.size
    and @sizes.size <= min(edge.length_mm.size, joined.length_mm.size)
    and every size, ease in seam.ease_mm { edge.length_mm[size] - joined.length_mm[size] == ease }
}

fn Design.check_alteration(self, path: Str, alteration: Alteration) {
  claim if succeeds { alteration.min_mm <= 0 <= alteration.max_mm }

  if alteration.min_mm > 0 { fail mistake("{path}.min_mm", "must be 0 or less") }
  if alteration.max_mm < 0 { fail mistake("{path}.max_mm", "must be 0 or more") }
  @check_one_per_size("{path}.graded_mm", alteration.graded_mm.size)
  if alteration.follows is some(follows) and not @measurements.has(follows.measurement) {
    fail mistake("{path}.follows.measurement", "must name a measurement")
  }

  for edge, _ in alteration.edge_percent {
    if not @edges.has(edge) {
      fail mistake("{path}.edge_percent.{edge}", "must name an edge")
    }
  }

  @check_names_pieces("{path}.width_percent", alteration.width_percent)
  @check_names_pieces("{path}.length_percent", alteration.length_percent)
  if @pieces_named_by(alteration).is_empty() { fail mistake(path, "must name an edge or a piece") }
}

fn Design.check_names_pieces(self, path: Str, percents: Percents) {
  for piece, _ in percents {
    if not @pieces.has(piece) { fail mistake("{path}.{piece}", "must name a piece") }
  }
}

// The pieces that an alteration's instructions are for. It reaches any others through seams.
pub fn Design.pieces_named_by(self, alteration: Alteration) -> Set<Name> {
  var named = Set.of(alteration.width_percent.keys() + alteration.length_percent.keys())
  for edge, _ in alteration.edge_percent { named.add(@edges[edge].piece) }
  named
}

fn Design.check_symptom(self, path: Str, symptom: Symptom) {
  claim if succeeds { symptom.usual_mm != 0 }

  if @symptoms.count(other => other.name == symptom.name) > 1 {
    fail mistake("{path}.name", "must not be another symptom's name")
  }

  remedy =
    @alterations.get(symptom.remedy) else fail mistake("{path}.remedy", "must name an alteration")
  if symptom.usual_mm == 0 or not remedy.min_mm <= symptom.usual_mm <= remedy.max_mm {
    fail mistake("{path}.usual_mm", "must be within the remedy's limits, and not 0")
  }

  for cure, _ in symptom.also_cured_by {
    if not @alterations.has(cure) {
      fail mistake("{path}.also_cured_by.{cure}", "must name an alteration")
    }
  }
}

fn Design.check_one_per_size(self, path: Str, count: Int) {
  if count != @sizes.size { fail mistake(path, "must have one value for each size") }
}
