// Whole fittings of generated patterns, compared with a slow model that keeps a diary of changes.
// Seams may form chains and loops, and join a piece to itself.
import error
import json
import ./alteration_list { AlterationList, Entry }
import ./design {
  Alteration, Axis, Change, Design, Direction, Edge, Follows, Length, Measurement, Name, Percent,
  Piece, Seam, Symptom, Weight, Zone,
}
import ./fabric
import ./fitting { Fitting }
import ./layout { Cut }
import ./pattern { Pattern }
import ./progress { Answered, ChangeSize, Progress, Question, Step, Suggestion, TryOn }

type EdgeNumber = Int where 0 <= it < 6
type RemedyNumber = Int where 0 <= it < 3
type Pinch = Int where 1 <= it <= 12
type Grade = Int where -40 <= it <= 40
type PieceNumber = Int where 0 <= it < 3
type Copies = Int where 1 <= it <= 3

// The limits let alterations take up to 480 mm from a side.
type Side = Int where 481 <= it <= 700

// There are few girths, so that sizes often tie.
type Girth = Int where 800 <= it <= 812
type Slack = Int where 0 <= it <= 4
type Stride = Int where 1 <= it < size_count
type RowNumber = Int where 0 <= it < 2

data ChartRow { girths: [Girth; size_count], weight: Weight, tolerance: Slack, body: Girth }
data Shape { width: Side, length: Side, cut: Copies, on_fold: Bool }

data Remedy {
  edge: EdgeNumber,
  percent: Percent,
  widens: (PieceNumber, Percent)?,
  lengthens: (PieceNumber, Percent)?,
  grades: [Grade; size_count],
  follows: (RowNumber, Percent)?,
}

data Wrinkle {
  zone: Zone,
  remedy: RemedyNumber,
  adds: Bool,
  cure: RemedyNumber,
  direction: Direction,
}

type Joins = List<(EdgeNumber, EdgeNumber)> where it.size <= 8

// Each piece has two edges.
data Sketch {
  chart: [ChartRow; 2],
  shapes: [Shape; 3],
  runs: [Axis; 6],
  joins: Joins,
  remedies: [Remedy; 3],
  wrinkles: [Wrinkle; 4],
}

type Move =
  | deny
  | tolerate
  | report(Pinch)
  | report_unmeasured
  | undo
  | try_on
  | next_size
  | keep_in(Stride)
  | correct(RowNumber, Girth)

const min_mm = -14
const max_mm = 16
const usual_mm = 7
const size_count = 4

fn printed(edge: Int, size: Int) -> Int { 500 + 7 * edge + size * edge }

// A chart needs some weight, so the first row always has one.
fn Sketch.weight(self, row: Int) -> Weight {
  max(@chart[row].weight, if row == 0 { 1 } else { 0 })
}

fn percents(given: (PieceNumber, Percent)?) -> Map<Name, Percent> {
  (piece, percent) = given else return Map()
  Map.of_pairs([("{piece}", percent)])
}

fn Sketch.design(self) -> Design {
  Design {
    name: "sketch",
    sizes: ["0", "1", "2", "3"],
    measurements: numbered(2, n => Measurement {
      body_mm: List.filled_by(size_count, size => @chart[n].girths[size]),
      weight: @weight(n),
      tolerance_mm: @chart[n].tolerance,
    }),
    pieces: numbered(3, n => Piece {
      width_mm: List.filled_by(size_count, size => @shapes[n].width + 11 * size),
      length_mm: List.filled_by(size_count, size => @shapes[n].length + 5 * size),
      cut: @shapes[n].cut,
      on_fold: @shapes[n].on_fold,
    }),
    edges: numbered(6, n => Edge {
      piece: "{n / 2}",
      runs: @runs[n],
      length_mm: List.filled_by(size_count, size => printed(n, size)),
    }),
    seams: @joins.filter(((a, b)) => a != b).map(((a, b)) => Seam {
      edge: "{a}",
      joins: "{b}",
      ease_mm: List.filled_by(size_count, size => (7 + size) * (a - b)),
    }),
    alterations: numbered(3, n => Alteration {
      instructions: "alter",
      min_mm,
      max_mm,
      graded_mm: List.filled_by(size_count, size => @remedies[n].grades[size]),
      edge_percent: Map.of_pairs([("{@remedies[n].edge}", @remedies[n].percent)]),
      width_percent: percents(@remedies[n].widens),
      length_percent: percents(@remedies[n].lengthens),
      follows: @remedies[n].follows.map(((row, percent)) => Follows {
        measurement: "{row}",
        percent,
      }),
    }),
    symptoms: List.filled_by(4, n => Symptom {
      name: "{n}",
      zone: @wrinkles[n].zone,
      question: "?",
      remedy: "{@wrinkles[n].remedy}",
      usual_mm: if @wrinkles[n].adds { usual_mm } else { -usual_mm },
      also_cured_by: Map.of_pairs([("{@wrinkles[n].cure}", @wrinkles[n].direction)]),
    }),
  }
}

fn Sketch.fitting(self) -> Fitting {
  Fitting(Frozen.of(Pattern(@design())), numbered<Length>(2, n => @chart[n].body))
}

fn percent_of(amount: Int, percent: Int) -> Int {
  hundredths = amount * percent
  hundredths.sign() * ((hundredths.abs() + 50) / 100)
}

fn leftover_of(need: Int) -> Int { need - need.clamp(min_mm, max_mm) }

fn Sketch.difference(self, row: Int, size: Int) -> Int {
  gap = @chart[row].body - @chart[row].girths[size]
  if -@chart[row].tolerance <= gap <= @chart[row].tolerance { 0 } else { gap }
}

// What the measurements call for, if the remedy follows one.
fn Sketch.measured(self, remedy: Int, size: Int) -> Int? {
  (row, percent) = try @remedies[remedy].follows
  percent_of(@difference(row, size), percent)
}

fn numbered<T>(count: Int, make: fn(Int) -> T) -> Map<Name, T> {
  var items = Map<Name, T>()
  for n in 0..count { items["{n}"] = make(n) }
  items
}

type Verdict = absent | tolerated | treated | waiting | beyond_limit

// One answer, with the change that it asked for, and what the tape then said that its remedy
// needed.
data DiaryEntry {
  remedy: Int,
  verdict: Verdict,
  wanted: Int = 0,
  by_tape: Int,
  had_untried_correction: Bool,
}

fn DiaryEntry.halts(self) -> Bool { @verdict is :waiting | :beyond_limit }

fn DiaryEntry.settles(self) -> Bool { not @halts() and not @had_untried_correction }

fn altered_by(diary: [DiaryEntry], remedy: Int) -> Int {
  diary
    .filter(entry => entry.remedy == remedy and entry.verdict is :treated)
    .sum(entry => entry.wanted)
}

type Model {
  sketch: Sketch,
  size: Int,
  cut_for: List<Int> = [0, 0, 0],  // What each remedy needed when the garment was cut.
  kept: List<Int> = [],
  worn: List<Int>? = none,  // The totals at the last try-on, if that isn't the first.
  try_on: Int = 1,
  earlier: List<DiaryEntry> = [],
  today: List<DiaryEntry> = [],
}

fn Model.new(take sketch: Sketch) -> Model {
  distances = List.filled_by(size_count, size => {
    [0, 1].sum(n => sketch.weight(n) * (sketch.chart[n].girths[size] - sketch.chart[n].body).abs())
  })

  excesses = List.filled_by(size_count, size => Model { sketch, size }.excess(size))
  sketch.cut([0, 1, 2, 3].sorted_by(size => (excesses[size], distances[size], -size))[0])
}

fn Sketch.cut(self, size: Int) -> Model {
  Model { sketch: self, size, cut_for: [0, 1, 2].map(remedy => @measured(remedy, size) else 0) }
}

fn Model.order(self) -> List<Int> {
  Zone.all.flat_map(zone => [0, 1, 2, 3].filter(n => @sketch.wrinkles[n].zone == zone))
}

fn Model.question(self) -> Int? {
  if @today.any(entry => entry.halts()) { none } else { @order().get(@today.size) }
}

fn Model.paper(self, remedy: Int) -> Int { @cut_for[remedy] - leftover_of(@cut_for[remedy]) }

fn Model.by_tape(self, remedy: Int) -> Int { @sketch.measured(remedy, @size) else 0 }

// What a remedy needs before any treatment. It goes by the tape until it's learned.
fn Model.base(self, remedy: Int) -> Int {
  if @kept.has(remedy) { return @cut_for[remedy] }
  teaching = @earlier.filter(entry => entry.settles())
    + @today.filter(entry => entry.settles() or entry.verdict is :beyond_limit)
  teaching.first_where(entry => entry.remedy == remedy)?.by_tape else @by_tape(remedy)
}

fn Model.leftover(self, remedy: Int) -> Int {
  if @is_settled(remedy) { 0 } else { leftover_of(@base(remedy)) }
}

fn Model.total(self, remedy: Int) -> Int {
  @base(remedy) - leftover_of(@base(remedy)) + altered_by(@earlier + @today, remedy)
}

fn Model.untried(self, remedy: Int) -> Int {
  @total(remedy) - if @worn is some(totals) { totals[remedy] } else { @paper(remedy) }
}

// Which untried alterations could explain this wrinkle.
fn Model.cures(self, wrinkle: Wrinkle) -> List<Int> {
  [0, 1, 2].filter(remedy => {
    wrong_way: Direction = if @untried(remedy) > 0 { :removing } else { :adding }
    could_cure = remedy == wrinkle.cure and wrinkle.direction != wrong_way
    @untried(remedy) != 0 and (could_cure or remedy == wrinkle.remedy)
  })
}

fn Model.note(edit self, remedy: Int, verdict: Verdict, wanted: Int = 0) {
  had_untried_correction = @untried(remedy) != altered_by(@today, remedy)
  by_tape = @by_tape(remedy)
  @today.push(DiaryEntry { remedy, verdict, wanted, by_tape, had_untried_correction })
}

fn Model.report(edit self, wrinkle: Wrinkle, pinch: Int) {
  wanted = if wrinkle.adds { pinch } else { -pinch }
  verdict: Verdict = if not @cures(wrinkle).is_empty() {
    :waiting
  } else if min_mm <= @total(wrinkle.remedy) + wanted <= max_mm {
    :treated
  } else {
    :beyond_limit
  }

  @note(wrinkle.remedy, verdict, wanted)
}

fn Model.share(self, remedy: Int, percent: Int) -> Int { percent_of(@total(remedy), percent) }

fn Model.edge_gain(self, remedy: Int, edge: Int) -> Int {
  var reached: List<Int> = [@sketch.remedies[remedy].edge]
  for _ in 0..6 {
    for (a, b) in @sketch.joins {
      if reached.has(a) != reached.has(b) { reached += [a, b] }
    }
  }

  if reached.has(edge) { @share(remedy, @sketch.remedies[remedy].percent) } else { 0 }
}

fn Model.length(self, edge: Int) -> Int {
  printed(edge, @size) + [0, 1, 2].sum(remedy => @edge_gain(remedy, edge))
}

// What a piece's list says of one alteration, if anything.
fn Model.entry(self, piece: Int, n: Int) -> Entry? {
  remedy = @sketch.remedies[n]
  is_named = remedy.edge / 2 == piece or remedy.widens?.0 == piece or remedy.lengthens?.0 == piece
  edges_mm = Map<Name, Int>
    .of([2 * piece, 2 * piece + 1], edge => ("{edge}", @edge_gain(n, edge)))
    .filter((_, gain) => gain != 0)
  if @total(n) == 0 or (edges_mm.is_empty() and not is_named) { return none }
  Entry { alteration: "{n}", amount_mm: @total(n), carried: not is_named, edges_mm }
}

fn Model.piece_gain(self, piece: Int, axis: Axis) -> Int {
  edges = [2 * piece, 2 * piece + 1].filter(edge => @sketch.runs[edge] == axis)
  [0, 1, 2].sum(n => {
    stated = if axis is :across {
      @sketch.remedies[n].widens
    } else {
      @sketch.remedies[n].lengthens
    }

    if stated is some((named, percent)) and named == piece {
      is_set_aside = @share(n, percent) < 0 and edges.any(edge => @edge_gain(n, edge) > 0)
      if not is_set_aside { return @share(n, percent) }
    }

    edges.sum(edge => max(@edge_gain(n, edge), 0))
  })
}

// The rectangles to cut, in order of their printed lengths.
fn Model.cuts(self) -> List<Cut> {
  [0, 1, 2].sorted_by(n => -@sketch.shapes[n].length).flat_map(n => {
    shape = @sketch.shapes[n]
    layers = if shape.on_fold { 2 } else { 1 }
    List.filled(shape.cut, Cut {
      piece: "{n}",
      width_mm: layers * (shape.width + 11 * @size + @piece_gain(n, :across)),
      length_mm: shape.length + 5 * @size + @piece_gain(n, :down),
    })
  })
}

fn Model.is_settled(self, remedy: Int) -> Bool {
  (@earlier + @today).any(entry => entry.remedy == remedy and entry.settles())
}

// What a remedy needs in a size, if it's learned.
fn Model.learned(self, remedy: Int, size: Int) -> Int? {
  shift = @sketch.remedies[remedy].grades[@size] - @sketch.remedies[remedy].grades[size]
  if @today.last() is some(last) and last.remedy == remedy and last.verdict is :beyond_limit {
    return @total(remedy) + last.wanted + shift
  }

  if @is_settled(remedy) or @kept.has(remedy) {
    @total(remedy) + @leftover(remedy) + shift
  } else {
    none
  }
}

fn Model.keep_in(self, size: Int) -> Model {
  var next = @sketch.cut(size)
  for remedy in 0..3 {
    next.cut_for[remedy] = @learned(remedy, size) else continue
    next.kept.push(remedy)
  }

  next
}

// How far beyond the limits a size would be.
fn Model.excess(self, size: Int) -> Int {
  [0, 1, 2]
    .filter_map(remedy => @learned(remedy, size) else @sketch.measured(remedy, size))
    .sum(need => leftover_of(need).abs())
}

fn Model.unmatched(self) -> Map<Name, Int> {
  rows = [0, 1].filter(row => @sketch.remedies.all(remedy => remedy.follows?.0 != row))
  Map<Name, Int>
    .of(rows, row => ("{row}", @sketch.difference(row, @size)))
    .filter((_, mm) => mm != 0)
}

fn Model.suggestion(self) -> Suggestion? {
  excesses = List.filled_by(size_count, size => @excess(size))
  best = [0, 1, 2, 3].sorted_by(size => (excesses[size], (size - @size).abs(), -size))[0]
  if best == @size { return none }
  unmatched_mm = @keep_in(best).unmatched()
  Suggestion { size: "{best}", still_beyond_limits_mm: excesses[best], unmatched_mm }
}

fn Model.next(self) -> Step {
  if @question() is some(asked) {
    return :question(Question {
      symptom: "{asked}",
      zone: @sketch.wrinkles[asked].zone,
      question: "?",
    })
  }

  last = @today[@today.size - 1]
  asked = @order()[@today.size - 1]
  needed_mm = @total(last.remedy) + last.wanted
  match last.verdict {
    :absent | :tolerated | :treated => :done
    :waiting => :try_on(TryOn {
      symptom: "{asked}",
      could_be_cured_by: @cures(@sketch.wrinkles[asked]).map(remedy => "{remedy}"),
    })
    :beyond_limit => :change_size(ChangeSize {
      symptom: "{asked}",
      alteration: "{last.remedy}",
      needed_mm,
      limit_mm: needed_mm.clamp(min_mm, max_mm),
      suggestion: @suggestion(),
    })
  }
}

// Reports the current symptom in both, with a measured amount or else the usual one.
fn report(pinch: Length?, edit model: Model, edit fitting: Fitting) {
  asked = model.question() else return
  fitting.answer("{asked}", :present(pinch))
  model.report(model.sketch.wrinkles[asked], pinch else usual_mm)
}

// Makes the move in both, if the model says that it can be made.
fn play(move: Move, edit model: Model, edit fitting: Fitting) {
  match move {
    :deny | :tolerate => {
      asked = model.question() else return
      fitting.answer("{asked}", if move is :deny { :absent } else { :tolerated })
      verdict: Verdict = if move is :deny { :absent } else { :tolerated }
      model.note(model.sketch.wrinkles[asked].remedy, verdict)
    }
    :report(pinch) => report(pinch, edit model, edit fitting)
    :report_unmeasured => report(none, edit model, edit fitting)
    :undo => if model.today.pop() is not none { fitting.undo("{model.order()[model.today.size]}") }
    :try_on => {
      fitting.try_on_again()
      model.worn = List.filled_by(3, remedy => model.total(remedy))
      model.earlier += replace(edit model.today, [])
      model.try_on += 1
    }
    :next_size => {
      model = model.sketch.cut((model.size + 1) % size_count)
      fitting.change_size("{model.size}", keep: false)
    }
    :keep_in(stride) => {
      model = model.keep_in((model.size + stride) % size_count)
      fitting.change_size("{model.size}", keep: true)
    }
    :correct(row, girth) => {
      model.sketch.chart[row].body = girth
      if model.next() is :try_on(call) and call.could_be_cured_by.is_empty() { model.today.pop() }
      fitting.correct(Map.of_pairs([("{row}", girth)]))
    }
  }
}

test "after every move, the list has each edge once, at the model's length" (
  sketch: Sketch,
  moves: List<Move>,
) {
  var fitting = sketch.fitting(), model = Model(sketch)
  for move in moves {
    play(move, edit model, edit fitting)
    expect (fitting.next() is :question(_)) == (model.question() is not none)
    for remedy in 0..3 { expect fitting.amount("{remedy}") == model.total(remedy) }

    pieces = AlterationList(fitting).pieces
    expect pieces.flat_map(piece => piece.edges.map(total => total.altered_mm))
      == List.filled_by(6, edge => model.length(edge))

    for number, piece in pieces {
      expect piece.alterations.sorted_by(entry => entry.alteration[..])
        == [0, 1, 2].filter_map(remedy => model.entry(number, remedy))

      for total in piece.edges {
        expect total.change_mm
          == piece.alterations.sum(entry => entry.edges_mm.get(total.edge) else 0)
      }
    }
  }
}

fn compare_replies(model: Model, fitting: Fitting) {
  var reply = Progress("id", fitting)
  if edit reply.next is :try_on(call) { call.could_be_cured_by.sort() }  // Any order will do.
  expect reply.next == model.next()
  expect reply.size == "{model.size}" and reply.try_on == model.try_on
  expect reply.untried_mm
    == numbered(3, remedy => model.untried(remedy)).filter((_, change) => change != 0)
  expect reply.paper_mm == numbered<Change>(3, n => model.paper(n)).filter((_, made) => made != 0)
  leftovers = numbered(3, remedy => model.leftover(remedy)).filter((_, left) => left != 0)
  expect reply.beyond_limits_mm == leftovers
  expect reply.suggestion == if leftovers.is_empty() { none } else { model.suggestion() }
  expect reply.unmatched_mm == model.unmatched()
  expect reply.answers == List.filled_by(model.today.size, at => {
    Answered { symptom: "{model.order()[at]}", outcome: model.today[at].verdict.name }
  })
}

// Answers the current question, in copies of both, with more than any total has room for.
fn compare_at_a_limit(take model: Model, take fitting: Fitting) {
  report(max_mm - min_mm + 1, edit model, edit fitting)
  compare_replies(model, fitting)
  take_suggestion(model, fitting)
}

// If a size is suggested, takes it with `keep`, in copies of both.
fn take_suggestion(take model: Model, take fitting: Fitting) {
  suggested = model.suggestion() else return
  model = model.keep_in(suggested.size.to_int() else panic("sizes are numbered"))
  fitting.change_size(suggested.size, keep: true)
  compare_replies(model, fitting)
  reply = Progress("id", fitting)
  expect reply.beyond_limits_mm.values().sum(left => left.abs()) == suggested.still_beyond_limits_mm
  expect reply.unmatched_mm == suggested.unmatched_mm
}

test "after every move, the reply is the model's, and so is the one that passing a limit would get" (
  sketch: Sketch,
  moves: List<Move>,
) {
  var fitting = sketch.fitting(), model = Model(sketch)
  for move in moves {
    play(move, edit model, edit fitting)
    compare_replies(model, fitting)
    take_suggestion(model, fitting)
    compare_at_a_limit(model, fitting)

    // Few drawn fittings have a try-on just where it matters, so look beyond one each time.
    var later_model = copy model, later_fitting = copy fitting
    play(:try_on, edit later_model, edit later_fitting)
    compare_at_a_limit(later_model, later_fitting)
  }
}

// Few drawn fittings have a correction just before the answer that blocks it is undone or dropped.
test "after every move, a correction gets the model's reply, and so do a later undo and try-on" (
  sketch: Sketch,
  moves: List<Move>,
  row: RowNumber,
  girth: Girth,
) {
  var fitting = sketch.fitting(), model = Model(sketch)
  for move in moves {
    play(move, edit model, edit fitting)
    for then in [Move.undo, :try_on] {
      var later_model = copy model, later_fitting = copy fitting
      for step in [:correct(row, girth), then] {
        play(step, edit later_model, edit later_fitting)
        compare_replies(later_model, later_fitting)
      }
    }
  }
}

// Few drawn fittings have an answer between a slip and its being put right.
test "after every move, an answer that follows a slip gets the model's reply, whatever comes next" (
  sketch: Sketch,
  moves: List<Move>,
  row: RowNumber,
  girth: Girth,
  then: Move,
) {
  var fitting = sketch.fitting(), model = Model(sketch)
  for move in moves {
    play(move, edit model, edit fitting)
    for given in [Move.deny, :tolerate, :report_unmeasured] {
      var later_model = copy model, later_fitting = copy fitting
      for step in [:correct(row, girth), given, then, :correct(row, model.sketch.chart[row].body)] {
        play(step, edit later_model, edit later_fitting)
        compare_replies(later_model, later_fitting)
      }
    }
  }
}

test "after every move, a figure that's put straight back leaves the list as it was, in order" (
  sketch: Sketch,
  moves: List<Move>,
  girths: [Girth; 2],
) {
  var fitting = sketch.fitting(), model = Model(sketch)
  for move in moves {
    play(move, edit model, edit fitting)
    var corrected = copy fitting
    corrected.correct(fitting.body)
    expect corrected == fitting

    corrected.correct(numbered<Length>(2, row => girths[row]))
    corrected.correct(fitting.body)
    expect json.encode(AlterationList(corrected)) == json.encode(AlterationList(fitting))
  }
}

// Tries every way of breaking the cuts into rows. Returns none if one is too wide.
fn least_fabric(cuts: [Cut], width: Int) -> Int? {
  if cuts.is_empty() { return 0 }

  var totals = List<Int>()
  for end in 1..=cuts.size {
    if cuts[..end].sum(cut => cut.width_mm) > width { break }
    tallest = cuts[..end].map(cut => cut.length_mm).sorted()[end - 1]
    totals.push(tallest + try least_fabric(cuts[end..], width))
  }

  totals.min()
}

fn Model.length_to_buy(self, width: Int) -> Int? {
  least_fabric(@cuts(), width).map(length => (length + 99) / 100 * 100)
}

fn compare_fabric(model: Model, fitting: Fitting, width: Int) {
  length = model.length_to_buy(width) else {
    expect fabric.estimate(fitting, width) fails error.Error { status: 422, .. }
    return
  }

  estimate = fabric.estimate(fitting, width)
  unaltered = Model { sketch: model.sketch, size: model.size, kept: [0, 1, 2] }
  expect estimate.rows.flat_map(row => row.cuts) == model.cuts()
  expect estimate.width_mm == width and estimate.length_mm == length
  expect estimate.unaltered_length_mm == unaltered.length_to_buy(width)
}

test "a fitting starts in the model's size" (sketch: Sketch) {
  compare_replies(Model(sketch), sketch.fitting())
}

test "after every move, the fabric estimate is the model's" (sketch: Sketch, moves: List<Move>) {
  var fitting = sketch.fitting(), model = Model(sketch)
  for move in moves {
    play(move, edit model, edit fitting)
    widest = model.cuts().sorted_by(cut => -cut.width_mm)[0].width_mm
    for width in [widest - 1, widest, 1_150, 2_000] { compare_fabric(model, fitting, width) }
  }
}

// Few drawn remedies give a percentage to the piece that their edge is on, in its direction.
test "the fabric estimate is the model's, whichever way a piece's and its edge's percentages go" (
  drawn: Sketch,
  pinch: Pinch,
  piece_percent: Percent,
) {
  for (edge_sign, piece_sign) in [(1, 1), (1, -1), (-1, 1), (-1, -1)] {
    var sketch = drawn
    for edit remedy in sketch.remedies {
      remedy.percent *= edge_sign
      stated: (PieceNumber, Percent) = (remedy.edge / 2, piece_sign * piece_percent)
      match drawn.runs[remedy.edge] {
        :across => remedy.widens = stated
        :down => remedy.lengthens = stated
      }
    }

    var fitting = sketch.fitting(), model = Model(sketch)
    report(pinch, edit model, edit fitting)
    compare_fabric(model, fitting, 2_000)
  }
}
