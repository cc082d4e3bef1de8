// Whole fittings of generated patterns, compared with a slow model that keeps a diary of changes.
// Seams may form chains and loops, and join a piece to itself.
import ./alteration_list { AlterationList }
import ./design {
  Alteration, Design, Direction, Edge, Measurement, Name, Percent, Piece, Seam, Symptom, Zone,
}
import ./fitting { Fitting }
import ./pattern { Pattern }
import ./progress { Progress, Suggestion }

type EdgeNumber = Int where 0 <= it < 6
type RemedyNumber = Int where 0 <= it < 3
type Pinch = Int where 1 <= it <= 12
type Grade = Int where -40 <= it <= 40

data Remedy { edge: EdgeNumber, percent: Percent, grades: [Grade; size_count] }

data Wrinkle {
  zone: Zone,
  remedy: RemedyNumber,
  adds: Bool,
  cure: RemedyNumber,
  direction: Direction,
}

type Joins = List<(EdgeNumber, EdgeNumber)> where it.size <= 8
data Sketch { joins: Joins, remedies: [Remedy; 3], wrinkles: [Wrinkle; 4] }

type Move = deny | tolerate | report(Pinch) | undo | try_on | next_size

const limit = 15
const size_count = 4

fn printed(edge: Int, size: Int) -> Int { 500 + 7 * edge + size * edge }

fn Sketch.design(self) -> Design {
  piece = Piece { width_mm: [600, 600, 600, 600], length_mm: [600, 600, 600, 600] }
  Design {
    name: "sketch",
    sizes: ["0", "1", "2", "3"],
    measurements: Map.of_pairs([("bust", Measurement { body_mm: [800, 900, 1_000, 1_100] })]),
    pieces: numbered(3, _ => piece),
    edges: numbered(6, n => Edge {
      piece: "{n / 2}",
      runs: :down,
      length_mm: List.filled_by(size_count, size => printed(n, size)),
    }),
    seams: @joins.filter(((a, b)) => a != b).map(((a, b)) => Seam {
      edge: "{a}",
      joins: "{b}",
      ease_mm: List.filled_by(size_count, size => (7 + size) * (a - b)),
    }),
    alterations: numbered(3, n => Alteration {
      instructions: "alter",
      min_mm: -limit,
      max_mm: limit,
      graded_mm: List.filled_by(size_count, size => @remedies[n].grades[size]),
      edge_percent: Map.of_pairs([("{@remedies[n].edge}", @remedies[n].percent)]),
    }),
    symptoms: List.filled_by(4, n => Symptom {
      name: "{n}",
      zone: @wrinkles[n].zone,
      question: "?",
      remedy: "{@wrinkles[n].remedy}",
      usual_mm: if @wrinkles[n].adds { 1 } else { -1 },
      also_cured_by: Map.of_pairs([("{@wrinkles[n].cure}", @wrinkles[n].direction)]),
    }),
  }
}

fn numbered<T>(count: Int, make: fn(Int) -> T) -> Map<Name, T> {
  var items = Map<Name, T>()
  for n in 0..count { items["{n}"] = make(n) }
  items
}

// One answer, whose change is 0 if nothing was altered.
data DiaryEntry { remedy: Int, change: Int, halts: Bool = false }

type Model {
  sketch: Sketch,
  size: Int = 0,
  earlier: List<DiaryEntry> = [],
  today: List<DiaryEntry> = [],
}

fn Model.order(self) -> List<Int> {
  Zone.all.flat_map(zone => [0, 1, 2, 3].filter(n => @sketch.wrinkles[n].zone == zone))
}

fn Model.question(self) -> Int? {
  if @today.any(entry => entry.halts) { none } else { @order().get(@today.size) }
}

fn Model.total(self, remedy: Int) -> Int {
  (@earlier + @today).sum(entry => if entry.remedy == remedy { entry.change } else { 0 })
}

fn Model.report(edit self, wrinkle: Wrinkle, pinch: Int) {
  waits = @today.any(entry => {
    wrong_way: Direction = if entry.change > 0 { :removing } else { :adding }
    could_cure = entry.remedy == wrinkle.cure and wrinkle.direction != wrong_way
    entry.change != 0 and (could_cure or entry.remedy == wrinkle.remedy)
  })

  change = if wrinkle.adds { pinch } else { -pinch }
  halts = waits or (@total(wrinkle.remedy) + change).abs() > limit
  @today.push(DiaryEntry { remedy: wrinkle.remedy, change: if halts { 0 } else { change }, halts })
}

fn Model.length(self, edge: Int) -> Int {
  var length = printed(edge, @size)
  for n, remedy in @sketch.remedies {
    var reached: List<Int> = [remedy.edge]
    for _ in 0..6 {
      for (a, b) in @sketch.joins {
        if reached.has(a) != reached.has(b) { reached += [a, b] }
      }
    }

    hundredths = @total(n) * remedy.percent
    if reached.has(edge) {
      length += hundredths.sign() * ((hundredths.abs() + 50) / 100)
    }
  }

  length
}

// How far beyond the limits a size would be, if this remedy needs that total in the present one.
// Another remedy counts if the diary has any answer about it that didn't wait or pass a limit.
fn Model.excess(self, size: Int, remedy: Int, needed: Int) -> Int {
  diary = @earlier + @today
  [0, 1, 2]
    .filter(n => n == remedy or diary.any(entry => entry.remedy == n and not entry.halts))
    .sum(n => {
      grades = @sketch.remedies[n].grades
      total = if n == remedy { needed } else { @total(n) }
      max((total + grades[@size] - grades[size]).abs() - limit, 0)
    })
}

fn Model.suggestion(self, remedy: Int, needed: Int) -> Suggestion? {
  excesses = List.filled_by(size_count, size => @excess(size, remedy, needed))
  best = [0, 1, 2, 3].sorted_by(size => (excesses[size], (size - @size).abs(), -size))[0]
  if best == @size { return none }
  Suggestion { size: "{best}", still_beyond_limits_mm: excesses[best] }
}

// Makes the move in both, if the model says that it can be made.
fn play(move: Move, edit model: Model, edit fitting: Fitting) {
  match move {
    :deny | :tolerate => {
      asked = model.question() else return
      fitting.answer("{asked}", if move is :deny { :absent } else { :tolerated })
      model.today.push(DiaryEntry { remedy: model.sketch.wrinkles[asked].remedy, change: 0 })
    }
    :report(pinch) => {
      asked = model.question() else return
      fitting.answer("{asked}", :present(pinch))
      model.report(model.sketch.wrinkles[asked], pinch)
    }
    :undo => if model.today.pop() is not none { fitting.undo("{model.order()[model.today.size]}") }
    :try_on => {
      fitting.try_on_again()
      model.earlier += replace(edit model.today, [])
    }
    :next_size => {
      model = Model { sketch: model.sketch, size: (model.size + 1) % size_count }
      fitting.change_size("{model.size}")
    }
  }
}

test "after every move, the list has each edge once, at the model's length" (
  sketch: Sketch,
  moves: List<Move>,
) {
  var fitting = Fitting(Frozen.of(Pattern(sketch.design())), Map.of_pairs([("bust", 800)]))
  var model = Model { sketch }
  for move in moves {
    play(move, edit model, edit fitting)
    expect (fitting.next() is :question(_)) == (model.question() is not none)
    for remedy in 0..3 { expect fitting.amount("{remedy}") == model.total(remedy) }

    pieces = AlterationList(fitting).pieces
    expect pieces.flat_map(piece => piece.edges.map(total => total.altered_mm))
      == List.filled_by(6, edge => model.length(edge))

    for piece in pieces {
      for total in piece.edges {
        expect total.change_mm
          == piece.alterations.sum(entry => entry.edges_mm.get(total.edge) else 0)
      }
    }
  }
}

// Answers the current question, in a copy of the fitting, with more than any total has room for.
fn compare_at_a_limit(model: Model, take fitting: Fitting) {
  asked = model.question() else return
  (wrinkle, pinch) = (model.sketch.wrinkles[asked], 2 * limit + 1)
  fitting.answer("{asked}", :present(pinch))
  next = Progress("id", fitting).next
  if next is :try_on(_) { return }

  needed = model.total(wrinkle.remedy) + if wrinkle.adds { pinch } else { -pinch }
  expect next is :change_size(prompt)
    and prompt.needed_mm == needed
    and prompt.suggestion == model.suggestion(wrinkle.remedy, needed)
}

test "after every move, passing a limit would suggest the model's size" (
  sketch: Sketch,
  moves: List<Move>,
) {
  var fitting = Fitting(Frozen.of(Pattern(sketch.design())), Map.of_pairs([("bust", 800)]))
  var model = Model { sketch }
  for move in moves {
    play(move, edit model, edit fitting)
    compare_at_a_limit(model, fitting)

    // Few drawn fittings have a try-on just where it matters, so look beyond one each time.
    var later_model = copy model, later_fitting = copy fitting
    play(:try_on, edit later_model, edit later_fitting)
    compare_at_a_limit(later_model, later_fitting)
  }
}
