// Whole fittings of generated patterns, compared with the slow model.
import error
import json
import ./alteration_list { AlterationList }
import ./design { Change, Length, Percent }
import ./fabric
import ./fitting { Fitting }
import ./model { Model, Verdict }
import ./progress { Answered, Progress }
import ./sketch {
  Girth, PieceNumber, RowNumber, Sketch, max_mm, min_mm, numbered, size_count, usual_mm,
}

type Pinch = Int where 1 <= it <= 12
type Stride = Int where 1 <= it < size_count

type Move =
  | deny
  | tolerate
  | report(Pinch)
  | report_unmeasured
  | undo
  | try_on
  | next_size
  | keep_in(Stride)
  | correct(RowNumber, Girth)

// A fitting and its model, which have had the same moves.
data Pair { model: Model, fitting: Fitting }

fn Pair.new(sketch: Sketch) -> Pair { Pair { model: Model(sketch), fitting: sketch.fitting() } }

// Reports the current symptom in both, with a measured amount or else the usual one.
fn Pair.report(edit self, pinch: Length?) {
  asked = @model.question() else return
  @fitting.answer("{asked}", :present(pinch))
  @model.report(@model.sketch.wrinkles[asked], pinch else usual_mm)
}

// Makes the move in both, if the model says that it can be made.
fn Pair.play(edit self, move: Move) {
  match move {
    :deny | :tolerate => {
      asked = @model.question() else return
      @fitting.answer("{asked}", if move is :deny { :absent } else { :tolerated })
      verdict: Verdict = if move is :deny { :absent } else { :tolerated }
      @model.note(@model.sketch.wrinkles[asked].remedy, verdict)
    }
    :report(pinch) => @report(pinch)
    :report_unmeasured => @report(none)
    :undo => if @model.today.pop() is not none {
      @fitting.undo("{@model.order()[@model.today.size]}")
    }
    :try_on => {
      @fitting.try_on_again()
      @model.worn = List.filled_by(3, remedy => @model.total(remedy))
      @model.earlier += replace(edit @model.today, [])
      @model.try_on += 1
    }
    :next_size => {
      @model = @model.start_afresh_in((@model.size + 1) % size_count)
      @fitting.change_size("{@model.size}", keep: false)
    }
    :keep_in(stride) => {
      @model = @model.keep_in((@model.size + stride) % size_count)
      @fitting.change_size("{@model.size}", keep: true)
    }
    :correct(row, girth) => {
      @model.sketch.chart[row].body = girth
      if @model.next() is :try_on(call) and call.could_be_cured_by.is_empty() { @model.today.pop() }
      @fitting.correct(Map.of_pairs([("{row}", girth)]))
    }
  }
}

fn after_every_move(sketch: Sketch, moves: [Move], check: fn(Pair)) {
  var pair = Pair(sketch)
  for move in moves {
    pair.play(move)
    check(pair)
  }
}

fn compare_lists(pair: Pair) {
  Pair { model, fitting } = pair
  expect (fitting.next() is :question(_)) == (model.question() is not none)
  for remedy in 0..3 { expect fitting.amount("{remedy}") == model.total(remedy) }

  pieces = AlterationList(fitting).pieces
  expect pieces.flat_map(piece => piece.edges.map(total => total.altered_mm))
    == List.filled_by(6, edge => model.length(edge))

  for number, piece in pieces {
    expect piece.alterations.sorted_by(entry => entry.alteration[..])
      == [0, 1, 2].filter_map(remedy => model.entry(number, remedy))

    for total in piece.edges {
      expect total.change_mm
        == piece.alterations.sum(entry => entry.edges_mm.get(total.edge) else 0)
    }
  }
}

fn compare_replies(pair: Pair) {
  Pair { model, fitting } = pair
  var reply = Progress("id", fitting)
  if edit reply.next is :try_on(call) { call.could_be_cured_by.sort() }  // Any order will do.
  expect reply.next == model.next()
  expect reply.size == "{model.size}" and reply.try_on == model.try_on
  expect reply.untried_mm
    == numbered(3, remedy => model.untried(remedy)).filter((_, change) => change != 0)
  expect reply.paper_mm == numbered<Change>(3, n => model.paper(n)).filter((_, made) => made != 0)
  leftovers = numbered(3, remedy => model.leftover(remedy)).filter((_, left) => left != 0)
  expect reply.beyond_limits_mm == leftovers
  expect reply.suggestion == if leftovers.is_empty() { none } else { model.suggestion() }
  expect reply.unmatched_mm == model.unmatched()
  expect reply.answers == List.filled_by(model.today.size, at => {
    Answered { symptom: "{model.order()[at]}", outcome: model.today[at].verdict.name }
  })
}

fn compare_fabric(pair: Pair, width: Int) {
  Pair { model, fitting } = pair
  length = model.length_to_buy(width) else {
    expect fabric.estimate(fitting, width) fails error.Error { status: 422, .. }
    return
  }

  estimate = fabric.estimate(fitting, width)
  expect estimate.rows.flat_map(row => row.cuts) == model.cuts()
  expect estimate.width_mm == width and estimate.length_mm == length
  expect estimate.unaltered_length_mm == model.as_printed().length_to_buy(width)
}

// The next three look ahead on a copy, and leave the caller's pair as it is.
fn compare_along(take pair: Pair, moves: [Move]) {
  for move in moves {
    pair.play(move)
    compare_replies(pair)
  }
}

// Answers the current question with more than any total has room for.
fn compare_at_a_limit(take pair: Pair) {
  pair.report(max_mm - min_mm + 1)
  compare_replies(pair)
  compare_in_suggested_size(pair)
}

// If a size is suggested, takes it with `keep`.
fn compare_in_suggested_size(take pair: Pair) {
  suggested = pair.model.suggestion() else return
  pair.model = pair.model.keep_in(suggested.size.to_int() else panic("sizes are numbered"))
  pair.fitting.change_size(suggested.size, keep: true)
  compare_replies(pair)
  reply = Progress("id", pair.fitting)
  expect reply.beyond_limits_mm.values().sum(left => left.abs()) == suggested.still_beyond_limits_mm
  expect reply.unmatched_mm == suggested.unmatched_mm
}

test "a fitting starts in the model's size" (sketch: Sketch) { compare_replies(Pair(sketch)) }

test "after every move, the list has each edge once, at the model's length" (
  sketch: Sketch,
  moves: List<Move>,
) {
  after_every_move(sketch, moves, compare_lists)
}

test "after every move, the reply is the model's, and so is the one that passing a limit would get" (
  sketch: Sketch,
  moves: List<Move>,
) {
  after_every_move(sketch, moves, pair => {
    compare_replies(pair)
    compare_in_suggested_size(pair)
    compare_at_a_limit(pair)

    // Few drawn fittings have a try-on just where it matters, so look beyond one each time.
    var later = copy pair
    later.play(:try_on)
    compare_at_a_limit(later)
  })
}

// Few drawn fittings have a correction just before the answer that blocks it is undone or dropped.
test "after every move, a correction gets the model's reply, and so do a later undo and try-on" (
  sketch: Sketch,
  moves: List<Move>,
  row: RowNumber,
  girth: Girth,
) {
  after_every_move(sketch, moves, pair => {
    for then in [Move.undo, :try_on] { compare_along(pair, [:correct(row, girth), then]) }
  })
}

// Few drawn fittings have an answer between a slip and its being put right.
test "after every move, an answer that follows a slip gets the model's reply, whatever comes next" (
  sketch: Sketch,
  moves: List<Move>,
  row: RowNumber,
  girth: Girth,
  then: Move,
) {
  after_every_move(sketch, moves, pair => {
    put_back = Move.correct(row, pair.model.sketch.chart[row].body)
    for given in [Move.deny, :tolerate, :report_unmeasured] {
      compare_along(pair, [:correct(row, girth), given, then, put_back])
    }
  })
}

test "after every move, a figure that's put straight back leaves the list as it was, in order" (
  sketch: Sketch,
  moves: List<Move>,
  girths: [Girth; 2],
) {
  after_every_move(sketch, moves, pair => {
    var corrected = copy pair.fitting
    corrected.correct(pair.fitting.body)
    expect corrected == pair.fitting

    corrected.correct(numbered<Length>(2, row => girths[row]))
    corrected.correct(pair.fitting.body)
    expect json.encode(AlterationList(corrected)) == json.encode(AlterationList(pair.fitting))
  })
}

test "after every move, the fabric estimate is the model's" (sketch: Sketch, moves: List<Move>) {
  after_every_move(sketch, moves, pair => {
    widest = pair.model.cuts().sorted_by(cut => -cut.width_mm)[0].width_mm
    for width in [widest - 1, widest, 1_150, 2_000] { compare_fabric(pair, width) }
  })
}

// Few drawn remedies give a percentage to the piece that their edge is on, in its direction.
test "the fabric estimate is the model's, whichever way a piece's and its edge's percentages go" (
  drawn: Sketch,
  pinch: Pinch,
  piece_percent: Percent,
) {
  for (edge_sign, piece_sign) in [(1, 1), (1, -1), (-1, 1), (-1, -1)] {
    var sketch = drawn
    for edit remedy in sketch.remedies {
      remedy.percent *= edge_sign
      stated: (PieceNumber, Percent) = (remedy.edge / 2, piece_sign * piece_percent)
      match drawn.runs[remedy.edge] {
        :across => remedy.widens = stated
        :down => remedy.lengthens = stated
      }
    }

    var pair = Pair(sketch)
    pair.report(pinch)
    compare_fabric(pair, 2_000)
  }
}
