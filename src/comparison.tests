// Whole fittings of generated patterns, compared with the slow model.
import error
import json
import ./alteration_list { AlterationList }
import ./design { Change, Length, Percent }
import ./fabric
import ./fitting { Fitting }
import ./model { Model, Verdict }
import ./progress { Answered, Progress }
import ./sketch {
  Girth, PieceNumber, RowNumber, Sketch, max_mm, min_mm, numbered, size_count, usual_mm,
}

type Pinch = Int where 1 <= it <= 12
type Stride = Int where 1 <= it < size_count

type Move =
  | deny
  | tolerate
  | report(Pinch)
  | report_unmeasured
  | undo
  | try_on
  | next_size
  | keep_in(Stride)
  | correct(RowNumber, Girth)

// Reports the current symptom in both, with a measured amount or else the usual one.
fn report(pinch: Length?, edit model: Model, edit fitting: Fitting) {
  asked = model.question() else return
  fitting.answer("{asked}", :present(pinch))
  model.report(model.sketch.wrinkles[asked], pinch else usual_mm)
}

// Makes the move in both, if the model says that it can be made.
fn play(move: Move, edit model: Model, edit fitting: Fitting) {
  match move {
    :deny | :tolerate => {
      asked = model.question() else return
      fitting.answer("{asked}", if move is :deny { :absent } else { :tolerated })
      verdict: Verdict = if move is :deny { :absent } else { :tolerated }
      model.note(model.sketch.wrinkles[asked].remedy, verdict)
    }
    :report(pinch) => report(pinch, edit model, edit fitting)
    :report_unmeasured => report(none, edit model, edit fitting)
    :undo => if model.today.pop() is not none { fitting.undo("{model.order()[model.today.size]}") }
    :try_on => {
      fitting.try_on_again()
      model.worn = List.filled_by(3, remedy => model.total(remedy))
      model.earlier += replace(edit model.today, [])
      model.try_on += 1
    }
    :next_size => {
      model = model.start_afresh_in((model.size + 1) % size_count)
      fitting.change_size("{model.size}", keep: false)
    }
    :keep_in(stride) => {
      model = model.keep_in((model.size + stride) % size_count)
      fitting.change_size("{model.size}", keep: true)
    }
    :correct(row, girth) => {
      model.sketch.chart[row].body = girth
      if model.next() is :try_on(call) and call.could_be_cured_by.is_empty() { model.today.pop() }
      fitting.correct(Map.of_pairs([("{row}", girth)]))
    }
  }
}

test "after every move, the list has each edge once, at the model's length" (
  sketch: Sketch,
  moves: List<Move>,
) {
  var fitting = sketch.fitting(), model = Model(sketch)
  for move in moves {
    play(move, edit model, edit fitting)
    expect (fitting.next() is :question(_)) == (model.question() is not none)
    for remedy in 0..3 { expect fitting.amount("{remedy}") == model.total(remedy) }

    pieces = AlterationList(fitting).pieces
    expect pieces.flat_map(piece => piece.edges.map(total => total.altered_mm))
      == List.filled_by(6, edge => model.length(edge))

    for number, piece in pieces {
      expect piece.alterations.sorted_by(entry => entry.alteration[..])
        == [0, 1, 2].filter_map(remedy => model.entry(number, remedy))

      for total in piece.edges {
        expect total.change_mm
          == piece.alterations.sum(entry => entry.edges_mm.get(total.edge) else 0)
      }
    }
  }
}

fn compare_replies(model: Model, fitting: Fitting) {
  var reply = Progress("id", fitting)
  if edit reply.next is :try_on(call) { call.could_be_cured_by.sort() }  // Any order will do.
  expect reply.next == model.next()
  expect reply.size == "{model.size}" and reply.try_on == model.try_on
  expect reply.untried_mm
    == numbered(3, remedy => model.untried(remedy)).filter((_, change) => change != 0)
  expect reply.paper_mm == numbered<Change>(3, n => model.paper(n)).filter((_, made) => made != 0)
  leftovers = numbered(3, remedy => model.leftover(remedy)).filter((_, left) => left != 0)
  expect reply.beyond_limits_mm == leftovers
  expect reply.suggestion == if leftovers.is_empty() { none } else { model.suggestion() }
  expect reply.unmatched_mm == model.unmatched()
  expect reply.answers == List.filled_by(model.today.size, at => {
    Answered { symptom: "{model.order()[at]}", outcome: model.today[at].verdict.name }
  })
}

// Answers the current question, in copies of both, with more than any total has room for.
fn compare_at_a_limit(take model: Model, take fitting: Fitting) {
  report(max_mm - min_mm + 1, edit model, edit fitting)
  compare_replies(model, fitting)
  take_suggestion(model, fitting)
}

// If a size is suggested, takes it with `keep`, in copies of both.
fn take_suggestion(take model: Model, take fitting: Fitting) {
  suggested = model.suggestion() else return
  model = model.keep_in(suggested.size.to_int() else panic("sizes are numbered"))
  fitting.change_size(suggested.size, keep: true)
  compare_replies(model, fitting)
  reply = Progress("id", fitting)
  expect reply.beyond_limits_mm.values().sum(left => left.abs()) == suggested.still_beyond_limits_mm
  expect reply.unmatched_mm == suggested.unmatched_mm
}

test "after every move, the reply is the model's, and so is the one that passing a limit would get" (
  sketch: Sketch,
  moves: List<Move>,
) {
  var fitting = sketch.fitting(), model = Model(sketch)
  for move in moves {
    play(move, edit model, edit fitting)
    compare_replies(model, fitting)
    take_suggestion(model, fitting)
    compare_at_a_limit(model, fitting)

    // Few drawn fittings have a try-on just where it matters, so look beyond one each time.
    var later_model = copy model, later_fitting = copy fitting
    play(:try_on, edit later_model, edit later_fitting)
    compare_at_a_limit(later_model, later_fitting)
  }
}

// Few drawn fittings have a correction just before the answer that blocks it is undone or dropped.
test "after every move, a correction gets the model's reply, and so do a later undo and try-on" (
  sketch: Sketch,
  moves: List<Move>,
  row: RowNumber,
  girth: Girth,
) {
  var fitting = sketch.fitting(), model = Model(sketch)
  for move in moves {
    play(move, edit model, edit fitting)
    for then in [Move.undo, :try_on] {
      var later_model = copy model, later_fitting = copy fitting
      for step in [:correct(row, girth), then] {
        play(step, edit later_model, edit later_fitting)
        compare_replies(later_model, later_fitting)
      }
    }
  }
}

// Few drawn fittings have an answer between a slip and its being put right.
test "after every move, an answer that follows a slip gets the model's reply, whatever comes next" (
  sketch: Sketch,
  moves: List<Move>,
  row: RowNumber,
  girth: Girth,
  then: Move,
) {
  var fitting = sketch.fitting(), model = Model(sketch)
  for move in moves {
    play(move, edit model, edit fitting)
    for given in [Move.deny, :tolerate, :report_unmeasured] {
      var later_model = copy model, later_fitting = copy fitting
      for step in [:correct(row, girth), given, then, :correct(row, model.sketch.chart[row].body)] {
        play(step, edit later_model, edit later_fitting)
        compare_replies(later_model, later_fitting)
      }
    }
  }
}

test "after every move, a figure that's put straight back leaves the list as it was, in order" (
  sketch: Sketch,
  moves: List<Move>,
  girths: [Girth; 2],
) {
  var fitting = sketch.fitting(), model = Model(sketch)
  for move in moves {
    play(move, edit model, edit fitting)
    var corrected = copy fitting
    corrected.correct(fitting.body)
    expect corrected == fitting

    corrected.correct(numbered<Length>(2, row => girths[row]))
    corrected.correct(fitting.body)
    expect json.encode(AlterationList(corrected)) == json.encode(AlterationList(fitting))
  }
}

fn compare_fabric(model: Model, fitting: Fitting, width: Int) {
  length = model.length_to_buy(width) else {
    expect fabric.estimate(fitting, width) fails error.Error { status: 422, .. }
    return
  }

  estimate = fabric.estimate(fitting, width)
  expect estimate.rows.flat_map(row => row.cuts) == model.cuts()
  expect estimate.width_mm == width and estimate.length_mm == length
  expect estimate.unaltered_length_mm == model.as_printed().length_to_buy(width)
}

test "a fitting starts in the model's size" (sketch: Sketch) {
  compare_replies(Model(sketch), sketch.fitting())
}

test "after every move, the fabric estimate is the model's" (sketch: Sketch, moves: List<Move>) {
  var fitting = sketch.fitting(), model = Model(sketch)
  for move in moves {
    play(move, edit model, edit fitting)
    widest = model.cuts().sorted_by(cut => -cut.width_mm)[0].width_mm
    for width in [widest - 1, widest, 1_150, 2_000] { compare_fabric(model, fitting, width) }
  }
}

// Few drawn remedies give a percentage to the piece that their edge is on, in its direction.
test "the fabric estimate is the model's, whichever way a piece's and its edge's percentages go" (
  drawn: Sketch,
  pinch: Pinch,
  piece_percent: Percent,
) {
  for (edge_sign, piece_sign) in [(1, 1), (1, -1), (-1, 1), (-1, -1)] {
    var sketch = drawn
    for edit remedy in sketch.remedies {
      remedy.percent *= edge_sign
      stated: (PieceNumber, Percent) = (remedy.edge / 2, piece_sign * piece_percent)
      match drawn.runs[remedy.edge] {
        :across => remedy.widens = stated
        :down => remedy.lengthens = stated
      }
    }

    var fitting = sketch.fitting(), model = Model(sketch)
    report(pinch, edit model, edit fitting)
    compare_fabric(model, fitting, 2_000)
  }
}
