// A slow model of a whole fitting, which keeps a diary of changes. It shares no logic with the
// program, so that one slip can't change both. comparison.tests compares the two.
import ./alteration_list { Entry }
import ./design { Axis, Direction, Name, Zone }
import ./layout { Cut }
import ./progress { ChangeSize, Question, Step, Suggestion, TryOn }
import ./sketch { Sketch, Wrinkle, max_mm, min_mm, printed, size_count }

fn percent_of(amount: Int, percent: Int) -> Int {
  hundredths = amount * percent
  hundredths.sign() * ((hundredths.abs() + 50) / 100)
}

fn leftover_of(need: Int) -> Int { need - need.clamp(min_mm, max_mm) }

fn Sketch.difference(self, row: Int, size: Int) -> Int {
  gap = @chart[row].body - @chart[row].girths[size]
  if -@chart[row].tolerance <= gap <= @chart[row].tolerance { 0 } else { gap }
}

// What the measurements call for, if the remedy follows one.
fn Sketch.measured(self, remedy: Int, size: Int) -> Int? {
  (row, percent) = try @remedies[remedy].follows
  percent_of(@difference(row, size), percent)
}

pub type Verdict = absent | tolerated | treated | waiting | beyond_limit

// One answer, with the change that it asked for, and what the tape then said that its remedy
// needed.
pub data DiaryEntry {
  remedy: Int,
  verdict: Verdict,
  wanted: Int = 0,
  by_tape: Int,
  had_untried_correction: Bool,
}

fn DiaryEntry.halts(self) -> Bool { @verdict is :waiting | :beyond_limit }

fn DiaryEntry.settles(self) -> Bool { not @halts() and not @had_untried_correction }

fn altered_by(diary: [DiaryEntry], remedy: Int) -> Int {
  diary
    .filter(entry => entry.remedy == remedy and entry.verdict is :treated)
    .sum(entry => entry.wanted)
}

pub data Model {
  sketch: Sketch,
  size: Int,
  cut_for: List<Int> = [0, 0, 0],  // What each remedy needed when the garment was cut.
  kept: List<Int> = [],
  worn: List<Int>? = none,  // The totals at the last try-on, if that isn't the first.
  try_on: Int = 1,
  earlier: List<DiaryEntry> = [],
  today: List<DiaryEntry> = [],
}

pub fn Model.new(take sketch: Sketch) -> Model {
  distances = List.filled_by(size_count, size => {
    [0, 1].sum(n => sketch.weight(n) * (sketch.chart[n].girths[size] - sketch.chart[n].body).abs())
  })

  excesses = List.filled_by(size_count, size => Model { sketch, size }.excess(size))
  sketch.cut([0, 1, 2, 3].sorted_by(size => (excesses[size], distances[size], -size))[0])
}

fn Sketch.cut(self, size: Int) -> Model {
  Model { sketch: self, size, cut_for: [0, 1, 2].map(remedy => @measured(remedy, size) else 0) }
}

pub fn Model.order(self) -> List<Int> {
  Zone.all.flat_map(zone => [0, 1, 2, 3].filter(n => @sketch.wrinkles[n].zone == zone))
}

pub fn Model.question(self) -> Int? {
  if @today.any(entry => entry.halts()) { none } else { @order().get(@today.size) }
}

pub fn Model.paper(self, remedy: Int) -> Int { @cut_for[remedy] - leftover_of(@cut_for[remedy]) }

fn Model.by_tape(self, remedy: Int) -> Int { @sketch.measured(remedy, @size) else 0 }

// What a remedy needs before any treatment. It goes by the tape until it's learned.
fn Model.base(self, remedy: Int) -> Int {
  if @kept.has(remedy) { return @cut_for[remedy] }
  teaching = @earlier.filter(entry => entry.settles())
    + @today.filter(entry => entry.settles() or entry.verdict is :beyond_limit)
  teaching.first_where(entry => entry.remedy == remedy)?.by_tape else @by_tape(remedy)
}

pub fn Model.leftover(self, remedy: Int) -> Int {
  if @is_settled(remedy) { 0 } else { leftover_of(@base(remedy)) }
}

pub fn Model.total(self, remedy: Int) -> Int {
  @base(remedy) - leftover_of(@base(remedy)) + altered_by(@earlier + @today, remedy)
}

pub fn Model.untried(self, remedy: Int) -> Int {
  @total(remedy) - if @worn is some(totals) { totals[remedy] } else { @paper(remedy) }
}

// Which untried alterations could explain this wrinkle.
fn Model.cures(self, wrinkle: Wrinkle) -> List<Int> {
  [0, 1, 2].filter(remedy => {
    wrong_way: Direction = if @untried(remedy) > 0 { :removing } else { :adding }
    could_cure = remedy == wrinkle.cure and wrinkle.direction != wrong_way
    @untried(remedy) != 0 and (could_cure or remedy == wrinkle.remedy)
  })
}

pub fn Model.note(edit self, remedy: Int, verdict: Verdict, wanted: Int = 0) {
  had_untried_correction = @untried(remedy) != altered_by(@today, remedy)
  by_tape = @by_tape(remedy)
  @today.push(DiaryEntry { remedy, verdict, wanted, by_tape, had_untried_correction })
}

pub fn Model.report(edit self, wrinkle: Wrinkle, pinch: Int) {
  wanted = if wrinkle.adds { pinch } else { -pinch }
  verdict: Verdict = if not @cures(wrinkle).is_empty() {
    :waiting
  } else if min_mm <= @total(wrinkle.remedy) + wanted <= max_mm {
    :treated
  } else {
    :beyond_limit
  }

  @note(wrinkle.remedy, verdict, wanted)
}

fn Model.share(self, remedy: Int, percent: Int) -> Int { percent_of(@total(remedy), percent) }

fn Model.edge_gain(self, remedy: Int, edge: Int) -> Int {
  var reached: List<Int> = [@sketch.remedies[remedy].edge]
  for _ in 0..6 {
    for (a, b) in @sketch.joins {
      if reached.has(a) != reached.has(b) { reached += [a, b] }
    }
  }

  if reached.has(edge) { @share(remedy, @sketch.remedies[remedy].percent) } else { 0 }
}

pub fn Model.length(self, edge: Int) -> Int {
  printed(edge, @size) + [0, 1, 2].sum(remedy => @edge_gain(remedy, edge))
}

// What a piece's list says of one alteration, if anything.
pub fn Model.entry(self, piece: Int, n: Int) -> Entry? {
  remedy = @sketch.remedies[n]
  is_named = remedy.edge / 2 == piece or remedy.widens?.0 == piece or remedy.lengthens?.0 == piece
  edges_mm = Map<Name, Int>
    .of([2 * piece, 2 * piece + 1], edge => ("{edge}", @edge_gain(n, edge)))
    .filter((_, gain) => gain != 0)
  if @total(n) == 0 or (edges_mm.is_empty() and not is_named) { return none }
  Entry { alteration: "{n}", amount_mm: @total(n), carried: not is_named, edges_mm }
}

fn Model.piece_gain(self, piece: Int, axis: Axis) -> Int {
  edges = [2 * piece, 2 * piece + 1].filter(edge => @sketch.runs[edge] == axis)
  [0, 1, 2].sum(n => {
    stated = if axis is :across {
      @sketch.remedies[n].widens
    } else {
      @sketch.remedies[n].lengthens
    }

    if stated is some((named, percent)) and named == piece {
      is_set_aside = @share(n, percent) < 0 and edges.any(edge => @edge_gain(n, edge) > 0)
      if not is_set_aside { return @share(n, percent) }
    }

    edges.sum(edge => max(@edge_gain(n, edge), 0))
  })
}

// The rectangles to cut, in order of their printed lengths.
pub fn Model.cuts(self) -> List<Cut> {
  [0, 1, 2].sorted_by(n => -@sketch.shapes[n].length).flat_map(n => {
    shape = @sketch.shapes[n]
    layers = if shape.on_fold { 2 } else { 1 }
    List.filled(shape.cut, Cut {
      piece: "{n}",
      width_mm: layers * (shape.width + 11 * @size + @piece_gain(n, :across)),
      length_mm: shape.length + 5 * @size + @piece_gain(n, :down),
    })
  })
}

fn Model.is_settled(self, remedy: Int) -> Bool {
  (@earlier + @today).any(entry => entry.remedy == remedy and entry.settles())
}

// What a remedy needs in a size, if it's learned.
fn Model.learned(self, remedy: Int, size: Int) -> Int? {
  shift = @sketch.remedies[remedy].grades[@size] - @sketch.remedies[remedy].grades[size]
  if @today.last() is some(last) and last.remedy == remedy and last.verdict is :beyond_limit {
    return @total(remedy) + last.wanted + shift
  }

  if @is_settled(remedy) or @kept.has(remedy) {
    @total(remedy) + @leftover(remedy) + shift
  } else {
    none
  }
}

pub fn Model.keep_in(self, size: Int) -> Model {
  var next = @sketch.cut(size)
  for remedy in 0..3 {
    next.cut_for[remedy] = @learned(remedy, size) else continue
    next.kept.push(remedy)
  }

  next
}

pub fn Model.start_afresh_in(self, size: Int) -> Model { @sketch.cut(size) }

// The same size with no alterations at all. A remedy that isn't learned would go by the tape, so
// each is marked as kept, with a need of 0.
pub fn Model.as_printed(self) -> Model {
  Model { sketch: @sketch, size: @size, cut_for: [0, 0, 0], kept: [0, 1, 2] }
}

// How far beyond the limits a size would be.
fn Model.excess(self, size: Int) -> Int {
  [0, 1, 2]
    .filter_map(remedy => @learned(remedy, size) else @sketch.measured(remedy, size))
    .sum(need => leftover_of(need).abs())
}

pub fn Model.unmatched(self) -> Map<Name, Int> {
  rows = [0, 1].filter(row => @sketch.remedies.all(remedy => remedy.follows?.0 != row))
  Map<Name, Int>
    .of(rows, row => ("{row}", @sketch.difference(row, @size)))
    .filter((_, mm) => mm != 0)
}

pub fn Model.suggestion(self) -> Suggestion? {
  excesses = List.filled_by(size_count, size => @excess(size))
  best = [0, 1, 2, 3].sorted_by(size => (excesses[size], (size - @size).abs(), -size))[0]
  if best == @size { return none }
  unmatched_mm = @keep_in(best).unmatched()
  Suggestion { size: "{best}", still_beyond_limits_mm: excesses[best], unmatched_mm }
}

pub fn Model.next(self) -> Step {
  if @question() is some(asked) {
    return :question(Question {
      symptom: "{asked}",
      zone: @sketch.wrinkles[asked].zone,
      question: "?",
    })
  }

  last = @today[@today.size - 1]
  asked = @order()[@today.size - 1]
  needed_mm = @total(last.remedy) + last.wanted
  match last.verdict {
    :absent | :tolerated | :treated => :done
    :waiting => :try_on(TryOn {
      symptom: "{asked}",
      could_be_cured_by: @cures(@sketch.wrinkles[asked]).map(remedy => "{remedy}"),
    })
    :beyond_limit => :change_size(ChangeSize {
      symptom: "{asked}",
      alteration: "{last.remedy}",
      needed_mm,
      limit_mm: needed_mm.clamp(min_mm, max_mm),
      suggestion: @suggestion(),
    })
  }
}

// Tries every way of breaking the cuts into rows. Returns none if one is too wide.
fn least_fabric(cuts: [Cut], width: Int) -> Int? {
  if cuts.is_empty() { return 0 }

  var totals = List<Int>()
  for end in 1..=cuts.size {
    if cuts[..end].sum(cut => cut.width_mm) > width { break }
    tallest = cuts[..end].map(cut => cut.length_mm).sorted()[end - 1]
    totals.push(tallest + try least_fabric(cuts[end..], width))
  }

  totals.min()
}

pub fn Model.length_to_buy(self, width: Int) -> Int? {
  least_fabric(@cuts(), width).map(length => (length + 99) / 100 * 100)
}
