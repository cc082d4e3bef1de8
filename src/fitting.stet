// One sewist's progress in fitting one pattern. At each try-on they answer the pattern's questions
// from the top, until the questions run out or an answer needs another try-on or another size.
part saved_fitting

import error
import server/store
import ./design { Alteration, Change, Design, Direction, Length, Name, Symptom, mistake }
import ./pattern { Amounts, Pattern }
import ./sizing { BetterSize, Body, Known, Needs }

pub type Fitting {
  pub readonly pattern: Frozen<Pattern>,
  pub readonly body: Body,
  pub readonly size: Size,
  pub readonly try_on: Int = 1,
  pub readonly amounts: Amounts = Map(),  // Every alteration so far, with those on paper.
  tried: Amounts = Map(),  // Those that the garment had when it was cut or last tried on.
  pub readonly outcomes: List<Outcome> = [],  // For this try-on's answers, in the symptoms' order.
  settled_earlier: Set<Name> = Set(),  // What earlier try-ons in this size settled.
  pub readonly paper: Amounts = Map(),  // What was made before the garment was cut.
  cut_leftovers: Needs = Map(),  // What the limits keep from being made, even if it has ended.
  kept: Set<Name> = Set(),  // What was learned in other sizes.
}
  claim @size < @pattern.design.sizes.size
  claim are_within_limits(@pattern.design, @amounts)
  claim are_within_limits(@pattern.design, @tried)
  claim are_within_limits(@pattern.design, @paper)
  claim every _, amount in @paper { amount != 0 }
  claim every _, leftover in @cut_leftovers { leftover != 0 }
  // An alteration is on record only if it has a tried amount, which may be 0, or is untried.
  claim every name, amount in @amounts { @tried.has(name) or amount != 0 }
  claim every name, _ in @tried { @amounts.has(name) }
  // Only the last answer can have stopped the questions.
  claim every at, outcome in @outcomes {
    if outcome is :waiting | :beyond_limit(_) { at == @outcomes.size - 1 }
  }
  claim every method { identical(@pattern, old @pattern) }
  claim every method except [correct] { identical(@body, old @body) }
  // Nothing comes to count as tried without a try-on or a new garment.
  claim every method {
    are_same_totals(@tried, old @tried) or @try_on > old @try_on or @size != old @size
  }
  // What the garment was cut with, and for, stays on record until there's a new garment.
  claim every method {
    identical((@paper, @kept), (old @paper, old @kept)) or @size != old @size
  }
  claim every method except [correct, undo, try_on_again, follow_body, make_need] {
    identical(@cut_leftovers, old @cut_leftovers) or @size != old @size
  }
  // A fitting starts out with this, and no step loses it.
  claim every pub method {
    if (old self).is_true_to_body() { @is_true_to_body() }
  }
  // No step teaches an alteration while its total isn't the one that the garment has.
  claim every pub method {
    every alteration: Name {
      if (old self).learned_need(alteration) is none and (old self).has_moved(alteration, :either) {
        @learned_need(alteration) is none
      }
    }
  }
  // An answer teaches when it's given, or never.
  claim every pub method except [answer] {
    every alteration: Name {
      if (old self).learned_need(alteration) is none { @learned_need(alteration) is none }
    }
  }
  // No step leaves the sewist waiting for a try-on, unless something untried could be the cure.
  claim every pub method {
    if succeeds { not @waits_in_vain(@outcomes) }
  }

pub Fitting is Equal

spec fn are_within_limits(design: Design, amounts: Amounts) -> Bool {
  every name, amount in amounts { is_within_limits(design, name, amount) }
}

spec fn is_within_limits(design: Design, name: Str, amount: Int) -> Bool {
  design.alterations.get(name) is some(limits) and limits.min_mm <= amount <= limits.max_mm
}

spec fn are_same_totals(amounts: Amounts, others: Amounts) -> Bool {
  every name: Name { (amounts.get(name) else 0) == (others.get(name) else 0) }
}

// What the sewist sees. They may have measured how much it needs, by pinching or slashing. A
// symptom that's `tolerated` is there, but they choose to leave it.
pub type Finding = absent | tolerated | present(measured_mm: Length?)

// What came of an answer. `beyond_limit` has the total that the remedy would have needed.
pub type Outcome =
  | absent
  | tolerated
  | treated
  | waiting
  | beyond_limit(needed_mm: Int)
  // The remedy had a change that the garment didn't, so these two say nothing of its total. If that
  // change was a treatment, it has settled the remedy already.
  | absent_untried
  | tolerated_untried

pub type Next =
  | question(Symptom)
  | try_on(Symptom)
  | change_size(symptom: Symptom, needed_mm: Int)
  | done

pub fn Fitting.new(take pattern: Frozen<Pattern>, take body: Body) -> Fitting {
  claim if succeeds {
    identical(result.pattern, pattern) and identical(result.body, body)
  }

  claim if succeeds { sizing.is_best_start(pattern.design, body, result.size) }
  claim if succeeds { result.is_freshly_cut() and result.has_learned_nothing() }
  claim if succeeds { result.is_true_to_body() }
  claim if succeeds {
    result.is_cut_for((_, each) => sizing.measured_need(pattern.design, body, each, result.size))
  }

  sizing.check_body(pattern.design, body)
  size = sizing.starting_size(pattern.design, body)
  cut_garment(pattern, size, Known { body })
}

// Makes each need on the paper, as far as its limit allows, and starts on a trial garment.
fn cut_garment(take pattern: Frozen<Pattern>, size: Size, known: Known) -> Fitting {
  proved require size < pattern.design.sizes.size
  claim identical(result.pattern, pattern) and identical(result.body, known.body)
  claim result.size == size and result.is_freshly_cut() and result.is_true_to_body()
  claim every alteration: Name { result.kept.has(alteration) == known.learned.has(alteration) }
  claim result.is_cut_for((name, each) => known.need_in(pattern.design, name, each, size))

  var paper: Amounts = Map(), cut_leftovers: Needs = Map()
  for name, alteration in pattern.design.alterations {
    invariant every other, each in pattern.design.alterations {
      if _rest.has(other) {
        not paper.has(other) and not cut_leftovers.has(other)
      } else {
        is_split(
          known.need_in(pattern.design, other, each, size),
          each,
          paper.get(other) else 0,
          cut_leftovers.get(other) else 0,
        )
      }
    }

    need = known.need(pattern.design, name, alteration, size)
    made = need.clamp(alteration.min_mm, alteration.max_mm)
    if made != 0 { paper[name] = made }
    if made != need { cut_leftovers[name] = need - made }
  }

  Fitting {
    pattern,
    body: known.body,
    size,
    amounts: paper,
    tried: paper,
    settled_earlier: Set(),
    paper,
    cut_leftovers,
    kept: Set.of(known.learned.keys()),
  }
}

// Whether the garment has just its paper alterations, all tried, and the questions are yet to
// start.
spec fn Fitting.is_freshly_cut(self) -> Bool {
  identical(@amounts, @paper)
    and identical(@tried, @paper)
    and @has_nothing_untried()
    and @try_on == 1
    and @outcomes.is_empty()
    and every alteration: Name { not @is_settled(alteration) }
}

// Whether each need is split into what's on paper and a leftover.
spec fn Fitting.is_cut_for(self, need: fn(Name, Alteration) -> Int) -> Bool {
  (every name, _ in @cut_leftovers { @pattern.design.alterations.has(name) })
    and every name, alteration in @pattern.design.alterations {
      is_split(need(name, alteration), alteration, @paper.get(name) else 0, @leftover(name))
    }
}

// Whether the two parts make up the need, and there's a leftover only at the limit on its side.
spec fn is_split(need: Int, limits: Alteration, made: Int, leftover: Int) -> Bool {
  made + leftover == need
    and (if leftover > 0 { made == limits.max_mm })
    and (if leftover < 0 { made == limits.min_mm })
}

spec fn Fitting.has_learned_nothing(self) -> Bool {
  every alteration: Name { @learned_need(alteration) is none }
}

// Whether an alteration follows a measurement, and isn't learned.
spec fn Fitting.goes_by_body(self, alteration: Str) -> Bool {
  @pattern.design.alterations.get(alteration)?.follows is not none
    and @learned_need(alteration) is none
}

// Whether each of those has just what the present figures call for, made or left over.
spec fn Fitting.is_true_to_body(self) -> Bool {
  every alteration: Name { @is_true_for(alteration) }
}

spec fn Fitting.is_true_for(self, alteration: Str) -> Bool {
  if @goes_by_body(alteration) { @has_measured_need(alteration) }
}

spec fn Fitting.has_measured_need(self, name: Str) -> Bool {
  @is_measured_split(name, @amounts.get(name) else 0, @cut_leftovers.get(name) else 0)
}

spec fn Fitting.is_measured_split(self, name: Str, made: Int, leftover: Int) -> Bool {
  limits = @pattern.design.alterations.get(name) else return false
  is_split(sizing.measured_need(@pattern.design, @body, limits, @size), limits, made, leftover)
}

spec fn Fitting.has_need(self, name: Str, limits: Alteration, need: Int) -> Bool {
  is_split(need, limits, @amounts.get(name) else 0, @cut_leftovers.get(name) else 0)
}

pub fn Fitting.size_name(self) -> Str { @pattern.design.sizes[@size] }

pub fn Fitting.next(self) -> Next {
  claim match result {
    :question(symptom) => not @is_halted() and identical(@unanswered(), some(symptom))
    :try_on(symptom) => @outcomes.last() == :waiting and identical(@last_answered(), some(symptom))
    :change_size(symptom, needed_mm) =>
      @outcomes.last() == :beyond_limit(needed_mm) and identical(@last_answered(), some(symptom))
    :done => not @is_halted() and @unanswered() is none
  }

  (symptoms, answered) = (@pattern.design.symptoms[..], @outcomes.size)
  match @outcomes.last() {
    some(:waiting) => :try_on(symptoms[answered - 1])
    some(:beyond_limit(needed_mm)) => :change_size(symptoms[answered - 1], needed_mm)
    some(:absent | :tolerated | :treated | :absent_untried | :tolerated_untried) | none => {
      if symptoms.get(answered) is some(symptom) { :question(symptom) } else { :done }
    }
  }
}

pub spec fn Fitting.is_halted(self) -> Bool {
  @outcomes.last() is some(:waiting) | some(:beyond_limit(_))
}

// The first symptom that has no answer at this try-on.
pub spec fn Fitting.unanswered(self) -> Symptom? { @pattern.design.symptoms.get(@outcomes.size) }

pub spec fn Fitting.last_answered(self) -> Symptom? {
  @pattern.design.symptoms.get(@outcomes.size - 1)
}

pub fn Fitting.amount(self, alteration: Str) -> Change { @amounts.get(alteration) else 0 }

// How much of an alteration has been made since the garment was last tried on.
pub fn Fitting.untried_mm(self, alteration: Str) -> Int {
  claim result == (@amounts.get(alteration) else 0) - (@tried.get(alteration) else 0)

  @amount(alteration) - (@tried.get(alteration) else 0)
}

table covers(direction: Direction, sign: Int) -> Bool {
  :adding or :either   | 1  => true
  :removing or :either | -1 => true
  _                    | _  => false
}

// The untried alterations that a symptom has to wait for. Its own remedy counts in either
// direction, so that one answer can't undo another before the first has been tried.
pub fn Fitting.untried_cures(self, symptom: Symptom) -> List<Name> {
  claim result.is_empty() == not @awaits_cure(symptom)
  claim every alteration: Name {
    result.has(alteration) == @is_untried_cure(alteration, symptom)
  }

  var cures = symptom.also_cured_by
  cures[symptom.remedy] = :either
  cures.filter((name, direction) => covers(direction, @untried_mm(name).sign())).keys()
}

spec fn Fitting.awaits_cure(self, symptom: Symptom) -> Bool {
  @has_moved(symptom.remedy, :either)
    or any name, direction in symptom.also_cured_by { @has_moved(name, direction) }
}

// Whether the last of these answers is waiting, though nothing that's now untried could cure it.
spec fn Fitting.waits_in_vain(self, outcomes: [Outcome]) -> Bool {
  outcomes.last() == :waiting
    and @pattern.design.symptoms.get(outcomes.size - 1) is some(symptom)
    and not @awaits_cure(symptom)
}

pub spec fn Fitting.is_untried_cure(self, alteration: Str, symptom: Symptom) -> Bool {
  (alteration == symptom.remedy and @has_moved(alteration, :either))
    or (symptom.also_cured_by.get(alteration) is some(direction)
      and @has_moved(alteration, direction))
}

spec fn Fitting.has_nothing_untried(self) -> Bool {
  every alteration: Name { not @has_moved(alteration, :either) }
}

spec fn Fitting.has_moved(self, alteration: Str, direction: Direction) -> Bool {
  (now, then) = (@amounts.get(alteration) else 0, @tried.get(alteration) else 0)
  match direction {
    :adding => now > then
    :removing => now < then
    :either => now != then
  }
}

// The remedies of the symptoms that were absent, tolerated or treated at any try-on in this size,
// while the remedy had no untried change.
fn Fitting.settled(self) -> Set<Name> {
  claim every alteration: Name { result.has(alteration) == @is_settled(alteration) }

  var remedies = @settled_earlier
  for at, outcome in @outcomes {
    if outcome is :absent | :tolerated | :treated {
      remedies.add(@pattern.design.symptoms[at].remedy)
    }
  }

  remedies
}

// Whether the fitting has it on record that a symptom with this remedy was dealt with in that way.
spec fn Fitting.is_settled(self, alteration: Str) -> Bool {
  @is_settled_by(@outcomes.size, alteration)
}

// The same, as it stood after this many of the present try-on's answers.
spec fn Fitting.is_settled_by(self, answered: Int, alteration: Str) -> Bool {
  @settled_earlier.has(alteration) or any at, outcome in @outcomes {
    at < answered
      and outcome is :absent | :tolerated | :treated
      and @pattern.design.symptoms.get(at)?.remedy == alteration
  }
}

// What the limits left unmade, of the alterations that no answer has settled since.
pub fn Fitting.leftovers(self) -> Needs {
  claim @are_leftovers(result)

  settled = @settled()
  @cut_leftovers.filter((name, _) => not settled.has(name))
}

pub spec fn Fitting.are_leftovers(self, listed: Needs) -> Bool {
  every alteration: Name {
    listed.has(alteration) == (@leftover(alteration) != 0)
      and (listed.get(alteration) else 0) == @leftover(alteration)
  }
}

spec fn Fitting.leftover(self, alteration: Str) -> Int {
  if @is_settled(alteration) { 0 } else { @cut_leftovers.get(alteration) else 0 }
}

// Answers the current question, which has to be about the symptom of this name.
pub fn Fitting.answer(edit self, name: Str, finding: Finding) {
  spec asked = (old self).unanswered()

  // No question is skipped.
  claim if succeeds {
    asked?.name == name and @outcomes.size == (old @outcomes).size + 1
  }

  // The current question can always be answered, and earlier answers stand.
  claim succeeds == (asked?.name == name and not (old self).is_halted())
  claim (old @outcomes).is_prefix_of(@outcomes)
  claim if fails { identical(self, old self) }
  claim identical(@tried, old @tried) and @size == old @size

  claim if succeeds {
    asked is some(symptom)
      and @outcomes.last() is some(outcome)
      and (old self).is_due(outcome, symptom, finding)
  }

  // A treated symptom's remedy is made, and is then untried. Nothing else is ever altered.
  claim if succeeds
      and asked is some(symptom)
      and finding is :present(measured_mm)
      and @outcomes.last() == :treated {
    @amounts.get(symptom.remedy) is some(total)
      and total == (old self).total_needed(symptom, measured_mm)
      and @has_moved(symptom.remedy, :either)
      and agree_except(@amounts, old @amounts, symptom.remedy)
  } else {
    identical(@amounts, old @amounts)
  }

  // Nothing is altered for a symptom that's absent or tolerated, or that has an untried cure.
  claim if asked is some(symptom)
      and (finding is not :present(_) or (old self).awaits_cure(symptom)) {
    identical(@amounts, old @amounts)
  }

  // Nobody piles a second change onto one that they haven't tried, or undoes it.
  claim every alteration: Name {
    if (old self).has_moved(alteration, :either) {
      @amounts.get(alteration) == (old @amounts).get(alteration)
    }
  }

  // Denying, tolerating or treating a symptom settles its remedy, if that had no untried change,
  // and no later answer unsettles it.
  claim if succeeds {
    every alteration: Name {
      @is_settled(alteration)
        == ((old self).is_settled(alteration)
          or ((finding is not :present(_) or @outcomes.last() == :treated)
            and asked?.remedy == alteration
            and not (old self).has_moved(alteration, :either)))
    }
  }

  // It leaves alone what an undo would go back to.
  claim every answered in 0..=(old @outcomes).size {
    every alteration: Name {
      @is_settled_by(answered, alteration) == (old self).is_settled_by(answered, alteration)
    }
  }

  symptom = @question_about(name)
  is_untried = @untried_mm(symptom.remedy) != 0
  outcome: Outcome = match finding {
    :absent => if is_untried { :absent_untried } else { :absent }
    :tolerated => if is_untried { :tolerated_untried } else { :tolerated }
    :present(none) => @treat(symptom, symptom.usual_mm)
    :present(some(measured_mm)) => @treat(symptom, symptom.usual_mm.sign() * measured_mm)
  }

  @outcomes.push(outcome)
}

// Whether this is what should come of a finding. A try-on comes before any look at the limits.
spec fn Fitting.is_due(self, outcome: Outcome, symptom: Symptom, finding: Finding) -> Bool {
  match finding {
    :absent if @has_moved(symptom.remedy, :either) => outcome is :absent_untried
    :absent => outcome is :absent
    :tolerated if @has_moved(symptom.remedy, :either) => outcome is :tolerated_untried
    :tolerated => outcome is :tolerated
    :present(_) if @awaits_cure(symptom) => outcome is :waiting
    :present(measured_mm) => {
      total = @total_needed(symptom, measured_mm)
      if is_within_limits(@pattern.design, symptom.remedy, total) {
        outcome is :treated
      } else {
        outcome is :beyond_limit(needed_mm) and needed_mm == total
      }
    }
  }
}

spec fn Fitting.total_needed(self, symptom: Symptom, measured_mm: Length?) -> Int {
  so_far = @amounts.get(symptom.remedy) else 0
  more = measured_mm else return so_far + symptom.usual_mm
  if symptom.usual_mm > 0 { so_far + more } else { so_far - more }
}

spec fn agree_except(amounts: Amounts, others: Amounts, alteration: Str) -> Bool {
  every name: Name { name == alteration or amounts.get(name) == others.get(name) }
}

fn Fitting.question_about(self, name: Str) -> Symptom {
  match @next() {
    :question(symptom) if symptom.name == name => symptom
    :question(_) => fail error.conflict("that isn't the current question", code: "out_of_order")
    :try_on(_) => fail error.conflict("try the garment on again first", code: "try_on_needed")
    :change_size(_, _) =>
      fail error.conflict("the last answer is beyond a limit", code: "beyond_limit")
    :done => fail error.conflict("every question has been answered", code: "done")
  }
}

fn Fitting.treat(edit self, symptom: Symptom, change_mm: Int) -> Outcome {
  proved require change_mm != 0
  spec total = ((old @amounts).get(symptom.remedy) else 0) + change_mm
  claim if (old self).awaits_cure(symptom) {
    result is :waiting and identical(self, old self)
  } else if is_within_limits(@pattern.design, symptom.remedy, total) {
    result is :treated and @amounts.get(symptom.remedy) is some(amount) and amount == total
  } else {
    result is :beyond_limit(needed) and needed == total and identical(self, old self)
  }

  if not @untried_cures(symptom).is_empty() { return :waiting }

  needed_mm = @amount(symptom.remedy) + change_mm
  remedy = @pattern.design.alterations[symptom.remedy]
  if not remedy.min_mm <= needed_mm <= remedy.max_mm { return :beyond_limit(needed_mm) }

  @amounts[symptom.remedy] = needed_mm
  :treated
}

// Takes back this try-on's last answer. It's named, so that a repeated request doesn't undo two.
pub fn Fitting.undo(edit self, name: Str) {
  spec answered = (old self).last_answered()

  claim succeeds == (answered?.name == name)
  claim if fails { identical(self, old self) }
  claim if succeeds { @outcomes == (old @outcomes)[..(old @outcomes).size - 1] }
  claim are_same_totals(@tried, old @tried)

  // The answer's alteration goes back to what was tried, and every other stays as it is, unless
  // that isn't what the body now calls for.
  claim if succeeds {
    @is_true_to_body() and every alteration: Name {
      back = (old self).total_taken_back(alteration)
      if not @goes_by_body(alteration)
          or @is_measured_split(
            alteration,
            back else 0,
            (old @cut_leftovers).get(alteration) else 0,
          ) {
        @amounts.get(alteration) == back
          and @tried.get(alteration) == (old @tried).get(alteration)
          and @cut_leftovers.get(alteration) == (old @cut_leftovers).get(alteration)
      }
    }
  }

  // That can only be so of the answer's own.
  claim if (old self).is_true_to_body() and answered is some(symptom) {
    agree_except(@amounts, old @amounts, symptom.remedy)
  }

  // What's settled goes back to what it was before that answer.
  claim if succeeds {
    every alteration: Name {
      @is_settled(alteration) == (old self).is_settled_by((old @outcomes).size - 1, alteration)
    }
  }

  last: read Symptom? = @pattern.design.symptoms.get(@outcomes.size - 1)
  if last is some(symptom) and symptom.name == name {
    // A remedy is made at most once in a try-on, so its untried part all came from this answer.
    if @outcomes.pop() == :treated {
      match @tried.get(symptom.remedy) {
        some(amount) => @amounts[symptom.remedy] = amount
        none => @amounts.retain((alteration, _) => alteration != symptom.remedy)
      }
    }

    @follow_body()  // The remedy may have been learned when its measurement was corrected.
  } else {
    fail error.conflict("only this try-on's last answer can be undone", code: "not_last_answer")
  }
}

spec fn Fitting.total_taken_back(self, alteration: Str) -> Change? {
  was_treated = @outcomes.last() == :treated and @last_answered()?.remedy == alteration
  if was_treated { @tried.get(alteration) } else { @amounts.get(alteration) }
}

// Any answer can be undone, and then leaves no trace. This is only here to be proved.
pub fn undo_restores(fitting: Fitting, name: Str, finding: Finding) -> Bool {
  claim succeeds
  claim if succeeds and fitting.is_true_to_body() { result }

  var changed = copy fitting
  changed.answer(name, finding) catch _ { return true }
  changed.undo(name)
  prove changed.has_answers_of(fitting)
  prove every alteration: Name {
    changed.goes_by_body(alteration) == fitting.goes_by_body(alteration)
  }

  prove every alteration: Name {
    if fitting.is_true_for(alteration) { changed.agrees_on(fitting, alteration) }
  }

  prove if fitting.is_true_to_body() { changed.amounts == fitting.amounts }
  prove if fitting.is_true_to_body() { changed.tried == fitting.tried }
  prove if fitting.is_true_to_body() { changed.cut_leftovers == fitting.cut_leftovers }
  prove identical(
    (changed.pattern, changed.body, changed.paper, changed.kept),
    (fitting.pattern, fitting.body, fitting.paper, fitting.kept),
  )
  prove if fitting.is_true_to_body() { changed == fitting }
  changed == fitting
}

// The sewist has made every alteration and put the garment on again. The questions start over,
// since an alteration can cause a symptom as well as cure one.
pub fn Fitting.try_on_again(edit self) {
  claim are_same_totals(@tried, old @amounts) and @outcomes.is_empty()
  claim @is_true_to_body() and @size == old @size and @try_on == old @try_on + 1

  // Nothing is altered or left untried, but for a correction that a passed limit had held back.
  claim if (old self).is_true_to_body() {
    every alteration: Name {
      ((old self).is_past_limit(alteration) and @goes_by_body(alteration))
        or (@amount(alteration) == (old self).amount(alteration)
          and not @has_moved(alteration, :either))
    }
  }

  claim every alteration: Name { @is_settled(alteration) == (old self).is_settled(alteration) }

  @tried = @amounts
  @settled_earlier = @settled()
  @outcomes.clear()
  @try_on += 1
  @follow_body()  // A remedy that was past its limit may no longer be learned.
}

spec fn Fitting.is_past_limit(self, alteration: Str) -> Bool {
  @outcomes.last() is some(:beyond_limit(_)) and @last_answered()?.remedy == alteration
}

// What the sewist has learned that an alteration needs in this size, or none if it isn't learned.
pub spec fn Fitting.learned_need(self, alteration: Str) -> Int? {
  if @outcomes.last() is some(:beyond_limit(needed_mm)) and @last_answered()?.remedy == alteration {
    return needed_mm
  }

  if not (@is_settled(alteration) or @kept.has(alteration)) { return none }
  (@amounts.get(alteration) else 0) + @leftover(alteration)
}

fn Fitting.learned(self) -> Needs {
  claim every alteration: Name { result.get(alteration) == @learned_need(alteration) }

  var needs: Needs = Map()
  (names, leftovers) = (@settled().union(@kept), @leftovers())

  // A part that fits as printed counts too, since it would have to be altered in another size.
  for name in names {
    invariant every other: Name {
      needs.has(other) == (names.has(other) and not _rest.has(other))
        and if needs.get(other) is some(need) {
          need == (@amounts.get(other) else 0) + (leftovers.get(other) else 0)
        }
    }

    needs[name] = @amount(name) + (leftovers.get(name) else 0)
  }

  if @next() is :change_size(symptom, needed_mm) { needs[symptom.remedy] = needed_mm }
  needs
}

fn Fitting.known(self) -> Known { Known { body: @body, size: @size, learned: @learned() } }

// What an alteration needs in any size: what's learned, or else what the measurements call for.
pub spec fn Fitting.need_in(self, size: Int, name: Str, alteration: Alteration) -> Int {
  need =
    @learned_need(name) else return sizing.measured_need(@pattern.design, @body, alteration, size)
  sizing.shifted(need, alteration, @size, size)
}

// The size to start over in, if one would leave less beyond the limits than this one does.
pub fn Fitting.better_size(self) -> BetterSize? {
  claim @is_best_size(result?.size else @size)
  claim if result is some(better) {
    better.size != @size and better.excess_mm == @beyond_limits_in(better.size)
  }

  known = @known()
  prove every size in 0..@pattern.design.sizes.size {
    sizing.total_beyond(@pattern.design, known, size) == @beyond_limits_in(size)
  }

  sizing.better_size(@pattern.design, known)
}

pub spec fn Fitting.is_best_size(self, best: Int) -> Bool {
  sizing.is_best(best, @size, @pattern.design.sizes.size, size => @beyond_limits_in(size))
}

// How far beyond the limits a size would leave the sewist.
pub spec fn Fitting.beyond_limits_in(self, size: Int) -> Int {
  @pattern.design.alterations.entry_list().sum(each => {
    sizing.beyond_limits(each.value, @need_in(size, each.key, each.value))
  })
}

// Starts over with a trial garment that's cut in another size. With `keep`, it's cut for what has
// been learned, and otherwise by the measurements alone.
pub fn Fitting.change_size(edit self, name: Str, keep: Bool) {
  claim if succeeds { @size_name() == name and @is_freshly_cut() }
  claim if succeeds and not keep {
    @has_learned_nothing()
      and @is_cut_for((_, each) => sizing.measured_need(@pattern.design, @body, each, @size))
  }

  claim if succeeds and keep {
    @is_cut_for((alteration, each) => (old self).need_in(@size, alteration, each))
  }

  // Nothing that was learned is lost, and nothing else comes to count as learned.
  claim if succeeds and keep {
    every alteration, each in @pattern.design.alterations {
      if (old self).learned_need(alteration) is some(before) {
        @learned_need(alteration) is some(after)
          and after + (each.graded_mm.get(@size) else 0)
            == before + (each.graded_mm.get(old @size) else 0)
      } else {
        @learned_need(alteration) is none
      }
    }
  }

  // The leftovers come to just what a suggestion of this size would have said.
  claim if succeeds and keep {
    @pattern.design.alterations.entry_list().sum(each => @leftover(each.key).abs())
      == (old self).beyond_limits_in(@size)
  }

  claim if fails { identical(self, old self) }

  size = @pattern.design.sizes.find_where(each => each == name)
    else fail mistake("size", "must be one of the pattern's")
  if size == @size {
    fail error.conflict("the fitting is already in that size", code: "same_size")
  }

  known = if keep { @known() } else { Known { body: @body } }
  self = cut_garment(@pattern, size, known)
}

// Replaces these measurements, and leaves the others. If that leaves a waiting symptom with no
// untried cure, its question is asked again.
pub fn Fitting.correct(edit self, figures: Body) {
  claim succeeds == sizing.is_correction(@pattern.design, figures)
  claim if fails { identical(self, old self) }
  claim if succeeds {
    @is_true_to_body() and every name: Name {
      @body.get(name) == (figures.get(name) else (old @body).get(name))
    }
  }

  // No answer is lost, but for one that has nothing left to wait for.
  claim if succeeds and @waits_in_vain(old @outcomes) {
    @outcomes == (old @outcomes)[..(old @outcomes).size - 1]
  } else {
    @outcomes == old @outcomes
  }

  // No learned alteration is changed.
  claim identical((@size, @try_on, @settled_earlier), old (@size, @try_on, @settled_earlier))
  claim @has_lessons_of(old self)

  // The garment doesn't have what this changes, so none of that counts as tried.
  claim every alteration: Name {
    @untried_mm(alteration) - (old self).untried_mm(alteration)
      == @amount(alteration) - (old self).amount(alteration)
  }

  sizing.check_correction(@pattern.design, figures)
  for name, figure in figures { @body[name] = figure }
  @follow_body()
  if @next() is :try_on(symptom) and @untried_cures(symptom).is_empty() { @outcomes.pop() }
}

// Whether it has learned just the same, and differs only in alterations that go by the body.
spec fn Fitting.has_lessons_of(self, before: Fitting) -> Bool {
  every name: Name {
    @learned_need(name) == before.learned_need(name)
      and (before.goes_by_body(name) or @agrees_on(before, name))
  }
}

spec fn Fitting.has_answers_of(self, other: Fitting) -> Bool {
  identical(
    (@size, @try_on, @outcomes, @settled_earlier),
    (other.size, other.try_on, other.outcomes, other.settled_earlier),
  )
}

spec fn Fitting.agrees_on(self, other: Fitting, alteration: Str) -> Bool {
  @amounts.get(alteration) == other.amounts.get(alteration)
    and @tried.get(alteration) == other.tried.get(alteration)
    and @cut_leftovers.get(alteration) == other.cut_leftovers.get(alteration)
}

// Correcting any figures, and putting them straight back, leaves every total as it was. This is
// only here to be proved.
pub fn putting_back_restores(fitting: Fitting, figures: Body, originals: Body) -> ProofOnly<Bool> {
  claim if succeeds and fitting.is_true_to_body() { result }

  var changed = copy fitting
  changed.correct(figures)
  changed.correct(originals)
  proof_only(
    if changed.body == fitting.body {
      changed.size == fitting.size and are_same_totals(changed.amounts, fitting.amounts)
    }
  )
}

// Brings each alteration that follows a measurement, and isn't learned, into line with the body.
fn Fitting.follow_body(edit self) {
  claim @is_true_to_body() and @has_answers_of(old self) and @has_lessons_of(old self)
  claim every name: Name {
    if (old self).is_true_for(name) { @agrees_on(old self, name) }
  }

  (pattern, known) = (@pattern, @known())
  for name, alteration in pattern.design.alterations {
    invariant @has_answers_of(old self)
    invariant identical((@pattern, @body, @paper, @kept), old (@pattern, @body, @paper, @kept))
    invariant are_same_totals(@tried, old @tried)
    invariant every other: Name {
      if _rest.has(other) or (old self).is_true_for(other) {
        @agrees_on(old self, other)
      } else {
        @has_measured_need(other)
      }
    }

    if alteration.follows is none or known.learned.has(name) { continue }
    @make_need(name, alteration, known.need(pattern.design, name, alteration, @size))
  }
}

// Makes a need as far as its limit allows. The garment doesn't have the change, so it's untried.
fn Fitting.make_need(edit self, name: Name, limits: Alteration, need: Int) {
  proved require identical(@pattern.design.alterations.get(name), some(limits))
  claim @has_need(name, limits, need) and @has_answers_of(old self)
  claim every other: Name {
    if other != name or (old self).has_need(name, limits, need) { @agrees_on(old self, other) }
  }

  made = need.clamp(limits.min_mm, limits.max_mm)
  if made != @amount(name) {
    // It stays on record even at 0, so that it keeps its place in the list if it's put back.
    if not @tried.has(name) { @tried[name] = 0 }
    @amounts[name] = made
  }

  if made == need { @cut_leftovers.swap_remove(name) } else { @cut_leftovers[name] = need - made }
}
