// Answering the current question, and treating its symptom.
part of fitting

// What the sewist sees. They may have measured how much it needs, by pinching or slashing. A
// symptom that's `tolerated` is there, but they choose to leave it.
pub type Finding = absent | tolerated | present(measured_mm: Length?)

// Answers the current question, which has to be about the symptom of this name.
pub fn Fitting.answer(edit self, name: Str, finding: Finding) {
  spec asked = (old self).unanswered()

  // The current question can always be answered, and none is skipped.
  claim succeeds == (asked?.name == name and not (old self).is_halted())
  claim if fails { identical(self, old self) }
  claim if succeeds {
    asked is some(symptom)
      and @adds_due_outcome(old self, symptom, finding)
      and @alters_just_if_treated(old self, symptom, finding)
      and @settles_just_its_remedy(old self, symptom, finding)
  }

  claim @leaves_untried_changes(old self) and @leaves_what_undo_returns_to(old self)
  claim identical(@tried, old @tried) and @size == old @size

  symptom = @question_about(name)
  is_untried = @untried_mm(symptom.remedy) != 0
  outcome: Outcome = match finding {
    :absent => if is_untried { :absent_untried } else { :absent }
    :tolerated => if is_untried { :tolerated_untried } else { :tolerated }
    :present(none) => @treat(symptom, symptom.usual_mm)
    :present(some(measured_mm)) => @treat(symptom, symptom.usual_mm.sign() * measured_mm)
  }

  @outcomes.push(outcome)
}

fn Fitting.question_about(self, name: Str) -> Symptom {
  match @next() {
    :question(symptom) if symptom.name == name => symptom
    :question(_) => fail error.conflict("that isn't the current question", code: "out_of_order")
    :try_on(_) => fail error.conflict("try the garment on again first", code: "try_on_needed")
    :change_size(_, _) =>
      fail error.conflict("the last answer is beyond a limit", code: "beyond_limit")
    :done => fail error.conflict("every question has been answered", code: "done")
  }
}

fn Fitting.treat(edit self, symptom: Symptom, change_mm: Int) -> Outcome {
  proved require change_mm != 0
  spec total = ((old @amounts).get(symptom.remedy) else 0) + change_mm
  claim if (old self).awaits_cure(symptom) {
    result is :waiting and identical(self, old self)
  } else if is_within_limits(@pattern.design, symptom.remedy, total) {
    result is :treated and @amounts.get(symptom.remedy) is some(amount) and amount == total
  } else {
    result is :beyond_limit(needed) and needed == total and identical(self, old self)
  }

  if not @untried_cures(symptom).is_empty() { return :waiting }

  needed_mm = @amount(symptom.remedy) + change_mm
  remedy = @pattern.design.alterations[symptom.remedy]
  if not remedy.min_mm <= needed_mm <= remedy.max_mm { return :beyond_limit(needed_mm) }

  @amounts[symptom.remedy] = needed_mm
  :treated
}

// Whether the earlier answers stand, and are followed by just the one that's due.
spec fn Fitting.adds_due_outcome(
  self,
  before: Fitting,
  symptom: Symptom,
  finding: Finding,
) -> Bool {
  before.outcomes.is_prefix_of(@outcomes)
    and @outcomes.size == before.outcomes.size + 1
    and @outcomes.last() is some(outcome)
    and before.is_due(outcome, symptom, finding)
}

// Whether this is what should come of a finding. A try-on comes before any look at the limits.
spec fn Fitting.is_due(self, outcome: Outcome, symptom: Symptom, finding: Finding) -> Bool {
  match finding {
    :absent if @has_moved(symptom.remedy, :either) => outcome is :absent_untried
    :absent => outcome is :absent
    :tolerated if @has_moved(symptom.remedy, :either) => outcome is :tolerated_untried
    :tolerated => outcome is :tolerated
    :present(_) if @awaits_cure(symptom) => outcome is :waiting
    :present(measured_mm) => {
      total = @total_needed(symptom, measured_mm)
      if is_within_limits(@pattern.design, symptom.remedy, total) {
        outcome is :treated
      } else {
        outcome is :beyond_limit(needed_mm) and needed_mm == total
      }
    }
  }
}

// A treated symptom's remedy is made, and is then untried. Nothing else is ever altered.
spec fn Fitting.alters_just_if_treated(
  self,
  before: Fitting,
  symptom: Symptom,
  finding: Finding,
) -> Bool {
  if finding is :present(measured_mm) and @outcomes.last() == :treated {
    @amounts.get(symptom.remedy) is some(total)
      and total == before.total_needed(symptom, measured_mm)
      and @has_moved(symptom.remedy, :either)
      and agree_except(@amounts, before.amounts, symptom.remedy)
  } else {
    identical(@amounts, before.amounts)
  }
}

spec fn Fitting.total_needed(self, symptom: Symptom, measured_mm: Length?) -> Int {
  so_far = @amounts.get(symptom.remedy) else 0
  more = measured_mm else return so_far + symptom.usual_mm
  if symptom.usual_mm > 0 { so_far + more } else { so_far - more }
}

// Denying, tolerating or treating a symptom settles its remedy, if that had no untried change, and
// no later answer unsettles it.
spec fn Fitting.settles_just_its_remedy(
  self,
  before: Fitting,
  symptom: Symptom,
  finding: Finding,
) -> Bool {
  is_dealt_with = finding is not :present(_) or @outcomes.last() == :treated
  every alteration: Name {
    @is_settled(alteration)
      == (before.is_settled(alteration)
        or (is_dealt_with
          and symptom.remedy == alteration
          and not before.has_moved(alteration, :either)))
  }
}

// Nobody piles a second change onto one that they haven't tried, or undoes it.
spec fn Fitting.leaves_untried_changes(self, before: Fitting) -> Bool {
  every alteration: Name {
    if before.has_moved(alteration, :either) {
      @amounts.get(alteration) == before.amounts.get(alteration)
    }
  }
}

// Whether just the same was settled as of each earlier answer.
spec fn Fitting.leaves_what_undo_returns_to(self, before: Fitting) -> Bool {
  every answered in 0..=before.outcomes.size {
    every alteration: Name {
      @is_settled_by(answered, alteration) == before.is_settled_by(answered, alteration)
    }
  }
}
