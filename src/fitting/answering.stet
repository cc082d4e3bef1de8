// Answering the current question, and treating its symptom.
part of fitting

// Answers the current question, which has to be about the symptom of this name.
pub fn Fitting.answer(edit self, name: Str, finding: Finding) {
  spec asked = (old self).unanswered()

  // No question is skipped.
  claim if succeeds {
    asked?.name == name and @outcomes.size == (old @outcomes).size + 1
  }

  // The current question can always be answered, and earlier answers stand.
  claim succeeds == (asked?.name == name and not (old self).is_halted())
  claim (old @outcomes).is_prefix_of(@outcomes)
  claim if fails { identical(self, old self) }
  claim identical(@tried, old @tried) and @size == old @size

  claim if succeeds {
    asked is some(symptom)
      and @outcomes.last() is some(outcome)
      and (old self).is_due(outcome, symptom, finding)
  }

  // A treated symptom's remedy is made, and is then untried. Nothing else is ever altered.
  claim if succeeds
      and asked is some(symptom)
      and finding is :present(measured_mm)
      and @outcomes.last() == :treated {
    @amounts.get(symptom.remedy) is some(total)
      and total == (old self).total_needed(symptom, measured_mm)
      and @has_moved(symptom.remedy, :either)
      and agree_except(@amounts, old @amounts, symptom.remedy)
  } else {
    identical(@amounts, old @amounts)
  }

  // Nothing is altered for a symptom that's absent or tolerated, or that has an untried cure.
  claim if asked is some(symptom)
      and (finding is not :present(_) or (old self).awaits_cure(symptom)) {
    identical(@amounts, old @amounts)
  }

  // Nobody piles a second change onto one that they haven't tried, or undoes it.
  claim every alteration: Name {
    if (old self).has_moved(alteration, :either) {
      @amounts.get(alteration) == (old @amounts).get(alteration)
    }
  }

  // Denying, tolerating or treating a symptom settles its remedy, if that had no untried change,
  // and no later answer unsettles it.
  claim if succeeds {
    every alteration: Name {
      @is_settled(alteration)
        == ((old self).is_settled(alteration)
          or ((finding is not :present(_) or @outcomes.last() == :treated)
            and asked?.remedy == alteration
            and not (old self).has_moved(alteration, :either)))
    }
  }

  // It leaves alone what an undo would go back to.
  claim every answered in 0..=(old @outcomes).size {
    every alteration: Name {
      @is_settled_by(answered, alteration) == (old self).is_settled_by(answered, alteration)
    }
  }

  symptom = @question_about(name)
  is_untried = @untried_mm(symptom.remedy) != 0
  outcome: Outcome = match finding {
    :absent => if is_untried { :absent_untried } else { :absent }
    :tolerated => if is_untried { :tolerated_untried } else { :tolerated }
    :present(none) => @treat(symptom, symptom.usual_mm)
    :present(some(measured_mm)) => @treat(symptom, symptom.usual_mm.sign() * measured_mm)
  }

  @outcomes.push(outcome)
}

fn Fitting.question_about(self, name: Str) -> Symptom {
  match @next() {
    :question(symptom) if symptom.name == name => symptom
    :question(_) => fail error.conflict("that isn't the current question", code: "out_of_order")
    :try_on(_) => fail error.conflict("try the garment on again first", code: "try_on_needed")
    :change_size(_, _) =>
      fail error.conflict("the last answer is beyond a limit", code: "beyond_limit")
    :done => fail error.conflict("every question has been answered", code: "done")
  }
}

fn Fitting.treat(edit self, symptom: Symptom, change_mm: Int) -> Outcome {
  proved require change_mm != 0
  spec total = ((old @amounts).get(symptom.remedy) else 0) + change_mm
  claim if (old self).awaits_cure(symptom) {
    result is :waiting and identical(self, old self)
  } else if is_within_limits(@pattern.design, symptom.remedy, total) {
    result is :treated and @amounts.get(symptom.remedy) is some(amount) and amount == total
  } else {
    result is :beyond_limit(needed) and needed == total and identical(self, old self)
  }

  if not @untried_cures(symptom).is_empty() { return :waiting }

  needed_mm = @amount(symptom.remedy) + change_mm
  remedy = @pattern.design.alterations[symptom.remedy]
  if not remedy.min_mm <= needed_mm <= remedy.max_mm { return :beyond_limit(needed_mm) }

  @amounts[symptom.remedy] = needed_mm
  :treated
}

// Whether this is what should come of a finding. A try-on comes before any look at the limits.
spec fn Fitting.is_due(self, outcome: Outcome, symptom: Symptom, finding: Finding) -> Bool {
  match finding {
    :absent if @has_moved(symptom.remedy, :either) => outcome is :absent_untried
    :absent => outcome is :absent
    :tolerated if @has_moved(symptom.remedy, :either) => outcome is :tolerated_untried
    :tolerated => outcome is :tolerated
    :present(_) if @awaits_cure(symptom) => outcome is :waiting
    :present(measured_mm) => {
      total = @total_needed(symptom, measured_mm)
      if is_within_limits(@pattern.design, symptom.remedy, total) {
        outcome is :treated
      } else {
        outcome is :beyond_limit(needed_mm) and needed_mm == total
      }
    }
  }
}

spec fn Fitting.total_needed(self, symptom: Symptom, measured_mm: Length?) -> Int {
  so_far = @amounts.get(symptom.remedy) else 0
  more = measured_mm else return so_far + symptom.usual_mm
  if symptom.usual_mm > 0 { so_far + more } else { so_far - more }
}

spec fn agree_except(amounts: Amounts, others: Amounts, alteration: Str) -> Bool {
  every name: Name { name == alteration or amounts.get(name) == others.get(name) }
}
