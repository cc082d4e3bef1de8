// Trying the garment on again, and what has to wait until then.
part of fitting

// The sewist has made every alteration and put the garment on again. The questions start over,
// since an alteration can cause a symptom as well as cure one.
pub fn Fitting.try_on_again(edit self) {
  claim are_same_totals(@tried, old @amounts) and @outcomes.is_empty()
  claim @is_true_to_body() and @size == old @size and @try_on == old @try_on + 1

  // Nothing is altered or left untried, but for a correction that a passed limit had held back.
  claim if (old self).is_true_to_body() {
    every alteration: Name {
      ((old self).is_past_limit(alteration) and @goes_by_body(alteration))
        or (@amount(alteration) == (old self).amount(alteration)
          and not @has_moved(alteration, :either))
    }
  }

  claim every alteration: Name { @is_settled(alteration) == (old self).is_settled(alteration) }

  @tried = @amounts
  @settled_earlier = @settled()
  @outcomes.clear()
  @try_on += 1
  @follow_body()  // A remedy that was past its limit may no longer be learned.
}

// How much of an alteration has been made since the garment was last tried on.
pub fn Fitting.untried_mm(self, alteration: Str) -> Int {
  claim result == (@amounts.get(alteration) else 0) - (@tried.get(alteration) else 0)

  @amount(alteration) - (@tried.get(alteration) else 0)
}

// The untried alterations that a symptom has to wait for. Its own remedy counts in either
// direction, so that one answer can't undo another before the first has been tried.
pub fn Fitting.untried_cures(self, symptom: Symptom) -> List<Name> {
  claim result.is_empty() == not @awaits_cure(symptom)
  claim every alteration: Name {
    result.has(alteration) == @is_untried_cure(alteration, symptom)
  }

  var cures = symptom.also_cured_by
  cures[symptom.remedy] = :either
  cures.filter((name, direction) => covers(direction, @untried_mm(name).sign())).keys()
}

table covers(direction: Direction, sign: Int) -> Bool {
  :adding or :either   | 1  => true
  :removing or :either | -1 => true
  _                    | _  => false
}

spec fn Fitting.awaits_cure(self, symptom: Symptom) -> Bool {
  @has_moved(symptom.remedy, :either)
    or any name, direction in symptom.also_cured_by { @has_moved(name, direction) }
}

// Whether the last of these answers is waiting, though nothing that's now untried could cure it.
spec fn Fitting.waits_in_vain(self, outcomes: [Outcome]) -> Bool {
  outcomes.last() == :waiting
    and @pattern.design.symptoms.get(outcomes.size - 1) is some(symptom)
    and not @awaits_cure(symptom)
}

pub spec fn Fitting.is_untried_cure(self, alteration: Str, symptom: Symptom) -> Bool {
  (alteration == symptom.remedy and @has_moved(alteration, :either))
    or (symptom.also_cured_by.get(alteration) is some(direction)
      and @has_moved(alteration, direction))
}

spec fn Fitting.has_nothing_untried(self) -> Bool {
  every alteration: Name { not @has_moved(alteration, :either) }
}

spec fn Fitting.has_moved(self, alteration: Str, direction: Direction) -> Bool {
  (now, then) = (@amounts.get(alteration) else 0, @tried.get(alteration) else 0)
  match direction {
    :adding => now > then
    :removing => now < then
    :either => now != then
  }
}
