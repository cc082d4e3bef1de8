// Correcting a measurement, and keeping the alterations in line with the body.
part of fitting

// Replaces these measurements, and leaves the others. If that leaves a waiting symptom with no
// untried cure, its question is asked again.
pub fn Fitting.correct(edit self, figures: Body) {
  claim succeeds == sizing.is_correction(@pattern.design, figures)
  claim if fails { identical(self, old self) }
  claim if succeeds {
    @is_true_to_body() and every name: Name {
      @body.get(name) == (figures.get(name) else (old @body).get(name))
    }
  }

  // No answer is lost, but for one that has nothing left to wait for.
  claim if succeeds and @waits_in_vain(old @outcomes) {
    @outcomes == (old @outcomes)[..(old @outcomes).size - 1]
  } else {
    @outcomes == old @outcomes
  }

  // No learned alteration is changed.
  claim identical((@size, @try_on, @settled_earlier), old (@size, @try_on, @settled_earlier))
  claim @differs_only_by_body(old self)

  // The garment doesn't have what this changes, so none of that counts as tried.
  claim every alteration: Name {
    @untried_mm(alteration) - (old self).untried_mm(alteration)
      == @amount(alteration) - (old self).amount(alteration)
  }

  sizing.check_correction(@pattern.design, figures)
  for name, figure in figures { @body[name] = figure }
  @follow_body()
  if @next() is :try_on(symptom) and @untried_cures(symptom).is_empty() { @outcomes.pop() }
}

// Brings each alteration that follows a measurement, and isn't learned, into line with the body.
fn Fitting.follow_body(edit self) {
  claim @is_true_to_body() and @has_answers_of(old self) and @differs_only_by_body(old self)
  claim every name: Name {
    if not (old self).lags_behind_body(name) { @agrees_on(old self, name) }
  }

  (pattern, known) = (@pattern, @known())
  for name, alteration in pattern.design.alterations {
    invariant @has_answers_of(old self)
    invariant identical((@pattern, @body, @paper, @kept), old (@pattern, @body, @paper, @kept))
    invariant are_same_totals(@tried, old @tried)
    invariant every other: Name {
      if _rest.has(other) or not (old self).lags_behind_body(other) {
        @agrees_on(old self, other)
      } else {
        @body_calls_for(other, @amounts.get(other) else 0, @unmade.get(other) else 0)
      }
    }

    if alteration.follows is none or known.learned.has(name) { continue }
    @make_need(name, alteration, known.need(pattern.design, name, alteration, @size))
  }
}

// Makes a need as far as its limit allows. The garment doesn't have the change, so it's untried.
fn Fitting.make_need(edit self, name: Name, limits: Alteration, need: Int) {
  proved require identical(@pattern.design.alterations.get(name), some(limits))
  claim @is_altered_for(name, limits, need) and @has_answers_of(old self)
  claim every other: Name {
    if other != name or (old self).is_altered_for(name, limits, need) {
      @agrees_on(old self, other)
    }
  }

  split = split_at_limit(need, limits)
  if split.made != @amount(name) {
    // It stays on record even at 0, so that it keeps its place in the list if it's put back.
    if not @tried.has(name) { @tried[name] = 0 }
    @amounts[name] = split.made
  }

  if split.unmade == 0 { @unmade.swap_remove(name) } else { @unmade[name] = split.unmade }
}

// Whether each alteration that goes by the body has just what the present figures call for.
spec fn Fitting.is_true_to_body(self) -> Bool {
  every alteration: Name { not @lags_behind_body(alteration) }
}

// Whether an alteration goes by the body, but has yet to follow the present figures.
spec fn Fitting.lags_behind_body(self, name: Str) -> Bool {
  @goes_by_body(name)
    and not @body_calls_for(name, @amounts.get(name) else 0, @unmade.get(name) else 0)
}

// Whether the need that the present figures give an alteration splits into these two parts.
spec fn Fitting.body_calls_for(self, name: Str, made: Int, unmade: Int) -> Bool {
  limits = @pattern.design.alterations.get(name) else return false
  is_split(sizing.measured_need(@pattern.design, @body, limits, @size), limits, made, unmade)
}

// Whether an alteration's total and its unmade part are those that this need splits into.
spec fn Fitting.is_altered_for(self, name: Str, limits: Alteration, need: Int) -> Bool {
  is_split(need, limits, @amounts.get(name) else 0, @unmade.get(name) else 0)
}

// Whether it has learned just the same, and differs only in alterations that go by the body.
spec fn Fitting.differs_only_by_body(self, before: Fitting) -> Bool {
  every name: Name {
    @learned_need(name) == before.learned_need(name)
      and (before.goes_by_body(name) or @agrees_on(before, name))
  }
}

spec fn Fitting.has_answers_of(self, other: Fitting) -> Bool {
  identical(
    (@size, @try_on, @outcomes, @settled_earlier),
    (other.size, other.try_on, other.outcomes, other.settled_earlier),
  )
}

spec fn Fitting.agrees_on(self, other: Fitting, alteration: Str) -> Bool {
  @amounts.get(alteration) == other.amounts.get(alteration)
    and @tried.get(alteration) == other.tried.get(alteration)
    and @unmade.get(alteration) == other.unmade.get(alteration)
}
