// What a fitting knows of each alteration.
//
// An alteration is *learned* when a trial garment has shown what it needs, so that the measurements
// no longer count for it. There are three ways for that to be so:
// - It's *settled* by an answer in this size. A symptom that it remedies was absent, tolerated or
//   treated, while it had no untried change. `settled_earlier` has those from earlier try-ons, and
//   this try-on's are worked out from `outcomes`, so that an undo unsettles them.
// - It's *kept*, since it was learned when the size changed. No answer in this size need settle it.
// - It's *past its limit* by the last answer. That lasts only until an undo or a try-on.
//
// One that isn't learned *goes by the body* if it follows a measurement, and otherwise needs 0.
//
// When a garment is cut, or a correction is followed, a need is split at the limit. One part is
// made, in `amounts`, and the rest is `unmade`. That's a *leftover* until the alteration is
// settled, so a kept one can have a leftover too. It stays in `unmade` after that, since an undo
// has to bring the leftover back.
part of fitting

// What the sewist has learned that an alteration needs in this size, or none if it isn't learned.
pub spec fn Fitting.learned_need(self, alteration: Str) -> Int? {
  if @outcomes.last() is some(:beyond_limit(needed_mm)) and @last_answered()?.remedy == alteration {
    return needed_mm
  }

  if not (@is_settled(alteration) or @kept.has(alteration)) { return none }
  (@amounts.get(alteration) else 0) + @leftover(alteration)
}

fn Fitting.learned(self) -> Needs {
  claim every alteration: Name { result.get(alteration) == @learned_need(alteration) }

  var needs: Needs = Map()
  (names, leftovers) = (@settled().union(@kept), @leftovers())

  // A part that fits as printed counts too, since it would have to be altered in another size.
  for name in names {
    invariant every other: Name {
      needs.has(other) == (names.has(other) and not _rest.has(other))
        and if needs.get(other) is some(need) {
          need == (@amounts.get(other) else 0) + (leftovers.get(other) else 0)
        }
    }

    needs[name] = @amount(name) + (leftovers.get(name) else 0)
  }

  if @next() is :change_size(symptom, needed_mm) { needs[symptom.remedy] = needed_mm }
  needs
}

fn Fitting.known(self) -> Known { Known { body: @body, size: @size, learned: @learned() } }

spec fn Fitting.is_past_limit(self, alteration: Str) -> Bool {
  @outcomes.last() is some(:beyond_limit(_)) and @last_answered()?.remedy == alteration
}

// Whether an alteration follows a measurement, and isn't learned.
spec fn Fitting.goes_by_body(self, alteration: Str) -> Bool {
  @pattern.design.alterations.get(alteration)?.follows is not none
    and @learned_need(alteration) is none
}

spec fn Fitting.has_learned_nothing(self) -> Bool {
  every alteration: Name { @learned_need(alteration) is none }
}

// The remedies of the symptoms that were absent, tolerated or treated at any try-on in this size,
// while the remedy had no untried change.
fn Fitting.settled(self) -> Set<Name> {
  claim every alteration: Name { result.has(alteration) == @is_settled(alteration) }

  var remedies = @settled_earlier
  for at, outcome in @outcomes {
    if outcome is :absent | :tolerated | :treated {
      remedies.add(@pattern.design.symptoms[at].remedy)
    }
  }

  remedies
}

// Whether the fitting has it on record that a symptom with this remedy was dealt with in that way.
spec fn Fitting.is_settled(self, alteration: Str) -> Bool {
  @is_settled_by(@outcomes.size, alteration)
}

// The same, as it stood after this many of the present try-on's answers.
spec fn Fitting.is_settled_by(self, answered: Int, alteration: Str) -> Bool {
  @settled_earlier.has(alteration) or any at, outcome in @outcomes {
    at < answered
      and outcome is :absent | :tolerated | :treated
      and @pattern.design.symptoms.get(at)?.remedy == alteration
  }
}

// What the limits left unmade, of the alterations that no answer has settled since.
pub fn Fitting.leftovers(self) -> Needs {
  claim @are_leftovers(result)

  settled = @settled()
  @unmade.filter((name, _) => not settled.has(name))
}

pub spec fn Fitting.are_leftovers(self, listed: Needs) -> Bool {
  every alteration: Name {
    listed.has(alteration) == (@leftover(alteration) != 0)
      and (listed.get(alteration) else 0) == @leftover(alteration)
  }
}

spec fn Fitting.leftover(self, alteration: Str) -> Int {
  if @is_settled(alteration) { 0 } else { @unmade.get(alteration) else 0 }
}
