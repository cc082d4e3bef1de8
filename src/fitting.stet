// One sewist's progress in fitting one pattern. At each try-on they answer the pattern's questions
// from the top, until the questions run out or an answer needs another try-on or another size.
//
// This file has the state, and the rules that every step keeps. The steps are in fitting/, where
// learning.stet says what "settled", "kept", "learned" and "leftover" mean.
part fitting/cutting, fitting/answering, fitting/undoing, fitting/trying_on, fitting/correcting
part fitting/learning, fitting/suggesting, fitting/saving, fitting/round_trips

import error
import server/store
import ./design { Alteration, Change, Design, Direction, Length, Name, Symptom }
import ./mistakes { mistake }
import ./pattern { Amounts, Pattern }
import ./sizing { BetterSize, Body, Known, Needs }

pub type Fitting {
  pub readonly pattern: Frozen<Pattern>,
  pub readonly body: Body,
  pub readonly size: Size,
  pub readonly try_on: Int = 1,
  pub readonly amounts: Amounts = Map(),  // Every alteration so far, with those on paper.
  tried: Amounts = Map(),  // Those that the garment had when it was cut or last tried on.
  pub readonly outcomes: List<Outcome> = [],  // For this try-on's answers, in the symptoms' order.
  settled_earlier: Set<Name> = Set(),  // What earlier try-ons in this size settled.
  pub readonly paper: Amounts = Map(),  // What was made before the garment was cut.
  unmade: Needs = Map(),  // What the limits kept from being made at the cut or a correction.
  kept: Set<Name> = Set(),  // What was learned in other sizes.
}
  claim @size < @pattern.design.sizes.size
  claim are_within_limits(@pattern.design, @amounts)
  claim are_within_limits(@pattern.design, @tried)
  claim are_within_limits(@pattern.design, @paper)
  claim every _, amount in @paper { amount != 0 }
  claim every _, amount in @unmade { amount != 0 }
  // An alteration is on record only if it has a tried amount, which may be 0, or is untried.
  claim every name, amount in @amounts { @tried.has(name) or amount != 0 }
  claim every name, _ in @tried { @amounts.has(name) }
  // Only the last answer can have stopped the questions.
  claim every at, outcome in @outcomes {
    if outcome is :waiting | :beyond_limit(_) { at == @outcomes.size - 1 }
  }
  claim every method { identical(@pattern, old @pattern) }
  claim every method except [correct] { identical(@body, old @body) }
  // Nothing comes to count as tried without a try-on or a new garment.
  claim every method {
    are_same_totals(@tried, old @tried) or @try_on > old @try_on or @size != old @size
  }
  // What the garment was cut with, and for, stays on record until there's a new garment.
  claim every method {
    identical((@paper, @kept), (old @paper, old @kept)) or @size != old @size
  }
  claim every method except [correct, undo, try_on_again, follow_body, make_need] {
    identical(@unmade, old @unmade) or @size != old @size
  }
  // A fitting starts out with this, and no step loses it.
  claim every pub method {
    if (old self).is_true_to_body() { @is_true_to_body() }
  }
  // No step teaches an alteration while its total isn't the one that the garment has.
  claim every pub method {
    every alteration: Name {
      if (old self).learned_need(alteration) is none and (old self).has_moved(alteration, :either) {
        @learned_need(alteration) is none
      }
    }
  }
  // An answer teaches when it's given, or never.
  claim every pub method except [answer] {
    every alteration: Name {
      if (old self).learned_need(alteration) is none { @learned_need(alteration) is none }
    }
  }
  // No step leaves the sewist waiting for a try-on, unless something untried could be the cure.
  claim every pub method {
    if succeeds { not @waits_in_vain(@outcomes) }
  }

pub Fitting is Equal

spec fn are_within_limits(design: Design, amounts: Amounts) -> Bool {
  every name, amount in amounts { is_within_limits(design, name, amount) }
}

spec fn is_within_limits(design: Design, name: Str, amount: Int) -> Bool {
  design.alterations.get(name) is some(limits) and limits.min_mm <= amount <= limits.max_mm
}

spec fn are_same_totals(amounts: Amounts, others: Amounts) -> Bool {
  every name: Name { (amounts.get(name) else 0) == (others.get(name) else 0) }
}

spec fn agree_except(amounts: Amounts, others: Amounts, alteration: Str) -> Bool {
  every name: Name { name == alteration or amounts.get(name) == others.get(name) }
}

// What came of an answer. `beyond_limit` has the total that the remedy would have needed.
pub type Outcome =
  | absent
  | tolerated
  | treated
  | waiting
  | beyond_limit(needed_mm: Int)
  // The remedy had a change that the garment didn't, so these two say nothing of its total. If that
  // change was a treatment, it has settled the remedy already.
  | absent_untried
  | tolerated_untried

pub type Next =
  | question(Symptom)
  | try_on(Symptom)
  | change_size(symptom: Symptom, needed_mm: Int)
  | done

pub fn Fitting.size_name(self) -> Str { @pattern.design.sizes[@size] }

pub fn Fitting.next(self) -> Next {
  claim match result {
    :question(symptom) => not @is_halted() and identical(@unanswered(), some(symptom))
    :try_on(symptom) => @outcomes.last() == :waiting and identical(@last_answered(), some(symptom))
    :change_size(symptom, needed_mm) =>
      @outcomes.last() == :beyond_limit(needed_mm) and identical(@last_answered(), some(symptom))
    :done => not @is_halted() and @unanswered() is none
  }

  (symptoms, answered) = (@pattern.design.symptoms[..], @outcomes.size)
  match @outcomes.last() {
    some(:waiting) => :try_on(symptoms[answered - 1])
    some(:beyond_limit(needed_mm)) => :change_size(symptoms[answered - 1], needed_mm)
    some(:absent | :tolerated | :treated | :absent_untried | :tolerated_untried) | none => {
      if symptoms.get(answered) is some(symptom) { :question(symptom) } else { :done }
    }
  }
}

pub spec fn Fitting.is_halted(self) -> Bool {
  @outcomes.last() is some(:waiting) | some(:beyond_limit(_))
}

// The first symptom that has no answer at this try-on.
pub spec fn Fitting.unanswered(self) -> Symptom? { @pattern.design.symptoms.get(@outcomes.size) }

pub spec fn Fitting.last_answered(self) -> Symptom? {
  @pattern.design.symptoms.get(@outcomes.size - 1)
}

pub fn Fitting.amount(self, alteration: Str) -> Change { @amounts.get(alteration) else 0 }
