// What a sewist is shown of where their fitting stands.
import json { Json }
import ./design { Name, Symptom, Zone }
import ./fitting { Fitting, Outcome }
import ./pattern { Amounts }
import ./sizing

pub data Progress {
  id: Text,
  pattern: Text,
  size: Text,
  try_on: Int,
  next: Step,
  answers: List<Answered>,
  untried_mm: Map<Name, Int>,
  paper_mm: Amounts,
  beyond_limits_mm: Map<Name, Int>,
  // Left out unless there's a leftover, and another size would leave less.
  suggestion: Suggestion?,
  unmatched_mm: Map<Name, Int>,
  measurements: List<Comparison>,
}

pub Progress is Json

pub type Step = question(Question) | try_on(TryOn) | change_size(ChangeSize) | done
pub Step is Json { tag = :member("step") }

pub data Question { symptom: Text, zone: Zone, question: Text }
pub data TryOn { symptom: Text, could_be_cured_by: List<Name> }

// The suggestion is left out if no other size would help.
pub data ChangeSize {
  symptom: Text,
  alteration: Text,
  needed_mm: Int,
  limit_mm: Int,
  suggestion: Suggestion?,
}

pub data Suggestion { size: Text, still_beyond_limits_mm: Int, unmatched_mm: Map<Name, Int> }

pub data Answered { symptom: Text, outcome: Text }

// A body measurement, beside the chart's for the fitting's size.
pub data Comparison { name: Text, body_mm: Int, chart_mm: Int }

pub fn Progress.new(id: Str, fitting: Fitting) -> Progress {
  claim result.next.is_right(fitting)
  claim result.size == fitting.pattern.design.sizes[fitting.size]
  claim every alteration: Name {
    result.untried_mm.has(alteration) == (fitting.untried_mm(alteration) != 0)
      and (result.untried_mm.get(alteration) else 0) == fitting.untried_mm(alteration)
  }

  claim identical(result.paper_mm, fitting.paper) and fitting.are_leftovers(result.beyond_limits_mm)
  claim if result.beyond_limits_mm.is_empty() {
    result.suggestion is none
  } else {
    suggests_best_size(result.suggestion, fitting)
  }

  claim lists_unmatched(result.unmatched_mm, fitting, fitting.size)

  design = fitting.pattern.design
  leftovers = fitting.leftovers()
  Progress {
    id,
    pattern: design.name,
    size: fitting.size_name(),
    try_on: fitting.try_on,
    next: next_step(fitting),
    answers: List.filled_by(fitting.outcomes.size, at => {
      Answered { symptom: design.symptoms[at].name, outcome: outcome_name(fitting.outcomes[at]) }
    }),
    untried_mm: Map.of_pairs(fitting.amounts.map((name, _) => (name, fitting.untried_mm(name))))
      .filter((_, change) => change != 0),
    paper_mm: fitting.paper,
    beyond_limits_mm: leftovers,
    suggestion: if leftovers.is_empty() { none } else { suggestion(fitting) },
    unmatched_mm: unmatched(fitting, fitting.size),
    measurements: design.measurements.map((name, row) => {
      Comparison { name, body_mm: fitting.body[name], chart_mm: row.body_mm[fitting.size] }
    }),
  }
}

// Where the body differs from this size in a way that no alteration allows for.
fn unmatched(fitting: Fitting, size: Int) -> Map<Name, Int> {
  claim lists_unmatched(result, fitting, size)

  design = fitting.pattern.design
  var differences = Map<Name, Int>()
  for name, _ in design.measurements {
    difference = sizing.difference(design, fitting.body, name, size)
    if difference != 0 and not design.is_followed(name) { differences[name] = difference }
  }

  differences
}

spec fn lists_unmatched(listed: Map<Name, Int>, fitting: Fitting, size: Int) -> Bool {
  design = fitting.pattern.design
  every name: Name {
    difference = sizing.difference_from_chart(design, fitting.body, name, size)
    if difference == 0 or any _, each in design.alterations { each.follows?.measurement == name } {
      not listed.has(name)
    } else {
      listed.get(name) is some(shown) and shown == difference
    }
  }
}

table outcome_name(outcome: Outcome) -> Str {
  :absent or :absent_untried       => "absent"
  :tolerated or :tolerated_untried => "tolerated"
  :treated                         => "treated"
  :waiting                         => "waiting"
  :beyond_limit(_)                 => "beyond_limit"
}

spec fn Step.is_right(self, fitting: Fitting) -> Bool {
  match self {
    :question(asked) => not fitting.is_halted()
      and fitting.unanswered() is some(symptom)
      and asked.symptom == symptom.name
      and asked.zone == symptom.zone
      and asked.question == symptom.question
    :try_on(call) => fitting.outcomes.last() == :waiting
      and fitting.last_answered() is some(symptom)
      and call.symptom == symptom.name
      and every name: Name {
        call.could_be_cured_by.has(name) == fitting.is_untried_cure(name, symptom)
      }
    :change_size(prompt) => fitting.outcomes.last() == :beyond_limit(prompt.needed_mm)
      and fitting.last_answered() is some(symptom)
      and prompt.names_limit(fitting, symptom)
      and suggests_best_size(prompt.suggestion, fitting)
    :done => not fitting.is_halted() and fitting.unanswered() is none
  }
}

spec fn ChangeSize.names_limit(self, fitting: Fitting, symptom: Symptom) -> Bool {
  @symptom == symptom.name
    and @alteration == symptom.remedy
    and fitting.pattern.design.alterations.get(@alteration) is some(limits)
    and (if @needed_mm > limits.max_mm { @limit_mm == limits.max_mm })
    and (if @needed_mm < limits.min_mm { @limit_mm == limits.min_mm })
}

fn suggestion(fitting: Fitting) -> Suggestion? {
  claim suggests_best_size(result, fitting)

  better = try fitting.better_size()
  Suggestion {
    size: fitting.pattern.design.sizes[better.size],
    still_beyond_limits_mm: better.excess_mm,
    unmatched_mm: unmatched(fitting, better.size),
  }
}

spec fn suggests_best_size(offer: Suggestion?, fitting: Fitting) -> Bool {
  suggested = offer else return fitting.is_best_size(fitting.size)
  any size, name in fitting.pattern.design.sizes {
    name == suggested.size
      and size != fitting.size
      and fitting.is_best_size(size)
      and suggested.still_beyond_limits_mm == fitting.beyond_limits_in(size)
      and lists_unmatched(suggested.unmatched_mm, fitting, size)
  }
}

fn next_step(fitting: Fitting) -> Step {
  claim result.is_right(fitting)

  match fitting.next() {
    :question(symptom) =>
      :question(Question { symptom: symptom.name, zone: symptom.zone, question: symptom.question })
    :try_on(symptom) =>
      :try_on(TryOn { symptom: symptom.name, could_be_cured_by: fitting.untried_cures(symptom) })
    :change_size(symptom, needed_mm) => {
      remedy = fitting.pattern.design.alterations[symptom.remedy]
      :change_size(ChangeSize {
        symptom: symptom.name,
        alteration: symptom.remedy,
        needed_mm,
        limit_mm: if needed_mm > 0 { remedy.max_mm } else { remedy.min_mm },
        suggestion: suggestion(fitting),
      })
    }
    :done => :done
  }
}
