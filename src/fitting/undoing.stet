// Taking back an answer.
part of fitting

// Takes back this try-on's last answer. It's named, so that a repeated request doesn't undo two.
pub fn Fitting.undo(edit self, name: Str) {
  spec answered = (old self).last_answered()

  claim succeeds == (answered?.name == name)
  claim if fails { identical(self, old self) }
  claim if succeeds { @outcomes == (old @outcomes)[..(old @outcomes).size - 1] }
  claim are_same_totals(@tried, old @tried)

  // The answer's alteration goes back to what was tried, and every other stays as it is, unless
  // that isn't what the body now calls for.
  claim if succeeds {
    @is_true_to_body() and every alteration: Name {
      back = (old self).total_taken_back(alteration)
      if not @goes_by_body(alteration)
          or @body_calls_for(alteration, back else 0, (old @unmade).get(alteration) else 0) {
        @amounts.get(alteration) == back
          and @tried.get(alteration) == (old @tried).get(alteration)
          and @unmade.get(alteration) == (old @unmade).get(alteration)
      }
    }
  }

  // That can only be so of the answer's own.
  claim if (old self).is_true_to_body() and answered is some(symptom) {
    agree_except(@amounts, old @amounts, symptom.remedy)
  }

  // What's settled goes back to what it was before that answer.
  claim if succeeds {
    every alteration: Name {
      @is_settled(alteration) == (old self).is_settled_by((old @outcomes).size - 1, alteration)
    }
  }

  last: read Symptom? = @pattern.design.symptoms.get(@outcomes.size - 1)
  if last is some(symptom) and symptom.name == name {
    // A remedy is made at most once in a try-on, so its untried part all came from this answer.
    if @outcomes.pop() == :treated {
      match @tried.get(symptom.remedy) {
        some(amount) => @amounts[symptom.remedy] = amount
        none => @amounts.retain((alteration, _) => alteration != symptom.remedy)
      }
    }

    @follow_body()  // The remedy may have been learned when its measurement was corrected.
  } else {
    fail error.conflict("only this try-on's last answer can be undone", code: "not_last_answer")
  }
}

spec fn Fitting.total_taken_back(self, alteration: Str) -> Change? {
  was_treated = @outcomes.last() == :treated and @last_answered()?.remedy == alteration
  if was_treated { @tried.get(alteration) } else { @amounts.get(alteration) }
}
