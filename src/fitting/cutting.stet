// Cutting a trial garment, at the start of a fitting or in another size.
part of fitting

pub fn Fitting.new(take pattern: Frozen<Pattern>, take body: Body) -> Fitting {
  claim if succeeds {
    identical(result.pattern, pattern) and identical(result.body, body)
  }

  claim if succeeds { sizing.is_best_start(pattern.design, body, result.size) }
  claim if succeeds { result.is_freshly_cut() and result.has_learned_nothing() }
  claim if succeeds { result.is_true_to_body() }
  claim if succeeds {
    result.is_cut_for((_, each) => sizing.measured_need(pattern.design, body, each, result.size))
  }

  sizing.check_body(pattern.design, body)
  size = sizing.starting_size(pattern.design, body)
  cut_garment(pattern, size, Known { body })
}

// Starts over with a trial garment that's cut in another size. With `keep`, it's cut for what has
// been learned, and otherwise by the measurements alone.
pub fn Fitting.change_size(edit self, name: Str, keep: Bool) {
  claim if succeeds { @size_name() == name and @is_freshly_cut() }
  claim if succeeds and not keep {
    @has_learned_nothing()
      and @is_cut_for((_, each) => sizing.measured_need(@pattern.design, @body, each, @size))
  }

  claim if succeeds and keep {
    @is_cut_for((alteration, each) => (old self).need_in(@size, alteration, each))
  }

  // Nothing that was learned is lost, and nothing else comes to count as learned.
  claim if succeeds and keep {
    every alteration, each in @pattern.design.alterations {
      if (old self).learned_need(alteration) is some(before) {
        @learned_need(alteration) is some(after)
          and after + (each.graded_mm.get(@size) else 0)
            == before + (each.graded_mm.get(old @size) else 0)
      } else {
        @learned_need(alteration) is none
      }
    }
  }

  // The leftovers come to just what a suggestion of this size would have said.
  claim if succeeds and keep {
    @pattern.design.alterations.entry_list().sum(each => @leftover(each.key).abs())
      == (old self).beyond_limits_in(@size)
  }

  claim if fails { identical(self, old self) }

  size = @pattern.design.sizes.find_where(each => each == name)
    else fail mistake("size", "must be one of the pattern's")
  if size == @size {
    fail error.conflict("the fitting is already in that size", code: "same_size")
  }

  known = if keep { @known() } else { Known { body: @body } }
  self = cut_garment(@pattern, size, known)
}

// Makes each need on the paper, as far as its limit allows, and starts on a trial garment.
fn cut_garment(take pattern: Frozen<Pattern>, size: Size, known: Known) -> Fitting {
  proved require size < pattern.design.sizes.size
  claim identical(result.pattern, pattern) and identical(result.body, known.body)
  claim result.size == size and result.is_freshly_cut() and result.is_true_to_body()
  claim every alteration: Name { result.kept.has(alteration) == known.learned.has(alteration) }
  claim result.is_cut_for((name, each) => known.need_in(pattern.design, name, each, size))

  var paper: Amounts = Map(), unmade: Needs = Map()
  for name, alteration in pattern.design.alterations {
    invariant every other, each in pattern.design.alterations {
      if _rest.has(other) {
        not paper.has(other) and not unmade.has(other)
      } else {
        is_split(
          known.need_in(pattern.design, other, each, size),
          each,
          paper.get(other) else 0,
          unmade.get(other) else 0,
        )
      }
    }

    split = split_at_limit(known.need(pattern.design, name, alteration, size), alteration)
    if split.made != 0 { paper[name] = split.made }
    if split.unmade != 0 { unmade[name] = split.unmade }
  }

  Fitting {
    pattern,
    body: known.body,
    size,
    amounts: paper,
    tried: paper,
    settled_earlier: Set(),
    paper,
    unmade,
    kept: Set.of(known.learned.keys()),
  }
}

// Whether the garment has just its paper alterations, all tried, and the questions are yet to
// start.
spec fn Fitting.is_freshly_cut(self) -> Bool {
  identical(@amounts, @paper)
    and identical(@tried, @paper)
    and @has_nothing_untried()
    and @try_on == 1
    and @outcomes.is_empty()
    and every alteration: Name { not @is_settled(alteration) }
}

// Whether each need is split into what's on paper and a leftover.
spec fn Fitting.is_cut_for(self, need: fn(Name, Alteration) -> Int) -> Bool {
  (every name, _ in @unmade { @pattern.design.alterations.has(name) })
    and every name, alteration in @pattern.design.alterations {
      is_split(need(name, alteration), alteration, @paper.get(name) else 0, @leftover(name))
    }
}

// A need, as the part that its limit allows and the rest.
data Split { made: Change, unmade: Int }

fn split_at_limit(need: Int, limits: Alteration) -> Split {
  claim is_split(need, limits, result.made, result.unmade)

  made = need.clamp(limits.min_mm, limits.max_mm)
  Split { made, unmade: need - made }
}

// Whether the two parts make up the need, and some is unmade only at the limit on its side.
spec fn is_split(need: Int, limits: Alteration, made: Int, unmade: Int) -> Bool {
  made + unmade == need
    and (if unmade > 0 { made == limits.max_mm })
    and (if unmade < 0 { made == limits.min_mm })
}
