// Suggesting another size.
part of fitting

// The size to start over in, if one would leave less beyond the limits than this one does.
pub fn Fitting.better_size(self) -> BetterSize? {
  claim @is_best_size(result?.size else @size)
  claim if result is some(better) {
    better.size != @size and better.excess_mm == @beyond_limits_in(better.size)
  }

  known = @known()
  prove every size in 0..@pattern.design.sizes.size {
    sizing.total_beyond(@pattern.design, known, size) == @beyond_limits_in(size)
  }

  sizing.better_size(@pattern.design, known)
}

pub spec fn Fitting.is_best_size(self, best: Int) -> Bool {
  sizing.is_best(best, @size, @pattern.design.sizes.size, size => @beyond_limits_in(size))
}

// How far beyond the limits a size would leave the sewist.
pub spec fn Fitting.beyond_limits_in(self, size: Int) -> Int {
  @pattern.design.alterations.entry_list().sum(each => {
    sizing.beyond_limits(each.value, @need_in(size, each.key, each.value))
  })
}

// What an alteration needs in any size: what's learned, or else what the measurements call for.
pub spec fn Fitting.need_in(self, size: Int, name: Str, alteration: Alteration) -> Int {
  need =
    @learned_need(name) else return sizing.measured_need(@pattern.design, @body, alteration, size)
  sizing.shifted(need, alteration, @size, size)
}
