// One sewist's progress in fitting one pattern.
import server/store
import ./pattern { Pattern }
import ./sizing { Body }

// It has its own copy of the pattern, so nothing that the publisher does later can disturb it.
pub type Fitting {
  pub readonly pattern: Frozen<Pattern>,
  pub readonly body: Body,
  pub readonly size: Size,
}
  claim @size < @pattern.design.sizes.size

pub Fitting is store.Row
pub Fitting is Equal

pub fn Fitting.new(take pattern: Frozen<Pattern>, take body: Body) -> Fitting {
  sizing.check_body(pattern.design, body)
  size = sizing.starting_size(pattern.design, body)
  Fitting { pattern, body, size }
}

pub fn Fitting.size_name(self) -> Str { @pattern.design.sizes[@size] }
