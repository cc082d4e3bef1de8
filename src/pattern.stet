// A design that has been checked, and so can be published and fitted.
import server/store
import ./design { Design }

pub type Pattern { pub readonly design: Design }
pub Pattern is store.Row
pub Pattern is Equal

// Fails with a 400 that says where the design is wrong.
pub fn Pattern.new(take design: Design) -> Pattern {
  design.check()
  Pattern { design }
}
