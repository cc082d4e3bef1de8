// A pattern as its publisher enters it. Every length is in whole millimeters.
import error
import json { Json }

pub type Name = Text where 1 <= it.size <= 100
pub type Length = Int where 1 <= it <= 10_000
pub type Weight = Int where 0 <= it <= 100

pub type Sizes = List<Name> where 1 <= it.size <= 40
pub type Measurements = Map<Name, Measurement> where it.size <= 40

// A list of millimeters in any of its parts has a value for each of `sizes`, in the same order.
pub data Design { name: Name, sizes: Sizes, measurements: Measurements }
pub Design is Json

// A row of the size chart. Its weight is how much it counts in picking a starting size.
pub data Measurement { body_mm: List<Length>, weight: Weight = 1 }

// The 400 for a mistake at this path in a request's body.
pub fn mistake(path: Str, take reason: error.Sentence) -> error.Error {
  error.with_field(error.bad_request(reason), path)
}

// Fails with the first place where the design's parts don't agree with each other.
pub fn Design.check(self) {
  if Set.of(@sizes).size != @sizes.size { fail mistake("sizes", "must not repeat a name") }
  @check_size_chart()
}

fn Design.check_size_chart(self) {
  for name, measurement in @measurements {
    @check_one_per_size("measurements.{name}.body_mm", measurement.body_mm.size)
  }

  if @measurements.all((_, measurement) => measurement.weight == 0) {
    fail mistake("measurements", "must have one with a weight, to pick a size by")
  }
}

fn Design.check_one_per_size(self, path: Str, count: Int) {
  if count != @sizes.size { fail mistake(path, "must have one value for each size") }
}
