// What a sewist is shown of where their fitting stands.
import json { Json }
import ./fitting { Fitting }

pub data Progress { id: Text, pattern: Text, size: Text, measurements: List<Comparison> }
pub Progress is Json

// A body measurement, beside the chart's for the fitting's size.
pub data Comparison { name: Text, body_mm: Int, chart_mm: Int }

pub fn Progress.new(id: Str, fitting: Fitting) -> Progress {
  design = fitting.pattern.design
  Progress {
    id,
    pattern: design.name,
    size: fitting.size_name(),
    measurements: design.measurements.map((name, row) => {
      Comparison { name, body_mm: fitting.body[name], chart_mm: row.body_mm[fitting.size] }
    }),
  }
}
