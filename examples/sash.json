{
  "name": "Sash",
  "sizes": ["one size"],
  "measurements": {"waist": {"body_mm": [700]}},
  "pieces": {"sash": {"width_mm": [100], "length_mm": [1500]}},
  "edges": {},
  "seams": [],
  "alterations": {},
  "symptoms": []
}
