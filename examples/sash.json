{
  "name": "Sash",
  "sizes": ["S", "L"],
  "measurements": {"waist": {"body_mm": [700, 900]}},
  "pieces": {"sash": {"width_mm": [100, 100], "length_mm": [1500, 1700]}},
  "edges": {},
  "seams": [],
  "alterations": {
    "length": {
      "instructions": "Add the amount at one end.",
      "min_mm": -300, "max_mm": 300, "graded_mm": [0, 200],
      "length_percent": {"sash": 100}
    }
  },
  "symptoms": [
    {"name": "short", "zone": "waist", "question": "Is it hard to tie?", "remedy": "length", "usual_mm": 100}
  ]
}
