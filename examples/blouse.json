{
  "name": "Short-sleeved blouse",
  "sizes": ["10", "12", "14", "16"],
  "measurements": {
    "bust": {"body_mm": [830, 870, 920, 970], "weight": 3},
    "waist": {"body_mm": [640, 670, 710, 760]},
    "hip": {"body_mm": [880, 920, 970, 1020]}
  }
}
