{
  "name": "Tunic",
  "sizes": ["10", "12", "14", "16"],
  "measurements": {
    "bust": {"body_mm": [830, 870, 920, 970], "weight": 3},
    "waist": {"body_mm": [640, 670, 710, 760]},
    "hip": {"body_mm": [880, 920, 970, 1020]}
  },
  "pieces": {
    "front": {"cut": 2, "width_mm": [270, 280, 292, 305], "length_mm": [620, 626, 632, 638]},
    "back": {"on_fold": true, "width_mm": [240, 250, 262, 275], "length_mm": [610, 616, 622, 628]},
    "sleeve": {"cut": 2, "width_mm": [340, 352, 366, 380], "length_mm": [240, 245, 250, 255]},
    "cuff": {"cut": 2, "width_mm": [300, 312, 326, 340], "length_mm": [60, 60, 60, 60]},
    "cuff facing": {"cut": 2, "width_mm": [298, 310, 324, 338], "length_mm": [60, 60, 60, 60]}
  },
  "edges": {
    "front shoulder": {"piece": "front", "runs": "across", "length_mm": [120, 123, 126, 129]},
    "front armhole": {"piece": "front", "runs": "down", "length_mm": [200, 206, 213, 220]},
    "front side": {"piece": "front", "runs": "down", "length_mm": [380, 382, 384, 386]},
    "back shoulder": {"piece": "back", "runs": "across", "length_mm": [126, 129, 132, 135]},
    "back armhole": {"piece": "back", "runs": "down", "length_mm": [210, 216, 223, 230]},
    "back side": {"piece": "back", "runs": "down", "length_mm": [380, 382, 384, 386]},
    "front cap": {"piece": "sleeve", "runs": "across", "length_mm": [212, 218, 226, 234]},
    "back cap": {"piece": "sleeve", "runs": "across", "length_mm": [225, 231, 239, 247]},
    "sleeve hem": {"piece": "sleeve", "runs": "across", "length_mm": [300, 312, 326, 340]},
    "cuff edge": {"piece": "cuff", "runs": "across", "length_mm": [270, 282, 296, 310]},
    "facing edge": {"piece": "cuff facing", "runs": "across", "length_mm": [268, 280, 294, 308]}
  },
  "seams": [
    {"edge": "back shoulder", "joins": "front shoulder", "ease_mm": [6, 6, 6, 6]},
    {"edge": "front side", "joins": "back side", "ease_mm": [0, 0, 0, 0]},
    {"edge": "front cap", "joins": "front armhole", "ease_mm": [12, 12, 13, 14]},
    {"edge": "back cap", "joins": "back armhole", "ease_mm": [15, 15, 16, 17]},
    {"edge": "facing edge", "joins": "cuff edge", "ease_mm": [-2, -2, -2, -2]},
    {"edge": "sleeve hem", "joins": "cuff edge", "ease_mm": [30, 30, 30, 30]}
  ],
  "alterations": {
    "shoulder width": {
      "instructions": "Move the shoulder point out by the amount, and redraw the armhole.",
      "min_mm": -15, "max_mm": 15, "graded_mm": [0, 3, 6, 9],
      "edge_percent": {"back shoulder": 100},
      "width_percent": {"front": 0, "back": 0}
    },
    "back width": {
      "instructions": "Slash the back beside the armhole, and spread it by the amount.",
      "min_mm": -15, "max_mm": 20, "graded_mm": [0, 5, 11, 17],
      "edge_percent": {"back armhole": 35},
      "width_percent": {"back": 100}
    },
    "bust fullness": {
      "instructions": "Slash the front through the bust point, and spread it by the amount.",
      "min_mm": -15, "max_mm": 30, "graded_mm": [0, 10, 22, 35],
      "edge_percent": {"front armhole": 15},
      "width_percent": {"front": 100}, "length_percent": {"front": 60},
      "follows": {"measurement": "bust", "percent": 25}
    },
    "sleeve width": {
      "instructions": "Slash the sleeve from the hem to the cap, and spread it by the amount.",
      "min_mm": -20, "max_mm": 40, "graded_mm": [0, 12, 26, 40],
      "edge_percent": {"sleeve hem": 100, "front cap": 25, "back cap": 25},
      "width_percent": {"sleeve": 100}
    },
    "body length": {
      "instructions": "Cut along the lengthen line, and spread it by the amount.",
      "min_mm": -80, "max_mm": 100, "graded_mm": [0, 2, 4, 6],
      "edge_percent": {"front side": 100},
      "length_percent": {"front": 100, "back": 100}
    },
    "hip width": {
      "instructions": "Move the side seam out at the hip by the amount.",
      "min_mm": -20, "max_mm": 40, "graded_mm": [0, 10, 23, 35],
      "edge_percent": {"front side": 10},
      "width_percent": {"front": 100, "back": 100},
      "follows": {"measurement": "hip", "percent": 25}
    }
  },
  "symptoms": [
    {
      "name": "wide shoulders", "zone": "shoulders",
      "question": "Does the shoulder seam end past the tip of your shoulder?",
      "remedy": "shoulder width", "usual_mm": -10
    },
    {
      "name": "narrow shoulders", "zone": "shoulders",
      "question": "Is the top of the sleeve pulled up onto your shoulder?",
      "remedy": "shoulder width", "usual_mm": 10
    },
    {
      "name": "tight back", "zone": "back",
      "question": "Do wrinkles pull across your shoulder blades?",
      "remedy": "back width", "usual_mm": 10,
      "also_cured_by": {"shoulder width": "adding"}
    },
    {
      "name": "tight bust", "zone": "bust",
      "question": "Do wrinkles point at your bust, or does the front gape?",
      "remedy": "bust fullness", "usual_mm": 15,
      "also_cured_by": {"back width": "adding"}
    },
    {
      "name": "tight sleeve", "zone": "arms",
      "question": "Does the sleeve bind around your upper arm?",
      "remedy": "sleeve width", "usual_mm": 20,
      "also_cured_by": {"shoulder width": "either", "back width": "adding"}
    },
    {
      "name": "tight hips", "zone": "hips",
      "question": "Does the hem ride up, or pull across your hips?",
      "remedy": "hip width", "usual_mm": 10
    },
    {
      "name": "short hem", "zone": "hem",
      "question": "Does the hem sit above your hip bone?",
      "remedy": "body length", "usual_mm": 25,
      "also_cured_by": {"bust fullness": "adding"}
    }
  ]
}
