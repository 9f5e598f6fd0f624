{
  "bowl_kg": 160,
  "bowl_min_kg": 15,
  "hand_step_g": 0.1,
  "hand_max_kg": 7,
  "scales": [
    {"number": 1, "name": "silo", "step_g": 100, "min_kg": 10, "max_kg": 80, "only": [1, 2]},
    {"number": 4, "name": "water meter", "step_g": 50, "min_kg": 2, "max_kg": 30, "only": [10]},
    {"number": 2, "name": "mid", "step_g": 20, "min_kg": 1, "max_kg": 60, "never": [40]},
    {"number": 3, "name": "micro", "step_g": 1, "min_kg": 0.05, "max_kg": 3, "never": [40]}
  ]
}
