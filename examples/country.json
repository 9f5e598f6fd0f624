{
  "product": "COUNTRY",
  "dough_kg": 450,
  "starter": {"code": 90, "name": "levain"},
  "ingredients": [
    {"code": 1, "name": "white flour", "flour": true, "percent": 95, "in_starter": 10},
    {"code": 2, "name": "rye flour", "flour": true, "percent": 5, "in_starter": 5},
    {"code": 10, "name": "water", "percent": 70, "in_starter": 12},
    {"code": 20, "name": "salt", "percent": 2},
    {"code": 30, "name": "ascorbic acid", "percent": 0.004}
  ]
}
