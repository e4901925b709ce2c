{
  "name": "Kimana-Isinet road",
  "supervisor": "+254700000100",
  "stretches": [
    {"from_km": 0, "to_km": 0.5, "loads": 6},
    {"from_km": 0.5, "to_km": 1, "loads": 6},
    {"from_km": 1, "to_km": 1.5, "loads": 5, "has_diversion": true},
    {"from_km": 1.5, "to_km": 2, "loads": 6},
    {"from_km": 2, "to_km": 2.5, "loads": 6},
    {"from_km": 2.5, "to_km": 3, "loads": 7},
    {"from_km": 3, "to_km": 3.5, "loads": 6},
    {"from_km": 3.5, "to_km": 4, "loads": 6}
  ],
  "junctions": [{"name": "Kimana", "km": 0}, {"name": "Isinet", "km": 4}],
  "villages": [{"name": "Namelok", "km": 1.5}, {"name": "Oloile", "km": 3}],
  "pits": [{"name": "Hill pit", "km": 0, "loads": 30}, {"name": "River pit", "km": 4, "loads": 25}],
  "water_points": [{"name": "the spring", "km": 2}],
  "crews": [
    {"name": "G1", "machine": "grader", "phone": "+254700000101", "km": 0},
    {"name": "G2", "machine": "grader", "phone": "+254700000102", "km": 4},
    {"name": "T1", "machine": "tipper", "phone": "+254700000103", "km": 0},
    {"name": "T2", "machine": "tipper", "phone": "+254700000104", "km": 0},
    {"name": "T3", "machine": "tipper", "phone": "+254700000105", "km": 4},
    {"name": "W1", "machine": "bowser", "phone": "+254700000106", "km": 2},
    {"name": "R1", "machine": "roller", "phone": "+254700000107", "km": 0},
    {"name": "R2", "machine": "roller", "phone": "+254700000108", "km": 4}
  ]
}
