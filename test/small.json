{
  "grid": {"first_thz": 194, "spacing_ghz": 200, "channels": 3},
  "spans": [
    {"name": "s1", "strength_ps": 3, "axis_degrees": 0},
    {"name": "s2", "strength_ps": 2.5, "axis_degrees": 45}
  ],
  "arcs": [
    {"name": "east", "spans": ["s2", "s1"], "direction": "forward"},
    {"name": "west", "spans": ["s1"], "direction": "backward"}
  ],
  "requests": [
    {"name": "r1", "route": ["west", "east"], "rate_gbps": 100, "budget_ps": 7.25},
    {"name": "r2", "route": ["east"], "rate_gbps": 2.5, "budget_ps": 0}
  ]
}
