{
  "grid": {"first_thz": 193.1, "spacing_ghz": 100, "channels": 2},
  "spans": [
    {"name": "dock", "strength_ps": 1.82, "axis_degrees": 0},
    {"name": "river", "strength_ps": 2.37, "axis_degrees": 40},
    {"name": "mill", "strength_ps": 1.54, "axis_degrees": 105}
  ],
  "arcs": [
    {"name": "east", "spans": ["dock", "river", "mill"], "direction": "forward"},
    {"name": "local", "spans": ["dock"], "direction": "forward"}
  ],
  "requests": [
    {"name": "bank", "route": ["east"], "rate_gbps": 400, "budget_ps": 2.1},
    {"name": "studio", "route": ["local"], "rate_gbps": 100, "budget_ps": 5}
  ]
}
