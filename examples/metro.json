{
  "grid": {"first_thz": 193.1, "spacing_ghz": 100, "channels": 4},
  "spans": [
    {"name": "dock", "strength_ps": 1.82, "axis_degrees": 0},
    {"name": "river", "strength_ps": 2.37, "axis_degrees": 40},
    {"name": "mill", "strength_ps": 1.54, "axis_degrees": 105},
    {"name": "hill", "strength_ps": 0.91, "axis_degrees": 20}
  ],
  "arcs": [
    {"name": "east", "spans": ["dock", "river", "mill"], "direction": "forward"},
    {"name": "west", "spans": ["dock", "river", "mill"], "direction": "backward"},
    {"name": "spur", "spans": ["hill"], "direction": "forward"}
  ],
  "requests": [
    {"name": "campus", "route": ["east", "spur"], "rate_gbps": 10, "budget_ps": 10},
    {"name": "bank", "route": ["east"], "rate_gbps": 400, "budget_ps": 2.1},
    {"name": "bank-return", "route": ["west"], "rate_gbps": 400, "budget_ps": 2.1},
    {"name": "studio", "route": ["east"], "rate_gbps": 100, "budget_ps": 2.1},
    {"name": "lab", "route": ["west"], "rate_gbps": 800, "budget_ps": 1}
  ]
}
