[
  {"layer": "app", "max_attempts": 3, "first_wait_ms": 100},
  {"layer": "api", "max_attempts": 3, "first_wait_ms": 50, "jitter": "full", "deadline_ms": 2000},
  {"layer": "bank", "max_attempts": 3, "first_wait_ms": 20, "growth": 1.5, "jitter": {"spread": 20}}
]
