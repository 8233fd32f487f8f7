[{"layer": "app", "max_attempts": 3, "first_wait_ms": 100, "jitter": "equal"}]
