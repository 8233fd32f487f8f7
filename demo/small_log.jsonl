{"id": "a1", "layer": "app", "client": "ann", "operation": "charge order 17", "start": "2027-01-07T09:00:00.000Z", "end": "2027-01-07T09:00:01.000Z", "outcome": "unknown"}
{"id": "a2", "layer": "app", "client": "ann", "operation": "charge order 17", "start": "2027-01-07T09:00:01.020Z", "end": "2027-01-07T09:00:02.000Z", "outcome": "success"}
