{"sections": {
  "STUDIO-A": {"capacity": 2, "students": ["ana", "ed"],
    "meetings": [{"day": "mon", "start": "09:00", "end": "12:00"}]},
  "STUDIO-B": {"capacity": 2, "allows_extra_place": true, "students": ["bo", "flo"],
    "meetings": [{"day": "tue", "start": "09:00", "end": "12:00"}]},
  "STUDIO-C": {"capacity": 2, "students": ["cy", "dee"],
    "meetings": [{"day": "wed", "start": "09:00", "end": "12:00"}]},
  "LECTURE-1": {"capacity": 2, "students": ["dee"],
    "meetings": [{"day": "thu", "start": "09:00", "end": "10:00"}]},
  "LECTURE-2": {"capacity": 2, "students": ["ed"],
    "meetings": [{"day": "fri", "start": "09:00", "end": "10:00"}]},
  "WOOD-1": {"capacity": 1, "students": ["dee"],
    "meetings": [{"day": "thu", "start": "13:00", "end": "16:00"}]},
  "WOOD-2": {"capacity": 1, "students": ["ed"],
    "meetings": [{"day": "fri", "start": "13:00", "end": "16:00"}]},
  "WOOD-3": {"capacity": 1, "students": [],
    "meetings": [{"day": "tue", "start": "11:00", "end": "14:00"}]},
  "PRINT-1": {"capacity": 1, "students": ["flo"],
    "meetings": [{"day": "mon", "start": "13:00", "end": "16:00"}]}
}}
