{
  "name": "Two lifts",
  "stations": [
    { "name": "Bowl", "altitude": 1000 },
    { "name": "Mid", "altitude": 1400 },
    { "name": "Village", "altitude": 1800 }
  ],
  "lifts": [
    { "name": "Lower", "from": "Bowl", "to": "Mid", "seats": 1,
      "chairs_per_hour": 30, "minutes": 2.5, "opens": "09:05", "closes": "09:06" },
    { "name": "Upper", "from": "Mid", "to": "Village", "seats": 1,
      "chairs_per_hour": 6, "minutes": 3, "opens": "09:00", "closes": "09:09" }
  ],
  "runs": [{ "name": "Down", "from": "Village", "to": "Bowl", "level": "blue", "minutes": 3.5 }],
  "arrivals": [
    { "station": "Village", "from": "09:00", "until": "09:00", "guests": 1 },
    { "station": "Village", "from": "09:01", "until": "09:01", "guests": 1 }
  ],
  "guests": {
    "party_sizes": [{ "size": 1, "share": 1 }],
    "abilities": { "blue": 1, "red": 0, "black": 0 },
    "mixed_percent": 0,
    "singles_percent": 0,
    "stay_minutes": { "shortest": 120, "longest": 120 },
    "speed_spread_percent": 0,
    "whim_minutes": 0,
    "margin_minutes": 0
  },
  "signs": { "refresh_minutes": 1, "delay_minutes": 60 },
  "plans": [{ "name": "today" }]
}
