{
  "name": "Four seats",
  "stations": [{ "name": "Base", "altitude": 1000 }, { "name": "Top", "altitude": 1400 }],
  "lifts": [
    { "name": "Front", "from": "Base", "to": "Top", "seats": 4,
      "chairs_per_hour": 60, "minutes": 5, "opens": "09:00", "closes": "09:01" }
  ],
  "runs": [{ "name": "Down", "from": "Top", "to": "Base", "level": "blue", "minutes": 5 }],
  "arrivals": [
    { "station": "Base", "from": "08:50", "until": "08:50", "guests": 4 },
    { "station": "Base", "from": "08:52", "until": "08:52", "guests": 2 },
    { "station": "Base", "from": "08:55", "until": "08:55", "guests": 1 }
  ],
  "guests": {
    "party_sizes": [{ "size": 4, "share": 1 }],
    "abilities": { "blue": 1, "red": 0, "black": 0 },
    "mixed_percent": 0,
    "singles_percent": 0,
    "stay_minutes": { "shortest": 120, "longest": 120 },
    "speed_spread_percent": 0,
    "whim_minutes": 0,
    "margin_minutes": 0
  },
  "signs": { "refresh_minutes": 1, "delay_minutes": 60 },
  "plans": [{ "name": "turns", "gate": { "singles_lane": true, "singles_first_every": 1 } }]
}
