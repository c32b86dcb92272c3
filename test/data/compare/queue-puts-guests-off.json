{
  "name": "Put off",
  "stations": [{ "name": "Foot", "altitude": 1000 }, { "name": "Top", "altitude": 1400 }],
  "lifts": [
    { "name": "East", "from": "Foot", "to": "Top", "seats": 6,
      "chairs_per_hour": 60, "minutes": 5, "opens": "09:00", "closes": "09:10" }
  ],
  "runs": [{ "name": "Home", "from": "Top", "to": "Foot", "level": "blue", "minutes": 10 }],
  "arrivals": [
    { "station": "Foot", "from": "08:58:30", "until": "08:58:30", "guests": 24 },
    { "station": "Foot", "from": "09:02:30", "until": "09:02:30", "guests": 6 }
  ],
  "guests": {
    "party_sizes": [{ "size": 2, "share": 1 }],
    "abilities": { "blue": 1 },
    "mixed_percent": 0,
    "singles_percent": 0,
    "stay_minutes": { "shortest": 5, "longest": 5 },
    "speed_spread_percent": 0,
    "whim_minutes": 0,
    "margin_minutes": 0
  },
  "signs": { "refresh_minutes": 1, "delay_minutes": 0 },
  "plans": [
    { "name": "share", "gate": { "look_ahead": 4 } },
    { "name": "apart" },
    { "name": "held", "gate": { "look_ahead": 4, "riders_per_chair": 4 } }
  ]
}
