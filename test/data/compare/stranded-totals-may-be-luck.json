{
  "name": "Last link",
  "stations": [
    { "name": "Bowl", "altitude": 1000 },
    { "name": "Mid", "altitude": 1400 },
    { "name": "Village", "altitude": 1800 }
  ],
  "lifts": [
    { "name": "Lower", "from": "Bowl", "to": "Mid", "seats": 4,
      "chairs_per_hour": 60, "minutes": 2.5, "opens": "09:00", "closes": "09:10" },
    { "name": "Upper", "from": "Mid", "to": "Village", "seats": 4,
      "chairs_per_hour": 120, "minutes": 3, "opens": "09:00", "closes": "09:15" }
  ],
  "runs": [{ "name": "Down", "from": "Village", "to": "Bowl", "level": "blue", "minutes": 4.5 }],
  "arrivals": [{ "station": "Village", "from": "09:00", "until": "09:00", "guests": 40 }],
  "guests": {
    "party_sizes": [
      { "size": 1, "share": 1 },
      { "size": 2, "share": 1 },
      { "size": 3, "share": 1 }
    ],
    "abilities": { "blue": 1, "red": 0, "black": 0 },
    "mixed_percent": 0,
    "singles_percent": 0,
    "stay_minutes": { "shortest": 120, "longest": 120 },
    "speed_spread_percent": 0,
    "whim_minutes": 0,
    "margin_minutes": 0
  },
  "signs": { "refresh_minutes": 1, "delay_minutes": 60 },
  "plans": [
    { "name": "join-up", "gate": { "look_ahead": 1 } },
    { "name": "own-chairs" },
    { "name": "attendant", "gate": { "look_ahead": 4 } },
    { "name": "same", "gate": { "look_ahead": 1 } }
  ]
}
