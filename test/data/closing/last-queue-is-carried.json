{
  "name": "Bowl",
  "stations": [{ "name": "Bowl", "altitude": 1000 }, { "name": "Village", "altitude": 1400 }],
  "lifts": [
    { "name": "Back", "from": "Bowl", "to": "Village", "seats": 2,
      "chairs_per_hour": 60, "minutes": 3, "opens": "09:00", "closes": "09:08" }
  ],
  "runs": [{ "name": "Down", "from": "Village", "to": "Bowl", "level": "blue", "minutes": 4.5 }],
  "arrivals": [{ "station": "Village", "from": "09:00", "until": "09:00", "guests": 10 }],
  "guests": {
    "party_sizes": [{ "size": 2, "share": 1 }],
    "abilities": { "blue": 1, "red": 0, "black": 0 },
    "mixed_percent": 0,
    "singles_percent": 0,
    "stay_minutes": { "shortest": 120, "longest": 120 },
    "speed_spread_percent": 0,
    "whim_minutes": 0,
    "margin_minutes": 0
  },
  "signs": { "refresh_minutes": 1, "delay_minutes": 60 },
  "plans": [{ "name": "today" }]
}
