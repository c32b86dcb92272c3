{
  "name": "Late queue",
  "stations": [{ "name": "Base", "altitude": 1000 }, { "name": "Top", "altitude": 1400 }],
  "lifts": [
    { "name": "Front", "from": "Base", "to": "Top", "seats": 2,
      "chairs_per_hour": 60, "minutes": 10, "opens": "09:00", "closes": "09:06" }
  ],
  "runs": [{ "name": "Down", "from": "Top", "to": "Base", "level": "blue", "minutes": 10 }],
  "arrivals": [
    { "station": "Base", "from": "08:50", "until": "08:50", "guests": 20 },
    { "station": "Base", "from": "09:03", "until": "09:03", "guests": 2 },
    { "station": "Base", "from": "09:04", "until": "09:04", "guests": 2 }
  ],
  "guests": {
    "party_sizes": [{ "size": 2, "share": 1 }],
    "abilities": { "blue": 1, "red": 0, "black": 0 },
    "mixed_percent": 0,
    "singles_percent": 0,
    "stay_minutes": { "shortest": 120, "longest": 120 },
    "speed_spread_percent": 0,
    "whim_minutes": 0,
    "margin_minutes": 2
  },
  "signs": { "refresh_minutes": 1, "delay_minutes": 0 },
  "plans": [{ "name": "today" }]
}
