{
  "name": "Spring",
  "stations": [
    { "name": "Foot", "altitude": 1000 },
    { "name": "Mid", "altitude": 1400 },
    { "name": "Top", "altitude": 1800 }
  ],
  "lifts": [
    { "name": "Up", "from": "Foot", "to": "Top", "seats": 4,
      "chairs_per_hour": 60, "minutes": 4.5, "opens": "09:00", "closes": "10:00" },
    { "name": "Down", "from": "Mid", "to": "Foot", "seats": 4,
      "chairs_per_hour": 60, "minutes": 4.5, "opens": "09:00", "closes": "10:00" }
  ],
  "runs": [{ "name": "Easy", "from": "Top", "to": "Mid", "level": "blue", "minutes": 4 }],
  "arrivals": [{ "station": "Foot", "from": "08:58", "until": "08:58", "guests": 1 }],
  "guests": {
    "party_sizes": [{ "size": 1, "share": 1 }],
    "abilities": { "blue": 1 },
    "mixed_percent": 0,
    "singles_percent": 0,
    "stay_minutes": { "shortest": 20, "longest": 20 },
    "speed_spread_percent": 0,
    "whim_minutes": 0,
    "margin_minutes": 0
  },
  "signs": { "refresh_minutes": 1, "delay_minutes": 120 },
  "plans": [{ "name": "today" }]
}
