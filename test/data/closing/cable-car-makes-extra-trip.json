{
  "name": "Cable car",
  "stations": [{ "name": "Bowl", "altitude": 1000 }, { "name": "Village", "altitude": 1400 }],
  "lifts": [
    { "name": "Car", "from": "Bowl", "to": "Village", "seats": 40,
      "chairs_per_hour": 2, "minutes": 6, "opens": "09:00", "closes": "10:00" }
  ],
  "runs": [{ "name": "Down", "from": "Village", "to": "Bowl", "level": "blue", "minutes": 4 }],
  "arrivals": [
    { "station": "Village", "from": "09:40", "until": "09:40", "guests": 1 },
    { "station": "Village", "from": "09:56", "until": "09:56", "guests": 1 }
  ],
  "guests": {
    "party_sizes": [{ "size": 1, "share": 1 }],
    "abilities": { "blue": 1, "red": 0, "black": 0 },
    "mixed_percent": 0,
    "singles_percent": 0,
    "stay_minutes": { "shortest": 120, "longest": 120 },
    "speed_spread_percent": 0,
    "whim_minutes": 0,
    "margin_minutes": 0
  },
  "signs": { "refresh_minutes": 1, "delay_minutes": 60 },
  "plans": [{ "name": "today" }]
}
