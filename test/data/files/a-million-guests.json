{
  "name": "Hill",
  "stations": [{ "name": "Base", "altitude": 1000 }, { "name": "Top", "altitude": 1500 }],
  "lifts": [
    { "name": "East", "from": "Base", "to": "Top", "seats": 6,
      "chairs_per_hour": 60, "minutes": 5, "opens": "09:00", "closes": "09:10" }
  ],
  "runs": [{ "name": "Home", "from": "Top", "to": "Base", "level": "blue", "minutes": 10 }],
  "arrivals": [
    { "station": "Base", "from": "09:00", "until": "09:00", "guests": 999999 },
    { "station": "Base", "from": "09:05", "until": "09:05", "guests": 1 }
  ],
  "guests": {
    "party_sizes": [{ "size": 2, "share": 1 }],
    "abilities": { "blue": 1 },
    "singles_percent": 0,
    "stay_minutes": { "shortest": 5, "longest": 5 },
    "speed_spread_percent": 0,
    "whim_minutes": 0,
    "margin_minutes": 0
  },
  "plans": [{ "name": "today" }, { "name": "share", "gate": { "look_ahead": 1 } }]
}
