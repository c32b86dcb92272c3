{
  "name": "Neck",
  "stations": [
    { "name": "Base", "altitude": 1000 },
    { "name": "Mid", "altitude": 1400 },
    { "name": "Top", "altitude": 1800 }
  ],
  "lifts": [
    { "name": "Lower", "from": "Base", "to": "Mid", "seats": 4,
      "chairs_per_hour": 60, "minutes": 5, "opens": "09:00", "closes": "09:10" },
    { "name": "Upper", "from": "Mid", "to": "Top", "seats": 2,
      "chairs_per_hour": 60, "minutes": 5, "opens": "09:00", "closes": "09:20" }
  ],
  "runs": [{ "name": "Home", "from": "Top", "to": "Base", "level": "blue", "minutes": 20 }],
  "arrivals": [{ "station": "Base", "from": "09:00", "until": "09:00", "guests": 16 }],
  "guests": {
    "party_sizes": [{ "size": 2, "share": 1 }],
    "abilities": { "blue": 1 },
    "singles_percent": 0,
    "stay_minutes": { "shortest": 20, "longest": 20 },
    "speed_spread_percent": 0,
    "whim_minutes": 0,
    "margin_minutes": 0
  },
  "plans": [{ "name": "today" }, { "name": "share", "gate": { "look_ahead": 1 } }]
}
