{
  "name": "Two stages",
  "stations": [
    { "name": "Base", "altitude": 1000 },
    { "name": "Mid", "altitude": 1000 },
    { "name": "Top", "altitude": 1500 }
  ],
  "lifts": [
    { "name": "Lower", "from": "Base", "to": "Mid", "seats": 2,
      "chairs_per_hour": 60, "minutes": 4.5, "opens": "09:00", "closes": "10:00" },
    { "name": "Back", "from": "Mid", "to": "Base", "seats": 2,
      "chairs_per_hour": 60, "minutes": 4.5, "opens": "09:00", "closes": "10:00" },
    { "name": "Upper", "from": "Mid", "to": "Top", "seats": 2,
      "chairs_per_hour": 60, "minutes": 5, "opens": "09:00", "closes": "09:05" }
  ],
  "runs": [{ "name": "Home", "from": "Top", "to": "Base", "level": "blue", "minutes": 10 }],
  "arrivals": [{ "station": "Base", "from": "08:59", "until": "08:59", "guests": 1 }],
  "guests": {
    "party_sizes": [{ "size": 1, "share": 1 }],
    "abilities": { "blue": 1 },
    "stay_minutes": { "shortest": 10, "longest": 10 },
    "speed_spread_percent": 0,
    "whim_minutes": 0,
    "margin_minutes": 0
  },
  "plans": [{ "name": "today" }]
}
