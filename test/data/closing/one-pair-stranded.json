{
  "name": "Short Day",
  "stations": [
    { "name": "Hotel", "altitude": 2000 },
    { "name": "Ridge", "altitude": 1800 },
    { "name": "Lake", "altitude": 1500 }
  ],
  "lifts": [
    { "name": "Quad", "from": "Lake", "to": "Ridge", "seats": 4,
      "chairs_per_hour": 60, "minutes": 5, "opens": "09:00", "closes": "09:02" },
    { "name": "Link", "from": "Ridge", "to": "Hotel", "seats": 4,
      "chairs_per_hour": 60, "minutes": 2, "opens": "09:05:30", "closes": "09:07" }
  ],
  "runs": [{ "name": "Slope", "from": "Hotel", "to": "Lake", "level": "blue", "minutes": 10 }],
  "arrivals": [{ "station": "Hotel", "from": "08:45", "until": "08:45", "guests": 6 }],
  "guests": {
    "party_sizes": [{ "size": 2, "share": 1 }],
    "abilities": { "red": 1 },
    "speed_spread_percent": 0,
    "margin_minutes": 0
  },
  "plans": [{ "name": "today" }, { "name": "share", "gate": { "look_ahead": 1 } }]
}
