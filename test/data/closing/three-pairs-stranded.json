{
  "name": "Bowl",
  "stations": [
    { "name": "Bowl", "altitude": 1000 },
    { "name": "Shelf", "altitude": 1400 },
    { "name": "Hotel", "altitude": 1800 }
  ],
  "lifts": [
    { "name": "Back", "from": "Bowl", "to": "Shelf", "seats": 4,
      "chairs_per_hour": 60, "minutes": 5, "opens": "09:10", "closes": "09:12" },
    { "name": "Link", "from": "Shelf", "to": "Hotel", "seats": 4,
      "chairs_per_hour": 60, "minutes": 5, "opens": "09:15", "closes": "09:17" }
  ],
  "runs": [{ "name": "Gully", "from": "Hotel", "to": "Bowl", "level": "blue", "minutes": 10 }],
  "arrivals": [{ "station": "Hotel", "from": "09:00", "until": "09:00", "guests": 8 }],
  "guests": {
    "party_sizes": [{ "size": 2, "share": 1 }],
    "abilities": { "blue": 1 },
    "singles_percent": 0,
    "stay_minutes": { "shortest": 11, "longest": 11 },
    "speed_spread_percent": 0,
    "whim_minutes": 0,
    "margin_minutes": 0
  },
  "plans": [{ "name": "today" }, { "name": "share", "gate": { "look_ahead": 1 } }]
}
