{
  "name": "Short Cut",
  "stations": [
    { "name": "Valley", "altitude": 1100 },
    { "name": "Village", "altitude": 1200 },
    { "name": "Peak", "altitude": 2200 }
  ],
  "lifts": [
    { "name": "Front", "from": "Village", "to": "Peak", "seats": 6,
      "chairs_per_hour": 450, "minutes": 5, "opens": "08:30", "closes": "16:30" },
    { "name": "Back", "from": "Valley", "to": "Village", "seats": 6,
      "chairs_per_hour": 450, "minutes": 3, "opens": "08:30", "closes": "16:00" }
  ],
  "runs": [
    { "name": "Road", "from": "Peak", "to": "Village", "level": "blue", "minutes": 20 },
    { "name": "Gully", "from": "Peak", "to": "Valley", "level": "blue", "minutes": 12 }
  ],
  "arrivals": [{ "station": "Village", "from": "08:30", "until": "11:00", "guests": 1000 }],
  "guests": {
    "party_sizes": [{ "size": 2, "share": 1 }],
    "abilities": { "blue": 1 },
    "margin_minutes": 45
  },
  "plans": [{ "name": "today", "gate": { "look_ahead": 4 } }]
}
