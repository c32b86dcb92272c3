{
  "name": "Bottleneck",
  "stations": [
    { "name": "Base", "altitude": 1000 },
    { "name": "Middle", "altitude": 1500 },
    { "name": "Top", "altitude": 2000 }
  ],
  "lifts": [
    { "name": "Lower", "from": "Base", "to": "Middle", "seats": 4,
      "chairs_per_hour": 120, "minutes": 5, "opens": "09:00", "closes": "16:00" },
    { "name": "Upper", "from": "Middle", "to": "Top", "seats": 2,
      "chairs_per_hour": 120, "minutes": 5, "opens": "09:00", "closes": "17:00" }
  ],
  "runs": [{ "name": "Long", "from": "Top", "to": "Base", "level": "blue", "minutes": 10 }],
  "arrivals": [{ "station": "Base", "from": "09:00", "until": "09:30", "guests": 160 }],
  "guests": { "party_sizes": [{ "size": 2, "share": 1 }], "abilities": { "blue": 1 } },
  "plans": [{ "name": "today" }, { "name": "share", "gate": { "look_ahead": 1 } }]
}
