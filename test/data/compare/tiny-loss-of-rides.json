{
  "name": "Hill",
  "stations": [{ "name": "Base", "altitude": 1000 }, { "name": "Top", "altitude": 1500 }],
  "lifts": [
    { "name": "East", "from": "Base", "to": "Top", "seats": 4,
      "chairs_per_hour": 60, "minutes": 5, "opens": "09:00", "closes": "09:17" }
  ],
  "runs": [{ "name": "Home", "from": "Top", "to": "Base", "level": "blue", "minutes": 10 }],
  "arrivals": [{ "station": "Base", "from": "09:00", "until": "09:00", "guests": 2 }],
  "guests": {
    "party_sizes": [{ "size": 1, "share": 1 }],
    "abilities": { "blue": 1 },
    "singles_percent": 0,
    "stay_minutes": { "shortest": 60, "longest": 60 },
    "speed_spread_percent": 0,
    "whim_minutes": 0,
    "margin_minutes": 0
  },
  "plans": [
    { "name": "share", "gate": { "look_ahead": 1 } },
    { "name": "apart", "gate": { "look_ahead": 1 }, "shifts": [
      { "attendant": "Alpha", "lift": "East", "from": "00:00", "until": "23:00", "gate": {} }
    ] },
    { "name": "brief", "gate": { "look_ahead": 1 }, "shifts": [
      { "attendant": "Alpha", "lift": "East", "from": "09:00", "until": "09:30", "gate": {} }
    ] }
  ]
}
