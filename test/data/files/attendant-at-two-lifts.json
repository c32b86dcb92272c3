{
  "name": "Clash",
  "stations": [
    {"name": "East foot", "altitude": 1000},
    {"name": "East top", "altitude": 1400},
    {"name": "West foot", "altitude": 1000},
    {"name": "West top", "altitude": 1400}
  ],
  "lifts": [
    {"name": "East", "from": "East foot", "to": "East top", "seats": 4,
      "chairs_per_hour": 60, "minutes": 5, "opens": "09:00", "closes": "09:10"},
    {"name": "West", "from": "West foot", "to": "West top", "seats": 4,
      "chairs_per_hour": 60, "minutes": 5, "opens": "09:00", "closes": "09:10"}
  ],
  "runs": [
    {"name": "East run", "from": "East top", "to": "East foot", "level": "blue", "minutes": 10},
    {"name": "West run", "from": "West top", "to": "West foot", "level": "blue", "minutes": 10}
  ],
  "arrivals": [{"station": "East foot", "from": "08:58", "until": "08:58", "guests": 2}],
  "guests": {
    "party_sizes": [{"size": 2, "share": 1}],
    "abilities": {"blue": 1},
    "mixed_percent": 0,
    "singles_percent": 0,
    "stay_minutes": {"shortest": 120, "longest": 120},
    "speed_spread_percent": 0,
    "whim_minutes": 0,
    "margin_minutes": 0
  },
  "signs": {"refresh_minutes": 1, "delay_minutes": 120},
  "plans": [
    {
      "name": "staffed",
      "shifts": [
        {"attendant": "Alpha", "lift": "East", "from": "09:00", "until": "09:05",
          "gate": {"look_ahead": 1}},
        {"attendant": "Bravo", "lift": "East", "from": "09:05", "until": "09:10",
          "gate": {"look_ahead": 1}},
        {"attendant": "Alpha", "lift": "West", "from": "09:04", "until": "09:10",
          "gate": {"look_ahead": 1}}
      ]
    }
  ]
}
