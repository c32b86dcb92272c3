{
  "name": "Overtime",
  "stations": [{"name": "East foot", "altitude": 1000}, {"name": "East top", "altitude": 1400}],
  "lifts": [
    {"name": "East", "from": "East foot", "to": "East top", "seats": 5,
      "chairs_per_hour": 60, "minutes": 5, "opens": "09:00", "closes": "09:10"}
  ],
  "runs": [
    {"name": "East run", "from": "East top", "to": "East foot", "level": "blue", "minutes": 10}
  ],
  "arrivals": [
    {"station": "East foot", "from": "08:58", "until": "08:58", "guests": 24},
    {"station": "East foot", "from": "08:59:05", "until": "08:59:05", "guests": 1},
    {"station": "East foot", "from": "08:59:10", "until": "08:59:10", "guests": 1},
    {"station": "East foot", "from": "08:59:15", "until": "08:59:15", "guests": 1},
    {"station": "East foot", "from": "09:00:30", "until": "09:00:30", "guests": 1}
  ],
  "guests": {
    "party_sizes": [{"size": 2, "share": 1}],
    "abilities": {"blue": 1},
    "mixed_percent": 0,
    "singles_percent": 0,
    "stay_minutes": {"shortest": 120, "longest": 120},
    "speed_spread_percent": 0,
    "whim_minutes": 0,
    "margin_minutes": 0
  },
  "signs": {"refresh_minutes": 1, "delay_minutes": 120},
  "plans": [
    {
      "name": "staffed",
      "shifts": [
        {"attendant": "Alpha", "lift": "East", "from": "08:59", "until": "09:00:30",
          "gate": {"look_ahead": 1, "singles_lane": true}}
      ]
    }
  ]
}
