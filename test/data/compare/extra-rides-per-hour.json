{
  "name": "Value",
  "stations": [{"name": "East foot", "altitude": 1000}, {"name": "East top", "altitude": 1400}],
  "lifts": [
    {"name": "East", "from": "East foot", "to": "East top", "seats": 4,
      "chairs_per_hour": 60, "minutes": 5, "opens": "09:00", "closes": "09:25"}
  ],
  "runs": [
    {"name": "East run", "from": "East top", "to": "East foot", "level": "blue", "minutes": 10}
  ],
  "arrivals": [{"station": "East foot", "from": "08:58", "until": "08:58", "guests": 40}],
  "guests": {
    "party_sizes": [{"size": 2, "share": 1}],
    "abilities": {"blue": 1},
    "mixed_percent": 0,
    "singles_percent": 0,
    "stay_minutes": {"shortest": 120, "longest": 120},
    "speed_spread_percent": 0,
    "whim_minutes": 0,
    "margin_minutes": 0
  },
  "signs": {"refresh_minutes": 1, "delay_minutes": 120},
  "plans": [
    {"name": "today"},
    {
      "name": "short",
      "shifts": [
        {"attendant": "Alpha", "lift": "East", "from": "09:00", "until": "09:06",
          "gate": {"look_ahead": 1}}
      ]
    },
    {"name": "free", "gate": {"look_ahead": 1}},
    {
      "name": "long",
      "shifts": [
        {"attendant": "Alpha", "lift": "East", "from": "09:00", "until": "10:00",
          "gate": {"look_ahead": 1}}
      ]
    },
    {
      "name": "early",
      "shifts": [
        {"attendant": "Alpha", "lift": "East", "from": "08:00", "until": "08:30",
          "gate": {"look_ahead": 1}}
      ]
    }
  ]
}
