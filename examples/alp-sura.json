{
  "name": "Alp Sura",
  "stations": [
    { "name": "Dorf", "altitude": 1200 },
    { "name": "Seeboden", "altitude": 1550 },
    { "name": "Mittelalp", "altitude": 1800 },
    { "name": "Sattel", "altitude": 2300 },
    { "name": "Horn", "altitude": 2700 }
  ],
  "lifts": [
    { "name": "Dorfbahn", "from": "Dorf", "to": "Mittelalp", "seats": 6,
      "chairs_per_hour": 450, "minutes": 7, "opens": "08:30", "closes": "16:00" },
    { "name": "Sattel-Express", "from": "Mittelalp", "to": "Sattel", "seats": 6,
      "chairs_per_hour": 400, "minutes": 6, "opens": "08:30", "closes": "16:15" },
    { "name": "Hornlift", "from": "Sattel", "to": "Horn", "seats": 4,
      "chairs_per_hour": 240, "minutes": 6.5, "opens": "09:00", "closes": "15:45" },
    { "name": "Seelift", "from": "Seeboden", "to": "Sattel", "seats": 2,
      "chairs_per_hour": 400, "minutes": 9, "opens": "09:00", "closes": "15:30" }
  ],
  "runs": [
    { "name": "Waldweg", "from": "Mittelalp", "to": "Dorf", "level": "blue", "minutes": 14 },
    { "name": "Talabfahrt", "from": "Mittelalp", "to": "Dorf", "level": "red", "minutes": 9 },
    { "name": "Sonnenhang", "from": "Sattel", "to": "Mittelalp", "level": "blue", "minutes": 10 },
    { "name": "Standard", "from": "Sattel", "to": "Mittelalp", "level": "red", "minutes": 7 },
    { "name": "Seeweg", "from": "Sattel", "to": "Seeboden", "level": "blue", "minutes": 13 },
    { "name": "Grat", "from": "Horn", "to": "Sattel", "level": "red", "minutes": 6 },
    { "name": "Nordwand", "from": "Horn", "to": "Seeboden", "level": "black", "minutes": 12 }
  ],
  "arrivals": [
    { "station": "Dorf", "from": "08:15", "until": "09:30", "guests": 1100 },
    { "station": "Dorf", "from": "09:30", "until": "11:00", "guests": 1000 },
    { "station": "Dorf", "from": "12:00", "until": "13:00", "guests": 400 }
  ],
  "guests": {
    "party_sizes": [
      { "size": 1, "share": 15 }, { "size": 2, "share": 38 }, { "size": 3, "share": 20 },
      { "size": 4, "share": 17 }, { "size": 5, "share": 7 }, { "size": 8, "share": 3 }
    ],
    "abilities": { "blue": 25, "red": 50, "black": 25 },
    "singles_percent": 30,
    "whim_minutes": 12,
    "margin_minutes": 20
  },
  "signs": { "refresh_minutes": 1, "delay_minutes": 5 },
  "plans": [
    { "name": "today" },
    { "name": "singles-at-sattel", "lifts": { "Sattel-Express": { "singles_lane": true } } },
    { "name": "singles", "gate": { "singles_lane": true } },
    { "name": "attendants", "shifts": [
      { "attendant": "Alpha", "lift": "Dorfbahn", "from": "08:30", "until": "16:00",
        "gate": { "look_ahead": 4, "singles_lane": true, "singles_first_every": 10 } },
      { "attendant": "Bravo", "lift": "Sattel-Express", "from": "08:30", "until": "16:15",
        "gate": { "look_ahead": 4, "singles_lane": true, "singles_first_every": 10 } },
      { "attendant": "Charlie", "lift": "Hornlift", "from": "09:00", "until": "15:45",
        "gate": { "look_ahead": 4, "singles_lane": true, "singles_first_every": 10 } },
      { "attendant": "Delta", "lift": "Seelift", "from": "09:00", "until": "15:30",
        "gate": { "look_ahead": 4, "singles_lane": true, "singles_first_every": 10 } }
    ] },
    { "name": "peak", "shifts": [
      { "attendant": "Alpha", "lift": "Dorfbahn", "from": "10:00", "until": "14:00",
        "gate": { "look_ahead": 4, "singles_lane": true, "singles_first_every": 10 } },
      { "attendant": "Bravo", "lift": "Sattel-Express", "from": "10:00", "until": "14:00",
        "gate": { "look_ahead": 4, "singles_lane": true, "singles_first_every": 10 } }
    ] }
  ]
}
