{
  "name": "Empty",
  "stations": [],
  "lifts": [],
  "runs": [],
  "arrivals": [],
  "guests": { "party_sizes": [{ "size": 1, "share": 1 }], "abilities": { "blue": 1 } },
  "plans": [{ "name": "a" }, { "name": "b" }]
}
