#!/bin/sh
# Runs the built program, $PROGRAM, on a resort as large as the largest real ones, and at the limits
# of the file's numbers.
set -eu

# Each of 20 valleys has three lifts, and runs that link it to its neighbors.
awk 'BEGIN {
  printf "{\"name\": \"Large\", \"stations\": ["
  for (v = 0; v < 20; v++) for (h = 0; h < 4; h++)
    printf "%s{\"name\": \"s%d-%d\", \"altitude\": %d}", (v + h ? "," : ""), v, h, h
  printf "], \"lifts\": ["
  for (v = 0; v < 20; v++) for (h = 0; h < 3; h++) {
    printf "%s{\"name\": \"l%d-%d\", \"from\": \"s%d-%d\", \"to\": \"s%d-%d\",", \
      (v + h ? "," : ""), v, h, v, h, v, h + 1
    printf "\"seats\": %d, \"chairs_per_hour\": 450, \"minutes\": 6,", 8 - 2 * h
    printf "\"opens\": \"08:30\", \"closes\": \"16:00\"}"
  }
  printf "], \"runs\": ["
  split("red blue black", levels)
  for (v = 0; v < 20; v++) for (h = 1; h < 4; h++) for (k = 0; k < 3; k++) {
    printf "%s{\"name\": \"r%d-%d-%d\", \"from\": \"s%d-%d\", \"to\": \"s%d-%d\",", \
      (v + h + k > 1 ? "," : ""), v, h, k, v, h, (v + k + 19) % 20, h - 1
    printf "\"level\": \"%s\", \"minutes\": 8}", levels[k + 1]
  }
  printf "], \"arrivals\": ["
  for (v = 0; v < 20; v++)
    printf "%s{\"station\": \"s%d-0\", \"from\": \"08:00\", \"until\": \"11:00\", \"guests\": 2500}", \
      (v ? "," : ""), v
  printf "], \"guests\": {\"abilities\": {\"blue\": 1, \"red\": 2, \"black\": 1}, \"party_sizes\": ["
  printf "{\"size\": 1, \"share\": 1}, {\"size\": 2, \"share\": 3}, {\"size\": 5, \"share\": 1}]},"
  printf "\"plans\": [{\"name\": \"today\"}, {\"name\": \"singles\", \"gate\": {\"singles_lane\": true}}]}"
}' > large.json

"$PROGRAM" compare large.json --days 2 | grep -F 'singles: Fills chairs.'

# Every chair is held to one rider, which makes for the longest queues.
sed 's/"singles_lane": true/&, "look_ahead": 4, "riders_per_chair": 1/' large.json > held.json
"$PROGRAM" day held.json --plan singles | grep -F '50,000 guests'

# Each of 60 attendants is due at the next lift every minute, all day.
sed 's/{"name": "singles".*//' large.json > staffed.json
awk 'BEGIN {
  printf "{\"name\": \"rota\", \"shifts\": ["
  for (m = 0; m < 1439; m++) for (l = 0; l < 60; l++) {
    printf "%s{\"attendant\": \"a%d\", \"lift\": \"l%d-%d\",", \
      (m + l ? "," : ""), (l + m) % 60, l / 3, l % 3
    printf "\"from\": \"%02d:%02d\", \"until\": \"%02d:%02d\",", \
      m / 60, m % 60, (m + 1) / 60, (m + 1) % 60
    printf "\"gate\": {\"singles_lane\": true}}\n"
  }
  printf "]}]}"
}' >> staffed.json

"$PROGRAM" day staffed.json --plan rota | grep -c '^a[0-9]' | grep -Fx 86340

cat > extreme.json <<'END'
{
  "name": "Extreme",
  "stations": [{ "name": "Low", "altitude": -9223372036854775808 },
               { "name": "High", "altitude": 9223372036854775807 }],
  "lifts": [
    { "name": "Vast", "from": "Low", "to": "High", "seats": 4000000000,
      "chairs_per_hour": 3600, "minutes": 1440, "opens": "00:00", "closes": "23:59:59" },
    { "name": "Rare", "from": "Low", "to": "High", "seats": 1,
      "chairs_per_hour": 1, "minutes": 0.1, "opens": "00:00", "closes": "23:59:59" }
  ],
  "runs": [{ "name": "Long", "from": "High", "to": "Low", "level": "black", "minutes": 1440 }],
  "arrivals": [{ "station": "Low", "from": "00:00", "until": "23:59:59", "guests": 2000 }],
  "guests": {
    "party_sizes": [{ "size": 4000000000, "share": 1 }, { "size": 1, "share": 4000000000 }],
    "abilities": { "black": 4000000000 },
    "stay_minutes": { "shortest": 0, "longest": 1440 },
    "speed_spread_percent": 99,
    "whim_minutes": 1440
  },
  "signs": { "refresh_minutes": 1440, "delay_minutes": 1440 },
  "plans": [{ "name": "all", "gate": { "look_ahead": 4000000000, "singles_lane": true } }]
}
END

"$PROGRAM" day extreme.json --seed 18446744073709551615 | grep -F '2,000 guests'

for riders in 1 4000000000; do
  sed "s/\"singles_lane\": true/&, \"riders_per_chair\": $riders/" extreme.json > held.json
  "$PROGRAM" day held.json | grep -F '2,000 guests'
done

# The most guests and the most days that are allowed.
sed 's/"guests": 1100/"guests": 998600/' "$(dirname "$0")/../examples/alp-sura.json" > million.json
"$PROGRAM" day million.json | grep -F '1,000,000 guests'
emptier=$(dirname "$0")/data/compare/more-riders-on-emptier-chairs.json
"$PROGRAM" compare "$emptier" --days 10000 | grep -F 'chairs emptier.'
