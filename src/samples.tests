// Resorts and days that several modules' tests use.
import random { Rng }
import ./resort { Gate, Level, Lift, LiftId, Plan, Resort, Run, SizeShare, Station, StationId }
import ./resort { Shift, Stay, Wave }
import ./resort_file
import ./trial { Outcome, Waiting }

// One lift up from the village, and a bowl behind the peak that only a second lift leads out of.
pub const valley_json = """
  \{
    "name": "Valley",
    "stations": [
      \{"name": "Village", "altitude": 1000},
      \{"name": "Bowl", "altitude": 1500},
      \{"name": "Peak", "altitude": 2000}
    ],
    "lifts": [
      \{"name": "Front", "from": "Village", "to": "Peak", "seats": 4, "chairs_per_hour": 60,
        "minutes": 5, "opens": "09:00", "closes": "12:00"},
      \{"name": "Back", "from": "Bowl", "to": "Peak", "seats": 2, "chairs_per_hour": 30,
        "minutes": 4.5, "opens": "09:30", "closes": "11:00"}
    ],
    "runs": [
      \{"name": "Road", "from": "Peak", "to": "Village", "level": "blue", "minutes": 20},
      \{"name": "Wall", "from": "Peak", "to": "Village", "level": "black", "minutes": 8},
      \{"name": "Gully", "from": "Peak", "to": "Bowl", "level": "red", "minutes": 6}
    ],
    "arrivals": [\{"station": "Village", "from": "08:50", "until": "09:20", "guests": 100}],
    "guests": \{
      "party_sizes": [\{"size": 1, "share": 1}, \{"size": 3, "share": 3}],
      "abilities": \{"blue": 1, "red": 1, "black": 2}
    },
    "plans": [
      \{"name": "today"},
      \{"name": "fill", "gate": \{"look_ahead": 2}, "lifts": \{"Back": \{"singles_lane": true}}}
    ]
  }
  """

pub fn valley() -> Resort { parsed(valley_json) }

const data_files: [(Str, Str)] = embed "../test/data/"

pub fn data_file(path: Str) -> Text {
  (_, text) = data_files.first_where(((each, _)) => each == path) else panic("no {path}")
  text
}

// A blue run leads straight home, but it's five minutes quicker by way of the back lift.
pub fn short_cut() -> Resort { parsed(data_file("choosing/short-cut-by-closing-lift.json")) }

pub fn parsed(text: Str) -> Resort {
  resort_file.parse(text) catch e { panic("a sample isn't valid: {e.message}") }
}

pub fn at(hour: Int, minute: Int) -> Int { hour * 3600 + minute * 60 }

pub fn station(resort: Resort, name: Str) -> StationId {
  StationId.at(
    resort.stations,
    resort.stations.find_where(each => each.name == name) else panic("no {name}"),
  )
}

pub fn lift(resort: Resort, name: Str) -> LiftId {
  LiftId.at(
    resort.lifts,
    resort.lifts.find_where(each => each.name == name) else panic("no {name}"),
  )
}

// A day at the valley. `wait` is the mean in seconds at its first lift, and nobody uses the other.
pub fn day_with(
  riders: Int = 1000,
  seats: Int = 10_000,
  wait: Int = 0,
  stranded: Int = 0,
  worked_seconds: Int = 0,
) -> Outcome {
  waiting = Waiting { seconds: 3 * wait, waits: 3 }
  Outcome {
    guests: 100,
    guests_with_no_ride: 0,
    stranded,
    riders,
    empty_seats: seats - riders,
    wasted_seats: 0,
    waiting,
    waiting_by_lift: [waiting, Waiting { seconds: 0, waits: 0 }],
    worked_seconds,
  }
}

// Makes a small, awkward resort, which may have dead ends, parallel runs and lifts that go
// downhill.
pub fn random_resort(seed: Int) -> Resort {
  var rng = random.new(seed), made = valley()
  made.stations = List.filled_by(rng.between(2, 5), i => Station { name: "s{i}", altitude: i })
  made.lifts = List.filled_by(rng.between(1, 5), i => random_lift("l{i}", made, edit rng))
  made.runs = List.filled_by(rng.between(0, 8), i => random_run("r{i}", made, edit rng))
  made.arrivals = List.filled_by(2, _ => Wave {
    station: made.lifts[rng.below(made.lifts.size)].start,
    starts: at(9, 0),
    ends: at(9, rng.below(60)),
    guests: rng.below(60),
  })

  made.guests.party_sizes = List.filled_by(3, _ => SizeShare { size: rng.between(1, 7), share: 1 })
  made.guests.singles_percent = 50
  made.guests.stay_minutes = Stay { shortest: 0, longest: 240 }
  made.guests.speed_spread_percent = rng.below(100)
  made.guests.margin_minutes = rng.below(5)
  made.signs.delay_minutes = rng.below(30)

  var gates = SideTable<LiftId, Gate>.filled(made.lifts, Gate {})
  for id: LiftId, _ in made.lifts { gates[id] = random_gate(edit rng) }
  made.plans = [Plan { name: "random", gates }]
  made.signs.refresh_minutes = rng.between(1, 10)
  made.guests.whim_minutes = rng.below(10)
  made
}

// Makes an awkward resort where three attendants move between busy lifts. Its shifts, its chairs
// and some of its arrivals are on whole minutes, so that they often fall in the same second.
pub fn random_staffed_resort(seed: Int) -> Resort {
  var rng = random.stream(seed, 1), made = random_resort(seed), shifts = List<Shift>()
  for position in 0..made.lifts.size {
    id = LiftId.at(made.lifts, position)
    made.lifts[id].chairs_per_hour = 60 / rng.between(1, 3)
    if rng.chance(0.6) { made.plans[0].gates[id] = Gate {} }
    starts = at(9, 5 * rng.below(12))
    made.arrivals.push(Wave { station: made.lifts[id].start, starts, ends: starts, guests: 20 })
  }

  for _ in 0..40 {
    from = at(9, 5 * rng.below(18))
    shift = Shift {
      id: shifts.size,
      attendant: "a{rng.below(3)}",
      lift: LiftId.at(made.lifts, rng.below(made.lifts.size)),
      from,
      until: from + at(0, 5 * rng.between(1, 4)),
      gate: random_gate(edit rng),
    }

    rivals = shifts.filter(other => other.lift == shift.lift or other.attendant == shift.attendant)
    if rivals.all(other => other.until <= from or shift.until <= other.from) { shifts.push(shift) }
  }

  made.plans[0].shifts = shifts
  made
}

// Makes a staffed resort where most gates have a riders_per_chair, which is usually below the
// seats.
pub fn random_limited_resort(seed: Int) -> Resort {
  var rng = random.stream(seed, 2), made = random_staffed_resort(seed)
  for id: LiftId, lift in made.lifts {
    if rng.chance(0.7) {
      made.plans[0].gates[id].riders_per_chair = rng.between(1, lift.seats + 1)
    }
  }

  for edit shift in made.plans[0].shifts {
    if rng.chance(0.7) { shift.gate.riders_per_chair = rng.between(1, 4) }
  }

  made
}

// Makes an awkward resort where guests could ride in circles. Some of its stations are level with
// each other, and most of its lifts have another that goes back.
pub fn random_linked_resort(seed: Int) -> Resort {
  var rng = random.stream(seed, 3), made = random_resort(seed), altitude = 0
  for edit place in made.stations {
    place.altitude = altitude
    if rng.chance(0.6) { altitude += 1 }
  }

  made.runs =
    made.runs.filter(run => made.stations[run.bottom].altitude < made.stations[run.top].altitude)
  for there in copy made.lifts {
    back = random_lift("{there.name} back", made, edit rng)
    if rng.chance(0.7) {
      made.lifts.push(Lift { ..back, start: there.end, end: there.start })
    }
  }

  made.plans[0].gates = SideTable<LiftId, Gate>.filled_by(made.lifts, _ => random_gate(edit rng))
  made
}

// Makes a resort with many ways home from its peak, whose lifts close at different times. Each
// chair takes all who are waiting, so only a slow descent can make a party much later than it
// planned. At 70% of the map's speed a run takes under 10 minutes more, and the margin covers four
// of those.
pub fn random_resort_without_queues(seed: Int) -> Resort {
  var rng = random.new(seed), made = valley()
  made.stations = List.filled_by(5, i => Station { name: "s{i}", altitude: i })
  (home, peak) = (StationId.at(made.stations, 3), StationId.at(made.stations, 4))
  made.lifts = List.filled_by(10, i => Lift {
    ..random_lift("l{i}", made, edit rng),
    seats: 100,
    chairs_per_hour: 120,
    closes: at(11, rng.below(120)),
  })

  made.lifts[0] = Lift { ..made.lifts[0], start: home, end: peak, closes: at(13, 0) }
  made.runs = List.filled_by(12, i => Run {
    ..random_run("r{i}", made, edit rng),
    level: :blue,
    seconds: 60 * rng.between(1, 20),
  })

  made.arrivals = [Wave { station: home, starts: at(10, 0), ends: at(12, 0), guests: 300 }]
  made.guests.stay_minutes = Stay { shortest: 0, longest: 60 }
  made.guests.speed_spread_percent = 30
  made.guests.margin_minutes = 40
  made.signs.refresh_minutes = 24 * 60
  gates = SideTable<LiftId, Gate>.filled(made.lifts, Gate { look_ahead: 1 })
  made.plans = [Plan { name: "share", gates }]
  made
}

// Returns two stations, the lower one first.
fn random_pair(made: Resort, edit rng: Rng) -> (StationId, StationId) {
  high = rng.between(1, made.stations.size - 1)
  (StationId.at(made.stations, rng.below(high)), StationId.at(made.stations, high))
}

fn random_lift(name: Str, made: Resort, edit rng: Rng) -> Lift {
  (low, high) = random_pair(made, edit rng)
  (start, end) = if rng.chance(0.85) { (low, high) } else { (high, low) }
  opens = at(9, rng.below(45))
  Lift {
    name,
    start,
    end,
    seats: rng.between(1, 6),
    chairs_per_hour: rng.between(5, 100),
    ride_seconds: rng.between(6, 400),
    opens,
    closes: opens + 60 * rng.between(1, 120),
  }
}

fn random_run(name: Str, made: Resort, edit rng: Rng) -> Run {
  (bottom, top) = random_pair(made, edit rng)
  Run { name, top, bottom, level: Level.all[rng.below(3)], seconds: rng.between(6, 600) }
}

fn random_gate(edit rng: Rng) -> Gate {
  singles_lane = rng.chance(0.6)
  has_turns = singles_lane and rng.chance(0.5)
  Gate {
    look_ahead: rng.below(4),
    singles_lane,
    singles_first_every: if has_turns { rng.between(1, 4) } else { none },
  }
}
