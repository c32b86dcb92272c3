import ./audit { audit }
import ./choice_audit { audit_choices }
import ./queue_audit { audit_queues }
import ./recording { recorded }
import ./resort { Abilities, Gate, Lift, Resort, Shift, SizeShare, Station, Stay, Wave }
import ./samples { at, random_resort, random_resort_without_queues, random_staffed_resort }
import ./samples { random_limited_resort, random_linked_resort, short_cut, valley }
import ./shift_audit { audit_shifts, gate_at, spans_in }

// Everyone is in a party of the same size, arrives at the same time and skis at the map's speed.
fn uniform(guests: u16, party_size: u8, arrives: Int, ability: Abilities) -> Resort {
  var sample = valley()
  sample.arrivals = [Wave { ..sample.arrivals[0], starts: arrives, ends: arrives, guests }]
  sample.guests.party_sizes = [SizeShare { size: party_size, share: 1 }]
  sample.guests.abilities = ability
  sample.guests.speed_spread_percent = 0
  sample.guests.whim_minutes = 0
  sample.guests.margin_minutes = 0
  sample
}

// Tells one guest's day, without the stations.
fn story(sample: Resort, guest_id: Int) -> Text {
  var parts = List<Text>()
  _ = simulate_day(PisteMap(sample), sample.plans[0], 1, (time, event) => {
    if event is :moved(guest, place) and guest.id == guest_id and place is not :station(_) {
      what = match place {
        :queue(lift, _) => "queues for {sample.lifts[lift].name}"
        :chair(_) => "boards"
        :run(run) => "skis {sample.runs[run].name}"
        :stranded(station) => "is stranded at {sample.stations[station].name}"
        else => "leaves"
      }

      parts.push("{time / 3600}:{(time / 60 % 60).zero_pad(2)} {what}")
    }
  })

  parts.join(", ")
}

// Returns the events of a day under the resort's first plan, once they've passed every audit.
fn audited_day(sample: Resort, seed: Int) -> List<(Int, Event)> {
  plan = sample.plans[0]
  (drawn, log) = recorded(sample, plan, seed)
  audit(sample, plan, drawn, log)
  audit_queues(sample, plan, drawn, log)
  audit_choices(sample, drawn, log)
  audit_shifts(plan, log)
  log
}

test "a party waits for the opening and its chair, laps until it has had enough, and leaves" {
  var sample = uniform(6, 3, at(8, 50), Abilities { blue: 1 })
  sample.guests.stay_minutes = Stay { shortest: 40, longest: 40 }
  expect story(sample, 3)
    == "8:50 queues for Front, 9:01 boards, 9:06 skis Road, "
      + "9:26 queues for Front, 9:26 boards, 9:31 skis Road, 9:51 leaves"
}

test "a lift runs on after closing for everyone who is in line" {
  sample = uniform(18, 9, at(11, 58) + 30, Abilities { blue: 1 })
  expect story(sample, 8) == "11:58 queues for Front, 11:59 boards, 12:06 skis Road, 12:26 leaves"
  expect story(sample, 0) == "11:58 queues for Front, 12:01 boards, 12:06 skis Road, 12:26 leaves"
  expect story(sample, 9) == "11:58 queues for Front, 12:04 boards, 12:09 skis Road, 12:29 leaves"
}

fn stranded_guests(sample: Resort, seed: Int = 1) -> Int {
  var stranded = 0
  _ = simulate_day(PisteMap(sample), sample.plans[0], seed, (_, event) => {
    if event is :moved(_, :stranded(_)) { stranded += 1 }
  })

  stranded
}

// Pairs ski into the bowl twice as fast as the back lift can take them out.
fn crowded_bowl(delay_minutes: u8) -> Resort {
  var sample = uniform(120, 2, at(9, 30), Abilities { red: 1 })
  sample.signs.delay_minutes = delay_minutes
  sample.guests.whim_minutes = 5
  sample.guests.margin_minutes = 10
  sample
}

test "nobody is left in a queue that doesn't clear before closing" {
  sample = crowded_bowl(each(0, 25))
  back = samples.lift(sample, "Back")
  var joined = List<Int>(), boarded = List<Int>(), after_closing = 0
  for (time, event) in audited_day(sample, 1) {
    :moved(guest, place) = event else continue
    expect place is not :stranded(_)
    if place == :queue(back, :main) { joined.push(guest.id) }
    if place == :chair(back) {
      boarded.push(guest.id)
      if time >= sample.lifts[back].closes { after_closing += 1 }
    }
  }

  expect boarded.sorted() == joined.sorted()
  expect after_closing > 0
}

// The back lift now ends below the peak, at a link that's missed by whoever boards after closing.
fn stranded_with_sign_delay(delay_minutes: u8) -> Int {
  var sample = crowded_bowl(delay_minutes)
  sample.stations.push(Station { name: "Shelf", altitude: 1900 })
  (shelf, back) = (samples.station(sample, "Shelf"), sample.lifts[1])
  closes = back.closes + back.ride_seconds
  sample.lifts[1].end = shelf
  sample.lifts.push(Lift { ..back, name: "Link", start: shelf, ride_seconds: 6, closes })
  sample.lifts[2].chairs_per_hour = 3600
  sample.plans[0].gates = SideTable<LiftId, Gate>.filled(sample.lifts, Gate {})
  stranded_guests(sample)
}

test "stale signs send guests into a queue that makes them miss the next lift" {
  expect stranded_with_sign_delay(0) == 0 and stranded_with_sign_delay(25) > 0
}

test "nobody gambles on a closing lift to be home a little sooner" {
  expect stranded_guests(short_cut()) == 0
}

test "nobody is stranded if the margin covers all that can delay them" {
  set_time_limit(120s)
  seeds = List.filled_by(400, seed => seed)
  expect seeds.filter(seed => stranded_guests(random_resort_without_queues(seed), seed) > 0) == []
}

// Audits a day at each of 400 resorts, and lets `look` go through the events of each.
fn audit_resorts(make_resort: fn(Int) -> Resort, look: fn(Resort, [(Int, Event)])) {
  for seed in 0..400 {
    sample = make_resort(seed)
    look(sample, audited_day(sample, seed))
  }
}

test "every rule holds all day at awkward resorts" {
  set_time_limit(120s)
  var stranded = 0, in_singles = 0, late_riders = 0
  audit_resorts(random_resort, (sample, log) => {
    for (time, event) in log {
      match event {
        :moved(_, :stranded(_)) => stranded += 1
        :moved(_, :queue(_, :singles)) => in_singles += 1
        :moved(_, :chair(lift)) if time >= sample.lifts[lift].closes => late_riders += 1
        else => {}
      }
    }
  })

  // The audit would show little if these never happened.
  expect stranded > 100 and in_singles > 100 and late_riders > 100
}

test "every rule holds all day while attendants work their shifts" {
  set_time_limit(120s)
  var late = 0, missed = 0, overtime = 0, relieved = 0
  audit_resorts(random_staffed_resort, (sample, log) => {
    plan = sample.plans[0]
    spans = spans_in(plan, log)
    for shift in plan.shifts {
      span = spans[shift.id]
      if span.started is none { missed += 1 } else if span.started != shift.from { late += 1 }
      if not span.covers(shift.until) { continue }
      overtime += 1
      relieved += plan.shifts.count(
        next => next.lift == shift.lift and spans[next.id].started == span.ended
      )
    }
  })

  // The audit would show little if these never happened.
  expect late > 30 and missed > 30 and overtime > 100 and relieved > 100
}

test "every rule holds all day while gates keep seats free" {
  set_time_limit(120s)
  var held_back = 0, over_limit = 0
  audit_resorts(random_limited_resort, (sample, log) => {
    plan = sample.plans[0]
    spans = spans_in(plan, log)
    for (time, event) in log {
      :chair_left(chair) = event else continue
      limit = gate_at(plan, spans, chair.lift, time).riders_per_chair
      if chair.riders > limit { over_limit += 1 }
      if chair.riders == limit
          and limit < sample.lifts[chair.lift].seats
          and chair.left_waiting > 0 {
        held_back += 1
      }
    }
  })

  // The audit would show little if these never happened.
  expect held_back > 1000 and over_limit > 100
}

test "every rule holds all day where lifts are level or run both ways" {
  set_time_limit(120s)
  var level_rides = 0, downhill_rides = 0
  audit_resorts(random_linked_resort, (sample, log) => {
    for (_, event) in log {
      :moved(_, :chair(id)) = event else continue
      lift = sample.lifts[id]
      climb = sample.stations[lift.end].altitude - sample.stations[lift.start].altitude
      if climb == 0 { level_rides += 1 } else if climb < 0 { downhill_rides += 1 }
    }
  })

  // The audit would show little if these never happened.
  expect level_rides > 1000 and downhill_rides > 1000
}

// A lift that leaves home is never a way home, so this needs no rule to tell that it's for fun.
test "nobody rides with nothing to ski, or sets out the same way twice without skiing" {
  set_time_limit(120s)
  for seed in 0..400 {
    sample = random_linked_resort(seed)
    (drawn, log) = recorded(sample, sample.plans[0], seed)
    var set_out_for = drawn.guests.map(_ => List<StationId>())
    for (_, event) in log {
      :moved(guest, place) = event else continue
      if place is :run(_) { set_out_for[guest.id].clear() }
      :chair(id) = place else continue
      expect sample.runs.any(run => Int(run.level) <= Int(guest.ability))

      lift = sample.lifts[id]
      if lift.start != drawn.parties[guest.party].home { continue }
      expect not set_out_for[guest.id].has(lift.end)
      set_out_for[guest.id].push(lift.end)
    }
  }
}

test "shifts that keep the usual gates give the same day as no shifts" (seed: u32) {
  sample = random_staffed_resort(seed)
  plain = Plan { ..sample.plans[0], shifts: [] }
  shifts = sample.plans[0].shifts.map(shift => Shift { ..shift, gate: plain.gates[shift.lift] })
  (_, log) = recorded(sample, Plan { ..plain, shifts }, seed)
  expect log.filter(((_, event)) => event is not :shift(_)) == recorded(sample, plain, seed).1
}

test "a limit at or above each lift's seats gives the same day as none" (seed: u32, extra: u8) {
  sample = random_staffed_resort(seed)
  var plan = copy sample.plans[0]
  for id: LiftId, lift in sample.lifts { plan.gates[id].riders_per_chair = lift.seats + extra % 3 }
  for edit shift in plan.shifts { shift.gate.riders_per_chair = sample.lifts[shift.lift].seats }
  expect recorded(sample, plan, seed) == recorded(sample, sample.plans[0], seed)
}

// Lists each guest's speed on each descent of the Road, which is the only run for a beginner.
fn speeds_by_guest(drawn: Crowd, log: [(Int, Event)]) -> List<List<Int>> {
  var speeds = drawn.guests.map(_ => List<Int>())
  var set_off: List<Int?> = drawn.guests.map(_ => none)
  for (time, event) in log {
    :moved(guest, place) = event else continue
    if set_off[guest.id].take() is some(start) {
      speeds[guest.id].push((100 * at(0, 20)).ceil_div(time - start))
    }

    if place is :run(_) { set_off[guest.id] = time }
  }

  speeds
}

test "a descent's speed is the mean of the skier's own and a fresh one" {
  var sample = uniform(600, 2, at(9, 0), Abilities { blue: 1 })
  sample.lifts[0].chairs_per_hour = 1800
  sample.guests.speed_spread_percent = 20
  (drawn, log) = recorded(sample, sample.plans[0], 1)
  speeds = speeds_by_guest(drawn, log)

  // The mean is rounded down, so this finds the fresh speed or one less.
  fresh = drawn.guests.flat_map(guest => speeds[guest.id].map(speed => 2 * speed - guest.speed))
  expect Set.of(fresh).keys().sorted() == List.filled_by(42, i => 79 + i)
  expect 99 * fresh.size <= fresh.sum() <= 100 * fresh.size

  // By chance, about one skier in 20 has the same speed twice running.
  expect speeds.count(own => own[0] == own[1]) < 60
}

test "a seed repeats its day, and brings the same guests under each plan" {
  sample = valley()
  (drawn, log) = recorded(sample, sample.plans[0], 7)
  (other_drawn, other_log) = recorded(sample, sample.plans[1], 7)
  expect recorded(sample, sample.plans[0], 7) == (drawn, log)
  expect other_drawn == drawn and other_log != log
  expect recorded(sample, sample.plans[0], 8).0 != drawn
}

test "the same guests have different luck under another seed" {
  var sample = uniform(40, 1, at(9, 0), Abilities { black: 1 })
  sample.guests.stay_minutes = Stay { shortest: 120, longest: 120 }
  (drawn, log) = recorded(sample, sample.plans[0], 1)
  (other_drawn, other_log) = recorded(sample, sample.plans[0], 2)
  expect other_drawn == drawn and other_log != log
}
