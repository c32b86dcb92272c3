// Follows a day's events as an inspector would, and holds them to the rules in NOTES.md. It uses
// none of the simulation's logic.
import ./crowd { Crowd, Guest, Party }
import ./events { Departure, Event, Place }
import ./resort { Plan, Resort, StationId }
import ./shift_audit { Span, admits_singles, gate_at, spans_in }

data Sighting { place: Place, since: Int }

type Audit {
  resort: read Resort,
  plan: read Plan,
  spans: List<Span>,
  crowd: read Crowd,
  // These are by guest, and none until they arrive.
  sightings: List<Sighting?>,
  boarding: List<Guest> = [],
  chairs_by_lift: List<Int>,
}

pub fn audit(resort: Resort, plan: Plan, crowd: Crowd, log: [(Int, Event)]) {
  var inspector = Audit {
    resort,
    plan,
    spans: spans_in(plan, log),
    crowd,
    sightings: crowd.guests.map(_ => none),
    chairs_by_lift: resort.lifts.map(_ => 0),
  }

  expect log.map(((time, _)) => time).is_sorted()
  for (time, event) in log {
    match event {
      :moved(guest, place) => inspector.see_move(time, guest, place)
      :chair_left(departure) => inspector.see_chair(time, departure)
      :queue_measured(_) | :sign_posted(_, _) | :shift(_) => {}
    }
  }

  expect inspector.sightings.all(last => last?.place is some(:home | :stranded(_)))
  for id, lift in resort.lifts {
    expect inspector.chairs_by_lift[id] * 3600 >= (lift.closes - lift.opens) * lift.chairs_per_hour
  }
}

// Each move has to start from the one place where the guest was last seen.
fn Audit.see_move(edit self, time: Int, guest: Guest, place: Place) {
  party = @crowd.parties[guest.party]
  expect guest == @crowd.guests[guest.id]
  if @sightings[guest.id] is some(last) {
    @check_move(guest, party, last, Sighting { place, since: time })
  } else {
    expect place == :station(party.home) and time == party.arrives
  }

  if place is :chair(_) { @boarding.push(guest) }
  @sightings[guest.id] = Sighting { place, since: time }
}

fn Audit.check_move(self, guest: Guest, party: Party, last: Sighting, next: Sighting) {
  elapsed = next.since - last.since
  match (last.place, next.place) {
    (:station(station), :queue(id, lane)) => {
      expect @resort.lifts[id].start == station and next.since < @resort.lifts[id].closes
      expect lane == :main
        or (party.agrees_to_singles and admits_singles(@plan, @spans, id, next.since))
    }
    (:queue(id, _), :chair(boarded)) => expect id == boarded
    (:chair(id), :station(station)) => {
      expect (station, elapsed) == (@resort.lifts[id].end, @resort.lifts[id].ride_seconds)
    }
    (:station(station), :run(id)) => {
      expect @resort.runs[id].top == station and Int(@resort.runs[id].level) <= Int(guest.ability)
    }
    (:run(id), :station(station)) => {
      (run, spread) = (@resort.runs[id], @resort.guests.speed_spread_percent)
      expect run.bottom == station
      expect (elapsed - 1) * (100 - spread) < run.seconds * 100 <= elapsed * (100 + spread)

      // Their own speed is half of it, which narrows that range.
      (slowest, fastest) = ((guest.speed + 100 - spread) / 2, (guest.speed + 100 + spread) / 2)
      expect (elapsed - 1) * slowest < run.seconds * 100 <= elapsed * fastest
    }
    (:station(station), :home) => expect station == party.home
    (:station(station), :stranded(stuck)) => {
      expect station == stuck and not @could_get_home(party, station, next.since)
    }
    else => panic("guest {guest.id} jumped from {last.place} to {next.place}")
  }

  // Nobody leaves a station before their friends have reached it.
  if last.place is :station(_) {
    for friend in @members(party) {
      seen = @sightings[friend.id] else panic("a friend hasn't arrived")
      expect seen.place == last.place or seen == next
    }
  }
}

fn Audit.see_chair(edit self, time: Int, departure: Departure) {
  lift = @resort.lifts[departure.lift]
  expect time == lift.opens + @chairs_by_lift[Int(departure.lift)] * 3600 / lift.chairs_per_hour
  expect departure.riders == @boarding.size and departure.riders <= lift.seats
  expect time < lift.closes or departure.riders > 0
  expect departure.left_waiting
    == @sightings.count(seen => seen?.place is some(:queue(id, _)) and id == departure.lift)

  limit = gate_at(@plan, @spans, departure.lift, time).riders_per_chair
  for rider in @boarding {
    party = @crowd.parties[rider.party]
    is_split = @boarding.count(other => other.party == party.id) < party.size
    expect not is_split or party.size > lift.seats or party.agrees_to_singles

    // A chair only goes over its gate's limit for one whole party that may not be split.
    if departure.riders > limit {
      expect not is_split and party.size == departure.riders and not party.agrees_to_singles
    }
  }

  @boarding.clear()
  @chairs_by_lift[Int(departure.lift)] += 1
}

fn Audit.members(self, party: Party) -> List<Guest> {
  @crowd.guests.filter(guest => guest.party == party.id)
}

// Tries every route that visits no station twice, at top speed and with no queues.
fn Audit.could_get_home(
  self,
  party: Party,
  station: StationId,
  time: Int,
  visited: [StationId] = [],
) -> Bool {
  if station == party.home { return true }
  if visited.has(station) { return false }
  path = visited + [station]
  by_run = @resort.runs.any(run => {
    seconds = (run.seconds * 100).ceil_div(100 + @resort.guests.speed_spread_percent)
    run.top == station
      and @members(party).all(guest => Int(run.level) <= Int(guest.ability))
      and @could_get_home(party, run.bottom, time + seconds, path)
  })

  by_run or @resort.lifts.any(lift => {
    lift.start == station
      and time < lift.closes
      and @could_get_home(party, lift.end, max(time, lift.opens) + lift.ride_seconds, path)
  })
}
