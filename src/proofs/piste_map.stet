// Why the search in earliest_times misses no station.
part of piste_map

spec fn is_there_by(times: Times, stop: Stop) -> Bool {
  time_at(times, stop.station) is some(time) and time <= stop.time
}

// Whether taking this leg would improve on none of the times.
spec fn is_no_quicker(resort: Resort, who: Traveler, times: Times, from: Stop, leg: Leg) -> Bool {
  if after_leg(resort, who, from, leg) is some(next) { is_there_by(times, next) } else { true }
}

spec fn is_explored(resort: Resort, who: Traveler, times: Times, from: Stop) -> Bool {
  every leg: Leg { is_no_quicker(resort, who, times, from, leg) }
}

spec fn is_all_explored(resort: Resort, who: Traveler, times: Times) -> Bool {
  every station: StationId {
    if time_at(times, station) is some(time) {
      is_explored(resort, who, times, Stop { station, time })
    }
  }
}

// If no single leg improves on the times, no journey can leave the stations that have one.
proof fn finds_the_goal(
  resort: Resort,
  who: Traveler,
  times: Times,
  from: Stop,
  legs: [Leg],
  goal: StationId,
) {
  claim if is_all_explored(resort, who, times)
      and is_there_by(times, from)
      and leads_to(resort, who, from, legs, goal) {
    time_at(times, goal) is not none
  }

  if legs.first() is some(first) and after_leg(resort, who, from, first) is some(next) {
    finds_the_goal(resort, who, times, next, legs[1..], goal)
  }
}
