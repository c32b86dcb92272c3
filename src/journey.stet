// What it means that a skier could get somewhere. Only claims use this. It's written from the
// resort alone, so that a slip in the piste map's search can't hide behind it.
import ./piste_map { Step }
import ./resort { Level, Resort, StationId }

// A run or a ride, and when it begins. A skier may wait for as long as they like before it. A ride
// begins when they join the lane, and whoever does that before closing is carried.
pub spec data Leg { step: Step, begins: Int }

pub spec data Stop { station: StationId, time: Int }

pub spec data Traveler { ability: Level, speed: Int }

// This doesn't use the levels' ranks, so that a slip in those can't hide behind it.
pub spec fn can_ski(ability: Level, run: Level) -> Bool {
  run == :blue or run == ability or ability == :black
}

// Returns where and when a leg ends, or none if it can't be taken from this stop.
pub spec fn after_leg(resort: Resort, who: Traveler, from: Stop, leg: Leg) -> Stop? {
  if leg.begins < from.time { return none }
  match leg.step {
    :ski(id) => {
      run = try resort.runs.get(Int(id))
      if run.top != from.station or not can_ski(who.ability, run.level) { return none }
      if who.speed <= 0 { return none }
      Stop { station: run.bottom, time: leg.begins + (run.seconds * 100).ceil_div(who.speed) }
    }
    :ride(id) => {
      lift = try resort.lifts.get(Int(id))
      if lift.start != from.station or leg.begins >= lift.closes { return none }
      Stop { station: lift.end, time: max(leg.begins, lift.opens) + lift.ride_seconds }
    }
  }
}

pub spec fn leads_to(
  resort: Resort,
  who: Traveler,
  from: Stop,
  legs: [Leg],
  goal: StationId,
) -> Bool {
  first = legs.first() else return from.station == goal
  after_leg(resort, who, from, first) is some(next) and leads_to(resort, who, next, legs[1..], goal)
}

// No journey of any length gets there, even with no queues.
pub spec fn is_cut_off(resort: Resort, who: Traveler, from: Stop, goal: StationId) -> Bool {
  every legs: [Leg] { not leads_to(resort, who, from, legs, goal) }
}
