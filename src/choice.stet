// Decides what a party does next, once it has gathered at a station.
import random { Rng }
import ./crowd { Party, top_speed }
import ./journey { Leg, Stop, Traveler, after_leg, is_cut_off, leads_to }
import ./piste_map { Outlook, PisteMap, Step, no_waits }
import ./resort { Level, Lift, LiftId, StationId }

pub type Choice = go(Step) | leave | stranded

// `ability` is that of the party's weakest skier, and `signs` has the waits that are posted.
pub data Situation {
  party: Party,
  ability: Level,
  station: StationId,
  // The stations where it has been since its last run ended, or since it arrived.
  visited: [StationId],
  now: Int,
  signs: read SideTable<LiftId, Int>,
}

pub fn choose(map: PisteMap, here: Situation, edit rng: Rng) -> Choice {
  claim if result is :go(step) {
    map.allows(step, here.ability) and is_open(map, step, here.now)
  }

  // A party only rides downhill, or back to where it has been, as a step on its way home.
  claim if result is :go(:ride(lift)) and not rides_onward(map, here, lift) {
    here.station != here.party.home and step_home returned some(Step.ride(lift))
  }

  claim if result is :leave { here.station == here.party.home }
  claim if result is :stranded { here.station != here.party.home }
  claim if result is :stranded {
    has_no_way_home(map, here, 100 + map.resort.guests.speed_spread_percent)
  }

  if step_to_next_lift(map, here, edit rng) is some(step) { return :go(step) }
  if here.station == here.party.home { return :leave }
  if step_home(map, here, Outlook { waits: here.signs }) is some(step) { return :go(step) }

  // The signs may be wrong, so they keep trying while the fastest skier could do it with no queues.
  waits = no_waits(map.resort)
  at_best = Outlook { waits, speed: top_speed(map.resort.guests) }
  if step_home(map, here, at_best) is some(step) { :go(step) } else { :stranded }
}

// A run never closes, and a lift's lanes may be joined until its closing time.
pub spec fn is_open(map: PisteMap, step: Step, time: Int) -> Bool {
  :ride(id) = step else return true
  map.resort.lifts.get(Int(id)) is some(lift) and time < lift.closes
}

pub spec fn rides_onward(map: PisteMap, here: Situation, id: LiftId) -> Bool {
  lift = map.resort.lifts.get(Int(id)) else return false
  is_level_or_uphill(map, id) and not here.visited.has(lift.end)
}

spec fn is_level_or_uphill(map: PisteMap, id: LiftId) -> Bool {
  lift = map.resort.lifts.get(Int(id)) else return false
  start = map.resort.stations.get(Int(lift.start)) else return false
  end = map.resort.stations.get(Int(lift.end)) else return false
  end.altitude >= start.altitude
}

pub spec fn has_no_way_home(map: PisteMap, here: Situation, speed: Int) -> Bool {
  who = Traveler { ability: here.ability, speed }
  is_cut_off(map.resort, who, Stop { station: here.station, time: here.now }, here.party.home)
}

// Returns a step toward the most appealing lift that the party would ride for fun.
fn step_to_next_lift(map: PisteMap, here: Situation, edit rng: Rng) -> Step? {
  claim if result is some(step) {
    map.allows(step, here.ability) and is_open(map, step, here.now)
  }

  claim if result is some(:ride(lift)) { rides_onward(map, here, lift) }

  careful = Outlook { waits: here.signs, margin: map.resort.guests.margin_minutes * 60 }
  var steps = copy map.steps_from(here.station)
  rng.shuffle(edit steps)
  for lift in lifts_by_appeal(map, here, careful, edit rng) {
    for step in steps {
      if would_pick(map, here, lift, step, careful) { return step }
    }
  }

  none
}

// Every condition on a ride for fun is in one of the next two functions: a party first considers a
// lift, and may then pick it.
//
// Don't move a condition from one to the other. A whim is drawn for each lift that's considered, so
// that would change all of the party's later luck, and a seed would no longer give the same day.

// Returns the soonest that the party could ski to this lift, or none if it's out of the question.
fn consider(map: PisteMap, here: Situation, lift: Lift) -> Int? {
  if map.goes_downhill(lift) { return none }  // That's only a way home.
  here.now + (try map.ski_seconds(here.station, lift.start, here.ability))
}

// `first` is the step that the party would take now: the lift itself, or a run toward it.
fn would_pick(map: PisteMap, here: Situation, lift: LiftId, first: Step, outlook: Outlook) -> Bool {
  claim if result {
    map.allows(first, here.ability) and is_open(map, first, here.now)
  }

  claim if result and first is :ride(ridden) {
    ridden == lift and not here.visited.has(map.resort.lifts[lift].end)
  }

  if not map.allows(first, here.ability) { return false }
  joins = joining_time(map, here, first, lift, outlook) else return false
  gets_off = map.end_time(:ride(lift), joins, outlook) else return false
  rides_in_a_circle = first is :ride(_) and here.visited.has(map.end_of(first))
  boards_within_stay = map.boarding_time(lift, joins, outlook) < here.party.heads_home
  not rides_in_a_circle
    and boards_within_stay
    and map.can_reach(map.end_of(:ride(lift)), here.party.home, gets_off, here.ability, outlook)
    and map.leads_to_skiing(lift, joins, here.ability, outlook)
}

// Lists the lifts that the party considers, shortest wait first. A random whim is added to
// each wait, or else everyone would make for the same lift.
fn lifts_by_appeal(
  map: PisteMap,
  here: Situation,
  outlook: Outlook,
  edit rng: Rng,
) -> List<LiftId> {
  claim every lift in result { is_level_or_uphill(map, lift) }

  var ranked = List<(Int, LiftId)>()
  for id: LiftId, lift in map.resort.lifts {
    joins = consider(map, here, lift) else continue
    whim = rng.between(0, map.resort.guests.whim_minutes * 60)
    ranked.push((map.boarding_time(id, joins, outlook) - joins + whim, id))
  }

  ranked.sort_by(((wait, _)) => wait)
  ranked.map(((_, id)) => id)
}

// Returns when the party would join this lift's queue if it began with this step, or none if the
// step doesn't lead there.
fn joining_time(
  map: PisteMap,
  here: Situation,
  step: Step,
  lift: LiftId,
  outlook: Outlook,
) -> Int? {
  if step is :ride(other) {
    return if other == lift { here.now } else { none }
  }

  rest = try map.ski_seconds(map.end_of(step), map.resort.lifts[lift].start, here.ability)
  (try map.end_time(step, here.now, outlook)) + rest
}

// Returns the first step of the quickest way home that keeps as much of the party's margin as any
// does. A party that has fallen behind its plan thus doesn't give up the rest to be home sooner.
fn step_home(map: PisteMap, here: Situation, outlook: Outlook) -> Step? {
  claim if result is some(step) {
    map.allows(step, here.ability) and is_open(map, step, here.now)
  }

  claim if result is none and outlook.is_unhindered() and here.station != here.party.home {
    has_no_way_home(map, here, outlook.speed)
  }

  whole = map.resort.guests.margin_minutes * 60
  with_margin = quickest_step_home(map, here, Outlook { ..outlook, margin: whole })
  if with_margin is not none { return with_margin }

  margin = whole.partition_point(seconds => {
    quickest_step_home(map, here, Outlook { ..outlook, margin: seconds + 1 }) is not none
  })

  quickest_step_home(map, here, Outlook { ..outlook, margin })
}

fn quickest_step_home(map: PisteMap, here: Situation, outlook: Outlook) -> Step? {
  claim if result is some(step) {
    map.allows(step, here.ability) and is_open(map, step, here.now)
  }

  claim if result is none and outlook.is_unhindered() and here.station != here.party.home {
    has_no_way_home(map, here, outlook.speed)
  }

  var best: Step? = none, soonest = 0
  for at, step in map.steps_from(here.station) {
    invariant every leg: Leg {
      if best is none
          and outlook.is_unhindered()
          and map.steps_from(here.station)[..at].has(leg.step) {
        is_dead_end(map, here, outlook.speed, here.now, leg)
      }
    }

    if not map.allows(step, here.ability) { continue }
    time = time_home(map, here, step, here.now, outlook) else continue
    if best is none or time < soonest {
      best = step
      soonest = time
    }
  }

  best
}

fn time_home(map: PisteMap, here: Situation, first: Step, starts: Int, outlook: Outlook) -> Int? {
  claim every leg: Leg {
    if result is none and outlook.is_unhindered() and leg.step == first {
      is_dead_end(map, here, outlook.speed, starts, leg)
    }
  }

  ends = try map.end_time(first, starts, outlook)
  map.earliest_times(map.end_of(first), ends, here.ability, outlook)[here.party.home]
}

spec fn is_dead_end(map: PisteMap, here: Situation, speed: Int, time: Int, leg: Leg) -> Bool {
  who = Traveler { ability: here.ability, speed }
  next = after_leg(map.resort, who, Stop { station: here.station, time }, leg) else return true
  is_cut_off(map.resort, who, next, here.party.home)
}
