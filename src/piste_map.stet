// Works out where a party can go, and how soon it can be there.
part proofs/piste_map

import ./crowd { Speed }
import ./journey { Leg, Stop, Traveler, after_leg, is_cut_off, leads_to }
import ./resort { Level, Lift, LiftId, Resort, Run, RunId, StationId, seconds_per_hour }

// One way to leave a station.
pub type Step = ski(RunId) | ride(LiftId)

pub type Times = SideTable<StationId, Int?>

pub type PisteMap {
  pub readonly resort: read Resort,
  steps: SideTable<StationId, List<Step>>,
  // For each ability and station, when a party that set out at midnight would reach the others.
  ski_times: List<List<Times>>,
}
  // No run or lift is left off the map.
  claim every step: Step { is_listed(@resort, @steps, step) }

spec fn start_of(resort: Resort, step: Step) -> StationId? {
  match step {
    :ski(id) => (try resort.runs.get(Int(id))).top
    :ride(id) => (try resort.lifts.get(Int(id))).start
  }
}

spec fn is_listed(resort: Resort, steps: SideTable<StationId, List<Step>>, step: Step) -> Bool {
  station = start_of(resort, step) else return true
  steps.items.get(Int(station)) is some(listed) and listed.has(step)
}

// What a party assumes as it plans.
pub data Outlook {
  waits: read SideTable<LiftId, Int>,
  speed: Speed = 100,
  // How long before a lift closes they want to have joined its queue.
  margin: Size = 0,
}

// They'd take any lift until it closes, and expect no queues.
pub spec fn Outlook.is_unhindered(self) -> Bool {
  @margin == 0 and every wait in @waits.items { wait == 0 }
}

const midnight = 24 * seconds_per_hour

pub fn PisteMap.new(resort: Resort) -> PisteMap {
  var steps = SideTable<StationId, List<Step>>.filled(resort.stations, [])
  for id: RunId, run in resort.runs {
    invariant every done: RunId {
      if Int(done) < Int(id) { is_listed(resort, steps, :ski(done)) }
    }

    steps[run.top].push(:ski(id))
  }

  for id: LiftId, lift in resort.lifts { steps[lift.start].push(:ride(id)) }

  var map = PisteMap { resort, steps, ski_times: [] }
  waits = no_waits(resort)
  for ability in Level.all {
    var rows = List<Times>()
    for start: StationId, _ in resort.stations {
      // Every lift has closed by midnight, so a search that starts then only uses runs.
      rows.push(map.earliest_times(start, midnight, ability, Outlook { waits }))
    }

    map.ski_times.push(rows)
  }

  map
}

pub fn no_waits(resort: Resort) -> SideTable<LiftId, Int> {
  SideTable<LiftId, Int>.filled(resort.lifts, 0)
}

pub fn descent_seconds(run: Run, speed: Speed) -> Int { (run.seconds * 100).ceil_div(speed) }

pub fn PisteMap.steps_from(self, station: StationId) -> [Step] { @steps[station] }

pub fn PisteMap.allows(self, step: Step, ability: Level) -> Bool {
  match step {
    :ski(run) => @resort.runs[run].level.rank <= ability.rank
    :ride(_) => true
  }
}

fn PisteMap.has_run_from(self, station: StationId, ability: Level) -> Bool {
  @steps[station].any(step => step is :ski(_) and @allows(step, ability))
}

pub fn PisteMap.end_of(self, step: Step) -> StationId {
  match step {
    :ski(run) => @resort.runs[run].bottom
    :ride(lift) => @resort.lifts[lift].end
  }
}

pub fn PisteMap.goes_downhill(self, lift: Lift) -> Bool {
  @resort.stations[lift.end].altitude < @resort.stations[lift.start].altitude
}

// Returns when a step that's begun now would end, or none if the outlook rules out its lift.
// Whoever joins a queue is carried, so the wait there only makes the step end later.
pub fn PisteMap.end_time(self, step: Step, now: Int, outlook: Outlook) -> Int? {
  match step {
    :ski(run) => now + descent_seconds(@resort.runs[run], outlook.speed)
    :ride(id) => {
      lift = @resort.lifts[id]
      if now + outlook.margin >= lift.closes { return none }
      @boarding_time(id, now, outlook) + lift.ride_seconds
    }
  }
}

pub fn PisteMap.boarding_time(self, lift: LiftId, joins: Int, outlook: Outlook) -> Int {
  max(joins, @resort.lifts[lift].opens) + outlook.waits[lift]
}

// Returns the map's time for the quickest way by runs alone, or none if there's no such way.
pub fn PisteMap.ski_seconds(self, start: StationId, goal: StationId, ability: Level) -> Int? {
  (try @ski_times[Int(ability)][Int(start)][goal]) - midnight
}

// Whether any runs and lifts would take a party that sets out now from `start` to `goal`.
pub fn PisteMap.can_reach(
  self,
  start: StationId,
  goal: StationId,
  now: Int,
  ability: Level,
  outlook: Outlook,
) -> Bool {
  // Runs never close, so a way by runs alone needs no search.
  if @ski_seconds(start, goal, ability) is not none { return true }
  @earliest_times(start, now, ability, outlook)[goal] is not none
}

// Whether a run within this ability starts at the lift's end, or more lifts lead on to one in time.
// None of those may go downhill, or back to this lift's start.
pub fn PisteMap.leads_to_skiing(
  self,
  id: LiftId,
  joins: Int,
  ability: Level,
  outlook: Outlook,
) -> Bool {
  first = @resort.lifts[id]

  // Most lifts end at a run, and need no search.
  if @has_run_from(first.end, ability) { return true }

  arrives = @end_time(:ride(id), joins, outlook) else return false
  var is_reached = SideTable<StationId, Bool>.filled(@resort.stations, false)
  var frontier = Heap<(Int, StationId)>()
  frontier.push((arrives, first.end), (a, b) => a.0 < b.0)
  while frontier.pop((a, b) => a.0 < b.0) is some((time, station)) {
    if is_reached[station] { continue }  // It was reached sooner by another way.
    if @has_run_from(station, ability) { return true }
    is_reached[station] = true
    for step in @steps[station] {
      :ride(next) = step else continue
      lift = @resort.lifts[next]
      if @goes_downhill(lift) or lift.end == first.start { continue }
      ends = @end_time(step, time, outlook) else continue
      frontier.push((ends, lift.end), (a, b) => a.0 < b.0)
    }
  }

  false
}

// Returns the soonest that a party could be at each station, by Dijkstra's algorithm. That's sound
// here because setting out later never gets anyone there sooner.
pub fn PisteMap.earliest_times(
  self,
  start: StationId,
  now: Int,
  ability: Level,
  outlook: Outlook,
) -> Times {
  // With no queues, it finds every station that any journey leads to.
  claim every goal: StationId {
    if outlook.is_unhindered() and time_at(result, goal) is none {
      who = Traveler { ability, speed: outlook.speed }
      is_cut_off(@resort, who, Stop { station: start, time: now }, goal)
    }
  }

  spec who = Traveler { ability, speed: outlook.speed }
  var times = Times.filled(@resort.stations, none), frontier = Heap<(Int, StationId)>()
  times[start] = now
  frontier.push((now, start), (a, b) => a.0 < b.0)
  while frontier.pop((a, b) => a.0 < b.0) is some((time, station)) {
    // Each station that has been reached is on the frontier, or else every leg from it was tried.
    invariant every other: StationId {
      if outlook.is_unhindered() and time_at(times, other) is some(reached) {
        frontier.items().has((reached, other))
          or is_explored(@resort, who, times, Stop { station: other, time: reached })
      }
    }

    if times[station] != time { continue }  // A quicker way here was found since.
    for at, step in @steps[station] {
      invariant is_there_by(times, Stop { station: start, time: now })
      invariant every other: StationId {
        if outlook.is_unhindered() and time_at(times, other) is some(reached) {
          (other == station and reached == time)
            or frontier.items().has((reached, other))
            or is_explored(@resort, who, times, Stop { station: other, time: reached })
        }
      }

      invariant every leg: Leg {
        if outlook.is_unhindered() and @steps[station][..at].has(leg.step) {
          is_no_quicker(@resort, who, times, Stop { station, time }, leg)
        }
      }

      if not @allows(step, ability) { continue }
      ends = @end_time(step, time, outlook) else continue
      next = @end_of(step)
      if times[next] is some(best) and best <= ends { continue }
      times[next] = ends
      frontier.push((ends, next), (a, b) => a.0 < b.0)
    }
  }

  prove every goal: StationId, legs: [Leg] {
    if outlook.is_unhindered()
        and leads_to(@resort, who, Stop { station: start, time: now }, legs, goal) {
      time_at(times, goal) is not none
    }
  } by {
    finds_the_goal(@resort, who, times, Stop { station: start, time: now }, legs, goal)
  }

  times
}

pub spec fn time_at(times: Times, station: StationId) -> Int? { try times.items.get(Int(station)) }
