// Holds each choice that a party makes in a day to the rules under "Choosing" in NOTES.md, given
// the signs at that moment. It tries every route, and uses none of the simulation's logic.
import ./crowd { Crowd, Party }
import ./events { Event, Place }
import ./resort { Level, Lift, LiftId, Resort, Run, RunId, StationId }

// A party that has gathered at a station.
type Crossroads {
  resort: read Resort,
  signs: [Int],
  party: Party,
  weakest: Level,
  station: StationId,
  now: Int,
  // The stations that it has left by lift since its last run.
  rode_from: [StationId],
}

type Move = ski(RunId) | queue(LiftId) | leave | stranded

// What the party assumes. `waits` is by lift.
data Guess { waits: [Int], speed: Int = 100, margin: Int = 0 }

// A move that leads to a lift that the party has time for, and the wait that it expects there.
data Outing { move: Move, wait: Int }

pub fn audit_choices(resort: Resort, crowd: Crowd, log: [(Int, Event)]) {
  var signs = resort.lifts.map(_ => 0), stations: List<StationId?> = crowd.parties.map(_ => none)
  var trails = crowd.parties.map(_ => List<StationId>())
  for (now, event) in log {
    if event is :sign_posted(lift, wait) { signs[Int(lift)] = wait }
    :moved(guest, place) = event else continue
    if place is :station(station) { stations[guest.party] = station }

    // The first of a party to leave a station shows its choice. The other audit sees to the rest.
    move = move_to(place) else continue
    station = stations[guest.party].take() else continue
    friends = crowd.guests.filter(other => other.party == guest.party)
    weakest = Level.all[friends.map(friend => Int(friend.ability)).min() else panic("no party")]
    party = crowd.parties[guest.party]
    here = Crossroads { resort, signs, party, weakest, station, now, rode_from: trails[party.id] }
    expect here.fair_moves().has(move)
    if move is :ski(_) { trails[party.id].clear() } else { trails[party.id].push(station) }
  }
}

fn move_to(place: Place) -> Move? {
  match place {
    :run(run) => :ski(run)
    :queue(lift, _) => :queue(lift)
    :home => :leave
    :stranded(_) => :stranded
    :station(_) | :chair(_) => none
  }
}

// Lists each move that some whim, or a tie, would allow.
fn Crossroads.fair_moves(self) -> List<Move> {
  outings = @outings()
  if outings.map(outing => outing.wait).min() is some(shortest) {
    longest = shortest + 60 * @resort.guests.whim_minutes
    return outings.filter(outing => outing.wait <= longest).map(outing => outing.move)
  }

  if @station == @party.home { return [:leave] }
  by_the_signs = @moves_home(Guess { waits: @signs })
  if not by_the_signs.is_empty() { return by_the_signs }

  waits = @signs.map(_ => 0)
  at_best = @moves_home(Guess { waits, speed: 100 + @resort.guests.speed_spread_percent })
  if at_best.is_empty() { [:stranded] } else { at_best }
}

fn Crossroads.outings(self) -> List<Outing> {
  careful = Guess { waits: @signs, margin: 60 * @resort.guests.margin_minutes }
  var outings = List<Outing>()
  for id: LiftId, lift in @resort.lifts {
    if @descends(lift) or (lift.start == @station and @rode_from.has(lift.end)) { continue }
    soonest = @now + (@ski_seconds(@station, lift.start) else continue)
    wait = max(lift.opens - soonest, 0) + @signs[Int(id)]
    for (move, joins) in @ways_to(id) {
      if max(joins, lift.opens) + @signs[Int(id)] >= @party.heads_home { continue }
      (end, time) = @after(:queue(id), joins, careful) else continue
      if not @finds_a_run(end, time, careful, [lift.start]) { continue }
      if @time_home(end, time, careful) is not none { outings.push(Outing { move, wait }) }
    }
  }

  outings
}

fn Crossroads.descends(self, lift: Lift) -> Bool {
  @resort.stations[lift.end].altitude < @resort.stations[lift.start].altitude
}

// Tries every chain of level or uphill lifts that keeps away from the visited stations.
fn Crossroads.finds_a_run(
  self,
  station: StationId,
  time: Int,
  guess: Guess,
  visited: [StationId],
) -> Bool {
  if visited.has(station) { return false }
  @moves_from(station).any(move => {
    :queue(id) = move else return true
    (next, ends) = @after(move, time, guess) else return false
    not @descends(@resort.lifts[id]) and @finds_a_run(next, ends, guess, visited + [station])
  })
}

// Lists each first move toward a lift, with when the party would then join its queue.
fn Crossroads.ways_to(self, id: LiftId) -> List<(Move, Int)> {
  start = @resort.lifts[id].start
  if start == @station { return [(:queue(id), @now)] }
  @moves_from(@station).filter_map(move => {
    :ski(run) = move else return none
    rest = try @ski_seconds(@resort.runs[run].bottom, start)
    (move, @now + @resort.runs[run].seconds + rest)
  })
}

fn Crossroads.ski_seconds(self, start: StationId, goal: StationId) -> Int? {
  if start == goal { return 0 }
  runs = @resort.runs.filter(run => run.top == start and @can_ski(run))
  runs.filter_map(run => run.seconds + try @ski_seconds(run.bottom, goal)).min()
}

fn Crossroads.can_ski(self, run: Run) -> Bool { Int(run.level) <= Int(@weakest) }

fn Crossroads.moves_home(self, guess: Guess) -> List<Move> {
  margin = @most_to_spare(@station, @now, guess) else return []
  @quickest_moves_home(Guess { ..guess, margin })
}

// Returns the most seconds, up to the margin, that one way home has to spare at all of its lifts.
fn Crossroads.most_to_spare(
  self,
  station: StationId,
  time: Int,
  guess: Guess,
  visited: [StationId] = [],
) -> Int? {
  if station == @party.home { return 60 * @resort.guests.margin_minutes }
  if visited.has(station) { return none }
  spares = @moves_from(station).filter_map(move => {
    (next, ends) = try @after(move, time, guess)
    later = try @most_to_spare(next, ends, guess, visited + [station])
    :queue(id) = move else return later
    min(later, @resort.lifts[id].closes - 1 - time)
  })

  spares.max()
}

fn Crossroads.quickest_moves_home(self, guess: Guess) -> List<Move> {
  soonest = @time_home(@station, @now, guess) else return []
  @moves_from(@station).filter(move => {
    @after(move, @now, guess) is some((next, time)) and @time_home(next, time, guess) == soonest
  })
}

fn Crossroads.time_home(
  self,
  station: StationId,
  time: Int,
  guess: Guess,
  visited: [StationId] = [],
) -> Int? {
  if station == @party.home { return time }
  if visited.has(station) { return none }
  times = @moves_from(station).filter_map(move => {
    (next, ends) = try @after(move, time, guess)
    @time_home(next, ends, guess, visited + [station])
  })

  times.min()
}

fn Crossroads.moves_from(self, station: StationId) -> List<Move> {
  var moves = List<Move>()
  for id: RunId, run in @resort.runs {
    if run.top == station and @can_ski(run) { moves.push(:ski(id)) }
  }

  for id: LiftId, lift in @resort.lifts {
    if lift.start == station { moves.push(:queue(id)) }
  }

  moves
}

// Returns where and when a move would end, or none if its lift would close too soon.
fn Crossroads.after(self, move: Move, time: Int, guess: Guess) -> (StationId, Int)? {
  match move {
    :ski(id) => {
      run = @resort.runs[id]
      (run.bottom, time + (100 * run.seconds).ceil_div(guess.speed))
    }
    :queue(id) => {
      lift = @resort.lifts[id]
      if lift.closes - time <= guess.margin { return none }
      boards = max(time, lift.opens) + guess.waits[Int(id)]
      (lift.end, boards + lift.ride_seconds)
    }
    :leave | :stranded => none
  }
}
