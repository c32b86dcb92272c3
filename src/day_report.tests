// Works out each row of the report again, straight from the day's events and without the tally.
import ./crowd { Crowd, Guest }
import ./events { Departure, Event, Place }
import ./piste_map { PisteMap }
import ./recording { recorded }
import ./resort { Lift }
import ./samples { random_limited_resort, random_resort, random_staffed_resort }
import ./shift_audit { spans_in }
import ./tally { tally_day }

data Move { time: Int, guest: Guest, place: Place }
data Queueing { lift: LiftId, lane: Lane, began: Int, seconds: Int, is_late: Bool }

// One lift's share of the day, or that of all lifts.
data Scope { name: Text, chairs: List<Departure>, waits: List<Queueing> }

fn expected_rows(resort: Resort, seed: Int) -> List<Text> {
  (crowd, log) = recorded(resort, resort.plans[0], seed)
  var moves = List<Move>(), chairs = List<Departure>()
  for (time, event) in log {
    if event is :moved(guest, place) { moves.push(Move { time, guest, place }) }
    if event is :chair_left(departure) { chairs.push(departure) }
  }

  days = crowd.guests.map(guest => moves.filter(move => move.guest == guest))
  waits = days.flat_map(day => queueings(resort.lifts, day))
  var scopes = List<Scope>()
  for id: LiftId, lift in resort.lifts {
    scopes.push(Scope {
      name: lift.name,
      chairs: chairs.filter(chair => chair.lift == id),
      waits: waits.filter(wait => wait.lift == id),
    })
  }

  scopes.push(Scope { name: "All lifts", chairs, waits })
  scopes.map(scope => seat_row(resort.lifts, scope))
    + scopes.flat_map(wait_rows)
    + hour_rows(scopes, waits)
    + Level.all.map(
      level => ride_row(level.name, days.filter(day => day[0].guest.ability == level))
    )
    + [ride_row("All guests", days)]
    + stranded_rows(resort, crowd, moves)
    + shift_rows(resort, resort.plans[0], log)
}

fn queueings(lifts: [Lift], day: [Move]) -> List<Queueing> {
  var waits = List<Queueing>()
  for at, move in day {
    :queue(lift, lane) = move.place else continue
    (began, next) = (max(move.time, lifts[Int(lift)].opens), day[at + 1])
    is_late = next.time >= lifts[Int(lift)].closes
    waits.push(Queueing { lift, lane, began, seconds: next.time - began, is_late })
  }

  waits
}

fn seat_row(lifts: [Lift], scope: Scope) -> Text {
  seats = scope.chairs.sum(chair => lifts[Int(chair.lift)].seats)
  riders = scope.chairs.sum(chair => chair.riders)
  wasted =
    scope.chairs.sum(chair => min(lifts[Int(chair.lift)].seats - chair.riders, chair.left_waiting))
  "{scope.name} {scope.chairs.size} {riders} {percent(riders, seats)} {seats - riders} {wasted}"
}

fn wait_rows(scope: Scope) -> List<Text> {
  Lane.all.filter_map(lane => {
    waits = scope.waits.filter(wait => wait.lane == lane)
    if lane == :singles and waits.is_empty() { return none }
    seconds = waits.map(wait => wait.seconds)
    spread = [50, 90, 100].map(share => covering(seconds, share).map(n => ratio(n, 60)) else "-")
    "{scope.name} {lane.name} {waits.size} {ratio(seconds.sum(), 60 * waits.size)} "
      + "{spread.join(" ")} {waits.count(wait => wait.is_late)}"
  })
}

fn hour_rows(scopes: [Scope], all: [Queueing]) -> List<Text> {
  if all.is_empty() { return [] }
  hours =
    List.filled_by(48, hour => hour).filter(hour => all.any(wait => wait.began / 3600 == hour))
  scopes.map(scope => {
    means = hours.map(hour => {
      waits = scope.waits.filter(wait => wait.began / 3600 == hour)
      ratio(waits.sum(wait => wait.seconds), 60 * waits.size)
    })

    "{scope.name} {means.join(" ")}"
  })
}

fn ride_row(label: Str, days: [List<Move>]) -> Text {
  rides = days.map(day => day.count(move => move.place is :chair(_)))
  spread = [rides.min(), covering(rides, 50), rides.max()].map(n => n.map(v => "{v}") else "-")
  "{label} {rides.size} {ratio(rides.sum(), rides.size)} {spread.join(" ")} "
    + "{rides.count(count => count == 0)}"
}

fn stranded_rows(resort: Resort, crowd: Crowd, moves: [Move]) -> List<Text> {
  var by_names = Map<Text, List<Move>>()
  for move in moves {
    :stranded(station) = move.place else continue
    home = crowd.parties[move.guest.party].home
    names = "{resort.stations[station].name} {resort.stations[home].name}"
    by_names.get_or_insert(names, []).push(move)
  }

  by_names.map((names, stuck) => {
    parties = crowd.parties.count(party => stuck.any(move => move.guest.party == party.id))
    times = stuck.map(move => move.time).sorted()
    "{names} {stuck.size} {parties} {clock(times[0])} {clock(times[times.size - 1])}"
  })
}

fn shift_rows(resort: Resort, plan: Plan, log: [(Int, Event)]) -> List<Text> {
  spans = spans_in(plan, log)
  plan.shifts.map(shift => {
    (names, span) = ("{shift.attendant} {resort.lifts[shift.lift].name}", spans[shift.id])
    (some(start), some(end)) = (span.started, span.ended)
      else return "{names} - - {ratio(shift.until - shift.from, 60)} 0.0 0"
    riders = log.count(((time, event)) => {
      start <= time < end and event is :moved(_, :chair(lift)) and lift == shift.lift
    })

    "{names} {clock(start)} {clock(end)} {ratio(start - shift.from, 60)} "
      + "{ratio(end - shift.until, 60)} {riders}"
  })
}

// Returns the least value that at least this percentage of them don't exceed.
fn covering(values: [Int], share: Int) -> Int? {
  values.filter(value => 100 * values.count(other => other <= value) >= share * values.size).min()
}

// Returns the tables' rows, without their headings, padding or commas.
fn printed_rows(report: Str) -> List<Text> {
  var rows = List<Text>()
  for part in report.replace(",", "").split_text("\n\n") {
    for at, line in part.lines() {
      if at >= 2 { rows.push(line.words().list().join(" ")) }
    }
  }

  rows
}

type Sample = plain | staffed | limited

test "every figure in the report follows from the day's events" {
  set_time_limit(120s)
  kind = each(Sample.all)
  for seed in 0..100 {
    sample = match kind {
      :plain => random_resort(seed)
      :staffed => random_staffed_resort(seed)
      :limited => random_limited_resort(seed)
    }

    tally = tally_day(PisteMap(sample), sample.plans[0], seed)
    report = day_report(sample, sample.plans[0], u64(seed), tally)
    expect printed_rows(report) == expected_rows(sample, seed)
  }
}
