// The report on one day under one plan.
import ./gate { Lane }
import ./resort { Level, LiftId, Plan, Resort, StationId, seconds_per_hour }
import ./tally { LiftTally, Stranding, Tally, Wait }
import ./wording { clock, labeled, percent, ratio, section }

data NamedLift { name: Str, figures: read LiftTally }

pub fn day_report(resort: Resort, plan: Plan, seed: u64, tally: Tally) -> Text uses nothing {
  total = tally.all_lifts(resort)
  var lifts = List<NamedLift>()
  for id: LiftId, lift in resort.lifts {
    lifts.push(NamedLift { name: lift.name, figures: tally.lifts[id] })
  }

  lifts.push(NamedLift { name: "All lifts", figures: total })
  guests = tally.crowd.guests.size.with_noun("guest", "guests")
  parties = tally.crowd.parties.size.with_noun("party", "parties")
  "{resort.name}, plan \"{plan.name}\", seed {seed}: {guests} in {parties}\n"
    + seats(lifts)
    + waits(lifts)
    + waits_by_hour(lifts, total.waits)
    + rides(tally)
    + stranded(resort, tally)
    + shifts(resort, plan, tally)
}

fn seats(lifts: [NamedLift]) -> Text {
  var rows: List<List<Text>> = [["Lift", "Chairs", "Riders", "Filled", "Empty", "Wasted"]]
  for NamedLift { name, figures } in lifts {
    rows.push([
      name,
      figures.chairs.with_commas(),
      figures.riders.with_commas(),
      percent(figures.riders, figures.riders + figures.empty_seats),
      figures.empty_seats.with_commas(),
      figures.wasted_seats.with_commas(),
    ])
  }

  section("Seats (a wasted one left empty while someone was waiting)", rows)
}

fn waits(lifts: [NamedLift]) -> Text {
  var rows: List<List<Text>> = [
    ["Lift", "Lane", "Waits", "Mean", "Median", "90%", "Longest", "After closing"],
  ]
  for lift in lifts {
    for lane in Lane.all {
      in_lane = lift.figures.waits.filter(wait => wait.lane == lane)
      if lane == :singles and in_lane.is_empty() { continue }
      seconds = in_lane.map(wait => wait.seconds).sorted()
      rows.push([
        lift.name,
        lane.name,
        in_lane.size.with_commas(),
        mean_minutes(in_lane),
        percentile_minutes(seconds, 50),
        percentile_minutes(seconds, 90),
        percentile_minutes(seconds, 100),
        in_lane.count(wait => wait.boarded_after_closing).with_commas(),
      ])
    }
  }

  section("Waits, in minutes", rows, text_columns: 2)
}

fn waits_by_hour(lifts: [NamedLift], all: [Wait]) -> Text {
  hours = Set.of(all.map(hour_of)).keys().sorted()
  if hours.is_empty() { return "" }

  var rows: List<List<Text>> = [labeled("Lift", hours.map(hour => "{hour.zero_pad(2)}h"))]
  for lift in lifts {
    means =
      hours.map(hour => mean_minutes(lift.figures.waits.filter(wait => hour_of(wait) == hour)))
    rows.push(labeled(lift.name, means))
  }

  section("Mean wait, by the hour in which it began", rows)
}

fn rides(tally: Tally) -> Text {
  var rows: List<List<Text>> = [
    ["Ability", "Guests", "Mean", "Fewest", "Median", "Most", "No ride"],
  ]
  for ability in Level.all {
    guests = tally.crowd.guests.filter(guest => guest.ability == ability)
    rows.push(rides_row(ability.name, guests.map(guest => tally.rides_by_guest[guest.id])))
  }

  rows.push(rides_row("All guests", tally.rides_by_guest))
  section("Rides per guest", rows)
}

fn rides_row(label: Str, counts: [Int]) -> List<Text> {
  sorted = counts.sorted()
  spread = [0, 50, 100].map(rank => percentile(sorted, rank).map(count => "{count}") else "-")
  labeled(label, [counts.size.with_commas(), ratio(counts.sum(), counts.size)])
    + spread
    + [counts.count(count => count == 0).with_commas()]
}

fn stranded(resort: Resort, tally: Tally) -> Text {
  if tally.stranded.is_empty() { return "\nNobody was stranded.\n" }

  var by_journey = Map<(StationId, StationId), List<Stranding>>()
  for stranding in tally.stranded {
    home = tally.crowd.parties[stranding.guest.party].home
    by_journey.get_or_insert((stranding.station, home), []).push(stranding)
  }

  var rows: List<List<Text>> = [["At", "Bound for", "Guests", "Parties", "First", "Last"]]
  for (station, home), stuck in by_journey {
    rows.push([
      resort.stations[station].name,
      resort.stations[home].name,
      stuck.size.with_commas(),
      Set.of(stuck.map(stranding => stranding.guest.party)).size.with_commas(),
      clock(stuck[0].time),
      clock(stuck[stuck.size - 1].time),
    ])
  }

  heading = "Stranded by closing times: {tally.stranded.size.with_noun("guest", "guests")}"
  section(heading, rows, text_columns: 2)
}

fn shifts(resort: Resort, plan: Plan, tally: Tally) -> Text {
  if plan.shifts.is_empty() { return "" }

  var rows: List<List<Text>> = [
    ["Attendant", "Lift", "Started", "Ended", "Late", "Overtime", "Riders"],
  ]
  for shift in plan.shifts {
    figures = tally.shifts[shift.id]
    rows.push([
      shift.attendant,
      resort.lifts[shift.lift].name,
      figures.started.map(clock) else "-",
      figures.ended.map(clock) else "-",
      ratio(figures.late_seconds, 60),
      ratio(figures.overtime_seconds, 60),
      figures.riders.with_commas(),
    ])
  }

  section("Shifts (late and overtime in minutes)", rows, text_columns: 2)
}

fn hour_of(wait: Wait) -> Int { wait.began / seconds_per_hour }

fn mean_minutes(sample: [Wait]) -> Text {
  ratio(sample.sum(wait => wait.seconds), 60 * sample.size)
}

fn percentile_minutes(sorted_seconds: [Int], rank: Int) -> Text {
  percentile(sorted_seconds, rank).map(seconds => ratio(seconds, 60)) else "-"
}

// Returns the least value that `rank` percent of them don't exceed, or none if there are no values.
fn percentile(sorted: [Int], rank: Int) -> Int? {
  sorted.get(max((sorted.size * rank).ceil_div(100), 1) - 1)
}

expect [0, 50, 51, 90, 100].map(rank => percentile([1, 2, 3, 4], rank) else 0) == [1, 2, 3, 4, 4]
expect percentile([], 50) is none
