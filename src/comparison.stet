// The report that sets every plan beside the first.
import ./resort { Resort, seconds_per_hour }
import ./trial { DayCount, Outcome, Trial, Waiting, run_trials, seats_on }
import ./verdict { verdicts }
import ./wording { labeled, percent, ratio, section }

// With no clock or fresh random numbers to use, the same seed always gives the same report.
pub fn compare(resort: Resort, first_seed: u64, days: DayCount) -> Text uses tasks {
  trials = run_trials(resort, first_seed, days)
  "{resort.name}: {days.with_noun("day", "days")} from seed {first_seed}, "
    + "with the same guests under each plan\n"
    + overview(trials)
    + waits_by_lift(resort, trials)
    + shifts(resort, trials)
    + verdicts(resort, trials)
}

fn overview(trials: [Trial]) -> Text {
  var rows: List<List<Text>> = [
    ["Plan", "Filled", "Empty seats", "Wasted seats", "Wait", "Rides per guest", "Stranded"],
  ]
  for Trial { plan, days } in trials {
    seats = seats_on(days)
    rows.push([
      plan,
      percent(seats.filled, seats.all),
      rounded_mean(seats.all - seats.filled, days.size),
      rounded_mean(days.sum(day => i128(day.wasted_seats)), days.size),
      mean_minutes(days.map(day => day.waiting)),
      ratio(seats.filled, days.sum(day => day.guests)),
      mean_stranded(days.sum(day => day.stranded), days.size),
    ])
  }

  section("An average day (a wasted seat left empty while someone was waiting)", rows)
}

fn waits_by_lift(resort: Resort, trials: [Trial]) -> Text {
  var rows: List<List<Text>> = [labeled("Lift", trials.map(trial => trial.plan))]
  for at, lift in resort.lifts {
    means = trials.map(trial => mean_minutes(trial.days.map(day => day.waiting_by_lift[at])))
    rows.push(labeled(lift.name, means))
  }

  section("Mean wait, in minutes", rows)
}

fn shifts(resort: Resort, trials: [Trial]) -> Text {
  if resort.plans.all(plan => plan.shifts.is_empty()) { return "" }

  var rows: List<List<Text>> = [["Plan", "Hours", "Late", "Overtime", "Extra rides per hour"]]
  for at, Trial { plan, days } in trials {
    if resort.plans[at].shifts.is_empty() { continue }
    only_shifts_differ = resort.has_same_usual_gates(resort.plans[0], resort.plans[at])
    rows.push([
      plan,
      ratio(days.sum(day => day.worked_seconds), seconds_per_hour * days.size),
      ratio(days.sum(day => day.late_seconds), 60 * days.size),
      ratio(days.sum(day => day.overtime_seconds), 60 * days.size),
      if only_shifts_differ { extra_rides_per_hour(trials[0].days, days) } else { "-" },
    ])
  }

  section("Shifts on an average day (late and overtime in minutes)", rows)
}

fn extra_rides_per_hour(baseline: [Outcome], days: [Outcome]) -> Text {
  rides = days.sum(day => day.riders) - baseline.sum(day => day.riders)
  seconds = days.sum(day => day.worked_seconds) - baseline.sum(day => day.worked_seconds)
  if seconds <= 0 { return "-" }

  rate = ratio(rides * seconds_per_hour, seconds)
  if rate == "-0.0" { "0.0" } else { rate }
}

fn mean_minutes(days: [Waiting]) -> Text {
  ratio(days.sum(day => i128(day.seconds)), 60 * days.sum(day => day.waits))
}

fn rounded_mean(total: i128, days: Int) -> Text { Int((total + days / 2) / days).with_commas() }

// A reader takes 0.0 to mean that the plan strands nobody, so a rare stranding isn't rounded away.
fn mean_stranded(total: Int, days: Int) -> Text {
  mean = ratio(total, days)
  if mean == "0.0" and total > 0 { "<0.1" } else { mean }
}
