// The report that sets every plan beside the first.
import ./resort { Resort, seconds_per_hour }
import ./trial { DayCount, Outcome, Seats, Trial, Waiting, run_trials, seats_on }
import ./verdict { Effects, Totals, Trend, trend, verdict }
import ./wording { labeled, percent, ratio, section }

// A change only matters if it reaches both this share of the baseline's figure and this amount.
// Otherwise a queue that has just moved would be judged by a steady difference of a few seconds.
data Threshold { share: F64 = 0.0, amount: F64 = 0.0 }

const wait_threshold = Threshold { share: 0.1, amount: 15.0 }
const no_threshold = Threshold {}

// With no clock or fresh random numbers to use, the same seed always gives the same report.
pub fn compare(resort: Resort, first_seed: u64, days: DayCount) -> Text uses tasks {
  trials = run_trials(resort, first_seed, days)
  "{resort.name}: {days.with_noun("day", "days")} from seed {first_seed}, "
    + "with the same guests under each plan\n"
    + overview(trials)
    + waits_by_lift(resort, trials)
    + shifts(resort, trials)
    + verdicts(resort, trials)
}

fn overview(trials: [Trial]) -> Text {
  var rows: List<List<Text>> = [
    ["Plan", "Filled", "Empty seats", "Wasted seats", "Wait", "Rides per guest", "Stranded"],
  ]
  for Trial { plan, days } in trials {
    seats = seats_on(days)
    rows.push([
      plan,
      percent(seats.filled, seats.all),
      rounded_mean(seats.all - seats.filled, days.size),
      rounded_mean(days.sum(day => i128(day.wasted_seats)), days.size),
      mean_minutes(days.map(day => day.waiting)),
      ratio(seats.filled, days.sum(day => day.guests)),
      mean_stranded(days.sum(day => day.stranded), days.size),
    ])
  }

  section("An average day (a wasted seat left empty while someone was waiting)", rows)
}

fn waits_by_lift(resort: Resort, trials: [Trial]) -> Text {
  var rows: List<List<Text>> = [labeled("Lift", trials.map(trial => trial.plan))]
  for at, lift in resort.lifts {
    means = trials.map(trial => mean_minutes(trial.days.map(day => day.waiting_by_lift[at])))
    rows.push(labeled(lift.name, means))
  }

  section("Mean wait, in minutes", rows)
}

fn shifts(resort: Resort, trials: [Trial]) -> Text {
  if resort.plans.all(plan => plan.shifts.is_empty()) { return "" }

  var rows: List<List<Text>> = [["Plan", "Hours", "Late", "Overtime", "Extra rides per hour"]]
  for at, Trial { plan, days } in trials {
    if resort.plans[at].shifts.is_empty() { continue }
    only_shifts_differ = resort.has_same_usual_gates(resort.plans[0], resort.plans[at])
    rows.push([
      plan,
      ratio(days.sum(day => day.worked_seconds), seconds_per_hour * days.size),
      ratio(days.sum(day => day.late_seconds), 60 * days.size),
      ratio(days.sum(day => day.overtime_seconds), 60 * days.size),
      if only_shifts_differ { extra_rides_per_hour(trials[0].days, days) } else { "-" },
    ])
  }

  section("Shifts on an average day (late and overtime in minutes)", rows)
}

fn extra_rides_per_hour(baseline: [Outcome], days: [Outcome]) -> Text {
  rides = days.sum(day => day.riders) - baseline.sum(day => day.riders)
  seconds = days.sum(day => day.worked_seconds) - baseline.sum(day => day.worked_seconds)
  if seconds <= 0 { return "-" }

  rate = ratio(rides * seconds_per_hour, seconds)
  if rate == "-0.0" { "0.0" } else { rate }
}

fn verdicts(resort: Resort, trials: [Trial]) -> Text {
  baseline = trials[0]
  if trials.size < 2 or baseline.days.size < 2 {
    return "\nA verdict takes at least two plans and two days.\n"
  }

  var text = "\nCompared with \"{baseline.plan}\"\n"
  for trial in trials[1..] {
    text.add(verdict(trial.plan, effects(resort, baseline, trial)))
  }

  text
}

fn effects(resort: Resort, baseline: Trial, trial: Trial) -> Effects {
  var shorter = List<Text>(), longer = List<Text>()
  for at, lift in resort.lifts {
    match trend_of(baseline, trial, wait_threshold, day => day.waiting_by_lift[at].mean()) {
      :falls => shorter.push(lift.name)
      :rises => longer.push(lift.name)
      :unclear => {}
    }
  }

  Effects {
    filled: filled_trend(baseline, trial),
    wait: trend_of(baseline, trial, wait_threshold, day => day.waiting.mean()),
    no_ride_in_all: totals_of(baseline, trial, day => day.guests_with_no_ride),
    stranded: trend_of(baseline, trial, no_threshold, day => F64(day.stranded)),
    stranded_in_all: totals_of(baseline, trial, day => day.stranded),
    shorter,
    longer,
  }
}

fn totals_of(baseline: Trial, trial: Trial, figure: fn(Outcome) -> Int) -> Totals {
  Totals { plan: trial.days.sum(figure), baseline: baseline.days.sum(figure) }
}

// A day with more chairs weighs more in the "Filled" column, so that can go against every day's own
// share. A change only counts if they agree.
fn filled_trend(baseline: Trial, trial: Trial) -> Trend {
  daily = trend_of(baseline, trial, no_threshold, day => seats_on([day]).share_filled())
  (before, after) = (seats_on(baseline.days), seats_on(trial.days))
  match daily {
    :rises if is_a_point_fuller(after, before) => :rises
    :falls if is_a_point_fuller(before, after) => :falls
    else => :unclear
  }
}

fn trend_of(
  baseline: Trial,
  trial: Trial,
  threshold: Threshold,
  figure: fn(Outcome) -> F64,
) -> Trend {
  (before, after) = (baseline.days.map(figure), trial.days.map(figure))
  least = max(threshold.amount, threshold.share * before.sum() / F64(before.size))
  trend(List.filled_by(before.size, day => after[day] - before[day]), least)
}

// This uses whole numbers, since floats can put exactly one percentage point just short of it. It
// divides because the product of both totals could overflow.
fn is_a_point_fuller(seats: Seats, other: Seats) -> Bool {
  require seats.all > 0 and other.all > 0

  100 * (seats.filled * other.all - other.filled * seats.all) / seats.all >= other.all
}

fn mean_minutes(days: [Waiting]) -> Text {
  ratio(days.sum(day => i128(day.seconds)), 60 * days.sum(day => day.waits))
}

fn rounded_mean(total: i128, days: Int) -> Text { Int((total + days / 2) / days).with_commas() }

// A reader takes 0.0 to mean that the plan strands nobody, so a rare stranding isn't rounded away.
fn mean_stranded(total: Int, days: Int) -> Text {
  mean = ratio(total, days)
  if mean == "0.0" and total > 0 { "<0.1" } else { mean }
}
