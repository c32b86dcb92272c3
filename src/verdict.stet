// Judges whether a plan fills chairs or merely moves the queues, allowing for the luck of the day.
import ./resort { Resort }
import ./trial { Outcome, Seats, Trial, seats_on }

pub type Trend = falls | unclear | rises

// How a plan differs from the baseline. The lists name the lifts whose mean wait clearly changed.
data Effects {
  filled: Trend,
  wait: Trend,
  no_ride: Totals,
  stranded: Strandings,
  shorter: List<Text>,
  longer: List<Text>,
}

// A figure's sum over all the days, under the plan and under the baseline.
data Totals { plan: Int, baseline: Int }

// The totals say which way the stranded guests changed, if they did.
data Strandings { totals: Totals, may_be_luck: Bool }

// A change only matters if it reaches both this share of the baseline's figure and this amount.
// Otherwise a queue that has just moved would be judged by a steady difference of a few seconds.
data Threshold { share: F64 = 0.0, amount: F64 = 0.0 }

const wait_threshold = Threshold { share: 0.1, amount: 15.0 }
const no_threshold = Threshold {}

// Judges each plan against the first.
pub fn verdicts(resort: Resort, trials: [Trial]) -> Text {
  baseline = trials[0]
  if trials.size < 2 or baseline.days.size < 2 {
    return "\nA verdict takes at least two plans and two days.\n"
  }

  var text = "\nCompared with \"{baseline.plan}\"\n"
  for trial in trials[1..] {
    text.add(verdict(trial.plan, effects(resort, baseline, trial)))
  }

  text
}

fn effects(resort: Resort, baseline: Trial, trial: Trial) -> Effects {
  var shorter = List<Text>(), longer = List<Text>()
  for at, lift in resort.lifts {
    match trend_of(baseline, trial, wait_threshold, day => day.waiting_by_lift[at].mean()) {
      :falls => shorter.push(lift.name)
      :rises => longer.push(lift.name)
      :unclear => {}
    }
  }

  Effects {
    filled: filled_trend(baseline, trial),
    wait: trend_of(baseline, trial, wait_threshold, day => day.waiting.mean()),
    no_ride: totals_of(baseline, trial, day => day.guests_with_no_ride),
    stranded: Strandings {
      totals: totals_of(baseline, trial, day => day.stranded),
      may_be_luck: trend_of(baseline, trial, no_threshold, day => F64(day.stranded)) == :unclear,
    },
    shorter,
    longer,
  }
}

fn totals_of(baseline: Trial, trial: Trial, figure: fn(Outcome) -> Int) -> Totals {
  Totals { plan: trial.days.sum(figure), baseline: baseline.days.sum(figure) }
}

// A day with more chairs weighs more in the "Filled" column, so that can go against every day's own
// share. A change only counts if they agree.
fn filled_trend(baseline: Trial, trial: Trial) -> Trend {
  daily = trend_of(baseline, trial, no_threshold, day => seats_on([day]).share_filled())
  (before, after) = (seats_on(baseline.days), seats_on(trial.days))
  match daily {
    :rises if is_a_point_fuller(after, before) => :rises
    :falls if is_a_point_fuller(before, after) => :falls
    else => :unclear
  }
}

// This uses whole numbers, since floats can put exactly one percentage point just short of it. It
// divides because the product of both totals could overflow.
fn is_a_point_fuller(seats: Seats, other: Seats) -> Bool {
  require seats.all > 0 and other.all > 0

  100 * (seats.filled * other.all - other.filled * seats.all) / seats.all >= other.all
}

fn trend_of(
  baseline: Trial,
  trial: Trial,
  threshold: Threshold,
  figure: fn(Outcome) -> F64,
) -> Trend {
  (before, after) = (baseline.days.map(figure), trial.days.map(figure))
  least = max(threshold.amount, threshold.share * before.sum() / F64(before.size))
  trend(List.filled_by(before.size, day => after[day] - before[day]), least)
}

// Takes one figure's change on each day. Their mean counts if it's at least `least`, and is more
// than luck by a paired t-test.
pub fn trend(changes: [F64], least: F64 = 0.0) -> Trend {
  require changes.size >= 2

  days = F64(changes.size)
  mean = changes.sum() / days
  variance = changes.sum(change => (change - mean).powi(2)) / (days - 1.0)
  luck = critical_t(changes.size) * (variance / days).sqrt()
  if mean.abs() < least or mean.abs() <= luck { return :unclear }
  if mean < 0.0 { :falls } else { :rises }
}

// Student's t for 99% confidence, two-sided. A range has the strictest value of its days.
table critical_t(days: Int) -> F64 {
  2       => 63.66
  3       => 9.93
  4       => 5.85
  5       => 4.61
  6       => 4.04
  7       => 3.71
  8       => 3.50
  9       => 3.36
  10..=14 => 3.25
  15..=29 => 2.98
  else    => 2.76
}

fn verdict(plan: Str, effects: Effects) -> Text {
  // A verdict never keeps quiet about a difference in stranded guests.
  claim if effects.stranded.totals.plan != effects.stranded.totals.baseline {
    result.ends_with(" guests are stranded\n")
      or result.ends_with(" in all), but that may be luck\n")
  }

  queues =
    queue_verdict(effects.wait, not effects.shorter.is_empty(), not effects.longer.is_empty())
  var text = "{plan}: {seat_verdict(effects.filled)} {queues}\n"
  for (change, lifts) in [("Shorter", effects.shorter), ("Longer", effects.longer)] {
    if not lifts.is_empty() { text.add("  {change} waits at {lifts.join(", ")}\n") }
  }

  if no_ride_line(effects.no_ride) is some(line) { text.add(line) }
  if stranded_line(effects.stranded) is some(line) { text.add(line) }
  text
}

fn no_ride_line(totals: Totals) -> Text? {
  change = try totals.more_or_fewer()
  "  {change} guests got no ride ({totals.figures()} in all)\n"
}

// Strandings come in bursts, so even a large change can fail the t-test. It's still worth knowing.
fn stranded_line(stranded: Strandings) -> Text? {
  change = try stranded.totals.more_or_fewer()
  if not stranded.may_be_luck { return "  {change} guests are stranded\n" }
  "  {change} guests were stranded ({stranded.totals.figures()} in all), but that may be luck\n"
}

// Returns none if the totals are the same.
fn Totals.more_or_fewer(self) -> Str? {
  if @plan > @baseline { "More" } else if @plan < @baseline { "Fewer" } else { none }
}

fn Totals.figures(self) -> Text { "{@plan.with_commas()} against {@baseline.with_commas()}" }

table seat_verdict(filled: Trend) -> Str {
  :rises   => "Fills chairs."
  :unclear => "Doesn't clearly fill chairs."
  :falls   => "Leaves chairs emptier."
}

table queue_verdict(overall: Trend, any_shorter: Bool, any_longer: Bool) -> Str {
  :falls   | _     | false => "Shortens the queues."
  :falls   | _     | true  => "Shortens the queues overall, but moves some of them."
  :unclear | true  | true  => "Merely moves the queues."
  :unclear | false | false => "Makes no clear difference to the queues."
  :unclear | _     | _     => "Changes some queues, but not clearly the overall wait."
  :rises   | _     | _     => "Lengthens the queues overall."
}
