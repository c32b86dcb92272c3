import random { Rng }
import ./day { simulate_day }
import ./piste_map { PisteMap }
import ./resort { Gate, LiftId, Plan }
import ./samples { data_file, parsed, random_limited_resort, random_staffed_resort, valley }
import ./tally { tally_day }
import ./verdict { Effects, Strandings, Totals, Trend, effects, trend }

const bottleneck = data_file("compare/laps-through-bottleneck.json")
const emptier = data_file("compare/more-riders-on-emptier-chairs.json")
const fuller = data_file("compare/same-riders-on-fewer-chairs.json")

// Pairs circle over a quad and then a double chair, which can't carry any more of them.
test "filling the chairs below a bottleneck merely moves the queue" {
  expect compare(parsed(bottleneck), 1, 5).ends_with(
    "share: Doesn't clearly fill chairs. Merely moves the queues.\n"
      + "  Shorter waits at Lower\n  Longer waits at Upper\n"
  )
}

test "with no bottleneck above, the same rule fills chairs and shortens the queue" {
  report = compare(parsed(bottleneck.replace(`"seats": 2`, `"seats": 4`)), 1, 5)
  expect report.contains("share: Fills chairs. Shortens the queues")
}

test "a plan that changes nothing makes no difference" {
  report = compare(parsed(bottleneck.replace(`"look_ahead": 1`, `"look_ahead": 0`)), 1, 2)
  expect report.ends_with("Doesn't clearly fill chairs. Makes no clear difference to the queues.\n")
}

test "more riders on many more chairs leave them emptier" {
  expect compare(parsed(emptier), 1, 2).contains("staffed: Leaves chairs emptier.")
}

test "the same riders on fewer chairs fill them" {
  expect compare(parsed(fuller), 1, 2).contains("share: Fills chairs.")
}

// A day at the valley. `wait` is the mean in seconds at its first lift, and nobody uses the other.
fn day_with(riders: Int = 1000, wait: Int = 0, stranded: Int = 0) -> Outcome {
  waiting = Waiting { seconds: 3 * wait, waits: 3 }
  Outcome {
    guests: 100,
    guests_with_no_ride: 0,
    stranded,
    riders,
    empty_seats: 0,
    wasted_seats: 0,
    waiting,
    waiting_by_lift: [waiting, Waiting { seconds: 0, waits: 0 }],
  }
}

// Each day is the same, so luck plays no part.
fn steady_change(before: Outcome, after: Outcome, days: Size = 3) -> Effects {
  baseline = Trial { plan: "before", days: List.filled(days, before) }
  effects(valley(), baseline, Trial { plan: "after", days: List.filled(days, after) })
}

fn day_of_seats(riders: Int, seats: Int = 10_000) -> Outcome {
  Outcome { ..day_with(riders), empty_seats: seats - riders }
}

test "filling chairs takes one percentage point, and exactly one is enough to show in the column" {
  days = each(2, 3, 10)
  for riders in 100..=9900 by 25 {
    trends = [-100, -99, 99, 100].map(change => {
      steady_change(day_of_seats(riders), day_of_seats(riders + change), days).filled
    })

    expect (riders, trends) == (riders, [:falls, :unclear, :unclear, :rises])
    expect filled_cell([day_of_seats(riders + 100)]) == filled_cell([day_of_seats(riders)]) + 1
  }
}

test "a wait has to change by both 10% and 15 seconds, overall and at a lift" {
  (wait, least) = each((20, 15), (150, 15), (160, 16), (290, 29), (600, 60))
  (change, expected) = each(
    (-least, Trend.falls),
    (1 - least, Trend.unclear),
    (least - 1, Trend.unclear),
    (least, Trend.rises),
  )

  found = steady_change(day_with(wait: wait), day_with(wait: wait + change))
  expect found.wait == expected
  expect found.shorter.join(" ") == if expected == :falls { "Front" } else { "" }
  expect found.longer.join(" ") == if expected == :rises { "Front" } else { "" }
}

test "any steady change in stranded guests counts" {
  plan = each(899, 901)
  expect steady_change(day_with(stranded: 900), day_with(stranded: plan), days: 3).stranded
    == Strandings { totals: Totals { plan: 3 * plan, baseline: 3 * 900 }, may_be_luck: false }
}

test "a verdict says which way the stranded totals differ, whenever they do" (
  first: (u8, u8),
  second: (u8, u8),
  others: List<(u8, u8)>,
) {
  days = [first, second] + others
  before = Trial { plan: "before", days: days.map(day => day_with(stranded: day.0)) }
  after = Trial { plan: "after", days: days.map(day => day_with(stranded: day.1)) }
  change = days.sum(day => Int(day.1) - day.0)
  text = verdicts(valley(), [before, after])
  expect text.count("  More guests ") == if change > 0 { 1 } else { 0 }
  expect text.count("  Fewer guests ") == if change < 0 { 1 } else { 0 }
}

test "each day is set beside the baseline's same day" {
  baseline = Trial { plan: "before", days: [1000, 5000, 3000].map(riders => day_of_seats(riders)) }

  paired = Trial { plan: "after", days: [1100, 5100, 3100].map(riders => day_of_seats(riders)) }

  expect effects(valley(), baseline, paired).filled == :rises
  expect effects(valley(), baseline, Trial { ..paired, days: paired.days.reversed() }).filled
    == :unclear
}

// Returns the first line that begins with this label, without its padding.
fn row_of(report: Str, label: Str) -> Text {
  row = report.lines().first_where(line => line.starts_with(label)) else panic("no {label}")
  row.words().list().join(" ")
}

test "every plan's figures are those of the same consecutive seeds" {
  sample = valley()
  plan = sample.plans[each(0, 1)]
  days = [5, 6, 7].map(seed => tally_day(PisteMap(sample), plan, seed))
  totals = days.map(day => day.all_lifts(sample))
  waits = totals.flat_map(total => total.waits)
  riders = totals.sum(total => total.riders)
  empty_seats = totals.sum(total => total.empty_seats)
  figures: List<Text> = [
    plan.name,
    percent(riders, riders + empty_seats),
    (F64(empty_seats) / 3.0).to_fixed(0),
    (F64(totals.sum(total => total.wasted_seats)) / 3.0).to_fixed(0),
    ratio(waits.sum(wait => wait.seconds), 60 * waits.size),
    ratio(riders, 300),
    ratio(days.sum(day => day.stranded.size), 3),
  ]

  expect row_of(compare(sample, 5, 3), plan.name) == figures.join(" ")
}

// Returns a day with any number of seats, of which this many in a thousand are filled.
fn day_filled(per_thousand: Int, edit rng: Rng) -> Outcome {
  thousands = rng.between(1, 50)
  day_of_seats(thousands * per_thousand, thousands * 1000)
}

fn filled_cell(days: [Outcome]) -> Int {
  cell = row_of(overview([Trial { plan: "mine", days }]), "mine").words().list()[1]
  cell.trim_suffix("%").to_int() else panic("{cell} isn't a percentage")
}

// The days differ in size, so the column may well go against every one of them.
test "a verdict on chairs names a change just if both the days and the column show it" {
  var rng = random.new(1), seen = Set<(Trend, Int)>()
  for _ in 0..2000 {
    shares = List.filled_by(rng.between(2, 12), _ => rng.between(100, 900))
    usual = rng.between(-50, 50)
    changes = shares.map(_ => usual + rng.between(-10, 10))
    before = Trial { plan: "before", days: shares.map(share => day_filled(share, edit rng)) }
    days = List.filled_by(shares.size, day => day_filled(shares[day] + changes[day], edit rng))
    after = Trial { plan: "after", days }

    columns = [before, after].map(trial => {
      seats = trial.days.sum(day => day.riders + day.empty_seats)
      100.0 * F64(trial.days.sum(day => day.riders)) / F64(seats)
    })

    points = columns[1] - columns[0]
    daily = trend(changes.map(change => F64(change)))
    text = verdicts(valley(), [before, after])
    (says_fuller, says_emptier) = (text.contains("Fills chairs."), text.contains("chairs emptier."))
    expect not says_fuller or filled_cell(after.days) > filled_cell(before.days)
    expect not says_emptier or filled_cell(after.days) < filled_cell(before.days)
    expect says_fuller == (daily == :rises and points >= 1.0)
    expect says_emptier == (daily == :falls and points <= -1.0)
    seen.add((daily, (filled_cell(after.days) - filled_cell(before.days)).sign()))
  }

  expect seen.size == 9  // The days and the column agreed and disagreed in every way.
}

fn stranded_cell(days: [Outcome]) -> Text {
  row_of(overview([Trial { plan: "mine", days }]), "mine").cut_last(' ').1 else panic("no cells")
}

test "three guests stranded on one day in a hundred aren't shown as none" {
  expect stranded_cell([day_with(stranded: 3)] + List.filled(99, day_with())) == "<0.1"
}

test "the stranded figure is the daily mean, and only 0 if nobody was stranded" (
  counts: List<u8>,
  quiet_days: u16,
) {
  days = counts.map(count => day_with(stranded: count))
    + List.filled(1 + Int(quiet_days) / 8, day_with())
  total = days.sum(day => day.stranded)
  cell = stranded_cell(days)
  expect (cell == "0.0") == (total == 0)
  if cell == "<0.1" {
    expect 0 < 10 * total < days.size
  } else {
    tenths = cell.replace(".", "").to_int() else panic("{cell} isn't a number")
    expect 2 * (tenths * days.size - 10 * total).abs() <= days.size
  }
}

test "each lift's row has its own mean wait under each plan" {
  sample = valley()
  name = each("Front", "Back")
  means = sample.plans.map(plan => {
    days = [5, 6].map(seed => tally_day(PisteMap(sample), plan, seed))
    waits = days.flat_map(day => day.lifts[samples.lift(sample, name)].waits)
    ratio(waits.sum(wait => wait.seconds), 60 * waits.size)
  })

  expect row_of(compare(sample, 5, 2), name) == "{name} {means.join(" ")}"
}

test "every plan is judged against the first" {
  var sample = parsed(bottleneck)
  sample.plans.push(Plan { ..sample.plans[1], name: "again" })
  report = compare(sample, 1, 5)
  expect row_of(report, "again:") == row_of(report, "share:").replace("share", "again")
  expect report.count("Merely moves the queues.") == 2
}

// Counts the guests who are never seen on a chair, over the days with seeds 5 to 7.
fn never_seen_riding(sample: Resort, plan: Plan) -> Int {
  [5, 6, 7].sum(seed => {
    var riders = Set<Int>()
    drawn = simulate_day(PisteMap(sample), plan, seed, (_, event) => {
      if event is :moved(guest, :chair(_)) { riders.add(guest.id) }
    })

    drawn.guests.size - riders.size
  })
}

test "a verdict gives both totals of guests with no ride, just if they differ" {
  var signs = Set<Int>()
  for seed in 0..100 {
    var sample = random_limited_resort(seed)
    gates = SideTable<LiftId, Gate>.filled(sample.lifts, Gate {})
    sample.plans.push(Plan { name: "plain", gates })
    before = never_seen_riding(sample, sample.plans[0])
    after = never_seen_riding(sample, sample.plans[1])
    report = compare(sample, 5, 3)
    words = "guests got no ride ({after} against {before} in all)\n"
    expect report.contains("\n  More {words}") == (after > before)
    expect report.contains("\n  Fewer {words}") == (after < before)
    expect report.contains("no ride") == (after != before)
    signs.add((after - before).sign())
  }

  expect signs.size == 3
}

// Takes each day's riders and the seconds that were worked.
fn staffed_days(days: [(Int, Int)]) -> List<Outcome> {
  days.map(((riders, worked_seconds)) => Outcome { ..day_with(riders), worked_seconds })
}

test "extra rides per hour come from the totals, and need longer hours than the first plan's" {
  baseline = staffed_days([(1000, 3600), (1000, 3600)])
  (first, second, expected) = each(
    ((1100, 7200), (1000, 14400), "25.0"),
    ((1001, 3601), (1000, 3600), "3600.0"),
    ((990, 7200), (995, 7200), "-7.5"),
    ((999, 50000), (1000, 50000), "0.0"),
    ((1100, 7200), (1100, 0), "-"),
    ((900, 3599), (900, 3600), "-"),
  )

  expect extra_rides_per_hour(baseline, staffed_days([first, second])) == expected
}

// Returns the "Extra rides per hour" of a resort's only plan, when this one is put before it.
fn extra_rides_cell(sample: Resort, first: Plan) -> Text {
  report = compare(Resort { ..sample, plans: [first, sample.plans[0]] }, 1, 1)
  row = row_of(report.cut_text("Shifts on").1 else panic("no table"), sample.plans[0].name)
  row.cut_last(' ').1 else panic("no cells")
}

test "extra rides per hour are those that the shifts alone add, or aren't given" {
  for seed in 0..40 {
    var rng = random.new(seed), sample = random_staffed_resort(seed)
    id = LiftId.at(sample.lifts, rng.below(sample.lifts.size))
    seats = rng.between(2, 6)
    usual = Gate { look_ahead: rng.below(3), singles_lane: true }
    sample.lifts[id].seats = seats
    sample.plans[0].gates[id] = usual

    var first = Plan { name: "first", gates: sample.plans[0].gates }
    from_shifts = extra_rides_cell(sample, first)
    expect from_shifts != "-"
    for (gate, is_same) in [
      (Gate { ..usual, riders_per_chair: seats }, true),
      (Gate { ..usual, riders_per_chair: seats + 1 }, true),
      (Gate { ..usual, riders_per_chair: seats - 1 }, false),
      (Gate { ..usual, look_ahead: usual.look_ahead + 1 }, false),
      (Gate { ..usual, singles_lane: false }, false),
      (Gate { ..usual, singles_first_every: rng.between(1, 1000) }, false),
    ] {
      first.gates[id] = gate
      expect extra_rides_cell(sample, first) == if is_same { from_shifts } else { "-" }
    }
  }
}

test "a plan's hours, lateness and overtime add up its shifts, on an average day" {
  var late_plans = 0
  for seed in 0..40 {
    sample = random_staffed_resort(seed)
    worked = [5, 6, 7].flat_map(day => tally_day(PisteMap(sample), sample.plans[0], day).shifts)
    seconds = worked.filter_map(shift => (try shift.ended) - (try shift.started)).sum()
    late = worked.sum(shift => shift.late_seconds)
    overtime = worked.sum(shift => shift.overtime_seconds)
    report = compare(sample, 5, 3)
    expect row_of(report.cut_text("Shifts on").1 else panic("no table"), "random")
      == "random {ratio(seconds, 3 * 3600)} {ratio(late, 3 * 60)} {ratio(overtime, 3 * 60)} -"
    if late > 0 { late_plans += 1 }
  }

  expect late_plans > 0
}

// Each day has the seats of about 30 of the largest lifts, and the waits of a million guests for
// one seat an hour.
test "the most days of the largest figures add up, though their totals don't fit an Int" {
  waiting = Waiting { seconds: 1_800_000_000_000_000, waits: 1_000_000 }
  day = Outcome { ..day_with(1_000_000), empty_seats: 10_000_000_000_000_000, waiting }
  trial = Trial { plan: "vast", days: List.filled(10_000, day) }
  expect row_of(overview([trial]), "vast")
    == "vast 0% 10,000,000,000,000,000 0 30000000.0 10000.0 0.0"

  halved = Trial { ..trial, days: List.filled(10_000, Outcome { ..day, riders: 500_000 }) }
  expect effects(valley(), trial, halved).filled == :unclear
}
