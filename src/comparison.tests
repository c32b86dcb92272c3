import random
import ./day { simulate_day }
import ./piste_map { PisteMap }
import ./resort { Gate, LiftId, Plan }
import ./samples { data_file, day_with, parsed, valley }
import ./samples { random_limited_resort, random_staffed_resort }
import ./tally { tally_day }
import ./verdict { Trend, trend }

const bottleneck = data_file("compare/laps-through-bottleneck.json")
const emptier = data_file("compare/more-riders-on-emptier-chairs.json")
const fuller = data_file("compare/same-riders-on-fewer-chairs.json")

// Returns the first line that begins with this label, without its padding.
fn row_of(report: Str, label: Str) -> Text {
  row = report.lines().first_where(line => line.starts_with(label)) else panic("no {label}")
  row.words().list().join(" ")
}

// Returns a cell of the first table that has this column.
fn cell_of(report: Str, label: Str, column: Str) -> Text {
  rows = report.lines().map(line => {
    line.split_text("  ").map(cell => "{cell.trim()}").filter(cell => not cell.is_empty())
  })

  heading = rows.find_where(row => row.has(column)) else panic("no {column}")
  row = rows[heading..].first_where(cells => cells.has(label)) else panic("no {label}")
  row[rows[heading].find(column) else panic("no {column}")]
}

// Returns the cell that a plan with these days has in the first table.
fn overview_cell(days: [Outcome], column: Str) -> Text {
  cell_of(overview([Trial { plan: "mine", days }]), "mine", column)
}

// ---- The tables of an average day, and of waits

test "every plan's figures are those of the same consecutive seeds" {
  sample = valley()
  plan = sample.plans[each(0, 1)]
  days = [5, 6, 7].map(seed => tally_day(PisteMap(sample), plan, seed))
  totals = days.map(day => day.all_lifts(sample))
  waits = totals.flat_map(total => total.waits)
  riders = totals.sum(total => total.riders)
  empty_seats = totals.sum(total => total.empty_seats)
  figures: List<Text> = [
    plan.name,
    percent(riders, riders + empty_seats),
    (F64(empty_seats) / 3.0).to_fixed(0),
    (F64(totals.sum(total => total.wasted_seats)) / 3.0).to_fixed(0),
    ratio(waits.sum(wait => wait.seconds), 60 * waits.size),
    ratio(riders, 300),
    ratio(days.sum(day => day.stranded.size), 3),
  ]

  expect row_of(compare(sample, 5, 3), plan.name) == figures.join(" ")
}

test "each lift's row has its own mean wait under each plan" {
  sample = valley()
  name = each("Front", "Back")
  means = sample.plans.map(plan => {
    days = [5, 6].map(seed => tally_day(PisteMap(sample), plan, seed))
    waits = days.flat_map(day => day.lifts[samples.lift(sample, name)].waits)
    ratio(waits.sum(wait => wait.seconds), 60 * waits.size)
  })

  expect row_of(compare(sample, 5, 2), name) == "{name} {means.join(" ")}"
}

test "three guests stranded on one day in a hundred aren't shown as none" {
  expect overview_cell([day_with(stranded: 3)] + List.filled(99, day_with()), "Stranded") == "<0.1"
}

test "the stranded figure is the daily mean, and only 0 if nobody was stranded" (
  counts: List<u8>,
  quiet_days: u16,
) {
  days = counts.map(count => day_with(stranded: count))
    + List.filled(1 + Int(quiet_days) / 8, day_with())
  total = days.sum(day => day.stranded)
  cell = overview_cell(days, "Stranded")
  expect (cell == "0.0") == (total == 0)
  if cell == "<0.1" {
    expect 0 < 10 * total < days.size
  } else {
    tenths = cell.replace(".", "").to_int() else panic("{cell} isn't a number")
    expect 2 * (tenths * days.size - 10 * total).abs() <= days.size
  }
}

// Each day has the seats of about 30 of the largest lifts, and the waits of a million guests for
// one seat an hour.
test "the most days of the largest figures add up, though their totals don't fit an Int" {
  waiting = Waiting { seconds: 1_800_000_000_000_000, waits: 1_000_000 }
  day = Outcome { ..day_with(1_000_000), empty_seats: 10_000_000_000_000_000, waiting }
  trial = Trial { plan: "vast", days: List.filled(10_000, day) }
  expect row_of(overview([trial]), "vast")
    == "vast 0% 10,000,000,000,000,000 0 30000000.0 10000.0 0.0"

  halved = List.filled(10_000, Outcome { ..day, riders: 500_000 })
  expect chair_verdict(trial.days, halved) == :unclear
}

// ---- The table of shifts

test "a plan's hours, lateness and overtime add up its shifts, on an average day" {
  var late_plans = 0
  for seed in 0..40 {
    sample = random_staffed_resort(seed)
    worked = [5, 6, 7].flat_map(day => tally_day(PisteMap(sample), sample.plans[0], day).shifts)
    seconds = worked.filter_map(shift => (try shift.ended) - (try shift.started)).sum()
    late = worked.sum(shift => shift.late_seconds)
    overtime = worked.sum(shift => shift.overtime_seconds)
    report = compare(sample, 5, 3)
    expect row_of(report.cut_text("Shifts on").1 else panic("no table"), "random")
      == "random {ratio(seconds, 3 * 3600)} {ratio(late, 3 * 60)} {ratio(overtime, 3 * 60)} -"
    if late > 0 { late_plans += 1 }
  }

  expect late_plans > 0
}

test "extra rides per hour come from the totals, and need longer hours than the first plan's" {
  baseline = List.filled(2, day_with(1000, worked_seconds: 3600))

  // Each of the two days has its riders and the seconds that were worked.
  (first, second, expected) = each(
    ((1100, 7200), (1000, 14400), "25.0"),
    ((1001, 3601), (1000, 3600), "3600.0"),
    ((990, 7200), (995, 7200), "-7.5"),
    ((999, 50000), (1000, 50000), "0.0"),
    ((1100, 7200), (1100, 0), "-"),
    ((900, 3599), (900, 3600), "-"),
  )

  days = [first, second].map(((riders, seconds)) => day_with(riders, worked_seconds: seconds))
  expect extra_rides_per_hour(baseline, days) == expected
}

test "extra rides per hour are those that the shifts alone add, or aren't given" {
  for seed in 0..40 {
    var rng = random.new(seed), sample = random_staffed_resort(seed)
    id = LiftId.at(sample.lifts, rng.below(sample.lifts.size))
    seats = rng.between(2, 6)
    usual = Gate { look_ahead: rng.below(3), singles_lane: true }
    sample.lifts[id].seats = seats
    sample.plans[0].gates[id] = usual

    sample.plans.insert(0, Plan { name: "first", gates: sample.plans[0].gates })
    from_shifts = cell_of(compare(sample, 1, 1), "random", "Extra rides per hour")
    expect from_shifts != "-"
    for (gate, is_same) in [
      (Gate { ..usual, riders_per_chair: seats }, true),
      (Gate { ..usual, riders_per_chair: seats + 1 }, true),
      (Gate { ..usual, riders_per_chair: seats - 1 }, false),
      (Gate { ..usual, look_ahead: usual.look_ahead + 1 }, false),
      (Gate { ..usual, singles_lane: false }, false),
      (Gate { ..usual, singles_first_every: rng.between(1, 1000) }, false),
    ] {
      sample.plans[0].gates[id] = gate
      extra_rides = cell_of(compare(sample, 1, 1), "random", "Extra rides per hour")
      expect extra_rides == if is_same { from_shifts } else { "-" }
    }
  }
}

// ---- Verdicts on chairs, which have to agree with the "Filled" column

fn percent_filled(days: [Outcome]) -> Int {
  overview_cell(days, "Filled").trim_suffix("%").to_int() else panic("no percentage")
}

// Reads what the verdict says about chairs.
fn chair_verdict(before: [Outcome], after: [Outcome]) -> Trend {
  trials = [Trial { plan: "before", days: before }, Trial { plan: "after", days: after }]
  row = row_of(verdicts(valley(), trials), "after:")
  match row.cut('.').0 {
    "after: Fills chairs" => :rises
    "after: Doesn't clearly fill chairs" => :unclear
    "after: Leaves chairs emptier" => :falls
    else => panic("no verdict on chairs in {row}")
  }
}

test "more riders on many more chairs leave them emptier" {
  expect compare(parsed(emptier), 1, 2).contains("staffed: Leaves chairs emptier.")
}

test "the same riders on fewer chairs fill them" {
  expect compare(parsed(fuller), 1, 2).contains("share: Fills chairs.")
}

test "filling chairs takes one percentage point, and exactly one is enough to show in the column" {
  days = each(2, 3, 10)
  for riders in 100..=9900 by 25 {
    before = List.filled(days, day_with(riders))
    trends = [-100, -99, 99, 100].map(change => {
      chair_verdict(before, List.filled(days, day_with(riders + change)))
    })

    expect (riders, trends) == (riders, [:falls, :unclear, :unclear, :rises])
    expect percent_filled([day_with(riders + 100)]) == percent_filled([day_with(riders)]) + 1
  }
}

test "each day is set beside the baseline's same day" {
  baseline = [1000, 5000, 3000].map(riders => day_with(riders))
  paired = [1100, 5100, 3100].map(riders => day_with(riders))
  expect chair_verdict(baseline, paired) == :rises
  expect chair_verdict(baseline, paired.reversed()) == :unclear
}

// The days differ in size, so the column may well go against every one of them.
test "a verdict on chairs names a change just if both the days and the column show it" {
  var rng = random.new(1), seen = Set<(Trend, Int)>()
  for _ in 0..2000 {
    per_thousand = List.filled_by(rng.between(2, 12), _ => rng.between(100, 900))
    usual = rng.between(-50, 50)
    changes = per_thousand.map(_ => usual + rng.between(-10, 10))
    changed = List.filled_by(changes.size, day => per_thousand[day] + changes[day])
    plans = [per_thousand, changed].map(shares => shares.map(share => {
      thousands = rng.between(1, 50)
      day_with(thousands * share, seats: thousands * 1000)
    }))

    unrounded = plans.map(days => {
      seats = days.sum(day => day.riders + day.empty_seats)
      100.0 * F64(days.sum(day => day.riders)) / F64(seats)
    })

    points = unrounded[1] - unrounded[0]
    points_shown = percent_filled(plans[1]) - percent_filled(plans[0])
    daily = trend(changes.map(change => F64(change)))
    said = chair_verdict(plans[0], plans[1])
    expect said != :rises or points_shown > 0
    expect said != :falls or points_shown < 0
    expect (said == :rises) == (daily == :rises and points >= 1.0)
    expect (said == :falls) == (daily == :falls and points <= -1.0)
    seen.add((daily, points_shown.sign()))
  }

  expect seen.size == 9  // The days and the column agreed and disagreed in every way.
}

// ---- Verdicts on queues and guests, from simulated days

// Pairs circle over a quad and then a double chair, which can't carry any more of them.
test "filling the chairs below a bottleneck merely moves the queue" {
  expect compare(parsed(bottleneck), 1, 5).ends_with(
    "share: Doesn't clearly fill chairs. Merely moves the queues.\n"
      + "  Shorter waits at Lower\n  Longer waits at Upper\n"
  )
}

test "with no bottleneck above, the same rule fills chairs and shortens the queue" {
  report = compare(parsed(bottleneck.replace(`"seats": 2`, `"seats": 4`)), 1, 5)
  expect report.contains("share: Fills chairs. Shortens the queues")
}

test "a plan that changes nothing makes no difference" {
  report = compare(parsed(bottleneck.replace(`"look_ahead": 1`, `"look_ahead": 0`)), 1, 2)
  expect report.ends_with("Doesn't clearly fill chairs. Makes no clear difference to the queues.\n")
}

test "every plan is judged against the first" {
  var sample = parsed(bottleneck)
  sample.plans.push(Plan { ..sample.plans[1], name: "again" })
  report = compare(sample, 1, 5)
  expect row_of(report, "again:") == row_of(report, "share:").replace("share", "again")
  expect report.count("Merely moves the queues.") == 2
}

// Counts the guests who are never seen on a chair, over the days with seeds 5 to 7.
fn never_seen_riding(sample: Resort, plan: Plan) -> Int {
  [5, 6, 7].sum(seed => {
    var riders = Set<Int>()
    drawn = simulate_day(PisteMap(sample), plan, seed, (_, event) => {
      if event is :moved(guest, :chair(_)) { riders.add(guest.id) }
    })

    drawn.guests.size - riders.size
  })
}

test "a verdict gives both totals of guests with no ride, just if they differ" {
  var signs = Set<Int>()
  for seed in 0..100 {
    var sample = random_limited_resort(seed)
    gates = SideTable<LiftId, Gate>.filled(sample.lifts, Gate {})
    sample.plans.push(Plan { name: "plain", gates })
    before = never_seen_riding(sample, sample.plans[0])
    after = never_seen_riding(sample, sample.plans[1])
    report = compare(sample, 5, 3)
    words = "guests got no ride ({after} against {before} in all)\n"
    expect report.contains("\n  More {words}") == (after > before)
    expect report.contains("\n  Fewer {words}") == (after < before)
    expect report.contains("no ride") == (after != before)
    signs.add((after - before).sign())
  }

  expect signs.size == 3
}
