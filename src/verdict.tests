// comparison.tests has the tests that set a verdict beside a table, or that simulate its days.
import random
import ./samples { day_with, valley }

// ---- Which changes count

test "a steady change counts, and one that's lost in the noise doesn't" {
  expect trend([-3.0, -3.2, -2.9, -3.1]) == :falls and trend([2.0, 2.0]) == :rises
  expect trend([-3.0, 2.0, -4.0, -1.0]) == :unclear and trend([0.0, 0.0]) == :unclear
}

test "a steady change that's too small to matter doesn't count" {
  expect trend([2.0, 2.0], least: 2.5) == :unclear and trend([-3.0, -3.0], least: 2.5) == :falls
}

test "luck alone is taken for a change about once in a hundred times" {
  days = each(2, 3, 4, 5, 6, 7, 8, 9, 10, 15, 30)
  var rng = random.new(days), false_alarms = 0
  for _ in 0..10_000 {
    if trend(List.filled_by(days, _ => rng.normal())) != :unclear { false_alarms += 1 }
  }

  expect 70 <= false_alarms <= 130
}

// Returns the effects over three days that are the same, so that luck plays no part.
fn steady_change(before: Outcome, after: Outcome) -> Effects {
  baseline = Trial { plan: "before", days: List.filled(3, before) }
  effects(valley(), baseline, Trial { plan: "after", days: List.filled(3, after) })
}

test "a wait has to change by both 10% and 15 seconds, overall and at a lift" {
  (wait, least) = each((20, 15), (150, 15), (160, 16), (290, 29), (600, 60))
  (change, expected) = each(
    (-least, Trend.falls),
    (1 - least, Trend.unclear),
    (least - 1, Trend.unclear),
    (least, Trend.rises),
  )

  found = steady_change(day_with(wait: wait), day_with(wait: wait + change))
  expect found.wait == expected
  expect found.shorter.join(" ") == if expected == :falls { "Front" } else { "" }
  expect found.longer.join(" ") == if expected == :rises { "Front" } else { "" }
}

test "any steady change in stranded guests counts" {
  plan = each(899, 901)
  expect steady_change(day_with(stranded: 900), day_with(stranded: plan)).stranded
    == Strandings { totals: Totals { plan: 3 * plan, baseline: 3 * 900 }, may_be_luck: false }
}

test "a verdict says which way the stranded totals differ, whenever they do" (
  first: (u8, u8),
  second: (u8, u8),
  others: List<(u8, u8)>,
) {
  days = [first, second] + others
  before = Trial { plan: "before", days: days.map(day => day_with(stranded: day.0)) }
  after = Trial { plan: "after", days: days.map(day => day_with(stranded: day.1)) }
  change = days.sum(day => Int(day.1) - day.0)
  text = verdicts(valley(), [before, after])
  expect text.count("  More guests ") == if change > 0 { 1 } else { 0 }
  expect text.count("  Fewer guests ") == if change < 0 { 1 } else { 0 }
}

// ---- How they're worded

const nobody = Totals { plan: 0, baseline: 0 }

const no_effects = Effects {
  filled: :unclear,
  wait: :unclear,
  no_ride: nobody,
  stranded: by_luck(0, 0),
  shorter: [],
  longer: [],
}

fn clearly(plan: Int, baseline: Int) -> Strandings {
  Strandings { totals: Totals { plan, baseline }, may_be_luck: false }
}

fn by_luck(plan: Int, baseline: Int) -> Strandings {
  Strandings { totals: Totals { plan, baseline }, may_be_luck: true }
}

test "a verdict says where the queues went" {
  moved = Effects { ..no_effects, filled: :rises, shorter: ["A"], longer: ["B", "C"] }
  expect verdict("p", moved)
    == "p: Fills chairs. Merely moves the queues.\n  Shorter waits at A\n  Longer waits at B, C\n"
  expect verdict("p", Effects { ..moved, wait: :falls }).contains("overall, but moves some")
  expect verdict("p", Effects { ..moved, wait: :falls, longer: [] })
    == "p: Fills chairs. Shortens the queues.\n  Shorter waits at A\n"
  expect verdict("p", Effects { ..moved, stranded: clearly(1, 0) })
    .ends_with("More guests are stranded\n")
}

fn headline(filled: Trend, wait: Trend, shorter: List<Text>, longer: List<Text>) -> Text {
  verdict("p", Effects { ..no_effects, filled, wait, shorter, longer }).lines()[0]
}

test "a plan that does harm is said to" {
  expect headline(:falls, :rises, each([], ["A"]), each([], ["B"]))
    == "p: Leaves chairs emptier. Lengthens the queues overall."
}

test "queues are only said to move if one gets shorter and another longer" {
  expected = "p: Fills chairs. Changes some queues, but not clearly the overall wait."
  expect headline(:rises, :unclear, ["A"], []) == expected
  expect headline(:rises, :unclear, [], ["B"]) == expected
}

// Returns what follows the line about the waits.
fn last_words(stranded: Strandings, no_ride: Totals = nobody) -> Text {
  found = Effects { ..no_effects, no_ride, stranded, longer: ["A"] }
  verdict("p", found).cut_text("Longer waits at A\n").1 else panic("no line about the waits")
}

test "a change in stranded guests that may be luck is given last, with both totals" {
  expect last_words(by_luck(1, 0))
    == "  More guests were stranded (1 against 0 in all), but that may be luck\n"
  expect last_words(by_luck(1000, 1_234_567))
    == "  Fewer guests were stranded (1,000 against 1,234,567 in all), but that may be luck\n"
  expect last_words(by_luck(35, 35)) == ""
}

test "a clear change in stranded guests has its own line alone" {
  expect last_words(clearly(47, 35)) == "  More guests are stranded\n"
  expect last_words(clearly(20, 35)) == "  Fewer guests are stranded\n"
}

test "guests with no ride come after the waits, and before stranded guests" {
  stranded = each(clearly(47, 35), by_luck(47, 35))
  expect last_words(stranded, Totals { plan: 9341, baseline: 0 })
    == "  More guests got no ride (9,341 against 0 in all)\n" + last_words(stranded)
}
