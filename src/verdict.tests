import random

test "a steady change counts, and one that's lost in the noise doesn't" {
  expect trend([-3.0, -3.2, -2.9, -3.1]) == :falls and trend([2.0, 2.0]) == :rises
  expect trend([-3.0, 2.0, -4.0, -1.0]) == :unclear and trend([0.0, 0.0]) == :unclear
}

test "a steady change that's too small to matter doesn't count" {
  expect trend([2.0, 2.0], least: 2.5) == :unclear and trend([-3.0, -3.0], least: 2.5) == :falls
}

test "luck alone is taken for a change about once in a hundred times" {
  days = each(2, 3, 4, 5, 6, 7, 8, 9, 10, 15, 30)
  var rng = random.new(days), false_alarms = 0
  for _ in 0..10_000 {
    if trend(List.filled_by(days, _ => rng.normal())) != :unclear { false_alarms += 1 }
  }

  expect 70 <= false_alarms <= 130
}

const nobody = Totals { plan: 0, baseline: 0 }

fn clearly(plan: Int, baseline: Int) -> Strandings {
  Strandings { totals: Totals { plan, baseline }, may_be_luck: false }
}

fn by_luck(plan: Int, baseline: Int) -> Strandings {
  Strandings { totals: Totals { plan, baseline }, may_be_luck: true }
}

test "a verdict says where the queues went" {
  moved = Effects {
    filled: :rises,
    wait: :unclear,
    no_ride: nobody,
    stranded: by_luck(0, 0),
    shorter: ["A"],
    longer: ["B", "C"],
  }

  expect verdict("p", moved)
    == "p: Fills chairs. Merely moves the queues.\n  Shorter waits at A\n  Longer waits at B, C\n"
  expect verdict("p", Effects { ..moved, wait: :falls }).contains("overall, but moves some")
  expect verdict("p", Effects { ..moved, wait: :falls, longer: [] })
    == "p: Fills chairs. Shortens the queues.\n  Shorter waits at A\n"
  expect verdict("p", Effects { ..moved, stranded: clearly(1, 0) })
    .ends_with("More guests are stranded\n")
}

fn headline(filled: Trend, wait: Trend, shorter: List<Text>, longer: List<Text>) -> Text {
  effects = Effects { filled, wait, no_ride: nobody, stranded: by_luck(0, 0), shorter, longer }

  verdict("p", effects).lines()[0]
}

test "a plan that does harm is said to" {
  expect headline(:falls, :rises, each([], ["A"]), each([], ["B"]))
    == "p: Leaves chairs emptier. Lengthens the queues overall."
}

test "queues are only said to move if one gets shorter and another longer" {
  expected = "p: Fills chairs. Changes some queues, but not clearly the overall wait."
  expect headline(:rises, :unclear, ["A"], []) == expected
  expect headline(:rises, :unclear, [], ["B"]) == expected
}

// Returns what follows the line about the waits.
fn last_words(stranded: Strandings, no_ride: Totals = nobody) -> Text {
  effects = Effects { filled: :rises, wait: :rises, no_ride, stranded, shorter: [], longer: ["A"] }

  verdict("p", effects).cut_text("Longer waits at A\n").1 else panic("no line about the waits")
}

test "a change in stranded guests that may be luck is given last, with both totals" {
  expect last_words(by_luck(1, 0))
    == "  More guests were stranded (1 against 0 in all), but that may be luck\n"
  expect last_words(by_luck(1000, 1_234_567))
    == "  Fewer guests were stranded (1,000 against 1,234,567 in all), but that may be luck\n"
  expect last_words(by_luck(35, 35)) == ""
}

test "a clear change in stranded guests has its own line alone" {
  expect last_words(clearly(47, 35)) == "  More guests are stranded\n"
  expect last_words(clearly(20, 35)) == "  Fewer guests are stranded\n"
}

test "guests with no ride come after the waits, and before stranded guests" {
  stranded = each(clearly(47, 35), by_luck(47, 35))
  expect last_words(stranded, Totals { plan: 9341, baseline: 0 })
    == "  More guests got no ride (9,341 against 0 in all)\n" + last_words(stranded)
}
