import random

test "a steady change counts, and one that's lost in the noise doesn't" {
  expect trend([-3.0, -3.2, -2.9, -3.1]) == :falls and trend([2.0, 2.0]) == :rises
  expect trend([-3.0, 2.0, -4.0, -1.0]) == :unclear and trend([0.0, 0.0]) == :unclear
}

test "a steady change that's too small to matter doesn't count" {
  expect trend([2.0, 2.0], least: 2.5) == :unclear and trend([-3.0, -3.0], least: 2.5) == :falls
}

test "luck alone is taken for a change about once in a hundred times" {
  days = each(2, 3, 4, 5, 6, 7, 8, 9, 10, 15, 30)
  var rng = random.new(days), false_alarms = 0
  for _ in 0..10_000 {
    if trend(List.filled_by(days, _ => rng.normal())) != :unclear { false_alarms += 1 }
  }

  expect 70 <= false_alarms <= 130
}

test "a verdict says where the queues went" {
  moved = Effects {
    riders: :rises,
    wait: :unclear,
    stranded: :unclear,
    shorter: ["A"],
    longer: ["B", "C"],
  }

  expect verdict("p", moved)
    == "p: Fills chairs. Merely moves the queues.\n  Shorter waits at A\n  Longer waits at B, C\n"
  expect verdict("p", Effects { ..moved, wait: :falls }).contains("overall, but moves some")
  expect verdict("p", Effects { ..moved, wait: :falls, longer: [] })
    == "p: Fills chairs. Shortens the queues.\n  Shorter waits at A\n"
  expect verdict("p", Effects { ..moved, stranded: :rises }).ends_with("More guests are stranded\n")
}

fn headline(riders: Trend, wait: Trend, shorter: List<Text>, longer: List<Text>) -> Text {
  verdict("p", Effects { riders, wait, stranded: :unclear, shorter, longer }).lines()[0]
}

test "a plan that does harm is said to" {
  expect headline(:falls, :rises, each([], ["A"]), each([], ["B"]))
    == "p: Leaves chairs emptier. Lengthens the queues overall."
}

test "queues are only said to move if one gets shorter and another longer" {
  expected = "p: Fills chairs. Changes some queues, but not clearly the overall wait."
  expect headline(:rises, :unclear, ["A"], []) == expected
  expect headline(:rises, :unclear, [], ["B"]) == expected
}
