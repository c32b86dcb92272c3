import ./samples { at, random_linked_resort, valley }

fn ski_minutes(start: Str, goal: Str, ability: Level) -> Int? {
  sample = valley()
  (from, to) = (samples.station(sample, start), samples.station(sample, goal))
  (try PisteMap(sample).ski_seconds(from, to, ability)) / 60
}

// Returns when a red skier in the bowl would reach the village, by way of the back lift.
fn out_of_the_bowl(now: Int, wait: Int = 0, margin: Int = 0, speed: Speed = 100) -> Int? {
  sample = valley()
  var waits = no_waits(sample)
  waits[samples.lift(sample, "Back")] = wait
  outlook = Outlook { waits, margin, speed }
  times = PisteMap(sample).earliest_times(samples.station(sample, "Bowl"), now, :red, outlook)
  times[samples.station(sample, "Village")]
}

test "the quickest way to ski depends on ability, and uses no lift" {
  expect ski_minutes("Peak", "Village", :red) == 20 and ski_minutes("Peak", "Village", :black) == 8
  expect ski_minutes("Peak", "Bowl", :red) == 6 and ski_minutes("Peak", "Bowl", :blue) is none
  expect ski_minutes("Peak", "Peak", :blue) == 0 and ski_minutes("Bowl", "Peak", :black) is none
}

test "a journey counts the opening time, the queue, the ride and the run" {
  expect out_of_the_bowl(at(10, 0)) == at(10, 24) + 30
  expect out_of_the_bowl(at(8, 0), wait: 30) == at(9, 55)
  expect out_of_the_bowl(at(10, 0), speed: 125) == at(10, 20) + 30
}

test "a lift is no use unless its queue can be joined before it closes" {
  expect out_of_the_bowl(at(11, 0) - 1) is not none and out_of_the_bowl(at(11, 0)) is none
  expect out_of_the_bowl(at(10, 50), margin: 600) is none
}

test "the margin runs from joining, and a wait past closing only delays the journey" {
  expect out_of_the_bowl(at(10, 50) - 1, wait: 1801, margin: 600) == at(11, 44) + 30
  expect out_of_the_bowl(at(8, 0), margin: at(3, 0) - 1) == at(9, 54) + 30
  expect out_of_the_bowl(at(8, 0), margin: at(3, 0)) is none
}

test "a station can be reached just when the search finds a time for it" {
  for seed in 0..100 {
    sample = random_linked_resort(seed)
    (map, waits) = (PisteMap(sample), no_waits(sample))
    outlook = Outlook { waits }

    // Every lift can still be joined at the first of these times, and none at the last.
    now = at(9, 2 * seed)
    for ability in Level.all {
      for start: StationId, _ in sample.stations {
        times = map.earliest_times(start, now, ability, outlook)
        for goal: StationId, _ in sample.stations {
          expect map.can_reach(start, goal, now, ability, outlook) == (times[goal] is not none)
        }
      }
    }
  }
}
