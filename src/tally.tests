import ./samples { at, random_resort, valley }

test "a wait runs from the opening or from joining, until boarding" {
  sample = valley()
  front = samples.lift(sample, "Front")
  guest = Guest { id: 1, party: 0, ability: :red, speed: 100 }
  var counter = Counter(sample, sample.plans[0])
  counter.see(at(8, 30), :moved(guest, :queue(front, :main)))
  counter.see(at(9, 2), :moved(guest, :chair(front)))
  counter.see(at(11, 50), :moved(guest, :queue(front, :singles)))
  counter.see(at(12, 0), :moved(guest, :chair(front)))
  expect counter.tally.rides_by_guest == [0, 2]
  expect counter.tally.lifts[front].waits == [
    Wait { lane: :main, began: at(9, 0), seconds: 120, boarded_after_closing: false },
    Wait { lane: :singles, began: at(11, 50), seconds: 600, boarded_after_closing: true },
  ]
}

test "an empty seat is wasted only if someone was waiting for it" {
  sample = valley()
  lift = samples.lift(sample, "Front")
  var counter = Counter(sample, sample.plans[0])
  for (riders, left_waiting) in [(1, 0), (1, 2), (3, 9), (4, 9)] {
    counter.see(0, :chair_left(Departure { lift, riders, left_waiting }))
  }

  expect counter.tally.lifts[lift]
    == LiftTally { chairs: 4, riders: 9, empty_seats: 7, wasted_seats: 3 }
}

test "the guests' rides, the chairs' riders and the waits agree" (seed: u32) {
  sample = random_resort(seed)
  tally = tally_day(PisteMap(sample), sample.plans[0], seed)
  total = tally.all_lifts(sample)
  expect tally.rides_by_guest.size == sample.arrivals.sum(wave => wave.guests)
  expect total.riders == tally.rides_by_guest.sum()
  expect total.riders == total.waits.size
  expect total.waits.all(wait => wait.seconds >= 0)
}
