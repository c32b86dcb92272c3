// Estimates the waits at one lift from how its last few chairs were loaded.
import ./gate { Lane }
import ./resort { ChairsPerHour, Lift, Positive, seconds_per_hour }

const chairs_remembered = 30

pub type Forecast { seats: Positive, chairs_per_hour: ChairsPerHour, recent: Deque<Load> }

// `spare_seats` are those that the singles lane could have had.
data Load { main_had_queue: Bool, main_riders: Int, spare_seats: Int }

pub fn Forecast.new(lift: Lift) -> Forecast {
  Forecast { seats: lift.seats, chairs_per_hour: lift.chairs_per_hour, recent: Deque() }
}

// Takes the number of skiers in the main lane before and after a chair was loaded, and its limit.
pub fn Forecast.record(edit self, main_before: Size, main_after: Size, limit: Positive) {
  main_riders = main_before - main_after
  spare_seats = max(limit - main_riders, 0)  // A party that can't be split may go over the limit.
  @recent.push_back(Load { main_had_queue: main_before > 0, main_riders, spare_seats })
  if @recent.size > chairs_remembered { @recent.pop_front() }
}

// Returns the seconds that it would take to load this many skiers from a lane.
pub fn Forecast.wait(self, lane: Lane, skiers: Int) -> Int {
  var main_riders = 0, spare_seats = 0
  for load in @recent {
    main_riders += load.main_riders
    spare_seats += load.spare_seats
  }

  // The main lane moves as fast as it has been loading, and the singles lane gets the spare seats.
  (chairs, seats) = match lane {
    :main => (@recent.count(load => load.main_had_queue), main_riders)
    :singles => (@recent.size, spare_seats)
  }

  // With nothing to go by, assume full chairs. If a lane got no seat, assume that one is due.
  (per_chairs, moved) = if chairs == 0 { (1, Int(@seats)) } else { (chairs, max(seats, 1)) }
  skiers * per_chairs * seconds_per_hour / (moved * @chairs_per_hour)
}

// In the main lane a party boards together once it's at the front, but as singles each of them has
// to find a seat. A tie goes to the main lane.
pub fn Forecast.quicker_lane(self, in_main: Size, in_singles: Size, party_size: Int) -> Lane {
  if @wait(:singles, in_singles + party_size) < @wait(:main, in_main) { :singles } else { :main }
}
