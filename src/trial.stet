// Runs every plan on the same days, and keeps the figures by which they're compared.
import cores
import ./piste_map { PisteMap }
import ./resort { LiftId, Plan, Resort }
import ./tally { LiftTally, tally_day }

pub type DayCount = Int where 1 <= it <= 10_000  // Each day's outcome is held in memory.

// One plan's outcome on each day.
pub data Trial { plan: Text, days: List<Outcome> }

// What's kept of one day, since a whole Tally for each would be large.
pub data Outcome {
  guests: Int,
  guests_with_no_ride: Int,
  stranded: Int,
  riders: Int,
  empty_seats: Int,
  wasted_seats: Int,
  waiting: Waiting,
  waiting_by_lift: List<Waiting>,
  // These are totals over the plan's shifts.
  worked_seconds: Int = 0,
  late_seconds: Int = 0,
  overtime_seconds: Int = 0,
}

pub data Waiting { seconds: Int, waits: Int }

// The seats on the chairs that left, over one or more days. There may be too many for an Int.
pub data Seats { filled: i128, all: i128 }

// Returns a trial for each plan, in the file's order. The days have consecutive seeds, so the day
// command can show any one of them in full.
pub fn run_trials(resort: Resort, first_seed: u64, days: DayCount) -> List<Trial> {
  map = PisteMap(resort)
  seeds = List.filled_by(days, day => i128(first_seed) + day)
  resort.plans.map(plan => Trial {
    plan: plan.name,
    days: cores.map(seeds, seed => outcome(map, plan, seed)),
  })
}

fn outcome(map: PisteMap, plan: Plan, seed: i128) -> Outcome {
  tally = tally_day(map, plan, seed)
  total = tally.all_lifts(map.resort)
  var waiting_by_lift = List<Waiting>()
  for id: LiftId, _ in map.resort.lifts { waiting_by_lift.push(waiting_at(tally.lifts[id])) }
  Outcome {
    guests: tally.crowd.guests.size,
    guests_with_no_ride: tally.rides_by_guest.count(rides => rides == 0),
    stranded: tally.stranded.size,
    riders: total.riders,
    empty_seats: total.empty_seats,
    wasted_seats: total.wasted_seats,
    waiting: waiting_at(total),
    waiting_by_lift,
    worked_seconds: tally.shifts.sum(shift => shift.worked_seconds),
    late_seconds: tally.shifts.sum(shift => shift.late_seconds),
    overtime_seconds: tally.shifts.sum(shift => shift.overtime_seconds),
  }
}

fn waiting_at(lift: LiftTally) -> Waiting {
  Waiting { seconds: lift.waits.sum(wait => wait.seconds), waits: lift.waits.size }
}

// A lift that nobody came to had no queue.
pub fn Waiting.mean(self) -> F64 {
  if @waits == 0 { 0.0 } else { F64(@seconds) / F64(@waits) }
}

pub fn seats_on(days: [Outcome]) -> Seats {
  filled = days.sum(day => i128(day.riders))
  Seats { filled, all: filled + days.sum(day => i128(day.empty_seats)) }
}

// A resort with no lifts fills no seats.
pub fn Seats.share_filled(self) -> F64 {
  if @all == 0 { 0.0 } else { F64(@filled) / F64(@all) }
}
