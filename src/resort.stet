// A resort as the operations manager describes it. Times are in seconds since midnight.

import json { Json }

pub const seconds_per_hour = 3600

const max_count = 4_000_000_000   // Small enough that a day's totals can't overflow.
pub const max_guests = 1_000_000  // All of a day's guests are held in memory.

pub type Count = Int where 0 <= it <= max_count
pub type Positive = Int where 1 <= it <= max_count
pub type GuestCount = Int where 0 <= it <= max_guests
pub type Percent = Int where 0 <= it <= 100
pub type Minutes = Int where 0 <= it <= 24 * 60

// The clock ticks in seconds, so at most one chair passes in each.
pub type ChairsPerHour = Int where 1 <= it <= seconds_per_hour

pub type StationId = index of Resort.stations
pub type LiftId = index of Resort.lifts
pub type RunId = index of Resort.runs

// The difficulty of a run. A skier's ability is the hardest level that they can ski.
pub table Level | rank: Int {
  blue          | 1
  red           | 2
  black         | 3
}

pub data Resort {
  name: Text,
  stations: List<Station>,
  lifts: List<Lift> = [],
  runs: List<Run> = [],
  arrivals: Waves = [],
  guests: Habits,
  signs: SignTiming,
  plans: List<Plan> = [],
}

pub data Station { name: Text, altitude: Int }

// A lift may go uphill, stay level or go downhill.
pub data Lift {
  name: Text,
  start: StationId,
  end: StationId,
  seats: Positive,
  chairs_per_hour: ChairsPerHour,
  ride_seconds: Positive,
  opens: Int,
  // When its lanes shut. It runs on until they are empty.
  closes: Int,
}

// A run always ends lower than it starts, so nobody can ski in a circle.
pub data Run { name: Text, top: StationId, bottom: StationId, level: Level, seconds: Positive }

// Guests who arrive at a steady rate between two times.
pub data Wave { station: StationId, starts: Int, ends: Int, guests: GuestCount }

pub type Waves = List<Wave> where it.sum(wave => wave.guests) <= max_guests

// What the guests are like.
pub data Habits is Json {
  party_sizes: PartySizes,
  abilities: Abilities,
  mixed_percent: Percent = 20,
  singles_percent: Percent = 30,
  stay_minutes: Stay = Stay { shortest: 240, longest: 480 },
  speed_spread_percent: SpeedSpread = 30,
  whim_minutes: Minutes = 6,
  margin_minutes: Minutes = 10,
}

pub type PartySizes = List<SizeShare>
  where it.any(entry => entry.share > 0), "needs a size whose share is above 0"

pub data SizeShare { size: Positive, share: Count }

pub data Abilities { blue: Count = 0, red: Count = 0, black: Count = 0 }
  where blue + red + black > 0, "needs a level whose share is above 0"

pub data Stay { shortest: Minutes, longest: Minutes }
  where shortest <= longest, "shortest is above longest"

pub type SpeedSpread = Int where 0 <= it <= 99  // At 100, a skier could stand still forever.

pub data SignTiming is Json { refresh_minutes: RefreshMinutes = 1, delay_minutes: Minutes = 5 }
pub type RefreshMinutes = Int where 1 <= it <= 24 * 60

// A set of gate rules to try: the usual Gate for each of the resort's lifts, and the shifts that
// replace it for a while. No two shifts overlap for one lift or one attendant.
pub data Plan { name: Text, gates: SideTable<LiftId, Gate>, shifts: List<Shift> = [] }

// A shift as it's planned. Its id is its position in the plan's list.
pub data Shift { id: Size, attendant: Text, lift: LiftId, from: Int, until: Int, gate: Gate }

pub data Gate is Json {
  // How far down the main lane the attendant looks for parties that fit in the seats that are left.
  // At 0 parties don't share a chair, and at 1 they share without overtaking.
  look_ahead: Count = 0,
  singles_lane: Bool = false,
  // The singles lane loads first on one chair in this many.
  singles_first_every: Positive? = none,
  // Chairs are only loaded up to this. No lift has more seats than the default, so that means "not
  // set". It isn't optional like the key above, since a file's `null` would then be accepted.
  riders_per_chair: Positive = max_count,
} where singles_lane or singles_first_every is none, "singles_first_every needs a singles_lane"

// Returns how many riders this gate loads a chair up to.
pub fn Gate.chair_limit(self, seats: Positive) -> Positive { min(@riders_per_chair, seats) }

// Returns when a chair passes the gate. They're numbered from 0, which passes as the lift opens.
pub fn Lift.chair_time(self, number: Int) -> Int {
  @opens + number * seconds_per_hour / @chairs_per_hour
}

pub fn Resort.plan_named(self, name: Str) -> read Plan? {
  @plans.first_where(plan => plan.name == name)
}

pub fn Resort.has_same_usual_gates(self, plan: Plan, other: Plan) -> Bool {
  for id: LiftId, lift in @lifts {
    if plan.gates[id].fitted_to(lift) != other.gates[id].fitted_to(lift) { return false }
  }

  true
}

// Every riders_per_chair from the lift's seats upward means the same.
fn Gate.fitted_to(self, lift: Lift) -> Gate {
  Gate { ..self, riders_per_chair: @chair_limit(lift.seats) }
}
