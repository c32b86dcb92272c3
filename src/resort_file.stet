// Reads a resort from JSON, and refuses one that doesn't make sense.
import json { Json }
import time { TimeOfDay }
import ./resort { ChairsPerHour, Gate, GuestCount, Habits, Level, Lift, LiftId, Plan, Positive }
import ./resort { Resort, Run, Shift, SignTiming, Station, StationId, Wave, Waves, max_guests }

pub data Invalid { message: Text }

data ResortEntry is Json {
  name: Name,
  stations: List<StationEntry>,
  lifts: List<LiftEntry>,
  runs: List<RunEntry>,
  arrivals: List<WaveEntry>,
  guests: Habits,
  signs: SignTiming = SignTiming {},
  plans: PlanEntries,
}

type Name = Text
  where not it.is_blank(), "can't be blank",
    not it.chars.any(char => char.is_unsafe_to_print()), "can't hold a control character"

type TravelMinutes = F64 where 0.1 <= it <= 1440.0, "must be 0.1 to 1440"
type PlanEntries = List<PlanEntry> where not it.is_empty(), "needs at least one plan"

data StationEntry { name: Name, altitude: Int }

data LiftEntry {
  name: Name,
  from: Name,
  to: Name,
  seats: Positive,
  chairs_per_hour: ChairsPerHour,
  minutes: TravelMinutes,
  opens: TimeOfDay,
  closes: TimeOfDay,
}

data RunEntry { name: Name, from: Name, to: Name, level: Level, minutes: TravelMinutes }
data WaveEntry { station: Name, from: TimeOfDay, until: TimeOfDay, guests: GuestCount }

data PlanEntry {
  name: Name,
  gate: Gate = Gate {},
  lifts: Map<Text, Gate> = Map(),
  shifts: List<ShiftEntry> = [],
}

data ShiftEntry { attendant: Name, lift: Name, from: TimeOfDay, until: TimeOfDay, gate: Gate }

pub fn parse(text: Str) -> Resort {
  file = json.decode_strict<ResortEntry>(text) catch e {
    fail Invalid { message: if e.path.is_empty() { "{e}" } else { "{e.path}: {e.reason}" } }
  }

  check_unique("stations", file.stations.map(station => station.name))
  check_unique("lifts", file.lifts.map(lift => lift.name))
  check_unique("runs", file.runs.map(run => run.name))
  check_unique("plans", file.plans.map(plan => plan.name))

  var resort = Resort {
    name: file.name,
    stations: file.stations.map(entry => Station { name: entry.name, altitude: entry.altitude }),
    guests: file.guests,
    signs: file.signs,
  }

  resort.lifts = file.lifts.map(entry => to_lift(entry, resort))
  resort.runs = file.runs.map(entry => to_run(entry, resort))
  resort.arrivals = Waves.of(file.arrivals.map(entry => to_wave(entry, resort)))
    else fail Invalid { message: "arrivals: guests must total at most {max_guests}" }
  resort.plans = file.plans.map(entry => to_plan(entry, resort))
  resort
}

fn check_unique(kind: Str, names: [Name]) {
  var seen = Set<Text>()
  for name in names {
    if seen.has(name) { fail Invalid { message: "two {kind} are named \"{name}\"" } }
    seen.add(name)
  }
}

fn to_lift(entry: LiftEntry, resort: Resort) -> Lift {
  owner = "lift \"{entry.name}\""
  start = find_station(resort, entry.from, owner)
  end = find_station(resort, entry.to, owner)
  if start == end { fail Invalid { message: "{owner} ends where it starts" } }

  opens = second_of_day(entry.opens)
  closes = second_of_day(entry.closes)
  if closes <= opens {
    fail Invalid { message: "{owner} has to open before it closes" }
  }

  Lift {
    name: entry.name,
    start,
    end,
    seats: entry.seats,
    chairs_per_hour: entry.chairs_per_hour,
    ride_seconds: to_seconds(entry.minutes),
    opens,
    closes,
  }
}

fn to_run(entry: RunEntry, resort: Resort) -> Run {
  owner = "run \"{entry.name}\""
  top = find_station(resort, entry.from, owner)
  bottom = find_station(resort, entry.to, owner)
  if resort.stations[bottom].altitude >= resort.stations[top].altitude {
    fail Invalid { message: "{owner} doesn't go downhill" }
  }

  Run { name: entry.name, top, bottom, level: entry.level, seconds: to_seconds(entry.minutes) }
}

fn to_wave(entry: WaveEntry, resort: Resort) -> Wave {
  owner = "a wave of arrivals"
  station = find_station(resort, entry.station, owner)
  starts = second_of_day(entry.from)
  ends = second_of_day(entry.until)
  if ends < starts {
    fail Invalid { message: "{owner} at \"{entry.station}\" ends before it starts" }
  }

  Wave { station, starts, ends, guests: entry.guests }
}

fn to_plan(entry: PlanEntry, resort: Resort) -> Plan {
  owner = "plan \"{entry.name}\""
  var gates = SideTable<LiftId, Gate>.filled(resort.lifts, entry.gate)
  for name, gate in entry.lifts { gates[find_lift(resort, name, owner)] = gate }

  var shifts = List<Shift>()
  for id, shift in entry.shifts { shifts.push(to_shift(shift, id, resort, owner)) }
  check_overlaps(shifts, resort, owner)
  Plan { name: entry.name, gates, shifts }
}

fn to_shift(entry: ShiftEntry, id: Size, resort: Resort, owner: Str) -> Shift {
  lift = find_lift(resort, entry.lift, owner)
  from = second_of_day(entry.from)
  until = second_of_day(entry.until)
  if until <= from {
    shift = "a shift for \"{entry.attendant}\" at \"{entry.lift}\""
    fail Invalid { message: "{owner} has {shift} that doesn't end after it starts" }
  }

  Shift { id, attendant: entry.attendant, lift, from, until, gate: entry.gate }
}

// In order of starting, a shift need only be set beside the last for its lift and its attendant.
fn check_overlaps(shifts: [Shift], resort: Resort, owner: Str) {
  var last_by_lift = Map<LiftId, Shift>(), last_by_attendant = Map<Text, Shift>()
  for shift in shifts.sorted_by(each => each.from) {
    lift = resort.lifts[shift.lift].name
    if last_by_lift.get(shift.lift) is some(last) and shift.from < last.until {
      both = "\"{last.attendant}\" and \"{shift.attendant}\""
      fail Invalid { message: "{owner} has two shifts at \"{lift}\" that overlap, for {both}" }
    }

    if last_by_attendant.get(shift.attendant) is some(last) and shift.from < last.until {
      both = "\"{resort.lifts[last.lift].name}\" and \"{lift}\""
      fail Invalid {
        message: "{owner} has two shifts for \"{shift.attendant}\" that overlap, at {both}",
      }
    }

    last_by_lift[shift.lift] = shift
    last_by_attendant[shift.attendant] = shift
  }
}

fn find_lift(resort: Resort, name: Str, owner: Str) -> LiftId {
  at = resort.lifts.find_where(lift => lift.name == name)
    else fail Invalid { message: "{owner} names an unknown lift, \"{name}\"" }
  LiftId.at(resort.lifts, at)
}

fn find_station(resort: Resort, name: Str, owner: Str) -> StationId {
  at = resort.stations.find_where(station => station.name == name)
    else fail Invalid { message: "{owner} names an unknown station, \"{name}\"" }
  StationId.at(resort.stations, at)
}

fn second_of_day(moment: TimeOfDay) -> Int { moment.ms_since_midnight() / 1000 }

fn to_seconds(minutes: TravelMinutes) -> Positive {
  (minutes * 60.0).round().to_int() else panic("TravelMinutes is at most a day")
}
