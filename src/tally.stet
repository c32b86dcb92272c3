// Adds up a day's events.
import ./crowd { Crowd, Guest }
import ./day { simulate_day }
import ./events { Departure, Event, Place }
import ./gate { Lane }
import ./piste_map { PisteMap }
import ./resort { LiftId, Plan, Resort, StationId }
import ./roster { ShiftChange }

pub data Tally {
  lifts: SideTable<LiftId, LiftTally>,
  // These are in the order of the plan's shifts.
  shifts: List<ShiftTally>,
  rides_by_guest: List<Int> = [],
  stranded: List<Stranding> = [],
  crowd: Crowd = Crowd {},
}

pub data LiftTally {
  chairs: Int = 0,
  riders: Int = 0,
  empty_seats: Int = 0,
  // The empty seats that someone who was left waiting could have had.
  wasted_seats: Int = 0,
  waits: List<Wait> = [],
}

// One skier's time in a queue, which always ends on a chair.
pub data Wait { lane: Lane, began: Int, seconds: Int, boarded_after_closing: Bool }

pub data Stranding { guest: Guest, station: StationId, time: Int }

// A missed shift has neither a start nor an end.
pub data ShiftTally {
  started: Int? = none,
  ended: Int? = none,
  worked_seconds: Int = 0,
  late_seconds: Int,
  overtime_seconds: Int = 0,
  riders: Int = 0,
}

type Counter {
  resort: read Resort,
  plan: read Plan,
  tally: Tally,
  queued_by_guest: List<Queued?> = [],
  shift_by_lift: SideTable<LiftId, Size?>,
}

data Queued { lift: LiftId, lane: Lane, since: Int }

pub fn tally_day(map: PisteMap, plan: Plan, seed: i128) -> Tally uses nothing {
  var counter = Counter(map.resort, plan)
  drawn = simulate_day(map, plan, seed, (time, event) => counter.see(time, event))
  counter.tally.crowd = drawn
  take counter.tally
}

// Returns the figures for the whole resort, as if it had one lift.
pub fn Tally.all_lifts(self, resort: Resort) -> LiftTally {
  var total = LiftTally {}
  for id: LiftId, _ in resort.lifts {
    lift = @lifts[id]
    total.chairs += lift.chairs
    total.riders += lift.riders
    total.empty_seats += lift.empty_seats
    total.wasted_seats += lift.wasted_seats
    total.waits.extend(lift.waits)
  }

  total
}

fn Counter.new(resort: Resort, plan: Plan) -> Counter {
  lifts = SideTable<LiftId, LiftTally>.filled(resort.lifts, LiftTally {})
  shift_by_lift = SideTable<LiftId, Size?>.filled(resort.lifts, none)

  // Until a shift starts it counts as missed, which is late by its whole length.
  shifts = plan.shifts.map(shift => ShiftTally { late_seconds: shift.until - shift.from })
  Counter { resort, plan, tally: Tally { lifts, shifts }, shift_by_lift }
}

fn Counter.see(edit self, time: Int, event: Event) {
  match event {
    :moved(guest, place) => @see_move(time, guest, place)
    :chair_left(departure) => @see_chair(departure)
    :shift(change) => @see_shift(time, change)
    :queue_measured(_) | :sign_posted(_, _) => {}
  }
}

fn Counter.see_move(edit self, time: Int, guest: Guest, place: Place) {
  @queued_by_guest.grow_to(guest.id + 1, none)
  @tally.rides_by_guest.grow_to(guest.id + 1, 0)
  if @queued_by_guest[guest.id].take() is some(queued) {
    // No gate rule can shorten the time before a lift opens, so that isn't counted.
    began = max(queued.since, @resort.lifts[queued.lift].opens)
    boarded_after_closing = time >= @resort.lifts[queued.lift].closes
    wait = Wait { lane: queued.lane, began, seconds: time - began, boarded_after_closing }
    @tally.lifts[queued.lift].waits.push(wait)
  }

  match place {
    :queue(lift, lane) => @queued_by_guest[guest.id] = Queued { lift, lane, since: time }
    :chair(_) => @tally.rides_by_guest[guest.id] += 1
    :stranded(station) => @tally.stranded.push(Stranding { guest, station, time })
    :station(_) | :run(_) | :home => {}
  }
}

fn Counter.see_chair(edit self, departure: Departure) {
  empty = @resort.lifts[departure.lift].seats - departure.riders
  edit lift = @tally.lifts[departure.lift]
  lift.chairs += 1
  lift.riders += departure.riders
  lift.empty_seats += empty
  lift.wasted_seats += min(empty, departure.left_waiting)
  if @shift_by_lift[departure.lift] is some(id) { @tally.shifts[id].riders += departure.riders }
}

fn Counter.see_shift(edit self, time: Int, change: ShiftChange) {
  match change {
    :started(id) => {
      edit figures = @tally.shifts[id]
      figures.started = time
      figures.late_seconds = time - @plan.shifts[id].from
      @shift_by_lift[@plan.shifts[id].lift] = id
    }
    :ended(id) => {
      edit figures = @tally.shifts[id]
      figures.ended = time
      figures.worked_seconds = time - (figures.started else panic("a shift starts before it ends"))
      figures.overtime_seconds = time - @plan.shifts[id].until
      @shift_by_lift[@plan.shifts[id].lift] = none
    }
  }
}
