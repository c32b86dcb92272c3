// Works a plan's shifts again, second by second, and holds a day's starts and ends to the rules in
// README.md and NOTES.md. It uses none of the simulation's logic.
import ./events { Event }
import ./resort { Gate, LiftId, Plan, Shift }

// When a shift really started and ended.
pub data Span { started: Int? = none, ended: Int? = none }

// One skier's time in a singles lane.
data Single { lift: LiftId, joined: Int, boarded: Int }

pub fn Span.covers(self, time: Int) -> Bool {
  @started is some(start) and start <= time and not (@ended is some(end) and end <= time)
}

// Returns a Span for each of the plan's shifts.
pub fn spans_in(plan: Plan, log: [(Int, Event)]) -> List<Span> {
  var spans = plan.shifts.map(_ => Span {})
  for (time, event) in log {
    match event {
      :shift(:started(id)) => {
        expect spans[id] == Span {}
        spans[id].started = time
      }
      :shift(:ended(id)) => {
        expect spans[id].covers(time - 1) and spans[id].ended is none
        spans[id].ended = time
      }
      else => {}
    }
  }

  spans
}

// The other audits go by these two, so they hold each gate to the times that the day reported.
pub fn gate_at(plan: Plan, spans: [Span], lift: LiftId, time: Int) -> Gate {
  on = plan.shifts.first_where(shift => shift.lift == lift and spans[shift.id].covers(time))
  on?.gate else plan.gates[lift]
}

pub fn admits_singles(plan: Plan, spans: [Span], lift: LiftId, time: Int) -> Bool {
  gate_at(plan, spans, lift, time).singles_lane and not plan.shifts.any(shift => {
    shift.lift == lift and spans[shift.id].covers(time) and time >= shift.until
  })
}

pub fn audit_shifts(plan: Plan, log: [(Int, Event)]) {
  spans = spans_in(plan, log)
  expect spans == spans_by_the_rules(plan, singles_in(log))

  // Shifts start and end before anything else in their second.
  for at, (time, event) in log {
    if at > 0 and event is :shift(_) { expect log[at - 1].0 < time or log[at - 1].1 is :shift(_) }
  }

  // Whatever the rules say, nobody is at two lifts at once, and no lift has two attendants.
  for shift in plan.shifts {
    start = spans[shift.id].started else continue
    others = plan.shifts.filter(other => other.id != shift.id and spans[other.id].covers(start))
    expect others.all(other => other.lift != shift.lift and other.attendant != shift.attendant)
  }
}

fn singles_in(log: [(Int, Event)]) -> List<Single> {
  var singles = List<Single>(), joined_by_guest = Map<Int, Int>()
  for (time, event) in log {
    :moved(guest, place) = event else continue
    if place is :queue(_, :singles) { joined_by_guest[guest.id] = time }
    if place is :chair(lift) and joined_by_guest.swap_remove(guest.id) is some(joined) {
      singles.push(Single { lift, joined, boarded: time })
    }
  }

  singles
}

fn spans_by_the_rules(plan: Plan, singles: [Single]) -> List<Span> {
  var spans = plan.shifts.map(_ => Span {}), working = List<Shift>()
  var now = plan.shifts.map(shift => shift.from).min() else return []
  while not working.is_empty() or plan.shifts.any(shift => now < shift.until) {
    for shift in working {
      if now < shift.until { continue }
      has_singles = singles.any(one => one.lift == shift.lift and one.joined < now <= one.boarded)
      if plan.gates[shift.lift].singles_lane or not has_singles { spans[shift.id].ended = now }
    }

    working.retain(shift => spans[shift.id].ended is none)
    while plan.shifts.find_where(each => can_start(each, spans[each.id], working, now))
        is some(id) {
      for shift in working {
        if shift.lift == plan.shifts[id].lift { spans[shift.id].ended = now }
      }

      working.retain(shift => spans[shift.id].ended is none)
      working.push(plan.shifts[id])
      spans[id].started = now
    }

    now += 1
  }

  spans
}

fn can_start(shift: Shift, span: Span, working: [Shift], now: Int) -> Bool {
  shift.from <= now < shift.until
    and span.started is none
    and not working.any(other => other.attendant == shift.attendant and other.lift != shift.lift)
}
