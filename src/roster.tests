import ./samples { valley }

const with_singles = Gate { singles_lane: true }
const sharing = Gate { look_ahead: 1 }

fn front() -> LiftId { samples.lift(valley(), "Front") }
fn back() -> LiftId { samples.lift(valley(), "Back") }

// Each row has an attendant, a lift, `from`, `until` and a gate.
fn roster_of(usual: Gate, rows: [(Str, LiftId, Int, Int, Gate)]) -> Roster {
  sample = valley()
  var plan = Plan { name: "staffed", gates: SideTable<LiftId, Gate>.filled(sample.lifts, usual) }
  for id, (attendant, lift, from, until, gate) in rows {
    plan.shifts.push(Shift { id, attendant, lift, from, until, gate })
  }

  Roster(sample, plan)
}

test "a shift's gate replaces the whole of its own lift's, and only while it's on" {
  var roster = roster_of(with_singles, [("Alpha", front(), 10, 20, sharing)])
  expect roster.change(front(), 9, 0) is none and roster.is_singles_open(front(), 9)
  expect roster.change(front(), 10, 3) == :started(0)
  expect (roster.gate(front()), roster.gate(back())) == (sharing, with_singles)
  expect not roster.is_singles_open(front(), 10)
  expect roster.change(front(), 19, 0) is none

  // The usual gate has a lane for the singles who are left, so there's no overtime.
  expect roster.change(front(), 20, 3) == :ended(0)
  expect roster.gate(front()) == with_singles and roster.is_singles_open(front(), 20)
}

test "overtime keeps the gate, but shuts the singles lane" {
  var roster = roster_of(Gate {}, [("Alpha", front(), 10, 20, with_singles)])
  expect roster.change(front(), 10, 0) == :started(0) and roster.is_singles_open(front(), 19)
  expect roster.change(front(), 20, 1) is none
  expect roster.gate(front()) == with_singles and not roster.is_singles_open(front(), 20)
  expect roster.change(front(), 25, 0) == :ended(0)
}

test "a shift waits for its attendant, and is missed if they're only free at its end" {
  free = each(29, 30)
  var roster = roster_of(Gate {}, [
    ("Alpha", front(), 10, 20, with_singles),
    ("Alpha", back(), 20, 30, sharing),
  ])

  expect roster.change(front(), 10, 0) == :started(0)
  expect roster.change(front(), 20, 1) is none and roster.change(back(), 20, 0) is none
  expect roster.change(front(), free, 0) == :ended(0)
  expect (roster.change(back(), free, 0) == :started(1)) == (free == 29)
}

test "the next shift at a lift ends its overtime, even for the same attendant" {
  next = each("Alpha", "Bravo")
  var roster =
    roster_of(Gate {}, [(next, front(), 25, 30, sharing), ("Alpha", front(), 10, 20, with_singles)])

  expect roster.change(front(), 10, 0) == :started(1) and roster.change(front(), 24, 1) is none
  expect roster.change(front(), 25, 1) == :ended(1)
  expect roster.change(front(), 25, 1) == :started(0)
}
