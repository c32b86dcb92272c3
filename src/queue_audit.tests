// Keeps its own list of who stands in each lane, and holds a day's queues to the gate rules in
// README.md and NOTES.md. It uses none of the simulation's logic.
import ./crowd { Crowd, Guest, Party }
import ./events { Event, Place }
import ./gate { Lane }
import ./resort { Gate, Lift, LiftId, Plan, Resort }

// Each list of skiers has the id of each one's party, from the front to the back.
type Queue {
  lift: read Lift,
  gate: Gate,
  main: List<Size> = [],
  singles: List<Size> = [],
  boarding: List<Size> = [],
  chairs: Int = 0,
}

pub fn audit_queues(resort: Resort, plan: Plan, crowd: Crowd, log: [(Int, Event)]) {
  for id: LiftId, lift in resort.lifts {
    var queue = Queue { lift, gate: plan.gates[id] }
    for (time, event) in log {
      match event {
        :moved(guest, :queue(at, lane)) if at == id => queue.join(crowd.parties[guest.party], lane)
        :moved(guest, :chair(at)) if at == id => queue.boarding.push(guest.party)
        :moved(guest, :station(_)) if time == lift.closes => {
          queue.turn_away(crowd.parties[guest.party])
        }
        :chair_left(departure) if departure.lift == id => queue.see_chair(time, crowd)
        else => {}
      }
    }
  }
}

fn Queue.count_of(self, party: Size) -> Int { (@main + @singles).count(id => id == party) }

fn Queue.join(edit self, party: Party, lane: Lane) {
  edit line = if lane == :main { @main } else { @singles }
  line.push(party.id)
}

// A party that has begun to board stays. Those of it who rode may be reaching the top just now.
fn Queue.turn_away(edit self, party: Party) {
  if @count_of(party.id) < party.size { return }
  @main.retain(id => id != party.id)
  @singles.retain(id => id != party.id)
}

fn Queue.see_chair(edit self, time: Int, crowd: Crowd) {
  if time >= @lift.closes {
    expect not @boarding.is_empty()
    expect (@main + @singles).all(id => @count_of(id) < crowd.parties[id].size)
  }

  @chairs += 1
  due = @load_by_the_rules()
  expect @boarding.sorted() == due.sorted()
  @boarding.clear()
}

fn Queue.load_by_the_rules(edit self) -> List<Size> {
  var riders = List<Size>()
  if @gate.singles_first_every is some(period) and @chairs % period == 0 {
    @add_singles(edit riders)
  }

  var left = List<Size>(), passed_over = 0
  for party in @main.chunks_by(id => id) {
    fits = riders.size + party.size <= @lift.seats
    boarders = if riders.is_empty() {
      min(party.size, Int(@lift.seats))
    } else if fits and passed_over < @gate.look_ahead {
      party.size
    } else {
      0
    }

    if boarders == 0 { passed_over += 1 }
    riders.extend(party[..boarders])
    left.extend(party[boarders..])
  }

  @main = left
  @add_singles(edit riders)
  riders
}

fn Queue.add_singles(edit self, edit riders: List<Size>) {
  while riders.size < @lift.seats and not @singles.is_empty() { riders.push(@singles.remove(0)) }
}
