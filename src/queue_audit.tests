// Keeps its own list of who stands in each lane, and holds a day's boarding, choices of lane and
// signs to the rules in README.md and NOTES.md. It uses none of the simulation's logic.
import ./crowd { Crowd, Guest, Party }
import ./events { Event, Place }
import ./gate { Lane }
import ./resort { Gate, Lift, LiftId, Plan, Resort, SignTiming }
import ./shift_audit { admits_singles, gate_at, spans_in }

// Each list of skiers has the id of each one's party, from the front to the back.
type Queue {
  lift: read Lift,
  main: List<Size> = [],
  singles: List<Size> = [],
  boarding: List<Size> = [],
  chairs: List<PastChair> = [],
  measured: List<Reading> = [],
  posted: List<Reading> = [],
}

data PastChair { main_had_queue: Bool, main_riders: Int, kept_free: Int }
data Reading { time: Int, wait: Int }

pub fn audit_queues(resort: Resort, plan: Plan, crowd: Crowd, log: [(Int, Event)]) {
  spans = spans_in(plan, log)
  for id: LiftId, lift in resort.lifts {
    var queue = Queue { lift }
    for (time, event) in log {
      match event {
        :moved(guest, :queue(at, lane)) if at == id => {
          queue.join(crowd.parties[guest.party], lane, admits_singles(plan, spans, id, time))
        }
        :moved(guest, :chair(at)) if at == id => queue.boarding.push(guest.party)
        :chair_left(departure) if departure.lift == id => {
          queue.see_chair(time, gate_at(plan, spans, id, time), crowd.parties)
        }
        :queue_measured(at) if at == id => {
          queue.measured.push(Reading { time, wait: queue.main_wait() })
        }
        :sign_posted(at, wait) if at == id => queue.posted.push(Reading { time, wait })
        else => {}
      }
    }

    expect queue.main.is_empty() and queue.singles.is_empty()
    queue.check_signs(resort.signs)
  }
}

fn Queue.count_of(self, party: Size) -> Int { (@main + @singles).count(id => id == party) }

// The first of a party to join picks the lane, and the rest follow.
fn Queue.join(edit self, party: Party, lane: Lane, singles_open: Bool) {
  is_first = @count_of(party.id) == 0
  if is_first {
    may_split = party.agrees_to_singles and singles_open
    expect (lane == :singles) == (may_split and @singles_wait(party.size) < @main_wait())
  }

  edit line = if lane == :main { @main } else { @singles }
  expect is_first or line.last() == party.id
  line.push(party.id)
}

fn Queue.see_chair(edit self, time: Int, gate: Gate, parties: [Party]) {
  expect time < @lift.closes or not (@main + @singles).is_empty()

  in_main = @main.size
  due = @load_by_the_rules(gate, @chairs.size + 1, parties)
  kept_free = max(@lift.seats - max(Int(gate.riders_per_chair), due.size), 0)
  @chairs.push(PastChair {
    main_had_queue: in_main > 0,
    main_riders: in_main - @main.size,
    kept_free,
  })

  expect @boarding.sorted() == due.sorted()
  @boarding.clear()
}

// The day's first chair is number 1.
fn Queue.load_by_the_rules(edit self, gate: Gate, number: Int, parties: [Party]) -> List<Size> {
  limit: Int = min(@lift.seats, gate.riders_per_chair)
  var riders = List<Size>()
  if gate.singles_first_every is some(period) and number % period == 0 {
    @add_singles(edit riders, limit)
  }

  var left = List<Size>(), passed_over = 0
  for place, party in @main.chunks_by(id => id) {
    fits = riders.size + party.size <= limit
    whole = parties[party[0]]
    stays_together = whole.size <= @lift.seats and not whole.agrees_to_singles
    boarders = if riders.is_empty() {
      if stays_together { party.size } else { min(party.size, limit) }
    } else if fits and (place == 0 or passed_over < gate.look_ahead) {
      party.size
    } else {
      0
    }

    if boarders == 0 { passed_over += 1 }
    riders.extend(party[..boarders])
    left.extend(party[boarders..])
  }

  @main = left
  @add_singles(edit riders, limit)
  riders
}

fn Queue.add_singles(edit self, edit riders: List<Size>, limit: Int) {
  while riders.size < limit and not @singles.is_empty() { riders.push(@singles.remove(0)) }
}

fn Queue.main_wait(self) -> Int {
  busy = @chairs.last_items(30).filter(chair => chair.main_had_queue)
  @seconds_to_load(@main.size, busy.map(chair => chair.main_riders))
}

fn Queue.singles_wait(self, party_size: Int) -> Int {
  spare_seats =
    @chairs.last_items(30).map(chair => @lift.seats - chair.kept_free - chair.main_riders)
  @seconds_to_load(@singles.size + party_size, spare_seats)
}

// `seats` has how many seats the lane got on each recent chair.
fn Queue.seconds_to_load(self, skiers: Int, seats: [Int]) -> Int {
  if seats.is_empty() { return skiers * 3600 / (@lift.seats * @lift.chairs_per_hour) }
  skiers * seats.size * 3600 / (max(seats.sum(), 1) * @lift.chairs_per_hour)
}

// The queue is measured at a steady pace until closing, and the sign shows each reading late.
fn Queue.check_signs(self, timing: SignTiming) {
  var times = List<Int>()
  for time in 0..@lift.closes by 60 {
    if time / 60 % timing.refresh_minutes == 0 { times.push(time) }
  }

  expect @measured.map(reading => reading.time) == times
  expect @posted == @measured.map(reading => Reading {
    ..reading,
    time: reading.time + 60 * timing.delay_minutes,
  })
}
