// Simulates one day under one plan.
import random { Rng }
import ./agenda { Agenda }
import ./choice { Situation, choose }
import ./crowd { Crowd, Party, draw_speed }
import ./events { Departure, Event, Place }
import ./forecast { Forecast }
import ./gate { Chair, Lanes }
import ./journey { Stop, Traveler, can_ski, is_cut_off }
import ./piste_map { PisteMap, descent_seconds, no_waits }
import ./resort { LiftId, Plan, Resort, RunId, StationId }
import ./roster { Roster }
import ./skier { Group, Skier }

// Every Skier is in `agenda`, `lanes` or `gathering`.
type Day {
  map: read PisteMap,
  agenda: Agenda<Task>,
  lanes: List<Lanes>,
  roster: Roster,
  // For each party, those who are at a station, waiting for their friends.
  gathering: List<List<Skier>>,
  parties: List<Party>,
  // For each party, the stations where it has been since its last run ended, or since it arrived.
  visited: List<List<StationId>>,
  // Each party has its own generator, so that its luck doesn't depend on what the others do.
  luck: List<Rng>,
  forecasts: List<Forecast>,
  signs: SideTable<LiftId, Int>,
  // What the observer hasn't yet been told.
  events: List<Event>,
}
  // Each gate loads by its own lift's seats.
  claim @lanes.size == @map.resort.lifts.size
    and every at, lanes in @lanes { lanes.seats == @map.resort.lifts[at].seats }

type Task =
  | reach(Skier, StationId)
  | load_chair(LiftId, Size)
  | unload_chair(LiftId, Chair)
  | measure_queue(LiftId)
  | post_sign(LiftId, Int)
  | change_shifts

// Draws a crowd from the seed, and calls `observe` with the time of each event, in order.
pub fn simulate_day(map: PisteMap, plan: Plan, seed: i128, observe: fn(Int, Event)) -> Crowd
    uses nothing {
  // The plan has no say in who comes.
  claim result == crowd_on(map.resort, seed)

  drawn = crowd_on(map.resort, seed)
  var day = Day(map, plan, drawn, seed)
  while day.agenda.pop() is some(task) {
    day.perform(task)
    for event in day.events { observe(day.agenda.now, event) }
    day.events.clear()
  }

  day.finish()
  drawn
}

fn crowd_on(resort: Resort, seed: i128) -> Crowd {
  var rng = random.stream(seed, 0)
  crowd.draw(resort, edit rng)
}

fn Day.new(map: PisteMap, plan: Plan, drawn: Crowd, seed: i128) -> Day {
  resort = map.resort
  var agenda = Agenda.new<Task>(), lanes = List<Lanes>(), gathering = List<List<Skier>>()
  for id: LiftId, lift in resort.lifts {
    lanes.push(Lanes(lift.seats))
    agenda.add(lift.opens, :load_chair(id, 0))
    agenda.add(0, :measure_queue(id))
  }

  for time in Set.of(plan.shifts.flat_map(shift => [shift.from, shift.until])) {
    agenda.add_first(time, :change_shifts)
  }

  for _ in drawn.parties { gathering.push([]) }
  for guest in drawn.guests {
    party = drawn.parties[guest.party]
    agenda.add(party.arrives, :reach(Skier(guest), party.home))
  }

  Day {
    map,
    agenda,
    lanes,
    roster: Roster(resort, plan),
    gathering,
    parties: drawn.parties,
    visited: drawn.parties.map(_ => List<StationId>()),
    luck: drawn.parties.map(party => random.stream(seed, 1 + party.id)),
    forecasts: resort.lifts.map(lift => Forecast(lift)),
    signs: no_waits(resort),
    events: [],
  }
}

fn Day.finish(take self) {
  Day { agenda, lanes, gathering, .. } = take self
  agenda.finish()
  for at_lift in take lanes { at_lift.finish() }
  for friends in take gathering {
    for _skier in take friends { panic("a skier's friends never came") }
  }
}

fn Day.perform(edit self, take task: Task) {
  // No skier is made once the day has begun, and none is let go but by end_day.
  claim never uses Skier.new
  claim never uses Skier.finish except [Day.end_day]

  // Nobody gets into a lane but by join_queue, or out of one but by load_chair.
  claim never uses Lanes.join except [Day.join_queue]
  claim never uses Lanes.load except [Day.load_chair]

  // No shift starts or ends but by change_shifts, which records it.
  claim never uses Roster.change except [Day.change_shifts]

  match take task {
    :reach(skier, station) => @reach(skier, station)
    :load_chair(lift, number) => @load_chair(lift, number)
    :unload_chair(lift, chair) => @all_reach(chair.unload(), @map.resort.lifts[lift].end)
    :measure_queue(lift) => @measure_queue(lift)
    :post_sign(lift, wait) => @post_sign(lift, wait)
    :change_shifts => @change_shifts()
  }
}

// This runs first in each second in which a shift may start or end. One change can lead to another,
// so it goes around the lifts until there are no more.
fn Day.change_shifts(edit self) {
  var is_settled = false
  while not is_settled {
    is_settled = true
    for id: LiftId, _ in @map.resort.lifts {
      change = @roster.change(id, @agenda.now, @lanes[Int(id)].size_of(:singles)) else continue
      @events.push(:shift(change))
      is_settled = false
    }
  }
}

fn Day.all_reach(edit self, take groups: List<Group>, station: StationId) {
  for group in take groups {
    for skier in take group.skiers { @reach(skier, station) }
  }
}

// A party moves on when the last of it reaches the station.
fn Day.reach(edit self, take skier: Skier, station: StationId) {
  party = @parties[skier.guest.party]
  @events.push(:moved(skier.guest, :station(station)))
  @gathering[party.id].push(skier)
  if @gathering[party.id].size == party.size {
    @move_on(Group { party, skiers: replace(edit @gathering[party.id], []) }, station)
  }
}

fn Day.move_on(edit self, take group: Group, station: StationId) {
  proved require group.is_whole_party()

  party = group.party
  @visited[party.id].push_unique(station)
  here = Situation {
    party,
    ability: group.ability(),
    station,
    visited: @visited[party.id],
    now: @agenda.now,
    signs: @signs,
  }

  match choose(@map, here, edit @luck[party.id]) {
    :go(:ride(lift)) => @join_queue(group, lift)
    :go(:ski(run)) => @send_down(group, run)
    :leave => @end_day(group, station, :home)
    :stranded => @end_day(group, station, :stranded(station))
  }
}

// This is the only way into a lane.
fn Day.join_queue(edit self, take group: Group, lift: LiftId) {
  // Nobody joins a lane at or after its closing time.
  proved require if @map.resort.lifts.get(Int(lift)) is some(its) { @agenda.now < its.closes }

  // Nobody joins a singles lane that's shut.
  claim (old @roster).is_singles_open(lift, old @agenda.now)
    or @lanes[Int(lift)].size_of(:singles) == (old @lanes)[Int(lift)].size_of(:singles)

  guests = group.guests()

  // At the lift they can see both lanes for themselves, so this isn't delayed as the signs are.
  edit lanes = @lanes[Int(lift)]
  quicker =
    @forecasts[Int(lift)].quicker_lane(lanes.size_of(:main), lanes.size_of(:singles), group.size())
  lane = lanes.join(group, quicker, @roster.is_singles_open(lift, @agenda.now))
  for guest in guests { @events.push(:moved(guest, :queue(lift, lane))) }
}

// This is the only way onto a run.
fn Day.send_down(edit self, take group: Group, id: RunId) {
  // Nobody takes a run above their ability.
  proved require if @map.resort.runs.get(Int(id)) is some(piste) {
    every skier in group.skiers { can_ski(skier.guest.ability, piste.level) }
  }

  @visited[group.party.id].clear()
  run = @map.resort.runs[id]
  edit rng = @luck[group.party.id]
  for skier in take group.skiers {
    // Half of a skier's speed is their own, and half changes from one descent to the next.
    speed = (skier.guest.speed + draw_speed(@map.resort.guests, edit rng)) / 2
    @events.push(:moved(skier.guest, :run(id)))
    @agenda.add(@agenda.now + descent_seconds(run, speed), :reach(skier, run.bottom))
  }
}

// This is the only way for a skier's day to end.
fn Day.end_day(edit self, take group: Group, at: StationId, place: Place) {
  // A party is only counted as home if that's where it is. Anywhere else, it's stranded.
  proved require place == if at == group.party.home { :home } else { :stranded(at) }

  // A party is only stranded if one of it has no way home, even at top speed and with no queues.
  proved require if place is :stranded(station) {
    speed = 100 + @map.resort.guests.speed_spread_percent
    here = Stop { station, time: @agenda.now }
    any skier in group.skiers {
      is_cut_off(
        @map.resort,
        Traveler { ability: skier.guest.ability, speed },
        here,
        group.party.home,
      )
    }
  }

  for skier in take group.skiers { @events.push(:moved(skier.finish(), place)) }
}

fn Day.load_chair(edit self, id: LiftId, number: Size) {
  // The lift runs on while anyone waits, and sends no chair after closing if nobody does.
  claim if (old @lanes)[Int(id)].waiting() > 0
      or old @agenda.now < (old @map).resort.lifts[id].closes {
    Day.send_up.calls.size == 1
  } else {
    Day.send_up never called
  }

  // Each chair is loaded by the gate that's in force at its own lift.
  claim before Lanes.load(_, gate, _) { gate == (old @roster).gate(id) }

  lift = @map.resort.lifts[id]
  edit lanes = @lanes[Int(id)]

  // Nobody joins from closing time on, so once the lanes are empty the lift can stop for good.
  if @agenda.now >= lift.closes and lanes.waiting() == 0 { return }

  main_before = lanes.size_of(:main)
  chair = lanes.load(@roster.gate(id), number)
  @forecasts[Int(id)].record(main_before, lanes.size_of(:main), chair.limit)

  // Overtime ends one second after the last of the singles boards.
  if lanes.size_of(:singles) == 0 and @roster.is_in_overtime(id, @agenda.now) {
    @agenda.add_first(@agenda.now + 1, :change_shifts)
  }

  @send_up(chair, id)
  @agenda.add(lift.chair_time(number + 1), :load_chair(id, number + 1))
}

// This is the only way onto a lift.
fn Day.send_up(edit self, take chair: Chair, id: LiftId) {
  // A chair never exceeds its lift's seats, and a party that fits in them is split only if it
  // agreed to use the singles lane.
  proved require if @map.resort.lifts.get(Int(id)) is some(lift) {
    chair.riders <= lift.seats and every group in chair.passengers() {
      group.skiers.size == group.party.size
        or group.party.size > lift.seats
        or group.party.agrees_to_singles
    }
  }

  for group in chair.passengers() {
    for skier in group.skiers { @events.push(:moved(skier.guest, :chair(id))) }
  }

  left_waiting = @lanes[Int(id)].waiting()
  @events.push(:chair_left(Departure { lift: id, riders: chair.riders, left_waiting }))
  @agenda.add(@agenda.now + @map.resort.lifts[id].ride_seconds, :unload_chair(id, chair))
}

fn Day.measure_queue(edit self, lift: LiftId) {
  resort = @map.resort
  wait = @forecasts[Int(lift)].wait(:main, @lanes[Int(lift)].size_of(:main))
  @events.push(:queue_measured(lift))
  @agenda.add(@agenda.now + resort.signs.delay_minutes * 60, :post_sign(lift, wait))

  next = @agenda.now + resort.signs.refresh_minutes * 60
  if next < resort.lifts[lift].closes { @agenda.add(next, :measure_queue(lift)) }
}

fn Day.post_sign(edit self, lift: LiftId, wait: Int) {
  @signs[lift] = wait
  @events.push(:sign_posted(lift, wait))
}
