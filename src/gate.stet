// The lanes in front of one lift, and the rules by which they're loaded onto chairs.
import ./crowd { Party }
import ./resort { Gate, Positive }
import ./skier { Group }

pub type Lane = main | singles

pub type Lanes { pub readonly seats: Positive, main: Line, singles: Line }
  claim @main.splits_only_oversized_or_agreed(@seats)
  claim @singles.has_all_agreed()

type Line { groups: Deque<Group>, size: Size }
  claim @size == @groups.items().sum(group => group.size())
  claim every group in @groups.items() { 1 <= group.size() <= group.party.size }
  // Only the party at the front can have begun to board.
  claim every at, group in @groups.items() { at == 0 or group.size() == group.party.size }

pub type Chair {
  pub readonly seats: Positive,
  // How many riders the gate loads it up to. The other seats are kept free.
  pub readonly limit: Positive,
  pub readonly riders: Size,
  groups: List<Group>,
}
  claim @limit <= @seats and @groups.size <= @riders
  claim @riders == @groups.sum(group => group.size())
  // A chair never exceeds its seats.
  claim @riders <= @seats
  // It only goes over its limit for one whole party that didn't agree to be split.
  claim if @riders > @limit {
    @groups.size == 1 and @groups[0].is_whole_party() and not @groups[0].party.agrees_to_singles
  }
  // A party that fits on one chair is split only if it agreed to use the singles lane.
  claim every group in @groups { may_ride(group, @seats) }

spec fn may_ride(group: Group, seats: Int) -> Bool {
  group.skiers.size == group.party.size or group.party.size > seats or group.party.agrees_to_singles
}

// Any party that has been split is larger than the seats, or agreed. This always holds.
spec fn Line.splits_only_oversized_or_agreed(self, seats: Int) -> Bool {
  every group in @groups.items() { may_ride(group, seats) }
}

// This is stricter: a party that fits the seats is whole, even if it agreed. A gate that keeps
// seats free can make it false.
spec fn Line.splits_only_oversized(self, seats: Int) -> Bool {
  every group in @groups.items() {
    group.skiers.size == group.party.size or group.party.size > seats
  }
}

spec fn Line.has_all_agreed(self) -> Bool {
  every group in @groups.items() { group.party.agrees_to_singles }
}

pub fn Lanes.new(seats: Positive) -> Lanes { Lanes { seats, main: Line(), singles: Line() } }

pub fn Lanes.size_of(self, lane: Lane) -> Size {
  match lane {
    :main => @main.size
    :singles => @singles.size
  }
}

pub fn Lanes.waiting(self) -> Int { @main.size + @singles.size }

// Puts a party at the back of a lane, and returns which. It only gets the singles lane if that's
// open and the party agreed to use it.
pub fn Lanes.join(edit self, take group: Group, preferred: Lane, singles_open: Bool) -> Lane {
  require group.is_whole_party()
  claim @waiting() == old @waiting() + old group.size()
  claim singles_open or (result == :main and @singles.size == old @singles.size)

  if preferred == :singles and singles_open and group.party.agrees_to_singles {
    @singles.add(group)
    :singles
  } else {
    @main.add(group)
    :main
  }
}

// Loads the lift's chair with this number, by the gate that's in force. The day's first is 0.
pub fn Lanes.load(edit self, gate: Gate, number: Size) -> Chair {
  claim result.seats == @seats and @seats == old @seats
  claim result.limit == min(gate.riders_per_chair, @seats)
  claim result.riders + @waiting() == old @waiting()

  // No chair leaves empty while anyone waits, or below its limit while the singles lane does.
  claim if old @waiting() > 0 { result.riders > 0 }
  claim if @singles.size > 0 { result.riders >= result.limit }

  // Unless seats are kept free, the main lane splits no party that fits, even one that agreed.
  claim if gate.riders_per_chair >= @seats and (old @main).splits_only_oversized(@seats) {
    @main.splits_only_oversized(@seats)
  }

  // On the singles' turn, the main lane boards at least its first party's size, if that fits.
  claim if is_singles_turn(gate, number) and (old @main).size > 0 {
    first = (old @main).groups[0].size()
    if old @singles.size + first <= result.limit { @main.size <= old @main.size - first }
  }

  var chair = Chair { seats: @seats, limit: gate.chair_limit(@seats), riders: 0, groups: [] }
  if is_singles_turn(gate, number) { chair.fill_from_singles(edit @singles) }

  // The first party has an empty chair, or the seats that the singles left if it fits in them.
  if @main.size > 0 and (chair.riders == 0 or @main.groups[0].size() <= chair.room()) {
    chair.seat(@main.take_front(chair.limit_for(@main.groups[0].party)))
  }

  chair.call_forward(edit @main, gate.look_ahead)
  chair.fill_from_singles(edit @singles)
  chair
}

pub fn Lanes.finish(take self) {
  require @waiting() == 0

  Lanes { main, singles, .. } = take self
  main.finish()
  singles.finish()
}

fn is_singles_turn(gate: Gate, number: Size) -> Bool {
  gate.singles_first_every is some(period) and (number + 1) % period == 0
}

// Returns how many of this party the chair may take. This is the one exception to a chair's limit:
// a party that fits the seats and didn't agree to be split rides whole, even in seats kept free.
fn Chair.limit_for(self, party: Party) -> Positive {
  stays_together = party.size <= @seats and not party.agrees_to_singles
  if stays_together { @seats } else { @limit }
}

// Returns how many more may board.
fn Chair.room(self) -> Int { max(@limit - @riders, 0) }

pub fn Chair.passengers(self) -> [Group] { @groups }

pub fn Chair.unload(take self) -> List<Group> { take @groups }

fn Chair.seat(edit self, take group: Group) {
  proved require 1 <= group.size() <= @seats - @riders and may_ride(group, @seats)
  proved require @riders + group.size() <= @limit
    or (@groups.is_empty() and group.is_whole_party() and not group.party.agrees_to_singles)

  @riders += group.size()
  @groups.push(group)
}

// Seats each party that fits, until `look_ahead` of them have been passed over.
fn Chair.call_forward(edit self, edit line: Line, look_ahead: Int) {
  proved require line.splits_only_oversized_or_agreed(@seats)
  claim line.splits_only_oversized_or_agreed(@seats)
  claim if (old line).splits_only_oversized(@seats) { line.splits_only_oversized(@seats) }
  claim @riders + line.size == old @riders + old line.size
  claim @riders >= old @riders and @seats == old @seats and @limit == old @limit

  var passed = 0
  while passed < min(look_ahead, line.groups.size) and @room() > 0 {
    if line.groups[passed].size() <= @room() { @seat(line.remove(passed)) } else { passed += 1 }
  }
}

fn Chair.fill_from_singles(edit self, edit line: Line) {
  proved require line.has_all_agreed()
  claim line.has_all_agreed()
  claim @riders + line.size == old @riders + old line.size
  claim @riders >= old @riders and @seats == old @seats and @limit == old @limit
  claim line.size == 0 or @riders >= @limit

  while line.size > 0 and @room() > 0 { @seat(line.take_front(@room())) }
}

fn Line.new() -> Line { Line { groups: Deque(), size: 0 } }

fn Line.add(edit self, take group: Group) {
  proved require group.is_whole_party()

  @size += group.size()
  @groups.push_back(group)
}

fn Line.remove(edit self, at: Size) -> Group {
  require at < @groups.size

  spec before = @groups.items()
  group = @groups.remove(at)
  prove every i, other in @groups.items() {
    identical(other, before[if i < at { i } else { i + 1 }])
  }

  @size -= group.size()
  group
}

// Takes the first party, or as many of it as there's room for.
fn Line.take_front(edit self, room: Positive) -> Group {
  if @groups[0].size() <= room { return @remove(0) }
  @size -= room
  @groups[0].split_off(room)
}

fn Line.finish(take self) {
  for _group in take @groups.into_list() { panic("a line of size 0 holds no group") }
}
