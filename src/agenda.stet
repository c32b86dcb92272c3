// The simulation's clock, and all that's due to happen. It has a slot for each second, which keeps
// ties in the order that they were added. Unlike a Heap, it can hold skiers.

pub type Agenda<T: Any> { pub readonly now: Int, slots: Deque<Deque<T>> }

pub fn Agenda.new<T: Any>() -> Agenda<T> { Agenda { now: 0, slots: Deque() } }

pub fn Agenda.add(edit self, time: Int, take item: T) {
  require time >= @now

  @extend_to(time)
  @slots[time - @now].push_back(item)
}

// Puts an item ahead of those that are already due in its second.
pub fn Agenda.add_first(edit self, time: Int, take item: T) {
  require time >= @now

  @extend_to(time)
  @slots[time - @now].push_front(item)
}

fn Agenda.extend_to(edit self, time: Int) {
  while @slots.size <= time - @now { @slots.push_back(Deque()) }
}

// Moves the clock on to the next item, and returns it.
pub fn Agenda.pop(edit self) -> T? {
  while not @slots.is_empty() {
    if @slots[0].pop_front() is some(item) { return item }
    discard_empty(@slots.remove(0))
    @now += 1
  }

  none
}

pub fn Agenda.finish(take self) {
  for slot in take @slots.into_list() { discard_empty(slot) }
}

fn discard_empty<T: Any>(take slot: Deque<T>) {
  for _item in take slot.into_list() { panic("an item on the agenda never happened") }
}

test "items come out by time, and ties in the order that they went in" (times: List<u8>) {
  var agenda = Agenda.new<Int>(), added = List<(Int, Int)>(), popped = List<(Int, Int)>()
  for index, time in times {
    agenda.add(time, index)
    added.push((time, index))
  }

  while agenda.pop() is some(index) { popped.push((agenda.now, index)) }
  expect popped == added.sorted()
}

test "an item can go first in its second" {
  var agenda = Agenda.new<Int>()
  agenda.add(4, 1)
  agenda.add(5, 3)
  agenda.add_first(5, 2)
  for item in 1..=3 { expect agenda.pop() == item }
}
