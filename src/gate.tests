import ./crowd { Guest, Party }
import ./resort { StationId }
import ./samples { valley }
import ./skier { Skier }

fn new_party(id: Size, size: Positive, agrees_to_singles: Bool) -> Group {
  sample = valley()
  home = StationId.at(sample.stations, 0)
  var skiers = List<Skier>()
  for _ in 0..size {
    skiers.push(Skier(Guest { id: 0, party: id, ability: :red, speed: 100 }))
  }

  Group { party: Party { id, size, agrees_to_singles, home, arrives: 0, heads_home: 0 }, skiers }
}

// Returns a letter for each skier: a for the first party to have joined, b for the second, and so
// on.
fn letters(take groups: List<Group>) -> Text {
  var text = ""
  for group in take groups {
    for skier in take group.skiers { text.push(u8('a' + skier.finish().party)) }
  }

  text
}

// Takes the sizes of the parties in each lane, and returns who rode on each chair.
fn chairs(gate: Gate, main: [Positive], singles: [Positive] = []) -> Text {
  var lanes = Lanes(4)
  for id, size in main {
    _ = lanes.join(new_party(id, size, false), :main, gate.singles_lane)
  }

  for at, size in singles {
    _ = lanes.join(new_party(main.size + at, size, true), :singles, gate.singles_lane)
  }

  load_all(lanes, gate)
}

// Loads chairs until nobody is left, and returns who rode on each.
fn load_all(take lanes: Lanes, gate: Gate) -> Text {
  var loads = List<Text>()
  while lanes.waiting() > 0 { loads.push(letters(lanes.load(gate, loads.size).unload())) }
  lanes.finish()
  loads.join(" ")
}

test "with no rules, each party has a chair to itself" {
  expect chairs(Gate {}, [2, 2, 1, 4]) == "aa bb c dddd"
}

test "looking one ahead shares chairs, and nobody overtakes" {
  expect chairs(Gate { look_ahead: 1 }, [2, 1, 1, 3, 2, 1]) == "aabc ddd eef"
}

test "looking further calls forward a party that fits" {
  expect chairs(Gate { look_ahead: 2 }, [3, 2, 1, 2]) == "aaac bbdd"
  expect chairs(Gate { look_ahead: 2 }, [3, 2, 3, 1]) == "aaa bbd ccc"
}

test "the singles lane fills the seats that are left" {
  expect chairs(Gate { singles_lane: true }, [3, 4, 2], [2, 6]) == "aaad bbbb ccde eeee e"
}

test "the singles lane can have its own turn" {
  gate = Gate { singles_lane: true, singles_first_every: 2, look_ahead: 1 }
  expect chairs(gate, [4, 4, 3], [5]) == "aaaa dddd bbbb dccc"
}

const always_singles_first = Gate { singles_lane: true, singles_first_every: 1 }

test "on the singles' turn, the first party takes the seats that are left, and no other does" {
  expect chairs(always_singles_first, [3, 1], [1]) == "caaa b"
  expect chairs(always_singles_first, [1, 1], [1]) == "ca b"
  expect chairs(always_singles_first, [1, 1]) == "a b"
}

test "a first party that doesn't fit beside the singles stays, and only look_ahead passes it" {
  expect chairs(always_singles_first, [3, 1], [2]) == "cc aaa b"
  expect chairs(always_singles_first, [9, 1], [1]) == "c aaaa aaaa a b"
  expect chairs(Gate { ..always_singles_first, look_ahead: 2 }, [3, 1], [2]) == "ccb aaa"
}

test "the rest of a large party boards beside the singles if it fits" {
  (size, expected) = each((7, "baaa"), (8, "b aaaa"))
  var lanes = Lanes(4)
  _ = lanes.join(new_party(0, size, false), :main, true)
  first = letters(lanes.load(always_singles_first, 0).unload())
  _ = lanes.join(new_party(1, 1, true), :singles, true)
  expect (first, load_all(lanes, always_singles_first)) == ("aaaa", expected)
}

test "a party that's larger than a chair takes as few as it can" {
  expect chairs(Gate { look_ahead: 3 }, [1, 9, 4, 2]) == "add bbbb bbbb b cccc"
}

test "the singles lane takes both the lift's rule and the party's agreement" {
  singles_lane = each(false, true)
  agrees = each(false, true)
  var lanes = Lanes(4)
  lane = lanes.join(new_party(0, 2, agrees), :singles, singles_lane)
  expect load_all(lanes, Gate { singles_lane }) == "aa"
  expect (lane == :singles) == (singles_lane and agrees)
}

test "those in the singles lane still fill the seats that are left under a gate that has none" {
  var lanes = Lanes(4)
  _ = lanes.join(new_party(0, 3, false), :main, true)
  _ = lanes.join(new_party(1, 2, true), :singles, true)
  expect load_all(lanes, Gate {}) == "aaab b"
}

const held_to_two = Gate { look_ahead: 3, singles_lane: true, riders_per_chair: 2 }

test "both lanes and look_ahead only fill a chair to the gate's limit" {
  expect chairs(held_to_two, [1, 2, 1, 1], [4]) == "ac bb de ee e"
}

test "the singles' turn only fills a chair to the gate's limit" {
  gate = Gate { ..always_singles_first, riders_per_chair: 3 }
  expect chairs(gate, [2], [4]) == "bbb baa"
  expect chairs(gate, [3], [1]) == "b aaa"
}

test "a party that's larger than the seats is split by the limit, even once the rest would fit" {
  expect chairs(Gate { riders_per_chair: 3 }, [8]) == "aaa aaa aa"
  expect chairs(held_to_two, [5, 1]) == "aa aa ab"
}

test "a party that fits the seats but not the limit rides whole, in its turn and with nobody else" {
  expect chairs(held_to_two, [1, 3, 1, 4], [1]) == "ac bbb dddd e"
  expect chairs(Gate { ..held_to_two, singles_first_every: 1 }, [3], [1]) == "b aaa"
}

test "a party that agreed to be split is held to the limit in the main lane too" {
  (riders_per_chair, expected) = each((2, "aa a"), (3, "aaa"))
  var lanes = Lanes(4)
  _ = lanes.join(new_party(0, 3, true), :main, false)
  expect load_all(lanes, Gate { riders_per_chair }) == expected
}

test "the rest of a split party goes by the limit of the gate that takes over" {
  (size, riders_per_chair, expected) = each((6, 4, "aaaa"), (6, 1, "a a a a"), (4, 4, "aa"))
  var lanes = Lanes(4)
  _ = lanes.join(new_party(0, size, true), :main, false)
  first = letters(lanes.load(held_to_two, 0).unload())
  expect (first, load_all(lanes, Gate { riders_per_chair })) == ("aa", expected)
}
