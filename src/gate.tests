import ./crowd { Guest, Party }
import ./resort { StationId }
import ./samples { valley }
import ./skier { Skier }

fn new_party(id: Size, size: Positive, agrees_to_singles: Bool) -> Group {
  sample = valley()
  home = StationId.at(sample.stations, 0)
  var skiers = List<Skier>()
  for _ in 0..size {
    skiers.push(Skier(Guest { id: 0, party: id, ability: :red, speed: 100 }))
  }

  Group { party: Party { id, size, agrees_to_singles, home, arrives: 0, heads_home: 0 }, skiers }
}

// Returns a letter for each skier: a for the first party to have joined, b for the second, and so
// on.
fn letters(take groups: List<Group>) -> Text {
  var text = ""
  for group in take groups {
    for skier in take group.skiers { text.push(u8('a' + skier.finish().party)) }
  }

  text
}

fn lanes_with(gate: Gate, main: [Positive], singles: [Positive] = []) -> Lanes {
  var lanes = Lanes(4, gate)
  for id, size in main { _ = lanes.join(new_party(id, size, false), :main) }
  for at, size in singles {
    _ = lanes.join(new_party(main.size + at, size, true), :singles)
  }

  lanes
}

// Loads chairs until nobody is left, and returns who rode on each.
fn chairs(take lanes: Lanes) -> Text {
  var loads = List<Text>()
  while lanes.waiting() > 0 { loads.push(letters(lanes.load(loads.size).unload())) }
  lanes.finish()
  loads.join(" ")
}

test "with no rules, each party has a chair to itself" {
  expect chairs(lanes_with(Gate {}, [2, 2, 1, 4])) == "aa bb c dddd"
}

test "looking one ahead shares chairs, and nobody overtakes" {
  expect chairs(lanes_with(Gate { look_ahead: 1 }, [2, 1, 1, 3, 2, 1])) == "aabc ddd eef"
}

test "looking further calls forward a party that fits" {
  expect chairs(lanes_with(Gate { look_ahead: 2 }, [3, 2, 1, 2])) == "aaac bbdd"
  expect chairs(lanes_with(Gate { look_ahead: 2 }, [3, 2, 3, 1])) == "aaa bbd ccc"
}

test "the singles lane fills the seats that are left" {
  expect chairs(lanes_with(Gate { singles_lane: true }, [3, 4, 2], [2, 6]))
    == "aaad bbbb ccde eeee e"
}

test "the singles lane can have its own turn" {
  gate = Gate { singles_lane: true, singles_first_every: 2, look_ahead: 1 }
  expect chairs(lanes_with(gate, [4, 4, 3], [5])) == "aaaa dddd bbbb dccc"
}

const always_singles_first = Gate { singles_lane: true, singles_first_every: 1 }

test "on the singles' turn, the first party takes the seats that are left, and no other does" {
  expect chairs(lanes_with(always_singles_first, [3, 1], [1])) == "caaa b"
  expect chairs(lanes_with(always_singles_first, [1, 1], [1])) == "ca b"
  expect chairs(lanes_with(always_singles_first, [1, 1])) == "a b"
}

test "a first party that doesn't fit beside the singles stays, and only look_ahead passes it" {
  expect chairs(lanes_with(always_singles_first, [3, 1], [2])) == "cc aaa b"
  expect chairs(lanes_with(always_singles_first, [9, 1], [1])) == "c aaaa aaaa a b"
  expect chairs(lanes_with(Gate { ..always_singles_first, look_ahead: 2 }, [3, 1], [2]))
    == "ccb aaa"
}

test "the rest of a large party boards beside the singles if it fits" {
  (size, expected) = each((7, "baaa"), (8, "b aaaa"))
  var lanes = lanes_with(always_singles_first, [size])
  first = letters(lanes.load(0).unload())
  _ = lanes.join(new_party(1, 1, true), :singles)
  expect (first, chairs(lanes)) == ("aaaa", expected)
}

test "a party that's larger than a chair takes as few as it can" {
  expect chairs(lanes_with(Gate { look_ahead: 3 }, [1, 9, 4, 2])) == "add bbbb bbbb b cccc"
}

test "the singles lane takes both the lift's rule and the party's agreement" {
  singles_lane = each(false, true)
  agrees = each(false, true)
  var lanes = Lanes(4, Gate { singles_lane })
  lane = lanes.join(new_party(0, 2, agrees), :singles)
  expect chairs(lanes) == "aa"
  expect (lane == :singles) == (singles_lane and agrees)
}
