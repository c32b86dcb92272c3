import ./samples { at, valley }

fn crowd_of(guests: u16, seed: u8) -> Crowd {
  var sample = valley(), rng = random.new(seed)
  sample.arrivals[0].guests = guests
  draw(sample, edit rng)
}

test "a wave brings exactly its guests, within its times" (guests: u8, seed: u8) {
  crowd = crowd_of(guests, seed)
  expect crowd.guests.size == guests
  for id, party in crowd.parties {
    expect party.id == id and crowd.guests.count(guest => guest.party == id) == party.size
    expect at(8, 50) <= party.arrives <= at(9, 20)
    expect at(4, 0) <= party.heads_home - party.arrives <= at(8, 0)
  }
}

test "a large crowd has the shares that the file asks for" {
  crowd = crowd_of(50_000, 1)
  trios = crowd.parties.filter(party => party.size == 3)
  expect 740 <= 1000 * trios.size / crowd.parties.size <= 760
  expect 285 <= 1000 * trios.count(party => party.agrees_to_singles) / trios.size <= 315
  expect 24_400 <= crowd.guests.count(guest => guest.ability == :black) <= 25_600
  expect 12_000 <= crowd.guests.count(guest => guest.ability == :blue) <= 13_000

  speeds = crowd.guests.map(guest => guest.speed)
  expect speeds.min() == 70 and speeds.max() == 130
}

test "someone who skis alone is happy to use the singles lane" {
  expect crowd_of(1000, 1).parties.all(party => party.size > 1 or party.agrees_to_singles)
}
