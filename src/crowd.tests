import ./resort { Stay }
import ./samples { at, valley }

fn crowd_of(guests: u16, seed: u8) -> Crowd {
  var sample = valley(), rng = random.new(seed)
  sample.arrivals[0].guests = guests
  draw(sample, edit rng)
}

test "a wave brings exactly its guests, within its times" (guests: u8, seed: u8) {
  crowd = crowd_of(guests, seed)
  expect crowd.guests.size == guests
  for id, party in crowd.parties {
    expect party.id == id and crowd.guests.count(guest => guest.party == id) == party.size
    expect at(8, 50) <= party.arrives <= at(9, 20)
    expect at(4, 0) <= party.heads_home - party.arrives <= at(8, 0)
  }
}

test "a large crowd has the shares that the file asks for" {
  crowd = crowd_of(50_000, 1)
  trios = crowd.parties.filter(party => party.size == 3)
  expect 740 <= 1000 * trios.size / crowd.parties.size <= 760
  expect 285 <= 1000 * trios.count(party => party.agrees_to_singles) / trios.size <= 315
  expect 24_400 <= crowd.guests.count(guest => guest.ability == :black) <= 25_600
  expect 12_000 <= crowd.guests.count(guest => guest.ability == :blue) <= 13_000

  speeds = crowd.guests.map(guest => guest.speed)
  expect speeds.min() == 70 and speeds.max() == 130
}

test "someone who skis alone is happy to use the singles lane" {
  expect crowd_of(1000, 1).parties.all(party => party.size > 1 or party.agrees_to_singles)
}

fn large_crowd(habits: Habits) -> Crowd {
  var sample = valley(), rng = random.new(1)
  sample.arrivals[0].guests = 50_000
  sample.guests = habits
  draw(sample, edit rng)
}

// Two abilities that are drawn from the valley's shares differ five times in eight. Two friends
// only have separate draws if at least one of them has an ability of their own.
test "mixed_percent says how many guests have an ability of their own" {
  (mixed_percent, least, most) = each((0, 0, 0), (20, 215, 235), (60, 515, 535), (100, 615, 635))
  guests = large_crowd(Habits { ..valley().guests, mixed_percent }).guests
  var friends = 0, unlike = 0
  for id in 1..guests.size {
    if guests[id].party != guests[id - 1].party { continue }
    friends += 1
    if guests[id].ability != guests[id - 1].ability { unlike += 1 }
  }

  expect least * friends <= 1000 * unlike <= most * friends
}

test "singles_percent says how many parties agree to be split" {
  (singles_percent, least, most) = each((0, 0, 0), (70, 685, 715), (100, 1000, 1000))
  crowd = large_crowd(Habits { ..valley().guests, singles_percent })
  trios = crowd.parties.filter(party => party.size == 3)
  agreed = trios.count(party => party.agrees_to_singles)
  expect least * trios.size <= 1000 * agreed <= most * trios.size
}

test "arrivals and stays are spread over the whole of their ranges" {
  stay_minutes = Stay { shortest: 10, longest: 30 }
  parties = large_crowd(Habits { ..valley().guests, stay_minutes }).parties
  (times, first, last) = each(
    (parties.map(party => party.arrives), at(8, 50), at(9, 20)),
    (parties.map(party => party.heads_home - party.arrives), at(0, 10), at(0, 30)),
  )

  expect times.min() == first and times.max() == last
  expect 49 <= 100 * times.count(time => 2 * time < first + last) / times.size <= 50
}

test "each wave's guests are at home where it arrives" {
  var sample = valley(), rng = random.new(1)
  (village, peak) = (samples.station(sample, "Village"), samples.station(sample, "Peak"))
  sample.arrivals.push(Wave { station: peak, starts: at(11, 0), ends: at(11, 0), guests: 7 })
  crowd = draw(sample, edit rng)
  expect crowd.guests.map(guest => crowd.parties[guest.party].home)
    == List.filled(100, village) + List.filled(7, peak)
}
