// Draws the day's guests. No gate rule is used here, so every plan meets the same crowd.
import random { Rng }
import ./resort { Abilities, Habits, Level, Percent, Positive, Resort, StationId, Wave }

// Friends who ski together. `id` is the party's position in Crowd.parties.
pub data Party {
  id: Size,
  size: Positive,
  agrees_to_singles: Bool,
  home: StationId,
  arrives: Int,
  heads_home: Int,
}

// `id` is the guest's position in Crowd.guests. At a speed of 100, a run takes the map's time.
pub data Guest { id: Size, party: Size, ability: Level, speed: Speed }

pub type Speed = Int where 1 <= it <= 199

// A party's guests are next to each other, and in the same order as the parties.
pub data Crowd { parties: List<Party> = [], guests: List<Guest> = [] }

pub fn draw(resort: Resort, edit rng: Rng) -> Crowd {
  var crowd = Crowd {}
  for wave in resort.arrivals {
    var left = Int(wave.guests)
    while left > 0 {
      // The last party is cut down to fit, so that a wave brings exactly as many as it says.
      size = min(draw_size(resort.guests, edit rng), left)
      crowd.add_party(size, wave, resort.guests, edit rng)
      left -= size
    }
  }

  crowd
}

fn Crowd.add_party(edit self, size: Positive, wave: Wave, habits: Habits, edit rng: Rng) {
  id = @parties.size
  arrives = rng.between(wave.starts, wave.ends)
  stay = rng.between(habits.stay_minutes.shortest * 60, habits.stay_minutes.longest * 60)
  is_willing = happens(habits.singles_percent, edit rng)
  @parties.push(Party {
    id,
    size,
    agrees_to_singles: is_willing or size == 1,
    home: wave.station,
    arrives,
    heads_home: arrives + stay,
  })

  // Friends tend to ski equally well. Otherwise nearly every large party would be kept to blue
  // runs.
  usual_ability = draw_ability(habits.abilities, edit rng)
  for _ in 0..size {
    differs = happens(habits.mixed_percent, edit rng)
    ability = if differs { draw_ability(habits.abilities, edit rng) } else { usual_ability }
    @guests.push(Guest {
      id: @guests.size,
      party: id,
      ability,
      speed: draw_speed(habits, edit rng),
    })
  }
}

pub fn draw_speed(habits: Habits, edit rng: Rng) -> Speed {
  rng.between(100 - habits.speed_spread_percent, top_speed(habits))
}

pub fn top_speed(habits: Habits) -> Speed { 100 + habits.speed_spread_percent }

fn draw_size(habits: Habits, edit rng: Rng) -> Positive {
  habits.party_sizes[pick(habits.party_sizes.map(entry => F64(entry.share)), edit rng)].size
}

fn draw_ability(shares: Abilities, edit rng: Rng) -> Level {
  Level.all[pick([F64(shares.blue), F64(shares.red), F64(shares.black)], edit rng)]
}

fn pick(shares: [F64], edit rng: Rng) -> Int {
  rng.weighted(shares) else panic("the shares' types require one above 0")
}

fn happens(percent: Percent, edit rng: Rng) -> Bool { rng.below(100) < percent }
