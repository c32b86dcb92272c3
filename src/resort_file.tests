import ./resort { Stay }
import ./samples { at, parsed, valley, valley_json }

// Returns what's wrong with the sample after one edit.
fn complaint(original: Str, edited: Str) -> Text {
  _ = parse(valley_json.replace(original, edited)) catch e { return e.message }
  "accepted"
}

test "times and minutes become seconds" {
  back = valley().lifts[1]
  expect (back.opens, back.closes, back.ride_seconds) == (at(9, 30), at(11, 0), 270)
  expect (Int(back.bottom), Int(back.top)) == (1, 2)
}

test "minutes are rounded to the nearest second" {
  (minutes, seconds) = each(("4.51", 271), ("4.505", 270))
  expect parsed(valley_json.replace("4.5", minutes)).lifts[1].ride_seconds == seconds
}

test "what a file leaves out has the default that README.md gives" {
  sample = valley()
  habits = sample.guests
  expect (habits.mixed_percent, habits.singles_percent, habits.speed_spread_percent) == (20, 30, 30)
  expect (habits.whim_minutes, habits.margin_minutes) == (6, 10)
  expect habits.stay_minutes == Stay { shortest: 240, longest: 480 }
  expect sample.signs == SignTiming { refresh_minutes: 1, delay_minutes: 5 }
  expect sample.plans[0].gates.items
    == List.filled(2, Gate { look_ahead: 0, singles_lane: false, singles_first_every: none })
}

test "the signs' timing comes from the file" {
  signs = `"signs": {"refresh_minutes": 3, "delay_minutes": 7}, "plans"`
  expect parsed(valley_json.replace(`"plans"`, signs)).signs
    == SignTiming { refresh_minutes: 3, delay_minutes: 7 }
}

test "chairs keep their hourly rate when it doesn't divide an hour" {
  lift = Lift { ..valley().lifts[0], chairs_per_hour: 470 }
  expect lift.chair_time(0) == at(9, 0) and lift.chair_time(470) == at(10, 0)
}

test "a lift's own gate replaces its plan's" {
  sample = valley()
  gates = sample.plans[1].gates
  expect gates[LiftId.at(sample.lifts, 0)] == Gate { look_ahead: 2 }
  expect gates[LiftId.at(sample.lifts, 1)] == Gate { singles_lane: true }
}

test "a resort that contradicts itself is refused" {
  expect complaint(`"name": "Bowl"`, `"name": "Peak"`) == `two stations are named "Peak"`
  expect complaint(`"name": "Back"`, `"name": "Front"`) == `two lifts are named "Front"`
  expect complaint(`"name": "Wall"`, `"name": "Road"`) == `two runs are named "Road"`
  expect complaint(`"fill"`, `"today"`) == `two plans are named "today"`
  expect complaint(`"from": "Bowl"`, `"from": "Bol"`)
    == `lift "Back" names an unknown station, "Bol"`
  expect complaint(`"from": "Bowl"`, `"from": "Peak"`) == `lift "Back" ends where it starts`
  expect complaint(`"11:00"`, `"09:30"`) == `lift "Back" has to open before it closes`
  expect complaint("1500", "2000") == `run "Gully" doesn't go downhill`
  expect complaint(`"09:20"`, `"08:49"`) == `a wave of arrivals at "Village" ends before it starts`
  expect complaint(`{"Back":`, `{"Bak":`) == `plan "fill" names an unknown lift, "Bak"`
}

test "a bad value is refused with its place in the file" {
  expect complaint(`"seats": 2`, `"seats": 0`) == "lifts[1].seats: must be 1 to 4000000000"
  expect complaint("4.5", "0") == "lifts[1].minutes: must be 0.1 to 1440"
  expect complaint(`"level": "red"`, `"level": "green"`)
    == "runs[2].level: must be blue, red or black"
  expect complaint("look_ahead", "lookahead")
    == "plans[1].gate.lookahead: line 26: lookahead isn't allowed here. Did you mean look_ahead?"
  expect complaint(`"singles_lane": true`, `"singles_first_every": 3`)
    == "plans[1].lifts.Back: singles_first_every needs a singles_lane"
  expect complaint(`"blue": 1, "red": 1, "black": 2`, "")
    == "guests.abilities: needs a level whose share is above 0"
  expect complaint(`"Valley"`, `"\u001b[2J"`) == "name: can't hold a control character"
}

test "a damaged file is read or refused, and never crashes" (position: u16, new_byte: u8?) {
  var bytes = copy valley_json.bytes
  index = Int(position) % bytes.size
  if new_byte is some(byte) { bytes[index] = byte } else { bytes.truncate(index) }
  _ = parse(bytes.utf8_lossy()) catch e { expect not e.message.is_empty() }
}
