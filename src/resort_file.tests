import random
import ./resort { Stay }
import ./samples { at, parsed, valley, valley_json }

// Returns what's wrong with the sample after one edit.
fn complaint(original: Str, edited: Str) -> Text {
  _ = parse(valley_json.replace(original, edited)) catch e { return e.message }
  "accepted"
}

test "times and minutes become seconds" {
  back = valley().lifts[1]
  expect (back.opens, back.closes, back.ride_seconds) == (at(9, 30), at(11, 0), 270)
  expect (Int(back.start), Int(back.end)) == (1, 2)
}

test "minutes are rounded to the nearest second" {
  (minutes, seconds) = each(("4.51", 271), ("4.505", 270))
  expect parsed(valley_json.replace("4.5", minutes)).lifts[1].ride_seconds == seconds
}

test "what a file leaves out has the default that README.md gives" {
  sample = valley()
  habits = sample.guests
  expect (habits.mixed_percent, habits.singles_percent, habits.speed_spread_percent) == (20, 30, 30)
  expect (habits.whim_minutes, habits.margin_minutes) == (6, 10)
  expect habits.stay_minutes == Stay { shortest: 240, longest: 480 }
  expect sample.signs == SignTiming { refresh_minutes: 1, delay_minutes: 5 }
  expect sample.plans[0].gates.items
    == List.filled(2, Gate { look_ahead: 0, singles_lane: false, singles_first_every: none })
}

test "the signs' timing comes from the file" {
  signs = `"signs": {"refresh_minutes": 3, "delay_minutes": 7}, "plans"`
  expect parsed(valley_json.replace(`"plans"`, signs)).signs
    == SignTiming { refresh_minutes: 3, delay_minutes: 7 }
}

test "chairs keep their hourly rate when it doesn't divide an hour" {
  lift = Lift { ..valley().lifts[0], chairs_per_hour: 470 }
  expect lift.chair_time(0) == at(9, 0) and lift.chair_time(470) == at(10, 0)
}

test "a lift's own gate replaces its plan's" {
  sample = valley()
  gates = sample.plans[1].gates
  expect gates[LiftId.at(sample.lifts, 0)] == Gate { look_ahead: 2 }
  expect gates[LiftId.at(sample.lifts, 1)] == Gate { singles_lane: true }
}

test "a resort that contradicts itself is refused" {
  expect complaint(`"name": "Bowl"`, `"name": "Peak"`) == `two stations are named "Peak"`
  expect complaint(`"name": "Back"`, `"name": "Front"`) == `two lifts are named "Front"`
  expect complaint(`"name": "Wall"`, `"name": "Road"`) == `two runs are named "Road"`
  expect complaint(`"fill"`, `"today"`) == `two plans are named "today"`
  expect complaint(`"from": "Bowl"`, `"from": "Bol"`)
    == `lift "Back" names an unknown station, "Bol"`
  expect complaint(`"from": "Bowl"`, `"from": "Peak"`) == `lift "Back" ends where it starts`
  expect complaint(`"11:00"`, `"09:30"`) == `lift "Back" has to open before it closes`
  expect complaint("1500", "2000") == `run "Gully" doesn't go downhill`
  expect complaint(`"09:20"`, `"08:49"`) == `a wave of arrivals at "Village" ends before it starts`
  expect complaint(`{"Back":`, `{"Bak":`) == `plan "fill" names an unknown lift, "Bak"`
}

test "a bad value is refused with its place in the file" {
  expect complaint(`"seats": 2`, `"seats": 0`) == "lifts[1].seats: must be 1 to 4000000000"
  expect complaint("4.5", "0") == "lifts[1].minutes: must be 0.1 to 1440"
  expect complaint(`"level": "red"`, `"level": "green"`)
    == "runs[2].level: must be blue, red or black"
  expect complaint("look_ahead", "lookahead")
    == "plans[1].gate.lookahead: line 26: lookahead isn't allowed here. Did you mean look_ahead?"
  expect complaint(`"singles_lane": true`, `"singles_first_every": 3`)
    == "plans[1].lifts.Back: singles_first_every needs a singles_lane"
  expect complaint(`"blue": 1, "red": 1, "black": 2`, "")
    == "guests.abilities: needs a level whose share is above 0"
  expect complaint(`"Valley"`, `"\u001b[2J"`) == "name: can't hold a control character"
}

test "a million guests are allowed, in one wave or several, and no more" {
  second_wave = `"guests": 999999}, {"station": "Bowl", "from": "09:00", "until": "09:00", `
  expect complaint(`"guests": 100`, `"guests": 1000000`) == "accepted"
  expect complaint(`"guests": 100`, second_wave + `"guests": 1`) == "accepted"
  expect complaint(`"guests": 100`, second_wave + `"guests": 2`)
    == "arrivals: guests must total at most 1000000"
  expect complaint(`"guests": 100`, "\"guests\": {each(1_000_001, 4_000_000_000, 4_000_000_001)}")
    == "arrivals[0].guests: must be 0 to 1000000"
}

fn shift_json(attendant: Str, lift: Str, from: Str, until: Str) -> Text {
  "\{\"attendant\": \"{attendant}\", \"lift\": \"{lift}\", \"from\": \"{from}\", "
    + "\"until\": \"{until}\", \"gate\": \{\"look_ahead\": 1}}"
}

// The name of the sample's second plan, followed by these shifts.
fn staffed(shifts: [Text]) -> Text { "\"fill\", \"shifts\": [{shifts.join(", ")}]" }

fn shift_complaint(shifts: [Text]) -> Text { complaint(`"fill"`, staffed(shifts)) }

// Returns the sample with this riders_per_chair in a plan's gate, a lift's or a shift's.
fn limited(place: Str, value: Str) -> Text {
  key = "\"riders_per_chair\": {value}"
  shifts = staffed([shift_json("Alpha", "Back", "10:00", "11:00")])
  valley_json.replace(`"fill"`, shifts).replace(place, key)
}

const gate_places: [(Str, Str)] = [
  (`"look_ahead": 2`, "gate"),
  (`"singles_lane": true`, "lifts.Back"),
  (`"look_ahead": 1`, "shifts[0].gate"),
]

test "any gate may have riders_per_chair, from 1 to the largest count" {
  (position, riders) = (each(0..3), each(1, 4_000_000_000))
  plan = parsed(limited(gate_places[position].0, "{riders}")).plans[1]
  gates = plan.gates.items + [plan.shifts[0].gate]
  expect gates[position] == Gate { riders_per_chair: riders }
}

test "any other riders_per_chair is refused by name" {
  (place, path) = each(gate_places)
  value = each("0", "-1", "4000000001", "99999999999999999999", "2.5", `"4"`, "true", "null", "[4]")
  expect parse(limited(place, value)) fails Invalid { message }
    and message.starts_with("plans[1].{path}.riders_per_chair: ")
}

test "a plan's shifts are kept in the file's order" {
  late = shift_json("Alpha", "Back", "10:00", "10:30:05")
  early = shift_json("Bravo", "Front", "08:00", "11:00")
  sample = parsed(valley_json.replace(`"fill"`, staffed([late, early])))
  (front, back) = (samples.lift(sample, "Front"), samples.lift(sample, "Back"))
  gate = Gate { look_ahead: 1 }
  expect sample.plans[0].shifts.is_empty()
  expect sample.plans[1].shifts == [
    Shift { id: 0, attendant: "Alpha", lift: back, from: at(10, 0), until: at(10, 30) + 5, gate },
    Shift { id: 1, attendant: "Bravo", lift: front, from: at(8, 0), until: at(11, 0), gate },
  ]
}

test "a shift needs all five keys" {
  key = each("attendant", "lift", "from", "until", "gate")
  fields = [
    `"attendant": "A"`,
    `"lift": "Back"`,
    `"from": "10:00"`,
    `"until": "11:00"`,
    `"gate": {}`,
  ]
  others = fields.filter(field => not field.contains(key)).join(", ")
  expect shift_complaint(["\{{others}}"]) == "plans[1].shifts[0].{key}: is needed"
}

test "a shift needs an attendant, a known lift and some length" {
  expect shift_complaint([shift_json(" ", "Back", "10:00", "11:00")])
    == "plans[1].shifts[0].attendant: can't be blank"
  expect shift_complaint([shift_json("Alpha", "Bak", "10:00", "11:00")])
    == `plan "fill" names an unknown lift, "Bak"`
  expect shift_complaint([shift_json("Alpha", "Back", "10:00", each("09:59", "10:00"))])
    == `plan "fill" has a shift for "Alpha" at "Back" that doesn't end after it starts`
}

test "an overlap is refused with its plan, and its lift or attendant" {
  first = shift_json("Alpha", "Back", "10:00", "11:00")
  expect shift_complaint([first, shift_json("Bravo", "Back", "10:59:59", "12:00")])
    == `plan "fill" has two shifts at "Back" that overlap, for "Alpha" and "Bravo"`
  expect shift_complaint([first, shift_json("Alpha", "Front", "09:00", "12:00")])
    == `plan "fill" has two shifts for "Alpha" that overlap, at "Front" and "Back"`
}

test "different plans may have the same shift" {
  plan = staffed([shift_json("Alpha", "Back", "10:00", "11:00")])
  text = valley_json.replace(`"fill"`, plan).replace(`"today"`, plan.replace("fill", "today"))
  expect parsed(text).plans.all(each => each.shifts.size == 1)
}

data Draft { attendant: Str, lift: Str, from: Int, until: Int }

test "shifts are refused just if two share a second, and a lift or an attendant" {
  var rng = random.new(1), accepted = 0
  for _ in 0..500 {
    drafts = List.filled_by(rng.between(2, 4), _ => {
      (attendant, lift) = (["A", "B", "C"][rng.below(3)], ["Front", "Back"][rng.below(2)])
      from = rng.between(10, 18)
      Draft { attendant, lift, from, until: from + rng.between(1, 4) }
    })

    var has_clash = false
    for second in 10..22 {
      on = drafts.filter(draft => draft.from <= second < draft.until)
      for draft in on {
        if on.count(other => other.lift == draft.lift or other.attendant == draft.attendant) > 1 {
          has_clash = true
        }
      }
    }

    answer = shift_complaint(drafts.map(draft => {
      shift_json(draft.attendant, draft.lift, "10:00:{draft.from}", "10:00:{draft.until}")
    }))

    expect if has_clash { answer.contains("that overlap") } else { answer == "accepted" }
    if not has_clash { accepted += 1 }
  }

  expect 100 < accepted < 400
}

test "a damaged file is read or refused, and never crashes" (position: u16, new_byte: u8?) {
  var bytes = copy valley_json.bytes
  index = Int(position) % bytes.size
  if new_byte is some(byte) { bytes[index] = byte } else { bytes.truncate(index) }
  _ = parse(bytes.utf8_lossy()) catch e { expect not e.message.is_empty() }
}
