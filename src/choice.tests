import ./resort { Lift, Resort, Station }
import ./samples { at, parsed, short_cut, valley, valley_json }

// A party from the village. `front` and `back` are the minutes that those lifts' signs show.
data Scene {
  station: Text,
  now: Int,
  ability: Level = :red,
  front: Int = 0,
  back: Int = 0,
  heads_home: Int = at(16, 0),
  rode_from: List<Text> = [],
}

// Lists all that the party chose in many tries.
fn choices(scene: Scene, resort: Resort = valley(), tries: Int = 100) -> Text {
  map = PisteMap(resort)
  var signs = no_waits(resort), rng = random.new(1), seen = Set<Text>()
  signs[samples.lift(resort, "Front")] = scene.front * 60
  signs[samples.lift(resort, "Back")] = scene.back * 60
  home = samples.station(resort, "Village")
  party = Party {
    id: 0,
    size: 2,
    agrees_to_singles: false,
    home,
    arrives: 0,
    heads_home: scene.heads_home,
  }

  station = samples.station(resort, scene.station)
  visited = scene.rode_from.map(name => samples.station(resort, name)) + [station]
  here = Situation { party, ability: scene.ability, station, visited, now: scene.now, signs }
  for _ in 0..tries {
    seen.add(match choose(map, here, edit rng) {
      :go(:ski(run)) => resort.runs[run].name
      :go(:ride(lift)) => resort.lifts[lift].name
      :leave => "leave"
      :stranded => "stranded"
    })
  }

  seen.keys().sorted().join(" ")
}

test "a party spreads over the runs that it can ski" {
  scene = Scene { station: "Peak", now: at(10, 0) }
  expect choices(Scene { ..scene, ability: :blue }) == "Road"
  expect choices(Scene { ..scene, ability: :red }) == "Gully Road"
  expect choices(Scene { ..scene, ability: :black }) == "Gully Road Wall"
}

test "the signs steer a party to the shorter queue" {
  expect choices(Scene { station: "Peak", now: at(10, 0), front: 7 }) == "Gully"
  expect choices(Scene { station: "Peak", now: at(10, 0), back: 7 }) == "Road"
}

test "a whim can outweigh a wait that's longer by nearly all of whim_minutes, and no more" {
  var fickle = valley()
  fickle.guests.whim_minutes = 40
  scene = Scene { station: "Peak", now: at(9, 30) }
  expect choices(Scene { ..scene, front: 37 }, fickle, tries: 3000) == "Gully Road"
  expect choices(Scene { ..scene, front: 41 }, fickle, tries: 3000) == "Gully"
}

test "a party keeps out of the bowl unless it has its margin to spare" {
  expect choices(Scene { station: "Peak", now: at(10, 43), front: 30 }) == "Gully"
  expect choices(Scene { station: "Peak", now: at(10, 44), front: 30 }) == "Road"
}

test "a party that has had enough takes the quickest way home" {
  scene = Scene { station: "Peak", now: at(10, 0), heads_home: at(10, 0) }
  expect choices(Scene { ..scene, ability: :black }) == "Wall"
  expect choices(Scene { ..scene, station: "Bowl" }) == "Back"
  expect choices(Scene { ..scene, station: "Village" }) == "leave"
}

// The gully takes 12 minutes, the back lift closes at 16:00, and the margin is 45 minutes.
test "a party only takes a short cut home with its margin to spare" {
  scene = Scene { station: "Peak", now: at(15, 3), heads_home: at(15, 0) }
  expect choices(Scene { ..scene, now: at(15, 3) - 1 }, short_cut()) == "Gully"
  expect choices(scene, short_cut()) == "Road"

  // A wait at the back lift costs none of the margin, but it can make the road quicker.
  expect choices(Scene { ..scene, now: at(15, 0), back: 4 }, short_cut()) == "Gully"
  expect choices(Scene { ..scene, now: at(15, 0), back: 6 }, short_cut()) == "Road"
}

test "if no way home has the whole margin, a party takes the one with the most to spare" {
  // The front lift now goes slowly down in place of the road. It closes at 16:30.
  var resort = short_cut()
  resort.runs.retain(run => run.name != "Road")
  edit front = resort.lifts[0]
  front = Lift { ..front, start: front.end, end: front.start, ride_seconds: at(0, 30) }

  scene = Scene { station: "Peak", now: at(15, 46), heads_home: at(15, 0) }
  expect choices(scene, resort) == "Front"
  expect choices(Scene { ..scene, front: 60 }, resort) == "Front"

  // The gully leaves two minutes to spare, and wins a tie since it's quicker.
  resort.lifts[0].closes = at(15, 48) + 1
  expect choices(scene, resort) == "Front"
  resort.lifts[0].closes = at(15, 48)
  expect choices(scene, resort) == "Gully"
}

// The only ways home from the peak are by two lifts in turn, or by the gully and the back lift.
fn two_lifts_home() -> Resort {
  var resort = short_cut()
  resort.runs.retain(run => run.name != "Road")
  resort.stations.push(Station { name: "Ridge", altitude: 2100 })
  (ridge, front) = (samples.station(resort, "Ridge"), resort.lifts[0])
  resort.lifts[0] = Lift { ..front, start: front.end, end: ridge }
  resort.lifts.push(Lift { ..front, name: "Link", start: ridge, end: front.start })
  resort
}

test "the posted wait at one lift comes out of the time to spare at the next" {
  // The link closes at 16:30, and is five minutes away. The gully leaves two minutes to spare.
  scene = Scene { station: "Peak", now: at(15, 46), heads_home: at(15, 0) }
  expect choices(Scene { ..scene, front: 36 }, two_lifts_home()) == "Front"
  expect choices(Scene { ..scene, front: 38 }, two_lifts_home()) == "Gully"

  // The signs rule out both. The front one may be wrong, but only a racer could make the back lift.
  expect choices(Scene { ..scene, now: at(15, 50), front: 45 }, two_lifts_home()) == "Front"
}

test "a party rides for fun after closing, but only if it expects to board before its stay ends" {
  scene = Scene { station: "Village", now: at(11, 50) - 1, front: 30, heads_home: at(12, 20) }
  expect choices(scene) == "Front"
  expect choices(Scene { ..scene, heads_home: at(12, 20) - 1 }) == "leave"
  expect choices(Scene { ..scene, now: at(11, 50), front: 0 }) == "leave"
}

test "a party tries its only lift whatever the sign says, and is stranded once it has closed" {
  expect choices(Scene { station: "Bowl", now: at(10, 59), back: 45 }) == "Back"
  expect choices(Scene { station: "Bowl", now: at(11, 0) }) == "stranded"
}

test "nobody rides up to runs that are all too hard, or skis one to get home" {
  steep = parsed(valley_json.replace(`"level": "blue"`, `"level": "red"`))
  expect choices(Scene { station: "Village", now: at(10, 0), ability: :blue }, steep) == "leave"
  expect choices(Scene { station: "Peak", now: at(10, 0), ability: :blue }, steep) == "stranded"
}

test "a lift that goes downhill is only taken to get home" {
  text = valley_json.replace(`"from": "Bowl", "to": "Peak"`, `"from": "Peak", "to": "Village"`)
  scene = Scene { station: "Peak", now: at(10, 0), front: 30 }
  expect choices(scene, parsed(text)) == "Road"
  expect choices(Scene { ..scene, heads_home: at(10, 0) }, parsed(text)) == "Back"
}

test "a lift that's level is ridden for fun, like one that climbs" {
  var flat = valley()
  (village, bowl) = (samples.station(flat, "Village"), samples.station(flat, "Bowl"))
  flat.stations[bowl].altitude = flat.stations[village].altitude
  flat.lifts[samples.lift(flat, "Front")].end = bowl
  expect choices(Scene { station: "Village", now: at(10, 0) }, flat) == "Front"
}

test "a party only rides back to where it has been if it skis first, or is heading home" {
  scene = Scene { station: "Village", now: at(10, 0), rode_from: ["Peak"] }
  expect choices(scene) == "leave"
  expect choices(Scene { ..scene, station: "Bowl" }) == "Back"
  expect choices(Scene { ..scene, station: "Peak", rode_from: ["Village"] }) == "Gully Road"
}

// The front lift now ends in the bowl, where no run starts, and a third lift goes back down.
fn two_lifts_up() -> Resort {
  var resort = valley()
  (bowl, front) = (samples.station(resort, "Bowl"), resort.lifts[0])
  resort.lifts[0].end = bowl
  resort.lifts.push(Lift { ..front, name: "Down", start: bowl, end: front.start })
  resort
}

// The back lift is five minutes away and closes at 11:00, and the margin is ten minutes.
test "a lift only leads to skiing if the signs leave the margin to spare at the next" {
  scene = Scene { station: "Village", now: at(10, 45) - 1 }
  expect choices(scene, two_lifts_up()) == "Front"
  expect choices(Scene { ..scene, now: at(10, 45) }, two_lifts_up()) == "leave"
  expect choices(Scene { ..scene, front: 1 }, two_lifts_up()) == "leave"
}

test "a lift doesn't lead to skiing by way of one that goes downhill" {
  var resort = two_lifts_up()
  (altitude, expected) = each((2000, "Front"), (2001, "leave"))
  resort.stations[samples.station(resort, "Bowl")].altitude = altitude
  expect choices(Scene { station: "Village", now: at(10, 0) }, resort) == expected
}

test "a lift doesn't lead to skiing by way of its own start" {
  // The bowl is now a level dead end, and the back lift goes up from the village.
  var resort = two_lifts_up()
  resort.stations[samples.station(resort, "Bowl")].altitude = 1000
  resort.lifts[1].start = samples.station(resort, "Village")
  expect choices(Scene { station: "Village", now: at(10, 0), back: 30 }, resort) == "Back"
}
