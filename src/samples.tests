// Resorts that several modules' tests use.
import ./resort { LiftId, Resort, StationId }
import ./resort_file

// One lift up from the village, and a bowl behind the peak that only a second lift leads out of.
pub const valley_json = """
  \{
    "name": "Valley",
    "stations": [
      \{"name": "Village", "altitude": 1000},
      \{"name": "Bowl", "altitude": 1500},
      \{"name": "Peak", "altitude": 2000}
    ],
    "lifts": [
      \{"name": "Front", "from": "Village", "to": "Peak", "seats": 4, "chairs_per_hour": 60,
        "minutes": 5, "opens": "09:00", "closes": "12:00"},
      \{"name": "Back", "from": "Bowl", "to": "Peak", "seats": 2, "chairs_per_hour": 30,
        "minutes": 4.5, "opens": "09:30", "closes": "11:00"}
    ],
    "runs": [
      \{"name": "Road", "from": "Peak", "to": "Village", "level": "blue", "minutes": 20},
      \{"name": "Wall", "from": "Peak", "to": "Village", "level": "black", "minutes": 8},
      \{"name": "Gully", "from": "Peak", "to": "Bowl", "level": "red", "minutes": 6}
    ],
    "arrivals": [\{"station": "Village", "from": "08:50", "until": "09:20", "guests": 100}],
    "guests": \{
      "party_sizes": [\{"size": 1, "share": 1}, \{"size": 3, "share": 3}],
      "abilities": \{"blue": 1, "red": 1, "black": 2}
    },
    "plans": [
      \{"name": "today"},
      \{"name": "fill", "gate": \{"look_ahead": 2}, "lifts": \{"Back": \{"singles_lane": true}}}
    ]
  }
  """

pub fn valley() -> Resort { parsed(valley_json) }

pub fn parsed(text: Str) -> Resort {
  resort_file.parse(text) catch e { panic("a sample isn't valid: {e.message}") }
}

pub fn at(hour: Int, minute: Int) -> Int { hour * 3600 + minute * 60 }

pub fn station(resort: Resort, name: Str) -> StationId {
  StationId.at(
    resort.stations,
    resort.stations.find_where(each => each.name == name) else panic("no {name}"),
  )
}

pub fn lift(resort: Resort, name: Str) -> LiftId {
  LiftId.at(
    resort.lifts,
    resort.lifts.find_where(each => each.name == name) else panic("no {name}"),
  )
}
