// Writes each move of each guest as a row of CSV.
import csv
import ./crowd { Guest }
import ./events { Place }
import ./resort { Resort }
import ./wording { clock }

pub const header = "time,guest,party,ability,place,name"

pub fn row(resort: Resort, time: Int, guest: Guest, place: Place) -> Text {
  (kind, name) = describe(resort, place)
  var writer = csv.Writer.for_programs(',', :lf)
  writer.write_row([
    clock(time),
    "{guest.id + 1}",
    "{guest.party + 1}",
    guest.ability.name,
    kind,
    name,
  ])
  writer.take_text().trim_suffix("\n")
}

fn describe(resort: Resort, place: Place) -> (Str, Str) {
  match place {
    :station(station) => ("station", resort.stations[station].name)
    :queue(lift, :main) => ("main lane", resort.lifts[lift].name)
    :queue(lift, :singles) => ("singles lane", resort.lifts[lift].name)
    :chair(lift) => ("chair", resort.lifts[lift].name)
    :run(run) => ("run", resort.runs[run].name)
    :home => ("home", "")
    :stranded(station) => ("stranded", resort.stations[station].name)
  }
}
