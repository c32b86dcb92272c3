// These tests run the real main on a simulated machine. Each subject names its folder in
// test/data, if it has one.
import server/scenarios { CommandResult, run_command, write_file }
import ./samples { data_file, valley, valley_json }

fn with_tool(scene: fn()) {
  broken = valley_json.replace("1500", "2500")
  files: [(Str, [u8])] = [("valley.json", valley_json), ("broken.json", broken)]
  scenarios.run(main, autostart: false, files: files, scene)
}

// Runs a command on a copy of test/data/RESORT.json, which it knows as resort.json.
fn run_on(command: Str, resort: Str) -> CommandResult {
  var outcome = CommandResult {}
  with_tool(() => {
    write_file("resort.json", data_file("{resort}.json"))
    outcome = run_command("{command} resort.json")
  })

  outcome
}

// Expects the output that's kept beside the resort, such as RESORT.day.txt or RESORT.moves.csv.
fn expect_output(command: Str, resort: Str) {
  (name, _) = command.cut(' ')
  extension = if name == "moves" { "csv" } else { "txt" }
  expect run_on(command, resort)
    == CommandResult { stdout: data_file("{resort}.{name}.{extension}") }
}

fn refusal(message: Str) -> CommandResult {
  CommandResult { exit_code: 2, stderr: "chairlifts: {message}\n" }
}

// ---- Options

test "the plan and the seed can be chosen" with scenarios {
  with_tool(() => {
    usual = run_command("moves valley.json")
    expect run_command("moves valley.json --plan today --seed 1") == usual
    expect run_command("moves valley.json --seed 2").stdout != usual.stdout
    expect not usual.stdout.contains("singles lane")
    expect run_command("moves valley.json --plan fill").stdout.contains("singles lane,Back")
    expect run_command("moves valley.json --plan x")
      == refusal(`there's no plan named "x". The file has: today, fill`)
  })
}

test "day and compare use the plan, the seed and the days that were asked for" with scenarios {
  with_tool(() => {
    sample = valley()
    tally = tally_day(PisteMap(sample), sample.plans[1], 5)
    expect run_command("day valley.json --plan fill --seed 5").stdout
      == day_report(sample, sample.plans[1], 5, tally)
    expect run_command("compare valley.json --seed 5 --days 2").stdout == compare(sample, 5, 2)
    expect run_command("compare valley.json").stdout.starts_with("Valley: 10 days from seed 1,")
  })
}

test "compare refuses more than 10,000 days" with scenarios {
  expect run_on("compare --days 10001", "riders-per-chair/six-seats-held-to-four")
    == refusal("--days must be 1 to 10000 (see --help)")
}

// ---- Files that are accepted or refused (files/)

test "check outlines a good file, and says what's wrong with a bad one" with scenarios {
  with_tool(() => {
    expect run_command("check valley.json")
      == CommandResult { stdout: "Valley: 2 lifts, 3 runs, 100 guests, 2 plans\n" }
    expect run_command("check broken.json")
      == refusal(`broken.json: run "Gully" doesn't go downhill`)
    expect run_command("check x") == refusal("x: no such file or folder")
  })
}

test "a resort with no lifts, runs or guests has an empty report" with scenarios {
  result = run_on("day", "files/empty-resort")
  expect result.exit_code == 0 and result.stdout.ends_with("\nNobody was stranded.\n")
  expect run_on("compare", "files/empty-resort").stdout
    .ends_with("no clear difference to the queues.\n")
}

test "check outlines a file with exactly a million guests" with scenarios {
  expect run_on("check", "files/a-million-guests")
    == CommandResult { stdout: "Hill: 1 lift, 1 run, 1,000,000 guests, 2 plans\n" }
}

test "every command refuses waves that total more than a million guests" with scenarios {
  expect run_on(each("check", "day", "moves", "compare"), "files/over-a-million-guests")
    == refusal("resort.json: arrivals: guests must total at most 1000000")
}

test "check refuses a plan that has an attendant at two lifts at once" with scenarios {
  expect run_on("check", "files/attendant-at-two-lifts") == refusal(
    `resort.json: plan "staffed" has two shifts for "Alpha" that overlap, at "East" and "West"`
  )
}

test "check refuses a gate that would load nobody" with scenarios {
  expect run_on("check", "files/zero-riders-per-chair")
    == refusal("resort.json: plans[0].gate.riders_per_chair: must be 1 to 4000000000")
}

test "check refuses a riders_per_chair of null" with scenarios {
  expect run_on("check", "files/null-riders-per-chair")
    == refusal("resort.json: plans[0].gate.riders_per_chair: is null")
}

// ---- Where guests go (choosing/)

// Three beginners arrive together, ride once and ski home at the map's speed.
fn one_lap() -> Text {
  valley_json
    .replace(`"until": "09:20", "guests": 100`, `"until": "08:50", "guests": 3`)
    .replace(`{"size": 1, "share": 1}, `, "")
    .replace(`"blue": 1, "red": 1, "black": 2}`, `"blue": 1}, "speed_spread_percent": 0, STAY`)
    .replace("STAY", `"stay_minutes": {"shortest": 20, "longest": 20}`)
}

test "moves lists where each guest goes, and quotes a name that needs it" with scenarios {
  with_tool(() => {
    write_file("lap.json", one_lap().replace("Road", "Road, lower"))
    lines = run_command("moves lap.json").stdout.lines().map(line => "{line}")
    expect lines[0] == "time,guest,party,ability,place,name" and lines.size == 1 + 3 * 7
    expect lines.filter(line => line.contains(",2,1,")) == [
      "08:50:00,2,1,blue,station,Village",
      "08:50:00,2,1,blue,main lane,Front",
      "09:00:00,2,1,blue,chair,Front",
      "09:05:00,2,1,blue,station,Peak",
      `09:05:00,2,1,blue,run,"Road, lower"`,
      "09:25:00,2,1,blue,station,Village",
      "09:25:00,2,1,blue,home,",
    ]
  })
}

test "a tie goes to the first lift listed, whose name needs quoting" with scenarios {
  expect_output("moves", "choosing/tie-between-lifts")
}

test "a guest only rides up if there's time to reach a run that they can ski" with scenarios {
  expect_output("moves", "choosing/lifts-that-lead-to-no-run")
}

test "a guest joins a second lift 30 seconds before it closes, and skis" with scenarios {
  expect_output("moves", "choosing/two-lifts-to-a-run")
}

test "a guest takes a level lift toward a second one, though another leads back" with scenarios {
  expect_output("moves", "choosing/level-lift-then-second-lift")
}

test "a guest never rides if the second lift to a run closes too soon" with scenarios {
  expect_output("moves", "choosing/second-lift-closes-too-soon")
}

test "a guest never rides if the second lift to a run closes within their margin" with scenarios {
  expect_output("moves", "choosing/second-lift-closes-within-margin")
}

test "a guest who has crossed a level link skis before crossing back" with scenarios {
  expect_output("moves", "choosing/no-laps-on-level-link")
}

test "a guest who took a lift down toward home may go up again to ski" with scenarios {
  expect_output("moves", "choosing/up-again-after-lift-down")
}

// ---- Closing time and stranded guests (closing/)

test "the queue in a bowl is carried out, and day counts who boarded after closing" with scenarios {
  expect_output("day", "closing/last-queue-is-carried")
}

test "a half-hourly cable car makes one more trip for a guest who came after its last"
    with scenarios {
  expect_output("moves", "closing/cable-car-makes-extra-trip")
}

// The sign shows a wait that runs past closing. The margin is two minutes.
test "a pair joins three minutes before closing, and the next is too late" with scenarios {
  expect_output("day", "closing/last-pair-lacks-margin")
}

test "a guest who is carried after closing can still miss the next lift" with scenarios {
  expect_output("moves", "closing/late-rider-misses-next-lift")
}

// Three pairs start at the top, and ski down for a lift that closes after two chairs. They wait 0,
// 1 and 2 minutes, so the third pair boards at closing time, and just misses the link home.
test "day reports the seats, waits, rides and stranded guests" with scenarios {
  expect_output("day", "closing/one-pair-stranded")
}

test "day lists stranded guests, with the times of the first and the last" with scenarios {
  expect_output("day", "closing/three-pairs-stranded")
}

test "moves says where a guest is stranded" with scenarios {
  expect run_on("moves", "closing/one-pair-stranded").stdout.count(",red,stranded,Ridge\n") == 2
}

// ---- The singles' turn (singles-turn/)

test "a pair shares a six-seater with the single whose turn it is" with scenarios {
  expect_output("day", "singles-turn/first-party-fits")
}

test "a single has a quad alone if only the second party would fit beside them" with scenarios {
  expect_output("day", "singles-turn/only-second-party-fits")
}

// ---- Seats that are kept free (riders-per-chair/)

test "a six-seater that's held to four shows its empty and wasted seats" with scenarios {
  expect_output("day", "riders-per-chair/six-seats-held-to-four")
}

test "five friends ride whole at a gate that's held to four" with scenarios {
  expect_output("day --plan held --seed 7", "riders-per-chair/five-friends-held-to-four")
}

test "a party of eight takes three chairs that are held to three" with scenarios {
  expect_output("day", "riders-per-chair/eight-friends-held-to-three")
}

test "singles judge their lane without the seats that were kept free" with scenarios {
  expect_output("day", "riders-per-chair/singles-judge-their-lane")
}

test "the singles' turn keeps to the limit" with scenarios {
  expect_output("day", "riders-per-chair/singles-turn-keeps-to-limit")
}

test "a shift's limit only holds while it's on" with scenarios {
  expect_output("day", "riders-per-chair/limit-only-during-shift")
}

test "a limit above a lift's seats changes nothing" with scenarios {
  expect_output("day", "riders-per-chair/limit-above-seats")
}

// ---- Shifts (shifts/)

test "a shift loads the chair at its start, and not the one at its end" with scenarios {
  expect_output("day", "shifts/first-and-last-chair")
}

test "an attendant works overtime until the singles have boarded" with scenarios {
  expect_output("day", "shifts/overtime-for-singles")
}

test "overtime makes an attendant miss one shift and be late for the next" with scenarios {
  expect_output("day", "shifts/missed-and-late")
}

test "a relief frees the attendant on overtime, and takes over their singles" with scenarios {
  expect_output("day", "shifts/relief-ends-overtime")
}

test "two attendants on overtime swap lifts once one of them is free" with scenarios {
  expect_output("day", "shifts/swap-during-overtime")
}

test "a usual singles lane needs no overtime, and a shift can follow closing" with scenarios {
  expect_output("day", "shifts/usual-lane-needs-no-overtime")
}

// ---- Comparing plans (compare/, and two resorts from closing/)

// With shared chairs, two pairs ride at once and the third after a minute.
test "compare sets the plans side by side, and needs two days for a verdict" with scenarios {
  resort = "closing/one-pair-stranded"
  expect_output("compare --days 3", resort)
  expect run_on("compare --days 1", resort).stdout.ends_with("two plans and two days.\n")
  expect run_on("compare --days 0", resort).exit_code == 2
}

test "a verdict says that a plan merely moves the queues" with scenarios {
  expect_output("compare --days 2", "compare/queue-moves-uphill")
}

test "a verdict says how many guests a plan's queue put off riding at all" with scenarios {
  expect_output("compare --days 2", "compare/queue-puts-guests-off")
}

test "a verdict says that a plan clearly strands fewer" with scenarios {
  expect_output("compare --days 2", "closing/three-pairs-stranded")
}

test "compare gives the stranded totals if they differ, though it may be luck" with scenarios {
  expect_output("compare --days 2 --seed 1", "compare/stranded-totals-may-be-luck")
}

test "compare says what each plan's hours are worth" with scenarios {
  expect_output("compare --days 2", "compare/extra-rides-per-hour")
}

test "shifts get no credit for the rides that dropping a usual limit adds" with scenarios {
  expect_output("compare --days 2", "compare/more-riders-on-emptier-chairs")
}

test "extra rides per hour need the same usual gates, however they're written" with scenarios {
  expect_output("compare --days 2", "compare/same-riders-on-fewer-chairs")
}

test "one day gives no verdict, and a tiny loss of rides shows as 0.0" with scenarios {
  expect_output("compare --days 1", "compare/tiny-loss-of-rides")
}
