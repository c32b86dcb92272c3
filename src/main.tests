// These tests run the real main on a simulated machine.
import server/scenarios { CommandResult, run_command, write_file }
import ./samples { valley, valley_json }

const short_day: [u8] = embed "../test/data/short-day.json"
const short_day_report: Str = embed "../test/data/short-day.txt"
const short_day_compared: Str = embed "../test/data/short-day-compared.txt"
const empty_resort: [u8] = embed "../test/data/empty.json"
const data_files = embed "../test/data/"

fn with_tool(scene: fn()) {
  broken = valley_json.replace("1500", "2500")
  files: [(Str, [u8])] = [("valley.json", valley_json), ("broken.json", broken)]
  scenarios.run(main, autostart: false, files: files, scene)
}

fn refusal(message: Str) -> CommandResult {
  CommandResult { exit_code: 2, stderr: "chairlifts: {message}\n" }
}

test "check outlines a good file, and says what's wrong with a bad one" with scenarios {
  with_tool(() => {
    expect run_command("check valley.json")
      == CommandResult { stdout: "Valley: 2 lifts, 3 runs, 100 guests, 2 plans\n" }
    expect run_command("check broken.json")
      == refusal(`broken.json: run "Gully" doesn't go downhill`)
    expect run_command("check x") == refusal("x: no such file or folder")
  })
}

// Three beginners arrive together, ride once and ski home at the map's speed.
fn one_lap() -> Text {
  valley_json
    .replace(`"until": "09:20", "guests": 100`, `"until": "08:50", "guests": 3`)
    .replace(`{"size": 1, "share": 1}, `, "")
    .replace(`"blue": 1, "red": 1, "black": 2}`, `"blue": 1}, "speed_spread_percent": 0, STAY`)
    .replace("STAY", `"stay_minutes": {"shortest": 20, "longest": 20}`)
}

test "moves lists where each guest goes, and quotes a name that needs it" with scenarios {
  with_tool(() => {
    write_file("lap.json", one_lap().replace("Road", "Road, lower"))
    lines = run_command("moves lap.json").stdout.lines().map(line => "{line}")
    expect lines[0] == "time,guest,party,ability,place,name" and lines.size == 1 + 3 * 7
    expect lines.filter(line => line.contains(",2,1,")) == [
      "08:50:00,2,1,blue,station,Village",
      "08:50:00,2,1,blue,main lane,Front",
      "09:00:00,2,1,blue,chair,Front",
      "09:05:00,2,1,blue,station,Peak",
      `09:05:00,2,1,blue,run,"Road, lower"`,
      "09:25:00,2,1,blue,station,Village",
      "09:25:00,2,1,blue,home,",
    ]
  })
}

test "the plan and the seed can be chosen" with scenarios {
  with_tool(() => {
    usual = run_command("moves valley.json")
    expect run_command("moves valley.json --plan today --seed 1") == usual
    expect run_command("moves valley.json --seed 2").stdout != usual.stdout
    expect not usual.stdout.contains("singles lane")
    expect run_command("moves valley.json --plan fill").stdout.contains("singles lane,Back")
    expect run_command("moves valley.json --plan x")
      == refusal(`there's no plan named "x". The file has: today, fill`)
  })
}

// Three pairs start at the top, and ski down for a lift that closes after two chairs. They wait 0,
// 1 and 2 minutes, so the third pair boards at closing time, and just misses the link home.
test "day reports the seats, waits, rides and stranded guests" with scenarios {
  with_tool(() => {
    write_file("short.json", short_day)
    expect run_command("day short.json") == CommandResult { stdout: short_day_report }
  })
}

test "a resort with no lifts, runs or guests has an empty report" with scenarios {
  with_tool(() => {
    write_file("empty.json", empty_resort)
    result = run_command("day empty.json")
    expect result.exit_code == 0 and result.stdout.ends_with("\nNobody was stranded.\n")
    expect run_command("compare empty.json").stdout
      .ends_with("no clear difference to the queues.\n")
  })
}

// With shared chairs, two pairs ride at once and the third after a minute.
test "compare sets the plans side by side, and needs two days for a verdict" with scenarios {
  with_tool(() => {
    write_file("short.json", short_day)
    expect run_command("compare short.json --days 3")
      == CommandResult { stdout: short_day_compared }
    expect run_command("compare short.json --days 1").stdout.ends_with("two plans and two days.\n")
    expect run_command("compare short.json --days 0").exit_code == 2
  })
}

test "day and compare use the plan, the seed and the days that were asked for" with scenarios {
  with_tool(() => {
    sample = valley()
    tally = tally_day(PisteMap(sample), sample.plans[1], 5)
    expect run_command("day valley.json --plan fill --seed 5").stdout
      == day_report(sample, sample.plans[1], 5, tally)
    expect run_command("compare valley.json --seed 5 --days 2").stdout == compare(sample, 5, 2)
    expect run_command("compare valley.json").stdout.starts_with("Valley: 10 days from seed 1,")
  })
}

test "moves says where a guest is stranded" with scenarios {
  with_tool(() => {
    write_file("short.json", short_day)
    expect run_command("moves short.json").stdout.count(",red,stranded,Ridge\n") == 2
  })
}

fn data_file(name: Str) -> Text {
  (_, bytes) = data_files.first_where(((each, _)) => each == name) else panic("no {name}")
  bytes.utf8() else panic("{name} isn't text")
}

// Runs a command on a resort in test/data, and expects the output that's kept beside it.
fn expect_output(command: Str, resort: Str, output: Str) {
  with_tool(() => {
    write_file("resort.json", data_file(resort))
    expect run_command("{command} resort.json") == CommandResult { stdout: data_file(output) }
  })
}

test "the queue in a bowl is carried out, and day counts who boarded after closing" with scenarios {
  expect_output("day", "bowl.json", "bowl.txt")
}

test "a half-hourly cable car makes one more trip for a guest who came after its last"
    with scenarios {
  expect_output("moves", "cable-car.json", "cable-car.csv")
}

test "a guest who is carried after closing can still miss the next lift" with scenarios {
  expect_output("moves", "two-lifts.json", "two-lifts.csv")
}

// The sign shows a wait that runs past closing. The margin is two minutes.
test "a pair joins three minutes before closing, and the next is too late" with scenarios {
  expect_output("day", "late-queue.json", "late-queue.txt")
}

test "a pair shares a six-seater with the single whose turn it is" with scenarios {
  expect_output("day", "six-seats.json", "six-seats.txt")
}

test "a single has a quad alone if only the second party would fit beside them" with scenarios {
  expect_output("day", "four-seats.json", "four-seats.txt")
}

test "compare gives the stranded totals if they differ, though it may be luck" with scenarios {
  expect_output("compare --days 2 --seed 1", "last-link.json", "last-link.txt")
}

test "check refuses a plan that has an attendant at two lifts at once" with scenarios {
  with_tool(() => {
    write_file("clash.json", data_file("shift-clash.json"))
    expect run_command("check clash.json") == refusal(
      `clash.json: plan "staffed" has two shifts for "Alpha" that overlap, at "East" and "West"`
    )
  })
}

test "a shift loads the chair at its start, and not the one at its end" with scenarios {
  expect_output("day", "shift-short.json", "shift-short.txt")
}

test "an attendant works overtime until the singles have boarded" with scenarios {
  expect_output("day", "shift-overtime.json", "shift-overtime.txt")
}

test "overtime makes an attendant miss one shift and be late for the next" with scenarios {
  expect_output("day", "shift-late.json", "shift-late.txt")
}

test "a relief frees the attendant on overtime, and takes over their singles" with scenarios {
  expect_output("day", "shift-relief.json", "shift-relief.txt")
}

test "two attendants on overtime swap lifts once one of them is free" with scenarios {
  expect_output("day", "shift-swap.json", "shift-swap.txt")
}

test "a usual singles lane needs no overtime, and a shift can follow closing" with scenarios {
  expect_output("day", "shift-usual-lane.json", "shift-usual-lane.txt")
}

test "compare says what each plan's hours are worth" with scenarios {
  expect_output("compare --days 2", "shift-value.json", "shift-value.txt")
}

test "a six-seater that's held to four shows its empty and wasted seats" with scenarios {
  expect_output("day", "limit-four-of-six.json", "limit-four-of-six.txt")
}

test "singles judge their lane without the seats that were kept free" with scenarios {
  expect_output("day", "limit-which-lane.json", "limit-which-lane.txt")
}

test "the singles' turn keeps to the limit" with scenarios {
  expect_output("day", "limit-singles-turn.json", "limit-singles-turn.txt")
}

test "a party of eight takes three chairs that are held to three" with scenarios {
  expect_output("day", "limit-eights.json", "limit-eights.txt")
}

test "a shift's limit only holds while it's on" with scenarios {
  expect_output("day", "limit-shift.json", "limit-shift.txt")
}

test "a limit above a lift's seats changes nothing" with scenarios {
  expect_output("day", "limit-above-seats.json", "limit-above-seats.txt")
}

test "check refuses a gate that would load nobody" with scenarios {
  with_tool(() => {
    write_file("zero.json", data_file("limit-zero.json"))
    expect run_command("check zero.json")
      == refusal("zero.json: plans[0].gate.riders_per_chair: must be 1 to 4000000000")
  })
}

test "a guest only rides up if there's time to reach a run that they can ski" with scenarios {
  expect_output("moves", "dead-ends.json", "dead-ends.csv")
}

test "a guest who has crossed a level link skis before crossing back" with scenarios {
  expect_output("moves", "level-link.json", "level-link.csv")
}

test "a guest who took a lift down toward home may go up again to ski" with scenarios {
  expect_output("moves", "spring.json", "spring.csv")
}

test "shifts get no credit for the rides that dropping a usual limit adds" with scenarios {
  expect_output("compare --days 2", "emptier.json", "emptier.txt")
}

test "extra rides per hour need the same usual gates, however they're written" with scenarios {
  expect_output("compare --days 2", "fuller.json", "fuller.txt")
}

test "a verdict says how many guests a plan's queue put off riding at all" with scenarios {
  expect_output("compare --days 2", "put-off.json", "put-off.txt")
}

test "every command refuses waves that total more than a million guests" with scenarios {
  command = each("check", "day", "moves", "compare")
  with_tool(() => {
    write_file("many.json", data_file("too-many.json"))
    expect run_command("{command} many.json")
      == refusal("many.json: arrivals: guests must total at most 1000000")
  })
}

test "compare refuses more than 10,000 days" with scenarios {
  with_tool(() => {
    write_file("resort.json", data_file("limit-four-of-six.json"))
    expect run_command("compare resort.json --days 10001")
      == refusal("--days must be 1 to 10000 (see --help)")
  })
}

test "check outlines a file with exactly a million guests" with scenarios {
  with_tool(() => {
    write_file("resort.json", data_file("a-million-guests.json"))
    expect run_command("check resort.json")
      == CommandResult { stdout: "Hill: 1 lift, 1 run, 1,000,000 guests, 2 plans\n" }
  })
}

test "five friends ride whole at a gate that's held to four" with scenarios {
  expect_output(
    "day --plan held --seed 7",
    "five-friends-held-to-four.json",
    "five-friends-held-to-four.txt",
  )
}

test "day lists stranded guests, with the times of the first and the last" with scenarios {
  expect_output("day", "stranded-below-link.json", "stranded-below-link.txt")
}

test "a verdict says that a plan clearly strands fewer" with scenarios {
  expect_output("compare --days 2", "stranded-below-link.json", "stranded-below-link-compared.txt")
}

test "a verdict says that a plan merely moves the queues" with scenarios {
  expect_output("compare --days 2", "queue-moves-uphill.json", "queue-moves-uphill-compared.txt")
}

test "one day gives no verdict, and a tiny loss of rides shows as 0.0" with scenarios {
  expect_output("compare --days 1", "tiny-loss-of-rides.json", "tiny-loss-of-rides-compared.txt")
}

test "a tie goes to the first lift listed, whose name needs quoting" with scenarios {
  expect_output("moves", "tie-between-lifts.json", "tie-between-lifts.csv")
}

test "check refuses a riders_per_chair of null" with scenarios {
  with_tool(() => {
    write_file("resort.json", data_file("null-riders-per-chair.json"))
    expect run_command("check resort.json")
      == refusal("resort.json: plans[0].gate.riders_per_chair: is null")
  })
}
