// The command line. No other module reads a file or prints.
import cli
import io
import system
import ./comparison { compare }
import ./day { simulate_day }
import ./day_report { day_report }
import ./journal
import ./piste_map { PisteMap }
import ./resort { Plan, Resort }
import ./resort_file
import ./tally { tally_day }
import ./trial { DayCount }

// Simulates a day at a ski resort, to see whether gate rules fill chairs or merely move the queues.
data Options { command: Command }

type Command =
  | compare(file: cli.File, ManyDays)  // try every plan on the same days, and judge each
  | day(file: cli.File, OneDay)        // report on one day under one plan
  | check(file: cli.File)              // look for mistakes in a resort file
  | moves(file: cli.File, OneDay)      // list every move of every guest in one day, as CSV

data ManyDays {
  days: DayCount = 10,  // how many days to simulate under each plan
  seed: u64 = 1,        // the first day's seed
}

data OneDay {
  plan: Text?,    // the gate plan to use, if not the file's first
  seed: u64 = 1,  // which day's guests to draw
}

Options is cli.Cli { command as "COMMAND" }
ManyDays is cli.Cli { days as "--days N", seed as "--seed N" }
OneDay is cli.Cli { plan as "--plan NAME", seed as "--seed N" }

data BadInput { message: Text }

fn load(file: cli.File) -> Resort {
  text = io.read_text(file.path()) catch e { fail BadInput { message: "{e.unquoted()}" } }
  resort_file.parse(text) catch e { fail BadInput { message: "{file.text()}: {e.message}" } }
}

fn print_outline(resort: Resort) {
  parts = [
    resort.lifts.size.with_noun("lift", "lifts"),
    resort.runs.size.with_noun("run", "runs"),
    resort.arrivals.sum(wave => wave.guests).with_noun("guest", "guests"),
    resort.plans.size.with_noun("plan", "plans"),
  ]
  Console.print("{resort.name}: {parts.join(", ")}")
}

fn chosen_plan(resort: Resort, options: OneDay) -> Plan {
  name = options.plan else return resort.plans[0]
  resort.plan_named(name) else {
    names = resort.plans.map(plan => plan.name).join(", ")
    fail BadInput { message: "there's no plan named \"{name}\". The file has: {names}" }
  }
}

fn print_comparison(resort: Resort, options: ManyDays) {
  Console.print(compare(resort, options.seed, options.days).trim_end())
}

fn print_day(resort: Resort, options: OneDay) {
  plan = chosen_plan(resort, options)
  tally = tally_day(PisteMap(resort), plan, options.seed)
  Console.print(day_report(resort, plan, options.seed, tally).trim_end())
}

fn print_moves(resort: Resort, options: OneDay) {
  plan = chosen_plan(resort, options)
  Console.print(journal.header)
  _ = simulate_day(PisteMap(resort), plan, options.seed, (time, event) => {
    if event is :moved(guest, place) { Console.print(journal.row(resort, time, guest, place)) }
  })
}

fn execute(command: Command) {
  match command {
    :compare(file, options) => print_comparison(load(file), options)
    :day(file, options) => print_day(load(file), options)
    :check(file) => print_outline(load(file))
    :moves(file, options) => print_moves(load(file), options)
  }
}

fn main() -> u8 {
  options = cli.read<Options>("chairlifts") catch e { return cli.report(e) }
  execute(options.command) catch e {
    return io.report(2, "chairlifts: {system.unquoted_line(e.message)}")
  }

  0
}
