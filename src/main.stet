// The command line. Everything that it calls is free of input and output.
import cli
import io
import system
import ./resort { Resort }
import ./resort_file

// Simulates a day at a ski resort, to see whether gate rules fill chairs or merely move the queues.
data Options { command: Command }

type Command =
  | check(file: cli.File)  // look for mistakes in a resort file

Options is cli.Cli { command as "COMMAND" }

data BadInput { message: Text }

fn load(file: cli.File) -> Resort {
  text = io.read_text(file.path()) catch e { fail BadInput { message: "{e.unquoted()}" } }
  resort_file.parse(text) catch e { fail BadInput { message: "{file.text()}: {e.message}" } }
}

fn print_outline(resort: Resort) {
  parts = [
    resort.lifts.size.with_noun("lift", "lifts"),
    resort.runs.size.with_noun("run", "runs"),
    resort.arrivals.sum(wave => wave.guests).with_noun("guest", "guests"),
    resort.plans.size.with_noun("plan", "plans"),
  ]
  Console.print("{resort.name}: {parts.join(", ")}")
}

fn execute(command: Command) {
  match command {
    :check(file) => print_outline(load(file))
  }
}

fn main() -> u8 {
  options = cli.read<Options>("chairlifts") catch e { return cli.report(e) }
  execute(options.command) catch e {
    return io.report(2, "chairlifts: {system.unquoted_line(e.message)}")
  }

  0
}
