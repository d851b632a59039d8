// The command line and the files. README.md has the usage and the exit codes.
import cli
import cores
import io
import system
import ./card
import ./input
import ./planner
import ./race { Race }

// Plans a solar car's speed over a long road.
data Options { command: Command }

type Command =
  | plan(files: Files, PlanOptions)       // print the speed card with the earliest finish
  | replay(card: cli.File, files: Files)  // check a speed card by following it second by second

data PlanOptions {
  threads: Threads?,  // use at most this many threads, and not one for each core
}

type Threads = Int where it >= 1, "must be at least 1"
type Files = List<cli.File> where it.size > 0

Options is cli.Cli { command as "COMMAND" }
PlanOptions is cli.Cli { threads as "-j --threads" }

fn read_race(files: Files) -> Race {
  input.read_race(files.map(file => input.Source {
    name: file.text(),
    text: io.read_text(file.path()),
  }))
}

data OutputLost { cause: io.Error }

fn print(bytes: [u8]) {
  io.write_stdout(bytes) catch cause { fail OutputLost { cause } }
}

fn run(command: Command) {
  match command {
    :plan(files, options) => {
      if options.threads is some(count) { cores.at_most(count) }
      race = read_race(files)
      _ = card.write(race, planner.plan(race), piece => print(piece))
    }
    :replay(card_file, files) => {
      race = read_race(files)
      rows = card.check(race, io.read_text(card_file.path()))
      print("The card replays exactly. {card.summary(race, rows)}\n")
    }
  }
}

fn report(exit_code: u8, message: Str) -> u8 {
  io.report(exit_code, "solarplan: {system.unquoted_line(message)}")
}

fn main() -> u8 {
  options = cli.read<Options>("solarplan") catch e { return cli.report(e) }
  run(options.command) catch failure {
    return match failure {
      planner.NoPlan(e) => report(1, "there's no plan: {e.message}")
      card.Mismatch(e) => report(1, "the card doesn't replay: {e.message}")
      input.Error(e) => report(2, e.message)
      io.Error(e) => report(2, "{e}")
      OutputLost(e) => report(3, "the output is incomplete: {e.cause}")
    }
  }

  0
}
