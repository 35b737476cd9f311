import cli
import io
import system
import ./storage { Problem }
import ./views

// Tracks the cable and antenna corrections that frequency sweeps include, and replaces a wrong one.
type Command =
  | pack(readings: cli.File, Output)  // make a sweep file from a receiver's readings
  | show(sweep: cli.File, Show)       // list the corrections that a sweep includes

data Output {
  out: cli.File,  // the new sweep file, which mustn't exist
}

data Show {
  levels: Bool,  // also list each stored level, and what was added to it
}

Command is cli.Cli

const success: u8 = 0
const trouble: u8 = 2

fn main() -> u8 {
  command = cli.read<Command>("sweeps") catch e { return cli.report(e) }
  run(command) catch failure {
    message = match failure {
      Problem(problem) => problem.message
      io.Error(e) => "{e.unquoted()}"
    }

    io.report(trouble, "sweeps: {system.unquoted_line(message)}")
  }
}

// Returns the exit code.
fn run(command: Command) -> u8 {
  match command {
    :pack(readings, options) => {
      storage.save_sweep(options.out.path(), storage.read_readings(readings.path()))
    }
    :show(file, options) => print(views.ledger(storage.read_sweep(file.path()), options.levels))
  }

  success
}

fn print(text: Str) { io.with_stdout(add => add(text)) }
