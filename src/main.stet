// The command line. Only this module reads files or prints.
import cli
import io
import system
import ./history { History }
import ./log
import ./wording

// Recovers the notebook cell runs behind a saved result.
type Command =
  | runs(log: cli.File)  // list the runs in the log, with their numbers

Command is cli.Cli

const trouble_code: u8 = 2

data Trouble { message: Text }

fn read_log(file: cli.File) -> History {
  log.parse(io.read(file.path())) catch log.BadLine(bad) {
    fail Trouble { message: "{file.text()}, line {bad.line_number}: {bad.reason}" }
  }
}

fn print(text: Str) { io.with_stdout(add => add(text)) }

fn run(command: Command) -> u8 {
  match command {
    :runs(file) => print(wording.list_runs(read_log(file)))
  }

  0
}

fn main() -> u8 {
  command = cli.read<Command>("howmade") catch e { return cli.report(e) }
  run(command) catch e {
    match e {
      Trouble(trouble) =>
        io.report(trouble_code, "howmade: {system.unquoted_line(trouble.message)}")
      io.Error(error) => io.report(trouble_code, "howmade: {error}")
    }
  }
}
