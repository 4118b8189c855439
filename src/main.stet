// The command line. Only this module reads files or prints.
import cli
import io
import json
import system
import ./comparison { Verdict }
import ./explanation
import ./forecast { Forecast }
import ./history { History, Name }
import ./listing
import ./log
import ./notebook { Notebook }
import ./plan { Choice, Plan }
import ./recording
import ./script
import ./wording

// Recovers the notebook cell runs behind a saved result.
type Command =
  // print a Python script that records the log, to run in the notebook's first cell
  | record(log: cli.File)
  // list the runs in the log, with their numbers
  | runs(log: cli.File)
  // show the runs behind a result, and what each one read
  | trace(log: cli.File, notebook: cli.File?, Options, Reuse)
  // print a Python script that repeats those runs
  | replay(log: cli.File, notebook: cli.File?, Options, Reuse)
  // explain where running the notebook from the top would use different inputs
  | compare(log: cli.File, notebook: cli.File, Options)

data Options {
  file: Text?,      // the result is this file, named as in the log
  variable: Text?,  // the result is this variable
  run: Int?,        // the result is what this run displayed
  after: Int?,      // take the file or variable as it was after this run
}
  where [file is not none, variable is not none, run is not none].count(given => given) == 1,
    "choose the result with one of --file, --var and --run",
    run is none or after is none, "--after goes with --file or --var"

data Reuse {
  paths: List<Text>,  // take this file from the disk, and leave out the runs that only made it
}

Command is cli.Cli
Reuse is cli.Cli { paths as "--reuse PATH" }

Options is cli.Cli {
  file as "--file PATH", variable as "--var NAME", run as "--run N", after as "--after N"
}

fn Options.choice(self, folder: Text?) -> Choice {
  if @file is some(path) { return :value(log.file_name(path, folder), @after) }
  if @variable is some(text) { return :value(Name { kind: :variable, text }, @after) }
  :output(@run else panic("Options has one of the three"))
}

const trouble_code: u8 = 2

table exit_code(verdict: Verdict) -> u8 {
  :same      => 0
  :different => 1
  :unknown   => 3
}

data Trouble { message: Text }

fn read_log(file: cli.File) -> History {
  contents = io.read(file.path())
  log.parse(contents) catch e {
    match e {
      log.BadLine(bad) => fail Trouble {
        message: "{file.text()}, line {bad.line_number}: {bad.reason}",
      }
      log.UnclearNames(names) => fail Trouble {
        message: "{file.text()}: {wording.unclear_names(names)}",
      }
    }
  }
}

fn read_notebook(file: cli.File) -> Notebook {
  notebook.parse(io.read(file.path())) catch json.Error(e) {
    fail Trouble { message: "{file.text()} isn't a notebook: {e}" }
  }
}

fn read_notebook_if_given(file: cli.File?) -> Notebook? { read_notebook(try file) }

fn print(text: Str) { io.with_stdout(add => add(text)) }

fn make_plan(history: History, options: Options, reuse: Reuse) -> Plan {
  files = Set.of(reuse.paths.map(path => log.file_name(path, history.folder)))
  plan.make(history, options.choice(history.folder), files)
}

fn print_trace(history: History, today: Notebook?, options: Options, reuse: Reuse) {
  print(listing.list_trace(history, make_plan(history, options, reuse), today))
}

fn print_replay(history: History, today: Notebook?, options: Options, reuse: Reuse) {
  chosen = make_plan(history, options, reuse)
  print(script.write(history, chosen, today))

  // The script usually goes straight to a file, where its own comments may not be read.
  for caution in chosen.cautions {
    io.print_error("howmade: caution: {wording.caution(history, caution)}")
  }
}

fn print_comparison(take history: History, today: Notebook, options: Options) -> Verdict {
  chosen = plan.make(history, options.choice(history.folder))
  forecast = Forecast(history, today, chosen)
  compared = comparison.compare(chosen, today, forecast)
  print(explanation.explain(chosen, today, forecast, compared))
  compared.verdict()
}

fn run(command: Command) -> u8 {
  match command {
    :record(file) => print(recording.write(file.text()))
    :runs(file) => print(listing.list_runs(read_log(file)))
    :trace(file, today, options, reuse) =>
      print_trace(read_log(file), read_notebook_if_given(today), options, reuse)
    :replay(file, today, options, reuse) =>
      print_replay(read_log(file), read_notebook_if_given(today), options, reuse)
    :compare(file, today, options) =>
      return exit_code(print_comparison(read_log(file), read_notebook(today), options))
  }

  0
}

fn refuse(message: Str) -> u8 {
  io.report(trouble_code, "howmade: {system.unquoted_line(message)}")
}

fn main() -> u8 {
  command = cli.read<Command>("howmade") catch e { return cli.report(e) }
  run(command) catch e {
    match e {
      Trouble(trouble) => refuse(trouble.message)
      plan.NoResult(reason) => refuse(wording.no_result(reason))
      plan.UnreadFile(unread) => refuse(wording.unread_file(unread.file))
      io.Error(error) => io.report(trouble_code, "howmade: {error}")
    }
  }
}
