// The command line. This is the only module that reads or writes files.
import cli
import io
import system
import ./list_file
import ./records
import ./report
import ./route { Route }

// Checks and repairs an undersea cable's route position list. All lengths are in whole meters.
type Command =
  | check(list: cli.File)  // check a list, and print its totals

Command is cli.Cli

type Failure = invalid(file: Text, problems: List<records.Problem>) | unreadable(Text)

fn read_file(file: cli.File) -> List<u8> {
  io.reader(file.path()).read_all() catch e { fail Failure.unreadable(e.unquoted()) }
}

fn read_list(file: cli.File) -> Route {
  list_file.read(read_file(file)) catch records.Invalid(e) {
    fail Failure.invalid(file.text(), e.problems)
  }
}

fn run(command: Command) {
  match command {
    :check(list) => Console.print(report.summary(read_list(list)))
  }
}

fn complain(message: Str) { Log.line("splicer: {system.unquoted_line(message)}") }

// Prints the failure on standard error, and returns the exit code.
fn explain(failure: Failure) -> u8 {
  match failure {
    :invalid(file, problems) => {
      for problem in problems {
        place = if problem.line is some(line) { "{file}:{line}" } else { file }
        complain("{place}: {problem.message}")
      }

      1
    }
    :unreadable(message) => {
      complain(message)
      2
    }
  }
}

fn main() -> u8 {
  command = cli.read<Command>("splicer") catch e { return cli.report(e) }
  run(command) catch failure { return explain(failure) }
  0
}
