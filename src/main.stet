// The command line. This is the only module that reads or writes files.
import cli
import io
import system
import ./fault
import ./list_file
import ./records
import ./report
import ./route { Route }

// Checks and repairs an undersea cable's route position list. All lengths are in whole meters.
type Command =
  | check(list: cli.File)  // check a list, and print its totals
  // estimate where a fault is, from its distance along the cable
  | locate(list: cli.File, meters: Int, Locate)

data Locate {
  from: Text,  // the shore that it was measured from: the name of the list's first or last position
}

Command is cli.Cli
Locate is cli.Cli { from as "--from SHORE" }

type Failure =
  | invalid(file: Text, problems: List<records.Problem>)
  | refused(Text)
  | unreadable(Text)

fn read_file(file: cli.File) -> List<u8> {
  io.reader(file.path()).read_all() catch e { fail Failure.unreadable(e.unquoted()) }
}

fn read_list(file: cli.File) -> Route {
  list_file.read(read_file(file)) catch records.Invalid(e) {
    fail Failure.invalid(file.text(), e.problems)
  }
}

fn locate(list: Route, shore_name: Str, distance: Int) {
  shore =
    list.shore_named(shore_name) else fail Failure.refused(report.not_a_shore(list, shore_name))
  found = fault.locate(list, shore, distance)
    else fail Failure.refused(report.off_the_cable(list, distance))
  Console.print(report.estimate(list, shore, distance, found))
}

fn run(command: Command) {
  match command {
    :check(list) => Console.print(report.summary(read_list(list)))
    :locate(list, meters, options) => locate(read_list(list), options.from, meters)
  }
}

fn complain(message: Str) { Log.line("splicer: {system.unquoted_line(message)}") }

// Prints the failure on standard error, and returns the exit code.
fn explain(failure: Failure) -> u8 {
  match failure {
    :invalid(file, problems) => {
      for problem in problems {
        place = if problem.line is some(line) { "{file}:{line}" } else { file }
        complain("{place}: {problem.message}")
      }

      1
    }
    :refused(message) => {
      complain(message)
      1
    }
    :unreadable(message) => {
      complain(message)
      2
    }
  }
}

fn main() -> u8 {
  command = cli.read<Command>("splicer") catch e { return cli.report(e) }
  run(command) catch failure { return explain(failure) }
  0
}
