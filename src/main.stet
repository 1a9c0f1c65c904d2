// The command line. This is the only module that reads or writes files.
import cli
import io
import system
import ./fault
import ./list_file
import ./list_writer
import ./names
import ./readings_file
import ./records
import ./rename
import ./repair_file
import ./report
import ./route { Route }
import ./search
import ./splice

// Checks and repairs an undersea cable's route position list. All lengths are in whole meters.
type Command =
  // check a list, and print its totals
  | check(list: cli.File)
  // estimate where a fault is, from its distance along the cable
  | locate(list: cli.File, meters: Int, Locate)
  // turn test readings into a stretch of cable to search
  | search(list: cli.File, readings: cli.File)
  // apply a repair, and write the revised list
  | splice(list: cli.File, repair: cli.File, Output)
  // give a position a new name, and write the revised list
  | rename(list: cli.File, old: Text, new: Text, Output)

data Output {
  out: cli.File?,  // where to save the revised list, which is otherwise printed
}

data Locate {
  from: Text,  // the shore that it was measured from: the name of the list's first or last position
}

Command is cli.Cli
Output is cli.Cli { out as "-o --out FILE" }
Locate is cli.Cli { from as "--from SHORE" }

fn Command.inputs(self) -> List<cli.File> {
  match self {
    :check(list) | :locate(list, _, _) | :rename(list, _, _, _) => [list]
    :search(list, other) | :splice(list, other, _) => [list, other]
  }
}

type Failure =
  | invalid(file: Text, problems: List<records.Problem>)
  | refused(Text)
  | unreadable(Text)
  | unwritten(Text)

// Only `write_list` changes a file, and only `apply_repair` and `rename_position` call it.
claim never uses files except [files.read, write_list]
claim never uses write_list except [apply_repair, rename_position]

fn read_bytes(file: cli.File) -> List<u8> {
  io.reader(file.path()).read_all() catch e { fail Failure.unreadable(e.unquoted()) }
}

fn parse_file<T: Owned>(file: cli.File, parse: fn([u8]) -> T fails records.Invalid) -> T {
  parse(read_bytes(file)) catch records.Invalid(e) { fail Failure.invalid(file.text(), e.problems) }
}

fn read_list(file: cli.File) -> Route { parse_file(file, list_file.read) }

fn stdout_path() -> Path { "/dev/stdout" }

fn stderr_path() -> Path { "/dev/stderr" }

// A stream is a file after `>> FILE`. A terminal or a pipe isn't, so it may be an input too.
fn is_file(stream: Path) -> Bool { io.stat(stream)?.kind == :file }

// Standard error was found not to be a file, or to be another one, or they couldn't be compared.
spec fn is_apart_from_stderr(input: cli.File) -> Bool {
  (any io.stat(path) returned stat { path == stderr_path() and stat?.kind != :file })
    or io.is_same_file(stderr_path(), input.path()) returned false
    or io.is_same_file(stderr_path(), input.path()) failed
}

// This asks of standard error what `protect_inputs` asks of the output, but it can't fail, since
// the message might go into an input. So a stream that can't be looked up may be a file, and an
// input that can't be is passed over. That one can't be read either, which is reported later.
fn is_stderr_among(inputs: [cli.File]) -> Bool {
  claim result or every input in inputs { is_apart_from_stderr(input) }

  may_be_file = is_file(stderr_path()) catch _ { true }
  if not may_be_file { return false }

  for input in inputs {
    is_same = io.is_same_file(stderr_path(), input.path()) catch _ { false }
    if is_same { return true }
  }

  false
}

// With no `out`, the output is standard output. By now it's safe to print a message, so a lookup
// that fails is reported, and nothing is written.
fn protect_inputs(inputs: [cli.File], out: Path?) {
  claim if succeeds {
    if out is some(path) {
      every input in inputs { io.is_same_file(path, input.path()) returned false }
    } else {
      (every input in inputs { io.is_same_file(stdout_path(), input.path()) returned false })
        or any io.stat(path) returned stat { path == stdout_path() and stat?.kind != :file }
    }
  }

  if out is none and not is_file(stdout_path()) { return }

  target = out else stdout_path()
  if inputs.any(input => io.is_same_file(target, input.path())) {
    name = if out is none { "standard output" } else { "--out" }
    fail Failure.unwritten("{name} is one of the inputs, which are never overwritten")
  }
}

fn print_report(text: Str, inputs: [cli.File]) {
  claim before Console.print(_) { protect_inputs(inputs, none) returned _ }

  protect_inputs(inputs, none)
  Console.print(text)
}

fn locate(source: cli.File, shore_name: Str, distance: Int) -> Text {
  list = read_list(source)
  shore = list.shore_named(shore_name)
    else fail Failure.refused(names.not_a_shore(shore_name, list.shore_names()))
  found = fault.locate(list, shore, distance)
    else fail Failure.refused(report.off_the_cable(list, distance))
  report.estimate(list, shore, distance, found)
}

fn find_faults(list_source: cli.File, readings_source: cli.File) -> Text {
  list = read_list(list_source)
  sightings = parse_file(readings_source, bytes => readings_file.read(bytes, list))
  faults = search.faults(sightings) catch reason {
    fail Failure.refused(report.conflict(list, reason))
  }

  report.faults(list, faults)
}

fn write_list(list: Route, out: Path?, inputs: [cli.File]) {
  // The list is saved in one all-or-nothing step, once each input is known to be another file.
  claim never uses files except [files.read, io.save_or_print]
  claim io.save_or_print.calls.size <= 1
  claim before io.save_or_print(target, _) {
    target == out and protect_inputs(inputs, out) returned _
  }

  protect_inputs(inputs, out)
  io.save_or_print(out, add => add(list_writer.write(list)))
}

fn apply_repair(list_source: cli.File, repair_source: cli.File, out: Path?, inputs: [cli.File]) {
  // Nothing is written but the result of a repair that was accepted.
  claim before write_list(written, _, _) {
    any splice.apply(_, _) returned spliced { written == spliced.revised }
  }

  list = read_list(list_source)
  repair = parse_file(repair_source, bytes => repair_file.read(bytes, list))
  spliced = splice.apply(list, repair) catch reason {
    fail Failure.refused(report.refusal(list, repair, reason))
  }

  write_list(spliced.revised, out, inputs)
  io.print_error(report.changes(list, repair, spliced))
}

fn rename_position(source: cli.File, old_name: Str, new_name: Str, out: Path?, inputs: [cli.File]) {
  // Nothing is written but the result of a rename that was accepted.
  claim before write_list(written, _, _) {
    any rename.apply(_, from, to) returned renamed {
      from == old_name and to == new_name and written == renamed.revised
    }
  }

  list = read_list(source)
  renamed = rename.apply(list, old_name, new_name) catch reason {
    fail Failure.refused(report.rename_refusal(reason))
  }

  write_list(renamed.revised, out, inputs)
  io.print_error(report.name_change(list, renamed))
}

fn run(command: Command) {
  // Nothing is printed but by the two functions that protect the inputs.
  claim never uses Stdout except [print_report, write_list]

  // Only the command's inputs are read, and those are the files that are protected.
  claim before read_bytes(file) { command.inputs().has(file) }
  claim before print_report(_, protected) { protected == command.inputs() }
  claim before write_list(_, _, protected) { protected == command.inputs() }

  inputs = command.inputs()
  {
    match command {
      :check(list) => print_report(report.summary(read_list(list)), inputs)
      :locate(list, meters, options) => print_report(locate(list, options.from, meters), inputs)
      :search(list, readings) => print_report(find_faults(list, readings), inputs)
      :splice(list, repair, options) => apply_repair(list, repair, options.out?.path(), inputs)
      :rename(list, old_name, new_name, options) =>
        rename_position(list, old_name, new_name, options.out?.path(), inputs)
    }
  } catch io.Error(e) {
    // It came from the output, since `read_bytes` has dealt with those of the inputs.
    fail Failure.unwritten(e.unquoted())
  }
}

fn complain(message: Str) { Log.line("splicer: {system.unquoted_line(message)}") }

// Prints the failure on standard error, and returns the exit code.
fn explain(failure: Failure) -> u8 {
  match failure {
    :invalid(file, problems) => {
      for problem in problems {
        place = if problem.line is some(line) { "{file}:{line}" } else { file }
        complain("{place}: {problem.message}")
      }

      1
    }
    :refused(message) => {
      complain(message)
      1
    }
    :unwritten(message) => {
      complain(message)
      3
    }
    :unreadable(message) => {
      complain(message)
      2
    }
  }
}

fn main() -> u8 {
  // Once the command line is understood, nothing is printed or saved if standard error is an input.
  claim never uses Log except [cli.report, run, explain]
  claim never uses Stdout except [cli.read, cli.report, run]
  claim never uses files except [files.read, run]
  claim before explain(_) { run called }
  claim before run(given) {
    every input in given.inputs() { is_apart_from_stderr(input) }
  }

  command = cli.read<Command>("splicer") catch e { return cli.report(e) }
  if is_stderr_among(command.inputs()) { return 3 }
  run(command) catch failure { return explain(failure) }
  0
}
