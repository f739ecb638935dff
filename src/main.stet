// torque [FILE]
//
// Reads a description of bolted joints, and prints their entries for an assembly manual.
import cli
import io
import system
import ./input
import ./report { Item }

// Prints a tightening torque and order for each bolted joint in a JSON file.
//
// Exits with 0 if every joint has a torque, 1 if any is withheld, 2 if the file is refused, and 3
// if the output is incomplete.
data Options {
  file: cli.File?,  // the joints; standard input if it's left out
}

Options is cli.Cli { file as "FILE" }

fn read_source(file: cli.File?) -> List<u8> { io.reader_or_stdin(file?.path()).read_all() }

// Prints the message on standard error, with any control characters escaped, and returns the code.
fn stop(exit_code: u8, message: Str) -> u8 {
  io.report(exit_code, "torque: {system.unquoted_line(message)}")
}

fn main() -> u8 {
  options = cli.read<Options>("torque") catch e { return cli.report(e) }
  source = read_source(options.file) catch e { return stop(2, "{e}") }
  joints = input.read(source) catch e { return stop(2, e.message) }
  items = joints.map(joint => Item(joint))
  io.write_stdout(report.text(items)) catch e {
    return stop(3, "the output is incomplete: {e.text()}")
  }

  withheld = report.withheld_count(items)
  if withheld == 0 { return 0 }
  stop(1, "{withheld} of {items.size.with_noun("entry", "entries")} withheld")
}
