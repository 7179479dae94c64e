// program [FILE]
//
// For now, copies the named file, or standard input if there is none, to standard output.
import cli
import io
import system

// Reads a file, and writes the result.
data Options { file: cli.File? }

Options is cli.Cli { file as "FILE" }

// The ways that a run can fail. Each one holds the message for the user.
type Failure = read_failed(Text) | write_failed(Text)

// This keeps the whole input in memory. If it may be large, use the reader's `each_line` instead.
fn read_input(file: cli.File?) -> List<u8> {
  reader = if file is some(named) { io.reader(named.path()) } else { io.stdin() }
  reader.read_all()
}

// If you add commands that change saved data, have them all save through one function, and check
// your rules about that data there (`stet doc PROVE-MORE.change`).
fn run(options: Options) {
  input = read_input(options.file) catch e { fail Failure.read_failed("{e}") }

  io.with_stdout(printer => printer(input)) catch e {
    fail Failure.write_failed("the output is incomplete: {e.text()}")
  }
}

// Prints the message on standard error, with any control characters escaped, and returns the code.
fn report_error(exit_code: u8, message: Str) -> u8 {
  io.report(exit_code, "program: {system.unquoted_line(message)}")
}

fn main() -> u8 {
  options = cli.read<Options>("program") catch e { return cli.report(e) }
  run(options) catch failure {
    return match failure {
      :read_failed(message) => report_error(2, message)
      :write_failed(message) => report_error(3, message)
    }
  }

  0
}
