// feast [FILE]
//
// Reads an event as JSON, and prints its catering quote.
import cli
import io
import ./catering { Event }
import ./report

// Prints a catering quote for the event in FILE, or on standard input. Exits with 1 if the menu
// leaves a guest without a main course.
data Options { file: cli.FileOrDash? }

Options is cli.Cli { file as "FILE" }

const someone_is_unfed: u8 = 1
const bad_input: u8 = 2
const output_lost: u8 = 3

fn main() -> u8 {
  options = cli.read<Options>("feast") catch e { return cli.report(e) }
  source = io.reader_or_stdin(options.file?.path()).read_all() catch e {
    return io.report(bad_input, "feast: {e}")
  }

  event = Event.from_json(source) catch e { return io.report(bad_input, "feast: {e}") }
  quote = catering.quote(event) catch e { return io.report(bad_input, "feast: {e}") }
  io.with_stdout(print => print(report.render(event, quote))) catch e {
    return io.report(output_lost, "feast: the quote is incomplete: {e}")
  }

  if quote.is_anyone_unfed() {
    return io.report(someone_is_unfed, "feast: some guests have no main course")
  }

  0
}
