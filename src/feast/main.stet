// feast [FILE]
//
// Reads an event as JSON, and prints its catering quote.
import catering { Event }
import cli
import io
import catering/report

// Prints a catering quote for the event in FILE, or on standard input. Exits with 1 if the menu
// leaves a guest without a main course.
data Options { file: cli.FileOrDash? }

Options is cli.Cli { file as "FILE" }

const someone_is_unfed: u8 = 1
const bad_input: u8 = 2
const output_lost: u8 = 3

fn main() -> u8 {
  // Once there's a quote, it's printed whole and the exit code says whether anyone is unfed, or
  // else the exit code says that it was lost.
  claim every catering.quote(_) returned quote {
    if io.with_stdout failed _ {
      result == 3
    } else {
      io.printed() == report.render(quote).bytes
        and result == if quote.is_anyone_unfed() { 1 } else { 0 }
    }
  }

  // The event that was read is always given to `quote`, and a refusal has its own exit code.
  claim after Event.from_json(_) returned event { catering.quote(event) called }
  claim if Event.from_json failed _ or catering.quote failed _ { result == 2 }

  options = cli.read<Options>("feast") catch e { return cli.report(e) }
  source = io.reader_or_stdin(options.file?.path()).read_all() catch e {
    return io.report(bad_input, "feast: {e}")
  }

  event = Event.from_json(source) catch e { return io.report(bad_input, "feast: {e}") }
  quote = catering.quote(event) catch e { return io.report(bad_input, "feast: {e}") }
  io.with_stdout(print => print(report.render(quote))) catch e {
    return io.report(output_lost, "feast: the quote is incomplete: {e}")
  }

  if quote.is_anyone_unfed() {
    return io.report(someone_is_unfed, "feast: some guests have no main course")
  }

  0
}
