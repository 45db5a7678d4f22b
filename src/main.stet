// index-to-front INPUT OUTPUT
//
// Connects the rearranging to files, and turns its failures into messages and exit codes.
import cli
import io
import sockets
import ./damage { Damage }
import ./rearrange { Report, rearrange }

// The only way that a file is changed is by a save, which replaces all of it or nothing.
claim never uses files except [files.read, io.save_or_print]

// Moves a recording's index to the front, and interleaves its tracks by time.
data Options {
  input: cli.File,         // the recording to read
  output: cli.FileOrDash,  // where to write it, which may be INPUT, or - for standard output
}

Options is cli.Cli { input as "INPUT", output as "OUTPUT" }

// A file is only replaced once all of the output is on disk, so the output may be the input.
fn rearrange_file(input: Path, output: Path?) -> Report {
  file = io.open(input)
  if file.stat().kind is not :file { fail file.error(:not_file) }

  var report: Report? = none
  io.save_or_print(output, write => {
    // This is inside the save, so that a recording that's still being written isn't saved.
    report = file.fail_if_changed(() => {
      rearrange(file.size(), (at, edit into) => read_exactly(file, at, edit into), write)
    })
  })

  report else panic("a save that succeeds has called its closure")
}

fn read_exactly(file: io.File, at: Size, edit into: [u8]) {
  if file.read_at(at, edit into) < into.size { fail file.error(:changed) }
}

fn run(options: Options) -> u8 {
  report = rearrange_file(options.input.path(), options.output.path()) catch failure {
    return match failure {
      Damage(damage) => io.report(1, "index-to-front: {options.input}: {damage.message}")
      io.Error(error) => io.report(2, "index-to-front: {error}")
    }
  }

  // Standard output may be carrying the recording.
  for line in report.lines() { io.print_error(line) }
  0
}

fn main() -> u8 {
  options = cli.read<Options>("index-to-front") catch e { return cli.report(e) }

  // A signal cancels the work, so that the save removes its temporary file, which may be huge.
  (exit_code, received) = sockets.until_signal([:int, :term, :hup], 5s, () => run(options))
  if received is some(signal) { Signals.exit_with_signal(signal) }
  exit_code
}
