// index-to-front [--from TIME] [--to TIME] [--without KIND]... INPUT OUTPUT
//
// Connects the rearranging to files, and turns its failures into messages and exit codes.
import cli
import file_changes { Writer, save_by_writer }
import io
import sockets
import ./damage { Damage }
import ./excerpt { Excerpt, NothingToPlay, TooManyTicks }
import ./options { Options }
import ./plan { Plan }
import ./run_files { PrintsIntoInput, ReplacesInput, RunFiles }
import ./saving { OpenForWriting }

// The only way that a file is changed is by a save, which replaces all of it or nothing.
claim never uses files except [
  files.read,
  io.save_or_print,
  io.sync_parent,
  save_by_writer,
  Writer.add,
  Writer.sync,
]

// Decoding and planning may take long, and can't be canceled. So until they're done, a signal has
// to end the program at once, and there mustn't be a temporary file for it to leave behind.
claim before sockets.until_signal(_, _, _) { Plan.new returned _ }
claim before io.save_or_print(_, _) { Plan.new returned _ }
claim before save_by_writer(_, _, _) { Plan.new returned _ }

// An excerpt is only written once its output has been found not to be the input.
claim before save_by_writer(output, _, _) {
  Options.excerpt returned none
    or any io.open(input) returned _ { run_files.is_input(output, input) returned false }
}

claim before io.save_or_print(output, _) {
  Options.excerpt returned none
    or any io.open(input) returned _ { run_files.is_input(output, input) returned false }
}

fn rearrange_file(input: Path, output: Path?, wanted: Excerpt?) {
  run = RunFiles.open(input, output, wanted)
  job = run.input.prepare(wanted)
  report = job.report()
  has_report = not run.would_hold_report()

  // A signal cancels the save, so that it removes its temporary file, which may be huge.
  (_, received) = sockets.until_signal([:int, :term, :hup], 5s, () => run.write(job))
  if received is some(signal) { Signals.exit_with_signal(signal) }
  if has_report {
    for line in report.lines() { io.print_error(line) }
  }
}

fn report_failure(exit_code: u8, message: LogLine) -> u8 {
  io.report(exit_code, "index-to-front: {message}")
}

fn main() -> u8 {
  options = cli.read<Options>("index-to-front", reject_repeats: true) catch e {
    return cli.report(e)
  }

  rearrange_file(options.input.path(), options.output.path(), options.excerpt()) catch failure {
    (exit_code, reason): (u8, LogLine) = match failure {
      Damage(damage) => (1, damage.message)
      PrintsIntoInput(_) => (2, "it's also standard output")
      ReplacesInput(_) => (2, "an excerpt can't replace its input")
      OpenForWriting(_) => (2, "another program has it open for writing")
      NothingToPlay(_) => (2, "the excerpt has nothing to play")
      TooManyTicks(_) => (2, "the excerpt's times don't fit, so use a whole --from")
      io.Error(error) => return report_failure(2, "{error}")  // It names its own file.
    }

    return report_failure(exit_code, "{options.input}: {reason}")
  }

  0
}
