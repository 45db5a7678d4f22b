// index-to-front [--from TIME] [--to TIME] [--without KIND]... INPUT OUTPUT
//
// Connects the rearranging to files, and turns its failures into messages and exit codes.
import cli
import file_changes { Writer, save_by_writer }
import file_details
import io
import sockets
import ./damage { Damage }
import ./excerpt { Excerpt, NothingToPlay, TooManyTicks }
import ./input { Input }
import ./options { Options }
import ./plan { Plan }
import ./rearrange { Job }
import ./version { Version }

// The only way that a file is changed is by a save, which replaces all of it or nothing.
claim never uses files except [
  files.read,
  io.save_or_print,
  io.sync_parent,
  save_by_writer,
  Writer.add,
  Writer.sync,
]

// Decoding and planning may take long, and can't be canceled. So until they're done, a signal has
// to end the program at once, and there mustn't be a temporary file for it to leave behind.
claim before sockets.until_signal(_, _, _) { Plan.new returned _ }
claim before io.save_or_print(_, _) { Plan.new returned _ }
claim before save_by_writer(_, _, _) { Plan.new returned _ }

// An excerpt is only written once its output has been found not to be the input.
claim before save_by_writer(output, _, _) {
  Options.excerpt returned none
    or any io.open(input) returned _ { is_input(output, input) returned false }
}

claim before io.save_or_print(output, _) {
  Options.excerpt returned none
    or any io.open(input) returned _ { is_input(output, input) returned false }
}

// Standard output was redirected to the input, which would be overwritten or added to as it's read.
data PrintsIntoInput {}

// The output is the input, so saving an excerpt would lose the rest of the recording.
data ReplacesInput {}

// Whatever that program wrote next would go to the file that had been replaced.
data OpenForWriting {}

// Another file has taken the name that was being saved, or the one that had it is gone.
data NameTaken {}

// A file is only replaced once all of the output is on disk, so the output may be the input.
fn rearrange_file(input: Path, output: Path?, wanted: Excerpt?) {
  // This is asked twice, since a newer file can take the name between its looks at the two paths.
  was_in_place = is_input(output, input)
  source = Input.open(input)
  is_in_place = was_in_place or is_input(output, input)
  if is_in_place and wanted is not none { fail ReplacesInput {} }
  if is_in_place {
    refuse_if_open_for_writing(output else fail PrintsIntoInput {})
  }

  job = source.prepare(wanted)
  report = job.report()
  has_report = not would_hold_report(output)

  // A signal cancels the save, so that it removes its temporary file, which may be huge.
  (_, received) = sockets.until_signal([:int, :term, :hup], 5s, () => {
    if is_in_place and output is some(path) {
      save_in_place(path, source, job)
    } else if output is some(path) and is_file_or_free(path) {
      save_elsewhere(path, source, job)
    } else {
      io.save_or_print(output, write => source.copy_out(job, write))
    }
  })

  if received is some(signal) { Signals.exit_with_signal(signal) }
  if has_report {
    for line in report.lines() { io.print_error(line) }
  }
}

// Whether the report would end up inside the output. A terminal only shows the two.
fn would_hold_report(output: Path?) -> Bool {
  is_standard_error(output else "/dev/stdout") and not Terminal.is_terminal(:error)
}

fn is_input(output: Path?, input: Path) -> Bool {
  io.is_same_file(input, output else "/dev/stdout")
}

// The run goes ahead where the system can't tell. It can't if our own standard error has the file
// open, and then the refusal would be printed into the recording.
fn refuse_if_open_for_writing(path: Path) {
  claim if succeeds {
    (last io.is_open_for_writing(_) returned is_open and is_open != true)
      or is_standard_error(path) returned true
  }

  // The system only answers for the file itself, and not for a link to it.
  is_open = io.is_open_for_writing(file_details.resolve_link(path))
  if is_open == true and not is_standard_error(path) { fail OpenForWriting {} }
}

fn is_standard_error(path: Path) -> Bool { io.is_same_file(path, "/dev/stderr") }

// Whether a name leads to a regular file or to nothing, and not to a stream. A name for a
// descriptor, such as /dev/stdout, is a stream even if it leads to a file.
fn is_file_or_free(path: Path) -> Bool {
  target = file_details.resolve_link(path) catch io.Error { reason: :denied, .. } { return false }
  found = io.stat_no_follow(target) else return true
  found.kind is :file
}

fn save_in_place(path: Path, input: Input, job: Job) {
  claim before save_by_writer(_, _, _) {
    Job.changes_nothing returned false or is_file_or_free returned false
  }

  if is_file_or_free(path) and input.is_finished(job) {
    // The run that saved it may have been killed before its rename was on disk.
    io.sync_parent(file_details.resolve_link(path))
    if version_at(path) != input.opened { fail io.error(path, :changed) }
    return
  }

  replace_if_unchanged(path, input.opened, input, job, is_in_place: true) catch NameTaken(_) {
    fail io.error(path, :changed)
  }
}

// Of two runs that save one output, the last to finish wins. A save keeps the permissions of the
// file that was there when it began, so it has to begin again if that's been replaced.
fn save_elsewhere(path: Path, input: Input, job: Job) {
  loop {
    replace_if_unchanged(
      path,
      version_at(path),
      input,
      job,
      is_in_place: false,
    ) catch NameTaken(_) {
      continue
    }

    return
  }
}

// Saves the output, unless the input has changed, or what's at `path` is no longer as it was
// `seen`.
fn replace_if_unchanged(path: Path, seen: Version?, input: Input, job: Job, is_in_place: Bool) {
  claim if succeeds { last version_at(path) returned now and now == seen }

  // Flushing a large file takes seconds, so the looks come after that, just before the rename. The
  // one at `path` is last, to catch a program that writes and closes the file between two of them.
  claim before refuse_if_open_for_writing(_) { Writer.sync returned _ }
  claim before version_at(_) {
    Writer.sync returned _ and (not is_in_place or refuse_if_open_for_writing(path) returned _)
  }

  save_by_writer(path, (edit writer) => {
    input.copy_out(job, bytes => writer.add(bytes))
    writer.sync()
    if is_in_place { refuse_if_open_for_writing(path) }
    input.refuse_if_changed()

    now = version_at(path)
    if now == seen { return }
    if now is some(new) and seen is some(earlier) and new.is_still(earlier) {
      fail io.error(path, :changed)
    }

    fail NameTaken {}
  })
}

fn version_at(path: Path) -> Version? { Version.of(try file_details.metadata(path, follow: true)) }

fn report_failure(exit_code: u8, message: LogLine) -> u8 {
  io.report(exit_code, "index-to-front: {message}")
}

fn main() -> u8 {
  options = cli.read<Options>("index-to-front", reject_repeats: true) catch e {
    return cli.report(e)
  }

  rearrange_file(options.input.path(), options.output.path(), options.excerpt()) catch failure {
    (exit_code, reason): (u8, LogLine) = match failure {
      Damage(damage) => (1, damage.message)
      PrintsIntoInput(_) => (2, "it's also standard output")
      ReplacesInput(_) => (2, "an excerpt can't replace its input")
      OpenForWriting(_) => (2, "another program has it open for writing")
      NothingToPlay(_) => (2, "the excerpt has nothing to play")
      TooManyTicks(_) => (2, "the excerpt's times don't fit, so use a whole --from")
      io.Error(error) => return report_failure(2, "{error}")  // It names its own file.
    }

    return report_failure(exit_code, "{options.input}: {reason}")
  }

  0
}
