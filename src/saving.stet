// Each way of writing the output. This is the only module that changes files, and it only replaces
// one once all of the new one is on disk.
import file_changes { Writer, save_by_writer }
import file_details
import io
import ./input { Input }
import ./rearrange { Job }
import ./version { Version }

// Whatever that program wrote next would go to the file that had been replaced.
pub data OpenForWriting {}

// Replaces the input, unless it has changed or another program has it open for writing.
pub fn save_in_place(path: Path, input: Input, job: Job) {
  claim if succeeds { last version_at(path) returned now and now == input.opened }

  // Flushing a large file takes seconds, so the looks come after that, just before the rename. The
  // one at `path` is last, to catch a program that writes and closes the file between two of them.
  claim before refuse_if_open_for_writing(_) { Writer.sync returned _ }
  claim before version_at(_) {
    Writer.sync returned _ and refuse_if_open_for_writing(path) returned _
  }

  save_by_writer(path, (edit writer) => {
    write_and_flush(edit writer, input, job)
    refuse_if_open_for_writing(path)
    input.refuse_if_changed()
    refuse_unless_as_opened(path, input)
  })
}

// Ends a run in place that has no byte to change.
pub fn leave_untouched(path: Path, input: Input) {
  claim save_by_writer never called

  // The run that saved it may have been killed before its rename was on disk.
  io.sync_parent(file_details.resolve_link(path))
  refuse_unless_as_opened(path, input)
}

// Another file has taken the name that was being saved, or the one that had it is gone.
data NameTaken {}

// Of two runs that save one output, the last to finish wins. A save keeps the permissions of the
// file that was there when it began, so it has to begin again if that's been replaced.
pub fn save_elsewhere(path: Path, input: Input, job: Job) {
  loop {
    replace_if_unchanged(path, version_at(path), input, job) catch NameTaken(_) { continue }
    return
  }
}

// Saves the output, unless the input has changed, or what's at `path` is no longer as it was
// `seen`. As in place, the looks come after the flush.
fn replace_if_unchanged(path: Path, seen: Version?, input: Input, job: Job) {
  claim if succeeds { last version_at(path) returned now and now == seen }
  claim before version_at(_) { Writer.sync returned _ }

  save_by_writer(path, (edit writer) => {
    write_and_flush(edit writer, input, job)
    input.refuse_if_changed()

    now = version_at(path)
    if now == seen { return }
    if now is some(new) and seen is some(earlier) and new.is_still(earlier) {
      fail io.error(path, :changed)
    }

    fail NameTaken {}
  })
}

// Without a path, the stream is standard output.
pub fn write_stream(path: Path?, input: Input, job: Job) {
  io.save_or_print(path, write => input.copy_out(job, write))
}

// The run goes ahead where the system can't tell. It can't if our own standard error has the file
// open, and then the refusal would be printed into the recording.
pub fn refuse_if_open_for_writing(path: Path) {
  claim if succeeds {
    (last io.is_open_for_writing(_) returned is_open and is_open != true)
      or is_standard_error(path) returned true
  }

  // The system only answers for the file itself, and not for a link to it.
  is_open = io.is_open_for_writing(file_details.resolve_link(path))
  if is_open == true and not is_standard_error(path) { fail OpenForWriting {} }
}

pub fn is_standard_error(path: Path) -> Bool { io.is_same_file(path, "/dev/stderr") }

fn write_and_flush(edit writer: Writer, input: Input, job: Job) {
  input.copy_out(job, bytes => writer.add(bytes))
  writer.sync()
}

fn refuse_unless_as_opened(path: Path, input: Input) {
  if version_at(path) != input.opened { fail io.error(path, :changed) }
}

fn version_at(path: Path) -> Version? { Version.of(try file_details.metadata(path, follow: true)) }
