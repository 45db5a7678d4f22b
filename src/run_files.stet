// A run's input and output. This works out what kind of place the output is, and so how to write
// it.
import file_changes { save_by_writer }
import file_details
import io
import ./excerpt { Excerpt }
import ./input { Input }
import ./rearrange { Job }
import ./saving

pub type RunFiles {
  pub readonly input: Input,
  output: Path?,      // This is none for standard output.
  is_in_place: Bool,  // Whether the output is the input, under any name.
}

type Destination =
  | in_place(Path)
  | finished(Path)  // It's in place, and already has the very bytes of the output.
  | other_file(Path)
  | stream(Path?)

// Standard output was redirected to the input, which would be overwritten or added to as it's read.
pub data PrintsIntoInput {}

// The output is the input, so saving an excerpt would lose the rest of the recording.
pub data ReplacesInput {}

// Refuses a run in place that could lose something. That's before the recording is read, so that an
// unfinished upload isn't called damaged.
pub fn RunFiles.open(input_path: Path, output: Path?, wanted: Excerpt?) -> RunFiles {
  // This is asked twice, since a newer file can take the name between its looks at the two paths.
  was_in_place = is_input(output, input_path)
  input = Input.open(input_path)
  is_in_place = was_in_place or is_input(output, input_path)
  if is_in_place {
    if wanted is not none { fail ReplacesInput {} }
    saving.refuse_if_open_for_writing(output else fail PrintsIntoInput {})
  }

  RunFiles { input, output, is_in_place }
}

pub fn RunFiles.write(self, job: Job) {
  // A finished file isn't saved again.
  claim before save_by_writer(_, _, _) {
    not @is_in_place or Job.changes_nothing returned false or is_file_or_free returned false
  }

  match @destination(job) {
    :in_place(path) => saving.save_in_place(path, @input, job)
    :finished(path) => saving.leave_untouched(path, @input)
    :other_file(path) => saving.save_elsewhere(path, @input, job)
    :stream(path) => saving.write_stream(path, @input, job)
  }
}

// Whether the report would end up inside the output. A terminal only shows the two.
pub fn RunFiles.would_hold_report(self) -> Bool {
  saving.is_standard_error(@output else "/dev/stdout") and not Terminal.is_terminal(:error)
}

// This waits for the job, so that damage to the input is reported before a fault in OUTPUT's path.
fn RunFiles.destination(self, job: Job) -> Destination {
  path = @output else return :stream(none)
  match (@is_in_place, is_file_or_free(path)) {
    (true, true) if @input.is_finished(job) => :finished(path)
    // The input is never written as a stream. If it's named by a descriptor, the save refuses it.
    (true, _) => :in_place(path)
    (false, true) => :other_file(path)
    (false, false) => :stream(path)
  }
}

fn is_input(output: Path?, input: Path) -> Bool {
  io.is_same_file(input, output else "/dev/stdout")
}

// Whether a name leads to a regular file or to nothing, and not to a stream. A name for a
// descriptor, such as /dev/stdout, is a stream even if it leads to a file.
fn is_file_or_free(path: Path) -> Bool {
  // This is denied for a link that a save wouldn't follow, such as /dev/fd/3. So that can only be
  // written as a stream, and `io.save_or_print` refuses it if it isn't one.
  target = file_details.resolve_link(path) catch io.Error { reason: :denied, .. } { return false }
  found = io.stat_no_follow(target) else return true
  found.kind is :file
}
