// The file that a run reads. It connects a job to that file, and notices if the file changes.
import file_details
import io
import ./excerpt { Excerpt }
import ./rearrange { Job }
import ./version { Version }

pub type Input {
  file: io.File,
  pub readonly opened: Version,  // How it was when it was opened.
}

pub fn Input.open(path: Path) -> Input {
  file = io.open(path)
  metadata = file_details.metadata_of(file)
  if metadata.kind is :folder { fail file.error(:is_folder) }
  if metadata.kind is not :file { fail file.error(:not_file) }
  Input { file, opened: Version.of(metadata) }
}

pub fn Input.prepare(self, wanted: Excerpt?) -> Job {
  rearrange.prepare(@file.size(), (at, edit into) => @read(at, edit into), excerpt: wanted)
}

// Whether it already has the very bytes of the job's output.
pub fn Input.is_finished(self, job: Job) -> Bool {
  job.changes_nothing((at, edit into) => @read(at, edit into))
}

// This is called inside a save, so that a recording that's still being written isn't saved.
pub fn Input.copy_out(self, job: Job, write: fn([u8]) fails io.Error) {
  _ = job.write_output((at, edit into) => @read(at, edit into), write)
  @refuse_if_changed()
}

pub fn Input.refuse_if_changed(self) {
  now = Version.of(file_details.metadata_of(@file))
  if not now.has_bytes_of(@opened) { fail @file.error(:changed) }
}

fn Input.read(self, at: Size, edit into: [u8]) {
  if @file.read_at(at, edit into) < into.size { fail @file.error(:changed) }
}
