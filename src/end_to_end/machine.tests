// Runs the real main on a simulated machine, for the tests here and in main.tests.
import file_details
import io
import tasks
import unix
import server/scenarios {
  CommandResult, main_host, read_file_bytes, run_command, start_command, write_file,
}
import ../main
import ../plain { Chunk, Track, box, file_of, index_box, track_of_words }

pub const episode: [u8] = embed "../../examples/episode.reel"

pub fn tracks() -> List<Track> {
  [
    track_of_words("s0 s1 s2 s3"),
    Track { ..track_of_words("PIC0 PIC2", duration: 2), kind: :picture },
  ]
}

// One track after the other, and the index at the end.
pub fn upload() -> List<u8> {
  chunks: List<List<Chunk>> = [
    [Chunk { sample_count: 4, offset: 20 }],
    [Chunk { sample_count: 2, offset: 28 }],
  ]

  file_of([box("data", "s0s1s2s3PIC0PIC2"), index_box(tracks(), chunks)])
}

pub fn with_tool(scene: fn()) {
  scenarios.run(main.main, autostart: false, files: [("in", upload()), ("old", "old")], scene)
}

pub fn failure(exit_code: Int, message: Str) -> CommandResult {
  CommandResult { exit_code, stderr: "index-to-front: {message}\n" }
}

// Expects exactly this output, whether it's printed or saved, and that a second run keeps it. The
// report has these numbers of bytes needed, and of samples kept if it's an excerpt. Without
// `before`, all of the input is needed.
pub fn expect_output(
  options: Str,
  input: [u8],
  output: [u8],
  before: Int? = none,
  after: Int,
  kept: Str? = none,
) {
  var report: List<Text> = [
    "before: playback starts after {before else input.size} of {input.size} bytes",
    "after:  playback starts after {after} of {output.size} bytes",
  ]

  if kept is some(counts) { report.push("excerpt: kept {counts} samples") }
  with_tool(() => {
    write_file("upload.reel", input)
    process = start_command("{options} upload.reel -")
    expect process.wait_for_exit(1m) == 0 and process.stdout_bytes() == output
    expect run_command("{options} upload.reel out").stderr == report.join("\n") + "\n"
    expect read_file_bytes("out") == output and read_file_bytes("upload.reel") == input
    expect run_command("out out").exit_code == 0 and read_file_bytes("out") == output
  })
}

// So that a change to a file gets a later time than the last one did.
pub fn let_time_pass() { _ = tasks.sleep(1s) }

pub fn metadata(path: Path) -> unix.Metadata? {
  main_host().run_function(() => file_details.metadata(path, follow: true))
}

// Opens a file as another program would, which has it open for writing until the result is dropped.
pub fn open_to_write(path: Path) -> io.File {
  main_host().run_function(() => io.open_to_write(path, create: false))
}
