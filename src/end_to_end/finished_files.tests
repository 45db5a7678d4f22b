// A run in place leaves a file untouched if it already has the bytes of the output.
import file_details
import io
import unix
import server/scenarios { main_host, read_file_bytes, run_command, start_command, write_file }
import ../generated
import ../plain
import ./by_hand { Layout, padding, recording, timed }
import ./machine { failure, let_time_pass, metadata, open_to_write, with_tool }

// Two seconds of sound and picture, with the index first and a chunk at each of these offsets.
fn two_seconds(data: Str, sound: [Int], picture: [Int]) -> List<u8> {
  used = [timed(:sound, 1, 0, "s1 s2", [1, 1]), timed(:picture, 1, 0, "p1 p2", [1, 1])]
    + padding(5, :sound, 8000)
  chunks: List<List<(Int, Int)>> = [
    sound.map(offset => (1, offset)),
    picture.map(offset => (1, offset)),
  ]
  recording(used, Layout { data, chunks })
}

fn in_order() -> List<u8> { two_seconds("s1p1s2p2", [300, 304], [302, 306]) }

// Runs a command, and returns its report and whether it left the file named in untouched.
fn run_and_watch(arguments: Str) -> (Text, Bool) {
  before = metadata("in") else panic("there's no input")
  let_time_pass()
  result = run_command(arguments)
  expect result.exit_code == 0 and result.stdout == ""
  after = metadata("in") else panic("the input is gone")
  (result.stderr, unix.Metadata { ..after, accessed: before.accessed } == before)
}

test "a second run in place leaves the file untouched" with scenarios {
  ready = "playback starts after 304 of 308 bytes\n"
  with_tool(() => {
    write_file("in", two_seconds("s1s2p2p1", [300, 302], [306, 304]))
    expect run_and_watch("in in")
      == ("before: playback starts after 308 of 308 bytes\nafter:  {ready}", false)
    expect run_and_watch("in in") == ("before: {ready}after:  {ready}", true)
    expect read_file_bytes("in") == in_order()
    expect run_command("--from 0 in in") == failure(2, "in: an excerpt can't replace its input")
  })
}

test "a finished file may be read-only, but not open for writing" with scenarios {
  with_tool(() => {
    write_file("in", in_order())
    main_host().run_function(() => file_details.chmod("in", 0o444))
    expect run_and_watch("in in").1

    main_host().run_function(() => file_details.chmod("in", 0o644))
    _uploader = open_to_write("in")
    expect run_command("in in") == failure(2, "in: another program has it open for writing")
  })
}

test "a run in place touches a file just when its bytes would change" (seed: u32) with scenarios {
  made = generated.from_seed(seed)
  expected = plain.rearranged(made.tracks)
  (arguments, output): (Text, Path) =
    each(("in in", "in"), ("in link", "in"), ("link hard", "hard"))
  with_tool(() => {
    main_host().run_function(() => file_details.make_symlink("in", "link"))
    for file in [made.file, expected] {
      write_file("in", file)
      main_host().run_function(() => {
        io.remove("hard")
        file_details.make_hard_link("in", "hard")
      })

      report = run_command("in out").stderr
      expect run_and_watch(arguments) == (report, file == expected)
      expect main_host().run_function(() => io.read(output)) == expected
    }
  })
}

test "a file that only has unused bytes at its end is rewritten, and still copied" with scenarios {
  with_tool(() => {
    write_file("in", two_seconds("s1p1s2p2xyz", [300, 304], [302, 306]))
    expect run_command("in in").stderr.ends_with("unused bytes left out: 3\n")
    expect run_command("in out").stderr.starts_with("before: playback starts after 304 of 308 ")
    expect read_file_bytes("in") == in_order() and read_file_bytes("out") == in_order()
    process = start_command("out -")
    expect process.wait_for_exit(1m) == 0 and process.stdout_bytes() == in_order()
  })
}
