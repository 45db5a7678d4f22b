// These tests run the real main on a simulated machine.
import file_details
import sim
import tasks
import unix
import server/scenarios {
  CommandResult, check_all_or_nothing, check_concurrent, main_host, read_file_bytes, remove_file,
  run_command, set_disk_fault, start_command, write_file,
}
import ./by_hand { Layout, padding, recording, timed }
import ./generated
import ./plain { Chunk, Track, box, file_of, index_box, track_of_words }

const episode: [u8] = embed "../examples/episode.reel"

fn tracks() -> List<Track> {
  [
    track_of_words("s0 s1 s2 s3"),
    Track { ..track_of_words("PIC0 PIC2", duration: 2), kind: :picture },
  ]
}

// One track after the other, and the index at the end.
fn upload() -> List<u8> {
  chunks: List<List<Chunk>> = [
    [Chunk { sample_count: 4, offset: 20 }],
    [Chunk { sample_count: 2, offset: 28 }],
  ]

  file_of([box("data", "s0s1s2s3PIC0PIC2"), index_box(tracks(), chunks)])
}

fn with_tool(scene: fn()) {
  scenarios.run(main, autostart: false, files: [("in", upload()), ("old", "old")], scene)
}

fn failure(exit_code: Int, message: Str) -> CommandResult {
  CommandResult { exit_code, stderr: "index-to-front: {message}\n" }
}

test "a recording is rearranged into another file, in place, or to standard output" with scenarios {
  expected = plain.rearranged(tracks())
  expect expected.ends_with("s0PIC0s1s2PIC2s3")
  with_tool(() => {
    expect run_command("in out").exit_code == 0
    expect read_file_bytes("out") == expected and read_file_bytes("in") == upload()

    process = start_command("in -")
    expect process.wait_for_exit(1m) == 0 and process.stdout_bytes() == expected

    expect run_command("in in").exit_code == 0
    expect read_file_bytes("in") == expected
  })
}

test "the report says how many bytes a player needs" with scenarios {
  before = "before: playback starts after 163 of 163 bytes\n"
  after = "playback starts after 181 of 191 bytes\n"
  with_tool(() => {
    expect run_command("in in") == CommandResult { stderr: "{before}after:  {after}" }
    expect run_command("in in") == CommandResult { stderr: "before: {after}after:  {after}" }

    write_file("gaps", file_of([box("indx", [0]), box("data", "gap")]))
    expect run_command("gaps out").stderr.ends_with("\nunused bytes left out: 3\n")
  })
}

test "the README's example" with scenarios {
  with_tool(() => {
    write_file("episode.reel", episode)
    expect run_command("episode.reel ready.reel").stderr.lines() == [
      "before: playback starts after 5925 of 5925 bytes",
      "after:  playback starts after 1091 of 6021 bytes",
    ]

    expect run_command("--from 3 --to 0:07 episode.reel trailer.reel").stderr.lines() == [
      "before: playback starts after 5925 of 5925 bytes",
      "after:  playback starts after 866 of 2596 bytes",
      "excerpt: kept 22 of 52 samples",
    ]

    expect run_command("--from 3.2 --to 0:04.85 episode.reel teaser.reel").stderr.lines() == [
      "before: playback starts after 5925 of 5925 bytes",
      "after:  playback starts after 749 of 1359 bytes",
      "excerpt: kept 10 of 52 samples",
    ]
  })
}

test "a damaged recording is refused, and nothing is written" with scenarios {
  with_tool(() => {
    write_file("cut", upload()[..50])
    refusal = failure(1, "cut: the file ends in the middle of a box")
    expect run_command("cut old") == refusal and read_file_bytes("old") == "old".bytes
    expect run_command("cut new") == refusal and read_file_bytes("new") is none
    expect run_command("cut -") == refusal
  })
}

test "a file that can't be read or written is named" with scenarios {
  with_tool(() => {
    expect run_command("x out") == failure(2, `"x": no such file or folder`)
    expect run_command("in x/out") == failure(2, `"x/out": no such file or folder`)
    set_disk_fault(:full)
    expect run_command("in in") == failure(2, `"in": the disk is full`)
    expect read_file_bytes("in") == upload()
  })
}

test "a folder is called a folder" with scenarios {
  arguments = each("uploads -", "uploads uploads", "--from 1 uploads out", "in uploads")
  with_tool(() => {
    write_file("uploads/a.reel", upload())
    expect run_command(arguments) == failure(2, `"uploads": it's a folder`)
  })
}

test "the command line is checked" with scenarios {
  with_tool(() => {
    expect run_command("in").exit_code == 2
    expect run_command("--help").stdout.contains("INPUT OUTPUT")
  })
}

table Command | arguments: Str {
  in_place    | "in in"
  to_new_file | "in out"
  over_a_file | "in old"
  excerpt     | "--from 1 --to 3 in old"
}

test "whatever fails, the output is the old file or the new one" with scenarios {
  command = each(Command.all)
  with_tool(() => check_all_or_nothing(command.arguments))
}

test "two commands at once act as if one ran after the other" (first: Command, second: Command)
    with scenarios {
  // Of two runs in place, the one that finishes later finds that its input was replaced.
  busy: List<Text> = if first == :in_place and second == :in_place { ["has changed"] } else { [] }
  with_tool(() => check_concurrent(first.arguments, second.arguments, busy: busy))
}

// Returns what a save has written so far, if one is going on.
fn temporary_file() -> List<u8>? {
  main_host().edit_disk(disk => {
    name = disk.files.keys().first_where(path => path.starts_with(".")) else return none
    copy disk.files[name]
  })
}

test "an upload that arrives during a run in place isn't lost" with scenarios {
  with_tool(() => {
    process = start_saving("in in")
    remove_file("in")
    write_file("in", episode)
    expect process.wait_for_exit(1m) == 2
    expect read_file_bytes("in") == episode
  })
}

// Starts a run, and returns while its save is waiting for a slow disk.
fn start_saving(arguments: Str) -> scenarios.HostProcess {
  set_disk_fault(:slow(1s))
  process = start_command(arguments)
  while temporary_file() is none {
    expect process.exit_code() is none
    _ = tasks.sleep(100ms)
  }

  set_disk_fault(:ok)  // So that what the test does next is over before the run goes on.
  process
}

fn metadata(path: Path) -> unix.Metadata? {
  main_host().run_function(() => file_details.metadata(path, follow: true))
}

fn make_private(path: Path) {
  main_host().run_function(() => file_details.chmod(path, 0o600))
}

// Edits three bytes of a file, and puts its date back.
fn edit_keeping_date(path: Path, at: Size) {
  before = metadata(path) else panic("there's no file to edit")
  main_host().run_function(() => {
    file = io.open_to_write(path)
    file.write_at(at, "NEW")
    file.close()
    file_details.set_times(path, before.modified, before.accessed)
  })
}

test "an edit that keeps the input's date fails the run, and nothing is saved" with scenarios {
  output = each("in", "old", "out")
  with_tool(() => {
    process = start_saving("in {output}")
    edit_keeping_date("in", 20)
    expect process.wait_for_exit(1m) == 2 and process.stderr().contains("has changed")
    expect read_file_bytes("in") == upload().replace("s0s", "NEW")
    expect read_file_bytes("old") == "old".bytes and read_file_bytes("out") is none
  })
}

test "a file that's made private during a run stays private" with scenarios {
  output: Path = each("in", "old")
  with_tool(() => {
    process = start_saving("in {output}")
    make_private(output)
    expect process.wait_for_exit(1m) is not none and metadata(output)?.mode == 0o600
  })
}

test "an edit to an old output fails the run, and is kept" with scenarios {
  with_tool(() => {
    process = start_saving("in old")
    edit_keeping_date("old", 0)
    expect process.wait_for_exit(1m) == 2 and read_file_bytes("old") == "NEW".bytes
  })
}

test "a run to another output finishes if its input is removed" with scenarios {
  with_tool(() => {
    process = start_saving("in out")
    main_host().run_function(() => io.remove("in"))
    expect process.wait_for_exit(1m) == 0 and read_file_bytes("out") == plain.rearranged(tracks())
  })
}

test "an edit isn't hidden by giving the input another name" with scenarios {
  is_moved = each(true, false)
  with_tool(() => {
    process = start_saving("in out")
    edit_keeping_date("in", 20)
    main_host().run_function(() => {
      if is_moved { io.rename("in", "other") } else { file_details.make_hard_link("in", "other") }
    })

    expect process.wait_for_exit(1m) == 2 and read_file_bytes("out") is none
  })
}

// The most file operations that a run makes.
const max_operations = 60

// Whether a save has flushed all of its output, or has already renamed it.
fn is_about_to_rename(output: Str) -> Bool {
  plain.rearranged(tracks()) == (temporary_file() else read_file_bytes(output))
}

// Calls `disturb` just before one of a run's file operations, and has the test try each of those.
// Returns both results, or none if the run succeeded because that came too late. No system call
// replaces a file only if it's unchanged, so a change just before the rename has to be let off.
fn run_disturbed<T>(
  arguments: Str,
  output: Str,
  disturb: concurrent fn() -> T,
) -> (CommandResult, T)? {
  operation = each(1..=max_operations)
  (result, paused) = sim.pause_at_file_operation(
    operation,
    1m,
    () => run_command(arguments),
    _ => (is_about_to_rename(output), disturb()),
  )

  (is_late, outcome) = try take paused
  expect operation < max_operations and temporary_file() is none
  if is_late and result.exit_code == 0 { none } else { (result, outcome) }
}

// So that a change to a file gets a later time than the last one did.
fn let_time_pass() { _ = tasks.sleep(1s) }

fn succeeds_or_sees_change(result: CommandResult) -> Bool {
  result.exit_code == 0 or (result.exit_code == 2 and result.stderr.contains("has changed"))
}

type Meddling = replace | rewrite | append | remove

// Changes the file named in, as another program might, and returns what's there now.
fn meddle(how: Meddling) -> List<u8>? {
  let_time_pass()
  match how {
    :replace => {
      remove_file("in")
      write_file("in", episode)
    }
    :rewrite => write_file("in", upload().replace("PIC", "pic"))
    :append => write_file("in", upload() + "more".bytes)
    :remove => remove_file("in")
  }

  read_file_bytes("in")
}

test "a run in place doesn't undo what another program does meanwhile" with scenarios {
  arguments = each("in in", "in link", "link ./in")
  how = each(Meddling.all)
  with_tool(() => {
    main_host().run_function(() => file_details.make_symlink("in", "link"))
    (result, theirs) = run_disturbed(arguments, "in", () => meddle(how)) else return
    if result.exit_code != 0 {
      expect read_file_bytes("in") == theirs
    } else {
      // The change came before the run had looked, so it's their recording that was rearranged.
      expect theirs is some(file)
        and plain.parse(file) is some(parsed)
        and read_file_bytes("in") == plain.rearranged(parsed.tracks)
    }
  })
}

test "an edit that keeps the date is in the output, or nothing is saved" with scenarios {
  output = each("in", "old", "out")
  edited = upload().replace("s0s", "NEW")
  with_tool(() => {
    (result, _) = run_disturbed("in {output}", output, () => {
      let_time_pass()
      edit_keeping_date("in", 20)
    }) else return

    expect succeeds_or_sees_change(result)
    if result.exit_code == 0 {
      expect plain.parse(edited) is some(parsed)
        and read_file_bytes(output) == plain.rearranged(parsed.tracks)
    } else {
      expect read_file_bytes("in") == edited
      expect read_file_bytes("old") == "old".bytes and read_file_bytes("out") is none
    }
  })
}

// A way to change who may use a file, and the permissions that it then has.
table Restriction | mode: Int | user: Int | group: Int {
  new_mode        | 0o600     | 0         | 0
  new_owner       | 0o644     | 7         | 0
  new_group       | 0o644     | 0         | 7
  private_file    | 0o600     | 0         | 0
}

fn restrict(path: Path, how: Restriction) {
  let_time_pass()
  main_host().run_function(() => match how {
    :new_mode => file_details.chmod(path, how.mode)
    :new_owner | :new_group => file_details.chown(path, how.user, how.group)
    :private_file => {
      io.remove(path)
      io.save_private(path, upload())
    }
  })
}

test "a run doesn't undo a change to its output's permissions" with scenarios {
  output: Path = each("in", "old", "link", "out")
  how = if "{output}" == "out" { Restriction.private_file } else { each(Restriction.all) }
  with_tool(() => {
    main_host().run_function(() => file_details.make_symlink("old", "link"))
    file: Path = if "{output}" == "link" { "old" } else { output }
    (result, _) = run_disturbed("in {output}", "{output}", () => restrict(file, how)) else return
    expect succeeds_or_sees_change(result)
    expect metadata(file) is some(now)
      and (now.mode, now.user, now.group) == (how.mode, how.user, how.group)
  })
}

test "reading the files doesn't fail a run" with scenarios {
  output = each("in", "old")
  with_tool(() => {
    disturbed = run_disturbed("in {output}", output, () => {
      let_time_pass()
      main_host().run_function(() => {
        expect not io.read("in").is_empty() and not io.read("old").is_empty()
      })
    })

    if disturbed is some((result, _)) { expect result.exit_code == 0 }
    expect read_file_bytes(output) == plain.rearranged(tracks())
  })
}

// Opens a file as another program would, which has it open for writing until the result is dropped.
fn open_to_write(path: Path) -> io.File {
  main_host().run_function(() => io.open_to_write(path, create: false))
}

test "a paused upload is left alone by a run in place, and copied by another" with scenarios {
  whole = plain.rearranged(tracks(), reach: 0)
  sent = whole.size - 8
  with_tool(() => {
    write_file("in", whole[..sent] + List.filled(8, u8(0)))
    uploader = open_to_write("in")
    expect run_command("in in") == failure(2, "in: another program has it open for writing")
    expect run_command("in out").exit_code == 0 and run_command("in old").exit_code == 0

    main_host().run_function(() => uploader.write_at(sent, whole[sent..]))
    expect read_file_bytes("in") == whole
  })
}

test "a run in place goes ahead where the system can't tell who is writing" with scenarios {
  nfs = 0x6969
  with_tool(() => {
    main_host().edit_disk(disk => { disk.file_system = nfs })
    _uploader = open_to_write("in")
    expect run_command("in in").exit_code == 0
    expect read_file_bytes("in") == plain.rearranged(tracks())
  })
}

test "what's written through an open file is kept, whenever it was opened" with scenarios {
  (input, output): (Text, Text) =
    each(("in", "in"), ("in", "link"), ("link", "./in"), ("in", "far"), ("in", "hard"))
  with_tool(() => {
    main_host().run_function(() => {
      file_details.make_symlink("in", "link")
      file_details.make_symlink("link", "far")
      file_details.make_hard_link("in", "hard")
    })

    name: Path = if output == "hard" { "hard" } else { "in" }
    (result, uploader) =
      run_disturbed("{input} {output}", "{name}", () => open_to_write(name)) else return
    expect result == failure(2, "{input}: another program has it open for writing")
    main_host().run_function(() => {
      uploader.write_at(20, "NEW")
      expect io.read(name) == upload().replace("s0s", "NEW")
    })
  })
}

test "an upload that takes the file's name and stays open is never replaced" with scenarios {
  arguments = each("in in", "--from 1 in in")
  with_tool(() => {
    (result, _) = run_disturbed(arguments, "in", () => {
      write_file("new", episode)
      main_host().run_function(() => io.rename("new", "in"))
      open_to_write("in")
    }) else return

    expect result.exit_code == 2 and read_file_bytes("in") == episode
  })
}

// Expects exactly this output, whether it's printed or saved, and that a second run keeps it. The
// report has these numbers of bytes needed, and of samples kept if it's an excerpt. Without
// `before`, all of the input is needed.
fn expect_output(
  options: Str,
  input: [u8],
  output: [u8],
  before: Int? = none,
  after: Int,
  kept: Str? = none,
) {
  var report: List<Text> = [
    "before: playback starts after {before else input.size} of {input.size} bytes",
    "after:  playback starts after {after} of {output.size} bytes",
  ]

  if kept is some(counts) { report.push("excerpt: kept {counts} samples") }
  with_tool(() => {
    write_file("upload.reel", input)
    process = start_command("{options} upload.reel -")
    expect process.wait_for_exit(1m) == 0 and process.stdout_bytes() == output
    expect run_command("{options} upload.reel out").stderr == report.join("\n") + "\n"
    expect read_file_bytes("out") == output and read_file_bytes("upload.reel") == input
    expect run_command("out out").exit_code == 0 and read_file_bytes("out") == output
  })
}

test "playback waits for sound that begins just after a chapter or a cover" with scenarios {
  used = [
    timed(each(plain.Kind.chapters, plain.Kind.picture), 1, 0, "Intro", [60]),
    timed(:sound, 10, 1, "s1 s2 s3 s4 s5 s6"),
  ] + padding(5, :chapters)
  data = "Intros1s2s3s4s5s6"
  input = recording(used, Layout { data, chunks: [[(1, 20)], [(6, 25)]], is_index_first: false })

  output = recording(used, Layout { data, chunks: [[(1, 292)], [(6, 297)]] })
  expect_output("", input, output, before: 309, after: 305)
  expect_output("", output, output, before: 305, after: 305)
}

test "playback waits for late sound, and for the chapters before it" with scenarios {
  used = [
    timed(:chapters, 1, 0, "Titles Intro Outro", [1, 9, 1]),
    timed(:sound, 4, 12, "s12 s13 s14."),
  ] + padding(4, :chapters)
  input = Layout { data: "TitlesIntroOutros12s13s14.", chunks: [[(3, 295)], [(3, 311)]] }
  output = Layout { data: "TitlesIntros12s13s14.Outro", chunks: [[(2, 307), (1, 328)], [(3, 318)]] }
  expect_output("", recording(used, input), recording(used, output), before: 317, after: 324)
}

test "a recording with only chapters needs only its index" with scenarios {
  used = [timed(:chapters, 1, 0, "Intro Outro", [5, 5])]
  input = Layout { data: "IntroOutro", chunks: [[(2, 20)]], is_index_first: false }
  output = Layout { data: "IntroOutro", chunks: [[(2, 90)]] }
  expect_output("", recording(used, input), recording(used, output), before: 100, after: 78)
}

// A second of sound and of picture, at four samples a second each.
fn quarter_seconds(layout: Layout) -> List<u8> {
  used = [timed(:sound, 4, 0, "s0 s1 s2 s3"), timed(:picture, 4, 0, "P0 P1 P2 P3")]
    + padding(5, :chapters)
  recording(used, layout)
}

fn in_half_seconds() -> List<u8> {
  chunks: List<List<(Int, Int)>> = [[(2, 300), (2, 308)], [(2, 304), (2, 312)]]
  quarter_seconds(Layout { data: "s0s1P0P1s2s3P2P3", chunks })
}

test "tracks take turns by half seconds" with scenarios {
  input = Layout { data: "s0s1s2s3P0P1P2P3", chunks: [[(4, 20)], [(4, 28)]], is_index_first: false }
  expect_output("", quarter_seconds(input), in_half_seconds(), before: 308, after: 308)
}

test "a file that was written sample by sample is regrouped, once" with scenarios {
  chunks: List<List<(Int, Int)>> = [
    [(1, 316), (1, 320), (1, 324), (1, 328)],
    [(1, 318), (1, 322), (1, 326), (1, 330)],
  ]

  with_tool(() => {
    write_file("old.reel", quarter_seconds(Layout { data: "s0P0s1P1s2P2s3P3", chunks }))
    expect run_command("old.reel old.reel") == CommandResult {
      stderr: "before: playback starts after 324 of 332 bytes\n"
        + "after:  playback starts after 308 of 316 bytes\n",
    }

    expect read_file_bytes("old.reel") == in_half_seconds()
  })

  expect_output("", in_half_seconds(), in_half_seconds(), before: 308, after: 308)
}

// Two seconds of sound and picture, with the index first and a chunk at each of these offsets.
fn two_seconds(data: Str, sound: [Int], picture: [Int]) -> List<u8> {
  used = [timed(:sound, 1, 0, "s1 s2", [1, 1]), timed(:picture, 1, 0, "p1 p2", [1, 1])]
    + padding(5, :sound, 8000)
  chunks: List<List<(Int, Int)>> = [
    sound.map(offset => (1, offset)),
    picture.map(offset => (1, offset)),
  ]
  recording(used, Layout { data, chunks })
}

fn in_order() -> List<u8> { two_seconds("s1p1s2p2", [300, 304], [302, 306]) }

// Runs a command, and returns its report and whether it left the file named in untouched.
fn run_and_watch(arguments: Str) -> (Text, Bool) {
  before = metadata("in") else panic("there's no input")
  let_time_pass()
  result = run_command(arguments)
  expect result.exit_code == 0 and result.stdout == ""
  after = metadata("in") else panic("the input is gone")
  (result.stderr, unix.Metadata { ..after, accessed: before.accessed } == before)
}

test "a second run in place leaves the file untouched" with scenarios {
  ready = "playback starts after 304 of 308 bytes\n"
  with_tool(() => {
    write_file("in", two_seconds("s1s2p2p1", [300, 302], [306, 304]))
    expect run_and_watch("in in")
      == ("before: playback starts after 308 of 308 bytes\nafter:  {ready}", false)
    expect run_and_watch("in in") == ("before: {ready}after:  {ready}", true)
    expect read_file_bytes("in") == in_order()
    expect run_command("--from 0 in in") == failure(2, "in: an excerpt can't replace its input")
  })
}

test "a finished file may be read-only, but not open for writing" with scenarios {
  with_tool(() => {
    write_file("in", in_order())
    main_host().run_function(() => file_details.chmod("in", 0o444))
    expect run_and_watch("in in").1

    main_host().run_function(() => file_details.chmod("in", 0o644))
    _uploader = open_to_write("in")
    expect run_command("in in") == failure(2, "in: another program has it open for writing")
  })
}

test "a run in place touches a file just when its bytes would change" (seed: u32) with scenarios {
  made = generated.from_seed(seed)
  expected = plain.rearranged(made.tracks)
  (arguments, output): (Text, Path) =
    each(("in in", "in"), ("in link", "in"), ("link hard", "hard"))
  with_tool(() => {
    main_host().run_function(() => file_details.make_symlink("in", "link"))
    for file in [made.file, expected] {
      write_file("in", file)
      main_host().run_function(() => {
        io.remove("hard")
        file_details.make_hard_link("in", "hard")
      })

      report = run_command("in out").stderr
      expect run_and_watch(arguments) == (report, file == expected)
      expect main_host().run_function(() => io.read(output)) == expected
    }
  })
}

test "a file that only has unused bytes at its end is rewritten, and still copied" with scenarios {
  with_tool(() => {
    write_file("in", two_seconds("s1p1s2p2xyz", [300, 304], [302, 306]))
    expect run_command("in in").stderr.ends_with("unused bytes left out: 3\n")
    expect run_command("in out").stderr.starts_with("before: playback starts after 304 of 308 ")
    expect read_file_bytes("in") == in_order() and read_file_bytes("out") == in_order()
    process = start_command("out -")
    expect process.wait_for_exit(1m) == 0 and process.stdout_bytes() == in_order()
  })
}

test "half seconds are counted exactly from time 0, at odd rates too" with scenarios {
  used = [timed(:picture, 100, 49, "P49 P50 P99 P100", [1, 49]), timed(:sound, 3, 0, "s0 s1 s2 s3")]
    + padding(5, :chapters)
  input = Layout {
    data: "P49P50P99P100s0s1s2s3",
    chunks: [[(4, 20)], [(4, 33)]],
    is_index_first: false,
  }

  output = Layout {
    data: "P49s0s1P50P99s2P100s3",
    chunks: [[(1, 356), (2, 363), (1, 371)], [(2, 359), (1, 369), (1, 375)]],
  }

  expect_output("", recording(used, input), recording(used, output), before: 337, after: 363)
}

test "a track's chunk goes on across slots, until another track has a sample" with scenarios {
  used = [timed(:sound, 2, 0, "s0 s1 s2 s3 s4"), timed(:chapters, 1, 0, "Intro Outro", [2, 1])]
    + padding(5, :chapters)
  input = Layout {
    data: "s0s1s2s3s4IntroOutro",
    chunks: [[(5, 20)], [(2, 30)]],
    is_index_first: false,
  }

  output = Layout {
    data: "s0Intros1s2s3s4Outro",
    chunks: [[(1, 316), (4, 323)], [(1, 318), (1, 331)]],
  }

  expect_output("", recording(used, input), recording(used, output), before: 320, after: 323)
}

const show_sound = "s0 s1 s2 s3 s4 s5 s6 s7 s8 s9 s10 s11"

// Six seconds of sound, with a cover and three chapters.
fn show(padding_count: Size) -> List<u8> {
  used = [
    timed(:sound, 2, 0, show_sound),
    timed(:picture, 1, 0, "Cover", [6]),
    timed(:chapters, 10, 0, "Intro Talk Outro", [15, 20, 25]),
  ] + padding(padding_count, :sound)

  recording(used, Layout {
    data: "s0s1s2s3s4s5s6s7s8s9s10s11CoverIntroTalkOutro",
    chunks: [[(12, 20)], [(1, 46)], [(3, 51)]],
    is_index_first: false,
  })
}

test "an excerpt has its cover and its chapter's title" with scenarios {
  used = [
    timed(:sound, 2, 0, "s4 s5 s6 s7"),
    timed(:picture, 1, 0, "Cover", [2]),
    timed(:chapters, 10, 0, "Talk Outro", [15, 5]),
  ] + padding(2, :sound)
  output = Layout {
    data: "s4CoverTalks5s6s7Outro",
    chunks: [[(1, 294), (3, 305)], [(1, 296)], [(1, 301), (1, 311)]],
  }

  expect_output("--from 2 --to 4", show(2), recording(used, output), after: 305, kept: "7 of 16")
}

test "an edition with only sound keeps the other tracks, empty" with scenarios {
  used = [timed(:sound, 2, 0, show_sound), timed(:picture, 1, 0, ""), timed(:chapters, 10, 0, "")]
    + padding(5, :sound)
  output = Layout { data: "s0s1s2s3s4s5s6s7s8s9s10s11", chunks: [[(12, 301)], [], []] }
  options = "--without picture --without chapters"
  expect_output(options, show(5), recording(used, output), after: 303, kept: "12 of 16")
}

// Sound and picture that each have a sample across the end of the first second.
fn straddling() -> List<u8> {
  used = [
    timed(:sound, 7, 0, "s0 s1 s2 s3 s4", [3, 3, 3, 3, 3]),
    timed(:picture, 5, 0, "P0 P1 P2 P3 P4", [2, 2, 2, 2, 2]),
  ] + padding(5, :sound)

  data = "s0s1s2s3s4P0P1P2P3P4"
  recording(used, Layout { data, chunks: [[(5, 20)], [(5, 30)]], is_index_first: false })
}

test "at the end of an excerpt, a picture is shortened and sound stays whole" with scenarios {
  used = [timed(:sound, 7, 0, "s0 s1 s2", [3, 3, 3]), timed(:picture, 5, 0, "P0 P1 P2", [2, 2, 1])]
    + padding(5, :sound)
  output = Layout { data: "s0s1P0P1s2P2", chunks: [[(2, 324), (1, 332)], [(2, 328), (1, 334)]] }
  expect_output("--to 1", straddling(), recording(used, output), after: 332, kept: "6 of 10")
}

test "at the start of an excerpt, a picture is carried in and sound isn't" with scenarios {
  used = [timed(:sound, 7, 2, "s3 s4", [3, 3]), timed(:picture, 5, 0, "P2 P3 P4", [1, 2, 2])]
    + padding(5, :sound)
  output = Layout { data: "s3P2P3s4P4", chunks: [[(1, 316), (1, 322)], [(2, 318), (1, 324)]] }
  expect_output("--from 1", straddling(), recording(used, output), after: 322, kept: "5 of 10")
}

const high_rate = 0x7f7f_7f7f

// 63 seconds of sound, whose ticks don't fit in 32 bits, and chapters and a picture near its end.
fn long_show() -> List<u8> {
  digits = List.filled_by(63, second => "{second % 10}")
  used = [
    Track { ..track_of_words(digits.join(" "), duration: high_rate), ticks_per_second: high_rate },
    timed(:chapters, 1, 0, "Over Mark Now Next", [60, 0, 2, 1]),
    timed(:picture, 1, 61, "Late", [9]),
  ] + padding(3, :sound)

  data = digits.join("") + "OverMarkNowNextLate"
  chunks: List<List<(Int, Int)>> = [[(63, 20)], [(4, 83)], [(1, 98)]]
  recording(used, Layout { data, chunks, is_index_first: false })
}

test "an excerpt's edges are exact, at a high rate too" with scenarios {
  used = [
    timed(:sound, high_rate, 0, "0 1", [high_rate, high_rate]),
    timed(:chapters, 1, 0, "Mark Now", [0, 2]),
    timed(:picture, 1, 1, "Late", [1]),
  ] + padding(3, :sound)

  output = Layout { data: "0MarkNow1Late", chunks: [[(1, 311), (1, 319)], [(2, 312)], [(1, 320)]] }
  expect_output(
    "--from 1:00 --to 0:01:02",
    long_show(),
    recording(used, output),
    after: 319,
    kept: "5 of 68",
  )
}

test "the help and the message for a wrong time show a fraction" with scenarios {
  with_tool(() => {
    expect run_command("--help").stdout.contains("1:30.25")
    expect run_command("--from 1,5 in out").stderr.contains("1:30.25")
  })
}

test "an excerpt may begin and end at a fraction of a second" with scenarios {
  whole = [
    timed(:sound, 8, 0, "s0 s1 s2 s3 s4 s5 s6 s7 s8 s9", [3; 10]),
    timed(:picture, 4, 0, "P0 P1 P2 P3", [4; 4]),
    timed(:chapters, 100, 0, "Hello News Talk Bye", [100; 4]),
  ] + padding(20, :chapters, 8000)

  input = recording(whole, Layout {
    data: "s0s1s2s3s4s5s6s7s8s9P0P1P2P3HelloNewsTalkBye",
    chunks: [[(10, 20)], [(4, 40)], [(4, 48)]],
    is_index_first: false,
  })

  used = [
    timed(:sound, 8, 0, "s4 s5 s6 s7 s8", [3; 5]),
    timed(:picture, 4, 0, "P1 P2 P3", [2, 4, 1]),
    timed(:chapters, 100, 0, "News Talk Bye", [50, 100, 25]),
  ] + padding(20, :chapters, 8000)

  output = recording(used, Layout {
    data: "s4s5P1Newss6P2Talks7s8P3Bye",
    chunks: [
      [(2, 864), (1, 874), (2, 882)],
      [(1, 868), (1, 876), (1, 886)],
      [(1, 870), (1, 878), (1, 888)],
    ],
  })

  options = each("--from 1.5 --to 3.25", "--from 0:01.500 --to 0:00:03.250")
  expect_output(options, input, output, after: 874, kept: "11 of 18")
}

// Sound that has a sample at 1.25 s, and picture that has one across that time.
fn across_a_quarter() -> List<u8> {
  used = [
    timed(:sound, 4, 0, "s0 s1 s2 s3 s4 s5 s6 s7 s8"),
    timed(:picture, 8, 0, "P0 P1 P2 P3 P4", [4; 5]),
  ] + padding(5, :chapters, 8000)
  data = "s0s1s2s3s4s5s6s7s8P0P1P2P3P4"
  recording(used, Layout { data, chunks: [[(9, 20)], [(5, 38)]], is_index_first: false })
}

test "sound that starts at a fractional --to isn't kept" with scenarios {
  used = [timed(:sound, 4, 0, "s0 s1 s2 s3 s4"), timed(:picture, 8, 0, "P0 P1 P2", [4, 4, 2])]
    + padding(5, :chapters, 8000)
  output = Layout {
    data: "s0s1P0s2s3P1s4P2",
    chunks: [[(2, 324), (2, 330), (1, 336)], [(1, 328), (1, 334), (1, 338)]],
  }

  expect_output(
    "--to 1.25",
    across_a_quarter(),
    recording(used, output),
    after: 330,
    kept: "8 of 14",
  )
}

test "sound that starts at a fractional --from is kept" with scenarios {
  used = [timed(:sound, 4, 0, "s5 s6 s7 s8"), timed(:picture, 8, 0, "P2 P3 P4", [2, 4, 4])]
    + padding(5, :chapters, 8000)
  output = Layout { data: "s5s6P2P3s7s8P4", chunks: [[(2, 316), (2, 324)], [(2, 320), (1, 328)]] }
  expect_output(
    "--from 1.250",
    across_a_quarter(),
    recording(used, output),
    after: 324,
    kept: "7 of 14",
  )
}

test "a fraction may follow minutes or hours" with scenarios {
  durations = List.filled(4, 120) + List.filled(7, 2)
  whole = [
    timed(:sound, 8, 0, "s0 s1 s2 s3 s4 s5 s6 s7 s8 s9 s10", durations),
    timed(:picture, 8, 0, "Cover", [4096]),
  ] + padding(5, :chapters, 8000)

  input = recording(whole, Layout {
    data: "s0s1s2s3s4s5s6s7s8s9s10Cover",
    chunks: [[(11, 20)], [(1, 43)]],
    is_index_first: false,
  })

  used = [timed(:sound, 8, 1, "s5 s6 s7", [2; 3]), timed(:picture, 8, 0, "Cover", [7])]
    + padding(5, :chapters, 8000)
  layout = Layout { data: "s5s6Covers7", chunks: [[(2, 304), (1, 313)], [(1, 308)]] }
  output = recording(used, layout)
  expect_output("--from 1:00.125 --to 0:01:01.0", input, output, after: 313, kept: "4 of 12")
}

test "a zero at the start of a fraction counts" with scenarios {
  whole = [
    timed(:sound, 100, 0, "s0 s1 s2 s3 s4", [5, 5, 20, 20, 20]),
    timed(:chapters, 20, 0, "Hello", [20]),
  ] + padding(5, :chapters, 8000)
  input = Layout { data: "s0s1s2s3s4Hello", chunks: [[(5, 20)], [(1, 30)]], is_index_first: false }
  used = [timed(:sound, 100, 0, "s1 s2 s3", [5, 20, 20]), timed(:chapters, 20, 0, "Hello", [9])]
    + padding(5, :chapters, 8000)
  output = recording(used, Layout { data: "s1s2s3Hello", chunks: [[(3, 300)], [(1, 306)]] })

  expect_output("--from 0.05 --to 0.5", recording(whole, input), output, after: 311, kept: "4 of 6")
}

// Returns the tracks that a player finds in an excerpt of `show`.
fn tracks_of_excerpt(options: Str) -> List<Track> {
  write_file("in", show(0))
  expect run_command("{options} in out").exit_code == 0
  file = read_file_bytes("out") else panic("there's no output")
  plain.parse(file)?.tracks else panic("the output isn't a recording")
}

test "tracks stay in step when --from is between ticks" with scenarios {
  with_tool(() => {
    // The sound has no tick at 2.3 s, so s7 and Outro, which both started at 3.5 s, go back by 2 s.
    expect tracks_of_excerpt("--from 2.3 --to 4.2") == [
      timed(:sound, 2, 1, "s5 s6 s7 s8"),
      timed(:picture, 1, 0, "Cover", [3]),
      timed(:chapters, 10, 0, "Talk Outro", [15, 7]),
    ]
  })
}

test "a thousandth of a second is long enough for an excerpt" with scenarios {
  with_tool(() => {
    expect tracks_of_excerpt("--from 2.5 --to 2.501") == [
      timed(:sound, 2, 0, "s5"),
      timed(:picture, 1, 0, "Cover"),
      timed(:chapters, 10, 0, "Talk"),
    ]
  })
}

test "an excerpt whose times don't fit is refused, and nothing is written" with scenarios {
  used = [timed(:sound, 1, 2, "s2"), timed(:picture, 2, 3, "Cover", [0xffff_ffff])]
  layout = Layout { data: "s2Cover", chunks: [[(1, 20)], [(1, 22)]], is_index_first: false }
  with_tool(() => {
    write_file("in", recording(used, layout))
    refusal = failure(2, "in: the excerpt's times don't fit, so use a whole --from")
    expect run_command("--from 1.75 in -") == refusal
    expect run_command("--from 1.75 in old") == refusal and read_file_bytes("old") == "old".bytes
    expect run_command("--from {each(1, 2)} in out").exit_code == 0
  })
}

test "an excerpt with nothing to play is refused, and nothing is written" with scenarios {
  options = each("--from 63 --without picture", "--from 70", "--without sound --without picture")
  with_tool(() => {
    write_file("in", long_show())
    refusal = failure(2, "in: the excerpt has nothing to play")
    expect run_command("{options} in -") == refusal
    expect run_command("{options} in old") == refusal and read_file_bytes("old") == "old".bytes
    expect run_command("{options} in new") == refusal and read_file_bytes("new") is none
  })
}

test "an excerpt can't replace its input" with scenarios {
  options = each("--from 2", "--from 0", "--to 99", "--without chapters")
  (input, output) = each(("in", "in"), ("in", "./in"), ("in", "link"), ("link", "in"))
  with_tool(() => {
    main_host().run_function(() => file_details.make_symlink("in", "link"))
    write_file("in", show(2))
    expect run_command("{options} {input} {output}")
      == failure(2, "{input}: an excerpt can't replace its input")
    expect read_file_bytes("in") == show(2)
  })
}

test "a wrong option is named, and nothing is written" with scenarios {
  (options, name) = each(
    ("--from 0:5", "--from"),
    ("--from 0:5 --from 1", "--from"),
    ("--to 4294967296", "--to"),
    ("--to 4294967295.05", "--to"),
    ("--from 0.0500", "--from"),
    ("--from 0.5 --to 0.500", "--to"),
    ("--to 0.000", "--to"),
    ("--to 0", "--to"),
    ("--from 60 --to 1:00", "--to"),
    ("--from 2 --to 1", "--to"),
    ("--without video --without sound", "--without"),
  )

  with_tool(() => {
    result = run_command("{options} in {each("-", "new")}")
    expect result.exit_code == 2 and result.stderr.starts_with("index-to-front: {name} ")
    expect result.stdout == "" and read_file_bytes("new") is none
  })
}

test "damage outside an excerpt is still refused" with scenarios {
  options = each("--to 1", "--without picture", "--from 99")
  used = [timed(:sound, 1, 0, "s0"), timed(:picture, 1, 5, "P5")]
  with_tool(() => {
    layout = Layout { data: "s0P5", chunks: [[(1, 20)], [(1, 23)]], is_index_first: false }
    write_file("in", recording(used, layout))
    expect run_command("{options} in -") == failure(1, "in: a chunk is outside the data box")
  })
}

test "an excerpt's line comes last, and only gaps count as unused bytes" with scenarios {
  layout = Layout { data: "s0s1gap", chunks: [[(2, 20)]], is_index_first: false }
  with_tool(() => {
    write_file("in", recording([track_of_words("s0 s1")], layout))
    expect run_command("--from 1 in out").stderr.lines()[2..]
      == ["unused bytes left out: 3", "excerpt: kept 1 of 2 samples"]
  })
}
