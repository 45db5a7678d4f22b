// No file is lost or damaged, whatever fails and whatever another program does during a run.
import file_details
import io
import sim
import tasks
import server/scenarios {
  CommandResult, check_all_or_nothing, check_concurrent, main_host, read_file_bytes, remove_file,
  run_command, set_disk_fault, start_command, write_file,
}
import ../plain
import ./machine {
  episode, failure, let_time_pass, metadata, open_to_write, tracks, upload, with_tool,
}

table Command | arguments: Str {
  in_place    | "in in"
  to_new_file | "in out"
  over_a_file | "in old"
  excerpt     | "--from 1 --to 3 in old"
}

test "whatever fails, the output is the old file or the new one" with scenarios {
  command = each(Command.all)
  with_tool(() => check_all_or_nothing(command.arguments))
}

test "two commands at once act as if one ran after the other" (first: Command, second: Command)
    with scenarios {
  // Of two runs in place, the one that finishes later finds that its input was replaced.
  busy: List<Text> = if first == :in_place and second == :in_place { ["has changed"] } else { [] }
  with_tool(() => check_concurrent(first.arguments, second.arguments, busy: busy))
}

// Returns what a save has written so far, if one is going on.
fn temporary_file() -> List<u8>? {
  main_host().edit_disk(disk => {
    name = disk.files.keys().first_where(path => path.starts_with(".")) else return none
    copy disk.files[name]
  })
}

test "an upload that arrives during a run in place isn't lost" with scenarios {
  with_tool(() => {
    process = start_saving("in in")
    remove_file("in")
    write_file("in", episode)
    expect process.wait_for_exit(1m) == 2
    expect read_file_bytes("in") == episode
  })
}

// Starts a run, and returns while its save is waiting for a slow disk.
fn start_saving(arguments: Str) -> scenarios.HostProcess {
  set_disk_fault(:slow(1s))
  process = start_command(arguments)
  while temporary_file() is none {
    expect process.exit_code() is none
    _ = tasks.sleep(100ms)
  }

  set_disk_fault(:ok)  // So that what the test does next is over before the run goes on.
  process
}

fn make_private(path: Path) {
  main_host().run_function(() => file_details.chmod(path, 0o600))
}

// Edits three bytes of a file, and puts its date back.
fn edit_keeping_date(path: Path, at: Size) {
  before = metadata(path) else panic("there's no file to edit")
  main_host().run_function(() => {
    file = io.open_to_write(path)
    file.write_at(at, "NEW")
    file.close()
    file_details.set_times(path, before.modified, before.accessed)
  })
}

test "an edit that keeps the input's date fails the run, and nothing is saved" with scenarios {
  output = each("in", "old", "out")
  with_tool(() => {
    process = start_saving("in {output}")
    edit_keeping_date("in", 20)
    expect process.wait_for_exit(1m) == 2 and process.stderr().contains("has changed")
    expect read_file_bytes("in") == upload().replace("s0s", "NEW")
    expect read_file_bytes("old") == "old".bytes and read_file_bytes("out") is none
  })
}

test "a file that's made private during a run stays private" with scenarios {
  output: Path = each("in", "old")
  with_tool(() => {
    process = start_saving("in {output}")
    make_private(output)
    expect process.wait_for_exit(1m) is not none and metadata(output)?.mode == 0o600
  })
}

test "an edit to an old output fails the run, and is kept" with scenarios {
  with_tool(() => {
    process = start_saving("in old")
    edit_keeping_date("old", 0)
    expect process.wait_for_exit(1m) == 2 and read_file_bytes("old") == "NEW".bytes
  })
}

test "a run to another output finishes if its input is removed" with scenarios {
  with_tool(() => {
    process = start_saving("in out")
    main_host().run_function(() => io.remove("in"))
    expect process.wait_for_exit(1m) == 0 and read_file_bytes("out") == plain.rearranged(tracks())
  })
}

test "an edit isn't hidden by giving the input another name" with scenarios {
  is_moved = each(true, false)
  with_tool(() => {
    process = start_saving("in out")
    edit_keeping_date("in", 20)
    main_host().run_function(() => {
      if is_moved { io.rename("in", "other") } else { file_details.make_hard_link("in", "other") }
    })

    expect process.wait_for_exit(1m) == 2 and read_file_bytes("out") is none
  })
}

test "a paused upload is left alone by a run in place, and copied by another" with scenarios {
  whole = plain.rearranged(tracks(), reach: 0)
  sent = whole.size - 8
  with_tool(() => {
    write_file("in", whole[..sent] + List.filled(8, u8(0)))
    uploader = open_to_write("in")
    expect run_command("in in") == failure(2, "in: another program has it open for writing")
    expect run_command("in out").exit_code == 0 and run_command("in old").exit_code == 0

    main_host().run_function(() => uploader.write_at(sent, whole[sent..]))
    expect read_file_bytes("in") == whole
  })
}

test "a run in place goes ahead where the system can't tell who is writing" with scenarios {
  nfs = 0x6969
  with_tool(() => {
    main_host().edit_disk(disk => { disk.file_system = nfs })
    _uploader = open_to_write("in")
    expect run_command("in in").exit_code == 0
    expect read_file_bytes("in") == plain.rearranged(tracks())
  })
}

// The most file operations that a run makes.
const max_operations = 60

// Whether a save has flushed all of its output, or has already renamed it.
fn is_about_to_rename(output: Str) -> Bool {
  plain.rearranged(tracks()) == (temporary_file() else read_file_bytes(output))
}

// Calls `disturb` just before one of a run's file operations, and has the test try each of those.
// Returns both results, or none if the run succeeded because that came too late. No system call
// replaces a file only if it's unchanged, so a change just before the rename has to be let off.
fn run_disturbed<T>(
  arguments: Str,
  output: Str,
  disturb: concurrent fn() -> T,
) -> (CommandResult, T)? {
  operation = each(1..=max_operations)
  (result, paused) = sim.pause_at_file_operation(
    operation,
    1m,
    () => run_command(arguments),
    _ => (is_about_to_rename(output), disturb()),
  )

  (is_late, outcome) = try take paused
  expect operation < max_operations and temporary_file() is none
  if is_late and result.exit_code == 0 { none } else { (result, outcome) }
}

fn succeeds_or_sees_change(result: CommandResult) -> Bool {
  result.exit_code == 0 or (result.exit_code == 2 and result.stderr.contains("has changed"))
}

type Meddling = replace | rewrite | append | remove

// Changes the file named in, as another program might, and returns what's there now.
fn meddle(how: Meddling) -> List<u8>? {
  let_time_pass()
  match how {
    :replace => {
      remove_file("in")
      write_file("in", episode)
    }
    :rewrite => write_file("in", upload().replace("PIC", "pic"))
    :append => write_file("in", upload() + "more".bytes)
    :remove => remove_file("in")
  }

  read_file_bytes("in")
}

test "a run in place doesn't undo what another program does meanwhile" with scenarios {
  arguments = each("in in", "in link", "link ./in")
  how = each(Meddling.all)
  with_tool(() => {
    main_host().run_function(() => file_details.make_symlink("in", "link"))
    (result, theirs) = run_disturbed(arguments, "in", () => meddle(how)) else return
    if result.exit_code != 0 {
      expect read_file_bytes("in") == theirs
    } else {
      // The change came before the run had looked, so it's their recording that was rearranged.
      expect theirs is some(file)
        and plain.parse(file) is some(parsed)
        and read_file_bytes("in") == plain.rearranged(parsed.tracks)
    }
  })
}

test "an edit that keeps the date is in the output, or nothing is saved" with scenarios {
  output = each("in", "old", "out")
  edited = upload().replace("s0s", "NEW")
  with_tool(() => {
    (result, _) = run_disturbed("in {output}", output, () => {
      let_time_pass()
      edit_keeping_date("in", 20)
    }) else return

    expect succeeds_or_sees_change(result)
    if result.exit_code == 0 {
      expect plain.parse(edited) is some(parsed)
        and read_file_bytes(output) == plain.rearranged(parsed.tracks)
    } else {
      expect read_file_bytes("in") == edited
      expect read_file_bytes("old") == "old".bytes and read_file_bytes("out") is none
    }
  })
}

// A way to change who may use a file, and the permissions that it then has.
table Restriction | mode: Int | user: Int | group: Int {
  new_mode        | 0o600     | 0         | 0
  new_owner       | 0o644     | 7         | 0
  new_group       | 0o644     | 0         | 7
  private_file    | 0o600     | 0         | 0
}

fn restrict(path: Path, how: Restriction) {
  let_time_pass()
  main_host().run_function(() => match how {
    :new_mode => file_details.chmod(path, how.mode)
    :new_owner | :new_group => file_details.chown(path, how.user, how.group)
    :private_file => {
      io.remove(path)
      io.save_private(path, upload())
    }
  })
}

test "a run doesn't undo a change to its output's permissions" with scenarios {
  output: Path = each("in", "old", "link", "out")
  how = if "{output}" == "out" { Restriction.private_file } else { each(Restriction.all) }
  with_tool(() => {
    main_host().run_function(() => file_details.make_symlink("old", "link"))
    file: Path = if "{output}" == "link" { "old" } else { output }
    (result, _) = run_disturbed("in {output}", "{output}", () => restrict(file, how)) else return
    expect succeeds_or_sees_change(result)
    expect metadata(file) is some(now)
      and (now.mode, now.user, now.group) == (how.mode, how.user, how.group)
  })
}

test "reading the files doesn't fail a run" with scenarios {
  output = each("in", "old")
  with_tool(() => {
    disturbed = run_disturbed("in {output}", output, () => {
      let_time_pass()
      main_host().run_function(() => {
        expect not io.read("in").is_empty() and not io.read("old").is_empty()
      })
    })

    if disturbed is some((result, _)) { expect result.exit_code == 0 }
    expect read_file_bytes(output) == plain.rearranged(tracks())
  })
}

test "what's written through an open file is kept, whenever it was opened" with scenarios {
  (input, output): (Text, Text) =
    each(("in", "in"), ("in", "link"), ("link", "./in"), ("in", "far"), ("in", "hard"))
  with_tool(() => {
    main_host().run_function(() => {
      file_details.make_symlink("in", "link")
      file_details.make_symlink("link", "far")
      file_details.make_hard_link("in", "hard")
    })

    name: Path = if output == "hard" { "hard" } else { "in" }
    (result, uploader) =
      run_disturbed("{input} {output}", "{name}", () => open_to_write(name)) else return
    expect result == failure(2, "{input}: another program has it open for writing")
    main_host().run_function(() => {
      uploader.write_at(20, "NEW")
      expect io.read(name) == upload().replace("s0s", "NEW")
    })
  })
}

test "an upload that takes the file's name and stays open is never replaced" with scenarios {
  arguments = each("in in", "--from 1 in in")
  with_tool(() => {
    (result, _) = run_disturbed(arguments, "in", () => {
      write_file("new", episode)
      main_host().run_function(() => io.rename("new", "in"))
      open_to_write("in")
    }) else return

    expect result.exit_code == 2 and read_file_bytes("in") == episode
  })
}
