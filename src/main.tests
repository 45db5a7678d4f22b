// The command line, the report and the messages. end_to_end/ has the other tests of the whole
// command.
import server/scenarios {
  CommandResult, read_file_bytes, run_command, set_disk_fault, start_command, write_file,
}
import ./plain { box, file_of }
import ./end_to_end/by_hand { Layout, recording, timed }
import ./end_to_end/machine { episode, failure, tracks, upload, with_tool }

test "a recording is rearranged into another file, in place, or to standard output" with scenarios {
  expected = plain.rearranged(tracks())
  expect expected.ends_with("s0PIC0s1s2PIC2s3")
  with_tool(() => {
    expect run_command("in out").exit_code == 0
    expect read_file_bytes("out") == expected and read_file_bytes("in") == upload()

    process = start_command("in -")
    expect process.wait_for_exit(1m) == 0 and process.stdout_bytes() == expected

    expect run_command("in in").exit_code == 0
    expect read_file_bytes("in") == expected
  })
}

test "the report says how many bytes a player needs" with scenarios {
  before = "before: playback starts after 163 of 163 bytes\n"
  after = "playback starts after 181 of 191 bytes\n"
  with_tool(() => {
    expect run_command("in in") == CommandResult { stderr: "{before}after:  {after}" }
    expect run_command("in in") == CommandResult { stderr: "before: {after}after:  {after}" }

    write_file("gaps", file_of([box("indx", [0]), box("data", "gap")]))
    expect run_command("gaps out").stderr.ends_with("\nunused bytes left out: 3\n")
  })
}

test "the README's example" with scenarios {
  with_tool(() => {
    write_file("episode.reel", episode)
    expect run_command("episode.reel ready.reel").stderr.lines() == [
      "before: playback starts after 5925 of 5925 bytes",
      "after:  playback starts after 1091 of 6021 bytes",
    ]

    expect run_command("--from 3 --to 0:07 episode.reel trailer.reel").stderr.lines() == [
      "before: playback starts after 5925 of 5925 bytes",
      "after:  playback starts after 866 of 2596 bytes",
      "excerpt: kept 22 of 52 samples",
    ]

    expect run_command("--from 3.2 --to 0:04.85 episode.reel teaser.reel").stderr.lines() == [
      "before: playback starts after 5925 of 5925 bytes",
      "after:  playback starts after 749 of 1359 bytes",
      "excerpt: kept 10 of 52 samples",
    ]
  })
}

test "a damaged recording is refused, and nothing is written" with scenarios {
  with_tool(() => {
    write_file("cut", upload()[..50])
    refusal = failure(1, "cut: the file ends in the middle of a box")
    expect run_command("cut old") == refusal and read_file_bytes("old") == "old".bytes
    expect run_command("cut new") == refusal and read_file_bytes("new") is none
    expect run_command("cut -") == refusal
  })
}

test "a recording whose chunks overlap is refused" with scenarios {
  used = [timed(:sound, 1, 0, "s0"), timed(:picture, 1, 0, "P0")]
  layout = Layout { data: "s0P0", chunks: [[(1, 20)], [(1, 21)]], is_index_first: false }
  with_tool(() => {
    write_file("overlap.reel", recording(used, layout))
    expect run_command("overlap.reel -") == failure(1, "overlap.reel: two chunks overlap")
  })
}

test "a file that can't be read or written is named" with scenarios {
  with_tool(() => {
    expect run_command("x out") == failure(2, `"x": no such file or folder`)
    expect run_command("missing.reel -") == failure(2, `"missing.reel": no such file or folder`)
    expect run_command("in x/out") == failure(2, `"x/out": no such file or folder`)
    set_disk_fault(:full)
    expect run_command("in in") == failure(2, `"in": the disk is full`)
    expect read_file_bytes("in") == upload()
  })
}

test "a folder is called a folder" with scenarios {
  arguments = each("uploads -", "uploads uploads", "--from 1 uploads out", "in uploads")
  with_tool(() => {
    write_file("uploads/a.reel", upload())
    expect run_command(arguments) == failure(2, `"uploads": it's a folder`)
  })
}

test "the command line is checked" with scenarios {
  with_tool(() => {
    expect run_command("in").exit_code == 2
    expect run_command("--help").stdout.contains("INPUT OUTPUT")
  })
}

test "the help and the message for a wrong time show a fraction" with scenarios {
  with_tool(() => {
    expect run_command("--help").stdout.contains("1:30.25")
    expect run_command("--from 1,5 in out").stderr.contains("1:30.25")
  })
}

test "a wrong option is named, and nothing is written" with scenarios {
  (options, name) = each(
    ("--from 0:5", "--from"),
    ("--from 0:5 --from 1", "--from"),
    ("--to 1 --to 2", "--to"),
    ("--to 4294967296", "--to"),
    ("--to 4294967295.05", "--to"),
    ("--from 0.0500", "--from"),
    ("--from 0.5 --to 0.500", "--to"),
    ("--to 0.000", "--to"),
    ("--to 0", "--to"),
    ("--from 60 --to 1:00", "--to"),
    ("--from 2 --to 1", "--to"),
    ("--without video --without sound", "--without"),
  )

  with_tool(() => {
    result = run_command("{options} in {each("-", "new")}")
    expect result.exit_code == 2 and result.stderr.starts_with("index-to-front: {name} ")
    expect result.stdout == "" and read_file_bytes("new") is none
  })
}
