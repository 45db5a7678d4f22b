// What an excerpt holds, and when one is refused.
import file_details
import server/scenarios { main_host, read_file_bytes, run_command, write_file }
import ../plain { Track, track_of_words }
import ./by_hand { Layout, padding, recording, timed }
import ./machine { expect_output, failure, with_tool }

const show_sound = "s0 s1 s2 s3 s4 s5 s6 s7 s8 s9 s10 s11"

// Six seconds of sound, with a cover and three chapters.
fn show(padding_count: Size) -> List<u8> {
  used = [
    timed(:sound, 2, 0, show_sound),
    timed(:picture, 1, 0, "Cover", [6]),
    timed(:chapters, 10, 0, "Intro Talk Outro", [15, 20, 25]),
  ] + padding(padding_count, :sound)

  recording(used, Layout {
    data: "s0s1s2s3s4s5s6s7s8s9s10s11CoverIntroTalkOutro",
    chunks: [[(12, 20)], [(1, 46)], [(3, 51)]],
    is_index_first: false,
  })
}

test "an excerpt has its cover and its chapter's title" with scenarios {
  used = [
    timed(:sound, 2, 0, "s4 s5 s6 s7"),
    timed(:picture, 1, 0, "Cover", [2]),
    timed(:chapters, 10, 0, "Talk Outro", [15, 5]),
  ] + padding(2, :sound)
  output = Layout {
    data: "s4CoverTalks5s6s7Outro",
    chunks: [[(1, 294), (3, 305)], [(1, 296)], [(1, 301), (1, 311)]],
  }

  expect_output("--from 2 --to 4", show(2), recording(used, output), after: 305, kept: "7 of 16")
}

test "an edition with only sound keeps the other tracks, empty" with scenarios {
  used = [timed(:sound, 2, 0, show_sound), timed(:picture, 1, 0, ""), timed(:chapters, 10, 0, "")]
    + padding(5, :sound)
  output = Layout { data: "s0s1s2s3s4s5s6s7s8s9s10s11", chunks: [[(12, 301)], [], []] }
  options = "--without picture --without chapters"
  expect_output(options, show(5), recording(used, output), after: 303, kept: "12 of 16")
}

// Sound and picture that each have a sample across the end of the first second.
fn straddling() -> List<u8> {
  used = [
    timed(:sound, 7, 0, "s0 s1 s2 s3 s4", [3, 3, 3, 3, 3]),
    timed(:picture, 5, 0, "P0 P1 P2 P3 P4", [2, 2, 2, 2, 2]),
  ] + padding(5, :sound)

  data = "s0s1s2s3s4P0P1P2P3P4"
  recording(used, Layout { data, chunks: [[(5, 20)], [(5, 30)]], is_index_first: false })
}

test "at the end of an excerpt, a picture is shortened and sound stays whole" with scenarios {
  used = [timed(:sound, 7, 0, "s0 s1 s2", [3, 3, 3]), timed(:picture, 5, 0, "P0 P1 P2", [2, 2, 1])]
    + padding(5, :sound)
  output = Layout { data: "s0s1P0P1s2P2", chunks: [[(2, 324), (1, 332)], [(2, 328), (1, 334)]] }
  expect_output("--to 1", straddling(), recording(used, output), after: 332, kept: "6 of 10")
}

test "at the start of an excerpt, a picture is carried in and sound isn't" with scenarios {
  used = [timed(:sound, 7, 2, "s3 s4", [3, 3]), timed(:picture, 5, 0, "P2 P3 P4", [1, 2, 2])]
    + padding(5, :sound)
  output = Layout { data: "s3P2P3s4P4", chunks: [[(1, 316), (1, 322)], [(2, 318), (1, 324)]] }
  expect_output("--from 1", straddling(), recording(used, output), after: 322, kept: "5 of 10")
}

const high_rate = 0x7f7f_7f7f

// 63 seconds of sound, whose ticks don't fit in 32 bits, and chapters and a picture near its end.
fn long_show() -> List<u8> {
  digits = List.filled_by(63, second => "{second % 10}")
  used = [
    Track { ..track_of_words(digits.join(" "), duration: high_rate), ticks_per_second: high_rate },
    timed(:chapters, 1, 0, "Over Mark Now Next", [60, 0, 2, 1]),
    timed(:picture, 1, 61, "Late", [9]),
  ] + padding(3, :sound)

  data = digits.join("") + "OverMarkNowNextLate"
  chunks: List<List<(Int, Int)>> = [[(63, 20)], [(4, 83)], [(1, 98)]]
  recording(used, Layout { data, chunks, is_index_first: false })
}

test "an excerpt's edges are exact, at a high rate too" with scenarios {
  used = [
    timed(:sound, high_rate, 0, "0 1", [high_rate, high_rate]),
    timed(:chapters, 1, 0, "Mark Now", [0, 2]),
    timed(:picture, 1, 1, "Late", [1]),
  ] + padding(3, :sound)

  output = Layout { data: "0MarkNow1Late", chunks: [[(1, 311), (1, 319)], [(2, 312)], [(1, 320)]] }
  expect_output(
    "--from 1:00 --to 0:01:02",
    long_show(),
    recording(used, output),
    after: 319,
    kept: "5 of 68",
  )
}

test "an excerpt may begin and end at a fraction of a second" with scenarios {
  whole = [
    timed(:sound, 8, 0, "s0 s1 s2 s3 s4 s5 s6 s7 s8 s9", [3; 10]),
    timed(:picture, 4, 0, "P0 P1 P2 P3", [4; 4]),
    timed(:chapters, 100, 0, "Hello News Talk Bye", [100; 4]),
  ] + padding(20, :chapters, 8000)

  input = recording(whole, Layout {
    data: "s0s1s2s3s4s5s6s7s8s9P0P1P2P3HelloNewsTalkBye",
    chunks: [[(10, 20)], [(4, 40)], [(4, 48)]],
    is_index_first: false,
  })

  used = [
    timed(:sound, 8, 0, "s4 s5 s6 s7 s8", [3; 5]),
    timed(:picture, 4, 0, "P1 P2 P3", [2, 4, 1]),
    timed(:chapters, 100, 0, "News Talk Bye", [50, 100, 25]),
  ] + padding(20, :chapters, 8000)

  output = recording(used, Layout {
    data: "s4s5P1Newss6P2Talks7s8P3Bye",
    chunks: [
      [(2, 864), (1, 874), (2, 882)],
      [(1, 868), (1, 876), (1, 886)],
      [(1, 870), (1, 878), (1, 888)],
    ],
  })

  options = each("--from 1.5 --to 3.25", "--from 0:01.500 --to 0:00:03.250")
  expect_output(options, input, output, after: 874, kept: "11 of 18")
}

// Sound that has a sample at 1.25 s, and picture that has one across that time.
fn across_a_quarter() -> List<u8> {
  used = [
    timed(:sound, 4, 0, "s0 s1 s2 s3 s4 s5 s6 s7 s8"),
    timed(:picture, 8, 0, "P0 P1 P2 P3 P4", [4; 5]),
  ] + padding(5, :chapters, 8000)
  data = "s0s1s2s3s4s5s6s7s8P0P1P2P3P4"
  recording(used, Layout { data, chunks: [[(9, 20)], [(5, 38)]], is_index_first: false })
}

test "sound that starts at a fractional --to isn't kept" with scenarios {
  used = [timed(:sound, 4, 0, "s0 s1 s2 s3 s4"), timed(:picture, 8, 0, "P0 P1 P2", [4, 4, 2])]
    + padding(5, :chapters, 8000)
  output = Layout {
    data: "s0s1P0s2s3P1s4P2",
    chunks: [[(2, 324), (2, 330), (1, 336)], [(1, 328), (1, 334), (1, 338)]],
  }

  expect_output(
    "--to 1.25",
    across_a_quarter(),
    recording(used, output),
    after: 330,
    kept: "8 of 14",
  )
}

test "sound that starts at a fractional --from is kept" with scenarios {
  used = [timed(:sound, 4, 0, "s5 s6 s7 s8"), timed(:picture, 8, 0, "P2 P3 P4", [2, 4, 4])]
    + padding(5, :chapters, 8000)
  output = Layout { data: "s5s6P2P3s7s8P4", chunks: [[(2, 316), (2, 324)], [(2, 320), (1, 328)]] }
  expect_output(
    "--from 1.250",
    across_a_quarter(),
    recording(used, output),
    after: 324,
    kept: "7 of 14",
  )
}

test "a fraction may follow minutes or hours" with scenarios {
  durations = List.filled(4, 120) + List.filled(7, 2)
  whole = [
    timed(:sound, 8, 0, "s0 s1 s2 s3 s4 s5 s6 s7 s8 s9 s10", durations),
    timed(:picture, 8, 0, "Cover", [4096]),
  ] + padding(5, :chapters, 8000)

  input = recording(whole, Layout {
    data: "s0s1s2s3s4s5s6s7s8s9s10Cover",
    chunks: [[(11, 20)], [(1, 43)]],
    is_index_first: false,
  })

  used = [timed(:sound, 8, 1, "s5 s6 s7", [2; 3]), timed(:picture, 8, 0, "Cover", [7])]
    + padding(5, :chapters, 8000)
  layout = Layout { data: "s5s6Covers7", chunks: [[(2, 304), (1, 313)], [(1, 308)]] }
  output = recording(used, layout)
  expect_output("--from 1:00.125 --to 0:01:01.0", input, output, after: 313, kept: "4 of 12")
}

test "a zero at the start of a fraction counts" with scenarios {
  whole = [
    timed(:sound, 100, 0, "s0 s1 s2 s3 s4", [5, 5, 20, 20, 20]),
    timed(:chapters, 20, 0, "Hello", [20]),
  ] + padding(5, :chapters, 8000)
  input = Layout { data: "s0s1s2s3s4Hello", chunks: [[(5, 20)], [(1, 30)]], is_index_first: false }
  used = [timed(:sound, 100, 0, "s1 s2 s3", [5, 20, 20]), timed(:chapters, 20, 0, "Hello", [9])]
    + padding(5, :chapters, 8000)
  output = recording(used, Layout { data: "s1s2s3Hello", chunks: [[(3, 300)], [(1, 306)]] })

  expect_output("--from 0.05 --to 0.5", recording(whole, input), output, after: 311, kept: "4 of 6")
}

// Sound that has a tick at 1.75 s, and chapters that only have one at each whole second.
fn coarse_chapters() -> List<u8> {
  used = [
    timed(:sound, 4, 0, "s0 s1 s2 s3 s4 s5 s6 s7 s8 s9 sa sb"),
    timed(:chapters, 1, 0, "Intro Talk", [2, 1]),
  ] + padding(5, :sound, 8000)
  data = "s0s1s2s3s4s5s6s7s8s9sasbIntroTalk"
  recording(used, Layout { data, chunks: [[(12, 20)], [(2, 44)]], is_index_first: false })
}

test "a chapter that starts in an excerpt can put the shift before --from" with scenarios {
  used = [timed(:sound, 4, 3, "s7 s8 s9 sa sb"), timed(:chapters, 1, 0, "Intro Talk")]
    + padding(5, :sound, 8000)
  chunks: List<List<(Int, Int)>> = [[(3, 321), (2, 331)], [(1, 316), (1, 327)]]
  output = recording(used, Layout { data: "Intros7s8s9Talksasb", chunks })
  expect_output("--from 1.75", coarse_chapters(), output, after: 323, kept: "7 of 14")
}

test "a chapter that's only carried in leaves the shift at --from" with scenarios {
  used = [timed(:sound, 4, 0, "s7"), timed(:chapters, 1, 0, "Intro")] + padding(5, :sound, 8000)
  output = recording(used, Layout { data: "s7Intro", chunks: [[(1, 292)], [(1, 294)]] })
  expect_output("--from 1.75 --to 1.9", coarse_chapters(), output, after: 299, kept: "2 of 14")
}

// Returns the tracks that a player finds in an excerpt of `show`.
fn tracks_of_excerpt(options: Str) -> List<Track> {
  write_file("in", show(0))
  expect run_command("{options} in out").exit_code == 0
  file = read_file_bytes("out") else panic("there's no output")
  plain.parse(file)?.tracks else panic("the output isn't a recording")
}

test "tracks stay in step when --from is between ticks" with scenarios {
  with_tool(() => {
    // The sound has no tick at 2.3 s, so s7 and Outro, which both started at 3.5 s, go back by 2 s.
    expect tracks_of_excerpt("--from 2.3 --to 4.2") == [
      timed(:sound, 2, 1, "s5 s6 s7 s8"),
      timed(:picture, 1, 0, "Cover", [3]),
      timed(:chapters, 10, 0, "Talk Outro", [15, 7]),
    ]
  })
}

test "a thousandth of a second is long enough for an excerpt" with scenarios {
  with_tool(() => {
    expect tracks_of_excerpt("--from 2.5 --to 2.501") == [
      timed(:sound, 2, 0, "s5"),
      timed(:picture, 1, 0, "Cover"),
      timed(:chapters, 10, 0, "Talk"),
    ]
  })
}

test "an excerpt whose times don't fit is refused, and nothing is written" with scenarios {
  used = [timed(:sound, 1, 2, "s2"), timed(:picture, 2, 3, "Cover", [0xffff_ffff])]
  layout = Layout { data: "s2Cover", chunks: [[(1, 20)], [(1, 22)]], is_index_first: false }
  with_tool(() => {
    write_file("in", recording(used, layout))
    refusal = failure(2, "in: the excerpt's times don't fit, so use a whole --from")
    expect run_command("--from 1.75 in -") == refusal
    expect run_command("--from 1.75 in old") == refusal and read_file_bytes("old") == "old".bytes
    expect run_command("--from {each(1, 2)} in out").exit_code == 0
  })
}

test "an excerpt with nothing to play is refused, and nothing is written" with scenarios {
  options = each("--from 63 --without picture", "--from 70", "--without sound --without picture")
  with_tool(() => {
    write_file("in", long_show())
    refusal = failure(2, "in: the excerpt has nothing to play")
    expect run_command("{options} in -") == refusal
    expect run_command("{options} in old") == refusal and read_file_bytes("old") == "old".bytes
    expect run_command("{options} in new") == refusal and read_file_bytes("new") is none
  })
}

test "an excerpt can't replace its input" with scenarios {
  options = each("--from 2", "--from 0", "--to 99", "--without chapters")
  (input, output) = each(("in", "in"), ("in", "./in"), ("in", "link"), ("link", "in"))
  with_tool(() => {
    main_host().run_function(() => file_details.make_symlink("in", "link"))
    write_file("in", show(2))
    expect run_command("{options} {input} {output}")
      == failure(2, "{input}: an excerpt can't replace its input")
    expect read_file_bytes("in") == show(2)
  })
}

test "damage outside an excerpt is still refused" with scenarios {
  options = each("--to 1", "--without picture", "--from 99")
  used = [timed(:sound, 1, 0, "s0"), timed(:picture, 1, each(0, 5), "P0")]
  with_tool(() => {
    layout = Layout { data: "s0P0", chunks: [[(1, 20)], [(1, 23)]], is_index_first: false }
    write_file("in", recording(used, layout))
    expect run_command("{options} in -") == failure(1, "in: a chunk is outside the data box")
  })
}

test "an excerpt's line comes last, and only gaps count as unused bytes" with scenarios {
  layout = Layout { data: "s0s1gap", chunks: [[(2, 20)]], is_index_first: false }
  with_tool(() => {
    write_file("in", recording([track_of_words("s0 s1")], layout))
    expect run_command("--from 1 in out").stderr.lines()[2..]
      == ["unused bytes left out: 3", "excerpt: kept 1 of 2 samples"]
  })
}
