// The order of an output's samples, and how many of its bytes playback needs.
import server/scenarios { CommandResult, read_file_bytes, run_command, write_file }
import ../plain { Chunk, box, file_of, index_box }
import ./by_hand { Layout, padding, recording, timed }
import ./machine { expect_output, with_tool }

test "playback waits for sound that begins just after a chapter or a cover" with scenarios {
  used = [
    timed(each(plain.Kind.chapters, plain.Kind.picture), 1, 0, "Intro", [60]),
    timed(:sound, 10, 1, "s1 s2 s3 s4 s5 s6"),
  ] + padding(5, :chapters)
  data = "Intros1s2s3s4s5s6"
  input = recording(used, Layout { data, chunks: [[(1, 20)], [(6, 25)]], is_index_first: false })

  output = recording(used, Layout { data, chunks: [[(1, 292)], [(6, 297)]] })
  expect_output("", input, output, before: 309, after: 305)
  expect_output("", output, output, before: 305, after: 305)
}

test "playback waits for late sound, and for the chapters before it" with scenarios {
  used = [
    timed(:chapters, 1, 0, "Titles Intro Outro", [1, 9, 1]),
    timed(:sound, 4, 12, "s12 s13 s14."),
  ] + padding(4, :chapters)
  input = Layout { data: "TitlesIntroOutros12s13s14.", chunks: [[(3, 295)], [(3, 311)]] }
  output = Layout { data: "TitlesIntros12s13s14.Outro", chunks: [[(2, 307), (1, 328)], [(3, 318)]] }
  expect_output("", recording(used, input), recording(used, output), before: 317, after: 324)
}

test "a recording with only chapters needs only its index" with scenarios {
  used = [timed(:chapters, 1, 0, "Intro Outro", [5, 5])]
  input = Layout { data: "IntroOutro", chunks: [[(2, 20)]], is_index_first: false }
  output = Layout { data: "IntroOutro", chunks: [[(2, 90)]] }
  expect_output("", recording(used, input), recording(used, output), before: 100, after: 78)
}

// A second of sound and of picture, at four samples a second each.
fn quarter_seconds(layout: Layout) -> List<u8> {
  used = [timed(:sound, 4, 0, "s0 s1 s2 s3"), timed(:picture, 4, 0, "P0 P1 P2 P3")]
    + padding(5, :chapters)
  recording(used, layout)
}

fn in_half_seconds() -> List<u8> {
  chunks: List<List<(Int, Int)>> = [[(2, 300), (2, 308)], [(2, 304), (2, 312)]]
  quarter_seconds(Layout { data: "s0s1P0P1s2s3P2P3", chunks })
}

test "tracks take turns by half seconds" with scenarios {
  input = Layout { data: "s0s1s2s3P0P1P2P3", chunks: [[(4, 20)], [(4, 28)]], is_index_first: false }
  expect_output("", quarter_seconds(input), in_half_seconds(), before: 308, after: 308)
}

test "a file that was written sample by sample is regrouped, once" with scenarios {
  chunks: List<List<(Int, Int)>> = [
    [(1, 316), (1, 320), (1, 324), (1, 328)],
    [(1, 318), (1, 322), (1, 326), (1, 330)],
  ]

  with_tool(() => {
    write_file("old.reel", quarter_seconds(Layout { data: "s0P0s1P1s2P2s3P3", chunks }))
    expect run_command("old.reel old.reel") == CommandResult {
      stderr: "before: playback starts after 324 of 332 bytes\n"
        + "after:  playback starts after 308 of 316 bytes\n",
    }

    expect read_file_bytes("old.reel") == in_half_seconds()
  })

  expect_output("", in_half_seconds(), in_half_seconds(), before: 308, after: 308)
}

test "half seconds are counted exactly from time 0, at odd rates too" with scenarios {
  used = [timed(:picture, 100, 49, "P49 P50 P99 P100", [1, 49]), timed(:sound, 3, 0, "s0 s1 s2 s3")]
    + padding(5, :chapters)
  input = Layout {
    data: "P49P50P99P100s0s1s2s3",
    chunks: [[(4, 20)], [(4, 33)]],
    is_index_first: false,
  }

  output = Layout {
    data: "P49s0s1P50P99s2P100s3",
    chunks: [[(1, 356), (2, 363), (1, 371)], [(2, 359), (1, 369), (1, 375)]],
  }

  expect_output("", recording(used, input), recording(used, output), before: 337, after: 363)
}

test "a track's chunk goes on across slots, until another track has a sample" with scenarios {
  used = [timed(:sound, 2, 0, "s0 s1 s2 s3 s4"), timed(:chapters, 1, 0, "Intro Outro", [2, 1])]
    + padding(5, :chapters)
  input = Layout {
    data: "s0s1s2s3s4IntroOutro",
    chunks: [[(5, 20)], [(2, 30)]],
    is_index_first: false,
  }

  output = Layout {
    data: "s0Intros1s2s3s4Outro",
    chunks: [[(1, 316), (4, 323)], [(1, 318), (1, 331)]],
  }

  expect_output("", recording(used, input), recording(used, output), before: 320, after: 323)
}

test "needless wide offsets are narrowed, and split runs are joined" with scenarios {
  used = [timed(:sound, 1, 0, "s0 s1 s2")]
  chunks: List<Chunk> = [
    Chunk { sample_count: 1, offset: 24 },
    Chunk { sample_count: 1, offset: 22, is_wide: true },
    Chunk { sample_count: 1, offset: 20, is_wide: true },
  ]

  input = file_of([box("data", "s2s1s0"), index_box(used, [chunks], longest_run: 1)])
  output = recording(used, Layout { data: "s0s1s2", chunks: [[(3, 90)]] })
  expect_output("", input, output, before: 160, after: 92)
}

test "a recording may have no tracks" with scenarios {
  input = recording([], Layout { data: "", chunks: [], is_index_first: false })
  expect_output("", input, recording([], Layout { data: "", chunks: [] }), before: 33, after: 21)
}
