#!/usr/bin/env python3
"""Checks the built program's output on recordings of real size.

The largest outputs go to a pipe, so little disk space is needed.
"""
import itertools
import os
import subprocess

from reel import CHAPTERS, MIB, PICTURE, PROGRAM, REACH, SIGNATURE, SOUND, Chunk, Track
from reel import box_header, index_box, mark, start, write_endless, write_upload


def in_slot_order(tracks):
    samples = sorted(
        (2 * number * track.duration // track.rate, track_number, number, size)
        for track_number, track in enumerate(tracks)
        for number, size in enumerate(track.sizes)
    )
    return [sample[1:] for sample in samples]


def expected_header(tracks, samples):
    """Lays the file out again and again, until the index has the size that its offsets assume."""
    header = b""
    while True:
        chunks, offset = [[] for _ in tracks], len(header)
        for track_number, group in itertools.groupby(samples, lambda sample: sample[0]):
            sizes = [size for _, _, size in group]
            chunks[track_number].append(Chunk(len(sizes), offset))
            offset += sum(sizes)
        laid_out = SIGNATURE + index_box(tracks, chunks) + box_header(b"data", offset - len(header))
        if laid_out == header:
            return header
        header = laid_out


def check_output(path, tracks, *options, skipped=0):
    """Compares every byte of the output with what it should be, and returns the report.

    Each of an excerpt's tracks begins after `skipped` of the input's samples.
    """
    samples = in_slot_order(tracks)
    header = expected_header(tracks, samples)
    process = start(*options, path, "-")
    assert process.stdout.read(len(header)) == header, "the header is wrong"
    for track_number, number, size in samples:
        expected = mark(track_number, skipped + number)
        assert process.stdout.read(4) == expected, (track_number, number)
        for done in range(4, size, MIB):
            count = min(MIB, size - done)
            assert process.stdout.read(count) == bytes(count), (track_number, number)
    rest, report = process.communicate()
    assert process.returncode == 0 and rest == b"", report
    return report.decode()


def long_episode():
    sound = Track(SOUND, 44100, 1152, [40 + number * 7 % 23 for number in range(138_000)])
    picture = Track(PICTURE, 30000, 1001, [90 + number * 11 % 61 for number in range(108_000)])
    tracks = [sound, picture, Track(CHAPTERS, 1, 300, [20] * 12)]
    write_upload("episode", tracks)
    check_output("episode", tracks)

    subprocess.run([PROGRAM, "episode", "episode"], check=True, capture_output=True)
    check_output("episode", tracks)

    before = os.stat("episode")
    subprocess.run([PROGRAM, "episode", "episode"], check=True, capture_output=True)
    after = os.stat("episode")
    assert (after.st_ino, after.st_ctime_ns) == (before.st_ino, before.st_ctime_ns)


def near_four_gib(excess):
    """With every offset narrow, the last of its 12 chunks would start `excess` bytes out of reach.

    The 9 chunks before that are each as small as the 4 bytes that a wide offset adds to the index.
    """
    tracks = [Track(SOUND, 1, 1, [2**31] + [4] * 5), Track(PICTURE, 1, 1, [5] + [4] * 5)]
    header_size = len(expected_header(tracks, in_slot_order(tracks)))
    tracks[1].sizes[0] = REACH + excess - header_size - 2**31 - 9 * 4
    write_upload("huge", tracks)
    return tracks


def widening():
    assert "wide offsets" not in check_output("huge", near_four_gib(0))
    assert "wide offsets: 10\n" in check_output("huge", near_four_gib(1))


def excerpts_near_four_gib():
    """The whole recording needs wide offsets, and these excerpts of it don't."""
    tracks = near_four_gib(1)
    later = [track._replace(sizes=track.sizes[1:]) for track in tracks]
    assert "wide offsets" not in check_output("huge", later, "--from", "1", skipped=1)

    earlier = [track._replace(sizes=track.sizes[:5]) for track in tracks]
    assert "wide offsets" not in check_output("huge", earlier, "--to", "5")


def input_with_wide_offsets():
    """The second track is past 4 GiB in the input, and both are within reach in the output."""
    tracks = [Track(SOUND, 1, 1, [10, 20]), Track(PICTURE, 1, 1, [30, 40])]
    write_upload("gaps", tracks, gap=3 * 2**30)
    input_size = os.path.getsize("gaps")
    header_size = len(expected_header(tracks, in_slot_order(tracks)))
    assert check_output("gaps", tracks).splitlines() == [
        f"before: playback starts after {input_size} of {input_size} bytes",
        f"after:  playback starts after {header_size + 10 + 30} of {header_size + 100} bytes",
        f"unused bytes left out: {6 * 2**30}",
    ]


def minute_of_endless():
    write_endless("endless")
    command = [PROGRAM, "--from", "596523:00:00", "--to", "596523:01:00", "endless", "-"]
    result = subprocess.run(command, capture_output=True, check=True, timeout=10)
    assert result.stdout.endswith(box_header(b"data", 120) + bytes(120))
    assert result.stderr.endswith(b"excerpt: kept 120 of 4294967295 samples\n")

    command = [PROGRAM, "--from", "596523:00:00.499", "--to", "596523:01:00.001", "endless", "-"]
    result = subprocess.run(command, capture_output=True, check=True, timeout=10)
    assert result.stderr.endswith(b"excerpt: kept 120 of 4294967295 samples\n")


long_episode()
widening()
excerpts_near_four_gib()
input_with_wide_offsets()
minute_of_endless()
