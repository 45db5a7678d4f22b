#!/usr/bin/env python3
"""Runs the built program, $PROGRAM, on recordings of real size. It runs in an empty folder.

The large inputs are sparse and their outputs go to a pipe, so little disk space is needed.
"""
import glob
import itertools
import os
import signal
import struct
import subprocess
import time
from collections import namedtuple

PROGRAM = os.environ["PROGRAM"]
SIGNATURE = b"REEL\0\0\0\1"
REACH = 2**32 - 1
MIB = 2**20

Track = namedtuple("Track", "kind rate duration sizes")
Chunk = namedtuple("Chunk", "sample_count offset")


def runs(values):
    pairs = [(len(list(same)), value) for value, same in itertools.groupby(values)]
    return struct.pack(">I", len(pairs)) + b"".join(struct.pack(">II", *pair) for pair in pairs)


def box_header(tag, size):
    return tag + struct.pack(">Q", size)


def index_box(tracks, chunks):
    body = bytes([len(tracks)])
    for track, own in zip(tracks, chunks):
        body += struct.pack(">BII", track.kind, track.rate, 0)
        body += runs([track.duration] * len(track.sizes)) + runs(track.sizes)
        body += runs(chunk.sample_count for chunk in own)
        narrow = [chunk.offset for chunk in own if chunk.offset <= REACH]
        wide = [chunk.offset for chunk in own if chunk.offset > REACH]
        body += struct.pack(f">I{len(narrow)}I", len(narrow), *narrow)
        body += struct.pack(f">I{len(wide)}Q", len(wide), *wide)
    return box_header(b"indx", len(body)) + body


def mark(track_number, sample_number):
    """A sample begins with its mark, and the rest of it is zeros."""
    return struct.pack(">I", (track_number + 1) << 24 | sample_number)


def write_upload(path, tracks, gap=0):
    """Writes one track after another, each after `gap` unused bytes, and then the index."""
    with open(path, "wb") as file:
        file.write(SIGNATURE + box_header(b"data", sum(gap + sum(track.sizes) for track in tracks)))
        chunks = []
        for track_number, track in enumerate(tracks):
            file.seek(gap, os.SEEK_CUR)
            chunks.append([Chunk(len(track.sizes), file.tell())])
            for number, size in enumerate(track.sizes):
                file.write(mark(track_number, number))
                if size < MIB:
                    file.write(bytes(size - 4))
                else:
                    file.seek(size - 4, os.SEEK_CUR)
        file.write(index_box(tracks, chunks))


def in_slot_order(tracks):
    samples = sorted(
        (2 * number * track.duration // track.rate, track_number, number, size)
        for track_number, track in enumerate(tracks)
        for number, size in enumerate(track.sizes)
    )
    return [sample[1:] for sample in samples]


def expected_header(tracks, samples):
    """Lays the file out again and again, until the index has the size that its offsets assume."""
    header = b""
    while True:
        chunks, offset = [[] for _ in tracks], len(header)
        for track_number, group in itertools.groupby(samples, lambda sample: sample[0]):
            sizes = [size for _, _, size in group]
            chunks[track_number].append(Chunk(len(sizes), offset))
            offset += sum(sizes)
        laid_out = SIGNATURE + index_box(tracks, chunks) + box_header(b"data", offset - len(header))
        if laid_out == header:
            return header
        header = laid_out


def start(*arguments):
    return subprocess.Popen([PROGRAM, *arguments], stdout=subprocess.PIPE, stderr=subprocess.PIPE)


def check_output(path, tracks, *options, skipped=0):
    """Compares every byte of the output with what it should be, and returns the report.

    Each of an excerpt's tracks begins after `skipped` of the input's samples.
    """
    samples = in_slot_order(tracks)
    header = expected_header(tracks, samples)
    process = start(*options, path, "-")
    assert process.stdout.read(len(header)) == header, "the header is wrong"
    for track_number, number, size in samples:
        expected = mark(track_number, skipped + number)
        assert process.stdout.read(4) == expected, (track_number, number)
        for done in range(4, size, MIB):
            count = min(MIB, size - done)
            assert process.stdout.read(count) == bytes(count), (track_number, number)
    rest, report = process.communicate()
    assert process.returncode == 0 and rest == b"", report
    return report.decode()


def long_episode():
    sound = Track(0, 44100, 1152, [40 + number * 7 % 23 for number in range(138_000)])
    picture = Track(1, 30000, 1001, [90 + number * 11 % 61 for number in range(108_000)])
    tracks = [sound, picture, Track(2, 1, 300, [20] * 12)]
    write_upload("episode", tracks)
    check_output("episode", tracks)

    subprocess.run([PROGRAM, "episode", "episode"], check=True, capture_output=True)
    check_output("episode", tracks)

    before = os.stat("episode")
    subprocess.run([PROGRAM, "episode", "episode"], check=True, capture_output=True)
    after = os.stat("episode")
    assert (after.st_ino, after.st_ctime_ns) == (before.st_ino, before.st_ctime_ns)


def near_four_gib(excess):
    """With every offset narrow, the last of its 12 chunks would start `excess` bytes out of reach.

    The 9 chunks before that are each as small as the 4 bytes that a wide offset adds to the index.
    """
    tracks = [Track(0, 1, 1, [2**31] + [4] * 5), Track(1, 1, 1, [5] + [4] * 5)]
    header_size = len(expected_header(tracks, in_slot_order(tracks)))
    tracks[1].sizes[0] = REACH + excess - header_size - 2**31 - 9 * 4
    write_upload("huge", tracks)
    return tracks


def widening():
    assert "wide offsets" not in check_output("huge", near_four_gib(0))
    assert "wide offsets: 10\n" in check_output("huge", near_four_gib(1))


def excerpts_near_four_gib():
    """The whole recording needs wide offsets, and these excerpts of it don't."""
    tracks = near_four_gib(1)
    later = [track._replace(sizes=track.sizes[1:]) for track in tracks]
    assert "wide offsets" not in check_output("huge", later, "--from", "1", skipped=1)

    earlier = [track._replace(sizes=track.sizes[:5]) for track in tracks]
    assert "wide offsets" not in check_output("huge", earlier, "--to", "5")


def input_with_wide_offsets():
    """The second track is past 4 GiB in the input, and both are within reach in the output."""
    tracks = [Track(0, 1, 1, [10, 20]), Track(1, 1, 1, [30, 40])]
    write_upload("gaps", tracks, gap=3 * 2**30)
    input_size = os.path.getsize("gaps")
    header_size = len(expected_header(tracks, in_slot_order(tracks)))
    assert check_output("gaps", tracks).splitlines() == [
        f"before: playback starts after {input_size} of {input_size} bytes",
        f"after:  playback starts after {header_size + 10 + 30} of {header_size + 100} bytes",
        f"unused bytes left out: {6 * 2**30}",
    ]


def start_saving_huge():
    """Returns a run that has begun to write its temporary file in the folder named saved."""
    near_four_gib(0)
    process = start("huge", "saved/out")
    while not any(entry.stat().st_size > 0 for entry in os.scandir("saved")):
        assert process.poll() is None, process.stderr.read()
        time.sleep(0.001)
    return process


def interruptions():
    os.mkdir("saved")
    process = start_saving_huge()
    process.send_signal(signal.SIGTERM)
    assert process.wait() == -signal.SIGTERM and os.listdir("saved") == []

    process = start_saving_huge()
    os.truncate("huge", MIB)
    assert process.wait() == 2 and os.listdir("saved") == []
    assert b"changed" in process.stderr.read()


def write_endless():
    """Billions of samples, each in a slot of its own, take minutes to put in order."""
    count = 2**32 - 1
    body = struct.pack(">BBII", 1, 0, 2, 0)
    for run in [(count, 1), (count, 1), (1, count)]:
        body += struct.pack(">III", 1, *run)
    body += struct.pack(">III", 1, 20, 0)
    with open("endless", "wb") as file:
        file.write(SIGNATURE + box_header(b"data", count))
        file.seek(count, os.SEEK_CUR)
        file.write(box_header(b"indx", len(body)) + body)


def interruption_while_planning():
    write_endless()
    os.mkdir("planned")
    process = start("endless", "planned/out")
    time.sleep(0.5)
    process.send_signal(signal.SIGTERM)
    assert process.wait() == -signal.SIGTERM
    assert os.listdir("planned") == [], process.stderr.read()


def minute_of_endless():
    write_endless()
    command = [PROGRAM, "--from", "596523:00:00", "--to", "596523:01:00", "endless", "-"]
    result = subprocess.run(command, capture_output=True, check=True, timeout=10)
    assert result.stdout.endswith(box_header(b"data", 120) + bytes(120))
    assert result.stderr.endswith(b"excerpt: kept 120 of 4294967295 samples\n")

    command = [PROGRAM, "--from", "596523:00:00.499", "--to", "596523:01:00.001", "endless", "-"]
    result = subprocess.run(command, capture_output=True, check=True, timeout=10)
    assert result.stderr.endswith(b"excerpt: kept 120 of 4294967295 samples\n")


def growing_input():
    """The run can't finish while its output isn't being read, so the input grows under it."""
    process = start("episode", "-")
    process.stdout.read(1)
    with open("episode", "ab") as file:
        file.write(b"more")
    _, report = process.communicate()
    assert process.returncode == 2 and b"changed" in report, report


def edit_keeping_date(path):
    before = os.stat(path)
    with open(path, "r+b") as file:
        file.seek(20)
        file.write(b"NEW")
    os.utime(path, ns=(before.st_atime_ns, before.st_mtime_ns))


def make_private(path):
    os.chmod(path, 0o600)


def read_start(path):
    with open(path, "rb") as file:
        return file.read(23)


def run_disturbed(output, disturb, path):
    """Stops a run during its save, does something to a file, and returns the run's exit code."""
    write_upload("busy/in", [Track(0, 1, 1, [256 * MIB])])
    write_upload("busy/old", [])
    for name in ["busy/in", "busy/old"]:
        os.chmod(name, 0o644)
    process = start("busy/in", output)
    while not glob.glob("busy/.*") and process.poll() is None:
        time.sleep(0.001)
    process.send_signal(signal.SIGSTOP)
    if not any(os.path.getsize(name) < 128 * MIB for name in glob.glob("busy/.*")):
        # This script was held up until the copy was nearly over.
        process.send_signal(signal.SIGCONT)
        assert process.wait() == 0, process.stderr.read()
        return run_disturbed(output, disturb, path)

    disturb(path)
    process.send_signal(signal.SIGCONT)
    process.communicate()
    assert sorted(os.listdir("busy")) == ["in", "old"]
    return process.returncode


def changes_during_a_save():
    os.mkdir("busy")
    for output in ["busy/in", "busy/old"]:
        assert run_disturbed(output, edit_keeping_date, "busy/in") == 2
        assert read_start("busy/in").endswith(b"NEW") and b"data" in read_start("busy/old")
        assert run_disturbed(output, make_private, output) == 2
        assert os.stat(output).st_mode & 0o777 == 0o600
        assert run_disturbed(output, read_start, output) == 0


long_episode()
growing_input()
widening()
excerpts_near_four_gib()
input_with_wide_offsets()
changes_during_a_save()
interruptions()
interruption_while_planning()
minute_of_endless()
