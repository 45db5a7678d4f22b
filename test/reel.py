"""What the scripts share: the built program, $PROGRAM, and a model of FORMAT.md to make its files.

Each script runs in an empty folder. Large recordings are sparse, so they take little disk space.
memory.py imports this, so keep it small and have it do no work when it's imported.
"""
import itertools
import os
import struct
import subprocess
import time
from collections import namedtuple
from pathlib import Path

PROGRAM = os.environ["PROGRAM"]
SIGNATURE = b"REEL\0\0\0\1"
SOUND, PICTURE, CHAPTERS = range(3)
REACH = 2**32 - 1
MIB = 2**20

# A recording with no tracks, before and after.
EMPTY_UPLOAD = b"REEL\0\0\0\1data\0\0\0\0\0\0\0\0indx\0\0\0\0\0\0\0\1\0"
EMPTY_OUTPUT = b"REEL\0\0\0\1indx\0\0\0\0\0\0\0\1\0data\0\0\0\0\0\0\0\0"

Track = namedtuple("Track", "kind rate duration sizes")
Chunk = namedtuple("Chunk", "sample_count offset")


def runs(values):
    pairs = [(len(list(same)), value) for value, same in itertools.groupby(values)]
    return struct.pack(">I", len(pairs)) + b"".join(struct.pack(">II", *pair) for pair in pairs)


def box_header(tag, size):
    return tag + struct.pack(">Q", size)


def index_box(tracks, chunks):
    body = bytes([len(tracks)])
    for track, own in zip(tracks, chunks):
        body += struct.pack(">BII", track.kind, track.rate, 0)
        body += runs([track.duration] * len(track.sizes)) + runs(track.sizes)
        body += runs(chunk.sample_count for chunk in own)
        narrow = [chunk.offset for chunk in own if chunk.offset <= REACH]
        wide = [chunk.offset for chunk in own if chunk.offset > REACH]
        body += struct.pack(f">I{len(narrow)}I", len(narrow), *narrow)
        body += struct.pack(f">I{len(wide)}Q", len(wide), *wide)
    return box_header(b"indx", len(body)) + body


def mark(track_number, sample_number):
    """A sample begins with its mark, and the rest of it is zeros."""
    return struct.pack(">I", (track_number + 1) << 24 | sample_number)


def write_upload(path, tracks, gap=0):
    """Writes one track after another, each after `gap` unused bytes, and then the index."""
    with open(path, "wb") as file:
        file.write(SIGNATURE + box_header(b"data", sum(gap + sum(track.sizes) for track in tracks)))
        chunks = []
        for track_number, track in enumerate(tracks):
            file.seek(gap, os.SEEK_CUR)
            chunks.append([Chunk(len(track.sizes), file.tell())])
            for number, size in enumerate(track.sizes):
                file.write(mark(track_number, number))
                if size < MIB:
                    file.write(bytes(size - 4))
                else:
                    file.seek(size - 4, os.SEEK_CUR)
        file.write(index_box(tracks, chunks))


def write_uniform_upload(path, kinds, rate, count, sample_size):
    """Writes `count` samples of zeros for each track, a tick long each, and then the index.

    It never lists the samples, so there may be billions.
    """
    track_size = count * sample_size
    index = bytes([len(kinds)])
    for number, kind in enumerate(kinds):
        index += struct.pack(">BII", kind, rate, 0)
        for run in [(count, 1), (count, sample_size), (1, count)]:
            index += struct.pack(">III", 1, *run)
        index += struct.pack(">III", 1, 20 + number * track_size, 0)
    with open(path, "wb") as file:
        file.write(SIGNATURE + box_header(b"data", len(kinds) * track_size))
        file.seek(len(kinds) * track_size, os.SEEK_CUR)
        file.write(box_header(b"indx", len(index)) + index)


def write_endless(path):
    """Billions of samples, each in a slot of its own, take minutes to put in order."""
    write_uniform_upload(path, [SOUND], rate=2, count=2**32 - 1, sample_size=1)


def start(*arguments):
    return subprocess.Popen([PROGRAM, *arguments], stdout=subprocess.PIPE, stderr=subprocess.PIPE)


def start_saving_huge(input_path, folder):
    """Writes a 4 GiB input, and returns a run of it that has begun its save, in a new folder."""
    os.mkdir(folder)
    write_uniform_upload(input_path, [SOUND, PICTURE], rate=1, count=2, sample_size=2**30)
    process = start(input_path, f"{folder}/out")
    while not any(entry.stat().st_size > 0 for entry in os.scandir(folder)):
        assert process.poll() is None, process.stderr.read()
        time.sleep(0.001)
    return process


def expect_exit(exit_code, arguments, message=""):
    """Runs the command in a shell, checks its exit code and its message, and returns its output."""
    result = subprocess.run(f'"$PROGRAM" {arguments}', shell=True, capture_output=True, timeout=60)
    assert result.returncode == exit_code, (arguments, result.returncode, result.stderr)
    assert message.encode() in result.stderr, (arguments, result.stderr)
    return result.stdout


def write_linked_input(contents):
    """Writes the file named in, with a hard link and a symbolic one. Returns the three names."""
    for name in ["in", "hard", "soft"]:
        Path(name).unlink(missing_ok=True)
    Path("in").write_bytes(contents)
    os.link("in", "hard")
    os.symlink("in", "soft")
    return ["in", "hard", "soft"]
