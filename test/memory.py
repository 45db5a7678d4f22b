#!/usr/bin/env python3
"""Checks that the built program never holds a recording's samples in memory.

A child's peak resident memory starts from its parent's, so this is a small script of its own.
"""
import os
import subprocess
import sys

from reel import MIB, PICTURE, PROGRAM, SIGNATURE, SOUND, box_header, write_uniform_upload

# Each track is four times this limit, so the program can't be holding even one of them.
MEMORY_LIMIT = 48 * MIB
TRACK_SIZE = 4 * MEMORY_LIMIT


def run(*arguments, report=None):
    """Checks a run's peak memory, and returns its exit code and how many bytes it printed."""
    process = subprocess.Popen([PROGRAM, *arguments], stdout=subprocess.PIPE, stderr=report)
    printed = sum(len(piece) for piece in iter(lambda: process.stdout.read(MIB), b""))
    _, status, usage = os.wait4(process.pid, 0)
    process.returncode = os.waitstatus_to_exitcode(status)
    peak = usage.ru_maxrss * (1 if sys.platform == "darwin" else 1024)
    assert peak < MEMORY_LIMIT, f"{arguments} took {peak // MIB} MiB"
    return process.returncode, printed


def copies(sample_size):
    write_uniform_upload("in", [SOUND, PICTURE], 1, TRACK_SIZE // sample_size, sample_size)
    exit_code, printed = run("in", "-")
    assert exit_code == 0 and printed > 2 * TRACK_SIZE
    assert run("in", "in") == (0, 0) and os.path.getsize("in") == printed
    assert run("in", "-") == (0, printed)
    os.remove("in")


def five_minutes_of_uncompressed_sound():
    write_uniform_upload("sound", [SOUND, SOUND], 48_000, 48_000 * 300, 2)
    with open("report", "w+") as report:
        assert run("sound", "-", report=report) == (0, 57_604_939)
        report.seek(0)
        assert "after:  playback starts after 100939 of 57604939 bytes\n" in report.read()

    # Each half second of the two tracks has 96,000 bytes of samples, and two offsets.
    for options, seconds in [(["--from", "1"], 299), (["--from", "2:00", "--to", "3:00"], 60)]:
        assert run(*options, "sound", "-") == (0, 139 + 2 * seconds * (96_000 + 8))


def samples_tagged_as_the_index():
    with open("swapped", "wb") as file:
        file.write(SIGNATURE + box_header(b"data", 0) + box_header(b"indx", 2 * TRACK_SIZE))
        file.truncate(file.tell() + 2 * TRACK_SIZE)
    assert run("swapped", "-") == (1, 0)


copies(sample_size=TRACK_SIZE)
copies(sample_size=4096)
five_minutes_of_uncompressed_sound()
samples_tagged_as_the_index()
