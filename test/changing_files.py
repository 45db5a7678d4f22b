#!/usr/bin/env python3
"""Checks that the built program notices when its files change during a run."""
import glob
import os
import signal
import time

from reel import MIB, SOUND, Track, start, start_saving_huge, write_upload


def growing_input():
    """The run can't finish while its output isn't being read, so the input grows under it."""
    write_upload("growing", [Track(SOUND, 1, 1, [16 * MIB])])
    process = start("growing", "-")
    process.stdout.read(1)
    with open("growing", "ab") as file:
        file.write(b"more")
    _, report = process.communicate()
    assert process.returncode == 2 and b"changed" in report, report


def shrinking_input():
    process = start_saving_huge("huge", "saved")
    os.truncate("huge", MIB)
    assert process.wait() == 2 and os.listdir("saved") == []
    assert b"changed" in process.stderr.read()


def edit_keeping_date(path):
    before = os.stat(path)
    with open(path, "r+b") as file:
        file.seek(20)
        file.write(b"NEW")
    os.utime(path, ns=(before.st_atime_ns, before.st_mtime_ns))


def make_private(path):
    os.chmod(path, 0o600)


def read_start(path):
    with open(path, "rb") as file:
        return file.read(23)


def run_disturbed(output, disturb, path):
    """Stops a run during its save, does something to a file, and returns the run's exit code."""
    write_upload("busy/in", [Track(SOUND, 1, 1, [256 * MIB])])
    write_upload("busy/old", [])
    for name in ["busy/in", "busy/old"]:
        os.chmod(name, 0o644)
    process = start("busy/in", output)
    while not glob.glob("busy/.*") and process.poll() is None:
        time.sleep(0.001)
    process.send_signal(signal.SIGSTOP)
    if not any(os.path.getsize(name) < 128 * MIB for name in glob.glob("busy/.*")):
        # This script was held up until the copy was nearly over.
        process.send_signal(signal.SIGCONT)
        assert process.wait() == 0, process.stderr.read()
        return run_disturbed(output, disturb, path)

    disturb(path)
    process.send_signal(signal.SIGCONT)
    process.communicate()
    assert sorted(os.listdir("busy")) == ["in", "old"]
    return process.returncode


def changes_during_a_save():
    os.mkdir("busy")
    for output in ["busy/in", "busy/old"]:
        assert run_disturbed(output, edit_keeping_date, "busy/in") == 2
        assert read_start("busy/in").endswith(b"NEW") and b"data" in read_start("busy/old")
        assert run_disturbed(output, make_private, output) == 2
        assert os.stat(output).st_mode & 0o777 == 0o600
        assert run_disturbed(output, read_start, output) == 0


growing_input()
shrinking_input()
changes_during_a_save()
