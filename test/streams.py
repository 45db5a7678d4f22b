#!/usr/bin/env python3
"""Checks that the output of the built program, $PROGRAM, holds the recording and nothing else,
wherever its streams lead. It runs in an empty folder.
"""
import os
import pty
import socket
import subprocess

from reel import EMPTY_OUTPUT, EMPTY_UPLOAD, PROGRAM


# Each of these makes a place to write to, and returns descriptors for reading and writing it.
def file():
    writer = os.open("file", os.O_WRONLY | os.O_CREAT | os.O_TRUNC | os.O_APPEND)
    return os.open("file", os.O_RDONLY), writer


def sockets():
    return [end.detach() for end in socket.socketpair()]


def run(make_place, rest):
    """Runs the command with descriptor 3 at a new place. Returns what got there, and any report."""
    reader, writer = make_place()
    command = ["sh", "-c", f'exec 3>&1 >/dev/null; exec "$PROGRAM" in {rest}']
    result = subprocess.run(command, stdout=writer, stderr=subprocess.PIPE, timeout=60)
    assert result.returncode == 0, (make_place, rest, result.stderr)
    os.close(writer)
    with open(reader, "rb") as place:
        return place.read(), result.stderr


def only_the_recording_arrives():
    os.symlink("/dev/stderr", "link")
    for make_place in [file, os.pipe, sockets]:
        for output in ["- >&3", "/dev/stdout >&3", "/dev/fd/1 >&3"]:
            received, report = run(make_place, output)
            assert received == EMPTY_OUTPUT and report.startswith(b"before: "), (make_place, output)
            assert run(make_place, f"{output} 2>&3") == (EMPTY_OUTPUT, b""), (make_place, output)

    for make_place in [file, os.pipe]:
        for output in ["/dev/stderr", "/dev/fd/3", "link"]:
            assert run(make_place, f"{output} 2>&3") == (EMPTY_OUTPUT, b""), (make_place, output)

    assert run(file, "- >&3 2>file") == (EMPTY_OUTPUT, b"")
    assert run(os.pipe, "- >&3 2>&-") == (EMPTY_OUTPUT, b"")


def the_report_is_printed_elsewhere():
    received, _ = run(os.pipe, "saved >&3 2>&3")
    assert received.startswith(b"before: ")

    screen, terminal = pty.openpty()
    subprocess.run([PROGRAM, "in", "-"], stdout=terminal, stderr=terminal, check=True)
    os.write(terminal, b"the end")
    shown = b""
    while not shown.endswith(b"the end"):
        shown += os.read(screen, 1000)
    assert b"before: " in shown


with open("in", "wb") as upload:
    upload.write(EMPTY_UPLOAD)
only_the_recording_arrives()
the_report_is_printed_elsewhere()
