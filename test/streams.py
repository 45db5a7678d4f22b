#!/usr/bin/env python3
"""Checks that the built program's output holds the recording and nothing else, and that its input
is safe, wherever its streams lead.
"""
import itertools
import os
import pty
import socket
import subprocess
from pathlib import Path

from reel import EMPTY_OUTPUT, EMPTY_UPLOAD, PROGRAM, expect_exit, write_linked_input


# Each of these makes a place to write to, and returns descriptors for reading and writing it.
def file():
    writer = os.open("file", os.O_WRONLY | os.O_CREAT | os.O_TRUNC | os.O_APPEND)
    return os.open("file", os.O_RDONLY), writer


def sockets():
    return [end.detach() for end in socket.socketpair()]


def run(make_place, rest):
    """Runs the command with descriptor 3 at a new place. Returns what got there, and any report."""
    reader, writer = make_place()
    command = ["sh", "-c", f'exec 3>&1 >/dev/null; exec "$PROGRAM" in {rest}']
    result = subprocess.run(command, stdout=writer, stderr=subprocess.PIPE, timeout=60)
    assert result.returncode == 0, (make_place, rest, result.stderr)
    os.close(writer)
    with open(reader, "rb") as place:
        return place.read(), result.stderr


def only_the_recording_arrives():
    Path("in").write_bytes(EMPTY_UPLOAD)
    os.symlink("/dev/stderr", "link")
    for make_place in [file, os.pipe, sockets]:
        for output in ["- >&3", "/dev/stdout >&3", "/dev/fd/1 >&3"]:
            received, report = run(make_place, output)
            assert received == EMPTY_OUTPUT and report.startswith(b"before: "), (make_place, output)
            assert run(make_place, f"{output} 2>&3") == (EMPTY_OUTPUT, b""), (make_place, output)

    for make_place in [file, os.pipe]:
        for output in ["/dev/stderr", "/dev/fd/3", "link"]:
            assert run(make_place, f"{output} 2>&3") == (EMPTY_OUTPUT, b""), (make_place, output)

    for redirects in ["> out", "> out 2>&1"]:
        expect_exit(0, f"in - {redirects}")
        assert Path("out").read_bytes() == EMPTY_OUTPUT, redirects

    assert run(file, "- >&3 2>file") == (EMPTY_OUTPUT, b"")
    assert run(os.pipe, "- >&3 2>&-") == (EMPTY_OUTPUT, b"")


def the_report_is_printed_elsewhere():
    Path("in").write_bytes(EMPTY_UPLOAD)
    received, _ = run(os.pipe, "saved >&3 2>&3")
    assert received.startswith(b"before: ")

    screen, terminal = pty.openpty()
    subprocess.run([PROGRAM, "in", "-"], stdout=terminal, stderr=terminal, check=True)
    os.write(terminal, b"the end")
    shown = b""
    while not shown.endswith(b"the end"):
        shown += os.read(screen, 1000)
    assert b"before: " in shown


def a_failure_is_always_printed():
    Path("text").write_text("not a recording\n")
    expect_exit(1, "text - > out 2>&1")
    assert "isn't a REEL recording" in Path("out").read_text()


def nothing_is_printed_into_the_input():
    """That would damage it, however the stream and the file are named."""
    names = write_linked_input(EMPTY_OUTPUT)
    for stream in ["- 1", "/dev/stdout 1", "/dev/fd/1 1", "/dev/fd/3 3"]:
        for redirect, name in itertools.product([">>", "<>"], names):
            arguments = f"{name} {stream}{redirect} in"
            expect_exit(2, arguments)
            assert Path("in").read_bytes() == EMPTY_OUTPUT, arguments
            expect_exit(2, f"--to 1 {arguments}", "an excerpt can't replace its input")
            assert Path("in").read_bytes() == EMPTY_OUTPUT, arguments


def standard_error_is_not_an_uploader():
    """A run in place goes ahead, since its refusal would be printed into the recording."""
    # It has no hard link, since a development build prints a warning about one during the save.
    Path("logged").write_bytes(EMPTY_UPLOAD)
    expect_exit(0, "logged logged 2>> logged")
    assert Path("logged").read_bytes() == EMPTY_OUTPUT


only_the_recording_arrives()
the_report_is_printed_elsewhere()
a_failure_is_always_printed()
nothing_is_printed_into_the_input()
standard_error_is_not_an_uploader()
