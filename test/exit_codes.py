#!/usr/bin/env python3
"""Checks when the built program goes ahead and when it refuses, on a real file system."""
import os
from pathlib import Path

from reel import EMPTY_OUTPUT, EMPTY_UPLOAD, expect_exit, write_linked_input

TEXT = b"not a recording\n"
FULL_PATH = '"$PWD/in"'


def wrong_inputs():
    os.mkdir("wrong")
    Path("wrong/text").write_bytes(TEXT)
    expect_exit(1, "wrong/text wrong/new", "isn't a REEL recording")
    expect_exit(2, "wrong/missing wrong/new", "no such file or folder")

    # The index may be at the end, so the input has to be a file.
    os.mkfifo("wrong/pipe")
    expect_exit(2, "wrong/pipe wrong/new", "it's a pipe")
    expect_exit(2, "wrong wrong/new", "it's a folder")

    # The failures left no output, and no temporary file.
    assert sorted(os.listdir("wrong")) == ["pipe", "text"]


def in_place():
    """It goes ahead if the file is only being read."""
    os.mkdir("alone")
    for redirect in ["", "3< alone/in"]:
        Path("alone/in").write_bytes(EMPTY_UPLOAD)
        expect_exit(0, f"alone/in alone/in {redirect}")
        assert Path("alone/in").read_bytes() == EMPTY_OUTPUT and os.listdir("alone") == ["in"]


def excerpt_in_place():
    for name in write_linked_input(EMPTY_OUTPUT) + [FULL_PATH]:
        expect_exit(2, f"--to 1 in {name}", "an excerpt can't replace its input")
        assert Path("in").read_bytes() == EMPTY_OUTPUT


def open_for_writing():
    """A run in place leaves such a file alone, even one that isn't valid yet."""
    for contents in [TEXT, EMPTY_UPLOAD]:
        names = write_linked_input(contents)
        for name in names + [FULL_PATH]:
            expect_exit(2, f"in {name} 3>> in", "another program has it open for writing")
            assert all(Path(each).read_bytes() == contents for each in names)


wrong_inputs()
in_place()
excerpt_in_place()
open_for_writing()
assert b"usage" in expect_exit(0, "--help")
