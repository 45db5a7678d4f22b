#!/usr/bin/env python3
"""Checks that a signal ends the built program, and leaves no file behind."""
import os
import signal
import time

from reel import start, start_saving_huge, write_endless


def interruption_while_saving():
    process = start_saving_huge("huge", "saved")
    process.send_signal(signal.SIGTERM)
    assert process.wait() == -signal.SIGTERM and os.listdir("saved") == []


def interruption_while_planning():
    write_endless("endless")
    os.mkdir("planned")
    process = start("endless", "planned/out")
    time.sleep(0.5)
    process.send_signal(signal.SIGTERM)
    assert process.wait() == -signal.SIGTERM
    assert os.listdir("planned") == [], process.stderr.read()


interruption_while_saving()
interruption_while_planning()
