#!/usr/bin/env python3
"""Checks where $PROGRAM can save a file, and that a run that's stopped leaves nothing behind."""
import os
import signal
import subprocess
from pathlib import Path

from helpers import cmc, run_cases


def a_new_output_can_be_in_another_folder():
    Path("file").write_text("abc")
    cmc("compress -m 256K file in/new")
    assert Path("in/new").read_bytes() == cmc("compress -m 256K - - < file").stdout
    assert os.stat("in/new").st_mode == 0o100644


def that_folder_need_not_be_listable():
    os.mkdir("drop", 0o300)
    try:
        for output in ["new", "forced --force"]:
            cmc(f"compress -m 256K - drop/{output}", input=b"abc")
    finally:
        os.chmod("drop", 0o700)
    assert sorted(os.listdir("drop")) == ["forced", "new"]


def the_name_of_a_folder_is_not_taken_for_a_file():
    Path("file").write_text("abc")
    for output in ["absent/", "absent/.", "absent/new"]:
        cmc(f"compress -m 256K file {output}", code=2)
        assert not os.path.lexists("absent")


def a_stopped_run_leaves_nothing_behind():
    # Neither input ends, so the run can't finish first. /dev/zero never makes it wait.
    runs = [("yes | {} -", signal.SIGTERM, 2)]
    runs += [("{} /dev/zero", stop, 1) for stop in [signal.SIGHUP, signal.SIGINT, signal.SIGTERM]]
    for source, stop, seconds in runs:
        command = f'timeout --preserve-status -s {stop.value} {seconds} "$PROGRAM" compress -m 1M'
        done = subprocess.run(f"{source.format(command)} in/out", shell=True, capture_output=True)
        assert done.returncode == 128 + stop and os.listdir("in") == [], (source, stop, done)


run_cases(
    a_new_output_can_be_in_another_folder,
    that_folder_need_not_be_listable,
    the_name_of_a_folder_is_not_taken_for_a_file,
    a_stopped_run_leaves_nothing_behind,
)
