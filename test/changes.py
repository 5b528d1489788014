#!/usr/bin/env python3
"""Changes $PROGRAM's input, on a real disk, while it's being compressed."""
import itertools
import os
import random
import shutil
import signal
import subprocess
import threading
import time
from pathlib import Path

from helpers import cmc, run_cases

NOISE = random.Random(1).randbytes(1_500_000)
NEW_YEAR = (1_577_836_800, 1_577_836_800)


def compress_while(line, meddle):
    """Calls `meddle` once the first block is written. Returns the exit code and the messages."""
    command = f'exec "$PROGRAM" compress -m 1M {line}'
    with subprocess.Popen(command, shell=True, stderr=subprocess.PIPE, text=True) as child:
        while not any(draft.stat().st_size > 1000 for draft in Path().glob(".out*")):
            assert child.poll() is None, (line, child.stderr.read())
            time.sleep(0.005)
        child.send_signal(signal.SIGSTOP)
        try:
            meddle()
        finally:
            child.send_signal(signal.SIGCONT)
        errors = child.stderr.read()
    return child.returncode, errors


def changed(name):
    return 2, f'cmc: "{name}": it has changed since it was read\n'


def write_dated(name, text):
    Path(name).write_text(text)
    os.utime(name, NEW_YEAR)


def a_new_version_with_the_old_time_is_not_removed():
    def replace():
        # On ext4 the new file gets the old one's inode number.
        os.remove("in/a")
        write_dated("in/a", "version 1.0.2")

    Path("in/z").write_bytes(NOISE)
    Path("out").write_text("older")
    for meddle in [replace, lambda: write_dated("in/a", "version 1.0.2")]:
        write_dated("in/a", "version 1.0.1")
        result = compress_while("in out --force --remove", meddle)
        assert result == changed("in/a"), result
        assert Path("in/a").read_text() == "version 1.0.2" and Path("out").read_text() == "older"


def write_in_place(name, mode, contents):
    with open(name, mode) as file:
        file.write(contents)


def a_file_that_changes_while_it_is_read_fails_the_run():
    sources = [("in/f", "in/f"), ("in", "in/f")]
    sources += [(f"- {how} in/f", "standard input") for how in ["<", "0<>"]]
    edits = [("r+b", NOISE[::-1]), ("ab", b"one more line\n"), ("wb", b"rotated\n")]
    for (source, name), (mode, contents) in itertools.product(sources, edits):
        Path("in/f").write_bytes(NOISE)
        result = compress_while(f"{source} out", lambda: write_in_place("in/f", mode, contents))
        assert result == changed(name) and os.listdir() == ["in"], (source, mode, result)

    # A stream gets no complete archive. The shell writes this one where a draft would be.
    for source, name in sources:
        Path("in/f").write_bytes(NOISE)
        result = compress_while(f"{source} - > .out", lambda: write_in_place("in/f", *edits[0]))
        assert result == changed(name), (source, result)
        cmc("decompress .out back", code=1)
        os.remove(".out")


def a_new_private_file_is_skipped():
    Path("in/z").write_bytes(NOISE)
    result = compress_while("in out", lambda: Path("in/new").touch(0o600))
    assert result == (0, 'cmc: "in/new": skipped, since it appeared during the run\n'), result
    assert os.stat("out").st_mode & 0o777 == 0o644


def entries_can_come_and_go_while_the_folder_is_looked_at():
    def churn():
        while not is_over.is_set():
            for number in range(50):
                os.makedirs(f"in/{number}/inner")
            for number in range(50):
                shutil.rmtree(f"in/{number}")

    Path("in/z").write_bytes(NOISE)
    is_over, thread = threading.Event(), threading.Thread(target=churn)
    try:
        code, errors = compress_while("in out", thread.start)
    finally:
        is_over.set()
        thread.join()
    assert code == 0 and all("appeared during the run" in line for line in errors.splitlines())


run_cases(
    a_new_version_with_the_old_time_is_not_removed,
    a_file_that_changes_while_it_is_read_fails_the_run,
    a_new_private_file_is_skipped,
    entries_can_come_and_go_while_the_folder_is_looked_at,
)
