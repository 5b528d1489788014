#!/usr/bin/env python3
"""Checks that $PROGRAM's output is no more open than its input, on a real disk."""
import itertools
import os
import shutil
import stat
import subprocess
from pathlib import Path

TEXT = b"The key is under the third pot.\n"


def run(line):
    subprocess.run(line, shell=True, check=True)


def start(files):
    """Moves to an empty folder, and makes each file that has a mode."""
    os.chdir(TOP)
    shutil.rmtree("work", ignore_errors=True)
    os.mkdir("work")
    os.chdir("work")
    for name, contents, mode in files:
        if mode is not None:
            Path(name).write_bytes(contents)
            os.chmod(name, mode)


def expect(name, contents, mode, line):
    found = stat.S_IMODE(os.stat(name).st_mode)
    assert found == mode, f"{name} has mode {found:o}, and not {mode:o}, after: {line}"
    assert Path(name).read_bytes() == contents, f"{name} is wrong after: {line}"


os.umask(0o022)
TOP = os.getcwd()
COMPRESS, DECOMPRESS = '"$PROGRAM" compress -m 256K', '"$PROGRAM" decompress'
archive = subprocess.check_output(f"{COMPRESS} - -", shell=True, input=TEXT)
COMMANDS = [(COMPRESS, TEXT, archive), (DECOMPRESS, archive, TEXT)]

# The input's mode, the output's before, and the output's after.
MODES = [
    (0o600, None, 0o600),
    (0o400, None, 0o600),
    (0o640, None, 0o640),
    (0o755, None, 0o644),
    (0o600, 0o644, 0o600),
    (0o644, 0o600, 0o600),
]

for (command, given, made), (mode, before, after), source in itertools.product(
    COMMANDS, MODES, ["in", "- < in"]
):
    start([("in", given, mode), ("out", b"old", before)])
    line = f"{command} {source} out {'--force' if before else ''}"
    run(line)
    expect("out", made, after, line)
    expect("in", given, mode, line)

# A pipe hides its source.
for command, given, made in COMMANDS:
    start([("in", given, 0o600)])
    run(f"cat in | {command} - out")
    expect("out", made, 0o644, "a pipe")
