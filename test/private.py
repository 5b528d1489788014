#!/usr/bin/env python3
"""Checks that $PROGRAM's output is no more open than its input, on a real disk."""
import itertools
import os
import shutil
import stat
import subprocess
from pathlib import Path

TEXT = b"The key is under the third pot.\n"


def run(line):
    subprocess.run(line, shell=True, check=True)


def start(files):
    """Moves to an empty folder, and makes each file that has a mode."""
    os.chdir(TOP)
    shutil.rmtree("work", ignore_errors=True)
    os.mkdir("work")
    os.chdir("work")
    for name, contents, mode in files:
        if mode is not None:
            Path(name).write_bytes(contents)
            os.chmod(name, mode)


def expect(name, contents, mode, line):
    found = stat.S_IMODE(os.stat(name).st_mode)
    assert found == mode, f"{name} has mode {found:o}, and not {mode:o}, after: {line}"
    assert Path(name).read_bytes() == contents, f"{name} is wrong after: {line}"


os.umask(0o022)
TOP = os.getcwd()
COMPRESS, DECOMPRESS = '"$PROGRAM" compress -m 256K', '"$PROGRAM" decompress'
archive = subprocess.check_output(f"{COMPRESS} - -", shell=True, input=TEXT)
COMMANDS = [(COMPRESS, TEXT, archive), (DECOMPRESS, archive, TEXT)]

# The input's mode, the output's before, and the output's after.
MODES = [
    (0o600, None, 0o600),
    (0o400, None, 0o600),
    (0o640, None, 0o640),
    (0o755, None, 0o644),
    (0o600, 0o644, 0o600),
    (0o644, 0o600, 0o600),
]

for (command, given, made), (mode, before, after), source in itertools.product(
    COMMANDS, MODES, ["in", "- < in"]
):
    start([("in", given, mode), ("out", b"old", before)])
    line = f"{command} {source} out {'--force' if before else ''}"
    run(line)
    expect("out", made, after, line)
    expect("in", given, mode, line)

# A pipe hides its source.
for command, given, made in COMMANDS:
    start([("in", given, 0o600)])
    run(f"cat in | {command} - out")
    expect("out", made, 0o644, "a pipe")

# It makes no difference how either file is named. Each of these writes `out`.
INPUTS = [
    "{} in",
    "ln -s in link && {} link",
    "{} /dev/stdin < in",
    "{} /dev/fd/3 3< in",
    "{} - 0<> in",
    "exec < in && ln in kept && rm in && {} -",
    "exec < in && rm in && {} -",
]
OUTPUTS = [
    ("out", None),
    ("out --force", None),
    ("out --force", 0o666),
    ("folder/link --force", None),
    ("folder/link --force", 0o666),
]

for (command, given, made), source, (target, before) in itertools.product(
    COMMANDS, INPUTS, OUTPUTS
):
    start([("in", given, 0o640), ("out", b"old", before)])
    os.mkdir("folder")
    os.symlink("../out", "folder/link")
    line = f"{source.format(command)} {target}"
    run(line)
    expect("out", made, 0o640, line)
    assert Path("folder/link").is_symlink()

# A stream keeps its mode, even if it's a file that the shell opened.
STREAMS = [
    "- > out",
    "/dev/stdout -f > out",
    "/dev/stderr -f 2> out",
    "/dev/fd/3 -f 3> out",
    "link -f > out",
]

for (command, given, made), target in itertools.product(COMMANDS, STREAMS):
    start([("in", given, 0o600)])
    os.symlink("/dev/stdout", "link")
    run(f"{command} in {target}")
    expect("out", made, 0o644, target)

start([("in", TEXT, 0o600)])
os.mkfifo("pipe")
run(f"timeout 60 cat pipe > out & {COMPRESS} in pipe --force && wait")
assert Path("out").read_bytes() == archive and os.stat("pipe").st_mode == stat.S_IFIFO | 0o644

# A replaced file keeps its owner only if the input lets them in. Only root can give a file away.
THEM = 4242
OWNERS = [  # The input's mode and owner, how it's given, and the output's owner and mode.
    (0o600, 0, "{} in", 0, 0o600),
    (0o600, 0, "{} - < in", 0, 0o600),
    (0o640, THEM + 1, "{} in", 0, 0o600),
    (0o644, 0, "{} in", THEM, 0o644),
    (0o600, THEM, "{} in", THEM, 0o600),
    (0o600, THEM, "{} - < in", THEM, 0o600),
    (0o600, 0, "cat in | {} -", THEM, 0o664),
    (0o600, 0, "mkfifo -m 600 pipe; timeout 60 cp in pipe & {} pipe", THEM, 0o664),
]

for (command, given, made), (mode, owner, source, keeper, after) in itertools.product(
    COMMANDS, OWNERS if os.geteuid() == 0 else []
):
    start([("in", given, mode), ("out", b"old", 0o664)])
    os.chown("in", owner, 0)
    os.chown("out", THEM, THEM)
    line = f"{source.format(command)} out --force"
    run(line)
    expect("out", made, after, line)
    found = os.stat("out")
    assert (found.st_uid, found.st_gid) == (keeper, THEM), f"{found.st_uid} owns it after: {line}"
