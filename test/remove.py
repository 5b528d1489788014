#!/usr/bin/env python3
"""Tries $PROGRAM's --remove on real files."""
import ctypes
import os
import subprocess
from pathlib import Path

PR_CAPBSET_DROP, CAP_DAC_OVERRIDE, CAP_DAC_READ_SEARCH = 24, 1, 2


def obey_permissions():
    """Root would ignore modes. For any other user, this does nothing."""
    for capability in (CAP_DAC_OVERRIDE, CAP_DAC_READ_SEARCH):
        ctypes.CDLL(None).prctl(PR_CAPBSET_DROP, capability, 0, 0, 0)


def cmc(line, code=0):
    done = subprocess.run(
        f'"$PROGRAM" {line}', shell=True, capture_output=True, preexec_fn=obey_permissions
    )
    assert done.returncode == code, (line, done.returncode, done.stderr)
    return done


def removes(line):
    done = cmc(f"compress -m 1M --remove {line}")
    assert done.stdout + done.stderr == b"", (line, done)


def refuses(line):
    """Returns the message, once it has seen that no name came or went."""
    before = sorted(Path().rglob("*"))
    done = cmc(f"compress -m 1M --remove {line}", code=2)
    assert b"--remove" in done.stderr and done.stdout == b"", (line, done)
    assert sorted(Path().rglob("*")) == before, line
    return done.stderr


def streams_and_links_are_refused():
    Path("file").write_text("one")
    Path("other").write_text("two")
    os.mkfifo("pipe")
    for name, target in [("soft", "file"), ("alias", "in"), ("nowhere", "x"), ("fd", "/dev/fd/3")]:
        os.symlink(target, name)
    for source in ["-", "/dev/stdin", "/dev/fd/0", "soft", "alias", "alias/", "nowhere", "pipe"]:
        refuses(f"{source} out < file")
    for output in ["-", "/dev/stdout", "/dev/fd/3", "/proc/self/fd/3", "fd", "pipe", "/dev/null"]:
        for rest in ["", "3>> other >&3"]:
            for force in ["", "--force"]:
                refuses(f"file {output} {force} 3>&1 {rest}")
    refuses("file /dev/fd/99")
    assert Path("file").read_text() == "one" and Path("other").read_text() == "two"


def a_file_goes_from_wherever_it_may():
    os.mkdir("drop", 0o300)
    os.symlink("in", "alias")
    os.symlink("in/packed", "out")
    for name in ["drop/file", "alias/file", "n" * 255, os.fsdecode(b"\xff")]:
        Path(name).write_text("one")
        os.chmod(name, 0o400)
        removes(f"{name} out --force")
        assert not os.path.lexists(name) and cmc("decompress in/packed -").stdout == b"one"
        os.remove("in/packed")
    os.chmod("drop", 0o700)


os.umask(0o022)
TOP = os.getcwd()
for number, case in enumerate([
    streams_and_links_are_refused,
    a_file_goes_from_wherever_it_may,
]):
    os.makedirs(f"{TOP}/{number}/in")
    os.chdir(f"{TOP}/{number}")
    case()
