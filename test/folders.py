#!/usr/bin/env python3
"""Tries $PROGRAM on real folders."""
import hashlib
import os
import random
import signal
import socket
import stat
import subprocess
import tarfile
import time
from pathlib import Path

from helpers import PROGRAM, cmc, run_cases


def describe(name, parent=None):
    """Returns all that an archive keeps. It goes by descriptors, so a path can have any length."""
    details = os.lstat(name, dir_fd=parent)
    if stat.S_ISLNK(details.st_mode):
        return os.readlink(name, dir_fd=parent)
    opened = os.open(name, os.O_RDONLY, dir_fd=parent)
    if stat.S_ISDIR(details.st_mode):
        contents = {inner: describe(inner, opened) for inner in os.listdir(opened)}
    else:
        contents = os.read(opened, details.st_size)
    os.close(opened)
    return details.st_mode & 0o777, details.st_mtime_ns // 10**9, contents


def write_noise():
    for name in "abc":
        Path("in", name).write_bytes(random.Random(name).randbytes(100_000))
    cmc("compress in packed -m 1M")


def odd_entries_come_back():
    for name in [b"\xff", "\U0010feff".encode(), b"\xc3", b"a\nb", b"-x", b".git", b"n" * 255]:
        Path("in", os.fsdecode(name)).write_bytes(name)
    for number, target in enumerate([b"/", b"../..", b"a/./b//", b"\xff", b"t" * 4095]):
        os.symlink(target, f"in/link{number}")
    os.link("in/-x", "in/hard")
    os.chmod("in/-x", 0o4555)
    os.utime("in/.git", ns=(0, -1_500_000_000))
    deep = os.open("in", os.O_RDONLY)
    for _ in range(150):
        os.mkdir("d" * 40, dir_fd=deep)
        deep = os.open("d" * 40, os.O_RDONLY, dir_fd=deep)
    os.utime("in", (0, 1 << 32))
    os.symlink("in", "alias")
    os.mkdir("drop", 0o300)

    cmc("compress alias packed -m 1M")
    for output, umask in [("out/", 0o077), ("drop/out", 0), ("o" * 255, 0o777)]:
        cmc(f"decompress packed {output}", umask=umask)
        assert describe(output) == describe("in")
    os.chmod("drop", 0o700)
    assert os.stat("out/hard").st_nlink == 1 and not os.stat("out/hard").st_mode & stat.S_ISUID
    for spelling, name in [(r"\xff", b"\xff"), ("\U0010feff", "\U0010feff".encode()), ("-x", b"-x")]:
        assert cmc(f"decompress packed - --only='{spelling}'").stdout == name


def special_files_are_named():
    os.mkfifo("in/pipe")
    socket.socket(socket.AF_UNIX).bind("in/socket")
    errors = cmc("compress in packed -m 1M").stderr
    assert b"in/pipe" in errors and b"in/socket" in errors and cmc("list packed").stdout == b""


def an_archive_inside_is_refused():
    os.symlink("in", "alias")
    os.symlink("in/new", "dangling")
    for output in ["alias/new", "dangling -f", "- > in/a", "/dev/fd/3 -f 3> in/a", "$PWD/in/new"]:
        assert b"inside" in cmc(f"compress -m 1M in {output}", code=2).stderr, output
    assert os.listdir("in") == ["a"] and os.stat("in/a").st_size == 0
    for stream in ["/dev/stdout", "/dev/fd/3 3>&1 > /dev/null"]:
        assert cmc(f"compress -m 1M in {stream}").stdout == cmc("compress -m 1M in/ -").stdout


def later_damage_stops_only_what_needs_it():
    write_noise()
    packed = bytearray(Path("packed").read_bytes())
    packed[-100] ^= 1
    Path("packed").write_bytes(packed)
    assert cmc("list - < packed").stdout == b"f 100000 a\nf 100000 b\nf 100000 c\n"
    assert cmc("decompress packed - --only b").stdout == Path("in/b").read_bytes()
    cmc("decompress packed out --only c", code=1)
    cmc("decompress packed out", code=1)
    assert sorted(os.listdir()) == ["in", "packed"]


def an_unfinished_restore_is_private_and_is_cleared_away():
    write_noise()
    for stop in [signal.SIGTERM, signal.SIGKILL]:
        with subprocess.Popen([PROGRAM, "decompress", "-", "out"], stdin=subprocess.PIPE) as child:
            child.stdin.write(Path("packed").read_bytes()[:-1])
            child.stdin.flush()
            while not list(Path().glob(".*/**/c")):
                assert child.poll() is None
                time.sleep(0.05)
            [hidden] = Path().glob(".*")
            assert hidden.stat().st_mode & 0o077 == 0
            child.send_signal(stop)
            assert child.wait() == -stop
        assert not os.path.lexists("out") and hidden.exists() == (stop == signal.SIGKILL)
    cmc("decompress packed out")
    assert sorted(os.listdir()) == ["in", "out", "packed"] and describe("out") == describe("in")


def a_source_tree_does_as_well_as_its_tar_and_its_format_is_pinned():
    words = "reader writer table index block model mixer header cache window".split()
    for number in range(300):
        package, name = words[number % 7], f"{words[number % 10]}_{words[number // 30]}{number}"
        path = Path("in", package, f"{name}.go")
        path.parent.mkdir(exist_ok=True)
        lines = [f"func {words[n * number % 10]}() int {{ return {n * number} }}\n" for n in range(9)]
        path.write_text(f"// {name}\npackage {package}\n" + "".join(lines[: number % 9]))
    for path in [Path("in"), *Path("in").rglob("*")]:
        os.utime(path, (0, 1_700_000_000))
    with tarfile.open("in.tar", "w", format=tarfile.GNU_FORMAT) as tar:
        tar.add("in", ".")

    packed = cmc("compress in - -m 4M").stdout
    assert len(packed) <= 1.01 * len(cmc("compress in.tar - -m 4M").stdout)
    assert hashlib.sha256(packed).hexdigest()[:16] == "99708a19fff86924"


run_cases(
    odd_entries_come_back,
    special_files_are_named,
    an_archive_inside_is_refused,
    later_damage_stops_only_what_needs_it,
    an_unfinished_restore_is_private_and_is_cleared_away,
    a_source_tree_does_as_well_as_its_tar_and_its_format_is_pinned,
)
