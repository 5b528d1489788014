#!/usr/bin/env python3
"""Tries $PROGRAM's --remove on real files."""
import os
import shutil
import signal
import socket
import subprocess
import time
from pathlib import Path

from helpers import PROGRAM, cmc, run_cases


def removes(line):
    done = cmc(f"compress -m 1M --remove {line}")
    assert done.stdout + done.stderr == b"", (line, done)


def refuses(line):
    """Returns the message, once it has seen that no name came or went."""
    before = sorted(Path().rglob("*"))
    done = cmc(f"compress -m 1M --remove {line}", code=2)
    assert b"--remove" in done.stderr and done.stdout == b"", (line, done)
    assert sorted(Path().rglob("*")) == before, line
    return done.stderr


def streams_and_links_are_refused():
    Path("file").write_text("one")
    Path("other").write_text("two")
    os.mkfifo("pipe")
    for name, target in [("soft", "file"), ("alias", "in"), ("nowhere", "x"), ("fd", "/dev/fd/3")]:
        os.symlink(target, name)
    for source in ["-", "/dev/stdin", "/dev/fd/0", "soft", "alias", "alias/", "nowhere", "pipe"]:
        refuses(f"{source} out < file")
    for output in ["-", "/dev/stdout", "/dev/fd/3", "/proc/self/fd/3", "fd", "pipe", "/dev/null"]:
        for rest in ["", "3>> other >&3"]:
            for force in ["", "--force"]:
                refuses(f"file {output} {force} 3>&1 {rest}")
    for line in ["file /dev/fd/99", "in -", "in/. out", "alias/. out", "in/../in/.. ../out"]:
        refuses(line)
    assert Path("file").read_text() == "one" and Path("other").read_text() == "two"


def an_input_goes_from_wherever_it_may():
    os.mkdir("drop", 0o300)
    os.symlink("in", "alias")
    os.symlink("in/packed", "out")
    for name in ["drop/file", "alias/file", "n" * 255, os.fsdecode(b"\xff")]:
        Path(name).write_text("one")
        os.chmod(name, 0o400)
        removes(f"{name} out --force")
        assert not os.path.lexists(name) and cmc("decompress in/packed -").stdout == b"one"
        os.remove("in/packed")
    os.makedirs("drop/folder/inner")
    removes("drop/folder drop/packed")
    os.chmod("drop", 0o700)
    assert os.listdir("drop") == ["packed"]


def a_folder_goes_and_nothing_outside_it():
    os.makedirs("outside/inner")
    Path("outside/file").write_text("kept")
    for spelling in ["in", "in/", "$PWD/in", "in/../in"]:
        os.makedirs("in/a/shut")
        os.chmod("in/a/shut", 0o500)
        for name in [b"\xff", b"a\nb", b".git", b"n" * 255]:
            Path("in", os.fsdecode(name)).write_bytes(name)
        for number, target in enumerate(["..", "../outside", "../outside/file", "absent", "a"]):
            os.symlink(target, f"in/link{number}")
        os.link("outside/file", "in/hard")
        os.link("outside/file", "in/a/hard")
        for name in ["in/a/twin", "in/twin"]:
            os.link("in/.git", name)
            os.link("in/link0", f"{name} link", follow_symlinks=False)
        deep = os.open("in", os.O_RDONLY)
        for _ in range(17):
            os.mkdir("d" * 255, dir_fd=deep)
            deep = os.open("d" * 255, os.O_RDONLY, dir_fd=deep)

        plain = cmc("compress in - -m 1M").stdout
        removes(f"{spelling} packed --force")
        assert Path("packed").read_bytes() == plain
        assert sorted(os.listdir()) == ["outside", "packed"]
        assert sorted(os.listdir("outside")) == ["file", "inner"]
        assert Path("outside/file").read_text() == "kept"


def special_files_fail_the_run():
    os.mkfifo("in/pipe")
    socket.socket(socket.AF_UNIX).bind("in/socket")
    errors = refuses("in packed")
    assert b"in/pipe" in errors and b"in/socket" in errors


def what_cannot_be_removed_is_refused():
    os.makedirs("in/shut/inner")
    for name in ["in/a", "in/shut/file", "in/z", "packed"]:
        Path(name).write_text("one")
    os.chmod("in/shut", 0o500)
    for source, named in [("in", b"file"), ("in/shut/file", b"file"), ("in/shut/inner", b"inner")]:
        assert b"in/shut/" + named in refuses(f"{source} packed --force")
    os.chmod("in/shut", 0o700)

    # Only root can set these flags, and only on some disks.
    for flag in "ia" if shutil.which("chattr") else "":
        if subprocess.run(["chattr", f"+{flag}", "in/z"], capture_output=True).returncode == 0:
            try:
                for source in ["in", "in/z"]:
                    assert b"in/z" in refuses(f"{source} packed --force")
            finally:
                subprocess.run(["chattr", f"-{flag}", "in/z"], check=True)
    assert Path("packed").read_text() == "one"


def a_folder_that_cannot_be_set_aside_goes_too():
    os.makedirs(".partial-tree-of-in/theirs")
    for name in ["in", "n" * 238, "n" * 239, "n" * 255]:
        os.makedirs(f"{name}/inner")
        removes(f"{name} packed --force")
        assert sorted(os.listdir()) == [".partial-tree-of-in", "packed"]
    assert os.listdir(".partial-tree-of-in") == ["theirs"]


def a_stopped_removal_leaves_no_half_of_a_folder():
    for stop, code in [(signal.SIGTERM, 0), (signal.SIGINT, 0), (signal.SIGKILL, -signal.SIGKILL)]:
        os.makedirs("in", exist_ok=True)
        for number in range(2000):
            Path("in", str(number)).touch()
        command = [PROGRAM, "compress", "in", "packed", "-f", "-m", "1M", "--remove"]
        with subprocess.Popen(command) as child:
            while os.path.exists("in") and child.poll() is None:
                time.sleep(0.001)
            child.send_signal(signal.SIGSTOP)
            if child.returncode is None:
                os.waitid(os.P_PID, child.pid, os.WSTOPPED | os.WEXITED | os.WNOWAIT)
            is_midway = os.path.exists(".partial-tree-of-in")
            child.send_signal(stop)
            child.send_signal(signal.SIGCONT)
        assert not is_midway or child.returncode == code, (stop, child.returncode)
        assert child.returncode != 0 or os.listdir() == ["packed"]

        cmc("compress in packed -f -m 1M --remove", code=2)
        cmc("decompress packed in")
        assert len(os.listdir("in")) == 2000


run_cases(
    streams_and_links_are_refused,
    an_input_goes_from_wherever_it_may,
    a_folder_goes_and_nothing_outside_it,
    special_files_fail_the_run,
    what_cannot_be_removed_is_refused,
    a_folder_that_cannot_be_set_aside_goes_too,
    a_stopped_removal_leaves_no_half_of_a_folder,
)
