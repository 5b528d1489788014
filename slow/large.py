#!/usr/bin/env python3
"""Round-trips 24 MB through the built program, and checks its peak memory. It takes a few minutes.

It does that for a file and for a folder, and then tries a folder of 200,000 files. It ends
by removing each with --remove.

usage: slow/large.py PROGRAM
"""
import filecmp
import os
import random
import subprocess
import sys
import tempfile
import time

MB = 1 << 20
OVERHEAD_MB = 16  # This covers the program, its buffers, and Python's own size before the exec.
ENTRY_BYTES = 1024


def write_sample(path):
    rng = random.Random(1)
    with open(path, "wb") as file:
        for _ in range(8):
            file.write(rng.randbytes(MB))
            file.write(bytes(MB))
            for line in range(MB // 16):
                file.write(b"%7d %7d\n" % (line, rng.randrange(1000)))


def run(memory_mb, *arguments, entries=0):
    start = time.monotonic()
    child = subprocess.Popen([sys.argv[1], *arguments], stdout=subprocess.DEVNULL)
    _, status, usage = os.wait4(child.pid, 0)
    peak_mb = usage.ru_maxrss / 1024
    print(f"{arguments[0]} at {memory_mb}M: {time.monotonic() - start:.0f} s, {peak_mb:.0f} MB")
    assert status == 0
    assert peak_mb <= memory_mb + OVERHEAD_MB + entries * ENTRY_BYTES / MB


with tempfile.TemporaryDirectory() as folder:
    sample, archive, restored = (f"{folder}/{name}" for name in ("sample", "archive", "restored"))
    write_sample(sample)
    for memory_mb in (8, 256):
        run(memory_mb, "compress", sample, archive, "--force", f"--memory={memory_mb}M")
        run(memory_mb, "decompress", archive, restored, "--force")
        assert filecmp.cmp(sample, restored, shallow=False)

    os.mkdir(f"{folder}/one")
    os.rename(sample, f"{folder}/one/sample")
    for number in range(200_000):
        os.makedirs(f"{folder}/many/{number % 100}", exist_ok=True)
        with open(f"{folder}/many/{number % 100}/file {number}.txt", "w") as file:
            file.write(f"{number}\n")

    for tree, entries in [(f"{folder}/one", 1), (f"{folder}/many", 200_100)]:
        run(8, "compress", tree, archive, "--force", "--memory=8M", entries=entries)
        run(8, "list", archive, entries=entries)
        run(8, "decompress", archive, f"{tree}.back", entries=entries)
        subprocess.run(["diff", "-r", tree, f"{tree}.back"], check=True)

    for path, entries in [(restored, 0), (f"{folder}/many", 200_100)]:
        run(8, "compress", path, f"{path}.cmc", "--remove", "--memory=8M", entries=entries)
        assert not os.path.lexists(path)
    assert filecmp.cmp(archive, f"{folder}/many.cmc", shallow=False)
    assert not [name for name in os.listdir(folder) if name.startswith(".")]
