#!/usr/bin/env python3
"""Round-trips 24 MB through the built program, and checks its peak memory. It takes a few minutes.

usage: slow/large.py PROGRAM
"""
import filecmp
import os
import random
import subprocess
import sys
import tempfile
import time

MB = 1 << 20
OVERHEAD_MB = 16  # This covers the program, its buffers, and Python's own size before the exec.


def write_sample(path):
    rng = random.Random(1)
    with open(path, "wb") as file:
        for _ in range(8):
            file.write(rng.randbytes(MB))
            file.write(bytes(MB))
            for line in range(MB // 16):
                file.write(b"%7d %7d\n" % (line, rng.randrange(1000)))


def run(memory_mb, *arguments):
    start = time.monotonic()
    child = subprocess.Popen([sys.argv[1], *arguments])
    _, status, usage = os.wait4(child.pid, 0)
    peak_mb = usage.ru_maxrss / 1024
    print(f"{arguments[0]} at {memory_mb}M: {time.monotonic() - start:.0f} s, {peak_mb:.0f} MB")
    assert status == 0
    assert peak_mb <= memory_mb + OVERHEAD_MB


with tempfile.TemporaryDirectory() as folder:
    sample, archive, restored = (f"{folder}/{name}" for name in ("sample", "archive", "restored"))
    write_sample(sample)
    for memory_mb in (8, 256):
        run(memory_mb, "compress", sample, archive, "--force", f"--memory={memory_mb}M")
        run(memory_mb, "decompress", archive, restored, "--force")
        assert filecmp.cmp(sample, restored, shallow=False)
