#!/usr/bin/env python3
"""Checks that every kind of stream gets just the good blocks of a damaged archive."""
import itertools
import os
import subprocess
from pathlib import Path

from helpers import cmc

BLOCK = 256 << 10

# Each of these leaves what it was sent in the file `got`, and the exit code in `code`.
DECOMPRESS = '{{ "$PROGRAM" decompress archive {}; echo $? > code; }}'
STREAMS = [
    DECOMPRESS.format("-") + " > got",
    DECOMPRESS.format("-") + " | cat > got",
    DECOMPRESS.format("/dev/stdout") + " | cat > got",
    DECOMPRESS.format("/dev/fd/3") + " 3>&1 > /dev/null | cat > got",
    DECOMPRESS.format("pipe --force") + " & timeout 60 cat pipe > got; wait",
    DECOMPRESS.format("pipe") + " & timeout 60 cat pipe > got; wait",
]


def cases(size):
    """Yields an archive, the exit code that it should give, and the bytes that it still holds."""
    file = (b"one two three\n" * size)[:size]
    archive = cmc("compress -m 256K - -", input=file).stdout
    yield archive, 0, file
    yield archive + b"\0", 1, file
    yield archive[:-1] + bytes([archive[-1] ^ 1]), 1, file
    yield archive[:-1], 1, file
    yield archive[:-21], 1, file[: (size - 1) // BLOCK * BLOCK]  # The last block is cut short.


os.mkfifo("pipe")
wrong = []
for size in (100, 70_000, BLOCK + 100):
    for (archive, code, good), stream in itertools.product(cases(size), STREAMS):
        Path("archive").write_bytes(archive)
        subprocess.run(stream, shell=True, stderr=subprocess.DEVNULL)
        got = Path("got").read_bytes()
        if got != good or int(Path("code").read_text()) != code:
            wrong.append(f"{len(got)} of {len(good)} bytes from {stream}")

assert not wrong, f"{len(wrong)} were wrong, such as: {wrong[0]}"
