#!/usr/bin/env python3
"""Checks that $PROGRAM notices a lost or repeated block, in a file whose CRC-32 can't show it."""
from pathlib import Path

from helpers import cmc

HEADER, BLOCK = 16, 256 << 10


def blocks_of(archive):
    block_header = len(cmc("compress -m 1M - -", input=b"").stdout) - HEADER
    rest = archive[HEADER:]
    while rest:
        size = block_header + int.from_bytes(rest[4:8], "little")
        yield rest[:size]
        rest = rest[size:]


# The first four bytes bring the CRC-32 to FFFFFFFF, and zeros leave it there.
file = b"\xff" * 4 + bytes(3 * BLOCK)
archive = cmc("compress -m 1M - -", input=file).stdout
blocks = list(blocks_of(archive))
assert len(blocks) == 5

for order, good_blocks in [([0, 2, 3, 4], 1), ([0, 1, 1, 2, 3, 4], 2)]:
    damaged = archive[:HEADER] + b"".join(blocks[number] for number in order)
    for output, streamed in [("out", b""), ("-", file[: good_blocks * BLOCK])]:
        result = cmc(f"decompress - {output}", code=1, input=damaged)
        assert result.stderr == b"cmc: the archive is damaged\n"
        assert result.stdout == streamed and not Path("out").exists()
