#!/usr/bin/env python3
"""Checks that $PROGRAM still reads the archives that version 1 of the format wrote, and that it
writes and reads the same ones with version 2's positions added.

A round trip can't notice a change to the predictions, but saved archives would become unreadable.
So don't update a digest here unless you also add a version in src/framing.stet.
"""
import hashlib
import struct
import subprocess
import zlib
from concurrent.futures import ThreadPoolExecutor

from helpers import PROGRAM

K = 1 << 10


def noise(name, size):
    return hashlib.shake_128(name.encode()).digest(size)


def prose(size):
    text = "the The mixer WEIGHS each model, résumé 数据 and learns. 1984\n\t(quickly)\r\n"
    words = text.split(" ")
    return " ".join(words[pick % len(words)] for pick in noise("prose", size)).encode()[:size]


def wide_table(lines):
    """Each line has 300 columns, and differs from the one above in two of them."""
    line, text = bytearray(prose(300).replace(b"\n", b" ")), b""
    for pick in noise("table", lines):
        line[pick] = line[299 - pick] = ord("0") + pick % 10
        text += line + b"\n"
    return text


def edited(original):
    """A copy with runs of 1 to 12 wrong bytes, at distances from a few bytes to over 512."""
    copy, at = bytearray(original), 0
    for count, pick in enumerate(noise("edits", 200)):
        at += 3 * pick if count % 2 else pick // 8
        copy[at : at + count % 12 + 1] = noise(f"edit {count}", count % 12 + 1)
    return bytes(copy)


def mixed():
    """Three blocks, of which the second is stored. Each model has something to find."""
    counter = b"".join(n.to_bytes(4, "little") for n in range(8000))
    first = (prose(100 * K) + wide_table(200) + counter).ljust(256 * K, b"\0")
    return first + noise("stored", 256 * K) + edited(noise("stored", 80 * K)) + prose(20 * K)


def distant():
    """Its last copy is 3M back, and it's long enough for the mixer's learning rate to settle."""
    return mixed() + bytes(2700 * K) + noise("stored", 16 * K) + wide_table(100)


# The file, the options, and the size and the start of the SHA-256 of version 1's archive.
PINS = [
    (distant(), [], 271_867, "7864d8090d17ba22"),
    (mixed(), ["--memory=256K"], 353_428, "8dceb29a6216d3c8"),
    (mixed(), ["--memory=1234567"], 352_985, "69e2842c161f5951"),
    (mixed(), ["--memory=1G"], 271_608, "3b3fcd5fd83dee7b"),
]


def run(data, command, *options):
    """It's called from two threads, where `helpers.cmc` and its `preexec_fn` aren't safe."""
    arguments = [PROGRAM, command, "-", "-", *options]
    return subprocess.run(arguments, input=data, stdout=subprocess.PIPE, check=True).stdout


def header(version, memory):
    fields = b"CMC" + bytes([version]) + memory
    return fields + zlib.crc32(fields).to_bytes(4, "little")


def as_version_1(archive):
    """Checks all that version 2 adds, and takes it out."""
    assert archive[:16] == header(2, archive[4:12])
    older, rest, position = header(1, archive[4:12]), archive[16:], 0
    while rest:
        size, payload_size, _, recorded = struct.unpack_from("<IIIQ", rest)
        assert recorded == position
        older += rest[:12] + rest[20 : 20 + payload_size]
        rest, position = rest[20 + payload_size :], position + size
    return older


def check(pin):
    file, options, *expected = pin
    archive = run(file, "compress", *options)
    older = as_version_1(archive)
    found = [len(older), hashlib.sha256(older).hexdigest()[:16]]
    assert found == expected, f"the format has changed, with {options}: {found}"
    assert run(archive, "decompress") == file, f"the file didn't come back, with {options}"
    assert run(older, "decompress") == file, f"version 1 didn't come back, with {options}"


with ThreadPoolExecutor(2) as pool:
    list(pool.map(check, PINS))

# This is the archive that archive.tests pins, where the mixer runs without vector instructions.
table = b"".join(b"line %d of the Table, %d\n" % (line, line**2 % 977) for line in range(1, 3001))
small = run(table, "compress", "--memory=256K")
assert (len(small), zlib.crc32(small)) == (4049, 0xE2194D6F), "the format has changed"
