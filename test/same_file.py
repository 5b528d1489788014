#!/usr/bin/env python3
"""Checks that $PROGRAM never writes to its own input, however either of them is named."""
import itertools
import os
from pathlib import Path

from helpers import cmc

# The ways to name the file `f`: an operand, and the shell's redirection that it needs.
NAMES = [(name, "") for name in ("f", "./f", "hard", "soft")]
INPUTS = NAMES + [("-", "< f"), ("/dev/stdin", "< f"), ("/dev/fd/3", "3< f")]
OUTPUTS = NAMES + [
    (name, f"{descriptor}{how} f")
    for name, descriptor in [("-", 1), ("/dev/stdout", 1), ("/dev/fd/1", 1), ("/dev/fd/4", 4)]
    for how in (">>", "<>")
]


def expect_refusal(line, given):
    file.write_bytes(given)
    assert cmc(line, code=2).stderr == b"cmc: the output is the same file as the input\n", line
    assert file.read_bytes() == given, line


file, text = Path("f"), b"one two three\n" * 20
file.write_bytes(text)
os.link("f", "hard")
os.symlink("f", "soft")
archive = cmc("compress -m 256K f -").stdout

for (command, given, made), (source, reading), (target, writing), force in itertools.product(
    [("compress -m 256K", text, archive), ("decompress", archive, text)],
    INPUTS,
    OUTPUTS,
    ["", "--force"],
):
    expect_refusal(f"{command} {force} {source} {target} {reading} {writing}", given)

    # However the input is named, another file can be standard output.
    if target == "-":
        Path("other").write_bytes(b"")
        cmc(f"{command} {force} {source} - {reading} >> other")
        assert Path("other").read_bytes() == made

# A listing always goes to standard output.
os.mkdir("folder")
Path("folder/a").write_bytes(text)
archive = cmc("compress -m 256K folder -").stdout
for (source, reading), how in itertools.product(INPUTS, [">>", "1<>"]):
    expect_refusal(f"list {source} {reading} {how} f", archive)
    cmc(f"list {source} {reading} > other")
    assert Path("other").read_bytes() == b"f 280 a\n"

# A device isn't changed by a write, so it can be both, as a terminal often is.
cmc("compress -m 256K - - < /dev/null > /dev/null")
