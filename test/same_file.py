#!/usr/bin/env python3
"""Checks that $PROGRAM never writes to its own input, however either of them is named."""
import itertools
import os
import subprocess
from pathlib import Path

# The ways to name the file `f`: an operand, and the shell's redirection that it needs.
NAMES = [(name, "") for name in ("f", "./f", "hard", "soft")]
INPUTS = NAMES + [("-", "< f"), ("/dev/stdin", "< f"), ("/dev/fd/3", "3< f")]
OUTPUTS = NAMES + [
    (name, f"{descriptor}{how} f")
    for name, descriptor in [("-", 1), ("/dev/stdout", 1), ("/dev/fd/1", 1), ("/dev/fd/4", 4)]
    for how in (">>", "<>")
]


def run(arguments):
    return subprocess.run(f'"$PROGRAM" {arguments}', shell=True, capture_output=True)


file, text = Path("f"), b"one two three\n" * 20
file.write_bytes(text)
os.link("f", "hard")
os.symlink("f", "soft")
archive = run("compress -m 256K f -").stdout

refusal = (2, b"cmc: the output is the same file as the input\n")
wrong = []
for (command, given, made), (source, reading), (target, writing), force in itertools.product(
    [("compress -m 256K", text, archive), ("decompress", archive, text)],
    INPUTS,
    OUTPUTS,
    ["", "--force"],
):
    file.write_bytes(given)
    arguments = f"{command} {force} {source} {target} {reading} {writing}"
    result = run(arguments)
    if (result.returncode, result.stderr) != refusal or file.read_bytes() != given:
        wrong.append(arguments)

    # However the input is named, another file can be standard output.
    if target == "-":
        Path("other").write_bytes(b"")
        file.write_bytes(given)
        assert run(f"{command} {force} {source} - {reading} >> other").returncode == 0
        assert Path("other").read_bytes() == made

assert not wrong, f"{len(wrong)} weren't refused, such as: {wrong[0]}"

# A listing always goes to standard output.
os.mkdir("folder")
Path("folder/a").write_bytes(text)
archive = run("compress -m 256K folder -").stdout
for (source, reading), how in itertools.product(INPUTS, [">>", "1<>"]):
    file.write_bytes(archive)
    result = run(f"list {source} {reading} {how} f")
    assert (result.returncode, result.stderr) == refusal, (source, how, result)
    assert file.read_bytes() == archive
    assert run(f"list {source} {reading} > other").returncode == 0
    assert Path("other").read_bytes() == b"f 280 a\n"

# A device isn't changed by a write, so it can be both, as a terminal often is.
assert run("compress -m 256K - - < /dev/null > /dev/null").returncode == 0
