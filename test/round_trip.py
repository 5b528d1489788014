#!/usr/bin/env python3
"""Checks that a file comes back from $PROGRAM, by way of real files and pipes."""
import os
from pathlib import Path

from helpers import cmc

# This takes several blocks, and a pipe gives it in pieces that don't line up with them.
numbers = b"".join(b"%d\n" % number for number in range(1, 100_001))
Path("numbers").write_bytes(numbers)
cmc("compress numbers numbers.cmc")
cmc("decompress numbers.cmc back")
assert Path("back").read_bytes() == numbers

piped = cmc('compress - - | tee piped.cmc | "$PROGRAM" decompress - -', input=numbers).stdout
archive = Path("numbers.cmc").read_bytes()
assert piped == numbers and Path("piped.cmc").read_bytes() == archive

# A pipe whose writer stops early doesn't pass for a whole archive.
errors = cmc("decompress - partial", code=1, input=archive[:100]).stderr
assert b"the archive is incomplete" in errors and not os.path.lexists("partial")
