#!/usr/bin/env python3
"""Checks that $PROGRAM can save to a folder that it may write to but not list."""
import os

from helpers import cmc

os.mkdir("drop", 0o300)
try:
    for output in ["new", "forced --force"]:
        cmc(f"compress -m 256K - drop/{output}", input=b"abc")
finally:
    os.chmod("drop", 0o700)

assert sorted(os.listdir("drop")) == ["forced", "new"]
