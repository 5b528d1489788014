#!/usr/bin/env python3
"""Checks that $PROGRAM can save to a folder that it may write to but not list."""
import ctypes
import os
import subprocess

PR_CAPBSET_DROP, CAP_DAC_OVERRIDE, CAP_DAC_READ_SEARCH = 24, 1, 2


def obey_permissions():
    """Root would ignore the folder's mode. For any other user, this does nothing."""
    for capability in (CAP_DAC_OVERRIDE, CAP_DAC_READ_SEARCH):
        ctypes.CDLL(None).prctl(PR_CAPBSET_DROP, capability, 0, 0, 0)


os.mkdir("drop", 0o300)
try:
    for name, options in [("new", []), ("forced", ["--force"])]:
        command = [os.environ["PROGRAM"], "compress", "-m", "256K", "-", f"drop/{name}", *options]
        subprocess.run(command, input=b"abc", preexec_fn=obey_permissions, check=True)
finally:
    os.chmod("drop", 0o700)

assert sorted(os.listdir("drop")) == ["forced", "new"]
