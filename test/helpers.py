"""What the scripts share. Each of them starts in an empty folder, with cmc's path in $PROGRAM."""
import ctypes
import os
import subprocess

PROGRAM = os.environ["PROGRAM"]
PR_CAPBSET_DROP, CAP_DAC_OVERRIDE, CAP_DAC_READ_SEARCH = 24, 1, 2


def obey_permissions():
    """Root would ignore modes. For any other user, this does nothing."""
    for capability in (CAP_DAC_OVERRIDE, CAP_DAC_READ_SEARCH):
        ctypes.CDLL(None).prctl(PR_CAPBSET_DROP, capability, 0, 0, 0)


def cmc(line, code=0, input=None, umask=0o022):
    """Runs cmc with the rest of a shell's line, and checks its exit code."""
    done = subprocess.run(
        f'"$PROGRAM" {line}', shell=True, input=input, capture_output=True, umask=umask,
        preexec_fn=obey_permissions,
    )
    assert done.returncode == code, (line, done.returncode, done.stderr)
    return done


def run_cases(*cases):
    """Calls each one in a folder of its own, which holds just the empty folder `in`."""
    os.umask(0o022)
    top = os.getcwd()
    for case in cases:
        os.makedirs(f"{top}/{case.__name__}/in")
        os.chdir(f"{top}/{case.__name__}")
        case()
