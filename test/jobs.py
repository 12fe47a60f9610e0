# What the scripts that run real jobs share.
import json
import os
import subprocess
import sys

M = 1 << 20
WRAPPER = [os.environ["PROGRAM"], "--history", "h", "run", "--kind", "job"]


def python(code):
    return [sys.executable, "-S", "-c", "import mmap, os, signal, sys, threading, time\n" + code]


def shell(line, command):
    """Runs a line of shell, in which "$@" is the command."""
    return ["sh", "-c", line, "sh", *command]


def history():
    with open("h") as lines:
        return [json.loads(line) for line in lines]


def rightsize(*arguments):
    return subprocess.check_output([*WRAPPER[:3], *arguments])


def run(command, *options, code=0, outcome="succeeded", **more):
    done = subprocess.run([*WRAPPER, *options, "--", *command], capture_output=True, timeout=60, **more)
    record = history()[-1]
    assert (done.returncode, record["outcome"]) == (code, outcome), (done, record)
    return record, done


def run_tests(names):
    for name, test in list(names.items()):
        if name.startswith("test_"):
            test()
