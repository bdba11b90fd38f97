"""Runs the built program, $PROGRAM, for the other scripts."""
import os
import subprocess
from collections import namedtuple

Printed = namedtuple("Printed", "stdout stderr")


def run(*arguments, log=None):
    """The run has to succeed within a minute. `log` is its standard input."""
    done = subprocess.run([os.environ["PROGRAM"], *arguments], input=log, capture_output=True,
                          encoding="utf-8", timeout=60)
    assert done.returncode == 0, done.stderr
    return Printed(done.stdout, done.stderr)
