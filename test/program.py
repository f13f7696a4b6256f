"""Runs the built program, whose path is in PROGRAM."""
import os
import subprocess


def canyon(*words):
    """Returns what the command prints. It has to exit with 0."""
    return subprocess.check_output([os.environ["PROGRAM"], *map(str, words)], text=True)
