"""Runs the built program for the scripts."""
import os
import resource
import subprocess


def run(*arguments, max_seconds=None):
    """Runs a command that has to succeed and may replace its output, and returns what it prints."""

    def limit_time():
        """Counts the processor's time, which other tests that run meanwhile don't add to."""
        if max_seconds is not None:
            resource.setrlimit(resource.RLIMIT_CPU, (max_seconds, max_seconds))

    command = [os.environ["PROGRAM"], *arguments, "--replace"]
    return subprocess.run(command, check=True, stdout=subprocess.PIPE, preexec_fn=limit_time).stdout.decode()


def pack(sketch, max_seconds=None):
    """Makes page.mlp from a sketch's text."""
    with open("page.sketch", "w") as file:
        file.write(sketch)
    run("pack", "page.sketch", "page.mlp", max_seconds=max_seconds)
