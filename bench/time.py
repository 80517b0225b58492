#!/usr/bin/env python3
"""Times builds of the tool on a collection: bench/time.py TYPED TIDY PROGRAM...

The builds take turns, with their output discarded. Each line has the median of five runs.
"""
import statistics
import subprocess
import sys
import tempfile
import time

typed, tidy, *programs = sys.argv[1:]


def run(command):
    """Returns the seconds that a command took, and its peak memory in MB."""
    with tempfile.NamedTemporaryFile("r") as peak:
        start = time.monotonic()
        subprocess.run(["time", "-qf%M", "-o", peak.name, *command],
                       stdout=subprocess.DEVNULL, stderr=subprocess.DEVNULL)
        return time.monotonic() - start, int(peak.read()) / 1024


for label, args in [("typed", [typed]), ("tidy", [tidy]), ("check", ["--check", typed])]:
    rounds = [[run([program, *args]) for program in programs] for _ in range(5)]
    for program, runs in zip(programs, zip(*rounds)):
        seconds, memory = map(statistics.median, zip(*runs))
        print(f"{label:6}{seconds:7.3f} s{memory:7.1f} MB  {program}")
