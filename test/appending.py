#!/usr/bin/env python3
"""Has the built program, $PROGRAM, append to the file that it reads, in every way that a shell can.

The file has to grow by just what the same command prints when that goes somewhere else.
"""
import itertools
import os
import resource
import subprocess

LEVEL = b"---\n|. \n---\n\n"

# The maps are in the file f. Each command is run with RUN as the program and its options.
INPUTS = [
    "RUN f",
    "RUN < f",
    "RUN <> f",
    "RUN - - < f",
    "RUN - - <> f",
    "RUN /dev/stdin <> f",
    "{ read x; RUN; } < f",
    "{ read x; RUN room - room -; } < f",
    "{ cat > /dev/null; RUN room -; } < f",
]

OUTPUTS = [">> OUT 2> /dev/null", "2>> OUT > /dev/null", ">> OUT 2>&1"]

# With `--floor e`, a line of the report is a map that leaks.
OPTIONS = ["--floor e", "--floor e --check", "--style ascii --thing +"]


def limit_file_size():
    """Keeps a failure from filling the disk."""
    resource.setrlimit(resource.RLIMIT_FSIZE, (20_000_000, 20_000_000))


def run(command, out, maps):
    """Returns the exit code, and what's then in the file `out`, which starts with the maps."""
    for name in ["f", out]:
        with open(name, "wb") as file:
            file.write(maps)
    done = subprocess.run(["sh", "-c", command.replace("OUT", out)], stdin=subprocess.DEVNULL,
                          preexec_fn=limit_file_size, timeout=60)
    with open(out, "rb") as file:
        return done.returncode, file.read()


def main():
    with open("room", "wb") as file:
        file.write(LEVEL)

    # These are one batch, and more than the cores can read ahead.
    os.environ["STET_CORES"] = "2"
    for levels in [[LEVEL], [b"; " + b"x" * 1000 + b"\n" + LEVEL] * 2000]:
        maps = b"; header\n" + b"".join(levels)
        for reading, writing, options in itertools.product(INPUTS, OUTPUTS, OPTIONS):
            command = reading.replace("RUN", f'"$PROGRAM" {options} {writing}')
            expected, got = run(command, "elsewhere", maps), run(command, "f", maps)
            assert expected[0] == 1, f"{command}: exit code {expected[0]}"
            assert got == expected, (f"{command}: exit code {got[0]}, and {len(got[1]):,} bytes "
                                     f"in place of {len(expected[1]):,}")


main()
