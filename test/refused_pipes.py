#!/usr/bin/env python3
"""Gives the built program, $PROGRAM, a pipe to refuse, and then each kind of operand.

Any other operand has to be done just as it is alone, though the pipe never ends. The same pipe
under any name has to add nothing, since what's left of it is part of a refused file.
"""
import os
import subprocess

ROOM = b"---\n|.|\n---\n"
REFUSED = b"\0\n" + ROOM * 2000  # This fits in a pipe, and is more than the first read takes.
WHY = b"it looks like UTF-16 or binary data, so save it as UTF-8"


def run(operands, stdin="PIPE", pipe_ends=False):
    """PIPE stands for a pipe that holds REFUSED, and OTHER for one that holds ROOM and then ends."""
    (pipe, writer), (other, other_writer) = os.pipe(), os.pipe()
    os.write(writer, REFUSED)
    os.write(other_writer, ROOM)
    os.close(other_writer)
    if pipe_ends:
        os.close(writer)

    pipes = {"PIPE": pipe, "OTHER": other}
    arguments = [f"/dev/fd/{pipes[name]}" if name in pipes else name for name in operands]
    done = subprocess.run([os.environ["PROGRAM"], *arguments], stdin=pipes[stdin],
                          pass_fds=[pipe, other], capture_output=True, timeout=20)
    for descriptor in [pipe, other] if pipe_ends else [pipe, other, writer]:
        os.close(descriptor)
    return done


def check(operands, done, stdout, later_messages):
    refusal, _, rest = done.stderr.partition(b"\n")
    assert done.returncode == 2 and refusal.endswith(WHY), f"{operands}: {done.stderr}"
    assert (done.stdout, rest) == (stdout, later_messages), f"{operands}: {done}"


def main():
    for name, contents in [("room", ROOM), ("empty", b"")]:
        with open(name, "wb") as file:
            file.write(contents)
    os.mkdir("folder")
    os.symlink("nowhere", "dangling")
    os.symlink("loop", "loop")

    names = ["-", "/dev/stdin", "PIPE"]
    others = ["room", "empty", "missing", "room/below", "folder", "dangling", "loop", "/dev/null",
              "OTHER"]
    cases = [(name, other, "PIPE") for name in names for other in others] + [("PIPE", "-", "OTHER")]
    for name, other, stdin in cases:
        alone = run([other, "room"], stdin)
        operands = [name, other, "room"]
        check(operands, run(operands, stdin), alone.stdout, alone.stderr)

    for name in names:
        for again in names:
            operands = [name, "room", again]
            check(operands, run(operands, pipe_ends=True), run(["room"]).stdout, b"")


main()
