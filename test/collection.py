#!/usr/bin/env python3
"""Runs a generated collection through the built program, $PROGRAM, and checks all that it prints.

Each level is drawn tidy, with known gaps, and then turned into dashes and bars. So the right answer
comes from how it was made. Given a file name, this only saves the typed collection there.
"""
import os
import random
import re
import subprocess
import sys
import time

LEVELS = 5000
PLOTS_ACROSS, PLOTS_DOWN = 7, 7  # Each plot of a level has at most one room.
PLOT_WIDTH, PLOT_HEIGHT = 22, 11
FILE_NAME = "levels.txt"

rng = random.Random(1)


def make_room():
    """Returns a room's rows, and its gap as (x, y, side), or None if it's sealed."""
    width, height = rng.randint(12, PLOT_WIDTH - 3), rng.randint(7, PLOT_HEIGHT - 1)
    inner = width - 2
    rows = [list("│" + "." * inner + "│") for _ in range(height)]
    rows[0], rows[-1] = list("┌" + "─" * inner + "┐"), list("└" + "─" * inner + "┘")
    if rng.random() < 0.3:  # Wall off a closet on the right.
        for y, piece in enumerate("┬│+" + "│" * (height - 4) + "┴"):
            rows[y][-3] = piece
    if rng.random() < 0.5:
        rows[2][-1] = "+"
    if rng.random() < 0.5:
        rows[2][3] = rng.choice("@$<>kD ")  # A blank is a pit.
    if rng.random() > 0.01:
        return rows, None

    # The wall cell to knock out, and the floor cell that's behind it.
    side, (x, y), behind = rng.choice([
        ("north", (5, 0), (5, 1)),
        ("south", (5, height - 1), (5, height - 2)),
        ("west", (0, 4), (1, 4)),
    ])
    rows[y][x] = rng.choice(". ")
    return rows, (*((x, y) if rows[y][x] == "." else behind), side)


def add_band(lines, report):
    """Adds a row of plots."""
    band = [""] * PLOT_HEIGHT
    for plot in range(PLOTS_ACROSS):
        if rng.random() < 0.15:
            continue
        rows, gap = make_room()
        left = plot * PLOT_WIDTH + rng.randint(0, 2)
        for y, row in enumerate(rows):
            corridor = "#" if y == 2 and band[y].endswith("+") else " "
            band[y] = band[y].ljust(left, corridor) + "".join(row)
        if gap:
            x, y, side = gap
            first_dot = min((y, x) for y in (0, 1) for x in range(9) if rows[y][x] == ".")
            room = (len(lines) + 1 + first_dot[0], left + 1 + first_dot[1])
            place = f"{FILE_NAME}:{len(lines) + 1 + y}:{left + 1 + x}"
            report.append((room, f"{place}: the room at {room[0]}:{room[1]} is open to the {side}\n"))

    lines.extend(row for row in band if row)
    lines.append("#")  # This keeps bands apart, with no empty line inside a level.


def make_collection():
    """Returns the typed maps, the tidy ones and the report."""
    lines, report = [], []
    for level in range(LEVELS):
        lines.append(f"; Level {level + 1}")
        for _ in range(PLOTS_DOWN):
            add_band(lines, report)
        lines.append("")

    tidy = "\n".join(lines).encode()
    typed = tidy.replace("│".encode(), b"|")
    for piece in "─┌┐└┘┬┴":
        typed = typed.replace(piece.encode(), b"-")
    text = "".join(line for _, line in sorted(report)) + f"{len(report):,} rooms leak\n"
    return typed, tidy, text.encode()


def check(label, maps, stdout, stderr, options=(), piped=False, exit_code=1):
    with open(FILE_NAME, "wb") as file:
        file.write(maps)
    start = time.monotonic()
    run = subprocess.run([os.environ["PROGRAM"], *options, "-" if piped else FILE_NAME],
                         input=maps if piped else b"", capture_output=True, timeout=60)
    print(f"{label}: {time.monotonic() - start:.2f} s")
    assert run.returncode == exit_code, f"{label}: exit code {run.returncode}: {run.stderr[-200:]}"
    assert run.stdout == stdout, f"{label}: standard output differs"

    # Maps with no last newline get one line break, before whatever is reported after their last batch.
    said = run.stderr.splitlines(keepends=True)
    if stdout and not stdout.endswith(b"\n"):
        assert b"\n" in said, f"{label}: the last row isn't broken off"
        said.remove(b"\n")
    assert b"".join(said) == stderr, f"{label}: standard error differs"


def main():
    typed, tidy, report = make_collection()
    if len(sys.argv) > 1:
        with open(sys.argv[1], "wb") as file:
            file.write(typed)
        return

    assert len(typed) > 40_000_000
    check("typed", typed, tidy, report)
    check("already tidy", tidy, tidy, report)
    check("only checked", typed, report, b"", options=["--check"])
    check("from a pipe", typed, tidy, report.replace(FILE_NAME.encode(), b"stdin"), piped=True)
    check("with one level edited", tidy[:-9999] + tidy[-9999:].replace("│".encode(), b"|"), tidy, report)

    def floorless(maps):
        return maps.replace(b".", b" ").replace(b"; Level", b"; No.")

    warning = f"walltidy: {FILE_NAME}: no floor was found, so no room was checked\n".encode()
    check("with no floor", floorless(typed), floorless(tidy), warning, exit_code=0)
    check("from a pipe with no floor", floorless(tidy), b"", warning.replace(FILE_NAME.encode(), b"stdin"),
          options=["--check"], piped=True, exit_code=0)
    check("with floor in only the last level", floorless(typed) + b"\n---\n|.|\n---\n", b"", b"",
          options=["--check"], exit_code=0)

    def joined(maps):
        return maps.replace(b"\n\n; ", b"\n#\n# ")  # Each title becomes a label.

    check("as one huge level", joined(typed), joined(tidy), report)

    def indented(maps):
        """Moves every line eight columns to the right, in several ways."""
        indents = [b"\t", b" " * 8, b"   \t"]
        return b"\n".join(indents[n % 3] + line for n, line in enumerate(maps.split(b"\n")))

    moved = re.sub(rb"(\d+):(\d+)", lambda place: b"%s:%d" % (place[1], int(place[2]) + 8), report)
    check("indented with tabs and spaces", indented(typed), indented(tidy), moved)

    def own(maps):
        """Retypes the maps in the symbols of `key`. Every wall here joins something."""
        return maps.translate(bytes.maketrans(b"-|+.#@", b"##S,~+"))

    key = ["--wall", "#", "--door", "S", "--floor", ",", "--blank", "~", "--thing", "+"]
    check("in its own symbols", own(typed), own(tidy), report, options=key)
    check("tidied again with the key", own(tidy), own(tidy), report, options=key)
    check("only checked with the key", own(typed), report, b"", options=["--check", *key])
    check("from a pipe with the key", own(indented(typed)), own(indented(tidy)),
          moved.replace(FILE_NAME.encode(), b"stdin"), options=key, piped=True)
    check("as one huge level with the key", own(joined(typed)), own(joined(tidy)), report, options=key)

    def in_ascii(maps):
        for piece, symbol in zip("─│┌┐└┘┬┴", "-|++++++"):
            maps = maps.replace(piece.encode(), symbol.encode())
        return maps

    style = ["--style", "ascii"]
    check("in ASCII", typed, in_ascii(tidy), report, options=style)
    check("from box pieces to ASCII", tidy, in_ascii(tidy), report, options=style)
    check("already in ASCII", in_ascii(tidy), in_ascii(tidy), report, options=style)

    # This key makes + a thing. Only the last level's result would change if it were tidied again.
    check("in ASCII with the key", own(typed), in_ascii(own(tidy)), report, options=style + key)
    *gaps, count = report.splitlines(keepends=True)
    why = (f"walltidy: {FILE_NAME}: not printed, since with + as neither a wall nor a door, "
           "tidying again would change it\n")
    check("withheld for its last level", own(typed) + b"\n------\n|.||.|\n------\n", b"",
          b"".join([*gaps, why.encode(), count]), options=style + key, exit_code=2)


main()
