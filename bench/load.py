#!/usr/bin/env python3
"""Prints a collection to time the tool on: 5,000 titled levels of about 150 columns by 75 rows.

Its rooms vary more than those of test/collection.py do, but nothing here knows the right answer.
"""
import random
import sys

LEVELS = 5000
rng = random.Random(2)


def split(left, top, right, bottom):
    """Cuts an area into plots of many sizes. Neighbors share their border."""
    width, height = right - left, bottom - top
    if width > rng.randint(16, 50) and width > 2 * height:
        cut = rng.randint(left + 6, right - 6)
        return split(left, top, cut, bottom) + split(cut, top, right, bottom)
    if height > rng.randint(9, 22):
        cut = rng.randint(top + 4, bottom - 4)
        return split(left, top, right, cut) + split(left, cut, right, bottom)
    if width > 40:
        cut = rng.randint(left + 6, right - 6)
        return split(left, top, cut, bottom) + split(cut, top, right, bottom)
    return [(left, top, right, bottom)]


def draw_room(rows, left, top, right, bottom):
    for y in range(top + 1, bottom):
        rows[y][left:right + 1] = "|" + "." * (right - left - 1) + "|"
    for y in (top, bottom):
        rows[y][left:right + 1] = "-" * (right - left + 1)
    for _ in range(rng.randint(0, 4)):
        rows[rng.randint(top + 1, bottom - 1)][rng.randint(left + 1, right - 1)] = rng.choice("@$<>kD!%")


def add_door(rows, left, top, right, bottom):
    """Adds a door, and a corridor from it through any empty space."""
    x, y, dx, dy = rng.choice([
        (rng.randint(left + 1, right - 1), top, 0, -1),
        (rng.randint(left + 1, right - 1), bottom, 0, 1),
        (left, rng.randint(top + 1, bottom - 1), -1, 0),
        (right, rng.randint(top + 1, bottom - 1), 1, 0),
    ])
    rows[y][x] = "+"
    while 0 <= y + dy < len(rows) and 0 <= x + dx < len(rows[0]) and rows[y + dy][x + dx] == " ":
        x, y = x + dx, y + dy
        rows[y][x] = "#"


def make_level():
    width, height = rng.randint(140, 160), rng.randint(70, 80)
    rows = [[" "] * width for _ in range(height)]
    rooms = []
    for left, top, right, bottom in split(0, 0, width - 1, height - 1):
        if rng.random() < 0.12:
            continue
        if rng.random() < 0.6:  # The others fill their plots, and so may share walls.
            across, down = (right - left) // 4, (bottom - top) // 4
            left, right = left + rng.randint(0, across), right - rng.randint(0, across)
            top, bottom = top + rng.randint(0, down), bottom - rng.randint(0, down)
        rooms.append((left, top, right, bottom))
        draw_room(rows, *rooms[-1])
    for room in rooms:
        for _ in range(rng.randint(1, 2)):
            add_door(rows, *room)
    for left, top, right, bottom in rooms:
        if rng.random() < 0.02:  # About half of these holes lead outside.
            rows[rng.choice([top, bottom])][rng.randint(left + 1, right - 1)] = rng.choice(". ")
    return "".join("".join(row).rstrip() + "\n" for row in rows)


for level in range(1, LEVELS + 1):
    title = f"; Level {level}" if level % 2 else f"Level {level}"
    sys.stdout.write(f"{title}\n{make_level()}\n")
