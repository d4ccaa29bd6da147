#!/usr/bin/env python3
"""Checks rule 1 in the pixels that Chromium draws, which a page test can't read.

`photograph` in site/src/scene.tests takes the pictures. Its town has a building of each kind, and
they all date from 1823 to 1857. `photograph_ruins` does the same with all of them lost. The
pictures are left in tmp/screenshots.
"""
import ast
import json
import re
import struct
import subprocess
import sys
import zlib
from math import dist
from pathlib import Path
from statistics import median

STATES = {1822: "unbuilt", 1823: "ghost", 1856: "ghost", 1857: "solid"}

# How far a wall that isn't solid may get, on the way from the backdrop's color to its own. A ghost's
# pale tint takes it up to 0.3 of the way.
MOST_STONE = 0.4

# The color of footings, which is --rubble in site/style.css.
RUBBLE = (0xC9, 0xA9, 0xA0)


def main():
    parts = photograph()
    backdrop = read_png("backdrop")
    problems = []
    for view in ["street", "timeline"]:
        pictures = {year: read_png(f"{view}-{year}") for year in STATES}
        # The timeline's backdrop is one plain color, which shows at its left edge.
        behind = backdrop if view == "street" else lambda x, y: pictures[1822](0, y)
        assert {kind for kind, _, _ in parts[view]} == set(wall_colors())
        for kind, walls, sign in parts[view]:
            found = [*check_walls(kind, walls, pictures, behind), *check_sign(sign, pictures)]
            problems += [f"The {kind} on the {view}: {problem}" for problem in found]

        pictures = {year: read_png(f"{view}-lost-{year}") for year in [1822, 1857, 1858]}
        for kind, walls, footings in parts[f"lost {view}"]:
            found = check_ruin(kind, walls, footings, pictures)
            problems += [f"The lost {kind} on the {view}: {problem}" for problem in found]

    sys.exit("\n".join(problems) or 0)


def check_walls(kind, box, pictures, behind):
    color = wall_colors()[kind]
    points = points_in(box)
    wall = [point for point in points if pictures[1857](*point) == color]
    if len(wall) < len(points) / 20:
        yield "its walls aren't solid in 1857."
        return

    for year in [1822, 1823, 1856]:
        stone = median(
            1 - dist(pictures[year](*point), color) / dist(behind(*point), color) for point in wall
        )
        if stone > MOST_STONE:
            yield f"its walls are already {stone:.0%} solid in {year}."

    def contrast(year):
        return median(dist(pictures[year](*point), behind(*point)) for point in wall)

    # The timeline sketches in a building that's still to come, but much more faintly than a ghost.
    if contrast(1822) >= min(contrast(1823), contrast(1856)) / 2:
        yield "its ghost looks too much like a building that isn't there yet."


def check_ruin(kind, walls, footings, pictures):
    """It's unbuilt in 1822, a ghost in 1857 and gone in 1858, so it never has solid walls."""

    def share(year, box, color):
        points = points_in(box)
        return sum(dist(pictures[year](*point), color) < 12 for point in points) / len(points)

    for year in pictures:
        if (share(year, footings, RUBBLE) > 1 / 10) != (year == 1858):
            yield f"its footings are wrong in {year}."
        if share(year, walls, wall_colors()[kind]) > 1 / 20:
            yield f"its walls are solid in {year}."


def check_sign(box, pictures):
    """The sign is the years on a nameplate, or the bar on the timeline. Gold means solid."""
    points = points_in(box)
    ink = {year: max((pictures[year](*point) for point in points), key=sum) for year in STATES}
    for year, (red, _, blue) in ink.items():
        if (red - blue > 60) != (STATES[year] == "solid"):
            yield f"its sign should look {STATES[year]} in {year}, but is {ink[year]}."

    if min(sum(ink[1823]), sum(ink[1856])) < sum(ink[1822]) + 60:
        yield "its sign is no brighter as a ghost than before."


def photograph():
    """Takes the pictures, and says where each building's parts are in them."""
    calls = {view: f'photograph("{view}")' for view in ["street", "timeline"]}
    calls |= {f"lost {view}": f'photograph_ruins("{view}")' for view in calls}
    lines = [*calls.values(), "photograph_backdrop()"]
    command = ["stet", "eval", "site/src/scene.stet", "--json", "--for", "5m", *lines]
    report = json.loads(subprocess.run(command, stdout=subprocess.PIPE).stdout)
    assert report["ok"], report
    results = [line["cases"][0]["results"][0] for line in report["lines"][: len(calls)]]
    return {name: ast.literal_eval(result) for name, result in zip(calls, results)}


def wall_colors():
    rules = re.findall(r"\.(\w+) \{ --wall: #(\w{6}) \}", Path("site/src/facade.css").read_text())
    return {kind: tuple(bytes.fromhex(color)) for kind, color in rules}


def points_in(box):
    # A bar is a line, whose box has no height.
    left, top, width, height = map(round, box)
    return [(x, y) for x in range(left, left + width) for y in range(top, top + max(height, 1))]


def read_png(name):
    """Returns a function that gives the red, green and blue at a point."""
    data = Path(f"tmp/screenshots/{name}.png").read_bytes()
    width, height, depth, color_type, _, _, interlace = struct.unpack(">IIBBBBB", data[16:29])
    assert (depth, interlace) == (8, 0)
    step = {2: 3, 6: 4}[color_type]

    packed, at = b"", 8
    while at < len(data):
        size, chunk = struct.unpack(">I4s", data[at : at + 8])
        if chunk == b"IDAT":
            packed += data[at + 8 : at + 8 + size]
        at += size + 12

    raw, stride = zlib.decompress(packed), width * step + 1
    rows, above = [], bytes(stride - 1)
    for start in range(0, height * stride, stride):
        above = unfilter(raw[start], bytearray(raw[start + 1 : start + stride]), above, step)
        rows.append(above)

    return lambda x, y: tuple(rows[y][x * step : x * step + 3])


def unfilter(method, row, above, step):
    for at, up in enumerate(above):
        left, corner = (row[at - step], above[at - step]) if at >= step else (0, 0)
        if method < 4:
            guess = (0, left, up, (left + up) // 2)[method]
        elif left == corner:  # This is just a quick way to the usual answer below.
            guess = up
        else:
            guess = min(left, up, corner, key=lambda near: abs(left + up - corner - near))
        row[at] = (row[at] + guess) % 256

    return row


main()
