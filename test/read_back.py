#!/usr/bin/env python3
"""Reads the built program's packets as a viewer would, and compares them with their logs."""
import math
import os
import re
import subprocess
import xml.etree.ElementTree as tree
from collections import defaultdict

from nights import log_of, random_log, read_log

SVG = "{http://www.w3.org/2000/svg}"
CELL = 200


def run(*arguments, log=None):
    return subprocess.run([os.environ["PROGRAM"], *arguments], input=log, check=True,
                          stdout=subprocess.PIPE, encoding="utf-8").stdout


def of_class(element, name):
    return [each for each in element.iter() if each.get("class") == name]


def points(text):
    values = [float(value) for value in re.findall(r"-?[\d.]+", text)]
    return list(zip(values[::2], values[1::2]))


def curves(path):
    """The control points of each curve in a path, which must never lift the pen."""
    commands = re.findall(r"([A-Za-z])([^A-Za-z]*)", path)
    assert re.fullmatch("MQ+C+", "".join(letter for letter, _ in commands))
    steps = [points(values) for _, values in commands]
    return [[before[-1]] + step for before, step in zip(steps, steps[1:])]


def point_on(curve, t):
    while len(curve) > 1:
        curve = [(a[0] + (b[0] - a[0]) * t, a[1] + (b[1] - a[1]) * t)
                 for a, b in zip(curve, curve[1:])]
    return curve[0]


def box(text):
    x, y, size, width = (float(text.get(name)) for name in ("x", "y", "font-size", "textLength"))
    return x, y - 0.8 * size, x + width, y + 0.22 * size


def cells(left, top, right, bottom):
    return [(x, y) for x in range(int(left // CELL), int(right // CELL) + 1)
            for y in range(int(top // CELL), int(bottom // CELL) + 1)]


def boxes_by_cell(texts, window):
    """Checks that the texts are full size, in the window and apart, and indexes their boxes."""
    x, y, width, height = (float(window.get(name)) for name in ("x", "y", "width", "height"))
    grid = defaultdict(list)
    for text in texts:
        left, top, right, bottom = area = box(text)
        assert float(text.get("font-size")) >= 17, text.text
        assert x < left and right < x + width and y < top and bottom < y + height, text.text
        for cell in cells(*area):
            assert not any(left < r and l < right and top < b and t < bottom
                           for l, t, r, b in grid[cell]), f"{text.text} is overprinted"
            grid[cell].append(area)
    return grid


class Cord:
    """A call as it's drawn."""

    def __init__(self, call, group):
        self.call, self.group, self.head = call, group, group[-1]
        [path] = of_class(group, "cord")[0].findall(f"{SVG}path")
        self.curves = curves(path.get("d"))
        self.stem = [curve for curve in self.curves if len(curve) == 4]
        self.foot, self.tip = self.stem[0][0], self.stem[-1][-1]

    def x_at(self, y):
        """Where it is at a height above the soil, or None if it doesn't get that high."""
        if y < self.tip[1]:
            return None
        curve = next(curve for curve in self.stem if curve[-1][1] <= y)
        bottom, top = curve[0][1], curve[-1][1]
        return point_on(curve, (bottom - y) / (bottom - top))[0]


def check_ends(picture, cords, names):
    """Each cord runs from its caller's jack, through its callee's, to a tip of its own."""
    jack_names = [text.text for text in names if float(text.get("y")) > 0]
    owner = {(float(socket.get("cx")), float(socket.get("cy"))): name
             for name, jack in zip(jack_names, of_class(picture, "jack"), strict=True)
             for socket in jack.iter(f"{SVG}circle")}
    tip_names = defaultdict(list)
    for text in names:
        for cell in cells(*box(text)):
            tip_names[cell].append(text)

    for cord in cords:
        call, tip = cord.call, cord.tip
        assert owner[cord.curves[0][0]] == call.caller, call
        assert call.callee in [owner.get(curve[-1]) for curve in cord.curves], call
        assert tip[1] < 0 and math.dist(tip, points(cord.head.get("transform"))[0]) < 0.2, call
        assert (cord.head.get("class") == "bud") == (call.seconds == 0), call
        if cord.head.get("href") != "#scale":
            nearby = [text for cell in cells(tip[0] - 50, tip[1] - 10, tip[0] + 50, tip[1])
                      for text in tip_names[cell] if abs(float(text.get("y")) - tip[1]) < 10]
            assert call.callee in [text.text for text in nearby], call


def check_leaves(cords):
    leaves = [(cord.call.seconds, abs(points(leaf.get("transform"))[1][0]))
              for cord in cords for leaf in of_class(cord.group, "leaf")]
    lengths = [length for _, length in sorted(leaves)]
    assert lengths == sorted(lengths)
    assert len(leaves) == sum(cord.call.seconds > 0 for cord in cords)


def check_names_are_clear(cords, grid, samples_per_curve):
    for cord in cords:
        for curve in cord.curves:
            for step in range(samples_per_curve):
                x, y = point_on(curve, step / samples_per_curve)
                assert not any(l < x < r and t < y < b
                               for l, t, r, b in grid.get((x // CELL, y // CELL), [])), cord.call


def check_twine(picture, cords, most):
    """Twine is just below each flower that has offspring, around its family and no other cord.

    All the pieces are counted, and about `most` of them are looked at.
    """
    [twine] = of_class(picture, "twine")
    pieces = list(dict.fromkeys(path.get("d") for path in twine))
    assert len(pieces) == sum(bool(cord.call.offspring) for cord in cords)
    parents = set()
    for piece in pieces[::len(pieces) // most + 1]:
        (left, y), _, (width, _) = points(piece)
        held = [cord for cord in cords
                if (x := cord.x_at(y)) is not None and left < x < left + width]
        parent = held[0]
        assert {cord.call for cord in held} == set(parent.call.family()), parent.call
        assert 0 < y - parent.tip[1] < 70 and len(held) > 1 and parent not in parents, parent.call
        parents.add(parent)


def check(log, is_large=False):
    [picture] = of_class(tree.fromstring(run("-", log=log)), "picture")
    names, details = (list(of_class(picture, kind)[0]) for kind in ("names", "details"))
    grid = boxes_by_cell(names + details, picture.find(f"{SVG}clipPath/{SVG}rect"))
    cords = [Cord(*both) for both in zip(read_log(log), of_class(picture, "call"), strict=True)]
    check_ends(picture, cords, names)
    check_leaves(cords)
    check_names_are_clear(cords, grid, 1 if is_large else 24)
    check_twine(picture, cords, 30 if is_large else 1000)


for seed in range(30):
    check(random_log(seed))

for seed, calls in [(1, 0), (1, 1), (2, 9), (1, 72), (3, 72), (4, 400)]:
    check(run("--seed", str(seed), "--calls", str(calls), "--print", "log"))

check(log_of(30, lambda n: f"{'<Zoë & Co> ' * (n % 9)}A,花子 {n % 4},{n % 3 * 9000}"))
check(log_of(40, lambda n: f"Finch,Lark,{n % 8 // 7}" if n % 2 else f"Lark,No. {n},60"))
check(run("--calls", "10000", "--print", "log"), is_large=True)
check(log_of(2000, lambda n: f"No. {n},No. {n + 1},9"), is_large=True)
check(log_of(2000, lambda n: f"Hub,No. {n},9" if n else "Ann,Hub,9"), is_large=True)
check(log_of(2000, lambda n: f"No. {n},Flat {n},9"), is_large=True)
check(log_of(2000, lambda n: "Finch,Lark,0"), is_large=True)
