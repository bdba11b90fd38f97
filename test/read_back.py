#!/usr/bin/env python3
"""Reads the built program's packets as a viewer would, and compares them with their logs."""
import csv
import io
import math
import os
import re
import subprocess
import xml.etree.ElementTree as tree
from collections import defaultdict

SVG = "{http://www.w3.org/2000/svg}"
CELL = 200


def run(*arguments, log=None):
    return subprocess.run([os.environ["PROGRAM"], *arguments], input=log, check=True,
                          stdout=subprocess.PIPE, encoding="utf-8").stdout


def of_class(element, name):
    return [each for each in element.iter() if each.get("class") == name]


def points(text):
    values = [float(value) for value in re.findall(r"-?[\d.]+", text)]
    return list(zip(values[::2], values[1::2]))


def curves(path):
    """The control points of each curve in a path, which must never lift the pen."""
    commands = re.findall(r"([A-Za-z])([^A-Za-z]*)", path)
    assert re.fullmatch("MQ+C+", "".join(letter for letter, _ in commands))
    steps = [points(values) for _, values in commands]
    return [[before[-1]] + step for before, step in zip(steps, steps[1:])]


def point_on(curve, t):
    while len(curve) > 1:
        curve = [(a[0] + (b[0] - a[0]) * t, a[1] + (b[1] - a[1]) * t)
                 for a, b in zip(curve, curve[1:])]
    return curve[0]


def box(text):
    x, y, size, width = (float(text.get(name)) for name in ("x", "y", "font-size", "textLength"))
    return x, y - 0.8 * size, x + width, y + 0.22 * size


def cells(left, top, right, bottom):
    return [(x, y) for x in range(int(left // CELL), int(right // CELL) + 1)
            for y in range(int(top // CELL), int(bottom // CELL) + 1)]


def boxes_by_cell(texts, window):
    """Checks that the texts are full size, in the window and apart, and indexes their boxes."""
    x, y, width, height = (float(window.get(name)) for name in ("x", "y", "width", "height"))
    grid = defaultdict(list)
    for text in texts:
        left, top, right, bottom = area = box(text)
        assert float(text.get("font-size")) >= 17, text.text
        assert x < left and right < x + width and y < top and bottom < y + height, text.text
        for cell in cells(*area):
            assert not any(left < r and l < right and top < b and t < bottom
                           for l, t, r, b in grid[cell]), f"{text.text} is overprinted"
            grid[cell].append(area)
    return grid


def check(log, samples_per_curve):
    """The rows of the log have to be in order of time."""
    rows = list(csv.DictReader(io.StringIO(log)))
    [picture] = of_class(tree.fromstring(run("-", log=log)), "picture")
    names, details = (list(of_class(picture, kind)[0]) for kind in ("names", "details"))
    grid = boxes_by_cell(names + details, picture.find(f"{SVG}clipPath/{SVG}rect"))

    jack_names = [text.text for text in names if float(text.get("y")) > 0]
    owner = {(float(socket.get("cx")), float(socket.get("cy"))): name
             for name, jack in zip(jack_names, of_class(picture, "jack"), strict=True)
             for socket in jack.iter(f"{SVG}circle")}
    tip_names = defaultdict(list)
    for text in names:
        for cell in cells(*box(text)):
            tip_names[cell].append(text)

    leaves = []
    for row, call in zip(rows, of_class(picture, "call"), strict=True):
        [path] = of_class(call, "cord")[0].findall(f"{SVG}path")
        cord = curves(path.get("d"))
        assert owner[cord[0][0]] == row["caller"], row
        assert row["callee"] in [owner.get(curve[-1]) for curve in cord], row

        tip = cord[-1][-1]
        assert tip[1] < 0 and math.dist(tip, points(call[-1].get("transform"))[0]) < 0.2, row
        assert (call[-1].get("class") == "bud") == (row["seconds"] == "0"), row
        if call[-1].get("href") != "#scale":
            nearby = [text for cell in cells(tip[0] - 50, tip[1] - 10, tip[0] + 50, tip[1])
                      for text in tip_names[cell] if abs(float(text.get("y")) - tip[1]) < 10]
            assert row["callee"] in [text.text for text in nearby], row
        for leaf in of_class(call, "leaf"):
            leaves.append((int(row["seconds"]), abs(points(leaf.get("transform"))[1][0])))

        for curve in cord:
            for step in range(samples_per_curve):
                x, y = point_on(curve, step / samples_per_curve)
                assert not any(l < x < r and t < y < b
                               for l, t, r, b in grid.get((x // CELL, y // CELL), [])), row

    lengths = [length for _, length in sorted(leaves)]
    assert lengths == sorted(lengths) and len(leaves) == sum(row["seconds"] != "0" for row in rows)


def log_of(count, row):
    return "time,caller,callee,seconds\n" + "".join(f"23:59,{row(n)}\n" for n in range(count))


for seed, calls in [(1, 0), (1, 1), (2, 9), (1, 72), (3, 72), (4, 400)]:
    check(run("--seed", str(seed), "--calls", str(calls), "--print", "log"), 24)

check(log_of(30, lambda n: f"{'<Zoë & Co> ' * (n % 9)}A,花子 {n % 4},{n % 3 * 9000}"), 24)
check(log_of(40, lambda n: f"Finch,Lark,{n % 8 // 7}" if n % 2 else f"Lark,No. {n},60"), 24)
check(run("--calls", "10000", "--print", "log"), 1)
check(log_of(2000, lambda n: f"No. {n},No. {n + 1},9"), 1)
check(log_of(2000, lambda n: f"Hub,No. {n},9" if n else "Ann,Hub,9"), 1)
check(log_of(2000, lambda n: f"No. {n},Flat {n},9"), 1)
check(log_of(2000, lambda n: "Finch,Lark,0"), 1)
