#!/usr/bin/env python3
"""Reads the built program's packets as a viewer would, and compares them with their logs."""
import math
import re
import xml.etree.ElementTree as tree
from collections import defaultdict

from nights import log_of, newest_first, random_log, read_log
from program import run

SVG = "{http://www.w3.org/2000/svg}"
CELL = 200
ROUNDING = 0.1  # Positions are written to a tenth of a unit.
FLOWER_RADIUS = 31  # As it's drawn in flowers.svg.
HOLLYHOCK_INKS = ["#d9687a", "#e88f98"]


def of_class(element, name):
    return [each for each in element.iter() if each.get("class") == name]


def points(text):
    values = [float(value) for value in re.findall(r"-?[\d.]+", text)]
    return list(zip(values[::2], values[1::2]))


def curves(path):
    """The control points of each curve in a path, which must never lift the pen."""
    commands = re.findall(r"([A-Za-z])([^A-Za-z]*)", path)
    assert re.fullmatch("MQ+C+", "".join(letter for letter, _ in commands))
    steps = [points(values) for _, values in commands]
    return [[before[-1]] + step for before, step in zip(steps, steps[1:])]


def point_on(curve, t):
    while len(curve) > 1:
        curve = [(a[0] + (b[0] - a[0]) * t, a[1] + (b[1] - a[1]) * t)
                 for a, b in zip(curve, curve[1:])]
    return curve[0]


def box(text):
    x, y, size, width = (float(text.get(name)) for name in ("x", "y", "font-size", "textLength"))
    return x, y - 0.8 * size, x + width, y + 0.22 * size


def overlap(a, b):
    return a[0] < b[2] and b[0] < a[2] and a[1] < b[3] and b[1] < a[3]


def cells(left, top, right, bottom):
    return [(x, y) for x in range(int(left // CELL), int(right // CELL) + 1)
            for y in range(int(top // CELL), int(bottom // CELL) + 1)]


def is_in_window(area, picture):
    window = picture.find(f"{SVG}clipPath/{SVG}rect")
    x, y, width, height = (float(window.get(name)) for name in ("x", "y", "width", "height"))
    return x < area[0] and area[2] < x + width and y < area[1] and area[3] < y + height


def boxes_by_cell(texts, picture):
    """Checks that the texts are full size, in the window and apart, and indexes their boxes."""
    grid = defaultdict(list)
    for text in texts:
        area = box(text)
        assert float(text.get("font-size")) >= 17, text.text
        assert is_in_window(area, picture), text.text
        for cell in cells(*area):
            assert not any(overlap(area, other) for other in grid[cell]), f"{text.text} is covered"
            grid[cell].append(area)
    return grid


class Cord:
    """A call as it's drawn."""

    def __init__(self, call, group):
        self.call, self.group, self.head = call, group, group[-1]
        self.is_scale = self.head.get("href") == "#scale"
        [path] = of_class(group, "cord")[0].findall(f"{SVG}path")
        self.curves = curves(path.get("d"))
        self.stem = [curve for curve in self.curves if len(curve) == 4]
        self.foot, self.tip = self.stem[0][0], self.stem[-1][-1]

    def flower_area(self):
        radius = FLOWER_RADIUS * float(re.search(r"scale\((.*)\)", self.head.get("transform"))[1])
        x, y = self.tip
        return x - radius, y - radius, x + radius, y + radius

    def leaf_area(self, outline):
        [leaf] = of_class(self.group, "leaf")
        assert leaf.get("href") == "#leaf"
        transform = re.fullmatch(r"translate\(([^)]*)\)scale\(([^)]*)\)", leaf.get("transform"))
        [(x, y)], [(stretch, breadth)] = map(points, transform.groups())
        xs, ys = zip(*((x + stretch * along, y + breadth * across) for along, across in outline))
        return min(xs), min(ys), max(xs), max(ys)

    def x_at(self, y):
        """Where it is at a height above the soil, or None if it doesn't get that high."""
        if y < self.tip[1]:
            return None
        curve = next(curve for curve in self.stem if curve[-1][1] <= y)
        bottom, top = curve[0][1], curve[-1][1]
        return point_on(curve, (bottom - y) / (bottom - top))[0]


def check_ends(picture, cords, names):
    """Each cord runs from its caller's jack, through its callee's, to a tip of its own."""
    jack_names = [text.text for text in names if float(text.get("y")) > 0]
    owner = {(float(socket.get("cx")), float(socket.get("cy"))): name
             for name, jack in zip(jack_names, of_class(picture, "jack"), strict=True)
             for socket in jack.iter(f"{SVG}circle")}
    assert len(set(jack_names)) == len(jack_names)
    for cord in cords:
        call, tip = cord.call, cord.tip
        assert owner[cord.curves[0][0]] == call.caller, call
        assert call.callee in [owner.get(curve[-1]) for curve in cord.curves], call
        assert tip[1] < 0 and math.dist(tip, points(cord.head.get("transform"))[0]) < 0.2, call
        assert cord.group.find(f"{SVG}title").text == call.caption(), call


def check_colors(picture, cords, names):
    """Below the soil, a cord is the color of its caller's jack."""
    jack_names = [text.text for text in names if float(text.get("y")) > 0]
    colors = {name: jack[1].get("stroke")
              for name, jack in zip(jack_names, of_class(picture, "jack"))}
    assert len(set(colors.values())) == min(len(colors), 9)
    below = {f"url(#{paint.get('id')})": paint[0].get("stop-color")
             for paint in picture.iter(f"{SVG}linearGradient")}
    for cord in cords:
        assert below[of_class(cord.group, "cord")[0].get("stroke")] == colors[cord.call.caller]


def check_blooms(cords):
    """Each tip is drawn with the shape that its call has earned."""
    corollas = ["#mallow", "#daisy", "#poppy"]
    shapes = {"bud": [["#bud"]], "furled": [["#furled"]], "open": [[each] for each in corollas],
              "gilded": [["#glory", each] for each in corollas]}
    for cord in cords:
        call = cord.call
        assert cord.head.get("class") == call.bloom(), call
        assert cord.is_scale == bool(call.spear and not call.seconds), call
        assert cord.is_scale or [use.get("href") for use in cord.head] in shapes[call.bloom()], call


def check_species(picture, cords):
    """The largest family is the only hollyhock, and only a spear has flesh."""
    families = [set(cord.call.family()) for cord in cords if cord.call.spear or not cord.call.source]
    most = max(map(len, families), default=0)
    hollyhock = {cord.call for cord in cords if cord.head.get("color") in HOLLYHOCK_INKS}
    assert most < 2 or (hollyhock in families and len(hollyhock) == most)

    for flesh in of_class(picture, "spears")[0]:
        lanes = sorted(float(x) for x in re.findall(r"M(\S+) ", flesh.get("d")))
        assert lanes == sorted(cord.foot[0] for cord in cords if cord.is_scale)


def check_layers(picture, cords):
    """The scenery and the jacks are behind the cords, and the names are in front of everything."""
    layers = [layer.get("class") for layer in picture.find(f"{SVG}g")]
    front = ["call"] * len(cords) + ["twine", "names", "details"]
    assert layers[-len(front):] == front


def check_labels(cords, names, details):
    """Each flower and each spear has its own name and small print, and there are no others."""
    unread = {text for text in names + details if float(text.get("y")) < 0}
    by_cell = defaultdict(set)
    for text in unread:
        for cell in cells(*box(text)):
            by_cell[cell].add(text)

    def read(area):
        found = {text for cell in cells(*area) for text in by_cell[cell]
                 if overlap(box(text), area)}
        assert found <= unread
        unread.difference_update(found)
        return [text.text for text in sorted(found, key=lambda text: float(text.get("y")))]

    for cord in cords:
        call, (x, y) = cord.call, cord.tip
        if not cord.is_scale:
            label = read((x - 48, y - 10, x + 48, y + 10))
            assert label == [call.callee, f"from {call.caller}, {call.dial()}"], call

    # What's left is the headings, each of which is straight above its spear.
    for first in {cord.call.spear[0] for cord in cords if cord.call.spear}:
        members = {member for call in first.spear for member in call.family()}
        feet = [cord.foot[0] for cord in cords if cord.call in members]
        above = [text for text in unread
                 if min(feet) - 1 < (box(text)[0] + box(text)[2]) / 2 < max(feet) + 1]
        unread.difference_update(above)
        heading = [text.text for text in sorted(above, key=lambda text: float(text.get("y")))]
        assert heading == [first.caller, f"tried {first.callee} {len(first.spear):,} times"], first
    assert not unread


def check_wrapper(packet, log, calls):
    """The totals are true, and all of the advice is printed, in two columns that keep apart."""
    texts = [text.text for text in packet.iter(f"{SVG}text")]
    people = {name for call in calls for name in (call.caller, call.callee)}
    for count, noun in [(len(calls), "CALL"), (len(people), "NAME")]:
        assert texts[texts.index(noun + "S" * (count != 1)) - 1] == f"{count:,}"

    lines = run("-", "--print", "advice", log=log).stdout.splitlines()
    printed = sorted(of_class(packet, "advice")[0].iter(f"{SVG}text"), key=lambda text: box(text)[1])
    for left, right, expected in [(100, 1000, lines[0::2]), (1000, 1901, lines[1::2])]:
        column = [text for text in printed if left < box(text)[0] < right]
        words = "".join(text.text for text in column)
        assert words.replace(" ", "") == "".join(expected).replace(" ", ""), expected
        assert all(box(text)[2] < right for text in column), expected
        assert all(box(upper)[3] < box(lower)[1] for upper, lower in zip(column, column[1:]))


def leaves_of(picture, cords):
    """The box around each leaf as it's drawn, by its cord."""
    outline = points(picture.find(f".//{SVG}g[@id='leaf']/{SVG}path").get("d"))
    return {cord: cord.leaf_area(outline) for cord in cords if of_class(cord.group, "leaf")}


def check_leaf_lengths(cords, leaves):
    assert set(leaves) == {cord for cord in cords if cord.call.seconds}
    talks = sorted((cord.call.seconds, round(right - left, 1))
                   for cord, (left, _, right, _) in leaves.items())
    for (shorter, its_leaf), (longer, other_leaf) in zip(talks, talks[1:]):
        assert its_leaf <= other_leaf
        # Well within the scale, twice the talk makes a difference that can be seen.
        assert its_leaf + 10 < other_leaf or not 30 <= shorter <= longer / 2 <= 3600


def check_room(picture, cords, leaves, grid):
    """Flowers and leaves are in the window, and touch no name and no other call's flower or leaf."""
    flowers = [(cord, cord.flower_area()) for cord in cords if not cord.is_scale]
    taken = defaultdict(list)
    for cord, (left, top, right, bottom) in flowers + list(leaves.items()):
        area = left + ROUNDING, top + ROUNDING, right - ROUNDING, bottom - ROUNDING
        assert is_in_window(area, picture) and bottom < 0, cord.call
        for cell in cells(*area):
            assert not any(overlap(area, label) for label in grid.get(cell, [])), cord.call
            for owner, other in taken[cell]:
                assert owner is cord or not overlap(area, other), (cord.call, owner.call)
            taken[cell].append((cord, area))


def check_stems(cords, leaves):
    """Above the soil no cords cross, and only its own stalk touches a leaf or a flower."""
    cords = sorted(cords, key=lambda cord: cord.foot[0])
    for y in range(0, int(min((cord.tip[1] for cord in cords), default=0)), -12):
        xs = [x for cord in cords if (x := cord.x_at(y)) is not None]
        assert all(left + 1 < right for left, right in zip(xs, xs[1:])), f"cords cross at {y}"

    plants = {cord: cord.call.plant() for cord in cords}
    flowers = [(cord, cord.flower_area()) for cord in cords if not cord.is_scale]
    for cord, (left, top, right, bottom) in flowers + list(leaves.items()):
        outward = cord.tip[0] - cord.x_at(cord.tip[1] + 50)
        for other in cords:
            # A spear's scales are part of its stalk, and may lap the foot of a leaf.
            is_stalk = other.is_scale or (other.foot[0] - cord.foot[0]) * outward <= 0
            if not (is_stalk and plants[other] is plants[cord]):
                xs = [other.x_at(y) for y in (top, (top + bottom) / 2, bottom)]
                assert not any(x is not None and left < x < right for x in xs), cord.call


def check_asparagus_is_apart(cords, leaves):
    """A path runs between the spears and the other plants, from the soil to the sky."""
    spears, others = [], []
    for cord in cords:
        xs = [cord.foot[0], cord.tip[0], *leaves.get(cord, [])[::2]]
        (spears if cord.call.plant().spear else others).extend(xs)
    assert not (spears and others) or max(others) + 70 < min(spears)


def check_names_are_clear(cords, grid, samples_per_curve):
    for cord in cords:
        for curve in cord.curves:
            for step in range(samples_per_curve):
                x, y = point_on(curve, step / samples_per_curve)
                assert not any(l < x < r and t < y < b
                               for l, t, r, b in grid.get((x // CELL, y // CELL), [])), cord.call


def check_twine(picture, cords, most):
    """Twine is just below each flower that has offspring, around its family and no other cord.

    All the pieces are counted, and about `most` of them are looked at.
    """
    [twine] = of_class(picture, "twine")
    pieces = list(dict.fromkeys(path.get("d") for path in twine))
    assert len(pieces) == sum(bool(cord.call.offspring) for cord in cords)
    parents = set()
    for piece in pieces[::len(pieces) // most + 1]:
        (left, y), _, (width, _) = points(piece)
        held = [cord for cord in cords
                if (x := cord.x_at(y)) is not None and left < x < left + width]
        parent = held[0]
        assert {cord.call for cord in held} == set(parent.call.family()), parent.call
        assert 0 < y - parent.tip[1] < 70 and len(held) > 1 and parent not in parents, parent.call
        parents.add(parent)


def check(log, is_large=False):
    packet, calls = tree.fromstring(run("-", log=log).stdout), read_log(log)
    [picture] = of_class(packet, "picture")
    names, details = (list(of_class(picture, kind)[0]) for kind in ("names", "details"))
    assert all(text.get("font-size") == "25" for text in names)
    grid = boxes_by_cell(names + details, picture)
    cords = [Cord(*both) for both in zip(calls, of_class(picture, "call"), strict=True)]
    check_ends(picture, cords, names)
    check_colors(picture, cords, names)
    check_blooms(cords)
    check_species(picture, cords)
    check_layers(picture, cords)
    check_labels(cords, names, details)
    check_wrapper(packet, log, calls)
    leaves = leaves_of(picture, cords)
    check_leaf_lengths(cords, leaves)
    check_room(picture, cords, leaves, grid)
    check_asparagus_is_apart(cords, leaves)
    check_names_are_clear(cords, grid, 1 if is_large else 24)
    check_twine(picture, cords, 30 if is_large else 1000)
    if not is_large:
        check_stems(cords, leaves)


for seed in range(30):
    check(random_log(seed))

for seed in range(5):
    check(newest_first(random_log(seed)))

for seed, calls in [(1, 0), (1, 1), (2, 9), (1, 72), (3, 72), (4, 400)]:
    check(run("--seed", str(seed), "--calls", str(calls), "--print", "log").stdout)

check(log_of(30, lambda n: f"{'<Zoë & Co> ' * (n % 9)}A,花子 {n % 4},{n % 3 * 9000}"))
check(log_of(3, lambda n: f"{'Wolverhampton' * 9}{n},{'Wolverhampton' * 9}{n + 1},9"))
check(log_of(40, lambda n: f"Finch,Lark,{n % 8 // 7}" if n % 2 else f"Lark,No. {n},60"))
check(log_of(12, lambda n: f"Ann,Bob,{n % 2 * 60}"))
check(run("--calls", "10000", "--print", "log").stdout, is_large=True)
check(log_of(2000, lambda n: f"No. {n},No. {n + 1},9"), is_large=True)
check(log_of(2000, lambda n: f"Hub,No. {n},9" if n else "Ann,Hub,9"), is_large=True)
check(log_of(2000, lambda n: f"No. {n},Flat {n},9"), is_large=True)
check(log_of(2000, lambda n: "Finch,Lark,0"), is_large=True)
