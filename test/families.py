#!/usr/bin/env python3
"""Gives drawn families' phones to $PROGRAM, and compares its log and counts with a slow model's.

The model knows who's who and when each call was before the files are written, so it parses nothing.
"""
import csv
import io
import random
from dataclasses import dataclass
from datetime import date, datetime, time, timedelta

from program import run

NIGHT = date(2026, 12, 31)
ZONES = {"Z": 0, "+00:00": 0, "-05:00": -300, "+13:30": 810}
BOOK = [("01 11", "ANN"), ("02 22", "Bob"), ("+44 2 22", "BOB"), ("03 33", 'Cy "J", Jr.'),
        ("05 55", "15550100958"), ("06 66", "tel:٠٧٧/900")]

# Each person's ways of being written in a cell, and what each prints as if it's met first.
SPELLINGS = {
    "ann": {"Ann": "Ann", "aNN": "aNN", "0111": None, "\u202a(01) 11\u202c": None},
    "bob": {"bob": "bob", "02-22": None, "+44222": None},
    "cy": {'cy  "j", jr.': 'cy "j", jr.', "0.3.3.3": None},
    "unlisted": {"04 44": "04 44", "\u200e 04-44": "04-44"},
    "withheld": {"": "Withheld", "WITHHELD": "WITHHELD"},
    "stranger": {"020 7946 0958": "020 7946 0958", "\u202a020-7946-0958": "020-7946-0958"},
    "lookalike": {"+1 (555) 010-09.58": "+1 (555) 010-09.58", "05 55": None},
    "namesake": {"no.  0958": "no. 0958"},
    "bank": {"0800 123456,,4321#": "0800 123456,,4321#"},
    "plumber": {"TEL:٠٧٧/900": "TEL:٠٧٧/900", "06 66": None},
    "recluse": {"EX-DIRECTORY": "EX-DIRECTORY"},
}
BOOK_SPELLINGS = {"ann": "ANN", "bob": "Bob", "cy": 'Cy "J", Jr.', "lookalike": "15550100958",
                  "plumber": "tel:٠٧٧/900"}
MASKS = {"stranger": "No. 0958", "lookalike": "No. 0958", "bank": "Ex-directory", "plumber": "Ex-directory"}


@dataclass(eq=False)
class Row:
    owner: str
    other: str
    spelling: str
    direction: str
    at: datetime  # In UTC.
    zone: str
    seconds: int

    def clock(self):
        return self.at + timedelta(minutes=ZONES.get(self.zone, 0))

    def time(self):
        fraction = ".5" if self.at.microsecond else ""
        return f"{self.clock():%Y-%m-%d %H:%M:%S}{fraction}{self.zone}"

    def is_outgoing(self):
        return self.direction.lower() in ("out", "outgoing")

    def line(self):
        return (self.owner, self.other) if self.is_outgoing() else (self.other, self.owner)


def as_csv(rows, separator=","):
    text = io.StringIO()
    csv.writer(text, delimiter=separator, lineterminator="\n").writerows(rows)
    return text.getvalue()


def draw_export(rng, owner, owners, has_zones):
    """Rows crowd around midnight and the two noons, so that many tie or nearly pair."""
    rows = []
    for _ in range(rng.choice([0, 3, 12, 60])):
        other = rng.choice(owners * 5 + list(SPELLINGS))
        at = datetime(2027, 1, 1) + timedelta(
            hours=rng.choice([-12, 0, 12]), seconds=20 * rng.randint(-4, 4) + rng.choice([0, 0, 0.5]))
        direction = rng.choice(["out", "Outgoing", "OUT", "in", "Incoming", "missed", "Rejected"])
        zone = rng.choice(list(ZONES)) if has_zones else ""
        spelling = rng.choice(list(SPELLINGS[other]))
        rows.append(Row(owner, other, spelling, direction, at, zone, rng.choice([0, 1, 2, 200, 3800])))
    if rng.random() < 0.7:
        rows.sort(key=lambda row: row.at, reverse=rng.random() < 0.5)
    return rows


def own_order(rows):
    steps = [(upper.at, lower.at) for upper, lower in zip(rows, rows[1:])]
    if all(lower <= upper for upper, lower in steps) and any(lower < upper for upper, lower in steps):
        return rows[::-1]
    return rows


def hidden(names, calls):
    cast = list(dict.fromkeys(person for row in calls for person in row.line()))
    shown = {person: names[person] for person in cast if person not in MASKS}
    for person in cast:
        if person in MASKS:
            choices = (MASKS[person] + letter for letter in ("", " (b)", " (c)"))
            shown[person] = next(name for name in choices if name.lower() not in map(str.lower, shown.values()))
    return shown


def model(phones, night, hides_numbers):
    """Returns the log and the counts. A phone is its owner, how they're written, and its rows."""
    names = {owner: SPELLINGS[owner][who] for owner, who, _ in phones if SPELLINGS[owner][who]}
    names = BOOK_SPELLINGS | names
    for _, _, export in phones:
        for row in export:
            names.setdefault(row.other, SPELLINGS[row.other][row.spelling])

    rows = sorted((row for _, _, export in phones for row in own_order(export)), key=lambda row: row.at)
    candidates = sorted(
        (abs(made.at - got.at), out, into)
        for out, made in enumerate(rows) if made.is_outgoing()
        for into, got in enumerate(rows) if not got.is_outgoing() and got.line() == made.line())
    dropped, paired = set(), set()
    for apart, out, into in candidates:
        if apart <= timedelta(seconds=60) and out not in dropped and into not in paired:
            dropped.add(out)
            paired.add(into)

    kept = calls = [row for at, row in enumerate(rows) if at not in dropped]
    if night:
        noon = datetime.combine(night, time(12))
        calls = [row for row in kept if noon <= row.clock() < noon + timedelta(days=1)]
    if hides_numbers:
        names = hidden(names, calls)
    log = [("time", "caller", "callee", "seconds")] + [
        (row.time(), *(names[person] for person in row.line()),
         0 if row.direction.lower() in ("missed", "rejected") else row.seconds)
        for row in calls]
    return as_csv(log), counts(len(rows), len(calls), len(dropped), len(kept) - len(calls))


def counts(*figures):
    return "callers: rows {}, calls {}, seen twice {}, other nights {}\n".format(*figures)


def write(name, text):
    with open(name, "w", encoding="utf-8") as file:
        file.write(text)


def check_family(seed):
    rng = random.Random(seed)
    owners = rng.sample(["ann", "bob", "cy", "unlisted", "stranger", "plumber"], rng.randint(1, 5))
    has_zones, night = rng.random() < 0.4, rng.choice([None, NIGHT])
    options, phones = ["--names", "book.csv"] + (["--night", str(night)] if night else []), []
    write("book.csv", as_csv([("number", "name")] + BOOK))
    for owner in owners:
        who, export = rng.choice(list(SPELLINGS[owner])), draw_export(rng, owner, owners, has_zones)
        cells = [(row.time(), row.direction, row.spelling,
                  rng.choice([row.seconds, timedelta(seconds=row.seconds)])) for row in export]
        write(f"{owner}.csv", as_csv([("time", "direction", "number", "seconds")] + cells, rng.choice(",;\t|")))
        phones.append((owner, who, export))
        options += ["--phone", f"{who}={owner}.csv"]

    for hide in ([], ["--hide-numbers"]):
        log, summary = model(phones, night, bool(hide))
        assert run(*options, *hide, "--print", "log") == (log, summary), seed
        for product in ("packet", "advice") if seed % 10 == 0 else ():
            from_log, _ = run("-", "--print", product, log=log)
            assert run(*options, *hide, "--print", product) == (from_log, summary), seed


def check_nothing_leaks(seed):
    """Whatever comes before each number's last four digits, the output is the very same."""
    rng = random.Random(seed)
    endings = [rng.choice(["0958", "0000"]) for _ in range(8)]
    rows = [(f"2026-12-31 23:{rng.randrange(60):02}", rng.choice(["in", "out"]), rng.randrange(8),
             rng.choice([0, 90])) for _ in range(30)]
    outputs = []
    for _ in range(2):
        numbers = [f"{start}{rng.choice(' -.')}{ending}" for start, ending in zip(rng.sample(range(10**7), 8), endings)]
        cells = [(at, direction, numbers[other], seconds) for at, direction, other, seconds in rows]
        write("own.csv", as_csv([("time", "direction", "number", "seconds")] + cells))
        write("book.csv", as_csv([("number", "name"), (numbers[1], "Ann"), (numbers[2], numbers[3])]))
        options = ["--phone", f"{numbers[0]}=own.csv", "--names", "book.csv", "--hide-numbers"]
        outputs.append([run(*options, "--print", product) for product in ("packet", "advice", "log")])
    assert outputs[0] == outputs[1], seed


def check_crowd(count):
    """However many numbers end alike, they're told apart in good time."""
    write("ann.csv", "time,direction,number,seconds\n"
          + "".join(f"2026-12-31 23:00,in,{start}0958,9\n" for start in range(count)))
    log, _ = run("--phone", "Ann=ann.csv", "--hide-numbers", "--print", "log")
    assert len(set(log.splitlines())) == count + 1


def check_flood(count, step):
    """However many rows are within a minute of each other, they're paired in good time."""
    times = [datetime(2026, 12, 31, 23) + row * step for row in range(count)]
    for name, cells in [("ann.csv", "out,Bob"), ("bob.csv", "in,Ann")]:
        write(name, "time,direction,number,seconds\n" + "".join(f"{at},{cells},9\n" for at in times))
    log, summary = run("--phone", "Ann=ann.csv", "--phone", "Bob=bob.csv", "--print", "log")
    assert (log.count("\n"), summary) == (count + 1, counts(2 * count, count, count, 0))


for seed in range(400):
    check_family(seed)

for seed in range(10):
    check_nothing_leaks(seed)

check_crowd(100_000)
check_flood(100_000, timedelta(0))
check_flood(100_000, timedelta(milliseconds=1))
