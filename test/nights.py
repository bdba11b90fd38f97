"""What a log should grow into, worked out from SPEC.md, README.md and NOTES.md alone."""
import csv
import io
import random
from collections import defaultdict
from datetime import datetime, timedelta


class Call:
    def __init__(self, row):
        time = row["time"]
        self.at = datetime.fromisoformat(time if " " in time else f"2026-12-31 {time}")
        self.caller, self.callee, self.seconds = row["caller"], row["callee"], int(row["seconds"])
        self.source = None  # The last call that its caller received.
        self.spear = None  # All the tries, if it's asparagus.
        self.offspring = []

    def __repr__(self):
        return f"{self.caller} to {self.callee} at {self.at}"

    def dial(self):
        return self.at.strftime("%I:%M").lstrip("0")

    def caption(self):
        hours, rest = divmod(self.seconds, 3600)
        units = zip((hours, *divmod(rest, 60)), ("hour", "minute", "second"))
        length = " ".join(f"{count:,} {unit}{'s' * (count > 1)}" for count, unit in units if count)
        half = "a.m." if self.at.hour < 12 else "p.m."
        return f"{self.caller} to {self.callee} at {self.dial()} {half}, {length or 'no answer'}"

    def bloom(self):
        if not self.seconds:
            return "bud"
        last_second = self.at + timedelta(seconds=self.seconds - 1)
        if last_second.date() != (self.at - timedelta(seconds=1)).date():
            return "gilded"
        return "open" if self.at.hour < 12 else "furled"

    def plant(self):
        """The call that began its plant, which on a spear is the first try."""
        call = self
        while call.source and not call.spear:
            call = call.source
        return call.spear[0] if call.spear else call

    def family(self):
        members = [self]
        for member in members:
            members.extend(member.offspring)
        return members


def read_log(log):
    """Returns the calls in order of time. A log with no dates mustn't run over midnight."""
    rows = list(map(Call, csv.DictReader(io.StringIO(log))))
    steps = [(upper.at, lower.at) for upper, lower in zip(rows, rows[1:])]
    if all(lower <= upper for upper, lower in steps) and any(lower < upper for upper, lower in steps):
        rows.reverse()
    calls = sorted(rows, key=lambda call: call.at)
    received, by_pair = {}, defaultdict(list)
    for call in calls:
        call.source = received.get(call.caller)
        by_pair[call.caller, call.callee].append(call)
        if call.seconds:
            received[call.callee] = call

    for tries in by_pair.values():
        answered = sum(call.seconds > 0 for call in tries)
        is_in_vain = len(tries) - answered > answered
        if len(tries) >= 6 and is_in_vain:
            for call in tries:
                call.spear = tries

    for call in calls:
        if call.source and not call.spear:
            call.source.offspring.append(call)
    return calls


def log_of(count, row):
    return "time,caller,callee,seconds\n" + "".join(f"23:59,{row(n)}\n" for n in range(count))


def random_log(seed):
    """A log in no order, with ties, short names, long leaves and people who keep trying."""
    rng = random.Random(seed)
    people = [rng.choice(["", "", "Aunt ", "The Very Reverend "]) + f"N{n}"
              for n in range(rng.choice([3, 10, 40]))]
    pests = [(rng.choice(people), rng.choice(people)) for _ in range(2)]
    step = timedelta(seconds=rng.choice([7, 60, 3600]))
    log = "time,caller,callee,seconds\n"
    for _ in range(rng.choice([15, 40, 90])):
        at = datetime(2027, 1, 1) + rng.randint(-30, 30) * step
        if rng.random() < 0.25:
            (caller, callee), seconds = rng.choice(pests), rng.choice([0, 0, 0, 60, 9000])
        else:
            caller, callee = rng.choice(people), rng.choice(people)
            seconds = rng.choice([0, 7, 60, 600, 9000, 90_000])
        log += f"{at},{caller},{callee},{seconds}\n"
    return log


def newest_first(log):
    """The same rows as a phone would list them. Each has to begin with its date."""
    headings, *rows = log.splitlines(keepends=True)
    return headings + "".join(sorted(rows, reverse=True))
