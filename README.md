# Hardy Midnight Callers

Turns a log of calls into a giant seed packet, as an SVG poster. Each call is one cord. It's plugged
in at its caller's jack, loops through the jack that was rung, struggles out of the root ball, and
climbs the stem of the last call that its caller received. Its flower has the name that was rung.
Long conversations grow long leaves, midnight opens the flowers, unanswered calls stay in bud, and
anyone who keeps trying one number stands apart as asparagus.

In a browser, point at a flower or a cord to pick it out from root to tip.

## Running it
Build it with `stet release -o out/callers`. Then:

    out/callers -o packet.svg                          # invents a town's New Year's Eve
    out/callers --seed 7 --calls 150 -o busy.svg       # another town, on a busier night
    out/callers --print log > night.csv                # the invented log itself
    out/callers night.csv --town "Nether Wallop" -o mine.svg
    out/callers night.csv --print advice               # just the growing advice

A log is a CSV file in UTF-8, or `-` for standard input. Its rows may be in any order.

    time,caller,callee,seconds
    23:52,Aunt Mabel,Aunt Ida,340
    23:58,Aunt Ida,Dr. Quill,0
    00:01,Aunt Ida,Tom,45

| Column | Or | What it holds |
|-|-|-|
| time | when | `23:52`, `23:52:10`, `2026-12-31 23:52` or `2026-12-31T23:52:10-05:00` |
| caller, callee | from, to | Names |
| seconds | duration | Optional. 0 or an empty cell means that nobody answered |
| answered | connected | Optional. `yes` or `no`, which overrules the seconds |

It exits with 1 for a mistake in the log, 2 for a wrong option or a file that can't be read, and 3 if
the output can't be written.

Names are always set at the same size, and a crowded night makes a larger packet, so zoom in or print
it big. 10,000 calls take a second or two, and make about 20 MB.

## What's proved, and what's only tested
**Proved,** for any list of calls:
- The call that's found for another to sprout from is the last one that its caller answered, and
  none is found only if there was none.
- A call is classed as a bud exactly if it was unanswered, and as open or gilded exactly if it was
  answered between midnight and noon or ran over midnight.
- The length worked out for a leaf is never less for a longer conversation.
- The advice's longest chain and longest conversation are the longest. Whoever is picked from a list
  of people is the one named most often, and that count is exact.

**Checked on every run:** the layout has exactly one cord and one tip for each call.

**Only tested:** reading and ordering the log, finding asparagus, and all the layout and drawing,
including that cords join the right jacks, that none cross above the soil, and that no name is
covered. So are the advice's other counts, its lists of people and its wording, which are compared
with a slow model. test/read_back.py reads finished packets of up to 10,000 calls and compares them
with their logs.
