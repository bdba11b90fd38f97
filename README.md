# Hardy Midnight Callers

Turns a log of calls into a giant seed packet, as an SVG poster. Each call is one cord. It's plugged
in at its caller's jack, loops through the jack that was rung, struggles out of the root ball, and
climbs the stem of the last call that its caller received. Its flower has the name that was rung.
Long conversations grow long leaves, midnight opens the flowers, unanswered calls stay in bud, and
anyone who keeps trying one number, mostly in vain, stands apart as asparagus.

In a browser, point at a flower or a cord to pick it out from root to tip.

## Running it
Build it with `stet release -o out/callers`. Then:

    out/callers -o packet.svg                          # invents a town's New Year's Eve
    out/callers --seed 7 --calls 150 -o busy.svg       # another town, on a busier night
    out/callers --print log > night.csv                # the invented log itself
    out/callers night.csv --town "Nether Wallop" -o mine.svg
    out/callers night.csv --print advice               # just the growing advice

A log is a CSV file in UTF-8, or `-` for standard input. Its rows may be in any order. Of two
calls at the same time, the upper is taken to be first, unless the log is newest first: no row is
later than the row above it, and at least one is earlier. Then the lower is first.

    time,caller,callee,seconds
    23:52,Aunt Mabel,Aunt Ida,340
    23:58,Aunt Ida,Dr. Quill,0
    00:01,Aunt Ida,Tom,45

| Column | Or | What it holds |
|-|-|-|
| time | when | `23:52`, `23:52:10.5`, `2026-12-31 23:52` or `2026-12-31T23:52:10-05:00` |
| date | | Optional. `2026-12-31`, for a time that has no date of its own |
| caller, callee | from, to | Names |
| seconds | duration | Optional. `200`, `3:20` or `1:03:20`. 0 or an empty cell means that nobody answered |
| answered | connected | Optional. `yes` or `no`, which overrules the seconds |

Any other column is ignored, and named in a warning on standard error. If such a log has no seconds
or answered column, a second warning says that every call counts as answered. Neither changes the
output or the exit code.

A row is one line. A cell may be in quotes, but they have to close on that line, so a ditto mark (")
or a note of several lines is a mistake in the log.

It exits with 1 for a mistake in a file, 2 for a wrong option or a file that can't be read, and 3 if
the output can't be written.

`--out` replaces a file only if it's empty, or begins as this program's packets or advice do. For any
other file it exits with 2, and leaves it as it was. That goes for a log that the program printed, too.

Names are always set at the same size, and a crowded night makes a larger packet, so zoom in or print
it big. 10,000 calls take a few seconds, and make about 20 MB.

## From the family's phones
    out/callers --phone Ann=ann.csv --phone Bob=bob.csv --names book.csv --night 2026-12-31

Give one `--phone WHO=FILE` for each person, in place of a log. An export is read by a log's rules,
but has these four columns, and perhaps `date`:

    time,direction,number,seconds
    2026-12-31 23:52:10,out,07700 900123,3:20

- Each phone needs a file of its own. The same file twice, even by another path or a link, exits with 2.
- Every row needs a date. Zones are on every phone's rows or on none.
- The direction is `out`, `outgoing`, `in`, `incoming`, `missed` or `rejected`, in any case. The
  last two are incoming and unanswered, whatever their seconds.
- WHO and the number column each hold a name or a number. A number has digits, and otherwise only
  `+-.()`, spaces and direction marks, which aren't printed. Numbers with the same digits are the
  same, and an empty cell is the person Withheld.
- `--names` is an optional address book, with the columns `number` and `name`. A person may have
  several numbers, but a number has only one name. An unlisted number serves as a name.
- Everyone is printed as first spelled: in the options, then the book, then each export from the top.
- Ann's outgoing row to Bob and Bob's incoming row from Ann can be one call, seen twice. The closest
  pair is taken first, and ties go to the earlier outgoing row, then the earlier incoming row. The
  incoming row is the one that's kept, since voicemail looks answered to the caller.
- `--night` is optional. After pairing, it keeps the calls from noon on that date until just before
  the next noon, by the clock as written. The other rows are still checked.

`--print log` gives the calls as a log, which makes the very same packet and advice. Mistakes and
warnings name their file, and then a line on standard error says what became of the rows:

    callers: rows 9, calls 5, seen twice 3, other nights 1

### Keeping numbers off the poster
    out/callers --phone Ann=ann.csv --names book.csv --hide-numbers -o hall.svg

With `--hide-numbers`, which needs `--phone`, 020 7946 0958 is printed as `No. 0958` in the packet,
the advice and the log. That includes a phone's owner, and a name in the book that's itself a number.

Anyone who counts as a name, but has six or more decimal digits in all, of any script, is printed as
`Ex-directory`, since the last four may be a PIN. That covers 07700/900123 and 020 7946 0958 x12.

If two people would be printed alike, the one who comes second in the log is `No. 0958 (b)` or
`Ex-directory (b)`, so that they're still two people. The first gets a letter too if someone really
has that name.

## Limits
- A log with no dates is taken to last under a day, and to begin after its longest lull. So 06:00,
  07:00, 22:00 begins at 22:00. Give dates if that's wrong.
- Without zones, the hour when the clocks go back can be misordered. One row out of order, on any
  night, stops an export from being newest first.
- A row that's repeated is another call.
- Standard input is read only with `-`. Without it or a file, the night is invented.
- Names that only look alike are two people, such as O'Neill and O’Neill.
- Everyone who withholds a number is one person.
- Two phones' rows are one call only if they're at most 60 seconds apart. If the phones' clocks
  differ by more, the call is counted twice. Clocks that are under a minute apart can still change a
  chain, or count a quick redial twice.
- Phones' calls at the same time go by the order of the kept rows' `--phone` options, and then by
  that phone's own order, which may be newest first. That may not be the order in which they were made.
- 07700 900123 and +44 7700 900123 are two people, unless the address book gives both one name.
- A copy of an export is another file, so it's accepted as someone else's phone.
- `--hide-numbers` leaves a number of up to four digits as it is, and a name of up to five, such as
  Bus 12345. Digits in words, or such as ² and ②, don't count. It hides nothing in `--town` or on
  standard error. A name with six digits is hidden even if it holds no number, as Flat 12 at 1066 is.
- `--out` goes by how a file begins just before it's saved. So a packet or advice that you've added to
  is still replaced, and one whose opening an editor has changed is refused. It doesn't guard pipes,
  devices or the shell's `>`.

## What's proved, and what's only tested
Each proof covers one step, such as pairing rows or finding the longest chain. Handing one step's
answer to the next, and drawing or printing it, are only tested.

**Proved,** of reading: a log or an export that's accepted gives as many calls or rows as it has lines
after the headings, leaving out blank ones.

**Proved,** of the phones' files: no two phones that are accepted have the same device and inode.
Finding those for a path or a link, accepting separate files, and the message are only tested.

**Proved,** of the phones' rows:
- No row pairs twice. A pair is an outgoing and an incoming row with the same caller and callee, at
  most 60 seconds apart. Measuring the time between rows, finding every pair, and taking the closest
  first are only tested.
- Every row is exactly one of these: a call that's kept, the outgoing half of a pair, or a call on
  another night. The three counts are exact, and add up to the number of rows.
- A night runs from noon up to the next noon, by the clock as written. With no night given, a row is
  left out only if the incoming row that it paired with is kept.

**Proved,** of `--hide-numbers`:
- A number of five digits or more gets a name that begins with `No. ` and its last four. Its other
  digits make no difference to anyone's name.
- A name with six digits or more gets one that begins with `Ex-directory`. Any other such name in its
  place would leave everyone printed the same.
- Everyone else's name stays as it is, and no two people become one.

Telling a number from a name, and finding a number's digits, are only tested. So is the rule that no
printed name holds more than five digits, since the proofs don't say what follows those beginnings.

**Proved,** of the calls:
- Putting calls in order loses none, and goes by their time to the millisecond. Calls that are
  newest first are turned exactly upside down, and any others keep ties in their rows' order. A night
  with no dates begins after its longest lull.
- One person's calls to another make a spear of asparagus exactly if there are six or more, and more
  than half went unanswered. The spear has them all.
- Every other call sprouts just once, from the last call that its caller answered. If there was none,
  it starts a new plant.
- A call is a bud exactly if it was unanswered. It's open or gilded exactly if it was answered between
  midnight and noon, or ran over midnight.
- A longer conversation never has a shorter leaf. Doubling one of between 30 seconds and an hour
  always makes its leaf longer.
- The chain, conversation and spear that are picked for the advice are the longest.
- Each person's count of greetings passed on, and of calls from which nothing grew, is exact. The
  person who's picked for each has the highest count.

**Proved,** of `--out`: the output is saved only to a path that has passed the check. Text passes
exactly if it's empty or is recognized as a packet or advice, and has no headings of a log, an export
or an address book. Reading the file, recognizing its opening or headings, and letting new files and
streams through are only tested. So is the trial save, which finds out whether a refused file could
have been written, and leaves it as it was.

**Checked on every run:** the layout has exactly one cord and one tip for each call.

**Only tested:**
- Reading each row, giving the line of a bad one, and the warnings.
- Who's who on the phones, the order of their calls, and printing their log and counts.
  test/families.py compares those and the pairs with a slow model, and checks that the printed log
  makes the same packet and advice, with numbers hidden or not. It also checks that a hidden number's
  other digits change nothing in the packet, the advice or the log.
- The advice's other counts, and its names and wording. Every word is compared with a slow model.
- All the layout and drawing. test/read_back.py reads finished packets of up to 10,000 calls, and
  compares them with their logs. It checks that:
  - cords join the right jacks, and end in the right flowers, with the right names and small print
  - twine goes around a call and all that sprouted from it, and no other cord
  - no name is covered, leaves and flowers keep to their room, and asparagus stands apart
  - no cords cross above the soil, or run through another plant's leaves or flowers

  Cords are checked at points along their length. Above 400 calls, the script looks at a sample of
  the twine, and leaves out the last check.
