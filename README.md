# Hardy Midnight Callers

This command turns a log of telephone calls into a poster of a giant seed packet, as an SVG file. Below
the soil, the calls are a tangle of patch cords. Above it, the same cords are combed into plants that
show who rang whom next. The packet's growing advice is all true of the log.

## A first packet
From the project's folder, build the program. Then go to an empty folder, and write a small log:

```sh
stet release -o out/callers
PATH="$PWD/out:$PATH"
cd "$(mktemp -d)"
cat > night.csv <<'EOF'
time,caller,callee,seconds
23:52,Tom,Aunt Mabel,60
23:54,Aunt Mabel,Aunt Ida,200
23:58,Aunt Ida,Dr. Quill,150
00:01,Aunt Ida,Tom,0
EOF
```

Now save its packet, and print its advice:

```sh
callers night.csv --town "Nether Wallop" -o packet.svg
callers night.csv --print advice
```

The first command prints nothing. The second prints this:

```text
Germinates at 11:52 p.m. Sown when Tom rang Aunt Mabel.
Spreads by aunts. 2 of them made 2 of the 2 calls that passed a greeting on.
Grows to 3 calls. The longest chain runs from Tom to Dr. Quill.
Flowers from midnight. 1 call opened, with 1 on the line at the stroke.
Foliage is compact. Aunt Mabel kept Aunt Ida for 3 minutes 20 seconds.
Some buds will not open. 1 of 4 calls went unanswered.
Do not plant near the doctor. Dr. Quill answered 1 call from which nothing grew.
```

Open packet.svg in a browser, and point at a flower or a cord to pick it out from root to tip.

Each call is one cord. It's plugged in at its caller's jack, loops through the jack that was rung,
struggles out of the root ball, and climbs the stem of the last call that its caller received. Its flower
has the name that was rung. Long conversations grow long leaves, midnight opens the flowers, and
unanswered calls stay in bud. Anyone who keeps trying one number, mostly in vain, stands apart as
asparagus.

If you give it no log, the program invents a small town's New Year's Eve:

```sh
callers -o town.svg                        # a night of 72 calls
callers --seed 7 --calls 150 -o busy.svg   # another town, on a busier night
callers --print log > invented.csv         # the invented log itself
```

## A packet from the family's phones
In place of a log, you can give it each person's call history, as exported from their phone. An address
book can put names to the numbers. Write two exports and a book:

```sh
cat > ann.csv <<'EOF'
time,direction,number,seconds
2026-12-31 23:52:10,out,07700 900123,3:20
2027-01-01 00:05:00,missed,020 7946 0958,0
EOF
cat > bob.csv <<'EOF'
time,direction,number,seconds
2026-12-25 10:00:00,out,07700 900111,12:00
2026-12-31 23:52:14,in,07700 900111,3:19
2026-12-31 23:58:00,out,020 7946 0958,3:00
EOF
cat > book.csv <<'EOF'
number,name
07700 900111,Ann
07700 900123,Bob
EOF
```

Then print the calls of New Year's Eve as one log:

```sh
callers --phone Ann=ann.csv --phone Bob=bob.csv --names book.csv --night 2026-12-31 --print log
```

```text
callers: rows 5, calls 3, seen twice 1, other nights 1
time,caller,callee,seconds
2026-12-31 23:52:14,Ann,Bob,199
2026-12-31 23:58:00,Bob,020 7946 0958,180
2027-01-01 00:05:00,020 7946 0958,Ann,0
```

The first line goes to standard error, and says what became of the rows. Ann's call to Bob was on both
phones, so it counts once, and Bob's call at Christmas was on another night. The printed log makes the
very same packet and advice as the phones do.

This saves the packet, with the stranger's number shown only as `No. 0958`:

```sh
callers --phone Ann=ann.csv --phone Bob=bob.csv --names book.csv --night 2026-12-31 \
  --hide-numbers -o hall.svg
```

## The finer rules
These are the main ones. NOTES.md has the rest, and `callers --help` lists the options.

### Logs
A log is a CSV file in UTF-8, or `-` for standard input. It has these columns:

| Column | Or | What it holds |
|-|-|-|
| time | when | `23:52`, `23:52:10.5`, `2026-12-31 23:52` or `2026-12-31T23:52:10-05:00` |
| date | | Optional. `2026-12-31`, for a time that has no date of its own |
| caller, callee | from, to | Names |
| seconds | duration | Optional. `200`, `3:20` or `1:03:20`. 0 or an empty cell means that nobody answered |
| answered | connected | Optional. `yes` or `no`, which overrules the seconds |

Any other column is ignored, and named in a warning on standard error. If such a log has no seconds
or answered column, a second warning says that every call counts as answered. Neither changes the
output or the exit code.

The rows may be in any order, and times count to the millisecond. Of two calls at the same time, the
upper is taken to be first, unless the log is newest first: no row is later than the row above it, and
at least one is earlier. Then the lower is first.

A row is one line. A cell may be in quotes, but they have to close on that line, so a ditto mark (")
or a note of several lines is a mistake in the log.

### Phones
Give one `--phone WHO=FILE` for each person. An export is read by a log's rules, but has the four
columns in the example, and perhaps `date`. Mistakes and warnings name their file.

- Each phone needs a file of its own. The same file twice, even by another path or a link, exits with 2.
- Every row needs a date. Zones are on every phone's rows or on none.
- The direction is `out`, `outgoing`, `in`, `incoming`, `missed` or `rejected`, in any case. The
  last two are incoming and unanswered, whatever their seconds.
- WHO and the number column each hold a name or a number. A number has digits, and otherwise only
  `+-.()`, spaces and direction marks, which aren't printed. Numbers with the same digits are the
  same, and an empty cell is the person Withheld.
- `--names` is optional. In the book a person may have several numbers, but a number has only one name.
  An unlisted number serves as a name.
- Everyone is printed as first spelled: in the options, then the book, then each export from the top.
- Ann's outgoing row to Bob and Bob's incoming row from Ann can be one call, seen twice. The closest
  pair is taken first, and ties go to the earlier outgoing row, then the earlier incoming row. The
  incoming row is the one that's kept, since voicemail looks answered to the caller.
- `--night` is optional. After pairing, it keeps the calls from noon on that date until just before
  the next noon, by the clock as written. The other rows are still checked.

### Keeping numbers off the poster
With `--hide-numbers`, which needs `--phone`, a number of five digits or more is printed as `No. ` and
its last four, in the packet, the advice and the log. That includes a phone's owner, and a name in the
book that's itself a number.

Anyone who counts as a name, but has six or more decimal digits in all, of any script, is printed as
`Ex-directory`, since the last four may be a PIN. That covers 07700/900123 and 020 7946 0958 x12.

If two people would be printed alike, the one who comes second in the log is `No. 0958 (b)` or
`Ex-directory (b)`, so that they're still two people. The first gets a letter too if someone really
has that name.

### Saving, and exit codes
The output is printed unless you name a file with `-o` or `--out`. That replaces a file only if it's
empty, or begins as this program's packets or advice do. For any other file the program exits with 2,
and leaves it as it was. That goes for a log that the program printed, too.

It exits with 1 for a mistake in a file, 2 for a wrong option or a file that can't be read, and 3 if
the output can't be written.

## Limits
- Names are always set at the same size, and a crowded night makes a larger packet, so zoom in or print
  it big. 10,000 calls take a few seconds, and make about 20 MB.
- A log with no dates is taken to last under a day, and to begin after its longest lull. So 06:00,
  07:00, 22:00 begins at 22:00. Give dates if that's wrong.
- Without zones, the hour when the clocks go back can be misordered. One row out of order, on any
  night, stops an export from being newest first.
- A row that's repeated is another call.
- Standard input is read only with `-`. Without it or a file, the night is invented.
- Names that only look alike are two people, such as O'Neill and O’Neill.
- Everyone who withholds a number is one person.
- Two phones' rows are one call only if they're at most 60 seconds apart. If the phones' clocks
  differ by more, the call is counted twice. Clocks that are under a minute apart can still change a
  chain, or count a quick redial twice.
- Phones' calls at the same time go by the order of the kept rows' `--phone` options, and then by
  that phone's own order, which may be newest first. That may not be the order in which they were made.
- 07700 900123 and +44 7700 900123 are two people, unless the address book gives both one name.
- A copy of an export is another file, so it's accepted as someone else's phone.
- `--hide-numbers` leaves a number of up to four digits as it is, and a name of up to five, such as
  Bus 12345. Digits in words, or such as ² and ②, don't count. It hides nothing in `--town` or on
  standard error. A name with six digits is hidden even if it holds no number, as Flat 12 at 1066 is.
- `--out` goes by how a file begins just before it's saved. So a packet or advice that you've added to
  is still replaced, and one whose opening an editor has changed is refused. It doesn't guard pipes,
  devices or the shell's `>`.

## What's proved, and what's only tested
What's proved holds for every input. What's tested has been tried on examples and on generated inputs.
Each proof covers one step, so handing its answer to the next step, and drawing or printing it, are only
tested. To check it all, run `stet prove --thorough` and then `stet test --thorough --scripts`.

These things are **proved**:
- **No line is skipped.** A log or an export that's accepted gives one call for each line after the
  headings, apart from empty ones.
- **A log's calls are put in the order given above,** and none is lost. A night with no dates begins
  after its longest lull.
- **Each call grows in the right place.** One person's calls to another are asparagus exactly if there
  are six or more, and most went unanswered. Any other call sprouts from the last one that its caller
  answered, or starts a new plant if there was none.
- **Flowers and leaves fit their calls.** Just the unanswered calls are buds. The others open exactly if
  they began between midnight and noon, or ran over midnight. A longer talk never has a shorter leaf, and
  doubling one of between 30 seconds and an hour always makes its leaf longer.
- **The right things are picked for the advice:** the longest chain, conversation and spear of asparagus,
  and whoever passed on the most greetings or answered the most calls from which nothing grew, with their
  exact counts.
- **Every row from the phones is accounted for,** as a call, as seen twice or as outside the night from
  noon to noon, and those counts are exact. No row pairs twice, and a pair is always an outgoing and an
  incoming row with the same caller and callee, timed at most 60 seconds apart.
- **Two phones are never accepted** once their files have been found to be the same one.
- **Hidden digits make no difference** to the name that anyone gets. A hidden name begins as described
  above, other names stay as they are, and no two people become one.
- **Nothing is saved until `--out` has checked the file.** Its text is judged replaceable exactly if it's
  empty or recognized as a packet or advice, and isn't recognized as a log, an export or a book.

Every run **checks** that the layout has exactly one cord and one tip for each call.

Everything else is **only tested**, including these things:
- Reading each row, giving the line of a bad one, and the warnings are tested on generated files.
- Who's who on the phones, the time between two rows, finding every pair, taking the closest first, the
  calls' order and the printed log are compared with a slow model in test/families.py.
- Finding that two paths lead to one file, and accepting separate files, are tested with links and pipes.
- Telling a number from a name and finding its digits are tested. So is the rule that no printed name
  holds more than five digits, since the proof doesn't say how a hidden name ends.
- For `--out`, recognizing what a file holds, refusing it unharmed, and letting new files and streams
  through are tested on many kinds of file.
- Every word of the advice, with its other counts, is compared with a slow model.
- The layout and drawing are tested by test/read_back.py, which reads packets of up to 10,000 calls back
  against their logs. It checks that cords join the right jacks and flowers, that no name is covered,
  and, up to 400 calls, that no cords cross above the soil. It samples points along each cord.
