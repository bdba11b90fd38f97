# Notes

## Open questions
None.

## Rules that must always hold
1. Every call is exactly one cord, which can be followed from its caller's jack, by way of the jack
   that was rung, to its own tip. In a log, every line after the headings is one call, unless it's
   blank. In an export, every row is exactly one of these, so the counts always add up: a cord, the
   dropped half of one pair, or a call on another night.
2. A row that can't be read is never skipped or guessed at. Its file is refused, by that row's line.
3. A call sprouts from the last one that its caller received. Only asparagus stands apart, and nobody
   is asparagus unless most of their tries went unanswered.
4. Below the soil a later cord lies over an earlier one. Above it, no cords cross.
5. An unanswered call stays in bud, no flower opens before midnight, and a longer conversation
   never has a shorter leaf.
6. Every figure in the advice is true of the log.
7. However crowded the night, no name is shrunk, cut short or covered.
8. A newest-first log has the same chains and the same figures as its rows would have if turned
   upside down.
9. The log that's printed from phones, given back as LOG, makes the very same packet and advice.
10. One file is never read as two people's phones.
11. With `--hide-numbers`, the packet, the advice and the printed log give away no more than the last
    four digits of any number. Nobody's printed name holds more than five digits, and no two people
    become one.
12. `--out` never destroys anything but an earlier packet or earlier advice.

## Other rules that a user would notice
These are the ones that neither SPEC.md nor README.md gives.

### Reading a log
- Semicolons, tabs or bars may separate the cells. It goes by what's between the headings.
- A log is refused if it has one of README.md's columns twice.
- A quote that's left open is reported on the line where it opens, in any column or in the headings.
- Either every row has a date or none has, and the same goes for time zones. A zone decides the
  order of calls, but times and midnight go by the clock as it's written.
- Whether a log is newest first goes by the calls' real order, with zones, fractions and the longest
  lull. Its lines are numbered from the top either way.
- In a length such as `3:20` or `1:03:20`, the first part may be any size, as in `75:00`. Each part
  after it has two digits, and is under 60.
- With neither a seconds nor an answered column, every call was answered, and has the smallest leaf.
- Names that differ only in case or spacing are one person, who's printed as the file first spells
  it, from the top. A zero-width space makes another person.
- Ignored columns are named from left to right, without the spaces around them. A blank heading is
  named by its position, as in `column 5`, and a control character is shown as �.
- Warnings, and the phones' counts, come only once every file is accepted, even if the output then
  can't be saved. An address book's warnings come before the exports'.

### The packet and the advice
- A call is received when it starts, and only if it's answered. Nothing sprouts from a bud.
- Standing apart wins over sprouting, so a spear's tries stand apart even if their caller had been
  rung. A try that gets through flowers on the spear, and later calls sprout from it as usual.
- In a log of several days, every midnight opens the flowers.
- A cord has its caller's color below the soil. Nine colors are shared among everyone.
- If anything sprouted from a call, twine is tied just below its flower, around it and all that
  sprouted from it. On a spear, that family keeps to one side, and the other tries are left out.
- Each name is held to a width that's estimated for Times, so one in another script may look
  squeezed or stretched.
- Where a figure comes next, a right-to-left name is followed by an invisible left-to-right mark
  (U+200E), so that the figure stays after it.
- A call "passed a greeting on" if it sprouted from another and was answered. The plant "spreads by"
  whoever made the most, or by their kind (aunts, uncles and so on, by a name's first word) if more
  than one of that kind passed a greeting on.
- The longest chain may end in an unanswered call, though that call passed no greeting on. Chains are
  counted in the log, so one may also run through a try that's drawn as asparagus.
- The advice describes only the spear with the most tries.
- "Do not plant near" names whoever answered the most calls from which nothing sprouted.
- A log with no calls makes a packet that "lies dormant".
- The same log, or the same seed and number of calls, always makes the same packet.

### Phones
- An address book is read by a log's rules, and each of its rows needs a number and a name. A name
  there that's itself a number is compared by its digits, and isn't looked up again.
- `when` and `duration` serve as headings in an export. A log's other columns, such as `answered`, are
  ignored there, with the warning.
- A missed or rejected row's length still has to be a length, or empty.
- A number's digits are 0 to 9. A cell with only direction marks is a mistake, and isn't Withheld.
- Of two rows that tie for a pair, the earlier is the one with the earlier time, and then the one
  that's first in its phone's own order. The 60 seconds go by real time, with zones and fractions.
- A call to oneself pairs like any other, if the phone has both an outgoing and an incoming row.
- A person's first spelling may come from a row that was dropped, or from another night.
- The printed log has each fraction and zone just as the kept row wrote it.
- A packet from phones has no variety name unless `--town` gives one.
- Only the first fault is reported. The order is: the options, files that can't be read, the address
  book, two phones for one person, one file for two phones, and then each export from the top.
- "Ann and Bob have the same file" names the first phone that repeats a file, after the one that had it.
  An owner who's given by number has the address book's name there.
- The letters of `--hide-numbers` run from `(b)` to `(z)`, then `(aa)` and so on, and pass over any
  that would give someone's real name. Only the people in the printed log count for this.

### Saving with `--out`
- A packet is known by its opening up to the end of its `<title>`, and advice up to "Sown when" or
  "Nobody rang anybody.", with any figures. An empty file is one with no bytes.
- A file that begins with the headings of a log, an export or an address book is always refused, and
  by that name. If they'd do for several, it's the first of those, but an invented log names the export
  or the book.
- Any other file that can't be read or written exits 3.
- `--out /dev/stdout` or `/dev/stderr`, also as `/dev/fd/N` or `/proc/self/fd/N`, adds to whatever file
  the shell sent it to, unless that has such headings. A link of one's own to them counts as that file.
