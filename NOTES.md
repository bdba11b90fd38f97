# Notes

## Open questions
None.

## Rules that must always hold
1. Every call is exactly one cord, and I can follow it from its caller's jack, by way of the jack
   that was rung, to its own tip.
2. A call sprouts from the last one that its caller received. Only asparagus stands apart.
3. Below the soil a later cord lies over an earlier one. Above it, no cords cross.
4. An unanswered call stays in bud, no flower opens before midnight, and a longer conversation
   never has a shorter leaf.
5. Every figure in the advice is true of my log.
6. However crowded the night, no name is shrunk, cut short or covered.
7. A row that can't be read is reported by its line, and never skipped or guessed at.
8. Every line after the headings, unless blank, is exactly one cord, or else the log is refused by
   line.
9. A newest-first log has the same chains and the same figures as its rows would have if turned
   upside down.
10. Nobody stands apart as asparagus unless most of their tries went unanswered.
11. Every row of every export is exactly one of these: a cord, the dropped half of one pair, or a
    call on another night. So the counts always add up.
12. The log that's printed from phones, given back as LOG, makes the very same packet and advice.
13. With `--hide-numbers`, the packet, the advice and the printed log give away no more than the last
    four digits of any number.
14. `--out` never destroys anything but an earlier packet or earlier advice.
15. With `--hide-numbers`, nobody's printed name holds more than five digits, and no two people become
    one.
16. One file is never read as two people's phones.

## Other rules that a user would notice
- A call is received when it starts, and only if it's answered. Nothing sprouts from a bud.
- Standing apart wins over sprouting, so a spear's tries stand apart even if their caller had been
  rung. A try that gets through flowers on the spear, and later calls sprout from it as usual.
- Every midnight opens the flowers, in a log of several days too, and they close at noon.
- Times count to the millisecond.
- Whether a log is newest first goes by the calls' real order, with zones, fractions and the longest
  lull. One whose times are all equal isn't. Errors keep the file's own line numbers.
- A log with no dates is taken to last under a day, and to begin after its longest lull.
- Either every row has a date or none has, and the same goes for time zones. A zone decides the
  order of calls, but times and midnight go by the clock as it's written.
- A quote that's left open is reported on the line where it opens, in any column or in the headings.
- Semicolons, tabs or bars may separate the cells. It goes by what's between the headings.
- A log is refused if it has one of README.md's columns twice.
- Ignored columns are named from left to right, without the spaces around them. A blank heading is
  named by its position, as in `column 5`, and a control character is shown as �.
- Warnings come once the log is accepted, even if the output then can't be saved. A refused log gets
  only its error.
- With neither a seconds nor an answered column, every call was answered, and has the smallest leaf.
- Names that differ only in case or spacing are one person, who's printed as the file first spells
  it, from the top. Names that only look alike are two people, such as Bob and Bob with a zero-width
  space.
- Each name is held to a width that's estimated for Times, so one in another script may look
  squeezed or stretched.
- A log with no calls makes a packet that "lies dormant".
- A cord has its caller's color below the soil. Nine colors are shared among everyone.
- If anything sprouted from a call, twine is tied just below its flower, around it and all that
  sprouted from it. On a spear, that family keeps to one side, and the other tries are left out.
- A call "passed a greeting on" if it sprouted from another and was answered. The plant "spreads by"
  whoever made the most, or by their kind (aunts, uncles and so on, by a name's first word) if more
  than one of that kind passed a greeting on.
- "Do not plant near" names whoever answered the most calls from which nothing sprouted.
- The advice counts chains in the log, so one may run through a try that's drawn as asparagus. It
  describes only the spear with the most tries.
- The same log, or the same seed and number of calls, always makes the same packet.
- In a length such as `3:20` or `1:03:20`, the first part may be any size, as in `75:00`. Each part
  after it has two digits, and is under 60.
- `--out` may replace a file only if it has no bytes, or begins as a packet or advice does. That's up
  to the end of a packet's `<title>`, or the advice's "Sown when" or "Nobody rang anybody.", with any
  figures.
- A file that begins with the headings of a log, an export or an address book is always refused, and
  by that name. If they'd do for several, it's the first of those, but an invented log names the export
  or the book.
- Any other file that can't be read or written exits 3.
- `--out /dev/stdout` or `/dev/stderr`, also as `/dev/fd/N` or `/proc/self/fd/N`, adds to whatever file
  the shell sent it to, unless that has such headings. A link of one's own to them counts as that file.

### Phones
- Exports and address books are read by a log's rules, and `when` and `duration` serve as headings
  in an export. A log's other columns, such as `answered`, are ignored there, with the warning.
- A missed or rejected row's length doesn't count, but it still has to be a length, or empty.
- Whether an export is newest first goes by all its rows, including those of other nights.
- Of two rows that tie for a pair, the earlier is the one with the earlier time, and then the one
  that's first in its phone's own order. The 60 seconds go by real time, with zones and fractions.
- A call to oneself pairs like any other, if the phone has both an outgoing and an incoming row.
- A number's digits are 0 to 9. A cell with only direction marks is a mistake, and isn't Withheld.
- Each row of an address book needs a number and a name. A name there that's itself a number is
  compared by its digits, and isn't looked up again.
- A person's first spelling may come from a row that was dropped, or from another night.
- The printed log has each fraction and zone just as the kept row wrote it.
- A packet from phones has no variety name unless `--town` gives one.
- Only the first fault is reported. The order is: the options, files that can't be read, the address
  book, two phones for one person, one file for two phones, and then each export from the top.
- "Ann and Bob have the same file" names the first phone that repeats a file, after the one that had it.
  An owner who's given by number has the address book's name there.
- The address book's warnings come before the exports'. They and the counts come only once every
  file is accepted, even if the output then can't be saved.
- `--hide-numbers` prints a number of five digits or more as `No. ` and its last four, even if it's
  a phone's owner or a name in the address book. Anyone who counts as a name, and has six or more
  decimal digits in all, of any script, is `Ex-directory`. Other names, `--town` and standard error
  aren't hidden.
- Of people who'd be hidden alike, the first in the printed log is `No. 0958` or `Ex-directory`, and the
  rest get `(b)` to `(z)`, then `(aa)` and so on. They pass over anything that's someone's real name.
  Only the people in the printed log count for this.
