# Reviews

## 2027-01-06, of e896e20
I found one bug. These were tried on the built program:
- `--out` on 25 forms of export and address book, through links, and by `>>`.
- Odd numbers, names, times, lengths and `--town`, a file cut short, and the printed log piped back in.
- About 4,500 new drawn logs through test/read_back.py's checks, which all passed, and a look at two
  packets in a browser.
- Chains, hubs, trees and spears of 10,000 calls (under 3 s each), 100,000 invented calls (10 s), and
  400,000 phones' rows within 100 seconds (under 1 s).

### Bug: `--out` destroys an export or a book that has CR line endings, or is in UTF-16
    printf 'time,direction,number,seconds\r2026-12-31 23:50,out,020 7946 0958,15\r' > ann.csv
    callers --print log -o ann.csv

**Right:** exit 2, say that it would overwrite the export, and leave the file alone. This is the
ticket's own case of a forgotten `--phone`. Rule 14 says never, and NOTES.md protects "any file that
begins with the headings". The program can't read this export until it's saved again, but that's no
reason to lose it, and one in Latin-1, which it can't read either, is kept.

**Did:** exited 0 with no message, and ann.csv now holds the invented log.

These are lost in the same way:
- An export or a book in UTF-16, as a spreadsheet saves "Unicode text". Pass the export above through
  `tr '\r' '\n' | iconv -t UTF-16`.
- An export headed `"time", "direction", "number", "seconds"`, with those spaces, and a book headed
  `number,name,"note`.
- A book with CR line endings, and a log with CR line endings or in UTF-16, by `callers -o FILE`,
  which saves a packet over them.

### For the owner to decide
Each of these follows the rules as they're written, and gives no warning.
1. **Should `--hide-numbers` hide, or warn of, a name that's nearly a number?** The red type can still
   say "Do not plant near 07700/900123." README.md gives that and `020 7946 0958 x12` as limits. These
   are printed in full too: `'+447700900123`, `tel:+447700900123`, `*31#07700900123`, digits of
   another script, and a number with non-breaking hyphens or a zero-width space, which looks just like
   one that's hidden.
2. **Should a row from another night be able to change this night's chains?** Take a newest-first
   export with these rows, and `--night 2026-12-31`:

       2026-12-31 23:52,out,Cy,20
       2026-12-31 23:52,in,Bob,20
       2026-10-25 01:10,in,Di,9
       2026-10-25 01:50,in,Di,9

   The clocks went back between the two October calls, so the file no longer counts as newest first,
   and the advice is "Does not spread." Without the last row, a chain runs from Bob to Cy.
3. **Should a call that's probably counted twice get a warning?** It happens if two phones' clocks are
   61 seconds apart. It also happens if Ann's phone has Bob as +44 7700 900123 and the book has only
   07700 900123. With `--hide-numbers`, she then rings both Bob and `No. 0123`.
4. **Should one file for two phones be refused?** `--phone Ann=ann.csv --phone Bob=ann.csv` gives Bob a
   copy of Ann's calls.
5. **Should Withheld count as one person in the advice?** Six missed calls with no number, perhaps from
   six people, give "Withheld tried Ann 6 times, and never got through."
6. **Should an order that's a guess get a warning?** If Ann rings Bob and Bob rings Cy, both at 23:52,
   and each call is only on its caller's phone, the order of the `--phone` options decides whether
   there's a chain. A log of 06:00, 07:00 and 22:00 with no dates "Germinates at 10:00 p.m."
7. **Should a file that only resembles an export be safe from `--out`?** One with a title or `sep=,`
   above its headings is overwritten.

## 2027-01-06, of f5bc216
I found no new bug. The one above is still there. These were tried on the built program:
- Byte-order marks, odd line endings, a log joined to itself, leap seconds, mixed zones, and markup,
  control characters and noncharacters in names and `--town`. Every packet was well-formed XML.
- 2,016 logs, exports and books, with varied separators, quotes and first lines, each given as its own
  `--out`. None was lost. Outputs that can't be written exit 3.
- 2,000 drawn exports with invisible characters, quotes and separators in their names. 616 were
  refused, and each of the rest printed a log that made the very same packet, with numbers hidden or not.
- Packets in Chromium, with right-to-left names, emoji, only asparagus, and up to 10,000 calls. The
  largest opens in 14 s, and its roots are discolored only when it's shrunk to fit the window. There
  were no fonts here for Chinese, Thai or Indian scripts.
- Pointing at the middle of each tip and plug in four packets. Each gives its own call, except for
  asparagus scales, which overlap.
- 10,000 separate plants (4 s), 1,666 spears, a family's year of 40,000 calls (5 s), names of 100,000
  letters, the extreme seeds, and `--calls` from 0 to 40.

### For the owner to decide
These follow the rules as they're written too, and give no warning. The numbers go on from above.

8. **Should a forgotten `-` be caught?** `callers --town Home -o mine.svg < mine.csv` ignores the log,
   and draws an invented night under your town's name. `callers --print log -o mine.csv < mine.csv`
   replaces your real log with the invented one. Both exit 0.
9. **Should one phone's clock be able to overrule the order on another?** Bob's export has:

       2026-12-31 23:52:00,in,Ann,15
       2026-12-31 23:52:20,out,Cy,60

   By itself, that gives a chain from Ann to Cy. Add Cy's phone, which is 25 seconds slow and has
   `2026-12-31 23:51:55,in,Bob,60`. Now Bob rings Cy before Ann rings him, and the advice is "Does not
   spread." README.md's limits mention only ties, and clocks that are over 60 seconds apart.
10. **Should a quick redial be paired in order, and not by closeness?** Ann rings Bob at 23:50:00 and
    23:50:50. His clock is 30 seconds fast, so he has them at 23:50:30 and 23:51:20. Her second row
    pairs with his first, and two calls make three cords.
11. **Should a chain end in a call that nobody answered?** `23:50,Ann,Bob,5` and `23:51,Bob,Cy,0` give
    "No greeting was passed on", and then "The longest chain runs from Ann to Cy."
12. **Should a row that's in an export twice get a warning?** It makes two cords, as it would if two
    overlapping exports were pasted together.
13. **Should the hour that comes twice get a warning, in an export with no zones?** On the night when
    the clocks go back, Ann rings Bob at 01:50, and 20 minutes later he rings Cy at 01:10. The advice
    is "Sown when Bob rang Cy", and "Does not spread."

One more case for question 1: a number that's dialed with a PIN, as in `0800 123456,,4321#`, counts as
a name. So `--hide-numbers` prints it in full, with the PIN.
