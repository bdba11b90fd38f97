# Reviews

## 2027-01-06, of e896e20
I found one bug. These were tried on the built program:
- `--out` on 25 forms of export and address book, through links, and by `>>`.
- Odd numbers, names, times, lengths and `--town`, a file cut short, and the printed log piped back in.
- About 4,500 new drawn logs through test/read_back.py's checks, which all passed, and a look at two
  packets in a browser.
- Chains, hubs, trees and spears of 10,000 calls (under 3 s each), 100,000 invented calls (10 s), and
  400,000 phones' rows within 100 seconds (under 1 s).

### Bug: `--out` destroys an export or a book that has CR line endings, or is in UTF-16
    printf 'time,direction,number,seconds\r2026-12-31 23:50,out,020 7946 0958,15\r' > ann.csv
    callers --print log -o ann.csv

**Right:** exit 2, say that it would overwrite the export, and leave the file alone. This is the
ticket's own case of a forgotten `--phone`. Rule 14 says never, and NOTES.md protects "any file that
begins with the headings". The program can't read this export until it's saved again, but that's no
reason to lose it, and one in Latin-1, which it can't read either, is kept.

**Did:** exited 0 with no message, and ann.csv now holds the invented log.

These are lost in the same way:
- An export or a book in UTF-16, as a spreadsheet saves "Unicode text". Pass the export above through
  `tr '\r' '\n' | iconv -t UTF-16`.
- An export headed `"time", "direction", "number", "seconds"`, with those spaces, and a book headed
  `number,name,"note`.
- A book with CR line endings, and a log with CR line endings or in UTF-16, by `callers -o FILE`,
  which saves a packet over them.

### For the owner to decide
Each of these follows the rules as they're written, and gives no warning.
1. **Should `--hide-numbers` hide, or warn of, a name that's nearly a number?** The red type can still
   say "Do not plant near 07700/900123." README.md gives that and `020 7946 0958 x12` as limits. These
   are printed in full too: `'+447700900123`, `tel:+447700900123`, `*31#07700900123`, digits of
   another script, and a number with non-breaking hyphens or a zero-width space, which looks just like
   one that's hidden.
2. **Should a row from another night be able to change this night's chains?** Take a newest-first
   export with these rows, and `--night 2026-12-31`:

       2026-12-31 23:52,out,Cy,20
       2026-12-31 23:52,in,Bob,20
       2026-10-25 01:10,in,Di,9
       2026-10-25 01:50,in,Di,9

   The clocks went back between the two October calls, so the file no longer counts as newest first,
   and the advice is "Does not spread." Without the last row, a chain runs from Bob to Cy.
3. **Should a call that's probably counted twice get a warning?** It happens if two phones' clocks are
   61 seconds apart. It also happens if Ann's phone has Bob as +44 7700 900123 and the book has only
   07700 900123. With `--hide-numbers`, she then rings both Bob and `No. 0123`.
4. **Should one file for two phones be refused?** `--phone Ann=ann.csv --phone Bob=ann.csv` gives Bob a
   copy of Ann's calls.
5. **Should Withheld count as one person in the advice?** Six missed calls with no number, perhaps from
   six people, give "Withheld tried Ann 6 times, and never got through."
6. **Should an order that's a guess get a warning?** If Ann rings Bob and Bob rings Cy, both at 23:52,
   and each call is only on its caller's phone, the order of the `--phone` options decides whether
   there's a chain. A log of 06:00, 07:00 and 22:00 with no dates "Germinates at 10:00 p.m."
7. **Should a file that only resembles an export be safe from `--out`?** One with a title or `sep=,`
   above its headings is overwritten.
