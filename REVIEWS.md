# Reviews

## 2027-01-06, at a262a3a: no bug found

### Tried
- About 20,000 random jobs, some damaged, against a separate model. They mixed sets, sides, blanks,
  repeats and trays that are down, with trays named `--help`, `last` and `1`, and pages up to
  2^63 - 1. Every exit code agreed, and so did every plan, byte for byte.
- Empty, multi-line and non-UTF-8 expressions, pasted dashes and spaces, and odd values of each option.
- Tray files with a byte order mark, UTF-16, stray line breaks, accents and invisible characters.
  Also one that was doubled, cut short, linked, piped in, replaced during a job, or itself a plan.
- A full disk, closed output, a reader that goes away, and one that stalls for 35 seconds.
- Expressions of 130,000 characters, 100,000 trays with half of them down, a paper's name of 9 MB,
  and ten million pages. Each took under 2 seconds. The slowest job was 10,000 copies of a page inside
  65,000 parentheses, at 6 seconds.

### For the owner to decide
These follow README.md and NOTES.md, but could hurt an operator.
1. **Should a tray file with no line break at its end get a warning?** One that's cut short inside a
   paper's name is accepted. If `upper = A4` and `card = A4 card` lose their last word, `1, 2@card`
   goes on one plain sheet, and `1-2 --down upper` comes from the card tray, both with exit code 0.
2. **Should a refusal list what the working trays hold?** With `upper = A4` and `lower = A4 # spare`,
   `1-2 --down upper` is refused with "no working tray holds A4". The same goes for Turkish `A4 sarı`
   and `A4 SARI`. You settled that these are different papers when that only cost a blank back. Now
   it can stop a job, and the message doesn't show why `lower` won't serve.
3. **May other paper ever stand in?** This is NOTES.md's open question. Today even a slip sheet stops
   the job: `1, blank@pink/simplex --down pink` is refused while the plain trays are working.
4. **Should a second `--pages` or `--trays` be refused?** The last one counts, without a word, though
   a second `--down` adds to the first. `--trays a --trays b` takes its default paper from `b`.
5. **Should more of `--down` be proved?** In a scratch copy, all the claims still passed with three
   planted slips: ignoring every `--down` but the first, showing the tray that's down in a row in
   place of its stand-in, and leaving the tray's name out of a refusal. The program does all three
   correctly today, but only tests hold it to that.
