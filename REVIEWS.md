# Reviews
The owner has settled questions 1 to 9 below. README.md and NOTES.md give today's rules.

## 2027-01-06, at a262a3a: no bug found

### Tried
- About 20,000 random jobs, some damaged, against a separate model. They mixed sets, sides, blanks,
  repeats and trays that are down, with trays named `--help`, `last` and `1`, and pages up to
  2^63 - 1. Every exit code agreed, and so did every plan, byte for byte.
- Empty, multi-line and non-UTF-8 expressions, pasted dashes and spaces, and odd values of each option.
- Tray files with a byte order mark, UTF-16, stray line breaks, accents and invisible characters.
  Also one that was doubled, cut short, linked, piped in, replaced during a job, or itself a plan.
- A full disk, closed output, a reader that goes away, and one that stalls for 35 seconds.
- Expressions of 130,000 characters, 100,000 trays with half of them down, a paper's name of 9 MB,
  and ten million pages. Each took under 2 seconds. The slowest job was 10,000 copies of a page inside
  65,000 parentheses, at 6 seconds.

### For the owner to decide
These follow README.md and NOTES.md, but could hurt an operator.
1. **Should a tray file with no line break at its end get a warning?** One that's cut short inside a
   paper's name is accepted. If `upper = A4` and `card = A4 card` lose their last word, `1, 2@card`
   goes on one plain sheet, and `1-2 --down upper` comes from the card tray, both with exit code 0.
2. **Should a refusal list what the working trays hold?** With `upper = A4` and `lower = A4 # spare`,
   `1-2 --down upper` is refused with "no working tray holds A4". The same goes for Turkish `A4 sarı`
   and `A4 SARI`. You settled that these are different papers when that only cost a blank back. Now
   it can stop a job, and the message doesn't show why `lower` won't serve.
3. **May other paper ever stand in?** This is NOTES.md's open question. Today even a slip sheet stops
   the job: `1, blank@pink/simplex --down pink` is refused while the plain trays are working.
4. **Should a second `--pages` or `--trays` be refused?** The last one counts, without a word, though
   a second `--down` adds to the first. `--trays a --trays b` takes its default paper from `b`.
5. **Should more of `--down` be proved?** In a scratch copy, all the claims still passed with three
   planted slips: ignoring every `--down` but the first, showing the tray that's down in a row in
   place of its stand-in, and leaving the tray's name out of a refusal. The program does all three
   correctly today, but only tests hold it to that.

## 2027-01-06, at 6211225: no bug found
This is a second review of the same code, which looked where the one above didn't.

### Tried
- The messages. All 69,905 strings of up to four of 16 tokens, and about 27,000 nested or damaged
  jobs, against a new model. Each of the valid jobs ran with every choice of three trays down. Every
  mistake's line and caret agreed, as did each refusal's tray and paper, and each cell of each plan.
- Papers' names, against Python's Unicode 14 tables: every character's other cases, decomposed form
  and compatibility form, every kind of space, and 20,000 stacks of accents. The only differences
  were Turkish `ı`, as above, and invisible characters, which are meant to be ignored.
- About 50 forms of the command line, such as joined values, `--`, `--down a,b`, `--down a b`, and
  `--down` before another option.
- Output to a terminal, a non-blocking pipe and a socket, a job that's stopped and continued, signals,
  `nohup`, and a file size limit one byte short. Every plan was whole, or its exit code wasn't 0.
- Tray files with odd paths, a deleted one that's still open, a pipe that pauses for 70 seconds, two
  files joined, one with its own plan appended, and 1 GB that starts like a PDF.
- A million trays, two million accents on one letter, and the deepest nesting on a 1 MB stack. Each
  took under a second. A hundred million sides took 20 seconds, in no more memory than a short job.
  Time grows with depth times copies: a million copies of 1,000 nested sets took 31 seconds.

### For the owner to decide
These follow README.md and NOTES.md, but could hurt an operator. The five above are still open.

6. **Should a number with a thousands comma be refused?** With `--pages 1500`, `1-1,200` plans just
   pages 1 and 200, and `[1-3]*1,500` plans one set and then page 500, both with exit code 0. Those
   are fair lists too, but even `1-1,050`, with its leading zero, is taken as pages 1 and 50.
7. **Should a comment that looks like a tray get a warning?** With `#1 = A4 plain` and `2 = A4 card`,
   the first line is a comment, so `1-2` goes on card, with exit code 0. An operator who numbers
   trays that way, or comments out a jammed first tray, changes the default paper without a word.
8. **Should a second `=` on a line be refused?** If the file ends in `lower = A4` with no line break,
   `echo 'card = A4 card' >> trays.txt` gives `lower` the paper `A4card = A4 card`. With `upper = A4`,
   `1, 2@lower` then wastes a back, with exit code 0. This is another way into question 1.
9. **Should every message show a pasted character that can't be seen?** `--down upper` with a
   zero-width space after it gets `there's no tray named "upper": the file lists upper, …`. A no-break
   space after the comma in `1, 2` gets a caret under what looks like an ordinary space.
