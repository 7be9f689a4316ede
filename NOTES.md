# Notes

## Open questions
- **Should each copy of a repeat start on a new sheet?** The spec names only a change of paper as a
  reason for a blank, so it doesn't: in `(1-3)*2`, the second page 1 is on the back of page 3. That
  matters if the copies are to be handed out separately.
- **Which tray feeds a sheet whose two pages name different trays of the same paper?** We take the
  front's, so a tray that's only asked for on a back is never drawn from.
- **Should a comment be allowed after a paper?** It isn't, since papers have names like `envelope
  #10`. So `lower = A4 # spare` holds a different paper from `upper = A4`, and causes a blank. We
  could treat a `#` with a space on each side as the start of a comment, or refuse it.
- **Should names that only look alike be the same paper?** They aren't: `A4` with a Cyrillic or a
  full-width A differs from `A4`, and Turkish `IŞIK` from `Işık`. That can cause a blank, but
  guessing could put a page on the wrong paper.

## Rules that must always hold
1. Every page comes out in the order that I asked for, exactly as many times as I asked.
2. Every page is printed on the paper that I chose for it, on the back of a sheet as on the front.
3. A back is blank only if the next page needs different paper, or the job is over. Two trays that
   hold the same paper never cause a blank.
4. The plan never has a page that my document doesn't have, or a tray that isn't in my file.
5. If I make a mistake, I'm told where it is, and I get no part of a plan.

## Other rules
- Spaces and line breaks may go between any two tokens of an expression. Parts need commas between
  them, and no expression, group or part may be empty.
- A page outside the document is refused, even as the end of a range. So is `*0`.
- Repeats multiply, as in `1*2*3`. A part may name only one tray, so `1@a@b` is refused.
- An unknown tray is refused even if inner trays would override it on every page.
- The tray file is UTF-8. It's refused if it lists no tray, lists one twice, or has one with no paper
  or with a control character in its paper. A tab is only spacing. Leave an empty tray out.
- The way that an accent is typed doesn't make a paper different. Invisible characters stay in the
  name that the plan shows, but alone they aren't a paper. One that changes the direction of text
  counts as a control character.
- The tray file's lines end with LF or CR LF. Any other line break in the middle of a line, such as a
  CR alone, is refused even in a comment, since it could hide a tray.
- If `--pages` or `--trays` is given twice, the last one counts.
- Only one mistake is reported: the tray file's first line that isn't UTF-8, or else its first other
  mistake, or else the expression's first.
- Above the caret, a control character or an invisible one is shown as U+FFFD.
- A page count or a repeat has to fit in a signed 64-bit number. A job's length and nesting have no
  limit, and the plan is printed as it's made. Past sheet 99,999, the rows shift to the right.
- If the plan's reader goes away, as with `| head`, the command ends quietly with 141.
