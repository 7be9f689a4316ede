# Notes

## Open questions
- Should `#1 = A4` still be refused if a zero-width space is pasted before its `=`? The rule allows
  only digits and spaces there, and every other job has to keep its plan. So that line is a comment,
  and if it's the first tray's, the default changes.

## Rules that must always hold
1. Every page and `blank` comes out in the order that I asked for, exactly as many times as I asked.
2. Every page and `blank` is on the paper that I chose for it, on the back of a sheet as on the front.
   Other paper never stands in for a tray that's down.
3. A side is empty only for a `blank` that I wrote, or as a back where a set starts or ends, where its
   front or the next side is simplex, where the paper changes, or where the job ends. Two trays that
   hold the same paper never cause one.
4. The plan never has a page that my document doesn't have, or a tray that isn't in my file.
5. If I make a mistake, I'm told where it is, and I get no part of a plan.
6. A set never shares a sheet with anything outside it, not even its own next copy. A simplex page
   never shares its sheet.
7. An old job keeps its plan. The only exceptions are these slips, which get no part of a plan:
   - a line such as `#1 = A4` in the tray file
   - a second `--pages` or `--trays`, in its long or short form, even with the same value
   - a comma that could be a thousands comma, by README.md's rule
   - a tray's line with a second `=`
8. No sheet of a plan comes from a tray that's down.
9. A job that would take no sheet from a tray that's down gives just the plan that it gives without
   `--down`.

## Other rules
- Spaces and line breaks may go between any two tokens of an expression. Parts need commas between
  them, and no expression, group, set or part may be empty. A bracket is closed by its own kind.
- `last`, `blank`, `simplex` and `duplex` are lower case, and may also be the names of trays.
- A page outside the document is refused, even as the end of a range. So is `*0`, and so is `blank`
  as either end of a range.
- Leading zeros count as digits around a thousands comma, so `1,050` can be page 1050, and `0001,200`
  is always a list.
- Repeats multiply, as in `1*2*3`. A part may name only one tray and make only one choice of sides,
  in any order with its repeats. So `1@a@b` and `1/simplex*2/simplex` are refused.
- A plain repeat starts no new sheet, and nor does `/duplex`. Each repetition of a set is its own set.
- Where several reasons for a new sheet meet, or at either end of the job, no empty sheet is added.
- A sheet comes from its front's tray, also when that front is a `blank`. If that tray is down, it
  comes from the file's earliest working tray with the same paper, whichever tray its back asked for.
  The row shows that tray and its spelling of the paper. No page moves, and no column's width changes.
- If there's no such tray, the job is refused with 1, however late the sheet comes. The message names
  the tray of the first such sheet. A tray that the expression names but no sheet uses doesn't count.
- `--down` takes one tray's name, in either case, even one that starts with `-`. It may be repeated,
  also for the same tray. A name that isn't in the file is quoted, and the exit code is 2.
- Only an expression with a set gets the Set column. It numbers the outermost sets from 1 through the
  whole job, and has `-` for a sheet outside every set.
- An unknown tray is refused even if inner trays would override it on every page.
- The tray file is UTF-8. It's refused if it lists no tray, lists one twice, or has one with no paper
  or with a control character in its paper. A tab is only spacing. Leave an empty tray out.
- `#1 = A4` is refused also when it's indented, or has a tab or an unusual space before the `=`.
- Names that only look alike, such as `A4` with a Cyrillic or a full-width A, are different papers.
- The way that an accent is typed doesn't make a paper different. Invisible characters stay in the
  name that the plan shows, but alone they aren't a paper. One that changes the direction of text
  counts as a control character.
- The tray file's lines end with LF or CR LF, and the last needs neither. Any other line break in the
  middle of a line, such as a CR alone, is refused even in a comment, since it could hide a tray.
- Only one mistake is reported: the tray file's first line that isn't UTF-8, or else its first other
  mistake, or else the first unknown name after `--down`, or else the expression's first mistake, or
  else the first sheet with no tray to come from.
- A message shows U+FFFD for a hidden character in an unknown option too, and for a byte that isn't
  UTF-8. An unknown option and a file that can't be read show those bytes and control characters as
  escapes. A paper's name is shown as the file spells it.
- A page count or a repeat has to fit in a signed 64-bit number. A job's length and nesting have no
  limit, and the plan is printed as it's made. Past sheet or set 99,999, the rows shift to the right.
- If the plan's reader goes away, as with `| head`, the command ends quietly with 141.
