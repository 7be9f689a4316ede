# Notes

## Rules that must always hold
1. Every page and `blank` comes out in the order that I asked for, exactly as many times as I asked.
2. Every page and `blank` is on the paper that I chose for it, on the back of a sheet as on the front.
   Other paper never stands in for a tray that's down.
3. A side is empty only for a `blank` that I wrote, or as a back where a set starts or ends, where its
   front or the next side is simplex, where the paper changes, or where the job ends. Two trays that
   hold the same paper never cause one.
4. The plan never has a page that my document doesn't have, or a tray that isn't in my file.
5. If I make a mistake, I'm told where it is, and I get no part of a plan. These count as mistakes:
   - A line such as `#1 = A4` in the tray file, even if it's indented, or has a tab or an unusual
     space before the `=`. The rule has a limit: with a zero-width space there, the line is a comment.
   - A second `--pages` or `--trays`, in its long or short form, even with the same value.
   - A comma that could be a thousands comma, by README.md's rule.
   - A tray's line with a second `=`.
6. A set never shares a sheet with anything outside it, not even its own next copy. A simplex page
   never shares its sheet.
7. No sheet of a plan comes from a tray that's down. A job that would take no sheet from such a tray
   gives just the plan that it gives without `--down`.

## Other rules

### Expressions
- Spaces and line breaks may go between any two tokens. Parts need commas between them, and no
  expression, group, set or part may be empty. A bracket is closed by its own kind.
- `last`, `blank`, `simplex` and `duplex` are lower case, and may also be the names of trays.
- A page outside the document is refused even as the end of a range, and an unknown tray even if
  inner trays would override it on every page.
- Leading zeros count as digits around a thousands comma, so `1,050` can be page 1050, and `0001,200`
  is always a list.
- Repeats multiply, as in `1*2*3`, and `*0` is refused.
- A part may name only one tray and make only one choice of sides, in any order with its repeats. So
  `1@a@b` and `1/simplex*2/simplex` are refused.
- A page count or a repeat has to fit in a signed 64-bit number. A job's length and nesting have no
  limit.

### The plan
- A plain repeat starts no new sheet, and nor does `/duplex`. Where several reasons for a new sheet
  meet, or at either end of the job, no empty sheet is added.
- A sheet's front chooses its tray even if it's a `blank`. The back's tray never counts, not even in
  choosing a stand-in. A row spells the paper as the file does for the tray that the row shows.
- The plan is printed as it's made. Past sheet or set 99,999, the rows shift to the right.
- If the plan's reader goes away, as with `| head`, the command ends quietly with 141.

### The tray file
- The file is UTF-8. It's refused if it lists no tray, lists one twice, or has one with no paper or
  with a control character in its paper. A tab is only spacing. Leave an empty tray out.
- Its lines end with LF or CR LF, and the last needs neither. Any other line break in the middle of a
  line, such as a CR alone, is refused even in a comment, since it could hide a tray.
- The way that an accent is typed doesn't make a paper different. Names that only look alike, such as
  `A4` with a Cyrillic or a full-width A, are different papers.
- Invisible characters stay in a paper's name, in the plan and in a message, but alone they aren't a
  paper. One that changes the direction of text counts as a control character.

### The command line and messages
- `--down` may name a tray whose name starts with `-`, and may name the same tray twice. A name there
  that isn't in the file is quoted in the message.
- Only one mistake is reported: the tray file's first line that isn't UTF-8, or else its first other
  mistake, or else the first unknown name after `--down`, or else the expression's first mistake, or
  else the first sheet with no tray to come from.
- A message shows U+FFFD for a hidden character in an unknown option too, and for a byte that isn't
  UTF-8. An unknown option and a file that can't be read show those bytes and control characters as
  escapes.
