# sheetplan

Turns a short page selection into a sheet-by-sheet plan for two-sided printing.

Build it with `stet build -o tmp/sheetplan`. Then give it an expression, the document's page count,
and a file that says which paper is in each tray:

    $ cat > trays.txt <<END
    upper = A4 plain
    lower = A4 plain
    card  = A4 card stock
    END
    $ tmp/sheetplan '1@card, 2-4, (20-18)@lower, 3*2' --pages 20 --trays trays.txt
    Sheet  Tray   Front   Back  Paper
        1  card       1  blank  A4 card stock
        2  upper      2      3  A4 plain
        3  upper      4     20  A4 plain
        4  lower     19     18  A4 plain
        5  upper      3      3  A4 plain

A back stays blank where a set starts or ends, where its front or the next page is simplex, where
the paper changes, or where the job ends. A sheet comes from its front page's tray, so page 20
shares sheet 3: `lower` holds the same paper as `upper`.

## Expressions
Put the expression in quotes, since `*`, parentheses and brackets mean something to the shell.

| Write | To print |
|-|-|
| `3`, `last` | one page |
| `1-10`, `20-15`, `5-last` | a range, upward or downward |
| `1, 4-6` | parts one after another |
| `3*2`, `1-3*2`, `(1, 5)*2` | a page, a whole range or a group, repeated |
| `1@card`, `(1, last)@card*2` | a part from that tray |
| `(1, 2@card, 3)@lower` | page 2 from `card` and the others from `lower`: the innermost tray wins |
| `blank`, `blank@card*2` | nothing, on one side. It's laid out as a page is, but can't be an end of a range |
| `1-3/simplex`, `blank@pink/simplex` | each page on the front of a sheet of its own |
| `(1, 2-3/duplex)/simplex` | page 1 alone, and 2 and 3 on one sheet: the innermost choice wins, and the default is duplex |
| `[1-3]`, `[blank, last]@card` | a set: a group that starts on a new sheet, as does whatever follows it |
| `[1-3]*2`, `[(1-3)*2]` | two sets, and one set. Sets and groups nest in each other |

### Thousands commas
Write `1200`, and not `1,200`. A comma is refused when all of these are so:
- It comes straight after a page number or a repeat count of one to three digits. A tray's name is
  neither.
- Exactly three digits come straight after it.
- It follows a repeat count, or the digits on both sides, joined, make a page that the document has.

Drop the comma for one number, or put a space after it for a list. With 1500 pages, `1-1,200` and
`[1-3]*1,500` are refused, while `1, 200` and `200,300` are lists.

**The rule can't catch a page that's past the end.** With 1500 pages, `1-1,501` is the list of pages 1
and 501, even if you meant page 1501.

## Sets in the plan
If the expression has a set, the plan shows where to split the stack. Its Set column numbers the
outermost sets from 1, and has `-` for a sheet outside every set.

    $ tmp/sheetplan '([1-3], blank@card/simplex)*2' --pages 3 --trays trays.txt
    Sheet    Set  Tray   Front   Back  Paper
        1      1  upper      1      2  A4 plain
        2      1  upper      3  blank  A4 plain
        3      -  card   blank  blank  A4 card stock
        4      2  upper      1      2  A4 plain
        5      2  upper      3  blank  A4 plain
        6      -  card   blank  blank  A4 card stock

## The tray file
Each line is `NAME = PAPER`, and **the first tray is the default**. A name is made of A to Z, digits,
`_` and `-`, in either case. Two trays hold the same paper if its name is the same, apart from case,
extra spaces and invisible characters, such as a pasted zero-width space. A line that starts with
`#` is a comment. Anywhere else, `#` is part of the paper's name, as in `20# bond`.

A tray's line with a second `=` is refused, since it may be two trays that have run together. So a
paper's name can't have one, though a comment can.

**Commenting out the first tray changes the default** to the next one, whatever paper that holds. For
a tray that's out of order, use `--down` instead.

A line such as `#1 = A4 plain`, with just digits and any spaces between the `#` and the `=`, is
refused. Write `1 = A4 plain` for a tray, or `# 1 = A4 plain` for a comment.

## A tray that's down
Say `--down TRAY`, once for each tray that's out of order, and leave the tray file and the expression
as they are. Each sheet that would have come from it comes from the file's earliest working tray
**with the same paper**. Nothing else in the plan moves.

    $ tmp/sheetplan '1@card, 2-5' --pages 5 --trays trays.txt --down upper
    Sheet  Tray   Front   Back  Paper
        1  card       1  blank  A4 card stock
        2  lower      2      3  A4 plain
        3  lower      4      5  A4 plain

If no working tray holds a sheet's paper, the job is refused, and no part of the plan is printed.

    $ tmp/sheetplan '1@card, 2-5' --pages 5 --trays trays.txt --down card
    sheetplan: tray card is down, and no working tray holds A4 card stock

## Mistakes
    $ tmp/sheetplan '1-10, 21' --pages 20 --trays trays.txt
    sheetplan: there's no page 21: the document has pages 1 to 20
      1-10, 21
            ^

If the expression runs over several lines, the message starts with the line's number.

Where a message repeats your expression, a name after `--down` or the tray file's name, it shows each
control character, invisible character and unusual space as � (U+FFFD), or as an escape such as
`\u{1b}`. A tab in an expression is shown as a space.

The exit code is 1 for a mistake in the expression or the tray file, or a sheet with no tray to come
from. It's 2 for a wrong command line, such as a second `--pages` or `--trays`, or an unknown tray
after `--down`, and for a file that can't be read. It's 3 if the plan couldn't be written in full.

## What's proved, and what's tested
The proofs start once the command line has been read. They end at what's chosen for each row of the
plan: its number, set, tray, front and back. Turning that into the text that you see is only tested.

Proved:
- An expression is accepted just when it follows the grammar in src/grammar.stet, which also says
  what it means. The sheets hold the pages and `blank`s that it asks for, in that order and exactly
  that many times. Each asks for the innermost tray and sides around it, or else the default.
- That grammar refuses a comma that meets the three conditions under "Thousands commas".
- If the tray file is accepted, the trays are just those on its lines, each with its line's paper,
  and the first is the default. No tray's line has a second `=`.
- Every page is one that the document has, and every tray is one that the file lists.
- A set shares no sheet with anything outside it, not even its next copy. A simplex page or `blank`
  has a sheet to itself.
- Two sides share a sheet only if they ask for the same paper.
- Unless it's a `blank`, a back is empty only where a set starts or ends, where its front or the next
  side is simplex, where the paper changes, or where the job ends.
- The plan gets a Set column just when the expression has a set.
- All the sheets of an outermost set get one number, and the next set gets the next. This is proved
  only if each set's start has a matching end and no set is empty. That every job is so is only tested.
- A sheet comes from its front's tray, or if that's down, from the earliest working tray with the
  same paper. So no sheet comes from a tray that's down, or is of other paper.
- A job is refused for want of a tray just when a sheet has none to come from. The refusal is about
  the first such sheet's tray.
- A job that takes no sheet from a tray that's down has the same sheets, from the same trays, as
  without `--down`.
- A job that's refused gets no part of a plan. Once the options, the tray file and the expression are
  accepted, and every sheet has a tray, the plan is started.
- The plan is a heading and then one row for each sheet, in order and numbered from 1. If a job ends
  with exit code 0, every row was handed over to be written.
- Parsing the tray file, parsing the expression and finding the next page always end, and don't
  crash, unless memory runs out.

Only tested:
- Reading the command line. That includes refusing a second `--pages` or `--trays`, and collecting
  every name after `--down`, which the rules above rely on. The names that are collected are proved
  to be matched against the file's, in either case.
- Which other tray files are refused, such as one with `#1 = A4`, and which are accepted. Also which
  spellings count as the same paper.
- The text of the heading and the rows: that each column shows what was chosen for it, such as the
  tray that stands in for one that's down, and that tray's paper. Also the columns' widths.
- That each row reaches standard output once, with nothing else among the rows.
- The error messages, including the tray, line or column that they name or point at, how they show
  a hidden character, and which of several mistakes is reported.
- That the rest of the command ends, and doesn't crash.

The whole command is compared with a simple model on generated jobs, tray files and trays that are
down, and is run on a job of ten million pages. The proofs take the claims of Stet's libraries as
given.
