# sheetplan

sheetplan is a command for the operator of a print shop. You describe a job in a short expression,
which says what pages to print, in what order, how many times and from which paper trays. sheetplan
writes a plan for printing it on both sides of the paper, with a row for each sheet that shows its
tray, its front and its back. It sends nothing to the printer.

## Planning a job
Build the command with `stet build -o tmp/sheetplan`. Then give it an expression, the document's page
count, and a file that says which paper is in each tray. This job prints page 1 from the card tray,
then pages 2 to 4, then 20 down to 18 from the lower tray, and then page 3 twice.

    $ cat > trays.txt <<END
    upper = A4 plain
    lower = A4 plain
    card  = A4 card stock
    END
    $ tmp/sheetplan '1@card, 2-4, (20-18)@lower, 3*2' --pages 20 --trays trays.txt
    Sheet  Tray   Front   Back  Paper
        1  card       1  blank  A4 card stock
        2  upper      2      3  A4 plain
        3  upper      4     20  A4 plain
        4  lower     19     18  A4 plain
        5  upper      3      3  A4 plain

The back of sheet 1 stays blank, because page 2 needs different paper. A sheet comes from its front
page's tray, and page 20 can share sheet 3 because `lower` holds the same paper as `upper`.

Pages are *duplex* by default, which means that two of them may share a sheet. You can keep pages
apart in two ways:
- A *simplex* page is printed on the front of a sheet of its own, as a form might be.
- A *set* is a group of pages that shares no sheet with anything else, such as one copy of a booklet.

So a back stays blank where the paper changes, where its front or the next page is simplex, where a
set starts or ends, or where the job ends.

## Expressions
Put the expression in quotes, since `*`, parentheses and brackets mean something to the shell.

| Write | To print |
|-|-|
| `3`, `last` | one page |
| `1-10`, `20-15`, `5-last` | a range, upward or downward |
| `1, 4-6` | parts one after another |
| `3*2`, `1-3*2`, `(1, 5)*2` | a page, a whole range or a group, repeated |
| `1@card`, `(1, last)@card*2` | a part from that tray |
| `(1, 2@card, 3)@lower` | page 2 from `card` and the others from `lower`: the innermost tray wins |
| `blank`, `blank@card*2` | nothing, on one side. It's laid out as a page is, but can't be an end of a range |
| `1-3/simplex`, `blank@pink/simplex` | each page on the front of a sheet of its own |
| `(1, 2-3/duplex)/simplex` | page 1 alone, and 2 and 3 on one sheet: the innermost choice wins, and the default is duplex |
| `[1-3]`, `[blank, last]@card` | a set: a group that starts on a new sheet, as does whatever follows it |
| `[1-3]*2`, `[(1-3)*2]` | two sets, and one set. Sets and groups nest in each other |

### Thousands commas
Write `1200`, and not `1,200`. A comma is refused when all of these are so:
- It comes straight after a page number or a repeat count of one to three digits. A tray's name is
  neither.
- Exactly three digits come straight after it.
- It follows a repeat count, or the digits on both sides, joined, make a page that the document has.

Drop the comma for one number, or put a space after it for a list. With 1500 pages, `1-1,200` and
`[1-3]*1,500` are refused, while `1, 200` and `200,300` are lists.

**The rule can't catch a page that's past the end.** With 1500 pages, `1-1,501` is the list of pages 1
and 501, even if you meant page 1501.

## Sets in the plan
If the expression has a set, the plan shows where to split the stack. Its Set column numbers the
outermost sets from 1, and has `-` for a sheet outside every set.

    $ tmp/sheetplan '([1-3], blank@card/simplex)*2' --pages 3 --trays trays.txt
    Sheet    Set  Tray   Front   Back  Paper
        1      1  upper      1      2  A4 plain
        2      1  upper      3  blank  A4 plain
        3      -  card   blank  blank  A4 card stock
        4      2  upper      1      2  A4 plain
        5      2  upper      3  blank  A4 plain
        6      -  card   blank  blank  A4 card stock

## The tray file
Each line is `NAME = PAPER`, and **the first tray is the default**. A name is made of A to Z, digits,
`_` and `-`, in either case. Two trays hold the same paper if its name is the same, apart from case,
extra spaces and invisible characters, such as a pasted zero-width space. A line that starts with
`#` is a comment. Anywhere else, `#` is part of the paper's name, as in `20# bond`.

A tray's line with a second `=` is refused, since it may be two trays that have run together. So a
paper's name can't have one, though a comment can.

**Commenting out the first tray changes the default** to the next one, whatever paper that holds. For
a tray that's out of order, use `--down` instead.

A line such as `#1 = A4 plain`, with just digits and any spaces between the `#` and the `=`, is
refused. Write `1 = A4 plain` for a tray, or `# 1 = A4 plain` for a comment. A zero-width space
doesn't count as a space there, so with one pasted before the `=`, the line is a comment.

## A tray that's down
Say `--down TRAY`, once for each tray that's out of order, and leave the tray file and the expression
as they are. The name may be in either case. Each sheet that would have come from that tray comes
from the file's earliest working tray **with the same paper**, and its row shows that stand-in. No
page moves, and no column's width changes.

    $ tmp/sheetplan '1@card, 2-5' --pages 5 --trays trays.txt --down upper
    Sheet  Tray   Front   Back  Paper
        1  card       1  blank  A4 card stock
        2  lower      2      3  A4 plain
        3  lower      4      5  A4 plain

If no working tray holds a sheet's paper, the job is refused, and no part of the plan is printed,
however late that sheet comes. The message names the tray of the first such sheet.

    $ tmp/sheetplan '1@card, 2-5' --pages 5 --trays trays.txt --down card
    sheetplan: tray card is down, and no working tray holds A4 card stock

## Mistakes
    $ tmp/sheetplan '1-10, 21' --pages 20 --trays trays.txt
    sheetplan: there's no page 21: the document has pages 1 to 20
      1-10, 21
            ^

If the expression runs over several lines, the message starts with the line's number.

Where a message repeats your expression, a name after `--down` or the tray file's name, it shows each
control character, invisible character and unusual space as � (U+FFFD), or as an escape such as
`\u{1b}`. A tab in an expression is shown as a space.

The exit code is 1 for a mistake in the expression or the tray file, or a sheet with no tray to come
from. It's 2 for a wrong command line, such as a second `--pages` or `--trays`, or an unknown tray
after `--down`, and for a file that can't be read. It's 3 if the plan couldn't be written in full.

## What's proved, and what's only tested
What's proved holds for every input, while what's tested has been tried on some. The proofs start
once the command line has been read. They end at what's chosen for each row of the plan: its number,
set, tray, front and back. They take the claims of Stet's libraries as given.

Everything below relies on the step before the proofs and the step after them:
- Reading the command line is only tested. That includes refusing a second `--pages` or `--trays`,
  and collecting every name after `--down`.
- Turning the heading and the rows into text is only tested. That includes the columns' widths, and
  that each column shows what was chosen for it, such as a stand-in and its paper.

### You get the pages that you asked for
These are proved:
- An expression is accepted just when it follows the grammar in src/grammar.stet, which also says
  what it means. That grammar refuses a comma that meets the three conditions under "Thousands
  commas".
- The sheets hold the pages and `blank`s that the expression asks for, in that order and exactly that
  many times. Each asks for the innermost tray and sides around it, or else the default.
- Every page is one that the document has.

### Each page is on the paper that you chose
These are proved:
- If the tray file is accepted, the trays are just those on its lines, each with its line's paper,
  and the first is the default. No tray's line has a second `=`.
- Every tray in the plan is one that the file lists.
- Two sides share a sheet only if they ask for the same paper.

It's only tested which spellings count as the same paper, which tray files are accepted, and which
others are refused, such as one with `#1 = A4`.

### The stack can be split, and no back is wasted
These are proved:
- A set shares no sheet with anything outside it, not even its next copy. A simplex page or `blank`
  has a sheet to itself.
- Unless it's a `blank`, a back is empty only where a set starts or ends, where its front or the next
  side is simplex, where the paper changes, or where the job ends.
- The plan gets a Set column just when the expression has a set.
- All the sheets of an outermost set get one number, and the next set gets the next, provided that
  each set's start has a matching end and no set is empty.

It's only tested that every job meets that last condition.

### No sheet comes from a tray that's down
These are proved:
- The names that are collected after `--down` are matched against the file's, in either case.
- A sheet comes from its front's tray, or if that's down, from the earliest working tray with the
  same paper. So no sheet comes from a tray that's down, or is of other paper.
- A job is refused for want of a tray just when a sheet has none to come from. The refusal is about
  the first such sheet's tray.
- A job that takes no sheet from a tray that's down has the same sheets, from the same trays, as
  without `--down`.

It's only tested that the refusal's message names that tray.

### You get the whole plan, or you're told why not
These are proved:
- A job that's refused gets no part of a plan. Once the options, the tray file and the expression are
  accepted, and every sheet has a tray, the plan is started.
- The plan is a heading and then one row for each sheet, in order and numbered from 1. If a job ends
  with exit code 0, every row was handed over to be written.
- Parsing the tray file, parsing the expression and finding the next page always end, and don't
  crash, unless memory runs out.

These are only tested:
- Each row reaches standard output once, with nothing else among the rows.
- An error message has the right words, names or points at the right tray, line or column, and shows
  any hidden character. Of several mistakes, the right one is reported.
- The rest of the command ends, and doesn't crash.

### Running the checks
`stet prove --thorough` checks the proofs, and `stet test --thorough --scripts` runs the tests. A
module's own tests are beside it in src/. Those in src/tests/ run the whole command, and compare it
with a simple model on generated jobs, tray files and trays that are down. The scripts in test/ run
the built command, on jobs of up to ten million pages.
