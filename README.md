# sheetplan

Turns a short page selection into a sheet-by-sheet plan for two-sided printing.

Build it with `stet build -o tmp/sheetplan`. Then give it an expression, the document's page count,
and a file that says which paper is in each tray:

    $ cat > trays.txt <<END
    upper = A4 plain
    lower = A4 plain
    card  = A4 card stock
    END
    $ tmp/sheetplan '1@card, 2-4, (20-18)@lower, 3*2' --pages 20 --trays trays.txt
    Sheet  Tray   Front   Back  Paper
        1  card       1  blank  A4 card stock
        2  upper      2      3  A4 plain
        3  upper      4     20  A4 plain
        4  lower     19     18  A4 plain
        5  upper      3      3  A4 plain

A back stays blank when the next page needs different paper, or the job is over. A sheet comes from
its front page's tray, so page 20 shares sheet 3: `lower` holds the same paper as `upper`.

## Expressions
Put the expression in quotes, since `*` and parentheses mean something to the shell.

| Write | To print |
|-|-|
| `3`, `last` | one page |
| `1-10`, `20-15`, `5-last` | a range, upward or downward |
| `1, 4-6` | parts one after another |
| `3*2`, `1-3*2`, `(1, 5)*2` | a page, a whole range or a group, repeated |
| `1@card`, `(1, last)@card*2` | a part from that tray |
| `(1, 2@card, 3)@lower` | page 2 from `card` and the others from `lower`: the innermost tray wins |

## The tray file
Each line is `NAME = PAPER`, and **the first tray is the default**. A name is made of A to Z, digits,
`_` and `-`, in either case. Two trays hold the same paper if its name is the same, apart from case
and extra spaces. A line that starts with `#` is a comment. Anywhere else, `#` is part of the paper's
name, as in `20# bond`.

## Mistakes
    $ tmp/sheetplan '1-10, 21' --pages 20 --trays trays.txt
    sheetplan: there's no page 21: the document has pages 1 to 20
      1-10, 21
            ^

The exit code is 1 for a mistake in the expression or the tray file, 2 for a wrong command line or a
file that can't be read, and 3 if the plan couldn't be written in full.

## What's proved, and what's tested
Proved, for every expression once it has been parsed:
- The sheets hold every page in the order requested, exactly as many times as requested, and each
  page gets the innermost tray around it.
- Both sides of a sheet are pages that asked for the same paper.
- A back is blank only if the next page needs different paper, or there's no next page.
- Every page is one that the document has.

Only tested: that the expression and the tray file are read as described above, which spellings
count as the same paper, the error messages, that a run ends without a crash, and that the command
joins these steps up and prints the sheets faithfully. The whole command is compared with a simple
model on generated jobs, and is run on a job of ten million pages.
