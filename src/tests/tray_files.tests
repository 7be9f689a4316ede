// What the command makes of a tray file, and how it reports a mistake in one.
import server/scenarios { write_file }
import ./command { plan, printed, refused, three_trays, with_trays }
import ./model { Printer }

test "a pasted zero-width space doesn't cause a blank" with scenarios {
  with_trays("upper = A4 plain\nlower = A4 plain\u{200b}\n", () => {
    expect plan("1, 2@lower") == printed("""
      Sheet  Tray   Front   Back  Paper
          1  upper      1      2  A4 plain
      """)
  })
}

test "an accent makes a paper different, but the way that it's typed doesn't" with scenarios {
  contents =
    "\u{feff}upper = A4  Crème\r\n\r\nlower = a4 cre\u{300}me\u{200b}\r\nside = A4 creme\r\n"
  with_trays(contents, () => {
    expect plan("1, 2@lower, 3, 4@side", 4) == printed("""
      Sheet  Tray   Front   Back  Paper
          1  upper      1      2  A4 Crème
          2  upper      3  blank  A4 Crème
          3  side       4  blank  A4 creme
      """)
  })
}

test "commas and comments that only look like slips keep their plan" with scenarios {
  comments = "# 1 = A3 = old\n#upper = A3\n#10 envelopes go in bypass\n"
  with_trays("{comments}1 = A4 plain\nbypass = envelope #10", () => {
    job = "1, 200,300,1,501,1,1200,3*2, 105,7@1,200,9@bypass"
    expect plan(job, 1500) == printed("""
      Sheet  Tray    Front   Back  Paper
          1  1           1    200  A4 plain
          2  1         300      1  A4 plain
          3  1         501      1  A4 plain
          4  1        1200      3  A4 plain
          5  1           3    105  A4 plain
          6  1           7    200  A4 plain
          7  bypass      9  blank  envelope #10
      """)
  })
}

test "a mistake in the tray file prints no part of the plan" with scenarios {
  with_trays("upper = A4\nupper = A3\n", () => {
    expect plan("1") == refused(1, "trays: line 2: this tray is already listed")
    write_file("trays", "a = A4\rb = card\r")
    expect plan("1") == refused(
      1,
      "trays: line 1: a line has to end with LF or CR LF, and not with another line break",
    )

    write_file("trays", "")
    expect plan("1") == refused(1, "trays: no trays are listed")
  })
}

test "a tray that's numbered with a # is refused, and not taken for a comment" with scenarios {
  with_trays("# Monday\n#1 = A4 plain\n#2 = A4 plain\nbypass = A4 card\n", () => {
    expect plan("1-2", 2)
      == refused(1, "trays: line 2: drop the # for a tray, or put a space after it for a comment")
  })
}

test "a numbered tray with a zero-width space before its = is a comment" with scenarios {
  with_trays("#1\u{200b} = A4\nbypass = card\n", () => {
    expect plan("1-2") == printed("""
      Sheet  Tray    Front   Back  Paper
          1  bypass      1      2  card
      """)
  })
}

test "two trays on one line are refused, and not taken for one" with scenarios {
  with_trays("upper = A4\nlower = A4card = A4 card\n", () => {
    expect plan("1, 2@lower", 2)
      == refused(1, "trays: line 2: a line has just one tray, and a paper's name can't have a =")
  })
}

test "a tray can't be listed again in another case" with scenarios {
  with_trays("upper = A4\n\nUPPER = A3\n", () => {
    expect plan("1", 1) == refused(1, "trays: line 3: this tray is already listed")
  })
}

test "a tray file in another encoding is a mistake on a line" with scenarios {
  with_trays(concat(["upper = A4\nlower = cr", [0xe8], "me\n"]), () => {  // Latin-1
    expect plan("1") == refused(1, "trays: line 2: this line isn't UTF-8 text")
  })
}

test "a mistake after valid trays is given its line" (printer: Printer) with scenarios {
  valid = printer.written()
  with_trays("{valid}Lower = tissue\nspare = A4\n", () => {
    expect plan("1")
      == refused(1, "trays: line {valid.count("\n") + 1}: this tray is already listed")
  })
}

test "any bytes on one line get a plan, or that line's number" (printer: Printer, typed: List<u8>)
    with scenarios {
  valid = printer.written()
  damage = typed.filter(byte => byte != '\n')
  with_trays(
    three_trays,
    () => for start in ["", "# ", "spare = A4"] {
      write_file("trays", concat([valid, start, damage, "\n# The end\n"]))
      outcome = plan("1")
      if outcome.exit_code == 0 {
        expect outcome.stdout.lines().size == 2 and outcome.stderr.is_empty()
      } else {
        expect outcome.exit_code == 1 and outcome.stdout.is_empty()
        expect outcome.stderr.starts_with("sheetplan: trays: line {valid.count("\n") + 1}: ")
      }
    },
  )
}
