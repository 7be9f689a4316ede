// These tests run the real main on a simulated machine.
import unicode
import server/scenarios { run_command, start_command, write_file }
import ./tests/command {
  no_page, plan, printed, refused, run_arguments, slip_sheet_trays, three_trays, with_trays,
}
import ./tests/model { Job, Printer }

test "a bracket of the wrong kind is pointed at" with scenarios {
  with_trays(slip_sheet_trays, () => {
    expect plan("[1-2]*2, [3, 4)", 5) == refused(1, """
      expected ] to close the set
        [1-2]*2, [3, 4)
                      ^
      """)
  })
}

test "a pasted zero-width space doesn't cause a blank" with scenarios {
  with_trays("upper = A4 plain\nlower = A4 plain\u{200b}\n", () => {
    expect plan("1, 2@lower") == printed("""
      Sheet  Tray   Front   Back  Paper
          1  upper      1      2  A4 plain
      """)
  })
}

test "a mistake prints no part of the plan" with scenarios {
  with_trays(three_trays, () => {
    expect plan("1-10, 21") == refused(1, """
      there's no page 21: the document has pages 1 to 20
        1-10, 21
              ^
      """)

    write_file("trays", "upper = A4\nupper = A3\n")
    expect plan("1") == refused(1, "trays: line 2: this tray is already listed")
    write_file("trays", "a = A4\rb = card\r")
    expect plan("1") == refused(
      1,
      "trays: line 1: a line has to end with LF or CR LF, and not with another line break",
    )

    write_file("trays", "")
    expect plan("1") == refused(1, "trays: no trays are listed")
  })
}

const thousands_comma = "drop this comma for one number, or put a space after it for a list"

test "a thousands comma in a page or a repeat is pointed at" with scenarios {
  with_trays(slip_sheet_trays, () => {
    expect plan("1-1,200", 1500) == refused(1, "{thousands_comma}\n  1-1,200\n     ^")
    expect plan("[1-3]*1,500", 600) == refused(1, "{thousands_comma}\n  [1-3]*1,500\n         ^")
  })
}

test "commas and comments that only look like slips keep their plan" with scenarios {
  comments = "# 1 = A3 = old\n#upper = A3\n#10 envelopes go in bypass\n"
  with_trays("{comments}1 = A4 plain\nbypass = envelope #10", () => {
    job = "1, 200,300,1,501,1,1200,3*2, 105,7@1,200,9@bypass"
    expect plan(job, 1500) == printed("""
      Sheet  Tray    Front   Back  Paper
          1  1           1    200  A4 plain
          2  1         300      1  A4 plain
          3  1         501      1  A4 plain
          4  1        1200      3  A4 plain
          5  1           3    105  A4 plain
          6  1           7    200  A4 plain
          7  bypass      9  blank  envelope #10
      """)
  })
}

test "a tray that's numbered with a # is refused, and not taken for a comment" with scenarios {
  with_trays("# Monday\n#1 = A4 plain\n#2 = A4 plain\nbypass = A4 card\n", () => {
    expect plan("1-2", 2)
      == refused(1, "trays: line 2: drop the # for a tray, or put a space after it for a comment")
  })
}

test "two trays on one line are refused, and not taken for one" with scenarios {
  with_trays("upper = A4\nlower = A4card = A4 card\n", () => {
    expect plan("1, 2@lower", 2)
      == refused(1, "trays: line 2: a line has just one tray, and a paper's name can't have a =")
  })
}

test "a tray file in another encoding is a mistake on a line" with scenarios {
  with_trays(concat(["upper = A4\nlower = cr", [0xe8], "me\n"]), () => {  // Latin-1
    expect plan("1") == refused(1, "trays: line 2: this line isn't UTF-8 text")
  })
}

test "the caret is under the mistake, whatever is around it" with scenarios {
  with_trays(three_trays, () => {
    expect plan("") == refused(1, "{no_page}\n  \n  ^")
    expect plan("1,") == refused(1, "{no_page}\n  1,\n    ^")
    expect plan("1,\n") == refused(1, "line 2: {no_page}\n  \n  ^")
    expect plan("1,\r\n\t2,,\r\n3") == refused(1, "line 2: {no_page}\n   2,,\n     ^")
    expect plan("1,é\u{1b}[31m") == refused(1, "{no_page}\n  1,é\u{fffd}[31m\n    ^")
  })
}

test "a mistake in one of several lines that look alike is given its line" with scenarios {
  with_trays(three_trays, () => {
    expect plan("(3,\n4),\n(3,\n4") == refused(1, "line 3: this ( is never closed\n  (3,\n  ^")
  })
}

test "an invisible character in an expression is shown above the caret" with scenarios {
  with_trays(three_trays, () => {
    expect plan("1,\u{200b}2") == refused(1, "{no_page}\n  1,\u{fffd}2\n    ^")
  })
}

test "a message shows a pasted character, and doesn't pass on an escape" with scenarios {
  known = "the file lists upper, lower, card"
  with_trays(three_trays, () => {
    expect plan("1-2", 2, down: ["upper\u{200b}"])
      == refused(2, "--down: there's no tray named \"upper\u{fffd}\": {known}")
    expect plan("1-2", 2, down: ["\u{1b}[31mupper"])
      == refused(2, "--down: there's no tray named \"\u{fffd}[31mupper\": {known}")
    expect plan("1,\u{a0}2") == refused(1, "{no_page}\n  1,\u{fffd}2\n    ^")

    write_file("\u{1b}[31mtrays", "")
    expect run_command("1 -p 1 -t '\u{1b}[31mtrays'")
      == refused(1, "\u{fffd}[31mtrays: no trays are listed")
  })
}

test "a wrong command line or an unreadable file exits with 2" with scenarios {
  with_trays(three_trays, () => {
    expect run_command("1 -p 1 -t x") == refused(2, "x: no such file or folder")
    for arguments in [
      "1 -p 0 -t trays",
      "1 -t trays",
      "1 -p 1",
      "-p 1 -t trays",
      "1 -p 1 -t trays --down",
    ] {
      outcome = run_command(arguments)
      expect outcome.exit_code == 2 and outcome.stdout.is_empty()
    }

    help = run_command("--help").stdout
    for form in ["@TRAY", "[...]", "blank", "/simplex", "/duplex", "--down TRAY"] {
      expect help.contains(form)
    }
  })
}

test "a second --trays or --pages is refused, in any form and with any value" with scenarios {
  with_trays(three_trays, () => {
    write_file("plain.txt", "upper = A4 plain\n")
    write_file("card.txt", "card = A4 card\n")
    for first in ["--trays ", "--trays=", "-t ", "-t"] {
      for second in ["--trays card.txt", "--trays=card.txt", "-t card.txt", "-tplain.txt"] {
        expect run_command("1-2 --pages 2 {first}plain.txt {second}")
          == refused(2, "--trays was given twice (see --help)")
      }
    }

    for first in ["--pages ", "--pages=", "-p ", "-p"] {
      for second in ["--pages 9", "--pages=9", "-p 9", "-p2"] {
        expect run_command("{first}2 last --trays trays {second}")
          == refused(2, "--pages was given twice (see --help)")
      }
    }
  })
}

test "a reader that goes away ends the tool with 141" with scenarios {
  with_trays(three_trays, () => {
    process = start_command("1-20 -p 20 -t trays")
    process.close_output()
    expect process.wait_for_exit(1m) == 141
  })
}

// Replaces one character of a valid expression, or cuts the expression off there.
test "a damaged expression gets a whole plan or a caret" (position: u8, typed: Char?)
    with scenarios {
  valid = "1@card, (2-last,\n(3)*2@lower)*2, [blank, [4]/duplex]/simplex"
  at = Int(position) % valid.size
  damaged = if typed is some(c) { "{valid[..at]}{c}{valid[at + 1..]}" } else { "{valid[..at]}" }
  with_trays(three_trays, () => {
    outcome = run_arguments(["-p", "20", "-t", "trays", "--", damaged])
    if outcome.exit_code == 0 {
      expect outcome.stdout.lines().size > 1 and outcome.stderr.is_empty()
    } else {
      expect outcome.exit_code == 1 and outcome.stdout.is_empty()
      expect outcome.stderr.lines().size == 3 and outcome.stderr.ends_with("^\n")
    }
  })
}

// These are the trays that a generated Job may name.
const job_trays = "upper = A4\nlower = A4\nby_pass = card\n"

// `caret` is how far into `text` the mistake is.
table Slip     | text: Str          | caret: Int | message: Str {
  past_end     | "3-21"             | 2          | "there's no page 21: the document has pages 1 to 20"
  no_copies    | "3 * 0"            | 4          | "a part has to be printed at least once"
  unknown_tray | "3@ tissue"        | 3          | "there's no tray named tissue: the file lists upper, lower, by_pass"
  second_tray  | "3@upper @lower"   | 8          | "this part already has a tray"
  no_comma     | "3 4"              | 2          | "expected a comma, *TIMES, @TRAY, /simplex, /duplex or )"
  second_sides | "3/duplex /duplex" | 9          | "this part is already simplex or duplex"
  other_sides  | "3/ both"          | 3          | "expected simplex or duplex after the /"
  empty_set    | "[ ]"              | 2          | no_page
  wrong_kind   | "[3 )"             | 3          | "expected ] to close the set"
  stray_end    | "3]"               | 1          | "expected ) to close the group"
  blank_from   | "blank -3"         | 0          | "blank can't be an end of a range"
  blank_to     | "3- blank"         | 3          | "blank can't be an end of a range"
  empty_part   | "3, ,4"            | 3          | no_page
}

test "a mistake amid valid parts is pointed at" (earlier: Job, later: Job, is_on_new_line: Bool)
    with scenarios {
  with_trays(job_trays, () => {
    (above, start, place) = if is_on_new_line {
      ("({earlier.written()},\n", "", "line 2: ")
    } else {
      ("", "({earlier.written()}, ", "")
    }

    for slip in Slip.all {
      line = "{start}{slip.text}, {later.written()})"
      indent = " ".repeat(start.size + slip.caret)
      expect plan("{above}{line}") == refused(1, "{place}{slip.message}\n  {line}\n  {indent}^")
    }
  })
}

type LineCount = Int where 0 <= it <= 12

// The message alone has to lead to the stray character, though the other lines look much the same.
test "a message leads to its mistake" (job: Job, above: LineCount, below: LineCount, c: Char)
    with scenarios {
  line = "({job.written()}),"

  // Spacing and printable ASCII may be valid there, and an argument can't hold a NUL.
  strays: List<Char> = if c is '\0' | '\t' | '\n' | '\r' | '\u{c}' | ' '..='~' { [] } else { [c] }
  with_trays(job_trays, () => {
    for stray in strays + ['?', '\u{b}', '\u{ad}', '\u{200b}', '\u{2060}', '\u{fe0f}', '\u{feff}'] {
      text = "{"{line}\n".repeat(above)}{line}{stray}{"\n{line}".repeat(below)}1"
      [message, shown, caret] = plan(text).stderr.lines() else panic("a mistake takes three lines")
      if above + below > 0 { expect message.starts_with("sheetplan: line {above + 1}: ") }
      expect shown.starts_with("  {line}") and caret == "  {" ".repeat(line.size)}^"
      expect shown.char_list().get(caret.size - 1) is some(pointed)
        and not unicode.is_default_ignorable(pointed)
    }
  })
}

// Each control character, invisible character and unusual space, from Unicode's own lists. An
// argument can't hold a NUL. The blank Braille pattern is in no list, but looks like a space.
fn hidden_characters() -> List<Char> {
  var found = Set.of(['\u{2800}'])
  for property in ["Control", "Format", "White_Space", "Default_Ignorable_Code_Point"] {
    for range in (unicode.property_ranges(property) else panic("it's a property")).chunks(2) {
      for code in range[0]..=range[1] {
        if Char.of(u32(code)) is some(c) and c is not '\0' | ' ' { found.add(c) }
      }
    }
  }

  found.keys()
}

test "each hidden character that a message repeats is shown as U+FFFD" with scenarios {
  with_trays(
    three_trays,
    () => for chunk in hidden_characters().chunks(50) {
      pasted = Text.from_chars(chunk)
      marks = "\u{fffd}".repeat(chunk.size)
      expect run_arguments(["1", "-p", "1", "-t", "trays", "--down", "é {pasted}紙"]) == refused(
        2,
        "--down: there's no tray named \"é {marks}紙\": the file lists upper, lower, card",
      )

      write_file("é {pasted}紙", "upper")
      expect run_arguments(["1", "-p", "1", "-t", "é {pasted}紙"])
        == refused(1, "é {marks}紙: line 1: expected a tray and its paper, as in: upper = A4 plain")

      // In an expression, LF ends the line and a tab is shown as a space.
      in_line = chunk.filter(c => c is not '\n' | '\t')
      expect plan("é\t紙{Text.from_chars(in_line)}")
        == refused(1, "{no_page}\n  é 紙{"\u{fffd}".repeat(in_line.size)}\n  ^")
    },
  )
}

test "a control character is shown even at the end of an expression" with scenarios {
  end = each("\r", "\u{c}")
  with_trays(three_trays, () => {
    expect plan("0{end} \t")
      == refused(1, "there's no page 0: the document has pages 1 to 20\n  0\u{fffd}\n  ^")
    expect plan("0{end}") == plan("0{end} \t")
  })
}

// This doesn't know which messages repeat an argument, so it covers any that are added later.
test "no message hides a character, wherever it's pasted" (choice: u16, position: u8)
    with scenarios {
  hidden = hidden_characters()
  valid: List<Text> = ["1@card, 2", "--pages", "2", "--trays", "trays", "--down", "upper"]
  with_trays(
    three_trays,
    () => for pasted in ["{hidden[Int(choice) % hidden.size]}", "\u{1b}[31m", "\u{a0}"] {
      for index, argument in valid {
        var arguments = copy valid
        arguments[index].insert(Int(position) % (argument.size + 1), pasted)
        lines = run_arguments(arguments).stderr.lines()
        expect lines.size <= 1 or (lines.size == 3 and lines[2].trim() == "^")
        expect lines.all(line => not line.chars.any(c => hidden.has(c)))
      }
    },
  )
}

test "a mistake after valid trays is given its line" (printer: Printer) with scenarios {
  valid = printer.written()
  with_trays("{valid}Lower = tissue\nspare = A4\n", () => {
    expect plan("1")
      == refused(1, "trays: line {valid.count("\n") + 1}: this tray is already listed")
  })
}

test "any bytes on one line get a plan, or that line's number" (printer: Printer, typed: List<u8>)
    with scenarios {
  valid = printer.written()
  damage = typed.filter(byte => byte != '\n')
  with_trays(
    three_trays,
    () => for start in ["", "# ", "spare = A4"] {
      write_file("trays", concat([valid, start, damage, "\n# The end\n"]))
      outcome = plan("1")
      if outcome.exit_code == 0 {
        expect outcome.stdout.lines().size == 2 and outcome.stderr.is_empty()
      } else {
        expect outcome.exit_code == 1 and outcome.stdout.is_empty()
        expect outcome.stderr.starts_with("sheetplan: trays: line {valid.count("\n") + 1}: ")
      }
    },
  )
}
