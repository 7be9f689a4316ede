// A mistake in an expression gets a message, its line and a caret.
import unicode
import server/scenarios
import ./command {
  no_page, plan, refused, run_arguments, shop_trays, slip_sheet_trays, three_trays, with_trays,
}
import ./model { Job }

test "a mistake prints no part of the plan" with scenarios {
  with_trays(three_trays, () => {
    expect plan("1-10, 21") == refused(1, """
      there's no page 21: the document has pages 1 to 20
        1-10, 21
              ^
      """)
  })
}

test "a bracket of the wrong kind is pointed at" with scenarios {
  with_trays(slip_sheet_trays, () => {
    expect plan("[1-2]*2, [3, 4)", 5) == refused(1, """
      expected ] to close the set
        [1-2]*2, [3, 4)
                      ^
      """)
  })
}

const thousands_comma = "drop this comma for one number, or put a space after it for a list"

test "a thousands comma in a page or a repeat is pointed at" with scenarios {
  with_trays(slip_sheet_trays, () => {
    expect plan("1-1,200", 1500) == refused(1, "{thousands_comma}\n  1-1,200\n     ^")
    expect plan("[1-3]*1,500", 600) == refused(1, "{thousands_comma}\n  [1-3]*1,500\n         ^")
  })
}

test "the caret is under the mistake, whatever is around it" with scenarios {
  with_trays(three_trays, () => {
    expect plan("") == refused(1, "{no_page}\n  \n  ^")
    expect plan("1,") == refused(1, "{no_page}\n  1,\n    ^")
    expect plan("1,\n") == refused(1, "line 2: {no_page}\n  \n  ^")
    expect plan("1,\r\n\t2,,\r\n3") == refused(1, "line 2: {no_page}\n   2,,\n     ^")
    expect plan("1,é\u{1b}[31m") == refused(1, "{no_page}\n  1,é\u{fffd}[31m\n    ^")
  })
}

test "a page past the end is given its line" with scenarios {
  with_trays(shop_trays, () => {
    expect plan("1-10,\n15-21")
      == refused(1, "line 2: there's no page 21: the document has pages 1 to 20\n  15-21\n     ^")
  })
}

test "a mistake in one of several lines that look alike is given its line" with scenarios {
  with_trays(three_trays, () => {
    expect plan("(3,\n4),\n(3,\n4") == refused(1, "line 3: this ( is never closed\n  (3,\n  ^")
  })
}

// Replaces one character of a valid expression, or cuts the expression off there.
test "a damaged expression gets a whole plan or a caret" (position: u8, typed: Char?)
    with scenarios {
  valid = "1@card, (2-last,\n(3)*2@lower)*2, [blank, [4]/duplex]/simplex"
  at = Int(position) % valid.size
  damaged = if typed is some(c) { "{valid[..at]}{c}{valid[at + 1..]}" } else { "{valid[..at]}" }
  with_trays(three_trays, () => {
    outcome = run_arguments(["-p", "20", "-t", "trays", "--", damaged])
    if outcome.exit_code == 0 {
      expect outcome.stdout.lines().size > 1 and outcome.stderr.is_empty()
    } else {
      expect outcome.exit_code == 1 and outcome.stdout.is_empty()
      expect outcome.stderr.lines().size == 3 and outcome.stderr.ends_with("^\n")
    }
  })
}

// These are the trays that a generated Job may name.
const job_trays = "upper = A4\nlower = A4\nby_pass = card\n"

// `caret` is how far into `text` the mistake is.
table Slip     | text: Str          | caret: Int | message: Str {
  past_end     | "3-21"             | 2          | "there's no page 21: the document has pages 1 to 20"
  no_copies    | "3 * 0"            | 4          | "a part has to be printed at least once"
  unknown_tray | "3@ tissue"        | 3          | "there's no tray named tissue: the file lists upper, lower, by_pass"
  second_tray  | "3@upper @lower"   | 8          | "this part already has a tray"
  no_comma     | "3 4"              | 2          | "expected a comma, *TIMES, @TRAY, /simplex, /duplex or )"
  second_sides | "3/duplex /duplex" | 9          | "this part is already simplex or duplex"
  other_sides  | "3/ both"          | 3          | "expected simplex or duplex after the /"
  empty_set    | "[ ]"              | 2          | no_page
  wrong_kind   | "[3 )"             | 3          | "expected ] to close the set"
  stray_end    | "3]"               | 1          | "expected ) to close the group"
  blank_from   | "blank -3"         | 0          | "blank can't be an end of a range"
  blank_to     | "3- blank"         | 3          | "blank can't be an end of a range"
  empty_part   | "3, ,4"            | 3          | no_page
}

test "a mistake amid valid parts is pointed at" (earlier: Job, later: Job, is_on_new_line: Bool)
    with scenarios {
  with_trays(job_trays, () => {
    (above, start, place) = if is_on_new_line {
      ("({earlier.written()},\n", "", "line 2: ")
    } else {
      ("", "({earlier.written()}, ", "")
    }

    for slip in Slip.all {
      line = "{start}{slip.text}, {later.written()})"
      indent = " ".repeat(start.size + slip.caret)
      expect plan("{above}{line}") == refused(1, "{place}{slip.message}\n  {line}\n  {indent}^")
    }
  })
}

type LineCount = Int where 0 <= it <= 12

// The message alone has to lead to the stray character, though the other lines look much the same.
test "a message leads to its mistake" (job: Job, above: LineCount, below: LineCount, c: Char)
    with scenarios {
  line = "({job.written()}),"

  // Spacing and printable ASCII may be valid there, and an argument can't hold a NUL.
  strays: List<Char> = if c is '\0' | '\t' | '\n' | '\r' | '\u{c}' | ' '..='~' { [] } else { [c] }
  with_trays(job_trays, () => {
    for stray in strays + ['?', '\u{b}', '\u{ad}', '\u{200b}', '\u{2060}', '\u{fe0f}', '\u{feff}'] {
      text = "{"{line}\n".repeat(above)}{line}{stray}{"\n{line}".repeat(below)}1"
      [message, shown, caret] = plan(text).stderr.lines() else panic("a mistake takes three lines")
      if above + below > 0 { expect message.starts_with("sheetplan: line {above + 1}: ") }
      expect shown.starts_with("  {line}") and caret == "  {" ".repeat(line.size)}^"
      expect shown.char_list().get(caret.size - 1) is some(pointed)
        and not unicode.is_default_ignorable(pointed)
    }
  })
}
