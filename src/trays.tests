import ./tests/characters { characters_with }

fn is_same_paper(a: Str, b: Str) -> Bool { Tray("a", a).paper_key == Tray("b", b).paper_key }

test "the first tray is the default, and comments and blank lines are skipped" {
  trays = parse("\u{feff}# Monday\r\n\r\n  Upper = A4 plain \r\n  # lower = A3\r\n2=card")
  expect trays.names() == ["Upper", "2"]
  expect trays.default.name == "Upper"
  expect trays.default.paper == "A4 plain"
}

test "a tray is found by its whole name, in any case" {
  trays = parse("upper = plain\nBy-pass_2 = card")
  expect trays.find("by-PASS_2")?.paper == "card"
  expect trays.find("up") is none
}

test "a paper's name may have # in it, but not =" {
  expect parse("a = 20# bond, w=8.5") fails FileError.bad_line(1, :second_equals_sign)
  expect parse("a = 20# bond, w:8.5").default.paper == "20# bond, w:8.5"
  expect parse("a = envelope #10").default.paper == "envelope #10"
}

test "case, spacing and the way an accent is typed don't make a paper different" {
  expect is_same_paper("A4 plain", " a4 \t PLAIN\u{a0}")
  expect is_same_paper("Crème", "cre\u{300}me")
  expect not is_same_paper("A4 80gsm", "A4 90gsm")
  expect not is_same_paper("A4", "A4 card")
}

// Unicode's own list of the characters that show as nothing. Those that change the direction of
// text are left out, since they're refused.
fn invisible_characters() -> List<Char> {
  characters_with("Default_Ignorable_Code_Point").filter(c => not c.is_unsafe_to_print())
}

test "no invisible character makes a paper different, wherever it is" {
  paper = "a cre\u{300}me".char_list()
  for c in invisible_characters() {
    for at in 0..=paper.size {
      pasted = "{Text.from_chars(paper[..at])}{c}{Text.from_chars(paper[at..])}"
      expect parse("a = {pasted}").default.paper_key == Tray("b", "a crème").paper_key
    }

    expect is_same_paper("A4 plain", "{c} A4 {c} plain {c}")
  }
}

test "no invisible character counts as a paper" {
  for c in invisible_characters() {
    expect parse("a = {c} {c}") fails FileError.bad_line(1, :no_paper)
  }
}

test "any character that shows makes a paper different" (c: Char) {
  if not c.is_space() and not c.is_unsafe_to_print() and not invisible_characters().has(c) {
    expect not is_same_paper("A4 plain", "A4 plain{c}")
  }
}

test "a mark that could reorder a paper's name is refused" {
  mark = each("\u{61c}", "\u{200e}", "\u{200f}", "\u{202e}", "\u{2067}")
  expect parse("a = A4 {mark}08") fails FileError.bad_line(1, :unprintable_paper)
}

expect parse("") fails FileError.no_trays
expect parse("# upper = A4\n\n") fails FileError.no_trays
expect parse("\n# note\nupper A4") fails FileError.bad_line(3, :no_equals_sign)
expect parse("= A4") fails FileError.bad_line(1, :bad_name)
expect parse("card stock = A4") fails FileError.bad_line(1, :bad_name)
expect parse("upper == A4") fails FileError.bad_line(1, :second_equals_sign)
expect parse("upper = \t") fails FileError.bad_line(1, :no_paper)
expect parse("upper = \u{200b}") fails FileError.bad_line(1, :no_paper)
expect parse("upper = A4\u{1b}[2J") fails FileError.bad_line(1, :unprintable_paper)
expect parse("upper = A4\nUPPER = A4") fails FileError.bad_line(2, :repeated_name)

type LineCount = Int where 0 <= it <= 12

const spacings: List<Text> = ["", " ", "   ", "\t", "\u{a0}", " \u{3000}"]

test "no numbered tray is dropped, however its line is written" (number: u64, above: LineCount) {
  start = "\u{feff}{"# note\n".repeat(above)}"
  for label in ["#{number}", "#0{number}", "#{number}{number}"] {
    for space in spacings {
      for paper in [" A4", "A4", "", "= A4"] {
        expect parse(
          "{start}{space}{label}{space}={paper}\nbypass = card"
        ) fails FileError.bad_line(above + 1, :numbered_tray)
      }
    }
  }
}

test "any other line that starts with # is a comment" (number: u64, c: Char) {
  var comments: List<Text> = ["#", "#= A3", "# = A3", "#{number}", "#{number} {number} = A3"]
  if not is_line_break(c) and c != '\n' {
    if c is not '0'..='9' { comments.push("#{c}{number} = A3 = old") }
    if c is not '0'..='9' | '=' and not c.is_space() {
      comments += ["#{number}{c} = A3", "#{number} {c}= A3"]
    }
  }

  for comment in comments { expect parse("{comment}\nupper = A4").names() == ["upper"] }
}

test "a tray that's appended to another's line is refused" (above: LineCount, paper: Text) {
  start = "# a = b = c\n".repeat(above)
  for space in spacings {
    for appended in ["card{space}={space}A4 card", "={space}A4", "=", "# card = A4"] {
      for last_paper in ["", "A4", paper.replace("\n", "")] {
        expect parse(
          "{start}lower{space}={space}{last_paper}{appended}\nupper = A4"
        ) fails FileError.bad_line(above + 1, _)
      }
    }
  }
}

test "a line break other than LF or CR LF can't hide a tray in a paper or a comment" {
  end = each("\r", "\u{b}", "\u{c}", "\u{85}", "\u{2028}", "\u{2029}")
  expect parse("a = A4{end}b = card{end}") fails FileError.bad_line(1, :stray_line_break)
  expect parse("a = A4\nb ={end}card") fails FileError.bad_line(2, :stray_line_break)
  expect parse("# Monday{end}b = card\na = A4") fails FileError.bad_line(1, :stray_line_break)

  // At either end of a line it hides nothing, so it's only spacing.
  expect parse("{end}\n{end}a = A4{end}\r\nb = card{end}").names() == ["a", "b"]
}

test "a tab is the only control character that may be inside a paper's name" {
  for code in 0..0xa0 {
    if code is 0x20..=0x7e or code == '\t' { continue }
    expect parse("a = A4{Char(u8(code))}plain") fails FileError.bad_line(_, _)
  }

  expect parse("a\t=\tA4\tplain").default.paper == "A4 plain"
}
