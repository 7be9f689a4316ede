// A message that repeats an argument shows each character that would be hidden.
import server/scenarios { run_command, write_file }
import ./characters { characters_with }
import ./command { no_page, plan, refused, run_arguments, three_trays, with_trays }

test "an invisible character in an expression is shown above the caret" with scenarios {
  with_trays(three_trays, () => {
    expect plan("1,\u{200b}2") == refused(1, "{no_page}\n  1,\u{fffd}2\n    ^")
  })
}

test "a control character is shown even at the end of an expression" with scenarios {
  end = each("\r", "\u{c}")
  with_trays(three_trays, () => {
    expect plan("0{end} \t")
      == refused(1, "there's no page 0: the document has pages 1 to 20\n  0\u{fffd}\n  ^")
    expect plan("0{end}") == plan("0{end} \t")
  })
}

test "a message shows a pasted character, and doesn't pass on an escape" with scenarios {
  known = "the file lists upper, lower, card"
  with_trays(three_trays, () => {
    expect plan("1-2", 2, down: ["upper\u{200b}"])
      == refused(2, "--down: there's no tray named \"upper\u{fffd}\": {known}")
    expect plan("1-2", 2, down: ["\u{1b}[31mupper"])
      == refused(2, "--down: there's no tray named \"\u{fffd}[31mupper\": {known}")
    expect plan("1,\u{a0}2") == refused(1, "{no_page}\n  1,\u{fffd}2\n    ^")

    write_file("\u{1b}[31mtrays", "")
    expect run_command("1 -p 1 -t '\u{1b}[31mtrays'")
      == refused(1, "\u{fffd}[31mtrays: no trays are listed")
  })
}

// Each control character, invisible character and unusual space, from Unicode's own lists. An
// argument can't hold a NUL. The blank Braille pattern is in no list, but looks like a space.
fn hidden_characters() -> List<Char> {
  var found = Set.of(['\u{2800}'])
  for property in ["Control", "Format", "White_Space", "Default_Ignorable_Code_Point"] {
    found.extend(characters_with(property).filter(c => c is not '\0' | ' '))
  }

  found.keys()
}

test "each hidden character that a message repeats is shown as U+FFFD" with scenarios {
  with_trays(
    three_trays,
    () => for chunk in hidden_characters().chunks(50) {
      pasted = Text.from_chars(chunk)
      marks = "\u{fffd}".repeat(chunk.size)
      expect run_arguments(["1", "-p", "1", "-t", "trays", "--down", "é {pasted}紙"]) == refused(
        2,
        "--down: there's no tray named \"é {marks}紙\": the file lists upper, lower, card",
      )

      write_file("é {pasted}紙", "upper")
      expect run_arguments(["1", "-p", "1", "-t", "é {pasted}紙"])
        == refused(1, "é {marks}紙: line 1: expected a tray and its paper, as in: upper = A4 plain")

      // In an expression, LF ends the line and a tab is shown as a space.
      in_line = chunk.filter(c => c is not '\n' | '\t')
      expect plan("é\t紙{Text.from_chars(in_line)}")
        == refused(1, "{no_page}\n  é 紙{"\u{fffd}".repeat(in_line.size)}\n  ^")
    },
  )
}

// This doesn't know which messages repeat an argument, so it covers any that are added later.
test "no message hides a character, wherever it's pasted" (choice: u16, position: u8)
    with scenarios {
  hidden = hidden_characters()
  valid: List<Text> = ["1@card, 2", "--pages", "2", "--trays", "trays", "--down", "upper"]
  with_trays(
    three_trays,
    () => for pasted in ["{hidden[Int(choice) % hidden.size]}", "\u{1b}[31m", "\u{a0}"] {
      for index, argument in valid {
        var arguments = copy valid
        arguments[index].insert(Int(position) % (argument.size + 1), pasted)
        lines = run_arguments(arguments).stderr.lines()
        expect lines.size <= 1 or (lines.size == 3 and lines[2].trim() == "^")
        expect lines.all(line => not line.chars.any(c => hidden.has(c)))
      }
    },
  )
}
