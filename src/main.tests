// These tests run the real main on a simulated machine.
import unicode
import server/scenarios { run_command, start_command, write_file }
import ./tests/command {
  no_page, plan, printed, refused, run_arguments, slip_sheet_trays, three_trays, with_trays,
}
import ./tests/model { Job, Load, Printer, Source, Spacing, Stock, expected_rows }

test "the spec's job" with scenarios {
  with_trays(three_trays, () => {
    expect plan("1-10, 20-15, 3*2, 1@card") == printed("""
      Sheet  Tray   Front   Back  Paper
          1  upper      1      2  A4 plain
          2  upper      3      4  A4 plain
          3  upper      5      6  A4 plain
          4  upper      7      8  A4 plain
          5  upper      9     10  A4 plain
          6  upper     20     19  A4 plain
          7  upper     18     17  A4 plain
          8  upper     16     15  A4 plain
          9  upper      3      3  A4 plain
         10  card       1  blank  A4 card stock
      """)
  })
}

test "a change of paper leaves a blank, and a change of tray alone doesn't" with scenarios {
  with_trays(three_trays, () => {
    expect plan("1@card, 2, 3-4@lower, 5") == printed("""
      Sheet  Tray   Front   Back  Paper
          1  card       1  blank  A4 card stock
          2  upper      2      3  A4 plain
          3  lower      4      5  a4 Plain
      """)
  })
}

test "a blank is laid out as a page is, and a sheet comes from a blank front's tray"
    with scenarios {
  with_trays(slip_sheet_trays, () => {
    job = "1, blank, 2-3, blank@lower, 4, 5@card, blank, 6, blank*3, blank/simplex, 7"
    expect plan(job, 7) == printed("""
      Sheet  Tray   Front   Back  Paper
          1  upper      1  blank  A4 plain
          2  upper      2      3  A4 plain
          3  lower  blank      4  A4 plain
          4  card       5  blank  A4 card
          5  upper  blank      6  A4 plain
          6  upper  blank  blank  A4 plain
          7  upper  blank  blank  A4 plain
          8  upper  blank  blank  A4 plain
          9  upper      7  blank  A4 plain
      """)

    expect plan("1, blank-3", 5)
      == refused(1, "blank can't be an end of a range\n  1, blank-3\n     ^")
  })
}

test "a simplex page has a sheet to itself, and /duplex adds no boundary" with scenarios {
  with_trays(slip_sheet_trays, () => {
    job = "1, (2, 3-5/duplex, 6@card)/simplex@lower, 7 / simplex*2, 8/duplex, 9"
    expect plan(job, 9) == printed("""
      Sheet  Tray   Front   Back  Paper
          1  upper      1  blank  A4 plain
          2  lower      2  blank  A4 plain
          3  lower      3      4  A4 plain
          4  lower      5  blank  A4 plain
          5  card       6  blank  A4 card
          6  upper      7  blank  A4 plain
          7  upper      7  blank  A4 plain
          8  upper      8      9  A4 plain
      """)

    expect plan("1-3/simplex*2/duplex", 5) == refused(1, """
      this part is already simplex or duplex
        1-3/simplex*2/duplex
                     ^
      """)
  })
}

test "each copy of a set has its own sheets and number" with scenarios {
  with_trays(slip_sheet_trays, () => {
    job = "[1@card, 2-4, last@card]*2"
    expect plan(job, 5) == printed("""
      Sheet    Set  Tray   Front   Back  Paper
          1      1  card       1  blank  A4 card
          2      1  upper      2      3  A4 plain
          3      1  upper      4  blank  A4 plain
          4      1  card       5  blank  A4 card
          5      2  card       1  blank  A4 card
          6      2  upper      2      3  A4 plain
          7      2  upper      4  blank  A4 plain
          8      2  card       5  blank  A4 card
      """)
  })
}

test "only outermost sets are numbered, and edges that meet add no sheet" with scenarios {
  with_trays(slip_sheet_trays, () => {
    job = "1, [2, [3-5]*2, 6], 7, 8, [[(1, 2@lower, 3)*2]], [9]@lower"
    expect plan(job, 9) == printed("""
      Sheet    Set  Tray   Front   Back  Paper
          1      -  upper      1  blank  A4 plain
          2      1  upper      2  blank  A4 plain
          3      1  upper      3      4  A4 plain
          4      1  upper      5  blank  A4 plain
          5      1  upper      3      4  A4 plain
          6      1  upper      5  blank  A4 plain
          7      1  upper      6  blank  A4 plain
          8      -  upper      7      8  A4 plain
          9      2  upper      1      2  A4 plain
         10      2  upper      3      1  A4 plain
         11      2  lower      2      3  A4 plain
         12      3  lower      9  blank  A4 plain
      """)
  })
}

test "booklets with a back cover, and a slip sheet after each" with scenarios {
  with_trays(slip_sheet_trays, () => {
    job = "([1@card, 2-3/simplex, [blank, last]@card], blank@pink/simplex)*2"
    expect plan(job, 4) == printed("""
      Sheet    Set  Tray   Front   Back  Paper
          1      1  card       1  blank  A4 card
          2      1  upper      2  blank  A4 plain
          3      1  upper      3  blank  A4 plain
          4      1  card   blank      4  A4 card
          5      -  pink   blank  blank  A4 pink
          6      2  card       1  blank  A4 card
          7      2  upper      2  blank  A4 plain
          8      2  upper      3  blank  A4 plain
          9      2  card   blank      4  A4 card
         10      -  pink   blank  blank  A4 pink
      """)
  })
}

// Three trays hold plain paper, so there's a choice of stand-ins.
const spare_trays = "upper = A4 plain\nlower = A4 plain\nbypass = a4 Plain\ncard = A4 card stock\n"

test "the earliest working tray stands in, for the default tray or a named one" with scenarios {
  with_trays(spare_trays, () => {
    expect plan("1@card, 2-5", 5, down: ["upper"]) == printed("""
      Sheet  Tray    Front   Back  Paper
          1  card        1  blank  A4 card stock
          2  lower       2      3  A4 plain
          3  lower       4      5  A4 plain
      """)

    expect plan("1-2@bypass, 3@lower, 4@bypass, 5-6", 6, down: ["LOWER"]) == printed("""
      Sheet  Tray    Front   Back  Paper
          1  bypass      1      2  a4 Plain
          2  upper       3      4  A4 plain
          3  upper       5      6  A4 plain
      """)

    expect plan("([1-3], blank@card/simplex)*2", 3, down: ["upper"]) == printed("""
      Sheet    Set  Tray    Front   Back  Paper
          1      1  lower       1      2  A4 plain
          2      1  lower       3  blank  A4 plain
          3      -  card    blank  blank  A4 card stock
          4      2  lower       1      2  A4 plain
          5      2  lower       3  blank  A4 plain
          6      -  card    blank  blank  A4 card stock
      """)
  })
}

test "several trays may be down, and a row spells the paper as its tray does" with scenarios {
  with_trays(spare_trays, () => {
    expect plan("1-2, 3@lower", 3, down: ["upper", "lower", "upper"]) == printed("""
      Sheet  Tray    Front   Back  Paper
          1  bypass      1      2  a4 Plain
          2  bypass      3  blank  a4 Plain
      """)
  })
}

test "a tray that's down changes nothing if no sheet comes from it" with scenarios {
  with_trays(spare_trays, () => {
    expect plan("1, 2@bypass, 3@lower", 3, down: ["bypass"]) == printed("""
      Sheet  Tray    Front   Back  Paper
          1  upper       1      2  A4 plain
          2  lower       3  blank  A4 plain
      """)

    for job in ["1-3", "(1@upper, [2@lower])@card"] {
      usual = plan(job, 3)
      expect usual.exit_code == 0 and plan(job, 3, down: ["card"]) == usual
    }

    expect plan("1@card", 1, down: ["upper", "lower", "bypass"]) == plan("1@card", 1)
  })
}

test "a stand-in is the earliest tray, and not the one that the back asked for" with scenarios {
  with_trays(spare_trays, () => {
    expect plan("1, 2@bypass", 2, down: ["upper"]) == printed("""
      Sheet  Tray    Front   Back  Paper
          1  lower       1      2  A4 plain
      """)
  })
}

test "a job is refused if every tray is down" with scenarios {
  with_trays("upper = A4 plain\nlower = A4 plain\n", () => {
    expect plan("1-4", 4, down: ["lower", "upper"])
      == refused(1, "tray upper is down, and no working tray holds A4 plain")
  })
}

test "a job is refused, and not put on other paper, however late the sheet comes" with scenarios {
  with_trays(spare_trays, () => {
    no_card = refused(1, "tray card is down, and no working tray holds A4 card stock")
    for job in ["1@card, 2-5", "1-4, blank@card", "1-5*{Int.max_value()}, [1]@CARD"] {
      expect plan(job, 5, down: ["Card"]) == no_card
    }

    expect plan("1@card, 2@bypass, 3, 4@lower", 5, down: ["upper", "lower", "bypass"])
      == refused(1, "tray bypass is down, and no working tray holds a4 Plain")
  })
}

test "a refusal spells the paper as the file does, invisible characters and all" with scenarios {
  with_trays("upper = A4\u{200c}plain\n", () => {
    expect plan("1", 1, down: ["upper"])
      == refused(1, "tray upper is down, and no working tray holds A4\u{200c}plain")
  })
}

test "an unknown tray that's down comes after the file's mistakes, and before the expression's"
    with scenarios {
  with_trays(spare_trays, () => {
    known = "the file lists upper, lower, bypass, card"
    expect plan("1-9", 4, down: ["middle"])
      == refused(2, "--down: there's no tray named \"middle\": {known}")
    expect plan("1", 4, down: ["upper", "", "top"])
      == refused(2, "--down: there's no tray named \"\": {known}")

    write_file("trays", "upper = A4\nupper = A3\n")
    expect plan("1", 1, down: ["middle"])
      == refused(1, "trays: line 2: this tray is already listed")
  })
}

test "a mistake in the expression comes before a sheet with no tray" with scenarios {
  with_trays(spare_trays, () => {
    expect plan("1@card, 9", 4, down: ["card"])
      == refused(1, "there's no page 9: the document has pages 1 to 4\n  1@card, 9\n          ^")
  })
}

test "a tray whose name starts with a dash can be down" with scenarios {
  with_trays("-top = A4\nb = A4\n", () => {
    expect plan("1", 1, down: ["-top"]) == printed("""
      Sheet  Tray  Front   Back  Paper
          1  b         1  blank  A4
      """)
  })
}

test "a bracket of the wrong kind is pointed at" with scenarios {
  with_trays(slip_sheet_trays, () => {
    expect plan("[1-2]*2, [3, 4)", 5) == refused(1, """
      expected ] to close the set
        [1-2]*2, [3, 4)
                      ^
      """)
  })
}

test "the language's words may be the names of trays" with scenarios {
  with_trays("blank = A4\nsimplex = A4\nduplex = A4\n", () => {
    expect plan("blank@simplex, 1@blank, blank@duplex/simplex, 2") == printed("""
      Sheet  Tray     Front   Back  Paper
          1  simplex  blank      1  A4
          2  duplex   blank  blank  A4
          3  blank        2  blank  A4
      """)
  })
}

test "a pasted zero-width space doesn't cause a blank" with scenarios {
  with_trays("upper = A4 plain\nlower = A4 plain\u{200b}\n", () => {
    expect plan("1, 2@lower") == printed("""
      Sheet  Tray   Front   Back  Paper
          1  upper      1      2  A4 plain
      """)
  })
}

test "the columns fit long page numbers and short tray names" with scenarios {
  with_trays(three_trays, () => {
    write_file("one", "1 = A4")
    expect run_command("-p 1000000 -t one last,1,2") == printed("""
      Sheet  Tray    Front     Back  Paper
          1  1     1000000        1  A4
          2  1           2    blank  A4
      """)
  })
}

test "a mistake prints no part of the plan" with scenarios {
  with_trays(three_trays, () => {
    expect plan("1-10, 21") == refused(1, """
      there's no page 21: the document has pages 1 to 20
        1-10, 21
              ^
      """)

    write_file("trays", "upper = A4\nupper = A3\n")
    expect plan("1") == refused(1, "trays: line 2: this tray is already listed")
    write_file("trays", "a = A4\rb = card\r")
    expect plan("1") == refused(
      1,
      "trays: line 1: a line has to end with LF or CR LF, and not with another line break",
    )

    write_file("trays", "")
    expect plan("1") == refused(1, "trays: no trays are listed")
  })
}

const thousands_comma = "drop this comma for one number, or put a space after it for a list"

test "a thousands comma in a page or a repeat is pointed at" with scenarios {
  with_trays(slip_sheet_trays, () => {
    expect plan("1-1,200", 1500) == refused(1, "{thousands_comma}\n  1-1,200\n     ^")
    expect plan("[1-3]*1,500", 600) == refused(1, "{thousands_comma}\n  [1-3]*1,500\n         ^")
  })
}

test "commas and comments that only look like slips keep their plan" with scenarios {
  comments = "# 1 = A3 = old\n#upper = A3\n#10 envelopes go in bypass\n"
  with_trays("{comments}1 = A4 plain\nbypass = envelope #10", () => {
    job = "1, 200,300,1,501,1,1200,3*2, 105,7@1,200,9@bypass"
    expect plan(job, 1500) == printed("""
      Sheet  Tray    Front   Back  Paper
          1  1           1    200  A4 plain
          2  1         300      1  A4 plain
          3  1         501      1  A4 plain
          4  1        1200      3  A4 plain
          5  1           3    105  A4 plain
          6  1           7    200  A4 plain
          7  bypass      9  blank  envelope #10
      """)
  })
}

test "a tray that's numbered with a # is refused, and not taken for a comment" with scenarios {
  with_trays("# Monday\n#1 = A4 plain\n#2 = A4 plain\nbypass = A4 card\n", () => {
    expect plan("1-2", 2)
      == refused(1, "trays: line 2: drop the # for a tray, or put a space after it for a comment")
  })
}

test "two trays on one line are refused, and not taken for one" with scenarios {
  with_trays("upper = A4\nlower = A4card = A4 card\n", () => {
    expect plan("1, 2@lower", 2)
      == refused(1, "trays: line 2: a line has just one tray, and a paper's name can't have a =")
  })
}

test "a tray file in another encoding is a mistake on a line" with scenarios {
  with_trays(concat(["upper = A4\nlower = cr", [0xe8], "me\n"]), () => {  // Latin-1
    expect plan("1") == refused(1, "trays: line 2: this line isn't UTF-8 text")
  })
}

test "the caret is under the mistake, whatever is around it" with scenarios {
  with_trays(three_trays, () => {
    expect plan("") == refused(1, "{no_page}\n  \n  ^")
    expect plan("1,") == refused(1, "{no_page}\n  1,\n    ^")
    expect plan("1,\n") == refused(1, "line 2: {no_page}\n  \n  ^")
    expect plan("1,\r\n\t2,,\r\n3") == refused(1, "line 2: {no_page}\n   2,,\n     ^")
    expect plan("1,é\u{1b}[31m") == refused(1, "{no_page}\n  1,é\u{fffd}[31m\n    ^")
  })
}

test "a mistake in one of several lines that look alike is given its line" with scenarios {
  with_trays(three_trays, () => {
    expect plan("(3,\n4),\n(3,\n4") == refused(1, "line 3: this ( is never closed\n  (3,\n  ^")
  })
}

test "an invisible character in an expression is shown above the caret" with scenarios {
  with_trays(three_trays, () => {
    expect plan("1,\u{200b}2") == refused(1, "{no_page}\n  1,\u{fffd}2\n    ^")
  })
}

test "a message shows a pasted character, and doesn't pass on an escape" with scenarios {
  known = "the file lists upper, lower, card"
  with_trays(three_trays, () => {
    expect plan("1-2", 2, down: ["upper\u{200b}"])
      == refused(2, "--down: there's no tray named \"upper\u{fffd}\": {known}")
    expect plan("1-2", 2, down: ["\u{1b}[31mupper"])
      == refused(2, "--down: there's no tray named \"\u{fffd}[31mupper\": {known}")
    expect plan("1,\u{a0}2") == refused(1, "{no_page}\n  1,\u{fffd}2\n    ^")

    write_file("\u{1b}[31mtrays", "")
    expect run_command("1 -p 1 -t '\u{1b}[31mtrays'")
      == refused(1, "\u{fffd}[31mtrays: no trays are listed")
  })
}

test "a wrong command line or an unreadable file exits with 2" with scenarios {
  with_trays(three_trays, () => {
    expect run_command("1 -p 1 -t x") == refused(2, "x: no such file or folder")
    for arguments in [
      "1 -p 0 -t trays",
      "1 -t trays",
      "1 -p 1",
      "-p 1 -t trays",
      "1 -p 1 -t trays --down",
    ] {
      outcome = run_command(arguments)
      expect outcome.exit_code == 2 and outcome.stdout.is_empty()
    }

    help = run_command("--help").stdout
    for form in ["@TRAY", "[...]", "blank", "/simplex", "/duplex", "--down TRAY"] {
      expect help.contains(form)
    }
  })
}

test "a second --trays or --pages is refused, in any form and with any value" with scenarios {
  with_trays(three_trays, () => {
    write_file("plain.txt", "upper = A4 plain\n")
    write_file("card.txt", "card = A4 card\n")
    for first in ["--trays ", "--trays=", "-t ", "-t"] {
      for second in ["--trays card.txt", "--trays=card.txt", "-t card.txt", "-tplain.txt"] {
        expect run_command("1-2 --pages 2 {first}plain.txt {second}")
          == refused(2, "--trays was given twice (see --help)")
      }
    }

    for first in ["--pages ", "--pages=", "-p ", "-p"] {
      for second in ["--pages 9", "--pages=9", "-p 9", "-p2"] {
        expect run_command("{first}2 last --trays trays {second}")
          == refused(2, "--pages was given twice (see --help)")
      }
    }
  })
}

test "a reader that goes away ends the tool with 141" with scenarios {
  with_trays(three_trays, () => {
    process = start_command("1-20 -p 20 -t trays")
    process.close_output()
    expect process.wait_for_exit(1m) == 141
  })
}

// Replaces one character of a valid expression, or cuts the expression off there.
test "a damaged expression gets a whole plan or a caret" (position: u8, typed: Char?)
    with scenarios {
  valid = "1@card, (2-last,\n(3)*2@lower)*2, [blank, [4]/duplex]/simplex"
  at = Int(position) % valid.size
  damaged = if typed is some(c) { "{valid[..at]}{c}{valid[at + 1..]}" } else { "{valid[..at]}" }
  with_trays(three_trays, () => {
    outcome = run_arguments(["-p", "20", "-t", "trays", "--", damaged])
    if outcome.exit_code == 0 {
      expect outcome.stdout.lines().size > 1 and outcome.stderr.is_empty()
    } else {
      expect outcome.exit_code == 1 and outcome.stdout.is_empty()
      expect outcome.stderr.lines().size == 3 and outcome.stderr.ends_with("^\n")
    }
  })
}

fn expect_model_plan(job: Job, printer: Printer, down: List<Source> = []) {
  write_file("trays", printer.written())
  outcome = plan(job.written(), down: down.map(source => "{source.name}"))
  rows = expected_rows(job, printer, down) catch e {
    paper = printer.load(e.source).paper()
    expect outcome
      == refused(1, "tray {printer.name(e.source)} is down, and no working tray holds {paper}")
    return
  }

  expect outcome.exit_code == 0 and outcome.stderr.is_empty()
  expect outcome.stdout.lines().map(line => line.words().list().join(" ")) == rows
}

test "the printed plan matches the model" (job: Job, printer: Printer) with scenarios {
  with_trays(three_trays, () => expect_model_plan(job, printer))
}

// A generated job is often small, so this makes sure of sets that follow and hold other parts.
test "the printed plan matches the model, amid sets" (a: Job, b: Job, c: Job, printer: Printer)
    with scenarios {
  with_trays(
    three_trays,
    () => expect_model_plan(:repeat(:both(a, :set(:both(b, :set(c)))), 2), printer),
  )
}

// Generated trays seldom hold the same paper, so this tries each number of them that could.
test "the printed plan matches the model, with trays down" (
  job: Job,
  printer: Printer,
  a: Source,
  b: Source,
) with scenarios {
  with_trays(three_trays, () => {
    var shop = printer
    for refilled in Source.all {
      shop.loads[Int(refilled)].stock = printer.loads[0].stock
      expect_model_plan(job, shop, [a])
      expect_model_plan(job, shop, [a, b])
    }
  })
}

// Generated jobs seldom put two spellings of one paper on a sheet, so this tries every pair.
test "two pages share a sheet just when their papers are the same" with scenarios {
  front = Load { stock: each(Stock.all), is_respelled: false, spacing: :single, end: :lf }
  with_trays(
    three_trays,
    () => for stock in Stock.all {
      for spacing in Spacing.all {
        for is_respelled in [false, true] {
          back = Load { stock, is_respelled, spacing, end: :lf }
          printer = Printer { loads: [front, back, back], default: :upper, shouts_names: false }
          expect_model_plan(:both(:page(1), :from_tray(:page(2), :lower)), printer)
        }
      }
    },
  )
}

type NameSize = Int where 1 <= it <= 300

// The model's jobs have five pages and short names, so this tries the rest.
test "a row shows any page numbers and names in full" (
  front: PageNumber,
  back: PageNumber,
  tray_size: NameSize,
  paper_size: NameSize,
) with scenarios {
  tray = "Tray_-09az".repeat(30)[..tray_size]
  paper = Text.from_chars("20#é:紙/A4.".repeat(30).char_list()[..paper_size])
  with_trays("other = A4\n{tray} = {paper}\n", () => {
    outcome = plan("({front}, {back})@{tray}", max(front, back))
    expect outcome.exit_code == 0 and outcome.stderr.is_empty()
    expect outcome.stdout.lines().map(line => line.words().list().join(" "))
      == ["Sheet Tray Front Back Paper", "1 {tray} {front} {back} {paper}"]
  })
}

// These are the trays that a generated Job may name.
const job_trays = "upper = A4\nlower = A4\nby_pass = card\n"

// `caret` is how far into `text` the mistake is.
table Slip     | text: Str          | caret: Int | message: Str {
  past_end     | "3-21"             | 2          | "there's no page 21: the document has pages 1 to 20"
  no_copies    | "3 * 0"            | 4          | "a part has to be printed at least once"
  unknown_tray | "3@ tissue"        | 3          | "there's no tray named tissue: the file lists upper, lower, by_pass"
  second_tray  | "3@upper @lower"   | 8          | "this part already has a tray"
  no_comma     | "3 4"              | 2          | "expected a comma, *TIMES, @TRAY, /simplex, /duplex or )"
  second_sides | "3/duplex /duplex" | 9          | "this part is already simplex or duplex"
  other_sides  | "3/ both"          | 3          | "expected simplex or duplex after the /"
  empty_set    | "[ ]"              | 2          | no_page
  wrong_kind   | "[3 )"             | 3          | "expected ] to close the set"
  stray_end    | "3]"               | 1          | "expected ) to close the group"
  blank_from   | "blank -3"         | 0          | "blank can't be an end of a range"
  blank_to     | "3- blank"         | 3          | "blank can't be an end of a range"
  empty_part   | "3, ,4"            | 3          | no_page
}

test "a mistake amid valid parts is pointed at" (earlier: Job, later: Job, is_on_new_line: Bool)
    with scenarios {
  with_trays(job_trays, () => {
    (above, start, place) = if is_on_new_line {
      ("({earlier.written()},\n", "", "line 2: ")
    } else {
      ("", "({earlier.written()}, ", "")
    }

    for slip in Slip.all {
      line = "{start}{slip.text}, {later.written()})"
      indent = " ".repeat(start.size + slip.caret)
      expect plan("{above}{line}") == refused(1, "{place}{slip.message}\n  {line}\n  {indent}^")
    }
  })
}

type LineCount = Int where 0 <= it <= 12

// The message alone has to lead to the stray character, though the other lines look much the same.
test "a message leads to its mistake" (job: Job, above: LineCount, below: LineCount, c: Char)
    with scenarios {
  line = "({job.written()}),"

  // Spacing and printable ASCII may be valid there, and an argument can't hold a NUL.
  strays: List<Char> = if c is '\0' | '\t' | '\n' | '\r' | '\u{c}' | ' '..='~' { [] } else { [c] }
  with_trays(job_trays, () => {
    for stray in strays + ['?', '\u{b}', '\u{ad}', '\u{200b}', '\u{2060}', '\u{fe0f}', '\u{feff}'] {
      text = "{"{line}\n".repeat(above)}{line}{stray}{"\n{line}".repeat(below)}1"
      [message, shown, caret] = plan(text).stderr.lines() else panic("a mistake takes three lines")
      if above + below > 0 { expect message.starts_with("sheetplan: line {above + 1}: ") }
      expect shown.starts_with("  {line}") and caret == "  {" ".repeat(line.size)}^"
      expect shown.char_list().get(caret.size - 1) is some(pointed)
        and not unicode.is_default_ignorable(pointed)
    }
  })
}

// Each control character, invisible character and unusual space, from Unicode's own lists. An
// argument can't hold a NUL. The blank Braille pattern is in no list, but looks like a space.
fn hidden_characters() -> List<Char> {
  var found = Set.of(['\u{2800}'])
  for property in ["Control", "Format", "White_Space", "Default_Ignorable_Code_Point"] {
    for range in (unicode.property_ranges(property) else panic("it's a property")).chunks(2) {
      for code in range[0]..=range[1] {
        if Char.of(u32(code)) is some(c) and c is not '\0' | ' ' { found.add(c) }
      }
    }
  }

  found.keys()
}

test "each hidden character that a message repeats is shown as U+FFFD" with scenarios {
  with_trays(
    three_trays,
    () => for chunk in hidden_characters().chunks(50) {
      pasted = Text.from_chars(chunk)
      marks = "\u{fffd}".repeat(chunk.size)
      expect run_arguments(["1", "-p", "1", "-t", "trays", "--down", "é {pasted}紙"]) == refused(
        2,
        "--down: there's no tray named \"é {marks}紙\": the file lists upper, lower, card",
      )

      write_file("é {pasted}紙", "upper")
      expect run_arguments(["1", "-p", "1", "-t", "é {pasted}紙"])
        == refused(1, "é {marks}紙: line 1: expected a tray and its paper, as in: upper = A4 plain")

      // In an expression, LF ends the line and a tab is shown as a space.
      in_line = chunk.filter(c => c is not '\n' | '\t')
      expect plan("é\t紙{Text.from_chars(in_line)}")
        == refused(1, "{no_page}\n  é 紙{"\u{fffd}".repeat(in_line.size)}\n  ^")
    },
  )
}

test "a control character is shown even at the end of an expression" with scenarios {
  end = each("\r", "\u{c}")
  with_trays(three_trays, () => {
    expect plan("0{end} \t")
      == refused(1, "there's no page 0: the document has pages 1 to 20\n  0\u{fffd}\n  ^")
    expect plan("0{end}") == plan("0{end} \t")
  })
}

// This doesn't know which messages repeat an argument, so it covers any that are added later.
test "no message hides a character, wherever it's pasted" (choice: u16, position: u8)
    with scenarios {
  hidden = hidden_characters()
  valid: List<Text> = ["1@card, 2", "--pages", "2", "--trays", "trays", "--down", "upper"]
  with_trays(
    three_trays,
    () => for pasted in ["{hidden[Int(choice) % hidden.size]}", "\u{1b}[31m", "\u{a0}"] {
      for index, argument in valid {
        var arguments = copy valid
        arguments[index].insert(Int(position) % (argument.size + 1), pasted)
        lines = run_arguments(arguments).stderr.lines()
        expect lines.size <= 1 or (lines.size == 3 and lines[2].trim() == "^")
        expect lines.all(line => not line.chars.any(c => hidden.has(c)))
      }
    },
  )
}

test "a mistake after valid trays is given its line" (printer: Printer) with scenarios {
  valid = printer.written()
  with_trays("{valid}Lower = tissue\nspare = A4\n", () => {
    expect plan("1")
      == refused(1, "trays: line {valid.count("\n") + 1}: this tray is already listed")
  })
}

test "any bytes on one line get a plan, or that line's number" (printer: Printer, typed: List<u8>)
    with scenarios {
  valid = printer.written()
  damage = typed.filter(byte => byte != '\n')
  with_trays(
    three_trays,
    () => for start in ["", "# ", "spare = A4"] {
      write_file("trays", concat([valid, start, damage, "\n# The end\n"]))
      outcome = plan("1")
      if outcome.exit_code == 0 {
        expect outcome.stdout.lines().size == 2 and outcome.stderr.is_empty()
      } else {
        expect outcome.exit_code == 1 and outcome.stdout.is_empty()
        expect outcome.stderr.starts_with("sheetplan: trays: line {valid.count("\n") + 1}: ")
      }
    },
  )
}
