// The command line, and how the command ends. Its other tests are in tests/, by subject.
import server/scenarios { run_command, start_command, write_file }
import ./tests/command { printed, refused, three_trays, with_trays }

test "the help shows each form of an expression, and each option" with scenarios {
  with_trays(three_trays, () => {
    expect run_command("--help") == printed("""
      usage: sheetplan [options] EXPRESSION
      Plans a two-sided print job, sheet by sheet. An expression such as '1@card, 2-10, (20-15,
      last)*2' lists pages and ranges. The part blank takes up one side and prints nothing. (...)
      groups parts, and [...] makes them a set, which shares no sheet with anything else, as in
      '[1-3]*25'. After a part, *N repeats it, @TRAY chooses its tray, /simplex gives each of its pages
      a sheet to itself, and /duplex lets them share one, as they do by default.
        EXPRESSION         the pages to print, in order
        -p, --pages COUNT  how many pages the document has (at least 1) (required)
        -t, --trays FILE   lines such as "upper = A4 plain"; the first is the default tray (required)
        --down TRAY        a tray that's down; the first other with its paper is used (can be repeated)
        -h, --help
      """)
  })
}

test "a wrong command line or an unreadable file exits with 2" with scenarios {
  with_trays(three_trays, () => {
    expect run_command("1 -p 1 -t x") == refused(2, "x: no such file or folder")
    expect run_command("1 --pages 1 --trays missing.txt")
      == refused(2, "missing.txt: no such file or folder")
    for arguments in [
      "1 -p 0 -t trays",
      "1 -t trays",
      "1 -p 1",
      "-p 1 -t trays",
      "1 -p 1 -t trays --down",
    ] {
      outcome = run_command(arguments)
      expect outcome.exit_code == 2 and outcome.stdout.is_empty()
    }
  })
}

test "a second --trays or --pages is refused, in any form and with any value" with scenarios {
  with_trays(three_trays, () => {
    write_file("plain.txt", "upper = A4 plain\n")
    write_file("card.txt", "card = A4 card\n")
    for first in ["--trays ", "--trays=", "-t ", "-t"] {
      for second in ["--trays card.txt", "--trays=card.txt", "-t card.txt", "-tplain.txt"] {
        expect run_command("1-2 --pages 2 {first}plain.txt {second}")
          == refused(2, "--trays was given twice (see --help)")
      }
    }

    for first in ["--pages ", "--pages=", "-p ", "-p"] {
      for second in ["--pages 9", "--pages=9", "-p 9", "-p2"] {
        expect run_command("{first}2 last --trays trays {second}")
          == refused(2, "--pages was given twice (see --help)")
      }
    }
  })
}

test "a reader that goes away ends the tool with 141" with scenarios {
  with_trays(three_trays, () => {
    process = start_command("1-20 -p 20 -t trays")
    process.close_output()
    expect process.wait_for_exit(1m) == 141
  })
}
