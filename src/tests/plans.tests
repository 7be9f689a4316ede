// The plans that the command prints: their sheets, their sets and their columns.
import server/scenarios { run_command, write_file }
import ./command { plan, printed, refused, shop_trays, slip_sheet_trays, three_trays, with_trays }
import ../selection { PageNumber }

test "the spec's job" with scenarios {
  with_trays(three_trays, () => {
    expect plan("1-10, 20-15, 3*2, 1@card") == printed("""
      Sheet  Tray   Front   Back  Paper
          1  upper      1      2  A4 plain
          2  upper      3      4  A4 plain
          3  upper      5      6  A4 plain
          4  upper      7      8  A4 plain
          5  upper      9     10  A4 plain
          6  upper     20     19  A4 plain
          7  upper     18     17  A4 plain
          8  upper     16     15  A4 plain
          9  upper      3      3  A4 plain
         10  card       1  blank  A4 card stock
      """)
  })
}

test "a cover from card stock, and then ranges and a repeat" with scenarios {
  with_trays(shop_trays, () => {
    expect plan("1@card, 2-10, 20-15, 3*2") == printed("""
      Sheet  Tray   Front   Back  Paper
          1  card       1  blank  A4 card
          2  upper      2      3  A4 plain
          3  upper      4      5  A4 plain
          4  upper      6      7  A4 plain
          5  upper      8      9  A4 plain
          6  upper     10     20  A4 plain
          7  upper     19     18  A4 plain
          8  upper     17     16  A4 plain
          9  upper     15      3  A4 plain
         10  upper      3  blank  A4 plain
      """)
  })
}

test "a change of paper leaves a blank, and a change of tray alone doesn't" with scenarios {
  with_trays(three_trays, () => {
    expect plan("1@card, 2, 3-4@lower, 5") == printed("""
      Sheet  Tray   Front   Back  Paper
          1  card       1  blank  A4 card stock
          2  upper      2      3  A4 plain
          3  lower      4      5  a4 Plain
      """)
  })
}

test "the innermost tray wins, and repeats multiply" with scenarios {
  with_trays(shop_trays, () => {
    expect plan("(1, 2@CARD, 03)@lower,\n\t4*2*3", 4) == printed("""
      Sheet  Tray   Front   Back  Paper
          1  lower      1  blank  A4 plain
          2  card       2  blank  A4 card
          3  lower      3      4  A4 plain
          4  upper      4      4  A4 plain
          5  upper      4      4  A4 plain
          6  upper      4  blank  A4 plain
      """)
  })
}

test "a blank is laid out as a page is, and a sheet comes from a blank front's tray"
    with scenarios {
  with_trays(slip_sheet_trays, () => {
    job = "1, blank, 2-3, blank@lower, 4, 5@card, blank, 6, blank*3, blank/simplex, 7"
    expect plan(job, 7) == printed("""
      Sheet  Tray   Front   Back  Paper
          1  upper      1  blank  A4 plain
          2  upper      2      3  A4 plain
          3  lower  blank      4  A4 plain
          4  card       5  blank  A4 card
          5  upper  blank      6  A4 plain
          6  upper  blank  blank  A4 plain
          7  upper  blank  blank  A4 plain
          8  upper  blank  blank  A4 plain
          9  upper      7  blank  A4 plain
      """)

    expect plan("1, blank-3", 5)
      == refused(1, "blank can't be an end of a range\n  1, blank-3\n     ^")
  })
}

test "a simplex page has a sheet to itself, and /duplex adds no boundary" with scenarios {
  with_trays(slip_sheet_trays, () => {
    job = "1, (2, 3-5/duplex, 6@card)/simplex@lower, 7 / simplex*2, 8/duplex, 9"
    expect plan(job, 9) == printed("""
      Sheet  Tray   Front   Back  Paper
          1  upper      1  blank  A4 plain
          2  lower      2  blank  A4 plain
          3  lower      3      4  A4 plain
          4  lower      5  blank  A4 plain
          5  card       6  blank  A4 card
          6  upper      7  blank  A4 plain
          7  upper      7  blank  A4 plain
          8  upper      8      9  A4 plain
      """)

    expect plan("1-3/simplex*2/duplex", 5) == refused(1, """
      this part is already simplex or duplex
        1-3/simplex*2/duplex
                     ^
      """)
  })
}

test "the language's words may be the names of trays" with scenarios {
  with_trays("blank = A4\nsimplex = A4\nduplex = A4\n", () => {
    expect plan("blank@simplex, 1@blank, blank@duplex/simplex, 2") == printed("""
      Sheet  Tray     Front   Back  Paper
          1  simplex  blank      1  A4
          2  duplex   blank  blank  A4
          3  blank        2  blank  A4
      """)
  })
}

test "each copy of a set has its own sheets and number" with scenarios {
  with_trays(slip_sheet_trays, () => {
    job = "[1@card, 2-4, last@card]*2"
    expect plan(job, 5) == printed("""
      Sheet    Set  Tray   Front   Back  Paper
          1      1  card       1  blank  A4 card
          2      1  upper      2      3  A4 plain
          3      1  upper      4  blank  A4 plain
          4      1  card       5  blank  A4 card
          5      2  card       1  blank  A4 card
          6      2  upper      2      3  A4 plain
          7      2  upper      4  blank  A4 plain
          8      2  card       5  blank  A4 card
      """)
  })
}

test "only outermost sets are numbered, and edges that meet add no sheet" with scenarios {
  with_trays(slip_sheet_trays, () => {
    job = "1, [2, [3-5]*2, 6], 7, 8, [[(1, 2@lower, 3)*2]], [9]@lower"
    expect plan(job, 9) == printed("""
      Sheet    Set  Tray   Front   Back  Paper
          1      -  upper      1  blank  A4 plain
          2      1  upper      2  blank  A4 plain
          3      1  upper      3      4  A4 plain
          4      1  upper      5  blank  A4 plain
          5      1  upper      3      4  A4 plain
          6      1  upper      5  blank  A4 plain
          7      1  upper      6  blank  A4 plain
          8      -  upper      7      8  A4 plain
          9      2  upper      1      2  A4 plain
         10      2  upper      3      1  A4 plain
         11      2  lower      2      3  A4 plain
         12      3  lower      9  blank  A4 plain
      """)
  })
}

test "booklets with a back cover, and a slip sheet after each" with scenarios {
  with_trays(slip_sheet_trays, () => {
    job = "([1@card, 2-3/simplex, [blank, last]@card], blank@pink/simplex)*2"
    expect plan(job, 4) == printed("""
      Sheet    Set  Tray   Front   Back  Paper
          1      1  card       1  blank  A4 card
          2      1  upper      2  blank  A4 plain
          3      1  upper      3  blank  A4 plain
          4      1  card   blank      4  A4 card
          5      -  pink   blank  blank  A4 pink
          6      2  card       1  blank  A4 card
          7      2  upper      2  blank  A4 plain
          8      2  upper      3  blank  A4 plain
          9      2  card   blank      4  A4 card
         10      -  pink   blank  blank  A4 pink
      """)
  })
}

test "the columns fit long page numbers and short tray names" with scenarios {
  with_trays(three_trays, () => {
    write_file("one", "1 = A4")
    expect run_command("-p 1000000 -t one last,1,2") == printed("""
      Sheet  Tray    Front     Back  Paper
          1  1     1000000        1  A4
          2  1           2    blank  A4
      """)
  })
}

test "a range can run down from the last of a million pages" with scenarios {
  with_trays("1 = 20# bond\n", () => {
    expect run_command("-p 1000000 -t trays 'last-999999, 1'") == printed("""
      Sheet  Tray    Front     Back  Paper
          1  1     1000000   999999  20# bond
          2  1           1    blank  20# bond
      """)
  })
}

type NameSize = Int where 1 <= it <= 300

// The model's jobs have five pages and short names, so this tries the rest.
test "a row shows any page numbers and names in full" (
  front: PageNumber,
  back: PageNumber,
  tray_size: NameSize,
  paper_size: NameSize,
) with scenarios {
  tray = "Tray_-09az".repeat(30)[..tray_size]
  paper = Text.from_chars("20#é:紙/A4.".repeat(30).char_list()[..paper_size])
  with_trays("other = A4\n{tray} = {paper}\n", () => {
    outcome = plan("({front}, {back})@{tray}", max(front, back))
    expect outcome.exit_code == 0 and outcome.stderr.is_empty()
    expect outcome.stdout.lines().map(line => line.words().list().join(" "))
      == ["Sheet Tray Front Back Paper", "1 {tray} {front} {back} {paper}"]
  })
}
