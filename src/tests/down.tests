// Jobs that are planned, or refused, while trays are down.
import server/scenarios { write_file }
import ./command { plan, printed, refused, shop_trays, with_trays }

// Three trays hold plain paper, so there's a choice of stand-ins.
const spare_trays = "upper = A4 plain\nlower = A4 plain\nbypass = a4 Plain\ncard = A4 card stock\n"

test "the earliest working tray stands in, for the default tray or a named one" with scenarios {
  with_trays(spare_trays, () => {
    expect plan("1@card, 2-5", 5, down: ["upper"]) == printed("""
      Sheet  Tray    Front   Back  Paper
          1  card        1  blank  A4 card stock
          2  lower       2      3  A4 plain
          3  lower       4      5  A4 plain
      """)

    expect plan("1-2@bypass, 3@lower, 4@bypass, 5-6", 6, down: ["LOWER"]) == printed("""
      Sheet  Tray    Front   Back  Paper
          1  bypass      1      2  a4 Plain
          2  upper       3      4  A4 plain
          3  upper       5      6  A4 plain
      """)

    expect plan("([1-3], blank@card/simplex)*2", 3, down: ["upper"]) == printed("""
      Sheet    Set  Tray    Front   Back  Paper
          1      1  lower       1      2  A4 plain
          2      1  lower       3  blank  A4 plain
          3      -  card    blank  blank  A4 card stock
          4      2  lower       1      2  A4 plain
          5      2  lower       3  blank  A4 plain
          6      -  card    blank  blank  A4 card stock
      """)
  })
}

test "a stand-in is the earliest tray, and not the one that the back asked for" with scenarios {
  with_trays(spare_trays, () => {
    expect plan("1, 2@bypass", 2, down: ["upper"]) == printed("""
      Sheet  Tray    Front   Back  Paper
          1  lower       1      2  A4 plain
      """)
  })
}

test "several trays may be down, and a row spells the paper as its tray does" with scenarios {
  with_trays(spare_trays, () => {
    expect plan("1-2, 3@lower", 3, down: ["upper", "lower", "upper"]) == printed("""
      Sheet  Tray    Front   Back  Paper
          1  bypass      1      2  a4 Plain
          2  bypass      3  blank  a4 Plain
      """)
  })
}

test "a tray whose name starts with a dash can be down" with scenarios {
  with_trays("-top = A4\nb = A4\n", () => {
    expect plan("1", 1, down: ["-top"]) == printed("""
      Sheet  Tray  Front   Back  Paper
          1  b         1  blank  A4
      """)
  })
}

test "a tray that's down changes nothing if no sheet comes from it" with scenarios {
  with_trays(spare_trays, () => {
    expect plan("1, 2@bypass, 3@lower", 3, down: ["bypass"]) == printed("""
      Sheet  Tray    Front   Back  Paper
          1  upper       1      2  A4 plain
          2  lower       3  blank  A4 plain
      """)

    for job in ["1-3", "(1@upper, [2@lower])@card"] {
      usual = plan(job, 3)
      expect usual.exit_code == 0 and plan(job, 3, down: ["card"]) == usual
    }

    expect plan("1@card", 1, down: ["upper", "lower", "bypass"]) == plan("1@card", 1)
  })
}

test "a job is refused if every tray is down" with scenarios {
  with_trays("upper = A4 plain\nlower = A4 plain\n", () => {
    expect plan("1-4", 4, down: ["lower", "upper"])
      == refused(1, "tray upper is down, and no working tray holds A4 plain")
  })
}

test "a job is refused, and not put on other paper, however late the sheet comes" with scenarios {
  with_trays(spare_trays, () => {
    no_card = refused(1, "tray card is down, and no working tray holds A4 card stock")
    for job in ["1@card, 2-5", "1-4, blank@card", "1-5*{Int.max_value()}, [1]@CARD"] {
      expect plan(job, 5, down: ["Card"]) == no_card
    }

    expect plan("1@card, 2@bypass, 3, 4@lower", 5, down: ["upper", "lower", "bypass"])
      == refused(1, "tray bypass is down, and no working tray holds a4 Plain")
  })
}

test "none of 5,000 sets is printed if the sheet after them has no tray" with scenarios {
  with_trays(shop_trays, () => {
    expect plan("[1-4]*5000, 1@card", 4, down: ["card"])
      == refused(1, "tray card is down, and no working tray holds A4 card")
  })
}

test "a refusal spells the paper as the file does, invisible characters and all" with scenarios {
  with_trays("upper = A4\u{200c}plain\n", () => {
    expect plan("1", 1, down: ["upper"])
      == refused(1, "tray upper is down, and no working tray holds A4\u{200c}plain")
  })
}

test "an unknown tray that's down comes after the file's mistakes, and before the expression's"
    with scenarios {
  with_trays(spare_trays, () => {
    known = "the file lists upper, lower, bypass, card"
    expect plan("1-9", 4, down: ["middle"])
      == refused(2, "--down: there's no tray named \"middle\": {known}")
    expect plan("1", 4, down: ["upper", "", "top"])
      == refused(2, "--down: there's no tray named \"\": {known}")

    write_file("trays", "upper = A4\nupper = A3\n")
    expect plan("1", 1, down: ["middle"])
      == refused(1, "trays: line 2: this tray is already listed")
  })
}

test "a mistake in the expression comes before a sheet with no tray" with scenarios {
  with_trays(spare_trays, () => {
    expect plan("1@card, 9", 4, down: ["card"])
      == refused(1, "there's no page 9: the document has pages 1 to 4\n  1@card, 9\n          ^")
  })
}
