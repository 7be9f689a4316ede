const tray_file = "Upper = A4 plain\ncard = A4 card\nlower = A4 plain\nbypass = a4  Plain\u{200b}\n"

// Shows where a sheet comes from for each tray in the file, or - if it has nowhere to come from.
fn sources(down: List<Text>) -> Text {
  loaded = trays.parse(tray_file)
  outage = Outage(down, loaded)
  loaded.in_order().map(tray => "{outage.source(tray)?.name else "-"}").join(" ")
}

test "a working tray keeps its sheets, though an earlier one has the same paper" {
  expect sources([]) == "Upper card lower bypass"
  expect sources(["lower"]) == "Upper card Upper bypass"
}

test "the earliest working tray with the same paper stands in, however it's spelled" {
  expect sources(["Upper"]) == "lower card lower bypass"
  expect sources(["bypass"]) == "Upper card lower Upper"
  expect sources(["lower", "Upper"]) == "bypass card bypass bypass"
}

test "a tray with other paper never stands in" {
  expect sources(["card"]) == "Upper - lower bypass"
  expect sources(["Upper", "lower", "bypass"]) == "- card - -"
}

test "a name may be in either case, and may be given twice" {
  expect sources(["upper", "LOWER", "UPPER"]) == "bypass card bypass bypass"
}

test "the first name that isn't in the file is refused" {
  expect sources(["card", "Middle", "top"]) fails UnknownTray { name: "Middle" }
  expect sources([""]) fails UnknownTray { name: "" }
}
