import ./selection { Selection }
import ./trays { Tray }

table Source | paper: Str {
  upper      | "plain"
  lower      | "Plain"
  card       | "card stock"
}

fn Source.tray(self) -> Frozen<Tray> { Frozen.of(Tray(@name, @paper)) }

// Lays out pages 1, 2, 3 and so on from these trays, and shows each sheet as "tray front/back".
fn shown(sources: [Source]) -> List<Text> {
  var parts = List<Frozen<Selection>>()
  for at, source in sources {
    page: Selection = :range(at + 1, at + 1)
    parts.push(Frozen.of(:from_tray(Frozen.of(page), source.tray())))
  }

  Sheets(Items(:sequence(parts), Source.upper.tray())).map(laid => {
    :sheet(sheet) = laid else panic("the job has no set")
    back = if sheet.back is some(page) { "{page.number else 0}" } else { "-" }
    "{sheet.front.tray.name} {sheet.front.number else 0}/{back}"
  })
}

test "pages fill both sides, and an odd one out has a blank back" {
  expect shown([]).is_empty()
  expect shown([:upper, :upper]) == ["upper 1/2"]
  expect shown([:upper, :upper, :upper]) == ["upper 1/2", "upper 3/-"]
}

test "different paper starts a new sheet" {
  expect shown([:card, :upper, :upper]) == ["card 1/-", "upper 2/3"]
  expect shown([:upper, :card, :upper]) == ["upper 1/-", "card 2/-", "upper 3/-"]
}

test "a change of paper after a full sheet leaves no blank" {
  expect shown([:upper, :upper, :card, :card]) == ["upper 1/2", "card 3/4"]
}

test "trays with the same paper share a sheet, which comes from the front's tray" {
  expect shown([:upper, :lower, :lower, :upper]) == ["upper 1/2", "lower 3/4"]
}
