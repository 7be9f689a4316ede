// The terms that main's claims use, and why those claims hold.
part of main

// Whether these are the rows and columns that a command line and a tray file's bytes ask for.
spec fn is_plan_for(
  options: Options,
  tray_bytes: [u8],
  loaded: Trays,
  plan: [ExactRow],
  columns: report.Columns,
) -> Bool {
  tray_text = tray_bytes.utf8() else return false
  pages = grammar.meaning(options.expression, options.page_count, loaded) else return false
  trays.lists(tray_text.lines(), loaded.listed())
    and plan == sets.numbered(duplex.layout(pages))
    and columns.has_set == pages.has(:edge(:set_start))
}

spec fn can_be_printed(plan: [ExactRow], page_count: Int, loaded: Trays) -> Bool {
  every page in plan.flat_map(row => duplex.sides(row.sheet)) {
    selection.can_be_printed(page, page_count, loaded)
  }
}

// Whether each sheet comes from the tray that's chosen for it while these trays are down.
spec fn works_around(down: Outage, names: [Text], loaded: Trays, plan: [ExactRow]) -> Bool {
  every row in plan {
    down.source(row.sheet.front.tray) is some(source)
      and outage.chosen_source(row.sheet.front.tray, names, loaded) == source
  }
}

proof fn fronts_have_sources(
  plan: [ExactRow],
  down: Outage,
  names: [Text],
  page_count: Int,
  loaded: Trays,
) {
  require can_be_printed(plan, page_count, loaded)
  require every tray in loaded.listed() {
    down.source(tray) == outage.chosen_source(tray, names, loaded)
  }

  require every row in plan {
    outage.chosen_source(row.sheet.front.tray, names, loaded) is not none
  }

  claim works_around(down, names, loaded, plan)

  prove every row in plan { duplex.sides(row.sheet).has(row.sheet.front) }
}
