// The terms that main's claims use, and why those claims hold.
part of main

// Whether these are the rows and columns that a command line and a tray file's bytes ask for.
spec fn is_plan_for(
  options: Options,
  tray_bytes: [u8],
  loaded: Trays,
  plan: [ExactRow],
  columns: report.Columns,
) -> Bool {
  tray_text = tray_bytes.utf8() else return false
  items = grammar.meaning(options.expression, options.page_count, loaded) else return false
  trays.lists(tray_text.lines(), loaded.listed())
    and plan == sets.numbered(duplex.layout(items))
    and columns.has_set == items.has(:edge(:set_start))
}

spec fn can_be_printed(plan: [ExactRow], page_count: Int, loaded: Trays) -> Bool {
  every page in plan.flat_map(row => duplex.pages_on(row.sheet)) {
    selection.can_be_printed(page, page_count, loaded)
  }
}

// Whether each sheet comes from the tray that's chosen for it while these trays are down.
spec fn works_around(outage: Outage, names: [Text], loaded: Trays, plan: [ExactRow]) -> Bool {
  every row in plan {
    outage.source(row.sheet.front.tray) is some(source)
      and chosen_source(row.sheet.front.tray, names, loaded) == source
  }
}

// Searching a job's pages finds the first sheet that has no tray to come from. If there's none,
// every sheet of the plan has real pages, and a tray that serves.
proof fn every_sheet_is_accounted_for(
  job: Selection,
  outage: Outage,
  names: [Text],
  page_count: Int,
  loaded: Trays,
) {
  require selection.is_within(job, page_count, loaded)
  require every tray in loaded.listed() {
    outage.source(tray) == chosen_source(tray, names, loaded)
  }

  spec defaults = Choices { tray: loaded.default }
  spec items = selection.requested(job, defaults)
  spec laid = duplex.layout(items)
  spec stranded = first_stranded_sheet(laid, names, loaded)
  claim selection.first_tray_in(items, tray => outage.source(tray) is none) == stranded
  claim can_be_printed(sets.numbered(laid), page_count, loaded)
  claim if stranded is none { works_around(outage, names, loaded, sets.numbered(laid)) }

  selection.requests_only_real_pages_and_trays(job, defaults, page_count, loaded)
  duplex.keeps_every_page_in_order(items)
  sets.adds_no_page(laid, depth: 0, begun: 0)
  the_first_stranded_page_is_a_front(items, outage, names, loaded)
  if stranded is none {
    no_row_is_stranded(laid, depth: 0, begun: 0, names, loaded)
    fronts_have_sources(sets.numbered(laid), outage, names, page_count, loaded)
  }
}

proof fn fronts_have_sources(
  plan: [ExactRow],
  outage: Outage,
  names: [Text],
  page_count: Int,
  loaded: Trays,
) {
  require can_be_printed(plan, page_count, loaded)
  require every tray in loaded.listed() {
    outage.source(tray) == chosen_source(tray, names, loaded)
  }

  require every row in plan {
    chosen_source(row.sheet.front.tray, names, loaded) is not none
  }

  claim works_around(outage, names, loaded, plan)

  prove every row in plan { duplex.pages_on(row.sheet).has(row.sheet.front) }
}
