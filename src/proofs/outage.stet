// Which tray a sheet has to come from while some are down, and what follows from that.
part of outage

spec fn is_named(tray: Tray, name: Str) -> Bool { tray.name.lower_ascii() == name.lower_ascii() }

pub spec fn is_down(tray: Tray, names: [Text]) -> Bool { names.any(name => is_named(tray, name)) }

// Where a sheet that asks for `tray` has to come from, straight from the names after --down.
pub spec fn chosen_source(tray: Frozen<Tray>, names: [Text], trays: Trays) -> Frozen<Tray>? {
  if is_down(tray.value, names) { stand_in(tray.value, names, trays) } else { tray }
}

spec fn stand_in(tray: Tray, names: [Text], trays: Trays) -> Frozen<Tray>? {
  trays.listed()
    .first_where(other => not is_down(other.value, names) and same_paper(other.value, tray))
}

pub proof fn never_draws_on_a_down_tray_or_the_wrong_paper(
  tray: Frozen<Tray>,
  names: [Text],
  trays: Trays,
) {
  require trays.listed().has(tray)
  claim if chosen_source(tray, names, trays) is some(source) {
    not is_down(source.value, names)
      and same_paper(source.value, tray.value)
      and trays.listed().has(source)
  }
}

// The tray of the first of these sheets that has none to come from.
pub spec fn first_stranded_sheet(laid: [Laid], names: [Text], trays: Trays) -> Frozen<Tray>? {
  first = try laid.first()
  if first is :sheet(sheet) and chosen_source(sheet.front.tray, names, trays) is none {
    sheet.front.tray
  } else {
    first_stranded_sheet(laid[1..], names, trays)
  }
}

// A back has its front's paper, so the tray that serves the front would serve the back too.
pub proof fn the_first_stranded_page_is_a_front(
  items: [Item],
  outage: Outage,
  names: [Text],
  trays: Trays,
) {
  require every item in items {
    if item is :page(page) { trays.listed().has(page.tray) }
  }

  require every tray in trays.listed() { outage.source(tray) == chosen_source(tray, names, trays) }
  claim first_tray_in(items, tray => outage.source(tray) is none)
    == first_stranded_sheet(layout(items), names, trays)

  if items.size >= 1 {
    the_first_stranded_page_is_a_front(items[1..], outage, names, trays)
  }

  if items.size >= 2 {
    the_first_stranded_page_is_a_front(items[2..], outage, names, trays)
    if items[0] is :page(front) and items[1] is :page(back) {
      the_same_paper_has_a_source(front.tray, back.tray, names, trays)
    }
  }
}

proof fn the_same_paper_has_a_source(
  a: Frozen<Tray>,
  b: Frozen<Tray>,
  names: [Text],
  trays: Trays,
) {
  require trays.listed().has(a)
  claim if same_paper(a.value, b.value) and chosen_source(a, names, trays) is not none {
    chosen_source(b, names, trays) is not none
  }

  never_draws_on_a_down_tray_or_the_wrong_paper(a, names, trays)
}

pub proof fn no_row_is_stranded(laid: [Laid], depth: Int, begun: Int, names: [Text], trays: Trays) {
  require first_stranded_sheet(laid, names, trays) is none
  claim every row in sets.numbered_from(laid, depth, begun) {
    chosen_source(row.sheet.front.tray, names, trays) is not none
  }
}

// A job that takes no sheet from a tray that's down isn't refused, and none of its sheets moves.
pub proof fn an_unused_tray_changes_nothing(laid: [Laid], names: [Text], trays: Trays) {
  require every one in laid {
    if one is :sheet(sheet) { not is_down(sheet.front.tray.value, names) }
  }

  claim first_stranded_sheet(laid, names, trays) is none
  claim every one in laid {
    if one is :sheet(sheet) {
      chosen_source(sheet.front.tray, names, trays) == sheet.front.tray
    }
  }
}
