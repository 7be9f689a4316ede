// The text of the plan: its heading and its rows.
import ./duplex { Sheet }
import ./trays { Tray, Trays }

// The widths of the plan's columns. Sheets are printed as they're planned, so the widths come from
// the largest page number and the longest tray name that could appear.
pub type Columns { pub readonly has_set: Bool, tray_width: Int, page_width: Int }

pub fn Columns.new(page_count: Int, trays: Trays, has_set: Bool) -> Columns {
  claim result.has_set == has_set

  var tray_width = "Tray".size
  for name in trays.names() { tray_width = max(tray_width, name.size) }
  Columns { has_set, tray_width, page_width: max("Front".size, "{page_count}".size) }
}

pub fn Columns.heading(self) -> Text { @row("Sheet", "Set", "Tray", "Front", "Back", "Paper") }

// `tray` is the one that the sheet comes from, which isn't its front's if that one is down.
pub fn Columns.sheet_row(self, number: Int, set: Int?, tray: Tray, sheet: Sheet) -> Text {
  set_cell = if set is some(set_number) { "{set_number}" } else { "-" }
  @row(
    "{number}",
    set_cell,
    tray.name,
    cell(sheet.front.number),
    cell(sheet.back?.number),
    tray.paper,
  )
}

// A `blank` and a back that's left empty look the same.
fn cell(page_number: Int?) -> Text {
  if page_number is some(number) { "{number}" } else { "blank" }
}

// The paper is last because it's the only cell that may have spaces in it.
fn Columns.row(self, sheet: Str, set: Str, tray: Str, front: Str, back: Str, paper: Str) -> Text {
  var numbers = sheet.pad_start("Sheet".size)

  // The number of sets isn't known until the plan ends. A set's number is never above its sheet's,
  // so at the Sheet column's width it fits for as long as that does.
  if @has_set { numbers.add("  {set.pad_start("Sheet".size)}") }

  pages = "{front.pad_start(@page_width)}  {back.pad_start(@page_width)}"
  "{numbers}  {tray.pad_end(@tray_width)}  {pages}  {paper}\n"
}
