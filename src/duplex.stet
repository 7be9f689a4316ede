// Lays pages out on the two sides of sheets.
import unicode
import ./selection { Page, Pages }
import ./trays { as_seen }

// A sheet is drawn from its front page's tray. A back that's none stays blank.
pub data Sheet { front: Page, back: Page? }

// Yields the sheets for some pages, one at a time. `waiting` is the next sheet's front.
pub type Sheets { waiting: Page?, pages: Pages }

pub fn Sheets.new(take pages: Pages) -> Sheets {
  claim result.remaining() == layout((old pages).remaining())

  waiting = pages.next()
  Sheets { waiting, pages }
}

pub Sheets is Iterator {
  fn next(edit self) -> Sheet? {
    claim match result {
      some(sheet) => (old self).remaining() == [sheet] + @remaining()
      none => (old self).remaining().is_empty() and @remaining().is_empty()
    }

    front = try @waiting.take()
    following = @pages.next()
    if following is some(back) and can_share(front, back) {
      @waiting = @pages.next()
      return Sheet { front, back }
    }

    @waiting = following
    Sheet { front, back: none }
  }
}

fn can_share(front: Page, back: Page) -> Bool {
  claim result == belong_together(front, back)

  front.sides is :duplex and back.sides is :duplex and front.tray.paper_key == back.tray.paper_key
}

pub spec fn Sheets.remaining(self) -> [Sheet] {
  front = @waiting else return []
  layout([front] + @pages.remaining())
}

pub spec fn layout(pages: [Page]) -> [Sheet] {
  front = pages.first() else return []
  if pages.get(1) is some(back) and belong_together(front, back) {
    [Sheet { front, back }] + layout(pages[2..])
  } else {
    [Sheet { front, back: none }] + layout(pages[1..])
  }
}

spec fn belong_together(front: Page, back: Page) -> Bool {
  front.sides != :simplex and back.sides != :simplex and same_paper(front, back)
}

// This goes by the papers that the file names, and not by the keys that the code compares.
pub spec fn same_paper(a: Page, b: Page) -> Bool {
  unicode.name_key(as_seen(a.tray.paper)) == unicode.name_key(as_seen(b.tray.paper))
}

pub spec fn sides(sheet: Sheet) -> [Page] {
  if sheet.back is some(back) { [sheet.front, back] } else { [sheet.front] }
}

// Reading the sheets, front and then back, gives the pages: none is lost, added or moved.
pub proof fn keeps_every_page_in_order(pages: [Page]) {
  claim layout(pages).flat_map(sheet => sides(sheet)) == pages
}

pub proof fn never_prints_on_the_wrong_paper(pages: [Page]) {
  claim every sheet in layout(pages) {
    if sheet.back is some(back) { same_paper(sheet.front, back) }
  }
}

pub proof fn never_shares_a_simplex_sheet(pages: [Page]) {
  claim every sheet in layout(pages) {
    if sides(sheet).any(page => page.sides is :simplex) { sheet.back is none }
  }
}

// Only a simplex page, a change of paper or the end of the job leaves a back blank.
pub proof fn never_wastes_a_back(pages: [Page]) {
  spec sheets = layout(pages)
  claim every at in 1..sheets.size {
    (front, next) = (sheets[at - 1].front, sheets[at].front)
    if sheets[at - 1].back is none {
      front.sides is :simplex or next.sides is :simplex or not same_paper(front, next)
    }
  }
}
