// Lays pages out on the two sides of sheets.
import ./selection { Edge, Item, Page, Items }
import ./trays { same_paper }

// A sheet asks for its front page's tray. A back that's none stays blank.
pub data Sheet { front: Page, back: Page? }

// The edges of sets keep their places, between sheets.
pub type Laid = sheet(Sheet) | edge(Edge)

// Lays out some items, one sheet or edge at a time. `waiting` is the next edge or the next front.
pub type Sheets { waiting: Item?, items: Items }

pub fn Sheets.new(take items: Items) -> Sheets {
  claim result.remaining() == layout((old items).remaining())

  waiting = items.next()
  Sheets { waiting, items }
}

pub Sheets is Iterator {
  fn next(edit self) -> Laid? {
    claim match result {
      some(laid) => (old self).remaining() == [laid] + @remaining()
      none => (old self).remaining().is_empty() and @remaining().is_empty()
    }

    front = match try @waiting.take() {
      :page(page) => page
      :edge(edge) => {
        @waiting = @items.next()
        return :edge(edge)
      }
    }

    following = @items.next()
    if following is some(:page(back)) and can_share(front, back) {
      @waiting = @items.next()
      return :sheet(Sheet { front, back })
    }

    @waiting = following
    :sheet(Sheet { front, back: none })
  }
}

fn can_share(front: Page, back: Page) -> Bool {
  claim result == belong_together(front, back)

  front.sides is :duplex and back.sides is :duplex and front.tray.paper_key == back.tray.paper_key
}

pub spec fn Sheets.remaining(self) -> [Laid] {
  first = @waiting else return []
  layout([first] + @items.remaining())
}

pub spec fn layout(items: [Item]) -> [Laid] {
  first = items.first() else return []
  match first {
    :edge(edge) => [:edge(edge)] + layout(items[1..])
    :page(front) => if items.get(1) is some(:page(back)) and belong_together(front, back) {
      [:sheet(Sheet { front, back })] + layout(items[2..])
    } else {
      [:sheet(Sheet { front, back: none })] + layout(items[1..])
    }
  }
}

spec fn belong_together(front: Page, back: Page) -> Bool {
  front.sides != :simplex
    and back.sides != :simplex
    and same_paper(front.tray.value, back.tray.value)
}

pub spec fn pages_on(sheet: Sheet) -> [Page] {
  if sheet.back is some(back) { [sheet.front, back] } else { [sheet.front] }
}

pub spec fn contents(laid: Laid) -> [Item] {
  match laid {
    :sheet(sheet) => if sheet.back is some(back) {
      [:page(sheet.front), :page(back)]
    } else {
      [:page(sheet.front)]
    }
    :edge(edge) => [:edge(edge)]
  }
}

// Reading the sheets, front and then back, gives the pages: none is lost, added or moved, or ends
// up on the other side of a set's edge.
pub proof fn keeps_every_page_in_order(items: [Item]) {
  claim layout(items).flat_map(laid => contents(laid)) == items
}

pub proof fn never_prints_on_the_wrong_paper(items: [Item]) {
  claim every laid in layout(items) {
    if laid is :sheet(sheet) and sheet.back is some(back) {
      same_paper(sheet.front.tray.value, back.tray.value)
    }
  }
}

pub proof fn never_shares_a_simplex_sheet(items: [Item]) {
  claim every laid in layout(items) {
    if laid is :sheet(sheet) and pages_on(sheet).any(page => page.sides is :simplex) {
      sheet.back is none
    }
  }
}

// A set's sheets are those that it would have as a job of its own, whatever is around it.
pub proof fn a_set_shares_no_sheet(earlier: [Item], set: [Item], later: [Item]) {
  claim layout(earlier + [:edge(:set_start)] + set + [:edge(:set_end)] + later)
    == layout(earlier) + [:edge(:set_start)] + layout(set) + [:edge(:set_end)] + layout(later)
}

// Only a set's edge, a simplex page, a change of paper or the end of the job leaves a back blank.
pub proof fn never_wastes_a_back(items: [Item]) {
  spec laid = layout(items)
  claim every at in 1..laid.size {
    if laid[at - 1] is :sheet(sheet) and sheet.back is none and laid[at] is :sheet(next) {
      sheet.front.sides is :simplex
        or next.front.sides is :simplex
        or not same_paper(sheet.front.tray.value, next.front.tray.value)
    }
  }
}
