// Says which outermost set each sheet belongs to.
import ./duplex { Laid, Sheet, Sheets, contents, sides }

// Yields each sheet with the number of its outermost set, or none if it's outside every set.
// `depth` counts the sets that are open, and `begun` the outermost sets that have started.
pub type Rows { sheets: Sheets, depth: Int, begun: Int }

pub fn Rows.new(take sheets: Sheets) -> Rows {
  claim result.remaining() == numbered((old sheets).remaining(), depth: 0, begun: 0)

  Rows { sheets, depth: 0, begun: 0 }
}

pub Rows is Iterator {
  fn next(edit self) -> (Sheet, Int?)? {
    claim match result {
      some(row) => (old self).remaining() == [row] + @remaining()
      none => (old self).remaining().is_empty() and @remaining().is_empty()
    }

    claim terminates

    while @sheets.next() is some(laid) {
      invariant @remaining() == (old self).remaining()
      decreases @sheets.remaining().size

      match laid {
        :sheet(sheet) => return (sheet, if @depth == 0 { none } else { @begun })
        :edge(:set_start) => {
          if @depth == 0 { @begun += 1 }
          @depth += 1
        }
        :edge(:set_end) => @depth -= 1
      }
    }

    none
  }
}

pub spec fn Rows.remaining(self) -> [(Sheet, Int?)] {
  numbered(@sheets.remaining(), @depth, @begun)
}

pub spec fn numbered(laid: [Laid], depth: Int, begun: Int) -> [(Sheet, Int?)] {
  first = laid.first() else return []
  match first {
    :sheet(sheet) =>
      [(sheet, if depth == 0 { none } else { some(begun) })] + numbered(laid[1..], depth, begun)
    :edge(:set_start) => numbered(laid[1..], depth + 1, if depth == 0 { begun + 1 } else { begun })
    :edge(:set_end) => numbered(laid[1..], depth - 1, begun)
  }
}

pub spec fn sheets_in(laid: [Laid]) -> [Sheet] {
  laid.flat_map(one => if one is :sheet(sheet) { [sheet] } else { [] })
}

// Each sheet gets one row, in order, and an edge gets none.
pub proof fn keeps_every_sheet_in_order(laid: [Laid], depth: Int, begun: Int) {
  claim numbered(laid, depth, begun).map(row => row.0) == sheets_in(laid)
}

pub proof fn adds_no_page(laid: [Laid], depth: Int, begun: Int) {
  claim every page in numbered(laid, depth, begun).flat_map(row => sides(row.0)) {
    laid.flat_map(one => contents(one)).has(:page(page))
  }
}
