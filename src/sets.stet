// Says which outermost set each sheet belongs to.
import ./duplex { Laid, Sheet, Sheets }

// Yields each sheet with the number of its outermost set, or none if it's outside every set.
// `depth` counts the sets that are open, and `begun` the outermost sets that have started.
pub type Rows { sheets: Sheets, depth: Int, begun: Int }

pub fn Rows.new(take sheets: Sheets) -> Rows {
  claim result.remaining() == numbered((old sheets).remaining(), depth: 0, begun: 0)

  Rows { sheets, depth: 0, begun: 0 }
}

pub Rows is Iterator {
  fn next(edit self) -> (Sheet, Int?)? {
    claim match result {
      some(row) => (old self).remaining() == [row] + @remaining()
      none => (old self).remaining().is_empty() and @remaining().is_empty()
    }

    claim terminates

    while @sheets.next() is some(laid) {
      invariant @remaining() == (old self).remaining()
      decreases @sheets.remaining().size

      match laid {
        :sheet(sheet) => return (sheet, if @depth == 0 { none } else { @begun })
        :edge(:set_start) => {
          if @depth == 0 { @begun += 1 }
          @depth += 1
        }
        :edge(:set_end) => @depth -= 1
      }
    }

    none
  }
}

pub spec fn Rows.remaining(self) -> [(Sheet, Int?)] {
  numbered(@sheets.remaining(), @depth, @begun)
}

pub spec fn numbered(laid: [Laid], depth: Int, begun: Int) -> [(Sheet, Int?)] {
  first = laid.first() else return []
  match first {
    :sheet(sheet) =>
      [(sheet, if depth == 0 { none } else { some(begun) })] + numbered(laid[1..], depth, begun)
    :edge(:set_start) => numbered(laid[1..], depth + 1, if depth == 0 { begun + 1 } else { begun })
    :edge(:set_end) => numbered(laid[1..], depth - 1, begun)
  }
}
