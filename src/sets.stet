// Says which outermost set each sheet belongs to.
import ./duplex { Laid, Sheet, Sheets, contents, pages_on }

// A row of the plan. `set` is the number of the sheet's outermost set, or none if it's in no set.
pub data Row { sheet: Sheet, set: Int? }

// Yields the plan's rows. `depth` counts the sets that are open, and `begun` the outermost sets
// that have started.
pub type Rows { sheets: Sheets, depth: Int, begun: Int }

pub fn Rows.new(take sheets: Sheets) -> Rows {
  claim result.remaining() == numbered((old sheets).remaining())

  Rows { sheets, depth: 0, begun: 0 }
}

pub Rows is Iterator {
  fn next(edit self) -> Row? {
    claim match result {
      some(row) => (old self).remaining() == [row.exact()] + @remaining()
      none => (old self).remaining().is_empty() and @remaining().is_empty()
    }

    claim terminates

    while @sheets.next() is some(laid) {
      invariant @remaining() == (old self).remaining()
      decreases @sheets.remaining().size

      match laid {
        :sheet(sheet) => return Row { sheet, set: if @depth == 0 { none } else { @begun } }
        :edge(:set_start) => {
          if @depth == 0 { @begun += 1 }
          @depth += 1
        }
        :edge(:set_end) => @depth -= 1
      }
    }

    none
  }
}

// A Row for claims, whose set's number has no upper limit, as a job's length has none.
pub spec data ExactRow { sheet: Sheet, set: Int? }

pub spec fn Row.exact(self) -> ExactRow { ExactRow { sheet: @sheet, set: @set } }

pub spec fn Rows.remaining(self) -> [ExactRow] {
  numbered_from(@sheets.remaining(), @depth, @begun)
}

// The rows of a whole job, before which no set is open or has begun.
pub spec fn numbered(laid: [Laid]) -> [ExactRow] { numbered_from(laid, depth: 0, begun: 0) }

// The rows from partway through a job. `depth` and `begun` are as in Rows.
pub spec fn numbered_from(laid: [Laid], depth: Int, begun: Int) -> [ExactRow] {
  first = laid.first() else return []
  match first {
    :sheet(sheet) => [ExactRow { sheet, set: if depth == 0 { none } else { some(begun) } }]
      + numbered_from(laid[1..], depth, begun)
    :edge(:set_start) =>
      numbered_from(laid[1..], depth + 1, if depth == 0 { begun + 1 } else { begun })
    :edge(:set_end) => numbered_from(laid[1..], depth - 1, begun)
  }
}

pub spec fn sheets_in(laid: [Laid]) -> [Sheet] {
  laid.flat_map(one => if one is :sheet(sheet) { [sheet] } else { [] })
}

// Each sheet gets one row, in order, and an edge gets none.
pub proof fn keeps_every_sheet_in_order(laid: [Laid], depth: Int, begun: Int) {
  claim numbered_from(laid, depth, begun).map(row => row.sheet) == sheets_in(laid)
}

pub proof fn adds_no_page(laid: [Laid], depth: Int, begun: Int) {
  claim every page in numbered_from(laid, depth, begun).flat_map(row => pages_on(row.sheet)) {
    laid.flat_map(one => contents(one)).has(:page(page))
  }
}

// Whether the edges pair up as brackets do, when `open` sets have already started.
pub spec fn is_balanced(laid: [Laid], open: Int) -> Bool {
  first = laid.first() else return open == 0
  match first {
    :sheet(_) => is_balanced(laid[1..], open)
    :edge(:set_start) => is_balanced(laid[1..], open + 1)
    :edge(:set_end) => open > 0 and is_balanced(laid[1..], open - 1)
  }
}

// The stack is never split inside an outermost set: all of its sheets get the next number, whatever
// is nested in it. What follows is outside every set again.
pub proof fn a_set_has_one_number(inside: [Laid], later: [Laid], begun: Int) {
  require is_balanced(inside, open: 0)
  claim numbered_from([:edge(:set_start)] + inside + [:edge(:set_end)] + later, depth: 0, begun)
    == sheets_in(inside).map(sheet => ExactRow { sheet, set: begun + 1 })
      + numbered_from(later, depth: 0, begun: begun + 1)

  nested_sets_get_no_number(inside, [:edge(:set_end)] + later, open: 0, number: begun + 1)
}

proof fn nested_sets_get_no_number(inside: [Laid], later: [Laid], open: Int, number: Int) {
  require open >= 0, is_balanced(inside, open)
  claim numbered_from(inside + later, open + 1, number)
    == sheets_in(inside).map(sheet => ExactRow { sheet, set: number })
      + numbered_from(later, depth: 1, begun: number)
}
