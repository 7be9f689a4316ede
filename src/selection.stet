// What an expression asks for, and the pages that this comes to.
import ./trays { Tray, Trays }

pub type PageNumber = Int where it >= 1
pub type Times = Int where it >= 1
pub type Sides = simplex | duplex
pub type Edge = set_start | set_end

// A set is a sequence whose first and last parts are its edges.
pub type Selection =
  | range(first: PageNumber, last: PageNumber)
  | blank
  | edge(Edge)
  | sequence(List<Frozen<Selection>>)
  | repeat(Frozen<Selection>, Times)
  | from_tray(Frozen<Selection>, Frozen<Tray>)
  | with_sides(Frozen<Selection>, Sides)

// What holds for a part's pages, unless they choose otherwise.
pub data Choices { tray: Frozen<Tray>, sides: Sides = :duplex }

// A page of the document, or a `blank` if it has no number, and what was chosen for it.
pub data Page { number: Int?, tray: Frozen<Tray>, sides: Sides }

// A job comes to a list of these.
pub type Item = page(Page) | edge(Edge)

pub fn Choices.page(self, number: Int?) -> Item {
  :page(Page { number, tray: @tray, sides: @sides })
}

// The meaning of a selection, given the choices of the parts around it.
pub spec fn requested(selection: Selection, around: Choices) -> [Item] {
  match selection {
    :range(first, last) => counted(first, last, around)
    :blank => [around.page(none)]
    :edge(edge) => [:edge(edge)]
    :sequence(parts) => parts.flat_map(part => requested(part.value, around))
    :repeat(part, times) => copies(requested(part.value, around), times)
    :from_tray(part, tray) => requested(part.value, Choices { ..around, tray })
    :with_sides(part, sides) => requested(part.value, Choices { ..around, sides })
  }
}

pub spec fn counted(first: PageNumber, last: PageNumber, around: Choices) -> [Item] {
  decreases (last - first).abs()
  claim result.size == (last - first).abs() + 1
  claim every at, item in result {
    item == around.page(if first <= last { first + at } else { first - at })
  }

  start = [around.page(first)]
  if first == last { return start }
  start + counted(if first < last { first + 1 } else { first - 1 }, last, around)
}

pub spec fn copies(items: [Item], times: Int) -> [Item] {
  if times <= 0 { [] } else { items + copies(items, times - 1) }
}

// The first tray that a page or a `blank` asks for and that passes the test.
pub spec fn first_tray_in(items: [Item], passes: fn(Frozen<Tray>) -> Bool) -> Frozen<Tray>? {
  first = try items.first()
  if first is :page(page) and passes(page.tray) {
    page.tray
  } else {
    first_tray_in(items[1..], passes)
  }
}

proof fn first_tray_in_joined(earlier: [Item], later: [Item], passes: fn(Frozen<Tray>) -> Bool) {
  claim first_tray_in(earlier + later, passes)
    == (first_tray_in(earlier, passes) else first_tray_in(later, passes))
}

proof fn copies_add_no_tray(items: [Item], times: Int, passes: fn(Frozen<Tray>) -> Bool) {
  require times >= 1
  claim first_tray_in(copies(items, times), passes) == first_tray_in(items, passes)

  first_tray_in_joined(items, copies(items, times - 1), passes)
  if times > 1 { copies_add_no_tray(items, times - 1, passes) }
}

proof fn a_range_has_one_tray(
  first: PageNumber,
  last: PageNumber,
  around: Choices,
  passes: fn(Frozen<Tray>) -> Bool,
) {
  decreases (last - first).abs()
  claim first_tray_in(counted(first, last, around), passes)
    == if passes(around.tray) { some(around.tray) } else { none }

  if first != last {
    a_range_has_one_tray(if first < last { first + 1 } else { first - 1 }, last, around, passes)
  }
}

// Whether a selection names only pages that the document has, and trays that the file lists.
pub spec fn is_within(selection: Selection, page_count: Int, trays: Trays) -> Bool {
  match selection {
    :range(first, last) => first <= page_count and last <= page_count
    :blank | :edge(_) => true
    :sequence(parts) => every part in parts { is_within(part.value, page_count, trays) }
    :repeat(part, _) | :with_sides(part, _) => is_within(part.value, page_count, trays)
    :from_tray(part, tray) => trays.listed().has(tray) and is_within(part.value, page_count, trays)
  }
}

pub proof fn requests_only_real_pages_and_trays(
  selection: Selection,
  around: Choices,
  page_count: Int,
  trays: Trays,
) {
  require is_within(selection, page_count, trays), trays.listed().has(around.tray)
  claim every item in requested(selection, around) {
    if item is :page(page) { can_be_printed(page, page_count, trays) }
  }
}

pub spec fn can_be_printed(page: Page, page_count: Int, trays: Trays) -> Bool {
  trays.listed().has(page.tray) and if page.number is some(number) { 1 <= number <= page_count }
}

// Yields a selection's pages and the edges of its sets one at a time, so that a long job takes no
// more memory than a short one. What comes next is at the end of `stack`.
pub type Items { stack: List<Pending> }

data Pending { selection: Frozen<Selection>, around: Choices }

pub fn Items.new(take selection: Selection, default_tray: Frozen<Tray>) -> Items {
  claim result.remaining() == requested(old selection, Choices { tray: default_tray })

  Items {
    stack: [Pending { selection: Frozen.of(selection), around: Choices { tray: default_tray } }],
  }
}

pub spec fn Items.remaining(self) -> [Item] { stacked(@stack) }

spec fn stacked(stack: [Pending]) -> [Item] {
  top = stack.last() else return []
  requested(top.selection.value, top.around) + stacked(stack[..stack.size - 1])
}

// Bounds the steps that can come before the next item.
spec fn Items.work(self) -> Int { @stack.sum(pending => work_in(pending.selection.value)) }

spec fn work_in(selection: Selection) -> Int {
  claim result >= 1

  1 + match selection {
    :range(_, _) | :blank | :edge(_) => 0
    :sequence(parts) => parts.sum(part => work_in(part.value))
    :repeat(part, times) => times * (1 + work_in(part.value))
    :from_tray(part, _) | :with_sides(part, _) => work_in(part.value)
  }
}

pub Items is Iterator {
  fn next(edit self) -> Item? {
    claim match result {
      some(item) => (old self).remaining() == [item] + @remaining()
      none => (old self).remaining().is_empty() and @remaining().is_empty()
    }

    claim terminates
    claim never panics

    while @stack.pop() is some(pending) {
      invariant @remaining() == (old self).remaining()
      decreases @work()

      around = pending.around
      match pending.selection.value {
        :range(first, last) => {
          if first != last {
            second = first + (last - first).sign()
            @put_next(Frozen.of(:range(second, last)), around)
          }

          return around.page(first)
        }
        :blank => return around.page(none)
        :edge(edge) => return :edge(edge)
        :sequence(parts) => @put_all_next(parts, around)
        :repeat(part, times) => {
          if times > 1 { @put_next(Frozen.of(:repeat(part, times - 1)), around) }
          @put_next(part, around)
        }
        :from_tray(part, tray) => @put_next(part, Choices { ..around, tray })
        :with_sides(part, sides) => @put_next(part, Choices { ..around, sides })
      }
    }

    none
  }
}

// A job may be far too long to go through, so this looks at each range and repeated part just once.
pub fn Items.first_tray_where(take self, passes: fn(Frozen<Tray>) -> Bool) -> Frozen<Tray>? {
  claim result == first_tray_in((old self).remaining(), passes)
  claim terminates

  while @stack.pop() is some(pending) {
    invariant first_tray_in(@remaining(), passes) == first_tray_in((old self).remaining(), passes)
    decreases @work()

    around = pending.around
    proof first_tray_in_joined(requested(pending.selection.value, around), @remaining(), passes)
    match pending.selection.value {
      :range(first, last) => {
        proof a_range_has_one_tray(first, last, around, passes)
        if passes(around.tray) { return around.tray }
      }
      :blank => if passes(around.tray) { return around.tray }
      :edge(_) => {}
      :sequence(parts) => @put_all_next(parts, around)
      :repeat(part, times) => {
        proof copies_add_no_tray(requested(part.value, around), times, passes)
        proof first_tray_in_joined(requested(part.value, around), @remaining(), passes)
        @put_next(part, around)
      }
      :from_tray(part, tray) => @put_next(part, Choices { ..around, tray })
      :with_sides(part, sides) => @put_next(part, Choices { ..around, sides })
    }
  }

  none
}

fn Items.put_next(edit self, selection: Frozen<Selection>, around: Choices) {
  claim @remaining() == requested(selection.value, around) + (old self).remaining()
  claim @work() == (old self).work() + work_in(selection.value)

  @stack.push(Pending { selection, around })
}

fn Items.put_all_next(edit self, parts: [Frozen<Selection>], around: Choices) {
  claim @remaining()
    == parts.flat_map(part => requested(part.value, around)) + (old self).remaining()
  claim @work() == (old self).work() + parts.sum(part => work_in(part.value))

  for part in reverse parts { @put_next(part, around) }
}
