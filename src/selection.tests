fn tray(name: Str) -> Frozen<Tray> { Frozen.of(Tray(name, "paper")) }

fn range(first: PageNumber, last: PageNumber) -> Frozen<Selection> {
  Frozen.of(:range(first, last))
}

fn pages(selection: Selection) -> List<Page> {
  Items(selection, tray("a")).filter_map(item => if item is :page(page) { page } else { none })
}

// Shows each page as its tray and its number, or _ for a blank. The default tray is a.
fn shown(selection: Selection) -> Text {
  pages(selection).map(page => "{page.tray.name}{page.number.map(n => "{n}") else "_"}").join(" ")
}

expect shown(:range(3, 3)) == "a3"
expect shown(:range(1, 3)) == "a1 a2 a3"
expect shown(:range(3, 1)) == "a3 a2 a1"
expect shown(:sequence([range(5, 6), range(2, 1), range(5, 5)])) == "a5 a6 a2 a1 a5"
expect shown(:repeat(range(1, 2), 3)) == "a1 a2 a1 a2 a1 a2"
expect shown(:repeat(Frozen.of(:blank), 2)) == "a_ a_"

test "the innermost tray wins, and only for its own part" {
  inner: Selection = :from_tray(range(2, 2), tray("c"))
  group: Selection = :sequence([range(1, 1), Frozen.of(inner), range(3, 3)])
  outer: Selection = :from_tray(Frozen.of(group), tray("b"))
  expect shown(:sequence([Frozen.of(outer), range(4, 4)])) == "b1 c2 b3 a4"
}

test "the largest numbers don't overflow, and a job needn't fit in memory" {
  most = Int.max_value()
  expect pages(:range(most - 1, most)).map(page => page.number) == [most - 1, most]
  expect Items(:repeat(range(most, 1), most), tray("a")).get(2) is some(:page(third))
    and third.number == most - 2
}

// The first of these trays that a page asks for. The default tray is a.
fn first_of(names: [Text], selection: Selection) -> Text? {
  Items(selection, tray("a")).first_tray_where(asked => names.has(asked.name)).map(t => t.name)
}

test "trays are searched in the order of the pages, and a blank has one too" {
  job: Selection = :sequence([
    range(1, 2),
    Frozen.of(:from_tray(Frozen.of(:with_sides(Frozen.of(:blank), :simplex)), tray("c"))),
    Frozen.of(:from_tray(range(3, 3), tray("b"))),
  ])
  expect first_of(["b", "a"], job) == "a"
  expect first_of(["b", "c"], job) == "c"
  expect first_of(["b"], job) == "b"
  expect first_of(["d"], job) is none
}

test "a tray that's overridden on every page isn't found, even around a set's edges" {
  inner: Selection = :from_tray(range(1, 2), tray("c"))
  set: Selection =
    :sequence([Frozen.of(:edge(:set_start)), Frozen.of(inner), Frozen.of(:edge(:set_end))])
  expect first_of(["a", "b"], :from_tray(Frozen.of(set), tray("b"))) is none
}

test "a tray is found after more pages than could ever be printed" {
  most = Int.max_value()
  endless: Selection = :repeat(range(1, most), most)
  cover: Selection = :from_tray(range(1, 1), tray("b"))
  expect first_of(["b"], :sequence([Frozen.of(endless), Frozen.of(cover)])) == "b"
}
