// A slow model of the spec. It imports none of the program's code, so that one slip can't be in
// both.

// These are all different papers, though each is close to another. `respelled` is the same paper.
pub table Stock | usual: Str      | respelled: Str {
  plain         | "A4 plain"      | "a4 PLAIN"
  heavy         | "A4 plain 120"  | "a4 Plain 120"
  bond          | "20# bond, w:8" | "20# BOND, W:8"
  wide_bond     | "20# bond, w:9" | "20# Bond, w:9"
  creme         | "creme"         | "Creme"
  accented      | "crème"         | "CRE\u{300}ME"
}

pub table Spacing | text: Str {
  single          | " "
  wide            | "  \t"
  no_break        | "\u{a0}"
}

pub table LineEnd | text: Str {
  lf              | "\n"
  cr_lf           | "\r\n"
  blank_line      | "\n \n"
  comment         | "\n # upper = tissue\n"
}

pub type Source = upper | lower | by_pass

// What's in one tray, and how its line is written.
pub data Load { stock: Stock, is_respelled: Bool, spacing: Spacing, end: LineEnd }

pub fn Load.paper(self) -> Str {
  if @is_respelled { @stock.respelled } else { @stock.usual }
}

pub data Printer { loads: [Load; 3], default: Source, shouts_names: Bool }

pub fn Printer.load(self, source: Source) -> Load { @loads[Int(source)] }

// The file may have the names in capitals, though the expression never does.
pub fn Printer.name(self, source: Source) -> Text {
  if @shouts_names { source.name.upper_ascii() } else { source.name }
}

fn Printer.file_order(self) -> List<Source> { Source.all.sorted_by(source => source != @default) }

pub fn Printer.written(self) -> Text {
  lines = @file_order().map(source => {
    load = @load(source)
    line = " {@name(source)} = {load.paper()} "
    "{line.replace(" ", load.spacing.text)}{load.end.text}"
  })

  lines.join("")
}

pub type Number = Int where 1 <= it <= 5
pub type Copies = Int where 1 <= it <= 3

pub type Job =
  | page(Number)
  | range(Number, Number)
  | blank
  | both(Job, Job)
  | set(Job)
  | repeat(Job, Copies)
  | from_tray(Job, Source)
  | with_sides(Job, is_simplex: Bool)

pub fn Job.written(self) -> Text {
  match self {
    :page(number) => "{number}"
    :range(from, to) => "{from}-{to}"
    :blank => "blank"
    :both(first, second) => "{first.written()}, {second.written()}"
    :set(part) => "[{part.written()}]"
    :repeat(part, copies) => "{part.grouped()}*{copies}"
    :from_tray(part, source) => "{part.grouped()}@{source.name}"
    :with_sides(part, is_simplex) =>
      "{part.grouped()}/{if is_simplex { "simplex" } else { "duplex" }}"
  }
}

fn Job.grouped(self) -> Text {
  if self is :page(_) | :range(_, _) | :blank | :set(_) { @written() } else { "({@written()})" }
}

// A page or a blank. Its choices are none until some part around it makes them. `sets` names
// each set that it's in, from the outermost, by the way to that set from the top of the job.
data Page { text: Text, sets: List<Text> = [], source: Source? = none, is_simplex: Bool? = none }

fn Job.pages(self, way: Str = "") -> List<Page> {
  match self {
    :page(number) => [Page { text: "{number}" }]
    :blank => [Page { text: "blank" }]
    :range(from, to) => {
      var pages = List<Page>()
      for number in min(from, to)..=max(from, to) { pages.push(Page { text: "{number}" }) }
      if from <= to { pages } else { pages.reversed() }
    }
    :both(first, second) => first.pages("{way}<") + second.pages("{way}>")
    :set(part) => part.pages("{way}[").map(page => Page { ..page, sets: ["{way}"] + page.sets })
    :repeat(part, copies) =>
      List.filled_by(copies, at => part.pages("{way}{at}")).flat_map(one => one)
    :from_tray(part, source) =>
      part.pages(way).map(page => Page { ..page, source: page.source else source })
    :with_sides(part, is_simplex) =>
      part.pages(way).map(page => Page { ..page, is_simplex: page.is_simplex else is_simplex })
  }
}

fn Printer.source(self, page: Page) -> Source { page.source else @default }

// A sheet would have come from this tray, and has none to come from instead.
pub data NoTray { source: Source }

fn Printer.working_source(self, usual: Source, down: [Source]) -> Source {
  if not down.has(usual) { return usual }
  for other in @file_order() {
    if not down.has(other) and @load(other).stock == @load(usual).stock { return other }
  }

  fail NoTray { source: usual }
}

// Each run of duplex sides on one paper and in the same sets is cut into pairs.
pub fn expected_rows(job: Job, printer: Printer, down: [Source]) -> List<Text> {
  pages = job.pages()
  outermost = Set.of(pages.filter_map(page => page.sets.first())).keys()
  var rows: List<Text> = [
    "Sheet{if outermost.is_empty() { "" } else { " Set" }} Tray Front Back Paper",
  ]
  for run in pages.chunks_by(
    page => (printer.load(printer.source(page)).stock, page.is_simplex == true, page.sets)
  ) {
    for pair in run.chunks(if run[0].is_simplex == true { 1 } else { 2 }) {
      source = printer.working_source(printer.source(pair[0]), down)
      set = if outermost.is_empty() {
        ""
      } else if pair[0].sets.first() is some(way) {
        " {(outermost.find(way) else panic("it's listed")) + 1}"
      } else {
        " -"
      }

      back = pair.get(1)?.text else "blank"
      rows.push(
        "{rows.size}{set} {printer.name(source)} {pair[0].text} {back} {printer.load(source).paper()}"
      )
    }
  }

  rows
}
