// What an expression means, straight from its text to its pages. This is only for claims. It shares
// no code with the parser, which is proved to agree with it.
//
//     list = part { "," part }
//     part = ( page [ "-" page ] | "blank" | "(" list ")" | "[" list "]" ) { suffix }
//     suffix = "*" number | "@" tray | "/" sides
//     page = number | "last"
//     sides = "simplex" | "duplex"
//
// A comma that could be a thousands comma is a mistake, as `page` and `times` say.
//
// Each function reads from the start of a text, and returns none if there's a mistake there.
import ./selection { Edge, Item, Page, PageNumber, Sides }
import ./trays { Tray, Trays }

const spaces = ascii_set(" \t\n\r\u{c}")
const digits = ascii_set("0123456789")
const letters = ascii_set_where(c => c is 'a'..='z' | 'A'..='Z')
const name_characters = ascii_set_where(c => c is 'a'..='z' | 'A'..='Z' | '0'..='9' | '_' | '-')

// A page that the text asks for, or a blank if it has no number. Its tray and its sides are none
// until some part around it chooses them.
pub data WantedPage { number: Int?, tray: Frozen<Tray>? = none, sides: Sides? = none }
pub type Wanted = page(WantedPage) | edge(Edge)

// The pages and edges of sets that have been read, and the text that follows them.
pub spec data Reading { pages: [Wanted], rest: [u8] }

// The pages that a whole expression asks for, or none if it has a mistake.
pub spec fn meaning(text: [u8], page_count: PageNumber, trays: Trays) -> [Item]? {
  whole = try list(text, page_count, trays)
  if skip_spaces(whole.rest).is_empty() {
    with_defaults(trays.default, :duplex, whole.pages)
  } else {
    none
  }
}

pub spec fn with_defaults(tray: Frozen<Tray>, sides: Sides, pages: [Wanted]) -> [Item] {
  pages.map(wanted => with_default(tray, sides, wanted))
}

pub spec fn with_default(tray: Frozen<Tray>, sides: Sides, wanted: Wanted) -> Item {
  match wanted {
    :page(page) =>
      :page(Page { number: page.number, tray: page.tray else tray, sides: page.sides else sides })
    :edge(edge) => :edge(edge)
  }
}

pub spec fn list(text: [u8], page_count: PageNumber, trays: Trays) -> Reading? {
  decreases (text.size, 1)
  claim if result is some(all) { all.rest.size <= text.size }

  first = try list_part(text, page_count, trays)
  rest = after(",", first.rest) else return first
  others = try list(rest, page_count, trays)
  Reading { pages: first.pages + others.pages, rest: others.rest }
}

pub spec fn list_part(text: [u8], page_count: PageNumber, trays: Trays) -> Reading? {
  decreases (text.size, 0)
  claim if result is some(one) { one.rest.size <= text.size }

  if after("(", text) is some(inside) {
    group = try list(inside, page_count, trays)
    suffixes(group.pages, try after(")", group.rest), trays, has_tray: false, has_sides: false)
  } else if after("[", text) is some(inside) {
    set = try list(inside, page_count, trays)
    pages = [Wanted.edge(:set_start)] + set.pages + [Wanted.edge(:set_end)]
    suffixes(pages, try after("]", set.rest), trays, has_tray: false, has_sides: false)
  } else {
    plain = try range_or_blank(text, page_count)
    suffixes(plain.pages, plain.rest, trays, has_tray: false, has_sides: false)
  }
}

pub spec fn range_or_blank(text: [u8], page_count: PageNumber) -> Reading? {
  opaque

  claim if result is some(plain) { plain.rest.size <= text.size }

  (spelled, after_word) = word(letters, text)
  if spelled == "blank" {
    if after("-", after_word) is not none { return none }
    return Reading { pages: [:page(WantedPage { number: none })], rest: skip_spaces(after_word) }
  }

  (first, after_first) = try page(text, page_count)
  after_dash = after("-", after_first)
    else return Reading { pages: span(first, first), rest: skip_spaces(after_first) }

  (last, rest) = try page(after_dash, page_count)
  Reading { pages: span(first, last), rest }
}

pub spec fn span(first: PageNumber, last: PageNumber) -> [Wanted] {
  decreases (last - first).abs()

  start = [Wanted.page(WantedPage { number: first })]
  if first == last { return start }
  start + span(if first < last { first + 1 } else { first - 1 }, last)
}

// Applies the repeats, the tray and the sides at the start of `text` to the pages before them.
pub spec fn suffixes(
  pages: [Wanted],
  text: [u8],
  trays: Trays,
  has_tray: Bool,
  has_sides: Bool,
) -> Reading? {
  decreases text.size
  claim if result is some(one) { one.rest.size <= text.size }

  if after("*", text) is some(after_star) {
    (count, rest) = try times(after_star)
    suffixes(repeated(pages, count), rest, trays, has_tray, has_sides)
  } else if after("@", text) is some(after_at) {
    if has_tray { return none }
    (chosen, rest) = try tray(after_at, trays)
    suffixes(choosing_tray(chosen, pages), rest, trays, has_tray: true, has_sides)
  } else if after("/", text) is some(after_slash) {
    if has_sides { return none }
    (chosen, rest) = try sides(after_slash)
    suffixes(choosing_sides(chosen, pages), rest, trays, has_tray, has_sides: true)
  } else {
    Reading { pages, rest: skip_spaces(text) }
  }
}

pub spec fn repeated(pages: [Wanted], count: Int) -> [Wanted] {
  if count <= 0 { [] } else { pages + repeated(pages, count - 1) }
}

// A page that already has a tray keeps it, so the innermost one wins.
pub spec fn choosing_tray(chosen: Frozen<Tray>, pages: [Wanted]) -> [Wanted] {
  pages.map(wanted => if wanted is :page(page) {
    :page(WantedPage { ..page, tray: page.tray else chosen })
  } else {
    wanted
  })
}

pub spec fn choosing_sides(chosen: Sides, pages: [Wanted]) -> [Wanted] {
  pages.map(wanted => if wanted is :page(page) {
    :page(WantedPage { ..page, sides: page.sides else chosen })
  } else {
    wanted
  })
}

pub spec fn skip_spaces(text: [u8]) -> [u8] { text[text.skip(0, spaces)..] }

// What follows `symbol`, if that comes next.
pub spec fn after(symbol: [u8], text: [u8]) -> [u8]? {
  opaque

  claim if result is some(rest) { rest.size + symbol.size <= text.size }

  rest = skip_spaces(text)
  if rest.starts_with(symbol) { rest[symbol.size..] } else { none }
}

// The longest run of the set's characters that comes next, and what follows it.
pub spec fn word(set: AsciiSet, text: [u8]) -> ([u8], [u8]) {
  opaque

  claim result.1.size <= text.size

  rest = skip_spaces(text)
  end = rest.skip(0, set)
  (rest[..end], rest[end..])
}

// A number from 1 to `most`, and what follows it.
pub spec fn number(text: [u8], most: PageNumber) -> (PageNumber, [u8])? {
  (spelled, rest) = word(digits, text)
  value = try parsed_int(spelled)
  if 1 <= value <= most { (value, rest) } else { none }
}

// The number that comes next if a thousands comma is read as part of it, as in "1,200". Such a
// comma has one to three digits straight before it, and exactly three straight after it.
pub spec fn with_thousands(text: [u8]) -> Int? {
  (high, rest) = word(digits, text)
  if not (1 <= high.size <= 3 and rest.starts_with(",")) { return none }
  low = rest[1..rest.skip(1, digits)]
  if low.size == 3 { parsed_int(high + low) } else { none }
}

pub spec fn page(text: [u8], page_count: PageNumber) -> (PageNumber, [u8])? {
  opaque

  claim if result is some((_, rest)) { rest.size <= text.size }

  (spelled, rest) = word(letters, text)
  if spelled == "last" { return (page_count, rest) }
  if with_thousands(text) is some(joined) and 1 <= joined <= page_count { return none }
  number(text, page_count)
}

pub spec fn times(text: [u8]) -> (Int, [u8])? {
  opaque

  claim if result is some((_, rest)) { rest.size <= text.size }

  if with_thousands(text) is not none { none } else { number(text, Int.max_value()) }
}

pub spec fn tray(text: [u8], trays: Trays) -> (Frozen<Tray>, [u8])? {
  opaque

  claim if result is some((_, rest)) { rest.size <= text.size }

  (name, rest) = word(name_characters, text)
  if name.is_empty() { return none }
  found = try trays.listed()
    .first_where(tray => tray.name.lower_ascii() == name.map(c => c.lower_ascii()))
  (found, rest)
}

pub spec fn sides(text: [u8]) -> (Sides, [u8])? {
  opaque

  claim if result is some((_, rest)) { rest.size <= text.size }

  (spelled, rest) = word(letters, text)
  if spelled == "simplex" { return (:simplex, rest) }
  if spelled == "duplex" { (:duplex, rest) } else { none }
}

// The parser skips spaces whenever it looks for a symbol, even one that isn't there. These lemmas
// show that this changes nothing.
pub proof fn spaces_are_skipped_once(text: [u8]) {
  about skip_spaces(text)
  claim skip_spaces(skip_spaces(text)) == skip_spaces(text)
}

pub proof fn spaces_may_precede_a_symbol(symbol: [u8], text: [u8]) {
  about after(symbol, skip_spaces(text))
  claim after(symbol, skip_spaces(text)) == after(symbol, text)
}

pub proof fn spaces_may_precede_a_range(text: [u8], page_count: PageNumber) {
  about range_or_blank(skip_spaces(text), page_count)
  claim range_or_blank(skip_spaces(text), page_count) == range_or_blank(text, page_count)
}

pub proof fn a_closing_parenthesis_is_nothing_else(text: [u8]) {
  about after(")", text)
  claim if after(")", text) is not none {
    after(",", text) is none and not skip_spaces(text).is_empty()
  }
}

pub proof fn a_closing_bracket_is_nothing_else(text: [u8]) {
  about after("]", text)
  claim if after("]", text) is not none {
    after(",", text) is none and after(")", text) is none and not skip_spaces(text).is_empty()
  }
}
