// Reads an expression, and checks it against the document and the trays.
//
//     list = part { "," part }
//     part = ( page [ "-" page ] | "(" list ")" ) { "*" number | "@" tray }
//     page = number | "last"
import scan { Scanner }
import ./selection { PageNumber, Selection, Times, is_within }
import ./trays { Tray, Trays, name_characters }

const digits = ascii_set("0123456789")
const letters = ascii_set_where(c => c.is_letter())

// A group whose ")" is still to come: where its "(" is, and the parts of the list around it.
data OpenGroup { start: Size, outer_parts: List<Frozen<Selection>> }

// Open groups are kept in a list and not on the call stack, so they can nest to any depth.
pub fn parse(text: Str, page_count: PageNumber, trays: Trays) -> Selection {
  claim if succeeds { is_within(result, page_count, trays) }

  var input = scan.new(text), open = List<OpenGroup>(), parts = List<Frozen<Selection>>()
  loop {
    invariant all_within(parts, open, page_count, trays)

    if input.eat_token("(") {
      open.push(OpenGroup { start: input.offset() - 1, outer_parts: replace(edit parts, []) })
      continue
    }

    range = parse_range(edit input, page_count)
    parts.push(parse_suffixes(edit input, range, trays))
    while input.eat_token(")") {
      group = open.pop() else fail error_in(input, ")", "this ) closes no group")
      inner_parts = replace(edit parts, group.outer_parts)
      parts.push(parse_suffixes(edit input, :sequence(inner_parts), trays))
    }

    if not input.eat_token(",") { break }
  }

  if input.skip_to_token() is not none {
    ending = if open.is_empty() { "the end" } else { ")" }
    fail input.error("expected a comma, *TIMES, @TRAY or {ending}")
  }

  if open.last() is some(group) { fail input.error_at(group.start, "this ( is never closed") }

  :sequence(parts)
}

spec fn all_within(
  parts: [Frozen<Selection>],
  open: [OpenGroup],
  page_count: Int,
  trays: Trays,
) -> Bool {
  (every part in parts { is_within(part.value, page_count, trays) }) and every group in open {
    every part in group.outer_parts { is_within(part.value, page_count, trays) }
  }
}

fn parse_range(edit input: Scanner, page_count: PageNumber) -> Selection {
  first =
    parse_page(edit input, page_count) else fail input.error("expected a page number, last or (")
  if not input.eat_token("-") { return :range(first, first) }

  last = parse_page(edit input, page_count) else fail input.error("expected a page number or last")
  :range(first, last)
}

// Returns none if no page comes next.
fn parse_page(edit input: Scanner, page_count: PageNumber) -> PageNumber? {
  if input.eat_keyword("last", letters) { return page_count }

  word = input.eat_word(digits)
  if word.is_empty() { return none }
  if word.to_int() is some(number) and 1 <= number <= page_count { return number }

  pages = if page_count == 1 { "only page 1" } else { "pages 1 to {page_count}" }
  fail error_in(input, word, "there's no page {word}: the document has {pages}")
}

// Applies the repeats and the tray that follow a range or a group.
fn parse_suffixes(edit input: Scanner, take base: Selection, trays: Trays) -> Frozen<Selection> {
  claim if succeeds {
    every page_count: Int {
      is_within(result.value, page_count, trays) == is_within(old base, page_count, trays)
    }
  }

  var part = Frozen.of(base), has_tray = false
  loop {
    if input.eat_token("*") {
      part = Frozen.of(:repeat(part, parse_times(edit input)))
    } else if input.eat_token("@") {
      if has_tray { fail error_in(input, "@", "this part already has a tray") }
      part = Frozen.of(:from_tray(part, parse_tray(edit input, trays)))
      has_tray = true
    } else {
      return part
    }
  }
}

fn parse_times(edit input: Scanner) -> Times {
  word = input.eat_word(digits)
  if word.is_empty() { fail input.error("expected a number of times after the *") }

  number = word.to_int() else fail error_in(input, word, "this number is too large")
  Times.of(number) else fail error_in(input, word, "a part has to be printed at least once")
}

fn parse_tray(edit input: Scanner, trays: Trays) -> Frozen<Tray> {
  name = input.eat_word(name_characters)
  if name.is_empty() { fail input.error("expected a tray's name after the @") }

  trays.find(name) else {
    known = trays.names().join(", ")
    fail error_in(input, name, "there's no tray named {name}: the file lists {known}")
  }
}

// Points at `token`, which has just been consumed.
fn error_in(input: Scanner, token: Str, message: Str) -> scan.ParseError {
  input.error_at(input.offset() - token.size, message)
}
