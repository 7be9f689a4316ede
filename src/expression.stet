// Reads an expression, and checks it against the document and the trays.
//
//     list = part { "," part }
//     part = ( page [ "-" page ] | "blank" | "(" list ")" | "[" list "]" ) { suffix }
//     suffix = "*" number | "@" tray | "/" sides
//     page = number | "last"
//     sides = "simplex" | "duplex"
part proofs/expression

import scan { Scanner }
import ./grammar { Reading, Wanted, WantedPage }
import ./messages
import ./selection {
  Choices, Item, PageNumber, Selection, Sides, Times, copies, counted, is_within, requested,
}
import ./trays { Tray, Trays, name_characters }

const spaces = ascii_set(" \t\n\r\u{c}")
const digits = ascii_set("0123456789")
const letters = ascii_set_where(c => c.is_letter())
const blank_in_range = "blank can't be an end of a range"
const thousands_comma = "drop this comma for one number, or put a space after it for a list"

table Bracket | opening: Str | closing: Str {
  group       | "("          | ")"
  set         | "["          | "]"
}

// A group or a set that's still to be closed: where it opens, and the parts of the list around it.
data OpenGroup { bracket: Bracket, start: Size, outer_parts: List<Frozen<Selection>> }

pub data Parsed { selection: Selection, has_set: Bool }

// Open groups are kept in a list and not on the call stack, so they can nest to any depth.
pub fn parse(text: Str, page_count: PageNumber, trays: Trays) -> Parsed {
  claim match grammar.meaning(text, page_count, trays) {
    some(items) => succeeds
      and requested(result.selection, Choices { tray: trays.default }) == items
      and result.has_set == items.has(:edge(:set_start))
    none => fails
  }

  claim if succeeds { is_within(result.selection, page_count, trays) }
  claim terminates
  claim never panics

  var input = scan.new(text), open = List<OpenGroup>(), parts = List<Frozen<Selection>>()
  var has_set = false
  loop {
    invariant all_within(parts, open, page_count, trays)
    invariant has_set == has_read_set(parts, open)
    invariant before_part(open, all_wanted(parts), input.rest, page_count, trays)
      == grammar.meaning(text, page_count, trays)

    decreases input.rest.size

    proof reads_one_part(open, all_wanted(parts), input.rest, page_count, trays)
    if eat_opening(edit input) is some(bracket) {
      open.push(OpenGroup {
        bracket,
        start: input.offset() - 1,
        outer_parts: replace(edit parts, []),
      })

      if bracket is :set {
        parts.push(Frozen.of(:edge(:set_start)))
        has_set = true
      }

      continue
    }

    spec unread = input.rest.size
    plain = parse_range_or_blank(edit input, page_count)
    parts.push(parse_suffixes(edit input, plain, trays))
    while eat_closing(edit input) is some(bracket) {
      invariant after_part(open, all_wanted(parts), input.rest, page_count, trays)
        == grammar.meaning(text, page_count, trays)
      invariant has_set == has_read_set(parts, open)
      invariant input.rest.size <= unread

      prove after_close(open, bracket, all_wanted(parts), input.rest, page_count, trays)
        == grammar.meaning(text, page_count, trays)
      group = open.pop() else fail stray_bracket(input, bracket, expected: none)
      if group.bracket != bracket { fail stray_bracket(input, bracket, expected: group.bracket) }

      if bracket is :set { parts.push(Frozen.of(:edge(:set_end))) }
      inner_parts = replace(edit parts, group.outer_parts)
      parts.push(parse_suffixes(edit input, :sequence(inner_parts), trays))
    }

    if not eat_symbol(edit input, ",") { break }
  }

  input.skip_while(spaces)
  if not input.is_at_end() {
    ending = if open.last() is some(group) { group.bracket.closing } else { "the end" }
    fail input.error("expected a comma, *TIMES, @TRAY, /simplex, /duplex or {ending}")
  }

  if open.last() is some(group) {
    fail input.error_at(group.start, "this {group.bracket.opening} is never closed")
  }

  proof wanted_is_requested(:sequence(parts), Choices { tray: trays.default })
  proof starts_a_set_is_requested(:sequence(parts), Choices { tray: trays.default })
  prove has_set == starts_a_set(:sequence(parts))
  prove grammar.meaning(text, page_count, trays)
    == requested(:sequence(parts), Choices { tray: trays.default })
  Parsed { selection: :sequence(parts), has_set }
}

spec fn all_within(
  parts: [Frozen<Selection>],
  open: [OpenGroup],
  page_count: Int,
  trays: Trays,
) -> Bool {
  (every part in parts { is_within(part.value, page_count, trays) }) and every group in open {
    every part in group.outer_parts { is_within(part.value, page_count, trays) }
  }
}

fn parse_range_or_blank(edit input: Scanner, page_count: PageNumber) -> Selection {
  claim match grammar.range_or_blank((old input).rest, page_count) {
    some(plain) => succeeds and wanted(result) == plain.pages and input.rest == plain.rest
    none => fails
  }

  claim if succeeds { not starts_a_set(result) }

  if eat_keyword(edit input, "blank") {
    start = input.offset() - "blank".size
    if eat_symbol(edit input, "-") { fail input.error_at(start, blank_in_range) }
    return :blank
  }

  first = parse_page(edit input, page_count)
    else fail input.error("expected a page number, last, blank, ( or [")
  if not eat_symbol(edit input, "-") { return :range(first, first) }

  if eat_keyword(edit input, "blank") { fail error_in(input, "blank", blank_in_range) }
  last = parse_page(edit input, page_count) else fail input.error("expected a page number or last")
  :range(first, last)
}

// Returns none if no page comes next.
fn parse_page(edit input: Scanner, page_count: PageNumber) -> PageNumber? {
  claim (succeeds and result is not none)
    == (grammar.page((old input).rest, page_count) is not none)
  claim if succeeds and result is some(page) {
    grammar.page((old input).rest, page_count) is some((number, rest))
      and page == number
      and input.rest == rest
  }

  if eat_keyword(edit input, "last") { return page_count }

  word = eat_word(edit input, digits)
  if word.is_empty() { return none }
  if word.to_int() is some(number) and 1 <= number <= page_count {
    if join_thousands(word, input) is some(joined) and joined <= page_count {
      fail input.error(thousands_comma)
    }

    return number
  }

  pages = if page_count == 1 { "only page 1" } else { "pages 1 to {page_count}" }
  fail error_in(input, word, "there's no page {word}: the document has {pages}")
}

// If what comes next could be a thousands comma, returns the number that it would make of `high`,
// the digits that have just been consumed.
fn join_thousands(high: Str, input: Scanner) -> Int? {
  var ahead = input
  if high.size > 3 or not ahead.eat(",") { return none }

  low = ahead.eat_while(digits)
  if low.size == 3 { "{high}{low}".to_int() } else { none }
}

// Applies the repeats, the tray and the sides that follow a range, a blank, a group or a set.
fn parse_suffixes(edit input: Scanner, take base: Selection, trays: Trays) -> Frozen<Selection> {
  claim if succeeds { starts_a_set(result.value) == starts_a_set(old base) }
  claim if succeeds {
    every page_count: Int {
      is_within(result.value, page_count, trays) == is_within(old base, page_count, trays)
    }
  }

  claim match grammar.suffixes(
    wanted(old base),
    (old input).rest,
    trays,
    has_tray: false,
    has_sides: false,
  ) {
    some(whole) => succeeds and wanted(result.value) == whole.pages and input.rest == whole.rest
    none => fails
  }

  var part = Frozen.of(base), has_tray = false, has_sides = false
  loop {
    invariant grammar.suffixes(wanted(part.value), input.rest, trays, has_tray, has_sides)
      == grammar.suffixes(
        wanted(old base),
        (old input).rest,
        trays,
        has_tray: false,
        has_sides: false,
      )

    if eat_symbol(edit input, "*") {
      part = Frozen.of(:repeat(part, parse_times(edit input)))
    } else if eat_symbol(edit input, "@") {
      if has_tray { fail error_in(input, "@", "this part already has a tray") }
      part = Frozen.of(:from_tray(part, parse_tray(edit input, trays)))
      has_tray = true
    } else if eat_symbol(edit input, "/") {
      if has_sides {
        fail error_in(input, "/", "this part is already simplex or duplex")
      }

      part = Frozen.of(:with_sides(part, parse_sides(edit input)))
      has_sides = true
    } else {
      return part
    }
  }
}

fn parse_times(edit input: Scanner) -> Times {
  claim match grammar.times((old input).rest) {
    some((times, rest)) => succeeds and result == times and input.rest == rest
    none => fails
  }

  word = eat_word(edit input, digits)
  if word.is_empty() { fail input.error("expected a number of times after the *") }

  number = word.to_int() else fail error_in(input, word, "this number is too large")
  times = Times.of(number) else fail error_in(input, word, "a part has to be printed at least once")
  if join_thousands(word, input) is not none { fail input.error(thousands_comma) }

  times
}

fn parse_tray(edit input: Scanner, trays: Trays) -> Frozen<Tray> {
  claim match grammar.tray((old input).rest, trays) {
    some((tray, rest)) => succeeds and result == tray and input.rest == rest
    none => fails
  }

  name = eat_word(edit input, name_characters)
  if name.is_empty() { fail input.error("expected a tray's name after the @") }

  trays.find(name) else fail error_in(input, name, messages.unknown_tray(name, trays))
}

fn parse_sides(edit input: Scanner) -> Sides {
  claim match grammar.sides((old input).rest) {
    some((sides, rest)) => succeeds and result == sides and input.rest == rest
    none => fails
  }

  word = eat_word(edit input, letters)
  Sides.from_name(word) else fail error_in(input, word, "expected simplex or duplex after the /")
}

fn eat_opening(edit input: Scanner) -> Bracket? {
  claim reads_bracket((old input).rest, "(", "[", result, input.rest)

  if eat_symbol(edit input, "(") {
    :group
  } else if eat_symbol(edit input, "[") {
    :set
  } else {
    none
  }
}

fn eat_closing(edit input: Scanner) -> Bracket? {
  claim reads_bracket((old input).rest, ")", "]", result, input.rest)

  if eat_symbol(edit input, ")") {
    :group
  } else if eat_symbol(edit input, "]") {
    :set
  } else {
    none
  }
}

// Scanner's own eat_token, eat_word and eat_keyword would do for these three. But they skip
// comments too, and a claim has no way to say that a Scanner was made without any.
fn eat_symbol(edit input: Scanner, symbol: Str) -> Bool {
  claim match grammar.after(symbol, (old input).rest) {
    some(rest) => result and input.rest == rest
    none => not result and input.rest == grammar.skip_spaces((old input).rest)
  }

  input.skip_while(spaces)
  input.eat(symbol)
}

fn eat_word(edit input: Scanner, set: AsciiSet) -> Str {
  from input
  claim result == grammar.word(set, (old input).rest).0
  claim input.rest == grammar.word(set, (old input).rest).1

  input.skip_while(spaces)
  prove input.rest == grammar.skip_spaces((old input).rest)
  input.eat_while(set)
}

fn eat_keyword(edit input: Scanner, keyword: Str) -> Bool {
  var ahead = input
  if eat_word(edit ahead, letters) != keyword { return false }
  input = ahead
  true
}

// Points at a closing bracket, which has just been consumed. `expected` is the kind that's open.
fn stray_bracket(input: Scanner, found: Bracket, expected: Bracket?) -> scan.ParseError {
  message = match expected {
    some(open) => "expected {open.closing} to close the {open.name}"
    none => "this {found.closing} closes no {found.name}"
  }

  error_in(input, found.closing, message)
}

// Points at `token`, which has just been consumed.
fn error_in(input: Scanner, token: Str, message: Str) -> scan.ParseError {
  input.error_at(input.offset() - token.size, message)
}
