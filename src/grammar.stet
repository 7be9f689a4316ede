// What an expression means, straight from its text to its pages. This is only for claims. It shares
// no code with the parser, which is proved to agree with it.
//
//     list = part { "," part }
//     part = ( page [ "-" page ] | "(" list ")" ) { "*" number | "@" tray }
//     page = number | "last"
//
// Each function reads from the start of a text, and returns none if there's a mistake there.
import ./trays { Tray, Trays }

const spaces = ascii_set(" \t\n\r\u{c}")
const digits = ascii_set("0123456789")
const letters = ascii_set_where(c => c is 'a'..='z' | 'A'..='Z')
const name_characters = ascii_set_where(c => c is 'a'..='z' | 'A'..='Z' | '0'..='9' | '_' | '-')

pub spec fn skip_spaces(text: [u8]) -> [u8] { text[text.skip(0, spaces)..] }

// What follows `symbol`, if that comes next.
pub spec fn after(symbol: [u8], text: [u8]) -> [u8]? {
  opaque

  claim if result is some(rest) { rest.size + symbol.size <= text.size }

  rest = skip_spaces(text)
  if rest.starts_with(symbol) { rest[symbol.size..] } else { none }
}

// The longest run of the set's characters that comes next, and what follows it.
pub spec fn word(set: AsciiSet, text: [u8]) -> ([u8], [u8]) {
  opaque

  claim result.1.size <= text.size

  rest = skip_spaces(text)
  end = rest.skip(0, set)
  (rest[..end], rest[end..])
}

// A number from 1 to `most`, and what follows it.
pub spec fn number(text: [u8], most: Int) -> (Int, [u8])? {
  (spelled, rest) = word(digits, text)
  value = try parsed_int(spelled)
  if 1 <= value <= most { (value, rest) } else { none }
}

pub spec fn page(text: [u8], page_count: Int) -> (Int, [u8])? {
  opaque

  claim if result is some((_, rest)) { rest.size <= text.size }

  (spelled, rest) = word(letters, text)
  if spelled == "last" { (page_count, rest) } else { number(text, page_count) }
}

pub spec fn times(text: [u8]) -> (Int, [u8])? {
  opaque

  claim if result is some((_, rest)) { rest.size <= text.size }

  number(text, Int.max_value())
}

pub spec fn tray(text: [u8], trays: Trays) -> (Frozen<Tray>, [u8])? {
  opaque

  claim if result is some((_, rest)) { rest.size <= text.size }

  (name, rest) = word(name_characters, text)
  if name.is_empty() { return none }
  found = try trays.listed()
    .first_where(tray => tray.name.lower_ascii() == name.map(c => c.lower_ascii()))
  (found, rest)
}
