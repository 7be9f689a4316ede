// The printer's trays, and the file that says which paper is in each.
import unicode

// A tray's name is made of these, both in the file and in an expression.
pub const name_characters = ascii_set_where(c => c.is_letter() or c.is_digit() or c is '_' | '-')

pub type Tray {
  pub readonly name: Text,
  pub readonly paper: Text,      // as the operator spelled it
  pub readonly paper_key: Text,  // equal for two trays if they hold the same paper
}
  // The key comes from the paper that the plan shows, and from nothing else.
  claim @paper_key == unicode.name_key(as_seen(@paper))

// A paper's name without the characters that show as nothing, such as a pasted zero-width space.
// The words are spaced afresh, since one of those may have stood between two spaces.
//
// This decides which papers are the same, so it leaves out only what Unicode says can be ignored.
// `messages.is_hidden` counts more, including a few format characters that do show.
pub fn as_seen(paper: Str) -> Text {
  spec shown = paper.char_list().filter(c => not unicode.is_default_ignorable(c))
  claim result == unicode.words(Text.from_chars(shown)).join(" ")

  visible = Text.from_chars(paper.char_list().filter(c => not unicode.is_default_ignorable(c)))
  unicode.words(visible).join(" ")
}

pub fn Tray.new(name: Str, paper: Str) -> Tray {
  claim result.name == name and result.paper == unicode.words(paper).join(" ")

  spaced = unicode.words(paper).join(" ")
  Tray { name, paper: spaced, paper_key: unicode.name_key(as_seen(spaced)) }
}

// This goes by the papers that the file names, and not by the keys that the code compares.
pub spec fn same_paper(a: Tray, b: Tray) -> Bool {
  unicode.name_key(as_seen(a.paper)) == unicode.name_key(as_seen(b.paper))
}

// The keys are the names in lower case, in the order of the file.
pub type Trays { by_name: Map<Text, Frozen<Tray>>, pub readonly default: Frozen<Tray> }
  claim every key, tray in @by_name { key == tray.name.lower_ascii() }
  claim @by_name.values().first() == @default

pub spec fn Trays.listed(self) -> [Frozen<Tray>] { @by_name.values() }

pub fn Trays.find(self, name: Str) -> Frozen<Tray>? {
  claim result == @listed().first_where(tray => tray.name.lower_ascii() == name.lower_ascii())

  @by_name.get(name.lower_ascii())
}

pub fn Trays.in_order(self) -> List<Frozen<Tray>> { @by_name.values() }

pub fn Trays.names(self) -> List<Text> { @by_name.map((_, tray) => tray.name) }

pub table LineProblem | message: Str {
  not_utf8            | "this line isn't UTF-8 text"
  stray_line_break    | "a line has to end with LF or CR LF, and not with another line break"
  numbered_tray       | "drop the # for a tray, or put a space after it for a comment"
  no_equals_sign      | "expected a tray and its paper, as in: upper = A4 plain"
  bad_name            | "a tray's name is one word of A to Z, digits, _ and -"
  second_equals_sign  | "a line has just one tray, and a paper's name can't have a ="
  no_paper            | "expected a paper after the ="
  unprintable_paper   | "the paper's name has a control character in it"
  repeated_name       | "this tray is already listed"
}

pub type FileError = no_trays | bad_line(number: Int, problem: LineProblem)

pub FileError is Shown {
  fn text(self) -> Text {
    match self {
      :no_trays => "no trays are listed"
      :bad_line(number, problem) => "line {number}: {problem.message}"
    }
  }
}

// An editor may show any of these as the end of a line, though `lines` doesn't split there.
fn is_line_break(c: Char) -> Bool {
  c is '\r' | '\u{b}' | '\u{c}' | '\u{85}' | '\u{2028}' | '\u{2029}'
}

// Whether a trimmed line is like "#1 = A4", which could be meant as a tray or as a comment.
fn is_numbered_tray(content: Str) -> Bool {
  (label, some(_)) = content.cut('=') else return false
  number = unicode.trim(label).strip_prefix("#") else return false
  not number.is_empty() and number.bytes.all(c => c.is_digit())
}

// Whether a line, once it's trimmed, is neither blank nor a comment.
spec fn is_entry(content: Str) -> Bool { content.size > 0 and content[0] != '#' }

// Whether this is the tray that a trimmed line describes, and the line describes no other.
spec fn describes(entry: Str, tray: Tray) -> Bool {
  (name, some(paper)) = entry.cut('=') else return false
  tray.name == unicode.trim(name)
    and tray.paper == unicode.words(paper).join(" ")
    and not paper.has('=')
}

// Whether these are just the trays that the lines describe, in the same order.
pub spec fn lists(lines: [Str], listed: [Frozen<Tray>]) -> Bool {
  line = lines.last() else return listed.is_empty()
  earlier = lines[..lines.size - 1]
  if not is_entry(unicode.trim(line)) { return lists(earlier, listed) }

  tray = listed.last() else return false
  describes(unicode.trim(line), tray.value) and lists(earlier, listed[..listed.size - 1])
}

// Reads a trimmed line that's neither blank nor a comment.
fn parse_entry(entry: Str) -> Tray {
  claim if succeeds { describes(entry, result) }

  (before, some(paper)) = entry.cut('=') else fail LineProblem.no_equals_sign
  name = unicode.trim(before)
  if name.is_empty() or not name.bytes.all(c => name_characters.has(c)) {
    fail LineProblem.bad_name
  }

  if paper.has('=') { fail LineProblem.second_equals_sign }

  tray = Tray(name, paper)
  if tray.paper_key.is_empty() { fail LineProblem.no_paper }
  if tray.paper.chars.any(c => c.is_unsafe_to_print()) { fail LineProblem.unprintable_paper }

  tray
}

// Reads any line of the file, and adds its tray, if it has one, to those from the lines above.
fn add_line(edit by_name: Map<Text, Frozen<Tray>>, line: Str) {
  content = unicode.trim(line)

  // These two have to come before the test for a comment, or that would drop a tray without a word:
  // one that follows a stray line break in a comment, or one that's written as "#1 = A4".
  if content.chars.any(is_line_break) { fail LineProblem.stray_line_break }
  if is_numbered_tray(content) { fail LineProblem.numbered_tray }

  // Only a whole line can be a comment, since papers have names like "20# bond" and "#10".
  if content.is_empty() or content.starts_with("#") { return }

  tray = parse_entry(content)
  key = tray.name.lower_ascii()
  if by_name.has(key) { fail LineProblem.repeated_name }
  by_name[key] = Frozen.of(tray)
}

fn decode(contents: [u8]) -> Str {
  from contents

  if contents.find_invalid_utf8() is some(at) {
    fail FileError.bad_line(contents[..at].count(byte => byte == '\n') + 1, :not_utf8)
  }

  contents.utf8() else panic("no byte is invalid")
}

// Reads lines such as "upper = A4 plain". The first tray is the default.
pub fn parse(contents: [u8]) -> Trays {
  claim if succeeds {
    contents.utf8() is some(text) and lists(text.lines(), result.listed())
  }

  claim terminates
  claim never panics

  var by_name = Map<Text, Frozen<Tray>>()
  lines = decode(contents).lines()
  for index, line in lines {
    invariant lists(lines[..index], by_name.values())
    invariant every key, tray in by_name { key == tray.name.lower_ascii() }

    add_line(edit by_name, line) catch problem { fail FileError.bad_line(index + 1, problem) }
  }

  default = by_name.values().first() else fail FileError.no_trays
  Trays { by_name, default }
}
