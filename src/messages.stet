// The message for each way that the command can fail. What's wrong inside an expression or a tray
// file is worded beside the check that finds it, and this adds where that is.
import cli
import io
import scan
import unicode
import ./trays { FileError, Tray, Trays }

pub fn bad_command_line(error: cli.Error) -> Text { visible("{error} (see --help)") }

pub fn unreadable_file(error: io.Error) -> Text { visible(error.unquoted()) }

pub fn bad_tray_file(file_name: Str, error: FileError) -> Text { "{visible(file_name)}: {error}" }

// A name after an @ has a caret under it, and is one word of ASCII, so it's shown as it is.
pub fn unknown_tray(name: Str, trays: Trays) -> Text {
  "there's no tray named {name}: the file lists {trays.names().join(", ")}"
}

// A name after --down is quoted, since it may be empty or have spaces in it.
pub fn unknown_down_tray(name: Str, trays: Trays) -> Text {
  quoted = "\"{visible(name)}\""
  "--down: {unknown_tray(quoted, trays)}"
}

// The paper is spelled as it is in the file and in a plan, so it doesn't go through `visible`.
pub fn stranded_sheet(tray: Tray) -> Text {
  "tray {tray.name} is down, and no working tray holds {tray.paper}"
}

pub fn lost_output(error: io.Error) -> Text { "the plan is incomplete: {error.unquoted()}" }

// Shows the message, the line of the expression that it's about, and a caret under the mistake.
// All that comes before a mistake is ASCII, so each character there takes one column.
pub fn bad_expression(mistake: scan.ParseError, expression: Str) -> Text {
  spaced = expression.replace("\r\n", "\n").replace("\t", " ")
  line = spaced.split('\n').get(mistake.line - 1) else panic("the mistake is in the expression")
  place = if expression.has('\n') { "line {mistake.line}: " } else { "" }
  "{place}{mistake.message}\n  {visible(line).trim_end()}\n  {"^".pad_start(mistake.column)}"
}

// Whatever a message repeats from the command line goes through this, so that a pasted character
// can be seen, and can't act on the terminal.
fn visible(text: Str) -> Text {
  Text.from_chars(text.char_list().map(c => if is_hidden(c) { '\u{fffd}' } else { c }))
}

// Whether this is a control character, an invisible one, or one that passes for an ordinary space.
// That's more than `trays.as_seen` leaves out of a paper's name. Marking one character too many
// does a message little harm, while leaving one too many out would make two papers the same.
fn is_hidden(c: Char) -> Bool {
  c.is_unsafe_to_print()
    or unicode.is_default_ignorable(c)
    or unicode.category(c) is :format
    or (c.is_space() and c != ' ')
    or c == '\u{2800}'  // the blank Braille pattern
}
