import ./selection { Page, Items }

// Shows a page as its tray and its number (_ for a blank), and a ! if it's simplex.
fn label(page: Page) -> Text {
  number = if page.number is some(own) { "{own}" } else { "_" }
  "{page.tray.name}{number}{if page.sides is :simplex { "!" } else { "" }}"
}

// Shows the pages from a 20-page document, or else the mistake's column and message. The default
// tray is a.
fn shown(text: Str, page_count: PageNumber = 20) -> Text {
  loaded = trays.parse("a = plain\nb = plain\nc = card") catch e { panic("{e}") }
  parsed = parse(text, page_count, loaded) catch e { return "{e.column}: {e.message}" }
  labels = Items(parsed.selection, loaded.default).map(item => match item {
    :page(page) => label(page)
    :edge(:set_start) => "["
    :edge(:set_end) => "]"
  })

  labels.join(" ")
}

test "pages and ranges come out as written" {
  expect shown("3") == "a3"
  expect shown("1-3,20-18,2,2-2") == "a1 a2 a3 a20 a19 a18 a2 a2"
  expect shown("last, 19-last, last-19") == "a20 a19 a20 a20 a19"
  expect shown(" ( 01 - 2 ) * 2 @ b ,\n\t3 ") == "b1 b2 b1 b2 a3"
}

test "a repeat covers the whole range or group before it" {
  expect shown("1, 3*2") == "a1 a3 a3"
  expect shown("1-2*2") == "a1 a2 a1 a2"
  expect shown("1, (2, (3)*2)*2, 4") == "a1 a2 a3 a3 a2 a3 a3 a4"
  expect shown("1*2*3") == "a1 a1 a1 a1 a1 a1"
}

test "the innermost tray wins, and ends with its part" {
  expect shown("1-2@c, 3") == "c1 c2 a3"
  expect shown("(1, 2@c, (3, 4@a))@B, 5") == "b1 c2 b3 a4 a5"
  expect shown("(1@c)@b") == "c1"
  expect shown("1@c*2, 2*2@c") == "c1 c1 c2 c2"
}

test "a blank takes a tray and repeats as a page does" {
  expect shown("blank") == "a_"
  expect shown("(1, blank * 2, blank@c)@b, blank") == "b1 b_ b_ c_ a_"
}

test "a blank is one word in lower case, and can't be an end of a range" {
  expect shown("1, blank - 3") == "4: blank can't be an end of a range"
  expect shown("1- blank") == "4: blank can't be an end of a range"
  expect shown("blank-blank") == "1: blank can't be an end of a range"
  expect shown("Blank") == "1: expected a page number, last, blank, ( or ["
  expect shown("blanks") == "1: expected a page number, last, blank, ( or ["
}

test "the innermost choice of sides wins, and ends with its part" {
  expect shown("1-2/simplex, 3, 4/duplex") == "a1! a2! a3 a4"
  expect shown("(1, (2, blank/simplex)/duplex, 3)/simplex, 4") == "a1! a2 a_! a3! a4"
}

test "sides, a tray and repeats come in any order" {
  suffixes = each(
    "/simplex@c*2",
    "/simplex*2@c",
    "@c/simplex*2",
    "@c*2/simplex",
    "*2/simplex@c",
    " *2 @c / simplex",
  )
  expect shown("1{suffixes}") == "c1! c1!"
}

test "a part makes one choice of sides, which is simplex or duplex" {
  expect shown("1/simplex@a/simplex") == "12: this part is already simplex or duplex"
  expect shown("1/duplex/x") == "9: this part is already simplex or duplex"
  expect shown("1/ {each("", "2", "Simplex", "simple", "duplexes", "blank", "/simplex")}")
    == "4: expected simplex or duplex after the /"
}

test "each repetition is its own set, and a set takes whatever may follow a group" {
  expect shown("[1-2]*2") == "[ a1 a2 ] [ a1 a2 ]"
  expect shown("[(1-2)*2]") == "[ a1 a2 a1 a2 ]"
  expect shown(" [ 1 , ( [ 2@c ] , 3 ) ] @b / simplex, 4") == "[ b1! [ c2! ] b3! ] a4"
}

test "a set isn't empty, and a bracket is closed by its own kind" {
  expect shown("[ ]") == "3: expected a page number, last, blank, ( or ["
  expect shown("1, [2, [3]") == "4: this [ is never closed"
  expect shown("[1]]") == "4: this ] closes no set"
  expect shown("([1)]") == "4: expected ] to close the set"
  expect shown("[(1])") == "4: expected ) to close the group"
  expect shown("([1]-2)") == "5: expected a comma, *TIMES, @TRAY, /simplex, /duplex or )"
  expect shown("[(1)[2]]") == "5: expected a comma, *TIMES, @TRAY, /simplex, /duplex or ]"
}

test "a page has to be in the document" {
  expect shown("0") == "1: there's no page 0: the document has pages 1 to 20"
  expect shown("1- 21") == "4: there's no page 21: the document has pages 1 to 20"
  expect shown("2", page_count: 1) == "1: there's no page 2: the document has only page 1"
  expect shown("18446744073709551617")
    == "1: there's no page 18446744073709551617: the document has pages 1 to 20"
}

test "a part has one tray, which has to be in the file" {
  expect shown("1@") == "3: expected a tray's name after the @"
  expect shown("1@card") == "3: there's no tray named card: the file lists a, b, c"
  expect shown("(1@d)@a") == "4: there's no tray named d: the file lists a, b, c"
  expect shown("1@a*2@b") == "6: this part already has a tray"
}

test "a repeat needs a positive number" {
  expect shown("1*-2") == "3: expected a number of times after the *"
  expect shown("1*0") == "3: a part has to be printed at least once"
  expect shown("1*9223372036854775808") == "3: this number is too large"
}

test "a mistake in the syntax is pointed at" {
  expect shown("") == "1: expected a page number, last, blank, ( or ["
  expect shown("1, ") == "4: expected a page number, last, blank, ( or ["
  expect shown("()") == "2: expected a page number, last, blank, ( or ["
  expect shown("lastly") == "1: expected a page number, last, blank, ( or ["
  expect shown("1-(2)") == "3: expected a page number or last"
  expect shown("1 2") == "3: expected a comma, *TIMES, @TRAY, /simplex, /duplex or the end"
  expect shown("(1-2-3)") == "5: expected a comma, *TIMES, @TRAY, /simplex, /duplex or )"
  expect shown("1, (2, (3)") == "4: this ( is never closed"
  expect shown("(1))") == "4: this ) closes no group"
}

type Thousands = Int where it >= 1000

// Where the first comma of `number` is pointed at, if it's written straight after `start`.
fn comma_refusal(start: Str, number: Thousands) -> Text {
  column = start.size + number.with_commas().find_or_end(',') + 1
  "{column}: drop this comma for one number, or put a space after it for a list"
}

test "no page of the document is split by its commas" (a: Thousands, b: Thousands) {
  page = min(a, b)
  for (start, end) in [
    ("", ""),
    ("", "-2"),
    ("2-", ""),
    ("[last,", "@b]"),
    ("(last - ", "*2), 3"),
  ] {
    for page_count in [page, max(a, b)] {
      expect shown("{start}{page.with_commas()}{end}", page_count) == comma_refusal(start, page)
    }
  }
}

test "no repeat is split by its commas" (times: Thousands, page_count: PageNumber) {
  for (start, end) in [("1*", ""), ("[1] * ", "@b"), ("(blank@c*2*", "), 1")] {
    expect shown("{start}{times.with_commas()}{end}", page_count) == comma_refusal(start, times)
  }
}

type Digits = Int where 1 <= it <= 999

test "any other comma is a list" (high: Digits, low: Digits) {
  three = low.zero_pad(3)
  joined = high * 1000 + low
  pair = "a{high} a{low}"
  expect shown("{high},{three}", page_count: joined - 1) == pair
  for text in [
    "{high}, {three}",
    "{high} ,{three}",
    "{high},\n{three}",
    "({high}),{three}",
    "{high},({three})",
    "{high}@a,{three}",
    "{high}*1, {three}",
    "{high}*1 ,{three}",
    "{high}*0001,{three}",
    "{high}*1,{low.zero_pad(4)}",
    "{high.zero_pad(4)},{three}",
    "{high},{low.zero_pad(4)}",
  ] {
    expect shown(text, page_count: Int.max_value()) == pair
  }

  short = low % 99 + 1
  expect shown("{high},{short}*1,{short}", page_count: joined) == "a{high} a{short} a{short}"
  expect shown("last,{three}", page_count: 999) == "a999 a{low}"
}
