// A helper that gets characters from Unicode's own lists, and not from the program's code.
import unicode

pub fn characters_with(property: Str) -> List<Char> {
  ranges = unicode.property_ranges(property) else panic("it's a property")
  var found = List<Char>()
  for range in ranges.chunks(2) {
    for code in range[0]..=range[1] {
      if Char.of(u32(code)) is some(c) { found.push(c) }
    }
  }

  found
}
