// Why the parser agrees with the grammar.
part of expression

// A selection's pages in the grammar's terms.
spec fn wanted(selection: Selection) -> [Wanted] {
  match selection {
    :range(first, last) => grammar.span(first, last)
    :blank => [:page(WantedPage { number: none })]
    :edge(edge) => [:edge(edge)]
    :sequence(parts) => parts.flat_map(part => wanted(part.value))
    :repeat(part, times) => grammar.repeated(wanted(part.value), times)
    :from_tray(part, chosen) => grammar.choosing_tray(chosen, wanted(part.value))
    :with_sides(part, chosen) => grammar.choosing_sides(chosen, wanted(part.value))
  }
}

spec fn all_wanted(parts: [Frozen<Selection>]) -> [Wanted] {
  parts.flat_map(part => wanted(part.value))
}

proof fn wanted_is_requested(selection: Selection, around: Choices) {
  claim grammar.with_defaults(around.tray, around.sides, wanted(selection))
    == requested(selection, around)

  match selection {
    :range(first, last) => span_is_counted(first, last, around)
    :blank | :edge(_) => {}
    :sequence(parts) => {
      prove every part in parts {
        grammar.with_defaults(around.tray, around.sides, wanted(part.value))
          == requested(part.value, around)
      } by {
        wanted_is_requested(part.value, around)
      }

      parts_are_requested(parts, around)
    }
    :repeat(part, times) => {
      wanted_is_requested(part.value, around)
      repeated_is_copies(wanted(part.value), times, around)
    }
    :from_tray(part, tray) => wanted_is_requested(part.value, Choices { ..around, tray })
    :with_sides(part, sides) => wanted_is_requested(part.value, Choices { ..around, sides })
  }
}

proof fn parts_are_requested(parts: [Frozen<Selection>], around: Choices) {
  require every part in parts {
    grammar.with_defaults(around.tray, around.sides, wanted(part.value))
      == requested(part.value, around)
  }

  claim grammar.with_defaults(around.tray, around.sides, all_wanted(parts))
    == parts.flat_map(part => requested(part.value, around))

  if not parts.is_empty() { parts_are_requested(parts[..parts.size - 1], around) }
}

proof fn span_is_counted(first: PageNumber, last: PageNumber, around: Choices) {
  claim grammar.with_defaults(around.tray, around.sides, grammar.span(first, last))
    == counted(first, last, around)
}

proof fn repeated_is_copies(pages: [Wanted], times: Int, around: Choices) {
  claim grammar.with_defaults(around.tray, around.sides, grammar.repeated(pages, times))
    == copies(grammar.with_defaults(around.tray, around.sides, pages), times)
}

spec fn starts_a_set(selection: Selection) -> Bool {
  match selection {
    :range(_, _) | :blank => false
    :edge(edge) => edge is :set_start
    :sequence(parts) => any part in parts { starts_a_set(part.value) }
    :repeat(part, _) | :from_tray(part, _) | :with_sides(part, _) => starts_a_set(part.value)
  }
}

spec fn has_read_set(parts: [Frozen<Selection>], open: [OpenGroup]) -> Bool {
  (any part in parts { starts_a_set(part.value) }) or any group in open {
    any part in group.outer_parts { starts_a_set(part.value) }
  }
}

proof fn starts_a_set_is_requested(selection: Selection, around: Choices) {
  claim starts_a_set(selection) == requested(selection, around).has(:edge(:set_start))
}

// Whether `found` is the kind of bracket that `text` starts with, and `rest` is what's left.
spec fn reads_bracket(text: [u8], round: [u8], square: [u8], found: Bracket?, rest: [u8]) -> Bool {
  if grammar.after(round, text) is some(following) { return found == :group and rest == following }
  if grammar.after(square, text) is some(following) { return found == :set and rest == following }
  found is none and rest == grammar.skip_spaces(text)
}

// The grammar is recursive, and the parser is a loop. These give the meaning of the whole
// expression from partway through it: `done` is the pages of the innermost list so far, and `text`
// is the rest.
spec fn before_part(
  open: [OpenGroup],
  done: [Wanted],
  text: [u8],
  page_count: PageNumber,
  trays: Trays,
) -> [Item]? {
  decreases (open.size, 2)

  others = try grammar.list(text, page_count, trays)
  after_list(open, done + others.pages, others.rest, page_count, trays)
}

spec fn after_part(
  open: [OpenGroup],
  done: [Wanted],
  text: [u8],
  page_count: PageNumber,
  trays: Trays,
) -> [Item]? {
  decreases (open.size, 3)

  if grammar.after(",", text) is some(rest) {
    before_part(open, done, rest, page_count, trays)
  } else {
    after_list(open, done, text, page_count, trays)
  }
}

spec fn after_list(
  open: [OpenGroup],
  done: [Wanted],
  text: [u8],
  page_count: PageNumber,
  trays: Trays,
) -> [Item]? {
  decreases (open.size, 1)

  if grammar.after(")", text) is some(rest) {
    return after_close(open, :group, done, rest, page_count, trays)
  }

  if grammar.after("]", text) is some(rest) {
    return after_close(open, :set, done, rest, page_count, trays)
  }

  if open.is_empty() and grammar.skip_spaces(text).is_empty() {
    grammar.with_defaults(trays.default, :duplex, done)
  } else {
    none
  }
}

spec fn after_close(
  open: [OpenGroup],
  bracket: Bracket,
  done: [Wanted],
  text: [u8],
  page_count: PageNumber,
  trays: Trays,
) -> [Item]? {
  decreases (open.size, 0)

  group = try open.last()
  if group.bracket != bracket { return none }

  whole = if bracket is :set { done + [Wanted.edge(:set_end)] } else { done }
  closed = try grammar.suffixes(whole, text, trays, has_tray: false, has_sides: false)
  after_part(
    open[..open.size - 1],
    all_wanted(group.outer_parts) + closed.pages,
    closed.rest,
    page_count,
    trays,
  )
}

proof fn reads_one_part(
  open: [OpenGroup],
  done: [Wanted],
  text: [u8],
  page_count: PageNumber,
  trays: Trays,
) {
  claim before_part(open, done, text, page_count, trays)
    == match grammar.list_part(text, page_count, trays) {
      some(first) => after_part(open, done + first.pages, first.rest, page_count, trays)
      none => none
    }
}
