// Which trays are down, and which trays stand in for them.
import unicode
import ./selection { Pages }
import ./trays { Tray, Trays, as_seen }

pub type Outage {
  down: Set<Text>,                         // the names, as the file spells them
  first_working: Map<Text, Frozen<Tray>>,  // by the key of the paper that it holds
}

pub data UnknownTray { name: Text }

pub fn Outage.new(names: [Text], trays: Trays) -> Outage {
  claim succeeds == names.all(name => trays.listed().any(tray => is_named(tray.value, name)))
  claim if succeeds {
    every tray in trays.listed() { result.source(tray) == chosen_source(tray, names, trays) }
  }

  var down = Set<Text>()
  for at, name in names {
    invariant every tray in trays.listed() {
      down.has(tray.name) == is_down(tray.value, names[..at])
    }

    tray = trays.find(name) else fail UnknownTray { name }
    down.add(tray.name)
  }

  var first_working = Map<Text, Frozen<Tray>>()
  for at, tray in trays.in_order() {
    invariant every key: Text {
      first_working.get(key) == trays.listed()[..at]
        .first_where(other => not down.has(other.name) and other.paper_key == key)
    }

    if not down.has(tray.name) and not first_working.has(tray.paper_key) {
      first_working[tray.paper_key] = tray
    }
  }

  prove every tray in trays.listed() { down.has(tray.name) == is_down(tray.value, names) }
  prove every tray in trays.listed() {
    first_working.get(tray.paper_key) == stand_in(tray.value, names, trays)
  } by {
    prove every other in trays.listed() {
      (not down.has(other.name) and other.paper_key == tray.paper_key)
        == (not is_down(other.value, names) and same_paper(other.value, tray.value))
    }
  }

  Outage { down, first_working }
}

// The tray that a sheet comes from when it asks for `tray`, or none if no tray would serve. Only a
// tray with the same paper can stand in, or a page would come out on paper that nobody chose for
// it.
pub fn Outage.source(self, tray: Frozen<Tray>) -> Frozen<Tray>? {
  if @down.has(tray.name) { @first_working.get(tray.paper_key) } else { tray }
}

// The tray of the first sheet that has none to come from. A back has its front's paper, so the
// first page that no tray would serve is always a front, and the pages needn't be laid out.
pub fn Outage.first_stranded(self, take pages: Pages) -> Frozen<Tray>? {
  pages.first_tray_where(tray => @source(tray) is none)
}

spec fn is_named(tray: Tray, name: Str) -> Bool { tray.name.lower_ascii() == name.lower_ascii() }

pub spec fn is_down(tray: Tray, names: [Text]) -> Bool { names.any(name => is_named(tray, name)) }

// This goes by the papers that the file names, and not by the keys that the code compares.
pub spec fn same_paper(a: Tray, b: Tray) -> Bool {
  unicode.name_key(as_seen(a.paper)) == unicode.name_key(as_seen(b.paper))
}

// Where a sheet that asks for `tray` has to come from, straight from the names after --down.
pub spec fn chosen_source(tray: Frozen<Tray>, names: [Text], trays: Trays) -> Frozen<Tray>? {
  if is_down(tray.value, names) { stand_in(tray.value, names, trays) } else { tray }
}

spec fn stand_in(tray: Tray, names: [Text], trays: Trays) -> Frozen<Tray>? {
  trays.listed()
    .first_where(other => not is_down(other.value, names) and same_paper(other.value, tray))
}

pub proof fn never_draws_on_a_down_tray_or_the_wrong_paper(
  tray: Frozen<Tray>,
  names: [Text],
  trays: Trays,
) {
  require trays.listed().has(tray)
  claim if chosen_source(tray, names, trays) is some(source) {
    not is_down(source.value, names)
      and same_paper(source.value, tray.value)
      and trays.listed().has(source)
  }
}
