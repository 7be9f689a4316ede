// Which trays are down, and which trays stand in for them.
part proofs/outage

import ./duplex { Laid, layout }
import ./selection { Item, Items, first_tray_in }
import ./sets
import ./trays { Tray, Trays, same_paper }

pub type Outage {
  out_of_order: Set<Text>,                 // the names, as the file spells them
  first_working: Map<Text, Frozen<Tray>>,  // by the key of the paper that it holds
}

pub data UnknownTray { name: Text }

pub fn Outage.new(names: [Text], trays: Trays) -> Outage {
  claim succeeds == names.all(name => trays.listed().any(tray => is_named(tray.value, name)))
  claim if succeeds {
    every tray in trays.listed() { result.source(tray) == chosen_source(tray, names, trays) }
  }

  var out_of_order = Set<Text>()
  for at, name in names {
    invariant every tray in trays.listed() {
      out_of_order.has(tray.name) == is_down(tray.value, names[..at])
    }

    tray = trays.find(name) else fail UnknownTray { name }
    out_of_order.add(tray.name)
  }

  var first_working = Map<Text, Frozen<Tray>>()
  for at, tray in trays.in_order() {
    invariant every key: Text {
      first_working.get(key) == trays.listed()[..at]
        .first_where(other => not out_of_order.has(other.name) and other.paper_key == key)
    }

    if not out_of_order.has(tray.name) and not first_working.has(tray.paper_key) {
      first_working[tray.paper_key] = tray
    }
  }

  prove every tray in trays.listed() { out_of_order.has(tray.name) == is_down(tray.value, names) }
  prove every tray in trays.listed() {
    first_working.get(tray.paper_key) == stand_in(tray.value, names, trays)
  } by {
    prove every other in trays.listed() {
      (not out_of_order.has(other.name) and other.paper_key == tray.paper_key)
        == (not is_down(other.value, names) and same_paper(other.value, tray.value))
    }
  }

  Outage { out_of_order, first_working }
}

// The tray that a sheet comes from when it asks for `tray`, or none if no tray would serve. Only a
// tray with the same paper can stand in, or a page would come out on paper that nobody chose for
// it.
pub fn Outage.source(self, tray: Frozen<Tray>) -> Frozen<Tray>? {
  if @out_of_order.has(tray.name) { @first_working.get(tray.paper_key) } else { tray }
}

// The tray of the first sheet that has none to come from. The pages needn't be laid out to find it,
// as `the_first_stranded_page_is_a_front` shows.
pub fn Outage.first_stranded(self, take items: Items) -> Frozen<Tray>? {
  claim result == first_tray_in((old items).remaining(), tray => @source(tray) is none)

  items.first_tray_where(tray => @source(tray) is none)
}
