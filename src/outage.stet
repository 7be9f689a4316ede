// Which trays are down, and which trays stand in for them.
import ./selection { Pages }
import ./trays { Tray, Trays }

pub type Outage {
  down: Set<Text>,                         // the names, as the file spells them
  first_working: Map<Text, Frozen<Tray>>,  // by the key of the paper that it holds
}

pub data UnknownTray { name: Text }

pub fn Outage.new(names: [Text], trays: Trays) -> Outage {
  var down = Set<Text>()
  for name in names {
    tray = trays.find(name) else fail UnknownTray { name }
    down.add(tray.name)
  }

  var first_working = Map<Text, Frozen<Tray>>()
  for tray in trays.in_order() {
    if not down.has(tray.name) and not first_working.has(tray.paper_key) {
      first_working[tray.paper_key] = tray
    }
  }

  Outage { down, first_working }
}

// The tray that a sheet comes from when it asks for `tray`, or none if no tray would serve. Only a
// tray with the same paper can stand in, or a page would come out on paper that nobody chose for
// it.
pub fn Outage.source(self, tray: Frozen<Tray>) -> Frozen<Tray>? {
  if @down.has(tray.name) { @first_working.get(tray.paper_key) } else { tray }
}

// The tray of the first sheet that has none to come from. A back has its front's paper, so the
// first page that no tray would serve is always a front, and the pages needn't be laid out.
pub fn Outage.first_stranded(self, take pages: Pages) -> Frozen<Tray>? {
  pages.first_tray_where(tray => @source(tray) is none)
}
