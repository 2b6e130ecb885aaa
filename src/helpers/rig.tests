// Works a conveyor directly, with no server, and calls its zones by their names.
//
// Time is given in ticks of 20 ms, and events have theirs in ms. A carton moves 1 cm in a tick, so
// its front crosses a zone of 60 cm in 60 ticks, or 1200 ms.
import ../control/divert { Overflow }
import ../control/ledger { Ticket }
import ../conveyor { Conveyor }
import ../line/layout { ZoneId }
import ../line/wiring { CartonLength }
import ../plant { Label }
import ../report
import ./events { without }

pub data Rig { conveyor: Conveyor }

pub fn Rig.new(layout_text: Str) -> Rig {
  Rig { conveyor: Conveyor(Frozen.of(layout.parse(layout_text))) }
}

fn Rig.id(self, name: Str) -> ZoneId { @conveyor.line.find(name) else panic("no such zone") }

pub fn Rig.add(edit self, entry: Str, length: CartonLength, exit: Str? = none) {
  _ = @conveyor.add(@id(entry), Ticket { length, exit: exit.map(name => @id(name)) })
}

pub fn Rig.assign(edit self, number: Int, exit: Str) { @conveyor.assign(number, @id(exit)) }

pub fn Rig.hold(edit self, zone: Str) { @conveyor.set_held(@id(zone), true) }

pub fn Rig.resume(edit self, zone: Str) { @conveyor.set_held(@id(zone), false) }

pub fn Rig.disable(edit self, zone: Str) { @conveyor.set_disabled(@id(zone), true) }

pub fn Rig.enable(edit self, zone: Str) { @conveyor.set_disabled(@id(zone), false) }

pub fn Rig.overflow(edit self, divert: Str, exit: Str, ticks: Size) {
  @conveyor.set_overflow(@id(divert), Overflow { exit: @id(exit), wait: ticks })
}

pub fn Rig.remove_overflow(edit self, divert: Str) { @conveyor.set_overflow(@id(divert), none) }

pub fn Rig.retry(edit self, zone: Str) { @conveyor.retry(@id(zone)) }

pub fn Rig.slip(edit self, label: Label, distance: Size) { @conveyor.slip(label, distance) }

pub fn Rig.vanish(edit self, label: Label) { @conveyor.vanish(label) }

pub fn Rig.drop(edit self, zone: Str, length: CartonLength) -> Label {
  @conveyor.drop(@id(zone), length)
}

// Lets time pass, and leaves the events for one of the two calls below.
pub fn Rig.advance(edit self, ticks: Size) { @conveyor.advance(ticks) }

// Lets time pass, and returns each event that hasn't been returned yet.
pub fn Rig.all_events(edit self, ticks: Size) -> List<Text> {
  @advance(ticks)
  @conveyor.take_events().map(event => report.event_text(@conveyor.line, event))
}

// The same, without those that every carton causes on its way.
pub fn Rig.notable_events(edit self, ticks: Size) -> List<Text> {
  without(["reached", "ready", "truth left"], @all_events(ticks))
}

// Returns the names of the zones that a carton occupies.
pub fn Rig.zones_of(self, number: Int) -> Text {
  @conveyor.controller.zones_occupied_by(:carton(number))
    .map(id => @conveyor.line.name(id))
    .join(" ")
}

pub fn Rig.is_still(self) -> Bool {
  @conveyor.controller.drives.all(drive => not drive.is_running)
}

// Returns a rig at 4000 ms, with c1 held in p. Both p and q lead from `fork` to `dock`, and p
// also leads to `far`. The entry `side` is another divert that feeds p.
pub fn with_p_blocked() -> Rig {
  var line = Rig("""
    fork 60 p q spill
    side 60 p spill
    p 60 dock far
    q 60 dock
    dock 60
    far 60
    spill 60
    """)
  line.hold("p")
  line.add("fork", 30, "dock")
  _ = line.all_events(200)
  line
}
