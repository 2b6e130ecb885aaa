// The plant and its controller, wired together.
import ./control/controller { Controller, Report }
import ./control/divert { Overflow }
import ./control/ledger { Ticket }
import ./line/layout { Layout, ZoneId }
import ./line/wiring { CartonLength }
import ./plant { Label, Plant, Truth }

pub type News = report(Report) | truth(Truth)
pub data Event { tick: Size, news: News }

// Each method that changes either side ends with a scan, so the controller reacts at once.
pub type Conveyor {
  pub readonly line: Frozen<Layout>,
  pub readonly plant: Plant,
  pub readonly controller: Controller,
  events: List<Event> = [],
}
  claim controller.tracks_every_carton(@controller)

  // Each tick is scanned before a caller can act.
  claim not @controller.has_ticked

  // No caller can leave the motors, the releases or the jams out of date.
  claim every pub method {
    if controller.has_reacted(old @controller) { controller.has_reacted(@controller) }
  }

  // Each carton that stops traveling gets one event, which matches how it's counted.
  claim every method except [take_events, record] { events_match_counts(old self, self) }

  // No tick or other command disables a zone, or enables it.
  claim every method except [set_disabled] {
    every id, zone in @controller.zones {
      zone.is_disabled == (old @controller).zones[id].is_disabled
    }
  }

  // Only the rollers deliver a carton. Nothing that a caller does by hand can pass for that.
  claim every pub method except [advance] {
    @controller.ledger.delivered == (old @controller).ledger.delivered
  }

spec fn events_match_counts(before: Conveyor, after: Conveyor) -> Bool {
  controller.accounts_for(
    before.controller.ledger,
    after.controller.ledger,
    reports_in(before.events),
    reports_in(after.events),
  )
}

spec fn reports_in(events: [Event]) -> [Report] {
  events.flat_map(event => if event.news is :report(report) { [report] } else { [] })
}

pub fn Conveyor.new(line: Frozen<Layout>) -> Conveyor {
  claim controller.has_reacted(result.controller)

  Conveyor { line, plant: Plant(line), controller: Controller(line) }
}

// Returns what has happened since the last call, oldest first.
pub fn Conveyor.take_events(edit self) -> List<Event> { replace(edit @events, []) }

// Returns the new carton's number.
pub fn Conveyor.add(edit self, entry: ZoneId, ticket: Ticket) -> Int {
  // Each side refuses by itself too, but by then the other might have taken the carton. So both are
  // asked before either changes. The controller goes first, so its refusal never depends on the
  // plant.
  @controller.check_admission(entry, ticket)
  @plant.check_room_to_feed(entry)

  var reports = List<Report>()
  number = @controller.admit(entry, ticket, edit reports)
  @record([], reports)
  prove events_match_counts(old self, self)
  @plant.feed(number, entry, ticket.length)
  @scan()
  number
}

pub fn Conveyor.assign(edit self, number: Int, exit: ZoneId) {
  @controller.assign(number, exit)
  @scan()
}

pub fn Conveyor.set_held(edit self, id: ZoneId, is_held: Bool) {
  @controller.set_held(id, is_held)
  @scan()
}

pub fn Conveyor.set_disabled(edit self, id: ZoneId, is_disabled: Bool) {
  var reports = List<Report>()
  @controller.set_disabled(id, is_disabled, edit reports)
  @record([], reports)
  prove events_match_counts(old self, self)
  @scan()
}

pub fn Conveyor.set_overflow(edit self, id: ZoneId, overflow: Overflow?) {
  @controller.set_overflow(id, overflow)
  @scan()
}

pub fn Conveyor.retry(edit self, id: ZoneId) {
  @controller.retry(id)
  @scan()
}

// No beam changes until the rollers turn, so this needs no scan.
pub fn Conveyor.slip(edit self, label: Label, distance: Size) { @plant.set_slip(label, distance) }

pub fn Conveyor.vanish(edit self, label: Label) {
  @plant.remove(label)
  @scan()
}

pub fn Conveyor.drop(edit self, id: ZoneId, length: CartonLength) -> Label {
  label = @plant.drop(id, length)
  @scan()
  label
}

pub fn Conveyor.advance(edit self, ticks: Size) {
  for _ in 0..ticks {
    @controller.count_tick()
    truths = @plant.advance(@controller.drives)
    reports = @controller.scan(@plant.beams())
    @record(truths, reports)
  }
}

fn Conveyor.scan(edit self) {
  reports = @controller.scan(@plant.beams())
  @record([], reports)
}

fn Conveyor.record(edit self, truths: [Truth], reports: [Report]) {
  claim reports_in(@events) == reports_in(old @events) + reports

  tick = @controller.now
  for truth in truths {
    invariant reports_in(@events) == reports_in(old @events)

    @events.push(Event { tick, news: :truth(truth) })
  }

  for done, report in reports {
    invariant reports_in(@events) == reports_in(old @events) + reports[..done]

    @events.push(Event { tick, news: :report(report) })
  }
}
