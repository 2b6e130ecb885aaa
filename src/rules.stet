// The terms that the controller's claims are stated in. They read its fields, and don't call the
// helpers that it decides with, so that a slip in one of those can't change a rule too.
part of controller

// A load's hold on a zone: where it came from, and where it has been released into.
spec data Link { from: ZoneId?, into: ZoneId? }

spec fn link_of(zone: Belief, load: Load) -> Link? {
  if zone.passage is some(passage) and passage.load == load {
    Link { from: passage.from, into: if passage.release is :into(next) { next } else { none } }
  } else if zone.approach is some(approach) and approach.load == load {
    Link { from: approach.from, into: none }
  } else {
    none
  }
}

// A carton's trail has an item for each zone, which is none unless the carton holds that zone.
spec fn trail_of(zones: [Belief], number: Int) -> [Link?] {
  zones.map(zone => link_of(zone, :carton(number)))
}

spec fn is_nowhere(trail: [Link?]) -> Bool {
  every id in 0..trail.size { trail[id] is none }
}

// The carton holds some zone, and its zones are joined from its tail to its front with no gap.
spec fn is_unbroken(trail: [Link?]) -> Bool {
  not is_nowhere(trail) and every id in 0..trail.size { is_joined(trail, id) }
}

// The carton holds the zone that it was released into from here, and none in between. Unless this
// is the zone under its tail, the same goes for the one that it came from.
spec fn is_joined(trail: [Link?], id: Int) -> Bool {
  link = trail[id] else return true
  if link.into is some(next) and not (id < next < trail.size and trail[next] is not none) {
    return false
  }

  every other in 0..trail.size {
    if trail[other] is none or other == id {
      true
    } else if other > id {
      link.into is some(next) and next <= other
    } else {
      link.from is some(behind) and other <= behind < id and trail[behind] is not none
    }
  }
}

spec fn is_tracked(controller: Controller, number: Int) -> Bool {
  trail = trail_of(controller.zones, number)
  if controller.ledger.traveling.has(number) { is_unbroken(trail) } else { is_nowhere(trail) }
}

// Each traveling carton holds an unbroken run of zones, and no other carton holds any. This is
// false partway through a scan, so it's a claim of the Conveyor and not of the Controller.
pub spec fn tracks_every_carton(controller: Controller) -> Bool {
  every number: Int { is_tracked(controller, number) }
}

// A carton that is still traveling holds each zone that it did.
spec fn keeps_zone(before: Controller, after: Controller, id: Int) -> Bool {
  every number, _ in after.ledger.traveling {
    if link_of(before.zones[id], :carton(number)) is not none {
      link_of(after.zones[id], :carton(number)) is not none
    }
  }
}

// Whatever was on a zone's beam is still there, and is still jammed if it was. If it's a carton
// that is still traveling, the zone is still that carton's.
spec fn stays_on_beam(before: Controller, after: Controller, id: Int) -> Bool {
  was = before.zones[id].passage else return true
  now = after.zones[id].passage else return false
  if was.jam is not none and now.jam is none { return false }
  now.load == was.load or not (is_traveling(before, was.load) and is_traveling(after, was.load))
}

spec fn is_traveling(controller: Controller, load: Load) -> Bool {
  load is :carton(number) and controller.ledger.traveling.has(number)
}

// Nothing is driven off a beam unless it has been released, no jam has stopped it, and the zone
// that it's going into is running too.
spec fn is_driven_safely(controller: Controller, id: Int) -> Bool {
  passage = controller.zones[id].passage else return true
  drive = controller.drives[id]
  if not drive.is_running { return true }
  passage.jam != :stopped and match passage.release {
    :waiting => false
    :into(next) => drive.toward == next and controller.drives.get(next)?.is_running == true
    :out => true
  }
}

// If a jam has stopped the load on this beam, no motor runs in any zone that the load holds.
spec fn is_still_if_jammed(controller: Controller, id: Int) -> Bool {
  passage = controller.zones[id].passage else return true
  passage.jam != :stopped or every other, zone in controller.zones {
    link_of(zone, passage.load) is none or not controller.drives[other].is_running
  }
}

// No jam is stopping the load. A stray may have to wait for another load's, so it counts as free
// only while no jam on the line is stopped.
spec fn is_free(zones: [Belief], load: Load) -> Bool {
  every zone in zones {
    if zone.passage is some(passage) and passage.jam == :stopped {
      load is :carton(_) and passage.load != load
    }
  }
}

spec fn is_vacant(zone: Belief) -> Bool { zone.approach is none and zone.passage is none }

// A load waits on this beam only for a hold, a jam, an exit to be assigned or the next zone to
// clear.
spec fn waits_for_a_reason(controller: Controller, id: Int) -> Bool {
  zones = controller.zones
  passage = zones[id].passage else return true
  if passage.release is not :waiting or zones[id].is_held or not is_free(zones, passage.load) {
    return true
  }

  if controller.line.zones[id].next.is_empty() { return false }
  next = route_of(controller.line, controller.ledger, passage.load, id) else return true
  zones.get(next) is some(ahead) and not is_vacant(ahead)
}

// Unless a jam stops it, this motor runs just when it has a load to bring in or to pass on.
spec fn runs_when_needed(controller: Controller, id: Int) -> Bool {
  zones = controller.zones
  if zones[id].approach is some(approach) and not is_free(zones, approach.load) { return true }
  is_running = controller.drives[id].is_running
  passage = zones[id].passage else return is_running == (zones[id].approach is not none)
  not is_free(zones, passage.load)
    or is_running == match passage.release {
      :waiting => false
      :into(next) => controller.drives.get(next)?.is_running == true
      :out => true
    }
}

// Whatever is overdue in this zone has been stopped by a jam: here if it's on the beam, and else at
// the beam behind.
spec fn is_jammed_if_overdue(zones: [Belief], id: Int) -> Bool {
  if zones[id].passage is some(passage)
      and passage.timing.until_overdue() <= 0
      and passage.jam != :stopped {
    return false
  }

  approach = zones[id].approach else return true
  approach.timing.until_overdue() > 0
    or (approach.from is some(behind) and is_stopped_at(zones, approach.load, behind))
}

spec fn is_stopped_at(zones: [Belief], load: Load, id: Int) -> Bool {
  zones.get(id)?.passage is some(passage) and passage.load == load and passage.jam == :stopped
}

// A timing has come this many centimeters nearer to being due, and to being overdue.
spec fn has_run(before: Timing?, after: Timing?, distance: Int) -> Bool {
  was = before else return after is none
  after is some(now)
    and now.until_due() == was.until_due() - distance
    and now.until_overdue() == was.until_overdue() - distance
}

// It's due after this distance, and overdue 20 cm later.
spec fn is_set_for(timing: Timing, distance: Int) -> Bool {
  timing.until_due() == distance and timing.until_overdue() == distance + 20
}

// A carton that is new on this beam is due to clear it when its tail is 1 cm past. One that was
// there before has been given no more time.
spec fn times_passage(before: Controller, after: Controller, id: Int) -> Bool {
  now = after.zones[id].passage else return true
  :carton(number) = now.load else return true
  if before.zones[id].passage is some(was) {
    return was.load == now.load and now.timing == was.timing
  }

  before.ledger.traveling.get(number) is some(ticket) and is_set_for(now.timing, ticket.length + 1)
}

// A carton that is new in this zone is due at the beam after the zone's length. One that was on its
// way before has been given no more time.
spec fn times_approach(before: Controller, after: Controller, id: Int) -> Bool {
  now = after.zones[id].approach else return true
  if now.load is :stray(_) { return true }
  if before.zones[id].approach is some(was) and was.load == now.load {
    return now.timing == was.timing
  }

  is_set_for(now.timing, before.line.zones[id].length)
}

// If a jam has just stopped a carton on this beam, it's in the reports.
spec fn reports_jam(before: [Belief], after: [Belief], reports: [Report], id: ZoneId) -> Bool {
  now = after[id].passage else return true
  now.load is :stray(_)
    or now.jam != :stopped
    or is_stopped_at(before, now.load, id)
    or reports.has(:jam(now.load, id))
}

// The carton isn't overdue or stopped by a jam in any zone, and hasn't been reported missing.
spec fn is_untroubled(zones: [Belief], reports: [Report], number: Int) -> Bool {
  load = Load.carton(number)
  (every report in reports { not (report is :missing(lost, _) and lost == load) })
    and every zone in zones { is_on_time(zone, load) }
}

spec fn is_on_time(zone: Belief, load: Load) -> Bool {
  if zone.approach is some(approach)
      and approach.load == load
      and approach.timing.until_overdue() <= 0 {
    return false
  }

  passage = zone.passage else return true
  passage.load != load or (passage.timing.until_overdue() > 0 and passage.jam != :stopped)
}

// The carton was due to clear each beam that it just has.
spec fn clears_only_when_due(before: Controller, beams: [Bool], load: Load) -> Bool {
  every id, zone in before.zones {
    if beams.get(id) == false and zone.passage?.load == load { is_due_to_clear(before, id) }
  }
}

// If this beam has just been blocked with a carton on its way, it's taken for that carton if and
// only if the rollers could have brought it there.
spec fn is_recognized(before: Controller, after: Controller, id: Int) -> Bool {
  approach = before.zones[id].approach else return true
  passage = after.zones[id].passage else return true
  if before.zones[id].passage is not none or not is_traveling(after, approach.load) { return true }
  (passage.load == approach.load)
    == (before.drives[id].is_running and approach.timing.until_due() <= 0)
}

// The load on this beam was released, and has been driven far enough for its tail to pass.
spec fn is_due_to_clear(controller: Controller, id: Int) -> Bool {
  passage = controller.zones[id].passage else return false
  if passage.from is some(behind) and controller.zones.get(behind)?.passage?.load == passage.load {
    return false
  }

  passage.release is not :waiting
    and controller.drives[id].is_running
    and passage.timing.until_due() <= 0
}

// While the ledger went from `before` to `after`, the reports grew from `earlier` to `later`. The
// new ones name each carton that stopped traveling once, and no other, as delivered or missing, and
// the two counts grew by the number of each.
pub spec fn accounts_for(
  before: Ledger,
  after: Ledger,
  earlier: [Report],
  later: [Report],
) -> Bool {
  after.delivered - before.delivered == deliveries(later) - deliveries(earlier)
    and after.lost - before.lost == losses(later) - losses(earlier)
    and every number: Int {
      times_settled(after, number) - times_settled(before, number)
        == times_reported(later, number) - times_reported(earlier, number)
    }
}

spec fn deliveries(reports: [Report]) -> Int { reports.count(report => report is :delivered(_, _)) }

spec fn losses(reports: [Report]) -> Int {
  reports.count(report => report is :missing(:carton(_), _))
}

spec fn times_settled(ledger: Ledger, number: Int) -> Int {
  if number <= ledger.admitted and not ledger.traveling.has(number) { 1 } else { 0 }
}

spec fn times_reported(reports: [Report], number: Int) -> Int {
  reports.count(
    report => report is :delivered(load, _) | :missing(load, _) and load == :carton(number)
  )
}

spec fn follows_layout(place: layout.Zone, zone: Belief) -> Bool {
  match zone.passage?.release else :waiting {
    :waiting => true
    :into(next) => place.next.has(next)
    :out => place.next.is_empty()
  }
}

// Where a load goes from a zone. At a divert, a carton takes the first branch that leads to its
// exit, and none until it has one. Anything else goes straight on.
spec fn route_of(line: Layout, book: Ledger, load: Load, id: Int) -> ZoneId? {
  next = (try line.zones.get(id)).next
  if next.size > 1 and load is :carton(number) {
    exit = try book.traveling.get(number)?.exit
    next.first_where(fed => line.leads_to(fed, exit))
  } else {
    next.first()
  }
}

// A carton is delivered only from an exit's beam, and if it was given an exit, only from that one.
spec fn is_delivered_rightly(before: Controller, report: Report) -> Bool {
  :delivered(load, exit) = report else return true
  load is :carton(number)
    and before.ledger.traveling.get(number) is some(ticket)
    and (ticket.exit else exit) == exit
    and exit < before.zones.size
    and before.line.zones[exit].next.is_empty()
    and before.zones[exit].passage?.load == load
}

// The motors, the releases and the jams are all as they should be.
pub spec fn has_reacted(controller: Controller) -> Bool {
  every id in 0..controller.zones.size {
    is_driven_safely(controller, id)
      and is_still_if_jammed(controller, id)
      and runs_when_needed(controller, id)
      and waits_for_a_reason(controller, id)
      and is_jammed_if_overdue(controller.zones, id)
  }
}
