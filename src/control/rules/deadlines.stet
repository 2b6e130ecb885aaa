// How much time a carton has, and what happens if it keeps to that or runs over.
part of controller

// A timing has come this many centimeters nearer to being due, and to being overdue.
spec fn has_run(before: Timing?, after: Timing?, distance: Int) -> Bool {
  was = before else return after is none
  after is some(now)
    and now.until_due() == was.until_due() - distance
    and now.until_overdue() == was.until_overdue() - distance
}

// It's due after this distance, and overdue 20 cm later.
spec fn is_set_for(timing: Timing, distance: Int) -> Bool {
  timing.until_due() == distance and timing.until_overdue() == distance + 20
}

// A carton that is new on this beam is due to clear it when its tail is 1 cm past. One that was
// there before has been given no more time.
spec fn times_passage(before: Controller, after: Controller, id: Int) -> Bool {
  now = after.zones[id].passage else return true
  :carton(number) = now.load else return true
  if before.zones[id].passage is some(was) {
    return was.load == now.load and now.timing == was.timing
  }

  before.ledger.traveling.get(number) is some(ticket) and is_set_for(now.timing, ticket.length + 1)
}

// A carton that is new in this zone is due at the beam after the zone's length. One that was on its
// way before is due when it was, and has been given no more time unless the beam has just cleared.
spec fn times_approach(before: Controller, after: Controller, id: Int) -> Bool {
  now = after.zones[id].approach else return true
  if now.load is :stray(_) { return true }
  length = before.line.zones[id].length
  if before.zones[id].approach is some(was) and was.load == now.load {
    if before.zones[id].passage is none or after.zones[id].passage is not none {
      return now.timing == was.timing
    }

    return now.timing.until_due() == was.timing.until_due()
      and now.timing.until_overdue() == length + 20
  }

  is_set_for(now.timing, length)
}

// Whatever is overdue in this zone has been stopped by a jam: here if it's on the beam, and else at
// the beam behind. But while a stray blocks this beam, that's only asked of a load that is still
// on the one behind.
spec fn is_jammed_if_overdue(zones: [Belief], id: Int) -> Bool {
  if zones[id].passage is some(passage)
      and passage.timing.until_overdue() <= 0
      and passage.jam != :stopped {
    return false
  }

  approach = zones[id].approach else return true
  if approach.timing.until_overdue() > 0 { return true }
  if approach.from is some(behind) and zones.get(behind)?.passage?.load == approach.load {
    return is_stopped_at(zones, approach.load, behind)
  }

  zones[id].passage?.load is some(:stray(_))
}

spec fn is_stopped_at(zones: [Belief], load: Load, id: Int) -> Bool {
  zones.get(id)?.passage is some(passage) and passage.load == load and passage.jam == :stopped
}

// No jam in this zone stops the load any more. Any other load here keeps its jam and its deadline.
spec fn restarts_only(before: Belief, after: Belief, load: Load) -> Bool {
  if before.approach?.load != load and after.approach != before.approach { return false }
  if before.passage?.load != load { return after.passage == before.passage }
  after.passage?.jam != :stopped
}

// If a jam has just stopped a carton on this beam, it's in the reports.
spec fn reports_jam(before: [Belief], after: [Belief], reports: [Report], id: ZoneId) -> Bool {
  now = after[id].passage else return true
  now.load is :stray(_)
    or now.jam != :stopped
    or is_stopped_at(before, now.load, id)
    or reports.has(:jam(now.load, id))
}

// If this beam has just been blocked with a carton on its way, it's taken for that carton if and
// only if the rollers could have brought it there.
spec fn is_recognized(before: Controller, after: Controller, id: Int) -> Bool {
  approach = before.zones[id].approach else return true
  passage = after.zones[id].passage else return true
  if before.zones[id].passage is not none or not is_traveling(after, approach.load) { return true }
  (passage.load == approach.load)
    == (before.has_ticked and before.drives[id].is_running and approach.timing.until_due() <= 0)
}

// A load is missing only if it has left a beam when it wasn't due to, or if it's overdue at a beam
// that could have shown it: one that is clear, and was at the last scan too.
spec fn is_missed_rightly(before: Controller, beams: [Bool], report: Report) -> Bool {
  :missing(load, id) = report else return true
  if not clears_only_when_due(before, beams, load) { return true }
  beams.get(id) == false and is_overdue_at_clear_beam(before.zones, load, id)
}

spec fn is_overdue_at_clear_beam(zones: [Belief], load: Load, id: Int) -> Bool {
  zones.get(id) is some(zone)
    and zone.passage is none
    and zone.approach is some(approach)
    and approach.load == load
    and approach.timing.until_overdue() <= 0
}

// The carton isn't overdue or stopped by a jam in any zone, and hasn't been reported missing.
spec fn is_untroubled(zones: [Belief], reports: [Report], number: Int) -> Bool {
  load = Load.carton(number)
  (every report in reports { not (report is :missing(lost, _) and lost == load) })
    and every zone in zones { is_on_time(zone, load) }
}

spec fn is_on_time(zone: Belief, load: Load) -> Bool {
  if zone.approach is some(approach)
      and approach.load == load
      and approach.timing.until_overdue() <= 0 {
    return false
  }

  passage = zone.passage else return true
  passage.load != load or (passage.timing.until_overdue() > 0 and passage.jam != :stopped)
}

// The carton was due to clear each beam that it just has.
spec fn clears_only_when_due(before: Controller, beams: [Bool], load: Load) -> Bool {
  every id, zone in before.zones {
    if beams.get(id) == false and zone.passage?.load == load { is_due_to_clear(before, id) }
  }
}

// The load on this beam was released, and has been driven far enough for its tail to pass, some of
// that since the last scan.
spec fn is_due_to_clear(controller: Controller, id: Int) -> Bool {
  passage = controller.zones[id].passage else return false
  if passage.from is some(behind) and controller.zones.get(behind)?.passage?.load == passage.load {
    return false
  }

  passage.release is not :waiting
    and controller.has_ticked
    and controller.drives[id].is_running
    and passage.timing.until_due() <= 0
}
