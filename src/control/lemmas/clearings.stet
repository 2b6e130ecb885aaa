// What the proofs of steps/clearings.stet need.
part of controller

// What finding its beam clear does to a zone.
spec fn is_cleared(before: Belief, after: Belief) -> Bool {
  if before.passage is none { return after == before }
  if after.passage is not none or after.is_held != before.is_held { return false }
  if after.is_disabled != before.is_disabled or after.swept != before.swept { return false }
  was = before.approach else return after.approach is none
  after.approach is some(now)
    and now.load == was.load
    and now.from == was.from
    and now.timing.whole() == was.timing.whole()
    and now.timing.until_due() == was.timing.until_due()
    and now.timing.until_overdue() == was.timing.whole()
}

// The load has just cleared the beam of an exit that had released it.
spec fn leaves_by_exit(before: Controller, beams: [Bool], load: Load) -> Bool {
  any id, zone in before.zones {
    beams.get(id) == false and zone.passage?.load == load and zone.passage?.release == :out
  }
}

// If the rollers explain each beam that a carton has cleared, it has cleared only its rearmost.
proof fn only_tail_is_freed(before: Controller, after: Controller, beams: [Bool], number: Int) {
  spec load = Load.carton(number)

  require before.zones.size == after.zones.size == beams.size
  require identical(after.ledger, before.ledger) and is_tracked(before, number)
  require every id, zone in before.zones {
    if beams[id] { after.zones[id] == zone } else { is_cleared(zone, after.zones[id]) }
  }

  require every id, zone in before.zones {
    if not beams[id] and zone.passage?.load == load { is_due_to_clear(before, id) }
  }

  claim if leaves_by_exit(before, beams, load) {
    is_nowhere(trail_of(after.zones, number))
  } else {
    is_tracked(after, number)
  }

  was = trail_of(before.zones, number)
  now = trail_of(after.zones, number)
  if range_list(0, beams.size)
        .first_where(id => not beams[id] and before.zones[id].passage?.load == load)
      is some(tail) {
    prove was[tail] is not none and now[tail] is none and is_joined(was, tail)
    prove every id in 0..tail { was[id] is none }
    prove every id in 0..now.size { id == tail or now[id] == was[id] } by {
      prove is_joined(was, id)
    }
  } else {
    prove now == was
  }
}

// If this is a `missing`, its load left a beam when the rollers couldn't have carried it past.
spec fn misses_only_vanished(before: Controller, beams: [Bool], report: Report) -> Bool {
  report is not :missing(load, _) or not clears_only_when_due(before, beams, load)
}

// Each new report is an `ejected`, or a `delivered` for one of these cartons, which was traveling.
spec fn adds_only_departures(
  before: Controller,
  departed: [(Load, ZoneId)],
  earlier: [Report],
  later: [Report],
) -> Bool {
  every report in later {
    earlier.has(report)
      or report is :ejected(_, _)
      or (report is :delivered(load, exit)
        and departed.has((load, exit))
        and is_traveling(before, load))
  }
}

// Each new report is a `missing` for one of these loads, or a `stray` for what is in its place.
spec fn adds_only_losses(lost: Map<Load, ZoneId>, earlier: [Report], later: [Report]) -> Bool {
  every report in later {
    earlier.has(report)
      or report is :stray(_, _)
      or (report is :missing(load, _) and lost.has(load))
  }
}
