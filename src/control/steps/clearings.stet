// A scan's step for the beams that have just cleared.
part of controller

// Handles each beam that has just cleared. A long carton that vanishes clears several at once, so
// they're all judged before anything is changed.
fn Controller.end_passages(edit self, beams: [Bool], edit reports: List<Report>) {
  proved require beams.size == @zones.size
  claim every id in 0..@zones.size { reports_jam(old @zones, @zones, [], id) }
  claim every report in reports {
    (old reports).has(report) or is_delivered_rightly(old self, beams, report)
  }

  claim every report in reports {
    (old reports).has(report) or misses_only_vanished(old self, beams, report)
  }

  claim every report in reports {
    (old reports).has(report) or report is not :rerouted(_, _, _, _)
  }

  claim every id, was in old @zones { has_no_new_overdue(was, @zones[id]) }

  claim accounts_for(old @ledger, @ledger, old reports, reports)
  claim every id, is_blocked in beams {
    if is_blocked { stays_on_beam(old self, self, id) } else { @zones[id].passage is none }
  }

  claim every id, zone in old @zones {
    if zone.approach is not none or beams[id] { keeps_zone(old self, self, id) }
  }

  claim every number: Int {
    if is_untroubled(old @zones, old reports, number)
        and clears_only_when_due(old self, beams, :carton(number)) {
      is_untroubled(@zones, reports, number)
    }
  }

  Clearings { departed, vanished } = @judge_clearings(beams)
  prove every (load, exit) in departed {
    if is_traveling(self, load) { is_delivered_rightly(self, beams, :delivered(load, exit)) }
  } by {
    prove follows_layout(@line.zones[exit], @zones[exit])
      and link_of(@zones[exit], load) is not none
  }

  for id, is_blocked in beams {
    invariant every other, zone in @zones {
      was = (old @zones)[other]
      if other < id and not beams[other] { is_cleared(was, zone) } else { zone == was }
    }

    invariant every report in reports { (old reports).has(report) or report is :jam_cleared(_) }

    if is_blocked or @zones[id].passage is none { continue }
    if @zones[id].jam() is not none { reports.push(:jam_cleared(id)) }
    @zones[id].end_passage()
  }

  prove every number: Int {
    if is_tracked(old self, number) and not vanished.has(:carton(number)) {
      if departed.any(gone => gone.0 == :carton(number)) {
        is_nowhere(trail_of(@zones, number))
      } else {
        is_tracked(self, number)
      }
    }
  } by {
    only_tail_is_freed(old self, self, beams, number)
  }

  for done, (load, exit) in departed {
    invariant every number: Int {
      @ledger.traveling.has(number)
        == ((old @ledger).traveling.has(number)
          and not departed[..done].any(gone => gone.0 == :carton(number)))
    }

    invariant every report in reports {
      (old reports).has(report) or is_from_clearing(old self, beams, report)
    }

    prove if is_traveling(self, load) {
      is_delivered_rightly(old self, beams, :delivered(load, exit))
    }

    @see_off(load, exit, edit reports)
  }

  for load, id in vanished {
    invariant every number: Int {
      if is_tracked(old self, number) and not _rest.has(:carton(number)) {
        is_tracked(self, number)
      }
    }

    invariant every number: Int {
      if is_untroubled(old @zones, old reports, number) and not vanished.has(:carton(number)) {
        is_untroubled(@zones, reports, number)
      }
    }

    invariant every report in reports {
      (old reports).has(report) or is_from_clearing(old self, beams, report)
    }

    @write_off(load, id, edit reports)
  }
}

// The loads that have just left by an exit, and those that have vanished from a beam.
data Clearings { departed: List<(Load, ZoneId)>, vanished: Map<Load, ZoneId> }

fn Controller.judge_clearings(self, beams: [Bool]) -> Clearings {
  proved require beams.size == @zones.size
  claim every id, zone in @zones {
    if not beams[id] and zone.passage is some(passage) {
      if not is_due_to_clear(self, id) {
        result.vanished.has(passage.load)
      } else if passage.release is :out {
        result.departed.has((passage.load, id))
      }
    }
  }

  claim every (load, id) in result.departed {
    id < beams.size
      and not beams[id]
      and is_due_to_clear(self, id)
      and @zones[id].passage is some(passage)
      and passage.load == load
      and passage.release is :out
  }

  claim every load, _ in result.vanished { not clears_only_when_due(self, beams, load) }

  var departed = List<(Load, ZoneId)>(), vanished = Map<Load, ZoneId>()
  for id, is_blocked in beams {
    passage = @zones[id].passage else continue
    if is_blocked { continue }
    if not @could_have_passed(id, passage) {
      vanished[passage.load] = id
    } else if passage.release is :out {
      departed.push((passage.load, id))
    }
  }

  Clearings { departed, vanished }
}

// Returns whether the rollers explain why a beam has cleared. A tail passes beams in order, so they
// don't if the load is still on the beam behind, or hasn't been released.
fn Controller.could_have_passed(self, id: ZoneId, passage: Passage) -> Bool {
  if passage.from is some(behind) and @is_on_beam(passage.load, behind) { return false }
  passage.release is not :waiting and @has_turned(id) and not passage.timing.is_early()
}

fn Controller.see_off(edit self, load: Load, exit: ZoneId, edit reports: List<Report>) {
  claim every report in reports {
    (old reports).has(report)
      or report is :ejected(_, _)
      or (report == :delivered(load, exit) and is_traveling(old self, load))
  }

  claim accounts_for(old @ledger, @ledger, old reports, reports)

  match load {
    :carton(number) => {
      @ledger.settle(number, :delivered)
      reports.push(:delivered(load, exit))
    }
    :stray(_) => reports.push(:ejected(load, exit))
  }
}
