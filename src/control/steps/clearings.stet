// A scan's step for the beams that have just cleared.
part of controller

// Handles each beam that has just cleared. A long carton that vanishes clears several at once, so
// they're all judged before anything is changed.
fn Controller.end_passages(edit self, beams: [Bool], edit reports: List<Report>) {
  proved require beams.size == @zones.size
  claim every id in 0..@zones.size { reports_jam(old @zones, @zones, [], id) }
  claim every report in reports {
    (old reports).has(report) or is_delivered_rightly(old self, beams, report)
  }

  claim every report in reports {
    (old reports).has(report) or misses_only_vanished(old self, beams, report)
  }

  claim every report in reports {
    (old reports).has(report) or report is not :rerouted(_, _, _, _)
  }

  claim every id, was in old @zones { has_no_new_overdue(was, @zones[id]) }

  claim accounts_for(old @ledger, @ledger, old reports, reports)
  claim every id, is_blocked in beams {
    if is_blocked { stays_on_beam(old self, self, id) } else { @zones[id].passage is none }
  }

  claim every id, zone in old @zones {
    if zone.approach is not none or beams[id] { keeps_zone(old self, self, id) }
  }

  claim every number: Int {
    if is_untroubled(old @zones, old reports, number)
        and clears_only_when_due(old self, beams, :carton(number)) {
      is_untroubled(@zones, reports, number)
    }
  }

  Clearings { departed, vanished } = @judge_clearings(beams)
  @clear_beams(beams, edit reports)
  @see_off(departed, edit reports)
  @write_off_vanished(vanished, edit reports)
}

// The loads that have just left by an exit, and those that have vanished from a beam.
data Clearings { departed: List<(Load, ZoneId)>, vanished: Map<Load, ZoneId> }

// Tells the loads that the rollers have carried past a beam from those that have vanished.
fn Controller.judge_clearings(self, beams: [Bool]) -> Clearings {
  proved require beams.size == @zones.size
  claim every id, zone in @zones {
    if not beams[id] and zone.passage is some(passage) {
      if not is_due_to_clear(self, id) {
        result.vanished.has(passage.load)
      } else if passage.release is :out {
        result.departed.has((passage.load, id))
      }
    }
  }

  claim every (load, id) in result.departed {
    id < beams.size
      and not beams[id]
      and is_due_to_clear(self, id)
      and @zones[id].passage is some(passage)
      and passage.load == load
      and passage.release is :out
  }

  claim every (load, exit) in result.departed {
    if is_traveling(self, load) { is_delivered_rightly(self, beams, :delivered(load, exit)) }
  }

  claim every load, _ in result.vanished { not clears_only_when_due(self, beams, load) }

  var departed = List<(Load, ZoneId)>(), vanished = Map<Load, ZoneId>()
  for id, is_blocked in beams {
    passage = @zones[id].passage else continue
    if is_blocked { continue }
    if not @could_have_passed(id, passage) {
      vanished[passage.load] = id
    } else if passage.release is :out {
      departed.push((passage.load, id))
    }
  }

  Clearings { departed, vanished }
}

// Returns whether the rollers explain why a beam has cleared. A tail passes beams in order, so they
// don't if the load is still on the beam behind, or hasn't been released.
fn Controller.could_have_passed(self, id: ZoneId, passage: Passage) -> Bool {
  if passage.from is some(behind) and @is_on_beam(passage.load, behind) { return false }
  passage.release is not :waiting and @has_turned(id) and not passage.timing.is_early()
}

// Ends the passage at each beam that has cleared, and with it any jam there.
fn Controller.clear_beams(edit self, beams: [Bool], edit reports: List<Report>) {
  proved require beams.size == @zones.size
  claim every id, was in old @zones {
    if beams[id] { @zones[id] == was } else { is_cleared(was, @zones[id]) }
  }

  claim every report in reports { (old reports).has(report) or report is :jam_cleared(_) }
  claim accounts_for(old @ledger, @ledger, old reports, reports)
  claim every number: Int {
    if is_tracked(old self, number) and clears_only_when_due(old self, beams, :carton(number)) {
      if leaves_by_exit(old self, beams, :carton(number)) {
        is_nowhere(trail_of(@zones, number))
      } else {
        is_tracked(self, number)
      }
    }
  } by {
    only_tail_is_freed(old self, self, beams, number)
  }

  for id, is_blocked in beams {
    invariant every other, zone in @zones {
      was = (old @zones)[other]
      if other < id and not beams[other] { is_cleared(was, zone) } else { zone == was }
    }

    invariant every report in reports { (old reports).has(report) or report is :jam_cleared(_) }

    if is_blocked or @zones[id].passage is none { continue }
    if @zones[id].jam() is not none { reports.push(:jam_cleared(id)) }
    @zones[id].end_passage()
  }
}

// Reports each load that has left by an exit, and counts it as delivered if it's a carton.
fn Controller.see_off(edit self, departed: [(Load, ZoneId)], edit reports: List<Report>) {
  claim every number: Int {
    @ledger.traveling.has(number)
      == ((old @ledger).traveling.has(number)
        and not departed.any(gone => gone.0 == :carton(number)))
  }

  claim adds_only_departures(old self, departed, old reports, reports)
  claim accounts_for(old @ledger, @ledger, old reports, reports)

  for done, (load, exit) in departed {
    invariant every number: Int {
      @ledger.traveling.has(number)
        == ((old @ledger).traveling.has(number)
          and not departed[..done].any(gone => gone.0 == :carton(number)))
    }

    match load {
      :carton(number) => {
        @ledger.settle(number, :delivered)
        reports.push(:delivered(load, exit))
      }
      :stray(_) => reports.push(:ejected(load, exit))
    }
  }
}

// Gives up on each of these loads, at the beam that it vanished from.
fn Controller.write_off_vanished(
  edit self,
  vanished: Map<Load, ZoneId>,
  edit reports: List<Report>,
) {
  claim every number: Int {
    if vanished.has(:carton(number)) or is_tracked(old self, number) { is_tracked(self, number) }
  }

  claim every number: Int {
    if is_untroubled(old @zones, old reports, number) and not vanished.has(:carton(number)) {
      is_untroubled(@zones, reports, number)
    }
  }

  claim adds_only_losses(vanished, old reports, reports)
  claim every id in 0..@zones.size { reports_jam(old @zones, @zones, [], id) }
  claim every id, was in old @zones { has_no_new_overdue(was, @zones[id]) }
  claim accounts_for(old @ledger, @ledger, old reports, reports)

  for load, id in vanished {
    invariant every number: Int {
      if (vanished.has(:carton(number)) or is_tracked(old self, number))
          and not _rest.has(:carton(number)) {
        is_tracked(self, number)
      }
    }

    @write_off(load, id, edit reports)
  }
}
