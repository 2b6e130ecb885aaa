// A scan's step for the beams that have just been blocked.
part of controller

// Handles each beam that has just been blocked.
fn Controller.begin_passages(edit self, beams: [Bool], edit reports: List<Report>) {
  proved require beams.size == @zones.size
  claim every id in 0..@zones.size { is_recognized(old self, self, id) }
  claim every id, was in old @zones { beams[id] or @zones[id].swept == was.swept }
  claim every id, was in old @zones { has_no_new_overdue(was, @zones[id]) }
  claim every report in reports { (old reports).has(report) or report is not :missing(_, _) }
  claim troubles_nobody(old @zones, @zones, old reports, reports)
  claim every id in 0..@zones.size { reports_jam(old @zones, @zones, [], id) }
  claim adds_no_delivery_or_rerouting(old reports, reports)
  claim accounts_for(old @ledger, @ledger, old reports, reports)
  claim every id, is_blocked in beams {
    (@zones[id].passage is not none) == (is_blocked or (old @zones)[id].passage is not none)
  }

  for id, is_blocked in beams {
    if not is_blocked or @zones[id].passage is not none { continue }
    if @load_due_at(id) is some(load) {
      @zones[id].arrive(@passage_timing(load), @now)
      reports.push(:reached(load, id))
    } else {
      @find_stray(id, edit reports)
    }
  }
}

// Returns the load that the rollers could have brought to a zone's beam by now.
fn Controller.load_due_at(self, id: ZoneId) -> Load? {
  approach = try @zones[id].approach
  if @has_turned(id) and not approach.timing.is_early() { approach.load } else { none }
}

fn Controller.find_stray(edit self, id: ZoneId, edit reports: List<Report>) {
  proved require id < @zones.size
  proved require if @zones[id].passage is some(passage) { not is_traveling(self, passage.load) }

  @strays += 1
  stray = Load.stray(@strays)
  @zones[id].find_stray(stray, @passage_timing(stray), @now)
  reports.push(:stray(stray, id))
}

// A beam clears when the tail is one centimeter past it. A stray may be of any length.
fn Controller.passage_timing(self, load: Load) -> Timing {
  :carton(number) = load else return Timing(min_carton_length + 1, max_carton_length + 1)
  length = @ledger.ticket(number).length
  Timing(length + 1, length + 1)
}
