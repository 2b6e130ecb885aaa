// When a zone is swept, and for how long.
part of controller

// A load that is missing for being late leaves its zone at the start of a sweep.
spec fn starts_sweep(before: Controller, after: Controller, beams: [Bool], report: Report) -> Bool {
  :missing(load, id) = report else return true
  not clears_only_when_due(before, beams, load) or after.zones.get(id)?.swept == 0
}

// A sweep goes on until the beam is blocked or the rollers have turned 200 cm, and no longer. A new
// one is for a load that was overdue here, and has been reported missing here.
spec fn times_sweep(before: [Belief], after: [Belief], reports: [Report], id: ZoneId) -> Bool {
  if before[id].swept is some(swept) {
    return after[id].swept == if after[id].passage is none and swept < 200 { swept } else { none }
  }

  sweeps_only_if_missing(before, after, reports, id)
}

spec fn sweeps_only_if_missing(
  before: [Belief],
  after: [Belief],
  reports: [Report],
  id: ZoneId,
) -> Bool {
  after[id].swept == before[id].swept
    or (after[id].swept == 0
      and before[id].approach is some(approach)
      and is_overdue_at_clear_beam(before, approach.load, id)
      and reports.has(:missing(approach.load, id)))
}
