// What the proofs of steps/deadlines.stet need.
part of controller

// Each new `missing` is for a load that was overdue at that zone's clear beam.
spec fn misses_only_overdue(zones: [Belief], earlier: [Report], later: [Report]) -> Bool {
  every report in later {
    if report is :missing(load, id) {
      earlier.has(report) or is_overdue_at_clear_beam(zones, load, id)
    }
  }
}

// Each new `missing` has left its zone at the start of a sweep.
spec fn sweeps_where_missing(zones: [Belief], earlier: [Report], later: [Report]) -> Bool {
  every report in later {
    if report is :missing(_, id) { earlier.has(report) or zones.get(id)?.swept == 0 }
  }
}
