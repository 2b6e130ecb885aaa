// What the proofs of several steps or commands need.
part of controller

// No report has been taken back.
spec fn keeps_reports(earlier: [Report], later: [Report]) -> Bool {
  every report in earlier { later.has(report) }
}

// No new report is a `delivered` or a `rerouted`, so a step owes nothing to the rules about those.
spec fn adds_no_delivery_or_rerouting(earlier: [Report], later: [Report]) -> Bool {
  every report in later {
    report is not (:delivered(_, _) | :rerouted(_, _, _, _)) or earlier.has(report)
  }
}

// A carton that was on time, and neither jammed nor missing, still is.
spec fn troubles_nobody(
  before: [Belief],
  after: [Belief],
  earlier: [Report],
  later: [Report],
) -> Bool {
  every number: Int {
    if is_untroubled(before, earlier, number) { is_untroubled(after, later, number) }
  }
}

// If a load is overdue at this beam and the beam is clear, both were so before.
spec fn has_no_new_overdue(before: Belief, after: Belief) -> Bool {
  approach = after.approach else return true
  after.passage is not none
    or approach.timing.until_overdue() > 0
    or (before.passage is none and before.approach == approach)
}

// Each zone of a carton feeds the next, so they all lead wherever the one under its front does.
proof fn leads_where_front_does(
  controller: Controller,
  number: Int,
  id: ZoneId,
  front: ZoneId,
  exit: ZoneId,
) {
  spec trail = trail_of(controller.zones, number)

  require is_tracked(controller, number)
  require id <= front < trail.size and trail[id] is not none
  require every ahead in front + 1..trail.size { trail[ahead] is none }
  require trail[front] is not none and controller.line.leads_to(front, exit)
  decreases front - id

  claim controller.line.leads_to(id, exit)

  if trail[id]?.into is some(next) {
    leads_where_front_does(controller, number, next, front, exit)
  }
}
