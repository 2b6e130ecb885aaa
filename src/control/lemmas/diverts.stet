// What the proofs of steps/diverts.stet need.
part of controller

// The divert is up to date with its branches, and with any carton that it may release.
spec fn is_watched(controller: Controller, stopped: Set<Load>, id: Int) -> Bool {
  if not has_freed_branches(controller, id) { return false }
  passage = controller.zones[id].passage else return true
  passage.release is not :waiting
    or controller.zones[id].is_held
    or stopped.has(passage.load)
    or knows_exit(controller, id)
}

// If this is a divert with a carton on its beam, its wait is for that carton's exit.
spec fn knows_exit(controller: Controller, id: Int) -> Bool {
  some(:carton(number)) = controller.zones.get(id)?.passage?.load else return true
  controller.line.zones[id].next.size <= 1
    or (controller.diverts[id].wait is some(wait)
      and controller.ledger.traveling.get(number) is some(ticket)
      and wait.exit == ticket.exit)
}

// The earlier reports are kept, and each new one is a `lane_full` or a `lane_free`.
spec fn adds_only_lanes(earlier: [Report], later: [Report]) -> Bool {
  keeps_reports(earlier, later) and every report in later {
    earlier.has(report) or report is :lane_full(_, _) | :lane_free(_, _)
  }
}
