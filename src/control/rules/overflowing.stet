// When a carton may be sent to an overflow.
part of controller

// The divert's overflow exit, if a carton with this exit is due to go there.
spec fn overflow_for(line: Layout, state: Divert, exit: ZoneId?, now: Int) -> ZoneId? {
  overflow = try state.overflow
  if exit is none and now - (try state.wait).since < overflow.wait { return none }
  if first_branch_not_full(line, state, exit) is none { overflow.exit } else { none }
}

// No branch that is full at this divert is believed clear.
spec fn has_freed_branches(controller: Controller, id: Int) -> Bool {
  every fed in controller.diverts[id].full {
    controller.zones.get(fed) is some(zone) and not is_vacant(zone)
  }
}

// While the ledger went from `before` to `after`, the reports grew from `earlier` to `later`. The
// new ones name each carton whose ticket changed once, and no other, as rerouted.
spec fn reports_new_exits(
  before: Ledger,
  after: Ledger,
  earlier: [Report],
  later: [Report],
) -> Bool {
  every number: Int {
    times_rerouted(later, number) - times_rerouted(earlier, number)
      == if has_new_ticket(before, after, number) { 1 } else { 0 }
  }
}

spec fn times_rerouted(reports: [Report], number: Int) -> Int {
  reports.count(report => report is :rerouted(carton, _, _, _) and carton == number)
}

spec fn has_new_ticket(before: Ledger, after: Ledger, number: Int) -> Bool {
  before.traveling.get(number) is some(was)
    and after.traveling.get(number) is some(now)
    and now != was
}

// A rerouted carton's exit has changed as reported, to the divert's overflow exit, and that divert
// has just released it into a branch that leads there.
spec fn is_rerouted_rightly(before: Controller, after: Controller, report: Report) -> Bool {
  :rerouted(number, id, exit, was) = report else return true
  before.ledger.traveling.get(number) is some(ticket)
    and ticket.exit == was
    and was != exit
    and after.ledger.traveling.get(number) == Ticket { ..ticket, exit }
    and before.diverts.get(id)?.overflow?.exit == exit
    and after.zones.get(id)?.passage is some(passage)
    and passage.load == :carton(number)
    and passage.release is :into(next)
    and next < before.zones.size
    and before.line.leads_to(next, exit)
    and before.zones[next].approach?.load != passage.load
    and after.zones.get(next)?.approach?.load == passage.load
}

// Each branch to a rerouted carton's old exit is disabled, is being swept, has its beam blocked,
// or is still occupied by a load that was on its way there before. So none was clear, even until
// another load was released into it.
spec fn had_no_clear_branch(before: Controller, after: Controller, report: Report) -> Bool {
  :rerouted(_, id, _, some(was)) = report else return true
  id < before.zones.size and every fed in before.line.zones[id].next {
    if before.line.leads_to(fed, was) {
      after.zones.get(fed) is some(zone) and is_still_taken(before.zones[fed], zone)
    }
  }
}

spec fn is_still_taken(before: Belief, after: Belief) -> Bool {
  after.is_disabled
    or after.swept is not none
    or after.passage is not none
    or (after.approach is some(approach) and before.approach?.load == approach.load)
}
