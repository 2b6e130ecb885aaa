// Which of its branches a divert sends a carton into.
part of controller

// The first of a divert's branches that leads to an exit and isn't full, even if it's disabled.
spec fn first_branch_not_full(line: Layout, state: Divert, exit: ZoneId?) -> ZoneId? {
  goal = try exit
  next = (try line.zones.get(state.id)).next
  next.first_where(fed => not state.full.has(fed) and line.leads_to(fed, goal))
}

// The branch that a carton takes: the first such that isn't disabled, or the first if they all are.
pub spec fn chosen_branch(line: Layout, zones: [Belief], state: Divert, exit: ZoneId?) -> ZoneId? {
  goal = try exit
  next = (try line.zones.get(state.id)).next
  next.first_where(
    fed => zones.get(fed)?.is_disabled == false
      and not state.full.has(fed)
      and line.leads_to(fed, goal)
  ) else first_branch_not_full(line, state, exit)
}

// The branches that a divert has kept are those that it would choose now.
pub spec fn has_right_branches(line: Layout, zones: [Belief], state: Divert) -> Bool {
  state.overflow_branch == chosen_branch(line, zones, state, state.overflow?.exit)
    and (state.wait is not some(wait)
      or wait.branch == chosen_branch(line, zones, state, wait.exit))
}

// A carton that is free to go never waits for a disabled branch while another is neither disabled
// nor full: if there's such a branch to where it's going, then one of those is busy.
pub proof fn waits_only_for_a_working_branch(
  controller: Controller,
  id: ZoneId,
  number: Int,
  goal: ZoneId,
) {
  spec line = controller.line
  spec zones = controller.zones
  spec state = controller.diverts[id]

  require id < zones.size and line.is_divert(id) and has_reacted(controller)
  require zones[id].passage is some(passage)
    and passage.load == :carton(number)
    and passage.release is :waiting
  require not zones[id].is_held and is_free(zones, :carton(number))
  require controller.ledger.traveling.get(number) is some(ticket)
    and (overflow_for(line, state, ticket.exit, controller.now) else ticket.exit) == goal
  require any fed in line.zones[id].next { is_working_branch(controller, id, fed, goal) }

  claim any fed in line.zones[id].next {
    is_working_branch(controller, id, fed, goal) and not is_vacant(zones[fed])
  }
}

spec fn is_working_branch(controller: Controller, id: Int, fed: ZoneId, exit: ZoneId) -> Bool {
  controller.zones.get(fed)?.is_disabled == false
    and not controller.diverts[id].full.has(fed)
    and controller.line.leads_to(fed, exit)
}
