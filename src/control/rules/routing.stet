// Where a load may go.
part of controller

spec fn follows_layout(place: layout.Zone, zone: Belief) -> Bool {
  match zone.passage?.release else :waiting {
    :waiting => true
    :into(next) => place.next.has(next)
    :out => place.next.is_empty()
  }
}

// Where a load goes from a zone. At a divert, a carton takes its branch to its exit, or to the
// overflow's if it's due there. Anything else goes straight on.
spec fn route_of(controller: Controller, load: Load, id: Int) -> ZoneId? {
  line = controller.line
  next = (try line.zones.get(id)).next
  if next.size > 1 and load is :carton(number) {
    exit = (try controller.ledger.traveling.get(number)).exit
    state = controller.diverts[id]
    chosen_branch(
      line,
      controller.zones,
      state,
      overflow_for(line, state, exit, controller.now) else exit,
    )
  } else {
    next.first()
  }
}

// A carton is delivered only as it clears an exit's beam, when the rollers could have carried it
// past. If it was given an exit, this is that one.
spec fn is_delivered_rightly(before: Controller, beams: [Bool], report: Report) -> Bool {
  :delivered(load, exit) = report else return true
  load is :carton(number)
    and before.ledger.traveling.get(number) is some(ticket)
    and (ticket.exit else exit) == exit
    and exit < before.zones.size
    and before.line.zones[exit].next.is_empty()
    and before.zones[exit].passage?.load == load
    and beams.get(exit) == false
    and is_due_to_clear(before, exit)
}
