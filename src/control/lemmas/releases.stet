// What the proofs of steps/releases.stet need.
part of controller

// This is an exit that may release the load on its beam.
spec fn may_leave(controller: Controller, id: ZoneId) -> Bool {
  controller.zones.get(id) is some(zone)
    and controller.line.zones[id].next.is_empty()
    and zone.passage is not none
    and not zone.is_held
    and not zone.is_disabled
}

// The wish's load is waiting at a zone that may release it, and wants to go the right way.
spec fn is_open(controller: Controller, wish: Wish) -> Bool {
  wish.from < wish.next < controller.zones.size
    and controller.zones[wish.from].passage is some(passage)
    and passage.release is :waiting
    and not controller.zones[wish.from].is_held
    and not controller.zones[wish.from].is_disabled
    and route_of(controller, passage.load, wish.from) == wish.next
}

// No two wishes are from the same beam, so granting one leaves the others open.
spec fn are_apart(wishes: [Wish]) -> Bool {
  every i, one in wishes {
    every j, other in wishes { i == j or one.from != other.from }
  }
}

// Every beam has the same load, with the same jam and time. A zone has a new load on its way only
// if it was vacant, and that one isn't overdue. So releases undo nothing that earlier steps did.
spec fn has_only_released(before: Controller, after: Controller) -> Bool {
  after.zones.size == before.zones.size and every id, was in before.zones {
    now = after.zones[id]
    now.passage?.load == was.passage?.load
      and now.is_disabled == was.is_disabled
      and now.swept == was.swept
      and now.passage?.jam == was.passage?.jam
      and now.passage?.timing == was.passage?.timing
      and (now.approach == was.approach
        or (is_vacant(was)
          and now.approach is some(approach)
          and approach.timing.until_overdue() > 0))
  }
}

// The same cartons are traveling, though their exits may have changed.
spec fn has_same_cartons(before: Ledger, after: Ledger) -> Bool {
  every number: Int { after.traveling.has(number) == before.traveling.has(number) }
}

// Releasing a carton adds a zone at the front of its trail.
proof fn front_is_extended(before: [Link?], after: [Link?], from: ZoneId, next: ZoneId) {
  require from < next < before.size == after.size
  require is_unbroken(before)
  require before[from] is some(link)
    and link.into is none
    and after[from] == Link { from: link.from, into: next }
  require after[next] == Link { from, into: none }
  require every id in 0..after.size { id == from or id == next or after[id] == before[id] }
  claim is_unbroken(after)
}

// The carton on this beam has to be rerouted before it's released.
spec fn is_due_to_overflow(controller: Controller, id: Int) -> Bool {
  controller.zones.get(id)?.passage?.load is some(:carton(number))
    and controller.ledger.traveling.get(number) is some(ticket)
    and overflow_for(controller.line, controller.diverts[id], ticket.exit, controller.now)
      is not none
}

// Unless a carton has yet to be rerouted, its wish is for a zone that leads to its own exit.
proof fn route_leads_to_exit(controller: Controller, wish: Wish) {
  require is_open(controller, wish) and not is_due_to_overflow(controller, wish.from)
  claim controller.line.zones[wish.from].next.has(wish.next)
  claim if controller.zones[wish.from].passage?.load is some(:carton(number))
      and controller.ledger.traveling.get(number)?.exit is some(exit) {
    controller.line.leads_to(wish.next, exit)
  }
}

// A carton that hasn't been released from a beam occupies no zone beyond it.
proof fn waits_at_front(controller: Controller, number: Int, front: ZoneId) {
  require tracks_every_carton(controller)
  require controller.zones.get(front)?.passage is some(passage)
    and passage.load == :carton(number)
    and passage.release is :waiting
  claim controller.ledger.traveling.has(number)
  claim every id, zone in controller.zones {
    if id != front and link_of(zone, :carton(number)) is some(link) {
      id < front and link.into is not none
    }
  }
}

// Only the carton on this beam has a new ticket, and it isn't waiting on any other.
spec fn reroutes_only_at(before: Controller, after: Ledger, front: ZoneId) -> Bool {
  every number: Int {
    if has_new_ticket(before.ledger, after, number) {
      before.zones.get(front)?.passage?.load == :carton(number) and every id, zone in before.zones {
        id == front or zone.passage?.load != :carton(number) or zone.passage?.release != :waiting
      }
    }
  }
}

// Releases only ask for exits and reroute cartons. A rerouted one had no branch of its own, and
// has gone into a vacant zone.
spec fn is_from_release(before: Controller, after: Controller, report: Report) -> Bool {
  :rerouted(_, id, _, was) = report else return report is :needs_exit(_, _)
  is_rerouted_rightly(before, after, report)
    and before.diverts.get(id) is some(state)
    and first_branch_not_full(before.line, state, was) is none
    and after.zones.get(id)?.passage?.release is some(:into(next))
    and before.zones.get(next) is some(ahead)
    and is_vacant(ahead)
}

// A report that is right for the releases so far, or for one more from the beam at `from`, is right
// for all of them together. This takes the loop that grants wishes from one to the next.
proof fn releases_add_up(
  before: Controller,
  between: Controller,
  after: Controller,
  from: ZoneId,
  report: Report,
) {
  require identical(between.line, before.line) and identical(between.diverts, before.diverts)
  require has_only_released(before, between) and has_same_cartons(before.ledger, between.ledger)
  require has_only_released(between, after) and has_same_cartons(between.ledger, after.ledger)
  require between.zones.get(from)?.passage?.release == :waiting
  require if between.zones[from].passage?.load is some(:carton(number)) {
    not has_new_ticket(before.ledger, between.ledger, number)
  }

  require every id, zone in after.zones { id == from or zone.passage == between.zones[id].passage }
  require reroutes_only_at(between, after.ledger, from)
  require is_from_release(before, between, report) or is_from_release(between, after, report)
  claim is_from_release(before, after, report)
}
