// Steps of the controller's proofs. The rules don't depend on what these say.
part of controller

// Releasing a carton adds a zone at the front of its trail.
proof fn front_is_extended(before: [Link?], after: [Link?], from: ZoneId, next: ZoneId) {
  require from < next < before.size == after.size
  require is_unbroken(before)
  require before[from] is some(link)
    and link.into is none
    and after[from] == Link { from: link.from, into: next }
  require after[next] == Link { from, into: none }
  require every id in 0..after.size { id == from or id == next or after[id] == before[id] }
  claim is_unbroken(after)
}

// What finding its beam clear does to a zone.
spec fn is_cleared(before: Belief, after: Belief) -> Bool {
  if before.passage is none { return after == before }
  if after.passage is not none or after.is_held != before.is_held { return false }
  if after.is_disabled != before.is_disabled or after.swept != before.swept { return false }
  was = before.approach else return after.approach is none
  after.approach is some(now)
    and now.load == was.load
    and now.from == was.from
    and now.timing.whole() == was.timing.whole()
    and now.timing.until_due() == was.timing.until_due()
    and now.timing.until_overdue() == was.timing.whole()
}

// If the rollers explain each beam that a carton has cleared, it has cleared only its rearmost.
proof fn only_tail_is_freed(before: Controller, after: Controller, beams: [Bool], number: Int) {
  spec load = Load.carton(number)

  require before.zones.size == after.zones.size == beams.size
  require identical(after.ledger, before.ledger) and is_tracked(before, number)
  require every id, zone in before.zones {
    if beams[id] { after.zones[id] == zone } else { is_cleared(zone, after.zones[id]) }
  }

  require every id, zone in before.zones {
    if not beams[id] and zone.passage?.load == load { is_due_to_clear(before, id) }
  }

  claim if any id, zone in before.zones {
    not beams[id] and zone.passage?.load == load and zone.passage?.release == :out
  } {
    is_nowhere(trail_of(after.zones, number))
  } else {
    is_tracked(after, number)
  }

  was = trail_of(before.zones, number)
  now = trail_of(after.zones, number)
  if range_list(0, beams.size)
        .first_where(id => not beams[id] and before.zones[id].passage?.load == load)
      is some(tail) {
    prove was[tail] is not none and now[tail] is none and is_joined(was, tail)
    prove every id in 0..tail { was[id] is none }
    prove every id in 0..now.size { id == tail or now[id] == was[id] } by {
      prove is_joined(was, id)
    }
  } else {
    prove now == was
  }
}

// Each zone of a carton feeds the next, so they all lead wherever the one under its front does.
proof fn leads_where_front_does(
  controller: Controller,
  number: Int,
  id: ZoneId,
  front: ZoneId,
  exit: ZoneId,
) {
  spec trail = trail_of(controller.zones, number)

  require is_tracked(controller, number)
  require id <= front < trail.size and trail[id] is not none
  require every ahead in front + 1..trail.size { trail[ahead] is none }
  require trail[front] is not none and controller.line.leads_to(front, exit)
  decreases front - id

  claim controller.line.leads_to(id, exit)

  if trail[id]?.into is some(next) {
    leads_where_front_does(controller, number, next, front, exit)
  }
}

spec fn adds_no_delivery_or_rerouting(earlier: [Report], later: [Report]) -> Bool {
  every report in later {
    report is not (:delivered(_, _) | :rerouted(_, _, _, _)) or earlier.has(report)
  }
}

spec fn misses_only_overdue(zones: [Belief], earlier: [Report], later: [Report]) -> Bool {
  every report in later {
    if report is :missing(load, id) {
      earlier.has(report) or is_overdue_at_clear_beam(zones, load, id)
    }
  }
}

spec fn sweeps_where_missing(zones: [Belief], earlier: [Report], later: [Report]) -> Bool {
  every report in later {
    if report is :missing(_, id) { earlier.has(report) or zones.get(id)?.swept == 0 }
  }
}

// If a load is overdue at this beam and the beam is clear, both were so before.
spec fn has_no_new_overdue(before: Belief, after: Belief) -> Bool {
  approach = after.approach else return true
  after.passage is not none
    or approach.timing.until_overdue() > 0
    or (before.passage is none and before.approach == approach)
}

spec fn has_only_released(before: Controller, after: Controller) -> Bool {
  after.zones.size == before.zones.size and every id, was in before.zones {
    now = after.zones[id]
    now.passage?.load == was.passage?.load
      and now.is_disabled == was.is_disabled
      and now.swept == was.swept
      and now.passage?.jam == was.passage?.jam
      and now.passage?.timing == was.passage?.timing
      and (now.approach == was.approach
        or (is_vacant(was)
          and now.approach is some(approach)
          and approach.timing.until_overdue() > 0))
  }
}

// What writing a load off does to a zone, when this many strays had been found.
spec fn is_rid_of(before: Belief, after: Belief, load: Load, strays: Int) -> Bool {
  if after.approach != (if before.approach?.load == load { none } else { before.approach }) {
    return false
  }

  if after.swept != before.swept { return false }
  if before.passage?.load != load { return after.passage == before.passage }
  after.passage is some(passage)
    and passage.load is :stray(number)
    and number > strays
    and passage.timing.until_overdue() > 0
}

// A carton can't get new time by being released into a zone that it was already heading for.
proof fn is_not_released_twice(
  before: Controller,
  between: Controller,
  after: Controller,
  id: Int,
) {
  require 0 <= id < before.zones.size == between.zones.size and identical(between.line, before.line)
  require before.zones[id].approach is none or keeps_zone(before, between, id)
  require has_only_released(between, after)
  require tracks_every_carton(after) and has_same_cartons(between.ledger, after.ledger)
  require times_approach(before, between, id) and times_approach(between, after, id)
  claim times_approach(before, after, id)

  if after.zones[id].approach?.load is some(:carton(number)) {
    prove is_tracked(after, number) and trail_of(after.zones, number)[id] is not none
  }
}

spec fn troubles_nobody(
  before: [Belief],
  after: [Belief],
  earlier: [Report],
  later: [Report],
) -> Bool {
  every number: Int {
    if is_untroubled(before, earlier, number) { is_untroubled(after, later, number) }
  }
}

spec fn are_the_stopped_loads(loads: Set<Load>, zones: [Belief]) -> Bool {
  (every load in loads { not is_free(zones, load) })
    and every zone in zones { has_loads_stopped_by(loads, zone) }
}

spec fn has_loads_stopped_by(loads: Set<Load>, zone: Belief) -> Bool {
  if zone.is_disabled and zone.approach is some(approach) and not loads.has(approach.load) {
    return false
  }

  passage = zone.passage else return true
  loads.has(passage.load) or not (zone.is_disabled or passage.jam == :stopped)
}

// The wish's load is waiting at a zone that may release it, and wants to go the right way.
spec fn is_open(controller: Controller, wish: Wish) -> Bool {
  wish.from < wish.next < controller.zones.size
    and controller.zones[wish.from].passage is some(passage)
    and passage.release is :waiting
    and not controller.zones[wish.from].is_held
    and not controller.zones[wish.from].is_disabled
    and route_of(controller, passage.load, wish.from) == wish.next
}

spec fn are_apart(wishes: [Wish]) -> Bool {
  every i, one in wishes {
    every j, other in wishes { i == j or one.from != other.from }
  }
}

spec fn has_same_cartons(before: Ledger, after: Ledger) -> Bool {
  every number: Int { after.traveling.has(number) == before.traveling.has(number) }
}

spec fn keeps_reports(earlier: [Report], later: [Report]) -> Bool {
  every report in earlier { later.has(report) }
}

spec fn adds_only_lanes(earlier: [Report], later: [Report]) -> Bool {
  keeps_reports(earlier, later) and every report in later {
    earlier.has(report) or report is :lane_full(_, _) | :lane_free(_, _)
  }
}

// If this is a divert with a carton on its beam, its wait is for that carton's exit.
spec fn knows_exit(controller: Controller, id: Int) -> Bool {
  some(:carton(number)) = controller.zones.get(id)?.passage?.load else return true
  controller.line.zones[id].next.size <= 1
    or (controller.diverts[id].wait is some(wait)
      and controller.ledger.traveling.get(number) is some(ticket)
      and wait.exit == ticket.exit)
}

// The divert is up to date with its branches, and with any carton that it may release.
spec fn is_watched(controller: Controller, stopped: Set<Load>, id: Int) -> Bool {
  if not has_freed_branches(controller, id) { return false }
  passage = controller.zones[id].passage else return true
  passage.release is not :waiting
    or controller.zones[id].is_held
    or stopped.has(passage.load)
    or knows_exit(controller, id)
}

// Releases only ask for exits and reroute cartons. A rerouted one had no branch of its own, and
// has gone into a vacant zone.
spec fn is_from_release(before: Controller, after: Controller, report: Report) -> Bool {
  :rerouted(_, id, _, was) = report else return report is :needs_exit(_, _)
  is_rerouted_rightly(before, after, report)
    and before.diverts.get(id) is some(state)
    and first_branch_not_full(before.line, state, was) is none
    and after.zones.get(id)?.passage?.release is some(:into(next))
    and before.zones.get(next) is some(ahead)
    and is_vacant(ahead)
}

// A carton that hasn't been released from a beam occupies no zone beyond it.
proof fn waits_at_front(controller: Controller, number: Int, front: ZoneId) {
  require tracks_every_carton(controller)
  require controller.zones.get(front)?.passage is some(passage)
    and passage.load == :carton(number)
    and passage.release is :waiting
  claim controller.ledger.traveling.has(number)
  claim every id, zone in controller.zones {
    if id != front and link_of(zone, :carton(number)) is some(link) {
      id < front and link.into is not none
    }
  }
}

// Only the carton on this beam has a new ticket, and it isn't waiting on any other.
spec fn reroutes_only_at(before: Controller, after: Ledger, front: ZoneId) -> Bool {
  every number: Int {
    if has_new_ticket(before.ledger, after, number) {
      before.zones.get(front)?.passage?.load == :carton(number) and every id, zone in before.zones {
        id == front or zone.passage?.load != :carton(number) or zone.passage?.release != :waiting
      }
    }
  }
}

// What holds of a rerouting since the releases began also holds since the scan did.
proof fn rerouting_spans_scan(
  before: Controller,
  between: Controller,
  after: Controller,
  report: Report,
) {
  require identical(between.line, before.line) and has_only_released(between, after)
  require report is not :rerouted(_, _, _, _) or is_from_release(between, after, report)
  require every id in 0..between.zones.size { has_freed_branches(between, id) }
  require every id, zone in before.zones {
    zone.approach is none or keeps_zone(before, between, id)
  }

  require every id, state in between.diverts { state.overflow == before.diverts[id].overflow }
  require every number, ticket in between.ledger.traveling {
    before.ledger.traveling.get(number) == ticket
  }

  require every id, zone in between.zones {
    zone.approach is none or zone.approach?.load == before.zones[id].approach?.load
  }

  claim is_rerouted_rightly(before, after, report)
  claim had_no_clear_branch(before, after, report)

  if report is :rerouted(_, id, _, _) and after.zones[id].passage?.release is some(:into(next)) {
    prove has_freed_branches(between, id)
      and (before.zones[next].approach is none or keeps_zone(before, between, next))
  }
}

spec fn misses_only_vanished(before: Controller, beams: [Bool], report: Report) -> Bool {
  report is not :missing(load, _) or not clears_only_when_due(before, beams, load)
}

spec fn is_from_clearing(before: Controller, beams: [Bool], report: Report) -> Bool {
  is_delivered_rightly(before, beams, report)
    and misses_only_vanished(before, beams, report)
    and report is not :rerouted(_, _, _, _)
}

spec fn is_due_to_overflow(controller: Controller, id: Int) -> Bool {
  controller.zones.get(id)?.passage?.load is some(:carton(number))
    and controller.ledger.traveling.get(number) is some(ticket)
    and overflow_for(controller.line, controller.diverts[id], ticket.exit, controller.now)
      is not none
}

proof fn route_leads_to_exit(controller: Controller, wish: Wish) {
  require is_open(controller, wish) and not is_due_to_overflow(controller, wish.from)
  claim controller.line.zones[wish.from].next.has(wish.next)
  claim if controller.zones[wish.from].passage?.load is some(:carton(number))
      and controller.ledger.traveling.get(number)?.exit is some(exit) {
    controller.line.leads_to(wish.next, exit)
  }
}

proof fn releases_add_up(
  before: Controller,
  between: Controller,
  after: Controller,
  from: ZoneId,
  report: Report,
) {
  require identical(between.line, before.line) and identical(between.diverts, before.diverts)
  require has_only_released(before, between) and has_same_cartons(before.ledger, between.ledger)
  require has_only_released(between, after) and has_same_cartons(between.ledger, after.ledger)
  require between.zones.get(from)?.passage?.release == :waiting
  require if between.zones[from].passage?.load is some(:carton(number)) {
    not has_new_ticket(before.ledger, between.ledger, number)
  }

  require every id, zone in after.zones { id == from or zone.passage == between.zones[id].passage }
  require reroutes_only_at(between, after.ledger, from)
  require is_from_release(before, between, report) or is_from_release(between, after, report)
  claim is_from_release(before, after, report)
}
