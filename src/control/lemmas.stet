// Steps of the controller's proofs. The rules don't depend on what these say.
part of controller

// Releasing a carton adds a zone at the front of its trail.
proof fn front_is_extended(before: [Link?], after: [Link?], from: ZoneId, next: ZoneId) {
  require from < next < before.size == after.size
  require is_unbroken(before)
  require before[from] is some(link)
    and link.into is none
    and after[from] == Link { from: link.from, into: next }
  require after[next] == Link { from, into: none }
  require every id in 0..after.size { id == from or id == next or after[id] == before[id] }
  claim is_unbroken(after)
}

// What finding its beam clear does to a zone.
spec fn is_cleared(before: Belief, after: Belief) -> Bool {
  if before.passage is none { return after == before }
  if after.passage is not none or after.is_held != before.is_held { return false }
  was = before.approach else return after.approach is none
  after.approach is some(now)
    and now.load == was.load
    and now.from == was.from
    and now.timing.whole() == was.timing.whole()
    and now.timing.until_due() == was.timing.until_due()
    and now.timing.until_overdue() == was.timing.whole()
}

// If the rollers explain each beam that a carton has cleared, it has cleared only its rearmost.
proof fn only_tail_is_freed(before: Controller, after: Controller, beams: [Bool], number: Int) {
  spec load = Load.carton(number)

  require before.zones.size == after.zones.size == beams.size
  require identical(after.ledger, before.ledger) and is_tracked(before, number)
  require every id, zone in before.zones {
    if beams[id] { after.zones[id] == zone } else { is_cleared(zone, after.zones[id]) }
  }

  require every id, zone in before.zones {
    if not beams[id] and zone.passage?.load == load { is_due_to_clear(before, id) }
  }

  claim if any id, zone in before.zones {
    not beams[id] and zone.passage?.load == load and zone.passage?.release == :out
  } {
    is_nowhere(trail_of(after.zones, number))
  } else {
    is_tracked(after, number)
  }

  was = trail_of(before.zones, number)
  now = trail_of(after.zones, number)
  if range_list(0, beams.size)
        .first_where(id => not beams[id] and before.zones[id].passage?.load == load)
      is some(tail) {
    prove was[tail] is not none and now[tail] is none and is_joined(was, tail)
    prove every id in 0..tail { was[id] is none }
    prove every id in 0..now.size { id == tail or now[id] == was[id] } by {
      prove is_joined(was, id)
    }
  } else {
    prove now == was
  }
}

// Each zone of a carton feeds the next, so they all lead wherever the one under its front does.
proof fn leads_where_front_does(
  controller: Controller,
  number: Int,
  id: ZoneId,
  front: ZoneId,
  exit: ZoneId,
) {
  spec trail = trail_of(controller.zones, number)

  require is_tracked(controller, number)
  require id <= front < trail.size and trail[id] is not none
  require every ahead in front + 1..trail.size { trail[ahead] is none }
  require trail[front] is not none and controller.line.leads_to(front, exit)
  decreases front - id

  claim controller.line.leads_to(id, exit)

  if trail[id]?.into is some(next) {
    leads_where_front_does(controller, number, next, front, exit)
  }
}

spec fn adds_no_delivery(earlier: [Report], later: [Report]) -> Bool {
  every report in later { report is not :delivered(_, _) or earlier.has(report) }
}

spec fn misses_only_overdue(zones: [Belief], earlier: [Report], later: [Report]) -> Bool {
  every report in later {
    if report is :missing(load, id) {
      earlier.has(report) or is_overdue_at_clear_beam(zones, load, id)
    }
  }
}

// If a load is overdue at this beam and the beam is clear, both were so before.
spec fn has_no_new_overdue(before: Belief, after: Belief) -> Bool {
  approach = after.approach else return true
  after.passage is not none
    or approach.timing.until_overdue() > 0
    or (before.passage is none and before.approach == approach)
}

spec fn has_only_released(before: Controller, after: Controller) -> Bool {
  after.zones.size == before.zones.size and every id, was in before.zones {
    now = after.zones[id]
    now.passage?.load == was.passage?.load
      and now.passage?.jam == was.passage?.jam
      and now.passage?.timing == was.passage?.timing
      and (now.approach == was.approach
        or (is_vacant(was)
          and now.approach is some(approach)
          and approach.timing.until_overdue() > 0))
  }
}

// What writing a load off does to a zone, when this many strays had been found.
spec fn is_rid_of(before: Belief, after: Belief, load: Load, strays: Int) -> Bool {
  if after.approach != (if before.approach?.load == load { none } else { before.approach }) {
    return false
  }

  if before.passage?.load != load { return after.passage == before.passage }
  after.passage is some(passage)
    and passage.load is :stray(number)
    and number > strays
    and passage.timing.until_overdue() > 0
}

// A carton can't get new time by being released into a zone that it was already heading for.
proof fn is_not_released_twice(
  before: Controller,
  between: Controller,
  after: Controller,
  id: Int,
) {
  require 0 <= id < before.zones.size == between.zones.size and identical(between.line, before.line)
  require keeps_zone(before, between, id) and has_only_released(between, after)
  require tracks_every_carton(after) and identical(after.ledger, between.ledger)
  require times_approach(before, between, id) and times_approach(between, after, id)
  claim times_approach(before, after, id)

  if after.zones[id].approach?.load is some(:carton(number)) {
    prove is_tracked(after, number) and trail_of(after.zones, number)[id] is not none
  }
}

spec fn troubles_nobody(
  before: [Belief],
  after: [Belief],
  earlier: [Report],
  later: [Report],
) -> Bool {
  every number: Int {
    if is_untroubled(before, earlier, number) { is_untroubled(after, later, number) }
  }
}

spec fn are_the_stopped_loads(loads: Set<Load>, zones: [Belief]) -> Bool {
  (every load in loads { not is_free(zones, load) }) and every zone in zones {
    if zone.passage is some(passage) and passage.jam == :stopped { loads.has(passage.load) }
  }
}

// The wish's load is waiting at a zone that isn't held, and wants to go the way that it should.
spec fn is_open(controller: Controller, wish: Wish) -> Bool {
  wish.from < wish.next < controller.zones.size
    and controller.zones[wish.from].passage is some(passage)
    and passage.release is :waiting
    and not controller.zones[wish.from].is_held
    and route_of(controller.line, controller.ledger, passage.load, wish.from) == wish.next
}

spec fn are_apart(wishes: [Wish]) -> Bool {
  every i, one in wishes {
    every j, other in wishes { i == j or one.from != other.from }
  }
}
