// What the proofs of scan.stet need.
part of controller

// A carton can't get new time by being released into a zone that it was already heading for.
proof fn is_not_released_twice(
  before: Controller,
  between: Controller,
  after: Controller,
  id: Int,
) {
  require 0 <= id < before.zones.size == between.zones.size and identical(between.line, before.line)
  require before.zones[id].approach is none or keeps_zone(before, between, id)
  require has_only_released(between, after)
  require tracks_every_carton(after) and has_same_cartons(between.ledger, after.ledger)
  require times_approach(before, between, id) and times_approach(between, after, id)
  claim times_approach(before, after, id)

  if after.zones[id].approach?.load is some(:carton(number)) {
    prove is_tracked(after, number) and trail_of(after.zones, number)[id] is not none
  }
}

// What holds of a rerouting since the releases began also holds since the scan did.
proof fn rerouting_spans_scan(
  before: Controller,
  between: Controller,
  after: Controller,
  report: Report,
) {
  require identical(between.line, before.line) and has_only_released(between, after)
  require report is not :rerouted(_, _, _, _) or is_from_release(between, after, report)
  require every id in 0..between.zones.size { has_freed_branches(between, id) }
  require every id, zone in before.zones {
    zone.approach is none or keeps_zone(before, between, id)
  }

  require every id, state in between.diverts { state.overflow == before.diverts[id].overflow }
  require every number, ticket in between.ledger.traveling {
    before.ledger.traveling.get(number) == ticket
  }

  require every id, zone in between.zones {
    zone.approach is none or zone.approach?.load == before.zones[id].approach?.load
  }

  claim is_rerouted_rightly(before, after, report)
  claim had_no_clear_branch(before, after, report)

  if report is :rerouted(_, id, _, _) and after.zones[id].passage?.release is some(:into(next)) {
    prove has_freed_branches(between, id)
      and (before.zones[next].approach is none or keeps_zone(before, between, next))
  }
}
