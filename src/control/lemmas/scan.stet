// What the proofs of scan.stet need.
part of controller

// What the steps before the releases have done, and left alone. The scan's rules about beams,
// deadlines and sweeps are already met, and no load has a new zone or a new exit.
spec fn has_only_observed(
  before: Controller,
  after: Controller,
  beams: [Bool],
  reports: [Report],
) -> Bool {
  (every id in 0..before.zones.size { is_only_observed(before, after, beams, reports, id) })
    and (every report in reports {
      is_delivered_rightly(before, beams, report)
        and is_missed_rightly(before, beams, report)
        and starts_sweep(before, after, beams, report)
        and report is not :rerouted(_, _, _, _)
    })
    and (every number, ticket in after.ledger.traveling {
      before.ledger.traveling.get(number) == ticket
    })
    and every number: Int { times_rerouted(reports, number) == 0 }
}

spec fn is_only_observed(
  before: Controller,
  after: Controller,
  beams: [Bool],
  reports: [Report],
  id: ZoneId,
) -> Bool {
  was = before.zones[id]
  now = after.zones[id]
  reports_jam(before.zones, after.zones, reports, id)
    and times_sweep(before.zones, after.zones, reports, id)
    and times_passage(before, after, id)
    and times_approach(before, after, id)
    and (keeps_zone(before, after, id) or (was.approach is none and not beams[id]))
    and (now.approach is none or now.approach?.load == was.approach?.load)
}

// What holds of the releases since they began, at `between`, also holds since the scan did.
proof fn releases_span_scan(
  before: Controller,
  between: Controller,
  after: Controller,
  reports: [Report],
) {
  require identical(between.line, before.line) and has_only_released(between, after)
  require tracks_every_carton(after) and has_same_cartons(between.ledger, after.ledger)
  require every report in reports {
    report is not :rerouted(_, _, _, _) or is_from_release(between, after, report)
  }

  require every id in 0..between.zones.size { has_freed_branches(between, id) }
  require every id in 0..between.zones.size { times_approach(before, between, id) }
  require every id in 0..between.zones.size { times_approach(between, after, id) }
  require every id, zone in before.zones {
    zone.approach is none or keeps_zone(before, between, id)
  }

  require every id, state in between.diverts { state.overflow == before.diverts[id].overflow }
  require every number, ticket in between.ledger.traveling {
    before.ledger.traveling.get(number) == ticket
  }

  require every id, zone in between.zones {
    zone.approach is none or zone.approach?.load == before.zones[id].approach?.load
  }

  // A carton can't get new time by being released into a zone that it was already heading for.
  claim every id in 0..after.zones.size { times_approach(before, after, id) } by {
    if after.zones[id].approach?.load is some(:carton(number)) {
      prove is_tracked(after, number) and trail_of(after.zones, number)[id] is not none
    }
  }

  claim every report in reports {
    is_rerouted_rightly(before, after, report) and had_no_clear_branch(before, after, report)
  } by {
    if report is :rerouted(_, id, _, _) and after.zones[id].passage?.release is some(:into(next)) {
      prove has_freed_branches(between, id)
        and (before.zones[next].approach is none or keeps_zone(before, between, next))
    }
  }
}
