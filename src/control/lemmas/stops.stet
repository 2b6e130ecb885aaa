// What the proofs of steps/stops.stet need.
part of controller

// The set has every load that a jam or a disabled zone stops directly, and none that is free. It
// may also have strays that wait for one of those.
spec fn are_the_stopped_loads(loads: Set<Load>, zones: [Belief]) -> Bool {
  (every load in loads { not is_free(zones, load) })
    and every zone in zones { has_loads_stopped_by(loads, zone) }
}

// The set has each load that this zone stops, by being disabled or by a jam on its beam.
spec fn has_loads_stopped_by(loads: Set<Load>, zone: Belief) -> Bool {
  if zone.is_disabled and zone.approach is some(approach) and not loads.has(approach.load) {
    return false
  }

  passage = zone.passage else return true
  loads.has(passage.load) or not (zone.is_disabled or passage.jam == :stopped)
}
