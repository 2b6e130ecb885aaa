// A scan's step that finds the loads that have to stand still, for the steps after it.
part of controller

// A jam or a disabled zone stops every motor under its load, and so also a stray that's in front of
// it in one of its zones. One pass finds them all, since no load is stopped from further ahead.
fn Controller.stopped_loads(self) -> Set<Load> {
  claim are_the_stopped_loads(result, @zones)

  var stopped = Set<Load>()
  for zone in @zones {
    if zone.is_disabled and zone.approach is some(approach) { stopped.add(approach.load) }
    passage = zone.passage else continue
    if zone.is_disabled or passage.jam == :stopped or has_stopped_approach(zone, stopped) {
      stopped.add(passage.load)
    }
  }

  stopped
}

fn has_stopped_approach(zone: Belief, stopped: Set<Load>) -> Bool {
  zone.approach is some(approach) and stopped.has(approach.load)
}
