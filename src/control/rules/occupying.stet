// Which zones a carton occupies.
part of controller

// Each traveling carton occupies an unbroken run of zones, and no other carton occupies any. This
// is false partway through a scan, so it's a claim of the Conveyor and not of the Controller.
pub spec fn tracks_every_carton(controller: Controller) -> Bool {
  every number: Int { is_tracked(controller, number) }
}

spec fn is_tracked(controller: Controller, number: Int) -> Bool {
  trail = trail_of(controller.zones, number)
  if controller.ledger.traveling.has(number) { is_unbroken(trail) } else { is_nowhere(trail) }
}

// How a load occupies a zone: where it came from, and where it has been released into.
spec data Link { from: ZoneId?, into: ZoneId? }

spec fn link_of(zone: Belief, load: Load) -> Link? {
  if zone.passage is some(passage) and passage.load == load {
    Link { from: passage.from, into: if passage.release is :into(next) { next } else { none } }
  } else if zone.approach is some(approach) and approach.load == load {
    Link { from: approach.from, into: none }
  } else {
    none
  }
}

// A carton's trail has an item for each zone, which is none unless the carton occupies that zone.
spec fn trail_of(zones: [Belief], number: Int) -> [Link?] {
  zones.map(zone => link_of(zone, :carton(number)))
}

spec fn is_nowhere(trail: [Link?]) -> Bool {
  every id in 0..trail.size { trail[id] is none }
}

// The carton occupies some zone, and its zones are joined from its tail to its front with no gap.
spec fn is_unbroken(trail: [Link?]) -> Bool {
  not is_nowhere(trail) and every id in 0..trail.size { is_joined(trail, id) }
}

// The carton occupies the zone that it was released into from here, and none in between. Unless
// this is the zone under its tail, the same goes for the one that it came from.
spec fn is_joined(trail: [Link?], id: Int) -> Bool {
  link = trail[id] else return true
  if link.into is some(next) and not (id < next < trail.size and trail[next] is not none) {
    return false
  }

  every other in 0..trail.size {
    if trail[other] is none or other == id {
      true
    } else if other > id {
      link.into is some(next) and next <= other
    } else {
      link.from is some(behind) and other <= behind < id and trail[behind] is not none
    }
  }
}

// A carton that is still traveling occupies each zone that it did.
spec fn keeps_zone(before: Controller, after: Controller, id: Int) -> Bool {
  every number, _ in after.ledger.traveling {
    if link_of(before.zones[id], :carton(number)) is not none {
      link_of(after.zones[id], :carton(number)) is not none
    }
  }
}

// Whatever was on a zone's beam is still there, and is still jammed if it was. If it's a carton
// that is still traveling, the zone is still that carton's.
spec fn stays_on_beam(before: Controller, after: Controller, id: Int) -> Bool {
  was = before.zones[id].passage else return true
  now = after.zones[id].passage else return false
  if was.jam is not none and now.jam is none { return false }
  now.load == was.load or not (is_traveling(before, was.load) and is_traveling(after, was.load))
}

spec fn is_traveling(controller: Controller, load: Load) -> Bool {
  load is :carton(number) and controller.ledger.traveling.has(number)
}

// The zone is believed clear.
spec fn is_vacant(zone: Belief) -> Bool {
  zone.approach is none and zone.passage is none and zone.swept is none and not zone.is_disabled
}

spec fn is_numbered_by(load: Load?, strays: Int) -> Bool {
  load is not some(:stray(number)) or number <= strays
}
