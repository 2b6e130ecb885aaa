// When a load has to move, and when it has to stand still.
part of controller

// The motors, the releases, the jams and the full branches are all as they should be.
pub spec fn has_reacted(controller: Controller) -> Bool {
  every id in 0..controller.zones.size {
    is_driven_safely(controller, id)
      and is_still_if_jammed(controller, id)
      and is_still_if_disabled(controller, id)
      and runs_when_needed(controller, id)
      and waits_for_a_reason(controller, id)
      and is_jammed_if_overdue(controller.zones, id)
      and has_freed_branches(controller, id)
  }
}

// Nothing is driven off a beam unless it has been released, no jam has stopped it, and the zone
// that it's going into is running too.
spec fn is_driven_safely(controller: Controller, id: Int) -> Bool {
  passage = controller.zones[id].passage else return true
  drive = controller.drives[id]
  if not drive.is_running { return true }
  passage.jam != :stopped and match passage.release {
    :waiting => false
    :into(next) => drive.toward == next and controller.drives.get(next)?.is_running == true
    :out => true
  }
}

// If a jam has stopped the load on this beam, no motor runs in any zone that the load occupies.
spec fn is_still_if_jammed(controller: Controller, id: Int) -> Bool {
  passage = controller.zones[id].passage else return true
  passage.jam != :stopped or is_still(controller, passage.load)
}

// If this zone is disabled, its motor isn't running, and nor is any under a load that occupies it.
spec fn is_still_if_disabled(controller: Controller, id: Int) -> Bool {
  zone = controller.zones[id]
  if not zone.is_disabled { return true }
  not controller.drives[id].is_running
    and (zone.approach is not some(approach) or is_still(controller, approach.load))
    and (zone.passage is not some(passage) or is_still(controller, passage.load))
}

spec fn is_still(controller: Controller, load: Load) -> Bool {
  every id, zone in controller.zones {
    link_of(zone, load) is none or not controller.drives[id].is_running
  }
}

// Unless a load here is stopped, this motor runs just when it has one to bring in or to pass on, or
// the zone is being swept and isn't disabled.
spec fn runs_when_needed(controller: Controller, id: Int) -> Bool {
  zones = controller.zones
  if zones[id].approach is some(approach) and not is_free(zones, approach.load) { return true }
  is_running = controller.drives[id].is_running
  if zones[id].swept is not none { return is_running == not zones[id].is_disabled }
  passage = zones[id].passage else return is_running == (zones[id].approach is not none)
  not is_free(zones, passage.load)
    or is_running == match passage.release {
      :waiting => false
      :into(next) => controller.drives.get(next)?.is_running == true
      :out => true
    }
}

// A load waits on this beam only for a hold, a jam, a disabled zone, an exit to be assigned, or the
// next zone or a full branch to clear.
spec fn waits_for_a_reason(controller: Controller, id: Int) -> Bool {
  zones = controller.zones
  passage = zones[id].passage else return true
  if passage.release is not :waiting or zones[id].is_held or not is_free(zones, passage.load) {
    return true
  }

  if controller.line.zones[id].next.is_empty() { return false }
  next = route_of(controller, passage.load, id) else return true
  zones.get(next) is some(ahead) and not is_vacant(ahead)
}

// No jam or disabled zone is stopping the load. A stray may have to wait for another load's, so it
// counts as free only while they stop nothing on the line.
spec fn is_free(zones: [Belief], load: Load) -> Bool {
  every zone in zones {
    if zone.is_disabled and (zone.approach is not none or zone.passage is not none) {
      load is :carton(_) and link_of(zone, load) is none
    } else if zone.passage is some(passage) and passage.jam == :stopped {
      load is :carton(_) and passage.load != load
    } else {
      true
    }
  }
}
