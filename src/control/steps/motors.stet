// A scan's step that decides which motors run.
part of controller

// A zone that is passing a load on runs in step with the next, so all the zones under a long carton
// start and stop together. That's why this works upstream.
fn Controller.set_drives(edit self, stopped: Set<Load>) {
  proved require are_the_stopped_loads(stopped, @zones)
  claim every id in 0..@zones.size { is_driven_safely(self, id) and is_still_if_jammed(self, id) }
  claim every id in 0..@zones.size { is_still_if_disabled(self, id) }
  claim every id in 0..@zones.size { runs_when_needed(self, id) }

  for id in reverse 0..@zones.size {
    invariant every done in id..@zones.size {
      @drives[done] == drive_for(@zones[done], stopped, @drives)
    }

    @drives[id] = drive_for(@zones[id], stopped, @drives)
  }
}

// If there are two loads, the one in front decides, unless the one behind is stopped.
fn drive_for(zone: Belief, stopped: Set<Load>, drives: [Drive]) -> Drive {
  if zone.is_sweeping() { return Drive { is_running: not zone.is_disabled } }
  if has_stopped_approach(zone, stopped) { return Drive {} }
  passage = zone.passage else return Drive { is_running: zone.approach is not none }
  if stopped.has(passage.load) { return Drive {} }
  match passage.release {
    :waiting => Drive {}
    :into(next) => Drive { is_running: drives[next].is_running, toward: next }
    :out => Drive { is_running: true }
  }
}
