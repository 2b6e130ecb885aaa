// A scan's steps for time that has run out: a sweep's, and then a load's.
part of controller

// This comes after the beams are read, since a stray may come in a sweep's last tick.
fn Controller.end_sweeps(edit self) {
  claim every id, was in old @zones {
    zone = @zones[id]
    zone.approach == was.approach
      and zone.passage == was.passage
      and zone.swept == if was.swept is some(swept) and swept < 200 { swept } else { none }
  }

  for edit zone in @zones { zone.end_sweep_if_done() }
}

// An overdue load is jammed if a beam shows that it's still there. If none does, it's missing, and
// its zone is swept. But a beam that a stray blocks can't show it, so there it's waited for.
fn Controller.check_deadlines(edit self, edit reports: List<Report>) {
  claim troubles_nobody(old @zones, @zones, old reports, reports)
  claim every id in 0..@zones.size { is_jammed_if_overdue(@zones, id) }
  claim misses_only_overdue(old @zones, old reports, reports)
  claim sweeps_where_missing(@zones, old reports, reports)
  claim every id in 0..@zones.size { sweeps_only_if_missing(old @zones, @zones, reports, id) }
  claim every id in 0..@zones.size { reports_jam(old @zones, @zones, reports, id) }
  claim adds_no_delivery_or_rerouting(old reports, reports)
  claim accounts_for(old @ledger, @ledger, old reports, reports)

  for id in 0..@zones.size {
    invariant accounts_for(old @ledger, @ledger, old reports, reports)
    invariant if tracks_every_carton(old self) { tracks_every_carton(self) }
    invariant troubles_nobody(old @zones, @zones, old reports, reports)
    invariant every other, was in old @zones { has_no_new_overdue(was, @zones[other]) }
    invariant misses_only_overdue(old @zones, old reports, reports)
    invariant sweeps_where_missing(@zones, old reports, reports)
    invariant every other in 0..@zones.size {
      sweeps_only_if_missing(old @zones, @zones, reports, other)
    }

    invariant every other in 0..@zones.size { stays_on_beam(old self, self, other) }
    invariant every done in 0..id { is_jammed_if_overdue(@zones, done) }
    invariant every other in 0..@zones.size { reports_jam(old @zones, @zones, reports, other) }

    if @zones[id].passage is some(passage) and passage.timing.is_overdue() {
      @stop_for_jam(id, passage.load, edit reports)
    }

    approach = @zones[id].approach else continue
    if not approach.timing.is_overdue() { continue }
    if approach.from is some(behind) and @is_on_beam(approach.load, behind) {
      @stop_for_jam(behind, approach.load, edit reports)
    } else if @zones[id].passage is none {
      @write_off(approach.load, id, edit reports)
      @start_sweep(id)
    }
  }
}

fn Controller.stop_for_jam(edit self, id: ZoneId, load: Load, edit reports: List<Report>) {
  if @zones[id].jam() != :stopped { reports.push(:jam(load, id)) }
  @zones[id].stop_for_jam()
}

fn Controller.start_sweep(edit self, id: ZoneId) {
  proved require id < @zones.size and @zones[id].approach is none and @zones[id].passage is none

  @zones[id].start_sweep()
  prove every number: Int { trail_of(@zones, number) == trail_of(old @zones, number) }
}
