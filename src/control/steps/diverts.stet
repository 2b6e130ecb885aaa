// A scan's step that times each divert's wait, and marks its branches full or free.
part of controller

// This comes before the releases, so that it sees a branch that is clear only until one of them.
fn Controller.watch_diverts(edit self, stopped: Set<Load>, edit reports: List<Report>) {
  claim every id in 0..@zones.size { is_watched(self, stopped, id) }
  claim every id in 0..@zones.size { has_freed_branches(self, id) }
  claim adds_only_lanes(old reports, reports)
  claim accounts_for(old @ledger, @ledger, old reports, reports)

  for id in 0..@zones.size {
    invariant every done in 0..id { is_watched(self, stopped, done) }

    if not @line.is_divert(id) { continue }
    @free_branches(id, edit reports)
    @time_wait(id, stopped, edit reports)
  }
}

fn Controller.free_branches(edit self, id: ZoneId, edit reports: List<Report>) {
  proved require id < @zones.size
  claim has_freed_branches(self, id)
  claim every other, was in old @diverts { other == id or identical(@diverts[other], was) }
  claim adds_only_lanes(old reports, reports)
  claim accounts_for(old @ledger, @ledger, old reports, reports)

  freed = @diverts[id].full.filter(fed => @zones[fed].is_clear())

  for branch in freed {
    invariant every fed in @diverts[id].full {
      (old @diverts)[id].full.has(fed) and (_rest.has(fed) or not freed.has(fed))
    }

    @diverts[id].set_free(@line, @zones, branch, @now)
    reports.push(:lane_free(id, branch))
  }
}

// A branch that a carton has waited too long for is full. Its wait then starts again, for the next.
fn Controller.time_wait(edit self, id: ZoneId, stopped: Set<Load>, edit reports: List<Report>) {
  proved require id < @zones.size and @line.is_divert(id) and has_freed_branches(self, id)
  claim is_watched(self, stopped, id)
  claim every other, was in old @diverts { other == id or identical(@diverts[other], was) }
  claim adds_only_lanes(old reports, reports)
  claim accounts_for(old @ledger, @ledger, old reports, reports)

  number = @waiting_carton(id, stopped) else return @diverts[id].end_wait()
  @diverts[id].wait_for(@line, @zones, @ledger.ticket(number).exit, @now)
  branch = @diverts[id].wait?.branch else return
  if @zones[branch].is_clear() {
    @diverts[id].restart_wait(@now)
  } else if @diverts[id].has_waited(@now) {
    @diverts[id].set_full(@line, @zones, branch, @now)
    reports.push(:lane_full(id, branch))
  }
}

fn Controller.waiting_carton(self, id: ZoneId, stopped: Set<Load>) -> Int? {
  passage = try @zones[id].passage
  if passage.load is :carton(number) and @may_release(id, passage, stopped) { number } else { none }
}
