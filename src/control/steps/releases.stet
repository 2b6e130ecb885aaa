// A scan's step that lets the loads on the beams go on, if they may.
part of controller

// A load at `from` that wants to go on into `next`, and has waited since a tick.
data Wish { from: ZoneId, next: ZoneId, since: Int }

// Releases each load that is free to go, off the line or into a zone that is clear.
fn Controller.release_waiting_loads(edit self, stopped: Set<Load>, edit reports: List<Report>) {
  proved require are_the_stopped_loads(stopped, @zones)
  proved require tracks_every_carton(self)
  proved require every id in 0..@zones.size { is_watched(self, stopped, id) }
  claim are_the_stopped_loads(stopped, @zones)
  claim has_only_released(old self, self) and has_same_cartons(old @ledger, @ledger)
  claim every id in 0..@zones.size { waits_for_a_reason(self, id) }
  claim every id in 0..@zones.size { has_freed_branches(self, id) }
  claim accounts_for(old @ledger, @ledger, old reports, reports)
  claim reports_new_exits(old @ledger, @ledger, old reports, reports)
  claim keeps_reports(old reports, reports)
  claim every report in reports {
    (old reports).has(report) or is_from_release(old self, self, report)
  }

  Waiting { at_exits, wishes } = @find_waiting_loads(stopped)
  @release_out(at_exits)
  @grant_in_turn(wishes, edit reports)
}

// The loads that are free to go: the exits where one may leave, and the others' wishes.
data Waiting { at_exits: List<ZoneId>, wishes: List<Wish> }

fn Controller.find_waiting_loads(self, stopped: Set<Load>) -> Waiting {
  proved require are_the_stopped_loads(stopped, @zones)
  proved require every id in 0..@zones.size { is_watched(self, stopped, id) }
  claim every id in result.at_exits { may_leave(self, id) }
  claim every wish in result.wishes { is_open(self, wish) and knows_exit(self, wish.from) }
  claim are_apart(result.wishes)
  claim every id in 0..@zones.size {
    waits_for_a_reason(self, id)
      or result.at_exits.has(id)
      or result.wishes.any(wish => wish.from == id)
  }

  var at_exits = List<ZoneId>(), wishes = List<Wish>()
  for id, zone in @zones {
    invariant every wish in wishes { wish.from < id and is_open(self, wish) }
    invariant every wish in wishes { knows_exit(self, wish.from) }
    invariant are_apart(wishes)
    invariant every other in 0..id {
      waits_for_a_reason(self, other)
        or at_exits.has(other)
        or wishes.any(wish => wish.from == other)
    }

    passage = zone.passage else continue
    if not @may_release(id, passage, stopped) { continue }
    if @line.is_exit(id) {
      at_exits.push(id)
    } else if @way_on(passage.load, id) is some(next) and @zones[next].is_clear() {
      wishes.push(Wish { from: id, next, since: passage.since })
    }
  }

  Waiting { at_exits, wishes }
}

// Returns whether the load on a beam is waiting, and only for a way to go.
fn Controller.may_release(self, id: ZoneId, passage: Passage, stopped: Set<Load>) -> Bool {
  passage.release is :waiting and not @zones[id].is_held and not stopped.has(passage.load)
}

// Returns the zone that a load should take next, or none if it's at a divert and has no way to go.
// A stray goes straight on.
fn Controller.way_on(self, load: Load, id: ZoneId) -> ZoneId? {
  proved require @zones.get(id)?.passage?.load == load
    and not @line.is_exit(id)
    and knows_exit(self, id)
  claim result == route_of(self, load, id)

  next = @line.zones[id].next
  if next.size == 1 or load is :stray(_) { next[0] } else { @diverts[id].wanted_branch(@now) }
}

// Lets the load at each of these exits leave the line.
fn Controller.release_out(edit self, exits: [ZoneId]) {
  proved require every id in exits { may_leave(self, id) }
  claim has_only_released(old self, self)
  claim every id, was in old @zones {
    if exits.has(id) {
      @zones[id].passage?.release == :out and @zones[id].approach == was.approach
    } else {
      @zones[id] == was
    }
  }

  claim every id in 0..@zones.size {
    if exits.has(id) or waits_for_a_reason(old self, id) { waits_for_a_reason(self, id) }
  }

  for done, id in exits {
    invariant has_only_released(old self, self)
    invariant every other in exits { may_leave(self, other) }
    invariant every other, was in old @zones {
      if exits[..done].has(other) {
        @zones[other].passage?.release == :out and @zones[other].approach == was.approach
      } else {
        @zones[other] == was
      }
    }

    invariant every number: Int { trail_of(@zones, number) == trail_of(old @zones, number) }

    @zones[id].release_out()
  }
}

// Where two loads want the same zone, the one that reached its beam first goes first.
fn Controller.grant_in_turn(edit self, take wishes: List<Wish>, edit reports: List<Report>) {
  proved require tracks_every_carton(self) and are_apart(wishes)
  proved require every wish in wishes { is_open(self, wish) and knows_exit(self, wish.from) }
  proved require every id in 0..@zones.size { has_freed_branches(self, id) }
  proved require every id in 0..@zones.size {
    waits_for_a_reason(self, id) or wishes.any(wish => wish.from == id)
  }

  claim has_only_released(old self, self) and has_same_cartons(old @ledger, @ledger)
  claim every id in 0..@zones.size { waits_for_a_reason(self, id) }
  claim accounts_for(old @ledger, @ledger, old reports, reports)
  claim reports_new_exits(old @ledger, @ledger, old reports, reports)
  claim keeps_reports(old reports, reports)
  claim every report in reports {
    (old reports).has(report) or is_from_release(old self, self, report)
  }

  wishes.sort_by(wish => wish.since)
  for done, wish in wishes {
    invariant every at in done..wishes.size { is_open(self, wishes[at]) }
    invariant every at in done..wishes.size { knows_exit(self, wishes[at].from) }
    invariant every at in done..wishes.size {
      if @zones[wishes[at].from].passage?.load is some(:carton(number)) {
        not has_new_ticket(old @ledger, @ledger, number)
      }
    }

    invariant tracks_every_carton(self) and has_same_cartons(old @ledger, @ledger)
    invariant accounts_for(old @ledger, @ledger, old reports, reports)
    invariant reports_new_exits(old @ledger, @ledger, old reports, reports)
    invariant keeps_reports(old reports, reports)
    invariant every report in reports {
      (old reports).has(report) or is_from_release(old self, self, report)
    }

    invariant has_only_released(old self, self)
    invariant every id in 0..@zones.size {
      waits_for_a_reason(self, id) or any at in done..wishes.size { wishes[at].from == id }
    }

    if not @zones[wish.next].is_clear() { continue }
    spec between = self
    spec earlier = reports
    @grant(wish, edit reports)
    prove every report in reports {
      if not (old reports).has(report) { is_from_release(old self, self, report) }
    } by {
      prove if earlier.has(report) {
        is_from_release(old self, between, report)
      } else {
        is_from_release(between, self, report)
      }

      releases_add_up(old self, between, self, wish.from, report)
    }
  }
}

// Releases a load into the zone that it wished for, which is clear.
fn Controller.grant(edit self, wish: Wish, edit reports: List<Report>) {
  proved require is_open(self, wish) and is_vacant(@zones[wish.next])
  proved require tracks_every_carton(self)
  proved require knows_exit(self, wish.from) and has_freed_branches(self, wish.from)
  claim has_only_released(old self, self) and has_same_cartons(old @ledger, @ledger)
  claim @zones[wish.from].passage?.release == :into(wish.next)
  claim every id, zone in @zones { id == wish.from or zone.passage == (old @zones)[id].passage }
  claim reroutes_only_at(old self, @ledger, wish.from)
  claim every id in 0..@zones.size {
    if waits_for_a_reason(old self, id) { waits_for_a_reason(self, id) }
  }

  claim accounts_for(old @ledger, @ledger, old reports, reports)
  claim reports_new_exits(old @ledger, @ledger, old reports, reports)
  claim keeps_reports(old reports, reports)
  claim every report in reports {
    (old reports).has(report) or is_from_release(old self, self, report)
  }

  @reroute_if_due(wish.from, edit reports)
  @release(wish)
  @ask_for_exit(wish.next, edit reports)
}

// Call it only as the load on this beam is released. Until then, it may still go its own way.
fn Controller.reroute_if_due(edit self, id: ZoneId, edit reports: List<Report>) {
  proved require @zones.get(id)?.passage is some(passage)
    and passage.release is :waiting
    and route_of(self, passage.load, id) is not none
  proved require tracks_every_carton(self) and knows_exit(self, id)
  claim not is_due_to_overflow(self, id)
  claim reroutes_only_at(old self, @ledger, id) and has_same_cartons(old @ledger, @ledger)
  claim accounts_for(old @ledger, @ledger, old reports, reports)
  claim reports_new_exits(old @ledger, @ledger, old reports, reports)
  claim if @zones[id].passage is some(passage) {
    route_of(self, passage.load, id) == route_of(old self, passage.load, id)
  }

  some(:carton(number)) = @zones[id].passage?.load else return
  exit = @diverts[id].overflow_due(@now) else return
  proof waits_at_front(self, number, id)
  prove every other, zone in @zones {
    if link_of(zone, :carton(number)) is not none { @line.leads_to(other, exit) }
  } by {
    leads_where_front_does(self, number, other, id, exit)
  }

  reports.push(:rerouted(number, id, exit, @ledger.ticket(number).exit))
  @ledger.assign(number, exit)
}

fn Controller.release(edit self, wish: Wish) {
  proved require is_open(self, wish)
  proved require is_vacant(@zones[wish.next]) and not is_due_to_overflow(self, wish.from)
  claim has_only_released(old self, self)
  claim @zones[wish.next].approach?.load == @zones[wish.from].passage?.load
  claim every id, zone in @zones {
    if id == wish.from {
      zone.passage?.release == :into(wish.next)
    } else {
      zone.passage == (old @zones)[id].passage
    }
  }

  claim every id in 0..@zones.size {
    if waits_for_a_reason(old self, id) { waits_for_a_reason(self, id) }
  }

  Wish { from, next, .. } = wish
  proof route_leads_to_exit(self, wish)
  timing = @approach_timing(next)
  @zones.edit_two(from, next, (zone, ahead) => zone.release_into(from, edit ahead, next, timing))
  prove every number: Int {
    if is_tracked(old self, number) { is_tracked(self, number) }
  } by {
    before = trail_of(old @zones, number)
    after = trail_of(@zones, number)
    if @zones[from].passage?.load == :carton(number) {
      front_is_extended(before, after, from, next)
    } else {
      prove after == before
    }
  }
}
