// Follows cartons by their beams, and decides which motors run. It never sees the plant.
//
// Its claims are stated in the terms that rules/ defines. Those don't call this file's helpers, so
// a slip in one of the helpers can't change a rule too.
pub module

part commands
part steps/clearings
part steps/arrivals
part steps/deadlines
part steps/losses
part rules/occupying
part rules/counting
part rules/routing
part rules/branching
part rules/overflowing
part rules/driving
part rules/deadlines
part rules/sweeping
part lemmas

import ../line/layout { Layout, ZoneId }
import ../line/wiring { Drive, max_carton_length, min_carton_length }
import ./belief { Approach, Belief, Load, Passage }
import ./divert { Divert, Overflow }
import ./ledger { Ledger, Ticket }
import ./timing { Timing }

// What the controller tells its callers.
pub type Report =
  | reached(Load, ZoneId)
  | delivered(Load, exit: ZoneId)
  | missing(Load, ZoneId)
  | stray(Load, ZoneId)
  | ejected(Load, exit: ZoneId)
  | jam(Load, ZoneId)
  | jam_cleared(ZoneId)
  | ready(entry: ZoneId)
  | needs_exit(carton: Int, divert: ZoneId)
  | lane_full(divert: ZoneId, branch: ZoneId)
  | lane_free(divert: ZoneId, branch: ZoneId)
  | rerouted(carton: Int, divert: ZoneId, exit: ZoneId, was: ZoneId?)

// A caller is told the case's name.
pub type Refusal =
  | not_an_entry
  | not_a_divert
  | not_an_exit
  | unreachable
  | occupied
  | no_such_carton
  | not_jammed

pub type Controller {
  line: Frozen<Layout>,
  pub readonly now: Size = 0,             // in ticks
  pub readonly has_ticked: Bool = false,  // Whether a tick has passed since the last scan.
  pub readonly zones: List<Belief>,
  pub readonly drives: List<Drive>,
  pub readonly diverts: List<Divert>,  // One for each zone, which only a divert makes use of.
  pub readonly ledger: Ledger = Ledger(),
  pub readonly strays: Size = 0,  // How many have been found.
}
  claim @drives.size == @zones.size == @line.zones.size
  claim @diverts.size == @zones.size

  // Only a divert has an overflow, and it leads there.
  claim every id, state in @diverts {
    if state.overflow is some(overflow) {
      @line.zones[id].next.size > 1 and @line.leads_to(id, overflow.exit)
    }
  }

  claim every id, state in @diverts { state.id == id and has_right_branches(@line, @zones, state) }
  claim every id, state in @diverts {
    every fed in state.full { @line.zones[id].next.size > 1 and fed < @zones.size }
  }

  // A branch becomes full only where there's an overflow.
  claim every method {
    every id, state in @diverts {
      state.overflow is not none or every fed in state.full { (old @diverts)[id].full.has(fed) }
    }
  }

  // Only a caller sets an overflow, or removes it.
  claim every method except [set_overflow] {
    every id, state in @diverts { state.overflow == (old @diverts)[id].overflow }
  }

  // A load is released only into a zone that its own feeds, and off the line only from an exit.
  claim every id in 0..@zones.size { follows_layout(@line.zones[id], @zones[id]) }

  // A carton is never steered away from its exit: every zone that it occupies leads there.
  claim every number, ticket in @ledger.traveling {
    if ticket.exit is some(exit) {
      every id, zone in @zones {
        if link_of(zone, :carton(number)) is not none { @line.leads_to(id, exit) }
      }
    }
  }

  // No stray has a number that is still to be given out, so a new one is never taken for another.
  claim every zone in @zones {
    is_numbered_by(zone.approach?.load, @strays) and is_numbered_by(zone.passage?.load, @strays)
  }

  // Only a caller holds a zone, or lets it go.
  claim every method except [set_held] {
    every id, zone in @zones { zone.is_held == (old @zones)[id].is_held }
  }

  // Only a caller disables a zone, or enables it.
  claim every method except [set_disabled] {
    every id, zone in @zones { zone.is_disabled == (old @zones)[id].is_disabled }
  }

  // Nothing is admitted or released into a disabled zone.
  claim every method {
    every id, zone in @zones {
      if zone.is_disabled and zone.approach is some(approach) {
        (old @zones)[id].approach?.load == approach.load
      }
    }
  }

  // A load's whole time to reach a beam is the zone's length and 20 cm.
  claim every id, zone in @zones {
    if zone.approach is some(approach) { approach.timing.whole() == @line.zones[id].length + 20 }
  }

  // Only running rollers use up a carton's time. It gets more only from a retry, or when a stray
  // clears the beam ahead of it.
  claim every method except [count_tick, retry] {
    every id in 0..@zones.size {
      times_passage(old self, self, id) and times_approach(old self, self, id)
    }
  }

  // Only a scan starts or ends a sweep, and only running rollers bring its end nearer.
  claim every method except [
    count_tick,
    scan,
    begin_passages,
    find_stray,
    end_sweeps,
    check_deadlines,
    start_sweep,
  ] {
    every id, zone in @zones { zone.swept == (old @zones)[id].swept }
  }

  // Only a retry restarts a load that a jam has stopped.
  claim every method except [retry] {
    every id, zone in @zones {
      if (old @zones)[id].passage?.jam == :stopped and zone.passage is some(passage) {
        passage.jam == :stopped
      }
    }
  }

  // Only a caller changes a carton's exit, or a scan that reroutes it. `scan` claims when it may.
  claim every method except [assign, scan, release_waiting_loads, grant, reroute_if_due] {
    every number, ticket in @ledger.traveling {
      ((old @ledger).traveling.get(number) else ticket) == ticket
    }
  }

  claim every method { identical(@line, old @line) }

  // A refusal changes nothing.
  claim every method { succeeds or identical(self, old self) }

  // The exceptions are steps of a scan, which has made this true again by the time that it ends.
  claim every method except [see_off, write_off, find_stray] {
    if tracks_every_carton(old self) { tracks_every_carton(self) }
  }

  // Only a beam that clears takes a zone from a traveling carton.
  claim every method except [scan, end_passages] {
    every id in 0..@zones.size { keeps_zone(old self, self, id) }
  }

  // Only a beam that clears ends a load's stay on it, or unlatches a jam.
  claim every method except [scan, end_passages] {
    every id in 0..@zones.size { stays_on_beam(old self, self, id) }
  }

  // Only a beam that is blocked begins one.
  claim every method except [scan, begin_passages, find_stray] {
    every id, zone in @zones { zone.passage is none or (old @zones)[id].passage is not none }
  }

  // A zone is given to a load only when that's admitted or released.
  claim every method except [admit, scan, release_waiting_loads, grant, release] {
    every id, zone in @zones {
      zone.approach is none or zone.approach?.load == (old @zones)[id].approach?.load
    }
  }

  // A carton begins to travel only when it's admitted.
  claim every method except [admit] {
    every number, _ in @ledger.traveling { (old @ledger).traveling.has(number) }
  }

pub fn Controller.new(line: Frozen<Layout>) -> Controller {
  claim tracks_every_carton(result) and has_reacted(result)

  size = line.zones.size
  Controller {
    line,
    zones: List.filled(size, Belief()),
    drives: List.filled(size, Drive {}),
    diverts: List.filled_by(size, id => Divert(id)),
  }
}

// Returns a load's zones, from its tail to its front.
pub fn Controller.zones_occupied_by(self, load: Load) -> List<ZoneId> {
  claim every id: ZoneId {
    result.has(id) == (id < @zones.size and link_of(@zones[id], load) is not none)
  }

  claim result.is_sorted()

  var occupied = List<ZoneId>()
  for id, zone in @zones {
    if zone.is_occupied_by(load) { occupied.push(id) }
  }

  occupied
}

// Call it as a zone is given to a load. An overflow won't wait for ever for a carton's exit.
fn Controller.ask_for_exit(self, id: ZoneId, edit reports: List<Report>) {
  if @diverts[id].overflow is not none
      and @zones[id].approach?.load is some(:carton(number))
      and @ledger.ticket(number).exit is none {
    reports.push(:needs_exit(number, id))
  }
}

// Notes that a tick has passed with the drives as they are.
pub fn Controller.count_tick(edit self) {
  claim @has_ticked
  claim every id, was in old @zones {
    distance = if @drives[id].is_running { 1 } else { 0 }
    has_run(was.approach?.timing, @zones[id].approach?.timing, distance)
      and has_run(was.passage?.timing, @zones[id].passage?.timing, distance)
      and @zones[id].swept == was.swept.map(swept => swept + distance)
  }

  @now += 1
  @has_ticked = true
  for id, drive in @drives {
    if drive.is_running { @zones[id].count_drive() }
  }
}

// Reads the beams, and sets the drives. Call it after each tick, and after any other change.
pub fn Controller.scan(edit self, beams: [Bool]) -> List<Report> {
  require beams.size == @zones.size
  proved require tracks_every_carton(self)

  // A zone whose beam is blocked is never believed clear, and a clear beam has no jam.
  claim every id, is_blocked in beams { (@zones[id].passage is not none) == is_blocked }

  // A carton keeps each zone, and a jam stays latched, for as long as the beam is blocked.
  claim every id, is_blocked in beams {
    if is_blocked { stays_on_beam(old self, self, id) }
  }

  // It also keeps the zone that it was admitted or released into, whose beam it has yet to reach.
  claim every id, zone in old @zones {
    if zone.approach is not none or beams[id] { keeps_zone(old self, self, id) }
  }

  // Each carton that stops traveling is reported once, and as delivered only at its exit.
  claim accounts_for(old @ledger, @ledger, [], result)
  claim every report in result { is_delivered_rightly(old self, beams, report) }

  // No load is given up for being late while a stray hides its beam, or as the stray goes.
  claim every report in result { is_missed_rightly(old self, beams, report) }

  // A zone is swept when a load is given up for being late there, and only then.
  claim every report in result { starts_sweep(old self, self, beams, report) }
  claim every id in 0..@zones.size { times_sweep(old @zones, @zones, result, id) }

  // A carton's exit changes only with one `rerouted`, as a divert releases it toward its overflow.
  claim reports_new_exits(old @ledger, @ledger, [], result)
  claim every report in result { is_rerouted_rightly(old self, self, report) }

  // A carton is never rerouted while a branch to its own exit is believed clear.
  claim every report in result { had_no_clear_branch(old self, self, report) }

  claim has_reacted(self) and not @has_ticked
  claim every id in 0..@zones.size { reports_jam(old @zones, @zones, result, id) }
  claim every id in 0..@zones.size { is_recognized(old self, self, id) }

  // A carton that is neither late nor early is never jammed or lost.
  claim every number: Int {
    if is_untroubled(old @zones, [], number)
        and clears_only_when_due(old self, beams, :carton(number)) {
      is_untroubled(@zones, result, number)
    }
  }

  var reports = List<Report>()
  busy_entries = @line.entries.filter(id => not @zones[id].is_clear())
  @end_passages(beams, edit reports)
  @begin_passages(beams, edit reports)
  prove every id, zone in @zones {
    if zone.passage is some(passage) and passage.load is :carton(_) and passage.jam == :stopped {
      is_stopped_at(old @zones, passage.load, id)
    }
  }

  @end_sweeps()
  @check_deadlines(edit reports)
  prove every id in 0..@zones.size { reports_jam(old @zones, @zones, reports, id) }
  prove every report in reports { starts_sweep(old self, self, beams, report) }
  prove every id in 0..@zones.size { times_sweep(old @zones, @zones, reports, id) }
  stopped = @stopped_loads()
  @watch_diverts(stopped, edit reports)
  spec checked = self
  prove every id in 0..@zones.size { has_freed_branches(self, id) } by {
    prove is_watched(self, stopped, id)
  }

  prove every number, ticket in @ledger.traveling { (old @ledger).traveling.get(number) == ticket }
  prove every id in 0..@zones.size { times_approach(old self, self, id) }
  prove every id, zone in old @zones { zone.approach is none or keeps_zone(old self, self, id) }
  prove every id, zone in @zones {
    zone.approach is none or zone.approach?.load == (old @zones)[id].approach?.load
  }

  prove every report in reports { report is not :rerouted(_, _, _, _) }
  prove every number: Int { times_rerouted(reports, number) == 0 }
  @release_waiting_loads(stopped, edit reports)
  prove reports_new_exits(old @ledger, @ledger, [], reports)
  prove every report in reports {
    is_rerouted_rightly(old self, self, report) and had_no_clear_branch(old self, self, report)
  } by {
    rerouting_spans_scan(old self, checked, self, report)
  }

  prove every id in 0..@zones.size { times_approach(old self, self, id) } by {
    is_not_released_twice(old self, checked, self, id)
  }

  prove every id in 0..@zones.size { reports_jam(old @zones, @zones, reports, id) }
  @set_drives(stopped)
  for id in busy_entries {
    invariant every other in 0..@zones.size { reports_jam(old @zones, @zones, reports, other) }

    if @zones[id].is_clear() { reports.push(:ready(id)) }
  }

  @has_ticked = false
  reports
}

// Returns whether a zone's rollers have turned since its beam was last read.
fn Controller.has_turned(self, id: ZoneId) -> Bool { @has_ticked and @drives[id].is_running }

fn Controller.is_on_beam(self, load: Load, id: ZoneId) -> Bool { @zones[id].passage?.load == load }

// A load is released with its front on one beam, a whole zone away from the next.
fn Controller.approach_timing(self, id: ZoneId) -> Timing {
  length = @line.zones[id].length
  Timing(length, length)
}

// A jam or a disabled zone stops every motor under its load, and so also a stray that's in front of
// it in one of its zones. One pass finds them all, since no load is stopped from further ahead.
fn Controller.stopped_loads(self) -> Set<Load> {
  claim are_the_stopped_loads(result, @zones)

  var stopped = Set<Load>()
  for zone in @zones {
    if zone.is_disabled and zone.approach is some(approach) { stopped.add(approach.load) }
    passage = zone.passage else continue
    if zone.is_disabled or passage.jam == :stopped or has_stopped_approach(zone, stopped) {
      stopped.add(passage.load)
    }
  }

  stopped
}

fn has_stopped_approach(zone: Belief, stopped: Set<Load>) -> Bool {
  zone.approach is some(approach) and stopped.has(approach.load)
}

// This comes before the releases, so that it sees a branch that is clear only until one of them.
fn Controller.watch_diverts(edit self, stopped: Set<Load>, edit reports: List<Report>) {
  claim every id in 0..@zones.size { is_watched(self, stopped, id) }
  claim adds_only_lanes(old reports, reports)
  claim accounts_for(old @ledger, @ledger, old reports, reports)

  for id in 0..@zones.size {
    invariant every done in 0..id { is_watched(self, stopped, done) }

    if not @line.is_divert(id) { continue }
    @free_branches(id, edit reports)
    @time_wait(id, stopped, edit reports)
  }
}

fn Controller.free_branches(edit self, id: ZoneId, edit reports: List<Report>) {
  proved require id < @zones.size
  claim has_freed_branches(self, id)
  claim every other, was in old @diverts { other == id or identical(@diverts[other], was) }
  claim adds_only_lanes(old reports, reports)
  claim accounts_for(old @ledger, @ledger, old reports, reports)

  freed = @diverts[id].full.filter(fed => @zones[fed].is_clear())

  for branch in freed {
    invariant every fed in @diverts[id].full {
      (old @diverts)[id].full.has(fed) and (_rest.has(fed) or not freed.has(fed))
    }

    @diverts[id].set_free(@line, @zones, branch, @now)
    reports.push(:lane_free(id, branch))
  }
}

// A branch that a carton has waited too long for is full. Its wait then starts again, for the next.
fn Controller.time_wait(edit self, id: ZoneId, stopped: Set<Load>, edit reports: List<Report>) {
  proved require id < @zones.size and @line.is_divert(id) and has_freed_branches(self, id)
  claim is_watched(self, stopped, id)
  claim every other, was in old @diverts { other == id or identical(@diverts[other], was) }
  claim adds_only_lanes(old reports, reports)
  claim accounts_for(old @ledger, @ledger, old reports, reports)

  number = @waiting_carton(id, stopped) else return @diverts[id].end_wait()
  @diverts[id].wait_for(@line, @zones, @ledger.ticket(number).exit, @now)
  branch = @diverts[id].wait?.branch else return
  if @zones[branch].is_clear() {
    @diverts[id].restart_wait(@now)
  } else if @diverts[id].has_waited(@now) {
    @diverts[id].set_full(@line, @zones, branch, @now)
    reports.push(:lane_full(id, branch))
  }
}

fn Controller.waiting_carton(self, id: ZoneId, stopped: Set<Load>) -> Int? {
  passage = try @zones[id].passage
  if passage.load is :carton(number) and @may_release(id, passage, stopped) { number } else { none }
}

// Returns whether the load on a beam is waiting, and only for a way to go.
fn Controller.may_release(self, id: ZoneId, passage: Passage, stopped: Set<Load>) -> Bool {
  passage.release is :waiting and not @zones[id].is_held and not stopped.has(passage.load)
}

// A load at `from` that wants to go on into `next`, and has waited since a tick.
data Wish { from: ZoneId, next: ZoneId, since: Int }

// Where two loads want the same zone, the one that reached its beam first goes first.
fn Controller.release_waiting_loads(edit self, stopped: Set<Load>, edit reports: List<Report>) {
  proved require are_the_stopped_loads(stopped, @zones)
  proved require tracks_every_carton(self)
  proved require every id in 0..@zones.size { is_watched(self, stopped, id) }
  claim are_the_stopped_loads(stopped, @zones)
  claim has_only_released(old self, self) and has_same_cartons(old @ledger, @ledger)
  claim every id in 0..@zones.size { waits_for_a_reason(self, id) }
  claim every id in 0..@zones.size { has_freed_branches(self, id) }
  claim accounts_for(old @ledger, @ledger, old reports, reports)
  claim reports_new_exits(old @ledger, @ledger, old reports, reports)
  claim keeps_reports(old reports, reports)
  claim every report in reports {
    (old reports).has(report) or is_from_release(old self, self, report)
  }

  var wishes = List<Wish>()
  for id in 0..@zones.size {
    invariant every wish in wishes { wish.from < id and is_open(self, wish) }
    invariant every wish in wishes { knows_exit(self, wish.from) }
    invariant every other in id..@zones.size { @zones[other] == (old @zones)[other] }
    invariant are_apart(wishes)
    invariant has_only_released(old self, self)
    invariant every other in 0..id {
      waits_for_a_reason(self, other) or wishes.any(wish => wish.from == other)
    }

    invariant every number: Int { trail_of(@zones, number) == trail_of(old @zones, number) }

    passage = @zones[id].passage else continue
    if not @may_release(id, passage, stopped) { continue }
    if @line.is_exit(id) {
      @zones[id].release_out()
    } else if @way_on(passage.load, id) is some(next) and @zones[next].is_clear() {
      wishes.push(Wish { from: id, next, since: passage.since })
    }
  }

  wishes.sort_by(wish => wish.since)
  for done, wish in wishes {
    invariant every at in done..wishes.size { is_open(self, wishes[at]) }
    invariant every at in done..wishes.size { knows_exit(self, wishes[at].from) }
    invariant every at in done..wishes.size {
      if @zones[wishes[at].from].passage?.load is some(:carton(number)) {
        not has_new_ticket(old @ledger, @ledger, number)
      }
    }

    invariant tracks_every_carton(self) and has_same_cartons(old @ledger, @ledger)
    invariant accounts_for(old @ledger, @ledger, old reports, reports)
    invariant reports_new_exits(old @ledger, @ledger, old reports, reports)
    invariant keeps_reports(old reports, reports)
    invariant every report in reports {
      (old reports).has(report) or is_from_release(old self, self, report)
    }

    invariant has_only_released(old self, self)
    invariant every id in 0..@zones.size {
      waits_for_a_reason(self, id) or any at in done..wishes.size { wishes[at].from == id }
    }

    if not @zones[wish.next].is_clear() { continue }
    spec between = self
    spec earlier = reports
    @grant(wish, edit reports)
    prove every report in reports {
      if not (old reports).has(report) { is_from_release(old self, self, report) }
    } by {
      prove if earlier.has(report) {
        is_from_release(old self, between, report)
      } else {
        is_from_release(between, self, report)
      }

      releases_add_up(old self, between, self, wish.from, report)
    }
  }
}

fn Controller.grant(edit self, wish: Wish, edit reports: List<Report>) {
  proved require is_open(self, wish) and is_vacant(@zones[wish.next])
  proved require tracks_every_carton(self)
  proved require knows_exit(self, wish.from) and has_freed_branches(self, wish.from)
  claim has_only_released(old self, self) and has_same_cartons(old @ledger, @ledger)
  claim @zones[wish.from].passage?.release == :into(wish.next)
  claim every id, zone in @zones { id == wish.from or zone.passage == (old @zones)[id].passage }
  claim reroutes_only_at(old self, @ledger, wish.from)
  claim every id in 0..@zones.size {
    if waits_for_a_reason(old self, id) { waits_for_a_reason(self, id) }
  }

  claim accounts_for(old @ledger, @ledger, old reports, reports)
  claim reports_new_exits(old @ledger, @ledger, old reports, reports)
  claim keeps_reports(old reports, reports)
  claim every report in reports {
    (old reports).has(report) or is_from_release(old self, self, report)
  }

  @reroute_if_due(wish.from, edit reports)
  @release(wish)
  @ask_for_exit(wish.next, edit reports)
}

// Call it only as the load on this beam is released. Until then, it may still go its own way.
fn Controller.reroute_if_due(edit self, id: ZoneId, edit reports: List<Report>) {
  proved require @zones.get(id)?.passage is some(passage)
    and passage.release is :waiting
    and route_of(self, passage.load, id) is not none
  proved require tracks_every_carton(self) and knows_exit(self, id)
  claim not is_due_to_overflow(self, id)
  claim reroutes_only_at(old self, @ledger, id) and has_same_cartons(old @ledger, @ledger)
  claim accounts_for(old @ledger, @ledger, old reports, reports)
  claim reports_new_exits(old @ledger, @ledger, old reports, reports)
  claim if @zones[id].passage is some(passage) {
    route_of(self, passage.load, id) == route_of(old self, passage.load, id)
  }

  some(:carton(number)) = @zones[id].passage?.load else return
  exit = @diverts[id].overflow_due(@now) else return
  proof waits_at_front(self, number, id)
  prove every other, zone in @zones {
    if link_of(zone, :carton(number)) is not none { @line.leads_to(other, exit) }
  } by {
    leads_where_front_does(self, number, other, id, exit)
  }

  reports.push(:rerouted(number, id, exit, @ledger.ticket(number).exit))
  @ledger.assign(number, exit)
}

fn Controller.release(edit self, wish: Wish) {
  proved require is_open(self, wish)
  proved require is_vacant(@zones[wish.next]) and not is_due_to_overflow(self, wish.from)
  claim has_only_released(old self, self)
  claim @zones[wish.next].approach?.load == @zones[wish.from].passage?.load
  claim every id, zone in @zones {
    if id == wish.from {
      zone.passage?.release == :into(wish.next)
    } else {
      zone.passage == (old @zones)[id].passage
    }
  }

  claim every id in 0..@zones.size {
    if waits_for_a_reason(old self, id) { waits_for_a_reason(self, id) }
  }

  Wish { from, next, .. } = wish
  proof route_leads_to_exit(self, wish)
  timing = @approach_timing(next)
  @zones.edit_two(from, next, (zone, ahead) => zone.release_into(from, edit ahead, next, timing))
  prove every number: Int {
    if is_tracked(old self, number) { is_tracked(self, number) }
  } by {
    before = trail_of(old @zones, number)
    after = trail_of(@zones, number)
    if @zones[from].passage?.load == :carton(number) {
      front_is_extended(before, after, from, next)
    } else {
      prove after == before
    }
  }
}

// Returns the zone that a load should take next, or none if it's at a divert and has no way to go.
// A stray goes straight on.
fn Controller.way_on(self, load: Load, id: ZoneId) -> ZoneId? {
  proved require @zones.get(id)?.passage?.load == load
    and not @line.is_exit(id)
    and knows_exit(self, id)
  claim result == route_of(self, load, id)

  next = @line.zones[id].next
  if next.size == 1 or load is :stray(_) { next[0] } else { @diverts[id].wanted_branch(@now) }
}

// A zone that is passing a load on runs in step with the next, so all the zones under a long carton
// start and stop together. That's why this works upstream.
fn Controller.set_drives(edit self, stopped: Set<Load>) {
  proved require are_the_stopped_loads(stopped, @zones)
  claim every id in 0..@zones.size { is_driven_safely(self, id) and is_still_if_jammed(self, id) }
  claim every id in 0..@zones.size { is_still_if_disabled(self, id) }
  claim every id in 0..@zones.size { runs_when_needed(self, id) }

  for id in reverse 0..@zones.size {
    invariant every done in id..@zones.size {
      @drives[done] == drive_for(@zones[done], stopped, @drives)
    }

    @drives[id] = drive_for(@zones[id], stopped, @drives)
  }
}

// If there are two loads, the one in front decides, unless the one behind is stopped.
fn drive_for(zone: Belief, stopped: Set<Load>, drives: [Drive]) -> Drive {
  if zone.is_sweeping() { return Drive { is_running: not zone.is_disabled } }
  if has_stopped_approach(zone, stopped) { return Drive {} }
  passage = zone.passage else return Drive { is_running: zone.approach is not none }
  if stopped.has(passage.load) { return Drive {} }
  match passage.release {
    :waiting => Drive {}
    :into(next) => Drive { is_running: drives[next].is_running, toward: next }
    :out => Drive { is_running: true }
  }
}
