// A plain model of README.md's rules for diverts: which branch each load takes, with an overflow or
// without. The random shifts show it the zones before and after each scan, and it checks what each
// divert has released and reported.
import ./control/belief { Belief, Load }
import ./control/controller { Report }
import ./control/divert { Overflow }
import ./line/layout { Layout, ZoneId }

pub data Scan {
  before: [Belief],
  after: [Belief],
  reports: [Report],
  disabled: [ZoneId],
  sweeps: [ZoneId],
}

pub fn Scan.is_newly_taken(self, id: ZoneId) -> Bool {
  @after[id].approach is some(approach) and @before[id].approach?.load != approach.load
}

// A zone that a load has just been given was clear, however briefly.
fn Scan.found_clear(self, id: ZoneId) -> Bool {
  if @disabled.has(id) or @sweeps.has(id) { return false }
  @after[id].is_empty() or @is_newly_taken(id)
}

// A load is stopped by its own jam, a disabled zone, or a stopped load that shares a zone behind
// it.
pub fn is_stopped(load: Load, zones: [Belief], disabled: [ZoneId]) -> Bool {
  disabled.any(id => zones[id].is_occupied_by(load)) or zones.any(zone => {
    zone.passage?.load == load
      and (zone.jam() == :stopped
        or (zone.approach is some(behind) and is_stopped(behind.load, zones, disabled)))
  })
}

pub data Routing {
  line: Frozen<Layout>,
  exits: Map<Int, ZoneId> = Map(),  // what callers were told that each carton's exit is
  overflows: Map<ZoneId, Overflow> = Map(),
  full: Set<(ZoneId, ZoneId)> = Set(),
  waits: Map<(ZoneId, Int), Wait> = Map(),  // by the divert and the carton
}

pub data Wait { branch: ZoneId? = none, ticks: Int = 0 }

pub fn Routing.count_tick(edit self) {
  for _, edit wait in @waits { wait.ticks += 1 }
}

pub fn Routing.check(edit self, scan: Scan) {
  var due = List<Report>()
  line = copy @line
  for id, zone in line.zones {
    if zone.next.size < 2 { continue }
    for fed in zone.next {
      if scan.found_clear(fed) and @full.swap_remove((id, fed)) { due.push(:lane_free(id, fed)) }
    }

    if scan.after[id].approach?.load is some(:carton(number))
        and scan.is_newly_taken(id)
        and @overflows.has(id)
        and not @exits.has(number) {
      due.push(:needs_exit(number, id))
    }

    passage = scan.after[id].passage else continue
    was_waiting = (scan.before[id].passage?.release else :waiting) is :waiting
    match passage.load {
      :carton(number) => if was_waiting { @check_carton(scan, id, number, edit due) }
      :stray(_) => expect passage.release is :waiting or passage.release == :into(zone.next[0])
    }
  }

  reported = scan.reports.filter(is_about_overflow)
  expect reported.size == due.size and due.all(report => reported.has(report))
}

pub fn is_about_overflow(report: Report) -> Bool {
  report is :needs_exit(_, _) | :lane_full(_, _) | :lane_free(_, _) | :rerouted(_, _, _, _)
}

// The branches that lead to an exit and aren't full.
fn Routing.ways(self, id: ZoneId, exit: ZoneId?) -> List<ZoneId> {
  goal = exit else return []
  @line.zones[id].next.filter(fed => @line.leads_to(fed, goal) and not @full.has((id, fed)))
}

fn Routing.branch(self, scan: Scan, id: ZoneId, exit: ZoneId?) -> ZoneId? {
  ways = @ways(id, exit)
  ways.filter(fed => not scan.disabled.has(fed)).first() else ways.first()
}

fn Routing.check_carton(edit self, scan: Scan, id: ZoneId, number: Int, edit due: List<Report>) {
  exit = @exits.get(number)
  is_kept = scan.after[id].is_held or is_stopped(:carton(number), scan.after, scan.disabled)
  var branch = @branch(scan, id, exit)
  earlier = @waits.get((id, number)) else Wait {}
  is_clear = branch is some(fed) and scan.found_clear(fed)
  var ticks = if is_kept or is_clear or branch != earlier.branch { 0 } else { earlier.ticks }

  var new_exit: ZoneId? = none
  if @overflows.get(id) is some(overflow) {
    if branch is some(fed) and ticks >= overflow.wait {
      @full.add((id, fed))
      due.push(:lane_full(id, fed))
      (branch, ticks) = (@branch(scan, id, exit), 0)
    }

    if branch is none and (exit is not none or ticks >= overflow.wait) { new_exit = overflow.exit }
  }

  @waits[(id, number)] = Wait { branch, ticks }
  wanted = if is_kept { none } else { @branch(scan, id, new_exit else exit) }
  some(:into(next)) = scan.after[id].passage?.release else {
    // A carton passes up a clear way only for another that is switched on, and so will clear.
    working = @ways(id, new_exit else exit).filter(fed => not scan.disabled.has(fed))
    expect is_kept or working.is_empty() or not working.all(fed => scan.after[fed].is_clear())
    expect wanted is not some(fed) or not scan.after[fed].is_clear()
    return
  }

  expect wanted == next
  overflow_exit = new_exit else return
  if exit is some(own) {
    expect not @line.zones[id].next.any(fed => @line.leads_to(fed, own) and scan.found_clear(fed))
  }

  due.push(:rerouted(number, id, overflow_exit, exit))
  @exits[number] = overflow_exit
}
