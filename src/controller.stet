// Follows cartons by their beams, and decides which motors run. It never sees the plant.
import ./belief { Approach, Belief, Load, Passage }
import ./layout { Layout, ZoneId }
import ./ledger { Ledger, Ticket }
import ./wiring { Drive }

// What the controller tells its callers.
pub type Report =
  | reached(Load, ZoneId)
  | delivered(carton: Int, exit: ZoneId)
  | ready(entry: ZoneId)

// A caller is told the case's name.
pub type Refusal = not_an_entry | not_an_exit | unreachable | occupied | no_such_carton

pub type Controller {
  line: Frozen<Layout>,
  pub readonly now: Size = 0,  // in ticks
  pub readonly zones: List<Belief>,
  pub readonly drives: List<Drive>,
  pub readonly ledger: Ledger = Ledger(),
}

pub fn Controller.new(line: Frozen<Layout>) -> Controller {
  size = line.zones.size
  Controller { line, zones: List.filled(size, Belief()), drives: List.filled(size, Drive {}) }
}

// Returns a load's zones, from its tail to its front.
pub fn Controller.zones_held_by(self, load: Load) -> List<ZoneId> {
  var held = List<ZoneId>()
  for id, zone in @zones {
    if zone.holds(load) { held.push(id) }
  }

  held
}

// Gives an entry to a new carton, and returns the carton's number.
pub fn Controller.admit(edit self, entry: ZoneId, ticket: Ticket) -> Int {
  if not @line.is_entry(entry) { fail Refusal.not_an_entry }
  if ticket.exit is some(exit) { @check_route(entry, exit) }
  if not @zones[entry].is_clear() { fail Refusal.occupied }

  number = @ledger.admit(ticket)
  @zones[entry].reserve(Approach { load: :carton(number), from: none })
  number
}

// Sets or changes a carton's exit, which has to be ahead of every zone that it holds.
pub fn Controller.assign(edit self, number: Int, exit: ZoneId) {
  front = @zones_held_by(:carton(number)).last() else fail Refusal.no_such_carton
  @check_route(front, exit)
  @ledger.assign(number, exit)
}

fn Controller.check_route(self, from: ZoneId, exit: ZoneId) {
  if not @line.is_exit(exit) { fail Refusal.not_an_exit }
  if not @line.leads_to(from, exit) { fail Refusal.unreachable }
}

// A held zone releases nothing, but a load that it has already released goes on.
pub fn Controller.set_held(edit self, id: ZoneId, is_held: Bool) { @zones[id].set_held(is_held) }

// Notes that a tick has passed with the drives as they are.
pub fn Controller.count_tick(edit self) { @now += 1 }

// Reads the beams, and sets the drives. Call it after each tick, and after any other change.
pub fn Controller.scan(edit self, beams: [Bool]) -> List<Report> {
  require beams.size == @zones.size

  var reports = List<Report>()
  busy_entries = @line.entries.filter(id => not @zones[id].is_clear())
  @end_passages(beams, edit reports)
  @begin_passages(beams, edit reports)
  @release_waiting_loads()
  @set_drives()
  for id in busy_entries {
    if @zones[id].is_clear() { reports.push(:ready(id)) }
  }

  reports
}

// Handles each beam that has just cleared.
fn Controller.end_passages(edit self, beams: [Bool], edit reports: List<Report>) {
  for id, is_blocked in beams {
    if is_blocked or @zones[id].passage is none { continue }
    passage = @zones[id].end_passage()
    if passage.release is :out {
      :carton(number) = passage.load
      @ledger.settle(number, :delivered)
      reports.push(:delivered(number, id))
    }
  }
}

// Handles each beam that has just been blocked.
fn Controller.begin_passages(edit self, beams: [Bool], edit reports: List<Report>) {
  for id, is_blocked in beams {
    if not is_blocked or @zones[id].passage is not none { continue }
    reports.push(:reached(@zones[id].arrive(@now), id))
  }
}

// Where two loads want the same zone, the one that reached its beam first goes first.
fn Controller.release_waiting_loads(edit self) {
  var wishes = List<(Int, ZoneId, ZoneId)>()
  for id in 0..@zones.size {
    passage = @zones[id].passage else continue
    if passage.release is not :waiting or @zones[id].is_held { continue }
    if @line.is_exit(id) {
      @zones[id].release_out()
    } else if @way_on(passage.load, id) is some(next) and @zones[next].is_clear() {
      wishes.push((passage.since, id, next))
    }
  }

  for (_, id, next) in wishes.sorted() {
    if not @zones[next].is_clear() { continue }
    @zones.edit_two(id, next, (zone, next_zone) => zone.release_into(id, edit next_zone, next))
  }
}

// Returns the zone that a load should take next, or none if it's at a divert and has no exit yet.
fn Controller.way_on(self, load: Load, id: ZoneId) -> ZoneId? {
  next = @line.zones[id].next
  if next.size == 1 { return next[0] }
  :carton(number) = load
  exit = try @ledger.ticket(number).exit
  @line.next_toward(id, exit) else panic("a carton's exit is ahead of it")
}

// A zone that is passing a load on runs in step with the next, so all the zones under a long carton
// start and stop together. That's why this works upstream.
fn Controller.set_drives(edit self) {
  for id in reverse 0..@zones.size {
    zone = @zones[id]
    @drives[id] = match zone.passage?.release {
      some(:waiting) => Drive {}
      some(:into(next)) => Drive { is_running: @drives[next].is_running, toward: next }
      some(:out) => Drive { is_running: true }
      none => Drive { is_running: zone.approach is not none }
    }
  }
}
