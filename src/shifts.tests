// Plays long random shifts on random lines, and after each action and tick compares what the
// controller believes and reports with what the plant really did.
import random { Rng }
import ./control/belief { Approach, Belief, Load }
import ./control/divert { Overflow }
import ./control/ledger { Ticket }
import ./conveyor { Conveyor, News }
import ./divert_model { Routing, Scan, is_about_overflow, is_stopped }
import ./line/layout { Layout, ZoneId }
import ./plant { Carton, Label }

// Few lengths, and close to each other, so that fronts and tails often meet beams in the same tick.
const zone_lengths = [20, 21, 30, 60, 100]
pub const carton_lengths = [10, 19, 20, 21, 29, 30, 40, 59, 60, 130, 300]

pub fn pick<T: Copy>(edit rng: Rng, choices: [T]) -> T { choices[rng.below(choices.size)] }

pub fn random_layout(edit rng: Rng) -> Text {
  size = 1 + rng.below(10)
  var text = ""
  for id in 0..size {
    text.add("z{id} {pick(edit rng, zone_lengths)}")
    for fed in id + 1..min(id + 4, size) {
      if rng.below(10) < if fed == id + 1 { 7 } else { 3 } { text.add(" z{fed}") }
    }

    text.add("\n")
  }

  text
}

pub fn exits_from(line: Layout, id: ZoneId) -> List<ZoneId> {
  next = line.zones[id].next
  if next.is_empty() { [id] } else { next.flat_map(fed => exits_from(line, fed)) }
}

// `harmless` has only slips that are within the tolerance, and `long_slips` only slips of up to
// 220 cm, one at a time. `stuck_strays` has only strays that stay where they're dropped until
// they're lifted off.
table Faults   | drops_in_four: Int {
  harmless     | 0
  long_slips   | 0
  stuck_strays | 2
  any          | 1
}

type Shift {
  rng: Rng,
  faults: Faults,
  conveyor: Conveyor,
  zones_before: List<Belief>,         // as they were at the last check
  cartons_before: List<Carton> = [],  // likewise
  routing: Routing,
  disabled: List<ZoneId> = [],
  busy_entries: List<ZoneId> = [],  // those that weren't clear at the last check
  slipped: Set<Label> = Set(),
  open: Set<Int> = Set(),  // the cartons that were admitted, and haven't been reported on yet
  jams: Set<ZoneId> = Set(),  // those that were reported, and not reported cleared
  blocked_at: Map<ZoneId, Int> = Map(),  // the tick in which a load was last reported on each beam
  turned: List<Int>,  // how far each zone has run since the load on its way was last given time
  sweeps: Map<ZoneId, Int> = Map(),  // how much further each zone that is being swept has to run
  delivered: Int = 0,
  lost: Int = 0,
}

fn Shift.new(seed: u64, faults: Faults) -> Shift {
  var rng = random.new(seed)
  conveyor = Conveyor(Frozen.of(layout.parse(random_layout(edit rng))))
  turned = List.filled(conveyor.line.zones.size, 0)
  routing = Routing { line: conveyor.line }
  Shift { rng, faults, zones_before: conveyor.controller.zones, turned, routing, conveyor }
}

fn Shift.add(edit self) {
  entry = pick(edit @rng, @conveyor.line.entries)
  exit = if @rng.below(4) == 0 { none } else { pick(edit @rng, exits_from(@conveyor.line, entry)) }
  ticket = Ticket { length: pick(edit @rng, carton_lengths), exit }
  number = @conveyor.add(entry, ticket) catch _ {
    expect @faults is not (:harmless | :long_slips) or not @is_clear(entry)
    return
  }

  expect @open.add(number)
  if exit is some(id) { @routing.exits[number] = id }
}

fn Shift.assign(edit self, number: Int, from: ZoneId) {
  exit = pick(edit @rng, exits_from(@conveyor.line, from))
  @conveyor.assign(number, exit) catch _ { return }
  @routing.exits[number] = exit
}

fn Shift.set_overflow(edit self, id: ZoneId) {
  if not @conveyor.line.is_divert(id) { return }
  if @rng.below(4) == 0 {
    _ = @routing.overflows.swap_remove(id)
  } else {
    exit = pick(edit @rng, exits_from(@conveyor.line, id))
    @routing.overflows[id] = Overflow { exit, wait: pick(edit @rng, [1, 2, 10, 11, 21, 60, 200]) }
  }

  @conveyor.set_overflow(id, @routing.overflows.get(id))
}

fn Shift.disable(edit self, id: ZoneId) {
  @disabled.push_unique(id)
  @conveyor.set_disabled(id, true)
}

fn Shift.enable(edit self, id: ZoneId) {
  @disabled.retain(other => other != id)
  @conveyor.set_disabled(id, false)
}

fn Shift.retry(edit self, jam: ZoneId) {
  for id, zone in @conveyor.controller.zones {
    if zone.approach?.load == @conveyor.controller.zones[jam].passage?.load { @turned[id] = 0 }
  }

  @conveyor.retry(jam)
}

fn Shift.cause_fault(edit self, zone: ZoneId) {
  if @rng.below(4) < @faults.drops_in_four {
    stray = @conveyor.drop(zone, pick(edit @rng, carton_lengths[..6])) catch _ { return }
    if @faults is :stuck_strays { @conveyor.slip(stray, 1_000_000) }
    return
  }

  label = @rng.choice(@conveyor.plant.cartons)?.label else return
  match @faults {
    :harmless => if @slipped.add(label) { @conveyor.slip(label, @rng.below(21)) }
    :long_slips => if not @conveyor.plant.cartons.any(carton => @slipped.has(carton.label)) {
      @slipped.add(label)
      @conveyor.slip(label, if @rng.below(4) == 0 { 220 } else { 21 + @rng.below(200) })
    }
    :stuck_strays => if label is :dropped(_) { @conveyor.vanish(label) }
    :any if @rng.below(3) == 0 => @conveyor.vanish(label)
    :any => @conveyor.slip(label, @rng.below(120))
  }
}

fn Shift.act(edit self) {
  zone = @rng.below(@conveyor.line.zones.size)
  match @rng.below(16) {
    0..=2 => @add()
    3 | 4 => if @rng.choice(@open.keys()) is some(number) { @assign(number, zone) }
    5 => @conveyor.set_held(zone, true)
    6..=8 => @conveyor.set_held(zone, false)
    9 | 10 => if @jams.has(zone) { @retry(zone) }
    11 => @set_overflow(zone)
    12 => @disable(zone)
    13 | 14 => @enable(@rng.choice(@disabled) else zone)
    else => @cause_fault(zone)
  }

  @check()
}

fn Shift.run(edit self, ticks: Int) {
  for _ in 0..ticks {
    for id, drive in @conveyor.controller.drives {
      if drive.is_running { @turned[id] += 1 }
    }

    for id, edit left in @sweeps {
      if not @disabled.has(id) { left -= 1 }
    }

    @routing.count_tick()
    @conveyor.advance(1)
    @check()
  }
}

fn Shift.check(edit self) {
  @check_events()
  @check_zones()
  if @faults is :harmless { @check_against_plant() }

  ledger = @conveyor.controller.ledger
  expect Set.of(ledger.traveling.keys()) == @open
  expect ledger.traveling.all((number, ticket) => ticket.exit == @routing.exits.get(number))
  expect (ledger.delivered, ledger.lost) == (@delivered, @lost)
  expect @open.all(
    number => @conveyor.controller.zones.any(zone => zone.is_occupied_by(:carton(number)))
  )
}

fn Shift.check_events(edit self) {
  news = @conveyor.take_events().map(event => event.news)
  @check_movements(news)
  @check_deadlines(news)
  @check_sweeps()
  sweeps = @sweeps.keys()
  reports = news.filter_map(item => if item is :report(report) { report } else { none })
  scan = Scan {
    before: @zones_before,
    after: @conveyor.controller.zones,
    reports,
    disabled: @disabled,
    sweeps,
  }

  @routing.check(scan)
  @check_stops(scan)
  @check_ready(news)
  if @faults is :long_slips { @check_slips(news) }
  for item in news {
    if item is :report(:reached(_, id) | :stray(_, id)) {
      @blocked_at[id] = @conveyor.controller.now
    }

    match item {
      :report(:delivered(:carton(number), exit)) => {
        expect @open.swap_remove(number)
        expect (@routing.exits.get(number) else exit) == exit
        if @faults is not :any { expect news.has(:truth(:left(:admitted(number), exit))) }
        @delivered += 1
      }
      :report(:reached(_, _) | :ready(_)) | :truth(:left(_, _)) => {}
      :report(report) if is_about_overflow(report) => {}
      _ if @faults is :harmless => panic("a fault was reported: {item}")
      :report(:missing(:carton(number), _)) => {
        expect @open.swap_remove(number)
        @lost += 1
      }
      :report(:jam(_, id)) => _ = @jams.add(id)
      :report(:jam_cleared(id)) => expect @jams.swap_remove(id) and not @conveyor.plant.beams()[id]
      else => {}
    }
  }
}

// Whatever the faults, a load is said to have reached a beam, or left by an exit, only when the
// rollers have just carried something there. Nothing moves while any of it is in a disabled zone.
fn Shift.check_movements(edit self, news: [News]) {
  for item in news {
    match item {
      :report(:reached(_, id)) => {
        beam = @conveyor.line.zones[id].length
        expect @cartons_before.any(carton => carton.zones.last() == id and carton.front == beam - 1)
      }
      :report(:delivered(_, exit) | :ejected(_, exit)) => {
        expect news.any(other => other is :truth(:left(_, id)) and id == exit)
      }
      else => {}
    }
  }

  for was in @cartons_before {
    if not was.zones.any(id => @disabled.has(id)) { continue }
    now = @conveyor.plant.cartons.first_where(carton => carton.label == was.label) else continue
    expect now.zones == was.zones and now.front == was.front
  }

  @cartons_before = @conveyor.plant.cartons
}

// No cartons touch, and only one that has slipped is lost.
fn Shift.check_slips(self, news: [News]) {
  for item in news {
    expect item is not :truth(:contact(_, _))
    if item is :report(:missing(load, _)) {
      expect load is :carton(number) and @slipped.has(:admitted(number))
    }
  }
}

// A disabled zone takes nothing, and it and the loads that it stops are still. The rest carry on.
fn Shift.check_stops(self, scan: Scan) {
  drives = @conveyor.controller.drives
  for id, zone in scan.after {
    expect zone.is_disabled == @disabled.has(id)
    if zone.is_disabled or zone.loads().any(load => is_stopped(load, scan.after, @disabled)) {
      expect not drives[id].is_running and not scan.is_newly_taken(id)
      release = zone.passage?.release else continue
      expect release is :waiting or release == scan.before[id].passage?.release
      continue
    }

    match zone.passage?.release {
      none => expect drives[id].is_running == (zone.approach is not none or @sweeps.has(id))
      some(:waiting) => expect zone.is_held or not @has_way_on(id)
      some(:into(next)) => expect drives[id].is_running == drives[next].is_running
      some(:out) => expect drives[id].is_running
    }
  }
}

// This leaves out a carton at a divert, which the model of diverts checks.
fn Shift.has_way_on(self, id: ZoneId) -> Bool {
  next = @conveyor.line.zones[id].next
  if next.size > 1 and @conveyor.controller.zones[id].passage?.load is some(:carton(_)) {
    return false
  }

  next.is_empty() or @is_clear(next[0])
}

fn Shift.is_clear(self, id: ZoneId) -> Bool {
  @conveyor.controller.zones[id].is_empty() and not @sweeps.has(id) and not @disabled.has(id)
}

// An entry is reported ready once each time that it becomes clear.
fn Shift.check_ready(edit self, news: [News]) {
  ready = news.filter_map(item => if item is :report(:ready(id)) { id } else { none })
  expect ready == @busy_entries.filter(id => @is_clear(id))
  @busy_entries = @conveyor.line.entries.filter(id => not @is_clear(id))
}

// A load has a zone's length and 20 cm to reach its beam, and has that again whenever the beam
// clears. After that it's jammed if it's on the beam behind, and else missing if its beam is clear.
// That starts a sweep.
fn Shift.check_deadlines(edit self, news: [News]) {
  beams = @conveyor.plant.beams()
  for id, was in @zones_before {
    if was.approach is none or (was.passage is not none and not beams[id]) { @turned[id] = 0 }
    Approach { load, from, .. } = was.approach else continue
    is_overdue = @turned[id] >= @conveyor.line.zones[id].length + 20
    if @conveyor.controller.zones[id].approach?.load != load { @turned[id] = 0 }
    if news.has(:report(:reached(load, id))) { continue }

    // One that left a beam too soon is missing there instead.
    if news.any(item => item is :report(:missing(lost, at)) and lost == load and at != id) {
      continue
    }

    is_missing = news.has(:report(:missing(load, id)))
    if from is some(behind) and @zones_before[behind].passage?.load == load and beams[behind] {
      expect not is_missing
      if is_overdue { expect @conveyor.controller.zones[behind].jam() == :stopped }
    } else {
      expect is_missing == (is_overdue and not beams[id])
      if is_missing { @sweeps[id] = 200 }
    }
  }
}

// A sweep goes on until its beam is blocked or it has run its length, and lets no load in.
fn Shift.check_sweeps(edit self) {
  beams = @conveyor.plant.beams()
  @sweeps.retain((id, left) => left > 0 and not beams[id])
  for id, zone in @conveyor.controller.zones {
    expect zone.is_sweeping() == @sweeps.has(id)
    if @sweeps.has(id) { expect zone.is_empty() }
  }
}

fn Shift.check_zones(edit self) {
  beams = @conveyor.plant.beams()
  controller = @conveyor.controller
  for id, zone in controller.zones {
    expect (zone.passage is not none) == beams[id]
    expect (zone.jam() is not none) == @jams.has(id)

    passage = zone.passage else continue
    if passage.jam == :stopped {
      expect controller.zones_occupied_by(passage.load)
        .all(occupied => not controller.drives[occupied].is_running)
    }

    :into(next) = passage.release else continue
    expect controller.zones[next].is_occupied_by(passage.load)
    expect controller.drives[id].is_running == controller.drives[next].is_running
    if @zones_before[id].passage?.release != passage.release {
      expect controller.zones[next].loads() == [passage.load] and not beams[next]
      expect not zone.is_held
      @check_turn(id, next)
    }
  }

  @zones_before = controller.zones
}

// A load that has just been released into a merge passed none that came first and was free to go.
// This leaves out a rival at a divert.
fn Shift.check_turn(self, from: ZoneId, merge: ZoneId) {
  for id, zone in @conveyor.controller.zones {
    rival = zone.passage else continue
    if @conveyor.line.zones[id].next != [merge] or rival.release is not :waiting { continue }
    if zone.is_held or is_stopped(rival.load, @conveyor.controller.zones, @disabled) { continue }
    expect @turn_of(from) < @turn_of(id)
  }
}

fn Shift.turn_of(self, id: ZoneId) -> (Int, ZoneId) {
  (@blocked_at.get(id) else panic("no load was reported on this beam"), id)
}

// Each carton occupies the zones that it's really on, and has them to itself.
fn Shift.check_against_plant(self) {
  expect @conveyor.plant.cartons.size == @open.size
  for carton in @conveyor.plant.cartons {
    :admitted(number) = carton.label else panic("nothing was dropped")
    for id in carton.zones {
      expect @conveyor.controller.zones[id].loads() == [Load.carton(number)]
    }
  }
}

// Does what an operator would to empty the line, which has to be enough whatever went before.
fn Shift.finish(edit self) {
  for id in 0..@conveyor.line.zones.size {
    @conveyor.set_held(id, false)
    @check()
    @enable(id)
    @check()
  }

  for number in @open.keys() {
    front =
      @conveyor.controller.zones_occupied_by(:carton(number)).last() else panic("it has no zone")
    if not @routing.exits.has(number) { @assign(number, front) }
    @check()
  }

  for _ in 0..100 {
    @run(100)
    if @conveyor.controller.zones.all(zone => zone.is_clear()) { return }
    for id in @jams.keys() {
      stuck = @conveyor.plant.cartons.first_where(carton => carton.zones.has(id)) else continue
      is_sound = @faults is not :any and stuck.label is :admitted(_)
      if is_sound { @retry(id) } else { @conveyor.vanish(stuck.label) }
      @check()
    }
  }

  panic("the line never emptied")
}

fn play_shift(seed: u64, faults: Faults) {
  var shift = Shift(seed, faults)
  for _ in 0..250 {
    shift.act()
    shift.run(shift.rng.below(15))
  }

  shift.finish()
  expect shift.open.is_empty()
  if faults is not :any { expect shift.conveyor.plant.cartons.is_empty() }
  if faults is :harmless | :stuck_strays { expect shift.lost == 0 }
}

test "without a fault, every carton gets to its exit untouched and nothing is reported" (
  seed: u64,
) {
  set_time_limit(120s)
  play_shift(seed, :harmless)
}

test "a slip of up to 220 cm harms no other carton, and closes no entry" (seed: u64) {
  set_time_limit(120s)
  play_shift(seed, :long_slips)
}

test "if strays stick and are lifted off, every carton still gets to its exit" (seed: u64) {
  set_time_limit(120s)
  play_shift(seed, :stuck_strays)
}

test "whatever the faults, the rules hold and the line can be emptied" (seed: u64) {
  set_time_limit(120s)
  play_shift(seed, :any)
}
