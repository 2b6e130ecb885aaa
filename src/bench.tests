// Makes up a random session, and works out what a controller says in it if it has only its beams,
// its motors and its callers to go by. It uses none of the server's code that can see both sides,
// so anything that leaks from the plant there shows up as a difference.
import random { Rng }
import server/scenarios
import ./control/controller { Controller, Report }
import ./control/divert { Overflow }
import ./control/ledger { Ticket }
import ./control/status
import ./helpers/caller { send }
import ./helpers/events { unnumbered }
import ./line/layout { Layout, ZoneId }
import ./main { with_server }
import ./plant { Label, Plant }
import ./shifts { carton_lengths, exits_from, pick, random_layout }

data Session { layout_text: Text, commands: Text = "", answers: Text = "" }

type Bench {
  rng: Rng,
  line: Frozen<Layout>,
  plant: Plant,
  controller: Controller,
  beams: List<Bool>,  // as they were at the last scan
  session: Session,
}

fn random_session(seed: u64) -> Session {
  var rng = random.new(seed)
  layout_text = random_layout(edit rng)
  line = Frozen.of(layout.parse(layout_text))
  var bench = Bench {
    rng,
    line,
    plant: Plant(line),
    controller: Controller(line),
    beams: List.filled(line.zones.size, false),
    session: Session { layout_text },
  }

  for _ in 0..200 {
    bench.act()
    bench.query()
  }

  bench.session
}

// Leaves out the truth's events, and the events' numbers, which count those too.
fn without_truth(output: Str) -> List<Text> {
  output.lines().filter(line => not line.contains(" truth ")).map(line => {
    if line.starts_with("event ") { unnumbered(line) } else { "{line}" }
  })
}

fn Bench.note(edit self, command: Str, reply: Str) {
  @session.commands.add("{command}\n")
  @session.answers.add("{reply}\n")
}

fn Bench.scan(edit self) {
  @beams = @plant.beams()
  @note_reports(@controller.scan(@beams))
}

fn Bench.note_reports(edit self, reports: [Report]) {
  for report in reports {
    @session.answers.add("{@controller.now * 20} {status.report_text(@line, report)}\n")
  }
}

// The controller isn't even woken by a fault that changes no beam.
fn Bench.scan_if_changed(edit self) {
  if @plant.beams() != @beams { @scan() }
}

fn Bench.query(edit self) {
  match @rng.below(3) {
    0 => @note("zones", "{status.zone_rows(@line, @controller)}ok")
    1 => @note("cartons", "{status.carton_rows(@line, @controller)}ok")
    else => @note("counts", status.counts_line(@controller).trim())
  }
}

fn Bench.act(edit self) {
  zone = @rng.below(@line.zones.size)
  match @rng.below(21) {
    0 | 1 => @add(pick(edit @rng, @line.entries))
    2 | 3 => @assign(pick(edit @rng, exits_from(@line, zone)))
    4 | 5 => @set_held(zone, @rng.below(4) == 0)
    6 => @retry(@controller.zones.find_where(belief => belief.jam() == :stopped) else zone)
    7 => @drop(zone)
    8..=10 => if @rng.choice(@plant.cartons)?.label is some(label) { @upset(label) }
    11 | 12 => @set_overflow(zone)
    13 | 14 => @set_disabled(zone, @rng.below(5) == 0)
    else => @step(@rng.below(40))
  }
}

fn Bench.add(edit self, entry: ZoneId) {
  ticket = Ticket { length: pick(edit @rng, carton_lengths), exit: none }
  command = "add {@line.name(entry)} {ticket.length}"
  @controller.check_admission(entry, ticket) catch e { return @note(command, "error {e.name}") }
  @plant.check_room_to_feed(entry) catch e { return @note(command, "error {e.name}") }
  var reports = List<Report>()
  number = @controller.admit(entry, ticket, edit reports)
  @note_reports(reports)
  @plant.feed(number, entry, ticket.length)
  @scan()
  @note(command, "ok c{number}")
}

// Gives the controller a command that is its alone to answer.
fn Bench.tell(edit self, command: Str, apply: fn(edit Controller) fails controller.Refusal) {
  apply(edit @controller) catch e { return @note(command, "error {e.name}") }
  @scan()
  @note(command, "ok")
}

fn Bench.assign(edit self, exit: ZoneId) {
  number = max(@controller.ledger.admitted - @rng.below(3), 1)
  @tell("assign c{number} {@line.name(exit)}", told => told.assign(number, exit))
}

fn Bench.set_held(edit self, id: ZoneId, is_held: Bool) {
  verb = if is_held { "hold" } else { "resume" }
  @tell("{verb} {@line.name(id)}", told => told.set_held(id, is_held))
}

fn Bench.set_disabled(edit self, id: ZoneId, is_disabled: Bool) {
  var reports = List<Report>()
  @controller.set_disabled(id, is_disabled, edit reports)
  @note_reports(reports)
  @scan()
  verb = if is_disabled { "disable" } else { "enable" }
  @note("{verb} {@line.name(id)}", "ok")
}

fn Bench.set_overflow(edit self, id: ZoneId) {
  command = "overflow {@line.name(id)}"
  if @rng.below(5) == 0 {
    return @tell("{command} off", told => told.set_overflow(id, none))
  }

  exit = pick(edit @rng, exits_from(@line, id))
  wait = 1 + @rng.below(40)
  @tell("{command} {@line.name(exit)} {wait * 20}", told => told.set_overflow(id, Overflow {
    exit,
    wait,
  }))
}

fn Bench.retry(edit self, id: ZoneId) { @tell("retry {@line.name(id)}", told => told.retry(id)) }

fn Bench.drop(edit self, id: ZoneId) {
  label = @plant.drop(id, 10) catch _ { return }
  @scan_if_changed()
  @note("drop {@line.name(id)} 10", "ok {name_of(label)}")
}

fn Bench.upset(edit self, label: Label) {
  if @rng.below(2) == 0 {
    distance = pick(edit @rng, [0, 15, 40, 1000])
    @plant.set_slip(label, distance)
    @note("slip {name_of(label)} {distance}", "ok")
  } else {
    @plant.remove(label)
    @scan_if_changed()
    @note("vanish {name_of(label)}", "ok")
  }
}

fn name_of(label: Label) -> Text {
  match label {
    :admitted(number) => "c{number}"
    :dropped(number) => "d{number}"
  }
}

fn Bench.step(edit self, ticks: Int) {
  for _ in 0..ticks {
    _ = @plant.advance(@controller.drives)
    @controller.count_tick()
    @scan()
  }

  @note("step {ticks * 20}", "ok {@controller.now * 20}")
}

test "whatever is really on the line, callers are told just what a controller alone would say" (
  seed: u64,
) with scenarios {
  set_time_limit(120s)
  session = random_session(seed)
  with_server(session.layout_text, () => {
    expect send("a", "watch\n") == "ok\n"
    expect without_truth(send("a", session.commands))
      == session.answers.lines().map(line => copy line)
  })
}
