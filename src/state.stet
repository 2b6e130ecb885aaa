// The one conveyor that all callers share. A change runs on a draft, so if it's refused or panics,
// the state stays as it was and the other connections carry on.
import shared_state { SharedState, Tx, Visitor }
import tasks
import ./command { Action, max_step_ms }
import ./control/controller
import ./conveyor { Conveyor }
import ./event_log { EventLog }
import ./line/layout { Layout }
import ./line/wiring { tick_ms }
import ./plant { Label }

// Only overflows on very wide diverts make more than this in one step. The log then keeps them all,
// so a watcher sees all of any one step.
const max_kept_events = 200_000

pub const event_added = tasks.Notify.new()
pub const clock_started = tasks.Notify.new()

pub shared port Shared = SharedState<State>

pub type State {
  pub readonly conveyor: Conveyor,
  pub readonly log: EventLog,
  played_until: MonotonicTime? = none,  // The real time of the last tick, or none while paused.
}

fn State.visit_tables(edit self, edit visitor: Visitor) { @log.visit_tables(edit visitor) }

pub fn new(line: Frozen<Layout>) -> SharedState<State> {
  start = State { conveyor: Conveyor(line), log: EventLog(max_kept_events) }
  shared_state.new(start, State.visit_tables)
}

pub type Outcome = done | placed(Label) | time(ticks: Size)

// A caller is told the case's name.
pub type Refusal = not_paused

pub fn State.act(edit self, edit tx: Tx, action: Action, now: MonotonicTime) -> Outcome {
  outcome = @apply(action, now)
  if action is :run { tx.wake_all(clock_started) }
  @publish_events(edit tx)
  outcome
}

pub fn State.is_running(self) -> Bool { @played_until is not none }

pub fn State.pause(edit self) { @played_until = none }

// Plays the ticks that are due by `now`. After a long stall, it leaves some for the next call.
pub fn State.catch_up(edit self, edit tx: Tx, now: MonotonicTime) {
  last = @played_until else return
  ticks = min((now - last).ms(), max_step_ms) / tick_ms
  @conveyor.advance(ticks)
  @played_until = last + Duration.from_ms(ticks * tick_ms)
  @publish_events(edit tx)
}

fn State.publish_events(edit self, edit tx: Tx) {
  events = @conveyor.take_events()
  @log.add(events)
  if not events.is_empty() { tx.wake_all(event_added) }
}

fn State.apply(edit self, action: Action, now: MonotonicTime) -> Outcome {
  // A zone is disabled from its `disable` until its `enable`, whatever else callers ask for.
  claim every id, zone in @conveyor.controller.zones {
    zone.is_disabled
      == if action is :set_disabled(named, is_disabled) and named == id {
        is_disabled
      } else {
        (old @conveyor).controller.zones[id].is_disabled
      }
  }

  match action {
    :add(entry, ticket) => return :placed(:admitted(@conveyor.add(entry, ticket)))
    :assign(carton, exit) => @conveyor.assign(carton, exit)
    :set_held(zone, is_held) => @conveyor.set_held(zone, is_held)
    :set_disabled(zone, is_disabled) => @conveyor.set_disabled(zone, is_disabled)
    :set_overflow(zone, overflow) => @conveyor.set_overflow(zone, overflow)
    :retry(zone) => @conveyor.retry(zone)
    :slip(carton, distance) => @conveyor.slip(carton, distance)
    :vanish(carton) => @conveyor.vanish(carton)
    :drop(zone, length) => return :placed(@conveyor.drop(zone, length))
    :step(ticks) => {
      if @is_running() { fail Refusal.not_paused }
      @conveyor.advance(ticks)
    }
    :run => if not @is_running() { @played_until = now }
    :pause => @pause()
  }

  if action is :step(_) | :run | :pause { :time(@conveyor.controller.now) } else { :done }
}

// A command for the controller gets the same reply whatever is really on the line. Nothing calls
// this. It isn't a lemma only because a claim can't make a call that edits.
pub fn replies_ignore_the_plant(
  edit one: State,
  edit other: State,
  action: Action,
  now: MonotonicTime,
) -> Bool {
  proved require identical(one.conveyor.controller, other.conveyor.controller)
  proved require action is :assign(_, _)
    | :set_held(_, _)
    | :set_disabled(_, _)
    | :set_overflow(_, _)
    | :retry(_)
  claim succeeds and result

  outcome = one.apply(action, now) catch controller.Refusal(first) {
    _ = other.apply(action, now) catch controller.Refusal(second) { return second == first }
    return false
  }

  other.apply(action, now) == outcome
}
