// The one conveyor that all callers share. A change runs on a draft, so if it's refused or panics,
// the state stays as it was and the other connections carry on.
import shared_state { SharedState, Tx, Visitor }
import tasks
import ./command { Action }
import ./conveyor { Conveyor }
import ./event_log { EventLog }
import ./layout { Layout }

// More than the longest step makes on the largest line, so a watcher sees all of any one step.
const max_kept_events = 200_000

pub const event_added = tasks.Notify.new()

pub shared port Shared = SharedState<State>

pub type State { pub readonly conveyor: Conveyor, pub readonly log: EventLog }

fn State.visit_tables(edit self, edit visitor: Visitor) { @log.visit_tables(edit visitor) }

pub fn new(line: Frozen<Layout>) -> SharedState<State> {
  start = State { conveyor: Conveyor(line), log: EventLog(max_kept_events) }
  shared_state.new(start, State.visit_tables)
}

pub type Outcome = done | admitted(carton: Int) | time(ticks: Size)

pub fn State.act(edit self, edit tx: Tx, action: Action) -> Outcome {
  outcome = @apply(action)
  @publish_events(edit tx)
  outcome
}

fn State.publish_events(edit self, edit tx: Tx) {
  events = @conveyor.take_events()
  for event in events { @log.add(event) }
  if not events.is_empty() { tx.wake_all(event_added) }
}

fn State.apply(edit self, action: Action) -> Outcome {
  match action {
    :add(entry, ticket) => return :admitted(@conveyor.add(entry, ticket))
    :assign(carton, exit) => @conveyor.assign(carton, exit)
    :set_held(zone, is_held) => @conveyor.set_held(zone, is_held)
    :step(ticks) => {
      @conveyor.advance(ticks)
      return :time(@conveyor.controller.now)
    }
  }

  :done
}
