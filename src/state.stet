// The one conveyor that all callers share. A change runs on a draft, so if it's refused or panics,
// the state stays as it was and the other connections carry on.
import shared_state { SharedState }
import ./command { Action }
import ./conveyor { Conveyor }
import ./layout { Layout }

pub shared port Shared = SharedState<State>

pub type State { pub readonly conveyor: Conveyor }

pub fn new(line: Frozen<Layout>) -> SharedState<State> {
  shared_state.new(State { conveyor: Conveyor(line) })
}

pub type Outcome = done | admitted(carton: Int) | time(ticks: Size)

pub fn State.act(edit self, action: Action) -> Outcome {
  outcome = @apply(action)
  _ = @conveyor.take_events()
  outcome
}

fn State.apply(edit self, action: Action) -> Outcome {
  match action {
    :add(entry, ticket) => return :admitted(@conveyor.add(entry, ticket))
    :assign(carton, exit) => @conveyor.assign(carton, exit)
    :set_held(zone, is_held) => @conveyor.set_held(zone, is_held)
    :step(ticks) => {
      @conveyor.advance(ticks)
      return :time(@conveyor.controller.now)
    }
  }

  :done
}
