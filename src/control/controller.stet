// Follows cartons by their beams, and decides which motors run. It never sees the plant.
//
// This file has its state, the rules that all of its methods keep, and the helpers that they share.
// The state changes only in commands.stet, and in scan.stet and its steps.
//
// Its claims are stated in the terms that rules/ defines. Those don't call the code's helpers, so
// a slip in one of the helpers can't change a rule too. lemmas/ has what only the proofs need,
// in a file named for each step, and no rule depends on what it says.
pub module

part commands
part scan
part steps/clearings
part steps/arrivals
part steps/deadlines
part steps/losses
part steps/stops
part steps/diverts
part steps/releases
part steps/motors
part rules/occupying
part rules/counting
part rules/routing
part rules/branching
part rules/overflowing
part rules/driving
part rules/deadlines
part rules/sweeping
part lemmas/shared
part lemmas/scan
part lemmas/clearings
part lemmas/deadlines
part lemmas/losses
part lemmas/stops
part lemmas/diverts
part lemmas/releases

import ../line/layout { Layout, ZoneId }
import ../line/wiring { Drive, max_carton_length, min_carton_length }
import ./belief { Approach, Belief, Load, Passage }
import ./divert { Divert, Overflow }
import ./ledger { Ledger, Ticket }
import ./timing { Timing }

// What the controller tells its callers.
pub type Report =
  | reached(Load, ZoneId)
  | delivered(Load, exit: ZoneId)
  | missing(Load, ZoneId)
  | stray(Load, ZoneId)
  | ejected(Load, exit: ZoneId)
  | jam(Load, ZoneId)
  | jam_cleared(ZoneId)
  | ready(entry: ZoneId)
  | needs_exit(carton: Int, divert: ZoneId)
  | lane_full(divert: ZoneId, branch: ZoneId)
  | lane_free(divert: ZoneId, branch: ZoneId)
  | rerouted(carton: Int, divert: ZoneId, exit: ZoneId, was: ZoneId?)

// A caller is told the case's name.
pub type Refusal =
  | not_an_entry
  | not_a_divert
  | not_an_exit
  | unreachable
  | occupied
  | no_such_carton
  | not_jammed

pub type Controller {
  line: Frozen<Layout>,
  pub readonly now: Size = 0,             // in ticks
  pub readonly has_ticked: Bool = false,  // Whether a tick has passed since the last scan.
  pub readonly zones: List<Belief>,
  pub readonly drives: List<Drive>,
  pub readonly diverts: List<Divert>,  // One for each zone, which only a divert makes use of.
  pub readonly ledger: Ledger = Ledger(),
  pub readonly strays: Size = 0,  // How many have been found.
}
  claim @drives.size == @zones.size == @line.zones.size
  claim @diverts.size == @zones.size

  // Only a divert has an overflow, and it leads there.
  claim every id, state in @diverts {
    if state.overflow is some(overflow) {
      @line.zones[id].next.size > 1 and @line.leads_to(id, overflow.exit)
    }
  }

  claim every id, state in @diverts { state.id == id and has_right_branches(@line, @zones, state) }
  claim every id, state in @diverts {
    every fed in state.full { @line.zones[id].next.size > 1 and fed < @zones.size }
  }

  // A branch becomes full only where there's an overflow.
  claim every method {
    every id, state in @diverts {
      state.overflow is not none or every fed in state.full { (old @diverts)[id].full.has(fed) }
    }
  }

  // Only a caller sets an overflow, or removes it.
  claim every method except [set_overflow] {
    every id, state in @diverts { state.overflow == (old @diverts)[id].overflow }
  }

  // A load is released only into a zone that its own feeds, and off the line only from an exit.
  claim every id in 0..@zones.size { follows_layout(@line.zones[id], @zones[id]) }

  // A carton is never steered away from its exit: every zone that it occupies leads there.
  claim every number, ticket in @ledger.traveling {
    if ticket.exit is some(exit) {
      every id, zone in @zones {
        if link_of(zone, :carton(number)) is not none { @line.leads_to(id, exit) }
      }
    }
  }

  // No stray has a number that is still to be given out, so a new one is never taken for another.
  claim every zone in @zones {
    is_numbered_by(zone.approach?.load, @strays) and is_numbered_by(zone.passage?.load, @strays)
  }

  // Only a caller holds a zone, or lets it go.
  claim every method except [set_held] {
    every id, zone in @zones { zone.is_held == (old @zones)[id].is_held }
  }

  // Only a caller disables a zone, or enables it.
  claim every method except [set_disabled] {
    every id, zone in @zones { zone.is_disabled == (old @zones)[id].is_disabled }
  }

  // Nothing is admitted or released into a disabled zone.
  claim every method {
    every id, zone in @zones {
      if zone.is_disabled and zone.approach is some(approach) {
        (old @zones)[id].approach?.load == approach.load
      }
    }
  }

  // A load's whole time to reach a beam is the zone's length and 20 cm.
  claim every id, zone in @zones {
    if zone.approach is some(approach) { approach.timing.whole() == @line.zones[id].length + 20 }
  }

  // Only running rollers use up a carton's time. It gets more only from a retry, or when a stray
  // clears the beam ahead of it.
  claim every method except [count_tick, retry] {
    every id in 0..@zones.size {
      times_passage(old self, self, id) and times_approach(old self, self, id)
    }
  }

  // Only a scan starts or ends a sweep, and only running rollers bring its end nearer.
  claim every method except [
    count_tick,
    scan,
    begin_passages,
    find_stray,
    end_sweeps,
    check_deadlines,
    start_sweep,
  ] {
    every id, zone in @zones { zone.swept == (old @zones)[id].swept }
  }

  // Only a retry restarts a load that a jam has stopped.
  claim every method except [retry] {
    every id, zone in @zones {
      if (old @zones)[id].passage?.jam == :stopped and zone.passage is some(passage) {
        passage.jam == :stopped
      }
    }
  }

  // Only a caller changes a carton's exit, or a scan that reroutes it. `scan` claims when it may.
  claim every method except [
    assign,
    scan,
    release_waiting_loads,
    grant_in_turn,
    grant,
    reroute_if_due,
  ] {
    every number, ticket in @ledger.traveling {
      ((old @ledger).traveling.get(number) else ticket) == ticket
    }
  }

  claim every method { identical(@line, old @line) }

  // A refusal changes nothing.
  claim every method { succeeds or identical(self, old self) }

  // The exceptions are steps of a scan, which has made this true again by the time that it ends.
  claim every method except [clear_beams, see_off, write_off, find_stray] {
    if tracks_every_carton(old self) { tracks_every_carton(self) }
  }

  // Only a beam that clears takes a zone from a traveling carton.
  claim every method except [scan, end_passages, clear_beams] {
    every id in 0..@zones.size { keeps_zone(old self, self, id) }
  }

  // Only a beam that clears ends a load's stay on it, or unlatches a jam.
  claim every method except [scan, end_passages, clear_beams] {
    every id in 0..@zones.size { stays_on_beam(old self, self, id) }
  }

  // Only a beam that is blocked begins one.
  claim every method except [scan, begin_passages, find_stray] {
    every id, zone in @zones { zone.passage is none or (old @zones)[id].passage is not none }
  }

  // A zone is given to a load only when that's admitted or released.
  claim every method except [admit, scan, release_waiting_loads, grant_in_turn, grant, release] {
    every id, zone in @zones {
      zone.approach is none or zone.approach?.load == (old @zones)[id].approach?.load
    }
  }

  // A carton begins to travel only when it's admitted.
  claim every method except [admit] {
    every number, _ in @ledger.traveling { (old @ledger).traveling.has(number) }
  }

pub fn Controller.new(line: Frozen<Layout>) -> Controller {
  claim tracks_every_carton(result) and has_reacted(result)

  size = line.zones.size
  Controller {
    line,
    zones: List.filled(size, Belief()),
    drives: List.filled(size, Drive {}),
    diverts: List.filled_by(size, id => Divert(id)),
  }
}

// Returns a load's zones, from its tail to its front.
pub fn Controller.zones_occupied_by(self, load: Load) -> List<ZoneId> {
  claim every id: ZoneId {
    result.has(id) == (id < @zones.size and link_of(@zones[id], load) is not none)
  }

  claim result.is_sorted()

  var occupied = List<ZoneId>()
  for id, zone in @zones {
    if zone.is_occupied_by(load) { occupied.push(id) }
  }

  occupied
}

// Call it as a zone is given to a load. An overflow won't wait for ever for a carton's exit.
fn Controller.ask_for_exit(self, id: ZoneId, edit reports: List<Report>) {
  if @diverts[id].overflow is not none
      and @zones[id].approach?.load is some(:carton(number))
      and @ledger.ticket(number).exit is none {
    reports.push(:needs_exit(number, id))
  }
}

// Returns whether a zone's rollers have turned since its beam was last read.
fn Controller.has_turned(self, id: ZoneId) -> Bool { @has_ticked and @drives[id].is_running }

fn Controller.is_on_beam(self, load: Load, id: ZoneId) -> Bool { @zones[id].passage?.load == load }

// A load is released with its front on one beam, a whole zone away from the next.
fn Controller.approach_timing(self, id: ZoneId) -> Timing {
  length = @line.zones[id].length
  Timing(length, length)
}
