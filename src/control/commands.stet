// What callers may tell the controller. A scan has to follow each of these, and acts on it.
part of controller

// Fails just as `admit` would, but changes nothing.
pub fn Controller.check_admission(self, entry: ZoneId, ticket: Ticket) {
  if not @line.is_entry(entry) { fail Refusal.not_an_entry }
  if ticket.exit is some(exit) { @check_route(entry, exit) }
  if not @zones[entry].is_clear() { fail Refusal.occupied }
}

// Gives an entry to a new carton, and returns the carton's number.
pub fn Controller.admit(
  edit self,
  entry: ZoneId,
  ticket: Ticket,
  edit reports: List<Report>,
) -> Int {
  proved require tracks_every_carton(self)
  claim accounts_for(old @ledger, @ledger, old reports, reports)
  claim @ledger.delivered == (old @ledger).delivered

  // A carton is admitted just when its entry is believed clear, and leads to any exit that it has.
  claim succeeds
    == (@line.entries.has(entry)
      and (old @zones).get(entry) is some(zone)
      and is_vacant(zone)
      and (ticket.exit is not some(exit) or (@line.is_exit(exit) and @line.leads_to(entry, exit))))
  claim if succeeds {
    @zones[entry].approach?.load == :carton(result) and @ledger.traveling.get(result) == ticket
  }

  @check_admission(entry, ticket)
  prove is_tracked(self, @ledger.admitted + 1)
  number = @ledger.admit(ticket)
  @zones[entry].reserve(Approach {
    load: :carton(number),
    from: none,
    timing: @approach_timing(entry),
  })

  @ask_for_exit(entry, edit reports)
  number
}

// Sets or changes a carton's exit, which has to be ahead of every zone that it occupies.
pub fn Controller.assign(edit self, number: Int, exit: ZoneId) {
  proved require tracks_every_carton(self)
  claim every other, ticket in (old @ledger).traveling {
    @ledger.traveling.get(other)
      == if succeeds and other == number { Ticket { ..ticket, exit } } else { ticket }
  }

  front = @zones_occupied_by(:carton(number)).last() else fail Refusal.no_such_carton
  @check_route(front, exit)
  prove every id, zone in @zones {
    if link_of(zone, :carton(number)) is not none { @line.leads_to(id, exit) }
  } by {
    leads_where_front_does(self, number, id, front, exit)
  }

  @ledger.assign(number, exit)
}

fn Controller.check_route(self, from: ZoneId, exit: ZoneId) {
  if not @line.is_exit(exit) { fail Refusal.not_an_exit }
  if not @line.leads_to(from, exit) { fail Refusal.unreachable }
}

// A held zone releases nothing, but a load that it has already released goes on.
pub fn Controller.set_held(edit self, id: ZoneId, is_held: Bool) {
  claim every other, zone in @zones {
    zone.is_held == if other == id { is_held } else { (old @zones)[other].is_held }
  }

  @zones[id].set_held(is_held)
}

// Switches a zone's motor off, or takes it back. An empty entry is reported ready here, since a
// scan only reports those that become clear as it runs.
pub fn Controller.set_disabled(
  edit self,
  id: ZoneId,
  is_disabled: Bool,
  edit reports: List<Report>,
) {
  claim every other, zone in @zones {
    zone.is_disabled == if other == id { is_disabled } else { (old @zones)[other].is_disabled }
  }

  claim accounts_for(old @ledger, @ledger, old reports, reports)

  was_clear = @zones[id].is_clear()
  @zones[id].set_disabled(is_disabled)
  for at, edit state in @diverts {
    invariant every done in 0..at { has_right_branches(@line, @zones, @diverts[done]) }

    state.choose_again(@line, @zones, @now)
  }

  if @line.is_entry(id) and not was_clear and @zones[id].is_clear() { reports.push(:ready(id)) }
}

// Sets, replaces or removes a divert's overflow.
pub fn Controller.set_overflow(edit self, id: ZoneId, overflow: Overflow?) {
  claim every other, was in old @diverts {
    @diverts[other].overflow == if succeeds and other == id { overflow } else { was.overflow }
  }

  if not @line.is_divert(id) { fail Refusal.not_a_divert }
  if overflow?.exit is some(exit) { @check_route(id, exit) }
  @diverts[id].set_overflow(@line, @zones, overflow)
}

// Starts the motors under the load that is jammed at a zone.
pub fn Controller.retry(edit self, id: ZoneId) {
  require id < @zones.size
  claim succeeds == ((old @zones)[id].passage?.jam is not none)
  claim if succeeds and (old @zones)[id].passage is some(jammed) {
    every other, was in old @zones { restarts_only(was, @zones[other], jammed.load) }
  }

  passage = @zones[id].passage else fail Refusal.not_jammed
  if passage.jam is none { fail Refusal.not_jammed }
  for edit zone in @zones { zone.retry(passage.load) }
}
